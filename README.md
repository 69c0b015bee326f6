# reroot

A Stet package that finds where an unrooted tree should be rooted, and turns it without misplacing its branch labels.
