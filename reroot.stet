// Finds where an unrooted tree with branch lengths should be rooted, and hangs it from there.

pub module
