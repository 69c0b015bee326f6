// A top with two children, which is kept or removed as it's read.
import reroot { ReadError }
import ./newick_helpers { at_midpoints, beside, listed, listing, read, write }

test "a former root stays unless it's asked to go" {
  expect reroot.read_newick("(a:1,b:2)top;", :names).map(tree => listed(tree))
    == ["top|a|b 0-1:1 0-2:2"]
  expect listing("(a:1,b:2)top;", :names, :remove) == "a|b 0-1:3"
}

test "a removed root's branches become one, with the label that either has" {
  (one, other) = each(("[95]", ""), ("", "[95]"), ("[95]", "[95]"))
  expect listing("((a:1,b:2[7])x:3{one},(c:4,d:5)y:6{other})top:9[8];", :names, :remove)
    == "x|a|b|y|c|d 0-1:1 0-2:2[7] 0-3:9[95] 3-4:4 3-5:5"
}

test "no other node is removed" {
  expect listing("(a:1,b:2,c:3);", :supports, :remove) == "|a|b|c 0-1:1 0-2:2 0-3:3"
  expect listing("((a:1):2,(b:3):4);", :supports, :remove) == "|a||b 0-1:1 0-2:6 2-3:3"
}

test "a joined branch can't have two labels" {
  text = "(a:1,b:1);\n ((a:1,b:2)95:1,(c:1,d:8)80:2);"
  expect listing(text, :supports, :remove)
    == "line 2, column 2: one branch has two labels, 95 and 80"
  expect reroot.read_newick(text, :supports) succeeds
  expect reroot.read_newick(text, :names, :remove) succeeds
}

test "joining hides no bad length" {
  expect reroot.read_newick("(a:-1,b:3);", :supports, :remove) fails ReadError {
    reason: :bad_length,
    line: 1,
    column: 4,
  }

  expect reroot.read_newick(
    each("(:6e307,:6e307);", "(:1e308,:1e308);"),
    :supports,
    :remove,
  ) fails ReadError { reason: :too_long, line: 1, column: 1 }
}

test "a former root is removed or kept" {
  text = "((a:1,b:2)95:1,(c:1,d:8)95:2);"
  expect at_midpoints(text, :remove) == ["(((a:1,b:2)95:3,c:1):1.5,d:6.5);"]
  expect at_midpoints(text, :keep) == ["((((a:1,b:2)95:1)95:2,c:1):1.5,d:6.5);"]

  unlike = "((a:1,b:2)95:1,(c:1,d:8)80:2);"
  expect at_midpoints(unlike, :remove) fails ReadError { reason: :two_labels("95", "80"), .. }
  expect at_midpoints(unlike, :keep) == ["((((a:1,b:2)95:1)80:2,c:1):1.5,d:6.5);"]
}

test "the most even root can be on the joined branch" {
  tree = read("((a:1,b:1)90:1,(c:3,d:3)90:5);", :supports, :remove)
  expect write(reroot.at_even_depths(tree).tree, :supports) == "((a:1,b:1)90:4,(c:3,d:3)90:2);"
}

test "a root that's written between two labels can be read back, but not removed" {
  text = write(beside(read("((a:2[7])95:2,b:1,c:1);", :supports), ["a"]), :supports)
  expect text == "((b:1,c:1)95:2,a:2[7]);"
  expect listing(text, :supports, :keep) == "||b|c|a 0-1:2[95] 1-2:1 1-3:1 0-4:2[7]"
  expect listing(text, :supports, :remove)
    == "line 1, column 1: one branch has two labels, 95 and 7"
}
