// The ticket's cases, from text to text. The largest is in test/large_newick.stet.
import reroot { FormerRoots, ReadError }
import ./newick_helpers { beside, hung, read, write }

const seven_leaves = "((a:1,b:1)90:1,(c:1,d:1)80:1,(e:1,(f:1,g:1)60:1)70:1);"

test "support values stay on their branches" {
  rooted = beside(read(seven_leaves, :supports), ["f"])
  expect write(rooted, :supports)
    == "(((((a:1,b:1)90:1,(c:1,d:1)80:1)70:1,e:1)60:1,g:1):0.5,f:0.5);"
  expect write(rooted, :names)
    == "(((((a:1,b:1):1[90],(c:1,d:1):1[80]):1[70],e:1):1[60],g:1):0.5,f:0.5);"
}

test "names stay on their nodes" {
  rooted = beside(read(seven_leaves, :names), ["f"])
  expect write(rooted, :names) == "(((((a:1,b:1)90:1,(c:1,d:1)80:1):1,e:1)70:1,g:1)60:0.5,f:0.5);"
  expect write(rooted, :supports) fails :inner_name(_, "90")
}

fn at_midpoint(text: Str, former_roots: FormerRoots) -> List<Text> {
  trees = reroot.read_newick(text, :supports, former_roots)
  trees.map(tree => write(reroot.at_midpoint(tree).tree, :supports))
}

test "a former root is removed or kept" {
  text = "((a:1,b:2)95:1,(c:1,d:8)95:2);"
  expect at_midpoint(text, :remove) == ["(((a:1,b:2)95:3,c:1):1.5,d:6.5);"]
  expect at_midpoint(text, :keep) == ["((((a:1,b:2)95:1)95:2,c:1):1.5,d:6.5);"]

  unlike = "((a:1,b:2)95:1,(c:1,d:8)80:2);"
  expect at_midpoint(unlike, :remove) fails ReadError { reason: :two_labels("95", "80"), .. }
  expect at_midpoint(unlike, :keep) == ["((((a:1,b:2)95:1)80:2,c:1):1.5,d:6.5);"]
}

test "a support value can end up on a leaf's branch" {
  tree = read("(a:1,(b:1,c:5)100:2);", :supports, :remove)
  expect write(beside(tree, ["c"]), :supports) == "((a:3[100],b:1):2.5,c:2.5);"
  expect write(beside(tree, ["a"]), :supports) == "(a:1.5[100],(b:1,c:5)100:1.5);"
}

test "a tree is hung from its top" {
  text = "[&U] ('Homo sapiens':1e-2, 'it''s':0.50[&rate=2], (E_coli:2.0,'x':0.1)98.5/100:3)100:0.0;"
  expect read(text, :supports) fails ReadError { reason: :annotation, line: 1, column: 40 }
  tree = read(text, :supports, annotations: :drop)
  expect write(hung(tree), :supports)
    == "('Homo sapiens':0.01,'it''s':0.5,(E_coli:2,x:0.1)98.5/100:3);"
}

test "a text holds several trees" {
  expect at_midpoint("(a:1,b:2);\n(a:1,b:1,c:4);", :remove)
    == ["(a:1.5,b:1.5);", "((a:1,b:1):1.5,c:2.5);"]
  expect at_midpoint("(a:1,b:2);\n(a:1,b:1,c:-4);", :remove) fails ReadError { line: 2, .. }
}

test "bad texts are refused" {
  text = each(
    "",
    "a;",
    "(a:1,b,c:1);",
    "(a:1,b:1,c:1)",
    "((a:1,b:1):1);",
    "(a:1,b:nan);",
    "(a:1,b:1e999);",
    "('a:1,b:1);",
    "(a b:1,c:1);",
    "((a:1,b:1)90:1[80],c:1,d:1);",
  )

  expect reroot.read_newick(text, :supports) fails ReadError { line: 1, .. }
  expect reroot.read_newick("((a:1,b:1)90:1[80],c:1,d:1);", :names) succeeds
}
