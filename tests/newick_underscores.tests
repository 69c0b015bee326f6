// Worked examples of underscores that stand for spaces.
import reroot { ReadError, Style, Tree }

fn read(text: Str, style: Style) -> Tree<Text, Text> {
  reroot.read_newick(text, style, underscores: :as_spaces)[0]
}

fn labels(tree: Tree<Text, Text>) -> List<Text> { tree.branches.map(branch => branch.label) }

const apes = "((Homo_sapiens:1,Pan_troglodytes:1)90:1,Gorilla_gorilla:2,Pongo_abelii:4);"

test "an outsider is named with underscores, unless they're asked to be spaces" {
  literal = reroot.read_newick(apes, :supports)[0]
  expect reroot.beside_outsiders(literal, ["Pongo_abelii"], name => name) succeeds
  expect reroot.beside_outsiders(literal, ["Pongo abelii"], name => name) fails :unknown_names([
    "Pongo abelii",
  ])

  spaced = read(apes, :supports)
  expect reroot.beside_outsiders(spaced, ["Pongo abelii"], name => name) succeeds
  expect reroot.beside_outsiders(spaced, ["Pongo_abelii"], name => name) fails :unknown_names([
    "Pongo_abelii",
  ])
}

test "each underscore is one space, even at an end or beside another" {
  expect read("(_a__b_:1,c:2);", each(Style.all)).nodes == ["", " a  b ", "c"]
}

test "a quoted name keeps its underscores" {
  expect read("('a_b':1, [x_y] '_ ''_':2, [x_y] é_ß:3);", each(Style.all)).nodes
    == ["", "a_b", "_ '_", "é ß"]
}

test "an inner node's name gets spaces, and so does the top's" {
  expect read("((a:1)x_1:1,(b:1)'x_2':1)the_top;", :names).nodes
    == ["the top", "x 1", "a", "x_2", "b"]
}

test "a label in square brackets is spelled as it always is" {
  tree = read("((a:1,b:1)great_apes:1[x_y],c:1['low support'],d:1);", :names)
  expect tree.nodes[1] == "great apes"
  expect labels(tree) == ["x_y", "", "", "low support", ""]
}

test "a support value is spelled as it always is" {
  tree = read("((a:1,b:1)90_95:1,c:1,d:1);", :supports)
  expect labels(tree) == ["90_95", "", "", "", ""]

  expect labels(read("((a:1)x_y:1[x_y],b:1);", :supports)) == ["x_y", "", ""]
  expect read("((a:1)x_y:1['x y'],b:1);", :supports) fails ReadError {
    reason: :two_labels("x_y", "x y"),
    ..,
  }
}

test "a refusal points into the text as it was given" {
  (text, line, column) = each(
    ("(Homo sapiens:1,b:1);", 1, 7),
    ("(_a__b_:1,\n__é_:1,c_d);", 2, 11),
    ("(a_b:1_0,c:1);", 1, 6),
    ("(a_b:1_,c:1);", 1, 6),
    ("(_'a':1,c:1);", 1, 3),
  )

  _ = read(text, each(Style.all)) catch e {
    expect (e.line, e.column) == (line, column)
    return
  }

  panic("a bad text was accepted")
}
