// How a tree is written, and what writing refuses.
import reroot { Branch, ReadError, Rooted, Style, Tree }
import ./newick_helpers { hung, read, write }
import ./samples { quartet, tree_of }

fn refusal(rooted: Rooted<Text, Text>, style: Style) -> Text {
  _ = write(rooted, style) catch e { return "{e}" }
  "none"
}

// A root with a leaf, and a node that has a leaf of its own.
fn fork(
  name: Str = "a",
  leaf_label: Str = "",
  inner_label: Str = "",
  length: F64 = 1.0,
) -> Rooted<Text, Text> {
  tree = Tree<Text, Text>.new(
    ["", name, "", "b"],
    [
      Branch { from: 0, to: 1, length, label: leaf_label },
      Branch { from: 0, to: 2, length: 2.0, label: inner_label },
      Branch { from: 2, to: 3, length: 3.0, label: "" },
    ],
  )

  hung(tree)
}

test "the style says where an inner branch's label goes, and a leaf's goes in brackets" {
  rooted = fork(leaf_label: "70", inner_label: "90")
  expect write(rooted, :supports) == "(a:1[70],(b:3)90:2);"
  expect write(rooted, :names) == "(a:1[70],(b:3):2[90]);"
}

test "the caller says how data becomes text" {
  rooted = reroot.at(quartet(), :on_branch(4, 1.0))
  expect reroot.write_newick(rooted, :names, name => name.upper_ascii(), label => "#{label}")
    == "((A:1[#0],B:2[#1])X:1[#4],(C:3[#2],D:9[#3])Y:3[#4]);"
}

test "names and labels are quoted only where they must be" {
  (word, spelled) = each(
    ("E_coli", "E_coli"),
    (`98.5/100"é&`, `98.5/100"é&`),
    ("it's", "'it''s'"),
    ("'", "''''"),
    (" &", "' &'"),
  )

  expect write(fork(word, word, word), :supports) == "({spelled}:1[{spelled}],(b:3){spelled}:2);"
}

test "white space and each of Newick's marks are quoted" {
  word = "x{each("(", ")", "[", "]", ":", ";", ",", " ", "\t", "\n", "\r", "\u{b}", "\u{a0}")}"
  expect write(fork(word, word, word), :names) == "('{word}':1['{word}'],(b:3):2['{word}']);"
}

test "a length has the fewest digits that read back the same" {
  (length, spelled) = each(
    (0.0, "0"),
    (F64.from_bits(1 << 63), "0"),
    (100.0, "100"),
    (0.1, "0.1"),
    (0.1 + 0.2, "0.30000000000000004"),
    (1e-6, "0.000001"),
    (1.5e-7, "1.5e-7"),
    (1e21, "1e+21"),
    (5e-324, "5e-324"),
  )

  expect write(fork(length: length), :supports) == "(a:{spelled},(b:3):2);"
}

test "a tree that's hung from its top is written in the plainest spelling" {
  text = "[&U] ('Homo sapiens':1e-2, 'it''s':0.50[&rate=2], (E_coli:2.0,'x':0.1)98.5/100:3)100:0.0;"
  expect read(text, :supports) fails ReadError { reason: :annotation, line: 1, column: 40 }
  tree = read(text, :supports, annotations: :drop)
  expect write(hung(tree), :supports)
    == "('Homo sapiens':0.01,'it''s':0.5,(E_coli:2,x:0.1)98.5/100:3);"
}

test "an inner node's name is refused in the supports style, and so is the root's" {
  expect refusal(hung(read("(a:1,(b:1)x:1);", :names)), :supports)
    == "inner node 2 is named x, which would be read as a support value"
  expect refusal(hung(read("(a:1,b:1)top;", :names)), :supports)
    == "inner node 0 is named top, which would be read as a support value"
}

test "a label that begins with & is refused only where it would go in brackets" {
  expect write(fork("&a", inner_label: "&x"), :supports) == "(&a:1,(b:3)&x:2);"
  expect refusal(fork(inner_label: "&x"), :names)
    == "branch 1 is labeled &x, which would be read as a comment"
  expect refusal(fork(leaf_label: "& x"), each(Style.all))
    == "branch 0 is labeled & x, which would be read as a comment"
}

test "lengths that only pass the limit in the order they'd be read are refused" {
  limit = F64.max_value() / 2.0
  crumb = (limit - limit.nextafter(0.0)) * 0.4
  tree = tree_of("x y a b", [(0, 2, limit), (0, 1, crumb), (1, 3, crumb)])
  expect reroot.write_newick(reroot.at(tree, :at_node(0)), :names, _ => "", _ => "") succeeds

  var rooted = reroot.at(tree, :at_node(0))
  rooted.nodes[0].below.reverse()
  expect reroot.write_newick(rooted, :names, _ => "", _ => "") fails :too_long(0)
}

test "edits that leave a tree are written" {
  var rooted = fork()
  rooted.nodes[0].below.reverse()
  rooted.nodes[1].value = none
  rooted.branches[2].length = 7.0
  expect write(rooted, :supports) == "((b:7):2,:1);"
}

test "a length that was edited to one that couldn't be read is refused" {
  var rooted = fork()
  rooted.branches[2].length = each(-1.0, F64.nan(), F64.infinity())
  expect refusal(rooted, :names) == "the length of branch 2 is negative or isn't finite"
  rooted.branches[2].length = 1e308
  expect refusal(rooted, :names)
    == "with branch 2, the lengths add up to more than half of the largest float"
}

type Damage =
  | unknown_root
  | one_child
  | unknown_branch
  | unknown_child
  | wrong_parent
  | child_twice
  | cycle
  | cut_off
  | spare_branch

test "links that were edited to make no tree are refused" {
  var rooted = fork(), blamed = 2
  match each(Damage.all) {
    :unknown_root => {
      rooted.root = 4
      blamed = 4
    }
    :one_child => rooted.root = 2
    :unknown_branch => rooted.nodes[2].below = [3]
    :unknown_child => rooted.branches[2].child = -1
    :wrong_parent => rooted.branches[2].parent = 0
    :child_twice => rooted.nodes[2].below = [2, 2]
    :cycle => rooted.branches[2].child = 0
    :cut_off => {
      rooted.nodes[2].below = []
      blamed = 3
    }
    :spare_branch => {
      rooted.branches.push(rooted.branches[0])
      blamed = 0
    }
  }

  expect refusal(rooted, :names)
    == "at node {blamed}, this isn't a tree whose root has two children or more"
}

test "a tree with two faults is refused for the one that's met first as it's written" {
  var early_label = fork(leaf_label: "&x")
  early_label.branches[2].length = -1.0
  expect write(early_label, :names) fails :label_like_comment(0, _)

  var late_label = fork(inner_label: "&x")
  late_label.branches[2].length = -1.0
  expect write(late_label, :names) fails :bad_length(2)
  late_label.branches[2].parent = 0
  expect write(late_label, :names) fails :not_a_tree(2)
}
