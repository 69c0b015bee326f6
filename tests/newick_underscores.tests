// Underscores that stand for spaces.
import random
import reroot { FormerRoots, ReadError, Style, Tree, Underscores }
import ./newick_helpers { awkward, beside, damaged, hung, read, write }

fn labels(tree: Tree<Text, Text>) -> List<Text> { tree.branches.map(branch => branch.label) }

const apes = "((Homo_sapiens:1,Pan_troglodytes:1)90:1,Gorilla_gorilla:2,Pongo_abelii:4);"

test "a tree is rooted by a name with a space, and written with underscores or with quotes" {
  rooted = beside(read(apes, :supports, underscores: :as_spaces), ["Pongo abelii"])
  expect write(rooted, :supports, :as_spaces)
    == "(((Homo_sapiens:1,Pan_troglodytes:1)90:1,Gorilla_gorilla:2):2,Pongo_abelii:2);"
  expect reroot.write_newick(rooted, :supports, name => name, label => label)
    == "((('Homo sapiens':1,'Pan troglodytes':1)90:1,'Gorilla gorilla':2):2,'Pongo abelii':2);"
}

test "an outsider is named with underscores, unless they're asked to be spaces" {
  literal = reroot.read_newick(apes, :supports)[0]
  expect beside(literal, ["Pongo_abelii"]) succeeds
  expect beside(literal, ["Pongo abelii"]) fails :unknown_names(["Pongo abelii"])

  spaced = read(apes, :supports, underscores: :as_spaces)
  expect beside(spaced, ["Pongo abelii"]) succeeds
  expect beside(spaced, ["Pongo_abelii"]) fails :unknown_names(["Pongo_abelii"])
}

test "each underscore is one space, even at an end or beside another" {
  style = each(Style.all)
  text = "(_a__b_:1,c:2);"
  tree = read(text, style, underscores: :as_spaces)
  expect tree.nodes == ["", " a  b ", "c"]
  expect write(hung(tree), style, :as_spaces) == text
}

test "a quoted name keeps its underscores" {
  text = "('a_b':1, [x_y] '_ ''_':2, [x_y] é_ß:3);"
  expect read(text, each(Style.all), underscores: :as_spaces).nodes == ["", "a_b", "_ '_", "é ß"]
}

test "an inner node's name gets spaces, and so does the top's" {
  text = "((a:1)x_1:1,(b:1)'x_2':1)the_top;"
  tree = read(text, :names, underscores: :as_spaces)
  expect tree.nodes == ["the top", "x 1", "a", "x_2", "b"]
  expect write(hung(tree), :names, :as_spaces) == text
  expect write(hung(tree), :supports, :as_spaces) fails :inner_name(1, "x 1")
}

test "a label in square brackets is spelled as it always is" {
  text = "((a:1,b:1)great_apes:1[x_y],c:1['low support'],d:1);"
  tree = read(text, :names, underscores: :as_spaces)
  expect tree.nodes[1] == "great apes"
  expect labels(tree) == ["x_y", "", "", "low support", ""]
  expect write(hung(tree), :names, :as_spaces) == text
}

test "a support value is spelled as it always is" {
  text = "((a:1,b:1)90_95:1,c:1,d:1);"
  tree = read(text, :supports, underscores: :as_spaces)
  expect labels(tree) == ["90_95", "", "", "", ""]
  expect write(hung(tree), :supports, :as_spaces) == text

  spaced = "((a:1['x y'],b:1[x_y])'90 95':1,c:1);"
  expect write(hung(read(spaced, :supports, underscores: :as_spaces)), :supports, :as_spaces)
    == spaced

  expect labels(read("((a:1)x_y:1[x_y],b:1);", :supports, underscores: :as_spaces))
    == ["x_y", "", ""]
  expect read("((a:1)x_y:1['x y'],b:1);", :supports, underscores: :as_spaces) fails ReadError {
    reason: :two_labels("x_y", "x y"),
    ..,
  }
}

test "a name loses its quotes if it only had them for spaces" {
  style = each(Style.all)
  tree = read("('Homo sapiens':1,'Mus musculus (lab)':2,'it''s a rat':3);", style)
  expect write(hung(tree), style, :as_spaces)
    == "(Homo_sapiens:1,'Mus musculus (lab)':2,'it''s a rat':3);"
}

test "other white space and each of Newick's marks keep a name in quotes, with its spaces" {
  style = each(Style.all)
  mark = each("(", ")", "[", "]", "''", ":", ";", ",", "\t", "\n", "\r", "\u{a0}", "\u{2003}")
  text = "('a b{mark}':1,'{mark}':2);"
  expect write(hung(read(text, style, underscores: :as_spaces)), style, :as_spaces) == text
}

test "a name with an underscore of its own is quoted, so that it reads back the same" {
  style = each(Style.all)
  tree = read("(E_coli:1,'E_coli K12':2,_:3,'E coli':4);", style)
  text = write(hung(tree), style, :as_spaces)
  expect text == "('E_coli':1,'E_coli K12':2,'_':3,E_coli:4);"
  expect read(text, style, underscores: :as_spaces).nodes == tree.nodes
}

test "a refusal points into the text as it was given" {
  (text, line, column) = each(
    ("(Homo sapiens:1,b:1);", 1, 7),
    ("(_a__b_:1,\n__é_:1,c_d);", 2, 11),
    ("(a_b:1_0,c:1);", 1, 6),
    ("(a_b:1_,c:1);", 1, 6),
    ("(_'a':1,c:1);", 1, 3),
  )

  _ = read(text, each(Style.all), underscores: :as_spaces) catch e {
    expect (e.line, e.column) == (line, column)
    return
  }

  panic("a bad text was accepted")
}

// The rules are those under "Choices" in README.md.
test "every short awkward name is spelled by the rules for underscores" {
  style = each(Style.all)
  start = each(awkward)
  for middle in awkward {
    for end in awkward {
      name = start + middle + end
      quoted = "'{name.replace("'", "''")}'"
      has_mark = name.chars.any(char => "\n()[]':;,".chars.has(char))
      tree = read("({quoted}:1,b:2);", style, underscores: :as_spaces)
      expect tree.nodes[1] == name

      spelled = if has_mark or name.has('_') { quoted } else { name.replace(" ", "_") }
      expect write(hung(tree), style, :as_spaces) == "({spelled}:1,b:2);"

      if has_mark or name.has(' ') { continue }
      expect read("({name}:1,b:2);", style, underscores: :as_spaces).nodes[1]
        == name.replace("_", " ")
    }
  }
}

// What a text is read as, or why it's refused, with no difference between a name's underscores and
// its spaces.
fn reading_without_spaces(
  text: Str,
  style: Style,
  former_roots: FormerRoots,
  underscores: Underscores,
) -> Text {
  trees = reroot.read_newick(text, style, former_roots, underscores) catch e { return "{e}" }
  "{trees.map(tree => (tree.nodes.map(name => name.replace(" ", "_")), tree.branches))}"
}

test "the choice about underscores changes no label, length, shape or refusal" (
  seed: u32,
  style: Style,
  former_roots: FormerRoots,
) {
  var rng = random.new(seed)
  given = "((a_b:1[x_y],'c_ d':2['x y'])9_5:3,(_é:.5)'9 5':0)_t:1;\n((_:1)p_q:1,r__:2[p_q]);"
  for _ in 0..50 {
    count = rng.below(3)
    text = damaged(edit rng, given, count)
    expect reading_without_spaces(text, style, former_roots, :as_spaces)
      == reading_without_spaces(text, style, former_roots, :literal)

    // Both texts are read literally, so that a slip in reading can't undo one in writing.
    trees = reroot.read_newick(text, style, former_roots) catch _ { continue }
    for tree in trees {
      rooted = reroot.at_midpoint(tree).tree
      written = Underscores.all.map(underscores => {
        again = write(rooted, style, underscores) catch e { return "{e}" }
        reading_without_spaces(again, style, :keep, :literal)
      })

      expect written[0] == written[1]
    }
  }
}
