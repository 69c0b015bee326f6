// The rules that must hold for Newick, on generated trees and texts.
import random
import reroot { Branch, FormerRoots, Position, ReadError, Rooted, Style, Tree, Underscores }
import ./newick_helpers { awkward, beside, damaged, hung, read, write }
import ./samples { Recipe }

// Makes trees as text. The leaves are n0, n1 and so on, and the labels are L1, L2 and so on. A
// third of the branches have no label.
type Maker { rng: random.Rng, style: Style, leaves: Int = 0, labels: Int = 0 }

fn Maker.children(edit self, count: Int, depth: Int) -> Text {
  var children = List<Text>()
  for _ in 0..count { children.push(@subtree(depth)) }
  "({children.join(",")})"
}

fn Maker.subtree(edit self, depth: Int) -> Text {
  is_leaf = depth == 0 or @rng.below(3) == 0
  var node = ""
  if is_leaf {
    node = "n{@leaves}"
    @leaves += 1
  } else {
    count = 1 + @rng.below(3)
    node = @children(count, depth - 1)
  }

  length = @rng.below(8)
  if @rng.below(3) == 0 { return "{node}:{length}" }
  @labels += 1
  if is_leaf or @style == :names or @rng.below(4) == 0 { return "{node}:{length}[L{@labels}]" }
  "{node}L{@labels}:{length}"
}

// What such a text says, found by matching parentheses, and without the package's reader: for each
// label, the leaves on the side of its branch that doesn't have n0.
fn divisions(text: Str) -> Set<(Text, List<Text>)> {
  var found = Set<(Text, List<Text>)>()
  for at, byte in text.bytes {
    if byte != 'L' { continue }
    var start = at, depth = 0
    while depth > 0 or text[start - 1] is not '(' | ',' {
      start -= 1
      if text[start] == ')' { depth += 1 }
      if text[start] == '(' { depth -= 1 }
    }

    inside = leaves_in(text[start..at])
    outside = leaves_in(text).filter(leaf => not inside.has(leaf))
    found.add((words_in(text[at..])[0], if inside.has("n0") { outside } else { inside }))
  }

  found
}

fn words_in(text: Str) -> List<Text> { text.split_in(ascii_set("()[]:,;")).map(word => Text(word)) }

fn leaves_in(text: Str) -> List<Text> {
  words_in(text).filter(word => word.starts_with("n")).sorted()
}

fn every_rooting(tree: Tree<Text, Text>) -> List<Rooted<Text, Text>> {
  var rootings: List<Rooted<Text, Text>> = [
    reroot.at_midpoint(tree).tree,
    reroot.at_even_depths(tree).tree,
    beside(tree, ["n0"]),
  ]

  for node in 0..tree.nodes.size {
    if not tree.is_leaf(node) { rootings.push(reroot.at(tree, :at_node(node))) }
  }

  for number, branch in tree.branches {
    rootings.push(reroot.at(tree, :on_branch(number, branch.length / 4.0)))
  }

  rootings
}

test "from text to text, every label separates the same leaves, wherever the root is put" (
  seed: u32,
  style: Style,
  former_roots: FormerRoots,
) {
  var maker = Maker { rng: random.new(seed), style }
  count = 2 + maker.rng.below(2)
  given = maker.children(count, 2) + ";"
  trees = reroot.read_newick(given, style, former_roots) catch e {
    expect e.reason is :two_labels(_, _) and count == 2 and former_roots == :remove
    return
  }

  expected = divisions(given)
  for rooted in every_rooting(trees[0]) {
    for written_style in Style.all {
      written = write(rooted, written_style)
      expect divisions(written) == expected and leaves_in(written) == leaves_in(given)
    }
  }
}

// Each node's level, name, label and length, from the root down. That settles the tree.
fn outline(rooted: Rooted<Text, Text>) -> List<(Int, Text, Text, F64)> {
  rooted.preorder.map(number => {
    node = rooted.nodes[number]
    (label, length) = match node.above {
      some(above) => (copy rooted.branches[above].label, rooted.branches[above].length)
      none => ("", 0.0)
    }

    (node.level, node.value else "", label, length)
  })
}

// Writing is refused just where the ticket says that it can't work, and otherwise reads back.
fn expect_round_trip(rooted: Rooted<Text, Text>, style: Style) {
  for underscores in Underscores.all { expect_round_trip_with(rooted, style, underscores) }
}

fn expect_round_trip_with(rooted: Rooted<Text, Text>, style: Style, underscores: Underscores) {
  is_inner = rooted.nodes.map(node => not node.below.is_empty())
  has_inner_name =
    rooted.nodes.any(node => not node.below.is_empty() and (node.value else "") != "")
  has_comment = rooted.branches.any(branch => {
    branch.label.starts_with("&") and (style == :names or not is_inner[branch.child])
  })

  is_unwritable = has_comment or (style == :supports and has_inner_name)
  text = write(rooted, style, underscores) catch _ {
    expect is_unwritable
    return
  }

  expect not is_unwritable
  expect outline(hung(read(text, style, underscores: underscores))) == outline(rooted)
}

test "what's written reads back the same" (recipe: Recipe, words: List<Text>, style: Style) {
  shape = recipe.tree()
  choices = words + ["", "it's (a)", "90", "a b", "a_b"]
  var rng = random.new(recipe.seed)
  names = List.filled_by(shape.nodes.size, node => {
    if style == :names or shape.is_leaf(node) { copy choices[rng.below(choices.size)] } else { "" }
  })

  // The lengths have every number of digits, and any size that leaves room for their sum.
  branches = shape.branches.map(branch => Branch {
    from: branch.from,
    to: branch.to,
    length: F64.from_bits(u64(rng.below(0x7f80_0000_0000_0000))) * branch.length,
    label: copy choices[rng.below(choices.size)],
  })

  tree = Tree<Text, Text>.new(names, branches)
  number = rng.below(branches.size)
  position: Position = :on_branch(number, branches[number].length * rng.float())
  expect_round_trip(reroot.at(tree, position), style)
  expect_round_trip(reroot.at_midpoint(tree).tree, style)
}

test "every short awkward word reads back the same, in every place" {
  style = each(Style.all)
  start = each(awkward)
  for middle in awkward {
    for end in awkward {
      word = start + middle + end
      for place in 0..5 {
        words = List.filled_by(5, other => if other == place { copy word } else { "" })
        tree = Tree<Text, Text>.new(
          [words[0], words[1], words[2], "b"],
          [
            Branch { from: 0, to: 1, length: 1.0, label: words[3] },
            Branch { from: 0, to: 2, length: 2.0, label: words[4] },
            Branch { from: 2, to: 3, length: 3.0, label: "" },
          ],
        )

        expect_round_trip(hung(tree), style)
      }
    }
  }
}

fn is_in_text(text: Str, error: ReadError) -> Bool {
  text.split('\n').get(error.line - 1) is some(line) and 1 <= error.column <= line.char_count() + 1
}

test "a damaged text is refused at a place in it, or read as trees that read back" (seed: u32) {
  var rng = random.new(seed)
  given = "[&U]((a:1,'b''':2e1[7])9:3,(é:.5)x:0)t:1;\n(:1,:2);"
  for _ in 0..50 {
    count = 1 + rng.below(3)
    text = damaged(edit rng, given, count)
    style = Style.all[rng.below(2)]
    trees = reroot.read_newick(text, style, FormerRoots.all[rng.below(2)]) catch e {
      expect is_in_text(text, e)
      continue
    }

    for tree in trees { expect_round_trip(reroot.at_midpoint(tree).tree, style) }
  }
}

// The ticket's rules for spelling a name, with the exception that reading back calls for.
test "every short awkward name is spelled by the rules for underscores" {
  style = each(Style.all)
  start = each(awkward)
  for middle in awkward {
    for end in awkward {
      name = start + middle + end
      quoted = "'{name.replace("'", "''")}'"
      has_mark = name.chars.any(char => "\n()[]':;,".chars.has(char))
      tree = read("({quoted}:1,b:2);", style, underscores: :as_spaces)
      expect tree.nodes[1] == name

      spelled = if has_mark or name.has('_') { quoted } else { name.replace(" ", "_") }
      expect write(hung(tree), style, :as_spaces) == "({spelled}:1,b:2);"

      if has_mark or name.has(' ') { continue }
      expect read("({name}:1,b:2);", style, underscores: :as_spaces).nodes[1]
        == name.replace("_", " ")
    }
  }
}

// What a text is read as, or why it's refused, with no difference between a name's underscores and
// its spaces.
fn reading_without_spaces(
  text: Str,
  style: Style,
  former_roots: FormerRoots,
  underscores: Underscores,
) -> Text {
  trees = reroot.read_newick(text, style, former_roots, underscores) catch e { return "{e}" }
  "{trees.map(tree => (tree.nodes.map(name => name.replace(" ", "_")), tree.branches))}"
}

test "the choice about underscores changes no label, length, shape or refusal" (
  seed: u32,
  style: Style,
  former_roots: FormerRoots,
) {
  var rng = random.new(seed)
  given = "((a_b:1[x_y],'c_ d':2['x y'])9_5:3,(_é:.5)'9 5':0)_t:1;\n((_:1)p_q:1,r__:2[p_q]);"
  for _ in 0..50 {
    count = rng.below(3)
    text = damaged(edit rng, given, count)
    expect reading_without_spaces(text, style, former_roots, :as_spaces)
      == reading_without_spaces(text, style, former_roots, :literal)

    // Both texts are read literally, so that a slip in reading can't undo one in writing.
    trees = reroot.read_newick(text, style, former_roots) catch _ { continue }
    for tree in trees {
      rooted = reroot.at_midpoint(tree).tree
      written = Underscores.all.map(underscores => {
        again = write(rooted, style, underscores) catch e { return "{e}" }
        reading_without_spaces(again, style, :keep, :literal)
      })

      expect written[0] == written[1]
    }
  }
}
