// What's written reads back the same.
import random
import reroot { Branch, FormerRoots, Position, ReadError, Rooted, Style, Tree, Underscores }
import ./newick_helpers { awkward, damaged, hung, read, write }
import ./samples { Recipe }

// Each node's level, name, label and length, from the root down. That settles the tree.
fn outline(rooted: Rooted<Text, Text>) -> List<(Int, Text, Text, F64)> {
  rooted.preorder.map(number => {
    node = rooted.nodes[number]
    (label, length) = match node.above {
      some(above) => (copy rooted.branches[above].label, rooted.branches[above].length)
      none => ("", 0.0)
    }

    (node.level, node.value else "", label, length)
  })
}

// Writing is refused just for an inner name that would be read as a support value, or a label that
// would be read as a comment. Any other tree reads back.
fn expect_round_trip(rooted: Rooted<Text, Text>, style: Style) {
  for underscores in Underscores.all { expect_round_trip_with(rooted, style, underscores) }
}

fn expect_round_trip_with(rooted: Rooted<Text, Text>, style: Style, underscores: Underscores) {
  is_inner = rooted.nodes.map(node => not node.below.is_empty())
  has_inner_name =
    rooted.nodes.any(node => not node.below.is_empty() and (node.value else "") != "")
  has_comment = rooted.branches.any(branch => {
    branch.label.starts_with("&") and (style == :names or not is_inner[branch.child])
  })

  is_unwritable = has_comment or (style == :supports and has_inner_name)
  text = write(rooted, style, underscores) catch _ {
    expect is_unwritable
    return
  }

  expect not is_unwritable
  expect outline(hung(read(text, style, underscores: underscores))) == outline(rooted)
}

test "what's written reads back the same" (recipe: Recipe, words: List<Text>, style: Style) {
  shape = recipe.tree()
  choices = words + ["", "it's (a)", "90", "a b", "a_b"]
  var rng = random.new(recipe.seed)
  names = List.filled_by(shape.nodes.size, node => {
    if style == :names or shape.is_leaf(node) { copy choices[rng.below(choices.size)] } else { "" }
  })

  // The lengths have every number of digits, and any size that leaves room for their sum.
  branches = shape.branches.map(branch => Branch {
    from: branch.from,
    to: branch.to,
    length: F64.from_bits(u64(rng.below(0x7f80_0000_0000_0000))) * branch.length,
    label: copy choices[rng.below(choices.size)],
  })

  tree = Tree<Text, Text>.new(names, branches)
  number = rng.below(branches.size)
  position: Position = :on_branch(number, branches[number].length * rng.float())
  expect_round_trip(reroot.at(tree, position), style)
  expect_round_trip(reroot.at_midpoint(tree).tree, style)
}

test "every short awkward word reads back the same, in every place" {
  style = each(Style.all)
  start = each(awkward)
  for middle in awkward {
    for end in awkward {
      word = start + middle + end
      for place in 0..5 {
        words = List.filled_by(5, other => if other == place { copy word } else { "" })
        tree = Tree<Text, Text>.new(
          [words[0], words[1], words[2], "b"],
          [
            Branch { from: 0, to: 1, length: 1.0, label: words[3] },
            Branch { from: 0, to: 2, length: 2.0, label: words[4] },
            Branch { from: 2, to: 3, length: 3.0, label: "" },
          ],
        )

        expect_round_trip(hung(tree), style)
      }
    }
  }
}

fn is_in_text(text: Str, error: ReadError) -> Bool {
  text.split('\n').get(error.line - 1) is some(line) and 1 <= error.column <= line.char_count() + 1
}

test "a damaged text is refused at a place in it, or read as trees that read back" (seed: u32) {
  var rng = random.new(seed)
  given = "[&U]((a:1,'b''':2e1[7])9:3,(é:.5)x:0)t:1;\n(:1,:2);"
  for _ in 0..50 {
    count = 1 + rng.below(3)
    text = damaged(edit rng, given, count)
    style = Style.all[rng.below(2)]
    trees = reroot.read_newick(text, style, FormerRoots.all[rng.below(2)]) catch e {
      expect is_in_text(text, e)
      continue
    }

    for tree in trees { expect_round_trip(reroot.at_midpoint(tree).tree, style) }
  }
}
