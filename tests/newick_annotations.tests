// Annotations, which are comments that begin with &.
import random
import reroot { Style }

test "a support value in an annotation isn't lost without a word" {
  (text, column) = each(
    ("((a:1,b:1):1[&&NHX:B=100],c:1,d:1);", 13),
    ("((a:1,b:1):1[&x][100],c:1,d:1);", 13),
    ("((a:1,b:1)[ &prob=0.98]:1,c:1,d:1);", 11),
  )

  expect refused_at(text, each(Style.all)) == (1, column)
}

// Returns the line and column of the refusal, or none if the text is read.
fn refused_at(text: Str, style: Style) -> (Int, Int)? {
  _ = reroot.read_newick(text, style) catch e { return (e.line, e.column) }
  none
}

// Makes a tree with any kind of name and label, as a list of the parts that blanks may separate.
fn random_parts(edit rng: random.Rng, depth: Int) -> List<Text> {
  words: List<Text> = ["", "é", "&", "'[&q]'", "'(\n'", "')'"]
  var parts = List<Text>()
  for child in 0..2 + rng.below(2) {
    parts.push(if child == 0 { "(" } else { "," })
    is_leaf = depth == 0 or rng.below(2) == 0
    if is_leaf {
      parts.push(words[rng.below(words.size)])
    } else {
      parts.append(random_parts(edit rng, depth - 1))
    }

    parts.extend([":", "{rng.below(9)}"])
    if is_leaf and rng.below(2) == 0 { parts.extend(["[' &]']", "[c (&]"]) }
  }

  parts + [")", words[rng.below(words.size)]]
}

fn reading(text: Str, style: Style) -> Text {
  "{reroot.read_newick(text, style).map(tree => (tree.nodes, tree.branches))}"
}

fn line_and_column_after(text: Str) -> (Int, Int) {
  lines = text.split('\n').list()
  (lines.size, lines[lines.size - 1].char_count() + 1)
}

test "an annotation is refused anywhere inside a tree, and skipped anywhere else" (
  seed: u32,
  style: Style,
) {
  var rng = random.new(seed)
  parts = random_parts(edit rng, 2) + [":", "1", ";", "\n"] + random_parts(edit rng, 1) + [";"]
  plain = reading(parts.join(""), style)
  annotations: List<Text> = ["[&]", "[&&NHX:B=9]", "[ &x]", "[\r\n\u{a0}&it's]", "[&[(;]"]

  for gap in 0..=parts.size {
    before = parts[..gap].join("")
    text = before + annotations[rng.below(annotations.size)] + parts[gap..].join("")
    if parts[..gap].count(part => part == "(") > parts[..gap].count(part => part == ")") {
      expect refused_at(text, style) == line_and_column_after(before)
    } else {
      expect reading(text, style) == plain
    }
  }
}
