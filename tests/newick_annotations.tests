// Annotations, which are comments that begin with &.
import random
import reroot { Annotations, ReadError, Style }
import ./newick_helpers { hung, read, write }

test "a support value in an annotation isn't lost without a word" {
  (text, column) = each(
    ("((a:1,b:1):1[&&NHX:B=100],c:1,d:1);", 13),
    ("((a:1,b:1):1[&x][100],c:1,d:1);", 13),
    ("((a:1,b:1)[ &prob=0.98]:1,c:1,d:1);", 11),
  )

  style = each(Style.all)
  expect refused_at(text, style) == (1, column)
  expect from_top(text, style, :drop) == ["((a:1,b:1):1,c:1,d:1);"]
}

// Returns the line and column of the annotation that's refused, or none if the text is read.
fn refused_at(text: Str, style: Style) -> (Int, Int)? {
  _ = reroot.read_newick(text, style) catch e {
    expect e.reason == :annotation
    return (e.line, e.column)
  }

  none
}

fn from_top(text: Str, style: Style, annotations: Annotations) -> List<Text> {
  reroot.read_newick(text, style, annotations: annotations).map(tree => write(hung(tree), style))
}

test "the refusal says that annotations can be dropped" {
  expect "{ReadError { reason: :annotation, line: 1, column: 3 }}"
    == "line 1, column 3: this annotation can't be kept, but annotations can be dropped on request"
}

test "annotations outside a tree, and all other comments, are skipped" {
  annotations = each(Annotations.all)
  text = "[&U] ((a:1,b:1)90:1,c[checked by hand]:1,'[&d]':1)[&x];"
  expect from_top(text, :supports, annotations) == ["((a:1,b:1)90:1,c:1,'[&d]':1);"]

  comment = each("[100]", "[]", "[x&]", "['&x']", "[[&x]", "[ ]")
  expect from_top("((a:1,b:1){comment}:1,c:1);", :supports, annotations) == ["((a:1,b:1):1,c:1);"]
}

test "the first annotation inside any tree refuses the whole text" {
  text = "(a:1,b:1)[&x];\n[&R] (a[&x]:1,b:1[&y]);"
  style = each(Style.all)
  expect refused_at(text, style) == (2, 8)
  expect from_top(text, style, :drop) == ["(a:1,b:1);", "(a:1,b:1);"]
}

test "an annotation after a label is refused, and dropping it keeps the label" {
  text = "(a:1[100][&x],b:1);"
  expect refused_at(text, :supports) == (1, 10)
  expect from_top(text, :supports, :drop) == ["(a:1[100],b:1);"]
}

test "annotations are dropped along with the other choices" {
  text = "[&R] ((Homo_sapiens:1[&r=1],Pan_paniscus:2)95:1[&r=2],"
    + "(Mus_musculus:1,Gallus_gallus:8)95:2)[&top];"

  tree = read(text, :supports, :remove, :as_spaces, :drop)
  expect write(reroot.at_midpoint(tree).tree, :supports, :as_spaces)
    == "(((Homo_sapiens:1,Pan_paniscus:2)95:3,Mus_musculus:1):1.5,Gallus_gallus:6.5);"
  expect read(text, :supports, :remove, :as_spaces) fails ReadError {
    reason: :annotation,
    line: 1,
    column: 22,
  }
}

test "a text with an annotation and another fault is refused for the one that's met first" {
  expect refused_at(each("(a[&x],b:1);", "(a[&x]:-1,b:1);", "(a[&x]:1);"), :names) == (1, 3)
  expect reroot.read_newick("(a:-1[&x],b:1);", :names) fails ReadError { reason: :bad_length, .. }
  expect reroot.read_newick("(a[&x:1,b:1);", :names) fails ReadError {
    reason: :unclosed_bracket,
    ..,
  }
}

// Makes a tree with any kind of name and label, as a list of the parts that blanks may separate.
fn random_parts(edit rng: random.Rng, depth: Int) -> List<Text> {
  words: List<Text> = ["", "é", "&", "'[&q]'", "'(\n'", "')'"]
  var parts = List<Text>()
  for child in 0..2 + rng.below(2) {
    parts.push(if child == 0 { "(" } else { "," })
    is_leaf = depth == 0 or rng.below(2) == 0
    if is_leaf {
      parts.push(words[rng.below(words.size)])
    } else {
      parts.append(random_parts(edit rng, depth - 1))
    }

    parts.extend([":", "{rng.below(9)}"])
    if is_leaf and rng.below(2) == 0 { parts.extend(["[' &]']", "[c (&]"]) }
  }

  parts + [")", words[rng.below(words.size)]]
}

// Unlike `listing`, this leaves out where a text is refused, which an added comment would move.
fn trees_or_reason(text: Str, style: Style, annotations: Annotations = :refuse) -> Text {
  trees = reroot.read_newick(text, style, annotations: annotations) catch e { return "{e.reason}" }
  "{trees.map(tree => (tree.nodes, tree.branches))}"
}

fn line_and_column_after(text: Str) -> (Int, Int) {
  lines = text.split('\n').list()
  (lines.size, lines[lines.size - 1].char_count() + 1)
}

test "an annotation is refused anywhere inside a tree, and skipped anywhere else" (
  seed: u32,
  style: Style,
) {
  var rng = random.new(seed)
  parts = random_parts(edit rng, 2) + [":", "1", ";", "\n"] + random_parts(edit rng, 1) + [";"]
  expect refused_at(parts.join(""), style) is none
  plain = trees_or_reason(parts.join(""), style)
  annotations: List<Text> = ["[&]", "[&&NHX:B=9]", "[ &x]", "[\r\n\u{a0}&it's]", "[&[(;]"]

  for gap in 0..=parts.size {
    before = parts[..gap].join("")
    after = parts[gap..].join("")
    text = before + annotations[rng.below(annotations.size)] + after
    if parts[..gap].count(part => part == "(") > parts[..gap].count(part => part == ")") {
      expect refused_at(text, style) == line_and_column_after(before)
    } else {
      expect trees_or_reason(text, style) == plain
    }

    // Dropped, it's like a comment that can't be taken for a label. Either makes a comment of a
    // label that follows it, which may then end too soon.
    expect trees_or_reason(text, style, :drop) == trees_or_reason(before + "['&']" + after, style)
  }
}
