// Annotations, which are comments that begin with &.
import reroot { ReadError, Style }

test "a support value in an annotation isn't lost without a word" {
  (text, column) = each(
    ("((a:1,b:1):1[&&NHX:B=100],c:1,d:1);", 13),
    ("((a:1,b:1):1[&x][100],c:1,d:1);", 13),
    ("((a:1,b:1)[ &prob=0.98]:1,c:1,d:1);", 11),
  )

  expect refused_at(text, each(Style.all)) == (1, column)
}

// Returns the line and column of the refusal, or none if the text is read.
fn refused_at(text: Str, style: Style) -> (Int, Int)? {
  _ = reroot.read_newick(text, style) catch e { return (e.line, e.column) }
  none
}
