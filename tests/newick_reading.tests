// What a text is read as, and where and why one is refused. The largest texts are in
// test/large_newick.stet.
import reroot { Annotations, ReadError, Style }
import ./newick_helpers { at_midpoints, listing }

test "the style says what follows a closing parenthesis" {
  text = "((a:1,b:2)90:3,c:4)top;"
  expect listing(text, :supports) == "||a|b|c 0-1:3[90] 1-2:1 1-3:2 0-4:4"
  expect listing(text, :names) == "top|90|a|b|c 0-1:3 1-2:1 1-3:2 0-4:4"
}

test "trees come in order" {
  expect listing("(a:1,b:2);\n(a:1,b:1,c:4);(:0,:0); [end]\n")
    == "|a|b 0-1:1 0-2:2; |a|b|c 0-1:1 0-2:1 0-3:4; || 0-1:0 0-2:0"
}

test "a text holds several trees" {
  expect at_midpoints("(a:1,b:2);\n(a:1,b:1,c:4);", :remove)
    == ["(a:1.5,b:1.5);", "((a:1,b:1):1.5,c:2.5);"]
  expect at_midpoints("(a:1,b:2);\n(a:1,b:1,c:-4);", :remove) fails ReadError { line: 2, .. }
}

test "a node with one child is kept" {
  expect listing("(((a:1)x:2)y:3,b:4);") == "|||a|b 0-1:3[y] 1-2:2[x] 2-3:1 0-4:4"
}

test "names and labels are kept exactly" {
  expect listing(`(E_coli:1,'it''s':1,'':1,'''':1,' (a):[b];, ':1,é&"ß":1,007:1);`)
    == `|E_coli|it's||'| (a):[b];, |é&"ß"|007 0-1:1 0-2:1 0-3:1 0-4:1 0-5:1 0-6:1 0-7:1`
  expect listing("((a:1)0.50:1,(b:1)'x\ny':1,(c:1)&z:1);")
    == "||a||b||c 0-1:1[0.50] 1-2:1 0-3:1[x\ny] 3-4:1 0-5:1[&z] 5-6:1"
}

test "white space and comments are skipped between any two parts" {
  gap = each(" ", "\t\r\n", "\u{b}\u{a0}\u{2028}", "[&x]", " [&a,b:(';] [c] ", "[&[]")
  parts = ["", "(", "(", "a", ":", "1", ")", "90", ":", "2", ",", "'b'", ":", "3", ")", ";", ""]
  expected = "||a|b 0-1:2[90] 1-2:1 0-3:3"
  expect listing(parts.join(gap), annotations: :drop) == expected
  if not gap.has('&') { expect listing(parts.join(gap)) == expected }
}

test "only the square brackets that come next after a length hold a label" {
  style = each(Style.all)
  (branch, label) = each(
    ("a:1[100]", "[100]"),
    ("a:1 [ 100 ] ", "[100]"),
    ("a:1['x ]''y']", "[x ]'y]"),
    ("a:1[x&]", "[x&]"),
    ("a:1[100][90]", "[100]"),
    ("a:1[]", ""),
    ("a:1[''][90]", ""),
    ("a:1['&x']", ""),
    ("[1]a[2]:[3]1", ""),
  )

  expect listing("({branch},b:2);", style, :keep, each(Annotations.all))
    == "|a|b 0-1:1{label} 0-2:2"
}

test "an annotation that's dropped is no label, and nor are the brackets after it" {
  branch = each("a:1[&x][100]", "a:1[ &x y]")
  expect listing("({branch},b:2);", each(Style.all), annotations: :drop) == "|a|b 0-1:1 0-2:2"
}

test "a branch can be given one label twice, but not two labels" {
  expect listing("((a:1)90:2{each("[90]", "['90']", "[]")},b:3);") == "||a|b 0-1:2[90] 1-2:1 0-3:3"
  text = "((a:1,b:1)90:1[80],c:1,d:1);"
  expect listing(text) == "line 1, column 15: one branch has two labels, 90 and 80"
  expect listing(text, :names) == "|90|a|b|c|d 0-1:1[80] 1-2:1 1-3:1 0-4:1 0-5:1"
}

test "the top's length and labels are skipped, and its name is kept" {
  text = "(a:1,b:2)x{each("", ":0.0", ":-1", ":1e999", ":1[y]", ":1['];']", "[y]")};"
  expect listing(text, :supports) == "|a|b 0-1:1 0-2:2"
  expect listing(text, :names) == "x|a|b 0-1:1 0-2:2"
}

test "a length is a decimal, with an optional exponent" {
  expect listing("(:1e-2,:0.50,:2.,:.5,:+3,:1E+2,:007,:-0,:1e-999);")
    == "||||||||| 0-1:0.01 0-2:0.5 0-3:2 0-4:0.5 0-5:3 0-6:100 0-7:7 0-8:0 0-9:0"
  expect listing("(a:1,b:{each("", "nan", "inf", "0x1", "1_0", "1e", ".", "1.2.3", "'1'", "1x")});")
    == "line 1, column 8: expected a length in decimal"
  expect listing("(a:1,b:{each("-4", "-1e-300", "1e999", "-1e999")});")
    == "line 1, column 8: this length is negative or too large for a float"
}

test listing {
  ""                  => "line 1, column 1: the text has no tree"
  " [(a:1,b:1);]\n"   => "line 2, column 1: the text has no tree"
  "a;"                => "line 1, column 1: the top of a tree needs at least two children"
  "((a:1,b:1):1);"    => "line 1, column 1: the top of a tree needs at least two children"
  "(a:1,b:1);;"       => "line 1, column 11: the top of a tree needs at least two children"
  "(a:1,b,c:1);"      => "line 1, column 7: a branch needs a length"
  "((a:1,b:1),c:1);"  => "line 1, column 11: a branch needs a length"
  "(a:1,b:1,);"       => "line 1, column 10: a branch needs a length"
  "(a:1,b:1,c:1)"     => "line 1, column 14: expected a semicolon"
  "(a:1,b:1));"       => "line 1, column 10: expected a semicolon"
  "(a:1,b:1),c:1;"    => "line 1, column 10: expected a semicolon"
  "(a:1,b:1)(c:1);"   => "line 1, column 10: expected a semicolon"
  "(a:1,b:1);x"       => "line 1, column 12: expected a semicolon"
  "(a:1,b:1;"         => "line 1, column 9: expected a comma or a closing parenthesis"
  "(a:1:2,b:1);"      => "line 1, column 5: expected a comma or a closing parenthesis"
  "(a:1,b:1):x;"      => "line 1, column 11: expected a length in decimal"
  "('a:1,b:1);"       => "line 1, column 2: this quote is never closed"
  "(a:1,b:1)[x;"      => "line 1, column 10: this square bracket is never closed"
  "(a:1[x y],b:1);"   => "line 1, column 8: expected ] to end the label"
  "(a b:1,c:1);"      => "line 1, column 4: expected a colon and a length"
  "(a'b':1,c:1);"     => "line 1, column 3: expected a colon and a length"
  "([[x]]a:1,b:1);"   => "line 1, column 6: expected a colon and a length"
  " (:6e307,:6e307);" =>
    "line 1, column 2: this tree's lengths add up to more than half of the largest float"
}

test "one bad tree refuses the whole text" {
  expect reroot.read_newick("(a:1,b:2);\n(a:1,b:1,c:-4);", :supports) fails ReadError {
    reason: :bad_length,
    line: 2,
    column: 12,
  }
}

test "a column counts characters, and a line ends at a line feed, even in quotes" {
  expect reroot.read_newick("(\r\n'a\nb':1,\n é漢😀:x);", :names) fails ReadError {
    line: 4,
    column: 6,
    ..,
  }
}

test "a byte order mark is skipped only at the start" {
  expect listing("\u{feff}(\u{feff}a:1,b:2);") == "|\u{feff}a|b 0-1:1 0-2:2"
  expect listing("\u{feff}(a,b);") == "line 1, column 3: a branch needs a length"
}
