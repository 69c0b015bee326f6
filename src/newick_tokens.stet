// The smallest parts of a Newick text: words, lengths, and what's skipped between them. A word is a
// name or a label, and an empty one means none.
import scan { Scanner }
import ../reroot { ReadError, ReadProblem }

// What the text after a closing parenthesis means: the label of the branch above that node, or the
// node's name.
pub type Style = supports | names

// What an underscore in an unquoted name means: itself, or a space. In a label it's always itself.
pub type Underscores = literal | as_spaces

// What becomes of a comment that begins with &, inside a tree. It may hold data, such as a support
// value, and the text doesn't say whether that's a node's or a branch's.
pub type Annotations = refuse | drop

pub fn refusal(scanner: Scanner, offset: Size, take reason: ReadProblem) -> ReadError {
  position = scan.position(scanner.text, offset)
  ReadError { reason, line: position.line, column: position.column }
}

fn needs_quotes(char: Char) -> Bool {
  char.is_space() or char is '(' | ')' | '[' | ']' | '\'' | ':' | ';' | ','
}

// Skips white space and comments, and returns the offset of what follows them.
pub fn skip_blanks(edit scanner: Scanner, annotations: Annotations) -> Size fails ReadError {
  claim scanner.remaining() <= old scanner.remaining()

  loop {
    decreases scanner.remaining()

    skip_spaces(edit scanner)
    start = scanner.offset()
    if not scanner.eat("[") { return start }
    skip_spaces(edit scanner)
    is_annotation = scanner.eat_until(']').starts_with("&")
    if not scanner.eat("]") { fail refusal(scanner, start, :unclosed_bracket) }
    if is_annotation and annotations == :refuse { fail refusal(scanner, start, :annotation) }
  }
}

fn skip_spaces(edit scanner: Scanner) {
  claim scanner.remaining() <= old scanner.remaining()

  _ = scanner.eat_chars_while(char => char.is_space())
}

// Skips blanks, and then `mark` if it comes next.
pub fn eat_mark(edit scanner: Scanner, mark: Str, annotations: Annotations) -> Bool
    fails ReadError {
  claim scanner.remaining() <= old scanner.remaining()
  claim if succeeds and result { scanner.remaining() <= old scanner.remaining() - mark.size }

  _ = skip_blanks(edit scanner, annotations)
  scanner.eat(mark)
}

pub fn read_word(edit scanner: Scanner) -> Text fails ReadError {
  claim scanner.remaining() <= old scanner.remaining()

  start = scanner.offset()
  if not scanner.eat("'") {
    return scanner.eat_chars_while(char => not needs_quotes(char))
  }

  var word = ""
  loop {
    decreases scanner.remaining()

    word.add(scanner.eat_until('\''))
    if not scanner.eat("'") { fail refusal(scanner, start, :unclosed_quote) }
    if not scanner.eat("'") { return word }
    word.push('\'')
  }
}

pub fn read_name(edit scanner: Scanner, underscores: Underscores) -> Text fails ReadError {
  claim scanner.remaining() <= old scanner.remaining()

  is_respelled = underscores == :as_spaces and not scanner.rest.starts_with("'")
  word = read_word(edit scanner)
  if is_respelled { word.replace("_", " ") } else { word }
}

pub fn write_word(edit text: Text, word: Str) {
  if word.chars.any(needs_quotes) { write_quoted(edit text, word) } else { text.add(word) }
}

pub fn write_name(edit text: Text, name: Str, underscores: Underscores) {
  if underscores == :literal {
    write_word(edit text, name)
  } else if name.has('_') or name.chars.any(char => char != ' ' and needs_quotes(char)) {
    // Without quotes, the name's own underscores would be read back as spaces.
    write_quoted(edit text, name)
  } else {
    text.add(name.replace(" ", "_"))
  }
}

fn write_quoted(edit text: Text, word: Str) { text.add("'{word.replace("'", "''")}'") }

// Returns none for a number that's too large for a float.
pub fn read_number(edit scanner: Scanner) -> F64? fails ReadError {
  claim scanner.remaining() <= old scanner.remaining()

  start = scanner.offset()
  digits = scanner.eat_chars_while(char => not needs_quotes(char))
  digits.parse_float() catch e {
    match e {
      :too_large => return none
      :malformed => fail refusal(scanner, start, :expected("a length in decimal"))
    }
  }
}

// Reads the label in square brackets that may follow a length. Brackets whose label would begin
// with & are a comment, and are left for `skip_blanks`.
pub fn read_bracketed_label(edit scanner: Scanner) -> Text fails ReadError {
  claim scanner.remaining() <= old scanner.remaining()

  skip_spaces(edit scanner)
  var ahead = scanner
  if not ahead.eat("[") { return "" }
  skip_spaces(edit ahead)
  if ahead.rest.starts_with("&") or ahead.rest.starts_with("'&") { return "" }

  label = read_word(edit ahead)
  skip_spaces(edit ahead)
  if not ahead.eat("]") {
    fail refusal(ahead, ahead.offset(), :expected("] to end the label"))
  }

  scanner = ahead
  label
}
