// Reads and writes the smallest parts of a Newick text: words, lengths, and what's skipped between
// them. A word is a name or a label, and an empty one means none. Both directions are here, since
// they have to agree on how a word is spelled.
import scan { Scanner }
import ../reroot { ReadError, ReadProblem }
import ./newick_choices { ReadingChoices, Underscores }

// A text that's being read, and the choices that it's read with.
pub data Reader {
  scanner: Scanner,
  choices: ReadingChoices,
  // Whether it's inside a tree's outermost parentheses. Annotations anywhere else, such as a
  // leading
  // [&U], are always dropped.
  is_in_tree: Bool = false,
}

pub fn Reader.remaining(self) -> Size { @scanner.remaining() }

pub fn Reader.refusal(self, offset: Size, take reason: ReadProblem) -> ReadError {
  position = scan.position(@scanner.text, offset)
  ReadError { reason, line: position.line, column: position.column }
}

// Refuses the text for what comes next.
pub fn Reader.refusal_here(self, take reason: ReadProblem) -> ReadError {
  @refusal(@scanner.offset(), reason)
}

// Skips white space and comments, and returns the offset of what follows them.
pub fn Reader.skip_blanks(edit self) -> Size fails ReadError {
  claim @remaining() <= old @remaining()

  loop {
    decreases @remaining()

    @skip_spaces()
    start = @scanner.offset()
    if not @scanner.eat("[") { return start }
    @skip_spaces()
    comment = @scanner.eat_until(']')
    if not @scanner.eat("]") { fail @refusal(start, :unclosed_bracket) }
    if is_annotation(comment) and @is_in_tree and @choices.annotations == :refuse {
      fail @refusal(start, :annotation)
    }
  }
}

fn Reader.skip_spaces(edit self) {
  claim @remaining() <= old @remaining()

  _ = @scanner.eat_chars_while(char => char.is_space())
}

// These two take what follows an opening square bracket and its white space. An annotation goes by
// its first character, since a comment has no quoting. A label goes by the word that it spells, and
// quotes don't let that begin with &. So ['&x'] is neither, and is skipped as a plain comment.
fn is_annotation(bracketed: Str) -> Bool { bracketed.starts_with("&") }

fn can_be_label(bracketed: Str) -> Bool {
  not bracketed.starts_with("&") and not bracketed.starts_with("'&")
}

// Skips blanks, and then `mark` if it comes next.
pub fn Reader.eat_mark(edit self, mark: Str) -> Bool fails ReadError {
  claim @remaining() <= old @remaining()
  claim if succeeds and result { @remaining() <= old @remaining() - mark.size }

  _ = @skip_blanks()
  @scanner.eat(mark)
}

pub type Separator = comma | closing_parenthesis

// Skips blanks, and reads the mark that has to follow a child.
pub fn Reader.read_separator(edit self) -> Separator fails ReadError {
  claim if succeeds { @remaining() < old @remaining() }

  _ = @skip_blanks()
  if @scanner.eat(")") { return :closing_parenthesis }
  if @scanner.eat(",") { return :comma }
  fail @refusal_here(:expected("a comma or a closing parenthesis"))
}

pub fn Reader.read_word(edit self) -> Text fails ReadError {
  claim @remaining() <= old @remaining()

  start = @scanner.offset()
  if not @scanner.eat("'") {
    return @scanner.eat_chars_while(char => not needs_quotes(char))
  }

  var word = ""
  loop {
    decreases @remaining()

    word.add(@scanner.eat_until('\''))
    if not @scanner.eat("'") { fail @refusal(start, :unclosed_quote) }
    if not @scanner.eat("'") { return word }
    word.push('\'')
  }
}

pub fn Reader.read_name(edit self) -> Text fails ReadError {
  claim @remaining() <= old @remaining()

  is_respelled = @choices.underscores == :as_spaces and not @scanner.rest.starts_with("'")
  word = @read_word()
  if is_respelled { word.replace("_", " ") } else { word }
}

// Returns none for a number that's too large for a float.
pub fn Reader.read_number(edit self) -> F64? fails ReadError {
  claim @remaining() <= old @remaining()

  start = @scanner.offset()
  digits = @scanner.eat_chars_while(char => not needs_quotes(char))
  digits.parse_float() catch e {
    match e {
      :too_large => return none
      :malformed => fail @refusal(start, :expected("a length in decimal"))
    }
  }
}

// Reads the label in square brackets that may follow a length. Brackets that can't hold one are a
// comment, and are left for `skip_blanks`.
pub fn Reader.read_bracketed_label(edit self) -> Text fails ReadError {
  claim @remaining() <= old @remaining()

  @skip_spaces()
  var ahead = copy self
  if not ahead.scanner.eat("[") { return "" }
  ahead.skip_spaces()
  if not can_be_label(ahead.scanner.rest) { return "" }

  label = ahead.read_word()
  ahead.skip_spaces()
  if not ahead.scanner.eat("]") { fail ahead.refusal_here(:expected("] to end the label")) }
  @scanner = ahead.scanner
  label
}

fn needs_quotes(char: Char) -> Bool {
  char.is_space() or char is '(' | ')' | '[' | ']' | '\'' | ':' | ';' | ','
}

pub fn write_word(edit text: Text, word: Str) {
  if word.chars.any(needs_quotes) { write_quoted(edit text, word) } else { text.add(word) }
}

pub fn write_name(edit text: Text, name: Str, underscores: Underscores) {
  if underscores == :literal {
    write_word(edit text, name)
  } else if name.has('_') or name.chars.any(char => char != ' ' and needs_quotes(char)) {
    // Without quotes, the name's own underscores would be read back as spaces.
    write_quoted(edit text, name)
  } else {
    text.add(name.replace(" ", "_"))
  }
}

fn write_quoted(edit text: Text, word: Str) { text.add("'{word.replace("'", "''")}'") }
