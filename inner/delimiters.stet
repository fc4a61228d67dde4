// Checks a syntax's delimiters, and finds them in a line.

import ./code { is_word_byte }
import ./syntax { Markers, Syntax, SyntaxError }

// These are C++'s rules for the delimiter that a raw string chooses, such as the x of R"x(text)x".
const max_raw_delimiter_size = 16
const in_a_raw_delimiter = ascii_set_where(c => c is '!'..='~' and c is not '(' | ')' | '\\')

// A bracket is known by the number of its closer, and the others by their positions in the syntax.
pub type Meaning =
  | opens_bracket(Size)
  | closes_bracket(Size)
  | line_comment
  | block_comment(Size)
  | quote(Size)
  | raw_prefix  // It only counts if the string's own delimiter and a "(" follow.
  | escape
  | slash  // It may start a regex literal.

pub data Delimiter { text: Text, meaning: Meaning }

// The delimiters that count in code.
pub type Delimiters {
  pub readonly closers: List<Text>,
  by_first_byte: [List<Delimiter>; 256],  // Each list has its longest delimiter first.
}

pub fn Delimiters.new(syntax: Syntax) -> Delimiters fails SyntaxError {
  var delimiters = Delimiters { closers: [], by_first_byte: [List<Delimiter>(); 256] }
  for bracket in syntax.brackets {
    closer = delimiters.closers.find(bracket.close) else { delimiters.add_closer(bracket.close) }
    delimiters.add(bracket.open, :opens_bracket(closer))
  }

  for open in syntax.line_comments { delimiters.add(open, :line_comment) }
  for number, comment in syntax.block_comments {
    delimiters.add(comment.open, :block_comment(number))
    check_form(comment.close)
  }

  for number, quote in syntax.quotes {
    delimiters.add(quote.open, :quote(number))
    check_form(quote.close)
    if quote.escape is some(escape) { check_form(escape) }
    if quote.interpolation is some(pair) {
      check_form(pair.open)
      if not delimiters.closers.has(pair.close) { fail SyntaxError.unknown_closer(pair.close) }
    }
  }

  for prefix in syntax.raw_prefixes { delimiters.add("{prefix}\"", :raw_prefix) }
  if syntax.escape is some(escape) { delimiters.add(escape, :escape) }
  if syntax.has_regex_literals { delimiters.add("/", :slash) }
  for word in syntax.clauses + syntax.endings + syntax.continuations { check_form(word) }
  for option in [syntax.block_opener, syntax.directive, syntax.bullet] {
    if option is some(word) { check_form(word) }
  }

  check_markers(syntax.markers)
  delimiters
}

fn Delimiters.add_closer(edit self, text: Str) -> Size {
  number = @closers.size
  @add(text, :closes_bracket(number))
  @closers.push(text)
  number
}

fn Delimiters.add(edit self, text: Str, meaning: Meaning) {
  check_form(text)
  edit rivals = @by_first_byte[text[0]]
  if rivals.any(rival => rival.text == text) { fail SyntaxError.ambiguous(text) }
  rivals.push(Delimiter { text, meaning })
  rivals.sort_by(rival => -rival.text.size)
}

fn check_markers(markers: Markers) {
  words = [markers.start, markers.end, markers.hide]
  for word in words {
    check_form(word)
    if words.count(other => other == word) > 1 { fail SyntaxError.ambiguous(word) }
  }
}

// Text is read a line at a time, and a delimiter of dots or spaces could be found in an ellipsis or
// its margin.
fn check_form(text: Str) {
  claim if succeeds { text.size > 0 }

  if text.is_empty() or text.has('\n') or text.trim() != text or text.bytes.all(b => b == '.') {
    fail SyntaxError.malformed(text)
  }
}

// Returns the longest delimiter that starts at this offset. It runs for nearly every byte of code.
pub inline fn Delimiters.find(self, line: Str, at: Size) -> read Delimiter? {
  from self
  require at < line.size

  @by_first_byte[line[at]].first_where(
    delimiter => is_at(line, at, delimiter.text)
      and (delimiter.meaning is not :raw_prefix
        or has_raw_delimiter(line, at + delimiter.text.size))
  )
}

fn has_raw_delimiter(line: Str, start: Size) -> Bool {
  size = line.bytes[start..].first_items(max_raw_delimiter_size).skip(0, in_a_raw_delimiter)
  line.get(start + size) == '('
}

// Says whether a delimiter starts at this offset, and isn't just part of a longer word.
pub fn is_at(line: Str, at: Size, delimiter: Str) -> Bool {
  claim if result { delimiter.size > 0 and at + delimiter.size <= line.size }
  claim result == stands_at(line, at, delimiter)

  if delimiter.is_empty() or line.get(at) != delimiter[0] { return false }
  if not line.bytes[at..].starts_with(delimiter) { return false }
  not joins(delimiter[0], line.get(at - 1))
    and not joins(delimiter[delimiter.size - 1], line.get(at + delimiter.size))
}

// A neighbor outside ASCII is taken for a letter.
fn joins(edge: u8, neighbor: u8?) -> Bool {
  is_word_byte(edge) and neighbor is some(byte) and (is_word_byte(byte) or byte >= 128)
}

// The delimiter is at this offset, and neither of its ends is in the middle of a word.
pub spec fn stands_at(line: [u8], at: Int, delimiter: [u8]) -> Bool {
  end = at + delimiter.size
  0 <= at < end <= line.size
    and line[at..end] == delimiter
    and not (at > 0 and is_in_word(line[at], line[at - 1]))
    and not (end < line.size and is_in_word(line[end - 1], line[end]))
}

spec fn is_in_word(edge: u8, neighbor: u8) -> Bool {
  edge is 'a'..='z' | 'A'..='Z' | '0'..='9' | '_'
    and neighbor is 'a'..='z' | 'A'..='Z' | '0'..='9' | '_' | 128..=255
}
