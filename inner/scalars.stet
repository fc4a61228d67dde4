// Finds YAML's scalars that have no quotes, such as `it's [here` or the lines after a "|". Brackets
// and quotes mean nothing in one, so they only count where a value starts.

import ./delimiters { Delimiters }

pub type Scalars {
  // If the last code was such a scalar, the lines that are indented more than this carry it on.
  pub readonly owner_indent: Int?,

  // The rest are about the line that's being read.
  is_carried_on: Bool = false,
  entry_indent: Int? = none,  // That of its latest key or bullet, unless it starts in a span.
  key_offset: Size? = none,   // Where its bullets end.
}

pub fn Scalars.new(owner_indent: Int? = none) -> Scalars { Scalars { owner_indent } }

pub fn Scalars.start_line(edit self, indent: Int, starts_in_span: Bool) {
  @is_carried_on = @owner_indent is some(owner) and indent > owner
  @entry_indent = if starts_in_span { none } else { indent }
  @key_offset = none
}

// If a scalar or a sign such as "- " starts at this offset, returns the offset after it.
pub fn Scalars.skip(
  edit self,
  text: Str,
  at: Size,
  is_in_brackets: Bool,
  delimiters: Delimiters,
) -> Size? {
  if text[at].is_space() or starts_comment(text, at, delimiters) { return none }
  if @is_carried_on { return end_of_later_line(text, at, delimiters) }

  @owner_indent = none
  if is_in_brackets { return end_in_brackets(text, at, delimiters) }
  if text[at] is '-' | '?' | ':' and ends_word(text, at + 1) {
    // A bullet counts as indented by one more column, as it does at the start of a line.
    column = @key_offset else at + 1
    @entry_indent = @entry_indent.map(indent => max(indent, column))
    return at + 1
  }

  @key_offset = @key_offset else at
  if delimiters.find(text, at) is not none { return none }
  if text[at] is '!' | '&' or (at == 0 and text.words().first() == "---") {
    return end_where(text, at, end => ends_word(text, end))
  }

  @owner_indent = @entry_indent
  end_where(text, at, end => ends_scalar(text, end, delimiters))
}

fn end_in_brackets(text: Str, at: Size, delimiters: Delimiters) -> Size? {
  if delimiters.find(text, at) is not none { return none }
  if text[at] is ',' | ':' or (text[at] == '?' and ends_word(text, at + 1)) { return at + 1 }

  // A tag or an anchor is one word, and the value starts after it.
  is_property = text[at] is '!' | '&'
  end_where(
    text,
    at,
    end => text[end] is ',' | '[' | ']' | '{' | '}'
      or if is_property { ends_word(text, end) } else { ends_scalar(text, end, delimiters) },
  )
}

// A block of text is often a script, so it can have markers, though not between its quotes.
fn end_of_later_line(text: Str, at: Size, delimiters: Delimiters) -> Size {
  var end = at
  while end < text.size and not starts_later_comment(text, end, delimiters) {
    if text[end] is '"' | '\'' and text.bytes[end + 1..].find(text[end]) is some(distance) {
      end += distance + 1
    }

    end += 1
  }

  text.bytes[..end].trim_end().size
}

// Returns the first offset after `at` that passes the test, less any spaces before it.
fn end_where(text: Str, at: Size, is_end: fn(Size) -> Bool) -> Size {
  var end = at + 1
  while end < text.size and not is_end(end) { end += 1 }
  text.bytes[..end].trim_end().size
}

fn ends_scalar(text: Str, at: Size, delimiters: Delimiters) -> Bool {
  (text[at] == ':' and ends_word(text, at + 1)) or starts_later_comment(text, at, delimiters)
}

fn ends_word(text: Str, at: Size) -> Bool { (text.get(at) else ' ').is_space() }

// In a scalar, only a space can come before a comment.
fn starts_later_comment(text: Str, at: Size, delimiters: Delimiters) -> Bool {
  text.get(at - 1) is some(byte) and byte.is_space() and starts_comment(text, at, delimiters)
}

fn starts_comment(text: Str, at: Size, delimiters: Delimiters) -> Bool {
  delimiters.find(text, at)?.meaning is some(:line_comment | :block_comment(_))
}
