// Pairs the angle brackets of type parameters, and of *markup* such as "<a>", "</a>" and "<>".
//
// They aren't spans, since "<" and ">" are operators too and only a parser can be sure which is
// meant. A wrong guess here may keep too much or too little, but can't unbalance anything. So
// markup is a looser idea than the tags of tags.stet, which change how quotes are read.

import ./code { after_spaces, is_word_byte }
import ./delimiters { Delimiters }
import ./syntax { Syntax }
import ./token { Token }

pub const signs = ascii_set("<>/;")

// depth is how many spans are open around it.
pub data Angle { line: Size, depth: Size, is_markup: Bool }

pub type Angles {
  open: List<Angle> = [],  // The innermost is last.

  // Where markup has ended on this line, in spans that are still open.
  markup_depths: List<Size> = [],
}

pub fn Angles.new() -> Angles { Angles {} }

// Returns the angle bracket that this sign closes, if it does.
pub fn Angles.note_sign(edit self, sign: Token, syntax: Syntax, delimiters: Delimiters) -> Angle? {
  (text, at) = (sign.line.text, sign.start)
  match sign.text[0] {
    ';' => @end_statement(sign.depth)
    '<' => if opens(text, at, delimiters) {
      is_markup = syntax.has_tags and opens_markup(text, at, delimiters)
      if is_markup or syntax.has_type_parameters {
        @open.push(Angle { line: sign.index, depth: sign.depth, is_markup })
      }
    }
    else => if closes(text, at) { return @pop(sign.depth, text.get(at + 1)) }
  }

  none
}

// Closes the innermost, if it's in the same spans. `next` is the byte after the closer's first.
fn Angles.pop(edit self, depth: Size, next: u8?) -> Angle? {
  if @open.last()?.depth != depth { return none }
  angle = try @open.pop()

  // The "<T>" of "<T>(a: T) => a" only looked like markup.
  if angle.is_markup and next != '(' { @markup_depths.push(depth) }
  angle
}

// A "<" that's still open when its statement or its brackets end was a comparison after all.
fn Angles.end_statement(edit self, depth: Size) {
  while @open.last() is some(angle) and angle.depth == depth { _ = @open.pop() }
}

pub fn Angles.end_span(edit self, depth: Size) {
  @end_statement(depth)
  while @markup_depths.last() == depth { _ = @markup_depths.pop() }
}

// Says whether the line ends in markup or after some, with no bracket opened since.
pub fn Angles.end_line(edit self, depth: Size) -> Bool {
  is_after_markup = @markup_depths.last() == depth
  @markup_depths.clear()
  is_after_markup or (@open.last() is some(angle) and angle.is_markup and angle.depth == depth)
}

// Says whether the "<" at this offset may be a bracket. It isn't in "a <= b", "a < b" or "a << b".
fn opens(text: Str, at: Size, delimiters: Delimiters) -> Bool {
  before = text.get(if text.get(at - 1) == '<' { at - 2 } else { at - 1 }) else ' '
  after = if text.get(at + 1) == '<' { at + 2 } else { at + 1 }
  match text.get(after) {
    some('=') => false
    some(' ' | '\t') => not before.is_space() or ends_code(text, after, delimiters)
    else => true
  }
}

// Says whether the line ends at this offset, apart from spaces, or goes on with a comment.
fn ends_code(text: Str, at: Size, delimiters: Delimiters) -> Bool {
  next = after_spaces(text, at)
  next == text.size
    or delimiters.find(text, next)?.meaning is some(:line_comment | :block_comment(_))
}

// Type parameters follow a name, and markup only does if it starts with "</".
fn opens_markup(text: Str, at: Size, delimiters: Delimiters) -> Bool {
  next = text.get(at + 1) else return false
  follows_name = text.get(at - 1) is some(byte) and is_word_byte(byte)
  if next == '/' { return not ends_code(text, at + 1, delimiters) }
  not follows_name and (next.is_letter() or next == '>')
}

// Says whether a ">" or a "/>" starts at this offset, and isn't part of "->", "=>" or ">=".
fn closes(text: Str, at: Size) -> Bool {
  if text[at] == '/' { return text.get(at + 1) == '>' }
  text.get(at - 1) is not some('-' | '=' | '/') and text.get(at + 1) != '='
}
