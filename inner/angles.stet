// Pairs the angle brackets of type parameters and tags.
//
// They aren't spans, since "<" and ">" are operators too and only a parser can be sure which is
// meant. So a wrong guess here may keep too much or too little, but can't unbalance anything.

import ./code { after_spaces, is_word_byte }
import ./delimiters { Delimiters }
import ./syntax { Syntax }
import ./token { Token }

pub const signs = ascii_set("<>/;")

// depth is how many spans are open around it.
pub data Angle { line: Size, depth: Size, is_tag: Bool }

pub type Angles {
  open: List<Angle> = [],       // The innermost is last.
  tag_depths: List<Size> = [],  // Where tags have ended on this line, in spans that are still open.
}

pub fn Angles.new() -> Angles { Angles {} }

// Returns the angle bracket that this sign closes, if it does.
pub fn Angles.note_sign(edit self, sign: Token, syntax: Syntax, delimiters: Delimiters) -> Angle? {
  (text, at) = (sign.line.text, sign.start)
  match sign.first_byte() {
    ';' => @end_statement(sign.depth)
    '<' => if opens(text, at, delimiters) {
      is_tag = syntax.has_tags and opens_tag(text, at, delimiters)
      if is_tag or syntax.has_type_parameters {
        @open.push(Angle { line: sign.index, depth: sign.depth, is_tag })
      }
    }
    else => if closes(text, at) { return @pop(sign.depth, text.get(at + 1)) }
  }

  none
}

// Closes the innermost, if it's in the same spans. `next` is the byte after the closer's first.
fn Angles.pop(edit self, depth: Size, next: u8?) -> Angle? {
  if @open.last()?.depth != depth { return none }
  angle = try @open.pop()

  // The "<T>" of "<T>(a: T) => a" only looked like a tag.
  if angle.is_tag and next != '(' { @tag_depths.push(depth) }
  angle
}

// A "<" that's still open when its statement or its brackets end was a comparison after all.
fn Angles.end_statement(edit self, depth: Size) {
  while @open.last() is some(angle) and angle.depth == depth { _ = @open.pop() }
}

pub fn Angles.end_span(edit self, depth: Size) {
  @end_statement(depth)
  while @tag_depths.last() == depth { _ = @tag_depths.pop() }
}

// Says whether the line ends in a tag or after one, with no bracket opened since.
pub fn Angles.end_line(edit self, depth: Size) -> Bool {
  is_after_tag = @tag_depths.last() == depth
  @tag_depths.clear()
  is_after_tag or (@open.last() is some(angle) and angle.is_tag and angle.depth == depth)
}

// Says whether the "<" at this offset may be a bracket. It isn't in "a <= b", "a < b" or "a << b".
fn opens(text: Str, at: Size, delimiters: Delimiters) -> Bool {
  before = text.get(if text.get(at - 1) == '<' { at - 2 } else { at - 1 }) else ' '
  after = if text.get(at + 1) == '<' { at + 2 } else { at + 1 }
  match text.get(after) {
    some('=') => false
    some(' ' | '\t') => not before.is_space() or ends_code(text, after, delimiters)
    else => true
  }
}

// Says whether the line ends at this offset, apart from spaces, or goes on with a comment.
fn ends_code(text: Str, at: Size, delimiters: Delimiters) -> Bool {
  next = after_spaces(text, at)
  next == text.size
    or delimiters.find(text, next)?.meaning is some(:line_comment | :block_comment(_))
}

// Type parameters follow a name, and a tag only does if it's a closing one.
fn opens_tag(text: Str, at: Size, delimiters: Delimiters) -> Bool {
  next = text.get(at + 1) else return false
  follows_name = text.get(at - 1) is some(byte) and is_word_byte(byte)
  if next == '/' { return not ends_code(text, at + 1, delimiters) }
  not follows_name and (next.is_letter() or next == '>')
}

// Says whether a ">" or a "/>" starts at this offset, and isn't part of "->", "=>" or ">=".
fn closes(text: Str, at: Size) -> Bool {
  if text[at] == '/' { return text.get(at + 1) == '>' }
  text.get(at - 1) is not some('-' | '=' | '/') and text.get(at + 1) != '='
}
