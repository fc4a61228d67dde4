// Pairs the angle brackets of type parameters and tags.
//
// They aren't spans, since "<" and ">" are operators too and only a parser can be sure which is
// meant. So a wrong guess here can keep a line more or less, but can't unbalance anything.

import ./delimiters { is_word_byte }

// depth is how many spans are open around it.
pub data Angle { line: Size, depth: Size, is_tag: Bool }

// Those that are open, with the innermost last.
pub type Angles { open: List<Angle> }

pub fn Angles.new() -> Angles { Angles { open: [] } }

pub fn Angles.push(edit self, angle: Angle) { @open.push(angle) }

// Closes the innermost, if it's in the same spans.
pub fn Angles.pop(edit self, depth: Size) -> Angle? {
  if @open.last()?.depth == depth { @open.pop() } else { none }
}

// A "<" that's still open when its statement or its brackets end was a comparison after all.
pub fn Angles.forget(edit self, depth: Size) {
  while @open.last() is some(angle) and angle.depth >= depth { _ = @open.pop() }
}

// Says whether the "<" at this offset may be a bracket. It isn't in "a <= b", "a < b" or "a << b".
pub fn opens(text: Str, at: Size) -> Bool {
  before = text.get(if text.get(at - 1) == '<' { at - 2 } else { at - 1 }) else ' '
  after = text.bytes[if text.get(at + 1) == '<' { at + 2 } else { at + 1 }..]
  match after.first() {
    some('=') => false
    some(' ' | '\t') => not before.is_space() or after.trim_start().is_empty()
    else => true
  }
}

// Type parameters follow a name, and a tag only does if it's a closing one.
pub fn opens_tag(text: Str, at: Size) -> Bool {
  next = text.get(at + 1) else return false
  follows_name = text.get(at - 1) is some(byte) and is_word_byte(byte)
  next == '/' or (not follows_name and (next.is_letter() or next == '>'))
}

// Says whether a ">" or a "/>" starts at this offset, and isn't part of "->", "=>" or ">=".
pub fn closes(text: Str, at: Size) -> Bool {
  if text[at] == '/' { return text.get(at + 1) == '>' }
  text.get(at - 1) is not some('-' | '=' | '/') and text.get(at + 1) != '='
}
