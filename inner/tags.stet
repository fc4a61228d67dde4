// Finds where a tag's attributes are, so that a quote among them can start a long string. A *tag*
// here runs from a "<name" to the end of its attributes, so "</a>" and "<>" aren't any.
//
// Unlike a wrong guess about the markup of angles.stet, one here changes how lines are read. So a
// tag only lasts while what follows its name could be attributes, and its ends are kept with its
// lines.

import ./code { is_name_byte, is_word_byte }

pub data Tag {
  line: Size,
  depth: Size,      // How many spans are open around it.
  start: Size = 0,  // The offsets of its "<" and the end of its name.
  end: Size = 0,
  is_sure: Bool = true,  // Otherwise it may be the comparison "a<b", and ends with its line.
}

pub type Tags {
  pub readonly open: List<Tag>,       // The innermost is last.
  pub readonly resumes_at: Size = 0,  // Where the type arguments of this line's latest tag end.
}

pub fn Tags.new(take open: List<Tag> = []) -> Tags { Tags { open } }

// Returns the tag that's open straight inside this many spans.
pub fn Tags.at(self, depth: Size) -> read Tag? {
  tag = try @open.last()
  if tag.depth == depth { tag } else { none }
}

// Opens a tag if a name follows the "<" at this offset.
pub fn Tags.start(edit self, text: Str, at: Size, line: Size, depth: Size) {
  first = text.get(at + 1) else return
  if not is_name_byte(first) or first.is_digit() { return }

  end = after_name(text, at + 1)
  if text.get(end) == '<' {
    closed = after_arguments(text, end)
    @resumes_at = closed else text.size
    if closed is none { return }
  }

  follows_value = text.get(at - 1) is some(byte) and (is_word_byte(byte) or byte is ')' | ']' | '<')
  @open.push(Tag { line, depth, start: at, end, is_sure: not follows_value })
}

fn after_name(text: Str, start: Size) -> Size {
  var end = start
  while text.get(end) is some(byte) and is_in_name(byte) { end += 1 }
  end
}

fn is_in_name(byte: u8) -> Bool { is_name_byte(byte) or byte is '-' | ':' | '.' }

// Returns the offset after type arguments such as "<A, B<C>>", if they end before any comment.
fn after_arguments(text: Str, start: Size) -> Size? {
  var depth = 0
  for at in start..text.size {
    match text[at] {
      '<' => depth += 1
      '>' if text[at - 1] != '=' => depth -= 1
      '/' => break
      else => {}
    }

    if depth == 0 { return at + 1 }
  }

  none
}

// Says whether this byte of code can be among attributes. So can their strings, and comments.
pub fn may_have(byte: u8) -> Bool { is_in_name(byte) or byte is '=' | '{' }

// No comparison has an attribute with a value.
pub fn Tags.note_value(edit self) { @open[@open.size - 1].is_sure = true }

// Ends the tag that's open straight inside this many spans, and returns it.
pub fn Tags.close(edit self, depth: Size) -> Tag? {
  if @at(depth) is none { none } else { @open.pop() }
}

// A tag can't outlast the innermost of the spans around it.
pub fn Tags.end_span(edit self, depth: Size) { _ = @close(depth) }

pub fn Tags.end_line(edit self, line: Size) {
  @resumes_at = 0
  if @open.last()?.line != line { return }
  started = @open.split_off(@open.partition_point(tag => tag.line < line))
  @open.extend(started.filter(tag => tag.is_sure))
}
