// Tells a regex literal from a division. Only a parser can be sure, so this goes by what's just
// before the slash on its line, apart from comments.

import ./code { is_among, is_word_byte }

// "<" is left out for the sake of "</a>".
const before_a_value = ascii_set("([,;:=!&|?*%^~>\{")
const keywords: List<Text> = ["return", "typeof", "case", "in", "of", "else", "yield", "await"]

// `before` is the line up to the end of the code before the slash.
pub fn may_start(text: Str, slash: Size, before: [u8]) -> Bool {
  require slash < text.size

  // At the start of a line, "/ 2" carries on a division.
  last = before.last() else return text.get(slash + 1) != ' ' and not ends_tag(text, slash)

  // TypeScript's "x! / 2" is a division too.
  if last == '!' {
    return not (before.get(before.size - 2) is some(b) and ends_a_value(b))
  }

  // So is "x++ / 2", and "+/-" is more likely to be a tag's text.
  if last == '+' {
    return not before.ends_with("++") and text.get(slash + 1) != '-'
  }

  if before_a_value.has(last) or before.ends_with("...") or before.ends_with("export default") {
    return true
  }

  word_start = (before.find_last_where(b => not is_word_byte(b) and b != '.') else -1) + 1
  is_among(before[word_start..], keywords) and not ends_tag(text, slash)
}

// Taken for a pattern, "/>" would hide what's between it and a comment or a closing tag.
fn ends_tag(text: Str, slash: Size) -> Bool {
  rest = text.bytes[slash..].strip_prefix("/>") else return false
  rest.first() is some(' ' | '\t' | ')' | '}' | ',' | ';')
    or rest.starts_with("//")
    or rest.starts_with("/*")
}

fn ends_a_value(byte: u8) -> Bool { is_word_byte(byte) or byte is ')' | ']' }

// Returns the offset after the closing slash of a pattern that begins at `start`.
pub fn end(text: Str, start: Size) -> Size? {
  claim if result is some(offset) { start < offset <= text.size }

  var at = start, is_in_class = false
  while at < text.size {
    match text[at] {
      '/' if not is_in_class => return at + 1
      '[' => is_in_class = true
      ']' => is_in_class = false
      '\\' if at + 1 < text.size => at += 1
      else => {}
    }

    at += 1
  }

  none
}
