// Tells the "const" after a C++ function's parameters from one that starts a declaration.

import ./code { after_parentheses, is_among, is_word_byte }
import ./scan { Line }
import ./syntax { Syntax }

const keywords: List<Text> = ["const", "volatile", "noexcept", "throw", "override", "final"]

// Says whether a line has only qualifiers, from "const" on, and a function's body comes after them.
pub fn precede_body(lines: [Line], index: Size, syntax: Syntax) -> Bool {
  line = lines[index]
  if not line.starts_with("const") { return false }
  rest = after_qualifiers(line.text.bytes[line.start..])
  if not rest.is_empty() { return rest[0] == '{' }

  next = lines[index + 1..].first_where(each => each.has_code()) else return false
  next.starts_with(`{`) or syntax.continuations.any(word => next.starts_with(word))
}

fn after_qualifiers(code: [u8]) -> [u8] {
  var rest = code
  while rest.first() is some(byte) {
    word = rest[..rest.find_where(each => not is_word_byte(each)) else rest.size]
    if rest.starts_with("//") {
      return []
    } else if rest.starts_with("/*") {
      rest = rest[2..].cut_bytes("*/").1 else []
    } else if byte == '(' {
      rest = after_parentheses(rest) else break
    } else if byte == '&' or byte.is_space() {
      rest = rest[1..]
    } else if is_qualifier(word) {
      rest = rest[word.size..]
    } else {
      break
    }
  }

  rest
}

// A word in capitals is taken for a macro that stands for one.
fn is_qualifier(word: [u8]) -> Bool {
  is_among(word, keywords) or (not word.is_empty() and not word.any(byte => byte is 'a'..='z'))
}
