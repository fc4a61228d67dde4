// Looks at a piece of code as plain bytes, whatever its syntax.

pub fn is_word_byte(byte: u8) -> Bool { byte.is_letter() or byte.is_digit() or byte == '_' }

// A name may have more than a word does: a "$", or a letter outside ASCII.
pub fn is_name_byte(byte: u8) -> Bool { is_word_byte(byte) or byte == '$' or byte >= 128 }

// Returns the name that the code ends with, which is empty if it ends with anything else.
pub fn last_name(code: [u8]) -> [u8] {
  code[(code.find_last_where(byte => not is_name_byte(byte)) else -1) + 1..]
}

pub fn is_among(word: [u8], words: [Text]) -> Bool { words.any(each => each.bytes == word) }

// Returns the first offset, from this one on, that has no space.
pub fn after_spaces(text: Str, at: Size) -> Size { text.size - text.bytes[at..].trim_start().size }

// Returns what follows the parentheses that the code starts with, if they close.
pub fn after_parentheses(code: [u8]) -> [u8]? {
  var depth = 0
  for at, byte in code {
    if byte == '(' { depth += 1 }
    if byte == ')' { depth -= 1 }
    if depth == 0 { return code[at + 1..] }
  }

  none
}
