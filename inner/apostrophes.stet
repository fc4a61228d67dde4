// Tells an apostrophe in a tag's text from a quote that starts a string, by what's just before it.

import ./code { is_among, is_word_byte }

// Code may have a string straight after one of these, but after no other word.
const keywords: List<Text> = [
  "as", "await", "case", "default", "delete", "do", "else", "extends", "from", "import", "in",
  "instanceof", "new", "of", "return", "throw", "typeof", "void", "yield",
]

// Says whether the quote at this offset is like the one in "don't" or "{name}'s".
pub fn is_at(text: Str, at: Size) -> Bool {
  before = text.bytes[..at]
  if before.last() == '}' { return true }
  word_start = (before.find_last_where(b => not is_word_byte(b) and b < 128) else -1) + 1
  word = before[word_start..]
  not word.is_empty() and not is_among(word, keywords)
}
