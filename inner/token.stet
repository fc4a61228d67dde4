// A word or a sign of code, with all that a tracker of clues may ask about its place.

import ./code { is_name_byte }
import ./scan { Line }

pub data Token {
  text: [u8],
  line: read Line,  // As much of it as comes before the token has been read.
  index: Size,      // That line's.
  start: Size,
  depth: Size,  // How many spans are open around it.
  above: [u8],  // The code of the last line that had any.
}

// Returns the rest of its line.
pub fn Token.rest(self) -> [u8] { @line.text.bytes[@start + @text.size..] }

// Says whether it's the first code on its line.
pub fn Token.is_first(self) -> Bool { not @line.has_code() }

// Returns the code before it on its line, or if there's none, that of the last line with any.
pub fn Token.code_before(self) -> [u8] {
  if @is_first() { @above } else { @line.trimmed_to(@start)[@line.start..] }
}

// A word is no keyword if it's a field, as in "a.class", or part of a name, as in "$class".
pub inline fn Token.is_keyword(self, keyword: Str) -> Bool {
  if @text != keyword.bytes { return false }
  before = @line.text.get(@start - 1) else ' '
  not (before is '.' | '#' or is_name_byte(before) or is_name_byte(@rest().first() else ' '))
}
