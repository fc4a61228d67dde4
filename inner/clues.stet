// Gathers clues to how a text's statements fit together, for the outline to go by.
//
// The scanner tells a Finder of the code that it passes, and asks it nothing but each line's clues.
// So a clue may depend on any earlier line, and a wrong one can't unbalance anything. The Finder
// passes each word and sign on to its *trackers*, which know their own languages' keywords.

import ./angles { Angles }
import ./arms { Arms }
import ./colons { Colons }
import ./delimiters { Delimiters }
import ./labels
import ./loops { Loops }
import ./members { Members }
import ./scan { Line }
import ./syntax { Syntax }
import ./token { Token }

// Each tracker is only shown the signs that it lists, and most bytes are in none of the lists.
const signs = ascii_set_where(
  byte => [angles.signs, arms.signs, colons.signs, members.signs].any(set => set.has(byte))
)

// How a line ends a "do" or a "<", which are no spans. Each case has the earlier line with that.
pub type Closing =
  | of_loop(Size)    // The line starts with a "while", so it goes with the loop's whole statement.
  | of_header(Size)  // Its ">", or a "while" after other code, only goes with the latest header.

pub fn Closing.opening(self) -> Size {
  match self {
    :of_loop(line) | :of_header(line) => line
  }
}

// What's been found out about one line.
pub data Clues {
  closing: Closing? = none,

  // The earlier line with a ":" that initializers may follow, unless this one has its own.
  colon: Size? = none,

  // If it starts in an arm's pattern, a line that the pattern starts after.
  pattern_after: Size? = none,
  may_be_member: Bool = false,   // It starts in a class, an object or a list, not among statements.
  ends_in_markup: Bool = false,  // It ends in markup or after some, with no bracket opened since.
  is_label: Bool = false,
}

// A label has code, but like a comment it's no part of any statement.
pub fn is_in_statement(line: Line) -> Bool { line.has_code() and not line.clues.is_label }

pub fn may_be_initializer(line: Line) -> Bool {
  line.clues.colon is not none and line.starts_with(",")
}

// In its methods, `line` is as much as the scanner has read of one, and `depth` is how many spans
// are open.
pub type Finder {
  index: Size = 0,          // The line that's being read.
  clues: Clues = Clues {},  // That line's, so far.
  opening: Size? = none,    // The earlier line with the last "do" or "<" that it has ended.
  above: List<u8> = [],     // The code of the last line that had any.
  angles: Angles = Angles.new(),
  arms: Arms = Arms.new(),
  colons: Colons = Colons.new(),
  loops: Loops = Loops.new(),
  members: Members = Members.new(),
}

pub fn Finder.new() -> Finder { Finder {} }

pub fn Finder.start_line(edit self, index: Size, depth: Size, syntax: Syntax) {
  @index = index
  @opening = none
  @clues = Clues {
    colon: @colons.last(depth),
    pattern_after: @arms.pattern_after(depth),
    may_be_member: syntax.has_keyword_members and @members.may_start(depth),
  }
}

pub inline fn Finder.end_line(edit self, line: Line, depth: Size, syntax: Syntax) -> Clues {
  if @opening is some(opening) {
    @clues.closing = if line.starts_with("while") { :of_loop(opening) } else { :of_header(opening) }
  }

  @clues.ends_in_markup = @angles.end_line(depth)
  @clues.is_label = syntax.has_labels and labels.is_label(line, @above, syntax)
  @clues
}

// Notes the code of the line that's just ended, for the lines below it.
pub fn Finder.note_code(edit self, code: [u8]) {
  @above.clear()
  @above.extend(code)
}

pub inline fn Finder.note_word(
  edit self,
  line: Line,
  start: Size,
  end: Size,
  depth: Size,
  syntax: Syntax,
) {
  text = line.text.bytes[start..end]
  word = Token { text, line, index: @index, start, depth, above: @above }
  if syntax.has_do_loops and not line.is_in_directive {
    if @loops.note_word(word) is some(opening) and opening < @index { @opening = opening }
    if loops.may_start(word) and not (syntax.has_keyword_members and @members.may_be_named(word)) {
      @loops.start(word)
    }
  }

  if syntax.has_match_arms { @arms.note_word(word) }
  if syntax.has_keyword_members { @members.note_word(word) }
}

// Notes a byte of code, before it's known whether a delimiter starts there. This and note_word run
// for nearly all of a text, so they're inline, as are the trackers' first tests.
pub inline fn Finder.note_byte(
  edit self,
  line: Line,
  at: Size,
  depth: Size,
  syntax: Syntax,
  delimiters: Delimiters,
) {
  byte = line.text[at]
  if not signs.has(byte) { return }

  text = line.text.bytes[at..at + 1]
  sign = Token { text, line, index: @index, start: at, depth, above: @above }
  if syntax.has_match_arms and arms.signs.has(byte) { @arms.note_sign(sign) }
  if syntax.has_keyword_members and members.signs.has(byte) { @members.note_sign(sign) }
  if line.is_in_directive { return }

  if angles.signs.has(byte) and @angles.note_sign(sign, syntax, delimiters) is some(closed) {
    // In the middle of a line, the ">" of "a<b &&\n c>d" is as likely as that of a type.
    is_sure = closed.is_markup or sign.is_first() or @opening is not none
    if is_sure and closed.line < @index { @opening = closed.line }
  }

  // A line with a colon of its own, as in ", b : 2", is a bit field or a key and no initializer.
  if syntax.has_initializers and colons.signs.has(byte) {
    is_lone_colon = @colons.note_sign(sign)
    if is_lone_colon and depth == line.depth { @clues.colon = none }
  }
}

// Notes the first byte of a bracket's closer, once the spans that it closes have ended.
pub fn Finder.note_closer(edit self, byte: u8, depth: Size) {
  if byte == '}' { @arms.note_closed_brace(@index, depth) }
}

// Forgets what was straight inside the innermost of this many spans.
pub fn Finder.end_span(edit self, depth: Size) {
  @angles.end_span(depth)
  @arms.end_span(depth)
  @colons.end_span(depth)
  @loops.end_span(depth)
  @members.end_span(depth)
}
