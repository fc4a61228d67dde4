// Gathers clues to how a text's statements fit together, for the outline to go by.
//
// The scanner tells a Finder of the code that it passes, and asks it nothing but each line's clues.
// So a clue may depend on any earlier line, and a wrong one can't unbalance anything.

import ./angles { Angle, Angles }
import ./arms { Arms }
import ./colons { Colons }
import ./delimiters { Delimiters, is_at, is_name_byte }
import ./labels
import ./loops { Loops }
import ./members { Members }
import ./scan { Line }
import ./syntax { Syntax }

pub const signs = ascii_set("<>/;?:\{=,#")

// What's been found out about one line.
pub data Clues {
  finishes: Size? = none,  // The earlier line with a header's "<" or a "do" that this one ends.

  // The earlier line with a ":" that initializers may follow, unless this one has its own.
  colon: Size? = none,

  // If it starts in an arm's pattern, a line that the pattern starts after.
  pattern_after: Size? = none,
  may_be_member: Bool = false,   // It starts in a class, an object or a list, not among statements.
  ends_in_markup: Bool = false,  // It ends in a tag or after one, with no bracket opened since.
  is_label: Bool = false,
}

// A label has code, but like a comment it's no part of any statement.
pub fn is_in_statement(line: Line) -> Bool { line.has_code() and not line.clues.is_label }

pub fn may_be_initializer(line: Line) -> Bool {
  line.clues.colon is not none and line.starts_with(",")
}

// In its methods, `line` is as much as the scanner has read of one, and `depth` is how many spans
// are open.
pub type Finder {
  index: Size = 0,          // The line that's being read.
  clues: Clues = Clues {},  // That line's, so far.
  above: List<u8> = [],     // The code of the last line that had any.
  angles: Angles = Angles.new(),
  arms: Arms = Arms.new(),
  colons: Colons = Colons.new(),
  loops: Loops = Loops.new(),
  members: Members = Members.new(),
}

pub fn Finder.new() -> Finder { Finder {} }

pub fn Finder.start_line(edit self, index: Size, depth: Size, syntax: Syntax) {
  @index = index
  @clues = Clues {
    colon: @colons.last(depth),
    pattern_after: @arms.pattern_after(depth),
    may_be_member: syntax.has_keyword_members and @members.may_start(depth),
  }
}

pub fn Finder.end_line(edit self, line: Line, depth: Size, syntax: Syntax) -> Clues {
  @clues.ends_in_markup = @angles.end_line(depth)
  @clues.is_label = syntax.has_labels and labels.is_label(line, @above, syntax)
  @clues
}

// Notes the code of the line that's just ended, for the lines below it.
pub fn Finder.note_code(edit self, code: [u8]) {
  @above.clear()
  @above.extend(code)
}

// Returns the line's code before this offset, or if there's none, that of the last line with any.
fn code_before(line: Line, at: Size, above: [u8]) -> [u8] {
  if line.has_code() { line.code_before(at)[line.start..] } else { above }
}

pub fn Finder.note_word(edit self, line: Line, at: Size, end: Size, depth: Size, syntax: Syntax) {
  word = line.text.bytes[at..end]
  if @loops.is_open(depth)
      and not line.is_in_directive
      and @loops.note_word(line, code_before(line, at, @above), at, end) is some(first)
      and first < @index {
    @clues.finishes = first
  }

  if word == "do" {
    is_member = syntax.has_keyword_members
      and (@members.may_start(depth)
        or (at == line.start and members.is_name(line.text.bytes[end..], may_start: false)))
    if syntax.has_do_loops
        and not (is_member or line.is_in_directive)
        and is_keyword(line.text, at, end) {
      @loops.note_do(line, code_before(line, at, @above), @index, depth)
    }
  } else if word == "match" {
    if syntax.has_match_arms and is_keyword(line.text, at, end) { @arms.note_match(depth) }
  } else if word == "class" or word == "interface" or word == "enum" {
    if syntax.has_keyword_members and is_keyword(line.text, at, end) {
      @members.note_header(code_before(line, at, @above), line.text.bytes[end..], depth)
    }
  }
}

// A word is no keyword if it's a field, as in "a.class", or part of a name, as in "$class".
fn is_keyword(text: Str, start: Size, end: Size) -> Bool {
  before = text.get(start - 1) else ' '
  not (before is '.' | '#' or is_name_byte(before) or is_name_byte(text.get(end) else ' '))
}

pub fn Finder.note_sign(
  edit self,
  line: Line,
  at: Size,
  depth: Size,
  syntax: Syntax,
  delimiters: Delimiters,
) {
  sign = line.text[at]
  if sign is '<' | '>' | '/' | ';' { @note_angle(line, at, depth, syntax, delimiters) }
  if sign is '?' | ':' | ';' and syntax.has_initializers { @note_colon(line, at, depth) }
  if syntax.has_match_arms { @arms.note(line.text, at, @index, depth) }
  if not syntax.has_keyword_members { return }
  if sign == '{' {
    // A marker in braces has no code, so a run of them would all search the same line above.
    is_empty = not line.has_code() and members.are_empty(line.text.bytes[at + 1..])
    @members.note_brace(if is_empty { [] } else { code_before(line, at, @above) }, depth)
  }

  if sign == ';' or is_at(line.text, at, "</") { @members.end_statement(depth) }
}

fn Finder.note_angle(
  edit self,
  line: Line,
  at: Size,
  depth: Size,
  syntax: Syntax,
  delimiters: Delimiters,
) {
  if line.is_in_directive { return }
  match line.text[at] {
    ';' => @angles.end_statement(depth)
    '<' => if angles.opens(line.text, at, delimiters) {
      is_tag = syntax.has_tags and angles.opens_tag(line.text, at, delimiters)
      if is_tag or syntax.has_type_parameters {
        @angles.push(Angle { line: @index, depth, is_tag })
      }
    }
    else => if angles.closes(line.text, at)
        and @angles.pop(depth, line.text.get(at + 1)) is some(angle) {
      // In the middle of a line, the ">" of "a<b &&\n c>d" is as likely as that of a type.
      is_sure = angle.is_tag or not line.has_code() or @clues.finishes is not none
      if is_sure and angle.line < @index { @clues.finishes = angle.line }
    }
  }
}

// A line with a colon of its own, as in ", b : 2", is a bit field or a key and no initializer.
fn Finder.note_colon(edit self, line: Line, at: Size, depth: Size) {
  if line.is_in_directive { return }
  if line.text[at] == ';' {
    @colons.end_statement(depth)
  } else if @colons.note(line.text, at, @index, depth) and depth == line.depth {
    @clues.colon = none
  }
}

// Notes the first byte of a bracket's closer, once the spans that it closes have ended.
pub fn Finder.note_closer(edit self, byte: u8, depth: Size) {
  if byte == '}' { @arms.note_closed_brace(@index, depth) }
}

// Forgets what was straight inside the innermost of this many spans.
pub fn Finder.end_span(edit self, depth: Size) {
  @angles.end_span(depth)
  @arms.end_span(depth)
  @colons.end_statement(depth)
  @loops.end_span(depth)
  @members.end_span(depth)
}
