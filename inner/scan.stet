// Reads a text, and reports what each line opens and closes.
//
// A *span* is what lies between a pair of delimiters. Lines are counted from 0 here.

import ./delimiters { Delimiters }
import ./syntax { Syntax, SyntaxError }

pub data Line {
  text: Str,
  depth: Size,              // How many spans are open where the line starts.
  lowest_depth: Size,       // How many of those are still open where it ends.
  inside: Size?,            // The line that opened the innermost of them.
  closes: List<Size> = [],  // The earlier lines whose spans end on this one.
  starts_with_closer: Bool = false,
  has_code: Bool = false,
}

// unbalanced is the first line with a delimiter that has no partner.
pub data Scan { lines: List<Line>, unbalanced: Size? }

type Span { closer: Size, line: Size }

type Scanner {
  spans: List<Span> = [],  // Those that are open, with the innermost last.
  awaited: List<Size>,     // For each closer, how many of the open spans it would close.
  index: Size = 0,         // The line that's being read.
  unbalanced: Size? = none,
}

pub fn scan(text: Str, syntax: Syntax) -> Scan fails SyntaxError {
  from text

  delimiters = Delimiters.new(syntax)
  var scanner = Scanner { awaited: List.filled(delimiters.closers.size, 0) }, lines = List<Line>()
  for index, line in text.lines() {
    scanner.index = index
    lines.push(scanner.read_line(line, delimiters))
  }

  if scanner.spans.first() is some(span) { scanner.note_unbalanced(span.line) }
  Scan { lines, unbalanced: scanner.unbalanced }
}

fn Scanner.read_line(edit self, text: Str, delimiters: Delimiters) -> Line {
  from text

  depth = @spans.size
  var line = Line { text, depth, lowest_depth: depth, inside: @spans.last()?.line }, at: Size = 0
  while at < text.size { at = @read_code(edit line, at, delimiters) }
  line
}

// Reads a delimiter or a single byte, and returns the offset after it.
fn Scanner.read_code(edit self, edit line: Line, at: Size, delimiters: Delimiters) -> Size {
  delimiter = delimiters.find(line.text, at) else {
    if not line.text[at].is_space() { line.has_code = true }
    return at + 1
  }

  match delimiter.meaning {
    :opens_bracket(closer) => @open(closer)
    :closes_bracket(closer) => {
      if not line.has_code { line.starts_with_closer = @awaited[closer] > 0 }
      @close_bracket(edit line, closer)
    }
  }

  line.has_code = true
  at + delimiter.text.size
}

fn Scanner.open(edit self, closer: Size) {
  @awaited[closer] += 1
  @spans.push(Span { closer, line: @index })
}

// Code that's being reviewed may be broken. So a closer that nothing awaits is passed over, and any
// other also ends the spans that were left open inside its own.
fn Scanner.close_bracket(edit self, edit line: Line, closer: Size) {
  if @awaited[closer] == 0 {
    @note_unbalanced(@index)
    return
  }

  loop {
    span = @close_innermost(edit line)
    if span.closer == closer { return }
    @note_unbalanced(span.line)
  }
}

fn Scanner.close_innermost(edit self, edit line: Line) -> Span {
  span = @spans.pop() else panic("only a span that's open is closed")
  @awaited[span.closer] -= 1
  if span.line < @index {
    line.closes.push(span.line)
    line.lowest_depth = @spans.size
  }

  span
}

fn Scanner.note_unbalanced(edit self, line: Size) { @unbalanced = min(@unbalanced else line, line) }
