// Works out which lines enclose each line, by brackets and by indentation.

import ./needs { Needs }
import ./scan { Line }
import ./syntax { Syntax }

// A statement that's a header for the lines after it, as long as they're in the same brackets and
// are indented further.
type Header {
  line: Size,
  depth: Size,
  indent: Int,
  first_clause: Size,  // The line of the "if" for an "else", and otherwise its own.
}

type Outline {
  needs: Needs,
  headers: List<Header> = [],  // Each is in more brackets than the last, or is indented further.
  asides: List<Size> = [],     // The blank lines and comments since the last line with code.
  last_code: u8? = none,       // How that line ended.
}

pub fn needs_of(lines: [Line], syntax: Syntax) -> Needs {
  var outline = Outline { needs: Needs.new(lines.size) }
  for index, line in lines {
    is_continuation = lines.get(index - 1) is some(previous) and previous.runs_on
    if is_continuation { outline.needs.add_both(index, index - 1) }
    outline.add_line(index, line, is_continuation, syntax)
  }

  outline.needs
}

fn Outline.add_line(edit self, index: Size, line: Line, is_continuation: Bool, syntax: Syntax) {
  if line.inside is some(opening) { @needs.add(index, opening) }
  for opening in line.closes { @needs.add_both(index, opening) }

  if not (is_continuation or line.starts_in_text or line.starts_with_closer) {
    if line.has_code() { @add_statement(index, line, syntax) } else { @add_aside(index, line) }
  }

  if line.has_code() {
    @asides.clear()
    @last_code = line.last_code
  }

  @headers.truncate(@headers.partition_point(header => header.depth <= line.lowest_depth))
}

fn Outline.add_statement(edit self, index: Size, line: Line, syntax: Syntax) {
  var header = @header_of(line), first_clause = index
  if @sibling_of(line) is some(sibling) and @carries_on(line, sibling, syntax) {
    header = sibling.line
    first_clause = sibling.first_clause
    if starts_with_any(line, syntax.endings) { @needs.add(first_clause, index) }
  }

  if header is some(needed) {
    @needs.add(index, needed)
    for aside in @asides { @needs.add(aside, needed) }
  }

  @headers.truncate(@count_above(line))
  @headers.push(Header { line: index, depth: line.depth, indent: line.indent, first_clause })
}

// Says whether a line is more of the statement before it.
fn Outline.carries_on(self, line: Line, sibling: Header, syntax: Syntax) -> Bool {
  if starts_with_any(line, syntax.clauses) or starts_with_any(line, syntax.endings) { return true }
  if not line.starts_with(syntax.block_opener) { return false }

  // After a finished statement or an item of a list, a block stands alone. But a header may have
  // indented lines that end in the same way, such as Rust's bounds and C++'s initializers.
  match @last_code {
    some(';') => false
    some(',' | '}') => @headers.last()?.line != sibling.line
    else => true
  }
}

fn starts_with_any(line: Line, words: [Text]) -> Bool { words.any(word => line.starts_with(word)) }

// A blank line or a comment doesn't end a block, however it's indented. It's in the same block as
// the statement after it, and a comment is also in any that its own indentation puts it in.
fn Outline.add_aside(edit self, index: Size, line: Line) {
  if not line.text.is_blank() and @header_of(line) is some(header) { @needs.add(index, header) }
  @asides.push(index)
}

// Returns the nearest header that's in the same brackets as the line, and is indented less.
fn Outline.header_of(self, line: Line) -> Size? {
  header = try @headers.get(@count_above(line) - 1)
  if header.depth == line.depth { header.line } else { none }
}

// Returns the last statement, if it's in the same brackets as the line and is indented the same.
fn Outline.sibling_of(self, line: Line) -> Header? {
  header = try @headers.get(@count_above(line))
  if header.depth == line.depth and header.indent == line.indent { header } else { none }
}

// Counts the headers that are in fewer brackets than the line, or are indented less.
fn Outline.count_above(self, line: Line) -> Size {
  @headers.partition_point(header => header.depth < line.depth or header.indent < line.indent)
}
