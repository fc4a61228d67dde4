// Works out which lines enclose each line, by brackets and by indentation.

import ./needs { Needs }
import ./scan { Line }

const tab_width = 8

// A statement that's a header for the lines after it, as long as they're in the same brackets and
// are indented further.
type Header { line: Size, depth: Size, indent: Int }

type Outline {
  needs: Needs,
  headers: List<Header> = [],  // Each is in more brackets than the last, or is indented further.
  asides: List<Size> = [],     // The blank lines and comments since the last line with code.
}

pub fn needs_of(lines: [Line]) -> Needs {
  var outline = Outline { needs: Needs.new(lines.size) }
  for index, line in lines {
    is_continuation = lines.get(index - 1) is some(previous) and previous.runs_on
    if is_continuation { outline.needs.add_both(index, index - 1) }
    outline.add_line(index, line, is_continuation)
  }

  outline.needs
}

fn Outline.add_line(edit self, index: Size, line: Line, is_continuation: Bool) {
  if line.inside is some(opening) { @needs.add(index, opening) }
  for opening in line.closes { @needs.add_both(index, opening) }

  if not (is_continuation or line.starts_in_text or line.starts_with_closer) {
    if line.has_code { @add_statement(index, line) } else { @add_aside(index, line) }
  }

  if line.has_code { @asides.clear() }
  @headers.truncate(@headers.partition_point(header => header.depth <= line.lowest_depth))
}

fn Outline.add_statement(edit self, index: Size, line: Line) {
  if @header_of(line) is some(header) {
    @needs.add(index, header)
    for aside in @asides { @needs.add(aside, header) }
  }

  @headers.truncate(@count_above(line))
  @headers.push(Header { line: index, depth: line.depth, indent: indent_of(line.text) })
}

// A blank line or a comment doesn't end a block, however it's indented. It's in the same block as
// the statement after it, and a comment is also in any that its own indentation puts it in.
fn Outline.add_aside(edit self, index: Size, line: Line) {
  if not line.text.is_blank() and @header_of(line) is some(header) { @needs.add(index, header) }
  @asides.push(index)
}

// Returns the nearest header that's in the same brackets as the line, and is indented less.
fn Outline.header_of(self, line: Line) -> Size? {
  header = try @headers.get(@count_above(line) - 1)
  if header.depth == line.depth { header.line } else { none }
}

// Counts the headers that are in fewer brackets than the line, or are indented less.
fn Outline.count_above(self, line: Line) -> Size {
  indent = indent_of(line.text)
  @headers.partition_point(header => header.depth < line.depth or header.indent < indent)
}

fn indent_of(text: Str) -> Int {
  var column = 0
  for byte in text.bytes {
    match byte {
      ' ' => column += 1
      '\t' => column += tab_width - column % tab_width
      else => break
    }
  }

  column
}
