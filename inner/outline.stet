// Works out which lines enclose each line, by brackets and by indentation.

import ./needs { Needs }
import ./scan { Line }

const tab_width = 8

// A statement that's a header for the lines after it, as long as they're in the same brackets and
// are indented further.
type Header { line: Size, depth: Size, indent: Int }

type Outline {
  needs: Needs,
  headers: List<Header> = [],  // Each is in more brackets than the last, or is indented further.
  blanks: List<Size> = [],     // The lines since the last one with code.
}

pub fn needs_of(lines: [Line]) -> Needs {
  var outline = Outline { needs: Needs.new(lines.size) }
  for index, line in lines { outline.add_line(index, line) }
  outline.needs
}

fn Outline.add_line(edit self, index: Size, line: Line) {
  if line.inside is some(opening) { @needs.add(index, opening) }
  for opening in line.closes { @needs.add_both(index, opening) }
  if not line.has_code {
    @blanks.push(index)
    return
  }

  if not line.starts_with_closer { @add_statement(index, line) }
  @blanks.clear()
  @headers.truncate(@headers.partition_point(header => header.depth <= line.lowest_depth))
}

fn Outline.add_statement(edit self, index: Size, line: Line) {
  indent = indent_of(line.text)
  @headers.truncate(@headers.partition_point(h => h.depth < line.depth or h.indent < indent))
  if @headers.last() is some(header) and header.depth == line.depth {
    @needs.add(index, header.line)

    // A blank line is in the same block as the statement after it.
    for blank in @blanks { @needs.add(blank, header.line) }
  }

  @headers.push(Header { line: index, depth: line.depth, indent })
}

fn indent_of(text: Str) -> Int {
  var column = 0
  for byte in text.bytes {
    match byte {
      ' ' => column += 1
      '\t' => column += tab_width - column % tab_width
      else => break
    }
  }

  column
}
