// Works out which lines enclose each line.

import ./layout { Line }
import ./needs { Needs }

const tab_width = 8

// A statement that's a header for the lines after it, as long as they're indented further.
type Header { line: Size, indent: Int }

pub fn needs_of(lines: [Line]) -> Needs {
  var needs = Needs.new(lines.size), headers = List<Header>(), blanks = List<Size>()
  for index, line in lines {
    if line.text.is_blank() {
      blanks.push(index)
      continue
    }

    indent = indent_of(line.text)
    headers.truncate(headers.partition_point(header => header.indent < indent))
    if headers.last() is some(header) {
      needs.add(index, header.line)

      // A blank line is in the same block as the statement after it.
      for blank in blanks { needs.add(blank, header.line) }
    }

    blanks.clear()
    headers.push(Header { line: index, indent })
  }

  needs
}

fn indent_of(text: Str) -> Int {
  var column = 0
  for byte in text.bytes {
    match byte {
      ' ' => column += 1
      '\t' => column += tab_width - column % tab_width
      else => break
    }
  }

  column
}
