// Turns a choice of lines into the rows of an excerpt, with an ellipsis in each gap.

pub data Line {
  text: Text,       // Without its markers.
  is_marker: Bool,  // It had markers and nothing else, so it's neither shown nor part of a gap.
  is_hidden: Bool,  // A marker says so.
  has_code: Bool,
  starts_in_text: Bool,  // It starts inside a string or a comment.
}

// Why a row is in an excerpt.
pub type Role =
  | requested
  | enclosing  // It's a header or a closing line that a requested line needs.
  | between    // It's shown because it would have been a gap of one line.
  | omitted    // The row is an ellipsis.

// One line of an excerpt. It stands for first_line to last_line of the original, which are the same
// line unless the row is an ellipsis.
pub data Row { role: Role, first_line: Int, last_line: Int, text: Text }

// What's been decided about a line.
pub type Choice =
  | requested
  | enclosing
  | spare   // It's only shown if it's a gap by itself.
  | hidden  // It's never shown.

pub fn rows(lines: [Line], choices: [Choice], ellipsis: Str) -> List<Row> {
  require choices.size == lines.size

  var rows = List<Row>(), gap = List<Size>()
  for index, line in lines {
    if line.is_marker { continue }
    if choices[index] is :spare | :hidden {
      gap.push(index)
      continue
    }

    if not gap.is_empty() { rows.push(gap_row(lines, choices, gap, ellipsis)) }
    gap.clear()
    role: Role = if choices[index] is :requested { :requested } else { :enclosing }
    rows.push(line_row(role, index, line))
  }

  if not gap.is_empty() { rows.push(gap_row(lines, choices, gap, ellipsis)) }
  rows
}

fn line_row(role: Role, index: Size, line: Line) -> Row {
  Row { role, first_line: index + 1, last_line: index + 1, text: line.text }
}

// The gap lists the indexes of its lines.
fn gap_row(lines: [Line], choices: [Choice], gap: [Size], ellipsis: Str) -> Row {
  first = gap[0]
  last = gap[gap.size - 1]
  if gap.size == 1 and choices[first] is :spare { return line_row(:between, first, lines[first]) }

  // The language's own ellipsis could end a string or a comment.
  mark = if lines[first].starts_in_text { "..." } else { ellipsis }
  text = "{gap_margin(lines, first, last)}{mark}"
  Row { role: :omitted, first_line: first + 1, last_line: last + 1, text }
}

// An ellipsis is indented like the first code that it stands for, or else the first comment. If the
// gap is all blank, it lines up with the deeper of its neighbors.
fn gap_margin(lines: [Line], first: Size, last: Size) -> Str {
  gap = lines[first..last + 1]
  if gap.first_where(line => line.has_code) is some(line) { return margin(line.text) }
  if gap.first_where(line => not line.text.is_blank()) is some(line) { return margin(line.text) }

  above = neighbor_margin(lines, first - 1)
  below = neighbor_margin(lines, last + 1)
  if above.size > below.size { above } else { below }
}

fn neighbor_margin(lines: [Line], index: Int) -> Str {
  if lines.get(index) is some(line) and not line.text.is_blank() { margin(line.text) } else { "" }
}

fn margin(text: Str) -> Str { text[..text.size - text.trim_start().size] }
