// Turns a choice of lines into the rows of an excerpt, with an ellipsis in each gap.

pub data Line {
  text: Text,       // Without its markers.
  is_marker: Bool,  // It had markers and nothing else, so it's neither shown nor part of a gap.
  is_hidden: Bool,  // A marker says so.
  has_code: Bool,
  starts_in_text: Bool,  // It starts inside a string or a comment.
}

// Why a row is in an excerpt.
pub type Role =
  | requested
  | enclosing  // It's a header or a closing line that a requested line needs.
  | between    // It's shown because it would have been a gap of one line.
  | omitted    // The row is an ellipsis.

// One line of an excerpt. It stands for first_line to last_line of the original, which are the same
// line unless the row is an ellipsis.
pub data Row {
  role: Role,
  first_line: Int,
  last_line: Int,
  text: Text,
  is_shortened: Bool = false,  // Part of its line was taken out to fit a width.
}

// What's been decided about a line.
pub type Choice =
  | requested
  | enclosing
  | spare   // It's only shown if it's a gap by itself.
  | hidden  // It's never shown.

pub fn rows(lines: [Line], choices: [Choice], ellipsis: Str) -> List<Row> {
  require choices.size == lines.size
  claim every row in result { is_faithful(row, lines, choices) and not row.is_shortened }
  claim every row in result {
    if row.role is :omitted { is_ellipsis(row.text, lines[row.first_line - 1], ellipsis) }
  }

  claim are_in_order(result) and gaps_are_apart(result)
  claim every at in 0..lines.size { lines[at].is_marker or covers(result, at + 1) }

  var rows = List<Row>(), gap = List<Size>()
  for index, line in lines {
    // The rows account for the lines before the gap, and the gap for the rest.
    invariant is_gap(gap, index, lines, choices)
    invariant every row in rows { row.last_line <= start_of(gap, index) }
    invariant rows.size == 0 or is_kept(rows[rows.size - 1])
    invariant every at in 0..start_of(gap, index) { lines[at].is_marker or covers(rows, at + 1) }

    if line.is_marker { continue }
    if choices[index] is :spare | :hidden {
      gap.push(index)
      continue
    }

    if not gap.is_empty() { rows.push(gap_row(lines, choices, gap, ellipsis)) }
    gap.clear()
    role: Role = if choices[index] is :requested { :requested } else { :enclosing }
    rows.push(line_row(role, index, line))
  }

  if not gap.is_empty() { rows.push(gap_row(lines, choices, gap, ellipsis)) }
  rows
}

fn line_row(role: Role, index: Size, line: Line) -> Row {
  Row { role, first_line: index + 1, last_line: index + 1, text: line.text }
}

// The gap lists the indexes of its lines.
fn gap_row(lines: [Line], choices: [Choice], gap: [Size], ellipsis: Str) -> Row {
  first = gap[0]
  last = gap[gap.size - 1]
  if gap.size == 1 and choices[first] is :spare { return line_row(:between, first, lines[first]) }

  // The language's own ellipsis could end a string or a comment.
  text = gap_text(lines, first, last, if lines[first].starts_in_text { "..." } else { ellipsis })
  Row { role: :omitted, first_line: first + 1, last_line: last + 1, text }
}

pub fn gap_text(lines: [Line], first: Size, last: Size, mark: Str) -> Text {
  "{gap_margin(lines, first, last)}{mark}"
}

// An ellipsis is indented like the first code that it stands for, or else the first comment. If the
// gap is all blank, it lines up with the deeper of its neighbors.
fn gap_margin(lines: [Line], first: Size, last: Size) -> Str {
  claim every byte in result.bytes { byte.is_space() }

  gap = lines[first..last + 1]
  if gap.first_where(line => line.has_code) is some(line) { return margin(line.text) }
  if gap.first_where(line => not line.text.is_blank()) is some(line) { return margin(line.text) }

  above = neighbor_margin(lines, first - 1)
  below = neighbor_margin(lines, last + 1)
  if above.size > below.size { above } else { below }
}

fn neighbor_margin(lines: [Line], index: Int) -> Str {
  if lines.get(index) is some(line) and not line.text.is_blank() { margin(line.text) } else { "" }
}

fn margin(text: Str) -> Str { text[..text.size - text.trim_start().size] }

// The claims are written in terms of these definitions.

// A row is either a line with its own text and the role that was chosen for it, or an ellipsis that
// stands for several lines, or one hidden line, of which none was to be kept.
pub spec fn is_faithful(row: Row, lines: [Line], choices: [Choice]) -> Bool {
  first = row.first_line - 1
  last = row.last_line - 1
  if not (0 <= first <= last < lines.size and choices.size == lines.size) { return false }
  if lines[first].is_marker or lines[last].is_marker { return false }

  is_verbatim = first == last and row.text == lines[first].text
  match row.role {
    :requested => is_verbatim and choices[first] is :requested
    :enclosing => is_verbatim and choices[first] is :enclosing
    :between => is_verbatim and choices[first] is :spare
    :omitted => (first < last or choices[first] is :hidden)
      and every at in first..last + 1 { lines[at].is_marker or choices[at] is :spare | :hidden }
  }
}

// Whether the text is a margin and the mark that suits a gap which starts with this line.
pub spec fn is_ellipsis(text: [u8], first: Line, ellipsis: [u8]) -> Bool {
  is_indented(text, if first.starts_in_text { "..." } else { ellipsis })
}

pub spec fn is_indented(text: [u8], mark: [u8]) -> Bool {
  text.ends_with(mark) and every at in 0..text.size - mark.size { text[at].is_space() }
}

pub spec fn are_in_order(rows: [Row]) -> Bool {
  every j in 0..rows.size {
    every i in 0..j { rows[i].last_line < rows[j].first_line }
  }
}

pub spec fn gaps_are_apart(rows: [Row]) -> Bool {
  every i in 1..rows.size { is_kept(rows[i - 1]) or is_kept(rows[i]) }
}

pub spec fn is_kept(row: Row) -> Bool { row.role is :requested | :enclosing }

pub spec fn covers(rows: [Row], number: Int) -> Bool {
  any row in rows { row.first_line <= number <= row.last_line }
}

spec fn start_of(gap: [Size], end: Int) -> Int {
  if gap.size == 0 { end } else { gap[0] }
}

// Whether the gap has the lines from its first to `end`, apart from markers, and none is to be
// kept.
spec fn is_gap(gap: [Size], end: Int, lines: [Line], choices: [Choice]) -> Bool {
  if gap.size == 0 { return true }
  first = gap[0]
  last = gap[gap.size - 1]
  first <= last < end <= lines.size == choices.size
    and (gap.size == 1) == (first == last)
    and not lines[first].is_marker
    and not lines[last].is_marker
    and (every at in first..last + 1 { lines[at].is_marker or choices[at] is :spare | :hidden })
    and every at in last + 1..end { lines[at].is_marker }
}
