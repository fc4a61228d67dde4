// Cuts chosen lines out of indented or bracketed text. The lines that enclose them are kept, and
// everything else is replaced with omission marks.

pub module

import ./inner/layout
import ./inner/outline

pub type Row = layout.Row
pub type Role = layout.Role

// Some lines of a text. Lines are numbered from 1, and a range includes both of its ends.
pub type Part = lines(Int, Int)

pub type Problem = no_such_lines(first: Int, last: Int, line_count: Int)

Problem is Shown {
  fn text(self) -> Text {
    match self {
      :no_such_lines(first, last, line_count) =>
        "can't take lines {first} to {last} from a text of {line_count.with_noun("line", "lines")}"
    }
  }
}

pub data Excerpt { rows: List<Row> }

// Returns the excerpt as plain text, with a line feed after each row.
pub fn Excerpt.text(self) -> Text {
  var text = ""
  for row in @rows { text.add("{row.text}\n") }
  text
}

// Returns the excerpt with each line's original number in the margin. A gap has no number.
pub fn Excerpt.numbered(self) -> Text {
  labels = @rows.map(row => if row.role is :omitted { "" } else { "{row.first_line}" })
  width = labels.map(label => label.size).max() else 0
  var text = ""
  for index, row in @rows {
    space = if row.text.is_empty() { "" } else { " " }
    text.add("{labels[index].pad_start(width)} |{space}{row.text}\n")
  }

  text
}

// Cuts the parts out of a text. They may overlap, and their order doesn't matter.
pub fn cut(text: Str, parts: [Part]) -> Excerpt fails Problem {
  lines = text.lines().map(line => layout.Line { text: line })
  requested = lines_in(parts, lines.size)
  kept = outline.needs_of(lines).kept(requested)
  Excerpt { rows: layout.rows(lines, requested, kept) }
}

// Says, for each line, whether it's in one of the parts.
fn lines_in(parts: [Part], line_count: Size) -> List<Bool> {
  var chosen = List.filled(line_count, false)
  for part in parts {
    :lines(first, last) = part
    if not 1 <= first <= last <= line_count { fail Problem.no_such_lines(first, last, line_count) }
    chosen[first - 1..last].fill(true)
  }

  chosen
}
