// Cuts chosen lines out of indented or bracketed text. The lines that enclose them are kept, and
// everything else is replaced with omission marks.

pub module

import ./inner/layout
import ./inner/needs { Needs }
import ./inner/outline
import ./inner/scan
import ./inner/syntax as notation

pub type Syntax = notation.Syntax
pub type Pair = notation.Pair
pub type BlockComment = notation.BlockComment
pub type Quote = notation.Quote
pub type Reach = notation.Reach
pub type SyntaxError = notation.SyntaxError
pub type Row = layout.Row
pub type Role = layout.Role

// Some lines of a text. Lines are numbered from 1, and a range includes both of its ends.
pub type Part = lines(Int, Int)

pub type PartError = no_such_lines(first: Int, last: Int, line_count: Int)

PartError is Shown {
  fn text(self) -> Text {
    match self {
      :no_such_lines(first, last, line_count) =>
        "can't take lines {first} to {last} from a text of {line_count.with_noun("line", "lines")}"
    }
  }
}

pub data Excerpt { rows: List<Row> }

// Returns the excerpt as plain text, with a line feed after each row.
pub fn Excerpt.text(self) -> Text {
  var text = ""
  for row in @rows { text.add("{row.text}\n") }
  text
}

// Returns the excerpt with each line's original number in the margin. A gap has no number.
pub fn Excerpt.numbered(self) -> Text {
  labels = @rows.map(row => if row.role is :omitted { "" } else { "{row.first_line}" })
  width = labels.map(label => label.size).max() else 0
  var text = ""
  for index, row in @rows {
    space = if row.text.is_empty() { "" } else { " " }
    text.add("{labels[index].pad_start(width)} |{space}{row.text}\n")
  }

  text
}

// Cuts the parts out of a text. They may overlap, and their order doesn't matter.
pub fn cut(text: Str, syntax: Syntax, parts: [Part]) -> Excerpt fails SyntaxError | PartError {
  Source.new(text, syntax).cut(parts)
}

// A text that's been read once, so that any number of excerpts can be cut from it.
pub type Source {
  lines: List<layout.Line>,
  needs: Needs,
  ellipsis: Text,

  // The first line with a delimiter that has no partner. Excerpts can still be cut from such a
  // text, but what encloses their lines is a guess.
  pub readonly unbalanced_line: Int?,
}

pub fn Source.new(text: Str, syntax: Syntax) -> Source fails SyntaxError {
  scan.check_ellipsis(syntax)
  scanned = scan.scan(text, syntax)
  Source {
    lines: scanned.lines.map(line => layout.Line {
      text: line.text,
      has_code: line.has_code,
      starts_in_text: line.starts_in_text,
    }),
    needs: outline.needs_of(scanned.lines),
    ellipsis: syntax.ellipsis,
    unbalanced_line: scanned.unbalanced.map(index => index + 1),
  }
}

pub fn Source.cut(self, parts: [Part]) -> Excerpt fails PartError {
  requested = lines_in(parts, @lines.size)
  Excerpt { rows: layout.rows(@lines, requested, @needs.kept(requested), @ellipsis) }
}

// Says, for each line, whether it's in one of the parts.
fn lines_in(parts: [Part], line_count: Size) -> List<Bool> {
  var chosen = List.filled(line_count, false)
  for part in parts {
    :lines(first, last) = part
    if not 1 <= first <= last <= line_count {
      fail PartError.no_such_lines(first, last, line_count)
    }

    chosen[first - 1..last].fill(true)
  }

  chosen
}
