// Cuts a change out of a text, with the lines that enclose it before and after.

part of excerpts

pub type ChangeRow = merge.Row
pub type ChangeKind = merge.Kind
pub type LineRange = merge.LineRange
pub type DiffError = patch.DiffError
pub type DiffProblem = patch.DiffProblem

pub data ChangeExcerpt {
  rows: List<ChangeRow>,

  // Each text's first line with a delimiter that has no partner. If either is set, the enclosing
  // lines are a guess.
  old_unbalanced_line: Int?,
  new_unbalanced_line: Int?,
}

// Returns the excerpt as plain text, with "-", "+" or a space before each row, and a line feed
// after.
pub fn ChangeExcerpt.text(self) -> Text {
  var text = ""
  for row in @rows { text.add("{row.kind.sign}{row.text}\n") }
  text
}

// Returns the excerpt with each line's old and new numbers in the margin. A gap has neither.
pub fn ChangeExcerpt.numbered(self) -> Text {
  labels = @rows.map(row => (label_of(row, row.old_lines), label_of(row, row.new_lines)))
  width = labels.map(((in_old, in_new)) => max(in_old.size, in_new.size)).max() else 0
  var text = ""
  for index, row in @rows {
    (in_old, in_new) = labels[index]
    margin = "{in_old.pad_start(width)} {in_new.pad_start(width)} {row.kind.sign}"
    space = if row.text.is_empty() { "" } else { " " }
    text.add("{margin} |{space}{row.text}\n")
  }

  text
}

fn label_of(row: ChangeRow, lines: LineRange?) -> Text {
  if row.kind is not :gap and lines is some(range) { "{range.first}" } else { "" }
}

// Shows what one file's unified diff does to a text: each removed and added line, the context lines
// that aren't hidden, and what those need in the old text and the new.
pub fn cut_change(old_text: Str, syntax: Syntax, diff: Str) -> ChangeExcerpt
    fails SyntaxError | DiffError {
  diff_lines = diff.lines()
  old_lines = patch.old_lines_of(old_text, diff_lines)
  applied = patch.apply(diff_lines, old_lines)
  before = Source.of_lines(old_lines, syntax)
  after = Source.of_lines(applied.new_lines, syntax)
  ChangeExcerpt {
    rows: merge.rows(applied.steps, before.version(), after.version(), syntax.ellipsis),
    old_unbalanced_line: before.unbalanced_line,
    new_unbalanced_line: after.unbalanced_line,
  }
}

fn Source.version(self) -> merge.Version { merge.Version { lines: @lines, needs: @needs } }
