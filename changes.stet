// Cuts a change out of a text, with the lines that enclose it before and after.

part of excerpts

pub type ChangeRow = merge.Row
pub type ChangeKind = merge.Kind
pub type LineRange = merge.LineRange
pub type DiffError = patch.DiffError
pub type DiffProblem = patch.DiffProblem

pub data ChangeExcerpt {
  rows: List<ChangeRow>,

  // Each text's first line with a delimiter that has no partner. If either is set, the enclosing
  // lines are a guess.
  old_unbalanced_line: Int?,
  new_unbalanced_line: Int?,
}

// Returns the excerpt as plain text, with "-", "+" or a space before each row, and a line feed
// after.
pub fn ChangeExcerpt.text(self) -> Text {
  claim result == @rows.flat_map(row => row.kind.sign.bytes + row.text.bytes + "\n")

  var text = ""
  for row in @rows { text.add("{row.kind.sign}{row.text}\n") }
  text
}

// Returns the excerpt with each line's old and new numbers in the margin. A gap has neither.
pub fn ChangeExcerpt.numbered(self) -> Text {
  numbers = @rows.map(row => (number_of(row, row.old_lines), number_of(row, row.new_lines)))
  width = numbers.map(((in_old, in_new)) => max(in_old.size, in_new.size)).max() else 0
  var text = ""
  for index, row in @rows {
    (in_old, in_new) = numbers[index]
    margin = "{in_old.pad_start(width)} {in_new.pad_start(width)} {row.kind.sign}"
    space = if row.text.is_empty() { "" } else { " " }
    text.add("{margin} |{space}{row.text}\n")
  }

  text
}

fn number_of(row: ChangeRow, lines: LineRange?) -> Text {
  if row.kind is not :gap and lines is some(range) { "{range.first}" } else { "" }
}

// Shows what one file's unified diff does to a text: each removed and added line, the context lines
// that aren't hidden, and what those need in the old text and the new.
pub fn cut_change(old_text: Str, syntax: Syntax, diff: Str) -> ChangeExcerpt
    fails SyntaxError | DiffError {
  claim if succeeds {
    patch.fits(diff.lines(), patch.old_lines_of(old_text, diff.lines()))
  }

  // No change is lost: each has a row with its own text, and the number that the diff gives it.
  claim if succeeds {
    every at in 0..diff.lines().size {
      has_change(result.rows, diff.lines(), at, patch.old_lines_of(old_text, diff.lines()), syntax)
    }
  }

  // All that's claimed of `change_between` holds here too, and nothing else is refused.
  claim if patch.apply(diff.lines(), patch.old_lines_of(old_text, diff.lines())) returns applied
      and Source.of_lines(patch.old_lines_of(old_text, diff.lines()), syntax) returns before
      and Source.of_lines(applied.new_lines, syntax) returns after {
    succeeds and result == change_between(before, after, applied.steps)
  } else {
    fails
  }

  diff_lines = diff.lines()
  old_lines = patch.old_lines_of(old_text, diff_lines)
  applied = patch.apply(diff_lines, old_lines)
  before = Source.of_lines(old_lines, syntax)
  after = Source.of_lines(applied.new_lines, syntax)
  excerpt = change_between(before, after, applied.steps)
  prove every at in 0..diff_lines.size {
    has_change(excerpt.rows, diff_lines, at, old_lines, syntax)
  } by {
    spec step = applied.steps.first_where(each => each.diff_at == at)
    if step is some(found) {
      line_is_shown(excerpt.rows, :removed, found, :before, before.lines, old_lines, syntax)
      line_is_shown(excerpt.rows, :added, found, :after, after.lines, applied.new_lines, syntax)
    }
  }

  excerpt
}

fn change_between(before: Source, after: Source, steps: [patch.Step]) -> ChangeExcerpt {
  proved require patch.lists(steps, :before, before.lines.size)
  proved require patch.lists(steps, :after, after.lines.size)

  // Without its added rows it's true to the old text, and without its removed rows to the new.
  claim before.is_shown_by(result.rows, :before) and after.is_shown_by(result.rows, :after)

  // Every change and every context line that isn't hidden is there, in the diff's order.
  claim every step in steps {
    merge.shows_as_asked(result.rows, step, before.lines, after.lines)
  }

  claim merge.follow(result.rows, steps, before.lines, after.lines)
  claim every row in result.rows {
    merge.has_its_kind(row) and merge.is_fair_gap(row, before.lines, after.lines, after.syntax)
  }

  claim result.old_unbalanced_line == before.unbalanced_line
    and result.new_unbalanced_line == after.unbalanced_line

  rows = merge.rows(steps, before.version(), after.version(), after.syntax)

  // In the old text, headers and balance follow from each line having what it needs.
  proof rows_show_source(before, rows, :before)

  // The same goes for the new.
  proof rows_show_source(after, rows, :after)
  ChangeExcerpt {
    rows,
    old_unbalanced_line: before.unbalanced_line,
    new_unbalanced_line: after.unbalanced_line,
  }
}

fn Source.version(self) -> merge.Version { merge.Version { lines: @lines, needs: @needs } }

// The claims are written in terms of these definitions, in which `at` counts lines from 0.

// If this line of the diff is removed or added, it has its row, unless it has a marker's word.
spec fn has_change(
  rows: [ChangeRow],
  diff: [Str],
  at: Int,
  old_lines: [Str],
  syntax: Syntax,
) -> Bool {
  if not patch.is_in_hunk(diff, at) { return true }
  (old_at, new_at) = (patch.reached(diff, at, :before), patch.reached(diff, at, :after))
  match diff[at].get(0) {
    some('-') => 0 <= old_at < old_lines.size
      and has_line(rows, :removed, :before, old_at, old_lines[old_at], syntax)
    some('+') => has_line(rows, :added, :after, new_at, patch.added_text(diff[at], new_at), syntax)
    else => true
  }
}

spec fn has_line(
  rows: [ChangeRow],
  kind: ChangeKind,
  side: patch.Side,
  at: Int,
  text: [u8],
  syntax: Syntax,
) -> Bool {
  markers.has_marker_word(text, syntax.markers) or any row in rows {
    row.kind == kind and row.text == text and merge.lines_in(row, side)?.first == at + 1
  }
}

// The rows that this text has are its own lines, with their headers and all else that they need.
spec fn Source.is_shown_by(self, rows: [ChangeRow], side: patch.Side) -> Bool {
  merge.are_lines_of(rows, side, @lines)
    and merge.meet_needs(rows, side, @version())
    and (every at in 0..@lines.size {
      every header in 0..at {
        if merge.shows(rows, side, at) and headers.is_under(@scanned, at, header) {
          merge.shows(rows, side, header)
        }
      }
    })
    and (every at in 1..@lines.size {
      if merge.shows(rows, side, at - 1) and @scanned[at - 1].runs_on {
        merge.shows(rows, side, at)
      }
    })
    and (@unbalanced_line is not none
      or balance.skips_only_balanced(@shown_by(rows, side), @nesting))
}

spec fn Source.shown_by(self, rows: [ChangeRow], side: patch.Side) -> [Bool] {
  range_list(0, @lines.size).map(at => merge.shows(rows, side, at))
}

proof fn rows_show_source(source: Source, rows: [ChangeRow], side: patch.Side) {
  require merge.are_lines_of(rows, side, source.lines),
    merge.meet_needs(rows, side, source.version())
  claim source.is_shown_by(rows, side)

  spec shown = source.shown_by(rows, side)
  headers.headers_are_kept(source.needs, source.scanned, shown)
  if source.unbalanced_line is none {
    balance.skipped_lines_are_balanced(source.needs, source.nesting, shown)
  }
}

proof fn line_is_shown(
  rows: [ChangeRow],
  kind: ChangeKind,
  step: patch.Step,
  side: patch.Side,
  lines: [layout.Line],
  texts: [Str],
  syntax: Syntax,
) {
  require merge.are_lines_of(rows, side, lines), kind is not :gap, lines.size == texts.size
  require every at, line in lines { is_own_line(line, texts[at], syntax) }
  claim if step.at(side) is some(at)
      and at < texts.size
      and merge.has_row(rows, kind, step, side, lines) {
    has_line(rows, kind, side, at, texts[at], syntax)
  }
}
