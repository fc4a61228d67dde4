// Merges the old and new texts of a change into the rows of one excerpt.

import ./layout { Line }
import ./needs { Needs }
import ./patch { Side, Step }
import ./syntax { Syntax }

// The sign is what a row starts with as plain text.
pub table Kind | sign: Str {
  removed      | "-"
  added        | "+"
  unchanged    | " "
  gap          | " "
}

// Lines are numbered from 1, and both ends are included.
pub data LineRange { first: Int, last: Int }

// One line of a change's excerpt, with the lines that it stands for in each text that has it. Only
// a gap stands for more than one.
pub data Row { kind: Kind, old_lines: LineRange?, new_lines: LineRange?, text: Text }

// The old text or the new, as it was read.
pub data Version { lines: [Line], needs: read Needs }

// Some of the merged lines that have one row: a line that's shown, or all those of a gap.
data Run { first: Size, last: Size }

pub fn rows(steps: [Step], before: Version, after: Version, syntax: Syntax) -> List<Row> {
  proved require patch.lists(steps, :before, before.lines.size)
  proved require patch.lists(steps, :after, after.lines.size)
  claim are_lines_of(result, :before, before.lines) and are_lines_of(result, :after, after.lines)
  claim meet_needs(result, :before, before) and meet_needs(result, :after, after)
  claim every step in steps { shows_as_asked(result, step, before.lines, after.lines) }
  claim follow(result, steps, before.lines, after.lines)
  claim every row in result {
    has_its_kind(row) and is_fair_gap(row, before.lines, after.lines, syntax)
  }

  merged = without_markers(steps, before.lines, after.lines)
  shown = choose(merged, before, after)
  runs = runs_of(shown)
  rows = runs.map(
    run => row_of(
      merged[run.first],
      merged[run.last],
      shown[run.first],
      before.lines,
      after.lines,
      syntax,
    )
  )
  proof rows_are_true(rows, runs, merged, shown, :before, before)
  proof rows_are_true(rows, runs, merged, shown, :after, after)
  rows
}

// Leaves out each line of only markers. An unchanged line that comes out differently in the two
// texts is removed and then added.
fn without_markers(steps: [Step], before: [Line], after: [Line]) -> List<Step> {
  proved require patch.lists(steps, :before, before.size) and patch.lists(steps, :after, after.size)
  claim lists_visible(result, :before, before) and lists_visible(result, :after, after)
  claim come_from(result, steps, steps.size, before, after)
  claim every step in steps { has_step(result, step, before, after) }

  var merged = List<Step>()
  for done, step in steps {
    invariant are_visible(merged, :before, before) and are_visible(merged, :after, after)
    invariant precede(merged, steps, done, :before) and precede(merged, steps, done, :after)
    invariant every earlier in 0..done { has_step(merged, steps[earlier], before, after) }

    if step.old_at is some(old_at)
        and step.new_at is some(new_at)
        and are_alike(before[old_at], after[new_at]) {
      if not before[old_at].is_marker { merged.push(step) }
      continue
    }

    if step.old_at is some(at) and not before[at].is_marker {
      merged.push(Step { ..step, new_at: none })
    }

    if step.new_at is some(at) and not after[at].is_marker {
      merged.push(Step { ..step, old_at: none })
    }
  }

  merged
}

fn are_alike(a: Line, b: Line) -> Bool { a.text == b.text and a.is_marker == b.is_marker }

// Says whether each of the merged lines is shown.
fn choose(merged: [Step], before: Version, after: Version) -> List<Bool> {
  proved require are_visible(merged, :before, before.lines)
    and are_visible(merged, :after, after.lines)
  claim result.size == merged.size
  claim is_closed(result, merged, :before, before.needs)
    and is_closed(result, merged, :after, after.needs)
  claim every index, step in merged {
    spec is_spare = not is_hidden(step, before.lines, after.lines)
    result[index]
      or not (is_requested(step, is_spare)
        or (is_spare and result.get(index - 1) != false and result.get(index + 1) != false))
  }

  var needs = Needs.new(merged.size)
  needs.add_all(before.needs, places(merged, :before, before.lines.size))
  needs.add_all(after.needs, places(merged, :after, after.lines.size))

  spare = merged.map(step => not is_hidden(step, before.lines, after.lines))
  requested = List.filled_by(merged.size, index => is_requested(merged[index], spare[index]))
  needs.kept_with_lone_lines(requested, spare)
}

// Says where each of a text's lines is among the merged ones.
fn places(merged: [Step], side: Side, line_count: Size) -> List<Size?> {
  proved require patch.are_in_order(merged, side, line_count)
  claim result.size == line_count
  claim every index, step in merged {
    if step.at(side) is some(at) { result[at] == index }
  }

  var found = List<Size?>.filled(line_count, none)
  for index, step in merged {
    if step.at(side) is some(at) { found[at] = index }
  }

  found
}

fn is_hidden(step: Step, before: [Line], after: [Line]) -> Bool {
  (step.old_at is some(old_at) and before[old_at].is_hidden)
    or (step.new_at is some(new_at) and after[new_at].is_hidden)
}

fn is_requested(step: Step, is_spare: Bool) -> Bool {
  step.old_at is none or step.new_at is none or (is_spare and step.diff_at is not none)
}

fn runs_of(shown: [Bool]) -> List<Run> {
  claim are_runs(result, shown, shown.size)

  var runs = List<Run>(), first: Size = 0
  for last, is_shown in shown {
    invariant first <= last and are_runs(runs, shown, first)
    invariant every at in first..last { not shown[at] and shown.get(at + 1) == false }

    if is_shown or shown.get(last + 1) != false {
      runs.push(Run { first, last })
      first = last + 1
    }
  }

  runs
}

fn row_of(
  first: Step,
  last: Step,
  is_shown: Bool,
  before: [Line],
  after: [Line],
  syntax: Syntax,
) -> Row {
  if is_shown {
    line_row(first, before, after)
  } else {
    gap_row(first, last, before, after, syntax)
  }
}

fn line_row(step: Step, before: [Line], after: [Line]) -> Row {
  (kind, line) = match (step.old_at, step.new_at) {
    (some(_), some(at)) => (Kind.unchanged, after[at])
    (none, some(at)) => (Kind.added, after[at])
    (some(at), none) => (Kind.removed, before[at])
    (none, none) => panic("each line is in one of the texts")
  }

  Row {
    kind,
    old_lines: step.old_at.map(at => range(at, at)),
    new_lines: step.new_at.map(at => range(at, at)),
    text: line.text,
  }
}

fn gap_row(first: Step, last: Step, before: [Line], after: [Line], syntax: Syntax) -> Row {
  (some(old_first), some(old_last), some(new_first), some(new_last)) =
    (first.old_at, last.old_at, first.new_at, last.new_at) else panic("changed lines are shown")

  mark = mark_for(before[old_first], after[new_first], syntax)
  Row {
    kind: :gap,
    old_lines: range(old_first, old_last),
    new_lines: range(new_first, new_last),
    text: layout.gap_text(after, new_first, new_last, mark),
  }
}

// Returns the mark for a gap that starts with these lines. The language's own could end a string or
// a comment. But outside YAML's quotes, "..." is a value that swallows the lines indented under it.
fn mark_for(in_old: Line, in_new: Line, syntax: Syntax) -> Str {
  from syntax

  is_own = match (in_old.starts_in_text, in_new.starts_in_text) {
    (false, false) => true
    (true, true) => false
    else => syntax.has_plain_scalars and is_harmless_in_text(syntax.ellipsis, syntax)
  }

  if is_own { syntax.ellipsis } else { "..." }
}

fn is_harmless_in_text(mark: Str, syntax: Syntax) -> Bool {
  syntax.block_comments.is_empty()
    and not syntax.quotes.any(
      quote => mark.contains(quote.close)
        or (quote.escape is some(escape) and mark.contains(escape))
        or (quote.interpolation is some(pair) and mark.contains(pair.open))
    )
}

fn range(first: Size, last: Size) -> LineRange { LineRange { first: first + 1, last: last + 1 } }

// The claims are written in terms of these definitions, in which `at` counts lines from 0.

pub spec fn lines_in(row: Row, side: Side) -> LineRange? {
  if side is :before { row.old_lines } else { row.new_lines }
}

// The rows that this text has are in order, have their lines' own text, and leave out no line.
pub spec fn are_lines_of(rows: [Row], side: Side, lines: [Line]) -> Bool {
  (every row in rows { is_faithful(row, side, lines) })
    and are_in_order(rows, side)
    and every at, line in lines {
      line.is_marker or any row in rows { covers(row, side, at) }
    }
}

spec fn is_faithful(row: Row, side: Side, lines: [Line]) -> Bool {
  own = lines_in(row, side) else return true
  1 <= own.first <= own.last <= lines.size
    and not (lines[own.first - 1].is_marker or lines[own.last - 1].is_marker)
    and (row.kind is :gap or (own.first == own.last and row.text == lines[own.first - 1].text))
}

spec fn are_in_order(rows: [Row], side: Side) -> Bool {
  every j in 0..rows.size {
    every i in 0..j {
      if lines_in(rows[i], side) is some(a) and lines_in(rows[j], side) is some(b) {
        a.last < b.first
      }
    }
  }
}

spec fn covers(row: Row, side: Side, at: Int) -> Bool {
  lines_in(row, side) is some(own) and own.first <= at + 1 <= own.last
}

pub spec fn shows(rows: [Row], side: Side, at: Int) -> Bool {
  any row in rows { row.kind is not :gap and covers(row, side, at) }
}

pub spec fn meet_needs(rows: [Row], side: Side, version: Version) -> Bool {
  every at in 0..version.lines.size {
    every needed, line in version.lines {
      if shows(rows, side, at) and version.needs.has(at, needed) {
        line.is_marker or shows(rows, side, needed)
      }
    }
  }
}

pub spec fn has_its_kind(row: Row) -> Bool {
  (row.old_lines is none) == (row.kind is :added)
    and (row.new_lines is none) == (row.kind is :removed)
}

// An ellipsis stands for several lines or a hidden one, and has the mark that suits both texts.
pub spec fn is_fair_gap(row: Row, before: [Line], after: [Line], syntax: Syntax) -> Bool {
  if row.kind is not :gap { return true }
  row.old_lines is some(a)
    and row.new_lines is some(b)
    and 1 <= a.first <= before.size
    and 1 <= b.first <= after.size
    and (a.first < a.last or before[a.first - 1].is_hidden or after[b.first - 1].is_hidden)
    and layout.is_indented(
      row.text,
      if is_plain(before[a.first - 1], after[b.first - 1], syntax) {
        "..."
      } else {
        syntax.ellipsis
      },
    )
}

// A gap's mark is plain if it starts in text in either, or in a syntax like YAML's, in both.
spec fn is_plain(in_old: Line, in_new: Line, syntax: Syntax) -> Bool {
  if is_like_yaml(syntax) {
    in_old.starts_in_text and in_new.starts_in_text
  } else {
    in_old.starts_in_text or in_new.starts_in_text
  }
}

spec fn is_like_yaml(syntax: Syntax) -> Bool {
  syntax.has_plain_scalars and syntax.block_comments.size == 0 and every quote in syntax.quotes {
    not syntax.ellipsis.contains(quote.close)
      and (if quote.escape is some(escape) { not syntax.ellipsis.contains(escape) } else { true })
      and if quote.interpolation is some(pair) {
        not syntax.ellipsis.contains(pair.open)
      } else {
        true
      }
  }
}

// A line that's changed has a row that says so, and a line of context has one unless it's hidden.
pub spec fn shows_as_asked(rows: [Row], step: Step, before: [Line], after: [Line]) -> Bool {
  if is_unchanged(step, before, after) {
    step.diff_at is none
      or (step.old_at is some(i) and before[i].is_hidden)
      or (step.new_at is some(j) and after[j].is_hidden)
      or (has_row(rows, :unchanged, step, :before, before)
        and has_row(rows, :unchanged, step, :after, after))
  } else {
    has_row(rows, :removed, step, :before, before) and has_row(rows, :added, step, :after, after)
  }
}

pub spec fn has_row(rows: [Row], kind: Kind, step: Step, side: Side, lines: [Line]) -> Bool {
  at = step.at(side) else return true
  lines.get(at)?.is_marker == true or any row in rows { row.kind == kind and covers(row, side, at) }
}

// Each row starts at a step, in their order, and is only called a change if that step is one.
pub spec fn follow(rows: [Row], steps: [Step], before: [Line], after: [Line]) -> Bool {
  (every row in rows {
    any step in steps {
      starts_at(row, step) and (row.kind is :unchanged | :gap) == is_unchanged(step, before, after)
    }
  })
    and every j, later in rows {
      every b, step in steps {
        if starts_at(later, step) {
          every i in 0..j {
            every a in b + 1..steps.size { not starts_at(rows[i], steps[a]) }
          }
        }
      }
    }
}

spec fn starts_at(row: Row, step: Step) -> Bool {
  (if row.old_lines is some(own) { step.old_at is some(at) and own.first == at + 1 } else { true })
    and (if row.new_lines is some(own) {
      step.new_at is some(at) and own.first == at + 1
    } else {
      true
    })
}

spec fn is_unchanged(step: Step, before: [Line], after: [Line]) -> Bool {
  step.old_at is some(i)
    and step.new_at is some(j)
    and i < before.size
    and j < after.size
    and before[i].text == after[j].text
    and before[i].is_marker == after[j].is_marker
}

// These are about the merged lines.

// Whether each is from one of the steps before `end`, in their order.
spec fn come_from(merged: [Step], steps: [Step], end: Int, before: [Line], after: [Line]) -> Bool {
  (every line in merged {
    any index, step in steps {
      index < end
        and is_part_of(line, step)
        and (line.old_at is not none and line.new_at is not none)
          == is_unchanged(step, before, after)
    }
  })
    and every j, later in merged {
      every b, step in steps {
        if is_part_of(later, step) {
          b < end and every i in 0..j {
            every a in b + 1..steps.size { not is_part_of(merged[i], steps[a]) }
          }
        }
      }
    }
}

spec fn is_part_of(line: Step, step: Step) -> Bool {
  (line.old_at is not none or line.new_at is not none)
    and (line.old_at is none or line.old_at == step.old_at)
    and (line.new_at is none or line.new_at == step.new_at)
}

spec fn is_visible(step: Step, side: Side, lines: [Line]) -> Bool {
  step.at(side) is some(at) and at < lines.size and not lines[at].is_marker
}

spec fn are_visible(merged: [Step], side: Side, lines: [Line]) -> Bool {
  patch.are_in_order(merged, side, lines.size)
    and every step in merged { step.at(side) is none or is_visible(step, side, lines) }
}

spec fn lists_visible(merged: [Step], side: Side, lines: [Line]) -> Bool {
  are_visible(merged, side, lines) and every at, line in lines {
    line.is_marker or any step in merged { step.at(side) == at }
  }
}

// Whether the merged lines all come before those of the steps from `start` on.
spec fn precede(merged: [Step], steps: [Step], start: Int, side: Side) -> Bool {
  every line in merged {
    every index, step in steps {
      if start <= index and line.at(side) is some(a) and step.at(side) is some(b) { a < b }
    }
  }
}

spec fn has_step(merged: [Step], step: Step, before: [Line], after: [Line]) -> Bool {
  if is_unchanged(step, before, after) {
    not is_visible(step, :before, before) or merged.has(step)
  } else {
    (not is_visible(step, :before, before) or merged.has(Step { ..step, new_at: none }))
      and (not is_visible(step, :after, after) or merged.has(Step { ..step, old_at: none }))
  }
}

spec fn is_closed(shown: [Bool], merged: [Step], side: Side, needs: Needs) -> Bool {
  shown.size == merged.size and every i, step in merged {
    every j, other in merged {
      if shown[i] and step.at(side) is some(a) and other.at(side) is some(b) and needs.has(a, b) {
        shown[j]
      }
    }
  }
}

// Whether the runs have each line before `end` once, in order.
spec fn are_runs(runs: [Run], shown: [Bool], end: Int) -> Bool {
  (every run in runs { run.last < end and is_run(run, shown) })
    and (every j in 0..runs.size {
      every i in 0..j { runs[i].last < runs[j].first }
    })
    and every at in 0..end {
      any run in runs { run.first <= at <= run.last }
    }
}

spec fn is_run(run: Run, shown: [Bool]) -> Bool {
  run.first <= run.last < shown.size
    and if shown[run.first] {
      run.first == run.last
    } else {
      (every at in run.first..run.last + 1 { not shown[at] })
        and shown.get(run.first - 1) != false
        and shown.get(run.last + 1) != false
    }
}

// Whether, as far as one text goes, the row is that of this run.
spec fn is_row_of(
  row: Row,
  run: Run,
  merged: [Step],
  shown: [Bool],
  side: Side,
  lines: [Line],
) -> Bool {
  if not run.first <= run.last < merged.size == shown.size { return false }
  (row.kind is :gap) != shown[run.first] and match lines_in(row, side) {
    none => row.kind is not :gap and merged[run.first].at(side) is none
    some(own) => merged[run.first].at(side) is some(first)
      and merged[run.last].at(side) is some(last)
      and own.first == first + 1
      and own.last == last + 1
      and (row.kind is :gap or (first < lines.size and row.text == lines[first].text))
  }
}

proof fn rows_are_true(
  rows: [Row],
  runs: [Run],
  merged: [Step],
  shown: [Bool],
  side: Side,
  version: Version,
) {
  require lists_visible(merged, side, version.lines), is_closed(shown, merged, side, version.needs)
  require are_runs(runs, shown, shown.size), rows.size == runs.size
  require every index, row in rows {
    is_row_of(row, runs[index], merged, shown, side, version.lines)
  }

  claim are_lines_of(rows, side, version.lines) and meet_needs(rows, side, version)
}
