// Merges the old and new texts of a change into the rows of one excerpt.

import ./layout { Line }
import ./needs { Needs }
import ./patch { Side, Step }

// The sign is what a row starts with as plain text.
pub table Kind | sign: Str {
  removed      | "-"
  added        | "+"
  unchanged    | " "
  gap          | " "
}

// Lines are numbered from 1, and both ends are included.
pub data LineRange { first: Int, last: Int }

// One line of a change's excerpt, with the lines that it stands for in each text that has it. Only
// a gap stands for more than one.
pub data Row { kind: Kind, old_lines: LineRange?, new_lines: LineRange?, text: Text }

// The old text or the new, as it was read.
pub data Version { lines: [Line], needs: read Needs }

pub fn rows(steps: [Step], before: Version, after: Version, ellipsis: Str) -> List<Row> {
  merged = without_markers(steps, before.lines, after.lines)
  var needs = Needs.new(merged.size)
  needs.add_all(before.needs, places(merged, :before, before.lines.size))
  needs.add_all(after.needs, places(merged, :after, after.lines.size))

  spare = merged.map(step => not is_hidden(step, before.lines, after.lines))
  requested = List.filled_by(merged.size, index => is_requested(merged[index], spare[index]))
  lay_out(merged, needs.kept_with_lone_lines(requested, spare), before.lines, after.lines, ellipsis)
}

// Leaves out each line of only markers. An unchanged line that comes out differently in the two
// texts is removed and then added.
fn without_markers(steps: [Step], before: [Line], after: [Line]) -> List<Step> {
  var merged = List<Step>()
  for step in steps {
    if step.old_at is some(old_at)
        and step.new_at is some(new_at)
        and are_alike(before[old_at], after[new_at]) {
      if not before[old_at].is_marker { merged.push(step) }
      continue
    }

    if step.old_at is some(at) and not before[at].is_marker {
      merged.push(Step { ..step, new_at: none })
    }

    if step.new_at is some(at) and not after[at].is_marker {
      merged.push(Step { ..step, old_at: none })
    }
  }

  merged
}

fn are_alike(a: Line, b: Line) -> Bool { a.text == b.text and a.is_marker == b.is_marker }

// Says where each of a text's lines is among the merged ones.
fn places(merged: [Step], side: Side, line_count: Size) -> List<Size?> {
  var found = List<Size?>.filled(line_count, none)
  for index, step in merged {
    if step.at(side) is some(at) { found[at] = index }
  }

  found
}

fn is_hidden(step: Step, before: [Line], after: [Line]) -> Bool {
  (step.old_at is some(old_at) and before[old_at].is_hidden)
    or (step.new_at is some(new_at) and after[new_at].is_hidden)
}

fn is_requested(step: Step, is_spare: Bool) -> Bool {
  step.old_at is none or step.new_at is none or (is_spare and step.diff_at is not none)
}

fn lay_out(
  merged: [Step],
  shown: [Bool],
  before: [Line],
  after: [Line],
  ellipsis: Str,
) -> List<Row> {
  var rows = List<Row>(), first: Size = 0
  for index, step in merged {
    if shown[index] {
      rows.push(line_row(step, before, after))
    } else if shown.get(index + 1) == false {
      continue
    } else {
      rows.push(gap_row(merged[first], step, before, after, ellipsis))
    }

    first = index + 1
  }

  rows
}

fn line_row(step: Step, before: [Line], after: [Line]) -> Row {
  (kind, line) = match (step.old_at, step.new_at) {
    (some(_), some(at)) => (Kind.unchanged, after[at])
    (none, some(at)) => (Kind.added, after[at])
    (some(at), none) => (Kind.removed, before[at])
    (none, none) => panic("each line is in one of the texts")
  }

  Row {
    kind,
    old_lines: step.old_at.map(at => range(at, at)),
    new_lines: step.new_at.map(at => range(at, at)),
    text: line.text,
  }
}

fn gap_row(first: Step, last: Step, before: [Line], after: [Line], ellipsis: Str) -> Row {
  (some(old_first), some(old_last), some(new_first), some(new_last)) =
    (first.old_at, last.old_at, first.new_at, last.new_at) else panic("changed lines are shown")

  Row {
    kind: :gap,
    old_lines: range(old_first, old_last),
    new_lines: range(new_first, new_last),
    text: layout.gap_text(after, new_first, new_last, layout.mark_for(before[old_first], ellipsis)),
  }
}

fn range(first: Size, last: Size) -> LineRange { LineRange { first: first + 1, last: last + 1 } }
