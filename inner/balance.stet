// Proves that an excerpt leaves out only what balances by itself. Nothing here is built.
//
// Lines are counted from 0. `nesting` has the spans that are open where each line starts, and then
// those at the end of the text.

import ./layout { Row }
import ./needs { Needs }
import ./outline
import ./scan { Line, Span }

// Each row starts with just the spans open that the row before it ended with, and none is open
// before the first or after the last. An ellipsis stands for lines that end as they started.
pub spec fn is_balanced(rows: [Row], nesting: [List<Span>]) -> Bool {
  (every row in rows { 1 <= row.first_line <= row.last_line < nesting.size })
    and (every row in rows {
      layout.is_kept(row) or nesting[row.first_line - 1] == nesting[row.last_line]
    })
    and (every i in 1..rows.size {
      nesting[rows[i - 1].last_line] == nesting[rows[i].first_line - 1]
    })
    and (rows.is_empty()
      or nesting[rows[0].first_line - 1].is_empty()
        and nesting[rows[rows.size - 1].last_line].is_empty())
}

// Each line needs the one that opened the innermost span around it, and is needed by each line
// whose span it closes.
pub spec fn is_tied(needs: Needs, nesting: [List<Span>]) -> Bool {
  nesting.size > 0
    and nesting[0].is_empty()
    and every at in 0..nesting.size - 1 { is_line_tied(needs, at, nesting[at], nesting[at + 1]) }
}

spec fn is_line_tied(needs: Needs, at: Int, before: [Span], after: [Span]) -> Bool {
  (before.is_empty() or needs.has(at, before[before.size - 1].line))
    and (every span in before { span.line < at })
    and any lowest in 0..=before.size { is_tied_from(lowest, needs, at, before, after) }
}

// The line leaves the spans outside this depth alone, closes the others, and opens any new ones.
spec fn is_tied_from(lowest: Int, needs: Needs, at: Int, before: [Span], after: [Span]) -> Bool {
  0 <= lowest <= min(before.size, after.size)
    and (every depth in 0..lowest { after[depth] == before[depth] })
    and (every depth in lowest..before.size { needs.has(before[depth].line, at) })
    and every depth in lowest..after.size { after[depth].line == at }
}

pub proof fn needs_are_tied(needs: Needs, lines: [Line], nesting: [List<Span>]) {
  require scan.tells_of(lines, nesting), every at, line in lines { outline.ties(needs, at, line) }
  claim is_tied(needs, nesting)

  prove every at in 0..lines.size { is_line_tied(needs, at, nesting[at], nesting[at + 1]) } by {
    prove is_tied_from(lines[at].lowest_depth, needs, at, nesting[at], nesting[at + 1])
  }
}

// A kept line has all that it needs, apart from lines that open and close nothing, as markers do.
pub spec fn meets_ties(needs: Needs, nesting: [List<Span>], kept: [Bool]) -> Bool {
  nesting.size == kept.size + 1 and every at in 0..kept.size {
    every needed in 0..kept.size {
      if kept[at] and needs.has(at, needed) {
        kept[needed] or nesting[needed] == nesting[needed + 1]
      }
    }
  }
}

// A span's first line opens something.
proof fn spans_are_opened(needs: Needs, nesting: [List<Span>], at: Int) {
  require is_tied(needs, nesting), 0 <= at < nesting.size
  decreases at
  claim every span in nesting[at] {
    span.line < at and nesting[span.line] != nesting[span.line + 1]
  }

  if at > 0 { spans_are_opened(needs, nesting, at - 1) }
}

spec fn are_kept(spans: [Span], kept: [Bool]) -> Bool {
  every span in spans { span.line < kept.size and kept[span.line] }
}

// If a span's first line is kept, so are those of all the spans around it.
proof fn outer_spans_are_kept(needs: Needs, nesting: [List<Span>], kept: [Bool], at: Int) {
  require is_tied(needs, nesting), meets_ties(needs, nesting, kept)
  require 0 <= at <= kept.size
  decreases at
  claim every depth, span in nesting[at] {
    span.line < at and if kept[span.line] { are_kept(nesting[at][..depth], kept) }
  }

  if at > 0 {
    outer_spans_are_kept(needs, nesting, kept, at - 1)
    spans_are_opened(needs, nesting, at - 1)
  }
}

proof fn spans_of_kept_line(needs: Needs, nesting: [List<Span>], kept: [Bool], at: Int) {
  require is_tied(needs, nesting), meets_ties(needs, nesting, kept)
  require 0 <= at < kept.size, kept[at]
  claim are_kept(nesting[at], kept) and are_kept(nesting[at + 1], kept)

  outer_spans_are_kept(needs, nesting, kept, at)
  spans_are_opened(needs, nesting, at)
}

// Lines that aren't kept close no span that a kept line opened.
proof fn gap_only_opens(needs: Needs, nesting: [List<Span>], kept: [Bool], start: Int, end: Int) {
  require is_tied(needs, nesting), meets_ties(needs, nesting, kept)
  require 0 <= start <= end <= kept.size, are_kept(nesting[start], kept)
  require every at in start..end { not kept[at] or nesting[at] == nesting[at + 1] }
  decreases end
  claim nesting[start].size <= nesting[end].size
  claim every depth, span in nesting[end] {
    if depth < nesting[start].size {
      span == nesting[start][depth]
    } else {
      span.line < end and not kept[span.line]
    }
  }

  if start < end { gap_only_opens(needs, nesting, kept, start, end - 1) }
}

// The lines between two that are kept, or before the first or after the last, end as they started.
proof fn gap_is_balanced(needs: Needs, nesting: [List<Span>], kept: [Bool], start: Int, end: Int) {
  require is_tied(needs, nesting), meets_ties(needs, nesting, kept)
  require 0 <= start <= end <= kept.size, start == 0 or kept[start - 1]
  require if end == kept.size { nesting[end].is_empty() } else { kept[end] }
  require every at in start..end { not kept[at] or nesting[at] == nesting[at + 1] }
  claim nesting[start] == nesting[end]

  // Kept lines opened all that's open at its start, so the gap closed none of that.
  if start > 0 { spans_of_kept_line(needs, nesting, kept, start - 1) }

  // They also opened all that's open at its end, so the gap left nothing open.
  if end < kept.size { spans_of_kept_line(needs, nesting, kept, end) }
  gap_only_opens(needs, nesting, kept, start, end)
}

// Each kept line starts with just the spans open that the one before it ended with, and none is
// open before the first or after the last.
pub spec fn skips_only_balanced(kept: [Bool], nesting: [List<Span>]) -> Bool {
  nesting.size == kept.size + 1
    and nesting[0].is_empty()
    and nesting[kept.size].is_empty()
    and every end in 0..=kept.size {
      every start in 0..=end {
        if is_skipped(kept, start, end) { nesting[start] == nesting[end] }
      }
    }
}

// Whether these are all the lines between two that are kept, or the text's ends.
spec fn is_skipped(kept: [Bool], start: Int, end: Int) -> Bool {
  0 <= start <= end <= kept.size
    and (start == 0 or kept[start - 1])
    and (end == kept.size or kept[end])
    and every at in start..end { not kept[at] }
}

pub proof fn skipped_lines_are_balanced(needs: Needs, nesting: [List<Span>], kept: [Bool]) {
  require is_tied(needs, nesting), meets_ties(needs, nesting, kept), nesting[kept.size].is_empty()
  claim skips_only_balanced(kept, nesting)

  prove every start: Int, end: Int {
    if is_skipped(kept, start, end) { nesting[start] == nesting[end] }
  } by {
    gap_is_balanced(needs, nesting, kept, start, end)
  }
}

// The rows are in order, and every line that they pass over leaves the nesting as it is.
pub spec fn are_rows_of(rows: [Row], nesting: [List<Span>], kept: [Bool]) -> Bool {
  nesting.size == kept.size + 1
    and layout.are_in_order(rows)
    and layout.gaps_are_apart(rows)
    and (every at in 0..kept.size {
      layout.covers(rows, at + 1) or nesting[at] == nesting[at + 1]
    })
    and every row in rows {
      1 <= row.first_line <= row.last_line <= kept.size
        and if layout.is_kept(row) {
          row.first_line == row.last_line and kept[row.first_line - 1]
        } else {
          every at in row.first_line - 1..row.last_line {
            not kept[at] or nesting[at] == nesting[at + 1]
          }
        }
    }
}

spec fn end_before(rows: [Row], i: Int) -> Int {
  if 0 < i <= rows.size { rows[i - 1].last_line } else { 0 }
}

spec fn start_of(rows: [Row], i: Int, line_count: Int) -> Int {
  if 0 <= i < rows.size { rows[i].first_line - 1 } else { line_count }
}

proof fn rows_meet(rows: [Row], nesting: [List<Span>], kept: [Bool], i: Int) {
  require are_rows_of(rows, nesting, kept), 0 <= i <= rows.size

  spec start = end_before(rows, i)
  spec end = start_of(rows, i, kept.size)
  claim 0 <= start <= end <= kept.size
  claim every at in start..end { nesting[at] == nesting[at + 1] }
  claim nesting[start] == nesting[end]
}

pub proof fn rows_are_balanced(rows: [Row], needs: Needs, nesting: [List<Span>], kept: [Bool]) {
  require is_tied(needs, nesting), needs.are_all_met(kept), are_rows_of(rows, nesting, kept)
  require nesting[kept.size].is_empty()
  claim is_balanced(rows, nesting)

  // Nothing is open before the first row or after the last, as at the ends of the text.
  rows_meet(rows, nesting, kept, 0)
  rows_meet(rows, nesting, kept, rows.size)
  prove every i in 1..rows.size {
    nesting[rows[i - 1].last_line] == nesting[rows[i].first_line - 1]
  } by {
    rows_meet(rows, nesting, kept, i)
  }

  prove every i, row in rows {
    if not layout.is_kept(row) { nesting[row.first_line - 1] == nesting[row.last_line] }
  } by {
    // Only neutral lines lie between this row and the kept one before it.
    rows_meet(rows, nesting, kept, i)
    rows_meet(rows, nesting, kept, i + 1)
    gap_is_balanced(needs, nesting, kept, end_before(rows, i), start_of(rows, i + 1, kept.size))
  }
}
