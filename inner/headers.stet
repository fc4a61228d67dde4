// Says what encloses a line, by looking at the lines alone, for the outline's claims to use.
// Nothing here is built. Lines are counted from 0.

import ./clues { is_in_statement, may_be_initializer }
import ./needs { Needs }
import ./scan { Line }
import ./syntax { Syntax }

// A statement has code, and isn't a label or the rest of a joined line, a string, a comment or a
// bracket.
pub spec fn is_statement(lines: [Line], at: Int) -> Bool {
  0 <= at < lines.size
    and is_in_statement(lines[at])
    and not (lines[at].starts_in_text or lines[at].starts_with_closer)
    and not (at > 0 and lines[at - 1].runs_on)
}

// Whether the statement at `first` is still going on where line `end` starts. The brackets around
// it haven't closed, and each statement since is in more brackets or is indented further.
pub spec fn lasts_until(lines: [Line], first: Int, end: Int) -> Bool {
  is_statement(lines, first)
    and first < end <= lines.size
    and (every at in first..end { lines[first].depth <= lines[at].lowest_depth })
    and every at in first + 1..end {
      not is_statement(lines, at) or is_deeper(lines[at], lines[first])
    }
}

pub spec fn is_deeper(line: Line, than: Line) -> Bool {
  line.depth > than.depth or (line.depth == than.depth and line.indent > than.indent)
}

pub spec fn is_indented_under(lines: [Line], at: Int, header: Int) -> Bool {
  at < lines.size
    and lasts_until(lines, header, at)
    and lines[header].depth == lines[at].depth
    and lines[header].indent < lines[at].indent
}

pub spec fn is_under(lines: [Line], at: Int, header: Int) -> Bool {
  is_statement(lines, at) and is_indented_under(lines, at, header)
}

// No line needs another without one of these reasons.
pub spec fn have_reasons(needs: Needs, lines: [Line], syntax: Syntax) -> Bool {
  every at: Int, needed: Int {
    if needs.has(at, needed) { has_reason(lines, at, needed, syntax) }
  }
}

pub spec fn has_reason(lines: [Line], at: Int, needed: Int, syntax: Syntax) -> Bool {
  (0 <= at < lines.size and (lines[at].inside == needed or lines[at].tag == needed))
    or are_partners(lines, at, needed)
    or are_partners(lines, needed, at)
    or is_later_line_of(lines, at, needed, syntax)
    // A blank line, a comment or a label also goes with the code after it.
    or any next in at..lines.size {
      are_asides(lines, at, next) and belongs_to(lines, next, needed, syntax)
    }
}

// The later line closes what the first opened, or is joined to it by an escape.
spec fn are_partners(lines: [Line], first: Int, later: Int) -> Bool {
  0 <= first
    and 0 <= later < lines.size
    and (lines[later].closes.any(opening => opening == first)
      or lines[later].clues.closing?.opening() == first
      or (later == first + 1 and lines[first].runs_on))
}

pub spec fn belongs_to(lines: [Line], at: Int, header: Int, syntax: Syntax) -> Bool {
  is_indented_under(lines, at, header) or any last in header..at {
    stands_for(lines, last, header, syntax)
      and lasts_until(lines, last, at)
      and carries_on(lines, last, at, syntax)
  }
}

// The line is the statement itself, or is level with it and may be its tail.
pub spec fn stands_for(lines: [Line], at: Int, head: Int, syntax: Syntax) -> Bool {
  are_level(lines, head, at) and (at == head or may_be_tail(lines[at], syntax))
}

spec fn may_be_tail(line: Line, syntax: Syntax) -> Bool {
  (syntax.has_chained_calls and (line.starts_with(".") or line.starts_with("?.")))
    or (syntax.has_match_arms and line.starts_with("|"))
    or (syntax.has_qualifiers and line.starts_with("const"))
}

// The later line may be the first one's clause or block, or the end of its block.
spec fn is_later_line_of(lines: [Line], first: Int, later: Int, syntax: Syntax) -> Bool {
  is_statement(lines, first)
    and first < later < lines.size
    and (carries_on(lines, first, later, syntax)
      or (lines[later].starts_with_closer
        and lines[later].depth == lines[first].depth + 1
        and lines[later].indent == lines[first].indent))
}

spec fn carries_on(lines: [Line], first: Int, later: Int, syntax: Syntax) -> Bool {
  if not are_level(lines, first, later) { return false }
  line = lines[later]
  line.clues.closing is not none
    or may_be_initializer(line)
    or may_be_tail(line, syntax)
    or line.starts_with(syntax.block_opener)
    or syntax.clauses.any(word => line.starts_with(word))
    or syntax.endings.any(word => line.starts_with(word))
    or syntax.continuations.any(word => line.starts_with(word))
}

pub spec fn are_level(lines: [Line], first: Int, later: Int) -> Bool {
  is_statement(lines, first)
    and is_statement(lines, later)
    and first <= later
    and lines[first].depth == lines[later].depth
    and lines[first].indent == lines[later].indent
}

pub spec fn are_asides(lines: [Line], start: Int, end: Int) -> Bool {
  0 <= start <= end <= lines.size and every at in start..end { not is_in_statement(lines[at]) }
}

// The statement needs each header that it's indented under, or else a statement in between.
pub spec fn leads_to_headers(needs: Needs, lines: [Line], at: Int) -> Bool {
  every header in 0..at {
    if is_under(lines, at, header) {
      any next in header..at { is_step(needs, lines, at, next) }
    }
  }
}

pub spec fn is_step(needs: Needs, lines: [Line], at: Int, next: Int) -> Bool {
  is_statement(lines, at)
    and is_statement(lines, next)
    and lines[next].depth == lines[at].depth
    and needs.has(at, next)
}

pub proof fn headers_are_kept(needs: Needs, lines: [Line], kept: [Bool]) {
  require every at in 0..lines.size { leads_to_headers(needs, lines, at) }
  require kept.size == lines.size,
    every at in 0..lines.size {
      every needed, line in lines {
        if kept[at] and needs.has(at, needed) and line.has_code() { kept[needed] }
      }
    }

  claim every at in 0..lines.size {
    every header in 0..at {
      if kept[at] and is_under(lines, at, header) { kept[header] }
    }
  }
}
