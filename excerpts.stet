// Cuts chosen lines out of indented or bracketed text. The lines that enclose them are kept, and
// everything else is replaced with omission marks.

pub module

part changes

import ./inner/balance
import ./inner/headers
import ./inner/layout
import ./inner/markers
import ./inner/merge
import ./inner/needs { Needs }
import ./inner/outline
import ./inner/patch
import ./inner/regions { Pairing, Region, Stretch }
import ./inner/scan
import ./inner/shorten
import ./inner/syntax as notation

pub type Syntax = notation.Syntax
pub type Pair = notation.Pair
pub type BlockComment = notation.BlockComment
pub type Quote = notation.Quote
pub type Reach = notation.Reach
pub type Markers = notation.Markers
pub type SyntaxError = notation.SyntaxError
pub type Row = layout.Row
pub type Role = layout.Role

const min_width = 10

// Some lines of a text. Lines are numbered from 1, and a range includes both of its ends.
pub type Part = lines(Int, Int) | region(Text)

pub type PartError =
  | no_such_lines(first: Int, last: Int, line_count: Int)
  | no_such_region(Text)
  | unmatched_marker(region: Text, line: Int)
  | too_narrow(width: Int)

PartError is Shown {
  fn text(self) -> Text {
    match self {
      :no_such_lines(first, last, line_count) =>
        "can't take lines {first} to {last} from a text of {line_count.with_noun("line", "lines")}"
      :no_such_region(name) => "there's no region named \"{name}\""
      :unmatched_marker(region, line) => "the marker of \"{region}\" on line {line} has no partner"
      :too_narrow(width) => "can't shorten lines to a width of {width}, which is below {min_width}"
    }
  }
}

pub data Excerpt {
  rows: List<Row>,

  // The same as its text's Source has, whichever lines were asked for. If it's set, the enclosing
  // lines are a guess.
  unbalanced_line: Int? = none,
}

// Returns the excerpt as plain text, with a line feed after each row.
pub fn Excerpt.text(self) -> Text {
  claim result == @rows.flat_map(row => row.text.bytes + "\n")

  var text = ""
  for row in @rows { text.add("{row.text}\n") }
  text
}

// Returns the excerpt with each line's original number in the margin. A gap has no number.
pub fn Excerpt.numbered(self) -> Text {
  numbers = @rows.map(row => if row.role is :omitted { "" } else { "{row.first_line}" })
  width = numbers.map(number => number.size).max() else 0
  var text = ""
  for index, row in @rows {
    space = if row.text.is_empty() { "" } else { " " }
    text.add("{numbers[index].pad_start(width)} |{space}{row.text}\n")
  }

  text
}

// Cuts the parts out of a text. They may overlap, and their order doesn't matter.
//
// A gap of one line is shown in full, unless that line is in `hidden` or has a marker that hides
// it. Hiding a line has no other effect.
//
// With a `width`, which has to be at least 10, each enclosing line or gap of one line that's wider
// is shortened to fit, if it can be.
pub fn cut(
  text: Str,
  syntax: Syntax,
  parts: [Part],
  hidden: [Part] = [],
  width: Int? = none,
) -> Excerpt fails SyntaxError | PartError {
  // A row that isn't an ellipsis has the text of the line with its number, unless it says that it's
  // shortened. That takes a width, and never happens to a requested line.
  claim if succeeds {
    every row in result.rows {
      1 <= row.first_line <= text.lines().size
        and (row.role is :omitted
          or (row.is_shortened and width is not none and row.role is not :requested)
          or is_own_text(row.text, text.lines()[row.first_line - 1], syntax))
    }
  }

  // Each line in a range is there, unless it has a marker's word, and so may be only a marker.
  claim if succeeds {
    every at, line in text.lines() {
      if is_in_range(parts, at) and not markers.has_marker_word(line, syntax.markers) {
        any row in result.rows { row.role is :requested and row.first_line == at + 1 }
      }
    }
  }

  // All that's claimed of a Source's cut holds here too, including that it's not refused.
  claim if Source.new(text, syntax) returns source
      and source.cut(parts, hidden, width) returns excerpt {
    succeeds and result == excerpt
  } else {
    fails
  }

  Source.new(text, syntax).cut(parts, hidden, width)
}

// A text that's been read once, so that any number of excerpts can be cut from it.
pub type Source {
  lines: List<layout.Line>,
  needs: Needs,
  regions: Map<Text, Region>,
  syntax: Syntax,

  // The brackets, strings and comments that are open where each line starts, and at the text's end.
  nesting: ProofOnly<List<List<scan.Span>>>,
  scanned: ProofOnly<List<scan.Line>>,

  // The first line with a delimiter that has no partner. Excerpts can still be cut from such a
  // text, but what encloses their lines is a guess.
  pub readonly unbalanced_line: Int?,
}
  claim @nesting.size == @lines.size + 1 and balance.is_tied(@needs, @nesting)
  claim if @unbalanced_line is none { @nesting[@lines.size].is_empty() }
  claim every at, line in @lines { fits(line, @nesting[at], @nesting[at + 1]) }
  claim @scanned.size == @lines.size
  claim every at, line in @lines { not (line.is_marker and @scanned[at].has_code()) }
  claim every at in 0..@lines.size { headers.leads_to_headers(@needs, @scanned, at) }
  claim every at in 1..@lines.size {
    if @scanned[at - 1].runs_on { @needs.has(at - 1, at) and not @lines[at].is_marker }
  }

pub fn Source.new(text: Str, syntax: Syntax) -> Source fails SyntaxError {
  claim if Source.of_lines(text.lines(), syntax) returns source {
    succeeds and identical(result, source)
  } else {
    fails
  }

  Source.of_lines(text.lines(), syntax)
}

fn Source.of_lines(texts: [Str], syntax: Syntax) -> Source fails SyntaxError {
  // The lines are the text's own, in order, and one with no marker's word in it is left alone.
  claim if succeeds {
    result.lines.size == texts.size
      and every at, line in result.lines { is_own_line(line, texts[at], syntax) }
  }

  // Each has lost just the markers among the comments that were found at its end.
  claim if succeeds {
    scan.scan(texts, syntax) returns scanned
      and every at, line in result.lines { is_unmarked(line, scanned.lines, at, syntax) }
  }

  // The spans and statements that a cut's claims speak of are those that were found in the text.
  claim if succeeds {
    scan.scan(texts, syntax) returns scanned
      and result.nesting == scanned.nesting
      and identical(result.scanned, scanned.lines)
      and (result.unbalanced_line is none) == (scanned.unbalanced is none)
  }

  // A line only needs another that encloses it, is its partner or is in the same statement.
  claim if succeeds { headers.have_reasons(result.needs, result.scanned, syntax) }

  claim if succeeds {
    identical(result.syntax, syntax) and scan.has_neutral_ellipsis(syntax)
  }

  scan.check_ellipsis(syntax)
  scanned = scan.scan(texts, syntax)
  var lines = List<layout.Line>(), pairing = Pairing.new(), is_hidden = false
  for index, line in scanned.lines {
    invariant lines.size == index

    (unmarked, found) = markers.split(line, syntax)
    for marker in found {
      match marker {
        :start(name) => pairing.start(name, index)
        :end(name) => pairing.end(name, index)
        :hide => is_hidden = true
      }
    }

    has_only_markers = unmarked.is_empty() and not found.is_empty()
    if has_only_markers and (line.has_code() or not scanned.is_neutral(index)) {
      panic("a line of comments has no code, and opens and closes nothing")
    }

    lines.push(layout.Line {
      text: unmarked,

      // A line that's joined to the one before is left empty, or the next row would be joined.
      is_marker: has_only_markers and not scan.is_joined(scanned.lines, index),
      is_hidden,
      has_code: line.has_code(),
      starts_in_text: line.starts_in_text,
    })

    // A marker that's alone on its line hides the next one.
    if not has_only_markers { is_hidden = false }
  }

  needs = outline.needs_of(scanned.lines, syntax)
  proof balance.needs_are_tied(needs, scanned.lines, scanned.nesting)
  Source {
    lines,
    needs,
    regions: pairing.finish(),
    syntax,
    nesting: scanned.nesting,
    scanned: proof_only(scanned.lines),
    unbalanced_line: scanned.unbalanced.map(index => index + 1),
  }
}

pub fn Source.line_count(self) -> Size { @lines.size }

// Returns each name that a marker gives, in the order of the text.
pub fn Source.region_names(self) -> List<Text> {
  @regions.keys().filter(name => not name.is_empty())
}

// Does the same as `cut`, without reading the text again.
pub fn Source.cut(self, parts: [Part], hidden: [Part] = [], width: Int? = none) -> Excerpt
    fails PartError {
  claim fails
    == not (parts.all(part => @has(part))
      and hidden.all(part => @has(part))
      and (width else 10) >= 10)

  // With no width, all that's claimed of `cut_whole_lines` holds here too. A width changes nothing
  // but the text of surrounding lines that are wider, and unbalances nothing.
  claim if succeeds {
    @cut_whole_lines(parts, hidden) returns whole and match width {
      none => result == whole
      some(limit) => result.unbalanced_line == whole.unbalanced_line
        and shorten.are_fitted(result.rows, whole.rows, limit)
        and (result.rows == whole.rows or shorten.read_alike(result.rows, whole.rows, @syntax))
    }
  }

  columns = width else return @cut_whole_lines(parts, hidden)
  if columns < min_width { fail PartError.too_narrow(columns) }
  Excerpt { rows, unbalanced_line } = @cut_whole_lines(parts, hidden)
  Excerpt { rows: shorten.rows(rows, columns, @syntax), unbalanced_line }
}

fn Source.cut_whole_lines(self, parts: [Part], hidden: [Part]) -> Excerpt fails PartError {
  claim fails == not (parts.all(part => @has(part)) and hidden.all(part => @has(part)))

  // Every requested line appears with its own text, no other is called requested, and no two rows
  // overlap or are out of order.
  claim if succeeds {
    every at, line in @lines {
      (@is_in(parts, at) and not line.is_marker)
        == any row in result.rows { row.role is :requested and row.first_line == at + 1 }
    }
  }

  claim if succeeds {
    layout.are_in_order(result.rows) and layout.gaps_are_apart(result.rows)
  }

  claim if succeeds {
    every row in result.rows { @is_faithful(row, hidden) and not row.is_shortened }
  }

  // Nothing is left out silently, and nothing that a kept line needs is left out at all.
  claim if succeeds {
    every at, line in @lines { line.is_marker or layout.covers(result.rows, at + 1) }
  }

  claim if succeeds {
    every row in result.rows {
      if layout.is_kept(row) {
        every needed in @needs.of(row.first_line - 1) {
          needed < @lines.size and (@lines[needed].is_marker or keeps(result.rows, needed + 1))
        }
      }
    }
  }

  // A statement that's kept comes with every statement that it's indented under.
  claim if succeeds {
    every at in 0..@lines.size {
      every header in 0..at {
        if keeps(result.rows, at + 1) and headers.is_under(@scanned, at, header) {
          keeps(result.rows, header + 1)
        }
      }
    }
  }

  // A kept line whose break is escaped is never joined to any line but its own next one.
  claim if succeeds {
    every at in 1..@lines.size {
      if keeps(result.rows, at) and @scanned[at - 1].runs_on { keeps(result.rows, at + 1) }
    }
  }

  // Every excerpt of an unbalanced text says so, and no other does.
  claim if succeeds { result.unbalanced_line == @unbalanced_line }

  // A balanced text gives a balanced excerpt, which starts and ends outside any string or comment.
  claim if succeeds and @unbalanced_line is none { balance.is_balanced(result.rows, @nesting) }

  // No more is kept than is needed: any choice of lines that would do has every line that's kept.
  claim if succeeds {
    every chosen: List<Bool> {
      if @would_do(chosen, parts) {
        every row in result.rows {
          if layout.is_kept(row) { chosen[row.first_line - 1] }
        }
      }
    }
  }

  is_requested = @lines_in(parts)
  is_hidden = @lines_in(hidden)
  is_kept = @needs.kept(is_requested)
  choices = List.filled_by(
    @lines.size,
    index => choice(
      is_requested[index],
      is_kept[index],
      is_hidden[index] or @lines[index].is_hidden,
    ),
  )

  proof headers.headers_are_kept(@needs, @scanned, is_kept)
  rows = layout.rows(@lines, choices, @syntax.ellipsis)
  prove if @unbalanced_line is none { balance.is_balanced(rows, @nesting) } by {
    balance.rows_are_balanced(rows, @needs, @nesting, is_kept)
  }

  Excerpt { rows, unbalanced_line: @unbalanced_line }
}

table choice(is_requested: Bool, is_kept: Bool, is_hidden: Bool) -> layout.Choice {
  true  | _     | _     => :requested
  false | true  | _     => :enclosing
  false | false | true  => :hidden
  false | false | false => :spare
}

// Says, for each line, whether it's in one of the parts and is more than a marker.
fn Source.lines_in(self, parts: [Part]) -> List<Bool> {
  claim fails == not parts.all(part => @has(part))
  claim if succeeds {
    result.size == @lines.size
      and every at, line in @lines { result[at] == (@is_in(parts, at) and not line.is_marker) }
  }

  var chosen = List.filled(@lines.size, false)
  for done, part in parts {
    stretches = @stretches_of(part)
    for filled, stretch in stretches {
      invariant every at in 0..@lines.size {
        chosen[at] == (@is_in(parts[..done], at) or is_in_any(stretches[..filled], at))
      }

      chosen[stretch.first..stretch.last + 1].fill(true)
    }
  }

  List.filled_by(@lines.size, index => chosen[index] and not @lines[index].is_marker)
}

fn Source.stretches_of(self, part: Part) -> List<Stretch> {
  claim succeeds == @has(part)
  claim if succeeds {
    every at in 0..@lines.size { is_in_any(result, at) == @is_in_part(part, at) }
  }

  match part {
    :lines(first, last) => {
      if not 1 <= first <= last <= @lines.size {
        fail PartError.no_such_lines(first, last, @lines.size)
      }

      [Stretch { first: first - 1, last: last - 1 }]
    }
    :region(name) => {
      region = @regions.get(name) else fail PartError.no_such_region(name)
      if region.unmatched is some(index) { fail PartError.unmatched_marker(name, index + 1) }
      region.stretches
    }
  }
}

// The claims are written in terms of these definitions, in which `at` counts lines from 0.

spec fn is_own_text(shown: [u8], original: [u8], syntax: Syntax) -> Bool {
  shown == original
    or (markers.has_marker_word(original, syntax.markers) and markers.is_start_of(shown, original))
}

spec fn is_own_line(line: layout.Line, original: [u8], syntax: Syntax) -> Bool {
  is_own_text(line.text, original, syntax)
    and (not line.is_marker or markers.has_marker_word(original, syntax.markers))
}

spec fn is_unmarked(line: layout.Line, scanned: [scan.Line], at: Int, syntax: Syntax) -> Bool {
  0 <= at < scanned.size and any count in 0..=scanned[at].comments.size {
    markers.is_unmarked(line.text, count, scanned[at], syntax.markers)
      and line.is_marker
        == (count > 0 and line.text.is_empty() and not (at > 0 and scanned[at - 1].runs_on))
  }
}

// The spans are those that are open before the line and after it.
spec fn fits(line: layout.Line, before: [scan.Span], after: [scan.Span]) -> Bool {
  line.starts_in_text == scan.is_text(before) and (not line.is_marker or before == after)
}

spec fn is_in_range(parts: [Part], at: Int) -> Bool {
  any part in parts { part is :lines(first, last) and first <= at + 1 <= last }
}

spec fn Source.has(self, part: Part) -> Bool {
  match part {
    :lines(first, last) => 1 <= first <= last <= @lines.size
    :region(name) => @regions.get(name) is some(region) and region.unmatched is none
  }
}

spec fn Source.is_in(self, parts: [Part], at: Int) -> Bool {
  any part in parts { @is_in_part(part, at) }
}

spec fn Source.is_in_part(self, part: Part, at: Int) -> Bool {
  match part {
    :lines(first, last) => first <= at + 1 <= last
    :region(name) => @regions.get(name) is some(region) and is_in_any(region.stretches, at)
  }
}

spec fn is_in_any(stretches: [Stretch], at: Int) -> Bool {
  any stretch in stretches { stretch.first <= at <= stretch.last }
}

// A row that isn't an ellipsis is one line with its own text, and is never a marker. A gap of one
// line is an ellipsis exactly when that line is hidden.
spec fn Source.is_faithful(self, row: Row, hidden: [Part]) -> Bool {
  if not 1 <= row.first_line <= row.last_line <= @lines.size { return false }
  line = @lines[row.first_line - 1]
  if line.is_marker or @lines[row.last_line - 1].is_marker { return false }

  is_one_line = row.first_line == row.last_line
  is_hidden = line.is_hidden or @is_in(hidden, row.first_line - 1)
  match row.role {
    :requested | :enclosing => is_one_line and row.text == line.text
    :between => is_one_line and row.text == line.text and not is_hidden
    :omitted =>
      (is_hidden or not is_one_line) and layout.is_ellipsis(row.text, line, @syntax.ellipsis)
  }
}

spec fn keeps(rows: [Row], number: Int) -> Bool {
  any row in rows { layout.is_kept(row) and row.first_line == number }
}

// Whether the chosen lines have each requested one, and all that any of them needs.
spec fn Source.would_do(self, chosen: [Bool], parts: [Part]) -> Bool {
  chosen.size == @lines.size and @needs.are_all_met(chosen) and every at, line in @lines {
    if @is_in(parts, at) and not line.is_marker { chosen[at] }
  }
}
