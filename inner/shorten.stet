// Shortens an excerpt's surrounding lines to a width, and leaves it as balanced as it was.
//
// What a line opens and closes can turn on any of its characters. So each shorter line is only a
// proposal, which is taken if it reads like the whole one.

import ./delimiters { Delimiters }
import ./layout { Row }
import ./markers
import ./nesting { Nesting, OpenTags }
import ./scan { Context, Edge, EdgeKind, Reading, Scan, tab_width }
import ./syntax { Syntax }

const dots = "..."

// How much of what a line does to the lines after it a shorter one has to do too.
type Care =
  | spans       // It leaves the same brackets, strings and comments open.
  | everything  // It also leaves them in the same tags, and as YAML's text or its code.

// What may follow the dots, apart from the delimiters of spans.
data Extras {
  tag_ends: Bool = false,     // A tag's "<name" and ">", and the "=" before a value's quote.
  final_colon: Bool = false,  // The ":" of a YAML key that ends its line.
}

type Shortener { width: Int, syntax: read Syntax, delimiters: read Delimiters, care: Care }

// The syntax has to be one that a text has been read with.
pub fn rows(take whole: List<Row>, width: Int, syntax: Syntax) -> List<Row> {
  claim are_fitted(result, old whole, width)

  // Shortening unbalances nothing, and makes no marker.
  claim result == old whole or read_alike(result, old whole, syntax)

  if not whole.any(row => is_too_wide(row, width)) { return whole }

  delimiters = Delimiters.new(syntax) catch _ { panic("the syntax has been checked") }
  texts = texts_of(whole)
  scanned = read_afresh(texts, syntax)

  // In YAML, a key that loses its ":" is a value, and the lines under it are more of that value.
  // Likewise a tag may lose an end. That only does harm if a later line has a delimiter that
  // matters, so the least care, which keeps the most of each line, is tried first.
  for care in [Care.spans, Care.everything] {
    short = Shortener { width, syntax, delimiters, care }.rows(whole, scanned.lines) else continue
    if keeps_nesting(read_afresh(texts_of(short), syntax), scanned, syntax) { return short }
  }

  // This could happen if a cut bared a closer on a line that was unbalanced already.
  whole
}

fn texts_of(rows: [Row]) -> List<Str> { rows.map(row => row.text[..]) }

fn read_afresh(texts: [Str], syntax: Syntax) -> Scan {
  from texts

  scan.scan(texts, syntax) catch _ { panic("the syntax has been checked") }
}

// Says whether each row starts in the same spans as it did, and nothing new is wrong.
fn keeps_nesting(short: Scan, whole: Scan, syntax: Syntax) -> Bool {
  for index, line in short.lines {
    was = whole.lines[index]
    if (line.depth, line.inside, line.starts_in_text)
        != (was.depth, was.inside, was.starts_in_text) {
      return false
    }

    if has_marker(line, syntax) and not has_marker(was, syntax) { return false }
  }

  short.unbalanced is none or whole.unbalanced is not none
}

fn has_marker(line: scan.Line, syntax: Syntax) -> Bool {
  not line.comments.is_empty() and not markers.split(line, syntax).1.is_empty()
}

fn is_too_wide(row: Row, width: Int) -> Bool {
  row.role is :enclosing | :between and width_of(row.text) > width
}

// Each row is shortened as if those before it were whole. That's sound for spans, which a shorter
// row leaves as they were, but it may have lost an end of a tag. So the tags that the shorter rows
// leave open are followed too, and this returns none if they make a row read differently.
//
// The lines are the whole rows as they were scanned.
fn Shortener.rows(self, whole: [Row], lines: [scan.Line]) -> List<Row>? {
  claim if result is some(short) { are_fitted(short, whole, @width) }

  var rows = List<Row>(), nesting = Nesting.new(), short_tags = OpenTags.new()
  for index, row in whole {
    outer = nesting.enter(lines[index])
    reading = scan.read_alone(row.text, nesting.context, @syntax, @delimiters)
    if is_too_wide(row, @width) and @shorten(row.text, nesting.context, reading) is some(text) {
      rows.push(Row { ..row, text, is_shortened: true })
    } else {
      rows.push(row)
    }

    tags = try @tags_after(rows[index], short_tags.split_off(outer), nesting.context, reading)
    short_tags.extend(tags, outer)
    nesting.leave(reading.after)
  }

  rows
}

// Returns the tags that a row leaves open if it starts in these, or none if it's then misread. The
// context and the reading are those of the whole row.
fn Shortener.tags_after(
  self,
  row: Row,
  take tags: List<Size>,
  context: Context,
  whole: Reading,
) -> List<Size>? {
  // It's only read again if it starts in other tags than it did, or may have lost an end of one.
  may_have_tag = @syntax.has_long_attributes and (not tags.is_empty() or whole.line.text.has('<'))
  if tags == context.tags and not (may_have_tag and row.is_shortened) { return whole.after.tags }

  short = scan.read_alone(row.text, Context { ..context, tags }, @syntax, @delimiters)
  if @has_same_effect(short, whole) { short.after.tags } else { none }
}

// Returns none if the line can't be made to fit.
fn Shortener.shorten(self, text: Str, context: Context, whole: Reading) -> Text? {
  claim if result is some(short) { columns_of(short) <= @width and keeps_start(short, text) }

  if @care is :everything {
    extras = Extras { tag_ends: true, final_colon: @syntax.has_plain_scalars }
    return @cut(text, context, whole, extras)
  }

  if @cut(text, context, whole, Extras {}) is some(short) { return short }

  // A line that ends in an attribute's string may only be read that way if it keeps its tag.
  ends_in_value = @syntax.has_long_attributes and whole.after.spans.last() is some(:verbatim)
  if ends_in_value { @cut(text, context, whole, Extras { tag_ends: true }) } else { none }
}

// Keeps as much of a line's start as it can, with these extras.
fn Shortener.cut(self, text: Str, context: Context, whole: Reading, extras: Extras) -> Text? {
  claim if result is some(short) { columns_of(short) <= @width and keeps_start(short, text) }

  columns = columns_in(text)
  margin = text.size - text.trim_start().size
  var edges = copy whole.edges, tail = Tail {}
  if not extras.tag_ends { edges.retain(edge => not edge.is_of_tag) }
  if extras.final_colon and final_colon(whole.line) is some(edge) { edges.push(edge) }

  for end in reverse margin + 1..text.size {
    while edges.last() is some(edge) and edge.start >= end {
      tail.add(edge.kind, @piece_of(text, edge, extras))
      _ = edges.pop()
    }

    splits_edge = edges.last() is some(edge) and edge.end > end
    if splits_edge or not text.is_boundary(end) { continue }
    if columns[end] + dots.size + tail.char_count > @width { continue }

    short = "{text[..end]}{dots}{tail.text()}"
    prove is_cut_at(end, short, text)
    if width_of(short) <= @width and @can_replace(short, context, whole) { return short }
  }

  none
}

// The delimiters that follow the dots, from right to left. Those that pair off aren't among them.
type Tail { pieces: List<(EdgeKind, Text)> = [], char_count: Int = 0 }

// Takes in a delimiter that comes before all the others.
fn Tail.add(edit self, kind: EdgeKind, take piece: Text) {
  if kind is :opener and @pieces.last() is some((:closer, partner)) {
    @char_count -= partner.char_count()
    _ = @pieces.pop()
  } else {
    @char_count += piece.char_count()
    @pieces.push((kind, piece))
  }
}

fn Tail.text(self) -> Text { @pieces.reversed().map(((_, piece)) => piece).join("") }

// A delimiter keeps a space before it, which a word such as "end" needs. In YAML an opener also
// keeps its ":" or ",", since it only counts where a value starts. So does a quote its "=", in a
// tag.
fn Shortener.piece_of(self, text: Str, edge: Edge, extras: Extras) -> Text {
  delimiter = text[edge.start..edge.end]
  if delimiter.is_empty() { return "" }

  before = text[..edge.start].trim_end()
  has_sign = edge.kind is :opener and match before.bytes.last() {
    some(':' | ',') => @syntax.has_plain_scalars
    some('=') => extras.tag_ends and @syntax.has_long_attributes and delimiter is "\"" | "'"
    else => false
  }

  sign = if has_sign { before.last_bytes(1) } else { "" }
  space = if before.size < edge.start { " " } else { "" }
  "{sign}{space}{delimiter}"
}

// Returns the ":" that a line's code ends with, as if it were an opener.
fn final_colon(line: scan.Line) -> Edge? {
  code = line.text[..line.comments.last()?.start else line.text.size].trim_end()
  if code.ends_with(":") {
    Edge { kind: :opener, start: code.size - 1, end: code.size }
  } else {
    none
  }
}

// Says whether this text can stand where the whole line was.
fn Shortener.can_replace(self, text: Str, context: Context, whole: Reading) -> Bool {
  short = scan.read_alone(text, context, @syntax, @delimiters)
  @has_same_effect(short, whole) and not has_marker(short.line, @syntax)
}

// Says whether two readings do the same to the lines after them, as far as the care goes.
fn Shortener.has_same_effect(self, short: Reading, whole: Reading) -> Bool {
  has_same_context = match @care {
    :spans => short.after.has_spans_of(whole.after)
    :everything => short.after == whole.after
  }

  has_same_context
    and short.line.lowest_depth == whole.line.lowest_depth
    and (whole.is_unbalanced or not short.is_unbalanced)
}

fn width_of(text: [u8]) -> Int {
  claim result == columns_of(text)

  var column = 0
  for byte in text { column = column_after(byte, column) }
  column
}

// Returns the width of the text before each of its bytes.
fn columns_in(text: [u8]) -> List<Int> {
  var columns = List<Int>(), column = 0
  for byte in text {
    columns.push(column)
    column = column_after(byte, column)
  }

  columns
}

fn column_after(byte: u8, column: Int) -> Int {
  match byte {
    '\t' => column + tab_width - column % tab_width
    0x80..=0xbf => column  // It's a later byte of a character.
    else => column + 1
  }
}

// The claims are written in terms of these definitions.

pub spec fn are_fitted(rows: [Row], whole: [Row], width: Int) -> Bool {
  rows.size == whole.size
    and every at, row in rows { row == whole[at] or is_shortened_from(row, whole[at], width) }
}

// Only the text of a surrounding line that's too wide is changed. Then it fits, and says so.
spec fn is_shortened_from(row: Row, whole: Row, width: Int) -> Bool {
  row.is_shortened
    and (row.role, row.first_line, row.last_line) == (whole.role, whole.first_line, whole.last_line)
    and row.role is :enclosing | :between
    and columns_of(row.text) <= width < columns_of(whole.text)
    and keeps_start(row.text, whole.text)
}

// Whether the text has the whole line's margin and more of its start, and then "...".
pub spec fn keeps_start(text: [u8], whole: [u8]) -> Bool {
  any end in whole.size - whole.trim_start().size + 1..whole.size { is_cut_at(end, text, whole) }
}

spec fn is_cut_at(end: Int, text: [u8], whole: [u8]) -> Bool {
  0 <= end <= whole.size and text.starts_with(whole[..end] + "...")
}

// Each character is one column, and a tab goes to the next multiple of 8.
spec fn columns_of(text: [u8]) -> Int {
  claim result >= 0

  last = text.last() else return 0
  before = columns_of(text[..text.size - 1])
  if last == '\t' { (before / 8 + 1) * 8 } else if last / 64 == 2 { before } else { before + 1 }
}

// Read afresh, each row starts in spans that the same rows opened, and has no marker that it didn't
// have. If the whole rows balance, so do these.
pub spec fn read_alike(rows: [Row], whole: [Row], syntax: Syntax) -> Bool {
  scan.scan(texts_of(rows), syntax) returns now
    and scan.scan(texts_of(whole), syntax) returns was
    and rows.size == whole.size
    and (now.unbalanced is none or was.unbalanced is not none)
    and every at in 0..rows.size {
      now.nesting[at].size == was.nesting[at].size
        and now.nesting[at].last()?.line == was.nesting[at].last()?.line
        and scan.is_text(now.nesting[at]) == scan.is_text(was.nesting[at])
        and (has_marker(was.lines[at], syntax) or not has_marker(now.lines[at], syntax))
    }
}
