// Works out which lines enclose each line, by brackets and by indentation.

import ./clues { is_in_statement, may_be_initializer }
import ./code { is_name_byte }
import ./headers {
  are_asides, are_level, belongs_to, have_reasons, is_statement, is_step, is_under, lasts_until,
  leads_to_headers, stands_for,
}
import ./members
import ./needs { Needs }
import ./qualifiers
import ./scan { Line }
import ./syntax { Syntax }

// How a line carries on the statement that it's level with.
type Link =
  | tail          // A chained call, more of a pattern, or qualifiers. It counts as indented.
  | continuation  // A word such as "where", which carries on the header itself.
  | initializer
  | clause
  | ending
  | closing  // The "while" of a "do", or the ">" of a "<".
  | block

// A statement has one or more clauses, and a clause has one or more heads, each with its tails.
// These are the first lines of those that a line is in.
type Starts {
  statement: Size,  // The "if" for an "else".
  clause: Size,     // The "fn" for a "where".
  head: Size,       // The "fetch" for a ".then".
}

// Returns the starts of the next line, which has this link.
fn Starts.after(self, link: Link, line: Size) -> Starts {
  match link {
    :tail => self
    :continuation | :initializer => Starts { ..self, head: line }
    :clause | :ending | :closing | :block => Starts { ..self, clause: line, head: line }
  }
}

// A linked line always needs the head. Returns the line that needs it in turn, if one does.
fn Starts.needing(self, link: Link) -> Size? {
  match link {
    :ending => @statement
    :initializer | :closing | :block => @clause
    :tail | :continuation | :clause => none
  }
}

// A statement that's a header for the lines after it, as long as they're in the same brackets and
// are indented further.
type Header {
  line: Size,
  starts: Starts,
  depth: Size,
  indent: Int,
  is_call: Bool,    // It's in a chain that started at a lesser indentation.
  is_item: Bool,    // It's in a list, so a comma ends it.
  is_markup: Bool,  // It's a tag, an attribute or a tag's child, so no block is its body.
  has_continuation_word: Bool,
  has_ended: Bool = false,  // A block that opened on one of its later lines has closed.
}

fn Header.is_tail(self) -> Bool { @starts.head != @line }

fn Header.is_later_in_clause(self) -> Bool { @starts.clause != @line }

// If "extends" is indented under a header, it carries that one on, and so does the "implements"
// below it.
fn Header.continues_outer(self) -> Bool { @has_continuation_word and not @is_later_in_clause() }

// Returns the header that takes this one's place. `next` is what it would be with no link.
fn Header.followed_by(self, next: Header, link: Link) -> Header {
  starts = @starts.after(link, next.line)
  if link is :tail {
    Header { ..self, line: next.line, starts }
  } else {
    Header { ..next, starts, is_call: @is_call, is_item: @is_item }
  }
}

type Outline {
  lines: [Line],
  syntax: read Syntax,
  needs: Needs,
  headers: List<Header> = [],  // Each is in more brackets than the last, or is indented further.
  asides: List<Size> = [],     // The blank lines, comments and labels since the last statement.
  last_code: u8? = none,       // How that line ended.
  is_after_markup: Bool = false,
}

pub fn needs_of(lines: [Line], syntax: Syntax) -> Needs {
  claim every at, line in lines { ties(result, at, line) }
  claim every at in 0..lines.size { leads_to_headers(result, lines, at) }
  claim every at in 1..lines.size { not lines[at - 1].runs_on or result.has(at - 1, at) }
  claim have_reasons(result, lines, syntax)

  var outline = Outline { lines, syntax, needs: Needs.new(lines.size) }
  for index, line in lines {
    invariant every at in 0..index { ties(outline.needs, at, lines[at]) }
    invariant every at in 0..index { leads_to_headers(outline.needs, lines, at) }
    invariant every at in 1..index { not lines[at - 1].runs_on or outline.needs.has(at - 1, at) }
    invariant identical(outline.lines, lines) and identical(outline.syntax, syntax)
    invariant outline.has_reached(index)

    is_joined = scan.is_joined(lines, index)
    if is_joined { outline.needs.add_both(index, index - 1) }
    if opening_of_block(line, lines, syntax) is some(opening) {
      outline.end_block(index, line, opening)
    }

    outline.add_line(index, line, is_joined)
  }

  outline.needs
}

fn Outline.add_line(edit self, index: Size, line: Line, is_joined: Bool) {
  proved require index < @lines.size and identical(line, @lines[index])
  proved require is_joined == (index > 0 and @lines[index - 1].runs_on)
  proved require @has_reached(index)
  claim @has_reached(index + 1) and @needs.has_all(old @needs)
  claim ties(@needs, index, line) and leads_to_headers(@needs, @lines, index)

  if line.inside is some(opening) { @needs.add(index, opening) }
  for done, opening in line.closes {
    invariant @needs.has_all(old @needs) and have_reasons(@needs, @lines, @syntax)
    invariant if line.inside is some(first) { @needs.has(index, first) }
    invariant every first in line.closes[..done] { @needs.has(first, index) }

    @needs.add_both(index, opening)
  }

  if line.clues.closing is some(closing) { @needs.add_both(index, closing.opening()) }
  if line.tag is some(opening) { @needs.add(index, opening) }

  prove have_reasons(@needs, @lines, @syntax) and are_asides(@lines, index, index)
  if not (is_joined or line.starts_in_text or line.starts_with_closer) {
    if is_in_statement(line) { @add_statement(index, line) } else { @add_aside(index, line) }
  }

  if is_in_statement(line) {
    @asides.clear()
    @last_code = line.last_code
    @is_after_markup = line.clues.ends_in_markup
  }

  @headers.truncate(@headers.partition_point(header => header.depth <= line.lowest_depth))
  prove are_headers_at(@headers, @lines, index + 1, @syntax)
}

fn Outline.add_statement(edit self, index: Size, line: Line) {
  proved require is_statement(@lines, index) and identical(line, @lines[index])
  proved require @has_reached(index)
  claim have_reasons(@needs, @lines, @syntax) and @needs.has_all(old @needs)
  claim leads_to_headers(@needs, @lines, index)
  spec above = (old self).count_above(line)
  claim @headers.size == above + 1 and @headers[..above] == (old @headers)[..above]
  claim @headers[above].line == index and describes(@headers[above], @lines, @syntax)

  level = @sibling_of(line)
  var header = @header_of(line)
  var statement = Header {
    line: index,
    starts: Starts { statement: index, clause: index, head: index },
    depth: line.depth,
    indent: line.indent,
    is_call: @is_call(line),
    is_item: @last_code is some('(' | '[' | '<' | ','),
    is_markup: @is_markup(line, level),
    has_continuation_word: starts_with_keyword(line, @syntax.continuations, @syntax),
  }

  if level is some(sibling) and @link(sibling, statement, line) is some(link) {
    header = sibling.starts.head
    statement = sibling.followed_by(statement, link)
    if sibling.starts.needing(link) is some(first) { @needs.add(first, index) }
  }

  if header is some(needed) {
    prove belongs_to(@lines, index, needed, @syntax) and are_asides(@lines, index, index)
    prove is_statement(@lines, needed) and @lines[needed].depth == line.depth and needed < index
    prove every outer in 0..index {
      if is_under(@lines, index, outer) { outer <= needed }
    }

    @needs.add(index, needed)
    for aside in @asides { @needs.add(aside, needed) }
    prove is_step(@needs, @lines, index, needed)
  }

  @headers.truncate(@count_above(line))
  @headers.push(statement)
}

// Text among a tag's children can look like any code. So a line is markup if it's a tag, is level
// with markup before it, or is the first that's indented after a tag.
fn Outline.is_markup(self, line: Line, sibling: Header?) -> Bool {
  starts_markup =
    line.clues.ends_in_markup and line.starts_with("<") and line.last_code is not some(';' | ',')
  starts_markup or (sibling?.is_markup else @is_after_markup)
}

// `next` is the line's header, as it would be with no link.
fn Outline.link(self, sibling: Header, next: Header, line: Line) -> Link? {
  if @is_tail_of(sibling, next, line) { return :tail }
  if starts_with_any(line, @syntax.endings) { return :ending }
  if starts_with_keyword(line, @syntax.clauses, @syntax) { return :clause }
  if next.has_continuation_word and @may_go_on(sibling) { return :continuation }
  if is_initializer_of(sibling, line) { return :initializer }
  if is_closing_of(sibling, line) { return :closing }
  if line.starts_with(@syntax.block_opener) and @awaits_block(sibling) { return :block }
  none
}

fn Outline.is_tail_of(self, sibling: Header, next: Header, line: Line) -> Bool {
  if @syntax.has_qualifiers and line.starts_with("const") {
    return @last_code == ')' and qualifiers.precede_body(@lines, next.line, @syntax)
  }

  if @syntax.has_match_arms and line.starts_with("|") {
    // If the pattern started at a lesser indentation, the line is under that already.
    return line.clues.pattern_after is some(end)
      and (@header_of(line) else end) <= end < sibling.starts.head
  }

  @syntax.has_chained_calls and next.is_call and not (sibling.is_call or sibling.is_markup)
}

// Two dots start a spread or a range. A digit is a tuple's field if a value comes before it.
fn Outline.is_call(self, line: Line) -> Bool {
  if not (line.starts_with(".") or line.starts_with("?.")) { return false }
  match line.text.get(line.start + if line.starts_with(".") { 1 } else { 2 }) {
    some('.') => false
    some('0'..='9') => @last_code is some(byte) and (is_name_byte(byte) or byte is ')' | ']' | '?')
    else => true
  }
}

fn Outline.may_go_on(self, sibling: Header) -> Bool {
  not (sibling.is_markup or sibling.continues_outer() or @last_code is some(';' | ',' | '}'))
}

// A line that starts with a comma is an item of a list, unless its header has had a colon.
fn is_initializer_of(sibling: Header, line: Line) -> Bool {
  may_be_initializer(line)
    and line.clues.colon is some(colon)
    and sibling.starts.clause <= colon
    and not (sibling.is_item or sibling.continues_outer())
}

// A loop's body may have clauses that are level with its "do".
fn is_closing_of(sibling: Header, line: Line) -> Bool {
  match line.clues.closing {
    some(:of_loop(opening)) => sibling.starts.statement <= opening
    some(:of_header(opening)) => sibling.starts.head <= opening
    none => false
  }
}

// After a finished statement or an item of a list, a block stands alone. But a header's later lines
// may end in the same way, as Rust's bounds and C++'s initializers do.
fn Outline.awaits_block(self, sibling: Header) -> Bool {
  if sibling.is_markup or @syntax.ends_at_line_breaks { return false }
  has_indented_lines = @headers.last()?.line != sibling.starts.head
  match @last_code {
    some(';') => false
    some(',') => sibling.is_later_in_clause() or (has_indented_lines and not sibling.is_item)
    some('}') => (sibling.is_later_in_clause() or has_indented_lines) and not sibling.has_ended
    some(byte) => not @syntax.operators.bytes.has(byte)
    none => true
  }
}

// If a line starts by closing a block that was opened after other code, returns the opening line.
fn opening_of_block(line: Line, lines: [Line], syntax: Syntax) -> read Line? {
  from lines

  if not line.starts_with_closer { return none }
  block = try syntax.brackets.first_where(bracket => bracket.open == syntax.block_opener)
  opening = lines[try line.inside]
  is_after_code =
    opening.has_code() and not (opening.starts_in_text or opening.starts_with(block.open))
  if is_after_code and line.starts_with(block.close) { opening } else { none }
}

// A block that opens at the end of a wrapped header is closed level with the header's first line.
// That tells it from a block in the header's body, which is indented in the same way.
fn Outline.end_block(edit self, index: Size, line: Line, opening: Line) {
  proved require are_headers_at(@headers, @lines, index, @syntax)
  claim are_headers_at(@headers, @lines, index, @syntax) and @needs.has_all(old @needs)

  outside = Line { ..line, depth: line.depth - 1 }
  header = @sibling_of(outside) else return
  is_in_tail = header.is_tail() and line.inside == header.line
  if opening.indent > line.indent or header.is_later_in_clause() or is_in_tail {
    @needs.add(header.starts.clause, index)
    if not is_braced_initializer(opening) { @headers[@count_above(outside)].has_ended = true }
  }
}

// The brace of ", b{" opens a value, and the body is still to come. That of ", b(2) {" opens it.
fn is_braced_initializer(line: Line) -> Bool {
  may_be_initializer(line)
    and line.text.bytes[line.start..].first_where(byte => byte is '(' | '{') == '{'
}

fn starts_with_any(line: Line, words: [Text]) -> Bool { words.any(word => line.starts_with(word)) }

// Says whether a line starts with one of these words, and that isn't just a member's name.
fn starts_with_keyword(line: Line, words: [Text], syntax: Syntax) -> Bool {
  word = words.first_where(each => line.starts_with(each)) else return false
  not (syntax.has_keyword_members
    and members.is_name(line.text.bytes[line.start + word.size..], line.clues.may_be_member))
}

// A blank line, a comment or a label doesn't end a block, however it's indented. It's in the same
// block as the statement after it, and a comment is also in any that its own indentation puts it
// in.
fn Outline.add_aside(edit self, index: Size, line: Line) {
  is_comment = not (line.text.is_blank() or line.clues.is_label)
  if is_comment and @header_of(line) is some(header) { @needs.add(index, header) }
  @asides.push(index)
}

// Returns the nearest header that's in the same brackets as the line, and is indented less.
fn Outline.header_of(self, line: Line) -> Size? {
  header = try @headers.get(@count_above(line) - 1)
  if header.depth == line.depth { header.line } else { none }
}

// Returns the last statement, if it's in the same brackets as the line and is indented the same.
fn Outline.sibling_of(self, line: Line) -> Header? {
  header = try @headers.get(@count_above(line))
  if header.depth == line.depth and header.indent == line.indent { header } else { none }
}

// Counts the headers that are in fewer brackets than the line, or are in as many and indented less.
fn Outline.count_above(self, line: Line) -> Size {
  claim result <= @headers.size
  claim if are_sorted(@headers) {
    every i, header in @headers { (i < result) == is_above(header, line.depth, line.indent) }
  }

  @headers.partition_point(header => (header.depth, header.indent) < (line.depth, line.indent))
}

// The claims are written in terms of these definitions.

// The line at `at` needs the opening of the span that it's in, and each that it closes needs it.
pub spec fn ties(needs: Needs, at: Int, line: Line) -> Bool {
  (if line.inside is some(opening) { needs.has(at, opening) } else { true })
    and every opening in line.closes { needs.has(opening, at) }
}

// What holds once the lines before this one have been added.
spec fn Outline.has_reached(self, index: Int) -> Bool {
  are_headers_at(@headers, @lines, index, @syntax)
    and have_reasons(@needs, @lines, @syntax)
    and every aside in @asides { are_asides(@lines, aside, index) }
}

// The headers are just the statements that are still going on where this line starts.
spec fn are_headers_at(headers: [Header], lines: [Line], index: Int, syntax: Syntax) -> Bool {
  are_sorted(headers)
    and (every header in headers {
      describes(header, lines, syntax) and lasts_until(lines, header.line, index)
    })
    and every at in 0..index {
      not lasts_until(lines, at, index) or any header in headers { header.line == at }
    }
}

spec fn describes(header: Header, lines: [Line], syntax: Syntax) -> Bool {
  stands_for(lines, header.line, header.starts.head, syntax)
    and are_level(lines, header.starts.statement, header.line)
    and are_level(lines, header.starts.clause, header.line)
    and header.depth == lines[header.line].depth
    and header.indent == lines[header.line].indent
}

spec fn are_sorted(headers: [Header]) -> Bool {
  every j, inner in headers {
    every i in 0..j {
      headers[i].line < inner.starts.head <= inner.line
        and is_above(headers[i], inner.depth, inner.indent)
    }
  }
}

spec fn is_above(header: Header, depth: Int, indent: Int) -> Bool {
  header.depth < depth or (header.depth == depth and header.indent < indent)
}
