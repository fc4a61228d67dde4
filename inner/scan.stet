// Reads a text, and reports what each line opens and closes.
//
// A *span* is a pair of brackets, a string or a block comment. Lines are counted from 0 here.
//
// How a line is read may only depend on lines that are kept with it: those that opened its spans
// or its tag, one that it's joined to, or in YAML one that it's indented under. That's what makes a
// line mean the same in an excerpt, where the others are gone. A line's clues depend on more, so
// they're left to the `finder`, and nothing here may look at them.

part reread

import ./apostrophes
import ./clues { Clues, Finder }
import ./code { after_spaces, is_name_byte, is_word_byte }
import ./delimiters { Delimiters, is_at }
import ./markers
import ./regex_literal
import ./scalars { Scalars }
import ./syntax { BlockComment, Quote, Syntax, SyntaxError }
import ./tags { Tag, Tags }

pub const tab_width = 8
const in_a_word = ascii_set_where(byte => is_word_byte(byte))

pub data Line {
  text: Str,
  start: Size,  // The offset after its margin, and any comments before its code.
  indent: Int,
  depth: Size,              // How many spans are open where the line starts.
  lowest_depth: Size,       // How many of those are still open where it ends.
  inside: Size?,            // The line that opened the innermost of them.
  starts_in_text: Bool,     // The innermost is a string or a comment.
  closes: List<Size> = [],  // The earlier lines whose spans or tags end on this one.
  tag: Size?,               // The line that opened the tag whose attributes it starts among.
  comments: List<Comment> = [],
  starts_with_closer: Bool = false,
  is_in_directive: Bool = false,
  // The last byte of code, not counting spaces, comments, directives or strings' contents.
  last_code: u8? = none,
  runs_on: Bool = false,    // Its line break is escaped, so no gap can follow it.
  clues: Clues = Clues {},  // How it may fit with the statements around it.
}

pub fn Line.has_code(self) -> Bool { @last_code is not none }

pub fn Line.starts_with(self, word: Str?) -> Bool {
  word is some(text) and is_at(@text, @start, text)
}

// Returns the line up to this offset, less the spaces and comments that come just before it.
pub fn Line.trimmed_to(self, at: Size) -> [u8] {
  var before = @text.bytes[..at].trim_end()
  for comment in reverse @comments {
    if comment.end < before.size { break }
    before = @text.bytes[..comment.start].trim_end()
  }

  before
}

// Says whether an escape joins this line to the one before.
pub fn is_joined(lines: [Line], index: Size) -> Bool {
  lines.get(index - 1) is some(previous) and previous.runs_on
}

// The offsets of a comment that's all on one line, and isn't inside another. If it's a marker in
// braces, `start` and `end` take those in.
pub data Comment { start: Size, body_start: Size, body_end: Size, end: Size }

pub data Scan {
  lines: List<Line>,
  unbalanced: Size?,  // The first line with a delimiter that has no partner.
  end_depth: Size,    // How many spans are still open at the end.

  // The spans that are open where each line starts, and then those at the end of the text.
  nesting: ProofOnly<List<List<Span>>>,
}

// Says whether a line ends with just the spans open that it started with.
pub fn Scan.is_neutral(self, index: Size) -> Bool {
  line = @lines[index]
  line.lowest_depth == line.depth == (@lines.get(index + 1)?.depth else @end_depth)
}

// Each number is a position in a list: of closers, of block comments or of quotes. A
// *verbatim* string has no escapes, and only ends at the closer that its opener chose. It's a raw
// string of C++, or the value of a tag's attribute.
pub type Kind = bracket(Size) | comment(Size) | string(Size) | verbatim

pub data Span { kind: Kind, line: Size, offset: Size }

type Scanner {
  spans: List<Span> = [],  // Those that are open, with the innermost last.
  awaited: List<Size>,     // For each closer, how many of the open spans it would close.
  index: Size = 0,         // The line that's being read.
  unbalanced: Size? = none,
  has_joined_directive: Bool = false,  // The last line was in a directive that runs on.
  has_joined_comment: Bool = false,    // The last line ended in a line comment that runs on.
  verbatim_closer: Text = "",          // What ends the latest verbatim string. They can't nest.
  scalars: Scalars = Scalars.new(),
  tags: Tags = Tags.new(),
  finder: Finder = Finder.new(),

  // The quotes that were found to have no end on this line. Looking again for each would take
  // quadratic time.
  endless_quotes: List<Size> = [],
  has_endless_regex: Bool = false,
  edges: List<Edge>? = none,  // They're only listed for a line that's read alone.
}

pub fn scan(texts: [Str], syntax: Syntax) -> Scan fails SyntaxError {
  from texts
  claim if succeeds {
    result.lines.size == texts.size and every at, line in result.lines { line.text == texts[at] }
  }

  // What each line reports is what happened to the open spans, and a balanced text leaves none.
  claim if succeeds {
    tells_of(result.lines, result.nesting)
      and result.end_depth == result.nesting[result.lines.size].size
  }

  claim if succeeds and result.unbalanced is none { result.nesting[result.lines.size].is_empty() }

  delimiters = Delimiters.new(syntax)
  var scanner = Scanner { awaited: List.filled(delimiters.closers.size, 0) }, lines = List<Line>()
  lines.reserve(texts.size)
  spec var nesting: List<List<Span>> = [[]]
  for index, line in texts {
    invariant lines.size == index and tells_of(lines, nesting) and nesting[index] == scanner.spans

    scanner.index = index

    // In an excerpt, a CR that ends a line becomes part of its line break, so it's read as one.
    content = if line.ends_with("\r") { line.trim_end_chars("\r") } else { line }
    found = scanner.read_line(content, syntax, delimiters)
    if found.has_code() {
      scanner.finder.note_code(content.bytes[found.start..scanner.end_of_code(found)])
    }

    lines.push(found)
    lines[index].text = line
    spec nesting = nesting + [scanner.spans]
  }

  if scanner.spans.first() is some(span) { scanner.note_unbalanced(span.line) }
  Scan {
    lines,
    unbalanced: scanner.unbalanced,
    end_depth: scanner.spans.size,
    nesting: proof_only(nesting),
  }
}

// An ellipsis that opened or closed anything would change what the lines after it mean.
pub fn check_ellipsis(syntax: Syntax) fails SyntaxError {
  claim if succeeds { has_neutral_ellipsis(syntax) }

  scanned = scan(syntax.ellipsis.lines(), syntax)
  is_one_line = scanned.lines.size == 1 and not syntax.ellipsis.has('\n')
  if not is_one_line or scanned.unbalanced is not none or scanned.lines.any(line => line.runs_on) {
    fail SyntaxError.bad_ellipsis(syntax.ellipsis)
  }
}

fn Scanner.read_line(edit self, text: Str, syntax: Syntax, delimiters: Delimiters) -> Line {
  from text
  proved require every span in @spans { span.line < @index }
  claim @index == old @index
    and result.starts_in(old @spans)
    and result.leads(@index, old @spans, @spans)

  var line = Line {
    text,
    start: after_spaces(text, 0),
    indent: indent_of(text, syntax),
    depth: @spans.size,
    lowest_depth: @spans.size,
    inside: @spans.last()?.line,
    starts_in_text: @innermost() is some(:comment(_) | :string(_) | :verbatim),
    tag: @tags.at(@spans.size)?.line,
  }

  @endless_quotes.clear()
  @has_endless_regex = false
  @scalars.start_line(line.indent, starts_in_span: line.depth > 0)
  @finder.start_line(@index, line.depth, syntax)
  line.is_in_directive =
    @has_joined_directive or (not line.starts_in_text and line.starts_with(syntax.directive))
  var at = @read_joined_comment(edit line, syntax)
  while at < text.size {
    invariant @index == old @index and line.starts_in(old @spans)
    invariant line.leads(@index, old @spans, @spans)

    at = match @innermost() {
      some(:comment(number)) => @read_comment(edit line, at, number, syntax.block_comments[number])
      some(:string(number)) => @read_string(edit line, at, syntax.quotes[number], delimiters)
      some(:verbatim) => @read_verbatim(edit line, at)
      some(:bracket(_)) | none => @read_code(edit line, at, syntax, delimiters)
    }
  }

  if @innermost() is some(:string(number))
      and syntax.quotes[number].reach is not :many_lines
      and not line.runs_on {
    @note_unbalanced(@close_innermost(edit line).line)
  }

  // A marker's braces aren't code, unless this syntax has them open or close something else.
  if syntax.has_braced_markers
      and line.lowest_depth == line.depth == @spans.size
      and markers.with_braces(line, syntax.markers) is some(comments) {
    line.comments = comments
    line.last_code = none
  }

  if line.is_in_directive { line.last_code = none }
  @has_joined_directive = line.is_in_directive and line.runs_on
  @tags.end_line(@index)

  // A line that ends in an attribute's string is still in that tag.
  depth = if @innermost() is some(:verbatim) { @spans.size - 1 } else { @spans.size }
  line.clues = @finder.end_line(line, depth, syntax)
  line
}

// The line is the one that's just been read. A long string's first byte stands for all of it.
fn Scanner.end_of_code(self, line: Line) -> Size {
  end = match @spans.last() {
    some(span) if span.line == @index and span.kind is :comment(_) => span.offset
    some(span) if span.line == @index and span.kind is not :bracket(_) => span.offset + 1
    else => line.text.size
  }

  line.trimmed_to(end).size
}

fn indent_of(text: Str, syntax: Syntax) -> Int {
  var column = 0
  for byte in text.bytes {
    match byte {
      ' ' => column += 1
      '\t' => column += tab_width - column % tab_width
      else => break
    }
  }

  has_bullet = syntax.bullet is some(bullet) and text.words().first() == bullet
  if has_bullet { column + 1 } else { column }
}

// Reads a delimiter, a scalar, a word or a single byte, and returns the offset after it. So do
// read_comment, read_string and read_verbatim.
fn Scanner.read_code(
  edit self,
  edit line: Line,
  at: Size,
  syntax: Syntax,
  delimiters: Delimiters,
) -> Size {
  if line.text[at].is_space() { return after_spaces(line.text, at) }
  if syntax.has_plain_scalars
      and @scalars.skip(line.text, at, not @spans.is_empty(), delimiters) is some(end) {
    line.last_code = line.text[end - 1]
    return end
  }

  if syntax.has_long_attributes
      and (line.text[at] == '<' or @tags.at(@spans.size) is not none)
      and @read_in_tag(edit line, at, syntax, delimiters) is some(end) {
    line.last_code = line.text[end - 1]
    return end
  }

  if line.text[at] == '/' and syntax.has_web_addresses and follows_scheme(line.text, at) {
    line.last_code = '/'
    return at + 2
  }

  @finder.note_byte(line, at, @spans.size, syntax, delimiters)
  delimiter = delimiters.find(line.text, at) else {
    if is_word_byte(line.text[at]) { return @read_word(edit line, at, syntax) }
    line.last_code = line.text[at]
    return at + 1
  }

  after = at + delimiter.text.size
  match delimiter.meaning {
    :line_comment => {
      end = line.text.size
      @end_in_comment(edit line, syntax)
      if not line.runs_on {
        line.comments.push(Comment { start: at, body_start: after, body_end: end, end })
      }

      return end
    }
    :block_comment(number) => {
      @open(:comment(number), at, after)
      return after
    }
    :quote(number) => if @starts_string(line.text, at, number, syntax.quotes[number]) {
      @open(:string(number), at, after)
    }
    :raw_prefix => {
      raw_delimiter = line.text[after..].cut('(').0
      @verbatim_closer = "){raw_delimiter}\""
      end = after + raw_delimiter.size + 1
      @open(:verbatim, at, end)
      line.last_code = '('
      return end
    }
    :escape => {
      line.last_code = line.text[at]
      line.runs_on = after == line.text.size
      return min(after + 1, line.text.size)
    }
    :slash => if not @has_endless_regex
        and regex_literal.may_start(line.text, at, line.trimmed_to(at)) {
      if regex_literal.end(line.text, after) is some(end) {
        @note_edge(:opener, at, after)
        @note_edge(:closer, end - 1, end)
        line.last_code = '/'
        return end
      }

      @has_endless_regex = true
    }
    :opens_bracket(closer) => @open(:bracket(closer), at, after)
    :closes_bracket(closer) => {
      if not line.has_code() { line.starts_with_closer = @awaited[closer] > 0 }
      @close_bracket(edit line, closer, at, after)
      @finder.note_closer(line.text[at], @spans.size)
    }
  }

  line.last_code = line.text[after - 1]
  after
}

// Notes whether a tag starts or ends at this offset. If an attribute's string starts there instead,
// opens it, and returns the offset after its quote.
fn Scanner.read_in_tag(
  edit self,
  edit line: Line,
  at: Size,
  syntax: Syntax,
  delimiters: Delimiters,
) -> Size? {
  if at < @tags.resumes_at { return none }
  if tags.may_have(line.text[at]) {
    if line.text[at] == '{' and line.last_code == '=' { @tags.note_value() }
    return none
  }

  if @tags.at(@spans.size) is not none {
    match delimiters.find(line.text, at)?.meaning {
      some(:line_comment | :block_comment(_)) => return none
      // The dots are those of a line that's been shortened.
      some(:quote(number))
        if syntax.quotes[number].reach is :one_line and line.last_code is none | some('=' | '.') =>
          return @start_value(line.text, at, number, syntax.quotes[number])
      else => @end_tag(edit line, at)
    }
  }

  if line.text[at] == '<' { @tags.start(line.text, at, @index, @spans.size) }
  none
}

// An attribute's string is verbatim. But unless it comes straight after "name=", it may be in code
// that only looks like a tag, so it's left to be an ordinary string if it can be.
fn Scanner.start_value(edit self, text: Str, at: Size, number: Size, quote: Quote) -> Size? {
  @tags.note_value()
  follows_name = text.get(at - 1) == '=' and text.get(at - 2) is some(byte) and is_name_byte(byte)
  if not follows_name and @starts_string(text, at, number, quote) { return none }
  @verbatim_closer = quote.close
  @open(:verbatim, at, at + quote.open.size)
  at + quote.open.size
}

fn Scanner.end_tag(edit self, edit line: Line, at: Size) {
  tag = @tags.close(@spans.size) else panic("only a tag that's open is ended")
  if tag.line < @index { line.closes.push(tag.line) } else { @note_tag_start(tag) }
  closer = if is_at(line.text, at, "/>") { "/>" } else if line.text[at] == '>' { ">" } else { "" }
  @note_edge(:closer, at, at + closer.size, is_of_tag: true)
}

fn Scanner.note_tag_start(edit self, tag: Tag) {
  @note_edge(:opener, tag.start, tag.end, is_of_tag: true)
}

// No delimiter starts in the middle of a word, so it's read at once.
fn Scanner.read_word(edit self, edit line: Line, at: Size, syntax: Syntax) -> Size {
  end = line.text.bytes.skip(at, in_a_word)
  @finder.note_word(line, at, end, @spans.size, syntax)
  line.last_code = line.text[end - 1]
  end
}

// Says whether the "//" of "http://" or "https://" starts at this offset.
fn follows_scheme(text: [u8], at: Size) -> Bool {
  text[at..].starts_with("//") and (text[..at].ends_with("http:") or text[..at].ends_with("https:"))
}

// Skips the rest of the last line's comment, if there is any, and returns the offset after it. If
// that starts like a comment of its own, it's left to be read as one, since it may be a marker.
fn Scanner.read_joined_comment(edit self, edit line: Line, syntax: Syntax) -> Size {
  if not replace(edit @has_joined_comment, false) { return 0 }
  if syntax.line_comments.any(open => line.starts_with(open)) { return 0 }
  @end_in_comment(edit line, syntax)
  line.text.size
}

fn Scanner.end_in_comment(edit self, edit line: Line, syntax: Syntax) {
  line.runs_on =
    syntax.joins_comments and syntax.escape is some(escape) and line.text.ends_with(escape)
  @has_joined_comment = line.runs_on
  if line.runs_on and syntax.escape is some(escape) {
    @note_edge(:opener, line.text.size - escape.size, line.text.size)
  }
}

fn Scanner.read_comment(
  edit self,
  edit line: Line,
  at: Size,
  number: Size,
  comment: BlockComment,
) -> Size {
  if is_at(line.text, at, comment.close) {
    span = @close_innermost(edit line)
    end = at + comment.close.size
    @note_edge(:closer, at, end)
    if span.line == @index and @innermost() is not some(:comment(_)) {
      body_start = span.offset + comment.open.size
      line.comments.push(Comment { start: span.offset, body_start, body_end: at, end })
      if span.offset == line.start { line.start = after_spaces(line.text, end) }
    }

    end
  } else if comment.nests and is_at(line.text, at, comment.open) {
    @open(:comment(number), at, at + comment.open.size)
    at + comment.open.size
  } else {
    at + 1
  }
}

fn Scanner.read_string(
  edit self,
  edit line: Line,
  at: Size,
  quote: Quote,
  delimiters: Delimiters,
) -> Size {
  if is_at(line.text, at, quote.close) {
    _ = @close_innermost(edit line)
    @note_edge(:closer, at, at + quote.close.size)
    return at + quote.close.size
  }

  if quote.interpolation is some(pair) and is_at(line.text, at, pair.open) {
    closer = delimiters.closers.find(pair.close) else panic("the syntax has been checked")
    @open(:bracket(closer), at, at + pair.open.size)
    return at + pair.open.size
  }

  escaped = escaped_offset(line.text, at, quote) else return at + 1
  if escaped < line.text.size { return escaped + 1 }
  line.runs_on = quote.reach is not :many_lines
  if line.runs_on { @note_edge(:opener, at, escaped) }
  escaped
}

// Returns the offset after the string, or else that of the line's end.
fn Scanner.read_verbatim(edit self, edit line: Line, at: Size) -> Size {
  distance = line.text.bytes[at..].find_bytes(@verbatim_closer) else return line.text.size
  _ = @close_innermost(edit line)
  end = at + distance + @verbatim_closer.size
  @note_edge(:closer, at + distance, end)
  end
}

// If an escape starts at this offset, returns the offset of what it escapes.
fn escaped_offset(text: Str, at: Size, quote: Quote) -> Size? {
  escape = try quote.escape
  if text.bytes[at..].starts_with(escape) { at + escape.size } else { none }
}

// A quote that doesn't end within its reach is ordinary code, like the apostrophe in "don't".
fn Scanner.starts_string(edit self, text: Str, at: Size, number: Size, quote: Quote) -> Bool {
  if quote.may_be_apostrophe and apostrophes.is_at(text, at) { return false }
  start = at + quote.open.size
  if quote.reach is :many_lines { return true }

  // This has to try each delimiter that read_string does, and in the same order.
  if quote.reach is :one_character {
    if is_at(text, start, quote.close) { return false }
    if quote.interpolation is some(pair) and is_at(text, start, pair.open) { return true }
    if escaped_offset(text, start, quote) is none {
      (_, size) = text.bytes.decode_char(start) else return false
      return is_at(text, start + size, quote.close)
    }
  }

  if @endless_quotes.has(number) { return false }
  if ends_or_runs_on(text, start, quote) { return true }
  @endless_quotes.push(number)
  false
}

fn ends_or_runs_on(text: Str, start: Size, quote: Quote) -> Bool {
  var at = start
  while at < text.size {
    if is_at(text, at, quote.close) { return true }
    if quote.interpolation is some(pair) and is_at(text, at, pair.open) { return true }
    if escaped_offset(text, at, quote) is some(escaped) {
      if escaped == text.size { return true }
      at = escaped
    }

    at += 1
  }

  false
}

fn Scanner.innermost(self) -> Kind? { @spans.last()?.kind }

fn Scanner.open(edit self, kind: Kind, offset: Size, end: Size) {
  if kind is :bracket(closer) { @awaited[closer] += 1 }
  @spans.push(Span { kind, line: @index, offset })
  @note_edge(:opener, offset, end)
}

fn Scanner.note_edge(edit self, kind: EdgeKind, start: Size, end: Size, is_of_tag: Bool = false) {
  if edit @edges is some(edges) { edges.push(Edge { kind, start, end, is_of_tag }) }
}

// Code that's being reviewed may be broken. So a closer that nothing awaits is passed over, and any
// other also ends the spans that were left open inside its own.
fn Scanner.close_bracket(edit self, edit line: Line, closer: Size, at: Size, end: Size) {
  if @awaited[closer] == 0 {
    @note_unbalanced(@index)
    return
  }

  loop {
    span = @close_innermost(edit line)
    if span.kind == :bracket(closer) { break }
    @note_unbalanced(span.line)
    @note_edge(:closer, at, at)
  }

  @note_edge(:closer, at, end)
}

fn Scanner.close_innermost(edit self, edit line: Line) -> Span {
  span = @spans.pop() else panic("only a span that's open is closed")
  if span.kind is :bracket(closer) { @awaited[closer] -= 1 }
  @finder.end_span(@spans.size + 1)
  @tags.end_span(@spans.size + 1)
  if span.line < @index {
    line.closes.push(span.line)
    line.lowest_depth = @spans.size
  }

  span
}

fn Scanner.note_unbalanced(edit self, line: Size) { @unbalanced = min(@unbalanced else line, line) }

// The claims are written in terms of these definitions.

pub spec fn has_neutral_ellipsis(syntax: Syntax) -> Bool {
  scan(syntax.ellipsis.lines(), syntax) returns scanned
    and scanned.unbalanced is none
    and scanned.lines.size == 1
    and scanned.nesting[1].is_empty()
}

pub spec fn tells_of(lines: [Line], nesting: [List<Span>]) -> Bool {
  nesting.size == lines.size + 1 and nesting[0].is_empty() and every at, line in lines {
    line.starts_in(nesting[at]) and line.leads(at, nesting[at], nesting[at + 1])
  }
}

pub spec fn Line.starts_in(self, open: [Span]) -> Bool {
  @depth == open.size and @inside == open.last()?.line and @starts_in_text == is_text(open)
}

pub spec fn is_text(open: [Span]) -> Bool {
  open.last()?.kind is some(:comment(_) | :string(_) | :verbatim)
}

// The line at `at` leaves the outer spans alone, lists each other one as closed, and opens any new.
pub spec fn Line.leads(self, at: Int, before: [Span], after: [Span]) -> Bool {
  @lowest_depth <= min(before.size, after.size)
    and (every span in before { span.line < at })
    and (every depth in 0..@lowest_depth { after[depth] == before[depth] })
    and (every depth in @lowest_depth..before.size { @closes.has(before[depth].line) })
    and every depth in @lowest_depth..after.size { after[depth].line == at }
}
