// A slow, plain reader of delimiters and markers, for other tests to judge excerpts by. It follows
// README.md and the comments on a Syntax's fields, and calls none of the package's code. Keep it
// that way, or one slip would fool both.

import excerpts { BlockComment, Quote, Syntax }

pub type Kind = bracket(Text) | comment(BlockComment) | string(Quote)

// A bracket, a comment or a string that's open. A bracket is known by its closer.
pub data Open { kind: Kind, line: Int }

// `open` is what's open where the line starts, and `unmarked` is none if the line is dropped.
pub data Line { open: List<Open>, unmarked: Text?, marker_count: Size }

// flaws has each line with a delimiter that has no partner.
pub data Reading { lines: List<Line>, flaws: List<Int> }

type Token = opener(Kind) | closer | line_comment | escape | slash

data Comment { start: Int, opener: Text, body: Text, end: Int }

type Reader {
  syntax: Syntax,
  tokens: List<(Text, Token)>,
  open: List<Open> = [],
  flaws: List<Int> = [],
  scalar_column: Int? = none,  // In YAML, lines that start past it are more of the last scalar.

  tags: Map<Size, Bool> = Map(),  // By how much is open around each, whether it outlasts its line.

  // The rest are about the line that's being read.
  last_code: u8? = none,
  after_arguments: Int = 0,
  number: Int = 0,
  comments: List<Comment> = [],
  comment_start: Int? = none,
  runs_on: Bool = false,
  ends_in_comment: Bool = false,
  has_endless_regex: Bool = false,
  endless_quotes: List<Quote> = [],
  starts_outside: Bool = false,
  has_key: Bool = false,
}

// Each line comes with its number, so that an excerpt can be read under its original ones.
pub fn read(numbered: [(Int, Text)], syntax: Syntax) -> Reading {
  var reader = Reader { syntax, tokens: tokens_of(syntax) }, lines = List<Line>()
  for (number, text) in numbered { lines.push(reader.read_line(number, text)) }
  Reading { lines, flaws: reader.flaws + reader.open.map(open => open.line) }
}

pub fn read_text(text: Str, syntax: Syntax) -> Reading {
  var numbered = List<(Int, Text)>()
  for index, line in text.lines() { numbered.push((index + 1, line)) }
  read(numbered, syntax)
}

fn tokens_of(syntax: Syntax) -> List<(Text, Token)> {
  var tokens = List<(Text, Token)>()
  for pair in syntax.brackets {
    tokens.push((pair.open, :opener(:bracket(pair.close))))
    tokens.push((pair.close, :closer))
  }

  for comment in syntax.block_comments { tokens.push((comment.open, :opener(:comment(comment)))) }
  for quote in syntax.quotes { tokens.push((quote.open, :opener(:string(quote)))) }
  for open in syntax.line_comments { tokens.push((open, :line_comment)) }
  if syntax.escape is some(escape) { tokens.push((escape, :escape)) }
  if syntax.has_regex_literals { tokens.push(("/", :slash)) }
  tokens.sorted_by(((text, _)) => -text.size)
}

fn Reader.read_line(edit self, number: Int, whole: Str) -> Line {
  text = whole.trim_end_chars("\r")
  open = copy @open
  is_joined = @runs_on
  is_comment = is_joined
    and @ends_in_comment
    and not @syntax.line_comments.any(opener => has(text.trim_start(), 0, opener))
  self = Reader {
    syntax: @syntax,
    tokens: @tokens,
    open,
    flaws: @flaws,
    scalar_column: @scalar_column,
    tags: @tags,
    number,
    starts_outside: open.is_empty(),
  }

  var at = if is_comment { @skip_comment(text) } else { 0 }
  if @scalar_column is some(column) and column_of(text) > column { at = start_of_remark(text) }
  while at < text.size {
    at = match @innermost() {
      some(:comment(comment)) => @read_comment(text, at, comment)
      some(:string(quote)) => @read_string(text, at, quote)
      _ if @syntax.has_plain_scalars => @read_yaml(text, at)
      _ if @syntax.has_long_attributes => @read_jsx(text, at)
      else => @read_code(text, at)
    }

    @tags.retain((depth, _) => depth <= @open.size)
  }

  @tags.retain((_, lasts) => lasts)

  if @innermost() is some(:string(quote)) and quote.reach != :many_lines and not @runs_on {
    @abandon_innermost()
  }

  (unmarked, marker_count) = if @has_only_braced_markers(text, open) {
    (none, @comments.size)
  } else {
    @without_markers(whole)
  }

  Line { open, unmarked: if is_joined { unmarked else "" } else { unmarked }, marker_count }
}

fn Reader.innermost(self) -> Kind? { @open.last()?.kind }

fn Reader.abandon_innermost(edit self) {
  if @open.pop() is some(open) { @flaws.push(open.line) }
}

fn Reader.read_code(edit self, text: Str, at: Int) -> Int {
  if @syntax.raw_prefixes.filter_map(prefix => raw_quote(text, at, prefix)).first() is some(quote) {
    @open.push(Open { kind: :string(quote), line: @number })
    return at + quote.open.size
  }

  for scheme in ["http://", "https://"] {
    if @syntax.has_web_addresses and text.bytes[at..].starts_with(scheme) {
      return at + scheme.size
    }
  }

  (word, token) = copy @tokens.first_where(((each, _)) => has(text, at, each)) else return at + 1
  after = at + word.size
  match token {
    :opener(:string(quote)) => if not is_apostrophe(text[..at], quote)
        and @starts_string(text, after, quote) {
      @open.push(Open { kind: :string(quote), line: @number })
    }
    :opener(kind) => {
      if kind is :comment(_) { @comment_start = at }
      @open.push(Open { kind, line: @number })
    }
    :closer => if @open.any(open => open.kind == :bracket(word)) {
      while @innermost() != Kind.bracket(word) { @abandon_innermost() }
      _ = @open.pop()
    } else {
      @flaws.push(@number)
    }
    :line_comment => {
      end = @skip_comment(text)
      if not @runs_on {
        @comments.push(Comment { start: at, opener: word, body: text[after..], end })
      }

      return end
    }
    :escape => {
      @runs_on = after == text.size
      return after + 1
    }
    :slash => if @expects_value(text, at) and not @has_endless_regex {
      if end_of_regex(text, after) is some(end) { return end }
      @has_endless_regex = true
    }
  }

  after
}

fn Reader.read_jsx(edit self, text: Str, at: Int) -> Int {
  (byte, depth) = (text[at], @open.size)
  if byte.is_space() or has(text, at, "//") or has(text, at, "/*") { return @read_code(text, at) }

  last_code = @last_code
  if at >= @after_arguments and @tags.has(depth) {
    is_value = `"'`.has(byte) and last_code is none | some('=' | '.')
    if is_value or (byte == '{' and last_code == '=') { @tags[depth] = true }
    if is_value and @is_raw_value(text, at) {
      quote = text[at..at + 1]
      raw = Quote { open: quote, close: quote, escape: none, reach: :many_lines }
      @open.push(Open { kind: :string(raw), line: @number })
      @last_code = byte
      return at + 1
    }

    if not (is_value or is_in_name(byte) or "=\{".has(byte)) { _ = @tags.swap_remove(depth) }
  }

  if at >= @after_arguments and byte == '<' { @start_tag(text, at) }
  end = @read_code(text, at)
  @last_code = text[min(end, text.size) - 1]
  end
}

fn is_in_name(byte: u8) -> Bool { is_word(byte) or byte > 127 or "$-:.".has(byte) }

fn Reader.is_raw_value(edit self, text: Str, at: Int) -> Bool {
  name = text[..at].strip_suffix("=") else ""
  is_letter_at(name, name.size - 1)
    or name.ends_with("$")
    or not @starts_string(text, at + 1, Quote { open: text[at..at + 1], close: text[at..at + 1] })
}

fn Reader.start_tag(edit self, text: Str, at: Int) {
  name = text.bytes[at + 1..].split_where(byte => not is_in_name(byte)).first() else []
  if name.first() is none | some('0'..='9' | '-' | ':' | '.') { return }

  start = at + 1 + name.size
  if text.get(start) == '<' {
    @after_arguments = start + 1
    while not is_paired(text.bytes[start..@after_arguments].utf8_lossy()) {
      if text.get(@after_arguments) is none | some('/') {
        @after_arguments = text.size
        return
      }

      @after_arguments += 1
    }
  }

  @tags[@open.size] = at == 0 or not (is_word(text[at - 1]) or ")]<".has(text[at - 1]))
}

fn is_paired(text: Str) -> Bool { text.count("<") == text.count(">") - text.count("=>") }

// If a raw string starts here, returns a quote for just that string.
fn raw_quote(text: Str, at: Int, prefix: Str) -> Quote? {
  if not has(text, at, "{prefix}\"") { return none }
  (delimiter, rest) = text[at + prefix.size + 1..].cut('(')
  has_bad_byte = delimiter.bytes.any(byte => byte <= ' ' or byte > '~' or `)\`.has(byte))
  if rest is none or delimiter.size > 16 or has_bad_byte { return none }
  Quote {
    open: "{prefix}\"{delimiter}(",
    close: "){delimiter}\"",
    escape: none,
    reach: :many_lines,
  }
}

fn column_of(text: Str) -> Int {
  var column = 0
  for byte in text.bytes[..text.size - text.trim_start_chars(ascii_set(" \t")).size] {
    column = if byte == ' ' { column + 1 } else { (column / 8 + 1) * 8 }
  }

  if text.words().first() == "-" { column + 1 } else { column }
}

// Finds the comment, if any, on a later line of a scalar.
fn start_of_remark(text: Str) -> Int {
  var quote: u8? = none
  for at, byte in text.bytes {
    if quote is some(open) {
      if byte == open { quote = none }
    } else if byte == '#' and is_gap(text, at - 1) {
      return at
    } else if `"'`.has(byte) and text.bytes[at + 1..].has(byte) {
      quote = byte
    }
  }

  text.size
}

fn is_gap(text: Str, at: Int) -> Bool { text.get(at) is none or text[at].is_space() }

fn is_sign(text: Str, at: Int, signs: Str) -> Bool { signs.has(text[at]) and is_gap(text, at + 1) }

fn Reader.read_yaml(edit self, text: Str, at: Int) -> Int {
  if is_gap(text, at) or text[at] == '#' { return @read_code(text, at) }
  @scalar_column = none
  is_nested = not @open.is_empty()
  if `[]{}"'`.has(text[at]) { return @read_code(text, at) }
  if is_nested and (",:".has(text[at]) or is_sign(text, at, "?")) { return at + 1 }
  if not is_nested and is_sign(text, at, "-?:") {
    if at > after_signs(text) { @has_key = true }
    return at + 1
  }

  is_word = "!&".has(text[at]) or (not is_nested and at == 0 and text.words().first() == "---")
  if not (is_word or is_nested) and @starts_outside {
    signs = text.bytes[..after_signs(text)]
    @scalar_column = max(column_of(text), if @has_key { signs.size } else { signs.trim_end().size })
  }

  for end in at + 1..text.size {
    if is_nested and `,[]{}`.has(text[end]) { return end }
    if is_word and is_gap(text, end) { return end }
    if not is_word and (is_sign(text, end, ":") or (text[end] == '#' and is_gap(text, end - 1))) {
      return end
    }
  }

  text.size
}

fn after_signs(text: Str) -> Int {
  var at = 0
  while at < text.size and (is_gap(text, at) or is_sign(text, at, "-?:")) { at += 1 }
  at
}

fn Reader.skip_comment(edit self, text: Str) -> Int {
  @ends_in_comment = true
  if @syntax.joins_comments and @syntax.escape is some(escape) { @runs_on = text.ends_with(escape) }
  text.size
}

fn Reader.read_comment(edit self, text: Str, at: Int, comment: BlockComment) -> Int {
  if has(text, at, comment.close) {
    _ = @open.pop()
    end = at + comment.close.size
    if @innermost() is not some(:comment(_)) and @comment_start is some(start) {
      body = text[start + comment.open.size..at]
      @comments.push(Comment { start, opener: comment.open, body, end })
    }

    return end
  }

  if not (comment.nests and has(text, at, comment.open)) { return at + 1 }
  @open.push(Open { kind: :comment(comment), line: @number })
  at + comment.open.size
}

fn Reader.read_string(edit self, text: Str, at: Int, quote: Quote) -> Int {
  if has(text, at, quote.close) {
    _ = @open.pop()
    return at + quote.close.size
  }

  if quote.interpolation is some(pair) and has(text, at, pair.open) {
    @open.push(Open { kind: :bracket(pair.close), line: @number })
    return at + pair.open.size
  }

  next = step_in_string(text, at, quote)
  if next > text.size { @runs_on = true }
  next
}

const before_a_string = `
  return typeof case in of else yield await throw void new delete do instanceof
  import from default as extends
  `

fn is_apostrophe(before: Str, quote: Quote) -> Bool {
  follows_keyword = before_a_string.words().any(word => ends_in(before, word))
  quote.may_be_apostrophe
    and (before.ends_with(`}`) or (is_letter_at(before, before.size - 1) and not follows_keyword))
}

fn ends_in(text: Str, word: Str) -> Bool {
  text.size >= word.size and has(text, text.size - word.size, word)
}

// An escape takes the next byte with it, which may be the line break.
fn step_in_string(text: Str, at: Int, quote: Quote) -> Int {
  if quote.escape is some(escape) and text.bytes[at..].starts_with(escape) {
    return at + escape.size + 1
  }

  at + 1
}

fn Reader.starts_string(edit self, text: Str, start: Int, quote: Quote) -> Bool {
  if quote.reach == :many_lines { return true }
  if quote.reach == :one_character {
    if has(text, start, quote.close) { return false }
    if quote.interpolation is some(pair) and has(text, start, pair.open) { return true }
  }

  if quote.reach == :one_character and step_in_string(text, start, quote) == start + 1 {
    return text[start..].char_list().first() is some(first)
      and has(text, start + first.utf8_size(), quote.close)
  }

  // The package doesn't try a quote again on a line where it had no end. That must make no
  // difference, unless the quote's own opener can be taken for an escape.
  overlaps = quote.escape is some(escape) and escape.bytes.any(byte => quote.open.bytes.has(byte))
  if overlaps and @endless_quotes.has(quote) { return false }

  var at = start
  while at < text.size {
    if has(text, at, quote.close) { return true }
    if quote.interpolation is some(pair) and has(text, at, pair.open) { return true }
    at = step_in_string(text, at, quote)
  }

  if at == text.size { @endless_quotes.push(quote) }
  at > text.size
}

// A line that starts with one of these carries on a division or ends a tag.
const no_patterns: List<Text> = ["/ ", "/> ", "/>\t", "/>)", `/>}`, "/>,", "/>;", "/>//", "/>/*"]

fn Reader.expects_value(self, text: Str, slash: Int) -> Bool {
  var before = text[..slash].trim_end()
  while @comments.first_where(comment => comment.end == before.size) is some(comment) {
    before = text[..comment.start].trim_end()
  }

  rest = text[slash..]
  last = before.bytes.last() else return not no_patterns.any(start => rest.starts_with(start))
  if last == '+' {
    return not (before.ends_with("++") or rest.starts_with("/-"))
  }

  if last == '!' {
    return not (before.get(before.size - 2) is some(byte) and (is_word(byte) or ")]".has(byte)))
  }

  last_word = before.bytes.split_where(byte => not is_word(byte) and byte != '.').last() else []
  ends_tag = no_patterns[1..].any(start => rest.starts_with(start))
  `([{,;:=&|?*%^~>`.has(last)
    or ["...", "export default"].any(words => before.ends_with(words))
    or (not ends_tag
      and "return typeof case in of else yield await".words().any(word => word.bytes == last_word))
}

fn end_of_regex(text: Str, start: Int) -> Int? {
  var at = start, is_in_class = false
  while text.get(at) is some(byte) {
    if byte == '/' and not is_in_class { return at + 1 }
    if byte is '[' | ']' { is_in_class = byte == '[' }
    at += if byte == '\\' { 2 } else { 1 }
  }

  none
}

fn has(text: Str, at: Int, word: Str) -> Bool {
  text.bytes[at..].starts_with(word)
    and not (is_word(word[0]) and is_letter_at(text, at - 1))
    and not (is_word(word[word.size - 1]) and is_letter_at(text, at + word.size))
}

fn is_word(byte: u8) -> Bool { byte is 'a'..='z' | 'A'..='Z' | '0'..='9' | '_' }

fn is_letter_at(text: Str, at: Int) -> Bool {
  text.get(at) is some(byte) and (is_word(byte) or byte > 127)
}

// Some of them may have no braces. `open` is what was open where the line started.
fn Reader.has_only_braced_markers(self, text: Str, open: [Open]) -> Bool {
  if @comments.is_empty() or text.has(0) { return false }

  // Each marker is replaced with a zero byte.
  var shape = "{text}"
  for comment in reverse @comments {
    is_braced = text[..comment.start].trim_end().ends_with(`{`)
    is_marker = if is_braced {
      @says_marker(comment.body.trim())
    } else {
      @is_marker(text, comment)
    }

    if not is_marker { return false }
    shape = "{shape[..comment.start]}\0{shape[comment.end..]}"
  }

  @syntax.has_braced_markers
    and open == @open
    and open.last()?.kind is none | some(:bracket(_))
    and shape.words().list().join("").replace("\{\0\}", "").bytes.all(byte => byte == 0)
}

fn Reader.without_markers(self, text: Str) -> (Text?, Size) {
  var rest = text, count: Size = 0
  for comment in reverse @comments {
    is_last = rest.trim_end().size <= comment.end
    if not (is_last and @is_marker(text, comment)) { break }
    rest = text[..comment.start].trim_end()
    count += 1
  }

  if count == 0 { return (text, 0) }
  if rest.is_empty() { return (none, count) }
  escapes = @syntax.quotes.map(quote => quote.escape) + [@syntax.escape]
  is_escaped = escapes.any(escape => escape is some(word) and rest.ends_with(word))
  (if is_escaped { "{rest} " } else { "{rest}" }, count)
}

// A comment's opener counts as part of what it says, if there's a space or nothing before it.
fn Reader.is_marker(self, text: Str, comment: Comment) -> Bool {
  if comment.opener[0] > 127 and comment.start > 0 and is_word(text[comment.start - 1]) {
    return false
  }

  stands_apart = comment.start == 0 or text[comment.start - 1].is_space()
  whole = "{comment.opener}{comment.body}"
  @says_marker(comment.body.trim())
    or (stands_apart and @says_marker(whole.trim()) and not is_setting(whole.trim()))
}

// Only the usual markers start with a comment's opener in these tests.
fn is_setting(said: Str) -> Bool {
  rest = said.trim_prefix("#region").trim_prefix("#endregion")
  first = rest.words().first() else return false
  rest != said and (rest.starts_with(first) or (first.starts_with("=") and first.get(1) != '='))
}

fn Reader.says_marker(self, said: Str) -> Bool {
  markers = @syntax.markers
  said == markers.hide
    or [markers.start, markers.end].any(
      word => has(said, 0, word) and said[word.size..].ends_with(markers.after_name)
    )
}
