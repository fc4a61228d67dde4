// Builds texts whose structure is known without reading them, and compares each excerpt with what
// the spec's words give for that structure.

import excerpts { Part, PartError, Role, Source, Syntax }
import ../languages

// A block with no `close` ends by indentation. `otherwise` ends it and starts its next clause.
data Block {
  open: Text,
  close: Text? = none,
  otherwise: Text? = none,
  margin: Text = "  ",
  content: Content = :code,
}

type Content = code | string | comment

// `plain` is a balanced line, with brackets that don't count in its literals.
data Language {
  syntax: Syntax,
  blocks: List<Block>,
  plain: Text,
  line_comment: Text = "//",
  ellipsis: Text = "// ...",
  has_braced_markers: Bool = false,
}

const braces = Block { open: `if (a[0]) {`, close: `}`, otherwise: `} else {` }
const flat_call = Block { open: "f([", close: "])", margin: "" }
const label = Block { open: "case '(':", margin: "\t" }
const comment = Block { open: `/* {{`, close: "*/", margin: " ", content: :comment }
const like_c: List<Block> = [braces, flat_call, label, comment]

fn string(open: Str, close: Str) -> Block { Block { open, close, margin: "", content: :string } }

const javascript = Language {
  syntax: languages.javascript,
  blocks: like_c + [string("s = `)", "`")],
  plain: `g("\")", /[{]/)`,
  has_braced_markers: true,
}

const others: List<Language> = [
  Language {
    syntax: languages.c,
    blocks: like_c + [string(`s = R"(]`, `\)";`), string(`s = LR"a()"`, `)b")a";`)],
    plain: `g("\")", '{', '\'', 1'000);`,
  },
  Language {
    syntax: languages.go,
    blocks: like_c + [string("s = `)", "\\`")],
    plain: `g("\")", '{', '"')`,
  },
  Language {
    syntax: languages.json,
    blocks: [Block { open: `"a]": {`, close: `},` }, flat_call, comment],
    plain: `"it's": "\")",`,
    ellipsis: "...",
  },
  Language {
    syntax: languages.python,
    blocks: [
      Block { open: "if a[0] // 2:", otherwise: "elif b:" },
      Block { open: `d = {`, close: `}` },
      flat_call,
      string(`s = """)`, `"""`),
      string(`s = '''"""`, "'''"),
    ],
    plain: `g("\")", '{#')`,
    line_comment: "#",
    ellipsis: "...",
  },
  Language {
    syntax: languages.rust,
    blocks: like_c + [
      Block { ..comment, open: `/* /* */ {{` },
      string(`s = r#"")`, `\"#;`),
      string(`s = br##""#)`, `"##;`),
    ],
    plain: `g::<'a>("\")", '{', &'b c);`,
  },
  Language {
    syntax: languages.yaml,
    blocks: [
      Block { open: "it's (a:" },
      Block { open: "list: [", close: "]" },
      Block { open: `map: {`, close: `}` },
    ],
    plain: `a: ['\', "\" # #hide"]`,
    line_comment: "#",
    ellipsis: "# ...",
  },
]

// With so few names, regions often overlap, and a name is often used again.
type Name = a | b
type Marker = start(Name?) | end(Name?) | hide

// A marker is written after the last line if it's `trailing` and there's room, and otherwise alone.
type Step =
  | open(u8)
  | close
  | otherwise
  | plain(has_comment: Bool)
  | remark
  | blank
  | marker(marker: Marker, trailing: Bool, style: u8)
  | region(Name?, u8)  // It has both of its markers, around this many of the steps that follow.

data Line {
  written: Text,
  shown: Text?,
  around: List<Size>,  // The first line of each block that it opens, closes or is in.
  has_code: Bool = false,
  starts_in_text: Bool = false,
  has_room: Bool = false,  // A comment could follow it.
  markers: List<Marker> = [],
}

type Builder {
  language: Language,
  lines: List<Line> = [],
  open: List<(Block, Size)> = [],
  closing_lines: Map<Size, Size> = Map(),
  blanks: List<Size> = [],  // Those since the last line with code, whose blocks they'll be in.
}

fn Builder.is_in_text(self) -> Bool {
  @open.last() is some((block, _)) and block.content is not :code
}

// `ended` is the first line of the block that this line closes or carries on.
fn Builder.add(edit self, code: Str, has_code: Bool, ended: Size? = none) {
  shown = "{@open.map(((block, _)) => "{block.margin}").join("")}{code}"
  var around = @open.map(((_, line)) => line)
  if ended is some(first) { around.push(first) }
  if has_code {
    for blank in @blanks { @lines[blank].around = around }
    @blanks.clear()
  }

  has_room = not code.contains("{@language.line_comment} ")
  @lines.push(Line {
    written: shown,
    shown,
    around,
    has_code,
    has_room,
    starts_in_text: @is_in_text(),
  })
}

fn Builder.start(edit self, block: Block, code: Str, ended: Size? = none) {
  @add(code, has_code: block.content is not :comment, ended: ended)
  @open.push((block, @lines.size - 1))
  @lines[@lines.size - 1].around.push(@lines.size - 1)
}

fn Builder.finish(edit self, then_else: Bool = false) {
  (block, first) = @open.pop() else return
  if then_else and block.otherwise is some(clause) {
    @start(block, clause, first)
  } else if block.close is some(close) {
    @add(close, has_code: block.content is :code or close.ends_with(";"), ended: first)
    @lines[@lines.size - 1].starts_in_text = block.content is not :code
  }

  if block.close is not none { @closing_lines[first] = @lines.size - 1 }
}

fn Builder.mark(edit self, marker: Marker, trailing: Bool, style: u8) {
  word = match marker {
    :start(name) => "#region {name?.name else ""}"
    :end(name) => "#endregion {name?.name else ""}"
    :hide => "#hide"
  }

  opener = @language.line_comment
  is_block = opener == "//" and style % 3 == 0
  written = if is_block {
    "/* {word} */"
  } else if style % 3 == 1 {
    "{opener} {word}"
  } else {
    opener.trim_prefix("#") + word
  }

  if not (trailing and @lines.last()?.has_room == true) {
    if @language.has_braced_markers and is_block and style % 2 == 0 {
      (outer, inner) = (["", " ", "\t  "][style / 6 % 3], ["", " "][style / 18 % 2])
      braced = "{outer}\{{inner}{written}{inner}\}{outer}"
      @lines.push(Line { written: braced, shown: none, around: [], markers: [marker] })
      return
    }

    @lines.push(Line { written: "", shown: none, around: [] })
  }

  edit line = @lines[@lines.size - 1]
  line.written.add(
    ["", " ", "\t  "][if line.written.is_empty() { style / 3 % 3 } else { 1 }] + written
  )
  line.markers.push(marker)
  line.has_room = is_block
}

fn Builder.take_step(edit self, step: Step) {
  match step {
    :close => @finish()
    :otherwise => @finish(then_else: true)
    _ if @is_in_text() => @add(`} " ( ` + @language.line_comment + " #region a", has_code: false)
    :open(choice) => {
      block = copy @language.blocks[choice % @language.blocks.size]
      @start(block, block.open)
    }
    :plain(has_comment) => {
      after = if has_comment { " {@language.line_comment} \}" } else { "" }
      @add(@language.plain + after, has_code: true)
    }
    :remark => @add("{@language.line_comment} ) '", has_code: false)
    :blank => {
      @blanks.push(@lines.size)
      @lines.push(Line { written: "", shown: "", around: [] })
    }
    :marker(marker, trailing, style) => @mark(marker, trailing, style)
    :region(name, size) => @mark(:start(name), size % 2 == 0, size)
  }
}

fn build(language: Language, steps: [Step]) -> Builder {
  var builder = Builder { language }, ends = List<(Int, Step)>()
  for index, step in steps {
    if step is :region(name, size) and not builder.is_in_text() {
      ends.push((index + size % 8, :marker(:end(name), size % 4 < 2, size)))
    }

    builder.take_step(step)
    if builder.is_in_text() { continue }
    for (due, end) in ends {
      if due <= index { builder.take_step(end) }
    }

    ends.retain(((due, _)) => due > index)
  }

  while not builder.open.is_empty() { builder.finish() }
  for (_, end) in ends { builder.take_step(end) }
  builder
}

// A part, with its lines or else the reason that it's refused.
data Request { part: Part, lines: List<Size>, error: PartError? = none }

fn Builder.region(self, wanted: Name) -> Request {
  var open = List<(Name?, Size)>(), lines = List<Size>(), unmatched = List<Size>()
  for index, line in @lines {
    for marker in line.markers {
      if marker is :start(name) { open.push((name, index)) }
      :end(name) = marker else continue
      if open.find_last_where(((other, _)) => name is none or other == name) is some(position) {
        (ended, first) = open[position]
        open.remove(position)
        if ended == wanted {
          lines.extend(List.filled_by(index + 1 - first, n => Size(first + n)))
        }
      } else if name == wanted {
        unmatched.push(index)
      }
    }
  }

  unmatched.extend(open.filter(((name, _)) => name == wanted).map(((_, first)) => first))
  var request = Request { part: :region(wanted.name), lines }
  if lines.is_empty() { request.error = :no_such_region(wanted.name) }
  if unmatched.first() is some(line) { request.error = :unmatched_marker(wanted.name, line + 1) }
  request
}

// A line is hidden by its own marker, or by one among the lines of markers just above it.
fn Builder.is_marked_hidden(self, index: Size) -> Bool {
  first = (@lines[..index].find_last_where(line => line.shown is not none) else -1) + 1
  @lines[first..index + 1].any(line => line.markers.has(:hide))
}

// Returns each row's role and its first and last lines.
fn expected_rows(built: Builder, asked: [Size], hidden: [Size]) -> List<(Role, Int, Int)> {
  requested = Set.of(asked.filter(line => built.lines[line].shown is not none))
  var kept = copy requested, size = -1
  while kept.size > size {
    size = kept.size
    for line in kept.keys() {
      for first in built.lines[line].around {
        kept.add(first)
        if built.closing_lines.get(first) is some(last) { kept.add(last) }
      }
    }
  }

  var visible = List<Size>(), rows = List<(Role, Int, Int)>()
  for index, line in built.lines {
    if line.shown is not none { visible.push(index) }
  }

  for run in visible.chunks_by(line => kept.has(line)) {
    if kept.has(run[0]) {
      for line in run {
        rows.push((if requested.has(line) { :requested } else { :enclosing }, line + 1, line + 1))
      }
    } else {
      is_shown = run.size == 1 and not built.is_marked_hidden(run[0]) and not hidden.has(run[0])
      rows.push((if is_shown { :between } else { :omitted }, run[0] + 1, run[run.size - 1] + 1))
    }
  }

  rows
}

fn Builder.ellipsis_for(self, first: Int, last: Int) -> Text {
  gap = @lines[first..last + 1]
  like =
    gap.first_where(line => line.has_code) else gap.first_where(line => margin(line) is not none)
  neighbors = [first - 1, last + 1].filter_map(index => margin(try @lines.get(index)))
  indent =
    like.map(line => margin(line) else "") else neighbors.reversed().max_by(each => each.size)
  (indent else "") + if gap[0].starts_in_text { "..." } else { @language.ellipsis }
}

// A blank line or a marker has none.
fn margin(line: Line) -> Text? {
  shown = try line.shown
  shown[..try shown.bytes.find_where(byte => byte is not ' ' | '\t')]
}

// A reader for just the delimiters that the JavaScript uses, which doesn't even share its syntax.
fn is_balanced(text: Str) -> Bool {
  var awaited = List<u8>(), rest = text.bytes
  while rest.first() is some(byte) {
    if skipped(rest) is some((open, close)) {
      rest = rest[open.size..].cut_bytes(close).1 else return false
      continue
    }

    if "([\{".bytes.find(byte) is some(kind) { awaited.push(")]\}"[kind]) }
    if ")]\}".has(byte) and awaited.pop() != byte { return false }
    rest = rest[1..]
  }

  awaited.is_empty()
}

const skips: List<(Text, Text)> = [
  ("//", "\n"),
  ("/*", "*/"),
  ("/", "/"),
  ("`", "`"),
  ("'", "'"),
  (`"\"`, `"`),
]

fn skipped(rest: [u8]) -> (Text, Text)? { skips.first_where(((open, _)) => rest.starts_with(open)) }

fn Builder.range(self, first: Size, size: Size) -> Request {
  lines = List.filled_by(min(size, @lines.size - first), n => Size(first + n))
  Request { part: :lines(first + 1, first + lines.size), lines }
}

fn check(language: Language, steps: [Step], picks: [u8]) {
  built = build(language, steps)
  source = Source.new(built.lines.map(line => "{line.written}\n").join(""), language.syntax)
  expect source.unbalanced_line is none
  if built.lines.is_empty() { return }

  // Each line and each region is tried alone, and then with other parts, and with some hidden.
  regions = Name.all.map(name => built.region(name))
  ranges = picks.map(pick => built.range(pick % built.lines.size, pick % 3 + 1))
  hidden = ranges.last_items(2) + regions.filter(region => region.error is none).last_items(1)
  for request in List.filled_by(built.lines.size, line => built.range(line, 1)) + regions {
    check_cut(built, source, [request], [])
    check_cut(built, source, ranges.first_items(3) + [request], [])
    check_cut(built, source, [request], hidden)
  }

  for region in regions { check_cut(built, source, ranges, [region]) }
}

fn check_cut(built: Builder, source: Source, asked: [Request], hidden: [Request]) {
  error = (asked + hidden).filter_map(request => request.error).first()
  excerpt = source.cut(asked.map(each => each.part), hidden.map(each => each.part)) catch e {
    expect e == error
    return
  }

  expect error is none
  expect excerpt.rows.map(row => (row.role, row.first_line, row.last_line))
    == expected_rows(built, asked.flat_map(each => each.lines), hidden.flat_map(each => each.lines))

  for row in excerpt.rows {
    if row.role is :omitted {
      expect row.text == built.ellipsis_for(row.first_line - 1, row.last_line - 1)
    } else {
      expect row.text == built.lines[row.first_line - 1].shown
    }
  }

  if built.language == javascript { expect is_balanced(excerpt.text()) }
}

type Picks = List<u8> where it.size <= 8

test "an excerpt has just the rows that the text's structure calls for" (
  steps: List<Step>,
  picks: Picks,
) {
  set_time_limit(120s)
  check(javascript, steps, picks)
  for language in others { check(language, steps.first_items(64), picks) }
}

test is_balanced {
  "f([\n// )\n])\n" => true
  "f([\n)]\n"       => false
  "])\n"            => false
  "f(\n"            => false
  "/* (\n"          => false
}
