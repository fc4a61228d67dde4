// Builds texts whose structure is known without reading them, and compares each excerpt with what
// the spec's words give for that structure.

import excerpts { ChangeKind, ChangeRow, LineRange, Part, PartError, Role, Source, Syntax }
import ../languages
import ./diffs { Edit }

// A block with no `close` ends by indentation. `otherwise` ends it and starts its next clause.
data Block {
  open: Text,
  close: Text? = none,
  otherwise: Text? = none,
  margin: Text = "  ",
  content: Content = :code,
}

type Content = code | string | comment

// `plain` is a balanced line, with brackets that don't count in its literals.
data Language {
  syntax: Syntax,
  blocks: List<Block>,
  plain: Text,
  line_comment: Text = "//",
  ellipsis: Text = "// ...",
  has_braced_markers: Bool = false,
}

const braces = Block { open: `if (a[0]) {`, close: `}`, otherwise: `} else {` }
const flat_call = Block { open: "f([", close: "])", margin: "" }
const case_line = Block { open: "case '(':", margin: "\t" }
const comment = Block { open: `/* {{`, close: "*/", margin: " ", content: :comment }
const like_c: List<Block> = [braces, flat_call, case_line, comment]

fn string(open: Str, close: Str) -> Block { Block { open, close, margin: "", content: :string } }

const javascript = Language {
  syntax: languages.javascript,
  blocks: like_c + [string("s = `)", "`")],
  plain: `g("\")", /[{]/)`,
  has_braced_markers: true,
}

const others: List<Language> = [
  Language {
    syntax: languages.c,
    blocks: like_c + [string(`s = R"(]`, `\)";`), string(`s = LR"a()"`, `)b")a";`)],
    plain: `g("\")", '{', '\'', 1'000);`,
  },
  Language {
    syntax: languages.go,
    blocks: like_c + [string("s = `)", "\\`")],
    plain: `g("\")", '{', '"')`,
  },
  Language {
    syntax: languages.json,
    blocks: [Block { open: `"a]": {`, close: `},` }, flat_call, comment],
    plain: `"it's": "\")",`,
    ellipsis: "...",
  },
  Language {
    syntax: languages.python,
    blocks: [
      Block { open: "if a[0] // 2:", otherwise: "elif b:" },
      Block { open: `d = {`, close: `}` },
      flat_call,
      string(`s = """)`, `"""`),
      string(`s = '''"""`, "'''"),
    ],
    plain: `g("\")", '{#')`,
    line_comment: "#",
    ellipsis: "...",
  },
  Language {
    syntax: languages.rust,
    blocks: like_c + [
      Block { ..comment, open: `/* /* */ {{` },
      string(`s = r#"")`, `\"#;`),
      string(`s = br##""#)`, `"##;`),
    ],
    plain: `g::<'a>("\")", '{', &'b c);`,
  },
  Language {
    syntax: languages.yaml,
    blocks: [
      Block { open: "it's (a:" },
      Block { open: "list: [", close: "]" },
      Block { open: `map: {`, close: `}` },
      string("s: ']", "'"),
    ],
    plain: `a: ['\', "\" # #hide"]`,
    line_comment: "#",
    ellipsis: "# ...",
  },
]

// With so few names, regions often overlap, and a name is often used again.
type Name = a | b
type Marker = start(Name?) | end(Name?) | hide

// A marker is written after the last line if it's `trailing` and there's room, and otherwise alone.
type Step =
  | open(u8)
  | close
  | otherwise
  | plain(has_comment: Bool)
  | remark
  | blank
  | marker(marker: Marker, trailing: Bool, style: u8)
  | region(Name?, u8)  // It has both of its markers, around this many of the steps that follow.

data Line {
  written: Text,
  shown: Text?,
  around: List<Size>,  // The first line of each block that it opens, closes or is in.
  has_code: Bool = false,
  starts_in_text: Bool = false,
  has_room: Bool = false,  // A comment could follow it.
  markers: List<Marker> = [],
}

type Builder {
  language: Language,
  lines: List<Line> = [],
  open: List<(Block, Size)> = [],
  closing_lines: Map<Size, Size> = Map(),
  blanks: List<Size> = [],  // Those since the last line with code, whose blocks they'll be in.
}

fn Builder.is_in_text(self) -> Bool {
  @open.last() is some((block, _)) and block.content is not :code
}

// `ended` is the first line of the block that this line closes or carries on.
fn Builder.add(edit self, code: Str, has_code: Bool, ended: Size? = none) {
  shown = "{@open.map(((block, _)) => "{block.margin}").join("")}{code}"
  var around = @open.map(((_, line)) => line)
  if ended is some(first) { around.push(first) }
  if has_code {
    for blank in @blanks { @lines[blank].around = around }
    @blanks.clear()
  }

  has_room = not code.contains("{@language.line_comment} ")
  @lines.push(Line {
    written: shown,
    shown,
    around,
    has_code,
    has_room,
    starts_in_text: @is_in_text(),
  })
}

fn Builder.start(edit self, block: Block, code: Str, ended: Size? = none) {
  @add(code, has_code: block.content is not :comment, ended: ended)
  @open.push((block, @lines.size - 1))
  @lines[@lines.size - 1].around.push(@lines.size - 1)
}

fn Builder.finish(edit self, then_else: Bool = false) {
  (block, first) = @open.pop() else return
  if then_else and block.otherwise is some(clause) {
    @start(block, clause, first)
  } else if block.close is some(close) {
    @add(close, has_code: block.content is :code or close.ends_with(";"), ended: first)
    @lines[@lines.size - 1].starts_in_text = block.content is not :code
  }

  if block.close is not none { @closing_lines[first] = @lines.size - 1 }
}

fn Builder.mark(edit self, marker: Marker, trailing: Bool, style: u8) {
  word = match marker {
    :start(name) => "#region {name?.name else ""}"
    :end(name) => "#endregion {name?.name else ""}"
    :hide => "#hide"
  }

  opener = @language.line_comment
  is_block = opener == "//" and style % 3 == 0
  written = if is_block {
    "/* {word} */"
  } else if style % 3 == 1 {
    "{opener} {word}"
  } else {
    opener.trim_prefix("#") + word
  }

  if not (trailing and @lines.last()?.has_room == true) {
    if @language.has_braced_markers and is_block and style % 2 == 0 {
      (outer, inner) = (["", " ", "\t  "][style / 6 % 3], ["", " "][style / 18 % 2])
      braced = "{outer}\{{inner}{written}{inner}\}{outer}"
      @lines.push(Line { written: braced, shown: none, around: [], markers: [marker] })
      return
    }

    @lines.push(Line { written: "", shown: none, around: [] })
  }

  edit line = @lines[@lines.size - 1]
  line.written.add(
    ["", " ", "\t  "][if line.written.is_empty() { style / 3 % 3 } else { 1 }] + written
  )
  line.markers.push(marker)
  line.has_room = is_block
}

fn Builder.take_step(edit self, step: Step) {
  match step {
    :close => @finish()
    :otherwise => @finish(then_else: true)
    _ if @is_in_text() => @add(`} " ( ` + @language.line_comment + " #region a", has_code: false)
    :open(choice) => {
      block = copy @language.blocks[choice % @language.blocks.size]
      @start(block, block.open)
    }
    :plain(has_comment) => {
      after = if has_comment { " {@language.line_comment} \}" } else { "" }
      @add(@language.plain + after, has_code: true)
    }
    :remark => @add("{@language.line_comment} ) '", has_code: false)
    :blank => {
      @blanks.push(@lines.size)
      @lines.push(Line { written: "", shown: "", around: [] })
    }
    :marker(marker, trailing, style) => @mark(marker, trailing, style)
    :region(name, size) => @mark(:start(name), size % 2 == 0, size)
  }
}

fn build(language: Language, steps: [Step]) -> Builder {
  var builder = Builder { language }, ends = List<(Int, Step)>()
  for index, step in steps {
    if step is :region(name, size) and not builder.is_in_text() {
      ends.push((index + size % 8, :marker(:end(name), size % 4 < 2, size)))
    }

    builder.take_step(step)
    if builder.is_in_text() { continue }
    for (due, end) in ends {
      if due <= index { builder.take_step(end) }
    }

    ends.retain(((due, _)) => due > index)
  }

  while not builder.open.is_empty() { builder.finish() }
  for (_, end) in ends { builder.take_step(end) }
  builder
}

// A part, with its lines or else the reason that it's refused.
data Request { part: Part, lines: List<Size>, error: PartError? = none }

fn Builder.region(self, wanted: Name) -> Request {
  var open = List<(Name?, Size)>(), lines = List<Size>(), unmatched = List<Size>()
  for index, line in @lines {
    for marker in line.markers {
      if marker is :start(name) { open.push((name, index)) }
      :end(name) = marker else continue
      if open.find_last_where(((other, _)) => name is none or other == name) is some(position) {
        (ended, first) = open[position]
        open.remove(position)
        if ended == wanted {
          lines.extend(List.filled_by(index + 1 - first, n => Size(first + n)))
        }
      } else if name == wanted {
        unmatched.push(index)
      }
    }
  }

  unmatched.extend(open.filter(((name, _)) => name == wanted).map(((_, first)) => first))
  var request = Request { part: :region(wanted.name), lines }
  if lines.is_empty() { request.error = :no_such_region(wanted.name) }
  if unmatched.first() is some(line) { request.error = :unmatched_marker(wanted.name, line + 1) }
  request
}

// A line is hidden by its own marker, or by one among the lines of markers just above it.
fn Builder.is_marked_hidden(self, index: Size) -> Bool {
  first = (@lines[..index].find_last_where(line => line.shown is not none) else -1) + 1
  @lines[first..index + 1].any(line => line.markers.has(:hide))
}

// Returns the first and closing lines of each block that a line opens, closes or is in.
fn Builder.brought_by(self, line: Size) -> List<Size> {
  @lines[line].around + @lines[line].around.filter_map(first => @closing_lines.get(first))
}

// Returns each row's role and its first and last lines.
fn expected_rows(built: Builder, asked: [Size], hidden: [Size]) -> List<(Role, Int, Int)> {
  requested = Set.of(asked.filter(line => built.lines[line].shown is not none))
  var kept = copy requested, size = -1
  while kept.size > size {
    size = kept.size
    for line in kept.keys() { kept.extend(built.brought_by(line)) }
  }

  var visible = List<Size>(), rows = List<(Role, Int, Int)>()
  for index, line in built.lines {
    if line.shown is not none { visible.push(index) }
  }

  for run in visible.chunks_by(line => kept.has(line)) {
    if kept.has(run[0]) {
      for line in run {
        rows.push((if requested.has(line) { :requested } else { :enclosing }, line + 1, line + 1))
      }
    } else {
      is_shown = run.size == 1 and not built.is_marked_hidden(run[0]) and not hidden.has(run[0])
      rows.push((if is_shown { :between } else { :omitted }, run[0] + 1, run[run.size - 1] + 1))
    }
  }

  rows
}

fn Builder.ellipsis_for(self, first: Int, last: Int) -> Text {
  gap = @lines[first..last + 1]
  like =
    gap.first_where(line => line.has_code) else gap.first_where(line => margin(line) is not none)
  neighbors = [first - 1, last + 1].filter_map(index => margin(try @lines.get(index)))
  indent =
    like.map(line => margin(line) else "") else neighbors.reversed().max_by(each => each.size)
  (indent else "") + if gap[0].starts_in_text { "..." } else { @language.ellipsis }
}

// A blank line or a marker has none.
fn margin(line: Line) -> Text? {
  shown = try line.shown
  shown[..try shown.bytes.find_where(byte => byte is not ' ' | '\t')]
}

// A reader for just the delimiters that the JavaScript uses, which doesn't even share its syntax.
fn is_balanced(text: Str) -> Bool {
  var awaited = List<u8>(), rest = text.bytes
  while rest.first() is some(byte) {
    if skipped(rest) is some((open, close)) {
      rest = rest[open.size..].cut_bytes(close).1 else return false
      continue
    }

    if "([\{".bytes.find(byte) is some(kind) { awaited.push(")]\}"[kind]) }
    if ")]\}".has(byte) and awaited.pop() != byte { return false }
    rest = rest[1..]
  }

  awaited.is_empty()
}

const skips: List<(Text, Text)> = [
  ("//", "\n"),
  ("/*", "*/"),
  ("/", "/"),
  ("`", "`"),
  ("'", "'"),
  (`"\"`, `"`),
]

fn skipped(rest: [u8]) -> (Text, Text)? { skips.first_where(((open, _)) => rest.starts_with(open)) }

fn Builder.range(self, first: Size, size: Size) -> Request {
  lines = List.filled_by(min(size, @lines.size - first), n => Size(first + n))
  Request { part: :lines(first + 1, first + lines.size), lines }
}

fn check(language: Language, steps: [Step], picks: [u8]) {
  built = build(language, steps)
  source = Source.new(built.lines.map(line => "{line.written}\n").join(""), language.syntax)
  expect source.unbalanced_line is none
  if built.lines.is_empty() { return }

  // Each line and each region is tried alone, and then with other parts, and with some hidden.
  regions = Name.all.map(name => built.region(name))
  ranges = picks.map(pick => built.range(pick % built.lines.size, pick % 3 + 1))
  hidden = ranges.last_items(2) + regions.filter(region => region.error is none).last_items(1)
  for request in List.filled_by(built.lines.size, line => built.range(line, 1)) + regions {
    check_cut(built, source, [request], [])
    check_cut(built, source, ranges.first_items(3) + [request], [])
    check_cut(built, source, [request], hidden)
  }

  for region in regions { check_cut(built, source, ranges, [region]) }
}

fn check_cut(built: Builder, source: Source, asked: [Request], hidden: [Request]) {
  error = (asked + hidden).filter_map(request => request.error).first()
  excerpt = source.cut(asked.map(each => each.part), hidden.map(each => each.part)) catch e {
    expect e == error
    return
  }

  expect error is none
  expect excerpt.rows.map(row => (row.role, row.first_line, row.last_line))
    == expected_rows(built, asked.flat_map(each => each.lines), hidden.flat_map(each => each.lines))

  for row in excerpt.rows {
    if row.role is :omitted {
      expect row.text == built.ellipsis_for(row.first_line - 1, row.last_line - 1)
    } else {
      expect row.text == built.lines[row.first_line - 1].shown
    }
  }

  if built.language == javascript { expect is_balanced(excerpt.text()) }
}

type Picks = List<u8> where it.size <= 8

test "an excerpt has just the rows that the text's structure calls for" (
  steps: List<Step>,
  picks: Picks,
) {
  set_time_limit(120s)
  check(javascript, steps, picks)
  for language in others { check(language, steps.first_items(64), picks) }
}

// The rest is the model of a change, between two texts that were built in that way.
type Change { before: Builder, after: Builder }

// Returns the lines that are more than markers. One that comes out differently is there twice.
fn Change.visible(self, edits: [Edit]) -> List<Edit> {
  var visible = List<Edit>()
  for line in edits {
    in_old = if line.old_at is some(at) { @before.lines[at].shown } else { none }
    in_new = if line.new_at is some(at) { @after.lines[at].shown } else { none }
    if in_old is not none and in_old == in_new {
      visible.push(line)
    } else {
      if in_old is not none { visible.push(Edit { ..line, new_at: none }) }
      if in_new is not none { visible.push(Edit { ..line, old_at: none }) }
    }
  }

  visible
}

fn Change.is_hidden(self, line: Edit) -> Bool {
  line.old_at.map(at => @before.is_marked_hidden(at)) == true
    or line.new_at.map(at => @after.is_marked_hidden(at)) == true
}

fn kind_of(line: Edit) -> ChangeKind {
  if line.new_at is none { :removed } else if line.old_at is none { :added } else { :unchanged }
}

// Shows more lines until no rule calls for another.
fn Change.shown(self, visible: [Edit]) -> Set<Edit> {
  var shown = Set<Edit>(), size = -1
  for line in visible {
    if kind_of(line) is not :unchanged or (line.is_in_diff and not @is_hidden(line)) {
      shown.add(line)
    }
  }

  while shown.size > size {
    size = shown.size
    in_old = shown.keys().filter_map(line => line.old_at).flat_map(at => @before.brought_by(at))
    in_new = shown.keys().filter_map(line => line.new_at).flat_map(at => @after.brought_by(at))
    for line in visible {
      if line.old_at is some(at) and in_old.has(at) { shown.add(line) }
      if line.new_at is some(at) and in_new.has(at) { shown.add(line) }
    }

    for run in visible.chunks_by(line => shown.has(line)) {
      if run.size == 1 and not @is_hidden(run[0]) { shown.add(run[0]) }
    }
  }

  shown
}

fn range_of(first: Size?, last: Size?) -> LineRange? {
  LineRange { first: (try first) + 1, last: (try last) + 1 }
}

fn Change.row(self, kind: ChangeKind, first: Edit, last: Edit) -> ChangeRow {
  (old_lines, new_lines) =
    (range_of(first.old_at, last.old_at), range_of(first.new_at, last.new_at))
  text = match (kind, old_lines, new_lines) {
    (:gap, some(a), some(b)) => {
      ellipsis = @after.ellipsis_for(b.first - 1, b.last - 1)
      in_old = @before.lines[a.first - 1].starts_in_text
      in_new = @after.lines[b.first - 1].starts_in_text
      is_yaml = @after.language.syntax == languages.yaml
      is_plain = if is_yaml { in_old and in_new } else { in_old or in_new }
      indent = ellipsis[..ellipsis.size - ellipsis.trim_start().size]
      indent + if is_plain { "..." } else { @after.language.ellipsis }
    }
    (_, some(a), _) => @before.lines[a.first - 1].shown
    (_, _, b) => @after.lines[(b?.first else panic("it's in neither text")) - 1].shown
  }

  ChangeRow { kind, old_lines, new_lines, text: text else panic("it's only a marker") }
}

fn Change.expected_rows(self, edits: [Edit]) -> List<ChangeRow> {
  visible = @visible(edits)
  shown = @shown(visible)
  visible.chunks_by(line => shown.has(line)).flat_map(run => if shown.has(run[0]) {
    run.map(line => @row(kind_of(line), line, line))
  } else {
    [@row(:gap, run[0], run[run.size - 1])]
  })
}

// Each takes out up to two steps at some place, and may put in another.
data Revision { place: u8, removed: u8, added: Step? }
type Revisions = List<Revision> where it.size <= 4

fn revised(steps: [Step], revisions: [Revision]) -> List<Step> {
  var result = copy steps
  for revision in revisions {
    at = revision.place % (result.size + 1)
    result.remove_range(at, min(at + revision.removed % 3, result.size))
    if revision.added is some(step) { result.insert(at, step) }
  }

  result
}

fn check_change(language: Language, steps: [Step], revisions: [Revision], context: [u8]) {
  change = Change {
    before: build(language, steps),
    after: build(language, revised(steps, revisions)),
  }

  before = change.before.lines.map(line => line.written)
  after = change.after.lines.map(line => line.written)
  edits = diffs.edits_between(before, after, at => context.any(pick => pick % before.size == at))
  text = before.map(line => "{line}\n").join("")
  excerpt = excerpts.cut_change(text, language.syntax, diffs.unified(edits, before, after))
  expect excerpt.rows == change.expected_rows(edits)
  expect excerpt.old_unbalanced_line is none and excerpt.new_unbalanced_line is none
}

test "a change has just the rows that both texts' structures call for" (
  steps: List<Step>,
  revisions: Revisions,
  context: Picks,
) {
  set_time_limit(120s)
  for language in others + [javascript] {
    check_change(language, steps.first_items(64), revisions, context)
  }
}

test is_balanced {
  "f([\n// )\n])\n" => true
  "f([\n)]\n"       => false
  "])\n"            => false
  "f(\n"            => false
  "/* (\n"          => false
}
