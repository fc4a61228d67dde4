// Builds texts whose structure is known without reading them, for the models of a cut and of a
// change. It calls none of the package's code.

import excerpts { Syntax }
import ../languages

// A block with no `close` ends by indentation. `otherwise` ends it and starts its next clause.
pub data Block {
  open: Text,
  close: Text? = none,
  otherwise: Text? = none,
  margin: Text = "  ",
  content: Content = :code,
}

pub type Content = code | string | comment

// `plain` is a balanced line, with brackets that don't count in its literals.
pub data Language {
  syntax: Syntax,
  blocks: List<Block>,
  plain: Text,
  line_comment: Text = "//",
  ellipsis: Text = "// ...",
  has_braced_markers: Bool = false,
}

const braces = Block { open: `if (a[0]) {`, close: `}`, otherwise: `} else {` }
const flat_call = Block { open: "f([", close: "])", margin: "" }
const case_line = Block { open: "case '(':", margin: "\t" }
const comment = Block { open: `/* {{`, close: "*/", margin: " ", content: :comment }
const like_c: List<Block> = [braces, flat_call, case_line, comment]

fn string(open: Str, close: Str) -> Block { Block { open, close, margin: "", content: :string } }

pub const javascript = Language {
  syntax: languages.javascript,
  blocks: like_c + [string("s = `)", "`")],
  plain: `g("\")", /[{]/)`,
  has_braced_markers: true,
}

pub const others: List<Language> = [
  Language {
    syntax: languages.c,
    blocks: like_c + [string(`s = R"(]`, `\)";`), string(`s = LR"a()"`, `)b")a";`)],
    plain: `g("\")", '{', '\'', 1'000);`,
  },
  Language {
    syntax: languages.go,
    blocks: like_c + [string("s = `)", "\\`")],
    plain: `g("\")", '{', '"')`,
  },
  Language {
    syntax: languages.json,
    blocks: [Block { open: `"a]": {`, close: `},` }, flat_call, comment],
    plain: `"it's": "\")",`,
    ellipsis: "...",
  },
  Language {
    syntax: languages.python,
    blocks: [
      Block { open: "if a[0] // 2:", otherwise: "elif b:" },
      Block { open: `d = {`, close: `}` },
      flat_call,
      string(`s = """)`, `"""`),
      string(`s = '''"""`, "'''"),
    ],
    plain: `g("\")", '{#')`,
    line_comment: "#",
    ellipsis: "...",
  },
  Language {
    syntax: languages.rust,
    blocks: like_c + [
      Block { ..comment, open: `/* /* */ {{` },
      string(`s = r#"")`, `\"#;`),
      string(`s = br##""#)`, `"##;`),
    ],
    plain: `g::<'a>("\")", '{', &'b c);`,
  },
  Language {
    syntax: languages.yaml,
    blocks: [
      Block { open: "it's (a:" },
      Block { open: "list: [", close: "]" },
      Block { open: `map: {`, close: `}` },
      string("s: ']", "'"),
    ],
    plain: `a: ['\', "\" # #hide"]`,
    line_comment: "#",
    ellipsis: "# ...",
  },
]

// With so few names, regions often overlap, and a name is often used again.
pub type Name = a | b
pub type Marker = start(Name?) | end(Name?) | hide

// A marker is written after the last line if it's `trailing` and there's room, and otherwise alone.
pub type Step =
  | open(u8)
  | close
  | otherwise
  | plain(has_comment: Bool)
  | remark
  | blank
  | marker(marker: Marker, trailing: Bool, style: u8)
  | region(Name?, u8)  // It has both of its markers, around this many of the steps that follow.

pub data Line {
  written: Text,
  shown: Text?,
  around: List<Size>,  // The first line of each block that it opens, closes or is in.
  has_code: Bool = false,
  starts_in_text: Bool = false,
  has_room: Bool = false,  // A comment could follow it.
  markers: List<Marker> = [],
}

pub type Builder {
  pub readonly language: Language,
  pub readonly lines: List<Line> = [],
  open: List<(Block, Size)> = [],
  closing_lines: Map<Size, Size> = Map(),
  blanks: List<Size> = [],  // Those since the last line with code, whose blocks they'll be in.
}

fn Builder.is_in_text(self) -> Bool {
  @open.last() is some((block, _)) and block.content is not :code
}

// `ended` is the first line of the block that this line closes or carries on.
fn Builder.add(edit self, code: Str, has_code: Bool, ended: Size? = none) {
  shown = "{@open.map(((block, _)) => "{block.margin}").join("")}{code}"
  var around = @open.map(((_, line)) => line)
  if ended is some(first) { around.push(first) }
  if has_code {
    for blank in @blanks { @lines[blank].around = around }
    @blanks.clear()
  }

  has_room = not code.contains("{@language.line_comment} ")
  @lines.push(Line {
    written: shown,
    shown,
    around,
    has_code,
    has_room,
    starts_in_text: @is_in_text(),
  })
}

fn Builder.start(edit self, block: Block, code: Str, ended: Size? = none) {
  @add(code, has_code: block.content is not :comment, ended: ended)
  @open.push((block, @lines.size - 1))
  @lines[@lines.size - 1].around.push(@lines.size - 1)
}

fn Builder.finish(edit self, then_else: Bool = false) {
  (block, first) = @open.pop() else return
  if then_else and block.otherwise is some(clause) {
    @start(block, clause, first)
  } else if block.close is some(close) {
    @add(close, has_code: block.content is :code or close.ends_with(";"), ended: first)
    @lines[@lines.size - 1].starts_in_text = block.content is not :code
  }

  if block.close is not none { @closing_lines[first] = @lines.size - 1 }
}

fn Builder.mark(edit self, marker: Marker, trailing: Bool, style: u8) {
  word = match marker {
    :start(name) => "#region {name?.name else ""}"
    :end(name) => "#endregion {name?.name else ""}"
    :hide => "#hide"
  }

  opener = @language.line_comment
  is_block = opener == "//" and style % 3 == 0
  written = if is_block {
    "/* {word} */"
  } else if style % 3 == 1 {
    "{opener} {word}"
  } else {
    opener.trim_prefix("#") + word
  }

  if not (trailing and @lines.last()?.has_room == true) {
    if @language.has_braced_markers and is_block and style % 2 == 0 {
      (outer, inner) = (["", " ", "\t  "][style / 6 % 3], ["", " "][style / 18 % 2])
      braced = "{outer}\{{inner}{written}{inner}\}{outer}"
      @lines.push(Line { written: braced, shown: none, around: [], markers: [marker] })
      return
    }

    @lines.push(Line { written: "", shown: none, around: [] })
  }

  edit line = @lines[@lines.size - 1]
  line.written.add(
    ["", " ", "\t  "][if line.written.is_empty() { style / 3 % 3 } else { 1 }] + written
  )
  line.markers.push(marker)
  line.has_room = is_block
}

fn Builder.take_step(edit self, step: Step) {
  match step {
    :close => @finish()
    :otherwise => @finish(then_else: true)
    _ if @is_in_text() => @add(`} " ( ` + @language.line_comment + " #region a", has_code: false)
    :open(choice) => {
      block = copy @language.blocks[choice % @language.blocks.size]
      @start(block, block.open)
    }
    :plain(has_comment) => {
      after = if has_comment { " {@language.line_comment} \}" } else { "" }
      @add(@language.plain + after, has_code: true)
    }
    :remark => @add("{@language.line_comment} ) '", has_code: false)
    :blank => {
      @blanks.push(@lines.size)
      @lines.push(Line { written: "", shown: "", around: [] })
    }
    :marker(marker, trailing, style) => @mark(marker, trailing, style)
    :region(name, size) => @mark(:start(name), size % 2 == 0, size)
  }
}

pub fn build(language: Language, steps: [Step]) -> Builder {
  var builder = Builder { language }, ends = List<(Int, Step)>()
  for index, step in steps {
    if step is :region(name, size) and not builder.is_in_text() {
      ends.push((index + size % 8, :marker(:end(name), size % 4 < 2, size)))
    }

    builder.take_step(step)
    if builder.is_in_text() { continue }
    for (due, end) in ends {
      if due <= index { builder.take_step(end) }
    }

    ends.retain(((due, _)) => due > index)
  }

  while not builder.open.is_empty() { builder.finish() }
  for (_, end) in ends { builder.take_step(end) }
  builder
}

// A line is hidden by its own marker, or by one among the lines of markers just above it.
pub fn Builder.is_marked_hidden(self, index: Size) -> Bool {
  first = (@lines[..index].find_last_where(line => line.shown is not none) else -1) + 1
  @lines[first..index + 1].any(line => line.markers.has(:hide))
}

// Returns the first and closing lines of each block that a line opens, closes or is in.
pub fn Builder.brought_by(self, line: Size) -> List<Size> {
  @lines[line].around + @lines[line].around.filter_map(first => @closing_lines.get(first))
}

pub fn Builder.ellipsis_for(self, first: Int, last: Int) -> Text {
  gap = @lines[first..last + 1]
  like =
    gap.first_where(line => line.has_code) else gap.first_where(line => margin(line) is not none)
  neighbors = [first - 1, last + 1].filter_map(index => margin(try @lines.get(index)))
  indent =
    like.map(line => margin(line) else "") else neighbors.reversed().max_by(each => each.size)
  (indent else "") + if gap[0].starts_in_text { "..." } else { @language.ellipsis }
}

// A blank line or a marker has none.
fn margin(line: Line) -> Text? {
  shown = try line.shown
  shown[..try shown.bytes.find_where(byte => byte is not ' ' | '\t')]
}

// Numbers that a test turns into lines of its text.
pub type Picks = List<u8> where it.size <= 8
