// Builds texts whose structure is known without reading them, and compares each excerpt with what
// the spec's words give for that structure.

import excerpts { Part, Role, Source, Syntax }
import ../languages

// A block with no `close` ends by indentation. `otherwise` ends it and starts its next clause.
data Block {
  open: Text,
  close: Text? = none,
  otherwise: Text? = none,
  margin: Text = "  ",
  content: Content = :code,
}

type Content = code | string | comment

// `plain` is a balanced line, with brackets that don't count in its literals and its comment.
data Language { syntax: Syntax, blocks: List<Block>, plain: Text, line_comment: Text = "//" }

const braces = Block { open: `if (a[0]) {`, close: `}`, otherwise: `} else {` }
const flat_call = Block { open: "f([", close: "])", margin: "" }
const label = Block { open: "case '(':", margin: "\t" }
const comment = Block { open: `/* {{`, close: "*/", margin: " ", content: :comment }
const like_c: List<Block> = [braces, flat_call, label, comment]

fn string(open: Str, close: Str) -> Block { Block { open, close, margin: "", content: :string } }

const javascript = Language {
  syntax: languages.javascript,
  blocks: like_c + [string("s = `)", "`")],
  plain: `g("\")", /[{]/) // }`,
}

const others: List<Language> = [
  Language {
    syntax: languages.c,
    blocks: like_c + [string(`s = R"(]`, `\)";`)],
    plain: `g("\")", '{', '\'', 1'000); // }`,
  },
  Language {
    syntax: languages.go,
    blocks: like_c + [string("s = `)", "\\`")],
    plain: `g("\")", '{', '"') // }`,
  },
  Language {
    syntax: languages.json,
    blocks: [Block { open: `"a]": {`, close: `},` }, flat_call, comment],
    plain: `"it's": "\")", // }`,
  },
  Language {
    syntax: languages.python,
    blocks: [
      Block { open: "if a[0] // 2:", otherwise: "elif b:" },
      Block { open: `d = {`, close: `}` },
      flat_call,
      string(`s = """)`, `"""`),
      string(`s = '''"""`, "'''"),
    ],
    plain: `g("\")", '{#') # }`,
    line_comment: "#",
  },
  Language {
    syntax: languages.rust,
    blocks: like_c + [
      Block { ..comment, open: `/* /* */ {{` },
      string(`s = r#"")`, `\"#;`),
      string(`s = br##""#)`, `"##;`),
    ],
    plain: `g::<'a>("\")", '{', &'b c); // }`,
  },
  Language {
    syntax: languages.yaml,
    blocks: [
      Block { open: "it's (a:" },
      Block { open: "list: [", close: "]" },
      Block { open: `map: {`, close: `}` },
    ],
    plain: `a: ['\', "\" # #hide"] # }`,
    line_comment: "#",
  },
]

type Step = open(u8) | close | otherwise | plain | remark | blank | hidden | marker

data Line {
  written: Text,
  shown: Text?,
  around: List<Size>,  // The first line of each block that it opens, closes or is in.
  has_code: Bool = false,
  is_hidden: Bool = false,
}

type Builder {
  language: Language,
  lines: List<Line> = [],
  open: List<(Block, Size)> = [],
  closing_lines: Map<Size, Size> = Map(),
  blanks: List<Size> = [],  // Those since the last line with code, whose blocks they'll be in.
}

fn Builder.is_in_text(self) -> Bool {
  @open.last() is some((block, _)) and block.content is not :code
}

// `ended` is the first line of the block that this line closes or carries on.
fn Builder.add(edit self, code: Str, has_code: Bool, ended: Size? = none) {
  shown = "{@open.map(((block, _)) => "{block.margin}").join("")}{code}"
  var around = @open.map(((_, line)) => line)
  if ended is some(first) { around.push(first) }
  if has_code {
    for blank in @blanks { @lines[blank].around = around }
    @blanks.clear()
  }

  @lines.push(Line { written: shown, shown, around, has_code })
}

fn Builder.start(edit self, block: Block, code: Str, ended: Size? = none) {
  @add(code, has_code: block.content is not :comment, ended: ended)
  @open.push((block, @lines.size - 1))
  @lines[@lines.size - 1].around.push(@lines.size - 1)
}

fn Builder.finish(edit self, then_else: Bool = false) {
  (block, first) = @open.pop() else return
  if then_else and block.otherwise is some(clause) {
    @start(block, clause, first)
  } else if block.close is some(close) {
    @add(close, has_code: block.content is :code or close.ends_with(";"), ended: first)
  }

  if block.close is not none { @closing_lines[first] = @lines.size - 1 }
}

fn build(language: Language, steps: [Step]) -> Builder {
  var builder = Builder { language }
  for step in steps {
    match step {
      :close => builder.finish()
      :otherwise => builder.finish(then_else: true)
      _ if builder.is_in_text() =>
        builder.add(`} " ( ` + language.line_comment + " #region x", has_code: false)
      :open(choice) => {
        block = language.blocks[choice % language.blocks.size]
        builder.start(block, block.open)
      }
      :plain => builder.add(language.plain, has_code: true)
      :remark => builder.add("{language.line_comment} ) '", has_code: false)
      :blank => {
        builder.blanks.push(builder.lines.size)
        builder.lines.push(Line { written: "", shown: "", around: [] })
      }
      :hidden => {
        builder.add("h()", has_code: true)
        edit line = builder.lines[builder.lines.size - 1]
        line.written.add(" {language.line_comment} #hide")
        line.is_hidden = true
      }
      :marker => builder.lines.push(Line {
        written: "{language.line_comment} #region",
        shown: none,
        around: [],
      })
    }
  }

  while not builder.open.is_empty() { builder.finish() }
  builder
}

// Returns each row's role and its first and last lines.
fn expected_rows(built: Builder, requested: Set<Size>) -> List<(Role, Int, Int)> {
  var kept = copy requested, size = -1
  while kept.size > size {
    size = kept.size
    for line in kept.keys() {
      for first in built.lines[line].around {
        kept.add(first)
        if built.closing_lines.get(first) is some(last) { kept.add(last) }
      }
    }
  }

  var visible = List<Size>(), rows = List<(Role, Int, Int)>()
  for index, line in built.lines {
    if line.shown is not none { visible.push(index) }
  }

  for run in visible.chunks_by(line => kept.has(line)) {
    if kept.has(run[0]) {
      for line in run {
        rows.push((if requested.has(line) { :requested } else { :enclosing }, line + 1, line + 1))
      }
    } else {
      is_shown = run.size == 1 and not built.lines[run[0]].is_hidden
      rows.push((if is_shown { :between } else { :omitted }, run[0] + 1, run[run.size - 1] + 1))
    }
  }

  rows
}

// A reader for just the delimiters that the JavaScript uses, which doesn't even share its syntax.
fn is_balanced(text: Str) -> Bool {
  var awaited = List<u8>(), rest = text.bytes
  while rest.first() is some(byte) {
    if skipped(rest) is some((open, close)) {
      rest = rest[open.size..].cut_bytes(close).1 else return false
      continue
    }

    if "([\{".bytes.find(byte) is some(kind) { awaited.push(")]\}"[kind]) }
    if ")]\}".has(byte) and awaited.pop() != byte { return false }
    rest = rest[1..]
  }

  awaited.is_empty()
}

const skips: List<(Text, Text)> = [
  ("//", "\n"),
  ("/*", "*/"),
  ("/", "/"),
  ("`", "`"),
  ("'", "'"),
  (`"\"`, `"`),
]

fn skipped(rest: [u8]) -> (Text, Text)? { skips.first_where(((open, _)) => rest.starts_with(open)) }

fn check(language: Language, steps: [Step], picks: [u8]) {
  built = build(language, steps)
  source = Source.new(built.lines.map(line => "{line.written}\n").join(""), language.syntax)
  expect source.unbalanced_line is none

  // Each line is tried alone, and then with the picked ones.
  for line in 0..built.lines.size {
    for more in [picks[..0], picks.first_items(3)] {
      lines = more.map(pick => Size(pick % built.lines.size)) + [line]
      excerpt = source.cut(lines.map(index => Part.lines(index + 1, index + 1)))
      expect excerpt.rows.map(row => (row.role, row.first_line, row.last_line))
        == expected_rows(built, Set.of(lines))

      for row in excerpt.rows {
        if row.role is not :omitted { expect row.text == built.lines[row.first_line - 1].shown }
      }

      if language == javascript { expect is_balanced(excerpt.text()) }
    }
  }
}

test "an excerpt has just the rows that the text's structure calls for" (
  steps: List<Step>,
  picks: List<u8>,
) {
  for language in [javascript] + others { check(language, steps, picks) }
}

test is_balanced {
  "f([\n// )\n])\n" => true
  "f([\n)]\n"       => false
  "])\n"            => false
  "f(\n"            => false
  "/* (\n"          => false
}
