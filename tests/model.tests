// Builds texts whose structure is known without reading them, and compares each excerpt with what
// the spec's words give for that structure.

import excerpts { Part, Role, Source }
import ../languages

table Block | open: Str     | close: Str | margin: Str | is_text: Bool {
  braces    | `if (a[0]) {` | `}`        | "  "        | false
  flat_call | "f(["         | "])"       | ""          | false
  indented  | "case '(':"   | ""         | "\t"        | false
  comment   | `/* {{`       | "*/"       | " "         | true
  string    | "s = `)"      | "`"        | ""          | true
}

type Step = open(Block) | close | otherwise | plain | hidden | marker

// `around` has the first line of each block that the line opens, closes or is in.
data Line { written: Text, shown: Text?, around: List<Size>, is_hidden: Bool = false }

type Builder {
  lines: List<Line> = [],
  open: List<(Block, Size)> = [],
  closing_lines: Map<Size, Size> = Map(),
}

fn Builder.add(edit self, code: Str, is_hidden: Bool = false) {
  shown = "{@open.map(((block, _)) => "{block.margin}").join("")}{code}"
  written = if is_hidden { "{shown} // #hide" } else { shown }
  @lines.push(Line { written, shown, around: @open.map(((_, line)) => line), is_hidden })
}

fn Builder.start(edit self, block: Block, code: Str) {
  @add(code)
  @open.push((block, @lines.size - 1))
  @lines[@lines.size - 1].around.push(@lines.size - 1)
}

fn Builder.finish(edit self, then_else: Bool = false) {
  (block, first) = @open.pop() else return
  if block is :indented { return }
  if then_else and block is :braces { @start(block, `} else {`) } else { @add(block.close) }
  @lines[@lines.size - 1].around.push(first)
  @closing_lines[first] = @lines.size - 1
}

fn build(steps: [Step]) -> Builder {
  var builder = Builder {}
  for step in steps {
    in_text = builder.open.last() is some((block, _)) and block.is_text
    match step {
      :close => builder.finish()
      :otherwise => builder.finish(then_else: true)
      :open(_) | :plain | :hidden | :marker if in_text => builder.add(`} " ( // #region x`)
      :open(block) => builder.start(block, block.open)
      :plain => builder.add(`g("\")", /[{]/) // }`)
      :hidden => builder.add("h()", is_hidden: true)
      :marker => builder.lines.push(Line { written: "/* #region */", shown: none, around: [] })
    }
  }

  while not builder.open.is_empty() { builder.finish() }
  builder
}

// Returns each row's role and its first and last lines.
fn expected_rows(built: Builder, requested: Set<Size>) -> List<(Role, Int, Int)> {
  var kept = copy requested, size = -1
  while kept.size > size {
    size = kept.size
    for line in kept.keys() {
      for first in built.lines[line].around {
        kept.add(first)
        if built.closing_lines.get(first) is some(last) { kept.add(last) }
      }
    }
  }

  var visible = List<Size>(), rows = List<(Role, Int, Int)>()
  for index, line in built.lines {
    if line.shown is not none { visible.push(index) }
  }

  for run in visible.chunks_by(line => kept.has(line)) {
    if kept.has(run[0]) {
      for line in run {
        rows.push((if requested.has(line) { :requested } else { :enclosing }, line + 1, line + 1))
      }
    } else {
      is_shown = run.size == 1 and not built.lines[run[0]].is_hidden
      rows.push((if is_shown { :between } else { :omitted }, run[0] + 1, run[run.size - 1] + 1))
    }
  }

  rows
}

// A reader for just the delimiters that these texts use, which shares nothing with the package.
fn is_balanced(text: Str) -> Bool {
  var awaited = List<u8>(), rest = text.bytes
  while rest.first() is some(byte) {
    if skipped(rest) is some((open, close)) {
      rest = rest[open.size..].cut_bytes(close).1 else return false
      continue
    }

    if "([\{".bytes.find(byte) is some(kind) { awaited.push(")]\}"[kind]) }
    if ")]\}".has(byte) and awaited.pop() != byte { return false }
    rest = rest[1..]
  }

  awaited.is_empty()
}

const skips: List<(Text, Text)> = [
  ("//", "\n"),
  ("/*", "*/"),
  ("/", "/"),
  ("`", "`"),
  ("'", "'"),
  (`"\"`, `"`),
]

fn skipped(rest: [u8]) -> (Text, Text)? { skips.first_where(((open, _)) => rest.starts_with(open)) }

test "an excerpt has just the rows that the text's structure calls for" (
  steps: List<Step>,
  picks: List<u8>,
) {
  built = build(steps)
  source = Source.new(built.lines.map(line => "{line.written}\n").join(""), languages.javascript)
  expect source.unbalanced_line is none

  // Each line is tried alone, and then with the picked ones.
  for line in 0..built.lines.size {
    for others in [picks[..0], picks.first_items(3)] {
      lines = others.map(pick => Size(pick % built.lines.size)) + [line]
      excerpt = source.cut(lines.map(index => Part.lines(index + 1, index + 1)))
      expect excerpt.rows.map(row => (row.role, row.first_line, row.last_line))
        == expected_rows(built, Set.of(lines))

      for row in excerpt.rows {
        if row.role is not :omitted { expect row.text == built.lines[row.first_line - 1].shown }
      }

      expect is_balanced(excerpt.text())
    }
  }
}

test is_balanced {
  "f([\n// )\n])\n" => true
  "f([\n)]\n"       => false
  "])\n"            => false
  "f(\n"            => false
  "/* (\n"          => false
}
