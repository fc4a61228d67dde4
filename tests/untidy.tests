// Cuts texts that nobody would write, with delimiters, markers and indentation thrown together.

import excerpts {
  BlockComment, ChangeRow, LineRange, Markers, Pair, Part, Quote, Reach, Source, Syntax,
}
import random
import ../languages
import ./diffs
import ./helpers { any_of, width_of }
import ./plain_reader

// It has what the others lack: words for brackets, a shared closer, an interpolation in a string of
// one line, and markers in another style.
const homemade = Syntax {
  brackets: [Pair("(", ")"), Pair("do", "end"), Pair("if", "end"), Pair("«", "»")],
  line_comments: ["--"],
  block_comments: [BlockComment { open: "(*", close: "*)", nests: true }],
  quotes: [
    Quote { open: `"`, close: `"`, escape: "^", interpolation: Pair("$(", ")") },
    Quote { open: "[[", close: "]]", escape: none, reach: :many_lines },
  ],
  escape: "^",
  clauses: ["else"],
  ellipsis: "(* ... *)",
  markers: Markers { start: "[START", end: "[END", after_name: "]", hide: "hide" },
}

const syntaxes: List<Syntax> = [
  languages.c,
  languages.go,
  languages.javascript,
  languages.json,
  languages.python,
  languages.rust,
  languages.yaml,
  homemade,
]

const pairs: List<(Text, Text)> = [
  ("(", ")"),
  (`{`, `}`),
  (`{`, `}`),
  ("/*", "*/"),
  (`"`, `"`),
  (`"""`, `"""`),
  ("`", "`"),
  (`${`, `}`),
  (`r#"`, `"#`),
  ("'", "'"),
  ("/", "/"),
  ("<a", ">"),
  ("a<", "/>"),
  ("[", "]"),
]

const in_tags: List<(Text, Text)> = [
  (" <a\n", "\n>"),
  (" <a<a> ", "/>"),
  (` <a a="`, `"`),
  ("a<a\na='", "'"),
  ("\n a=\"", "\"\n"),
  ("\na = '", "'\n"),
  (`a={`, `}`),
]

const scraps: List<Text> = [
  "\n",
  "\n",
  "\n",
  "\n",
  "\n  ",
  "\n  ",
  "\n\t",
  "\r\n",
  "\r",
  "\u{c}",
  "\u{b}",
  "\\\n",
  `\`,
  " ",
  "a",
  "é",
  ";",
  ",",
  "'",
  "\nelse",
  "\n, ",
  "?",
  "\n</",
  "\n- ",
  ": ",
  "\na: ",
  "#",
  "//",
  "// #hide\n",
  "/* #region */",
  "#endregion\n",
  "=",
  "!",
  "+",
  ".",
  " in ",
  " in",
  "http:",
  "https://",
]

// Each of these goes in a comment. Some are markers, and some only look like one.
const remarks: List<Text> = [
  "#hide",
  " #hide ",
  "hide",
  " #hide it",
  "region a",
  "region: a",
  "endregion = a",
  "region == a",
  " #region a ",
  "\t#endregion",
  " #regions",
  " see #region",
  " #region (\"",
  "[START a]",
  " [END] ",
  "[START a",
]

// Returns the pairs that most languages have, and then the syntax's own.
fn pairs_for(syntax: Syntax) -> List<(Text, Text)> {
  pairs
    + syntax.brackets.map(pair => ("{pair.open} ", " {pair.close}"))
    + syntax.block_comments.map(comment => (comment.open, comment.close))
    + syntax.quotes.first_items(6).map(quote => (quote.open, quote.close))
    + syntax.raw_prefixes.map(prefix => (" {prefix}\"{prefix}(", "){prefix}\""))
    + syntax.quotes.filter_map(quote => quote.interpolation).map(pair => (pair.open, pair.close))
    + if syntax.has_long_attributes { in_tags } else { [] }
}

fn comment(edit rng: random.Rng, syntax: Syntax) -> Text {
  remark = any_of(edit rng, remarks)
  if rng.below(2) == 0 and syntax.block_comments.first() is some(block) {
    whole = "{block.open}{remark}{block.close}"
    if rng.below(3) > 0 { return whole }
    before = any_of(edit rng, ["\n", "\n", "\n{whole}", "\n\{{whole}\} ", ""])
    return "{before}\{{whole}\}{any_of(edit rng, ["\n", ""])}"
  }

  "{syntax.line_comments[0]}{remark}\n"
}

fn jumble(edit rng: random.Rng, syntax: Syntax) -> Text {
  choices = pairs_for(syntax)
  var text = "", awaited = List<Text>()
  for _ in 0..rng.below(60) {
    match rng.below(15) {
      0..=2 => {
        (open, close) = any_of(edit rng, choices)
        text.add(open)
        awaited.push(close)
      }
      3 | 4 => text.add(awaited.pop() else "")
      5 => text.add(comment(edit rng, syntax))
      6 => text.add(syntax.escape else `\`)
      else => text.add(any_of(edit rng, scraps))
    }
  }

  text + awaited.reversed().join("")
}

// Asks for each line in turn, with one other, and judges each excerpt by the plain reader.
fn check_each_line(text: Str, syntax: Syntax, edit rng: random.Rng) {
  source = Source.new(text, syntax)
  original = plain_reader.read_text(text, syntax)
  expect source.unbalanced_line == original.flaws.min()
  expect source.line_count() == original.lines.size

  for index, line in original.lines {
    other = rng.below(source.line_count()) + 1
    parts: List<Part> = [:lines(index + 1, index + 1), :lines(other, other)]
    excerpt = source.cut(parts)
    expect excerpt.unbalanced_line == original.flaws.min()
    expect excerpt.rows.count(row => row.first_line == index + 1 and row.role is :requested)
      == if line.unmarked is none { 0 } else { 1 }

    for row in excerpt.rows {
      if row.role is not :omitted {
        expect row.text == original.lines[row.first_line - 1].unmarked
      }
    }

    if original.flaws.is_empty() {
      expect Source.new(excerpt.text(), syntax).unbalanced_line is none
      check_balanced(excerpt, original, syntax)
    }

    width = 10 + (index + other) % 12
    narrow = source.cut(parts, width: width)
    check_shortened(narrow, excerpt, width)
    if original.flaws.is_empty() and narrow != excerpt { check_balanced(narrow, original, syntax) }
  }
}

fn check_shortened(narrow: excerpts.Excerpt, whole: excerpts.Excerpt, width: Int) {
  expect narrow.rows.size == whole.rows.size and narrow.unbalanced_line == whole.unbalanced_line
  for index, row in narrow.rows {
    was = whole.rows[index]
    if not row.is_shortened {
      expect row == was
      continue
    }

    expect excerpts.Row { ..row, text: was.text, is_shortened: false } == was
    expect row.role is :enclosing | :between
    expect width_of(row.text) <= width < width_of(was.text)
    start = row.text.common_prefix(was.text)
    expect not start.trim_start().is_empty()
    expect row.text[start.trim_end_chars(".").size..].starts_with("...")
  }
}

// Each row has to start in the very brackets, strings and comments that it did in the text.
fn check_balanced(excerpt: excerpts.Excerpt, original: plain_reader.Reading, syntax: Syntax) {
  reread = plain_reader.read(excerpt.rows.map(row => (row.first_line, row.text)), syntax)
  expect reread.flaws == []
  expect reread.lines.map(line => line.open)
    == excerpt.rows.map(row => original.lines[row.first_line - 1].open)
  expect reread.lines.all(line => line.marker_count == 0)
}

test "a balanced text gives balanced excerpts, and any text gives the requested lines" (seed: u32) {
  var rng = random.new(seed)
  for syntax in syntaxes { check_each_line(jumble(edit rng, syntax), syntax, edit rng) }
}

// Otherwise the test above could pass with little to judge.
test "many jumbled texts are balanced and nested, and many have markers" {
  var rng = random.new(1), readings = List<plain_reader.Reading>()
  for index in 0..200 {
    syntax = syntaxes[index % syntaxes.size]
    readings.push(plain_reader.read_text(jumble(edit rng, syntax), syntax))
  }

  balanced = readings.filter(reading => reading.flaws.is_empty())
  expect balanced.count(reading => reading.lines.any(line => not line.open.is_empty())) >= 50
  expect readings.count(reading => reading.lines.any(line => line.marker_count > 0)) >= 50
}

test "many balanced jumbles have lines that are shortened, with delimiters after the dots" {
  var rng = random.new(1), texts = List<Text>()
  for index in 0..400 {
    syntax = syntaxes[index % syntaxes.size]
    source = Source.new(jumble(edit rng, syntax), syntax)
    if source.unbalanced_line is not none { continue }
    for line in 1..=source.line_count() {
      rows = source.cut([:lines(line, line)], width: 15).rows
      texts.extend(rows.filter(row => row.is_shortened).map(row => row.text))
    }
  }

  expect texts.count(text => text.ends_with("...")) >= 50
  expect texts.count(text => not text.ends_with("...")) >= 50
}

// Puts a pair around some lines, so that they're read in another way, or replaces some.
fn revise(edit lines: List<Text>, syntax: Syntax, edit rng: random.Rng) {
  first = rng.below(lines.size + 1)
  end = first + rng.below(lines.size + 1 - first)
  if rng.below(4) == 0 {
    lines.remove_range(first, min(end, first + 2))
    for line in reverse jumble(edit rng, syntax).lines().first_items(2) {
      lines.insert(first, line)
    }
  } else if rng.below(2) == 0 {
    lines.insert(first, "a")
  } else {
    choices = pairs_for(syntax)
    (open, close) = any_of(edit rng, choices)
    lines.insert(end, close.replace("\n", " "))
    lines.insert(first, open.replace("\n", " "))
  }
}

// Ends each line with CR LF, so that one which ends in a CR keeps it.
fn with_crlf(text: Str) -> Text { text.replace("\n", "\r\n") }

fn joined(lines: [Text]) -> Text { with_crlf(lines.map(line => "{line}\n").join("")) }

fn check_change(before: [Text], after: [Text], syntax: Syntax, context: Int) {
  edits = diffs.edits_between(before, after, at => at == context)
  diff = with_crlf(diffs.unified(edits, before, after))
  excerpt = excerpts.cut_change(joined(before), syntax, diff)
  removed = edits.filter(each => each.new_at is none).filter_map(each => each.old_at)
  added = edits.filter(each => each.old_at is none).filter_map(each => each.new_at)
  old_rows = excerpt.rows.filter_map(row => (row, try row.old_lines))
  new_rows = excerpt.rows.filter_map(row => (row, try row.new_lines))
  check_side(old_rows, removed, excerpt.old_unbalanced_line, joined(before), syntax)
  check_side(new_rows, added, excerpt.new_unbalanced_line, joined(after), syntax)
}

// Judges the rows that one text has, each with its lines in that text.
fn check_side(
  rows: [(ChangeRow, LineRange)],
  changed: [Size],
  unbalanced_line: Int?,
  text: Str,
  syntax: Syntax,
) {
  original = plain_reader.read_text(text, syntax)
  expect unbalanced_line == original.flaws.min()
  for index in 1..rows.size { expect rows[index - 1].1.last < rows[index].1.first }
  for index, line in original.lines {
    unmarked = line.unmarked else continue
    (row, _) = rows.first_where(((_, lines)) => lines.first <= index + 1 <= lines.last)
      else panic("a line is left out silently")
    expect row.kind is :gap or row.text == unmarked
    expect row.kind is :removed | :added or not changed.has(index)
  }

  // An ordinary cut of the lines that are shown has nothing to add.
  shown = rows.filter(((row, _)) => row.kind is not :gap).map(((_, lines)) => lines.first)
  ordinary = excerpts.cut(text, syntax, shown.map(line => excerpts.Part.lines(line, line)))
  expect ordinary.rows.count(row => row.role is :requested) == shown.size
  expect ordinary.rows.all(row => row.role is not :enclosing)
  if not original.flaws.is_empty() { return }

  // A gap may start inside what the gap before it opened, so only lines are held to their places.
  reread = plain_reader.read(rows.map(((row, lines)) => (lines.first, row.text)), syntax)
  expect reread.flaws == []
  expect reread.lines.all(line => line.marker_count == 0)
  for index, (row, lines) in rows {
    expect row.kind is :gap or reread.lines[index].open == original.lines[lines.first - 1].open
  }
}

test "a change is true to each text, and is balanced in each that is" (seed: u32) {
  var rng = random.new(seed)
  for syntax in syntaxes {
    before = jumble(edit rng, syntax).lines().map(line => "{line}")
    var after = copy before
    for _ in 0..4 {
      revise(edit after, syntax, edit rng)
      context = rng.below(2 * before.size + 1)
      check_change(before, after, syntax, context)
      check_change(after, before, syntax, context)
    }
  }
}

// With so few characters, one delimiter is often part of another.
const characters: List<Text> = ["(", ")", "a", "b", "é", "⍝", "/", "*", `\`, "'", "#", ".", "<"]

test "any syntax that's accepted gives balanced excerpts and the requested lines" (seed: u32) {
  var rng = random.new(seed), words = Set<Text>()
  while words.size < 10 {
    first = any_of(edit rng, characters)
    words.add(if rng.below(3) == 0 { first + any_of(edit rng, characters) } else { first })
  }

  // Only the first six have to differ, so the closers and the escape are drawn from all ten.
  all = words.keys()
  (bracket, line_comment) = (Pair(all[0], all[1]), all[2])
  block = BlockComment { open: all[3], close: any_of(edit rng, all), nests: rng.below(2) == 0 }
  quote = Quote {
    open: all[4],
    close: any_of(edit rng, all),
    escape: any_of(edit rng, all),
    reach: any_of(edit rng, Reach.all),
    interpolation: Pair(any_of(edit rng, all), bracket.close),
  }

  syntax = Syntax {
    brackets: [bracket],
    line_comments: [line_comment],
    block_comments: [block],
    quotes: [quote],
    escape: all[5],
    joins_comments: rng.below(2) == 0,
    markers: Markers { hide: "H" },
  }

  _ = Source.new("", syntax) catch _ { return }
  pieces = all + [
    " ",
    "\n",
    "\n",
    "{line_comment} H\n",
    "{block.open} H {block.close}",
    quote.open,
    quote.close,
  ]
  for _ in 0..20 {
    text = List.filled_by(rng.below(10), _ => any_of(edit rng, pieces)).join("")
    check_each_line(text, syntax, edit rng)
  }
}
