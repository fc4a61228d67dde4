// Cuts texts that nobody would write, with delimiters, markers and indentation thrown together.

import excerpts { BlockComment, Markers, Pair, Quote, Reach, Source, Syntax }
import random
import ../languages
import ./plain_reader

// It has what the others lack: words for brackets, a shared closer, an interpolation in a string of
// one line, and markers in another style.
const homemade = Syntax {
  brackets: [Pair("(", ")"), Pair("do", "end"), Pair("if", "end"), Pair("«", "»")],
  line_comments: ["--"],
  block_comments: [BlockComment { open: "(*", close: "*)", nests: true }],
  quotes: [
    Quote { open: `"`, close: `"`, escape: "^", interpolation: Pair("$(", ")") },
    Quote { open: "[[", close: "]]", escape: none, reach: :many_lines },
  ],
  escape: "^",
  clauses: ["else"],
  ellipsis: "(* ... *)",
  markers: Markers { start: "[START", end: "[END", after_name: "]", hide: "hide" },
}

const syntaxes: List<Syntax> = [
  languages.c,
  languages.go,
  languages.javascript,
  languages.json,
  languages.python,
  languages.rust,
  languages.yaml,
  homemade,
]

const pairs: List<(Text, Text)> = [
  ("(", ")"),
  (`{`, `}`),
  (`{`, `}`),
  ("/*", "*/"),
  (`"`, `"`),
  (`"""`, `"""`),
  ("`", "`"),
  (`${`, `}`),
  (`r#"`, `"#`),
  ("'", "'"),
  ("/", "/"),
  ("<a", ">"),
  ("a<", "/>"),
  ("[", "]"),
]

const scraps: List<Text> = [
  "\n",
  "\n",
  "\n",
  "\n",
  "\n  ",
  "\n  ",
  "\n\t",
  "\r\n",
  "\r",
  "\u{c}",
  "\u{b}",
  "\\\n",
  `\`,
  " ",
  "a",
  "é",
  ";",
  ",",
  "'",
  "\nelse",
  "\n, ",
  "?",
  "\n</",
  "\n- ",
  ": ",
  "\na: ",
  "#",
  "//",
  "// #hide\n",
  "/* #region */",
  "#endregion\n",
  "=",
  "!",
  "+",
  ".",
  " in ",
  " in",
  "http:",
  "https://",
]

// Each of these goes in a comment. Some are markers, and some only look like one.
const remarks: List<Text> = [
  "#hide",
  " #hide ",
  "hide",
  " #hide it",
  "region a",
  "region: a",
  "endregion = a",
  "region == a",
  " #region a ",
  "\t#endregion",
  " #regions",
  " see #region",
  " #region (\"",
  "[START a]",
  " [END] ",
  "[START a",
]

// Returns the pairs that most languages have, and then the syntax's own.
fn pairs_for(syntax: Syntax) -> List<(Text, Text)> {
  pairs
    + syntax.brackets.map(pair => ("{pair.open} ", " {pair.close}"))
    + syntax.block_comments.map(comment => (comment.open, comment.close))
    + syntax.quotes.first_items(6).map(quote => (quote.open, quote.close))
    + syntax.raw_prefixes.map(prefix => (" {prefix}\"{prefix}(", "){prefix}\""))
    + syntax.quotes.filter_map(quote => quote.interpolation).map(pair => (pair.open, pair.close))
}

fn comment(edit rng: random.Rng, syntax: Syntax) -> Text {
  remark = remarks[rng.below(remarks.size)]
  if rng.below(2) == 0 and syntax.block_comments.first() is some(block) {
    whole = "{block.open}{remark}{block.close}"
    if rng.below(3) > 0 { return whole }
    before = any_of(edit rng, ["\n", "\n", "\n{whole}", "\n\{{whole}\} ", ""])
    return "{before}\{{whole}\}{any_of(edit rng, ["\n", ""])}"
  }

  "{syntax.line_comments[0]}{remark}\n"
}

fn jumble(edit rng: random.Rng, syntax: Syntax) -> Text {
  choices = pairs_for(syntax)
  var text = "", awaited = List<Text>()
  for _ in 0..rng.below(60) {
    match rng.below(15) {
      0..=2 => {
        (open, close) = choices[rng.below(choices.size)]
        text.add(open)
        awaited.push(close)
      }
      3 | 4 => text.add(awaited.pop() else "")
      5 => text.add(comment(edit rng, syntax))
      6 => text.add(syntax.escape else `\`)
      else => text.add(scraps[rng.below(scraps.size)])
    }
  }

  text + awaited.reversed().join("")
}

// Asks for each line in turn, with one other, and judges each excerpt by the plain reader.
fn check_each_line(text: Str, syntax: Syntax, edit rng: random.Rng) {
  source = Source.new(text, syntax)
  original = plain_reader.read_text(text, syntax)
  expect source.unbalanced_line == original.flaws.min()
  expect source.line_count() == original.lines.size

  for index, line in original.lines {
    other = rng.below(source.line_count()) + 1
    excerpt = source.cut([:lines(index + 1, index + 1), :lines(other, other)])
    expect excerpt.unbalanced_line == original.flaws.min()
    expect excerpt.rows.count(row => row.first_line == index + 1 and row.role is :requested)
      == if line.unmarked is none { 0 } else { 1 }

    for row in excerpt.rows {
      if row.role is not :omitted {
        expect row.text == original.lines[row.first_line - 1].unmarked
      }
    }

    if original.flaws.is_empty() {
      expect Source.new(excerpt.text(), syntax).unbalanced_line is none
      check_balanced(excerpt, original, syntax)
    }
  }
}

// Each row has to start in the very brackets, strings and comments that it did in the text.
fn check_balanced(excerpt: excerpts.Excerpt, original: plain_reader.Reading, syntax: Syntax) {
  reread = plain_reader.read(excerpt.rows.map(row => (row.first_line, row.text)), syntax)
  expect reread.flaws == []
  expect reread.lines.map(line => line.open)
    == excerpt.rows.map(row => original.lines[row.first_line - 1].open)
  expect reread.lines.all(line => line.marker_count == 0)
}

test "a balanced text gives balanced excerpts, and any text gives the requested lines" (seed: u32) {
  var rng = random.new(seed)
  for syntax in syntaxes { check_each_line(jumble(edit rng, syntax), syntax, edit rng) }
}

// Otherwise the test above could pass with little to judge.
test "many jumbled texts are balanced and nested, and many have markers" {
  var rng = random.new(1), readings = List<plain_reader.Reading>()
  for index in 0..200 {
    syntax = syntaxes[index % syntaxes.size]
    readings.push(plain_reader.read_text(jumble(edit rng, syntax), syntax))
  }

  balanced = readings.filter(reading => reading.flaws.is_empty())
  expect balanced.count(reading => reading.lines.any(line => not line.open.is_empty())) >= 50
  expect readings.count(reading => reading.lines.any(line => line.marker_count > 0)) >= 50
}

// With so few characters, one delimiter is often part of another.
const characters: List<Text> = ["(", ")", "a", "b", "é", "⍝", "/", "*", `\`, "'", "#", ".", "<"]

fn any_of(edit rng: random.Rng, choices: [Text]) -> Text { choices[rng.below(choices.size)] }

test "the same holds for any syntax that's accepted" (seed: u32) {
  var rng = random.new(seed), words = Set<Text>()
  while words.size < 10 {
    first = any_of(edit rng, characters)
    words.add(if rng.below(3) == 0 { first + any_of(edit rng, characters) } else { first })
  }

  // Only the first six have to differ, so the closers and the escape are drawn from all ten.
  all = words.keys()
  (bracket, line_comment) = (Pair(all[0], all[1]), all[2])
  block = BlockComment { open: all[3], close: any_of(edit rng, all), nests: rng.below(2) == 0 }
  quote = Quote {
    open: all[4],
    close: any_of(edit rng, all),
    escape: any_of(edit rng, all),
    reach: Reach.all[rng.below(3)],
    interpolation: Pair(any_of(edit rng, all), bracket.close),
  }

  syntax = Syntax {
    brackets: [bracket],
    line_comments: [line_comment],
    block_comments: [block],
    quotes: [quote],
    escape: all[5],
    joins_comments: rng.below(2) == 0,
    markers: Markers { hide: "H" },
  }

  _ = Source.new("", syntax) catch _ { return }
  pieces = all + [
    " ",
    "\n",
    "\n",
    "{line_comment} H\n",
    "{block.open} H {block.close}",
    quote.open,
    quote.close,
  ]
  for _ in 0..20 {
    text = List.filled_by(rng.below(10), _ => any_of(edit rng, pieces)).join("")
    check_each_line(text, syntax, edit rng)
  }
}
