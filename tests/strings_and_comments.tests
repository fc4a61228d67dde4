import excerpts { BlockComment, Pair, Quote, Source, Syntax }
import ./helpers { around_here }

const language = Syntax {
  brackets: [Pair("(", ")")],
  line_comments: ["//"],
  block_comments: [
    BlockComment { open: "/*", close: "*/" },
    BlockComment { open: "(*", close: "*)", nests: true },
  ],
  quotes: [
    Quote { open: `"`, close: `"` },
    Quote { open: "'", close: "'", reach: :one_character },
    Quote { open: "<<", close: ">>", escape: none, reach: :many_lines },
  ],
  ellipsis: "/* ... */",
}

fn is_balanced(text: Str) -> Bool { Source.new(text, language).unbalanced_line is none }

test is_balanced {
  `f(")") // (`         => true
  `/* ( */ "\")" "\\"`  => true
  `"//" (`              => false
  `/* " */ ( /* " */`   => false
  `(* (* *) ) *)`       => true
  `/* /* */ )`          => false
  `'(' '\'' '\x41','('` => true
  `f('a, 'b) 'é','('`   => true
  `<<\>> << ( >>`       => true
  `f(5" wide)`          => true
  `/* a`                => false
  "<<a\n"               => false
  "\"a\\\nb\n\""        => false
}

test "once a quote has no end, the same quote is ordinary code for the rest of its line" {
  syntax = Syntax { ..language, quotes: [Quote { open: "#", close: ")", escape: "#" }] }
  expect Source.new("#)", syntax).unbalanced_line is none
  expect Source.new("##)", syntax).unbalanced_line == 1
}

test "an excerpt never starts inside a comment or a string, and a gap in one has plain dots" {
  (open, close) = each(("/*", "*/"), ("(*", "*)"), ("<<", ">>"))
  expect around_here("a\nb\nc {open}\n 1\n 2\n HERE\n 3\n 4\n{close}\nd\ne", language)
    == "/* ... */\nc {open}\n ...\n HERE\n ...\n{close}\n/* ... */"
}

test "a line that opens a string brings the line that closes it" {
  expect around_here("HERE <<\na\nb\n>>", language) == "HERE <<\n...\n>>"
}

test "a string that's carried on by escapes is kept whole, since a gap would end it" {
  text = "\"a\\\nb\\\nc\\\nHERE\\\nd\\\ne\\\nf\""
  expect around_here(text, language) == text
}

test "an escape before a stray CR carries a string on, as it will once an LF follows the CR" {
  expect not is_balanced("\"a\\\r\r\nb")
  expect not is_balanced("\"a\\\r")
  expect around_here("HERE \"a\\\r\r\nb\\\nc\"", language) == "HERE \"a\\\r\nb\\\nc\""
}

test "the indentation in a string doesn't end a block, or start one" {
  expect around_here("def f:\n  <<\na\n>>\n  HERE", language) == "def f:\n  /* ... */\n  HERE"
  expect around_here("<<\na\nb\n  HERE\n>>", language) == "<<\n...\n  HERE\n>>"
}

test "a comment at the margin doesn't end a block, and is inside it" {
  expect around_here("def f:\n// a\n  b\n  HERE", language) == "def f:\n  /* ... */\n  HERE"
  expect around_here("def f:\n  a\n  b\n// HERE\n  c", language)
    == "def f:\n  /* ... */\n// HERE\n  c"
}

test "a comment at the end of a block is inside it" {
  expect around_here("def f:\n  a\n  b\n  // HERE\nc", language)
    == "def f:\n  /* ... */\n  // HERE\nc"
}

test "an ellipsis that would unbalance an excerpt is refused" {
  ellipsis = each("(...", "/* ...", "...\n", "a\nb", "", `"...\`)
  expect Source.new("", Syntax { ..language, ellipsis }) fails :bad_ellipsis(_)
}
