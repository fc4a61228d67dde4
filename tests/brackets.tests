import excerpts { BlockComment, Pair, Part, Quote, Source, Syntax, cut }
import ../languages { c }
import ./helpers { around_here, rows_for }

const braces = Syntax { brackets: [Pair("(", ")"), Pair("[", "]"), Pair(`{`, `}`)] }

test "each enclosing bracket is kept with its closing line, however it's indented" {
  expect around_here("a\nb\nf(\nc\nd\n[\nHERE\n]\ne\nf\n)\ng\nh", braces)
    == "...\nf(\n...\n[\nHERE\n]\n...\n)\n..."
}

test "a line that opens or closes a bracket brings its partner" {
  expect around_here("HERE(\n  a\n  b\n)", braces) == "HERE(\n  ...\n)"
  expect around_here("f(\n  a\n  b\n) HERE", braces) == "f(\n  ...\n) HERE"
}

test "a line that closes one bracket and opens another brings both partners" {
  expect around_here("if [\n  a\n  b\n] elif [\n  c\n  d\n] else [\n  HERE\n]", braces)
    == "if [\n  ...\n] elif [\n  ...\n] else [\n  HERE\n]"
}

test "a header that spans lines keeps its first and last" {
  expect around_here("def f(\n  a,\n  b,\n):\n  HERE", braces) == "def f(\n  ...\n):\n  HERE"
}

test "indentation counts inside brackets too" {
  expect around_here("switch [\ncase 1:\n  a\ncase 2:\n  HERE\ncase 3:\n  b\n]", braces)
    == "switch [\n...\ncase 2:\n  HERE\n...\n]"
}

test "a line inside brackets doesn't end a block outside them" {
  expect around_here("def f():\n  x = [\n1,\n]\n  HERE", braces) == "def f():\n  ...\n  HERE"
}

test "a closing line isn't under the last header inside its brackets" {
  expect around_here("f(\na\nb\n  ) HERE", braces) == "f(\n...\n  ) HERE"
}

test "words can be brackets, and can share a closer" {
  syntax = Syntax { brackets: [Pair("do", "end"), Pair("if", "end")] }
  expect around_here("do\nsend\ndone\nif\nHERE\nend\néend\nend_\nend", syntax)
    == "do\n...\nif\nHERE\nend\n...\nend"
}

test "the longest delimiter wins, and needn't be ASCII" {
  syntax = Syntax { brackets: [Pair("«", "»"), Pair("««", "!")] }
  expect Source.new("««a«b»!", syntax).unbalanced_line is none
}

test "unbalanced text is still cut, and its first flaw is reported" {
  expect around_here("f(\na]\nb\nHERE\n)", braces) == "f(\n...\nHERE\n)"
  expect around_here("f(\ng[\na\nb\n)\nHERE", braces) == "...\nHERE"
  expect around_here("f(\na\nb\nHERE", braces) == "f(\n...\nHERE"
  expect around_here("a\nb\n) c\n  HERE", braces) == "...\n) c\n  HERE"

  expect Source.new("(\n)", braces).unbalanced_line is none
  expect Source.new("(\n]\n)", braces).unbalanced_line == 2
  expect Source.new("(\n[\n)", braces).unbalanced_line == 2
  expect Source.new("(\n]", braces).unbalanced_line == 1
}

test "every excerpt of an unbalanced text says so, whichever lines are asked for" {
  text = `
    #ifdef WIDE
    void add(long n) {
    #else
    void add(int n) {
    #endif
        total += n;
    }
    `

  expect rows_for(6, text, c) == "1, 2, 3, 4, 5, 6, 7"
  parts: List<Part> = each([], [:lines(1, 1)], [:lines(6, 6)])
  expect cut(text, c, parts).unbalanced_line == 2
  expect Source.new(text, c).cut(parts).unbalanced_line == 2
  expect cut(text + `}`, c, parts).unbalanced_line is none
}

test "a delimiter that can't work is refused" {
  open = each("", " (", "a\nb", "..")
  expect Source.new("", Syntax { brackets: [Pair(open, ")")] }) fails :malformed(_)
  expect Source.new("", Syntax { brackets: [Pair("|", "|")] }) fails :ambiguous("|")
}

test "each of a syntax's other delimiters is checked too" {
  quote = Quote { open: "'", close: "'" }
  syntax = each(
    Syntax { line_comments: ["."] },
    Syntax { block_comments: [BlockComment { open: "/*", close: "." }] },
    Syntax { quotes: [Quote { ..quote, close: "." }] },
    Syntax { quotes: [Quote { ..quote, escape: "." }] },
    Syntax { ..braces, quotes: [Quote { ..quote, interpolation: Pair(".", ")") }] },
    Syntax { escape: "." },
    Syntax { endings: ["."] },
    Syntax { directive: "." },
  )

  expect Source.new("", syntax) fails :malformed(".")
}
