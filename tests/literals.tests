import excerpts { Pair, Quote, Source, Syntax }
import ./helpers { around_here }

const template = Quote { open: "'", close: "'", interpolation: Pair("$(", ")") }

const language = Syntax {
  brackets: [Pair("(", ")"), Pair("[", "]")],
  line_comments: ["//"],
  quotes: [template, Quote { ..template, open: `"`, close: `"`, reach: :many_lines }],
  has_regex_literals: true,
  ellipsis: "// ...",
}

fn is_balanced(text: Str) -> Bool { Source.new(text, language).unbalanced_line is none }

test is_balanced {
  `"a $(f("(")) ["`      => true
  `"a \$( b"`            => true
  `"a $([) b"`           => false
  "'a $(\nb\n) c'"       => true
  `x = /[/(]\/'/`        => true
  `return /(/`           => true
  `/(/.test(x)`          => true
  `f(!/(/)`              => true
  `(a / b) / c`          => true
  `(a.in / b) / c`       => true
  `(a! / b) / c`         => true
  "(a\n/ b) / c"         => true
  `(</a>)</b>`           => true
  "(<a\n/>)</b>"         => true
  "(<a\n/> // )\n)"      => true
  "(\n/>[(]/g,\n/>\\(/)" => true
  "'[ $(\nb\n) c'"       => true
  `/a*/.test(b / c)`     => true
  "x = /\ny = /(/"       => true
  `x = /(`               => false
}

test "code in a string has its own ellipsis" {
  expect around_here("\"a\nb\nc\n$(\n1\n2\nHERE\n)\"", language)
    == "\"a\n...\n$(\n// ...\nHERE\n)\""
}

test "an interpolation has to end with a bracket's closer" {
  expect Source.new("", Syntax { quotes: [template] }) fails :unknown_closer(")")
}

test "a line with only a pattern has code, so it can be a header" {
  expect around_here("a\nb\n/c/\n  HERE", language) == "// ...\n/c/\n  HERE"
}
