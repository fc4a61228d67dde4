import excerpts { Pair, Syntax }
import ../languages { c, javascript, python, rust }
import ./helpers { around_here }

const language = Syntax {
  brackets: [Pair("(", ")"), Pair("<", ">")],
  line_comments: ["//"],
  clauses: ["elif", "else", "where"],
  endings: ["fi"],
  block_opener: "<",
}

test "a clause brings the clauses before it, but not those after" {
  expect around_here("if\n  a\n  b\nelif\n  c\n  d\nelif\n  HERE\nelse\n  e", language)
    == "if\n  ...\nelif\n  ...\nelif\n  HERE\n..."
}

test "each language's clauses bring the statement that they carry on" {
  (syntax, word) = each(
    (c, "else"),
    (c, "catch"),
    (javascript, "else"),
    (javascript, "catch"),
    (javascript, "finally"),
    (python, "else"),
    (python, "finally"),
    (rust, "else"),
  )

  expect around_here("try\n  a\n  b\n{word} HERE", syntax).starts_with("try\n")
}

test "a header brings its ending, with the clauses on the way" {
  expect around_here("if\n  HERE\nelse\n  a\n  b\nfi\nif\nfi", language)
    == "if\n  HERE\nelse\n  ...\nfi\n..."
}

test "an ending brings its header" {
  expect around_here("a\nb\nif\n  c\n  d\nfi HERE", language) == "...\nif\n  ...\nfi HERE"
}

test "a clause is a whole word, and only carries on a statement at its own indentation" {
  expect around_here("a\nb\nfile HERE", language) == "...\nfile HERE"
  expect around_here("a\n    b\n    c\n  else HERE", language) == "a\n    ...\n  else HERE"
  expect around_here("a\nb\nf(\nelse HERE\n)", language) == "...\nf(\nelse HERE\n)"
}

test "a comment before a clause is part of the statement" {
  expect around_here("if\n  a\n  b\n// HERE\nelse", language) == "if\n  ...\n// HERE\nelse"
}

test "a block brings the header on the line before it" {
  expect around_here("a;\nb;\nf(\n  x,\n  y\n) // why;\n<\n  HERE\n>", language)
    == "...\nf(\n  ...\n) // why;\n<\n  HERE\n>"

  expect around_here("a;\nb;\nfn f()\nwhere\n  A,\n  B,\n<\n  HERE\n>", language)
    == "...\nfn f()\nwhere\n  ...\n<\n  HERE\n>"
}

test "a block stands alone after a statement, an item or another block" {
  end = each(";", ",", `}`)
  expect around_here("a\nb{end}\n<\n  HERE\n>", language) == "...\n<\n  HERE\n>"
}
