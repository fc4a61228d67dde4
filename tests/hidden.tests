import excerpts { Pair, Syntax }
import ./helpers { around_here }

const language = Syntax { brackets: [Pair("(", ")")], line_comments: ["//"] }

test "a gap of one hidden line gets an ellipsis" {
  line = each("  x // #hide", "// #hide\n  x", "// #hide\n// #region\n  x", "  x // #hide  ")
  expect around_here("HERE\n{line}\nHERE", language) == "HERE\n  ...\nHERE"
}

test "a marker hides just one line" {
  expect around_here("// #hide\nHERE\nx\nHERE // #hide\ny", language) == "HERE\nx\nHERE\ny"
}

test "a comment that says more isn't a marker" {
  expect around_here("HERE\nx // #hide it", language) == "HERE\nx // #hide it"
}

test "a hidden line is still shown if it's requested, or if it encloses one that is" {
  expect around_here("f( // #hide\n  HERE // #hide\n) // #hide", language) == "f(\n  HERE\n)"
}

test "the caller can hide lines and regions too" {
  text = "a\nb\n// #region r\nc\n// #endregion\n"
  expect excerpts.cut(text, language, [:lines(2, 2)], hidden: [:lines(1, 2)]).text()
    == "...\nb\nc\n"

  expect excerpts.cut(text, language, [:lines(2, 2)], hidden: [:region("r")]).text()
    == "a\nb\n...\n"

  expect excerpts.cut(text, language, [], hidden: [:region("s")]) fails :no_such_region("s")
}
