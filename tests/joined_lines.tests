// An escape at the end of a line joins the next line to it.

import excerpts { Source }
import ../languages { c, python }
import ./helpers { around_here }

test "lines that are joined by escapes are kept whole, and are one statement" {
  syntax = excerpts.Syntax { escape: `\` }
  expect around_here("if a \\\nb \\\nc \\\nd:\n  HERE", syntax) == "if a \\\nb \\\nc \\\nd:\n  HERE"
  expect around_here("f:\n  a \\\nb\n  HERE", syntax) == "f:\n  ...\n  HERE"
  expect around_here("a\nb \\\\\nHERE", syntax) == "...\nHERE"
}

test "Python's lines can be joined" {
  expect around_here("a\nb\nc = d + \\\nHERE", python) == "...\nc = d + \\\nHERE"
}

test "an escape doesn't carry Python's comment on" {
  expect around_here("a\n# b \\\nHERE(\n)", python) == "...\nHERE(\n)"
}

test "an escape carries C's line comment on, so an excerpt can't start in the rest of it" {
  text = "a;\nb;\n// #define OLD \\\nHERE(\nc;\nd;"
  expect around_here(text, c) == "// ...\n// #define OLD \\\nHERE(\n// ..."
  expect Source.new(text, c).unbalanced_line is none
}

// C joins lines before it looks for anything else.
test "an escape joins lines of C in code, a directive, a string or a line comment" {
  (first, last) = each(
    ("a = b +", "c;"),
    ("#define A", "b"),
    (`a = "(`, `[";`),
    ("// (", "["),
    ("a; // (", "// ["),
    ("#define A // (", "[ /*"),
    (`// a\`, `"`),
  )

  joined = "{first}\\\n{"more \\\n".repeat(each(0..3))}{last}"
  source = Source.new("a;\nb;\n{joined}\nf(\n);", c)
  line = each(0..joined.lines().size) + 3
  expect source.unbalanced_line is none
  expect source.cut([:lines(line, line)]).text() == "// ...\n{joined}\n// ...\n"
}

test "a comment of C that's carried on isn't a marker, but one that it's carried on to is" {
  expect around_here("// #region HERE \\\nb", c) == "// #region HERE \\\nb"
  expect around_here("// HERE \\\n// #hide\nb", c) == "// HERE \\\n\n// ..."
}
