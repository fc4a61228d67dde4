// C++'s raw strings, with what has to be shown taken from the language's grammar.

import excerpts { Source, Syntax }
import random
import ../languages { c }
import ./helpers { any_of, around_here, listed, rows_for }

test "a line of a raw string with its own delimiter brings the string's ends" {
  text = `
    void help() {
        begin();
        flush();
        auto s = R"md(
    Usage:
      1) open the file
      2) pick the lines
      3) cut them
      4) print them
      5) stop
    )md";
        show(s);
        end();
    }
    `

  expect rows_for(8, text, c) == "1, (2-3), 4, (5-7), 8, (9-10), 11, (12-13), 14"
  expect rows_for(13, text, c) == "1, (2-12), 13, 14"

  excerpt = excerpts.cut(text, c, [:lines(8, 8)])
  expect excerpt.unbalanced_line is none
  expect excerpt.rows.filter(row => row.role is :omitted).map(row => row.text.trim())
    == ["// ...", "...", "...", "// ..."]
}

test "a marker in a raw string is left alone, and another delimiter doesn't end the string" {
  text = `
    auto s = u8R"x(
    f(")")
    // #region r
    )y"
    )x";
    `

  source = Source.new(text, c)
  expect source.region_names().is_empty() and source.unbalanced_line is none
  expect source.cut([:lines(3, 3)]).text() == "{text}\n"
}

test "a raw string of C++ may have an encoding's prefix" {
  prefix = each("", "L", "u", "U", "u8")
  expect around_here("s = {prefix}R\"(\na)\nb\nHERE\n)\";", c)
    == "s = {prefix}R\"(\n...\nHERE\n)\";"
}

// These are all that C++ allows in a delimiter, apart from the other letters and digits.
const delimiter_characters = `xyR8_{}[]#<>%:;.?*+-/^&|~!=,"'$@` + "`"

// The "@" stands for the string's own delimiter.
const scraps: List<Text> = [
  "(",
  ")",
  `{`,
  `}`,
  `"`,
  "'",
  `\`,
  "/*",
  "*/",
  "// #region a",
  "/* #hide */",
  "#if",
  " ",
  "é",
  `R"y(`,
  `R"@(`,
  `)"`,
  ")@",
  `@"`,
  `)@x"`,
  `)x@"`,
]

fn any_delimiter(edit rng: random.Rng) -> Text {
  sizes = [0, 1, 2, 16, rng.below(17)]
  size = any_of(edit rng, sizes)
  List.filled_by(size, _ => "{Char(any_of(edit rng, delimiter_characters.bytes))}").join("")
}

// Returns any line that doesn't end a string with this delimiter.
fn any_contents(edit rng: random.Rng, delimiter: Str) -> Text {
  loop {
    line = List.filled_by(rng.below(5), _ => any_of(edit rng, scraps)).join("")
    contents = line.replace("@", delimiter)
    if not contents.contains("){delimiter}\"") { return contents }
  }
}

// Returns a raw string of this many lines.
fn any_raw_string(edit rng: random.Rng, line_count: Size) -> Text {
  prefix = any_of(edit rng, ["", "L", "u", "U", "u8"])
  delimiter = any_delimiter(edit rng)
  contents = List.filled_by(line_count, _ => any_contents(edit rng, delimiter)).join("\n")
  "{prefix}R\"{delimiter}({contents}){delimiter}\""
}

test "a raw string ends just at its own closer, and nothing in it counts" (seed: u32) {
  var rng = random.new(seed)
  strings = [1, 7, 1].map(line_count => any_raw_string(edit rng, line_count)).join(", ")
  source = Source.new("f(\na,\nb,\n{strings}, // #hide\nc,\nd\n);", c)
  expect source.unbalanced_line is none and source.region_names().is_empty()
  expect source.cut([:lines(1, 13)]).text() == "f(\na,\nb,\n{strings},\nc,\nd\n);\n"
  expect listed(source.cut([:lines(7, 7)])) == "1, (2-3), 4, (5-6), 7, (8-9), 10, (11-12), 13"
  expect listed(source.cut([:lines(12, 12)])) == "1, (2-11), 12, 13"
}

test "a string that C++ wouldn't take for a raw one ends at its next quote" {
  start = each(
    `R"0123456789abcdefg`,
    `R"a b`,
    "R\"a\tb",
    `R"a)`,
    `R"a\n`,
    `R"é`,
    `R "x`,
    `r"x`,
    `FOR"x`,
    `u16R"x`,
  )

  text = "f({start}(\");\ng(R\"x\"\n);"
  expect Source.new(text, c).unbalanced_line is none
  expect rows_for(3, text, c) == "1, 2, 3"
}

test "a raw string that's never closed makes its text unbalanced" {
  expect Source.new("a;\nR\"x()\"\n)y\";", c).unbalanced_line == 2
}

test "a syntax of the caller's can ask for raw strings, and has only its quotes unless it does" {
  (delimited, bare) = ("R\"x(\na\n)\nb\nc\n)x\"", "R\"(\na\n)\nb\nc\n)\"")
  expect rows_for(4, delimited, Syntax { raw_prefixes: ["R"] }) == "1, (2-3), 4, 5, 6"
  expect rows_for(4, bare, Syntax { raw_prefixes: ["R"] }) == "1, (2-3), 4, 5, 6"
  expect rows_for(4, delimited, Syntax { quotes: c.quotes }) == "(1-3), 4, (5-6)"
  expect rows_for(4, bare, Syntax { quotes: c.quotes }) == "1, (2-3), 4, 5, 6"
}
