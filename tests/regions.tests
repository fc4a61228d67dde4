import excerpts { BlockComment, Markers, Pair, Quote, Source, Syntax }
import ../languages { python, yaml }

const language = Syntax {
  brackets: [Pair("(", ")")],
  line_comments: ["//", "#"],
  block_comments: [BlockComment { open: "/*", close: "*/", nests: true }],
  quotes: [Quote { open: `"`, close: `"`, reach: :many_lines }],
}

fn region(name: Str, text: Str) -> Text { excerpts.cut(text, language, [:region(name)]).text() }

test "a region is cut without its markers, and keeps its line numbers" {
  text = "f(\n  a\n  b\n  // #region one\n  c\n  // #endregion one\n  d\n  e\n)"
  expect excerpts.cut(text, language, [:region("one")]).numbered()
    == "1 | f(\n  |   ...\n5 |   c\n  |   ...\n9 | )\n"
}

test "a marker can be in any kind of comment, and its name can have spaces" {
  start = each("//#region a b", "/* #region a b */ ", "# #region  a b", "#region a b")
  expect region("a b", "{start}\nx\n#endregion\n") == "x\n"
}

test "a name may start with a symbol, unless the comment could be code" {
  (start, name) = each(("#region == a ==", "== a =="), ("#region -a", "-a"), ("// #region:a", ":a"))
  expect region(name, "{start}\nx\n#endregion\n") == "x\n"
}

test "a marker after code is taken off, and that line is in the region" {
  expect region("a", "1\n2\nx  // #region a\ny /* why */ /* #endregion */ // #region b\n3\n4")
    == "...\nx\ny /* why */\n...\n"
}

test "taking a marker off doesn't leave an escape at the end of the line" {
  expect region("a", "x \\ // #region a\n#endregion") == "x \\ \n"
}

test "a marker is taken off any kind of line that ends in code" {
  (before, line, after) = each(
    ("", "f(", "\n)"),
    ("f(\n", ")", ""),
    ("", `x = "// #region b"`, ""),
    ("\"a\n", `b"`, ""),
    ("/* a\n", "b */", ""),
    ("", "/* /* a */ */", ""),
    ("", "\té", ""),
  )

  marker = each("// #region a", " #region a", "\t/* #region a */ ", "/*#hide*//*#region a*/\r")
  expect region("a", "{before}{line}{marker}{after}\n#endregion") == "{before}{line}{after}\n"
}

test "a line with only a marker is left empty, if an escape joins it to the line before" {
  syntax = Syntax { ..language, escape: `\` }
  expect excerpts.cut("a \\\n// #hide\nb", syntax, [:lines(1, 3)]).text() == "a \\\n\nb\n"
  expect excerpts.cut("a \\\n// #hide\nb", syntax, [:lines(1, 1)]).text() == "a \\\n\n...\n"
}

test "taking a marker off doesn't make a delimiter of a word, or unmake a string" {
  words = Syntax { brackets: [Pair("do", "end")], line_comments: ["⍝"] }
  expect excerpts.cut("do⍝ #hide\nx ⍝ #hide", words, [:lines(1, 2)]).text() == "do⍝ #hide\nx\n"

  // Without what follows it, the "<" starts no string, and the "(" would start a comment.
  quote = Quote { open: "<", close: "(", reach: :one_character }
  odd = Syntax { block_comments: [BlockComment { open: "(", close: ")" }], quotes: [quote] }
  expect excerpts.cut("<(( #hide )", odd, [:lines(1, 1)]).text() == "<(( #hide )\n"
}

test "taking a marker off doesn't unmake a string whose escape starts with its closer" {
  quote = Quote { open: "<<", close: "<", escape: "<<", reach: :one_character }
  odd = Syntax { block_comments: [BlockComment { open: "<", close: "(" }], quotes: [quote] }
  source = Source.new("<<<< #hide (", odd)
  expect source.unbalanced_line is none
  expect Source.new(source.cut([:lines(1, 1)]).text(), odd).unbalanced_line is none
}

test "taking a marker off doesn't unmake a string whose one character starts an interpolation" {
  quote = Quote { open: "<", close: "!", reach: :one_character, interpolation: Pair("[", ")") }
  odd = Syntax { brackets: [Pair("(", ")")], line_comments: ["!"], quotes: [quote] }
  source = Source.new("<[! #hide\n)!", odd)
  expect source.unbalanced_line is none
  expect Source.new(source.cut([:lines(1, 2)]).text(), odd).unbalanced_line is none
}

test "what only looks like a marker is left alone" {
  line = each(
    `"// #region a"`,
    "\"\n// #region a\n\"",
    "/*\n/* #region a */\n*/",
    "/* #region a */ x",
    "// #regions",
    "link: docs#region",
    "// see #region a",
  )

  source = Source.new(line, language)
  expect source.region_names().is_empty()
  expect source.cut([:lines(1, source.line_count())]).text() == "{line}\n"
}

test "a setting named region that's commented out isn't a marker" {
  (syntax, line) = each((yaml, "#region: us-east-1"), (python, `#region = "us-east-1"`))
  text = "#region setup\na\n{line}\nb\n#endregion"
  expect excerpts.cut(text, syntax, [:lines(2, 4)]).text() == "a\n{line}\nb\n"
  expect excerpts.cut(text, syntax, [:region("setup")]).text() == "a\n{line}\nb\n"
}

type Symbol = u8 where '!' <= it <= '~'

// It's written from the side of someone whose variable happens to have a marker's name.
test "commenting code out never makes a marker of it" (symbol: Symbol) {
  name = each("region", "endregion", "hide")
  rest = each("{Char(symbol)}", "{Char(symbol)} a", " = {Char(symbol)}", "\t=a{Char(symbol)}")
  line = each("", "  ", "x ") + "#{name}{rest}"
  expect excerpts.cut(line, language, [:lines(1, 1)]).text() == "{line}\n"
}

test "regions can nest and overlap, and an end with no name ends the latest" {
  text = "#region a\n1\n#region b\n2\n#region c\n3\n#endregion b\n4\n#endregion\n5\n#endregion"
  expect region("a", text) == "1\n2\n3\n4\n5\n"
  expect region("c", text) == "...\n3\n4\n5\n"
  expect excerpts.cut(text, language, [:region("b")]).rows.map(row => row.role)
    == [:between, :requested, :requested, :omitted]

  expect Source.new(text, language).region_names() == ["a", "b", "c"]
}

test "a name can be used again, even inside itself" {
  text = "#region a\n1\n#region a\n#endregion\n2\n#endregion\nx\ny\n#region a\n3\n#endregion"
  expect region("a", text) == "1\n2\n...\n3\n"
}

test "a marker isn't shown even if it's requested, and doesn't count toward a gap" {
  text = "a\n#region r\nb\n#endregion\nc"
  expect excerpts.cut(text, language, [:lines(1, 5)]).text() == "a\nb\nc\n"
  expect excerpts.cut(text, language, [:lines(1, 1), :lines(5, 5)]).text() == "a\nb\nc\n"
  expect excerpts.cut("a\nf(\n#region\n)", language, [:lines(3, 3)]).text() == "...\n"
}

test "a region that's missing or broken is refused, and the rest of the text can still be cut" {
  text = "#endregion\n#region a\n#region b\nx\n#endregion b\n#endregion c"
  expect region("d", text) fails :no_such_region("d")
  expect region("a", text) fails :unmatched_marker("a", 2)
  expect region("c", text) fails :unmatched_marker("c", 6)
  expect region("b", text) == "x\n"
}

test "markers can be written in other styles" {
  (markers, start, end) = each(
    (Markers { start: "[START", end: "[END", after_name: "]" }, "[START a]", "[END a]"),
    (Markers { start: "ANCHOR:", end: "ANCHOR_END:" }, "ANCHOR: a", "ANCHOR_END: a"),
    (Markers { start: "@", end: "@/" }, "@a", "@/a"),
    (Markers { start: "@@", end: "@" }, "@@a", "@"),
  )

  expect excerpts.cut("// {start}\nx\n// {end}", Syntax { ..language, markers }, [:region("a")])
      .text()
    == "x\n"
}

test "a marker that starts with the comment's opener needs no space if it ends in a symbol" {
  syntax = Syntax { ..language, markers: Markers { start: "#<", end: "#>" } }
  expect excerpts.cut("#<a\nx\n#>a", syntax, [:region("a")]).text() == "x\n"
}

test "markers that can't be told apart are refused" {
  expect Source.new("", Syntax { markers: Markers { end: "#region" } }) fails :ambiguous("#region")
  expect Source.new("", Syntax { markers: Markers { start: "" } }) fails :malformed("")
}
