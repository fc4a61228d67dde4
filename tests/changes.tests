import excerpts { ChangeRow, DiffError, LineRange, Syntax, cut_change }
import ../languages { c, javascript, python, yaml }
import ./helpers { listed_change }

fn rows_of(text: Str, syntax: Syntax, diff: Str) -> Text {
  listed_change(cut_change(text, syntax, diff))
}

fn texts_of(text: Str, syntax: Syntax, diff: Str) -> List<Text> {
  cut_change(text, syntax, diff).rows.map(row => row.text)
}

const shop = `
  int a;
  int b;
  void sell(int n) {
      check(n);
      log(n);
      count += n;
      till += n;
      save();
      flush();
  }
  `

const sale = `
  --- a/shop.c
  +++ b/shop.c
  @@ -6 +6,2 @@ void sell(int n) {
  -    count += n;
  +    count -= n;
  +    sold++;
  `

test "a change is shown with its header and closing line, whatever the line endings" {
  breaks = ["\n", "\r\n"]
  (text, diff) = ("{shop}\n".replace("\n", each(breaks)), "{sale}\n".replace("\n", each(breaks)))
  expect rows_of(text, c, diff) == "(1-2/1-2), 3/3, (4-5/4-5), -6, +6, +7, (7-9/8-10), 10/11"

  excerpt = cut_change(text, c, diff)
  expect excerpt.old_unbalanced_line is none and excerpt.new_unbalanced_line is none
  expect excerpt.rows[3] == ChangeRow {
    kind: :removed,
    old_lines: LineRange { first: 6, last: 6 },
    new_lines: none,
    text: "    count += n;",
  }
}

test "a change is printed with both numbers, or with just its signs" {
  excerpt = cut_change(shop, c, sale)
  expect excerpt.numbered().lines() == [
    `        | // ...`,
    ` 3  3   | void sell(int n) {`,
    `        |     // ...`,
    ` 6    - |     count += n;`,
    `    6 + |     count -= n;`,
    `    7 + |     sold++;`,
    `        |     // ...`,
    `10 11   | }`,
  ]

  expect excerpt.text().lines() == [
    ` // ...`,
    ` void sell(int n) {`,
    `     // ...`,
    `-    count += n;`,
    `+    count -= n;`,
    `+    sold++;`,
    `     // ...`,
    ` }`,
  ]
}

test "both columns are as wide as the widest number that's shown" {
  expect cut_change("a\n".repeat(9), c, "@@ -9,0 +10 @@\n+b").numbered()
    == "        | // ...\n   10 + | b\n"
  expect cut_change("a\n".repeat(10), c, "@@ -10 +9,0 @@\n-a").numbered()
    == "        | // ...\n10    - | a\n"
  expect cut_change("a\n".repeat(10), c, "@@ -1 +0,0 @@\n-a").numbered()
    == "1   - | a\n      | // ...\n"
  expect cut_change(shop, c, "").numbered() == "    | // ...\n"
}

test "an empty line is printed with its sign, and nothing after its margin" {
  excerpt = cut_change("\n", c, "@@ -1 +1,2 @@\n\n+\n")
  expect excerpt.text() == " \n+\n"
  expect excerpt.numbered() == "1 1   |\n  2 + |\n"
}

const two_functions = `
  def f():
      a()
      b()
      c()
  def g():
      d()
      e()
      h()
  `

test "a removed line brings its header from the old text" {
  expect rows_of(two_functions, python, "@@ -7 +6,0 @@\n-    e()") == "(1-4/1-4), 5/5, 6/6, -7, 8/7"
}

test "a context line brings its header from the new text too" {
  expect rows_of(two_functions, python, "@@ -5,2 +5 @@\n-def g():\n     d()")
    == "1/1, (2-4/2-4), -5, 6/5, (7-8/6-7)"
}

test "a hidden line is shown if it's changed, but not as context" {
  text = `
    def connect():
        host = "a"
        key = "k"  # #hide
        port = 80  # #hide
        wait = 5
        retry()
        done()
    `

  diff = `
    @@ -2,4 +2,4 @@
         host = "a"
         key = "k"  # #hide
    -    port = 80  # #hide
    +    port = 443  # #hide
         wait = 5
    `

  expect rows_of(text, python, diff) == "1/1, 2/2, (3-3/3-3), -4, +4, 5/5, (6-7/6-7)"
  expect texts_of(text, python, diff)[3..5] == ["    port = 80", "    port = 443"]
}

test "an unchanged line is hidden if either text marks it so" {
  expect rows_of("a\nb\n", python, "@@ -1,2 +1,3 @@\n a\n+#hide\n b") == "1/1, (2-2/3-3)"
  expect rows_of("a\n#hide\nb\n", python, "@@ -1,3 +1,2 @@\n a\n-#hide\n b") == "1/1, (3-3/2-2)"
}

test "a hidden line is still shown if it encloses a change" {
  expect rows_of("if a: #hide\n  b\n", python, "@@ -1,2 +1,2 @@\n if a: #hide\n-  b\n+  c")
    == "1/1, -2, +2"
}

test "a gap of one line is shown, and brings what it needs in both texts" {
  text = "if (x) \{\n    b();\n    c();\n\}\nd();\ne();\n"
  diff = "@@ -0,0 +1 @@\n+/*\n@@ -1,0 +3 @@\n+off for now\n@@ -4,0 +7 @@\n+*/\n"
  expect rows_of(text, c, diff) == "+1, 1/2, +3, (2-3/4-5), 4/6, +7, (5-6/8-9)"
  expect texts_of(text, c, diff)
    == ["/*", `if (x) {`, "off for now", "    ...", `}`, "*/", "// ..."]
}

test "what a gap of one line brings can leave another gap of one line" {
  text = "a(\nb,\nc,\n)\nd[\ne,\nf,\n] + g(\nh,\ni,\n)\n"
  diff = "@@ -0,0 +1 @@\n+/*\n@@ -1,0 +3 @@\n+x\n@@ -5,0 +8 @@\n+y\n@@ -11,0 +15 @@\n+*/\n"
  expect rows_of(text, c, diff)
    == "+1, 1/2, +3, (2-3/4-5), 4/6, 5/7, +8, (6-7/9-10), 8/11, (9-10/12-13), 11/14, +15"
}

test "an ellipsis is plain if its gap starts inside a comment in the old text" {
  expect texts_of("/*\n  a;\n  b;\n*/\n", c, "@@ -1 +0,0 @@\n-/*\n@@ -4 +2,0 @@\n-*/\n")
    == ["/*", "  ...", "*/"]
}

const settings = "a: 1\nb:\n  c: 2\n  d: 3\ne: 4\nf: 5\n"
const quoting = "@@ -1,0 +2 @@\n+q: \"\n@@ -4,0 +6 @@\n+  \"\n"

test "in YAML, a gap that starts inside quotes in only one text gets a comment" {
  expect cut_change(settings, yaml, quoting).numbered().lines()
    == [`1 1   | a: 1`, `  2 + | q: "`, `      | # ...`, `  6 + |   "`, `      | # ...`]

  expect texts_of("q: '\nb: 1\nc: 2\n  '\n", yaml, "@@ -1 +0,0 @@\n-q: '\n@@ -4 +2,0 @@\n-  '\n")
    == ["q: '", "# ...", "  '"]
}

test "in YAML, a gap that starts inside quotes in both texts is still plain" {
  expect texts_of("q: '\n  b\n  c\n  '\n", yaml, "@@ -1 +1 @@\n-q: '\n+r: '\n")
    == ["q: '", "r: '", "  ...", "  '"]
}

test "the gap is plain in a copy of YAML whose ellipsis could end a string or a comment" {
  syntax = each(
    Syntax { ..yaml, ellipsis: `# "more"` },
    Syntax { ..yaml, ellipsis: `# \more` },
    Syntax { ..yaml, block_comments: c.block_comments, ellipsis: "/* ... */" },
  )
  expect texts_of(settings, syntax, quoting) == ["a: 1", `q: "`, "...", `  "`, syntax.ellipsis]
}

test "an ellipsis for blank lines lines up with its neighbors in the new text" {
  expect texts_of("a\n\n\n        b\n", python, "@@ -4 +4 @@\n-        b\n+  b\n")
    == ["a", "  ...", "        b", "  b"]
}

const region = "a();\nb();\n// #region r\nc();\n// #endregion\nd();\ne();\n"

test "a changed line of only markers has no row, and doesn't split a gap" {
  expect rows_of(region, javascript, "@@ -3 +3 @@\n-// #region r\n+// #region s") == "(1-7/1-7)"
}

test "an unchanged line that's only a marker in one text is a change" {
  diff = "@@ -2,0 +3 @@\n+s = `\n@@ -5,0 +7 @@\n+`;\n"
  expect rows_of(region, javascript, diff) == "(1-2/1-2), +3, +4, 4/5, +6, +7, (6-7/8-9)"
  expect texts_of(region, javascript, diff)[2..5] == ["// #region r", "c();", "// #endregion"]
}

test "an unchanged line that loses a marker in one text is removed and then added" {
  (text, diff) = ("a; // #hide\n", "@@ -0,0 +1 @@\n+`\n@@ -1,0 +3 @@\n+`\n")
  expect rows_of(text, javascript, diff) == "+1, -1, +2, +3"
  expect texts_of(text, javascript, diff) == ["`", "a;", "a; // #hide", "`"]
}

test "several lines that lose their markers are each removed and then added, one at a time" {
  (text, diff) = ("a; // #hide\nb; // #hide\n", "@@ -0,0 +1 @@\n+`\n@@ -2,0 +4 @@\n+`\n")
  expect cut_change(text, javascript, diff).text()
    == "+`\n-a;\n+a; // #hide\n-b;\n+b; // #hide\n+`\n"
}

test "a changed marker that's joined to the line before is left empty" {
  expect texts_of("#define A \\\nb\n", c, "@@ -2 +2 @@\n-b\n+// #hide\n")
    == [`#define A \`, "b", ""]
}

test "an empty diff asks for no lines" {
  expect rows_of(shop, c, "") == "(1-10/1-10)"
  expect rows_of("a\n", c, "") == "1/1"
  expect rows_of("", c, "") == ""
}

test "a hunk may have no lines" {
  expect rows_of("a;\nb;\nc;\n", c, "@@ -1,0 +1,0 @@\n") == "(1-3/1-3)"
}

test "an unbalanced text is still cut, and the excerpt says which it is" {
  diff = "@@ -0,0 +1,2 @@\n+void f() \{\n+    g();\n\\ No newline at end of file\n"
  expect rows_of("", c, diff) == "+1, +2"
  added = cut_change("", c, diff)
  expect added.old_unbalanced_line is none and added.new_unbalanced_line == 1

  mended = cut_change("a;\n)\n", c, "@@ -2 +1,0 @@\n-)\n")
  expect mended.old_unbalanced_line == 2 and mended.new_unbalanced_line is none
}

test "a diff that doesn't fit is refused at its first wrong line" {
  expect cut_change(shop, c, sale.replace("-6 +6,2", "-7 +7,2")) fails DiffError { line: 4, .. }
  expect cut_change(shop, c, sale.replace("-6 +6,2", "-6 +7,2")) fails DiffError { line: 3, .. }
  expect cut_change(shop, c, sale.trim_suffix("+    sold++;")) fails DiffError { line: 3, .. }
  expect cut_change(shop, c, "{sale}\n--- a/till.c\n") fails DiffError { line: 7, .. }
  expect cut_change(shop, c, "Binary files a and b differ\n") fails DiffError {
    problem: :no_hunk,
    ..,
  }
}

test "the signature that git format-patch ends with is refused" {
  diff = "@@ -1 +1 @@\n-a;\n+x;\n-- \n2.43.0\n"
  expect cut_change("a;\nb;\nc;\n", c, diff) fails DiffError { line: 4, .. }
}

test "a syntax that can't work is refused" {
  expect cut_change(shop, Syntax { ..c, ellipsis: "(" }, sale) fails :bad_ellipsis("(")
}
