// Cuts texts that are large enough to show a step that takes quadratic time, or that recurses.
import ../excerpts { Part, Source }
import ../languages

// Each shape takes about a fiftieth of this, or less.
const time_limit = 10s

data TooSlow { shape: Text }
data WrongRowCount { shape: Text, found: Int, expected: Int }

fn check(shape: Str, text: Str, parts: [Part], expected: Int) {
  started = Clock.monotonic()
  printed = Source.new(text, languages.javascript).cut(parts).numbered()
  judge(shape, text.size, Clock.monotonic() - started, printed.count("\n"), expected)
}

// Cuts out one line with a width, and counts the rows that are shortened.
fn check_width(shape: Str, text: Str, line: Int, width: Int, expected: Int) {
  started = Clock.monotonic()
  rows = excerpts.cut(text, languages.javascript, [:lines(line, line)], width: width).rows
  took = Clock.monotonic() - started
  judge(shape, text.size, took, rows.count(row => row.is_shortened), expected)
}

fn check_change(shape: Str, text: Str, diff: Str, expected: Int) {
  started = Clock.monotonic()
  printed = excerpts.cut_change(text, languages.javascript, diff).numbered()
  judge(shape, text.size + diff.size, Clock.monotonic() - started, printed.count("\n"), expected)
}

fn judge(shape: Str, size: Size, took: Duration, found: Int, expected: Int) {
  if found != expected { fail WrongRowCount { shape, found, expected } }
  Console.print("{shape}: {size.with_commas()} bytes in {took.ms()} ms")
  if took > time_limit { fail TooSlow { shape } }
}

// Returns a hunk for each of these lines, counted from 1, which adds a line after it.
fn additions(lines: [(Int, Text)]) -> Text {
  var diff = ""
  for done, (line, text) in lines { diff.add("@@ -{line},0 +{line + done + 1} @@\n+{text}\n") }
  diff
}

fn check_changes(functions: Str, n: Size) {
  check_change("a change in a million lines", functions, additions([(500_002, "  h()")]), 7)
  removal = "@@ -1,1000000 +0,0 @@\n" + functions.lines().map(line => "-{line}\n").join("")
  check_change("a million lines removed", functions, removal, 1_000_000)
  check_change(
    "a hunk for each line",
    "a\n".repeat(n),
    additions(List.filled_by(n, at => (at, "b"))),
    2 * n,
  )

  (brackets, markers) = ("(\n".repeat(n) + ")\n".repeat(n), "// #hide\n".repeat(n))
  check_change("a change in deep brackets", brackets, additions([(n, "a")]), 2 * n + 1)
  check_change("markers put in a string", markers, additions([(0, "`"), (n, "`")]), n + 2)

  // Each "(" is a gap of one line once the ")" before it is shown, and brings the next ")".
  var added: List<(Int, Text)> = [(0, "/*")]
  for at in 0..n { added.push((4 * at + 1, "b")) }
  added.push((4 * n, "*/"))
  check_change("gaps that bring gaps", "(\na\na\n)\n".repeat(n), additions(added), 4 * n + 2)
}

fn check_widths(n: Size) {
  headers = "if (is_open(shop, day)) \{\n".repeat(n) + "a\n" + "\}\n".repeat(n)
  check_width("deep wide headers", headers, n + 1, 20, n)

  long = "f(" + "g(a), ".repeat(5 * n) + ") \{\na\n\}"
  check_width("a long header", long, 2, 80, 1)
  check_width("a long header and a large width", long, 2, 3_000_000, 1)
  check_width("too many brackets to fit", "(".repeat(n) + "\na\n" + ")".repeat(n), 2, n / 2, 0)
  check_width("brackets that fill the width", "(".repeat(n) + ")".repeat(n) + "\na", 2, n, 1)
}

fn main() {
  functions = "function f(a) \{\n  g(a, '\}') // why\n  return `$\{a\}`\n\}\n".repeat(250_000)
  check("three of a million lines", functions, [:lines(500_001, 500_003)], 6)
  check("all of a million lines", functions, [:lines(1, 1_000_000)], 1_000_000)

  n = 200_000
  check("deep brackets", "(\n".repeat(n) + ")\n".repeat(n), [:lines(n, n)], 2 * n)
  check("a wide margin", " ".repeat(n) + `{`.repeat(n) + "\n\}".repeat(n), [:lines(1, 1)], n + 1)
  check("stray closers", "(\n".repeat(n) + "]\n".repeat(n), [:lines(1, 1)], 2)
  check("a chain of clauses", "else\n".repeat(n), [:lines(n, n)], n)
  check("deep angle brackets", "a<\n".repeat(n) + ">\n".repeat(n), [:lines(1, 1)], 3)
  check("angle brackets with no end", "<".repeat(5 * n) + "()".repeat(n), [:lines(1, 1)], 1)
  check("quotes with no end", `\'`.repeat(5 * n), [:lines(1, 1)], 1)
  check("patterns with no end", "=/[".repeat(5 * n), [:lines(1, 1)], 1)
  check("markers on one line", "a" + " /* #hide */".repeat(n), [:lines(1, 1)], 1)
  check("braced markers on one line", `{/* #hide */}`.repeat(n) + "\na", [:lines(1, 2)], 1)

  regions = "// #region a\nx\n".repeat(n) + "// #endregion\n".repeat(n)
  check("deep regions", regions, [:region("a")], n)
  check_changes(functions, n)
  check_widths(n)
}
