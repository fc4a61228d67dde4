// Cuts texts that are large enough to show a step that takes quadratic time, or that recurses.
import ../excerpts { Part, Source }
import ../languages

// Each shape takes about a fiftieth of this, or less.
const time_limit = 10s

data TooSlow { shape: Text }
data WrongRowCount { shape: Text, found: Int, expected: Int }

fn check(shape: Str, text: Str, parts: [Part], expected: Int) {
  started = Clock.monotonic()
  found = Source.new(text, languages.javascript).cut(parts).numbered().count("\n")
  if found != expected { fail WrongRowCount { shape, found, expected } }

  took = Clock.monotonic() - started
  Console.print("{shape}: {text.size.with_commas()} bytes in {took.ms()} ms")
  if took > time_limit { fail TooSlow { shape } }
}

fn main() {
  functions = "function f(a) \{\n  g(a, '\}') // why\n  return `$\{a\}`\n\}\n".repeat(250_000)
  check("three of a million lines", functions, [:lines(500_001, 500_003)], 6)
  check("all of a million lines", functions, [:lines(1, 1_000_000)], 1_000_000)

  n = 200_000
  check("deep brackets", "(\n".repeat(n) + ")\n".repeat(n), [:lines(n, n)], 2 * n)
  check("a wide margin", " ".repeat(n) + `{`.repeat(n) + "\n\}".repeat(n), [:lines(1, 1)], n + 1)
  check("stray closers", "(\n".repeat(n) + "]\n".repeat(n), [:lines(1, 1)], 2)
  check("a chain of clauses", "else\n".repeat(n), [:lines(n, n)], n)
  check("deep angle brackets", "a<\n".repeat(n) + ">\n".repeat(n), [:lines(1, 1)], 3)
  check("angle brackets with no end", "<".repeat(5 * n) + "()".repeat(n), [:lines(1, 1)], 1)
  check("quotes with no end", `\'`.repeat(5 * n), [:lines(1, 1)], 1)
  check("patterns with no end", "=/[".repeat(5 * n), [:lines(1, 1)], 1)
  check("markers on one line", "a" + " /* #hide */".repeat(n), [:lines(1, 1)], 1)

  regions = "// #region a\nx\n".repeat(n) + "// #endregion\n".repeat(n)
  check("deep regions", regions, [:region("a")], n)
}
