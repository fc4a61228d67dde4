// Reads every text that's a long run of one piece, then of a second, and then of a third. Work
// that goes back over one run for each piece of another takes quadratic time on some of them.
import ../excerpts { Source, Syntax }
import ../languages

const run_length = 60_000

// Each text takes about a fiftieth of this, or less.
const time_limit = 2s

data TooSlow { pieces: List<Text> }

fn check(syntax: Syntax, pieces: [Text]) {
  started = Clock.monotonic()
  source = Source.new(pieces.map(piece => piece.repeat(run_length)).join(""), syntax)
  _ = source.cut([:lines(1, 1), :lines(source.line_count(), source.line_count())])
  if Clock.monotonic() - started > time_limit { fail TooSlow { pieces } }
}

fn check_all(syntax: Syntax, pieces: [Text]) {
  for first in pieces {
    for second in pieces {
      for third in pieces { check(syntax, [first, second, third]) }
    }
  }
}

fn main() {
  check_all(languages.javascript, [" ", "a", `{`, "\n\}", "\n", "/", "'", "<"])
  check_all(languages.javascript, [" ", "http://", "/", "\n\{/* #hide */\}", `{/* #hide */}`])
  check_all(languages.c, ["a", ` R"a`, "(", `)a"`, ":a", "\n,", `{`, "\n\}"])
  check_all(languages.javascript, ["a", ":", `{`, "\n\{/* #hide */\}"])
  check_all(languages.javascript, ["<a", " a=\"", "\n", ";do;while("])
  check_all(languages.c, ["\na:", "\nconst", "\ndo\nwhile(", "\n"])
  check_all(languages.rust, [`match a {`, "\n|a", "=>", `}`])
  check_all(languages.yaml, [" ", "a", "- ", ": ", "[", "'", "\n "])
}
