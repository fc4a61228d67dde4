// Cuts texts that nobody would write, with delimiters, markers and indentation thrown together.

import excerpts { Source, Syntax }
import random
import ../languages

const syntaxes: List<Syntax> = [
  languages.c,
  languages.go,
  languages.javascript,
  languages.python,
  languages.rust,
  languages.yaml,
]

const pairs: List<(Text, Text)> = [
  ("(", ")"),
  (`{`, `}`),
  (`{`, `}`),
  ("/*", "*/"),
  (`"`, `"`),
  (`"""`, `"""`),
  ("`", "`"),
  (`${`, `}`),
  (`r#"`, `"#`),
  ("'", "'"),
  ("/", "/"),
  ("<a", ">"),
  ("a<", "/>"),
]

const scraps: List<Text> = [
  "\n",
  "\n",
  "\n",
  "\n",
  "\n  ",
  "\n  ",
  "\n\t",
  "\r\n",
  "\\\n",
  `\`,
  " ",
  "a",
  "é",
  ";",
  ",",
  "'",
  "\nelse",
  "\n</",
  "\n- ",
  "#",
  "//",
  "// #hide\n",
  "/* #region */",
  "#endregion\n",
]

fn jumble(edit rng: random.Rng) -> Text {
  var text = "", awaited = List<Text>()
  for _ in 0..rng.below(50) {
    match rng.below(6) {
      0 => {
        (open, close) = pairs[rng.below(pairs.size)]
        text.add(open)
        awaited.push(close)
      }
      1 => text.add(awaited.pop() else "")
      else => text.add(scraps[rng.below(scraps.size)])
    }
  }

  text + awaited.reversed().join("")
}

test "a balanced text gives balanced excerpts, and any text gives the requested lines" (seed: u32) {
  var rng = random.new(seed)
  for syntax in syntaxes {
    text = jumble(edit rng)
    source = Source.new(text, syntax)
    for index, line in text.lines() {
      other = rng.below(source.line_count()) + 1
      excerpt = source.cut([:lines(index + 1, index + 1), :lines(other, other)])
      if not line.contains("region") and not line.contains("#hide") {
        expect excerpt.rows.filter(row => row.first_line == index + 1).map(row => row.text)
          == [line]
      }

      if source.unbalanced_line is none {
        expect Source.new(excerpt.text(), syntax).unbalanced_line is none
      }
    }
  }
}
