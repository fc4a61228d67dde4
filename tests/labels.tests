// A label of Go or C encloses nothing and ends no block.

import excerpts { Source, Syntax }
import random
import ../languages { c, go, javascript }
import ./helpers { any_of, expect_rows, kept_for, rows_for }

test "a line after a label is still in its case" {
  text = "switch n \{\ncase 1:\n\ta()\n\tb()\nretry:\n\tc()\n\td()\n\te()\ncase 2:\n\tf()\n\}"
  expect_rows(8, text, go, "1, 2, (3-7), 8, (9-10), 11")
  expect_rows(5, text, go, "1, 2, (3-4), 5, (6-10), 11")
}

test "a label at the margin doesn't enclose a later case" {
  text = `
    void f(int n) {
      switch (n) {
      case 1:
        a();
    again:
        b();
        break;
      default:
        c();
      }
    }
    `

  expect_rows(9, text, c, "1, 2, (3-7), 8, 9, 10, 11")
}

test "a section of Qt's is a header" {
  text = "class A \{\nQ_SIGNALS:\n  void a();\n  void b();\n  void c();\n\};"
  expect_rows(5, text, c, "1, 2, (3-4), 5, 6")
}

test "in Go, public is only a label, and an ellipsis is indented like it" {
  text = "func f() \{\npublic:\n\ta()\n\tb()\n\tc()\n\}"
  expect_rows(5, text, go, "1, (2-4), 5, 6")
  expect excerpts.cut(text, go, [:lines(5, 5)]).rows[1].text == "// ..."
}

// Each line that starts with a "»" is a statement that a label could go before.
const in_c = `
  void f()
  {
  »  switch (a) {
  »  case 1:
  »    b();
  »    if (c)
  »      for (;;)
  »        d(e,
            f);
      else
  »      g();
  »    BEGIN
  »    {
  »      h();
      }
  »  default:
  »    i++;
  »    break;
    }
  }
  `

const in_go = `
  func f() {
  »  switch a {
    case 1,
      b:
  »    c++
  »    d = E{
        f,
      }
  »    for g() {
  »      h("i")
  »      j = k[0]
      }
  »    l--
    default:
  »    var m N
  »    o()
    }
  }
  `

// With blank lines in their place, the labels' lines belong to the block after them too.
test "labels change what no line brings, wherever they are and however they're indented" (
  seed: u32,
) {
  var rng = random.new(seed), labeled = "", blank = ""
  (syntax, code) = each((c, in_c), (go, in_go))
  for line in code.lines() {
    while line.starts_with("»") and rng.below(3) == 0 {
      names = ["again:", "é1 :", "cases: // Why.", "/* Why. */ default_: /* Why. */", "end: ;"]
      labeled.add(" ".repeat(rng.below(12)) + any_of(edit rng, names) + "\n")
      blank.add("\n")
    }

    labeled.add(line.trim_prefix("»") + "\n")
    blank.add(line.trim_prefix("»") + "\n")
  }

  (source, expected) = (Source.new(labeled, syntax), Source.new(blank, syntax))
  for line in 1..=source.line_count() { expect kept_for(line, source) == kept_for(line, expected) }
}

test "a word and a colon that aren't a label are still a header" {
  (syntax, before, line) = each(
    (c, "a();", each("default:", "public:", "protected :", "private: // Why.", "signals:")),
    (c, each("a = b ?", "a = b ? c +", "a = b ? c::", "case", "class", "for (auto"), "d :"),
    (c, "A::A()", "noexcept :"),
    (c, "a();", each("b: c();", "b: case 1:", "b::")),
    (go, "a()", "default:"),
    (go, each("case a,", "case", "case a ==", `a = B{`, `a = []B{c: 1,`, "a = b["), "d:"),
    (javascript, "a();", "b:"),
    (Syntax {}, "a", "b:"),
  )

  expect kept_for(5, Source.new("{before}\n{line}\n\n\n  e", syntax)).has(2)
}

test "a label with no statement after it is only in its brackets" {
  expect rows_for(4, "switch a \{\ncase 1:\n\tb()\ndone:\n\}", go) == "1, (2-3), 4, 5"
}
