// Some lines go on with a header even though they're level with it.

import excerpts { Source, Syntax }
import random
import ../languages { c, javascript, rust }
import ./helpers { any_of, expect_rows, listed, rows_for, templates }

test "an arm keeps the first line of its pattern" {
  text = `
    match kind {
        Kind::Loan => {}
        Kind::Debt => {}
        Kind::Sale
        | Kind::Refund
        | Kind::Swap
        | Kind::Gift => {
            a();
            b();
            c();
        }
    }
    `

  expect_rows(8, text, rust, "1, (2-3), 4, (5-6), 7, 8, (9-10), 11, 12")
  expect_rows(4, text, rust, "1, (2-3), 4, (5-6), 7, (8-10), 11, 12")
}

test "a chained call keeps the first line of its chain" {
  text = `
    a();
    b();
    fetch(url, {
      m: 1,
      n: 2,
    })
    .then(r => {
      use(r);
    });
    `

  expect_rows(8, text, each(javascript, rust), "(1-2), 3, (4-5), 6, 7, 8, 9")
}

test "a chain of optional calls keeps its first line, and not the calls between" {
  text = `
    a();
    b();
    shop
    ?.open()
    ?.check()
    ?.then(r => {
      use(r);
    });
    `

  expect_rows(7, text, javascript, "(1-2), 3, (4-5), 6, 7, 8")
}

test "a function keeps its name above its qualifiers" {
  text = `
    int a;
    int b;
    int Shop::count(int n)
    const noexcept
    {
      a();
      b();
      return n;
    }
    `

  expect_rows(8, text, c, "(1-2), 3, 4, 5, (6-7), 8, 9")
  expect_rows(3, text, c, "(1-2), 3, 4, 5, (6-8), 9")
}

// The rest puts pieces together, and compares a text whose "»" lines are level with one where
// they're indented further. A "%" stands for more pieces.
const arms = templates(`
  A => a(),
  A => {}
  | A => {¶    a();¶}
  A¶»| B¶»| C => {¶    %¶}
  | A¶»|B => a,
  A { a }¶// Why.¶»| B { a } => {}
  A {¶    a,¶}¶»| B(¶    a,¶)¶»| C if a => {¶    a();¶}
  A¶»| B¶    if a =>¶{¶    %¶}
  A¶»| B =>¶            a(),
  #[cfg(a)]¶| A¶»| B => {}
  A =>¶|a| a,
  `)

const chains = templates(`
  a();
  a(b, {¶    c,¶})¶».d(|| {¶    %¶});
  a()¶».b¶».0¶».c()¶// Why.¶».d(¶    e,¶)¶».f();
  if a¶».b()¶».c()¶{¶    %¶}
  if a¶».b()¶».c() {¶    %¶}¶else {¶}
  a = b¶    + c(¶        d,¶    )¶    ».e()¶    ».f();
  a(¶    b¶    ».c(),¶    d,¶);
  {¶    %¶}
  `)

const functions = templates(`
  const int a = 1;
  int a()¶»const¶{¶    %¶}
  int a(¶    int b¶)¶»const volatile && noexcept(b && c(d)) override // Why.¶{¶    %¶}
  int a()¶»const final {¶    %¶}
  int a()¶»const& { return b; }
  int a()¶»const _NOEXCEPT¶¶{¶}
  auto a()¶»const¶noexcept¶-> int¶{¶    %¶}
  {¶    %¶}
  `)

fn pieces(choices: [Text], margin: Str, edit rng: random.Rng) -> Text {
  var lines = List<Text>()
  for _ in 0..=rng.below(if margin.is_empty() { 4 } else { 1 }) {
    for line in any_of(edit rng, choices).lines() {
      inner = if choices == arms { chains[..] } else { choices }
      lines.push(
        if line.has('%') { pieces(inner, margin + "    ", edit rng) } else { margin + line }
      )
    }
  }

  lines.join("\n")
}

test "a line that goes on with a header is cut as if it were indented further" (seed: u32) {
  var rng = random.new(seed)
  (syntax, place, choices) = each(
    (rust, "match a \{\n%\n\}", arms),
    (rust, "b = match unsafe \{ a \}\n\{\n%\n\};", arms),
    (rust, "%", chains),
    (javascript, "%", chains),
    (c, "%", functions),
  )

  text = place.replace("%", pieces(choices, "", edit rng))
  level = Source.new(text.replace("»", ""), syntax)
  indented = Source.new(text.replace("»", "  "), syntax)
  for line in 1..=level.line_count() {
    // With every line hidden, a gap of one line shows too.
    parts: List<excerpts.Part> = [:lines(line, line)]
    hidden: List<excerpts.Part> = [:lines(1, level.line_count())]
    expect listed(level.cut(parts, hidden)) == listed(indented.cut(parts, hidden))
  }
}

test "a line that only looks like one doesn't bring the line before it" {
  (syntax, first, before, line) = each(
    (rust, `{`, "a();", "|b| b"),
    (rust, `{`, `if a {}`, "| b | b"),
    (rust, `{`, `match a { A => b }`, "|| b"),
    (rust, `f(`, "a,", "|b| b"),
    (rust, `f(`, "A", "| B"),
    (rust, `{`, "let a =", "|b| b;"),
    (rust, `match a {`, "A => a,", "| B => b"),
    (rust, `match a {`, `A => {}`, "| B => b"),
    (rust, `match a {`, "A =>", "|b| b"),
    (rust, `match a {`, "#[cfg(a)]", "| B => b"),
    (rust, `A {`, "a,", "..b"),
    (rust, `{`, "a", "..=b"),
    (javascript, `a = {`, "a,", "...b"),
    (javascript, "f(", "1,", ".5"),
    (javascript, "f(<p>", "<b>a</b>", ".env files"),
    (javascript, `{`, "a()", "const b = 1"),
    (c, `{`, "A(b)", "const int c = 1;"),
    (c, `{`, "A(b)", `const volatile B c {1};`),
    (c, `{`, "A(b)", "const B c()\n  \{\}"),
    (c, `{`, "A(b)", "const\n  int c = 1;"),
    (c, `{`, "A(b)", "const UINT\n  c()\n  \{\}"),
    (c, `a = {`, ".a = 1,", ".b = 2"),
  )

  expect rows_for(4, "{first}\n\n  {before}\n  {line}", syntax).starts_with("1, (2-3), 4")
}

test "the lines of a chain or a pattern that's indented don't bring each other" {
  expect rows_for(5, "match a \{\nA\n  | B\n  | C\n  | D => b\n\}", rust) == "1, 2, (3-4), 5, 6"
  expect rows_for(4, "a\n  .b()\n  .c()\n  .d()", each(javascript, rust)) == "1, (2-3), 4"
  expect rows_for(3, "a\nb\n.c()", Syntax {}) == "(1-2), 3"
}
