// Cases of a width that were worked out by hand. width_model.tests has generated ones.

import excerpts { Excerpt, Pair, PartError, Source, Syntax, cut }
import ../languages { c, javascript, python, rust, yaml }

const basket = `
  for item in basket:
      if is_open and has_stock and not is_late:
          total = price + tax + shipping - discount
          count = count + sold - returned - lost
          a = 1
          b = 2
  `

fn line_four(width: Int?) -> Excerpt { cut(basket, python, [:lines(4, 4)], width: width) }

fn shortened(excerpt: Excerpt) -> List<Int> {
  excerpt.rows.filter(row => row.is_shortened).map(row => row.first_line)
}

// Returns a text's first row, in an excerpt of its second line.
fn first_row(text: Str, syntax: Syntax, width: Int) -> Text {
  cut(text, syntax, [:lines(2, 2)], width: width).rows[0].text
}

test "headers and gaps of one line are shortened, and requested lines aren't" {
  excerpt = line_four(30)
  expect shortened(excerpt) == [2, 3]
  expect excerpt.numbered().lines() == [
    "1 | for item in basket:",
    "2 |     if is_open and has_stoc...",
    "3 |         total = price + tax...",
    "4 |         count = count + sold - returned - lost",
    "  |         ...",
  ]

  expect excerpt.text().lines()[1] == "    if is_open and has_stoc..."
  expect Source.new(basket, python).cut([:lines(4, 4)], width: 30) == excerpt
}

test "a line that's just as wide as the width is left alone" {
  expect shortened(line_four(none)) == []
  expect line_four(each(49, Int.max_value())) == line_four(none)
  expect shortened(line_four(48)) == [3]
  expect line_four(48).rows[2].text == "        total = price + tax + shipping - disc..."
}

test "a line keeps at least one character, or else stays whole" {
  expect line_four(11).text().lines()[..3]
    == ["for item...", "    if i...", "        total = price + tax + shipping - discount"]
  expect shortened(line_four(11)) == [1, 2]
  expect line_four(12).rows[2].text == "        t..."
  expect first_row("\u{b}a(((((((( bb\nc\n))))))))", c, 12) == "\u{b}...(((((((("
  expect first_row(" ".repeat(20) + "\na", python, 10) == " ".repeat(20)
}

test "a width below 10 is refused" {
  expect shortened(line_four(10)) == [1, 2]
  width = each(9, 0, -1, Int.min_value())
  expect line_four(width) fails PartError.too_narrow(width)
  expect Source.new("", python).cut([], width: width) fails PartError.too_narrow(width)
  expect "{PartError.too_narrow(9)}" == "can't shorten lines to a width of 9, which is below 10"
}

test "an ellipsis stays as it is, and so does a header that's requested" {
  excerpt = cut(basket, python, [:lines(2, 2), :lines(4, 4)], [:lines(3, 3)], 30)
  expect excerpt == cut(basket, python, [:lines(2, 2), :lines(4, 4)], [:lines(3, 3)])
  expect excerpt.rows[2].role is :omitted
  expect first_row("a\nb\nc\nd", Syntax {}, 10) == "a"
  expect cut("a\nb\n", Syntax { ellipsis: "and so on, and on" }, [], width: 10).text()
    == "and so on, and on\n"
}

test "a character is one column, and a tab goes to the next multiple of 8" {
  text = "if café and thé and crème:\n\twhile not paid and not gone:\n\t\twait = wait + 1\n"
  expect cut(text, python, [:lines(3, 3)], width: 20).text().lines()
    == ["if café and thé a...", "\twhile not...", "\t\twait = wait + 1"]
  expect first_row("ééééé😀😀😀😀😀\na", python, 10) == "ééééé😀😀😀😀😀"
  expect first_row("ééééé😀😀😀😀😀😀\na", python, 10) == "ééééé😀😀..."
  expect first_row("ab\tcdefgh\na", python, 10) == "ab..."
  expect first_row("ab\tcdefgh\na", python, 11) == "ab\t..."
}

test "a combining accent takes a column of its own" {
  text = "if cafe\u{301} and tea:\n    pay()"
  expect first_row(text, python, 17) == "if cafe\u{301} and tea:"
  expect first_row(text, python, 16) == "if cafe\u{301} and ..."
}

test "a line's markers don't count toward its width" {
  text = "while not paid:  # #region till\n    a = 1\n    b = 2\n    c = 3\n# #endregion\n"
  expect first_row(text, python, 15) == "while not paid:"
  expect first_row(text, python, 14) == "while not p..."
}

test "a shortened line doesn't turn into a marker" {
  expect first_row("a = 1  # #regional\nb", python, 17) == "a = 1  # #regi..."
  expect first_row("a = 1  # #regional office\nb", python, 19) == "a = 1  # #regio..."
}

test "brackets that balance are taken out like anything else" {
  expect first_row("total = price(item) + tax(item);\nb;", c, 24) == "total = price(item) +..."
  expect first_row("total = 1 // (a comment)\nb", javascript, 18) == "total = 1 // (a..."
}

const shop = `
  impl Shop {
      fn sell(&mut self, item: Item) -> Result<Receipt, Error> {
          self.count += 1;
      } // That's the end of the sale.
  }
  `

test "a header keeps the brackets that the excerpt needs to balance" {
  expect cut(shop, rust, [:lines(3, 3)], width: 27).text().lines() == [
    `impl Shop {`,
    `    fn sell(&mut self...) {`,
    `        self.count += 1;`,
    `    } // That's the end ...`,
    `}`,
  ]
}

test "the start is as long as those brackets leave room for" {
  text = "if (is_open(shop, day)) \{ // Sundays too\n  a;\n\}"
  expect first_row(text, c, 31) == `if (is_open(shop, day)) { //...`
  expect first_row(text, c, 28) == `if (is_open(shop, day)) {...`
  expect first_row(text, c, 27) == `if (is_open(shop, da...)) {`
  expect first_row(text, c, 19) == `if (is_open(...)) {`
  expect first_row(text, c, 18) == `if (is_open...) {`
  expect first_row(text, c, 10) == `if (...) {`
}

test "a line keeps what it closes, as well as what it opens" {
  text = "f(\n  a,\n  [b], first, second, third) + g([c], [\n  d,\n])"
  expect cut(text, c, [:lines(2, 2)], width: 16).rows[2].text == "  [b], fi...)( ["
}

test "a line stays whole if there's no room for its brackets" {
  text = "open((((((((\na\n))))))))"
  expect shortened(cut(text, c, [:lines(2, 2)], width: 11)) == []
  expect first_row("re{text}", c, 12) == "r...(((((((("
}

test "a string, a comment or a regex that's cut into is closed" {
  expect first_row("say(\"hello (there) all\")\nb", python, 18) == `say("hello (t...")`
  expect first_row("a /* one [ two */ + b\nb", c, 17) == "a /* one [ ... */"
  expect first_row("s = R\"x(one ) two three)x\";\nb", c, 19) == `s = R"x(one )...)x"`
  expect first_row("a = /one (two|three)/\nb", javascript, 16) == "a = /one (tw.../"
  expect first_row("a = `one $\{b + c + d\} two`\nb", javascript, 17) == "a = `one $\{b...\}`"
}

test "a string or a comment that goes on to other lines keeps its delimiter" {
  text = "a_long_name = \"\"\"one two three\nb\nfour five six seven\"\"\" + c"
  expect cut(text, python, [:lines(2, 2)], width: 14).text().lines()
    == [`a_long_... """`, "b", `four fiv..."""`]
  expect first_row(text, python, 19) == `a_long_name ... """`
  expect first_row(text, python, 20) == `a_long_name = """...`
  expect first_row("first = second; /* one\nb */", c, 12) == "first ... /*"
}

test "a line isn't cut where the rest of a literal would be read as code" {
  expect first_row("a = b + '(' + c + d + e;\nb", c, 13) == "a = b + '...'"
  expect first_row("a = /one [a-z] two/\nb", javascript, 15) == "a = /one .../"
}

test "an escape is only kept if it carries on a string or a comment" {
  expect first_row("a = first + second + \\\n  b", python, 14) == "a = first +..."
  expect first_row("a = \"one two three\\\n(\"", python, 14) == `a = "one t...\`
  expect first_row("a; // one two three\\\n(", c, 14) == `a; // one ...\`
  expect first_row("first = second; // a\\\n(", c, 14) == `first = second; // a\`
}

test "words that are brackets are kept apart, and none is made by a cut" {
  lua = Syntax { brackets: [Pair("if", "end"), Pair("do", "end")] }
  expect first_row("while is_open and has_stock\tdo\n  a\nend", lua, 15) == "while is_... do"
  expect first_row("total = done + 1\nb", lua, 13) == "total = d..."
}

test "an unbalanced text is shortened in the same way, and still says so" {
  excerpt = cut("] first(a[one, two) + second \{\n  b", c, [:lines(2, 2)], width: 15)
  expect excerpt.rows[0].text == `] first(a...) {`
  expect excerpt.unbalanced_line == 1
}

test "in YAML, a long key is shortened like any other line" {
  expect first_row("a_very_long_key:\n  b: [1, 2]", yaml, 12) == "a_very_lo..."
  expect first_row("- a_long_key: 1\n  b: 2", yaml, 12) == "- a_long_..."
  expect first_row("a: it's [not a list\nb: 2", yaml, 15) == "a: it's [not..."
}

test "in YAML, an opener keeps the sign that makes it a value" {
  expect first_row("a_very_long_key: [\n  b,\n]", yaml, 12) == "a_very...: ["
  expect first_row("a: [first, second, '\n  b']", yaml, 14) == "a: [firs..., '"
}

test "in YAML, a key keeps its colon if a bracket under it would be taken for text" {
  expect first_row("a_very_long_key: # c\n  b: [\n    1,\n]", yaml, 12) == "a_very_l...:"
}

test "in YAML, a line stays whole if the text under it would be taken for code" {
  expect first_row("'a_very_long_key': |\n  echo", yaml, 12) == "'a_very_...'"
  expect first_row("'a_very_long_key': |\n  [ -f a", yaml, 12) == "'a_very_long_key': |"
}
