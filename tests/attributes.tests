// The value of a tag's attribute may go over several lines.

import excerpts { Source, cut }
import random
import ../languages { javascript }
import ./helpers { any_of, expect_rows, rows_for, templates, width_of }

test "an excerpt has both ends of an attribute's string, and plain dots for a gap in it" {
  text = `
    function Icon() {
      return (
        <path
          d="M 1 2
          L 3 4
          L 5 6
          L 7 8
          L 9 0
          Z"
          fill="red"
        />
      );
    }
    `

  expect_rows(4, text, javascript, "1, 2, 3, 4, (5-8), 9, 10, 11, 12, 13")
  expect_rows(6, text, javascript, "1, 2, 3, 4, 5, 6, (7-8), 9, 10, 11, 12, 13")
  line = each(4, 6)
  gaps = cut(text, javascript, [:lines(line, line)]).rows.filter(row => row.role is :omitted)
  expect gaps.map(row => row.text) == ["      ..."]
}

test "nothing in an attribute's string is a marker or a bracket" {
  text = `
    x = (
      <a
        title='one (
        // #region x
        two'
      />
    );
    `

  expect_rows(4, text, javascript, "1, 2, 3, 4, 5, 6, 7")
  expect cut(text, javascript, [:lines(4, 4)]).text() == "{text}\n"
  expect Source.new(text, javascript).region_names().is_empty()
}

test "quotes in the text among tags start no long string" {
  text = `
    x = (
      <div>
        <p>a "b</p>
        <hr />
        <hr />
        <p>one</p>
        <hr />
        <hr />
        <p>c" d</p>
      </div>
    );
    `

  expect_rows(6, text, javascript, "1, 2, (3-5), 6, (7-9), 10, 11")
}

// The rest builds elements by JSX's grammar, so that their strings are known without reading them.
// The tag's attributes and end go in place of the "%".
const places = templates(`
  <path%
  return isOpen && <a.B%
  render(<my-tag%)
  <ul>¶Say "one¶two" or 'three¶<b%¶"four¶n="five¶</ul>
  <p className="a long list of names">¶"Quoted¶text"¶<b%</p>
  <p>See<a b="c"%</p>
  <Select<A, B[]>%
  <A icon={<b%} />
  f(a <b, c<d);¶<_a%
  `)

const attributes: List<Text> = [
  "open",
  `xlink:href="a > b"`,
  `path="C:\"`,
  `{...props}`,
  `on={() => <b c='"' />}`,
  "/* it's */",
]

const in_a_value: List<Text> = [
  "",
  "M 1 2 3 4 5 6 7 8",
  "(",
  `}`,
  "/*",
  "// #region a",
  `{/* #hide */}`,
  "/>",
  "<a b=",
  "`",
  `\`,
]

// `strings` has the first and last lines of each long value, counted from 1.
data Element { text: Text, strings: List<(Int, Int)> = [] }

fn element_in(place: Str, edit rng: random.Rng) -> Element {
  (before, after) = place.cut('%')
  margin = any_of(edit rng, ["\n", "\n  ", "\n  "])
  var element = Element { text: before }
  for _ in 0..=rng.below(5) {
    element.text.add(any_of(edit rng, [" ", margin, margin]))
    if rng.below(2) == 0 {
      element.text.add(any_of(edit rng, attributes))
      continue
    }

    (quote, other) = if rng.below(2) == 0 { (`"`, "'") } else { ("'", `"`) }
    element.text.add("className{any_of(edit rng, ["=", "=", " = ", "={margin}"])}{quote}a")
    first = element.text.count("\n") + 1
    for _ in 0..=rng.below(4) {
      element.text.add(margin + any_of(edit rng, in_a_value + [other]))
    }

    element.text.add(quote)
    element.strings.push((first, element.text.count("\n") + 1))
  }

  element.text.add(any_of(edit rng, [" />", "\n/>", "></b>"]) + (after else ""))
  element
}

fn Element.is_in_string(self, line: Int) -> Bool {
  @strings.any(((first, last)) => first < line <= last)
}

fn Element.check(self, excerpt: excerpts.Excerpt, width: Int) {
  shown = excerpt.rows.filter(row => row.role is not :omitted).map(row => row.first_line)
  for (first, last) in @strings {
    if shown.any(line => first <= line <= last) { expect shown.has(first) and shown.has(last) }
  }

  for row in excerpt.rows {
    if row.role is :omitted {
      expect row.text.trim() == if @is_in_string(row.first_line) { "..." } else { "// ..." }
    } else if row.role is :requested {
      expect row.text == @text.lines()[row.first_line - 1]
    } else {
      expect width_of(row.text) <= width
    }
  }

  reread = Source.new(excerpt.text(), javascript)
  expect reread.unbalanced_line is none and reread.region_names().is_empty()
}

test "no excerpt has part of a value without both of its ends, at any width" (seed: u32) {
  var rng = random.new(seed)
  for place in places {
    element = element_in(place, edit rng)
    source = Source.new(element.text, javascript)
    expect source.unbalanced_line is none and source.region_names().is_empty()
    for line in 1..=source.line_count() {
      width = 24 + rng.below(20)
      element.check(source.cut([:lines(line, line)]), Int.max_value())
      element.check(source.cut([:lines(line, line)], width: width), width)
    }
  }
}

test "a quote outside a tag starts no long string" {
  (before, after) = each(
    ("", ""),
    ("a<b\n", ""),
    ("a[0]<b\n", ""),
    ("a <b;\n", ""),
    ("a <b && ", ""),
    ("let a: A<B> = c\n", ""),
    ("<p>", "</p>"),
    ("<p\n  a\n>\n", "\n</p>"),
    (`<p a={`, `} />`),
  )

  code = each(`c="d`, "c='d", `"d`, `c="d\"("`)
  expect Source.new("{before}{code}{after}\ne()", javascript).unbalanced_line is none
}

test "a shortened line keeps a tag's ends only if a quote would be misread without them" {
  text = "const icon = isOpen && <path\n  className=\"a\n  b\"\n  fill=\"red\" />"
  expect cut(text, javascript, [:lines(3, 3)], width: 18).text()
    == "const ico... <path\n  className=\"a\n  b\"\n  fill=\"red\" />\n"
  expect cut(text, javascript, [:lines(3, 3)], width: 12).rows[1].text == `  class...="`
  expect cut(text.replace("a\n", "a"), javascript, [:lines(2, 2)], width: 18).rows[0].text
    == "const icon = is..."
}

test "an attribute after a long one is no header for the braces after it" {
  expect_rows(5, "<a b=\"c\n  d\"\n  e\n  f\n  \{...g\}\n/>", javascript, "1, 2, (3-4), 5, 6")
}

test "a syntax of the caller's only has long attributes if it says so" {
  plain = excerpts.Syntax { quotes: javascript.quotes[..2], has_tags: true }
  text = "<a b=\"c\nd\ne\nf\">"
  expect_rows(1, text, excerpts.Syntax { ..plain, has_long_attributes: true }, "1, (2-3), 4")
  expect rows_for(2, text, plain) == "1, 2, (3-4)"
}

test "a tag isn't cut off if its value would then read as a comment that's just as long" {
  text = "const icon = isOpen && <a\n  b='/*\n  c\n  */' />"
  expect cut(text, javascript, [:lines(3, 3)], width: 18).rows[0].text == "const icon =... <a"
}
