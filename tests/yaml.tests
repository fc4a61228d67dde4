// In YAML, a bracket or a quote only counts where a value starts.

import excerpts { Source }
import ../languages { yaml }
import ./helpers { around_here, kept_for }
import ./plain_reader

test "YAML's brackets and strings are closed in an excerpt" {
  expect around_here("a: [HERE,\n  b,\n  c,\n  d]", yaml) == "a: [HERE,\n  # ...\n  d]"
  expect around_here("- a: [\n    HERE,\n    b,\n    c\n  ]", yaml)
    == "- a: [\n    HERE,\n    # ...\n  ]"
  expect around_here("a: \"HERE\n  b\n  c\n  d\"", yaml) == "a: \"HERE\n  ...\n  d\""
}

test "a marker in one of YAML's strings is left alone" {
  line = each(`HERE: "a # #region b"`, `HERE: ['\', ' # #region b']`)
  expect around_here(line, yaml) == line
}

test "a hash in the middle of a YAML value doesn't hide the marker after it" {
  expect around_here("HERE: docs#intro  # #region a", yaml) == "HERE: docs#intro"
}

test "a value may follow the start of a document" {
  expect kept_for(1, Source.new("--- [a,\nb,\nc]", yaml)) == [1, 3]
}

// The rest puts each kind of value in each place that takes one. Which lines a value needs is known
// from YAML's grammar, and not from any rule of the package's.

// These end with a closer, so their first and last lines have to be kept together.
const delimited: List<List<Text>> = [
  ["[a,", "b,", "c]"],
  ["[", "it's,", `"]", !tag '[', &name '[', a#b,`, "]"],
  [`{a: [b], "c":"}",`, `? "}": 5" wide, # }`, `e: it's}`],
  [`"a ]`, "# #region b", `\" '`, `c"`],
  ["'it''s [", `b \`, `c\'`],
]

// Brackets and quotes mean nothing in these.
const undelimited: List<List<Text>> = [
  ["it's [a", `"b`, "[c", "'d"],
  ["docs#intro"],
  [`a:b, "c`],
  [`${{ a`, `{b`],
  ["-[a"],
  ["|", "[ -f a", `b: "c`, `echo "d # e"`],
  [">- # Why.", "'tis", `{`],
]

// What comes before a value on its first line, and the margin of its other lines.
const places: List<(Text, Text)> = [
  ("a: ", " "),
  ("it's a#b [c: ", "  "),
  (`"a": !tag &name `, "  "),
  ("- ", "  "),
  ("- a: ", "    "),
  ("- - a: ", "      "),
  ("? ", "  "),
]

test "a line of a value brings its key and its closer, and the next entry is read afresh" {
  value = each(delimited + undelimited)
  (before, margin) = each(places)
  entry = "  {before}{value.join("\n  {margin}")}"
  source = Source.new("top:\n{entry} # #hide\n  {before}[a,\n  {margin}b]", yaml)
  last = value.size + 1
  expect source.unbalanced_line is none
  expect source.cut([:lines(1, last)]).text() == "top:\n{entry}\n  # ...\n"
  expect kept_for(last + 1, source) == [1, last + 1, last + 2]

  for number in 2..=last {
    var expected: List<Int> = [1, 2, number, if delimited.has(value) { last } else { number }]
    expected.dedup()
    expect kept_for(number, source) == expected
  }
}

test "a later entry of a list's item isn't part of the first one's value" {
  (first, second) = each(("- a: ", "  b: "), ("- - ", "  - "))
  value = each(undelimited).join("\n    ")
  source = Source.new("top:\n{first}{value}\n{second}[c,\n    d]", yaml)
  last = source.line_count()
  expect kept_for(last - 1, source) == [1, 2, last - 1, last]
}

test "at any width, each row is still read in the brackets and quotes that it was" {
  value = each(delimited + undelimited)
  (before, margin) = each(places)
  text = "a_long_top_key:\n  {before}{value.join("\n  {margin}")}\n  {before}[a,\n  {margin}b]"
  source = Source.new(text, yaml)
  original = plain_reader.read_text(text, yaml)
  for number in 2..=source.line_count() {
    for width in 10..24 {
      rows = source.cut([:lines(number, number)], width: width).rows
      expect rows[0].is_shortened == (width < 15)
      reread = plain_reader.read(rows.map(row => (row.first_line, row.text)), yaml)
      expect reread.flaws == []
      expect reread.lines.map(line => line.open)
        == rows.map(row => original.lines[row.first_line - 1].open)
    }
  }
}
