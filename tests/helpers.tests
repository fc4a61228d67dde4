import excerpts

// Cuts out the lines that contain "HERE", and returns the excerpt without its last line feed.
pub fn around_here(text: Str, syntax: excerpts.Syntax = excerpts.Syntax {}) -> Text {
  var parts = List<excerpts.Part>()
  for index, line in text.lines() {
    if line.contains("HERE") { parts.push(:lines(index + 1, index + 1)) }
  }

  excerpts.cut(text, syntax, parts).text().trim_suffix("\n")
}

// Cuts out one line, and lists the rows by their numbers, as in "1, (2-3), 4".
pub fn rows_for(line: Int, text: Str, syntax: excerpts.Syntax) -> Text {
  labels(excerpts.cut(text, syntax, [:lines(line, line)]))
}

pub fn labels(excerpt: excerpts.Excerpt) -> Text { excerpt.rows.map(row => label(row)).join(", ") }

fn label(row: excerpts.Row) -> Text {
  if row.role is :omitted { "({row.first_line}-{row.last_line})" } else { "{row.first_line}" }
}

pub fn width_of(text: Str) -> Int {
  var column = 0
  for char in text.chars {
    column = if char == '\t' { (column / 8 + 1) * 8 } else { column + 1 }
  }

  column
}

// Expects these rows for one line of a balanced text: in a plain cut, with any width, and in a
// change to that line.
pub fn expect_rows(line: Int, text: Str, syntax: excerpts.Syntax, expected: Str) {
  source = excerpts.Source.new(text, syntax)
  expect source.unbalanced_line is none
  for width in [none, some(10), some(14), some(20)] {
    excerpt = source.cut([:lines(line, line)], width: width)
    expect labels(excerpt) == expected
    expect excerpts.Source.new(excerpt.text(), syntax).unbalanced_line is none
  }

  was = text.lines()[line - 1]
  change = excerpts.cut_change(text, syntax, "@@ -{line} +{line} @@\n-{was}\n+{was} \n")
  expect change.rows.filter_map(row => old_label(row)).join(", ") == expected
}

fn old_label(row: excerpts.ChangeRow) -> Text? {
  lines = try row.old_lines
  if row.kind is :gap { "({lines.first}-{lines.last})" } else { "{lines.first}" }
}
