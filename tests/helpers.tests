import excerpts { ChangeExcerpt, ChangeRow, Excerpt, Row, Source, Syntax }
import random

// Cuts out the lines that contain "HERE", and returns the excerpt without its last line feed.
pub fn around_here(text: Str, syntax: Syntax = Syntax {}) -> Text {
  var parts = List<excerpts.Part>()
  for index, line in text.lines() {
    if line.contains("HERE") { parts.push(:lines(index + 1, index + 1)) }
  }

  excerpts.cut(text, syntax, parts).text().trim_suffix("\n")
}

// Cuts out one line, and lists the rows by their numbers.
pub fn rows_for(line: Int, text: Str, syntax: Syntax) -> Text {
  listed(excerpts.cut(text, syntax, [:lines(line, line)]))
}

// Cuts out one line, and returns its number and those of the lines that it needs.
pub fn kept_for(line: Int, source: Source) -> List<Int> {
  rows = source.cut([:lines(line, line)]).rows
  rows.filter(row => row.role is :requested | :enclosing).map(row => row.first_line)
}

// Lists the rows by their numbers, as in "1, (2-3), 4", where "(2-3)" is an ellipsis.
pub fn listed(excerpt: Excerpt) -> Text { excerpt.rows.map(row => numbers_of(row)).join(", ") }

fn numbers_of(row: Row) -> Text {
  if row.role is :omitted { "({row.first_line}-{row.last_line})" } else { "{row.first_line}" }
}

// Lists the rows by their old and new numbers: "3/4" is unchanged, "-6" is removed, "+6" is added,
// and "(7-9/8-10)" is an ellipsis.
pub fn listed_change(change: ChangeExcerpt) -> Text {
  change.rows.map(row => both_numbers_of(row)).join(", ")
}

fn both_numbers_of(row: ChangeRow) -> Text {
  match (row.kind, row.old_lines, row.new_lines) {
    (:removed, some(a), none) => "-{a.first}"
    (:added, none, some(b)) => "+{b.first}"
    (:unchanged, some(a), some(b)) => "{a.first}/{b.first}"
    (:gap, some(a), some(b)) => "({a.first}-{a.last}/{b.first}-{b.last})"
    else => panic("a row has lines in just the texts that have it")
  }
}

// Expects these rows for one line of a balanced text: in a plain cut, with any width, and in a
// change to that line.
pub fn expect_rows(line: Int, text: Str, syntax: Syntax, expected: Str) {
  source = Source.new(text, syntax)
  expect source.unbalanced_line is none
  for width in [none, some(10), some(14), some(20)] {
    excerpt = source.cut([:lines(line, line)], width: width)
    expect listed(excerpt) == expected
    expect Source.new(excerpt.text(), syntax).unbalanced_line is none
  }

  was = text.lines()[line - 1]
  change = excerpts.cut_change(text, syntax, "@@ -{line} +{line} @@\n-{was}\n+{was} \n")
  expect listed_change(change)
    == expected.split_text(", ").map(row => as_change(row, line)).join(", ")
}

// Returns how a cut's row is listed in a change that replaces this line.
fn as_change(row: Str, line: Int) -> Text {
  numbers = row.trim_prefix("(").trim_suffix(")")
  if row == "{line}" { "-{line}, +{line}" } else { row.replace(numbers, "{numbers}/{numbers}") }
}

pub fn width_of(text: Str) -> Int {
  var column = 0
  for char in text.chars {
    column = if char == '\t' { (column / 8 + 1) * 8 } else { column + 1 }
  }

  column
}

pub fn any_of<T: Copy>(edit rng: random.Rng, choices: [T]) -> T { choices[rng.below(choices.size)] }

// Unpacks texts that are written one to a line, with a "¶" for each line break.
pub fn templates(packed: Str) -> List<Text> { packed.lines().map(line => line.replace("¶", "\n")) }
