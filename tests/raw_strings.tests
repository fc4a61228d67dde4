// C++'s raw strings, with what has to be shown taken from the language's grammar.

import excerpts { Source }
import ../languages { c }
import ./helpers { rows_for }

test "a line of a raw string with its own delimiter brings the string's ends" {
  text = `
    void help() {
        begin();
        flush();
        auto s = R"md(
    Usage:
      1) open the file
      2) pick the lines
      3) cut them
      4) print them
      5) stop
    )md";
        show(s);
        end();
    }
    `

  expect rows_for(8, text, c) == "1, (2-3), 4, (5-7), 8, (9-10), 11, (12-13), 14"
  expect rows_for(13, text, c) == "1, (2-12), 13, 14"

  excerpt = excerpts.cut(text, c, [:lines(8, 8)])
  expect excerpt.unbalanced_line is none
  expect excerpt.rows.filter(row => row.role is :omitted).map(row => row.text.trim())
    == ["// ...", "...", "...", "// ..."]
}

test "a marker in a raw string is left alone, and another delimiter doesn't end the string" {
  text = `
    auto s = u8R"x(
    f(")")
    // #region r
    )y"
    )x";
    `

  source = Source.new(text, c)
  expect source.region_names().is_empty() and source.unbalanced_line is none
  expect source.cut([:lines(3, 3)]).text() == "{text}\n"
}
