// The value of a tag's attribute may go over several lines.

import excerpts { Source, cut }
import ../languages { javascript }
import ./helpers { expect_rows }

test "an excerpt has both ends of an attribute's string, and plain dots for a gap in it" {
  text = `
    function Icon() {
      return (
        <path
          d="M 1 2
          L 3 4
          L 5 6
          L 7 8
          L 9 0
          Z"
          fill="red"
        />
      );
    }
    `

  expect_rows(4, text, javascript, "1, 2, 3, 4, (5-8), 9, 10, 11, 12, 13")
  expect_rows(6, text, javascript, "1, 2, 3, 4, 5, 6, (7-8), 9, 10, 11, 12, 13")
  line = each(4, 6)
  gaps = cut(text, javascript, [:lines(line, line)]).rows.filter(row => row.role is :omitted)
  expect gaps.map(row => row.text) == ["      ..."]
}

test "nothing in an attribute's string is a marker or a bracket" {
  text = `
    x = (
      <a
        title='one (
        // #region x
        two'
      />
    );
    `

  expect_rows(4, text, javascript, "1, 2, 3, 4, 5, 6, 7")
  expect cut(text, javascript, [:lines(4, 4)]).text() == "{text}\n"
  expect Source.new(text, javascript).region_names().is_empty()
}

test "quotes in the text among tags start no long string" {
  text = `
    x = (
      <div>
        <p>a "b</p>
        <hr />
        <hr />
        <p>one</p>
        <hr />
        <hr />
        <p>c" d</p>
      </div>
    );
    `

  expect_rows(6, text, javascript, "1, 2, (3-5), 6, (7-9), 10, 11")
}
