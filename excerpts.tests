const plain = Syntax {}
const letters = "a\nb\nc\nd\ne\nf\ng\nh\ni\nj\nk\n"

test "each gap gets an ellipsis, and lines keep their numbers" {
  excerpt = cut(letters, plain, [:lines(4, 5)])
  expect excerpt.text() == "...\nd\ne\n...\n"
  expect excerpt.rows == [
    Row { role: :omitted, first_line: 1, last_line: 3, text: "..." },
    Row { role: :requested, first_line: 4, last_line: 4, text: "d" },
    Row { role: :requested, first_line: 5, last_line: 5, text: "e" },
    Row { role: :omitted, first_line: 6, last_line: 11, text: "..." },
  ]
}

test "parts may overlap, and come in any order" {
  expect cut(letters, plain, [:lines(8, 8), :lines(4, 5), :lines(3, 4), :lines(8, 8)]).text()
    == "...\nc\nd\ne\n...\nh\n...\n"
}

test "a gap of one line is shown in full, at either end too" {
  excerpt = cut("a\nb\nc\nd\ne", plain, [:lines(2, 2), :lines(4, 4)])
  expect excerpt.text() == "a\nb\nc\nd\ne\n"
  expect excerpt.rows.map(row => row.role) == [:between, :requested, :between, :requested, :between]
}

test "an ellipsis is indented like what it stands for" {
  expect cut("a\n\n\t b\nc\nd", plain, [:lines(1, 1), :lines(5, 5)]).text() == "a\n\t ...\nd\n"
  expect cut("a\n\n\n  b\n\n\nc", plain, [:lines(1, 1), :lines(4, 4), :lines(7, 7)]).text()
    == "a\n  ...\n  b\n  ...\nc\n"
}

test "the numbers in the margin are aligned" {
  expect cut(letters, plain, [:lines(9, 11)]).numbered() == "   | ...\n 9 | i\n10 | j\n11 | k\n"
  expect cut("a\n\nb", plain, [:lines(1, 3)]).numbered() == "1 | a\n2 |\n3 | b\n"
}

test "each row is printed on a line of its own, after its number" (size: u8, picks: List<u8>) {
  text = "a\n  b\n\n".repeat(Int(size) + 1)
  lines = picks.map(pick => Int(pick) * 3 % text.lines().size + pick % 3 + 1)
  excerpt = cut(text, plain, lines.map(line => Part.lines(line, line)))
  printed = excerpt.numbered().lines()
  expect printed.size == excerpt.rows.size
  for index, row in excerpt.rows {
    (margin, rest) = printed[index].cut('|')
    expect margin.size == printed[0].cut('|').0.size
    expect margin.trim_start() == if row.role is :omitted { "" } else { "{row.first_line} " }
    expect rest == " {row.text}".trim_end()
  }
}

test "CR LF and a byte order mark aren't part of any line" {
  expect cut("\u{feff}a\r\nb\r\n", plain, [:lines(1, 2)]).text() == "a\nb\n"
}

test "asking for nothing gives one gap" {
  expect cut(letters, plain, []).text() == "...\n"
  expect cut("", plain, []).rows.is_empty()
}

test "lines that the text doesn't have are refused" {
  expect cut(letters, plain, [:lines(0, 2)]) fails :no_such_lines(0, 2, 11)
  expect cut(letters, plain, [:lines(1, 1), :lines(11, 12)]) fails :no_such_lines(11, 12, 11)
  expect cut(letters, plain, [:lines(3, 2)]) fails :no_such_lines(3, 2, 11)
  expect cut("", plain, [:lines(1, 1)]) fails :no_such_lines(1, 1, 0)
  expect "{PartError.no_such_lines(2, 3, 1)}" == "can't take lines 2 to 3 from a text of 1 line"
}
