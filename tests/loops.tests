// The "while" of a "do" is its closing line.

import ../languages { c, javascript }
import ./helpers { expect_rows }

test "a do and its while bring each other, with braces or without" {
  (syntax, word) = each((c, "void"), (javascript, "function"))
  text = word + `
     f() {
      do
        n = next();
      while (n < 0);
      while (busy());
      do {
        a();
        b();
        c();
      }
      while (more());
      use(n);
      done();
    }
    `

  expect_rows(3, text, syntax, "1, 2, 3, 4, (5-13), 14")
  expect_rows(7, text, syntax, "1, (2-5), 6, 7, (8-9), 10, 11, (12-13), 14")
  expect_rows(11, text, syntax, "1, (2-5), 6, (7-9), 10, 11, (12-13), 14")
  expect_rows(5, text, syntax, "1, (2-4), 5, (6-13), 14")
}
