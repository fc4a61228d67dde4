// The "while" of a "do" is its closing line.

import excerpts { Syntax }
import ../languages { c, javascript, rust }
import ./helpers { expect_rows, rows_for }

test "a do and its while bring each other, with braces or without" {
  (syntax, word) = each((c, "void"), (javascript, "function"))
  text = word + `
     f() {
      do
        n = next();
      while (n < 0);
      while (busy());
      do {
        a();
        b();
        c();
      }
      while (more());
      use(n);
      done();
    }
    `

  expect_rows(3, text, syntax, "1, 2, 3, 4, (5-13), 14")
  expect_rows(7, text, syntax, "1, (2-5), 6, 7, (8-9), 10, 11, (12-13), 14")
  expect_rows(11, text, syntax, "1, (2-5), 6, (7-9), 10, 11, (12-13), 14")
  expect_rows(5, text, syntax, "1, (2-4), 5, (6-13), 14")
}

test "a do needs no semicolons in JavaScript" {
  text = "do\n  do\n    if (a)\n      while (b) c()\n  while (d)\nwhile (e)\nwhile (f) g()\nh()"
  expect_rows(1, text, javascript, "1, (2-5), 6, (7-8)")
  expect_rows(5, text, javascript, "1, 2, (3-4), 5, 6, (7-8)")
  expect_rows(7, text, javascript, "(1-6), 7, 8")
}

test "a line after a label is still in its case and its loop" {
  text = `
    void f() {
      do
        switch (n) {
        case 1:
          a();
    again:
          b();
          c();
        }
      while (n);
      d();
      e();
    }
    `

  expect_rows(8, text, c, "1, 2, 3, 4, (5-7), 8, 9, 10, (11-12), 13")
}

test "a while only brings the clause before it if it starts its line" {
  expect rows_for(3, "do if (a) b();\nelse c(); // #hide\nwhile (d);", c) == "1, 2, 3"
  expect rows_for(3, "do if (a) b();\nelse // #hide\nc(); while (d);", c) == "1, (2-2), 3"
}

test "a body that isn't indented isn't part of the while" {
  expect rows_for(3, "do\na(); // #hide\nwhile (b);", c) == "1, (2-2), 3"
}

test "any other while stands alone" {
  (syntax, before) = each(
    (c, `#define BEGIN do`),
    (c, `do {} until(a);`),
    (c, `/* do */ a("do"); undo(); do_it();`),
    (javascript, each("a.do(b);", "$do(b);", "a = <p>what to do</p>;", `a = { do: 1 };`)),
    (rust, "do a();"),
    (Syntax {}, "do"),
  )

  expect rows_for(3, "{before}\n\nwhile (b);", syntax) == "(1-2), 3"
}
