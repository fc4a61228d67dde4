// A label of Go or C encloses nothing and ends no block.

import ../languages { c, go }
import ./helpers { expect_rows }

test "a line after a label is still in its case" {
  text = "switch n \{\ncase 1:\n\ta()\n\tb()\nretry:\n\tc()\n\td()\n\te()\ncase 2:\n\tf()\n\}"
  expect_rows(8, text, go, "1, 2, (3-7), 8, (9-10), 11")
  expect_rows(5, text, go, "1, 2, (3-4), 5, (6-10), 11")
}

test "a label at the margin doesn't enclose a later case" {
  text = `
    void f(int n) {
      switch (n) {
      case 1:
        a();
    again:
        b();
        break;
      default:
        c();
      }
    }
    `

  expect_rows(9, text, c, "1, 2, (3-7), 8, 9, 10, 11")
}
