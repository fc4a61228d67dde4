// Some lines go on with a header even though they're level with it.

import ../languages { c, javascript, rust }
import ./helpers { expect_rows }

test "an arm keeps the first line of its pattern" {
  text = `
    match kind {
        Kind::Loan => {}
        Kind::Debt => {}
        Kind::Sale
        | Kind::Refund
        | Kind::Swap
        | Kind::Gift => {
            a();
            b();
            c();
        }
    }
    `

  expect_rows(8, text, rust, "1, (2-3), 4, (5-6), 7, 8, (9-10), 11, 12")
  expect_rows(4, text, rust, "1, (2-3), 4, (5-6), 7, (8-10), 11, 12")
}

test "a chained call keeps the first line of its chain" {
  text = `
    a();
    b();
    fetch(url, {
      m: 1,
      n: 2,
    })
    .then(r => {
      use(r);
    });
    `

  expect_rows(8, text, each(javascript, rust), "(1-2), 3, (4-5), 6, 7, 8, 9")
}

test "a function keeps its name above its qualifiers" {
  text = `
    int a;
    int b;
    int Shop::count(int n)
    const noexcept
    {
      a();
      b();
      return n;
    }
    `

  expect_rows(8, text, c, "(1-2), 3, 4, 5, (6-7), 8, 9")
  expect_rows(3, text, c, "(1-2), 3, 4, 5, (6-8), 9")
}
