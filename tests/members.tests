// A member of a class or an object may have the name of a keyword.

import excerpts
import ../languages { javascript }
import ./helpers { expect_rows, labels }

const job = `
  class Job {
    retries = 3;
    delay = 5;
    key = "s3cret"; // #hide
    catch(handler) {
      this.handler = handler;
    }
  }
  `

test "a method that's named like a clause doesn't bring the hidden line before it" {
  text = job.replace("catch", each("catch", "finally", "else"))
  expect_rows(6, text, javascript, "1, (2-4), 5, 6, 7, 8")

  unmarked = text.replace(" // #hide", "")
  expect labels(excerpts.cut(unmarked, javascript, [:lines(6, 6)], hidden: [:lines(4, 4)]))
    == "1, (2-4), 5, 6, 7, 8"
}

test "nor does a key, but a real clause still brings its statement" {
  text = `
    const o = {
      a: 1,
      key: "s3cret", // #hide
      finally: 2,
      else: 3,
    };
    try {
      a();
      b();
    }
    catch (e) {
      c();
    }
    `

  expect_rows(5, text, javascript, "1, (2-4), 5, 6, (7-13)")
  expect_rows(12, text, javascript, "(1-6), 7, (8-9), 10, 11, 12, 13")
}
