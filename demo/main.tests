import system { FakeDisk, FakeEnv, FakeLog, FakeStdout }

const shop = `
  fn main() {
      open();
      // #region sale
      sell();
      // #endregion
      count();
      close();
  }
  `

fn run(arguments: List<Text>) -> (u8, Text) {
  var stdout = FakeStdout.new(), disk = FakeDisk.new()
  disk.write_file("shop.rs", shop)
  code = with Console = edit stdout,
      Log = FakeLog.new(),
      Env = FakeEnv { arguments },
      Fs, Disk, FileInfo = edit disk {
    main()
  }

  (code, stdout.out.utf8_lossy())
}

test "a region and a range are printed with their line numbers" {
  part = each("sale", "4", "3-5")
  expect run(["shop.rs", part])
    == (0, "1 | fn main() \{\n2 |     open();\n4 |     sell();\n  |     // ...\n8 | \}\n")
}

test "a mistake prints no excerpt" {
  expect run([]) == (2, "")
  expect run(["shop.rs", "9"]) == (1, "")
}
