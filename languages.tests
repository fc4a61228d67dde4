import ./excerpts { Part, Source, cut }
import ./tests/helpers { around_here, rows_for }

test "C" {
  text = `
    #include <a.h>
    #define TWICE(x) \
      { x; x; }
    int run(int n)
    {
    #ifdef DEBUG
      puts("}"); /* } */
    #endif
      if (n == '{' + 1'000)
        stop(R"(")");
      else
      {
        HERE;
      }
      return 0;
    }
    `

  expect Source.new(text, c).unbalanced_line is none
  expect around_here(text, c) == `
    // ...
    int run(int n)
    {
      // ...
      if (n == '{' + 1'000)
        stop(R"(")");
      else
      {
        HERE;
      }
      return 0;
    }
    `
}

test "Go" {
  text = `
    func run(n rune) {
      switch n {
      case '}':
        print(`\`, `
    }`)
      default:
        HERE
      }
    }
    `

  expect Source.new(text, go).unbalanced_line is none
  expect around_here(text, go) == `
    func run(n rune) {
      switch n {
      // ...
      default:
        HERE
      }
    }
    `
}

test "JavaScript" {
  text = `
    test('}', () => {
      const a = /[})]/, b = `${ { c: `}` }.c } }`
      const half = (a / 2) / 2
      render(
        <ul>
          <li>Don't</li>
          <li>stop</li>
          <li>HERE</li>
        </ul>
      )
    })
    `

  expect Source.new(text, javascript).unbalanced_line is none
  expect around_here(text, javascript) == `
    test('}', () => {
      // ...
      render(
        <ul>
          // ...
          <li>HERE</li>
        </ul>
      )
    })
    `
}

test "JSON" {
  text = `
    {"items": [
      {"a": "]"},
      {"b": 2},
      {
        "c": "HERE"
      }
    ]}
    `

  expect Source.new(text, json).unbalanced_line is none
  expect around_here(text, json) == `
    {"items": [
      ...
      {
        "c": "HERE"
      }
    ]}
    `
}

test "Python" {
  text = `
    class Shop:
        """Sells (things.
    Really."""
        def open(self):
            try:
                a = '#(' \
                    '"'
            except Closed:  # )
                HERE
    `

  expect Source.new(text, python).unbalanced_line is none
  expect around_here(text, python) == `
    class Shop:
        ...
        def open(self):
            try:
                ...
            except Closed:  # )
                HERE
    `
}

test "Rust" {
  text = `
    impl<'a, T> Shop<'a, T>
    where
        T: Copy,
    {
        /* /* } */ } */
        const A: (&'a str, char) = (r#"\"}"#, '}');
        fn open(&'a self) { HERE }
    }
    `

  expect Source.new(text, rust).unbalanced_line is none
  expect around_here(text, rust) == `
    impl<'a, T> Shop<'a, T>
    where
        T: Copy,
    {
        // ...
        fn open(&'a self) { HERE }
    }
    `
}

test "YAML" {
  text = `
    name: Ann's (build
    on: push
    jobs:
      steps:
      - run: a
      - run: b
      - name: c
        args: [
          HERE
        ]
    `

  expect Source.new(text, yaml).unbalanced_line is none
  expect around_here(text, yaml) == `
    # ...
    jobs:
      steps:
      # ...
      - name: c
        args: [
          HERE
        ]
    `
}

test "a raw string of C++ may have an encoding's prefix" {
  prefix = each("", "L", "u", "U", "u8")
  expect around_here("s = {prefix}R\"(\na)\nb\nHERE\n)\";", c)
    == "s = {prefix}R\"(\n...\nHERE\n)\";"
}

test "a comment after the end of a wrapped tag is still a comment" {
  (open, close) = each(("", ""), ("", ","), ("", ";"), ("(", ")"), (`{`, `}`))
  text = "{open}<Input\n  HERE\n/>{close}"
  expect around_here(text + each(" // #hide", "// #hide", "/* #hide */"), javascript) == text
  expect Source.new("{text} // (", javascript).unbalanced_line is none
}

test "each language's clauses bring the statement that they carry on" {
  (syntax, word) = each(
    (c, "else"),
    (c, "catch"),
    (javascript, "else"),
    (javascript, "catch"),
    (javascript, "finally"),
    (python, "else"),
    (python, "finally"),
    (rust, "else"),
  )

  expect around_here("try\n  a\n  b\n{word} HERE", syntax).starts_with("try\n")
}

test "Python's lines can be joined" {
  expect around_here("a\nb\nc = d + \\\nHERE", python) == "...\nc = d + \\\nHERE"
}

test "a marker in one of YAML's strings is left alone" {
  line = each(`HERE: "a # #region b"`, `HERE: ['\', ' # #region b']`)
  expect around_here(line, yaml) == line
}

test "a setting named region that's commented out isn't a marker" {
  (syntax, line) = each((yaml, "#region: us-east-1"), (python, `#region = "us-east-1"`))
  text = "#region setup\na\n{line}\nb\n#endregion"
  expect cut(text, syntax, [:lines(2, 4)]).text() == "a\n{line}\nb\n"
  expect cut(text, syntax, [:region("setup")]).text() == "a\n{line}\nb\n"
}

test "a pattern may follow a plus or a comment, and a tag may end after an attribute named in" {
  line = each(`a = "^" + /\)/.source;`, `g(/* Why. */ /\)/);`, "a = [<Fade in />, <b></b>];")
  expect around_here("f(() => \{\n  {line}\n  b;\n  HERE\n  c;\n  d;\n\});", javascript)
    == "f(() => \{\n  // ...\n  HERE\n  // ...\n\});"

  expect around_here("HERE = <Fade in /> // #hide", javascript) == "HERE = <Fade in />"
}

test "an apostrophe in a tag's text doesn't pair with a quote in the code after it" {
  text = `
    function Help() {
      return (
        <p>
          Don't click {t('here')}
          <b>a</b>
          <b>HERE</b>
        </p>
      );
    }
    `

  expect around_here(text, javascript)
    == "function Help() \{\n  return (\n    <p>\n      // ...\n      <b>HERE</b>\n    </p>\n  );\n\}"
}

test "an escape carries C's line comment on, so an excerpt can't start in the rest of it" {
  text = "a;\nb;\n// #define OLD \\\nHERE(\nc;\nd;"
  expect around_here(text, c) == "// ...\n// #define OLD \\\nHERE(\n// ..."
  expect Source.new(text, c).unbalanced_line is none
}

// C joins lines before it looks for anything else.
test "an escape joins lines of C in code, a directive, a string or a line comment" {
  (first, last) = each(
    ("a = b +", "c;"),
    ("#define A", "b"),
    (`a = "(`, `[";`),
    ("// (", "["),
    ("a; // (", "// ["),
    ("#define A // (", "[ /*"),
    (`// a\`, `"`),
  )

  joined = "{first}\\\n{"more \\\n".repeat(each(0..3))}{last}"
  source = Source.new("a;\nb;\n{joined}\nf(\n);", c)
  line = each(0..joined.lines().size) + 3
  expect source.unbalanced_line is none
  expect source.cut([:lines(line, line)]).text() == "// ...\n{joined}\n// ...\n"
}

test "a comment of C that's carried on isn't a marker, but one that it's carried on to is" {
  expect around_here("// #region HERE \\\nb", c) == "// #region HERE \\\nb"
  expect around_here("// HERE \\\n// #hide\nb", c) == "// HERE \\\n\n// ..."
}

test "an escape doesn't carry Python's comment on" {
  expect around_here("a\n# b \\\nHERE(\n)", python) == "...\nHERE(\n)"
}

test "YAML's brackets and strings are closed in an excerpt" {
  expect around_here("a: [HERE,\n  b,\n  c,\n  d]", yaml) == "a: [HERE,\n  # ...\n  d]"
  expect around_here("- a: [\n    HERE,\n    b,\n    c\n  ]", yaml)
    == "- a: [\n    HERE,\n    # ...\n  ]"
  expect around_here("a: \"HERE\n  b\n  c\n  d\"", yaml) == "a: \"HERE\n  ...\n  d\""
}

test "a hash in the middle of a YAML value doesn't hide the marker after it" {
  expect around_here("HERE: docs#intro  # #region a", yaml) == "HERE: docs#intro"
}

test "every excerpt of an unbalanced text says so, whichever lines are asked for" {
  text = `
    #ifdef WIDE
    void add(long n) {
    #else
    void add(int n) {
    #endif
        total += n;
    }
    `

  expect rows_for(6, text, c) == "1, 2, 3, 4, 5, 6, 7"
  parts: List<Part> = each([], [:lines(1, 1)], [:lines(6, 6)])
  expect cut(text, c, parts).unbalanced_line == 2
  expect Source.new(text, c).cut(parts).unbalanced_line == 2
  expect cut(text + `}`, c, parts).unbalanced_line is none
}
