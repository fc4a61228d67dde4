// One text in each language, with the delimiters that are its own. The finer points are in tests/.

import ./excerpts { Source }
import ./tests/helpers { around_here }

test "C" {
  text = `
    #include <a.h>
    #define TWICE(x) \
      { x; x; }
    int run(int n)
    {
    #ifdef DEBUG
      puts("}"); /* } */
    #endif
      if (n == '{' + 1'000)
        stop(R"(")");
      else
      {
        HERE;
      }
      return 0;
    }
    `

  expect Source.new(text, c).unbalanced_line is none
  expect around_here(text, c) == `
    // ...
    int run(int n)
    {
      // ...
      if (n == '{' + 1'000)
        stop(R"(")");
      else
      {
        HERE;
      }
      return 0;
    }
    `
}

test "Go" {
  text = `
    func run(n rune) {
      switch n {
      case '}':
        print(`\`, `
    }`)
      default:
        HERE
      }
    }
    `

  expect Source.new(text, go).unbalanced_line is none
  expect around_here(text, go) == `
    func run(n rune) {
      switch n {
      // ...
      default:
        HERE
      }
    }
    `
}

test "JavaScript" {
  text = `
    test('}', () => {
      const a = /[})]/, b = `${ { c: `}` }.c } }`
      const half = (a / 2) / 2
      render(
        <ul>
          <li>Don't</li>
          <li>stop</li>
          <li>HERE</li>
        </ul>
      )
    })
    `

  expect Source.new(text, javascript).unbalanced_line is none
  expect around_here(text, javascript) == `
    test('}', () => {
      // ...
      render(
        <ul>
          // ...
          <li>HERE</li>
        </ul>
      )
    })
    `
}

test "JSON" {
  text = `
    {"items": [
      {"a": "]"},
      {"b": 2},
      {
        "c": "HERE"
      }
    ]}
    `

  expect Source.new(text, json).unbalanced_line is none
  expect around_here(text, json) == `
    {"items": [
      ...
      {
        "c": "HERE"
      }
    ]}
    `
}

test "Python" {
  text = `
    class Shop:
        """Sells (things.
    Really."""
        def open(self):
            try:
                a = '#(' \
                    '"'
            except Closed:  # )
                HERE
    `

  expect Source.new(text, python).unbalanced_line is none
  expect around_here(text, python) == `
    class Shop:
        ...
        def open(self):
            try:
                ...
            except Closed:  # )
                HERE
    `
}

test "Rust" {
  text = `
    impl<'a, T> Shop<'a, T>
    where
        T: Copy,
    {
        /* /* } */ } */
        const A: (&'a str, char) = (r#"\"}"#, '}');
        fn open(&'a self) { HERE }
    }
    `

  expect Source.new(text, rust).unbalanced_line is none
  expect around_here(text, rust) == `
    impl<'a, T> Shop<'a, T>
    where
        T: Copy,
    {
        // ...
        fn open(&'a self) { HERE }
    }
    `
}

test "YAML" {
  text = `
    name: Ann's (build
    on: push
    jobs:
      steps:
      - run: a
      - run: b
      - name: c
        args: [
          HERE
        ]
    `

  expect Source.new(text, yaml).unbalanced_line is none
  expect around_here(text, yaml) == `
    # ...
    jobs:
      steps:
      # ...
      - name: c
        args: [
          HERE
        ]
    `
}
