import excerpts
import ./helpers { around_here }

const plain = excerpts.Syntax {}

test "each header above a line is kept, and its siblings aren't" {
  text = """
    import a
    import b
    class Shop:
        def open(self):
            pass
        def close(self):
            one()
            two()
            HERE
            three()
    main()
    """

  expect around_here(text) == """
    ...
    class Shop:
        ...
        def close(self):
            ...
            HERE
            ...
    """
}

test "a header has its own role" {
  excerpt = excerpts.cut("a\n  b\n", plain, [:lines(2, 2)])
  expect excerpt.rows.map(row => row.role) == [:enclosing, :requested]
}

test "a header doesn't bring its body" {
  expect around_here("HERE:\n  a\n  b\nc") == "HERE:\n  ..."
}

test "a blank line is in the block that goes on after it" {
  text = "a\n  b\n  c\n\n  d\n  e\n\nf\ng"
  expect excerpts.cut(text, plain, [:lines(4, 4)]).text() == "a\n  ...\n\n  ...\n"
  expect excerpts.cut(text, plain, [:lines(7, 7)]).text() == "...\n\n...\n"
}

test "a tab goes to the next multiple of eight columns" {
  expect around_here("a\n    b\n\tc\n  \td\n        HERE") == "a\n    b\n\t...\n        HERE"
}

test "a line may go back to an indentation that wasn't used before" {
  expect around_here("a\n    b\n    c\n  HERE") == "a\n    ...\n  HERE"
}

test "an escaped bracket isn't one" {
  syntax = excerpts.Syntax { brackets: [excerpts.Pair("(", ")")], escape: `\` }
  expect excerpts.Source.new(`(\) \é)`, syntax).unbalanced_line is none
}

test "an escaped character is code, so its line can be a header" {
  expect around_here("a\nb\n\\c\n  HERE", excerpts.Syntax { escape: `\` }) == "...\n\\c\n  HERE"
}

test "a directive doesn't end a block, or start one" {
  syntax = excerpts.Syntax { directive: "#" }
  expect around_here("f:\n#if\n  a\n#endif\n  HERE", syntax) == "f:\n  ...\n  HERE"
}

test "an item with a bullet is under a header that it's level with" {
  syntax = excerpts.Syntax { bullet: "-" }
  expect around_here("steps:\n- a\n-\n- name: b\n  run: HERE\n-1", syntax)
    == "steps:\n...\n- name: b\n  run: HERE\n-1"

  expect around_here("a\nb\n-HERE", syntax) == "...\n-HERE"
}
