import excerpts { Source, Syntax }
import ../languages { c, go, javascript, rust }
import ./helpers { around_here, rows_for }

test "a header brings the block on the line after it" {
  text = `
    int a;
    int b;
    void sell(int item)
    {
        one();
        two();
        three();
    }
    `

  expect rows_for(3, text, c) == "(1-2), 3, 4, (5-7), 8"
}

test "a header brings the block after its bounds" {
  text = `
    fn sell<A, B>(a: A, b: B)
    where
        A: Copy,
        B: Copy,
    {
        one();
        two();
    }
    `

  expect rows_for(1, text, rust) == "1, 2, (3-4), 5, (6-7), 8"
}

test "a header brings a block that opens at the end of its last line" {
  text = `
    class Shop :
        public Till,
        public Door,
        public Shelf {
      int a;
      int b;
    };
    `

  expect rows_for(1, text, c) == "1, (2-3), 4, (5-6), 7"
}

test "a header doesn't bring a block in its body, or one that no header opens" {
  expect rows_for(1, "if (a)\n  while (b) \{\n    c();\n  \}", c) == "1, (2-4)"
  expect rows_for(1, "a();\n/*\n */ void f() \{\n\}", c) == "1, (2-4)"
  expect rows_for(1, "a();\n#define A \\\n  do \{ \\\n\}", c) == "1, (2-4)"
}

test "words straight inside brackets are a header for a block, but among a tag's children they aren't" {
  expect rows_for(2, "return (\n  async open\n  \{a\}\n  b\n);", javascript) == "1, 2, 3, 4, 5"
  expect rows_for(2, "<p>\n  async open\n  \{a\}\n  b\n</p>", javascript) == "1, 2, (3-4), 5"
}

test "an arrow brings a block on the line after it" {
  expect rows_for(1, "mix = <A>(a: A) =>\n\{\n  b();\n  c();\n\}", javascript) == "1, 2, (3-4), 5"
}

test "a header doesn't bring the block of a later clause" {
  expect rows_for(1, "if (a)\n  b();\nelse\n\{\n  c();\n\}", c) == "1, (2-6)"
  expect rows_for(1, "if (a)\n\{\n  b();\n\}\nelse\n\{\n\}", c) == "1, 2, 3, 4, (5-7)"
}

test "a wrapped tag keeps its first, last and closing lines" {
  text = `
    function App() {
      return (
        <Dialog
          open={isOpen}
          onClose={close}
        >
          <Title />
          <Body />
          <Actions />
        </Dialog>
      );
    }
    `

  expect rows_for(9, text, javascript) == "1, 2, 3, (4-5), 6, (7-8), 9, 10, 11, 12"
  expect rows_for(4, text, javascript) == "1, 2, 3, 4, 5, 6, (7-9), 10, 11, 12"
}

test "a tag that closes itself keeps its last line" {
  text = `
    const field = (
      <Input
        name="a"
        value={v}
        size="b"
        disabled
      />
    );
    `

  expect rows_for(3, text, javascript) == "1, 2, 3, (4-6), 7, 8"
}

test "a header with wrapped angle brackets keeps its first, last and closing lines" {
  text = `
    pub fn load() -> Result<
        Vec<Order>,
        LoadError,
    > {
        one();
        two();
        three()
    }
    `

  expect rows_for(7, text, rust) == "1, (2-3), 4, (5-6), 7, 8"
  expect rows_for(1, text, rust) == "1, (2-3), 4, (5-7), 8"
}

test "a header may go on after its angle brackets" {
  (first, last) = each(("class Shop<", `> extends Base {`), ("function sell<", `>(a: A) {`))
  text = "{first}\n  A,\n  B,\n{last}\n  one();\n  two();\n  three();\n\}"
  expect rows_for(7, text, javascript) == "1, (2-3), 4, (5-6), 7, 8"
  expect rows_for(1, text, javascript) == "1, (2-3), 4, (5-7), 8"
}

test "a syntax of the caller's can have tags or type parameters, and has neither unless it says so" {
  tag = "<a\n  b\n  c\n>\n  d\n  e\n</a>"
  expect rows_for(1, tag, Syntax { has_tags: true, endings: ["</"] }) == "1, (2-3), 4, (5-6), 7"
  expect rows_for(1, tag, Syntax { endings: ["</"] }) == "1, (2-7)"

  class = "class A<\n  B,\n  C\n>:\n  d"
  expect rows_for(5, class, Syntax { has_type_parameters: true }) == "1, (2-3), 4, 5"
  expect rows_for(5, class, Syntax { has_tags: true }) == "(1-3), 4, 5"
}

test "comparisons aren't paired, and angle brackets needn't balance" {
  text = each("x = a<b &&\n  c &&\n  d>e;", "x = a < b\n  && c\n  > e;", "x = a<b\n  && c\n  >= e;")
  syntax = each(c, javascript, rust)
  expect rows_for(1, text, syntax) == "1, (2-3)"
  expect Source.new(text, syntax).unbalanced_line is none
}

test "a class keeps its name when its brace is on a line of its own" {
  text = `
    export class OrderList
      extends Component
      implements OnInit
    {
      a = 1;
      b = 2;
      c = 3;
    }
    `

  expect rows_for(7, text, javascript) == "1, (2-3), 4, (5-6), 7, 8"
  expect rows_for(1, text, javascript) == "1, (2-3), 4, (5-7), 8"
}

test "braces among a tag's children don't bring the line before them" {
  text = `
    <ul>
      <Head />
      <Rule />
      {items.map(item => (
        <Row item={item} />
      ))}
    </ul>
    `

  expect rows_for(5, text, javascript) == "1, (2-3), 4, 5, 6, 7"
}

test "an item of a list doesn't bring the line before it" {
  text = `
    const rows = [
      first,
      second,
      {
        id: 3,
      },
    ];
    `

  expect rows_for(5, text, javascript) == "1, (2-3), 4, 5, 6, 7"
}

test "braces among children that aren't indented don't bring the line before them" {
  before = each("<Rule />", "<Rule />\ntext", "<Input\n  a\n/>")
  expect around_here("<ul>\n{before}\n\{HERE\}", javascript) == "// ...\n\{HERE\}"
}

test "a tag in an earlier statement doesn't part a class from its brace" {
  before = each("a = <b />", "a = <b\n/>", "<any>a.b();", "a = <T>(b: T) => b")
  expect around_here("\n{before}\nclass A <T>\n\{ HERE \}", javascript)
    == "// ...\nclass A <T>\n\{ HERE \}"
}

test "a block that's an item of a list or of type parameters doesn't bring a wrapped item" {
  (open, close) = each(("f(", ")"), ("a = [", "]"), ("a: B<", ">"))
  text = "{open}\n  c\n    | d,\n  \{\n  \}\n{close}"
  expect rows_for(4, text, each(c, javascript, rust)) == "1, (2-3), 4, 5, 6"
}

test "with no semicolon before it, a block is taken for a body" {
  expect rows_for(4, "a()\nb()\nc()\n\{\n\}", javascript) == "(1-2), 3, 4, 5"
  expect rows_for(4, "a();\nb();\nc();\n\{\n\}", javascript) == "(1-3), 4, 5"
}

test "a header is followed through nested angle brackets, comments and bounds" {
  expect rows_for(1, "struct A<\n  B<\n    C\n>>\n\{\n\};", c) == "1, (2-3), 4, 5, 6"
  expect rows_for(1, "fn f<\n  A,\n  B,\n>()\n  where A: C,\n\{\n\}", rust)
    == "1, (2-3), 4, 5, 6, 7"
  expect rows_for(1, "fn f<\n  A: B<C /* why */>,\n> \{\n\}", rust) == "1, 2, 3, 4"
}

test "an angle bracket or a tag counts only until the brackets around it close" {
  expect rows_for(1, "f(a<b)\ng(c\n  && d\n  > e)", javascript) == "1, (2-4)"
  expect rows_for(2, "if (<any>a) \{\n  class B\n  \{\n  \}\n\}", javascript) == "1, 2, 3, 4, 5"
}

test "a statement doesn't bring a stray block whose closing line is level with it" {
  expect rows_for(1, "a();\n  \{\n\}", c) == "1, (2-3)"
  expect rows_for(1, "a();\n/*\n */ void f(\n) \{\n\}", c) == "1, (2-5)"
}

test "a header brings its block even if a section in it is indented less than the closing line" {
  section = each("public:", " public:", "  public:", "    public:")
  text = "  class Shop :\n    public Door \{\n{section}\n      int a;\n      int b;\n  \};"
  expect rows_for(1, text, c) == "1, 2, (3-5), 6"
}

test "a comment after a header's last angle bracket doesn't make it a comparison or a tag" {
  comment = each(" // #hide", " /* Why. */", "// Why.")
  expect rows_for(2, "type A = B<{comment}\n  C extends\n  \{\}\n  D\n>;", javascript)
    == "1, 2, 3, 4, 5"
  expect rows_for(1, "const sell = <{comment}\n  A,\n  B,\n>(a: A) => a;", javascript)
    == "1, (2-3), 4"

  expect rows_for(1, "class Shop<{comment}\n  A,\n  B,\n>\n\{\n\}", javascript)
    == "1, (2-3), 4, 5, 6"
}

test "a comparison in other brackets doesn't close a header's angle bracket" {
  expect rows_for(1, "type A = B<\n  [u8; (\n    c\n    > d\n  )],\n>;", rust) == "1, (2-5), 6"
}

test "words after any kind of tag aren't a header for a block" {
  tag = each("<Dialog", "<>", "Hello</b>")
  expect rows_for(2, "{tag}\n  words\n  \{a\}\n  b", javascript) == "1, 2, (3-4)"
}

test "a block stands alone after the block of a wrapped header" {
  expect rows_for(1, "if (a)\n  try \{\n\}\n\{\n\}", c) == "1, 2, 3, (4-5)"
}

test "a line of a wrapped Go header brings the header's closing line" {
  text = `
    if a &&
        b &&
        c &&
        d {
        one()
        two()
    }
    `

  expect rows_for(1, text, go) == "1, (2-3), 4, (5-6), 7"
  expect rows_for(2, text, go) == "1, 2, 3, 4, (5-6), 7"
}

test "a header keeps its name when its next line is level with it" {
  (syntax, first, next) = each(
    (c, "class Shop", ": public Till"),
    (c, "Shop::Shop()", `: till{1}`),
    (javascript, "class Shop", "extends Till"),
    (rust, "fn sell()", "-> Sale"),
  )

  text = "a;\nb;\n{first}\n{next}\n\{\n  c;\n  d;\n  e;\n\}"
  expect rows_for(6, text, syntax) == "(1-2), 3, 4, 5, 6, (7-8), 9"
  expect rows_for(3, text, syntax) == "(1-2), 3, 4, 5, (6-8), 9"
}

test "a comment at the start of a line doesn't part it from its header" {
  expect rows_for(5, "a;\nb;\nvoid sell()\n/* const */ \{\n  c;\n\}", c) == "(1-2), 3, 4, 5, 6"
  expect rows_for(5, "if (a) \{\n  b;\n  c;\n\}\n/* Why. */ else d;", c) == "1, (2-3), 4, 5"
}

test "a word that could carry on a header doesn't in a tag's text" {
  expect rows_for(4, "<p>\n  The\n  offer\n  extends\n</p>", javascript) == "1, (2-3), 4, 5"
}

test "a constructor keeps its name when its initializers start with commas that are level with it" {
  text = `
    int x;
    int y;
    Shop::Shop(int a)
    : a_(a)
    , b_(2)
    , c_(3)
    {
        open();
        count();
        close();
    }
    `

  expect rows_for(10, text, c) == "(1-2), 3, 4, 5, 6, 7, (8-9), 10, 11"
  expect Source.new(text, c).unbalanced_line is none
}

test "the items of a list with leading commas don't bring each other" {
  text = `
    int a[] = {
      1
      , 2
      , 3
      , 4
      , 5
      , 6
    };
    `

  expect rows_for(5, text, c) == "1, (2-4), 5, (6-7), 8"
}

test "items that have colons, or that follow a constructor, don't bring each other" {
  (first, last) = each(
    ("a ? b\n: c\n, d", ", e"),
    ("a: 1\n, b: 2\n, c: 3", ", d: 4"),
    ("int a : 1\n, b : 2\n, c : 3", ", d : 4;"),
    ("A() : a(1) \{\}\nint b\n, c", ", d;"),
  )

  expect rows_for(5, "\{\n{first}\n{last}\n\}", c) == "1, (2-4), 5, 6"
  expect rows_for(5, "\{\na: 1\n, b\n, c\n, d\n\}", javascript) == "1, (2-4), 5, 6"
}

test "a syntax of the caller's only has initializers if it says so" {
  text = "a\nb\nShop() : c\n, d\n, e"
  expect rows_for(5, text, Syntax { has_initializers: true }) == "(1-2), 3, 4, 5"
  expect rows_for(5, text, Syntax { continuations: [":"] }) == "(1-4), 5"
}
