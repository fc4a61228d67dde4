// JavaScript can't be read by its delimiters alone. These lines are balanced by the language's
// grammar, and not by any rule of the package's.

import excerpts { Markers, Pair, Source, Syntax }
import ../languages { javascript }
import ./helpers { around_here, listed, rows_for }

// Neither the line's brackets nor the marker after it may be misread.
fn check(line: Str) {
  text = "f(() => \{\n  {line.trim_start()} // #hide\n  HERE\n\});"
  expect Source.new(text, javascript).unbalanced_line is none
  expect around_here(text, javascript) == "f(() => \{\n  // ...\n  HERE\n\});"
}

// A value goes in place of the "@".
const places: List<Text> = [
  "@",
  "a = @",
  "a += @",
  "f(@)",
  "f(a, @)",
  "[@]",
  "[...@]",
  `a = { b: @ }`,
  `{ @ }`,
  "a; @",
  "a ? @ : b",
  "a && @",
  "a || @",
  "a ?? @",
  "!@",
  "a + @",
  "a+@",
  "a === @",
  "a => @",
  "return @",
  "typeof @",
  "case @:",
  "else @",
  "yield @",
  "await @",
  "for (a of @) b",
  "export default @",
  `<a b={@} />`,
  "`$\{@\}`",
]

test "a pattern or a string is known wherever a value can go" {
  value = each(`/\(/`, `/[)}']/g`, `/"\//`, "'('", `'\')'`)
  check(each(places).replace("@", each("", " ", "/* a */ ", "/* a */ /* b */") + value))
}

test "a pattern may follow a plus or a comment, and a tag may end after an attribute named in" {
  line = each(`a = "^" + /\)/.source;`, `g(/* Why. */ /\)/);`, "a = [<Fade in />, <b></b>];")
  expect around_here("f(() => \{\n  {line}\n  b;\n  HERE\n  c;\n  d;\n\});", javascript)
    == "f(() => \{\n  // ...\n  HERE\n  // ...\n\});"

  expect around_here("HERE = <Fade in /> // #hide", javascript) == "HERE = <Fade in />"
}

test "a slash after a value is a division" {
  value = each("a", "1", "a.in", "a.default", "f()", "a[0]", "a++", "a--", "a!", "'a'", "a /* b */")
  check("({value}{each(" / ", " /")}b) / c")
}

test "a tag ends whatever its last attribute is" {
  attribute = each("a", "in", "of", "default", `a="b"`, `a={b}`, `{...a}`)
  check(each("<A @ />", "[<A @ />, <b></b>]", "(<A @/>) / 2").replace("@", attribute))
}

test "a comment after the end of a wrapped tag is still a comment" {
  (open, close) = each(("", ""), ("", ","), ("", ";"), ("(", ")"), (`{`, `}`))
  text = "{open}<Input\n  HERE\n/>{close}"
  expect around_here(text + each(" // #hide", "// #hide", "/* #hide */"), javascript) == text
  expect Source.new("{text} // (", javascript).unbalanced_line is none
}

test "a slash in a tag's text isn't a pattern" {
  check("<b>({each("a/b", "+/- 5", "default/other", `{a}/{b}`)})</b>")
}

const phrases: List<Text> = [
  "Don't",
  "users'",
  "café's",
  `{name}'s`,
  "(or won't)",
  "'quoted'",
  `{t('(')}`,
  `<a b='}' />`,
]

test "apostrophes in a tag's text hide none of the code among it" {
  check("<p>{each(phrases)} {each(phrases)} {each(phrases)}</p>")
}

test "an apostrophe in a tag's text doesn't pair with a quote in the code after it" {
  text = `
    function Help() {
      return (
        <p>
          Don't click {t('here')}
          <b>a</b>
          <b>HERE</b>
        </p>
      );
    }
    `

  expect around_here(text, javascript)
    == "function Help() \{\n  return (\n    <p>\n      // ...\n      <b>HERE</b>\n    </p>\n  );\n\}"
}

test "a string needs no space after a keyword" {
  word = each("return", "case", "typeof", "throw", "import", "import a from", "export default")
  check("{word}'(';")
}

test "a region can be marked among a tag's children" {
  text = `
    const page = (
      <main>
        <Head />
        <Nav />
        {/* #region cart */}
        <Cart />
        { /* #endregion */ }
        {/* #hide */}
        <Debug />
      </main>
    );
    `

  source = Source.new(text, javascript)
  expect source.unbalanced_line is none
  expect listed(source.cut([:region("cart")])) == "1, 2, (3-4), 6, (9-9), 10, 11"
  expect listed(source.cut([:lines(1, 11)])) == "1, 2, 3, 4, 6, 9, 10, 11"
}

test "braces with other code or another comment stay as they are" {
  text = `
    try { a(); } catch (e) {/* #region a */}
    {/* a note */}
    `

  source = Source.new(text, javascript)
  expect source.region_names().is_empty() and source.unbalanced_line is none
  expect source.cut([:lines(1, 2)]).text() == "{text}\n"
}

test "a marker in braces is left alone with anything else on its line, or inside text" {
  place = each(
    "a @",
    "@ a",
    "@,",
    `{@}`,
    "@@ a",
    `@ {/* a */}`,
    `{@ @}`,
    `@ {}`,
    "$@",
    "@ // a",
    "/* a */ @",
    "// @",
    "`\n@\n`",
    "/*\n@",
    "'\\\n@'",
  )

  text = place.replace("@", "\{/* {each("#region a", "#endregion a", "#hide")} */\}")
  source = Source.new(text, javascript)
  expect source.region_names().is_empty()
  expect source.cut([:lines(1, source.line_count())]).text() == "{text}\n"
}

test "braces with anything but one marker between them are code" {
  inside = each("/* #hide */ a", "a /* #hide */", "/* #hide */ /* #region a */", "/* #hide it */")
  text = "a;\n\{{inside}\}\n  HERE"
  expect around_here(text, javascript) == text
  expect excerpts.cut(text, javascript, [:lines(3, 3)]).rows[1].role is :enclosing
}

test "a line may have several markers, each in its own braces or in none" {
  text = `
    a = (
      <b>
        {/* #region a */} // #hide
        <i />
        {/* #endregion */} {/* #region c */}
        <u />
        {/* #endregion */}
      </b>
    );
    `

  source = Source.new(text, javascript)
  expect listed(source.cut([:lines(1, 9)])) == "1, 2, 4, 6, 8, 9"
  expect source.region_names() == ["a", "c"]
  expect listed(source.cut([:region("c")])) == "1, 2, (4-4), 6, 8, 9"
}

test "markers with and without braces count from left to right, however they're spaced" {
  forms = ["/* @ */", `{/* @ */}`, "\{ /*@*/\t\}"]
  markers = [
    each(forms).replace("@", "#region a"),
    each(forms).replace("@", "#region b"),
    each(forms[0], forms[1], "// @").replace("@", "#endregion"),
  ]

  source = Source.new("{markers.join(each("", " "))}\nx\n// #endregion\n", javascript)
  expect source.region_names() == ["a", "b"]
  expect source.cut([:region("a")]).text() == "x\n"
  expect source.cut([:region("b")]).rows.map(row => row.role) == [:between]
}

test "a marker after code in braces is taken off, and leaves them" {
  code = each(`a {/* #region a */}`, `{/* #region a */ /* #hide */}`, `{/* #region a */} /* a */`)
  source = Source.new("{code} // #region b", javascript)
  expect source.region_names() == ["b"]
  expect source.cut([:lines(1, 1)]).text() == "{code}\n"
}

test "a syntax of the caller's can ask for markers in braces, and has none unless it does" {
  plain = Syntax {
    brackets: each([], javascript.brackets),
    block_comments: javascript.block_comments,
    markers: Markers { start: "[START", end: "[END", after_name: "]" },
  }

  text = "\{/* [START a] */\}\nb\n\{/* [END] */\}\n"
  expect excerpts.cut(text, plain, [:lines(1, 3)]).text() == text
  expect excerpts.cut(text, Syntax { ..plain, has_braced_markers: true }, [:region("a")]).text()
    == "b\n"
}

test "braces that aren't a pair in their syntax aren't taken out with a marker" {
  text = "(\n\{/* #hide */\}\n)\n"
  brackets: List<Pair> = each([Pair(`{`, ")")], [Pair("(", `}`)])
  expect excerpts.cut(text, Syntax { ..javascript, brackets, quotes: [] }, [:lines(1, 3)]).text()
    == text
}

test "a web address in a tag's text isn't a comment" {
  text = `
    function Links() {
      return (
        <div>
          <h1>Links</h1>
          <hr />
          {home && <b>https://x.org</b>}
          <p>one</p>
          <p>two</p>
          <p>three</p>
          <p>four</p>
          <p>five</p>
        </div>
      );
    }
    `

  expect rows_for(9, text, javascript) == "1, 2, 3, (4-8), 9, (10-11), 12, 13, 14"
  expect Source.new(text, javascript).unbalanced_line is none
}

test "an address hides none of the code around it, and no marker after it" {
  before = each("", "See ", "(", "=", "见", "git+", "to", `{a}`, "Don't ")
  address = each("http://", "https://") + each("", "x.org", "x.org/a/", "*.x.org", `{host}/a`, "/a")
  text = before + address + if before == "(" { ")" } else { "" }
  check(each(`{a && <b>@</b>}`, "[<b>@</b>, <i>@</i>]", "`$\{f(<b>@</b>)\}`").replace("@", text))
}

test "any other two slashes still start a comment, and a string or a comment can hold an address" {
  check(each(`a = "https://(";`, "a = `http://(`;", "/* https://( */ a;", `a = /[http://(]/;`))

  before = each("ftp:", "HTTP:", "http: ", "https", "httpss:", "a ? b :", "http://a", "http://")
  expect Source.new("{before}// (", javascript).unbalanced_line is none
  expect around_here("HERE {before}// #hide", javascript) == "HERE {before}".trim_end()
}

test "a syntax of the caller's can ask for web addresses, and has none unless it does" {
  plain = Syntax { brackets: [Pair("(", ")")], line_comments: ["//"] }
  expect Source.new("(http://a)", plain).unbalanced_line == 1
  expect Source.new("(http://a)", Syntax { ..plain, has_web_addresses: true }).unbalanced_line
    is none
}
