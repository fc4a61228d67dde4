// How a language is written, as far as cutting it is concerned.

// A delimiter that starts or ends with a letter, a digit or an underscore only matches a whole word
// there, so "end" isn't found in "send". Where several delimiters match, the longest wins.
pub data Syntax {
  // Several brackets may have the same closer, as "do" and "if" share "end" in Lua.
  brackets: List<Pair> = [],
  line_comments: List<Text> = [],
  block_comments: List<BlockComment> = [],
  quotes: List<Quote> = [],

  // What comes before the quote of a raw string as C++ writes it, such as the R of R"x(text)x". The
  // x is the string's own delimiter, of up to 16 characters, and only the same one ends it.
  raw_prefixes: List<Text> = [],

  // Whether a slash can start a pattern such as /[(]/, where a value is expected.
  has_regex_literals: Bool = false,

  // Whether "http://" and "https://" are ordinary text in code, as they are among JSX's tags. Their
  // slashes then start neither a comment nor a pattern.
  has_web_addresses: Bool = false,

  // Whether text may go without quotes, as in YAML. Then a bracket or a quote only counts where a
  // value starts, and a comment in such text needs a space before it.
  has_plain_scalars: Bool = false,

  // Whether a header may be wrapped in "<" and ">", as type parameters or as a tag's attributes.
  // Unlike brackets, these needn't balance, so they can be operators too.
  has_type_parameters: Bool = false,
  has_tags: Bool = false,

  // Whether the value of a tag's attribute may go over several lines and has no escapes, as in JSX.
  // That's for the quotes that otherwise reach for one line.
  has_long_attributes: Bool = false,

  // In code, this makes the next character an ordinary one, or joins the next line to its own.
  escape: Text? = none,

  // Whether that escape carries a line comment on to the next line too, as it does in C.
  joins_comments: Bool = false,

  // These words and openers are looked for at the start of a line. A clause, such as "else",
  // carries on the last statement at its indentation, and an ending, such as "fi", is that
  // statement's closing line.
  clauses: List<Text> = [],
  endings: List<Text> = [],

  // Whether the "while" after the body of a "do" is that loop's closing line, as it is in C.
  has_do_loops: Bool = false,

  // A word that carries on the header itself, as Rust's "where" does, and has no body of its own.
  // It doesn't count after a line that ends in ";", "," or "}".
  continuations: List<Text> = [],

  // Whether a clause's or a continuation's word may also name a member of a class, an object or a
  // type, as they're written in JavaScript and TypeScript. Such a member carries nothing on.
  has_keyword_members: Bool = false,

  // Whether a "," carries on a header too, once that has had a ":", as a C++ constructor's does.
  has_initializers: Bool = false,

  // Whether these lines count as indented under a statement that they're level with: a call that
  // starts with "." or "?.", a line of a Rust arm's pattern that starts with "|", and a line of a
  // C++ function's qualifiers that starts with "const".
  has_chained_calls: Bool = false,
  has_match_arms: Bool = false,
  has_qualifiers: Bool = false,

  // The bracket that opens a header's body. It may be on the line after its header, as "{" is in
  // some styles of C, unless a line break would end the statement there, as it does in Go.
  block_opener: Text? = none,
  ends_at_line_breaks: Bool = false,

  // A line that starts with this, like C's "#if", is indented as freely as a comment.
  directive: Text? = none,

  // Whether a line with only a name and a ":" is a label, as in C and Go, which is indented as
  // freely as a comment. It's still a header if its name is one of the sections, such as "default".
  has_labels: Bool = false,
  sections: List<Text> = [],

  // An item that starts with this and a space may be level with its header, as in YAML.
  bullet: Text? = none,

  // After a line that ends in one of these characters, a block opener starts a value, not a body.
  operators: Text = "",

  // What stands in a gap, such as "// ...". Inside a string or a comment, it's "...".
  ellipsis: Text = "...",
  markers: Markers = Markers {},

  // Whether a marker's block comment may be between "{" and "}", as in JSX, if its line has nothing
  // but markers. The braces are then part of the marker.
  has_braced_markers: Bool = false,
}

pub data Pair { open: Text, close: Text }

pub fn Pair.new(open: Str, close: Str) -> Pair { Pair { open, close } }

pub data BlockComment { open: Text, close: Text, nests: Bool = false }

// One way to write a string.
pub data Quote {
  open: Text,
  close: Text,
  escape: Text? = `\`,
  reach: Reach = :one_line,

  // Whether it's an apostrophe straight after a "}", or after a word that isn't one of JavaScript's
  // keywords. That's for the text among tags.
  may_be_apostrophe: Bool = false,

  // What goes around code inside the string. Its closer has to be one of the brackets' closers.
  interpolation: Pair? = none,
}

// A quote that isn't closed within its reach doesn't start a string.
pub type Reach =
  | one_character  // Or an escape sequence. This tells Rust's 'a' from its lifetimes.
  | one_line       // An escape at the end of the line carries the string on to the next.
  | many_lines

// What a comment says to be a marker. It has to open and close on one line, and end that line.
pub data Markers {
  start: Text = "#region",   // A name follows.
  end: Text = "#endregion",  // A name may follow. With none, it ends the latest region.
  after_name: Text = "",     // For styles such as "[START name]".
  hide: Text = "#hide",      // Marks its own line as hidden, or the next if it's alone on its line.
}

pub type SyntaxError =
  | malformed(Text)  // It's empty or only dots, has a line break, or starts or ends with a space.
  | ambiguous(Text)  // It has two meanings.
  | unknown_closer(Text)  // It ends an interpolation, but no bracket.
  | bad_ellipsis(Text)

SyntaxError is Shown {
  fn text(self) -> Text {
    match self {
      :malformed(delimiter) => "\"{delimiter}\" can't be a delimiter"
      :ambiguous(delimiter) => "the delimiter \"{delimiter}\" has two meanings"
      :unknown_closer(closer) =>
        "\"{closer}\" ends an interpolation, so it has to end a bracket too"
      :bad_ellipsis(ellipsis) => "the ellipsis \"{ellipsis}\" isn't one balanced line"
    }
  }
}
