// The syntaxes of some common languages. For another, copy the nearest and change it.

pub module

import ./excerpts { BlockComment, Pair, Quote, Syntax }

const brackets: List<Pair> = [Pair("(", ")"), Pair("[", "]"), Pair(`{`, `}`)]
const double_quote = Quote { open: `"`, close: `"` }
const single_quote = Quote { open: "'", close: "'" }
const character = Quote { ..single_quote, reach: :one_character }

const like_c = Syntax {
  brackets,
  line_comments: ["//"],
  block_comments: [BlockComment { open: "/*", close: "*/" }],
  ellipsis: "// ...",
}

const c_raw_prefixes: List<Text> = ["R", "LR", "uR", "UR", "u8R"]

// C and C++.
pub const c: Syntax = Syntax {
  ..like_c,
  quotes: c_quotes(),
  raw_prefixes: c_raw_prefixes,
  has_type_parameters: true,
  escape: `\`,
  joins_comments: true,
  clauses: ["else", "catch"],
  has_do_loops: true,
  continuations: [":", "->", "noexcept", "requires"],
  has_initializers: true,
  has_qualifiers: true,
  block_opener: `{`,
  directive: "#",
  has_labels: true,
  sections: ["default", "public", "protected", "private", "signals", "Q_SIGNALS"],
}

pub const go: Syntax = Syntax {
  ..like_c,
  quotes: [double_quote, character, raw("`", "`")],
  block_opener: `{`,
  ends_at_line_breaks: true,
  has_labels: true,
  sections: ["default"],
}

// JavaScript and TypeScript.
pub const javascript: Syntax = Syntax {
  ..like_c,
  quotes: [
    double_quote,
    Quote { ..single_quote, may_be_apostrophe: true },
    Quote { open: "`", close: "`", reach: :many_lines, interpolation: Pair(`${`, `}`) },
  ],
  has_regex_literals: true,
  has_web_addresses: true,
  has_type_parameters: true,
  has_tags: true,
  has_long_attributes: true,
  clauses: ["else", "catch", "finally"],
  endings: ["</"],
  has_do_loops: true,
  continuations: ["extends", "implements"],
  has_keyword_members: true,
  has_chained_calls: true,
  block_opener: `{`,
  operators: "|&?",
  has_braced_markers: true,
}

// JSON, with or without comments.
pub const json: Syntax = Syntax { ..like_c, quotes: [double_quote], ellipsis: "..." }

pub const python: Syntax = Syntax {
  brackets,
  line_comments: ["#"],
  quotes: [
    double_quote,
    single_quote,
    Quote { open: `"""`, close: `"""`, reach: :many_lines },
    Quote { open: "'''", close: "'''", reach: :many_lines },
  ],
  escape: `\`,
  clauses: ["elif", "else", "except", "finally"],
}

// A raw string is known if it has up to eight hashes.
pub const rust: Syntax = Syntax {
  ..like_c,
  block_comments: [BlockComment { open: "/*", close: "*/", nests: true }],
  quotes: rust_quotes(),
  has_type_parameters: true,
  clauses: ["else"],
  continuations: ["->", "where"],
  has_chained_calls: true,
  has_match_arms: true,
  block_opener: `{`,
}

// Its endings are for the scripts in its blocks of text, where brackets don't count.
pub const yaml: Syntax = Syntax {
  brackets: [Pair("[", "]"), Pair(`{`, `}`)],
  line_comments: ["#"],
  quotes: [Quote { ..double_quote, reach: :many_lines }, raw("'", "'")],
  has_plain_scalars: true,
  endings: ["]", `}`],
  bullet: "-",
  ellipsis: "# ...",
}

fn raw(open: Str, close: Str) -> Quote { Quote { open, close, escape: none, reach: :many_lines } }

// They have R"(text)" too, for a caller's syntax that takes these and not the raw prefixes.
fn c_quotes() -> List<Quote> {
  var quotes: List<Quote> = [double_quote, character]
  for prefix in c_raw_prefixes { quotes.push(raw("{prefix}\"(", `)"`)) }
  quotes
}

fn rust_quotes() -> List<Quote> {
  var quotes: List<Quote> = [Quote { ..double_quote, reach: :many_lines }, character]
  for count in 0..=8 {
    hashes = "#".repeat(count)
    for prefix in ["r", "br", "cr"] { quotes.push(raw("{prefix}{hashes}\"", "\"{hashes}")) }
  }

  quotes
}
