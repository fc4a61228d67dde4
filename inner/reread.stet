// Reads one line by itself, so that another can be tried in its place.

part of scan

// All that the lines before a line have to do with how it's read.
pub data Context {
  spans: List<Kind> = [],  // Those that are open, with the innermost last.
  raw_closer: Text = "",   // It's empty unless the innermost is a raw string.
  has_joined_comment: Bool = false,
  scalar_owner: Int? = none,  // In YAML, a line that's indented more than this is text.
}

// A delimiter of a span or a regex, from one offset to another. An escape that carries a string or
// a comment on to the next line counts as an opener. A span that's ended by an outer one's closer
// has an empty one of its own.
pub data Edge { kind: EdgeKind, start: Size, end: Size }
pub type EdgeKind = opener | closer

pub data Reading { line: Line, edges: List<Edge>, after: Context, is_unbalanced: Bool }

pub fn read_alone(text: Str, before: Context, syntax: Syntax, delimiters: Delimiters) -> Reading {
  from text

  var scanner = Scanner {
    spans: before.spans.map(kind => Span { kind, line: 0, offset: 0 }),
    awaited: List.filled(delimiters.closers.size, 0),
    index: 1,
    has_joined_comment: before.has_joined_comment,
    raw_closer: before.raw_closer,
    scalars: Scalars.new(before.scalar_owner),
    edges: List<Edge>(),
  }

  for kind in before.spans {
    if kind is :bracket(closer) { scanner.awaited[closer] += 1 }
  }

  line = scanner.read_line(text.trim_end_chars("\r"), [], syntax, delimiters)
  after = Context {
    spans: scanner.spans.map(span => span.kind),
    raw_closer: if scanner.innermost() is some(:raw_string) { scanner.raw_closer } else { "" },
    has_joined_comment: scanner.has_joined_comment,
    scalar_owner: scanner.scalars.owner_indent,
  }

  edges = scanner.edges.take() else panic("the scanner was given a list")
  Reading { line, edges, after, is_unbalanced: scanner.unbalanced is not none }
}
