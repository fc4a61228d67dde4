// Reads one line by itself, so that another can be tried in its place.

part of scan

// All that the lines before a line have to do with how it's read.
pub data Context {
  spans: List<Kind> = [],      // Those that are open, with the innermost last.
  verbatim_closer: Text = "",  // It's empty unless the innermost is a verbatim string.
  tags: List<Size> = [],       // How many of the spans are around each tag that's open.
  has_joined_comment: Bool = false,
  scalar_owner: Int? = none,  // In YAML, a line that's indented more than this is text.
}

// Says whether the same brackets, strings and comments are open, whatever the tags and scalars.
pub fn Context.has_spans_of(self, other: Context) -> Bool {
  @spans == other.spans
    and @verbatim_closer == other.verbatim_closer
    and @has_joined_comment == other.has_joined_comment
}

// A delimiter of a span, a regex or a tag, from one offset to another. An escape that carries a
// string or a comment on to the next line counts as an opener. What ends without a closer of its
// own has an empty one.
pub data Edge { kind: EdgeKind, is_of_tag: Bool = false, start: Size, end: Size }
pub type EdgeKind = opener | closer

pub data Reading { line: Line, edges: List<Edge>, after: Context, is_unbalanced: Bool }

pub fn read_alone(text: Str, before: Context, syntax: Syntax, delimiters: Delimiters) -> Reading {
  from text

  var scanner = Scanner {
    spans: before.spans.map(kind => Span { kind, line: 0, offset: 0 }),
    awaited: List.filled(delimiters.closers.size, 0),
    index: 1,
    has_joined_comment: before.has_joined_comment,
    verbatim_closer: before.verbatim_closer,
    scalars: Scalars.new(before.scalar_owner),
    tags: Tags.new(before.tags.map(depth => Tag { line: 0, depth })),
    edges: List<Edge>(),
  }

  for kind in before.spans {
    if kind is :bracket(closer) { scanner.awaited[closer] += 1 }
  }

  line = scanner.read_line(text.trim_end_chars("\r"), syntax, delimiters)
  after = Context {
    spans: scanner.spans.map(span => span.kind),
    verbatim_closer: if scanner.innermost() is some(:verbatim) {
      scanner.verbatim_closer
    } else {
      ""
    },
    tags: scanner.tags.open.map(tag => tag.depth),
    has_joined_comment: scanner.has_joined_comment,
    scalar_owner: scanner.scalars.owner_indent,
  }

  for tag in scanner.tags.open.filter(each => each.line == scanner.index) {
    scanner.note_tag_start(tag)
  }

  var edges = scanner.edges.take() else panic("the scanner was given a list")
  if edges.any(edge => edge.is_of_tag) { edges.sort_by(edge => edge.start) }
  Reading { line, edges, after, is_unbalanced: scanner.unbalanced is not none }
}
