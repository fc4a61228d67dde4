// Follows what's open from one row to the next, while each is read alone.
//
// A row's context only has the spans that it closes and one more, and the tags inside those. With
// all of them, deeply nested rows would take quadratic time. The outer ones are set aside here.

import ./scan { Context, Kind, Line }

pub type Nesting {
  spans: List<Kind> = [],  // Between rows, all that are open. During one, the outer ones.
  tags: OpenTags = OpenTags {},
  pub readonly context: Context = Context {},  // That of the row that's been entered.
}

pub fn Nesting.new() -> Nesting { Nesting {} }

// Sets the context for the next row, given as it was scanned. Returns how many spans are outside
// it.
pub fn Nesting.enter(edit self, line: Line) -> Size {
  @context.spans = @spans.split_off(max(line.lowest_depth - 1, 0))
  @context.tags = @tags.split_off(@spans.size)
  @spans.size
}

// Takes in what that row left open.
pub fn Nesting.leave(edit self, take after: Context) {
  @tags.extend(after.tags, @spans.size)
  @spans.extend(after.spans)
  @context = after
}

// How many spans are around each tag that's open. A context counts them from its own first span.
pub type OpenTags { depths: List<Size> = [] }

pub fn OpenTags.new() -> OpenTags { OpenTags {} }

// Takes out the tags that are in at least this many spans, for a context that starts there.
pub fn OpenTags.split_off(edit self, outer: Size) -> List<Size> {
  @depths.split_off(@depths.partition_point(depth => depth < outer))
    .map(depth => Size(depth - outer))
}

pub fn OpenTags.extend(edit self, depths: [Size], outer: Size) {
  for depth in depths { @depths.push(depth + outer) }
}
