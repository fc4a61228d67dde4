// Finds the patterns of Rust's match arms, where a "|" starts neither a closure nor an operand. It
// has no say in what's balanced.

// The braces of a match, inside this many spans.
type Body {
  depth: Size,
  last_end: Size?,  // The line that the last arm ended on, or none once this one has had its "=>".
}

pub type Arms {
  matches: List<Size> = [],  // How many spans are around each "match" whose arms are still to come.
  bodies: List<Body> = [],   // The innermost is last.
}

pub fn Arms.new() -> Arms { Arms {} }

// If a pattern is being read inside this many spans, returns a line that it starts after.
pub fn Arms.pattern_after(self, depth: Size) -> Size? {
  body = try @bodies.last()
  if body.depth == depth { body.last_end } else { none }
}

pub fn Arms.note_match(edit self, depth: Size) {
  if @matches.last() != depth { @matches.push(depth) }
}

// Notes the byte of code at this offset.
pub fn Arms.note(edit self, text: Str, at: Size, line: Size, depth: Size) {
  match text[at] {
    // Only a "=>" shows which braces are the arms', as in "match unsafe { a } {".
    '{' => if @matches.last() == depth { @bodies.push(Body { depth: depth + 1, last_end: line }) }
    '=' => if text.get(at + 1) == '>' and @bodies.last()?.depth == depth {
      @set_last_end(depth, none)
      @end_statement(depth - 1)
    }
    ',' => @set_last_end(depth, line)
    '#' => if text.get(at + 1) == '[' { @set_last_end(depth, line) }
    ';' => @end_statement(depth)
    else => {}
  }
}

// A block ends its arm without a comma.
pub fn Arms.note_closed_brace(edit self, line: Size, depth: Size) {
  if @pattern_after(depth) is none { @set_last_end(depth, line) }
}

fn Arms.set_last_end(edit self, depth: Size, line: Size?) {
  if @bodies.last()?.depth == depth { @bodies[@bodies.size - 1].last_end = line }
}

fn Arms.end_statement(edit self, depth: Size) {
  if @matches.last() == depth { _ = @matches.pop() }
}

pub fn Arms.end_span(edit self, depth: Size) {
  @end_statement(depth)
  if @bodies.last()?.depth == depth { _ = @bodies.pop() }
}
