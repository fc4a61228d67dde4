// Finds the patterns of Rust's match arms, where a "|" starts neither a closure nor an operand.

import ./token { Token }

pub const signs = ascii_set("\{=,#;")

// The braces of a match, inside this many spans.
type Body {
  depth: Size,
  last_end: Size?,  // The line that the last arm ended on, or none once this one has had its "=>".
}

pub type Arms {
  matches: List<Size> = [],  // How many spans are around each "match" whose arms are still to come.
  bodies: List<Body> = [],   // The innermost is last.
}

pub fn Arms.new() -> Arms { Arms {} }

// If a pattern is being read inside this many spans, returns a line that it starts after.
pub fn Arms.pattern_after(self, depth: Size) -> Size? {
  body = try @bodies.last()
  if body.depth == depth { body.last_end } else { none }
}

pub inline fn Arms.note_word(edit self, word: Token) {
  if word.is_keyword("match") and @matches.last() != word.depth { @matches.push(word.depth) }
}

pub fn Arms.note_sign(edit self, sign: Token) {
  (line, depth) = (sign.index, sign.depth)
  match sign.text[0] {
    // Only a "=>" shows which braces are the arms', as in "match unsafe { a } {".
    '{' => if @matches.last() == depth { @bodies.push(Body { depth: depth + 1, last_end: line }) }
    '=' => if sign.rest().first() == '>' and @bodies.last()?.depth == depth {
      @set_last_end(depth, none)
      @end_statement(depth - 1)
    }
    ',' => @set_last_end(depth, line)
    '#' => if sign.rest().first() == '[' { @set_last_end(depth, line) }
    ';' => @end_statement(depth)
    else => {}
  }
}

// A block ends its arm without a comma.
pub fn Arms.note_closed_brace(edit self, line: Size, depth: Size) {
  if @pattern_after(depth) is none { @set_last_end(depth, line) }
}

fn Arms.set_last_end(edit self, depth: Size, line: Size?) {
  if @bodies.last()?.depth == depth { @bodies[@bodies.size - 1].last_end = line }
}

fn Arms.end_statement(edit self, depth: Size) {
  if @matches.last() == depth { _ = @matches.pop() }
}

pub fn Arms.end_span(edit self, depth: Size) {
  @end_statement(depth)
  if @bodies.last()?.depth == depth { _ = @bodies.pop() }
}
