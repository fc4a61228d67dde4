// Finds the ":" that a C++ constructor's initializers follow. That's all that tells them from the
// items of a list.

import ./token { Token }

pub const signs = ascii_set("?:;")

// What's been seen of the statement that's inside this many spans.
type Statement {
  depth: Size,
  questions: Size = 0,  // How many "?" still await their ":".
  colon: Size? = none,  // The line of the last ":" that was alone.
}

pub type Colons { statements: List<Statement> = [] }  // The innermost is last.

pub fn Colons.new() -> Colons { Colons {} }

// Says whether this sign is a colon that's alone: one that isn't part of "::" or of "a ? b : c".
pub fn Colons.note_sign(edit self, sign: Token) -> Bool {
  (text, at, depth) = (sign.line.text, sign.start, sign.depth)
  if text[at] == ';' {
    @end_statement(depth)
    return false
  }

  if text[at] == ':' and (text.get(at - 1) == ':' or text.get(at + 1) == ':') { return false }
  if @statements.last()?.depth != depth { @statements.push(Statement { depth }) }

  edit statement = @statements[@statements.size - 1]
  if text[at] == '?' {
    statement.questions += 1
  } else if statement.questions > 0 {
    statement.questions -= 1
  } else {
    statement.colon = sign.index
    return true
  }

  false
}

// Returns the line of the last colon that was alone, in the statement that's being read.
pub fn Colons.last(self, depth: Size) -> Size? {
  statement = try @statements.last()
  if statement.depth == depth { statement.colon } else { none }
}

fn Colons.end_statement(edit self, depth: Size) {
  if @statements.last()?.depth == depth { _ = @statements.pop() }
}

pub fn Colons.end_span(edit self, depth: Size) { @end_statement(depth) }
