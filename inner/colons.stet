// Finds the ":" that a C++ constructor's initializers follow. That's all that tells them from the
// items of a list. Like angle brackets, it has no say in what's balanced.

// What's been seen of the statement that's inside this many spans.
type Statement {
  depth: Size,
  questions: Size = 0,  // How many "?" still await their ":".
  colon: Size? = none,  // The line of the last ":" that was alone.
}

pub type Colons { statements: List<Statement> = [] }  // The innermost is last.

pub fn Colons.new() -> Colons { Colons {} }

// Notes the "?" or ":" at this offset, and says whether it's a colon that's alone: one that isn't
// part of "::" or of "a ? b : c".
pub fn Colons.note(edit self, text: Str, at: Size, line: Size, depth: Size) -> Bool {
  if text[at] == ':' and (text.get(at - 1) == ':' or text.get(at + 1) == ':') { return false }
  if @statements.last()?.depth != depth { @statements.push(Statement { depth }) }

  edit statement = @statements[@statements.size - 1]
  if text[at] == '?' {
    statement.questions += 1
  } else if statement.questions > 0 {
    statement.questions -= 1
  } else {
    statement.colon = line
    return true
  }

  false
}

// Returns the line of the last colon that was alone, in the statement that's being read.
pub fn Colons.last(self, depth: Size) -> Size? {
  statement = try @statements.last()
  if statement.depth == depth { statement.colon } else { none }
}

// A statement ends at a ";", or with the span that it's in.
pub fn Colons.end_statement(edit self, depth: Size) {
  if @statements.last()?.depth == depth { _ = @statements.pop() }
}
