// Pairs each "do" with the "while" that ends it. It has no say in what's balanced.
//
// `before` is always the code before a word, on its own line or else on the last that had any.

import ./delimiters { after_parentheses, last_name }
import ./scan { Line }

// A "do" whose "while" is still to come. depth is how many spans are open around it.
type Loop { line: Size, indent: Int, depth: Size }

pub type Loops { open: List<Loop> = [] }  // The innermost is last.

pub fn Loops.new() -> Loops { Loops {} }

pub fn Loops.is_open(self, depth: Size) -> Bool { @open.last()?.depth == depth }

// Notes a "do", unless it's in the middle of a statement, as it may be in a tag's text.
pub fn Loops.note_do(edit self, line: Line, before: [u8], index: Size, depth: Size) {
  if not line.has_code()
      or before.last() is some(';' | '{' | '}' | ')' | ':')
      or last_name(before) == "else"
      or last_name(before) == "do" {
    @open.push(Loop { line: index, indent: line.indent, depth })
  }
}

// Notes a word that's in the same spans as the innermost loop. If it's that loop's "while", returns
// the line of the "do".
pub fn Loops.note_word(edit self, line: Line, before: [u8], at: Size, end: Size) -> Size? {
  word = line.text.bytes[at..end]
  follows_statement = before.last() is some(';' | '}')
  if word != "while" {
    // Only a clause can go on with the body. Anything else is a macro that hides the "while".
    if follows_statement and not (word == "else" or word == "catch" or word == "finally") {
      _ = @open.pop()
    }

    return none
  }

  // With no semicolons, only its indentation tells it from a loop in the body.
  is_level = not line.has_code() and line.indent <= @open[@open.size - 1].indent
  if not (follows_statement or (is_level and last_name(before) != "do")) { return none }
  first = (try @open.pop()).line
  if not line.has_code() and has_body(line.text.bytes[end..].trim_start()) { none } else { first }
}

// Such a "while" is another loop or a method, so the "do" was no loop.
fn has_body(condition: [u8]) -> Bool {
  condition.starts_with("(")
    and after_parentheses(condition) is some(rest)
    and rest.trim_start().first() is some('{' | ':')
}

pub fn Loops.end_span(edit self, depth: Size) {
  while @is_open(depth) { _ = @open.pop() }
}
