// Pairs each "do" with the "while" that ends it.

import ./code { after_parentheses, last_name }
import ./token { Token }

// A "do" whose "while" is still to come. depth is how many spans are open around it.
type Loop { line: Size, indent: Int, depth: Size }

pub type Loops { open: List<Loop> = [] }  // The innermost is last.

pub fn Loops.new() -> Loops { Loops {} }

fn Loops.is_open(self, depth: Size) -> Bool { @open.last()?.depth == depth }

// Says whether a word is a "do", and isn't in the middle of a statement, as it may be in a tag's
// text.
pub inline fn may_start(word: Token) -> Bool {
  word.is_keyword("do") and (word.is_first() or may_precede_statement(word.code_before()))
}

fn may_precede_statement(code: [u8]) -> Bool {
  code.last() is some(';' | '{' | '}' | ')' | ':')
    or last_name(code) == "else"
    or last_name(code) == "do"
}

pub fn Loops.start(edit self, word: Token) {
  @open.push(Loop { line: word.index, indent: word.line.indent, depth: word.depth })
}

// If a word is the "while" of the innermost loop, returns the line of the "do".
pub inline fn Loops.note_word(edit self, word: Token) -> Size? {
  if not @is_open(word.depth) { return none }
  (text, before) = (word.text, word.code_before())
  follows_statement = before.last() is some(';' | '}')
  if text != "while" {
    // Only a clause can go on with the body. Anything else is a macro that hides the "while".
    if follows_statement and not (text == "else" or text == "catch" or text == "finally") {
      _ = @open.pop()
    }

    return none
  }

  // With no semicolons, only its indentation tells it from a loop in the body.
  is_level = word.is_first() and word.line.indent <= @open[@open.size - 1].indent
  if not (follows_statement or (is_level and last_name(before) != "do")) { return none }
  opening = (try @open.pop()).line
  if word.is_first() and has_body(word.rest().trim_start()) { none } else { opening }
}

// Such a "while" is another loop or a method, so the "do" was no loop.
fn has_body(condition: [u8]) -> Bool {
  condition.starts_with("(")
    and after_parentheses(condition) is some(rest)
    and rest.trim_start().first() is some('{' | ':')
}

pub fn Loops.end_span(edit self, depth: Size) {
  while @is_open(depth) { _ = @open.pop() }
}
