// Tells JavaScript's blocks from the braces of its classes, objects and types, where a keyword such
// as "catch" is only a member's name.

import ./code { after_parentheses, is_among, is_name_byte, last_name }
import ./token { Token }

pub const signs = ascii_set("\{;<")

// A "{" after one of these starts a value or a type.
const before_a_value = ascii_set("=([,?|&<.")

const keywords: List<Text> = [
  "as", "await", "const", "default", "export", "extends", "import", "in", "is", "keyof", "let",
  "of", "return", "satisfies", "throw", "type", "var", "yield",
]

// Each number is how many spans are open, and the innermost is last.
pub type Members {
  blocks: List<Size> = [],   // Straight inside each block.
  headers: List<Size> = [],  // Around each class, interface or enum whose body is still to come.
}

pub fn Members.new() -> Members { Members {} }

// Says whether a statement could start inside this many spans.
fn Members.is_block(self, depth: Size) -> Bool { depth == 0 or @blocks.last() == depth }

pub fn Members.may_start(self, depth: Size) -> Bool {
  not @is_block(depth) and @headers.last() != depth
}

// Says whether a word may be a member's name, even though it's spelled like a keyword.
pub fn Members.may_be_named(self, word: Token) -> Bool {
  @may_start(word.depth)
    or (word.start == word.line.start and is_name(word.rest(), may_start: false))
}

pub inline fn Members.note_word(edit self, word: Token) {
  if word.is_keyword("class") or word.is_keyword("interface") or word.is_keyword("enum") {
    @note_header(word.code_before(), word.rest(), word.depth)
  }
}

// `before` is the code before the header's keyword, and `rest` is the rest of its line.
fn Members.note_header(edit self, before: [u8], rest: [u8], depth: Size) {
  is_header = match rest.trim_start().first() {
    some('{' | '<') => true
    none | some('/') => @is_block(depth) or before.last() is some('=' | ':' | '(' | '[' | ',')
    some(byte) => is_name_byte(byte)
  }

  if is_header and @headers.last() != depth { @headers.push(depth) }
}

pub inline fn Members.note_sign(edit self, sign: Token) {
  match sign.text[0] {
    '{' => {
      // A marker in braces has no code, so a run of them would all search the same line above.
      is_empty = sign.is_first() and are_empty(sign.rest())
      @note_brace(if is_empty { [] } else { sign.code_before() }, sign.depth)
    }
    '<' => if sign.rest().starts_with("/") { @end_statement(sign.depth) }
    ';' => @end_statement(sign.depth)
    else => {}
  }
}

// Notes a "{" that follows this code, and opens inside this many spans.
fn Members.note_brace(edit self, before: [u8], depth: Size) {
  if @starts_value(before, depth) { return }
  if @headers.last() == depth and not before.ends_with("=>") {
    _ = @headers.pop()
  } else {
    @blocks.push(depth + 1)
  }
}

// Says whether braces hold only a comment, given what follows the first.
fn are_empty(rest: [u8]) -> Bool {
  rest.trim_start().strip_prefix("/*") is some(comment)
    and comment.cut_bytes("*/").1 is some(after)
    and after.trim_start().starts_with(`}`)
}

fn Members.starts_value(self, before: [u8], depth: Size) -> Bool {
  match before.last() {
    some(':') => not (@is_block(depth) and ends_in_case_or_label(before[..before.size - 1]))
    some('{') => not @is_block(depth)
    some(byte) if is_name_byte(byte) => is_among(last_name(before), keywords)
    some(byte) => before_a_value.has(byte)
    none => false
  }
}

// Says whether the code before a colon ends in a case or a label, and not in "a ? b " or "let a".
fn ends_in_case_or_label(code: [u8]) -> Bool {
  statement = code[(code.find_last_where(b => b is ';' | '{' | '}') else -1) + 1..].trim_start()
  if statement.has('?') and statement.ends_with(" ") { return false }
  starts_case(code) or starts_case(statement) or statement.all(is_name_byte)
}

fn starts_case(code: [u8]) -> Bool {
  code.starts_with("case") and not is_name_byte(code.get(4) else ' ')
}

// A header that has no body by a ";" or a closing tag was only a word in a tag's text.
fn Members.end_statement(edit self, depth: Size) {
  if @headers.last() == depth { _ = @headers.pop() }
}

pub fn Members.end_span(edit self, depth: Size) {
  @end_statement(depth)
  if @blocks.last() == depth { _ = @blocks.pop() }
}

// Says whether a keyword is a member's name, given the rest of its line. Some of what follows a
// name could follow a clause too, so that only counts where a member may start.
pub fn is_name(rest: [u8], may_start: Bool) -> Bool {
  if rest.first() is some('$' | '<') or rest.starts_with("!:") { return true }
  next = rest.trim_start()
  match next.first() {
    some(':' | '?' | '=' | ',') => true
    some('(') => may_start or after_parentheses(next)?.first() == ':'
    none | some(';' | '}' | '<' | '/') => may_start
    else => false
  }
}
