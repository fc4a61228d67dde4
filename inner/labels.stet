// Tells a label of C or Go from the other words that a colon can follow.

import ./code { is_among, is_name_byte, last_name }
import ./scan { Line }
import ./syntax { Syntax }

// `above` is the code of the last line that had any.
pub fn is_label(line: Line, above: [u8], syntax: Syntax) -> Bool {
  if line.last_code is not some(':' | ';') or line.starts_in_text { return false }

  code = line.text.bytes[line.start..]
  name = code[..code.find_where(byte => not is_name_byte(byte)) else code.size]
  rest = code[name.size..].trim_start().strip_prefix(":") else return false
  not name.is_empty()
    and is_all_of_label(rest.trim_start(), line.last_code)
    and not is_among(name, syntax.sections)
    and not is_among(name, syntax.continuations)
    and may_start_statement(above, syntax)
}

// An empty statement may follow the colon, since C needs one at the end of a block.
fn is_all_of_label(rest: [u8], last_code: u8?) -> Bool {
  after = rest.strip_prefix(";") else return last_code == ':' and has_no_code(rest)
  has_no_code(after.trim_start())
}

fn has_no_code(rest: [u8]) -> Bool {
  rest.is_empty() or rest.starts_with("//") or rest.starts_with("/*")
}

// After anything else, the word ends a case, or is a key or an operand.
fn may_start_statement(above: [u8], syntax: Syntax) -> Bool {
  last = above.last() else return true
  before = above.get(above.size - 2) else ' '
  match last {
    ';' | '}' | ')' | ']' | '"' | '\'' | '`' => true
    ':' => before != ':'
    '+' | '-' => before == last

    // Go's "T{" starts a value.
    '{' => not (syntax.ends_at_line_breaks and (is_name_byte(before) or before is ']' | '}'))
    _ if not is_name_byte(last) => false
    _ if syntax.ends_at_line_breaks => last_name(above) != "case"

    // A macro in capitals may be a statement with no ";".
    else => last is not 'a'..='z' or last_name(above) == "else" or last_name(above) == "do"
  }
}
