// How a language is written, as far as cutting it is concerned.

// A delimiter that starts or ends with a letter, a digit or an underscore only matches a whole word
// there, so "end" isn't found in "send". Where several delimiters match, the longest wins.
pub data Syntax {
  // Several brackets may have the same closer, as "do" and "if" share "end" in Lua.
  brackets: List<Pair> = [],
}

pub data Pair { open: Text, close: Text }

pub fn Pair.new(open: Str, close: Str) -> Pair { Pair { open, close } }

pub type SyntaxError =
  | malformed(Text)  // It's empty or only dots, has a line break, or starts or ends with a space.
  | ambiguous(Text)  // It has two meanings.

SyntaxError is Shown {
  fn text(self) -> Text {
    match self {
      :malformed(delimiter) => "\"{delimiter}\" can't be a delimiter"
      :ambiguous(delimiter) => "the delimiter \"{delimiter}\" has two meanings"
    }
  }
}
