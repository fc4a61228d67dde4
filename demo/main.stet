// Prints an excerpt of a file. Each part is a line, a range such as 7-9, or a region's name:
//
//     stet run demo/main.stet -- demo/shop.py setup 15
import io
import ../excerpts { Part, Source, Syntax }
import ../languages

// Any other file is cut by its indentation alone.
fn syntax_for(file_name: Str) -> Syntax {
  match file_name.cut_last('.').1 else "" {
    "c" | "h" | "cc" | "cpp" => languages.c
    "go" => languages.go
    "js" | "jsx" | "ts" | "tsx" => languages.javascript
    "json" => languages.json
    "py" => languages.python
    "rs" => languages.rust
    "yaml" | "yml" => languages.yaml
    else => Syntax {}
  }
}

fn parse_part(word: Str) -> Part {
  (from, to) = word.cut('-')
  first = from.to_int() else return :region(word)
  last = (to else from).to_int() else return :region(word)
  :lines(first, last)
}

fn main() -> u8 {
  arguments = Env.args()
  file = arguments.first() else {
    Log.line("usage: demo FILE [LINE | FIRST-LAST | REGION]...")
    return 2
  }

  source = Source.new(io.read_text("{file}"), syntax_for(file))
  if source.unbalanced_line is some(line) { Log.line("warning: line {line} isn't balanced") }
  excerpt = source.cut(arguments[1..].map(argument => parse_part(argument)))
  Console.print(excerpt.numbered().trim_suffix("\n"))
  0
}
