// Builds lines whose delimiters are known without reading them, and compares how they're shortened
// with a model that tries every start.

import excerpts
import ../languages
import ./helpers { width_of }

type Step = open(u8) | close | character(u8)
type Steps = List<Step> where it.size <= 40

// A character or a delimiter. `partner` is the position of the delimiter that it pairs with, if
// that's on the same line.
data Token { text: Text, is_delimiter: Bool = false, partner: Size? = none }

// `awaited` has each closer that's still to come, with its opener's position on the line.
data Built { tokens: List<Token>, awaited: List<(Text, Size?)> }

const pairs: List<(Text, Text)> = [("(", ")"), (`{`, `}`), ("`", "`"), ("/*", "*/")]
const in_code: List<Text> = ["a", "b", " ", "\t", "é", "😀", "."]
const in_text: List<Text> = in_code + ["(", `}`]

// The line is in Go, and comes after one that's "((".
fn build(steps: [Step]) -> Built {
  var built = Built { tokens: [], awaited: [(")", none), (")", none)] }
  for step in steps {
    is_in_text = built.awaited.last()?.0 is some("`" | "*/")
    match step {
      :open(choice) => if not is_in_text {
        (open, close) = pairs[choice % pairs.size]
        built.awaited.push((close, built.tokens.size))
        built.tokens.push(Token { text: open, is_delimiter: true })
      }
      :close => if built.awaited.pop() is some((close, partner)) {
        if partner is some(at) { built.tokens[at].partner = built.tokens.size }
        built.tokens.push(Token { text: close, is_delimiter: true, partner })
      }
      :character(choice) => {
        choices = if is_in_text { in_text } else { in_code }
        for _ in 0..=choice / 100 {
          built.tokens.push(Token { text: choices[choice % choices.size] })
        }
      }
    }
  }

  built
}

fn joined(tokens: [Token]) -> Text { tokens.map(token => token.text).join("") }

fn with_start(tokens: [Token], count: Size) -> Text {
  var text = joined(tokens[..count]) + "..."
  for at in count..tokens.size {
    is_paired = tokens[at].partner is some(partner) and partner >= count
    if not tokens[at].is_delimiter or is_paired { continue }
    if tokens[at - 1].text.is_blank() { text.add(" ") }
    text.add(tokens[at].text)
  }

  text
}

fn expected(tokens: [Token], width: Int) -> Text {
  if width_of(joined(tokens)) <= width { return joined(tokens) }
  for count in reverse 0..tokens.size {
    if joined(tokens[..count]).is_blank() { break }
    if width_of(with_start(tokens, count)) <= width { return with_start(tokens, count) }
  }

  joined(tokens)
}

test "a line keeps the longest start that fits with its delimiters, at every width" (steps: Steps) {
  built = build(steps)
  line = joined(built.tokens)
  closers = built.awaited.reversed().map(((close, _)) => close).join("")
  source = excerpts.Source.new("((\n{line}\na\n{closers}", languages.go)
  expect source.unbalanced_line is none
  for width in 10..=width_of(line) {
    row = source.cut([:lines(1, 1), :lines(3, 3)], width: width).rows[1]
    expect row.text == expected(built.tokens, width)
    expect row.is_shortened == (row.text != line)
  }
}
