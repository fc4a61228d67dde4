import excerpts

// Cuts out the lines that contain "HERE", and returns the excerpt without its last line feed.
pub fn around_here(text: Str, syntax: excerpts.Syntax = excerpts.Syntax {}) -> Text {
  var parts = List<excerpts.Part>()
  for index, line in text.lines() {
    if line.contains("HERE") { parts.push(:lines(index + 1, index + 1)) }
  }

  excerpts.cut(text, syntax, parts).text().trim_suffix("\n")
}
