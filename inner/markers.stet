// Finds the markers in a line's comments.

import ./delimiters { is_at }
import ./scan { Comment, Line }
import ./syntax { Markers, Syntax }

pub type Marker = start(Text) | end(Text) | hide

// Returns a line without its markers, and the markers from left to right. Only comments at the end
// of a line count, since taking one out of the middle could join the code on either side.
pub fn split(line: Line, syntax: Syntax) -> (Text, List<Marker>) {
  var text = line.text, found = List<Marker>()
  for comment in reverse line.comments {
    if comment.end < text.trim_end().size { break }
    found.push(marker_in(line.text, comment, syntax.markers) else break)
    text = line.text.first_bytes(comment.start).trim_end()
  }

  found.reverse()

  // An escape that was left at the end would join the next line to this one.
  padding = if not found.is_empty() and ends_with_escape(text, syntax) { " " } else { "" }
  (text + padding, found)
}

fn ends_with_escape(text: Str, syntax: Syntax) -> Bool {
  (syntax.escape is some(escape) and text.ends_with(escape))
    or syntax.quotes.any(quote => quote.escape is some(escape) and text.ends_with(escape))
}

fn marker_in(text: Str, comment: Comment, markers: Markers) -> Marker? {
  if parse(text[comment.body_start..comment.body_end].trim(), markers) is some(marker) {
    return marker
  }

  // The comment's opener may begin the marker, as in Python's "#region". But that mustn't cut the
  // end off an address such as "docs#region".
  if text.get(comment.start - 1) is some(byte) and not byte.is_space() { return none }
  parse(text[comment.start..comment.body_end].trim(), markers)
}

fn parse(text: Str, markers: Markers) -> Marker? {
  if text == markers.hide { return :hide }

  // If one word begins the other, the longer is meant.
  start = name_after(markers.start, text, markers)
  end = name_after(markers.end, text, markers)
  if end is some(name) and (start is none or markers.end.size > markers.start.size) {
    return :end(name)
  }

  :start(try start)
}

fn name_after(word: Str, text: Str, markers: Markers) -> Str? {
  from text

  if not is_at(text, 0, word) { return none }
  (try text.trim_prefix(word).strip_suffix(markers.after_name)).trim()
}
