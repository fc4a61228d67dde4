// Finds the markers in a line's comments.

import ./code { is_word_byte }
import ./delimiters { is_at, stands_at }
import ./scan { Comment, Line }
import ./syntax { Markers, Syntax }

pub type Marker = start(Text) | end(Text) | hide

// Returns a line without its markers, and the markers from left to right. Only comments at the end
// of a line count, since taking one out of the middle could join the code on either side.
pub fn split(line: Line, syntax: Syntax) -> (Text, List<Marker>) {
  claim is_unmarked(result.0, result.1.size, line, syntax.markers)

  // However the comments were found, a line can only lose its end, and only if it has a marker's
  // word.
  claim if result.1.is_empty() {
    result.0 == line.text
  } else {
    has_marker_word(line.text, syntax.markers) and is_start_of(result.0, line.text)
  }

  var text = line.text, found = List<Marker>()
  for at, comment in reverse line.comments {
    invariant text == before_comments(line, at)
    invariant every taken in at..line.comments.size { is_last_marker(line, taken, syntax.markers) }

    if comment.end < text.trim_end().size { break }
    found.push(marker_in(line.text, comment, syntax.markers) else break)
    text = line.text.first_bytes(comment.start).trim_end()
  }

  found.reverse()

  // An escape that was left at the end would join the next line to this one.
  padding = if not found.is_empty() and ends_with_escape(text, syntax) { " " } else { "" }
  (text + padding, found)
}

// If a line has nothing but markers, each in its own braces or in none, returns its comments,
// widened to take in their braces.
pub fn with_braces(line: Line, markers: Markers) -> List<Comment>? {
  if line.starts_in_text or line.comments.is_empty() { return none }
  var widened = List<Comment>(), at: Size = 0
  for comment in line.comments {
    before = (try line.text.bytes.slice(at, comment.start)).trim_start()
    whole = if before.is_empty() { comment } else { try in_braces(line.text, before, comment) }
    if marker_in(line.text, whole, markers) is none { return none }
    widened.push(whole)
    at = whole.end
  }

  if line.text[at..].is_blank() { widened } else { none }
}

// Widens a comment if what's `before` it is a "{", and a "}" comes next.
fn in_braces(text: [u8], before: [u8], comment: Comment) -> Comment? {
  if before.trim_end() != `{` { return none }
  after = try text[comment.end..].trim_start().strip_prefix(`}`)
  Comment { ..comment, start: comment.start - before.size, end: text.size - after.size }
}

fn ends_with_escape(text: Str, syntax: Syntax) -> Bool {
  (syntax.escape is some(escape) and text.ends_with(escape))
    or syntax.quotes.any(quote => quote.escape is some(escape) and text.ends_with(escape))
}

fn marker_in(text: Str, comment: Comment, markers: Markers) -> Marker? {
  claim (result is not none) == is_marker(text, comment, markers)
  claim if result is not none { has_marker_word(text, markers) } by {
    // What it says is its body, or its opener and its body.
    has_what_it_says(text, comment.body_start, comment.body_end, markers)
    has_what_it_says(text, comment.start, comment.body_end, markers)
  }

  if lengthens_word(text, comment.start) { return none }
  body = text[comment.body_start..comment.body_end].trim()
  if parse(body, markers, may_be_code: false) is some(marker) { return marker }

  // The comment's opener may begin the marker, as in Python's "#region". But that mustn't cut the
  // end off an address such as "docs#region".
  if text.get(comment.start - 1) is some(byte) and not byte.is_space() { return none }
  parse(text[comment.start..comment.body_end].trim(), markers, may_be_code: true)
}

// An opener outside ASCII is taken for a letter of the word before it. Without the comment, that
// word could turn into a delimiter.
fn lengthens_word(text: [u8], start: Size) -> Bool {
  text.get(start) is some(128..=255) and text.get(start - 1) is some(byte) and is_word_byte(byte)
}

fn parse(text: Str, markers: Markers, may_be_code: Bool) -> Marker? {
  claim (result is not none) == says_marker(text, markers, may_be_code)

  if text == markers.hide { return :hide }

  // If one word begins the other, the longer is meant.
  start = name_after(markers.start, text, markers, may_be_code)
  end = name_after(markers.end, text, markers, may_be_code)
  if end is some(name) and (start is none or markers.end.size > markers.start.size) {
    return :end(name)
  }

  :start(try start)
}

fn name_after(word: Str, text: Str, markers: Markers, may_be_code: Bool) -> Str? {
  from text
  claim (result is not none) == says_name(text, word, markers, may_be_code)

  if not is_at(text, 0, word) { return none }
  spec rest = text.trim_prefix(word)
  proof utf8_match(rest, markers.after_name, rest.size - markers.after_name.size)
  name = try text.trim_prefix(word).strip_suffix(markers.after_name)
  if may_be_code and goes_on_as_code(word, name) { none } else { name.trim() }
}

// "#region: eu" and "#region = eu" are settings that have been commented out. A banner such as
// "#region == Setup ==" isn't.
fn goes_on_as_code(word: [u8], rest: [u8]) -> Bool {
  next = rest.first() else return false
  if not next.is_space() and word.last() is some(last) and is_word_byte(last) { return true }
  name = rest.trim_start()
  name.starts_with("=") and not name.starts_with("==")
}

// The claims are written in terms of these definitions.

// Whether `text` is the line less its last `count` comments, each of which is a marker that ends
// what's left of the line, and whether no such marker is left. A space may be left in their place.
pub spec fn is_unmarked(text: [u8], count: Int, line: Line, markers: Markers) -> Bool {
  first = line.comments.size - count
  rest = before_comments(line, first)
  0 <= first <= line.comments.size
    and (text == rest or (count > 0 and text == rest + " "))
    and (every taken in first..line.comments.size { is_last_marker(line, taken, markers) })
    and not is_last_marker(line, first - 1, markers)
}

// What's left of a line without its comments from this one on, and the spaces before them.
spec fn before_comments(line: Line, first: Int) -> [u8] {
  if line.comments.get(first) is some(comment) {
    line.text.first_bytes(comment.start).trim_end()
  } else {
    line.text
  }
}

// Whether this comment is a marker, with nothing but spaces between it and the next or the end.
spec fn is_last_marker(line: Line, number: Int, markers: Markers) -> Bool {
  line.comments.get(number) is some(comment)
    and is_marker(line.text, comment, markers)
    and before_comments(line, number + 1).trim_end().size <= comment.end
}

// The comment's opener counts as part of what it says, if there's a space or nothing before it.
// One that's outside ASCII mustn't follow a word directly.
spec fn is_marker(text: [u8], comment: Comment, markers: Markers) -> Bool {
  if text.get(comment.start) is some(128..=255)
      and text.get(comment.start - 1) is some('a'..='z' | 'A'..='Z' | '0'..='9' | '_') {
    return false
  }

  says_between(text, comment.body_start, comment.body_end, markers, may_be_code: false)
    or (text.get(comment.start - 1) else ' ').is_space()
      and says_between(text, comment.start, comment.body_end, markers, may_be_code: true)
}

spec fn says_between(
  text: [u8],
  start: Int,
  end: Int,
  markers: Markers,
  may_be_code: Bool,
) -> Bool {
  0 <= start <= end <= text.size and says_marker(text[start..end].trim(), markers, may_be_code)
}

spec fn says_marker(said: [u8], markers: Markers, may_be_code: Bool) -> Bool {
  said == markers.hide
    or says_name(said, markers.start, markers, may_be_code)
    or says_name(said, markers.end, markers, may_be_code)
}

spec fn says_name(said: [u8], word: [u8], markers: Markers, may_be_code: Bool) -> Bool {
  stands_at(said, 0, word)
    and said[word.size..].strip_suffix(markers.after_name) is some(name)
    and not (may_be_code and goes_on_as_code(word, name))
}

pub spec fn has_marker_word(text: [u8], markers: Markers) -> Bool {
  text.contains(markers.start) or text.contains(markers.end) or text.contains(markers.hide)
}

// Whether `whole` starts with `text`, apart from a space that may have been added to it.
pub spec fn is_start_of(text: [u8], whole: [u8]) -> Bool {
  whole.starts_with(text) or (text.ends_with(" ") and whole.starts_with(text[..text.size - 1]))
}

proof fn has_what_it_says(text: [u8], start: Int, end: Int, markers: Markers) {
  claim every may_be_code: Bool {
    if says_between(text, start, end, markers, may_be_code) { has_marker_word(text, markers) }
  }

  if not 0 <= start <= end <= text.size { return }
  said = text[start..end].trim()
  at = start + spaces_from(text[start..end], 0)
  prove appears_at(text, said, at)
}
