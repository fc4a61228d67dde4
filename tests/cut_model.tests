// Compares each excerpt of a built text with what the spec's words give for its structure.

import excerpts { Part, PartError, Role, Source }
import ./built_texts { Builder, Language, Name, Picks, Step, build, javascript, others }

// A part, with its lines or else the reason that it's refused.
data Request { part: Part, lines: List<Size>, error: PartError? = none }

fn region_of(built: Builder, wanted: Name) -> Request {
  var open = List<(Name?, Size)>(), lines = List<Size>(), unmatched = List<Size>()
  for index, line in built.lines {
    for marker in line.markers {
      if marker is :start(name) { open.push((name, index)) }
      :end(name) = marker else continue
      if open.find_last_where(((other, _)) => name is none or other == name) is some(position) {
        (ended, first) = open[position]
        open.remove(position)
        if ended == wanted {
          lines.extend(List.filled_by(index + 1 - first, n => Size(first + n)))
        }
      } else if name == wanted {
        unmatched.push(index)
      }
    }
  }

  unmatched.extend(open.filter(((name, _)) => name == wanted).map(((_, first)) => first))
  var request = Request { part: :region(wanted.name), lines }
  if lines.is_empty() { request.error = :no_such_region(wanted.name) }
  if unmatched.first() is some(line) { request.error = :unmatched_marker(wanted.name, line + 1) }
  request
}

// Returns each row's role and its first and last lines.
fn expected_rows(built: Builder, asked: [Size], hidden: [Size]) -> List<(Role, Int, Int)> {
  requested = Set.of(asked.filter(line => built.lines[line].shown is not none))
  var kept = copy requested, size = -1
  while kept.size > size {
    size = kept.size
    for line in kept.keys() { kept.extend(built.brought_by(line)) }
  }

  var visible = List<Size>(), rows = List<(Role, Int, Int)>()
  for index, line in built.lines {
    if line.shown is not none { visible.push(index) }
  }

  for run in visible.chunks_by(line => kept.has(line)) {
    if kept.has(run[0]) {
      for line in run {
        rows.push((if requested.has(line) { :requested } else { :enclosing }, line + 1, line + 1))
      }
    } else {
      is_shown = run.size == 1 and not built.is_marked_hidden(run[0]) and not hidden.has(run[0])
      rows.push((if is_shown { :between } else { :omitted }, run[0] + 1, run[run.size - 1] + 1))
    }
  }

  rows
}

// A reader for just the delimiters that the JavaScript uses, which doesn't even share its syntax.
fn is_balanced(text: Str) -> Bool {
  var awaited = List<u8>(), rest = text.bytes
  while rest.first() is some(byte) {
    if skipped(rest) is some((open, close)) {
      rest = rest[open.size..].cut_bytes(close).1 else return false
      continue
    }

    if "([\{".bytes.find(byte) is some(kind) { awaited.push(")]\}"[kind]) }
    if ")]\}".has(byte) and awaited.pop() != byte { return false }
    rest = rest[1..]
  }

  awaited.is_empty()
}

const skips: List<(Text, Text)> = [
  ("//", "\n"),
  ("/*", "*/"),
  ("/", "/"),
  ("`", "`"),
  ("'", "'"),
  (`"\"`, `"`),
]

fn skipped(rest: [u8]) -> (Text, Text)? { skips.first_where(((open, _)) => rest.starts_with(open)) }

test is_balanced {
  "f([\n// )\n])\n" => true
  "f([\n)]\n"       => false
  "])\n"            => false
  "f(\n"            => false
  "/* (\n"          => false
}

fn range_of(built: Builder, first: Size, size: Size) -> Request {
  lines = List.filled_by(min(size, built.lines.size - first), n => Size(first + n))
  Request { part: :lines(first + 1, first + lines.size), lines }
}

fn check(language: Language, steps: [Step], picks: [u8]) {
  built = build(language, steps)
  source = Source.new(built.lines.map(line => "{line.written}\n").join(""), language.syntax)
  expect source.unbalanced_line is none
  if built.lines.is_empty() { return }

  // Each line and each region is tried alone, and then with other parts, and with some hidden.
  regions = Name.all.map(name => region_of(built, name))
  ranges = picks.map(pick => range_of(built, pick % built.lines.size, pick % 3 + 1))
  hidden = ranges.last_items(2) + regions.filter(region => region.error is none).last_items(1)
  for request in List.filled_by(built.lines.size, line => range_of(built, line, 1)) + regions {
    check_cut(built, source, [request], [])
    check_cut(built, source, ranges.first_items(3) + [request], [])
    check_cut(built, source, [request], hidden)
  }

  for region in regions { check_cut(built, source, ranges, [region]) }
}

fn check_cut(built: Builder, source: Source, asked: [Request], hidden: [Request]) {
  error = (asked + hidden).filter_map(request => request.error).first()
  excerpt = source.cut(asked.map(each => each.part), hidden.map(each => each.part)) catch e {
    expect e == error
    return
  }

  expect error is none
  expect excerpt.rows.map(row => (row.role, row.first_line, row.last_line))
    == expected_rows(built, asked.flat_map(each => each.lines), hidden.flat_map(each => each.lines))

  for row in excerpt.rows {
    if row.role is :omitted {
      expect row.text == built.ellipsis_for(row.first_line - 1, row.last_line - 1)
    } else {
      expect row.text == built.lines[row.first_line - 1].shown
    }
  }

  if built.language == javascript { expect is_balanced(excerpt.text()) }
}

test "an excerpt has just the rows that the text's structure calls for" (
  steps: List<Step>,
  picks: Picks,
) {
  set_time_limit(120s)
  check(javascript, steps, picks)
  for language in others { check(language, steps.first_items(64), picks) }
}
