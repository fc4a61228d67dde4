// Applies one file's unified diff to the lines of a text. Lines are counted from 0 here, apart from
// those in errors.

const byte_order_mark = "\u{feff}"

// `line` is the diff's first that doesn't fit, counted from 1.
pub data DiffError { line: Int, problem: DiffProblem }

pub type DiffProblem =
  | no_hunk        // The line is 1.
  | bad_header     // It starts with "@@", but isn't a hunk's header.
  | out_of_order   // The hunk starts before the end of the one above it.
  | wrong_numbers  // The hunk starts past the old text's end, or its two starts don't agree.
  | wrong_text     // A removed or context line isn't the old text's at that number.
  | stray_line     // It's no kind of line that its hunk still has room for.
  | cut_short      // The hunk has fewer lines than its header counts.

DiffError is Shown {
  fn text(self) -> Text {
    reason = match @problem {
      :no_hunk => "is followed by no hunk"
      :bad_header => "isn't a hunk's header"
      :out_of_order => "starts a hunk before the end of the last one"
      :wrong_numbers => "has the wrong line numbers"
      :wrong_text => "isn't what the old text has there"
      :stray_line => "isn't one of the lines that its hunk counts"
      :cut_short => "starts a hunk that's cut short"
    }

    "line {@line} of the diff {reason}"
  }
}

// Where a line is in the old text, in the new and in the diff, if each has it.
pub data Step { old_at: Size?, new_at: Size?, diff_at: Size? }

pub type Side = before | after

pub fn Step.at(self, side: Side) -> Size? {
  match side {
    :before => @old_at
    :after => @new_at
  }
}

pub type Patch {
  pub readonly steps: List<Step> = [],  // Each line of either text, in the diff's order.
  pub readonly new_lines: List<Str> = [],
  old_count: Size = 0,  // How many of the old text's lines have a step.
}
  claim lists(@steps, :before, @old_count) and lists(@steps, :after, @new_lines.size)

// What a header says of one text: how many lines come before the hunk, and how many are in it.
data Extent { start: Int, count: Int }

// A hunk's header, and how many lines of each text are still to come.
data Hunk { at: Size, old_left: Int, new_left: Int }

// A text that's only a byte order mark has no lines. But git counts one, and a diff may remove it.
pub fn old_lines_of(text: Str, diff: [Str]) -> List<Str> {
  from text
  claim result == text.lines() or text.lines().is_empty()

  lines = text.lines()
  if lines.is_empty() and diff.has("-{byte_order_mark}") { [""] } else { lines }
}

pub fn apply(diff: [Str], old_lines: [Str]) -> Patch fails DiffError {
  from diff, old_lines
  claim succeeds == fits(diff, old_lines)

  // Each line of either text has one step, in order, and so has each line of a hunk.
  claim if succeeds {
    lists(result.steps, :before, old_lines.size)
      and lists(result.steps, :after, result.new_lines.size)
      and result.tells_of(diff, diff.size, old_lines)
  }

  var patch = Patch {}, hunk: Hunk? = none
  for at, line in diff {
    invariant patch.tells_of(diff, at, old_lines) and patch.has_reached(diff, at, hunk)
    invariant patch.old_count <= old_lines.size

    if line.starts_with("@@") {
      check_whole(hunk)
      hunk = patch.start_hunk(at, line, old_lines)
    } else if edit hunk is some(current) and not is_remark(line) {
      patch.add_line(at, line, edit current, old_lines)
    }
  }

  if hunk is none and not diff.is_empty() { fail DiffError { line: 1, problem: :no_hunk } }
  check_whole(hunk)
  patch.copy_until(old_lines.size, old_lines)
  patch
}

// It's "\ No newline at end of file", which diff writes in its user's language.
fn is_remark(line: Str) -> Bool { line.starts_with(`\ `) }

fn check_whole(hunk: Hunk?) fails DiffError {
  if hunk is some(last) and (last.old_left > 0 or last.new_left > 0) {
    fail error_at(last.at, :cut_short)
  }
}

fn error_at(at: Size, problem: DiffProblem) -> DiffError { DiffError { line: at + 1, problem } }

fn Patch.start_hunk(edit self, at: Size, line: Str, old_lines: [Str]) -> Hunk fails DiffError {
  from old_lines

  (in_old, in_new) = parse_header(line) else fail error_at(at, :bad_header)
  if not 0 <= in_old.start <= old_lines.size { fail error_at(at, :wrong_numbers) }
  if in_old.start < @old_count { fail error_at(at, :out_of_order) }
  @copy_until(in_old.start, old_lines)
  if in_new.start != @new_lines.size { fail error_at(at, :wrong_numbers) }
  Hunk { at, old_left: in_old.count, new_left: in_new.count }
}

fn parse_header(line: Str) -> (Extent, Extent)? {
  (extents, words) = (try line.strip_prefix("@@ -")).cut_text(" @@")
  if words is none { return none }
  (in_old, in_new) = extents.cut_text(" +")
  (try parse_extent(in_old), try parse_extent(try in_new))
}

// The number is that of the hunk's first line, or of the line before it if it has none.
fn parse_extent(text: Str) -> Extent? {
  (first, rest) = text.cut(',')
  number = try first.bytes.parse_digits(10)
  count = try (rest else "1").bytes.parse_digits(10)
  Extent { start: if count == 0 { number } else { number - 1 }, count }
}

fn Patch.add_line(edit self, at: Size, line: Str, edit hunk: Hunk, old_lines: [Str])
    fails DiffError {
  from line, old_lines

  mark = line.get(0) else ' '
  (is_old, is_new) = (mark is '-' | ' ', mark is '+' | ' ')
  if not (is_old or is_new) or (is_old and hunk.old_left == 0) or (is_new and hunk.new_left == 0) {
    fail error_at(at, :stray_line)
  }

  text = after_sign(line)
  if is_old and not is_line_of(old_lines, @old_count, text) { fail error_at(at, :wrong_text) }
  if is_old { hunk.old_left -= 1 }
  if is_new { hunk.new_left -= 1 }

  match mark {
    '-' => @remove(at)
    '+' => @add(at, text)
    else => @keep(at, old_lines[@old_count])
  }
}

fn after_sign(line: Str) -> Str {
  claim if line.starts_with("-") or line.starts_with("+") or line.starts_with(" ") {
    result.bytes == line.bytes[1..]
  }

  if line.get(0) is some(' ' | '-' | '+') { line[1..] } else { line }
}

// A diff has a file's byte order mark in its first line, and can't tell a last line that ends in a
// CR from one that ends in CR LF.
fn is_line_of(lines: [Str], at: Size, text: Str) -> Bool {
  claim if lines.get(at) is some(line)
      and not (line.ends_with("\r") or text.ends_with("\r"))
      and not (at == 0 and text.starts_with(byte_order_mark)) {
    result == (text == line)
  }

  own = (lines.get(at) else return false).trim_end_chars("\r")
  given = text.trim_end_chars("\r")
  given == own or (at == 0 and given.strip_prefix(byte_order_mark) == own)
}

fn Patch.copy_until(edit self, end: Size, old_lines: [Str]) {
  from old_lines

  for at in @old_count..end { @keep(none, old_lines[at]) }
}

fn Patch.keep(edit self, diff_at: Size?, text: Str) {
  from text

  @steps.push(Step { old_at: @old_count, new_at: @new_lines.size, diff_at })
  @old_count += 1
  @new_lines.push(text)
}

fn Patch.remove(edit self, diff_at: Size) {
  @steps.push(Step { old_at: @old_count, new_at: none, diff_at })
  @old_count += 1
}

fn Patch.add(edit self, diff_at: Size, text: Str) {
  from text

  @steps.push(Step { old_at: none, new_at: @new_lines.size, diff_at })
  @new_lines.push(if @new_lines.is_empty() { text.trim_prefix(byte_order_mark) } else { text })
}

// The claims are written in terms of these definitions.

// Whether the steps have each of a text's lines once, in order.
pub spec fn lists(steps: [Step], side: Side, count: Int) -> Bool {
  are_in_order(steps, side, count) and every at in 0..count {
    any step in steps { step.at(side) == at }
  }
}

pub spec fn are_in_order(steps: [Step], side: Side, count: Int) -> Bool {
  every j, later in steps {
    if later.at(side) is some(b) {
      b < count and every i in 0..j {
        if steps[i].at(side) is some(a) { a < b }
      }
    }
  }
}

pub spec fn fits(diff: [Str], old_lines: [Str]) -> Bool {
  (diff.is_empty() or has_begun(diff, diff.size))
    and (every at in 0..diff.size { line_fits(diff, at, old_lines) })
    and is_whole(diff, diff.size)
}

spec fn line_fits(diff: [Str], at: Int, old_lines: [Str]) -> Bool {
  if not 0 <= at < diff.size { return false }
  if diff[at].starts_with("@@") {
    (in_old, in_new) = parse_header(diff[at]) else return false
    skipped = in_old.start - reached(diff, at, :before)
    return is_whole(diff, at)
      and skipped >= 0
      and in_old.start <= old_lines.size
      and in_new.start == reached(diff, at, :after) + skipped
  }

  if not is_in_hunk(diff, at) { return true }
  (is_old, is_new) = (is_in(diff[at], :before), is_in(diff[at], :after))
  (is_old or is_new)
    and (not is_new or left(diff, at, :after) > 0)
    and (not is_old
      or left(diff, at, :before) > 0
        and is_old_line(old_lines, reached(diff, at, :before), diff[at]))
}

spec fn is_old_line(old_lines: [Str], at: Int, line: Str) -> Bool {
  0 <= at < old_lines.size and is_line_of(old_lines, at, after_sign(line))
}

spec fn has_begun(diff: [Str], end: Int) -> Bool {
  any at, line in diff { at < end and line.starts_with("@@") }
}

pub spec fn is_in_hunk(diff: [Str], at: Int) -> Bool {
  0 <= at < diff.size
    and has_begun(diff, at)
    and not (diff[at].starts_with("@@") or diff[at].starts_with(`\ `))
}

// Whether a line of a hunk is in the text on this side.
spec fn is_in(line: [u8], side: Side) -> Bool {
  line.is_empty() or line[0] == ' ' or line[0] == if side is :before { '-' } else { '+' }
}

spec fn is_whole(diff: [Str], end: Int) -> Bool {
  left(diff, end, :before) == 0 and left(diff, end, :after) == 0
}

// By the diff's own numbers, how many of a text's lines come before this line of the diff.
pub spec fn reached(diff: [Str], at: Int, side: Side) -> Int {
  if not 0 < at <= diff.size { return 0 }
  if extent_in(diff[at - 1], side) is some(extent) { return extent.start }
  reached(diff, at - 1, side) + counted(diff, at - 1, side)
}

// How many more of them the hunk's header has promised.
spec fn left(diff: [Str], at: Int, side: Side) -> Int {
  if not 0 < at <= diff.size { return 0 }
  if extent_in(diff[at - 1], side) is some(extent) { return extent.count }
  left(diff, at - 1, side) - counted(diff, at - 1, side)
}

spec fn extent_in(line: Str, side: Side) -> Extent? {
  if not line.starts_with("@@") { return none }
  (in_old, in_new) = try parse_header(line)
  if side is :before { in_old } else { in_new }
}

spec fn counted(diff: [Str], at: Int, side: Side) -> Int {
  if is_in_hunk(diff, at) and is_in(diff[at], side) { 1 } else { 0 }
}

spec fn Patch.has_reached(self, diff: [Str], at: Int, hunk: Hunk?) -> Bool {
  (hunk is not none) == has_begun(diff, at)
    and @old_count == reached(diff, at, :before)
    and @new_lines.size == reached(diff, at, :after)
    and 0 <= (hunk?.old_left else 0) == left(diff, at, :before)
    and 0 <= (hunk?.new_left else 0) == left(diff, at, :after)
}

// Whether the steps have the hunks' lines up to `end`, in order, and say nothing else has changed.
pub spec fn Patch.tells_of(self, diff: [Str], end: Int, old_lines: [Str]) -> Bool {
  (every step in @steps { is_true(step, diff, old_lines, @new_lines) })
    and (every at in 0..end {
      not is_in_hunk(diff, at) or any step in @steps { step.diff_at == at }
    })
    and every j, later in @steps {
      if later.diff_at is some(b) {
        b < end and every i in 0..j {
          if @steps[i].diff_at is some(a) { a < b }
        }
      }
    }
}

spec fn is_true(step: Step, diff: [Str], old_lines: [Str], new_lines: [Str]) -> Bool {
  (if step.diff_at is some(at) {
    is_in_hunk(diff, at)
      and is_placed(step, diff, at, :before)
      and is_placed(step, diff, at, :after)
  } else {
    step.old_at is not none and step.new_at is not none
  })
    and match (step.old_at, step.new_at, step.diff_at) {
      (some(i), some(j), _) => i < old_lines.size and new_lines.get(j) == old_lines[i]
      (none, some(j), some(at)) => at < diff.size and new_lines.get(j) == added_text(diff[at], j)
      (some(_), none, _) => true
      else => false
    }
}

// The step is in this text if the diff's line is, and has the number that the diff gives it.
spec fn is_placed(step: Step, diff: [Str], at: Int, side: Side) -> Bool {
  match step.at(side) {
    some(line) => counted(diff, at, side) == 1 and line == reached(diff, at, side)
    none => counted(diff, at, side) == 0
  }
}

pub spec fn added_text(line: Str, new_at: Int) -> Str {
  if new_at == 0 { after_sign(line).trim_prefix(byte_order_mark) } else { after_sign(line) }
}
