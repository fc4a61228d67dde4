// Applies one file's unified diff to the lines of a text. Lines are counted from 0 here, apart from
// those in errors.

const byte_order_mark = "\u{feff}"

// `line` is the diff's first that doesn't fit, counted from 1.
pub data DiffError { line: Int, problem: DiffProblem }

pub type DiffProblem =
  | no_hunk        // The line is 1.
  | bad_header     // It starts with "@@", but isn't a hunk's header.
  | out_of_order   // The hunk starts before the end of the one above it.
  | wrong_numbers  // The hunk starts past the old text's end, or its two starts don't agree.
  | wrong_text     // A removed or context line isn't the old text's at that number.
  | stray_line     // It's no kind of line that its hunk still has room for.
  | cut_short      // The hunk has fewer lines than its header counts.

DiffError is Shown {
  fn text(self) -> Text {
    reason = match @problem {
      :no_hunk => "is followed by no hunk"
      :bad_header => "isn't a hunk's header"
      :out_of_order => "starts a hunk before the end of the last one"
      :wrong_numbers => "has the wrong line numbers"
      :wrong_text => "isn't what the old text has there"
      :stray_line => "isn't one of the lines that its hunk counts"
      :cut_short => "starts a hunk that's cut short"
    }

    "line {@line} of the diff {reason}"
  }
}

// Where a line is in the old text, in the new and in the diff, if each has it.
pub data Step { old_at: Size?, new_at: Size?, diff_at: Size? }

pub type Side = before | after

pub fn Step.at(self, side: Side) -> Size? {
  match side {
    :before => @old_at
    :after => @new_at
  }
}

pub type Patch {
  pub readonly steps: List<Step> = [],  // Each line of either text, in the diff's order.
  pub readonly new_lines: List<Str> = [],
  old_count: Size = 0,  // How many of the old text's lines have a step.
}

// What a header says of one text: how many lines come before the hunk, and how many are in it.
data Extent { start: Int, count: Int }

// A hunk's header, and how many lines of each text are still to come.
data Hunk { at: Size, old_left: Int, new_left: Int }

// A text that's only a byte order mark has no lines. But git counts one, and a diff may remove it.
pub fn old_lines_of(text: Str, diff: [Str]) -> List<Str> {
  from text

  lines = text.lines()
  if lines.is_empty() and diff.has("-{byte_order_mark}") { [""] } else { lines }
}

pub fn apply(diff: [Str], old_lines: [Str]) -> Patch fails DiffError {
  from diff, old_lines

  var patch = Patch {}, hunk: Hunk? = none
  for at, line in diff {
    if line.starts_with("@@") {
      check_whole(hunk)
      hunk = patch.start_hunk(at, line, old_lines)
    } else if edit hunk is some(current) and not is_remark(line) {
      patch.add_line(at, line, edit current, old_lines)
    }
  }

  if hunk is none and not diff.is_empty() { fail DiffError { line: 1, problem: :no_hunk } }
  check_whole(hunk)
  patch.copy_until(old_lines.size, old_lines)
  patch
}

// It's "\ No newline at end of file", which diff writes in its user's language.
fn is_remark(line: Str) -> Bool { line.starts_with(`\ `) }

fn check_whole(hunk: Hunk?) fails DiffError {
  if hunk is some(last) and (last.old_left > 0 or last.new_left > 0) {
    fail error_at(last.at, :cut_short)
  }
}

fn error_at(at: Size, problem: DiffProblem) -> DiffError { DiffError { line: at + 1, problem } }

fn Patch.start_hunk(edit self, at: Size, line: Str, old_lines: [Str]) -> Hunk fails DiffError {
  from old_lines

  (in_old, in_new) = parse_header(line) else fail error_at(at, :bad_header)
  if not 0 <= in_old.start <= old_lines.size { fail error_at(at, :wrong_numbers) }
  if in_old.start < @old_count { fail error_at(at, :out_of_order) }
  @copy_until(in_old.start, old_lines)
  if in_new.start != @new_lines.size { fail error_at(at, :wrong_numbers) }
  Hunk { at, old_left: in_old.count, new_left: in_new.count }
}

fn parse_header(line: Str) -> (Extent, Extent)? {
  (extents, words) = (try line.strip_prefix("@@ -")).cut_text(" @@")
  if words is none { return none }
  (in_old, in_new) = extents.cut_text(" +")
  (try parse_extent(in_old), try parse_extent(try in_new))
}

// The number is that of the hunk's first line, or of the line before it if it has none.
fn parse_extent(text: Str) -> Extent? {
  (first, rest) = text.cut(',')
  number = try first.bytes.parse_digits(10)
  count = try (rest else "1").bytes.parse_digits(10)
  Extent { start: if count == 0 { number } else { number - 1 }, count }
}

fn Patch.add_line(edit self, at: Size, line: Str, edit hunk: Hunk, old_lines: [Str])
    fails DiffError {
  from line, old_lines

  mark = line.get(0) else ' '
  (is_old, is_new) = (mark is '-' | ' ', mark is '+' | ' ')
  if not (is_old or is_new) or (is_old and hunk.old_left == 0) or (is_new and hunk.new_left == 0) {
    fail error_at(at, :stray_line)
  }

  text = if line.is_empty() { line } else { line[1..] }
  if is_old and not is_line_of(old_lines, @old_count, text) { fail error_at(at, :wrong_text) }
  if is_old { hunk.old_left -= 1 }
  if is_new { hunk.new_left -= 1 }

  match mark {
    '-' => @remove(at)
    '+' => @add(at, text)
    else => @keep(at, old_lines[@old_count])
  }
}

// A diff has a file's byte order mark in its first line, and can't tell a last line that ends in a
// CR from one that ends in CR LF.
fn is_line_of(lines: [Str], at: Size, text: Str) -> Bool {
  own = (lines.get(at) else return false).trim_end_chars("\r")
  given = text.trim_end_chars("\r")
  given == own or (at == 0 and given.strip_prefix(byte_order_mark) == own)
}

fn Patch.copy_until(edit self, end: Size, old_lines: [Str]) {
  from old_lines

  for at in @old_count..end { @keep(none, old_lines[at]) }
}

fn Patch.keep(edit self, diff_at: Size?, text: Str) {
  from text

  @steps.push(Step { old_at: @old_count, new_at: @new_lines.size, diff_at })
  @old_count += 1
  @new_lines.push(text)
}

fn Patch.remove(edit self, diff_at: Size) {
  @steps.push(Step { old_at: @old_count, new_at: none, diff_at })
  @old_count += 1
}

fn Patch.add(edit self, diff_at: Size, text: Str) {
  from text

  @steps.push(Step { old_at: none, new_at: @new_lines.size, diff_at })
  @new_lines.push(if @new_lines.is_empty() { text.trim_prefix(byte_order_mark) } else { text })
}
