import diff as differ

const letters = "a\nb\nc\nd\n"

// Returns the new text's lines, with a space between them.
fn applied(text: Str, diff: Str) -> Text {
  diff_lines = diff.lines()
  apply(diff_lines, old_lines_of(text, diff_lines)).new_lines.join(" ")
}

fn refusal(diff: Str) -> (Int, DiffProblem)? {
  _ = applied(letters, diff) catch e { return (e.line, e.problem) }
  none
}

test "each line of either text has a step, which says where the diff has it" {
  expect apply("--- a\n@@ -2,2 +2,2 @@\n-b\n c\n+x".lines(), letters.lines()).steps == [
    Step { old_at: 0, new_at: 0, diff_at: none },
    Step { old_at: 1, new_at: none, diff_at: 2 },
    Step { old_at: 2, new_at: 1, diff_at: 3 },
    Step { old_at: none, new_at: 2, diff_at: 4 },
    Step { old_at: 3, new_at: 3, diff_at: none },
  ]
}

test applied {
  letters, ""                                      => "a b c d"
  letters, "@@ -0,0 +1 @@\n+x\n@@ -4,0 +6 @@\n+y"  => "x a b c d y"
  letters, "@@ -1 +0,0 @@\n-a\n@@ -2 +1 @@ words @@\n-b\n+x" => "x c d"
  letters, "@@ -2,2 +2,2 @@\n b\n c"               => "a b c d"
  "", "--- /dev/null\n+++ b/f\n@@ -0,0 +1,2 @@\n+a\n+b\n" => "a b"
  "a\nb\n", "@@ -1,2 +0,0 @@\n-a\n-b\n"            => ""
  "a\n\nb\n", "@@ -1,3 +1,3 @@\n a\n\n-b\n+x\n"    => "a  x"
  "-- a\n", "@@ -1 +1,2 @@\n--- a\n+++ b\n+@@ c\n" => "++ b @@ c"
}

test "a remark that a line has no ending is passed over, in any language" {
  remark = each(`\ No newline at end of file`, `\ Kein Zeilenumbruch am Dateiende.`)
  expect applied("a", "@@ -1 +1 @@\n-a\n{remark}\n+b\n{remark}\n") == "b"
}

test "line endings and byte order marks don't matter" {
  marks = ["", "\u{feff}"]
  text = "{each(marks)}a\nb\n".replace("\n", each("\n", "\r\n"))
  diff = "{each(marks)}@@ -1,2 +1,2 @@\n-{each(marks)}a\n+{each(marks)}x\n b\n"
  expect applied(text, diff.replace("\n", each("\n", "\r\n"))) == "x b"
}

test "git's diffs of a file that ends in a CR, or is only a byte order mark, are taken" {
  expect applied("a\r", "@@ -1 +1 @@\n-a\r\n\\ No newline at end of file\n+b\n") == "b"
  expect applied("\u{feff}", "@@ -1 +1 @@\n-\u{feff}\n\\ No newline at end of file\n+b\n") == "b"
  expect applied("\u{feff}", "@@ -0,0 +1 @@\n+b\n") == "b"
}

test refusal {
  "\n"                                       => (1, :no_hunk)
  "--- a\n+++ b\n"                           => (1, :no_hunk)
  "@@ -1,2 +1,2 @@\n a\n b\n@@ -2 +2 @@\n b" => (4, :out_of_order)
  "@@ -3 +3 @@\n c\n@@ -1 +1 @@\n a"         => (3, :out_of_order)
  "@@ -0 +0 @@\n a"                          => (1, :wrong_numbers)
  "@@ -5,0 +6 @@\n+x"                        => (1, :wrong_numbers)
  "@@ -2 +2,0 @@\n-b"                        => (1, :wrong_numbers)
  "@@ -1 +0,0 @@\n-a\n@@ -3 +3 @@\n c"       => (3, :wrong_numbers)
  "@@ -1 +1 @@\n-a \n+x"                     => (2, :wrong_text)
  "@@ -1 +1 @@\n\n"                          => (2, :wrong_text)
  "@@ -2 +2 @@\n \u{feff}b"                  => (2, :wrong_text)
  "@@ -4,2 +4,2 @@\n d\n e"                  => (3, :wrong_text)
  "@@ -1 +1 @@\n-a\n-b\n+x"                  => (3, :stray_line)
  "@@ -1,2 +1 @@\n+x\n a\n-b"                => (3, :stray_line)
  "@@ -1,2 +1,2 @@\n a\nb"                   => (3, :stray_line)
  "@@ -1 +1 @@\n a\n+x"                      => (3, :stray_line)
  "@@ -1 +1 @@\n a\n\n"                      => (3, :stray_line)
  "@@ -1 +1 @@\n a\n\\x"                     => (3, :stray_line)
  "@@ -1 +1 @@\n a\ndiff --git a/g b/g\n"    => (3, :stray_line)
  "--- a\n@@ -1,2 +1 @@\n a"                 => (2, :cut_short)
  "@@ -1 +1,2 @@\n a\n@@ -3 +4 @@\n c"       => (1, :cut_short)
  "@@ -1,9223372036854775807 +1 @@\n a"      => (1, :cut_short)
}

test "a line that starts with @@ has to be a header" {
  header = each(
    "@@",
    "@@ -1 +1",
    "@@ -1 @@",
    "@@ +1 -1 @@",
    "@@ -1, +1 @@",
    "@@ -1 ++1 @@",
    "@@ -1,-1 +1 @@",
    "@@ -1,1,1 +1 @@",
    "@@ -1 +99999999999999999999 @@",
    "@@@ -1 -1 +1 @@@",
  )

  expect refusal("--- a\n{header}\n a\n") == (2, :bad_header)
}

test "an error names its line" {
  expect "{DiffError { line: 4, problem: :wrong_text }}"
    == "line 4 of the diff isn't what the old text has there"
}

// Some of them look like a diff's own lines.
const pieces: List<Text> = ["a", "b", "", " ", "-- a", "++ b", "@@ -1 +1 @@", `\ a`]

fn text_of(picks: [u8], has_last_break: Bool) -> Text {
  picks.map(pick => pieces[pick % pieces.size]).join("\n") + if has_last_break { "\n" } else { "" }
}

test "another package's diff of two texts turns one into the other" (
  from: List<u8>,
  to: List<u8>,
  breaks: (Bool, Bool),
  context: u8,
) {
  (before, after) = (text_of(from, breaks.0), text_of(to, breaks.1))
  diff = differ.unified(before, after, context % 4).utf8_lossy()
  expect apply(diff.lines(), before.lines()).new_lines == after.lines()
}
