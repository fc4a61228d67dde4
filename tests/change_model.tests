// Compares each change between two built texts with what README.md gives for their structures.

import excerpts { ChangeKind, ChangeRow, LineRange }
import ../languages
import ./built_texts { Builder, Language, Picks, Step, build, javascript, others }
import ./diffs { Edit }

type Change { before: Builder, after: Builder }

// Returns the lines that are more than markers. One that comes out differently is there twice.
fn Change.visible(self, edits: [Edit]) -> List<Edit> {
  var visible = List<Edit>()
  for line in edits {
    in_old = if line.old_at is some(at) { @before.lines[at].shown } else { none }
    in_new = if line.new_at is some(at) { @after.lines[at].shown } else { none }
    if in_old is not none and in_old == in_new {
      visible.push(line)
    } else {
      if in_old is not none { visible.push(Edit { ..line, new_at: none }) }
      if in_new is not none { visible.push(Edit { ..line, old_at: none }) }
    }
  }

  visible
}

fn Change.is_hidden(self, line: Edit) -> Bool {
  line.old_at.map(at => @before.is_marked_hidden(at)) == true
    or line.new_at.map(at => @after.is_marked_hidden(at)) == true
}

fn kind_of(line: Edit) -> ChangeKind {
  if line.new_at is none { :removed } else if line.old_at is none { :added } else { :unchanged }
}

// Shows more lines until no rule calls for another.
fn Change.shown(self, visible: [Edit]) -> Set<Edit> {
  var shown = Set<Edit>(), size = -1
  for line in visible {
    if kind_of(line) is not :unchanged or (line.is_in_diff and not @is_hidden(line)) {
      shown.add(line)
    }
  }

  while shown.size > size {
    size = shown.size
    in_old = shown.keys().filter_map(line => line.old_at).flat_map(at => @before.brought_by(at))
    in_new = shown.keys().filter_map(line => line.new_at).flat_map(at => @after.brought_by(at))
    for line in visible {
      if line.old_at is some(at) and in_old.has(at) { shown.add(line) }
      if line.new_at is some(at) and in_new.has(at) { shown.add(line) }
    }

    for run in visible.chunks_by(line => shown.has(line)) {
      if run.size == 1 and not @is_hidden(run[0]) { shown.add(run[0]) }
    }
  }

  shown
}

fn range_of(first: Size?, last: Size?) -> LineRange? {
  LineRange { first: (try first) + 1, last: (try last) + 1 }
}

fn Change.row(self, kind: ChangeKind, first: Edit, last: Edit) -> ChangeRow {
  (old_lines, new_lines) =
    (range_of(first.old_at, last.old_at), range_of(first.new_at, last.new_at))
  text = match (kind, old_lines, new_lines) {
    (:gap, some(a), some(b)) => {
      ellipsis = @after.ellipsis_for(b.first - 1, b.last - 1)
      in_old = @before.lines[a.first - 1].starts_in_text
      in_new = @after.lines[b.first - 1].starts_in_text
      is_yaml = @after.language.syntax == languages.yaml
      is_plain = if is_yaml { in_old and in_new } else { in_old or in_new }
      indent = ellipsis[..ellipsis.size - ellipsis.trim_start().size]
      indent + if is_plain { "..." } else { @after.language.ellipsis }
    }
    (_, some(a), _) => @before.lines[a.first - 1].shown
    (_, _, b) => @after.lines[(b?.first else panic("it's in neither text")) - 1].shown
  }

  ChangeRow { kind, old_lines, new_lines, text: text else panic("it's only a marker") }
}

fn Change.expected_rows(self, edits: [Edit]) -> List<ChangeRow> {
  visible = @visible(edits)
  shown = @shown(visible)
  visible.chunks_by(line => shown.has(line)).flat_map(run => if shown.has(run[0]) {
    run.map(line => @row(kind_of(line), line, line))
  } else {
    [@row(:gap, run[0], run[run.size - 1])]
  })
}

// Each takes out up to two steps at some place, and may put in another.
data Revision { place: u8, removed: u8, added: Step? }
type Revisions = List<Revision> where it.size <= 4

fn revised(steps: [Step], revisions: [Revision]) -> List<Step> {
  var result = copy steps
  for revision in revisions {
    at = revision.place % (result.size + 1)
    result.remove_range(at, min(at + revision.removed % 3, result.size))
    if revision.added is some(step) { result.insert(at, step) }
  }

  result
}

fn check_change(language: Language, steps: [Step], revisions: [Revision], context: [u8]) {
  change = Change {
    before: build(language, steps),
    after: build(language, revised(steps, revisions)),
  }

  before = change.before.lines.map(line => line.written)
  after = change.after.lines.map(line => line.written)
  edits = diffs.edits_between(before, after, at => context.any(pick => pick % before.size == at))
  text = before.map(line => "{line}\n").join("")
  excerpt = excerpts.cut_change(text, language.syntax, diffs.unified(edits, before, after))
  expect excerpt.rows == change.expected_rows(edits)
  expect excerpt.old_unbalanced_line is none and excerpt.new_unbalanced_line is none
}

test "a change has just the rows that both texts' structures call for" (
  steps: List<Step>,
  revisions: Revisions,
  context: Picks,
) {
  set_time_limit(120s)
  for language in others + [javascript] {
    check_change(language, steps.first_items(64), revisions, context)
  }
}
