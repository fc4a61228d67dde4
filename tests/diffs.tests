// Writes diffs for generated tests.

import diff

// A line of either text, with its index in each that has it.
pub data Edit { old_at: Size?, new_at: Size?, is_in_diff: Bool }

// Lines up two texts. Any unchanged line may be context, whether or not it's near a change.
pub fn edits_between(before: [Text], after: [Text], is_context: fn(Size) -> Bool) -> List<Edit> {
  diff.items(before, after).map(change => match change {
    :same(old_at, new_at) => Edit { old_at, new_at, is_in_diff: is_context(old_at) }
    :removed(old_at) => Edit { old_at, new_at: none, is_in_diff: true }
    :added(new_at) => Edit { old_at: none, new_at, is_in_diff: true }
  })
}

pub fn unified(edits: [Edit], before: [Text], after: [Text]) -> Text {
  var text = "", old_done = 0, new_done = 0
  for run in edits.chunks_by(each => each.is_in_diff) {
    old_count = run.count(each => each.old_at is not none)
    new_count = run.count(each => each.new_at is not none)
    if run[0].is_in_diff {
      text.add("@@ -{extent(old_done, old_count)} +{extent(new_done, new_count)} @@\n")
      for each in run { text.add("{signed(each, before, after)}\n") }
    }

    old_done += old_count
    new_done += new_count
  }

  text
}

fn extent(done: Int, count: Int) -> Text { "{done + min(count, 1)},{count}" }

fn signed(line: Edit, before: [Text], after: [Text]) -> Text {
  match (line.old_at, line.new_at) {
    (some(at), some(_)) => " {before[at]}"
    (some(at), none) => "-{before[at]}"
    (none, some(at)) => "+{after[at]}"
    (none, none) => panic("each line is in one of the texts")
  }
}
