// Records which lines can't be shown without which others, and follows that to its end.

pub type Needs { by_line: List<List<Size>> }

pub fn Needs.new(line_count: Size) -> Needs {
  Needs { by_line: List.filled(line_count, List<Size>()) }
}

// Says that whenever `line` is kept, `needed` has to be kept too.
pub fn Needs.add(edit self, line: Size, needed: Size) {
  require line < @by_line.size and needed < @by_line.size
  claim every a: Int, b: Int {
    @has(a, b) == ((old self).has(a, b) or (a == line and b == needed))
  }

  @by_line[line].push(needed)
}

pub fn Needs.add_both(edit self, a: Size, b: Size) {
  @add(a, b)
  @add(b, a)
}

// Adds another text's needs, among those of its lines that have a place here.
pub fn Needs.add_all(edit self, other: Needs, places: [Size?]) {
  claim @has_all(old self)
  claim every line in 0..places.size { @has_needs_of(other, line, places) }

  for line, all_needed in other.by_line {
    invariant @has_all(old self) and every done in 0..line { @has_needs_of(other, done, places) }

    place = places[line] else continue
    for needed in all_needed {
      if places[needed] is some(needed_place) { @add(place, needed_place) }
    }
  }
}

// Says, for each line, whether it's requested or is needed by a line that's kept.
pub fn Needs.kept(self, requested: [Bool]) -> List<Bool> {
  require requested.size == @by_line.size
  claim result.size == requested.size
  claim every line in 0..requested.size {
    if requested[line] { result[line] }
  }

  claim every line in 0..requested.size {
    if result[line] { @are_met(line, result) }
  }

  // No line is kept that any other such choice of lines could do without.
  claim every other: List<Bool> {
    if @are_all_met(other) and includes(other, requested) { includes(other, result) }
  }

  var kept = copy requested, unvisited = List<Size>()
  for line, is_requested in requested {
    invariant every at in 0..line {
      if requested[at] { unvisited.has(at) }
    }

    if is_requested { unvisited.push(line) }
  }

  while unvisited.pop() is some(line) {
    // A kept line is either waiting its turn, or has had all that it needs kept.
    invariant every at in 0..kept.size {
      if kept[at] { unvisited.has(at) or @are_met(at, kept) }
    }

    for done, needed in @by_line[line] {
      invariant kept[line] and every at in unvisited { at < kept.size and kept[at] }

      invariant every at in 0..kept.size {
        if kept[at] { at == line or unvisited.has(at) or @are_met(at, kept) }
      }

      invariant every earlier in @by_line[line][..done] { earlier < kept.size and kept[earlier] }

      if not kept[needed] {
        kept[needed] = true
        unvisited.push(needed)
      }
    }
  }

  kept
}

// Does the same as `kept`, but also keeps a spare line that would be a gap by itself, and all that
// it needs. That may leave other lines by themselves.
pub fn Needs.kept_with_lone_lines(self, requested: [Bool], spare: [Bool]) -> List<Bool> {
  require requested.size == spare.size == @by_line.size
  claim includes(result, requested) and @are_all_met(result) and leaves_none_alone(result, spare)

  // No line is kept that any other such choice of lines could do without.
  claim every other: List<Bool> {
    if includes(other, requested) and @are_all_met(other) and leaves_none_alone(other, spare) {
      includes(other, result)
    }
  }

  var kept = List.filled(requested.size, false), waiting = List<Size>()
  for line, is_requested in requested {
    if is_requested or is_lone(line, spare, kept) { waiting.push(line) }
  }

  while waiting.pop() is some(line) {
    // Each line that has to be kept is either kept or waiting its turn.
    invariant kept.size == spare.size
    invariant every at in 0..kept.size {
      if requested[at] or is_lone(at, spare, kept) { kept[at] or waiting.has(at) }
    }

    invariant every at in 0..kept.size {
      every needed in @of(at) {
        if kept[at] { kept.get(needed) == true or waiting.has(needed) }
      }
    }

    invariant every other: List<Bool> {
      if includes(other, requested) and @are_all_met(other) and leaves_none_alone(other, spare) {
        includes(other, kept) and every at in waiting { other.get(at) == true }
      }
    }

    if kept[line] { continue }
    kept[line] = true
    waiting.extend(@by_line[line])
    if is_lone(line - 1, spare, kept) { waiting.push(line - 1) }
    if is_lone(line + 1, spare, kept) { waiting.push(line + 1) }
  }

  kept
}

// Says whether this is a spare line with a kept one, or the text's end, on each side.
pub fn is_lone(line: Int, spare: [Bool], kept: [Bool]) -> Bool {
  spare.get(line) == true and kept.get(line - 1) != false and kept.get(line + 1) != false
}

pub spec fn Needs.of(self, line: Int) -> [Size] {
  if 0 <= line < @by_line.size { @by_line[line] } else { [] }
}

pub spec fn Needs.has(self, line: Int, needed: Int) -> Bool {
  any each in @of(line) { each == needed }
}

pub spec fn Needs.has_all(self, fewer: Needs) -> Bool {
  every line: Int, needed: Int {
    if fewer.has(line, needed) { @has(line, needed) }
  }
}

pub spec fn Needs.has_needs_of(self, other: Needs, line: Int, places: [Size?]) -> Bool {
  every needed in other.of(line) {
    if places.get(line) is some(some(a)) and places.get(needed) is some(some(b)) { @has(a, b) }
  }
}

pub spec fn Needs.are_met(self, line: Int, kept: [Bool]) -> Bool {
  every needed in @of(line) { needed < kept.size and kept[needed] }
}

pub spec fn Needs.are_all_met(self, kept: [Bool]) -> Bool {
  every line in 0..kept.size {
    if kept[line] { @are_met(line, kept) }
  }
}

pub spec fn includes(more: [Bool], fewer: [Bool]) -> Bool {
  more.size == fewer.size and every line in 0..fewer.size {
    if fewer[line] { more[line] }
  }
}

pub spec fn leaves_none_alone(kept: [Bool], spare: [Bool]) -> Bool {
  every line in 0..kept.size {
    if is_lone(line, spare, kept) { kept[line] }
  }
}
