// Records which lines can't be shown without which others, and follows that to its end.

pub type Needs { by_line: List<List<Size>> }

pub fn Needs.new(line_count: Size) -> Needs {
  Needs { by_line: List.filled(line_count, List<Size>()) }
}

// Says that whenever `line` is kept, `needed` has to be kept too.
pub fn Needs.add(edit self, line: Size, needed: Size) {
  require line < @by_line.size and needed < @by_line.size
  claim every a: Int, b: Int {
    @has(a, b) == ((old self).has(a, b) or (a == line and b == needed))
  }

  @by_line[line].push(needed)
}

pub fn Needs.add_both(edit self, a: Size, b: Size) {
  @add(a, b)
  @add(b, a)
}

// Adds another text's needs, among those of its lines that have a place here.
pub fn Needs.add_all(edit self, other: Needs, places: [Size?]) {
  for line, all_needed in other.by_line {
    place = places[line] else continue
    for needed in all_needed {
      if places[needed] is some(needed_place) { @add(place, needed_place) }
    }
  }
}

// Says, for each line, whether it's requested or is needed by a line that's kept.
pub fn Needs.kept(self, requested: [Bool]) -> List<Bool> {
  require requested.size == @by_line.size
  claim result.size == requested.size
  claim every line in 0..requested.size {
    if requested[line] { result[line] }
  }

  claim every line in 0..requested.size {
    if result[line] { @are_met(line, result) }
  }

  // No line is kept that any other such choice of lines could do without.
  claim every other: List<Bool> {
    if @are_all_met(other) and includes(other, requested) { includes(other, result) }
  }

  var kept = copy requested, unvisited = List<Size>()
  for line, is_requested in requested {
    invariant every at in 0..line {
      if requested[at] { unvisited.has(at) }
    }

    if is_requested { unvisited.push(line) }
  }

  while unvisited.pop() is some(line) {
    // A kept line is either waiting its turn, or has had all that it needs kept.
    invariant every at in 0..kept.size {
      if kept[at] { unvisited.has(at) or @are_met(at, kept) }
    }

    for done, needed in @by_line[line] {
      invariant kept[line] and every at in unvisited { at < kept.size and kept[at] }

      invariant every at in 0..kept.size {
        if kept[at] { at == line or unvisited.has(at) or @are_met(at, kept) }
      }

      invariant every earlier in @by_line[line][..done] { earlier < kept.size and kept[earlier] }

      if not kept[needed] {
        kept[needed] = true
        unvisited.push(needed)
      }
    }
  }

  kept
}

// Does the same as `kept`, but also keeps a spare line that would be a gap by itself, and all that
// it needs. That may leave other lines by themselves.
pub fn Needs.kept_with_lone_lines(self, requested: [Bool], spare: [Bool]) -> List<Bool> {
  var kept = List.filled(requested.size, false), waiting = List<Size>()
  for line, is_requested in requested {
    if is_requested or is_lone(line, spare, kept) { waiting.push(line) }
  }

  while waiting.pop() is some(line) {
    if kept[line] { continue }
    kept[line] = true
    waiting.extend(@by_line[line])
    if is_lone(line - 1, spare, kept) { waiting.push(line - 1) }
    if is_lone(line + 1, spare, kept) { waiting.push(line + 1) }
  }

  kept
}

// Says whether this is a spare line with a kept one, or the text's end, on each side.
pub fn is_lone(line: Int, spare: [Bool], kept: [Bool]) -> Bool {
  spare.get(line) == true and kept.get(line - 1) != false and kept.get(line + 1) != false
}

pub spec fn Needs.of(self, line: Int) -> [Size] {
  if 0 <= line < @by_line.size { @by_line[line] } else { [] }
}

pub spec fn Needs.has(self, line: Int, needed: Int) -> Bool {
  any each in @of(line) { each == needed }
}

pub spec fn Needs.has_all(self, fewer: Needs) -> Bool {
  every line: Int, needed: Int {
    if fewer.has(line, needed) { @has(line, needed) }
  }
}

pub spec fn Needs.are_met(self, line: Int, kept: [Bool]) -> Bool {
  every needed in @of(line) { needed < kept.size and kept[needed] }
}

pub spec fn Needs.are_all_met(self, kept: [Bool]) -> Bool {
  every line in 0..kept.size {
    if kept[line] { @are_met(line, kept) }
  }
}

pub spec fn includes(more: [Bool], fewer: [Bool]) -> Bool {
  more.size == fewer.size and every line in 0..fewer.size {
    if fewer[line] { more[line] }
  }
}
