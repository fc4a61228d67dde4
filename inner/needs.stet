// Records which lines can't be shown without which others, and follows that to its end.

pub type Needs { by_line: List<List<Size>> }

pub fn Needs.new(line_count: Size) -> Needs {
  Needs { by_line: List.filled(line_count, List<Size>()) }
}

// Says that whenever `line` is kept, `needed` has to be kept too.
pub fn Needs.add(edit self, line: Size, needed: Size) {
  require line < @by_line.size and needed < @by_line.size
  claim every a: Int, b: Int {
    @has(a, b) == ((old self).has(a, b) or (a == line and b == needed))
  }

  @by_line[line].push(needed)
}

pub fn Needs.add_both(edit self, a: Size, b: Size) {
  @add(a, b)
  @add(b, a)
}

// Says, for each line, whether it's requested or is needed by a line that's kept.
pub fn Needs.kept(self, requested: [Bool]) -> List<Bool> {
  require requested.size == @by_line.size
  claim result.size == requested.size
  claim every line in 0..requested.size {
    if requested[line] { result[line] }
  }

  claim every line in 0..requested.size {
    if result[line] { @are_met(line, result) }
  }

  // No line is kept that any other such choice of lines could do without.
  claim every other: List<Bool> {
    if @are_all_met(other) and includes(other, requested) { includes(other, result) }
  }

  var kept = copy requested, unvisited = List<Size>()
  for line, is_requested in requested {
    invariant every at in 0..line {
      if requested[at] { unvisited.has(at) }
    }

    if is_requested { unvisited.push(line) }
  }

  while unvisited.pop() is some(line) {
    // A kept line is either waiting its turn, or has had all that it needs kept.
    invariant every at in 0..kept.size {
      if kept[at] { unvisited.has(at) or @are_met(at, kept) }
    }

    for done, needed in @by_line[line] {
      invariant kept[line] and every at in unvisited { at < kept.size and kept[at] }

      invariant every at in 0..kept.size {
        if kept[at] { at == line or unvisited.has(at) or @are_met(at, kept) }
      }

      invariant every earlier in @by_line[line][..done] { earlier < kept.size and kept[earlier] }

      if not kept[needed] {
        kept[needed] = true
        unvisited.push(needed)
      }
    }
  }

  kept
}

pub spec fn Needs.of(self, line: Int) -> [Size] {
  if 0 <= line < @by_line.size { @by_line[line] } else { [] }
}

pub spec fn Needs.has(self, line: Int, needed: Int) -> Bool {
  any each in @of(line) { each == needed }
}

pub spec fn Needs.has_all(self, fewer: Needs) -> Bool {
  every line: Int, needed: Int {
    if fewer.has(line, needed) { @has(line, needed) }
  }
}

pub spec fn Needs.are_met(self, line: Int, kept: [Bool]) -> Bool {
  every needed in @of(line) { needed < kept.size and kept[needed] }
}

pub spec fn Needs.are_all_met(self, kept: [Bool]) -> Bool {
  every line in 0..kept.size {
    if kept[line] { @are_met(line, kept) }
  }
}

pub spec fn includes(more: [Bool], fewer: [Bool]) -> Bool {
  more.size == fewer.size and every line in 0..fewer.size {
    if fewer[line] { more[line] }
  }
}
