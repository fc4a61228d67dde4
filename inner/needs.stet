// Records which lines can't be shown without which others, and follows that to its end.

pub type Needs { by_line: List<List<Size>> }

pub fn Needs.new(line_count: Size) -> Needs {
  Needs { by_line: List.filled(line_count, List<Size>()) }
}

// Says that whenever `line` is kept, `needed` has to be kept too.
pub fn Needs.add(edit self, line: Size, needed: Size) {
  require line < @by_line.size and needed < @by_line.size

  @by_line[line].push(needed)
}

pub fn Needs.add_both(edit self, a: Size, b: Size) {
  @add(a, b)
  @add(b, a)
}

// Says, for each line, whether it's requested or is needed by a line that's kept.
pub fn Needs.kept(self, requested: [Bool]) -> List<Bool> {
  require requested.size == @by_line.size

  var kept = copy requested, unvisited = List<Size>()
  for line, is_requested in requested {
    if is_requested { unvisited.push(line) }
  }

  while unvisited.pop() is some(line) {
    for needed in @by_line[line] {
      if not kept[needed] {
        kept[needed] = true
        unvisited.push(needed)
      }
    }
  }

  kept
}
