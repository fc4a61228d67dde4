// Pairs up the markers that start and end each region. Lines are counted from 0 here.

// Both ends are included.
pub data Stretch { first: Size, last: Size }

pub data Region {
  stretches: List<Stretch> = [],
  unmatched: Size? = none,  // A line where one of its markers has no partner.
}

type Start { name: Text, line: Size, has_ended: Bool = false }

pub type Pairing {
  regions: Map<Text, Region> = Map(),

  // Regions may overlap, so a start that has ended stays here until those after it have too.
  starts: List<Start> = [],
  open_starts: Map<Text, List<Size>> = Map(),  // For each name, its positions in `starts`.
}

pub fn Pairing.new() -> Pairing { Pairing {} }

pub fn Pairing.start(edit self, name: Str, line: Size) {
  _ = @regions.get_or_insert(name, Region {})
  @open_starts.get_or_insert(name, []).push(@starts.size)
  @starts.push(Start { name, line })
}

// An end with no name belongs to the latest start that's still open, if there is one.
pub fn Pairing.end(edit self, name: Str, line: Size) {
  if not name.is_empty() {
    @end_named(name, line)
  } else if @starts.last() is some(start) {
    @end_named(start.name, line)
  }
}

fn Pairing.end_named(edit self, name: Str, line: Size) {
  edit region = @regions.get_or_insert(name, Region {})
  edit open = @open_starts.get_or_insert(name, [])
  position = open.pop() else {
    region.unmatched = region.unmatched else line
    return
  }

  edit start = @starts.get(position) else panic("a start is kept until it has ended")
  start.has_ended = true
  if open.is_empty() {
    region.stretches.push(Stretch { first: start.line, last: line })
  }

  while @starts.last() is some(last) and last.has_ended { _ = @starts.pop() }
}

// Returns the regions in the order of their first markers.
pub fn Pairing.finish(take self) -> Map<Text, Region> {
  var regions = take @regions
  for start in @starts {
    if start.has_ended { continue }
    edit region = regions.get_or_insert(start.name, Region {})
    region.unmatched = region.unmatched else start.line
  }

  regions
}
