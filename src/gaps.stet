// Decides which step a reading belongs to if its stepped cell failed. The swept values show where a
// step begins, since each one usually begins and ends like its neighbors.

// The readings `from..to` have no value in some column.
pub data Gap { from: Size, to: Size }

pub fn find(is_known: [Bool]) -> List<Gap> {
  var gaps = List<Gap>(), from = 0
  for chunk in is_known.chunks_by(is_one => is_one) {
    if not chunk[0] { gaps.push(Gap { from, to: from + chunk.size }) }
    from += chunk.size
  }

  gaps
}

// What the swept column shows at each reading. A step can't begin in the middle of a pass.
pub data Track { values: [F64], is_known: [Bool], tolerance: F64, can_begin: List<Bool> }

// A value that failed could have been anything.
fn Track.could_match(self, at: Int, other: Int) -> Bool {
  0 <= min(at, other)
    and max(at, other) < @values.size
    and (not @is_known[at]
      or not @is_known[other]
      or (@values[at] - @values[other]).abs() <= @tolerance)
}

// `neighbors` are where the nearest steps are known to begin.
fn Track.follows_an_end(self, at: Int, neighbors: [Int]) -> Bool {
  neighbors.any(start => @could_match(at - 1, start - 1))
}

// One value isn't enough, since a return comes back to it.
fn Track.is_like_a_start(self, at: Int, neighbors: [Int]) -> Bool {
  neighbors.any(start => @could_match(at, start) and @could_match(at + 1, start + 1))
    or (at == @values.size - 1
      and neighbors.any(start => @could_match(at, start))
      and @follows_an_end(at, neighbors))
}

// Where steps begin, from the gap's first reading to the one after it. If that's in doubt, it's
// everywhere that one could, so that two steps are never joined.
fn Track.starts_in(self, gap: Gap, neighbors: [Int]) -> List<Int> {
  possible = List
    .filled_by(gap.to - gap.from + 1, at => gap.from + at)
    .filter(at => at > 0 and @can_begin.get(at) == true)
  likely = possible.filter(at => @is_like_a_start(at, neighbors))
  needs_none = gap.from == 0 or gap.to == @values.size
  if needs_none or likely.any(at => @follows_an_end(at, neighbors)) { likely } else { possible }
}

// Gives each reading in a gap the level above it or the one below, or else a new one below 0.
pub fn settle(take levels: List<Int>, is_known: [Bool], track: Track) -> List<Int> {
  var known_starts: List<Int> = [0]
  for at in 1..levels.size {
    if is_known[at - 1] and is_known[at] and levels[at] != levels[at - 1] { known_starts.push(at) }
  }

  known_starts.push(levels.size)
  for gap in find(is_known) {
    above = levels.get(gap.from - 1)
    below = levels.get(gap.to)
    if above == below { continue }
    next = known_starts.partition_point(start => start <= gap.from)
    starts = track.starts_in(gap, known_starts[next - 1..=next])
    for at in gap.from..gap.to {
      passed = starts.partition_point(start => start <= at)
      joined = if passed == starts.size and below is not none {
        below
      } else if passed == 0 {
        above
      } else {
        none
      }

      levels[at] = joined else (-1 - gap.from - passed)
    }
  }

  levels
}
