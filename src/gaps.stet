// Decides where a reading belongs if its swept or stepped cell failed. What's guessed here only
// places the reading, and is never written.
import ./patterns

// The readings `from..to` have no value in some column.
pub data Gap { from: Size, to: Size }

pub fn find(is_known: [Bool]) -> List<Gap> {
  claim every gap in result {
    gap.to <= is_known.size and every at in gap.from..gap.to { not is_known[at] }
  }

  var gaps = List<Gap>()
  for at, is_one in is_known {
    if is_one { continue }
    if edit gaps.last() is some(last) and last.to == at {
      last.to += 1
    } else {
      gaps.push(Gap { from: at, to: at + 1 })
    }
  }

  gaps
}

// `values` hold still through each gap. Where the column moves evenly beside a gap and would have
// crossed it at that pace, this has it do so.
pub fn bridge(edit values: [F64], is_known: [Bool]) {
  for Gap { from, to } in find(is_known) {
    if to == values.size { break }
    before = move_from(values, is_known, from - 2)
    after = move_from(values, is_known, to)
    pace = if from == 0 {
      after else continue
    } else {
      (values[to] - values[from - 1]) / F64(to - from + 1)
    }

    beside = if from == 0 { [move_from(values, is_known, to + 1), none] } else { [before, after] }
    if beside.any(
      move => move is some(size) and (size.abs() - pace.abs()).abs() < 0.1 * pace.abs()
    ) {
      for at in from..to { values[at] = values[to] - pace * F64(to - at) }
    }
  }
}

// Gives each gap the values that other sweeps have at the same place. If the sweeps differ in
// length, that place is only known where a sweep starts.
pub fn fill_from_other_sweeps(edit values: [F64], is_known: [Bool]) {
  if not is_known.has(false) { return }
  tolerance = patterns.measure(values).tolerance
  period = patterns.period(values, is_known, tolerance) else {
    fill_starts(edit values, is_known, tolerance)
    return
  }

  var usual: List<F64?> = List.filled(period, none)
  for at in 0..values.size {
    if is_known[at] { usual[at % period] = values[at] }
  }

  for at in 0..values.size {
    if not is_known[at] and usual[at % period] is some(value) { values[at] = value }
  }
}

// A gap is at a sweep's start if the move after it is the one that came as far into the first.
fn fill_starts(edit values: [F64], is_known: [Bool], tolerance: F64) {
  for Gap { from, to } in find(is_known) {
    length = to - from
    own = move_from(values, is_known, to) else continue
    first = move_from(values, is_known, length) else continue
    if first.abs() > tolerance
        and (own - first).abs() <= tolerance
        and (values[to] - values[length]).abs() <= tolerance {
      for at in from..to { values[at] = values[at - from] }
    }
  }
}

fn move_from(values: [F64], is_known: [Bool], at: Int) -> F64? {
  if try is_known.get(at) and try is_known.get(at + 1) { values[at + 1] - values[at] } else { none }
}

// What the swept column shows at each reading. It shows where a step begins, since each one usually
// begins and ends like its neighbors, and none begins in the middle of a pass.
pub data Track { values: [F64], is_known: [Bool], tolerance: F64, can_begin: List<Bool> }

// A value that failed could have been anything.
pub fn Track.could_match(self, at: Int, other: Int) -> Bool {
  0 <= min(at, other)
    and max(at, other) < @values.size
    and (not @is_known[at]
      or not @is_known[other]
      or (@values[at] - @values[other]).abs() <= @tolerance)
}

// Readings whose value the sweep may have started at. If its first cells failed, later sweeps show
// what comes that far before the first value that didn't. A loop passes that up to four times.
pub fn Track.possible_origins(self) -> List<Int> {
  first = @is_known.find(true) else return []
  var origins: List<Int> = [first]
  for at in first + 1..@values.size - first {
    if origins.size > 4 { break }
    if @is_known[at] and @is_known[at + first] and @could_match(at + first, first) {
      origins.push(at)
    }
  }

  origins
}

// `neighbors` are where the nearest steps are known to begin.
fn Track.follows_an_end(self, at: Int, neighbors: [Int]) -> Bool {
  neighbors.any(start => @could_match(at - 1, start - 1))
}

// One value isn't enough, since a return comes back to it.
fn Track.is_like_a_start(self, at: Int, neighbors: [Int]) -> Bool {
  neighbors.any(start => @could_match(at, start) and @could_match(at + 1, start + 1))
    or (at == @values.size - 1
      and neighbors.any(start => @could_match(at, start))
      and @follows_an_end(at, neighbors))
}

// Where steps begin, from the gap's first reading to the one after it. If that's in doubt, it's
// everywhere that one could, so that two steps are never joined.
fn Track.starts_in(self, gap: Gap, neighbors: [Int]) -> List<Int> {
  possible = List
    .filled_by(gap.to - gap.from + 1, at => gap.from + at)
    .filter(at => at > 0 and @can_begin.get(at) == true)
  likely = possible.filter(at => @is_like_a_start(at, neighbors))
  needs_none = gap.from == 0 or gap.to == @values.size
  if needs_none or likely.any(at => @follows_an_end(at, neighbors)) { likely } else { possible }
}

// Gives each reading in a gap the level above it or the one below, or else a new one below 0.
pub fn settle(take levels: List<Int>, is_known: [Bool], track: Track) -> List<Int> {
  // No guess moves a reading whose own cell was read.
  claim result.size == (old levels).size
  claim every at in 0..min(result.size, is_known.size) {
    if is_known[at] { result[at] == (old levels)[at] }
  }

  var known_starts: List<Int> = [0]
  for at in 1..levels.size {
    if is_known[at - 1] and is_known[at] and levels[at] != levels[at - 1] { known_starts.push(at) }
  }

  known_starts.push(levels.size)
  for gap in find(is_known) {
    above = levels.get(gap.from - 1)
    below = levels.get(gap.to)
    if above == below { continue }
    next = known_starts.partition_point(start => start <= gap.from)
    starts = track.starts_in(gap, known_starts[next - 1..=next])
    for at in gap.from..gap.to {
      passed = starts.partition_point(start => start <= at)
      joined = if passed == starts.size and below is not none {
        below
      } else if passed == 0 {
        above
      } else {
        none
      }

      levels[at] = joined else (-1 - gap.from - passed)
    }
  }

  levels
}
