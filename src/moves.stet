// Quick measures of how one column moves from reading to reading.
import ./blocks { Reading }
import ./tolerances { gap_in_noises }

fn value_at(readings: [Reading], column: Size, at: Int) -> F64? {
  readings.get(at)?.cells.get(column)?.approximate()
}

// The move into one reading. None shows where a value is missing.
pub fn into(readings: [Reading], column: Size, at: Int) -> F64 {
  from = value_at(readings, column, at - 1) else return 0.0
  (value_at(readings, column, at) else from) - from
}

// The readings at which it has a new value.
pub fn changes(readings: [Reading], column: Size) -> List<Int> {
  new_levels(readings, column, (level, value) => value != level)
}

// Those at which a voltage has got further from its last level than noise would take it.
pub fn voltage_steps(readings: [Reading], column: Size) -> List<Int> {
  new_levels(readings, column, (level, value) => tolerances.is_beyond_noise(value - level, level))
}

fn new_levels(readings: [Reading], column: Size, is_new: fn(F64, F64) -> Bool) -> List<Int> {
  var found = List<Int>(), level: F64? = none
  for at in 0..readings.size {
    value = value_at(readings, column, at) else continue
    if level is some(last) {
      if not is_new(last, value) { continue }
      found.push(at)
    }

    level = value
  }

  found
}

// How many of its moves are within 10% of the one before or after. A last digit that flickers or
// drifts makes some of those, so this is 0 unless they're two thirds of all, and span over 2%.
pub fn even_count(readings: [Reading], column: Size) -> Int {
  var levels = readings.filter_map(reading => reading.cells.get(column)?.approximate())
  levels.dedup()
  if not levels.any(level => tolerances.is_over_two_percent(level - levels[0], levels[0])) {
    return 0
  }

  sizes = List.filled_by(levels.size - 1, at => levels[at + 1] - levels[at])
  var count = 0
  for at, size in sizes {
    if [at - 1, at + 1].any(
      other => sizes.get(other) is some(beside)
        and (beside - size).abs() <= 0.1 * min(size.abs(), beside.abs())
    ) {
      count += 1
    }
  }

  if 3 * count >= 2 * sizes.size { count } else { 0 }
}

pub type Course = stays | goes_on | breaks_off

// Compares the move into one reading with the moves before and after it.
pub fn course_at(readings: [Reading], column: Size, at: Int) -> Course {
  move = into(readings, column, at)
  beside = [into(readings, column, at - 1), into(readings, column, at + 1)]
  if beside.any(other => gap_in_noises * move.abs() <= other.abs()) { return :stays }
  is_like_one = beside.any(other => move * other > 0.0 and move.abs() <= 1.5 * other.abs())
  if is_like_one { :goes_on } else { :breaks_off }
}
