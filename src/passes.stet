// Divides the values of a swept column into passes. An outward pass moves away from the value that
// its sweep started at, and a return pass moves back. So 0 → 2 → -2 → 0 is one sweep of four
// passes.

pub type Pass = outward | back

// Marks the first reading of a pass. `leaves` is the value that the pass sets out from, which the
// pass before it has if it was only read once.
pub data Start { pass: Pass, starts_sweep: Bool, leaves: F64 }

// A value, and the neighboring readings that were taken at it.
data Level { value: F64, from: Size, count: Size }

fn levels_of(values: [F64], tolerance: F64) -> List<Level> {
  claim values.is_empty() or not result.is_empty()

  var levels = List<Level>()
  for at, value in values {
    if edit levels.last() is some(last) and (value - last.value).abs() <= tolerance {
      last.count += 1
    } else {
      levels.push(Level { value, from: at, count: 1 })
    }
  }

  levels
}

// The moves into a level, into the one before it and out of it. One that doesn't exist is 0.
data Moves { before: F64, into: F64, after: F64 }

fn moves_at(levels: [Level], at: Size) -> Moves {
  require 1 <= at < levels.size

  Moves {
    before: if at >= 2 { levels[at - 1].value - levels[at - 2].value } else { 0.0 },
    into: levels[at].value - levels[at - 1].value,
    after: if levels.get(at + 1) is some(next) { next.value - levels[at].value } else { 0.0 },
  }
}

fn is_opposite(a: F64, b: F64) -> Bool { (a < 0.0 and b > 0.0) or (a > 0.0 and b < 0.0) }

// The sweep so far. `move_count` is for its latest pass.
data Sweep { origin: F64, first_move: F64 = 0.0, pass: Pass = :outward, move_count: Size = 0 }

type Turn = straight_on | fly_back | turn_back | go_out

fn Sweep.turn(self, moves: Moves, previous: F64, value: F64, tolerance: F64) -> Turn {
  is_jump = moves.into.abs() > 1.5 * max(moves.before.abs(), moves.after.abs())
  turns_again = is_opposite(moves.into, moves.after)
  if is_jump and turns_again { return :fly_back }
  if @move_count == 0 { return :straight_on }

  reverses = is_opposite(moves.before, moves.into)
  if @pass is :outward {
    if not reverses { return :straight_on }
    is_at_origin = (value - @origin).abs() <= tolerance
    return if is_at_origin and (@move_count > 1 or turns_again) { :fly_back } else { :turn_back }
  }

  was_at_origin = (previous - @origin).abs() <= tolerance
  passes_origin =
    (value - @origin).abs() > tolerance and is_opposite(previous - @origin, value - @origin)
  if reverses or was_at_origin or passes_origin { :go_out } else { :straight_on }
}

// For each value, returns the pass that starts there, if any. Values that are within `tolerance`
// count as the same.
pub fn find_starts(values: [F64], tolerance: F64) -> List<Start?> {
  claim result.size == values.size
  claim values.is_empty() or result[0] is not none

  var starts: List<Start?> = List.filled(values.size, none)
  levels = levels_of(values, tolerance)
  first = levels.first() else return starts
  starts[0] = Start { pass: :outward, starts_sweep: true, leaves: first.value }
  var sweep = Sweep { origin: first.value }
  for at in 1..levels.size {
    level = levels[at]
    previous = levels[at - 1]
    moves = moves_at(levels, at)
    match sweep.turn(moves, previous.value, level.value, tolerance) {
      :straight_on => {
        if sweep.move_count == 0 { sweep.first_move = moves.into }
        sweep.move_count += 1
      }
      :fly_back => {
        starts[level.from] = Start { pass: :outward, starts_sweep: true, leaves: level.value }
        sweep = Sweep { origin: level.value }
      }
      :turn_back => {
        starts[first_after_turn(levels, at)] = Start {
          pass: :back,
          starts_sweep: false,
          leaves: previous.value,
        }

        sweep = Sweep { ..sweep, pass: :back, move_count: 1 }
      }
      :go_out => {
        // Going out on the other side of the origin is the second half of the same sweep.
        starts_sweep = not is_opposite(sweep.first_move, moves.into)
        starts[first_after_turn(levels, at)] = Start {
          pass: :outward,
          starts_sweep,
          leaves: previous.value,
        }

        sweep = Sweep { ..sweep, pass: :outward, move_count: 1 }
      }
    }
  }

  starts
}

// The pass that arrives at a turning point keeps as many of its readings as it took at the point
// before. The rest belong to the pass that leaves for level `at`.
fn first_after_turn(levels: [Level], at: Size) -> Int {
  require 2 <= at < levels.size

  levels[at - 1].from + min(levels[at - 1].count, levels[at - 2].count)
}
