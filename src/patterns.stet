// Measures how much a column's values look like ones that a source was told to give.

// `score` has up to two points for each move from one value to the next: one if it keeps exactly to
// a pattern, and one if it's near the usual step. Values within `tolerance` count as the same.
pub data Pattern {
  move_count: Size,
  reversal_count: Size,
  even_count: Size,
  score: Int,
  spread: F64,
  tolerance: F64,
}

pub fn Pattern.is_even(self) -> Bool { 5 * @even_count >= 3 * @move_count }

pub fn Pattern.reversal_share(self) -> F64 { F64(@reversal_count) / F64(max(@move_count, 1)) }

data Move { from: F64, to: F64 }

fn Move.size(self) -> F64 { (@to - @from).abs() }

// The move's size on a logarithmic scale, or 0 if it has none.
fn Move.log_size(self) -> F64 {
  if @from * @to > 0.0 { (@to / @from).ln().abs() } else { 0.0 }
}

fn is_near(a: F64, b: F64, share: F64) -> Bool { a > 0.0 and (a - b).abs() <= share * a }

fn median(take values: List<F64>) -> F64 {
  require not values.is_empty()

  values.sort_by(value => value)
  values[values.size / 2]
}

fn spread(values: [F64]) -> F64 {
  require not values.is_empty()

  var low = values[0], high = values[0]
  for value in values {
    low = min(low, value)
    high = max(high, value)
  }

  high - low
}

pub fn measure(values: [F64]) -> Pattern {
  require not values.is_empty()

  // A program that adds up floats may write 0 as 5.5e-17.
  rounding = spread(values) * 1e-12
  floor = max(rounding, jitter(moves_over(values, rounding)))
  moves = moves_over(values, floor)
  if moves.is_empty() {
    return Pattern {
      move_count: 0,
      reversal_count: 0,
      even_count: 0,
      score: 0,
      spread: spread(values),
      tolerance: rounding,
    }
  }

  step = median(moves.map(move => move.size()))
  log_step = median(moves.map(move => move.log_size()))
  even = moves.map(move => move.size()).filter(size => is_near(step, size, 0.1))
  log_count = moves.count(move => is_near(log_step, move.log_size(), 0.1))

  is_even = 2 * even.size >= moves.size and even.size >= log_count
  in_steps = if is_even { min(0.3 * step, 10.0 * unevenness(moves, step)) } else { 0.0 }
  noise = max(in_steps, scatter(values, moves))
  var reversal_count = 0
  for at in 1..moves.size {
    if (moves[at - 1].to > moves[at - 1].from) != (moves[at].to > moves[at].from) {
      reversal_count += 1
    }
  }

  Pattern {
    move_count: moves.size,
    reversal_count,
    even_count: even.size,
    spread: spread(values),
    score: count_exact(moves) + max(even.size, log_count),
    tolerance: max(noise, floor),
  }
}

// After how many readings the values all come round again, as a sweep's do at each step. Only the
// first few returns of the first few values are tried, so that this takes linear time.
pub fn period(values: [F64], is_known: [Bool], tolerance: F64) -> Int? {
  known = List.filled_by(values.size, at => at).filter(at => is_known[at])
  var lengths = List<Int>()
  for start in known.first_items(3) {
    returns = known.filter(at => at > start + 1 and (values[at] - values[start]).abs() <= tolerance)
    for at in returns.first_items(4) { lengths.push(at - start) }
  }

  lengths
    .filter(length => {
      firsts = known.filter(at => is_known.get(at + length) == true)
      firsts.all(at => (values[at + length] - values[at]).abs() <= tolerance)
        and spread(firsts.map(at => values[at])) > tolerance
    })
    .min()
}

fn moves_over(values: [F64], floor: F64) -> List<Move> {
  var moves = List<Move>()
  for at in 1..values.size {
    move = Move { from: values[at - 1], to: values[at] }
    if move.size() > floor { moves.push(move) }
  }

  moves
}

// A source that's read back jitters while it stays at one value, as it does at compliance. Returns
// a size that's between those moves and the real ones, or 0 if there's no such gap.
fn jitter(moves: [Move]) -> F64 {
  sizes = moves.map(move => move.size()).sorted_by(size => size)
  for at in reverse 1..sizes.size {
    if sizes[at] < 20.0 * sizes[at - 1] { continue }
    limit = 0.2 * sizes[at]
    stays = moves.split_where(move => move.size() > limit).filter(stay => not stay.is_empty())
    goes_nowhere = stays.all(stay => spread(stay.map(move => move.to) + [stay[0].from]) <= limit)
    if goes_nowhere
        and stays.any(
          stay => stay.any(move => move.to > move.from) and stay.any(move => move.to < move.from)
        ) {
      return limit
    }
  }

  0.0
}

// How far the usual steps stray, which shows the noise in a source that's read back. A step that
// follows a finer one is left out, since it may just be getting back to round numbers.
fn unevenness(moves: [Move], step: F64) -> F64 {
  var largest = 0.0
  for at, move in moves {
    follows_fine_step = at > 0 and moves[at - 1].size() < 0.9 * step
    if is_near(step, move.size(), 0.1) and not follows_fine_step {
      largest = max(largest, (move.size() - step).abs())
    }
  }

  largest
}

// A sweep also shows its noise when it comes back to a point and misses it by far less than any
// step. Returns a size that's between the two, or 0 if it never does.
fn scatter(values: [F64], moves: [Move]) -> F64 {
  var finest = F64.infinity()
  for at, move in moves {
    if not is_second_reading(moves, at) { finest = min(finest, move.size()) }
  }

  gaps = moves_over(values.sorted_by(value => value), 0.0).map(gap => gap.size())
  min(0.3 * finest, 10.0 * gaps.filter(size => 10.0 * size < finest).sum())
}

// Whether a move is only from one reading of a turning point to another.
fn is_second_reading(moves: [Move], at: Size) -> Bool {
  before = moves.get(at - 1) else return false
  limit = 20.0 * moves[at].size()
  if before.size() < limit { return false }
  after = moves.get(at + 1) else return true
  after.size() >= limit and (after.to > after.from) != (before.to > before.from)
}

// Counts the moves that are as large as a neighbor, or that are made again elsewhere, as those of a
// list of voltages are.
fn count_exact(moves: [Move]) -> Int {
  var times_made = Map<(u64, u64), Int>()
  for move in moves { times_made.increment(move.ends()) }

  var count = 0
  for at, move in moves {
    is_like_neighbor = [at - 1, at + 1].any(other => {
      moves.get(other) is some(neighbor)
        and (is_near(move.size(), neighbor.size(), 1e-6)
          or is_near(move.log_size(), neighbor.log_size(), 1e-6))
    })

    if is_like_neighbor or times_made.get(move.ends()) != 1 { count += 1 }
  }

  count
}

// The same for a move and for its way back.
fn Move.ends(self) -> (u64, u64) { (min(@from, @to).bits(), max(@from, @to).bits()) }

test "even steps, even ratios and repeated lists score more than a measurement" {
  measured = measure([1.1, 2.7, 3.2, 5.9, 6.0, 9.4]).score
  expect measure([0.0, 0.1, 0.2, 0.3, 0.4, 0.5]).score == 10
  expect measure([1.0, 10.0, 100.0, 1e3, 1e4, 1e5]).score == 10
  expect measure([0.0, 0.1, 0.5, 0.0, 0.1, 0.5]).score > measured
  expect measured < 5
}

test "only a source that's read back gets a wide tolerance" {
  expect measure([0.001, 0.998, 2.002, 2.997]).tolerance > 0.02
  expect measure([0.0, 0.5, 1.001, 0.5, 0.001, 0.0, 0.5, 1.0, 0.5, 0.0]).tolerance > 0.005
  expect measure([0.0, 1.0, 2.0, 2.01, 2.02, 3.0, 4.0]).tolerance < 1e-9
}

expect measure([2.0, 2.0]).move_count == 0
