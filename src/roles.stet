// Works out which of a block's columns were swept, stepped or measured.
import ./blocks { Block, Reading }
import ./cells
import ./columns { Column }
import ./gaps
import ./passes
import ./patterns { Pattern }
import ./tolerances { gap_in_noises, spread_in_noises }

pub type Role = swept | stepped | fixed | measured | counter | time | label | status | empty

// The column that the curves follow, with a value for each reading.
pub data Axis { column: Size, values: List<F64>, tolerance: F64 }

// A stepped column. Readings that were taken at the same step have the same number in `levels`.
pub data Steps { column: Size, levels: List<Int> }

// `steps` has the outermost first.
pub data Roles { by_column: List<Role>, axis: Axis?, steps: List<Steps> }

// A column of numbers. A reading that lacks one has a guess.
data Series { column: Size, values: List<F64>, is_known: List<Bool>, pattern: Pattern }

// `chosen` is the swept column, if that's already known.
pub fn infer(block: Block, chosen: Size?) -> Roles {
  claim if result.axis is none { result.steps.is_empty() }

  var all = List<Series>()
  for column in 0..block.columns.size {
    if series_of(block, column) is some(series) { all.push(series) }
  }

  swept_column = chosen else choose_swept(block, all)
  swept: read Series? = all.first_where(series => series.column == swept_column)
  axis = swept.map(series => {
    Axis { column: series.column, values: series.values, tolerance: series.pattern.tolerance }
  })

  places = step_places(block, axis)
  wider = swept?.in_doubt(places)

  var by_column = List<Role>(), steps = List<Steps>()
  for column in 0..block.columns.size {
    series: read Series? = all.first_where(candidate => candidate.column == column)
    if swept is some(leader) and series is some(own) and is_swept_with(block, own, leader) {
      by_column.push(:swept)
      continue
    }

    is_known = known_readings(block, column, series)
    lenient = if wider is some(open) {
      levels_of(block, column, series, open, is_known)
    } else {
      none
    }

    levels = seldom_changing(lenient) else levels_of(block, column, series, places, is_known)
    if swept is some(leader) and levels is some(held) and held.any(level => level != held[0]) {
      by_column.push(:stepped)
      track = leader.track(wider else places)
      steps.push(Steps { column, levels: gaps.settle(held, is_known, track) })
    } else {
      by_column.push(
        if series is some(own) {
          number_role(block, own, levels is not none)
        } else {
          text_role(block, column)
        }
      )
    }
  }

  steps.sort_by(stepped => stepped.levels.chunks_by(level => level).size)
  Roles { by_column, axis, steps }
}

fn levels_of(
  block: Block,
  column: Size,
  series: (read Series)?,
  places: [StepPlace],
  is_known: [Bool],
) -> List<Int>? {
  own_places = across_gaps(places, is_known)
  if series is some(own) {
    held_levels(block, own, own_places)
  } else {
    label_levels(block, column, own_places)
  }
}

// If a step may begin nearly anywhere, any column could pass for a stepped one.
fn seldom_changing(take found: List<Int>?) -> List<Int>? {
  levels = try found
  if 2 * levels.chunks_by(level => level).size <= levels.size { levels } else { none }
}

fn series_of(block: Block, column: Size) -> Series? {
  if block.columns[column].holds_statuses() { return none }
  known = trusted_values(block, column)
  var last = try known.filter_map(value => value).first()
  var values = List<F64>()
  for value in known {
    last = value else last
    values.push(last)
  }

  is_known = known.map(value => value is not none)
  gaps.bridge(edit values, is_known)
  gaps.fill_from_other_sweeps(edit values, is_known)
  Series { column, values, is_known, pattern: patterns.measure(values) }
}

// A damaged line's number may be wrong, so it only counts if it's between its neighbors'.
fn trusted_values(block: Block, column: Size) -> List<F64?> {
  var values = block.readings.map(reading => reading.cells.get(column)?.approximate())
  for gap in gaps.find(block.readings.map(reading => reading.damaged_line is none)) {
    var above = values.get(gap.from - 1) else none
    below = values.get(gap.to) else none
    for at in gap.from..gap.to {
      if is_between(values[at], above, below) { above = values[at] } else { values[at] = none }
    }
  }

  values
}

fn is_between(value: F64?, above: F64?, below: F64?) -> Bool {
  (some(own), some(a), some(b)) = (value, above, below) else return false
  min(a, b) <= own <= max(a, b)
}

fn Series.track(self, places: [StepPlace]) -> gaps.Track {
  gaps.Track {
    values: @values,
    is_known: @is_known,
    tolerance: @pattern.tolerance,
    can_begin: places.map(place => place is not :mid_pass),
  }
}

// Whether each reading shows what a column was at. A column that's mostly blank is only written
// when it changes, so there a blank does.
fn known_readings(block: Block, column: Size, series: (read Series)?) -> List<Bool> {
  blanks = block.readings.map(reading => reading.cells.get(column)?.value is none | some(:blank))
  is_sparse = 2 * blanks.count(is_blank => is_blank) >= blanks.size
  List.filled_by(blanks.size, at => {
    (is_sparse and blanks[at])
      or (series?.is_known[at] else (name_in(block.readings[at], column) is not none))
  })
}

fn name_in(reading: Reading, column: Size) -> Str? {
  :text(name) = (try reading.cells.get(column)).value else return none
  if cells.is_failed(name) { none } else { name[..] }
}

// A clock is as regular as a sweep, so it only counts as one if nothing else does.
fn choose_swept(block: Block, all: [Series]) -> Size? {
  candidates = all.filter(series => {
    number_role(block, series, is_held: false) is :measured
      and is_sweep_like(series)
      and not (block.columns[series.column].is_response() and is_limited(block, series))
      and not all.any(other => flickers_beside(block, series, other))
  })

  most_regular(block, candidates)
    else uneven_voltage(block, candidates)
    else slow_voltage(block, candidates)
    else all.first_where(series => block.columns[series.column].purpose() is :time)?.column
}

// A resistor's current may be as regular as its voltage, so the names decide a close contest.
fn most_regular(block: Block, candidates: [Series]) -> Size? {
  best = try candidates.map(series => series.pattern.score).max()
  if 2 * best < block.readings.size - 1 { return none }
  close = candidates.filter(series => 5 * series.pattern.score >= 4 * best)
  close.min_by(series => {
    column = block.columns[series.column]
    (not column.is_voltage(), column.is_response(), -series.pattern.score)
  })?.column
}

// A list of voltages may have no pattern, but it moves at most readings.
fn uneven_voltage(block: Block, candidates: [Series]) -> Size? {
  candidates.first_where(series => {
    block.columns[series.column].is_voltage()
      and 2 * series.pattern.move_count >= block.readings.size - 1
  })?.column
}

// A voltage moves at few readings if each point is read several times, or if compliance holds it.
fn slow_voltage(block: Block, candidates: [Series]) -> Size? {
  candidates
    .filter(series => block.columns[series.column].is_voltage() and series.pattern.is_even())
    .max_by(series => series.pattern.move_count)?.column
}

// Noise turns round at most readings. So does a sweep of a few points, but its steps are even or
// repeat.
fn is_sweep_like(series: Series) -> Bool {
  pattern = series.pattern
  if pattern.move_count == 0 { return false }
  2 * pattern.reversal_count < pattern.move_count
    or pattern.is_even()
    or 2 * pattern.score > 3 * pattern.move_count
    or patterns.period(series.values, series.is_known, pattern.tolerance) is not none
}

// A last digit that flickers makes even, exact steps. It's known by a voltage beside it that moves
// evenly and as often, but turns round less or goes much further.
fn flickers_beside(block: Block, own: Series, other: Series) -> Bool {
  is_rival = block.columns[other.column].is_voltage()
    and other.pattern.is_even()
    and other.pattern.move_count >= own.pattern.move_count
  turns_more = own.pattern.reversal_share() > other.pattern.reversal_share()
  is_dwarfed =
    own.pattern.reversal_share() >= 0.25 and 20.0 * own.pattern.spread < other.pattern.spread
  is_rival and (turns_more or (is_dwarfed and block.columns[own.column].is_voltage()))
}

// Whether a column is the swept one, or a voltage that was swept in step with it.
fn is_swept_with(block: Block, own: Series, leader: Series) -> Bool {
  own.column == leader.column
    or (block.columns[own.column].is_voltage()
      and block.columns[leader.column].is_voltage()
      and own.pattern.move_count == leader.pattern.move_count
      and own.pattern.move_count > 1
      and own.pattern.reversal_count == leader.pattern.reversal_count
      and own.pattern.score >= leader.pattern.score
      and own.pattern.score > own.pattern.move_count
      and every at in 1..own.values.size { own.moves_at(at) == leader.moves_at(at) })
}

fn Series.moves_at(self, at: Size) -> Bool { move_to(@values, at) > @pattern.tolerance }

fn number_role(block: Block, series: Series, is_held: Bool) -> Role {
  column = block.columns[series.column]
  counts_lines = series.column == 0
    and block.columns.size > 2
    and column.unit.base.is_empty()
    and not column.is_voltage()
    and series.values.size > 2
    and series.values == List.filled_by(series.values.size, at => F64(at + 1))
  if column.purpose() is :counter or counts_lines { return :counter }
  if column.purpose() is :time { return :time }
  if is_held { :fixed } else { :measured }
}

fn text_role(block: Block, column: Size) -> Role {
  if block.columns[column].holds_statuses() { return :status }
  if block.columns[column].purpose() is :time { return :time }
  present = block.readings.filter_map(reading => reading.cells.get(column))
  if present.any(cell => cell.is_numeric()) { return :measured }  // It has only codes.
  if present.any(cell => cell.value is :text(_)) { return :label }
  if present.any(cell => not cell.status.is_empty()) { :status } else { :empty }
}

// Whether a stepped column could change at a reading. The last point of a return may really be the
// first of the next step: the swept values alone can't tell 0 1 2 1 0 | 1 from 0 1 2 1 | 0 1.
type StepPlace = mid_pass | end_of_return | between_passes

// A swept cell that failed can put the passes out from there on. So a step may then also begin just
// after one, at any turn, or wherever the sweep could be starting again.
fn Series.in_doubt(self, places: [StepPlace]) -> List<StepPlace>? {
  if not @is_known.has(false) { return none }
  track = @track(places)
  origins = track.possible_origins()
  List.filled_by(places.size, at => {
    is_open = @is_known[max(at - 2, 0)..=at].has(false)
      or @turns_at(at)
      or origins.any(origin => track.could_match(at, origin))
    if is_open and places[at] is :mid_pass { StepPlace.between_passes } else { places[at] }
  })
}

fn Series.turns_at(self, at: Size) -> Bool {
  0 < at < @values.size - 1
    and (@values[at] - @values[at - 1]) * (@values[at + 1] - @values[at]) < 0.0
}

fn step_places(block: Block, axis: Axis?) -> List<StepPlace> {
  var places = List.filled(block.readings.size, StepPlace.mid_pass)
  swept = axis else return places
  var is_returning = false, end_of_return: Size? = none
  for at, start in passes.find_starts(swept.values, swept.tolerance) {
    if start is some(next) {
      if end_of_return.take() is some(end) { places[end] = :end_of_return }
      is_returning = next.pass is :back
      places[at] = :between_passes
    } else if move_to(swept.values, at) <= swept.tolerance {
      places[at] = :between_passes
    } else if is_returning {
      end_of_return = at
    }
  }

  if end_of_return is some(end) { places[end] = :end_of_return }
  places
}

// A change that shows after a gap could have been made at any reading in it.
fn across_gaps(places: [StepPlace], is_known: [Bool]) -> List<StepPlace> {
  var widened = copy places
  for gap in gaps.find(is_known) {
    if gap.to == places.size { break }
    inside = places[gap.from..=gap.to]
    if inside.has(:end_of_return) { widened[gap.to] = :end_of_return }
    if inside.has(:between_passes) { widened[gap.to] = :between_passes }
  }

  widened
}

fn is_limited(block: Block, series: Series) -> Bool {
  block.readings.any(reading => reading.cells.get(series.column)?.is_at_limit() == true)
}

fn is_seldom_measured(block: Block, series: Series) -> Bool {
  2 * block.readings.count(reading => {
    reading.cells.get(series.column) is some(cell) and cell.value is :not_measured | :text(_)
  }) >= block.readings.size
}

// Numbers the values that a column was held at, or returns none if it moved during a pass.
fn held_levels(block: Block, series: Series, places: [StepPlace]) -> List<Int>? {
  column = block.columns[series.column]
  values = series.values
  if column.purpose() is :time or values.size == 1 and not column.is_voltage() { return none }

  // A current at compliance only looks held, and so does a quantity that was seldom measured.
  if not column.is_source() and (is_limited(block, series) or is_seldom_measured(block, series)) {
    return none
  }

  at_ends = moves_in(values, places, :end_of_return).max() else 0.0
  in_passes = moves_in(values, places, :mid_pass).max() else 0.0

  // With no pass to judge a source by, its noise is what's far less than its steps.
  scale = if column.is_source() and not places.has(:mid_pass) {
    series.pattern.spread
  } else {
    at_ends
  }

  flickers =
    moves_in(values, places, :between_passes).filter(move => spread_in_noises * move <= scale)
  noise = max(in_passes, flickers.max() else 0.0)

  // A move at the end of a return is a step if the column stays there. If it doesn't, it's noise,
  // unless that's too much noise for a held column: then a step got only one reading.
  steps_at_end = any at in 1..values.size - 1 {
    places[at] is :end_of_return and move_to(values, at) > gap_in_noises * move_to(values, at + 1)
  }

  if steps_at_end { return levels_within(column, series, noise) }
  if levels_within(column, series, max(noise, at_ends)) is some(levels) { return levels }

  // One reading only shows a step of over 2%, or 20 mV near 0, and never in a current.
  is_clear = tolerances.is_beyond_noise(series.pattern.spread, values[0])
  if is_clear and not column.is_response() { levels_within(column, series, noise) } else { none }
}

fn move_to(values: [F64], at: Size) -> F64 { (values[at] - values[at - 1]).abs() }

fn moves_in(values: [F64], places: [StepPlace], place: StepPlace) -> List<F64> {
  var moves = List<F64>()
  for at in 1..values.size {
    if places[at] == place { moves.push(move_to(values, at)) }
  }

  moves
}

// The levels of a column that moves by up to `noise` while it's held, or none if that's too much.
fn levels_within(column: Column, series: Series, noise: F64) -> List<Int>? {
  values = series.values
  if noise == 0.0 { return cluster(values, 0.0) }
  if not column.is_source() { return none }

  // A source that's read back wanders, but far less than its steps or its size.
  spread = series.pattern.spread
  if spread <= tolerances.wander * values[0].abs() { return List.filled(values.size, 0) }
  levels = cluster(values, gap_in_noises * noise)
  if spread >= spread_in_noises * noise and levels.any(level => level != 0) { levels } else { none }
}

// Gives the same number to values that aren't separated by a gap of more than `tolerance`.
fn cluster(values: [F64], tolerance: F64) -> List<Int> {
  // With no noise, two values are never taken for one step.
  claim result.size == values.size
  claim if tolerance == 0.0 and values.all(value => value.is_finite()) {
    every at in 0..values.size {
      every other in 0..values.size {
        if result[at] == result[other] { values[at] == values[other] }
      }
    }
  }

  if values.is_empty() { return [] }
  order = List.filled_by(values.size, at => at).sorted_by(at => values[at])
  prove every at in order { 0 <= at < values.size }
  prove every a in 0..order.size {
    every b in 0..a { order[a] != order[b] }
  }

  prove if values.all(value => value.is_finite()) {
    every a in 1..order.size { values[order[a - 1]] <= values[order[a]] }
  }

  var levels = List.filled(values.size, 0)
  for rank in 1..order.size {
    invariant every done in 0..rank { levels[order[done]] <= levels[order[rank - 1]] }
    invariant if tolerance == 0.0 and values.all(value => value.is_finite()) {
      every a in 0..rank {
        every b in 0..rank {
          if levels[order[a]] == levels[order[b]] { values[order[a]] == values[order[b]] }
        }
      }
    }

    is_gap = values[order[rank]] - values[order[rank - 1]] > tolerance
    levels[order[rank]] = levels[order[rank - 1]] + if is_gap { 1 } else { 0 }
  }

  levels
}

// The same for a column of names, such as a device's.
fn label_levels(block: Block, column: Size, places: [StepPlace]) -> List<Int>? {
  // Two names are never taken for one step.
  claim if result is some(levels) {
    levels.size == block.readings.size and keeps_names_apart(block, column, levels)
  }

  if text_role(block, column) is not :label { return none }
  var numbered = Map<Text, Int>(), levels = List<Int>()
  for at, reading in block.readings {
    invariant levels.size == at
    invariant every name, level in numbered {
      level < numbered.size and every other, its in numbered { other == name or its != level }
    }

    invariant every done in 0..at {
      if name_in(block.readings[done], column) is some(name) { numbered.get(name) == levels[done] }
    }

    previous = levels.last()
    name = name_in(reading, column) else {
      levels.push(previous else 0)
      continue
    }

    level = numbered.get_or_insert(name, numbered.size)
    if previous is not none and previous != level and places[at] is :mid_pass { return none }
    levels.push(level)
  }

  levels
}

spec fn keeps_names_apart(block: Block, column: Size, levels: [Int]) -> Bool {
  every at in 0..min(levels.size, block.readings.size) {
    every other in 0..at {
      if name_in(block.readings[at], column) is some(name)
          and name_in(block.readings[other], column) is some(another) {
        (levels[at] == levels[other]) == (name == another)
      }
    }
  }
}
