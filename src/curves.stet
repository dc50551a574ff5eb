// Cuts each block into runs, sweeps and curves. A curve is one pass of one sweep.
import ./blocks { Block, Note, Reading }
import ./columns { Column }
import ./messages
import ./names { Names }
import ./numbers { Number }
import ./passes { Pass }
import ./plans
import ./roles { Roles }
import ./schedules { Schedule }

// Where a curve belongs. Runs count from 0 in their block, and sweeps from 1 in their run.
// `start` is none if nothing was swept.
pub data Place { run: Int, sweep: Int, start: passes.Start? }

// `from` is the position of the first reading in its block.
pub data Curve { place: Place, from: Size, readings: List<Reading> }

// `schedule` has the steps of a block with no stepped column.
pub data SplitBlock {
  columns: List<Column>,
  notes: List<Note>,
  names: Names,
  which_test: blocks.WhichTest,
  roles: Roles,
  schedule: Schedule?,
  curves: List<Curve>,
}

pub fn SplitBlock.has_one_reading(self) -> Bool { @curves is [only] and only.readings.size == 1 }

// The position after its last reading.
pub fn Curve.end(self) -> Int { @from + @readings.size }

pub fn Curve.pass(self) -> Pass? { @place.start?.pass }

// A column's first value in the curve, passing over any cells that failed.
pub fn Curve.first_number(self, column: Size) -> Number? {
  for reading in @readings {
    if reading.cells.get(column)?.measured() is some(number) { return number }
  }

  none
}

pub fn Curve.first_value(self, column: Size) -> F64? { @first_number(column)?.approximate() }

// `swept_name` is the user's choice of swept column, for the blocks that have it. `by_hand` has the
// user's steps, for the blocks that can use them.
pub fn split_all(found: [Block], swept_name: Str?, by_hand: Schedule? = none) -> List<SplitBlock> {
  // Every reading is in exactly one curve, unchanged and in its order.
  claim result.size == found.size
  claim every at in 0..found.size { is_cut_from(result[at].curves, found[at].readings) }

  // The curves keep their block's names.
  claim every at in 0..found.size { result[at].names == found[at].names }

  // Readings that were taken at different steps never share a curve.
  claim every at in 0..found.size {
    every curve in result[at].curves { is_at_one_step(curve, found[at].readings, result[at].roles) }
  }

  inferred = infer_roles(found, swept_name)
  var split = List<SplitBlock>()
  for at, block in found {
    schedule = schedules.of_block(block, inferred[at], by_hand)
    curves = cut_block(block, inferred[at], schedule)
    split.push(SplitBlock {
      columns: block.columns,
      notes: block.notes,
      names: block.names,
      which_test: block.which_test,
      roles: inferred[at],
      schedule,
      curves,
    })
  }

  split
}

spec fn is_cut_from(curves: [Curve], readings: [Reading]) -> Bool {
  curves.flat_map(curve => curve.readings) == readings
    and every curve in curves { curve.readings.size > 0 }
}

// `readings` are the block's, and each stepped column has a level for each of them.
spec fn is_at_one_step(curve: Curve, readings: [Reading], inferred: Roles) -> Bool {
  is_stretch_of(curve, readings) and every steps in inferred.steps {
    every at in curve.from..curve.from + curve.readings.size {
      steps.levels.get(at) == steps.levels.get(curve.from)
    }
  }
}

spec fn is_stretch_of(curve: Curve, readings: [Reading]) -> Bool {
  curve.from + curve.readings.size <= readings.size
    and curve.readings == readings[curve.from..curve.from + curve.readings.size]
}

// Whether some stepped column has another level here than at the reading before.
spec fn is_new_step(inferred: Roles, at: Int) -> Bool {
  any steps in inferred.steps { steps.levels.get(at) != steps.levels.get(at - 1) }
}

spec fn has_no_place_inside(curve: Curve, places: [Place?]) -> Bool {
  every at in curve.from + 1..curve.from + curve.readings.size {
    at < places.size and places[at] is none
  }
}

fn cut_block(block: Block, inferred: Roles, schedule: Schedule?) -> List<Curve> {
  proved require if inferred.axis is none { inferred.steps.is_empty() }
  claim is_cut_from(result, block.readings)
  claim every curve in result { is_at_one_step(curve, block.readings, inferred) }

  cut(block.readings, find_places(block, inferred, schedule))
}

// Cuts one run as if it stood under the settings `above`, whose planned `points` may end its sweeps
// elsewhere. `axis` has just the run's values, and the new curves' positions are in that.
pub fn cut_again(run: [Curve], axis: roles.Axis, above: SplitBlock, points: Int?) -> List<Curve> {
  claim result.flat_map(curve => curve.readings) == run.flat_map(curve => curve.readings)

  if points is not none {
    readings = run.flat_map(curve => copy curve.readings)
    again = cut_block(
      Block { columns: above.columns, notes: above.notes, readings },
      Roles { by_column: above.roles.by_column, axis, steps: [] },
      above.schedule,
    )

    if again.all(curve => curve.place.run == 0) { return again }
  }

  run.map(curve => Curve { ..curve, from: curve.from - run[0].from })
}

// Starts a curve at each reading that has a place.
fn cut(readings: [Reading], places: [Place?]) -> List<Curve> {
  claim is_cut_from(result, readings)
  claim every curve in result {
    is_stretch_of(curve, readings) and has_no_place_inside(curve, places)
  }

  var curves = List<Curve>()
  for at, reading in readings {
    invariant if curves.last() is some(last) { last.from + last.readings.size == at }

    if places[at] is some(place) {
      curves.push(Curve { place, from: at, readings: [reading] })
    } else {
      edit last = curves.last() else panic("the first reading has a place")
      last.readings.push(reading)
    }
  }

  curves
}

// One or two readings can't show a pattern, so such a block follows a longer one with its columns.
// But a test that was divided from another is known to sweep something else.
fn infer_roles(found: [Block], swept_name: Str?) -> List<Roles> {
  claim every each_one in result {
    if each_one.axis is none { each_one.steps.is_empty() }
  }

  var inferred = found.map(block => roles.infer(block, columns.find(block.columns, swept_name)))
  var usual = Map<List<Text>, Size>()
  for at, block in found {
    if block.readings.size > 2
        and block.which_test is not :later
        and inferred[at].axis is some(axis) {
      usual[columns.titles(block.columns)] = axis.column
    }
  }

  for at, block in found {
    if block.readings.size <= 2
        and block.which_test is :only
        and usual.get(columns.titles(block.columns)) is some(column) {
      inferred[at] = roles.infer(block, column)
    }
  }

  inferred
}

// The values of all the stepped columns at one reading.
fn step_at(inferred: Roles, at: Size) -> List<Int> { inferred.steps.map(steps => steps.levels[at]) }

// A new step always starts a new sweep, and so does each reading that `restarts`. A stretch with
// just the planned `points` is one step.
fn find_starts(
  inferred: Roles,
  axis: roles.Axis,
  restarts: Set<Int>,
  points: Int? = none,
) -> List<passes.Start?> {
  claim every at in 1..result.size {
    if is_new_step(inferred, at) { result[at] is not none }
  }

  var starts = List<passes.Start?>()
  for to in 1..axis.values.size + 1 {
    invariant every at in starts.size + 1..min(to, axis.values.size) {
      not is_new_step(inferred, at)
    }

    if to == axis.values.size
        or restarts.has(to)
        or inferred.steps.any(steps => steps.levels[to] != steps.levels[to - 1]) {
      values = axis.values[starts.size..to]
      var of_step = passes.find_starts(values, axis.tolerance)
      if not inferred.steps.is_empty() or values.size == points {
        mark_parking(edit of_step, values)
      }

      starts.append(of_step)
    }
  }

  starts
}

// Some programs take one more reading back at the start before they step. That's a return pass of
// one reading, and not a second sweep that was cut short.
fn mark_parking(edit starts: List<passes.Start?>, values: [F64]) {
  claim starts.size == (old starts).size
  claim every at, start in old starts {
    if start is not none { starts[at] is not none }
  }

  last = starts.size - 1
  if starts.count(start => start is not none) == 2 and starts[last]?.starts_sweep == true {
    starts[last] = passes.Start { pass: :back, starts_sweep: false, leaves: values[last - 1] }
  }
}

// The run so far. `steps` has each step that it has moved to, in order.
data Progress { steps: List<List<Int>>, has_heading_for_each_step: Bool = true }

// A run ends when the steps begin again, or at a heading, unless each step has its own.
fn Progress.ends_before(self, step: [Int], follows_heading: Bool) -> Bool {
  if step == @steps[@steps.size - 1] { return follows_heading }
  has_stepped_back = @steps.size > 2 and @steps[@steps.size - 1] == @steps[1]
  (step == @steps[0] and not has_stepped_back)
    or (follows_heading and not @has_heading_for_each_step)
}

// The readings that come after a repeated setting, which was taken for a page's header.
fn after_settings(block: Block) -> Set<Int> {
  Set.of(
    block.notes
      .filter(
        note => note.line > block.readings[0].line
          and not note.is_heading
          and not messages.is_remark(note.text)
      )
      .map(note => Int(block.readings.partition_point(reading => reading.line < note.line)))
  )
}

// The readings under a heading or among the `reset`, where the sweep sets out as it first did. Such
// a reading would also close a return that ended one point early, which would then seem whole.
fn find_restarts(block: Block, axis: roles.Axis, is_scheduled: Bool, reset: Set<Int>) -> Set<Int> {
  var restarts = Set<Int>()
  origin = axis.values[0]
  second =
    axis.values.first_where(value => (value - origin).abs() > axis.tolerance) else return restarts
  for at in 1..axis.values.size - 1 {
    if (block.readings[at].follows_heading or reset.has(at))
        and (axis.values[at] - origin).abs() <= axis.tolerance
        and (axis.values[at + 1] - second).abs() <= axis.tolerance {
      restarts.add(at)
    }
  }

  // If earlier steps had their own headings, so has one that stopped at its first reading.
  last = axis.values.size - 1
  if is_scheduled
      and not restarts.is_empty()
      and block.readings[last].follows_heading
      and is_level(axis, 0, last) {
    restarts.add(last)
  }

  restarts
}

fn is_level(axis: roles.Axis, at: Int, other: Int) -> Bool {
  (axis.values[at] - axis.values[other]).abs() <= axis.tolerance
}

// Where each sweep but the first begins.
fn later_sweeps(starts: [passes.Start?]) -> List<Int> {
  List
    .filled_by(starts.size, at => Int(at))
    .filter(at => at > 0 and starts[at]?.starts_sweep == true)
}

fn has_heading_for_each(block: Block, later: [Int]) -> Bool {
  not later.is_empty() and later.all(at => block.readings[at].follows_heading)
}

// The swept values alone can't tell 0 1 2 1 0 | 1 from 0 1 2 1 | 0 1. So a sweep ends after its
// planned points, if only readings at its start lie between there and where it seems to end.
fn planned_restarts(
  block: Block,
  axis: roles.Axis,
  later: [Int],
  points: Int,
  sweep_count: Int?,
) -> Set<Int> {
  size = axis.values.size
  are_headed = later.all(at => block.readings[at].follows_heading and is_level(axis, 0, at))
  var restarts = Set<Int>(), from = 0
  for seeming in later + [size] {
    // The points may be the whole run's, but half of a loop that stopped there doesn't show that.
    var lengths: List<Int> = [points]
    if sweep_count is some(count)
        and points % count == 0
        and (seeming < size or restarts.has(points / count)) {
      lengths.push(points / count)
    }

    planned = lengths.filter(length => 1 < length < size - from).map(length => from + length)
    end = planned.first_where(to => {
      every at in min(to, seeming)..max(to + 1, seeming) { is_level(axis, from, at) }
    }) else {
      from = seeming
      continue
    }

    // If the next sweep has a start of its own, either a run stopped after one more reading, or the
    // points counted the moves.
    has_own_start = end < seeming < size and is_level(axis, from, seeming)
    if has_own_start and (are_headed or not block.readings[seeming].follows_heading) {
      return Set()
    }

    restarts.add(end)
    from = if has_own_start { seeming } else { end }
  }

  restarts
}

// Headings that fall inside passes are at the tops of pages, and say nothing about runs.
fn is_paged(block: Block, starts: [passes.Start?]) -> Bool {
  any at in 0..starts.size { block.readings[at].follows_heading and starts[at] is none }
}

fn find_places(block: Block, inferred: Roles, schedule: Schedule?) -> List<Place?> {
  proved require if inferred.axis is none { inferred.steps.is_empty() }
  claim every at in 1..result.size {
    if is_new_step(inferred, at) { result[at] is not none }
  }

  axis = inferred.axis else return places_without_sweep(block)
  var reset = if schedule?.count() is none { Set<Int>() } else { after_settings(block) }
  var restarts = find_restarts(block, axis, schedule is not none, reset)
  var starts = find_starts(inferred, axis, restarts)
  var ignores_headings = is_paged(block, starts)
  if ignores_headings {
    restarts = Set()
    reset = Set()
    starts = find_starts(inferred, axis, restarts)
  }

  if schedule is some(stepping) {
    if plans.of_notes(block.notes, block.columns, inferred).points is some(points) {
      later = later_sweeps(starts)
      restarts.add_all(planned_restarts(block, axis, later, points, stepping.count()))
      starts = find_starts(inferred, axis, restarts, points)
    }

    ignores_headings = ignores_headings
      or is_paged(block, starts)
      or has_heading_for_each(block, later_sweeps(starts))
  }

  var places = List<Place?>(), run = 0, sweep = 0
  var progress = Progress { steps: [step_at(inferred, 0)] }
  for at, start in starts {
    if start?.starts_sweep == true {
      step = step_at(inferred, at)

      // With no stepped column, only the heading shows that the steps began again after an abort.
      is_retried = schedule is not none and blocks.ends_with_abort(block.readings[..at])
      follows_heading = block.readings[at].follows_heading and (is_retried or not ignores_headings)

      // Settings between sweeps may be a retry's, so it's for `joins` to say whether the run goes
      // on.
      if at > 0 and (reset.has(at) or progress.ends_before(step, follows_heading)) {
        run += 1
        sweep = 0
        progress = Progress { steps: [step] }
      } else if progress.steps.last() != step {
        progress.steps.push(step)
        if not follows_heading { progress.has_heading_for_each_step = false }
      }

      sweep += 1
    }

    places.push(if start is none { none } else { Place { run, sweep, start } })
  }

  places
}

fn places_without_sweep(block: Block) -> List<Place?> {
  List.filled_by(block.readings.size, at => if at == 0 {
    Place { run: 0, sweep: 1, start: none }
  } else {
    none
  })
}
