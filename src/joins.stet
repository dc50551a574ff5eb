// Lets a run that lacks some of its scheduled steps go on into the next run. The later part's
// curves move into the first one's block, so they're labeled and judged by its settings.
import ./blocks { Block, Note, Reading }
import ./columns { titled_count }
import ./conditions
import ./curves { Curve, SplitBlock }
import ./headings
import ./messages
import ./patterns
import ./plans { Plan }
import ./roles { Axis }
import ./schedules
import ./sweeps { Span, Sweep }
import ./verdicts

pub fn join_runs(take split: List<SplitBlock>) -> List<SplitBlock> {
  // No reading is lost, moved or changed.
  claim readings_in(result) == readings_in(old split)

  var joined = List<SplitBlock>(), unfinished: Unfinished? = none
  for at, block in take split {
    invariant readings_in(joined) == readings_in((old split)[..at])

    var rest = block
    if unfinished.take() is some(run) and edit joined.last() is some(above) {
      unfinished = move_first_runs(edit above, run, edit rest)
    }

    prove readings_in(joined) + readings_of(rest.curves) == readings_in((old split)[..at + 1])
    if not rest.curves.is_empty() {
      unfinished = join_own_runs(edit rest)
      joined.push(rest)
    }
  }

  joined
}

spec fn readings_of(all: [Curve]) -> [Reading] { all.flat_map(curve => curve.readings) }

spec fn readings_in(split: [SplitBlock]) -> [Reading] {
  split.flat_map(block => readings_of(block.curves))
}

// Each curve's own readings.
spec fn contents(all: [Curve]) -> [List<Reading>] { all.map(curve => curve.readings) }

// A run that has too few sweeps for its steps, none of which falls short of its plan.
data Unfinished { plan: Plan, swept: Size, step_count: Int, span: Span = Span {} }

// Returns none if these sweeps leave it with no steps to take, or one falls short.
fn Unfinished.with_sweeps(self, measured: [Sweep]) -> Unfinished? {
  span = @span.including(measured)
  is_as_planned = measured.all(sweep => {
    total = @step_count.checked_mul(sweep.values.size) else sweep.values.size
    verdicts.shortfall(sweep, @plan, @plan.stops.get(@swept), total) is none
  })

  if span.count < @step_count and is_as_planned { Unfinished { ..self, span } } else { none }
}

fn Unfinished.goes_on_with(self, measured: [Sweep], tolerance: F64) -> Bool {
  both = @span.including(measured)
  both.count <= @step_count
    and both.has_one_origin(tolerance)
    and not @span.is_short_of(both, tolerance)
}

// Whether the file says that a run stopped between these curves. `notes` are the later one's
// block's.
fn is_stopped_between(last: Curve, next: Curve, notes: [Note]) -> Bool {
  end = last.readings[last.readings.size - 1].line
  start = next.readings[0]
  from = notes.partition_point(note => note.line < end)
  to = notes.partition_point(note => note.line < start.line)

  // A heading may have a column named Aborted.
  has_abort = notes[from..to].any(note => {
    messages.is_abort(note.text) and not (note.is_heading and headings.ends_evidently([note.text]))
  })

  is_torn_by_heading = start.follows_heading and start.line == end + 1
  has_abort or blocks.ends_with_abort(last.readings) or is_torn_by_heading
}

// Joins the runs of one block, and returns the last if it could go on.
fn join_own_runs(edit block: SplitBlock) -> Unfinished? {
  // No curve gains or loses a reading.
  claim readings_of(block.curves) == readings_of((old block).curves)
  claim contents(block.curves) == contents((old block).curves) and block.names == (old block).names

  step_count = try block.schedule?.count()
  if block.curves
      .chunks_by(curve => curve.place.run)
      .all(run => run[run.size - 1].place.sweep >= step_count) {
    return none
  }

  axis = try block.roles.axis
  fresh = Unfinished { plan: plans.of_block(block), swept: axis.column, step_count }
  var unfinished: Unfinished? = none, from = 0
  while from < block.curves.size {
    size = run_at(block.curves, from).size
    measured = sweeps.of_curves(block.curves[from..from + size], axis)
    if unfinished.take() is some(run)
        and run.goes_on_with(measured, axis.tolerance)
        and not is_stopped_between(block.curves[from - 1], block.curves[from], block.notes) {
      unfinished = run.with_sweeps(measured)
      number_on(edit block.curves, from, from + size)
    } else {
      unfinished = fresh.with_sweeps(measured)
    }

    from += size
  }

  unfinished
}

// The curves of the run that starts at `from`.
fn run_at(all: [Curve], from: Int) -> [Curve] {
  rest = all[from..]
  rest[..rest.find_where(curve => curve.place.run != rest[0].place.run) else rest.size]
}

// Makes the run in `from..to` the next sweeps of the one before it.
fn number_on(edit all: List<Curve>, from: Int, to: Int) {
  claim contents(all) == contents(old all) and readings_of(all) == readings_of(old all)

  last = all[from - 1].place
  for at in from..to {
    all[at].place.run = last.run
    all[at].place.sweep += last.sweep
    all[at].from = all[at - 1].end()
  }
}

// Moves the runs that carry on the last one `above` into it, and returns it if it could still go
// on.
fn move_first_runs(
  edit above: SplitBlock,
  take first: Unfinished,
  edit block: SplitBlock,
) -> Unfinished? {
  claim readings_of(above.curves) + readings_of(block.curves)
    == readings_of((old above).curves) + readings_of((old block).curves)

  // The curves that were there gain no reading, so none has readings from both sides.
  claim above.curves.size >= (old above).curves.size
    and contents(above.curves)[..(old above).curves.size] == contents((old above).curves)

  // Readings keep their names, and those of a stepped column stay in their curves.
  claim above.names == (old above).names and block.names == (old block).names
  claim if block.names != above.names or not (old block).roles.steps.is_empty() {
    identical(above, old above) and identical(block, old block)
  }

  axis = try block.roles.axis
  if not has_same_setup(above, first, block) { return none }
  var unfinished: Unfinished? = first, moved = 0
  while moved < block.curves.size {
    invariant readings_of(above.curves)
      == readings_of((old above).curves) + readings_of(block.curves[..moved])

    part = run_at(block.curves, moved)
    run = unfinished.take() else break
    last = above.curves[above.curves.size - 1]
    if is_stopped_between(last, part[0], block.notes) { break }

    // One sweep alone may not show how noisy its source is.
    values = copy axis.values[part[0].from..part[part.size - 1].end()]
    own = above.roles.axis else panic("it has steps, so it was swept")
    noise = patterns.measure(own.values[last_sweep_start(above.curves)..] + values).tolerance
    later_axis = Axis {
      column: axis.column,
      values,
      tolerance: max(noise, max(own.tolerance, axis.tolerance)),
    }

    later = curves.cut_again(part, later_axis, above, run.plan.points)
    measured = sweeps.of_curves(later, later_axis)
    if not run.goes_on_with(measured, later_axis.tolerance) { break }

    unfinished = run.with_sweeps(measured)
    take_columns(edit above, block)
    append(edit above, later, later_axis)
    moved += part.size
  }

  block.curves.remove_range(0, moved)
  unfinished
}

fn last_sweep_start(all: [Curve]) -> Size {
  all.last_where(curve => curve.place.start?.starts_sweep == true)?.from else 0
}

fn append(edit above: SplitBlock, take later: List<Curve>, later_axis: Axis) {
  claim contents(above.curves) == contents((old above).curves) + contents(old later)
  claim readings_of(above.curves) == readings_of((old above).curves) + readings_of(old later)
  claim above.names == (old above).names

  edit axis = above.roles.axis else panic("it has steps, so it was swept")
  axis.values.extend(later_axis.values)
  axis.tolerance = later_axis.tolerance

  from = above.curves.size
  above.curves.append(later)
  number_on(edit above.curves, from, above.curves.size)
}

// A later sweep may be the first to have a status, or a current that moves.
fn take_columns(edit above: SplitBlock, block: SplitBlock) {
  for at, role in block.roles.by_column {
    if at == above.columns.size {
      above.columns.push(block.columns[at])
      above.roles.by_column.push(role)
    } else if above.roles.by_column[at] is :empty
        or (above.roles.by_column[at] is :fixed
          and role is :measured
          and not block.has_one_reading()) {
      above.roles.by_column[at] = role
    }
  }
}

fn has_same_setup(above: SplitBlock, run: Unfinished, block: SplitBlock) -> Bool {
  block.names == above.names
    and block.roles.axis?.column == run.swept
    and block.roles.steps.is_empty()
    and has_same_columns(above, block)
    and conditions.are_kept(above, block)
    and repeats_plan(above, run.plan, block)
}

// A mark for the limit may have added a column with no title to one of them.
fn has_same_columns(above: SplitBlock, block: SplitBlock) -> Bool {
  shared = min(above.columns.size, block.columns.size)
  titled = titled_count(above.columns)
  spare = above.roles.by_column[shared..] + block.roles.by_column[shared..]
  columns.titles(above.columns[..shared]) == columns.titles(block.columns[..shared])
    and titled == titled_count(block.columns)
    and (titled > 0 or spare.all(role => role is :status))
}

// Whether a block's settings change nothing when they're read along with those `above`.
fn repeats_plan(above: SplitBlock, plan: Plan, block: SplitBlock) -> Bool {
  schedule = above.schedule else return false
  if block.schedule is some(own) and not own.could_repeat(schedule) { return false }

  both = Block { columns: above.columns, notes: above.notes + block.notes, readings: [] }
  by_hand = if schedule.is_by_hand() { some(schedule) } else { none }
  stepped = schedules.of_block(both, above.roles, by_hand) else return false
  var planned = plans.of_notes(both.notes, both.columns, above.roles)
  if schedule.is_by_hand() or planned.sweep_count == schedule.count() {
    planned.sweep_count = plan.sweep_count
  }

  stepped.name == schedule.name and stepped.steps == schedule.steps and planned == plan
}
