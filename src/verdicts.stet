// Decides whether each run was cut short, and says why.
import ./blocks { Note, Reading }
import ./columns
import ./headings
import ./messages
import ./plans { Plan }
import ./runs { Run }
import ./sweeps { Sweep }

pub table Outcome    | words: Str {
  complete           | "complete"
  cut_short          | "cut short"
  possibly_cut_short | "possibly cut short"
  unknown            | "unknown"
}

pub data Verdict { outcome: Outcome, reason: Text }

// All that's known about one run. `next` is the run after it, and `abort_line` has the first
// message which says that it was stopped.
data Case {
  run: read Run,
  sweeps: List<Sweep>,
  plan: read Plan,
  next: (read Run)?,
  abort_line: Int?,
}

// The furthest that any run with the same columns, origin and step got. `equals` counts the runs
// that got as far.
data Record {
  distance: F64,
  pass_count: Size,
  run: Int,
  equals: Int,
  sweep_count: Size,
  sweep_count_run: Int,
}

// Returns a verdict for each run. `notes` are all of the export's, in order.
pub fn judge_all(all: [Run], notes: [Note]) -> List<Verdict> {
  records = find_records(all)
  known_headings = Set.of(notes.filter(note => note.is_heading).map(note => copy note.text))
  var verdicts = List<Verdict>(), plan: Plan? = none
  for at, run in all {
    if run.is_first_of_block { plan = plans.of_block(run.block) }
    some(planned) = plan else panic("a block starts with its first run")
    next: (read Run)? = all.get(at + 1)
    from = notes.partition_point(note => note.line < run.last_reading().line)
    to = notes.partition_point(
      note => note.line < (next?.first_reading().line else Int.max_value())
    )
    abort_line = find_abort(notes[from..to], known_headings)
    case = Case { run, sweeps: sweeps.of_run(run), plan: planned, next, abort_line }
    verdicts.push(
      case.judge(if key_of(run, case.sweeps) is some(key) { records.get(key) } else { none })
    )
  }

  verdicts
}

// Looks through the notes between two runs, as far as the first heading.
fn find_abort(between: [Note], known_headings: Set<Text>) -> Int? {
  for note in between {
    // A heading may have a column named Aborted, but a message may also have been taken for one.
    if note.is_heading and headings.ends_evidently([note.text]) { break }
    if messages.is_abort(note.text) { return note.line }

    // A heading with no readings under it isn't marked as one.
    if known_headings.has(note.text) or headings.has_only_titles(note.text) { break }
  }

  none
}

// Any sign that a run stopped early outweighs all signs that it didn't.
fn Case.judge(self, record: Record?) -> Verdict {
  if @sign_of_stopping() is some(reason) { return Verdict { outcome: :cut_short, reason } }
  if @doubt(record) is some(reason) { return Verdict { outcome: :possibly_cut_short, reason } }
  if @sign_of_finishing() is some(reason) { return Verdict { outcome: :complete, reason } }
  if record is some(best) and best.equals > 1 {
    return Verdict { outcome: :complete, reason: "it matches another run" }
  }

  Verdict { outcome: :unknown, reason: "nothing says how far it should go" }
}

fn Case.sign_of_stopping(self) -> Text? {
  if @abort_line is some(line) { return "line {line} says that it was stopped" }

  @short_of_plan()
    else @short_of_planned_steps()
    else @short_of_other_sweeps()
    else @short_of_other_steps()
}

fn Case.planned_stop(self) -> F64? { @plan.stops.get(try @run.block.roles.axis?.column) }

fn Case.short_of_plan(self) -> Text? {
  total = @sweeps.sum(sweep => sweep.values.size)
  for sweep in @sweeps {
    // Some instruments count the points of the whole run.
    if @plan.points is some(points) and sweep.values.size < points and total != points {
      return "sweep {sweep.number} has {sweep.values.size} of {points} planned points"
    }

    if @planned_stop() is some(stop) and not sweeps.reaches(sweep.values, stop, sweep.tolerance) {
      return "sweep {sweep.number} doesn't reach the planned stop at {stop}"
    }

    if @plan.has_return and sweep.pass_count < 2 {
      return "sweep {sweep.number} lacks its planned return"
    }
  }

  none
}

fn Case.short_of_planned_steps(self) -> Text? {
  if @plan.sweep_count is some(count) and 0 < @sweeps.size < count {
    return "it has {@sweeps.size} of {count} planned sweeps"
  }

  for column, stop in @plan.stops {
    values = @run.curves.filter_map(curve => curve.first_value(column))
    is_held = @run.block.roles.by_column[column] is :stepped | :fixed
    if is_held
        and not sweeps.reaches(values, stop, 0.002 * stop.abs())
        and not @is_stepped_on(column, stop) {
      return "{@run.block.columns[column].name} doesn't reach the planned stop at {stop}"
    }
  }

  none
}

// Some instruments write each step as a block of its own, with all the settings again. The next one
// is then nearer to the stop, by more than a source that's read back wanders.
fn Case.is_stepped_on(self, column: Size, stop: F64) -> Bool {
  next = @next else return false
  own = @run.curves[0].first_value(column) else return false
  following = next.curves[0].first_value(column) else return false
  @run.block.roles.by_column[column] is :fixed
    and columns.titles(next.block.columns) == columns.titles(@run.block.columns)
    and (stop - own).abs() - (stop - following).abs() > 0.002 * max(own.abs(), stop.abs())
}

fn Case.short_of_other_sweeps(self) -> Text? {
  longest = try @sweeps.max_by(sweep => (sweep.pass_count, sweep.distance))
  if @sweeps.first_where(sweep => sweep.is_short_of(longest.pass_count, longest.distance))
      is some(short) {
    return "sweep {short.number} stops before sweep {longest.number} does"
  }

  // If several returns all end at the same place, that was meant.
  if @sweeps is [only] and only.ends_in_return and not only.is_closed() {
    return "the return doesn't get back to its start"
  }

  none
}

// With nested steps, each outer step should have as many sweeps as the first.
fn Case.short_of_other_steps(self) -> Text? {
  all_steps = @run.block.roles.steps[..]
  for depth in 1..all_steps.size {
    groups = @sweeps.chunks_by(sweep => all_steps[..depth].map(steps => steps.levels[sweep.from]))
    if groups.first_where(group => group.size < groups[0].size) is some(short) {
      name = @run.block.columns[all_steps[depth - 1].column].name
      return "a step of {name} has {short.size} of {groups[0].size} sweeps"
    }
  }

  none
}

// Another run may simply have been set to go further, so comparing with it only raises a doubt.
fn Case.doubt(self, record: Record?) -> Text? {
  if @has_incomplete_end() { return "its last reading is incomplete" }
  if @run.curves is [only] and only.readings.size == 1 and @plan.points != 1 {
    return "it has only one reading"
  }

  best = try record
  has_planned_steps = @plan.sweep_count is not none
    or @run.block.roles.steps.any(steps => @plan.stops.has(steps.column))
  if @sweeps.size < best.sweep_count and not has_planned_steps {
    return "it has {@sweeps.size} of the {best.sweep_count} sweeps that run {best.sweep_count_run} has"
  }

  is_as_planned = @plan.points is not none or @planned_stop() is not none
  if @sweeps is [only] and not is_as_planned and only.is_short_of(best.pass_count, best.distance) {
    return "it stops before run {best.run} does"
  }

  none
}

fn number_count(reading: Reading) -> Int {
  reading.cells.count(cell => cell.is_numeric() or cell.is_at_limit())
}

fn Case.has_incomplete_end(self) -> Bool {
  counts = @run.curves.flat_map(curve => curve.readings.map(reading => number_count(reading)))
  fewest = counts[..counts.size - 1].min() else return false
  counts[counts.size - 1] < fewest
}

fn Case.sign_of_finishing(self) -> Text? {
  if @sweeps.is_empty() { return none }
  if @plan.points is not none or @planned_stop() is not none { return "it matches its settings" }
  if @sweeps.all(sweep => sweep.is_closed()) { return "it returns to its start" }
  if @sweeps.size > 1 { "its sweeps match each other" } else { none }
}

fn key_of(run: Run, measured: [Sweep]) -> Text? {
  "{columns.titles(run.block.columns)} {try run.block.roles.axis?.column} {try (try measured.first()).key()}"
}

fn find_records(all: [Run]) -> Map<Text, Record> {
  var records = Map<Text, Record>()
  for run in all {
    measured = sweeps.of_run(run)
    key = key_of(run, measured) else continue
    first = measured[0]
    own = Record {
      distance: first.distance,
      pass_count: first.pass_count,
      run: run.number,
      equals: 0,
      sweep_count: measured.size,
      sweep_count_run: run.number,
    }

    edit best = records.get_or_insert(key, own)
    if own.sweep_count > best.sweep_count {
      best = Record { ..best, sweep_count: own.sweep_count, sweep_count_run: run.number }
    }

    gain = own.distance - best.distance
    if gain > 2.0 * first.tolerance {
      best = Record {
        ..best,
        distance: own.distance,
        pass_count: own.pass_count,
        run: run.number,
        equals: 1,
      }
    } else if gain >= -2.0 * first.tolerance {
      best.equals += 1
    }
  }

  records
}
