// Decides whether each run was cut short, and says why.
import ./blocks { Note, Reading }
import ./columns
import ./headings
import ./messages
import ./plans { Plan }
import ./runs { Run }
import ./sweeps { Sweep }
import ./tolerances

pub table Outcome    | words: Str {
  complete           | "complete"
  cut_short          | "cut short"
  possibly_cut_short | "possibly cut short"
  unknown            | "unknown"
}

pub data Verdict { outcome: Outcome, reason: Text }

// All that's known about one run. `next` is the run after it, and `abort_line` has the first
// message which says that it was stopped.
data Case {
  run: read Run,
  sweeps: List<Sweep>,
  plan: read Plan,
  next: (read Run)?,
  abort_line: Int?,
}

// The furthest that any run with the same columns, origin and step got.
data Record { distance: F64, pass_count: Size, run: Int, sweep_count: Size, sweep_count_run: Int }

// Returns a verdict for each run. `notes` are all of the export's.
pub fn judge_all(all: [Run], notes: [Note]) -> List<Verdict> {
  proved require runs.is_in_order(all) and is_by_line(notes)
  claim result.size == all.size

  // A run that an abort message follows is cut short.
  claim every at in 0..all.size {
    if has_abort_after(all, at, notes) { result[at].outcome is :cut_short }
  }

  // A complete run falls short of neither its settings nor itself.
  claim every at in 0..all.size {
    if result[at].outcome is :complete {
      shows_no_stop(all[at], sweeps.of_run(all[at]), plans.of_block(all[at].block), all.get(at + 1))
    }
  }

  // Nor does it end in a line that may be torn.
  claim every at in 0..all.size {
    if ends_torn(all[at]) { result[at].outcome is :cut_short | :possibly_cut_short }
  }

  records = find_records(all)
  known_headings = Set.of(notes.filter(note => note.is_heading).map(note => copy note.text))
  prove every text in known_headings {
    any note in notes { note.is_heading and note.text == text }
  }

  var verdicts = List<Verdict>(), plan: Plan? = none
  for at, run in all {
    invariant verdicts.size == at
    invariant at == 0 or (plan is some(kept) and identical(kept, plans.of_block(all[at - 1].block)))
    invariant every done in 0..at {
      if has_abort_after(all, done, notes) { verdicts[done].outcome is :cut_short }
    }

    invariant every done in 0..at {
      if verdicts[done].outcome is :complete | :unknown {
        shows_no_stop(
          all[done],
          sweeps.of_run(all[done]),
          plans.of_block(all[done].block),
          all.get(done + 1),
        )
      }
    }

    invariant every done in 0..at {
      if ends_torn(all[done]) { verdicts[done].outcome is :cut_short | :possibly_cut_short }
    }

    if run.is_first_of_block { plan = plans.of_block(run.block) }
    some(planned) = plan else panic("a block starts with its first run")
    abort_line = abort_after(all, at, notes, known_headings)
    case = Case {
      run,
      sweeps: sweeps.of_run(run),
      plan: planned,
      next: all.get(at + 1),
      abort_line,
    }

    verdict =
      case.judge(if key_of(run, case.sweeps) is some(key) { records.get(key) } else { none })
    prove if verdict.outcome is :complete | :unknown {
      shows_no_stop(all[at], sweeps.of_run(all[at]), plans.of_block(all[at].block), all.get(at + 1))
    }

    verdicts.push(verdict)
  }

  match_up(edit verdicts, all.map(run => key_if_furthest(run, records)))
  verdicts
}

// Runs that got equally far bear each other out, but only those with no sign of stopping.
// `furthest` has the key of each run that got as far as any with that key.
fn match_up(edit verdicts: List<Verdict>, furthest: [Text?]) {
  claim verdicts.size == (old verdicts).size
  claim every at, verdict in old verdicts {
    verdict.outcome is :unknown or verdicts[at].outcome == verdict.outcome
  }

  var counts = Map<Text, Int>()
  for at, verdict in verdicts {
    if verdict.outcome is :complete | :unknown and furthest[at] is some(key) {
      counts.increment(key)
    }
  }

  for at, edit verdict in verdicts {
    if verdict.outcome is :unknown and furthest[at] is some(key) and counts.get(key) != 1 {
      verdict = Verdict { outcome: :complete, reason: "it matches another run" }
    }
  }
}

fn key_if_furthest(run: Run, records: Map<Text, Record>) -> Text? {
  measured = sweeps.of_run(run)
  key = try key_of(run, measured)
  best = records.get(key) else panic("each key has a record")
  if measured[0].distance >= best.distance - 2.0 * measured[0].tolerance { key } else { none }
}

fn abort_after(all: [Run], at: Size, notes: [Note], known_headings: Set<Text>) -> Int? {
  proved require is_by_line(notes)
  proved require every text in known_headings {
    any note in notes { note.is_heading and note.text == text }
  }

  claim if has_abort_after(all, at, notes) { result is not none }

  end = all[at].last_reading().line
  next = all.get(at + 1)?.first_reading().line
  from = notes.partition_point(note => note.line < end)
  to = if next is some(line) { notes.partition_point(note => note.line < line) } else { notes.size }

  find_abort(notes[from..to], known_headings)
}

// Looks through the notes between two runs, as far as the first heading.
fn find_abort(between: [Note], known_headings: Set<Text>) -> Int? {
  claim if result is none {
    every at, message in between {
      if messages.is_abort(message.text) {
        (message.is_heading and headings.ends_evidently([message.text]))
          or any note in between[..at] {
            note.is_heading or known_headings.has(note.text) or headings.has_only_titles(note.text)
          }
      }
    }
  }

  for note in between {
    // A heading may have a column named Aborted, but a message may also have been taken for one.
    if note.is_heading and headings.ends_evidently([note.text]) { break }
    if messages.is_abort(note.text) { return note.line }

    // A heading with no readings under it isn't marked as one.
    if known_headings.has(note.text) or headings.has_only_titles(note.text) { break }
  }

  none
}

// Any sign that a run stopped early outweighs all signs that it didn't.
fn Case.judge(self, record: Record?) -> Verdict {
  claim if @abort_line is not none { result.outcome is :cut_short }
  claim if result.outcome is :complete | :unknown { shows_no_stop(@run, @sweeps, @plan, @next) }
  claim if ends_torn(@run) { result.outcome is :cut_short | :possibly_cut_short }

  if @sign_of_stopping() is some(reason) { return Verdict { outcome: :cut_short, reason } }
  if @doubt(record) is some(reason) { return Verdict { outcome: :possibly_cut_short, reason } }
  if @sign_of_finishing() is some(reason) { return Verdict { outcome: :complete, reason } }
  Verdict { outcome: :unknown, reason: "nothing says how far it should go" }
}

fn Case.sign_of_stopping(self) -> Text? {
  if (@abort_line else abort_in_last_reading(@run)) is some(line) {
    return "line {line} says that it was stopped"
  }

  @short_of_plan()
    else @short_of_planned_steps()
    else @short_of_other_sweeps()
    else @short_of_other_steps()
}

fn abort_in_last_reading(run: Run) -> Int? {
  readings = run.curves[run.curves.size - 1].readings[..]
  if blocks.ends_with_abort(readings) { run.last_reading().line } else { none }
}

fn Case.planned_stop(self) -> F64? { @plan.stops.get(try @run.block.roles.axis?.column) }

fn Case.short_of_plan(self) -> Text? {
  claim (result is none) == meets_plan(@run, @sweeps, @plan)

  total = @sweeps.sum(sweep => sweep.values.size)
  for sweep in @sweeps {
    if shortfall(sweep, @plan, @planned_stop(), total) is some(reason) { return reason }
  }

  none
}

// How a sweep falls short of its plan. Some instruments count the whole run's `total` of points.
pub fn shortfall(sweep: Sweep, plan: Plan, planned_stop: F64?, total: Int) -> Text? {
  if plan.points is some(points) and sweep.values.size < points and total != points {
    return "sweep {sweep.number} has {sweep.values.size} of {points} planned points"
  }

  if planned_stop is some(stop) and not sweeps.reaches(sweep.values, stop, sweep.tolerance) {
    return "sweep {sweep.number} doesn't reach the planned stop at {stop}"
  }

  if plan.has_return and sweep.pass_count < 2 {
    return "sweep {sweep.number} lacks its planned return"
  }

  none
}

// A schedule's count stands in for `VAR2 Points`, so `Dimension2` may still ask for more. Only a
// list from the user replaces them both.
fn Case.planned_sweeps(self) -> Int? {
  count = @run.scheduled_count() else return @plan.sweep_count
  if @run.is_stepped_by_hand() { count } else { max(count, @plan.sweep_count else count) }
}

fn Case.short_of_planned_steps(self) -> Text? {
  claim (result is none) == meets_planned_steps(@run, @sweeps, @plan, @next)

  if @planned_sweeps() is some(count) and 0 < @sweeps.size < count {
    return "it has {@sweeps.size} of {count} planned sweeps"
  }

  for column, stop in @plan.stops {
    is_held = @run.block.roles.by_column[column] is :stepped | :fixed
    if is_held
        and not reaches_step(@run, column, stop)
        and not is_stepped_on(@run, @next, column, stop) {
      return "{@run.block.columns[column].name} doesn't reach the planned stop at {stop}"
    }
  }

  none
}

fn reaches_step(run: Run, column: Size, stop: F64) -> Bool {
  sweeps.reaches(
    run.curves.filter_map(curve => curve.first_value(column)),
    stop,
    tolerances.wander * stop.abs(),
  )
}

// Some instruments write each step as a block of its own, with all the settings again. The next one
// is then nearer to the stop, by more than a source that's read back wanders.
fn is_stepped_on(run: Run, following: (read Run)?, column: Size, stop: F64) -> Bool {
  next = following else return false
  own = run.curves[0].first_value(column) else return false
  theirs = next.curves[0].first_value(column) else return false
  run.block.roles.by_column[column] is :fixed
    and columns.titles(next.block.columns) == columns.titles(run.block.columns)
    and (stop - own).abs() - (stop - theirs).abs() > tolerances.wander * max(own.abs(), stop.abs())
}

fn Case.short_of_other_sweeps(self) -> Text? {
  claim if result is none { are_alike(@sweeps) }

  longest = try @sweeps.max_by(sweep => (sweep.pass_count, sweep.distance))
  if @sweeps.first_where(sweep => sweep.is_short_of(longest.pass_count, longest.distance))
      is some(short) {
    return "sweep {short.number} stops before sweep {longest.number} does"
  }

  // If several returns all end at the same place, that was meant.
  if @sweeps is [only] and only.ends_in_return and not only.is_closed() {
    return "the return doesn't get back to its start"
  }

  none
}

// With nested steps, each outer step should have as many sweeps as the first.
fn Case.short_of_other_steps(self) -> Text? {
  claim (result is none) == has_whole_steps(@run, @sweeps)

  for depth in 1..@run.block.roles.steps.size {
    counts = sweeps_per_step(@run, @sweeps, depth)
    if counts.first_where(count => count < counts[0]) is some(short) {
      name = @run.block.columns[@run.block.roles.steps[depth - 1].column].name
      return "a step of {name} has {short} of {counts[0]} sweeps"
    }
  }

  none
}

// How many sweeps were taken at each step of the outermost `depth` columns.
fn sweeps_per_step(run: Run, measured: [Sweep], depth: Int) -> List<Int> {
  outer = run.block.roles.steps[..depth]
  measured.chunks_by(sweep => outer.map(steps => steps.levels[sweep.from])).map(group => group.size)
}

// Another run may simply have been set to go further, so comparing with it only raises a doubt.
fn Case.doubt(self, record: Record?) -> Text? {
  if @has_incomplete_end() { return "its last reading is incomplete" }
  if @run.curves is [only] and only.readings.size == 1 and @plan.points != 1 {
    return "it has only one reading"
  }

  best = try record
  has_planned_steps = @planned_sweeps() is not none
    or @run.block.roles.steps.any(steps => @plan.stops.has(steps.column))
  if @sweeps.size < best.sweep_count and not has_planned_steps {
    return "it has {@sweeps.size} of the {best.sweep_count} sweeps that run {best.sweep_count_run} has"
  }

  is_as_planned = @plan.points is not none or @planned_stop() is not none
  if @sweeps is [only] and not is_as_planned and only.is_short_of(best.pass_count, best.distance) {
    return "it stops before run {best.run} does"
  }

  none
}

fn number_count(reading: Reading) -> Int {
  reading.cells.count(cell => cell.is_numeric() or cell.is_at_limit())
}

fn Case.has_incomplete_end(self) -> Bool {
  if @run.last_reading().may_be_torn { return true }
  counts = @run.curves.flat_map(curve => curve.readings.map(reading => number_count(reading)))
  fewest = counts[..counts.size - 1].min() else return false
  counts[counts.size - 1] < fewest
}

fn Case.sign_of_finishing(self) -> Text? {
  if @sweeps.is_empty() { return none }
  if @plan.points is not none or @planned_stop() is not none { return "it matches its settings" }
  if @sweeps.all(sweep => sweep.is_closed()) { return "it returns to its start" }
  if @sweeps.size > 1 { "its sweeps match each other" } else { none }
}

fn key_of(run: Run, measured: [Sweep]) -> Text? {
  "{columns.titles(run.block.columns)} {try run.block.roles.axis?.column} {try (try measured.first()).key()}"
}

fn find_records(all: [Run]) -> Map<Text, Record> {
  var records = Map<Text, Record>()
  for run in all {
    measured = sweeps.of_run(run)
    key = key_of(run, measured) else continue
    first = measured[0]
    own = Record {
      distance: first.distance,
      pass_count: first.pass_count,
      run: run.number,
      sweep_count: measured.size,
      sweep_count_run: run.number,
    }

    edit best = records.get_or_insert(key, own)
    if own.sweep_count > best.sweep_count {
      best = Record { ..best, sweep_count: own.sweep_count, sweep_count_run: run.number }
    }

    if own.distance - best.distance > 2.0 * first.tolerance {
      best = Record { ..best, distance: own.distance, pass_count: own.pass_count, run: run.number }
    }
  }

  records
}

// What the claims mean by a sign of stopping. None of this runs.

pub spec fn is_by_line(notes: [Note]) -> Bool {
  every later in 0..notes.size {
    every at in 0..later { notes[at].line < notes[later].line }
  }
}

// Whether an abort message stands after the run's last reading, and before any heading or reading.
spec fn has_abort_after(all: [Run], at: Int, notes: [Note]) -> Bool {
  if not 0 <= at < all.size { return false }
  end = all[at].last_reading().line
  any message in notes {
    messages.is_abort(message.text)
      and end < message.line
      and (at + 1 == all.size or message.line < all[at + 1].first_reading().line)
      and not (message.is_heading and headings.ends_evidently([message.text]))
      and every note in notes {
        if end <= note.line < message.line { not may_be_heading(note, notes) }
      }
  }
}

spec fn may_be_heading(note: Note, notes: [Note]) -> Bool {
  headings.has_only_titles(note.text)
    or any other in notes { other.is_heading and other.text == note.text }
}

spec fn ends_torn(run: Run) -> Bool {
  opaque
  run.last_reading().may_be_torn
}

spec fn shows_no_stop(run: Run, measured: [Sweep], plan: Plan, next: (read Run)?) -> Bool {
  meets_plan(run, measured, plan)
    and meets_planned_steps(run, measured, plan, next)
    and are_alike(measured)
    and has_whole_steps(run, measured)
}

// Each sweep has its planned points, stop and return. The points may be those of the whole run.
spec fn meets_plan(run: Run, measured: [Sweep], plan: Plan) -> Bool {
  every sweep in measured {
    (if plan.points is some(points) {
      sweep.values.size >= points or measured.sum(each_one => each_one.values.size) == points
    })
      and (if run.block.roles.axis is some(axis) and plan.stops.get(axis.column) is some(stop) {
        sweeps.reaches(sweep.values, stop, sweep.tolerance)
      })
      and (if plan.has_return { sweep.pass_count >= 2 })
  }
}

// It has its planned sweeps, and each column that it holds reaches its stop or is stepped on.
spec fn meets_planned_steps(run: Run, measured: [Sweep], plan: Plan, next: (read Run)?) -> Bool {
  (if plan.sweep_count is some(count) and measured.size > 0 and not run.is_stepped_by_hand() {
    measured.size >= count
  })
    and (if run.scheduled_count() is some(count) and measured.size > 0 { measured.size >= count })
    and every column, stop in plan.stops {
      if run.block.roles.by_column.get(column) is some(:stepped | :fixed) {
        reaches_step(run, column, stop) or is_stepped_on(run, next, column, stop)
      }
    }
}

// No sweep has fewer passes than another, a lone return gets back, and an open sweep goes as far.
// Readings are finite, so no real distance is NaN.
spec fn are_alike(measured: [Sweep]) -> Bool {
  (measured.any(sweep => sweep.distance.is_nan()) or every sweep in measured {
    every other in measured {
      sweep.pass_count == other.pass_count
        and (sweep.is_closed() or not sweep.distance < other.distance - 2.0 * sweep.tolerance)
    }
  }) and (if measured is [only] and only.ends_in_return { only.is_closed() })
}

// With nested steps, no outer step has fewer sweeps than the first.
spec fn has_whole_steps(run: Run, measured: [Sweep]) -> Bool {
  every depth in 1..run.block.roles.steps.size {
    counts = sweeps_per_step(run, measured, depth)
    every count in counts { count >= counts[0] }
  }
}
