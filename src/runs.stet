// A run is one try at a test, with all of its steps.
import ./blocks { Reading }
import ./cells
import ./conditions { Condition }
import ./curves { Curve, SplitBlock }

// `number` counts from 1 through the whole export. `conditions` were stepped between blocks.
pub data Run {
  number: Int,
  block: read SplitBlock,
  is_first_of_block: Bool,
  curves: [Curve],
  conditions: List<Condition>,
}

pub spec fn curves_in(all: [Run]) -> [Curve] { all.flat_map(run => run.curves) }

// What's worked out for a block's first run can be kept for those that follow it.
pub spec fn is_in_order(all: [Run]) -> Bool {
  every at in 0..all.size {
    all[at].number == at + 1
      and (all[at].is_first_of_block or (at > 0 and identical(all[at].block, all[at - 1].block)))
  }
}

pub fn of_blocks(split: [SplitBlock]) -> List<Run> {
  // Every curve is in exactly one run, unchanged and in its order.
  claim identical(curves_in(result), split.flat_map(block => block.curves))
  claim is_in_order(result)

  var runs = List<Run>()
  stepped = conditions.stepped_between(split)
  for at, block in split { add_runs(edit runs, block, stepped[at]) }

  runs
}

fn add_runs(edit runs: List<Run>, block: SplitBlock, stepped: [Condition]) {
  from block

  proved require is_in_order(runs)
  claim identical(curves_in(runs), curves_in(old runs) + block.curves)
  claim is_in_order(runs)

  chunks = block.curves.chunks_by(curve => curve.place.run)
  for at, chunk in chunks {
    invariant identical(curves_in(runs), curves_in(old runs) + chunks[..at].flat_map(done => done))
    invariant at == 0 or (runs.size > 0 and identical(runs[runs.size - 1].block, block))

    runs.push(Run {
      number: runs.size + 1,
      block,
      is_first_of_block: at == 0,
      curves: chunk,
      conditions: stepped,
    })
  }
}

pub fn Run.first_reading(self) -> read Reading { @curves[0].readings[0] }

pub fn Run.last_reading(self) -> read Reading {
  readings = @curves[@curves.size - 1].readings[..]
  readings[readings.size - 1]
}

pub fn Run.is_stepped_between(self, column: Size) -> Bool {
  @conditions.any(condition => condition.column == column)
}

// Shows a column's first value in a curve, as in "Vg=1.5V". Returns none if it has none there.
// A cell that failed is only shown if they all did.
pub fn Run.show_value(self, curve: Curve, column: Size) -> Text? {
  titled = @block.columns[column]
  if curve.first_number(column) is some(number) {
    return "{titled.name}={number.short_text()}{titled.unit.base}"
  }

  var name: Str? = none
  for reading in curve.readings {
    some(:text(text)) = reading.cells.get(column)?.value else continue
    if name is none or name.map(cells.is_failed) == true { name = text }
  }

  "{titled.name}={try name}"
}

// How many steps the block's schedule has for this run. With more sweeps than that, there's no
// telling which was at which step, so it has none.
pub fn Run.scheduled_count(self) -> Int? {
  count = try @block.schedule?.count()
  if (try @curves.last()).place.sweep <= count { count } else { none }
}

pub fn Run.is_stepped_by_hand(self) -> Bool {
  @block.schedule?.is_by_hand() == true and @scheduled_count() is not none
}

fn Run.scheduled_step(self, curve: Curve) -> Text? {
  // A sweep is never labeled with a step that the plan doesn't have.
  claim if result is not none {
    @block.schedule?.count() is some(count) and 1 <= curve.place.sweep <= count
  }

  if @scheduled_count() is none { none } else { @block.schedule?.label(curve.place.sweep) }
}

// The values that were stepped to for a curve, outermost first.
pub fn Run.steps_of(self, curve: Curve) -> List<Text> {
  @conditions.map(condition => condition.label())
    + @block.roles.steps.filter_map(steps => @show_value(curve, steps.column))
    + [@scheduled_step(curve)].filter_map(step => step)
}
