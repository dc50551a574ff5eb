// A run is one measurement, with all of its steps.
import ./blocks { Reading }
import ./cells
import ./conditions { Condition }
import ./curves { Curve, SplitBlock }

// `number` counts from 1 through the whole export. `conditions` were stepped between blocks.
pub data Run { number: Int, block: read SplitBlock, curves: [Curve], conditions: List<Condition> }

pub fn of_blocks(split: [SplitBlock]) -> List<Run> {
  var runs = List<Run>()
  stepped = conditions.stepped_between(split)
  for at, block in split {
    for chunk in block.curves.chunks_by(curve => curve.place.run) {
      runs.push(Run { number: runs.size + 1, block, curves: chunk, conditions: stepped[at] })
    }
  }

  runs
}

pub fn Run.is_first_of_block(self) -> Bool { @curves[0].from == 0 }

pub fn Run.first_reading(self) -> read Reading { @curves[0].readings[0] }

pub fn Run.last_reading(self) -> read Reading {
  readings = @curves[@curves.size - 1].readings[..]
  readings[readings.size - 1]
}

// Shows a column's first value in a curve, as in "Vg=1.5V". Returns none if it has none there.
// A cell that failed is only shown if they all did.
pub fn Run.show_value(self, curve: Curve, column: Size) -> Text? {
  titled = @block.columns[column]
  var name: Str? = none
  for reading in curve.readings {
    match reading.cells.get(column)?.value {
      some(:number(number)) => return "{titled.name}={number.short_text()}{titled.unit.base}"
      some(:text(text)) => if name is none or name.map(cells.is_failed) == true { name = text }
      some(:blank | :not_measured) | none => {}
    }
  }

  "{titled.name}={try name}"
}

// The values that were stepped to for a curve, outermost first.
pub fn Run.steps_of(self, curve: Curve) -> List<Text> {
  @conditions.map(condition => condition.label())
    + @block.roles.steps.filter_map(steps => @show_value(curve, steps.column))
}
