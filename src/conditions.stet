// Finds what was stepped from one block to the next: a voltage or a temperature that each block
// holds in a column or states in a setting, and that differs among the blocks with those columns.
import ./columns { Column }
import ./curves { SplitBlock }
import ./names
import ./numbers { Number }
import ./plans
import ./settings
import ./units

// `column` is none for a setting.
pub data Condition { name: Text, value: Number, unit: Text, column: Size? }

pub fn Condition.label(self) -> Text { "{@name}={@value.short_text()}{@unit}" }

// Returns a list for each block.
pub fn stepped_between(split: [SplitBlock]) -> List<List<Condition>> {
  var held = split.map(block => in_columns(block) + in_settings(block))
  var seen = Map<(List<Text>, Text), (F64, F64)>()
  for at, block in split {
    for condition in held[at] {
      value = condition.value.approximate() else continue
      edit range =
        seen.get_or_insert((columns.titles(block.columns), condition.name), (value, value))
      range = (min(range.0, value), max(range.1, value))
    }
  }

  for at, block in split {
    held[at].retain(condition => {
      (low, high) = seen.get((columns.titles(block.columns), condition.name)) else return false
      high - low > 0.002 * max(low.abs(), high.abs())  // A source that's read back wanders.
    })
  }

  held
}

fn in_columns(block: SplitBlock) -> List<Condition> {
  var found = List<Condition>()
  for at, column in block.columns {
    if block.roles.by_column[at] is :fixed
        and column.is_source()
        and block.curves.filter_map(curve => curve.first_number(at)) is [value, ..] {
      found.push(Condition { name: column.name, value, unit: column.unit.base, column: at })
    }
  }

  found
}

// If a name is set twice, the later one counts. A column speaks for itself.
fn in_settings(block: SplitBlock) -> List<Condition> {
  var found = Map<Text, Condition>()
  for note in block.notes {
    if note.is_heading or note.line > block.curves[0].readings[0].line { continue }
    for setting in settings.parse(names.without_names(note.text)) {
      is_source = Column { name: setting.name, unit: units.Unit { base: setting.unit } }.is_source()
      is_column = block.columns.any(column => column.name == setting.name)
      if is_source and not is_column and not plans.is_about_plan(setting) {
        found[setting.name] = Condition {
          name: setting.name,
          value: setting.value,
          unit: setting.unit,
          column: none,
        }
      }
    }
  }

  found.values()
}
