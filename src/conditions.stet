// Finds what was stepped from one block to the next: a voltage or a temperature that each block
// holds in a column or states in a setting, and that differs among the blocks with those columns.
import ./blocks { Note }
import ./cells
import ./columns { Column }
import ./curves { Curve, SplitBlock }
import ./messages
import ./names
import ./numbers { Number }
import ./plans
import ./settings
import ./tolerances
import ./units

// `column` is none for a setting.
pub data Condition { name: Text, value: Number, unit: Text, column: Size? }

pub fn Condition.label(self) -> Text { "{@name}={@value.short_text()}{@unit}" }

// Returns a list for each block.
pub fn stepped_between(split: [SplitBlock]) -> List<List<Condition>> {
  var held = List<List<Condition>>(), stated = List<Condition>()
  for block in split {
    // Tests with only a heading between them stand under the same values.
    if block.which_test is not :later { stated = in_settings(block, block.notes) }
    held.push(in_columns(block) + stated)
  }

  var seen = Map<(List<Text>, Text), (F64, F64)>()
  for at, block in split {
    for condition in held[at] {
      value = condition.value.approximate() else continue
      edit range =
        seen.get_or_insert((columns.titles(block.columns), condition.name), (value, value))
      range = (min(range.0, value), max(range.1, value))
    }
  }

  for at, block in split {
    held[at].retain(condition => {
      (low, high) = seen.get((columns.titles(block.columns), condition.name)) else return false
      differ(low, high)
    })
  }

  held
}

fn differ(a: F64, b: F64) -> Bool { (a - b).abs() > tolerances.wander * max(a.abs(), b.abs()) }

// Whether a block holds all that the one `above` does, and nothing new. A setting needn't be
// repeated.
pub fn are_kept(above: SplitBlock, block: SplitBlock) -> Bool {
  shared = min(above.columns.size, block.columns.size)
  if any at in 0..shared { is_changed(above, block, at) } { return false }

  later = stated_in(block)
  if later.is_empty() { return true }
  earlier = stated_in(above)
  later.all(own => earlier.any(other => own.is_same_as(other)))
}

fn Condition.is_same_as(self, other: Condition) -> Bool {
  (some(a), some(b)) = (@value.approximate(), other.value.approximate()) else return self == other
  @name == other.name and @unit == other.unit and not differ(a, b)
}

// A message only reports a value.
fn stated_in(block: SplitBlock) -> List<Condition> {
  in_settings(block, block.notes.filter(note => not messages.is_remark(note.text)))
}

// Whether a column is held at another value or name. A current may be still in one sweep by chance,
// and one reading can't show that anything is held.
fn is_changed(above: SplitBlock, block: SplitBlock, at: Size) -> Bool {
  (first, next) = (above.curves[0], block.curves[0])
  if above.roles.by_column[at] is :label {
    return held_name(first, at) is some(name)
      and held_name(next, at) is some(other)
      and name != other
  }

  was_held = above.roles.by_column[at] is :fixed
  is_held = block.roles.by_column[at] is :fixed and not block.has_one_reading()
  (if above.columns[at].is_source() { was_held or is_held } else { was_held and is_held })
    and first.first_value(at) is some(a)
    and next.first_value(at) is some(b)
    and differ(a, b)
}

fn held_name(curve: Curve, at: Size) -> Text? {
  var found = Set<Text>()
  for reading in curve.readings {
    if reading.cells.get(at)?.value is some(:text(name)) and not cells.is_failed(name) {
      found.add(name)
    }
  }

  if found.keys() is [only] { only } else { none }
}

fn in_columns(block: SplitBlock) -> List<Condition> {
  var found = List<Condition>()
  for at, column in block.columns {
    if block.roles.by_column[at] is :fixed
        and column.is_source()
        and block.curves.filter_map(curve => curve.first_number(at)) is [value, ..] {
      found.push(Condition { name: column.name, value, unit: column.unit.base, column: at })
    }
  }

  found
}

// If a name is set twice, the later one counts. A column speaks for itself.
fn in_settings(block: SplitBlock, notes: [Note]) -> List<Condition> {
  var found = Map<Text, Condition>()
  for note in notes {
    if note.is_heading or note.line > block.curves[0].readings[0].line { continue }
    for setting in settings.parse(names.without_names(note.text)) {
      is_source = Column { name: setting.name, unit: units.Unit { base: setting.unit } }.is_source()
      is_column = block.columns.any(column => column.name == setting.name)
      if is_source and not is_column and not plans.is_about_plan(setting) {
        found[setting.name] = Condition {
          name: setting.name,
          value: setting.value,
          unit: setting.unit,
          column: none,
        }
      }
    }
  }

  found.values()
}
