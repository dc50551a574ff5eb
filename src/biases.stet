// Finds the reading that a curve has at one value of its swept column.
import ./curves { Curve, SplitBlock }
import ./numbers { Number }
import ./schedules
import ./sums { term }
import ./units { Unit }

// `value` is in the base unit `unit`, which is empty if none was given.
pub data Bias { value: Number, unit: Text }

// Reads one number, such as "2", "-1V" or "500mV".
pub fn parse(text: Str) -> Bias? {
  if text.has(',') { return none }  // It could hide in a compound unit.
  (value, unit) = try schedules.parse_value(text, Unit { base: "" })
  Bias { value, unit }
}

// The position of the curve's reading at this bias, if it has one.
pub fn Bias.find_in(self, curve: Curve, block: SplitBlock) -> Size? {
  swept = try block.roles.axis?.column
  unit = block.columns[swept].unit.base
  if not @unit.is_empty() and not unit.is_empty() and @unit != unit { return none }

  // The axis has guesses for cells that failed, so these come from the readings.
  find_near(curve.readings.map(reading => copy reading.cells.get(swept)?.measured()), @value)
}

// The first of the nearest values, if it's within 1% of their range.
fn find_near(values: [Number?], target: Number) -> Size? {
  var at = try values.find_where(value => value is not none)
  var nearest = try values[at]
  var low = nearest, high = nearest
  for other, cell in values {
    value = cell else continue
    if sums.compare(value, low) < 0 { low = value }
    if sums.compare(value, high) > 0 { high = value }
    if is_nearer(value, nearest, target) {
      at = other
      nearest = value
    }
  }

  if is_close(nearest, target, low, high) { at } else { none }
}

// The lower of two values is the nearer if their midpoint is above the target.
fn is_nearer(value: Number, other: Number, target: Number) -> Bool {
  midpoint_side = sums.sign_of([term(1, value), term(1, other), term(-2, target)])
  sums.compare(value, other) * midpoint_side < 0
}

fn is_close(value: Number, target: Number, low: Number, high: Number) -> Bool {
  scale = 100 * sums.compare(value, target)
  sums.sign_of([term(scale, value), term(-scale, target), term(-1, high), term(1, low)]) <= 0
}
