// Finds the reading that a curve has at one value of its swept column.
import ./cells
import ./curves { Curve, SplitBlock }
import ./numbers { Number }
import ./schedules
import ./sums { exact, term }
import ./units { Unit }

// `value` is in the base unit `unit`, which is empty if none was given.
pub data Bias { value: Number, unit: Text }

// Reads one number, such as "2", "-1V" or "500mV".
pub fn parse(text: Str) -> Bias? {
  if text.has(',') { return none }  // It could hide in a compound unit.
  (value, unit) = try schedules.parse_value(text, Unit { base: "" })
  Bias { value, unit }
}

// The position of the curve's reading at this bias, if it has one.
pub fn Bias.find_in(self, curve: Curve, block: SplitBlock) -> Size? {
  claim if block.roles.axis is some(axis) and @suits(block.columns[axis.column].unit.base) {
    is_answer(swept_values(curve, axis.column), @value, result)
  } else {
    result is none
  }

  swept = try block.roles.axis?.column
  unit = block.columns[swept].unit.base
  if not @unit.is_empty() and not unit.is_empty() and @unit != unit { return none }

  find_near(swept_values(curve, swept), @value)
}

// The axis has guesses for cells that failed, so these come from the readings.
fn swept_values(curve: Curve, swept: Size) -> List<Number?> {
  claim result.size == curve.readings.size
  claim every at, reading in curve.readings {
    if reading.cells.get(swept)?.value is some(:number(number))
        and not cells.is_at_least_99e36(number) {
      result[at] == number
    } else {
      result[at] is none
    }
  }

  curve.readings.map(reading => copy reading.cells.get(swept)?.measured())
}

// The first of the nearest values, if it's within 1% of their range.
fn find_near(values: [Number?], target: Number) -> Size? {
  claim is_answer(values, target, result)

  var at = try values.find_where(value => value is not none)
  var nearest = try values[at]
  var low = nearest, high = nearest
  for other, cell in values {
    invariant 0 <= at < values.size and values[at] == nearest
    invariant values.has(low) and values.has(high)
    invariant every done in 0..other {
      if values[done] is some(seen) {
        exact(low) <= exact(seen) <= exact(high) and is_preferred(nearest, at, seen, done, target)
      }
    }

    invariant every done in other..at { values[done] is none }

    value = cell else continue
    if sums.compare(value, low) < 0 { low = value }
    if sums.compare(value, high) > 0 { high = value }
    if is_nearer(value, nearest, target) {
      at = other
      nearest = value
    }
  }

  if is_close(nearest, target, low, high) { at } else { none }
}

// The lower of two values is the nearer if their midpoint is above the target.
fn is_nearer(value: Number, other: Number, target: Number) -> Bool {
  claim result == (distance(value, target) < distance(other, target))

  midpoint_side = sums.sign_of([term(1, value), term(1, other), term(-2, target)])
  sums.compare(value, other) * midpoint_side < 0
}

fn is_close(value: Number, target: Number, low: Number, high: Number) -> Bool {
  claim result == (100 * distance(value, target) <= exact(high) - exact(low))

  factor = if sums.compare(value, target) < 0 { -100 } else { 100 }
  sums.sign_of([term(factor, value), term(-factor, target), term(-1, high), term(1, low)]) <= 0
}

spec fn Bias.suits(self, unit: Str) -> Bool { @unit == "" or unit == "" or @unit == unit }

// It's none only if no value is near enough.
spec fn is_answer(values: [Number?], target: Number, found: Int?) -> Bool {
  if found is some(at) {
    is_first_nearest(values, target, at) and is_near(values, target, at)
  } else {
    every at in 0..values.size { not is_near(values, target, at) }
  }
}

spec fn distance(a: Number, b: Number) -> Int { (exact(a) - exact(b)).abs() }

spec fn is_first_nearest(values: [Number?], target: Number, at: Int) -> Bool {
  0 <= at < values.size and values[at] is some(own) and every other in 0..values.size {
    if values[other] is some(rival) { is_preferred(own, at, rival, other, target) }
  }
}

spec fn is_preferred(own: Number, at: Int, rival: Number, other: Int, target: Number) -> Bool {
  distance(own, target) < distance(rival, target)
    or (distance(own, target) == distance(rival, target) and at <= other)
}

// Whether some two values are at least 100 times as far apart as this one is from the target.
spec fn is_near(values: [Number?], target: Number, at: Int) -> Bool {
  0 <= at < values.size and values[at] is some(own) and any a in 0..values.size {
    any b in 0..values.size {
      values[a] is some(low)
        and values[b] is some(high)
        and 100 * distance(own, target) <= exact(high) - exact(low)
    }
  }
}
