// Evenly spaced steps, in exact decimals.
import big { Integer }
import ./numbers { Number }

// `start` and `step` are in units of 10^`power`.
pub data Ladder { start: Integer, step: Integer, power: Int, count: Int }

// A damaged exponent could otherwise ask for a sum with billions of digits.
const max_power = 1000

// Returns none if the steps never land on the stop, or take another count to get there.
pub fn of_plan(start: Number, step: Number, stop: Number?, count: Int?) -> Ladder? {
  claim if result is some(ladder) {
    ladder.power <= min(start.exponent, step.exponent)
      and ladder.start.value() == start.in_units(ladder.power)
      and ladder.step.value() == step.in_units(ladder.power)
  }

  // It has just the planned count, and its last step is exactly the planned stop.
  claim if result is some(ladder) {
    ladder.count >= 1 and (count is none or count == ladder.count)
  }

  claim if result is some(ladder) and stop is some(last) {
    ladder.power <= last.exponent and ladder.units_at(ladder.count) == last.in_units(ladder.power)
  }

  stop_power = stop?.exponent else start.exponent
  power = min(min(start.exponent, step.exponent), stop_power)
  if power < -max_power or max(max(start.exponent, step.exponent), stop_power) > max_power {
    return none
  }

  first = start.to_units(power)
  stride = step.to_units(power)
  total = if stop is some(last) {
    try count_to(first, stride, last.to_units(power), count)
  } else {
    try count
  }

  if total < 1 or (count is not none and count != total) { return none }
  Ladder { start: first, step: stride, power, count: total }
}

// This is less than 1 if the steps lead away from the stop.
fn count_to(start: Integer, step: Integer, stop: Integer, planned: Int?) -> Int? {
  claim if result is some(count) { start.value() + (count - 1) * step.value() == stop.value() }

  span = stop.sub(start)
  if span.is_zero() and step.is_zero() { return planned else 1 }
  division = try span.div_rem_truncated(step)
  if division.remainder.is_zero() { division.quotient.add_int(1).to_int() } else { none }
}

pub spec fn Ladder.units_at(self, sweep: Int) -> Int {
  @start.value() + (sweep - 1) * @step.value()
}

// Sweeps count from 1.
pub fn Ladder.at(self, sweep: Int) -> Number? {
  claim (result is not none) == (1 <= sweep <= @count)
  claim if result is some(value) {
    value.exponent == @power and value.in_units(@power) == @units_at(sweep)
  }

  // No step lies outside the first and the last.
  claim if result is some(value) {
    min(@units_at(1), @units_at(@count))
      <= value.in_units(@power)
      <= max(@units_at(1), @units_at(@count))
  }

  if not 1 <= sweep <= @count { return none }
  numbers.of_units(@start.add(@step.mul_int(sweep - 1)), @power)
}
