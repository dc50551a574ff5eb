// How far each sweep of a run got.
import ./curves { Curve }
import ./roles { Axis }
import ./runs { Run }

// `values` are the swept column's. `distance` is how far it moved, over all of its passes.
pub data Sweep {
  number: Int,
  from: Size,
  values: [F64],
  origin: F64,
  distance: F64,
  pass_count: Size,
  ends_in_return: Bool,
  tolerance: F64,
}

// There are none if nothing was swept.
pub fn of_run(run: Run) -> List<Sweep> {
  if run.block.roles.axis is some(axis) { return of_curves(run.curves, axis) }

  []
}

// `all` are the curves of one run.
pub fn of_curves(all: [Curve], axis: Axis) -> List<Sweep> {
  from axis, all

  all.chunks_by(curve => curve.place.sweep).map(passes => measure(passes, axis))
}

fn leaves(curve: Curve) -> F64 {
  curve.place.start?.leaves else panic("a swept curve has a start")
}

fn measure(passes: [Curve], axis: Axis) -> Sweep {
  from axis

  first = passes[0]
  last = passes[passes.size - 1]
  Sweep {
    number: first.place.sweep,
    from: first.from,
    values: axis.values[first.from..last.end()],
    origin: leaves(first),
    distance: passes.sum(curve => (axis.values[curve.end() - 1] - leaves(curve)).abs()),
    pass_count: passes.size,
    ends_in_return: last.pass() == :back,
    tolerance: axis.tolerance,
  }
}

// Whether a series got to `target`, or so near that its next step would have passed it.
pub fn reaches(values: [F64], target: F64, tolerance: F64) -> Bool {
  if values.any(value => value <= target + tolerance)
      and values.any(value => value >= target - tolerance) {
    return true
  }

  var levels = copy values
  levels.dedup()
  nearest = levels.find_min_by(value => (value - target).abs()) else return false
  if nearest == 0 { return false }

  // The steps of a logarithmic sweep may be shrinking.
  step = (levels[nearest] - levels[nearest - 1]).abs()
  earlier = if nearest > 1 { (levels[nearest - 1] - levels[nearest - 2]).abs() } else { step }
  (levels[nearest] - target).abs() < 0.9 * min(step, step * step / earlier) - tolerance
}

// Whether the sweep came back to where it started.
pub fn Sweep.is_closed(self) -> Bool {
  @ends_in_return and (@values[@values.size - 1] - @origin).abs() <= @tolerance
}

// A closed loop isn't short just because another loop is wider.
pub fn Sweep.is_short_of(self, pass_count: Size, distance: F64) -> Bool {
  @pass_count < pass_count or (not @is_closed() and @distance < distance - 2.0 * @tolerance)
}

// The extremes of some sweeps, which spare a long run from comparing every pair. `shortest` leaves
// out the closed loops.
pub data Span {
  count: Int = 0,
  lowest_origin: F64 = F64.infinity(),
  highest_origin: F64 = -F64.infinity(),
  fewest_passes: Size = Size.largest(),
  most_passes: Size = 0,
  shortest: F64 = F64.infinity(),
  longest: F64 = 0.0,
}

pub fn Span.including(self, measured: [Sweep]) -> Span {
  var span = self
  for sweep in measured {
    span.count += 1
    span.lowest_origin = min(span.lowest_origin, sweep.origin)
    span.highest_origin = max(span.highest_origin, sweep.origin)
    span.fewest_passes = min(span.fewest_passes, sweep.pass_count)
    span.most_passes = max(span.most_passes, sweep.pass_count)
    if not sweep.is_closed() { span.shortest = min(span.shortest, sweep.distance) }
    span.longest = max(span.longest, sweep.distance)
  }

  span
}

pub fn Span.has_one_origin(self, tolerance: F64) -> Bool {
  @highest_origin - @lowest_origin <= tolerance
}

// Whether one of these sweeps is short of one of the others.
pub fn Span.is_short_of(self, others: Span, tolerance: F64) -> Bool {
  @fewest_passes < others.most_passes or @shortest < others.longest - 2.0 * tolerance
}

// Sweeps with the same origin and first step have the same key, nearly always even with noise.
pub fn Sweep.key(self) -> Text? {
  step = (try @values.first_where(value => (value - @origin).abs() > @tolerance)) - @origin
  origin_in_steps = (@origin / step).round() + 0.0  // Adding 0 turns -0 into 0.
  "{origin_in_steps} {step > 0.0} {(step.abs().log10() * 20.0).round() + 0.0}"
}

test "a stop between two steps is reached, but one a whole step away isn't" {
  expect reaches([0.0, 0.3, 0.6, 0.9], each(0.9, 1.0, 0.5), 0.0)
  expect not reaches([0.0, 0.3, 0.6, 0.9], each(1.2, -1.0), 0.0)
  expect not reaches([1.0, 0.1, 0.01], 0.001, 0.0)
  expect not reaches([0.0], 1.0, 0.0)
}
