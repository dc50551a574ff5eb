// Tells from the values on both sides whether a sweep goes on across the lines that interrupt it.
import ./cells { Cell }
import ./fields
import ./salvage
import ./stretches { Stretch, read_cells }
import ./tolerances

// The place between a block's stretches so far and the `next` one. `lines` are the whole export's.
pub data Seam { above: [Stretch], next: read Stretch, lines: [Text] }

fn Seam.last(self) -> read Stretch { @above.last() else panic("a block starts with a stretch") }

fn Seam.lines_of(self, stretch: Stretch) -> [Text] { @lines[stretch.from..stretch.to] }

// What stands in a seam. The likelier that is to end a sweep, the more it takes to show that the
// sweep goes on. An even step with no turn after it always does, and the columns say what else
// will.
pub table Interruption | allows_turn: Bool | allows_usual_step: Bool {
  message              | true              | true
  possible_heading     | false             | true
  likely_heading       | false             | false
  abort                | false             | false
}

pub fn Seam.sweep_goes_on(self, past: Interruption) -> Bool {
  steps = @even_steps()
  if steps.is_empty() { return past.allows_usual_step and @takes_usual_step() }
  past.allows_turn or @keeps_direction(steps)
}

data Step { column: Size, from: F64, to: F64 }

// The steps across the seam that are the same as the one just before it.
fn Seam.even_steps(self) -> List<Step> {
  last = @last()
  if last.to - last.from < 2 { return [] }
  rows = [
    read_cells(@lines[last.to - 2], last.columns),
    read_cells(@lines[last.to - 1], last.columns),
    read_cells(@lines[@next.from], @next.columns),
  ]
  var steps = List<Step>()
  for at, column in @next.columns {
    [a, b, c] = values_in(rows, at) else continue
    if column.purpose() is :quantity and is_same_step(c - b, b - a) {
      steps.push(Step { column: at, from: b, to: c })
    }
  }

  steps
}

// If a sweep turns at once, a new one may have begun where a return would have ended.
fn Seam.keeps_direction(self, steps: [Step]) -> Bool {
  second = read_cells(@lines[min(@next.from + 1, @next.to - 1)], @next.columns)
  steps.any(step => {
    onward = second.get(step.column)?.approximate() else step.to
    (onward - step.to) * (step.to - step.from) >= 0.0
  })
}

// The first reading of a sweep or a stretch has no step before it. So this compares the step across
// the seam with the block's first, or the next one.
fn Seam.takes_usual_step(self) -> Bool {
  opening = @above.first_items(2).flat_map(own => own.rows(@lines_of(own).first_items(2)))
  ending = @above.last_items(2).flat_map(own => own.rows(@lines_of(own).last_items(2)))
  start = @next.rows(@lines_of(@next).first_items(2))
  any at, column in @next.columns {
    column.purpose() is :quantity
      and steps_on(
        values_in(opening.first_items(2), at),
        values_in(ending.last_items(2), at),
        values_in(start, at),
        column.is_voltage(),
      )
  }
}

fn values_in(rows: [List<Cell>], at: Size) -> List<F64> {
  rows.filter_map(row => row.get(at)?.approximate())
}

// These have up to two values each, from a block's start, from its end, and from what follows it.
fn steps_on(opening: [F64], ending: [F64], start: [F64], is_voltage: Bool) -> Bool {
  (some(last), some(next)) = (ending.last(), start.first()) else return false
  step = next - last
  onward = if start is [_, after] { after - next } else { step }

  // Anything but a voltage's plain step may be even by chance, so more is asked of it.
  is_plain = is_voltage and tolerances.is_beyond_noise(step, last)
  [origin, second] = opening else {
    if is_plain { return onward * step > 0.0 or is_same_step(-onward, step) }
    return (is_voltage or start.size == 2) and is_same_step(onward, step)
  }

  sets_out = is_same_step(step, second - origin) and is_same_step(step, next - origin)
  if not is_plain { return sets_out and onward * step > 0.0 }

  arrival = last - ending[0]
  sets_out
    or is_same_step(step, arrival)
    or (is_same_step(step.abs(), (second - origin).abs())
      and is_same_step(onward, step)
      and not is_same_step(step, -arrival))
}

fn is_same_step(step: F64, usual: F64) -> Bool { (step - usual).abs() < 0.02 * usual.abs() }

// Whether a line in the seam is itself a point of the sweep: it ends with numbers, and one of those
// lies between its neighbors'.
pub fn Seam.is_damaged_reading(self, text: Str) -> Bool {
  last = @last()
  ending = last.whole_rows(@lines_of(last).last_items(5))
  start = @next.whole_rows(@lines_of(@next).first_items(5))
  places = List.filled_by(last.columns.size, at => Int(at)).filter(at => {
    not last.columns[at].holds_statuses() and ending.any(row => row.get(at)?.is_numeric() == true)
  })

  wanted = salvage.Wanted { titled: last.columns, places, names: [] }
  found = salvage.of_line(text, wanted) else return false
  is_like_titles = not found.is_plain
    and fields.split(text).texts
      .all(title => title.get(0) is none | some('A'..='Z' | 'a'..='z' | 0x80..=0xff))
  places.any(at => {
    (before, after) = (values_in(ending, at), values_in(start, at))
    own = cells.parse(found.texts[at], last.columns[at].unit).approximate() else return false
    above = before.last() else return false
    below = after.first() else return false

    // Where a sweep flies back, the 1 of the titles "Ch 1,Ch 2" may be between its ends.
    flies_back = (above - before[max(before.size - 2, 0)]) * (below - above) < 0.0
      and (after[min(1, after.size - 1)] - below) * (below - above) <= 0.0
    (own - above) * (below - own) > 0.0 and not (is_like_titles and flies_back)
  })
}
