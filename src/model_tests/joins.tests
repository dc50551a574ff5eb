// When a run goes on into the next, and when that is a retry.
import /src/fixtures { scattered }
import ./instrument { Setup, StepCount }
import ./outputs { cell, files_for, readings_in }

// Each reading's curve, run, sweep, step, pass and verdict, which don't depend on its line.
fn placed_readings(lines: [Text], listed_steps: Str) -> List<Text> {
  readings_in(files_for(lines.join("\n") + "\n", listed_steps)).map(((_, entry, row)) => {
    "{cell(entry, "file")} {cell(row, "curve")}: {cell(entry, "run_status")}, {cell(entry, "reason")}"
  })
}

type Interlude = heading_alone | time | all_settings | steps_alone

test "the time or repeated settings between sweeps do just what a heading does" (
  drawn: Setup,
  interludes: [Interlude; 3],
  is_by_hand: Bool,
) {
  setup = Setup { ..drawn, outer_count: 1, headings: :for_each_step }
  (points, some(steps)) = setup.gate_plan().cut('\n') else panic("it has two lines")
  plan = if is_by_hand { "" } else { copy steps }
  listed = if is_by_hand { "Vg={["5", "1", "2.5", "0"][..setup.step_count].join(",")}" } else { "" }
  headed = setup.write_without_gate("{points}\n{plan}").0

  var lines = List<Text>(), count = 0
  for line in headed {
    if line.starts_with("Id") {
      if count > 0 {
        match interludes[count - 1] {
          :heading_alone => {}
          :time => lines.push("Time: 10:3{count}")
          :all_settings => lines.push("시료: A-7\n{points}\n{plan}")
          :steps_alone => lines.push(plan)
        }
      }

      count += 1
    }

    lines.push(line)
  }

  expect placed_readings(lines, listed) == placed_readings(headed, listed)
}

// What sets a part of an export apart from the one above, besides the time.
type Difference =
  | new_sample
  | new_temperature
  | other_plan
  | sets_gate
  | other_columns
  | other_start

type Ending = short | aborted

data Part { repeats_settings: Bool, difference: Difference?, is_double: Bool, ending: Ending? }

// A run as README.md's rule for joining has it. `sizes` has the readings in each sweep, and
// `first_step` is none if it has no steps.
data Modeled { first_step: Int?, origin: Int, has_stop: Bool, sizes: List<Int>, is_aborted: Bool }

fn Modeled.goes_on_into(self, next: Modeled, step_count: Int) -> Bool {
  @first_step is not none
    and @origin == next.origin
    and @sizes.size + next.sizes.size <= step_count
    and not @is_aborted
    and @sizes.all(size => {
      not (@has_stop and @origin + size - 1 < 3)
        and (@sizes + next.sizes).all(other => size >= other)
    })
}

test "a run goes on into the next just when the rule for joining says, and never after it stopped" (
  parts: [Part; 5],
  more_steps: StepCount,
  plans_stop: Bool,
  is_by_hand: Bool,
) {
  step_count = more_steps + 1
  var text = "", modeled = List<Modeled>(), expected = List<Text>()
  var sample = 0, temperature = 300, planned_from = 1, origin = 0, current = "Id"
  for at, part in parts {
    match part.difference {
      some(:new_sample) => sample += 1
      some(:new_temperature) => temperature += 10
      some(:other_plan) => planned_from += 10
      some(:other_columns) => current = "I{at}"
      some(:other_start) => origin = 1 - origin
      some(:sets_gate) | none => {}
    }

    is_set = part.difference == :sets_gate
    has_settings = at == 0 or part.repeats_settings or part.difference == :other_plan
    text.add("Time: 10:3{at}\nSample: S{sample}\nT = {temperature} K\n")
    if has_settings and not is_by_hand {
      text.add("Vg Start={planned_from} Step=1 Count={step_count}\n")
    }

    if has_settings and plans_stop { text.add("Vd Stop=3\n") }
    if is_set { text.add("Gate = 7 V\n") }
    text.add("Vd,{current}\n")

    var sizes: List<Int> = if part.is_double { [4] } else { [] }
    sizes.push(if part.ending == :short { 3 } else { 4 })
    for size in sizes {
      for point in 0..size { text.add("{origin + point},{scattered(text.size)}\n") }
    }

    own = Modeled {
      first_step: if is_set {
        none
      } else if is_by_hand {
        1
      } else if has_settings {
        planned_from
      } else {
        none
      },
      origin,
      has_stop: has_settings and plans_stop,
      sizes,
      is_aborted: part.ending == :aborted,
    }

    if own.is_aborted { text.add("Aborted by user\n") }
    if edit modeled.last() is some(run)
        and (part.difference is none | some(:other_start)
          or (is_by_hand and part.difference == :other_plan))
        and (run.has_stop or not own.has_stop)
        and run.goes_on_into(own, step_count) {
      run.sizes.extend(own.sizes)
      run.is_aborted = own.is_aborted
    } else {
      modeled.push(own)
    }
  }

  for at, run in modeled {
    for sweep, size in run.sizes {
      step = run.first_step.map(first => "Vg={first + sweep}") else ""
      expected.push("run {at + 1}, sweep {sweep + 1}, {size} readings, {step}")
    }
  }

  listed = if is_by_hand { "Vg={["1", "2", "3", "4", "5"][..step_count].join(",")}" } else { "" }
  index = files_for(text, listed).get("index.csv") else panic("there's no index")
  expect index.map(entry => {
    step = cell(entry, "steps").words().filter(label => label.starts_with("Vg")).join("")
    "run {cell(entry, "run")}, sweep {cell(entry, "sweep")}, {cell(entry, "readings")} readings, {step}"
  }) == expected
}

test "a retry under the same settings starts at the first step, wherever its sweep had stopped" (
  drawn: Setup,
  has_points: Bool,
) {
  retry = Setup { ..drawn, step_count: 1, outer_count: 1, headings: :once, stop_after: 0 }
  size = retry.planned_points().size
  stopped = Setup { ..retry, stop_after: u8(size - 1 - Int(drawn.stop_after) % (size - 2)) }
  settings = "{if has_points { "Points = {size}" } else { "" }}\nVg Start=1 Stop=3 Step=1"
  lines = stopped.write_without_gate(settings).0 + retry.write_without_gate(settings).0
  found = readings_in(files_for(lines.join("\n") + "\n"))
  expect found.size == Int(stopped.stop_after) + size
  for at, (_, entry, _) in found {
    expect cell(entry, "run") == if at < stopped.stop_after { "1" } else { "2" }
    expect cell(entry, "steps") == "Vg=1"
  }
}
