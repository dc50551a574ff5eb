// Steps that come from the settings or from --steps.
import /src/fixtures { scattered }
import ./instrument { Setup }
import ./outputs { cell, files_for, readings_in }

test "each reading is labeled with the model's step, though only the settings give it" (
  drawn: Setup,
) {
  setup = Setup { ..drawn, outer_count: 1 }
  points = setup.taken_points()
  (lines, written_at) = setup.write_without_gate(setup.gate_plan())
  found = readings_in(files_for(lines.join("\n") + "\n"))
  expect found.size == points.size
  for at, (_, entry, row) in found {
    point = points[at]
    expect cell(row, "line") == "{written_at[at]}"
    expect cell(row, "Vd").to_float() == "{point.drain}e-3".to_float()
    expect cell(row, "Id").to_float() == "{point.current}e-9".to_float()
    expect (cell(row, "at_limit") == "yes") == point.is_limited
    expect cell(entry, "steps") == if points.size == 1 { "" } else { "Vg={point.step - 1}V" }
    expect (cell(entry, "run_status") == "complete")
      == (setup.is_whole() and not setup.has_lone_short_return())
  }
}

table Terminal | spellings: Str {
  drain        | "Vd|Vds|DrainV|Drain|Drain voltage"
  gate         | "Vg|Vgs|GateV|Gate|Gate voltage"
  collector    | "Vc|Vce"
  base         | "Vb|Vbe"
}

type LetterCase = as_listed | lower | upper

// One place where a voltage is named.
data Mention { which: u8, letters: LetterCase }

fn Mention.of(self, terminal: Terminal) -> Text {
  all = terminal.spellings.split('|').list()
  name = all[Int(@which) % all.size]
  match @letters {
    :as_listed => name
    :lower => name.lower_ascii()
    :upper => name.upper_ascii()
  }
}

type SweepPlan = unplanned | named(Mention) | by_channel

type Stepping = in_settings | by_hand | in_column(Mention) | set_once(Mention)

type SweepCount = Int where 1 <= it <= 3

// One voltage was to be swept from 0 to 3, at the steps 1, 2 and 3 of the other.
data Bench {
  swept: Terminal,
  other: Terminal,
  title: Mention,
  sweep_plan: SweepPlan,
  step_plan: [Mention; 2],
  stepping: Stepping,
  sweep_count: SweepCount,
  reaches_stop: Bool,
} where swept != other

fn Bench.export(self) -> Text {
  var text = match @sweep_plan {
    :unplanned => ""
    :named(mention) => "{mention.of(@swept)} Start=0 V Stop=3 V Step=1 V\n"
    :by_channel => "SMU1 Start=0 V Stop=3 V Step=1 V\n"
  }

  if @stepping is not :by_hand {
    text.add("{@step_plan[0].of(@other)} Start=1 V Step=1 V\n{@step_plan[1].of(@other)} Stop=3 V\n")
  }

  if @stepping is :set_once(mention) { text.add("{mention.of(@other)} = 1 V\n") }
  held = if @stepping is :in_column(mention) { ",{mention.of(@other)} (V)" } else { "" }
  text.add("{@title.of(@swept)} (V),Drain current (mA){held}\n")
  for step in 1..=@sweep_count {
    for point in 0..(if @reaches_stop { 4 } else { 3 }) {
      current = scattered(4 * step + point - 3)
      text.add("{point},{current}{if held.is_empty() { "" } else { ",{step}" }}\n")
    }
  }

  text
}

test "curves have their own steps, and runs their own verdicts, however a voltage is spelled" (
  bench: Bench,
) {
  stepped = bench.step_plan[0].of(bench.other)
  files =
    files_for(bench.export(), if bench.stepping is :by_hand { "{stepped}=1V,2V,3V" } else { "" })
  index = files.get("index.csv") else panic("there's no index")
  expect index.size == bench.sweep_count

  lacks_points = bench.sweep_plan is :named(_) and not bench.reaches_stop
  lacks_sweeps = bench.stepping is not :set_once(_) and bench.sweep_count < 3
  for at, entry in index {
    expect (cell(entry, "run_status") == "cut short") == (lacks_points or lacks_sweeps)
    expect cell(entry, "steps") == match bench.stepping {
      :in_settings | :by_hand => "{stepped}={at + 1}V"
      :in_column(mention) if bench.sweep_count > 1 => "{mention.of(bench.other)}={at + 1}V"
      :in_column(_) | :set_once(_) => ""
    }
  }
}
