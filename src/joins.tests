import ./fixtures { scattered }
import ./runs
import ./samples

// The lines are separated by spaces. A line such as "0121" is short for a reading at each digit, H
// for the heading, P for a plan of three steps and T for the time.
fn export_of(text: Str) -> List<Text> {
  var lines = List<Text>()
  for word in text.words() {
    match word {
      "H" => lines.push("Vd,Id")
      "P" => lines.push("Vg Start=1 Stop=3 Step=1")
      "T" => lines.push("Time: 10:{10 + lines.size}")
      else => if word.bytes.first_items(1).all(byte => byte.is_digit()) and not word.has(',') {
        (digits, rest) = word.cut('+')
        for digit in digits.chars {
          current = scattered(lines.size)
          lines.push("{digit},{current}{rest.map(cell => ",{cell}") else ""}")
        }
      } else {
        lines.push(word.replace("~", " "))
      }
    }
  }

  lines
}

fn joined_blocks(text: Str, listed_steps: Str = "") -> List<SplitBlock> {
  lines = export_of(text)
  found = blocks.find(lines).blocks
  named = samples.divide(found, samples.find_changes(found, lines))
  join_runs(curves.split_all(named, none, schedules.parse(listed_steps)))
}

// Shows each run's curves as their sweep, "<" for a return pass, and the number of their readings.
fn runs_of(text: Str, listed_steps: Str = "") -> Text {
  joined = joined_blocks(text, listed_steps)
  runs.of_blocks(joined)
    .map(run => {
      run.curves
        .map(curve => {
          "{curve.place.sweep}{if curve.pass() == :back { "<" } else { ":" }}{curve.readings.size}"
        })
        .join(" ")
    })
    .join(" | ")
}

const together = "1:3 2:3"
const apart = "1:3 | 1:3"

test "a run goes on with or without a heading, and past a denial or a message" {
  between = each("T H", "T", "P", "Aborted:~No H", "Warning:~limit~at~Vd=2V H", "Step:2,Try:1 H")
  expect runs_of("P H 012 {between} 012") == together
}

test "a run takes in one run of the next block at a time, as far as its last step" {
  expect runs_of("P H 012 H 012012") == "1:3 2:3 3:3"
  expect runs_of("P H 012 T H 012 H 012 H 012") == "1:3 2:3 3:3 | 1:3"
  expect runs_of("P H 012012012 H 012 T H 012") == "1:3 2:3 3:3 | 1:3 2:3"
  expect runs_of("P H 012012 P H 012012 T H 012") == "1:3 2:3 | 1:3 2:3 3:3"
}

test "the plan may be repeated in other words, or in part" {
  again = each("Gate~Start=1000mV~Stop=3~Step=1.0", "Vgs~Start=1", "Vds~Stop=2", "VAR2~Points=3")
  expect runs_of("Vd~Stop=2 P H 012 {again} H 012") == together
}

test "another plan, even in part, or a value for the stepped quantity begins a run" {
  other = each(
    "Vg~Start=2",
    "Vg~Start=1~Stop=2~Step=1",
    "Vb~Start=1~Stop=3~Step=1",
    "P Vb~Start=1~Stop=3~Step=1",
    "VAR2~Points=2",
    "P Vd~Stop=5",
    "Points=4",
    "Gate=2",
    "P Vg=2V",
  )
  expect runs_of("Vd~Stop=2 P H 012 {other} H 012") == apart
}

test "a list by hand replaces the plans of both, but isn't a repeat of another quantity's" {
  expect runs_of("P H 012 Vg~Start=4~Step=1~Count=2 Dimension2,2 H 012", "Vg=1,2") == together
  expect runs_of("Vb=0 P H 012 T H 012", "Vb=1,2") == apart
}

test "a value in the settings has to be the same for runs to join, but needn't be repeated" {
  expect runs_of("T=300K P H 012 {each("T", "T=300K", "T=300.1K")} H 012") == together
  expect runs_of("T=300K P H 012 {each("T=77K", "Vb=1V")} H 012") == apart
}

test "a value or a name in a column has to be the same for runs to join" {
  (title, first, same, other) =
    each(("Vb", "1", "1.001", "2"), ("Ib", "1e-6", "1e-6", "2e-6"), ("Die", "D1", "D1", "D2"))
  heading = "Vd,Id,{title}"
  expect runs_of("P {heading} 012+{first} T {heading} 012+{same}") == together
  expect runs_of("P {heading} 012+{first} T {heading} 012+{other}") == apart
}

test "a changed current or frequency in the settings doesn't keep two runs apart" {
  (first, other) = each(("Ib=10uA", "Ib=20uA"), ("Frequency=1kHz", "Frequency=1MHz"))
  expect runs_of("{first} P H 012 {other} {each("", "P")} H 012") == together
}

test "a later sweep may be the first with a mark, or with a current that moves" {
  [marked] = joined_blocks("P H 012 T H 01 2+C") else panic("it's one run")
  expect marked.roles.by_column == [:swept, :measured, :status] and marked.columns.size == 3
  [moving] = joined_blocks("P H 0,0 1,0 2,0 T H 012") else panic("it's one run")
  expect moving.roles.by_column == [:swept, :measured]
}

test "any abort message keeps a run apart from its retry, and so does a torn line" {
  between = each("Aborted H", "T H Aborted H", "P H Aborted P H", "T H Aborted")
  expect runs_of("P H 012 {between} 012") == apart
  expect runs_of("P Vd,Id,Status 01 2+Aborted T Vd,Id,Status 012") == apart
  expect runs_of("P Vd(V),Id(A) 01 2,0.7Vd(V),Id(A) 012") == apart
  expect runs_of("P Vd,Id,Aborted 012+0 T Vd,Id,Aborted 012+0") == together
}

test "a sweep that falls short of its points, its return or another sweep keeps runs apart" {
  expect runs_of("{each("Points=4", "Mode=Dual")} P H 012 T H 012") == apart
  expect runs_of("P H 012 T H 01210") == "1:3 | 1:3 1<2"
  expect runs_of("P H 0121 T H 01210") == "1:3 1<1 | 1:3 1<2"
  expect runs_of("P H 012 T H 01 T H 012") == "1:3 2:2 | 1:3"
}

test "the planned points may be the whole run's, and divide the later sweeps too" {
  expect runs_of("Points=9 P H 012 T H 012") == together
  expect runs_of("Points=4 P H 0120 T H 0120") == "1:3 1<1 2:3 2<1"
  expect runs_of("Points=4 P H 0121 T H 01210121") == "1:3 1<1 2:3 2<1 3:3 3<1"
}

test "a later part begins a sweep, though it could have closed the return above" {
  expect runs_of("P H 0121 T {each("H", "")} 0") == "1:3 1<1 2:1"
}

test "an uneven sweep may start with noise that only shows beside the next" {
  expect runs_of("P H 0.0101,13 0.1,29 1.0001,34 T H 0.01,17 0.0999,49 1,68") == together
}

test "a return that stopped just short of its start isn't joined to its retry under the same settings" {
  expect runs_of("P H 0121 P {each("H", "")} 01210") == "1:3 1<1 | 1:3 1<2"
  expect runs_of("Points=5 P H 0121 Points=5 P H 0121") == "1:3 1<1 | 1:3 1<1"
  expect runs_of("P H 0121 P H 0121") == "1:3 1<1 2:3 2<1"
}
