import ./curves
import ./joins

// The lines are separated by spaces.
fn verdicts_of(lines: Str) -> List<Text> {
  judge_lines(lines.words().map(line => line.replace("~", " ")))
}

fn judge_lines(lines: [Text]) -> List<Text> {
  export = blocks.find(lines)
  split = joins.join_runs(curves.split_all(export.blocks, none))
  judge_all(runs.of_blocks(split), export.notes())
    .map(verdict => "{verdict.outcome.words}: {verdict.reason}")
}

const heading = "Vd,Vg,Id"

// Each digit of `drains` is a reading.
fn sweep(drains: Str, gate: Str = "1") -> Text {
  drains.bytes.map(digit => "{Char(digit)},{gate},{(Int(digit) * 7919).pow(2) % 1009}.5").join(" ")
}

test "a lone sweep is unknown, unless its settings say how far it goes" {
  expect verdicts_of("{heading} {sweep("012")}") == ["unknown: nothing says how far it should go"]
  expect verdicts_of("{each("Stop=2", "Points=3")} {heading} {sweep("012")}")
    == ["complete: it matches its settings"]
  expect verdicts_of("Stop=3 {heading} {sweep("012")}")
    == ["cut short: sweep 1 doesn't reach the planned stop at 3"]
  expect verdicts_of("Points=4 {heading} {sweep("012")}")
    == ["cut short: sweep 1 has 3 of 4 planned points"]
}

test "sweeps are compared with each other" {
  expect verdicts_of("{heading} {sweep("0123")} {sweep("0123", "2")}")
    == ["complete: its sweeps match each other"]
  expect verdicts_of("{heading} {sweep("0123")} {sweep(each("0", "01", "012"), "2")}")
    == ["cut short: sweep 2 stops before sweep 1 does"]
  expect verdicts_of("{heading} {sweep("01210")} {sweep(each("012", "0121"), "2")}")
    == ["cut short: sweep 2 stops before sweep 1 does"]
}

test "a return should get back to its start" {
  expect verdicts_of("{heading} {sweep(each("01210", "012101210", "01210123210"))}")
    == ["complete: it returns to its start"]
  expect verdicts_of("Stop=3 {heading} {sweep("01232")}")
    == ["cut short: the return doesn't get back to its start"]
  expect verdicts_of("Mode=Dual Stop=2 {heading} {sweep("012")}")
    == ["cut short: sweep 1 lacks its planned return"]
}

test "planned steps may be missing" {
  two = "{heading} {sweep("012")} {sweep("012", "2")}"
  expect verdicts_of("Dimension2,3 {two}") == ["cut short: it has 2 of 3 planned sweeps"]
  expect verdicts_of("Vg_Stop=3 {two}") == ["cut short: Vg doesn't reach the planned stop at 3"]
  expect verdicts_of("Vg_Stop=2 Stop=2 {heading} {sweep("012")}")
    == ["cut short: Vg doesn't reach the planned stop at 2"]
}

test "steps that each have a block aren't cut short" {
  start = "Vg_Stop=2 Stop=2 {heading}"
  expect verdicts_of("{start} {sweep("012")} {start} {sweep("012", "2")}")
    .all(verdict => verdict.starts_with("complete"))
}

test "a block isn't the next step if it starts over, or only differs by noise" {
  start = "Vg_Stop=3 Stop=2 {heading}"
  next = each("1", "2", "2.001")
  expect verdicts_of("{start} {sweep("012", "2")} {start} {sweep("012", next)}")[0]
    == "cut short: Vg doesn't reach the planned stop at 3"
}

test "an outer step may lack some inner ones" {
  lines = ["1,5", "2,5", "3,5", "1,6", "2,6"].map(steps => sweep("012", steps)).join(" ")
  expect verdicts_of("Vd,Vg,Vb,Id {lines}") == ["cut short: a step of Vb has 2 of 3 sweeps"]
}

test "another run only raises a doubt, and only if it started the same way" {
  expect verdicts_of("{heading} {sweep("012")} {heading} {sweep("0123")}")[0]
    == "possibly cut short: it stops before run 2 does"
  expect verdicts_of("{heading} {sweep("123")} {heading} {sweep("01234")}")[0]
    .starts_with("unknown")
  expect verdicts_of("{heading} {sweep("012")} {heading} {sweep("012")}")[0]
    == "complete: it matches another run"
  expect verdicts_of("Stop=2 {heading} {sweep("012")} Stop=3 {heading} {sweep("0123")}")[0]
    .starts_with("complete")
  expect verdicts_of("{heading} {sweep("012")} {sweep("012", "2")} {sweep("012")}")[1]
    == "possibly cut short: it has 1 of the 2 sweeps that run 1 has"
}

test "the instrument may say that it was stopped" {
  expect verdicts_of("{heading} {sweep("01210")} {each("Measurement~aborted", "측정~중단")}")
    == ["cut short: line 7 says that it was stopped"]
  expect verdicts_of("{heading} {sweep("01210")} Aborted:~no")[0].starts_with("complete")
}

test "a run that's aborted just before it's back at its start doesn't join the next" {
  expect verdicts_of("{heading} {sweep("0121")} Aborted {heading} {sweep("01210")}")
    == ["cut short: line 6 says that it was stopped", "complete: it returns to its start"]
}

test "a run that ends just before it's back at its start doesn't join the next past a heading" {
  expect verdicts_of("{heading} {sweep("0121")} {heading} {sweep("01210")}")
    == ["cut short: the return doesn't get back to its start", "complete: it returns to its start"]
}

test "a message that's taken for a heading still counts, but a column's name doesn't" {
  expect verdicts_of("Vd~Id 0~1 1~3 2~4 Try=2 Measurement~aborted 0~1 1~3 2~4")[0]
    == "cut short: line 6 says that it was stopped"
  expect verdicts_of("{heading} {sweep("01210")} Vd,Id,Aborted 0,1,0 1,3,0")[0]
    == "complete: it returns to its start"
}

test "a last reading isn't incomplete for a quantity that wasn't measured" {
  expect verdicts_of("Stop=3 {heading} {sweep("012")} 3,1,9.91E37")
    == ["complete: it matches its settings"]
}

test "a torn or lone reading raises a doubt" {
  expect verdicts_of("Stop=3 {heading} {sweep("012")} {each("3,1", "3,1,1.2E-")}")
    == ["possibly cut short: its last reading is incomplete"]
  expect verdicts_of("{heading} {sweep("0")}") == ["possibly cut short: it has only one reading"]
}

table Message      | text: Str                         | is_abort: Bool {
  by_user          | "Measurement aborted by user"     | true
  at_zero          | "Aborted at Vg = 3 V, Vd = 0 V"   | true
  not_finished     | "Aborted: sweep not finished"     | true
  no_contact       | "INTERRUPTED: no contact"         | true
  output_off       | "Stopped by user, output off"     | true
  after_no         | "Completed: No, Aborted: Yes"     | true
  like_a_heading   | "Aborted at high voltage current" | true
  no_answer        | "측정 중단: 응답 없음"            | true
  denied           | "Aborted: No"                     | false
  zero             | "Aborted = 0"                     | false
  not_aborted      | "Not aborted"                     | false
  denied_in_korean | "중단 없음"                       | false
  stop_condition   | "중단 조건: 10 mA"                | false
  end_time         | "End time: 10:32"                 | false
  sentence         | "It is in the log"                | false
  operator         | "Operator,Kim"                    | false
  blank            | ""                                | false
}

// What follows the lines after a run. A message after a heading isn't that run's.
table Sequel    | lines: Str {
  end_of_file   | ""
  another_run   | "Vd,Vg,Id 0,1,5 1,1,7 0,1,6"
  no_heading    | "Try=2 0,1,5 1,1,7 0,1,6"
  late_message  | "Vd,Vg,Id Aborted 0,1,5 1,1,7 0,1,6"
  empty_run     | "Vd,Vg,Id Aborted Vd,Vg,Id 0,1,5 1,1,7 0,1,6"
  other_columns | "No,Vb,Ib Aborted"
}

test "a run is cut short by the first abort message before the next heading or reading" (
  messages: List<Message>,
  sequel: Sequel,
) {
  lines = "{heading} {sweep("01210")}".words().map(line => copy line)
    + messages.map(message => copy message.text)
    + sequel.lines.words().map(line => copy line)
  expect judge_lines(lines)[0]
    == if messages.find_where(message => message.is_abort) is some(at) {
      "cut short: line {7 + at} says that it was stopped"
    } else {
      "complete: it returns to its start"
    }
}

test "a run isn't complete for matching one that was cut short" {
  same = "{heading} {sweep("012")}"
  expect verdicts_of(each("{same} Aborted {same}", "Stop=5 {same} Try=2 {same}"))[1]
    == "unknown: nothing says how far it should go"
}

table Ending  | above: Str | below: Str {
  unexplained | ""         | ""
  aborted     | ""         | "Aborted"
  under_plan  | "Stop=5"   | ""
  as_planned  | "Stop=2"   | ""
}

test "a lone sweep is complete just when an equal one shows no sign of stopping" (
  endings: [Ending; 3],
) {
  lines = endings.map(ending => "Try=1 {ending.above} {heading} {sweep("012")} {ending.below}")
  unstopped = endings.count(ending => ending is :unexplained | :as_planned)
  for at, verdict in verdicts_of(lines.join(" ")) {
    expect verdict.cut(':').0 == match endings[at] {
      :unexplained => if unstopped > 1 { "complete" } else { "unknown" }
      :aborted | :under_plan => "cut short"
      :as_planned => "complete"
    }
  }
}

test "an aborted return doesn't join the next run, though no heading is between them" {
  expect verdicts_of("{heading} {sweep("0121")} Aborted {sweep("01210")}")
    == ["cut short: line 6 says that it was stopped", "complete: it returns to its start"]
  expect verdicts_of("{heading} {sweep("01")} Interrupted {sweep("23210")}")
    == ["complete: it returns to its start"]
}

test "an abort message counts if it starts with a number, or is on the last reading's line" {
  expect verdicts_of("{heading} {sweep("01210")} -410,Sweep~interrupted")
    == ["cut short: line 7 says that it was stopped"]
  expect verdicts_of("{heading},Status {sweep("01210")},Aborted")
    == ["cut short: line 6 says that it was stopped"]
}

// 중단 also means the middle one of three.
test "a name that a whole sweep has isn't an abort message" {
  expect verdicts_of("Vd,Site,Id {sweep("012", "상단")} {sweep("012", "중단")}")
    == ["complete: its sweeps match each other"]
}

type Taken = Int where 3 <= it <= 7

test "a run that's aborted and tried again ends at the message, wherever it stopped" (
  taken: Taken,
  code: u8?,
  has_heading: Bool,
) {
  whole = "0123210"
  message = if code is some(number) { "{number},Aborted" } else { "Aborted" }
  again = if has_heading { heading } else { "" }
  expect verdicts_of("{heading} {sweep(whole[..taken])} {message} {again} {sweep(whole)}")
    == ["cut short: line {taken + 2} says that it was stopped", "complete: it returns to its start"]
}

test "a whole run isn't cut short for a swept cell that failed at a sweep's end" {
  expect verdicts_of("{heading} {sweep("012")} N/A,1,7.5 {sweep("0123", "2")}")
    == ["complete: its sweeps match each other"]
}

test "steps in the settings give the count of sweeps, unless they're unknown" {
  two = "Vd,Id 0,1 1,8 2,9 0,2 1,5 2,11"
  expect verdicts_of("Vg~Start=1~Stop=2~Step=1 {two} Try=2 {two} 0,3 1,4 2,17")[0]
    == "complete: its sweeps match each other"
  expect verdicts_of("Vg~Start=1~Stop=2~Step=0.3 {two} Try=2 {two} 0,3 1,4 2,17")[0]
    == "possibly cut short: it has 2 of the 3 sweeps that run 2 has"
  expect verdicts_of("Vg~Start=1~Stop=2~Step=1 {each("Dimension2,3", "VAR2~Points=3")} {two}")
    == ["cut short: it has 2 of 3 planned sweeps"]
}

test "an abort on a reading's line ends its run, though each sweep has a heading" {
  table = "Vd,Id,Status 0,1 1,8 2,9"
  expect verdicts_of("Vg~Start=1~Stop=2~Step=1 {table},Aborted {table}")
    == ["cut short: line 5 says that it was stopped", "cut short: it has 1 of 2 planned sweeps"]
}

test "a plan in capitals still judges a column in capitals" {
  unit = each("MA", "UA", "NA", "PA")
  rest = "{each("", "~")}{unit} IF({unit}),VG,VF {sweep("012")}"
  expect verdicts_of("STOP=2{rest}") == ["complete: it matches its settings"]
  expect verdicts_of("STOP=3{rest}")[0].starts_with("cut short")
}

test "USER ABORT and 측정 중지 are abort messages" {
  expect verdicts_of("{heading} {sweep("01210")} {each("USER~ABORT", "측정~중지")}")
    == ["cut short: line 7 says that it was stopped"]
}

test "USER ABORT and 측정 중지 do just what Aborted does, wherever they stand" (place: u8) {
  words = each("USER ABORT", "user abort", "User Abort", "측정 중지")
  padding = each("_", "  _ ", "_,,", `"_"`, "# _")
  separator = each(",", " ")
  lines =
    "Vd,Id 0,1 1,8 2,9 1,7 0,2 Vd,Id 0,3 1,5 2,11".words().map(line => line.replace(",", separator))
  at = Int(place) % (lines.size + 1)
  expect judge_lines(lines[..at] + [padding.replace("_", words)] + lines[at..])
    == judge_lines(lines[..at] + [padding.replace("_", "Aborted")] + lines[at..])
}
