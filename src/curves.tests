import ./fixtures { scattered }

// The lines are separated by spaces. Shows each curve as RUN.SWEEP, "<" for a return pass, and the
// number of its readings.
fn curves_of(lines: Str, swept_name: Str? = none) -> Text {
  export = blocks.find(lines.words().map(line => copy line))
  split_all(export.blocks, swept_name)
    .map(block => {
      block.curves
        .map(curve => {
          mark = if curve.pass() == :back { "<" } else { ":" }
          "{curve.place.run}.{curve.place.sweep}{mark}{curve.readings.size}"
        })
        .join(" ")
    })
    .join(" | ")
}

const heading = "Vd,Vg,Id"

fn sweep_at(gate: Int) -> Text { "0,{gate},1.3 1,{gate},2.9 2,{gate},3.4" }

test "each step is a sweep of one run, whether or not it has a heading" {
  between = each("", heading)
  expect curves_of("{heading} {sweep_at(1)} {between} {sweep_at(2)} {between} {sweep_at(3)}")
    == "0.1:3 0.2:3 0.3:3"
}

test "a run ends when its steps begin again" {
  expect curves_of("{heading} {sweep_at(1)} {sweep_at(2)} {each("", heading)} {sweep_at(1)}")
    == "0.1:3 0.2:3 1.1:3"
}

test "steps may go up and come back down" {
  expect curves_of("{heading} {[1, 2, 3, 2, 1].map(sweep_at).join(" ")}")
    == "0.1:3 0.2:3 0.3:3 0.4:3 0.5:3"
}

test "a heading between sweeps starts a run, unless it's the top of a page" {
  expect curves_of("{heading} {sweep_at(1)} {heading} {sweep_at(1)}") == "0.1:3 1.1:3"
  expect curves_of("{heading} {sweep_at(1)} {sweep_at(2)} {heading} {sweep_at(3)}")
    == "0.1:3 0.2:3 1.1:3"
  expect curves_of("{heading} {sweep_at(1)} {heading} 0,1,1.3 1,1,2.9 {heading} 2,1,3.4")
    == "0.1:3 0.2:3"
}

test "a return pass is its own curve, even under its own heading" {
  expect curves_of("{heading} {sweep_at(1)} {each("", heading)} 2,1,3.5 1,1,3.1 0,1,1.4")
    == "0.1:3 0.1<3"
}

test "a sweep that goes back at a new step is an outward pass" {
  expect curves_of("{heading} {sweep_at(1)} 2,2,3.5 1,2,3.1 0,2,1.4") == "0.1:3 0.2:3"
}

test "a step that stopped at its first reading is still a curve" {
  expect curves_of("{heading} {sweep_at(1)} 0,2,1.4 {sweep_at(3)}") == "0.1:3 0.2:1 0.3:3"
}

test "one reading back at the start of each step is its return" {
  expect curves_of("{heading} {sweep_at(1)} 0,1,1.4 {sweep_at(2)} 0,2,1.2")
    == "0.1:3 0.1<1 0.2:3 0.2<1"
}

test "a very short block is swept like its neighbors" {
  export =
    blocks.find("Vg,Vd,Id 1,0,1.3 Try=2 1,0,1.3 1,1,2.9 1,2,3.4".words().map(line => copy line))
  expect split_all(export.blocks, none).map(block => block.roles.axis?.column) == [1, 1]
}

test "the user can choose the swept column" {
  expect curves_of("Vd,Id 0,1.3 1,2.9 2,4.1 3,3.0") == "0.1:4"
  expect curves_of("Vd,Id 0,1.3 1,2.9 2,4.1 3,3.0", swept_name: "id") == "0.1:3 0.1<1"
}

expect curves_of("Vd,Id 1,1.3 1,2.9 1,1.2 1,1.7 1,0.1 1,4.4 1,3.8") == "0.1:7"

// Each digit is a reading, with 4 as the start.
table Route   | digits: Str {
  one_way     | "4567"
  closed      | "4567654"
  short       | "456765"
  short_twice | "445566776655"
  both_signs  | "456543234"
  short_loop  | "45654323"
}

table Stepped | title: Str {
  exact       | "Vg"
  fine        | "Vg"
  noisy       | "Vg"
  current     | "Ib"
  name        | "Die"
}

fn Stepped.text(self, step: Int, line: Int) -> Text {
  match self {
    :exact => "{step}"
    :fine => "100.00{step}"
    :noisy => "{step}.00{line % 2}"
    :current => "{step}e-6"
    :name => "D{step}"
  }
}

type ReadingCount = Int where 2 <= it <= 12

// Which cells fail, from any reading on: up to three stepped ones, a swept one, or one of each.
type Failure = stepped(u8, FailureLength) | swept(u8) | both(u8)
type FailureLength = Int where 0 <= it <= 3

// Whether the swept and the stepped cell fail at this reading.
fn Failure.at(self, at: Int, total: Int) -> (Bool, Bool) {
  match self {
    :stepped(from, length) => (false, 0 <= at - Int(from) % total < length)
    :swept(from) => (at == Int(from) % total, false)
    :both(from) => (at == Int(from) % total, at == Int(from) % total)
  }
}

// Each step stops after its count of readings.
data Family { route: Route, stepped: Stepped, counts: [ReadingCount; 4], failure: Failure }

fn Family.expect_steps_apart(self, swept_name: Str?, current: fn(Int) -> Int) {
  total = @counts.sum(count => min(count, @route.digits.size))
  var lines: List<Text> = ["Vd,{@stepped.title},Id"], step_of_line = Map<Int, Int>()
  for step, count in @counts {
    for digit in @route.digits.bytes.first_items(count) {
      (swept_fails, stepped_fails) = @failure.at(lines.size - 1, total)
      drain = if swept_fails { "ERR" } else { "{Char(digit)}" }
      held = if stepped_fails { "N/A" } else { @stepped.text(step + 1, lines.size) }
      lines.push("{drain},{held},{current(lines.size)}e-9")
      step_of_line[lines.size] = step
    }
  }

  [block] = split_all(blocks.find(lines).blocks, swept_name) else panic("it's one table")
  expect block.roles.by_column[..2] == [:swept, :stepped]
  if swept_name is none { expect block.roles.by_column[2] is :measured }
  for curve in block.curves {
    expect Set.of(curve.readings.map(reading => step_of_line.get(reading.line))).size == 1
  }
}

test "readings at different steps never share a curve, wherever each sweep stops" (family: Family) {
  family.expect_steps_apart("Vd", line => line)
}

// With no whole sweep, Vg may move more than Vd does, and only the user can say which was swept.
test "steps never share a curve if the swept column has to be found" (family: Family, whole: u8) {
  var longer = copy family
  longer.counts[whole % 4] = 12
  longer.expect_steps_apart(none, scattered)
}

// Each digit of `drains` is a reading, with the same place in `gates` as its step. A ? has failed.
fn curves_at(drains: Str, gates: Str) -> Text {
  lines = List.filled_by(drains.size, at => {
    "{drains[at..=at]},{gates[at..=at]},{scattered(at)}".replace("?", "N/A")
  })

  curves_of("{heading} {lines.join(" ")}".replace("_", ""))
}

test "a reading whose stepped cell failed goes where the other steps show that it belongs" {
  expect curves_at(
    "012101210121",
    each("?11122223333", "111?22223333", "1111?2223333", "1111????3333"),
  ) == "0.1:3 0.1<1 0.2:3 0.2<1 0.3:3 0.3<1"
  expect curves_at("0121001210", each("1111?22222", "11111?2222", "111112222?"))
    == "0.1:3 0.1<2 0.2:3 0.2<2"
  expect curves_at("012101210", "11112222?") == "0.1:3 0.1<1 0.2:3 0.2<1 0.3:1"
}

test "a reading that could belong to either step joins neither" {
  expect curves_at("012101210", "1111?2222") == "0.1:3 0.1<1 0.2:1 0.3:2 0.3<1 0.3:1"
}

test "a swept cell that failed inside an even pass changes no curve" {
  drains = each("?12321012321", "0?2321012321", "01?321012321", "0123?1012321", "??2321012321")
  expect curves_at(drains, "111111222222") == "0.1:4 0.1<2 0.2:4 0.2<2"
}

test "steps stay apart though the first swept cells failed, up to a turn" {
  expect curves_at("??654323456543234565", "11111111222222223333").ends_with(":3 0.3<1")
}

test "a noisy step is found though a failed cell leaves no pass to judge it by" {
  expect curves_of("{heading} ERR,1.001,5 1,1.000,9 0,2.001,4 1,2.000,7 0,3.001,2 1,3.000,8", "Vd")
    == "0.1:2 0.2:2 0.3:2"
}

test "a current isn't stepped just because a failed cell leaves no pass to judge it by" {
  expect curves_at("0?2", "111") == "0.1:3"
  expect curves_at("0?01", "1122") == "0.1:2 0.2:2"
}

test "a stepped column may be written only when it changes" {
  expect curves_at("012012012012", "1_____2_____") == "0.1:3 0.2:3 0.3:3 0.4:3"
}

test "a step that stopped at its first reading isn't the end of a short return" {
  expect curves_of("{heading} {sweep_at(1)} 1,1,3.1 0,2,1.4") == "0.1:3 0.1<1 0.2:1"
  expect curves_of("{heading} {sweep_at(1)} 1,1,3.1 0,2,1.4 {sweep_at(3)}")
    == "0.1:3 0.1<1 0.2:1 0.3:3"
}

test "a return keeps its last reading if the stepped voltage only flickers there" {
  expect curves_of("{heading} {sweep_at(0)} 1,0,3.1 0,0.001,1.4 {sweep_at(1)} 1,1,3.1 0,1,1.4")
    == "0.1:3 0.1<2 0.2:3 0.2<2"
}

test "with short returns, a stepped voltage may flicker only where the sweep turns" {
  expect curves_of("{heading} {sweep_at(1)} 1,1.001,3.1 {sweep_at(2)} 1,2,3.2")
    == "0.1:3 0.1<1 0.2:3 0.2<1"
}

test "an uneven sweep may be read back with noise" {
  first = "0.0101,1,13 0.1000,1,29 1.0001,1,34 0.9999,1,36 0.1001,1,27 0.0099,1,11"
  second = "0.0100,2,17 0.0999,2,49 1.0000,2,68 1.0002,2,71 0.1002,2,45 0.0102,2,19"
  expect curves_of("{heading} {first} {second}") == "0.1:3 0.1<3 0.2:3 0.2<3"
}

// The points of a sweep, in mV.
table Spacing | points: Str {
  even        | "0 200 400 600 800"
  logarithmic | "10 32 100 316 1000"
  listed      | "0 50 200 500 1500"
}

table Return | positions: Str {
  no_return  | ""
  to_start   | "3210"
  from_turn  | "43210"
  ends_early | "321"
}

// Three whole sweeps, each at its own Vg.
data Whole { spacing: Spacing, back: Return }

// `write` gives the swept cell for a reading's position and its voltage in uV.
fn Whole.curves(self, write: fn(Int, Int) -> Text) -> Text {
  points = @spacing.points.words().filter_map(word => word.to_int())
  var lines = List<Text>()
  for gate in 1..=3 {
    for digit in "01234{@back.positions}".bytes {
      at = lines.size
      lines.push("{write(at, 1000 * points[digit - '0'])},{gate},{scattered(at)}")
    }
  }

  curves_of("Vd(uV),Vg,Id {lines.join(" ")}")
}

fn Whole.expected(self) -> Text {
  size = @back.positions.size
  [1, 2, 3].map(sweep => "0.{sweep}:5" + if size > 0 { " 0.{sweep}<{size}" } else { "" }).join(" ")
}

test "noise in the swept column changes no curve, however its points are spaced" (
  whole: Whole,
  noise: [i8; 30],
) {
  expect whole.curves((at, drain) => "{drain + noise[at]}") == whole.expected()
}

test "a list of only three voltages is still the sweep" {
  expect curves_at("014014014", "111222333") == "0.1:3 0.2:3 0.3:3"
}

type Rise = Int where 1 <= it <= 4

test "any short rising list is the sweep, if each step repeats it" (rises: [Rise; 2], extra: Rise) {
  drains = "0{rises[0]}{rises[0] + rises[1]}"
  steps = List.filled_by(extra + 2, at => at + 1)
  expect curves_at(drains.repeat(steps.size), steps.map(step => "{step}".repeat(3)).join(""))
    == steps.map(step => "0.{step}:3").join(" ")
}

test "a swept cell that failed at a sweep's start or end makes up no pass" {
  expect curves_at(each("0123?123", "012?0123"), "11112222") == "0.1:4 0.2:4"
  expect curves_at("012301?123", "1111223333") == "0.1:4 0.2:2 0.3:4"
}

test "a swept cell may fail anywhere in a run of whole sweeps" (whole: Whole, failed: u8) {
  total = 3 * (5 + whole.back.positions.size)
  expect whole.curves((at, drain) => if at == Int(failed) % total { "N/A" } else { "{drain}" })
    == whole.expected()
}

test "an even sweep may flicker only where it starts again" {
  first = "0,1,13 1,1,29 2,1,34 1,1,27 0,1,11"
  second = "0.001,2,17 {each("1", "1.00001")},2,49 2,2,68 1,2,45 0,2,19"
  expect curves_of("{heading} {first} {second}") == "0.1:3 0.1<2 0.2:3 0.2<2"
}

// Each digit of `drains` is a reading, and an H is a heading. The settings plan two steps.
fn scheduled_curves(drains: Str, points: Int? = none) -> Text {
  lines = List.filled_by(drains.size, at => if drains[at] == 'H' {
    "Vd,Id"
  } else {
    "{drains[at..=at]},{scattered(at)}"
  })

  planned = points.map(count => "Points={count}") else ""
  curves_of("{planned} Vg_Start=1,Stop=2,Step=1 Vd,Id {lines.join(" ")}")
}

test "with steps in the settings, a heading begins a run unless each sweep has one" {
  expect scheduled_curves("012H012") == "0.1:3 0.2:3"
  expect scheduled_curves("012H012012") == "0.1:3 1.1:3 1.2:3"
  expect scheduled_curves("0121H0121H0") == "0.1:3 0.1<1 0.2:3 0.2<1 0.3:1"
}

test "the points of a sweep or of a run say where each return ends" {
  expect scheduled_curves("01210121", each(4, 8)) == "0.1:3 0.1<1 0.2:3 0.2<1"
  expect scheduled_curves("0121001210", each(3, 4, 5, 10)) == "0.1:3 0.1<2 0.2:3 0.2<2"
  expect scheduled_curves("01210H01210", 4) == "0.1:3 0.1<2 0.2:3 0.2<2"
  expect scheduled_curves("01210H012100", 5) == "0.1:3 0.1<2 1.1:3 1.1<2 1.2:1"
  expect scheduled_curves("01210H121", 4) == "0.1:3 0.1<1 0.2:3 0.2<1"
  expect scheduled_curves("01200120", 4) == "0.1:3 0.1<1 0.2:3 0.2<1"
  expect scheduled_curves("01210", 4) == "0.1:3 0.1<1 0.2:1"
  expect scheduled_curves("01210", each(-1, 0, 1, 5, 8)) == "0.1:3 0.1<2"
  expect scheduled_curves("01210H01210121", 4) == "0.1:3 0.1<1 0.2:1 1.1:3 1.1<1 1.2:3 1.2<1"
}
