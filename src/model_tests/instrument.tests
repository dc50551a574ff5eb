// A model instrument writes exports whose curves are known. The tests in this folder run those
// through all the stages, and the files have to agree with it.
import /src/fixtures { scattered }
import ./outputs { Row, cell }

type Points = Int where 3 <= it <= 12

pub type StepCount = Int where 1 <= it <= 4

type OuterCount = Int where 1 <= it <= 3

type Route = one_way | there_and_back | turning_point_twice | short_return | short_loop

pub type Style = commas | tabs_with_units | spaces | tagged | three_letter_status

pub type Headings = once | for_each_step | every_seven_lines

// The measurement stops after `stop_after` readings, if it has more than that. If `outer_count` is
// over 1, there's a column for Vb, and all the steps of Vg are taken at each of its steps.
pub data Setup {
  points: Points,
  step_count: StepCount,
  outer_count: OuterCount,
  route: Route,
  is_falling: Bool,
  is_read_back: Bool,
  style: Style,
  headings: Headings,
  stop_after: u8,
}

// The voltages are in mV and the current is in nA.
pub data Point {
  curve: Int,
  pass: Text,
  step: Int,
  drain: Int,
  gate: Int,
  body: Int?,
  current: Int,
  is_limited: Bool,
}

const compliance = 9000

// The positions in each pass of a sweep. A short route ends one point before its start.
pub fn Setup.passes(self) -> List<List<Int>> {
  outward = List.filled_by(@points, at => at)
  back = outward[..@points - 1].reversed()
  short = outward[1..@points - 1].reversed()
  match @route {
    :one_way => [outward]
    :there_and_back => [outward, back]
    :turning_point_twice => [outward, outward.reversed()]
    :short_return => [outward, short]
    :short_loop => [outward, back, outward[1..].map(at => -at), short.map(at => -at)]
  }
}

pub fn Setup.sweep_count(self) -> Int { @step_count * @outer_count }

pub fn Setup.planned_points(self) -> List<Point> {
  var points = List<Point>(), curve = 0
  for step in 0..@sweep_count() {
    for pass, positions in @passes() {
      curve += 1
      for position in positions {
        noise = if @is_read_back { points.size * points.size % 3 - points.size % 2 } else { 0 }
        current = 300 * position * (step + 1) + scattered(points.size)
        points.push(Point {
          curve,
          pass: if pass % 2 == 0 { "outward" } else { "return" },
          step,
          drain: (if @is_falling { 1000 - 500 * position } else { 500 * position }) + noise,
          gate: 1000 * (step % @step_count) - 1000 - noise,
          body: if @outer_count > 1 { 2000 * (step / @step_count + 1) + noise } else { none },
          current: min(current, compliance),
          is_limited: current >= compliance,
        })
      }
    }
  }

  points
}

pub fn Setup.taken_points(self) -> List<Point> {
  var points = @planned_points()
  if @stop_after > 0 { points.truncate(@stop_after) }
  points
}

pub fn Setup.is_whole(self) -> Bool { @taken_points().size == @planned_points().size }

// Whether the readings alone show that it stopped: in a later sweep, or in a later step of Vb.
pub fn Setup.is_visibly_short(self) -> Bool {
  taken = @taken_points().size
  per_sweep = @passes().sum(pass => pass.size)
  [per_sweep, per_sweep * @step_count].any(whole => taken > whole and taken % whole != 0)
}

pub fn Setup.has_lone_short_return(self) -> Bool {
  @sweep_count() == 1 and @route is :short_return | :short_loop
}

pub fn Setup.plan(self) -> Text {
  outer = if @outer_count > 1 { "\nVb Stop = {2 * @outer_count} V" } else { "" }
  "Points = {@passes().sum(pass => pass.size)}\nVAR2 Points = {@step_count}{outer}"
}

table heading_in(style: Style, is_nested: Bool) -> Str {
  :commas              | false => "Id (nA),Vg (mV),Vd (mV)"
  :commas              | true  => "Id (nA),Vg (mV),Vd (mV),Vb (mV)"
  :tabs_with_units     | false => "Vd\tId\tVg"
  :tabs_with_units     | true  => "Vb\tVd\tId\tVg"
  :spaces              | false => "  Vg    Vd    Id\n  mV    mV    nA"
  :spaces              | true  => "  Vg    Vb    Vd    Id\n  mV    mV    mV    nA"
  :tagged              | false => "DataName, Vd, Vg, Id, Status"
  :tagged              | true  => "DataName, Vd, Vb, Vg, Id, Status"
  :three_letter_status | false => "Vd,Vg,Id"
  :three_letter_status | true  => "Vd,Vg,Id,Vb"
}

pub fn Setup.heading(self) -> Str { heading_in(@style, @outer_count > 1) }

fn signed(number: Int, power: Int) -> Text {
  "{if number < 0 { "-" } else { "+" }}{number.abs()}.E{power}"
}

pub fn Point.line_in(self, style: Style) -> Text {
  mark = if @is_limited { "C" } else { "" }
  letter = if @is_limited { "C" } else { "N" }
  body = @body.map(value => match style {
    :commas => ",{value}"
    :tabs_with_units => "{value} mV\t"
    :spaces => "{value}   "
    :tagged => "{value}E-03, "
    :three_letter_status => ",NDV{signed(value, -3)}"
  }) else ""

  match style {
    :commas => "{@current}{mark},{@gate},{@drain}{body}"
    :tabs_with_units => "{body}{@drain} mV\t{@current}nA {mark}\t{@gate}mV"
    :spaces => "  {@gate}   {body}{@drain}   {mark} {@current}"
    :tagged => "DataValue, {@drain}E-03, {body}{@gate}E-03, {@current}E-09, {letter}"
    :three_letter_status =>
      "NCV{signed(@drain, -3)},NBV{signed(@gate, -3)},{letter}CI{signed(@current, -9)}{body}"
  }
}

// Returns the export, and the line that each point is on.
pub fn Setup.write(self, points: [Point], settings: Str) -> (Text, List<Int>) {
  var text = "시료: A-7\n{settings}\n"
  lines = @append(edit text, points)
  (text, lines)
}

pub fn Setup.append(self, edit text: Text, points: [Point]) -> List<Int> {
  var lines = List<Int>(), line = text.count("\n")
  for at, point in points {
    has_heading = at == 0 or match @headings {
      :once => false
      :for_each_step => point.step != points[at - 1].step
      :every_seven_lines => at % 7 == 0
    }

    heading = if has_heading { "\n{@heading()}\n" } else { "" }
    line += heading.count("\n") + 1
    lines.push(line)
    text.add("{heading}{point.line_in(@style)}\r\n")
  }

  lines
}

// The model's export without its column for Vg, and the line that each point is on.
pub fn Setup.write_without_gate(self, settings: Str) -> (List<Text>, List<Int>) {
  (text, written_at) = Setup { ..self, style: :commas }.write(@taken_points(), settings)
  lines = text.lines().map(line => if line.split(',').list() is [current, _, drain] {
    "{current},{drain}"
  } else {
    copy line
  })

  (lines, written_at)
}

pub fn Setup.gate_plan(self) -> Text {
  "Points = {@passes().sum(pass => pass.size)}\nVg Start=-1 V Step=1000 mV Stop={@step_count - 2}"
}

// One of several runs in a file.
pub data Appended { setup: Setup, has_plan: Bool, is_aborted: Bool }

pub type Session = List<Appended> where 2 <= it.size <= 3

// The rows of one run have to be the model's points, which were written on `lines`. A lone reading
// is only known to be swept from a longer run with the same columns.
pub fn Setup.expect_rows(self, found: [Row], lines: [Int], has_longer_neighbor: Bool = false) {
  points = @taken_points()
  per_sweep = @passes().sum(pass => pass.size)
  expect found.size == points.size
  for at, (curve, entry, row) in found {
    point = points[at]
    expect cell(row, "line") == "{lines[at]}"
    expect cell(row, "Vd").to_float() == "{point.drain}e-3".to_float()
    expect cell(row, "Vg").to_float() == "{point.gate}e-3".to_float()
    expect row.get("Vb")?.to_float() == (point.body.map(body => "{body}e-3".to_float()) else none)
    expect cell(row, "Id").to_float() == "{point.current}e-9".to_float()
    expect (cell(row, "at_limit") == "yes") == point.is_limited

    // A turning point that was read twice, with nothing after it, doesn't show a return yet.
    is_undecided =
      @route is :turning_point_twice and at == points.size - 1 and at % per_sweep == @points
    pass = if points.size == 1 and not has_longer_neighbor { "unswept" } else { point.pass[..] }
    if not is_undecided {
      expect (curve - found[0].0 + 1, cell(entry, "pass")) == (point.curve, pass)
    }

    expect cell(entry, "sweep") == "{point.step + 1}"
    if points.size > 2 { expect cell(entry, "swept").starts_with("Vd") }
  }
}

// The steps that label a curve are those that moved in the run, with the outer one first.
pub fn Setup.expect_labels(self, found: [Row]) {
  points = @taken_points()
  last = points[points.size - 1]
  for at, (curve, entry, row) in found {
    if at > 0 and curve == found[at - 1].0 { continue }
    var names = List<Str>()
    if last.step >= @step_count { names.push("Vb") }
    if last.step > 0 and @step_count > 1 { names.push("Vg") }
    labels = cell(entry, "steps").words().map(label => copy label)
    expect labels.map(label => label.cut('=').0) == names
    for label in labels {
      (name, value) = label.cut('=')
      expect value?.trim_suffix("V").to_float() == cell(row, name).to_float()
    }
  }
}
