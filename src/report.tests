// A model instrument writes exports whose curves are known, and the files have to agree with it.
import ./blocks
import ./curves
import ./encodings
import ./layout

type Points = Int where 3 <= it <= 12
type StepCount = Int where 1 <= it <= 4
type Route = one_way | there_and_back | turning_point_twice | short_return | short_loop
type Style = commas | tabs_with_units | spaces | tagged | three_letter_status
type Headings = once | for_each_step | every_seven_lines

// The measurement stops after `stop_after` readings, if it has more than that.
data Setup {
  points: Points,
  step_count: StepCount,
  route: Route,
  is_falling: Bool,
  is_read_back: Bool,
  style: Style,
  headings: Headings,
  stop_after: u8,
}

// The voltages are in mV and the current is in nA.
data Point {
  curve: Int,
  pass: Text,
  step: Int,
  drain: Int,
  gate: Int,
  current: Int,
  is_limited: Bool,
}

const compliance = 9000

// The positions in each pass of a sweep. A short route ends one point before its start.
fn Setup.passes(self) -> List<List<Int>> {
  outward = List.filled_by(@points, at => at)
  back = outward[..@points - 1].reversed()
  short = outward[1..@points - 1].reversed()
  match @route {
    :one_way => [outward]
    :there_and_back => [outward, back]
    :turning_point_twice => [outward, outward.reversed()]
    :short_return => [outward, short]
    :short_loop => [outward, back, outward[1..].map(at => -at), short.map(at => -at)]
  }
}

fn Setup.planned_points(self) -> List<Point> {
  var points = List<Point>(), curve = 0
  for step in 0..@step_count {
    for pass, positions in @passes() {
      curve += 1
      for position in positions {
        noise = if @is_read_back { points.size * points.size % 3 - points.size % 2 } else { 0 }
        current = 300 * position * (step + 1) + (points.size + 3).pow(3) * 37 % 211
        points.push(Point {
          curve,
          pass: if pass % 2 == 0 { "outward" } else { "return" },
          step,
          drain: (if @is_falling { 1000 - 500 * position } else { 500 * position }) + noise,
          gate: 1000 * step - 1000 - noise,
          current: min(current, compliance),
          is_limited: current >= compliance,
        })
      }
    }
  }

  points
}

table heading_in(style: Style) -> Str {
  :commas              => "Id (nA),Vg (mV),Vd (mV)"
  :tabs_with_units     => "Vd\tId\tVg"
  :spaces              => "  Vg    Vd    Id\n  mV    mV    nA"
  :tagged              => "DataName, Vd, Vg, Id, Status"
  :three_letter_status => "Vd,Vg,Id"
}

fn signed(number: Int, power: Int) -> Text {
  "{if number < 0 { "-" } else { "+" }}{number.abs()}.E{power}"
}

fn Point.line_in(self, style: Style) -> Text {
  mark = if @is_limited { "C" } else { "" }
  letter = if @is_limited { "C" } else { "N" }
  match style {
    :commas => "{@current}{mark},{@gate},{@drain}"
    :tabs_with_units => "{@drain} mV\t{@current}nA {mark}\t{@gate}mV"
    :spaces => "  {@gate}   {@drain}   {mark} {@current}"
    :tagged => "DataValue, {@drain}E-03, {@gate}E-03, {@current}E-09, {letter}"
    :three_letter_status =>
      "NCV{signed(@drain, -3)},NBV{signed(@gate, -3)},{letter}CI{signed(@current, -9)}"
  }
}

// Returns the export, and the line that each point is on.
fn Setup.write(self, points: [Point], settings: Str) -> (Text, List<Int>) {
  var text = "시료: A-7\n{settings}\n", lines = List<Int>()
  for at, point in points {
    has_heading = at == 0 or match @headings {
      :once => false
      :for_each_step => point.step != points[at - 1].step
      :every_seven_lines => at % 7 == 0
    }

    if has_heading { text.add("\n{heading_in(@style)}\n") }
    lines.push(text.count("\n") + 1)
    text.add("{point.line_in(@style)}\r\n")
  }

  (text, lines)
}

type Table = List<Map<Text, Text>>

fn files_for(bytes: [u8]) -> Map<Text, Table> {
  export = blocks.find(encodings.lines(bytes))
  split = curves.split_all(export.blocks, none)
  all = runs.of_blocks(split)
  notes = export.notes()
  var files = Map<Text, Table>()
  write_files(all, verdicts.judge_all(all, notes), notes, (name, text) => {
    expect not files.has(name)
    var reader = csv.named_reader(text, ','), rows: Table = []
    while reader.next() {
      rows.push(
        Map.of_pairs(
          List.filled_by(
            reader.row.size,
            at => (reader.names[at].cut(' ').0 + "", copy reader.row[at]),
          )
        )
      )
    }

    files[name] = rows
  })

  files
}

fn cell(row: Map<Text, Text>, title: Str) -> Text {
  row.get(title) else panic("there's no {title}")
}

// Each row of each curve, with its row in the index and that row's number.
fn readings_in(files: Map<Text, Table>) -> List<(Int, Map<Text, Text>, Map<Text, Text>)> {
  var found = List<(Int, Map<Text, Text>, Map<Text, Text>)>()
  for at, entry in files.get("index.csv") else panic("there's no index") {
    for row in files.get(cell(entry, "file")) else panic("a file is missing") {
      found.push((at + 1, entry, row))
    }
  }

  found
}

test "the files have the model's curves, lines, values and limits" (setup: Setup, has_plan: Bool) {
  planned = setup.planned_points()
  points =
    planned.first_items(if setup.stop_after == 0 { planned.size } else { Int(setup.stop_after) })
  per_sweep = planned.size / setup.step_count
  plan = if has_plan { "Points = {per_sweep}\nVAR2 Points = {setup.step_count}" } else { "" }
  (text, lines) = setup.write(points, plan)
  found = readings_in(files_for(text))
  expect found.size == points.size
  for at, (curve, entry, row) in found {
    point = points[at]
    expect cell(row, "line") == "{lines[at]}"
    expect cell(row, "Vd").to_float() == "{point.drain}e-3".to_float()
    expect cell(row, "Vg").to_float() == "{point.gate}e-3".to_float()
    expect cell(row, "Id").to_float() == "{point.current}e-9".to_float()
    expect (cell(row, "at_limit") == "yes") == point.is_limited

    // A turning point that was read twice, with nothing after it, doesn't show a return yet.
    is_undecided = setup.route is :turning_point_twice
      and at == points.size - 1
      and at % per_sweep == setup.points
    pass = if points.size == 1 { "unswept" } else { point.pass[..] }
    if not is_undecided { expect (curve, cell(entry, "pass")) == (point.curve, pass) }

    expect cell(entry, "run") == "1"
    if points.size > 2 { expect cell(entry, "swept").starts_with("Vd") }

    is_whole = points.size == planned.size
    is_evident = has_plan or (points.size > per_sweep and points.size % per_sweep != 0)
    status = cell(entry, "run_status")
    if is_whole and setup.step_count == 1 and setup.route is :short_return | :short_loop {
      expect status == "cut short"
    } else if is_whole {
      expect status == "complete"
        or (status == "unknown" and not has_plan and points.size == setup.points)
    }

    if not is_whole and is_evident { expect status.ends_with("cut short") }
  }
}

test "a damaged export still accounts for each line once" (setup: Setup, damage: List<(u16, u8)>) {
  var bytes = setup.write(setup.planned_points().first_items(20), "Stop = 2 V").0.into_bytes()
  for (position, byte) in damage { bytes[Int(position) % bytes.size] = byte }

  files = files_for(bytes)
  readings = readings_in(files).filter_map(((_, _, row)) => cell(row, "line").to_int())
  notes = (files.get("settings.csv") else []).filter_map(row => cell(row, "line").to_int())
  var expected = List<Int>()
  for at, kind in layout.classify(encodings.lines(bytes)) {
    if kind is not :filler { expected.push(at + 1) }
  }

  expect readings.is_sorted() and (readings + notes).sorted() == expected
}
