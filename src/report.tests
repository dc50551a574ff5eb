// A model instrument writes exports whose curves are known, and the files have to agree with it.
import ./encodings
import ./exports
import ./fixtures { scattered }
import ./layout
import ./measurements
import ./pipeline
import ./schedules

type Points = Int where 3 <= it <= 12
type StepCount = Int where 1 <= it <= 4
type OuterCount = Int where 1 <= it <= 3
type Route = one_way | there_and_back | turning_point_twice | short_return | short_loop
type Style = commas | tabs_with_units | spaces | tagged | three_letter_status
type Headings = once | for_each_step | every_seven_lines

// The measurement stops after `stop_after` readings, if it has more than that. If `outer_count` is
// over 1, there's a column for Vb, and all the steps of Vg are taken at each of its steps.
data Setup {
  points: Points,
  step_count: StepCount,
  outer_count: OuterCount,
  route: Route,
  is_falling: Bool,
  is_read_back: Bool,
  style: Style,
  headings: Headings,
  stop_after: u8,
}

// The voltages are in mV and the current is in nA.
data Point {
  curve: Int,
  pass: Text,
  step: Int,
  drain: Int,
  gate: Int,
  body: Int?,
  current: Int,
  is_limited: Bool,
}

const compliance = 9000

// The positions in each pass of a sweep. A short route ends one point before its start.
fn Setup.passes(self) -> List<List<Int>> {
  outward = List.filled_by(@points, at => at)
  back = outward[..@points - 1].reversed()
  short = outward[1..@points - 1].reversed()
  match @route {
    :one_way => [outward]
    :there_and_back => [outward, back]
    :turning_point_twice => [outward, outward.reversed()]
    :short_return => [outward, short]
    :short_loop => [outward, back, outward[1..].map(at => -at), short.map(at => -at)]
  }
}

fn Setup.sweep_count(self) -> Int { @step_count * @outer_count }

fn Setup.planned_points(self) -> List<Point> {
  var points = List<Point>(), curve = 0
  for step in 0..@sweep_count() {
    for pass, positions in @passes() {
      curve += 1
      for position in positions {
        noise = if @is_read_back { points.size * points.size % 3 - points.size % 2 } else { 0 }
        current = 300 * position * (step + 1) + scattered(points.size)
        points.push(Point {
          curve,
          pass: if pass % 2 == 0 { "outward" } else { "return" },
          step,
          drain: (if @is_falling { 1000 - 500 * position } else { 500 * position }) + noise,
          gate: 1000 * (step % @step_count) - 1000 - noise,
          body: if @outer_count > 1 { 2000 * (step / @step_count + 1) + noise } else { none },
          current: min(current, compliance),
          is_limited: current >= compliance,
        })
      }
    }
  }

  points
}

fn Setup.taken_points(self) -> List<Point> {
  var points = @planned_points()
  if @stop_after > 0 { points.truncate(@stop_after) }
  points
}

fn Setup.plan(self) -> Text {
  outer = if @outer_count > 1 { "\nVb Stop = {2 * @outer_count} V" } else { "" }
  "Points = {@passes().sum(pass => pass.size)}\nVAR2 Points = {@step_count}{outer}"
}

table heading_in(style: Style, is_nested: Bool) -> Str {
  :commas              | false => "Id (nA),Vg (mV),Vd (mV)"
  :commas              | true  => "Id (nA),Vg (mV),Vd (mV),Vb (mV)"
  :tabs_with_units     | false => "Vd\tId\tVg"
  :tabs_with_units     | true  => "Vb\tVd\tId\tVg"
  :spaces              | false => "  Vg    Vd    Id\n  mV    mV    nA"
  :spaces              | true  => "  Vg    Vb    Vd    Id\n  mV    mV    mV    nA"
  :tagged              | false => "DataName, Vd, Vg, Id, Status"
  :tagged              | true  => "DataName, Vd, Vb, Vg, Id, Status"
  :three_letter_status | false => "Vd,Vg,Id"
  :three_letter_status | true  => "Vd,Vg,Id,Vb"
}

fn Setup.heading(self) -> Str { heading_in(@style, @outer_count > 1) }

fn signed(number: Int, power: Int) -> Text {
  "{if number < 0 { "-" } else { "+" }}{number.abs()}.E{power}"
}

fn Point.line_in(self, style: Style) -> Text {
  mark = if @is_limited { "C" } else { "" }
  letter = if @is_limited { "C" } else { "N" }
  body = @body.map(value => match style {
    :commas => ",{value}"
    :tabs_with_units => "{value} mV\t"
    :spaces => "{value}   "
    :tagged => "{value}E-03, "
    :three_letter_status => ",NDV{signed(value, -3)}"
  }) else ""

  match style {
    :commas => "{@current}{mark},{@gate},{@drain}{body}"
    :tabs_with_units => "{body}{@drain} mV\t{@current}nA {mark}\t{@gate}mV"
    :spaces => "  {@gate}   {body}{@drain}   {mark} {@current}"
    :tagged => "DataValue, {@drain}E-03, {body}{@gate}E-03, {@current}E-09, {letter}"
    :three_letter_status =>
      "NCV{signed(@drain, -3)},NBV{signed(@gate, -3)},{letter}CI{signed(@current, -9)}{body}"
  }
}

// Returns the export, and the line that each point is on.
fn Setup.write(self, points: [Point], settings: Str) -> (Text, List<Int>) {
  var text = "시료: A-7\n{settings}\n"
  lines = @append(edit text, points)
  (text, lines)
}

fn Setup.append(self, edit text: Text, points: [Point]) -> List<Int> {
  var lines = List<Int>(), line = text.count("\n")
  for at, point in points {
    has_heading = at == 0 or match @headings {
      :once => false
      :for_each_step => point.step != points[at - 1].step
      :every_seven_lines => at % 7 == 0
    }

    heading = if has_heading { "\n{@heading()}\n" } else { "" }
    line += heading.count("\n") + 1
    lines.push(line)
    text.add("{heading}{point.line_in(@style)}\r\n")
  }

  lines
}

type Table = List<Map<Text, Text>>

fn files_for(bytes: [u8], listed_steps: Str = "") -> Map<Text, Table> {
  output_for(bytes, listed_steps, none).0
}

// The files, and the lines for the terminal.
fn output_for(bytes: [u8], listed_steps: Str, bias: Bias?) -> (Map<Text, Table>, List<Text>) {
  lines = encodings.lines(bytes)
  choices = pipeline.Choices { by_hand: schedules.parse(listed_steps) }
  var files = Map<Text, Table>(), printed = List<Text>()
  pipeline.read(lines, choices).cut().judge((all, judged, notes) => {
    printed = printed_lines(all, judged, bias)
    write_files(all, judged, notes, (name, text) => {
      expect not files.has(name)
      files[name] = parse_table(text)
    })
  })

  (files, printed)
}

// A row's cells go by the first words of their titles.
fn parse_table(text: Str) -> Table {
  var reader = csv.named_reader(text, ','), rows: Table = []
  while reader.next() {
    var row = Map<Text, Text>()
    for at in 0..reader.row.size { row[reader.names[at].cut(' ').0] = reader.row[at] }
    rows.push(row)
  }

  rows
}

fn cell(row: Map<Text, Text>, title: Str) -> Text {
  row.get(title) else panic("there's no {title}")
}

// A curve's number, its row in the index, and one of its own rows.
type Row = (Int, Map<Text, Text>, Map<Text, Text>)

fn readings_in(files: Map<Text, Table>) -> List<Row> {
  var found = List<Row>()
  for at, entry in files.get("index.csv") else panic("there's no index") {
    for row in files.get(cell(entry, "file")) else panic("a file is missing") {
      found.push((at + 1, entry, row))
    }
  }

  found
}

// The rows of one run have to be the model's points, which were written on `lines`. A lone reading
// is only known to be swept from a longer run with the same columns.
fn Setup.expect_rows(self, found: [Row], lines: [Int], has_longer_neighbor: Bool = false) {
  points = @taken_points()
  per_sweep = @passes().sum(pass => pass.size)
  expect found.size == points.size
  for at, (curve, entry, row) in found {
    point = points[at]
    expect cell(row, "line") == "{lines[at]}"
    expect cell(row, "Vd").to_float() == "{point.drain}e-3".to_float()
    expect cell(row, "Vg").to_float() == "{point.gate}e-3".to_float()
    expect row.get("Vb")?.to_float() == (point.body.map(body => "{body}e-3".to_float()) else none)
    expect cell(row, "Id").to_float() == "{point.current}e-9".to_float()
    expect (cell(row, "at_limit") == "yes") == point.is_limited

    // A turning point that was read twice, with nothing after it, doesn't show a return yet.
    is_undecided =
      @route is :turning_point_twice and at == points.size - 1 and at % per_sweep == @points
    pass = if points.size == 1 and not has_longer_neighbor { "unswept" } else { point.pass[..] }
    if not is_undecided {
      expect (curve - found[0].0 + 1, cell(entry, "pass")) == (point.curve, pass)
    }

    expect cell(entry, "sweep") == "{point.step + 1}"
    if points.size > 2 { expect cell(entry, "swept").starts_with("Vd") }
  }
}

// The steps that label a curve are those that moved in the run, with the outer one first.
fn Setup.expect_labels(self, found: [Row]) {
  points = @taken_points()
  last = points[points.size - 1]
  for at, (curve, entry, row) in found {
    if at > 0 and curve == found[at - 1].0 { continue }
    var names = List<Str>()
    if last.step >= @step_count { names.push("Vb") }
    if last.step > 0 and @step_count > 1 { names.push("Vg") }
    labels = cell(entry, "steps").words().map(label => copy label)
    expect labels.map(label => label.cut('=').0) == names
    for label in labels {
      (name, value) = label.cut('=')
      expect value?.trim_suffix("V").to_float() == cell(row, name).to_float()
    }
  }
}

fn Setup.is_whole(self) -> Bool { @taken_points().size == @planned_points().size }

// Whether the readings alone show that it stopped: in a later sweep, or in a later step of Vb.
fn Setup.is_visibly_short(self) -> Bool {
  taken = @taken_points().size
  per_sweep = @passes().sum(pass => pass.size)
  [per_sweep, per_sweep * @step_count].any(whole => taken > whole and taken % whole != 0)
}

fn Setup.has_lone_short_return(self) -> Bool {
  @sweep_count() == 1 and @route is :short_return | :short_loop
}

test "the files have the model's curves, lines, values and limits" (setup: Setup, has_plan: Bool) {
  points = setup.taken_points()
  (text, lines) = setup.write(points, if has_plan { setup.plan() } else { "" })
  found = readings_in(files_for(text))
  setup.expect_rows(found, lines)
  setup.expect_labels(found)
  for (_, entry, _) in found {
    expect cell(entry, "run") == "1"
    status = cell(entry, "run_status")
    if setup.is_whole() and setup.has_lone_short_return() {
      expect status == "cut short"
    } else if setup.is_whole() {
      expect status == "complete"
        or (status == "unknown" and not has_plan and points.size == setup.points)
    } else if has_plan or setup.is_visibly_short() {
      expect status.ends_with("cut short")
    }
  }
}

// One of several runs in a file.
data Appended { setup: Setup, has_plan: Bool, is_aborted: Bool }

// `settings` gives the lines above each run, apart from its plan.
fn expect_runs(session: [Appended], settings: fn(Int) -> Text) {
  var text = "", lines = List<List<Int>>()
  for at, Appended { setup, has_plan, is_aborted } in session {
    text.add(settings(at))
    if has_plan { text.add("{setup.plan()}\n") }
    lines.push(setup.append(edit text, setup.taken_points()))
    if is_aborted { text.add("Measurement aborted by user\n") }
  }

  rows = readings_in(files_for(text))
  by_run = rows.chunks_by(((_, entry, _)) => cell(entry, "run"))
  expect by_run.size == session.size
  for at, Appended { setup, has_plan, is_aborted } in session {
    setup.expect_rows(by_run[at], lines[at], session.any(other => {
      other.setup.heading() == setup.heading() and other.setup.taken_points().size > 2
    }))

    status = cell(by_run[at][0].1, "run_status")
    expect by_run[at].all(((_, entry, _)) => cell(entry, "run_status") == status)
    if is_aborted {
      expect status == "cut short"
    } else if not setup.is_whole() and (has_plan or setup.is_visibly_short()) {
      expect status.ends_with("cut short")
    } else if setup.is_whole() and has_plan and not setup.has_lone_short_return() {
      expect status == "complete"
    }
  }
}

type Session = List<Appended> where 2 <= it.size <= 3

test "runs of any kind can be appended to one file" (session: Session) {
  expect_runs(session, at => "시료: A-{at}\n")
}

// One reading under a heading could as well be the last of the return before it.
data Try { stop_after: u8, is_aborted: Bool } where stop_after != 1

test "a measurement can be repeated, with only its heading or the same settings in between" (
  setup: Setup,
  tries: [Try; 3],
  has_plan: Bool,
) {
  if setup.headings is :every_seven_lines { return }  // Then a heading doesn't show a new run.
  session = tries.map(each_try => Appended {
    setup: Setup { ..setup, stop_after: each_try.stop_after },
    has_plan,
    is_aborted: each_try.is_aborted,
  })

  expect_runs(session, _ => "")
}

test "a damaged export still accounts for each line once" (setup: Setup, damage: List<(u16, u8)>) {
  var bytes = setup.write(setup.planned_points().first_items(20), "Stop = 2 V").0.into_bytes()
  for (position, byte) in damage { bytes[Int(position) % bytes.size] = byte }

  files = files_for(bytes)
  readings = readings_in(files).filter_map(((_, _, row)) => cell(row, "line").to_int())
  notes = (files.get("settings.csv") else []).filter_map(row => cell(row, "line").to_int())
  var expected = List<Int>()
  for at, kind in layout.classify(encodings.lines(bytes)) {
    if kind is not :filler { expected.push(at + 1) }
  }

  expect readings.is_sorted() and (readings + notes).sorted() == expected
}

// The lines that the curves' rows name, in the order of the index.
fn reading_lines(bytes: [u8]) -> List<Int> {
  readings_in(files_for(bytes)).filter_map(((_, _, row)) => cell(row, "line").to_int())
}

// The model says which lines are readings here, and the program's own idea of that isn't asked.
test "damage to other lines costs no reading its place or its line number" (
  setup: Setup,
  damage: List<(u8, u8, u8)>,
) {
  (text, written_at) = setup.write(setup.planned_points().first_items(20), "Stop = 2 V")
  var lines = text.lines().map(line => copy line.bytes), is_damaged = Set<Int>()
  for (line, position, byte) in damage {
    at = Int(line) % lines.size
    edit bytes = lines[at]
    if bytes.is_empty() or at == 0 { continue }  // Two bytes at the top could make it UTF-16.
    bytes[Int(position) % bytes.size] = byte
    is_damaged.add(at)
  }

  // A line that got a line ending has become several. CRs just before an LF are part of it.
  var whole = List<Int>(), others = List<Int>(), number = 1
  for at, line in lines {
    if not is_damaged.has(at) {
      if written_at.has(at + 1) { whole.push(number) } else { others.push(number) }
    }

    for piece in line.split('\n') {
      number += 1 + piece.trim_end_chars("\r").count(byte => byte == '\r')
    }
  }

  found = reading_lines(lines.flat_map(line => line + ['\n']))
  expect found.filter(line => whole.has(line)) == whole
  expect not found.any(line => others.has(line))
}

test "a reading is kept if a byte in one of its numbers is damaged" (
  setup: Setup,
  which: u8,
  position: u8,
  byte: u8,
) {
  (text, written_at) =
    Setup { ..setup, headings: :once }.write(setup.planned_points().first_items(20), "")
  var lines = text.lines().map(line => copy line.bytes)
  edit line = lines[written_at[Int(which) % written_at.size] - 1]
  digits = List.filled_by(line.size, at => at).filter(at => line[at].is_digit())
  at = digits[Int(position) % digits.size]
  line[at] = byte

  // NOTES.md lets these be taken for settings: other separators, or a word or a comment in front.
  if byte is '\n' | '\r' | '\t' | ' ' | ',' | ';' { return }
  if line[..at].trim().is_empty() and (byte.is_letter() or byte is '#' | '%' | 0x80..=0xff) {
    return
  }

  expect reading_lines(lines.flat_map(bytes => bytes + ['\n'])) == written_at
}

test "a reading is kept if it's torn after its first number" (setup: Setup, which: u8, size: u8) {
  (text, written_at) =
    Setup { ..setup, headings: :once }.write(setup.planned_points().first_items(20), "")
  var lines = text.lines().map(line => copy line)
  edit line = lines[written_at[1 + Int(which) % (written_at.size - 1)] - 1]
  least = (line.bytes.find_where(byte => byte.is_digit()) else 0) + 1
  line.truncate(least + Int(size) % (line.size - least))
  expect reading_lines(lines.join("\n")) == written_at
}

test "the index gives only steps and ranges that were really read" (failed: u8, has_blocks: Bool) {
  code = each("9.9E37", "-199.999E99", "9.91E37", "N/A")
  column = each(0, 1)
  var text = "Vd,Vg,Id\n"
  for at in 0..15 {
    if has_blocks and at % 5 == 0 { text.add("Try = {at}\n") }
    var row: List<Text> = ["{at % 5}", "{at / 5 + 1}", "{scattered(at)}"]
    if at == failed % 15 { row[column] = code }
    text.add("{row.join(",")}\n")
  }

  index = files_for(text).get("index.csv") else panic("there's no index")
  expect index.map(entry => cell(entry, "steps")) == ["Vg=1", "Vg=2", "Vg=3"]
  expect index.all(entry => cell(entry, "from") is "0" | "1" and cell(entry, "to") is "3" | "4")
}

table Front | text: Str {
  nothing   | ""
  cell      | "xx,"
  word      | "xx "
  digits    | "x7q 77;"
  comment   | "# "
  joined    | "?"
  name      | "Range: "
  noise     | "\u{1}압\u{fffd}\t"
}

table Joint | text: Str {
  comma     | ","
  bar       | "|"
  tab       | "\t"
  semicolon | ";"
  tilde     | "~"
  slash     | " / "
  word      | " zz "
}

data Mishap { point: u8, front: Front, joint: Joint? }

fn Mishap.damage(self, line: Str, style: Style) -> Text {
  separator = match style {
    :tabs_with_units => "\t"
    :spaces => "   "
    :commas | :tagged | :three_letter_status => ","
  }

  "{@front.text}{line.trim().replace(separator, @joint?.text else separator)}"
}

test "lines that still end with their numbers keep their passes, values and marks" (
  drawn: Setup,
  mishaps: [Mishap; 2],
) {
  setup = Setup { ..drawn, stop_after: 0 }
  points = setup.taken_points()
  inner = List
    .filled_by(points.size - 2, at => at + 1)
    .filter(at => points[at - 1].curve == points[at + 1].curve)
  (text, written_at) = setup.write(points, "")
  var lines = text.lines().map(line => copy line)
  for mishap in mishaps {
    at = inner[Int(mishap.point) % inner.size]
    lines[written_at[at] - 1] = mishap.damage(points[at].line_in(setup.style), setup.style)
  }

  files = files_for(lines.join("\n") + "\n")
  setup.expect_rows(readings_in(files), written_at)
  expect files.get("index.csv") == files_for(text).get("index.csv")
}

test "a file's name is safe and keeps its step, whatever the names are" (
  given: [Text; 3],
  times: u8,
) {
  var text = ""
  for at, key in ["Wafer", "Sample", "Device"] {
    name = given[at].split_in(ascii_set("\r\n,;\t")).list().join("").first_bytes(20) + `/\:*?"<>|`
    text.add("{key}: {name.repeat(times)}\n")
  }

  index = files_for(text + "Vd,Vg,Id\n0,1,1\n1,1,3\n2,1,4\n0,2,2\n1,2,5\n2,2,7\n").get("index.csv")
    else panic("there's no index")
  name = cell(index[1], "file")
  expect name.size <= 255
    and name.starts_with("run01_curve02_")
    and name.ends_with("_Vg=2_outward.csv")
  expect name.bytes.all(byte => byte > ' ' and not `/\:*?"<>|`.bytes.has(byte))
}

// The model's export without its column for Vg, and the line that each point is on.
fn Setup.write_without_gate(self, settings: Str) -> (List<Text>, List<Int>) {
  (text, written_at) = Setup { ..self, style: :commas }.write(@taken_points(), settings)
  lines = text.lines().map(line => if line.split(',').list() is [current, _, drain] {
    "{current},{drain}"
  } else {
    copy line
  })

  (lines, written_at)
}

fn Setup.gate_plan(self) -> Text {
  "Points = {@passes().sum(pass => pass.size)}\nVg Start=-1 V Step=1000 mV Stop={@step_count - 2}"
}

test "each reading is labeled with the model's step, though only the settings give it" (
  drawn: Setup,
) {
  setup = Setup { ..drawn, outer_count: 1 }
  points = setup.taken_points()
  (lines, written_at) = setup.write_without_gate(setup.gate_plan())
  found = readings_in(files_for(lines.join("\n") + "\n"))
  expect found.size == points.size
  for at, (_, entry, row) in found {
    point = points[at]
    expect cell(row, "line") == "{written_at[at]}"
    expect cell(row, "Vd").to_float() == "{point.drain}e-3".to_float()
    expect cell(row, "Id").to_float() == "{point.current}e-9".to_float()
    expect (cell(row, "at_limit") == "yes") == point.is_limited
    expect cell(entry, "steps") == if points.size == 1 { "" } else { "Vg={point.step - 1}V" }
    expect (cell(entry, "run_status") == "complete")
      == (setup.is_whole() and not setup.has_lone_short_return())
  }
}

table Terminal | spellings: Str {
  drain        | "Vd|Vds|DrainV|Drain|Drain voltage"
  gate         | "Vg|Vgs|GateV|Gate|Gate voltage"
  collector    | "Vc|Vce"
  base         | "Vb|Vbe"
}

type LetterCase = as_listed | lower | upper

// One place where a voltage is named.
data Mention { which: u8, letters: LetterCase }

fn Mention.of(self, terminal: Terminal) -> Text {
  all = terminal.spellings.split('|').list()
  name = all[Int(@which) % all.size]
  match @letters {
    :as_listed => name
    :lower => name.lower_ascii()
    :upper => name.upper_ascii()
  }
}

type SweepPlan = unplanned | named(Mention) | by_channel
type Stepping = in_settings | by_hand | in_column(Mention) | set_once(Mention)
type SweepCount = Int where 1 <= it <= 3

// One voltage was to be swept from 0 to 3, at the steps 1, 2 and 3 of the other.
data Bench {
  swept: Terminal,
  other: Terminal,
  title: Mention,
  sweep_plan: SweepPlan,
  step_plan: [Mention; 2],
  stepping: Stepping,
  sweep_count: SweepCount,
  reaches_stop: Bool,
} where swept != other

fn Bench.export(self) -> Text {
  var text = match @sweep_plan {
    :unplanned => ""
    :named(mention) => "{mention.of(@swept)} Start=0 V Stop=3 V Step=1 V\n"
    :by_channel => "SMU1 Start=0 V Stop=3 V Step=1 V\n"
  }

  if @stepping is not :by_hand {
    text.add("{@step_plan[0].of(@other)} Start=1 V Step=1 V\n{@step_plan[1].of(@other)} Stop=3 V\n")
  }

  if @stepping is :set_once(mention) { text.add("{mention.of(@other)} = 1 V\n") }
  held = if @stepping is :in_column(mention) { ",{mention.of(@other)} (V)" } else { "" }
  text.add("{@title.of(@swept)} (V),Drain current (mA){held}\n")
  for step in 1..=@sweep_count {
    for point in 0..(if @reaches_stop { 4 } else { 3 }) {
      current = scattered(4 * step + point - 3)
      text.add("{point},{current}{if held.is_empty() { "" } else { ",{step}" }}\n")
    }
  }

  text
}

test "curves have their own steps, and runs their own verdicts, however a voltage is spelled" (
  bench: Bench,
) {
  stepped = bench.step_plan[0].of(bench.other)
  files =
    files_for(bench.export(), if bench.stepping is :by_hand { "{stepped}=1V,2V,3V" } else { "" })
  index = files.get("index.csv") else panic("there's no index")
  expect index.size == bench.sweep_count

  lacks_points = bench.sweep_plan is :named(_) and not bench.reaches_stop
  lacks_sweeps = bench.stepping is not :set_once(_) and bench.sweep_count < 3
  for at, entry in index {
    expect (cell(entry, "run_status") == "cut short") == (lacks_points or lacks_sweeps)
    expect cell(entry, "steps") == match bench.stepping {
      :in_settings | :by_hand => "{stepped}={at + 1}V"
      :in_column(mention) if bench.sweep_count > 1 => "{mention.of(bench.other)}={at + 1}V"
      :in_column(_) | :set_once(_) => ""
    }
  }
}

// Each reading's curve, run, sweep, step, pass and verdict, which don't depend on its line.
fn placed_readings(lines: [Text], listed_steps: Str) -> List<Text> {
  readings_in(files_for(lines.join("\n") + "\n", listed_steps)).map(((_, entry, row)) => {
    "{cell(entry, "file")} {cell(row, "curve")}: {cell(entry, "run_status")}, {cell(entry, "reason")}"
  })
}

type Interlude = heading_alone | time | all_settings | steps_alone

test "the time or repeated settings between sweeps do just what a heading does" (
  drawn: Setup,
  interludes: [Interlude; 3],
  is_by_hand: Bool,
) {
  setup = Setup { ..drawn, outer_count: 1, headings: :for_each_step }
  (points, some(steps)) = setup.gate_plan().cut('\n') else panic("it has two lines")
  plan = if is_by_hand { "" } else { copy steps }
  listed = if is_by_hand { "Vg={["5", "1", "2.5", "0"][..setup.step_count].join(",")}" } else { "" }
  headed = setup.write_without_gate("{points}\n{plan}").0

  var lines = List<Text>(), count = 0
  for line in headed {
    if line.starts_with("Id") {
      if count > 0 {
        match interludes[count - 1] {
          :heading_alone => {}
          :time => lines.push("Time: 10:3{count}")
          :all_settings => lines.push("시료: A-7\n{points}\n{plan}")
          :steps_alone => lines.push(plan)
        }
      }

      count += 1
    }

    lines.push(line)
  }

  expect placed_readings(lines, listed) == placed_readings(headed, listed)
}

// What sets a part of an export apart from the one above, besides the time.
type Difference =
  | new_sample
  | new_temperature
  | other_plan
  | sets_gate
  | other_columns
  | other_start

type Ending = short | aborted

data Part { repeats_settings: Bool, difference: Difference?, is_double: Bool, ending: Ending? }

// A run as the ticket's rule has it. `sizes` has the readings in each sweep, and `first_step` is
// none if it has no steps.
data Modeled { first_step: Int?, origin: Int, has_stop: Bool, sizes: List<Int>, is_aborted: Bool }

fn Modeled.goes_on_into(self, next: Modeled, step_count: Int) -> Bool {
  @first_step is not none
    and @origin == next.origin
    and @sizes.size + next.sizes.size <= step_count
    and not @is_aborted
    and @sizes.all(size => {
      not (@has_stop and @origin + size - 1 < 3)
        and (@sizes + next.sizes).all(other => size >= other)
    })
}

test "a run goes on into the next just when the rule says, and never after it stopped" (
  parts: [Part; 5],
  more_steps: StepCount,
  plans_stop: Bool,
  is_by_hand: Bool,
) {
  step_count = more_steps + 1
  var text = "", modeled = List<Modeled>(), expected = List<Text>()
  var sample = 0, temperature = 300, planned_from = 1, origin = 0, current = "Id"
  for at, part in parts {
    match part.difference {
      some(:new_sample) => sample += 1
      some(:new_temperature) => temperature += 10
      some(:other_plan) => planned_from += 10
      some(:other_columns) => current = "I{at}"
      some(:other_start) => origin = 1 - origin
      some(:sets_gate) | none => {}
    }

    is_set = part.difference == :sets_gate
    has_settings = at == 0 or part.repeats_settings or part.difference == :other_plan
    text.add("Time: 10:3{at}\nSample: S{sample}\nT = {temperature} K\n")
    if has_settings and not is_by_hand {
      text.add("Vg Start={planned_from} Step=1 Count={step_count}\n")
    }

    if has_settings and plans_stop { text.add("Vd Stop=3\n") }
    if is_set { text.add("Gate = 7 V\n") }
    text.add("Vd,{current}\n")

    var sizes: List<Int> = if part.is_double { [4] } else { [] }
    sizes.push(if part.ending == :short { 3 } else { 4 })
    for size in sizes {
      for point in 0..size { text.add("{origin + point},{scattered(text.size)}\n") }
    }

    own = Modeled {
      first_step: if is_set {
        none
      } else if is_by_hand {
        1
      } else if has_settings {
        planned_from
      } else {
        none
      },
      origin,
      has_stop: has_settings and plans_stop,
      sizes,
      is_aborted: part.ending == :aborted,
    }

    if own.is_aborted { text.add("Aborted by user\n") }
    if edit modeled.last() is some(run)
        and (part.difference is none | some(:other_start)
          or (is_by_hand and part.difference == :other_plan))
        and (run.has_stop or not own.has_stop)
        and run.goes_on_into(own, step_count) {
      run.sizes.extend(own.sizes)
      run.is_aborted = own.is_aborted
    } else {
      modeled.push(own)
    }
  }

  for at, run in modeled {
    for sweep, size in run.sizes {
      step = run.first_step.map(first => "Vg={first + sweep}") else ""
      expected.push("run {at + 1}, sweep {sweep + 1}, {size} readings, {step}")
    }
  }

  listed = if is_by_hand { "Vg={["1", "2", "3", "4", "5"][..step_count].join(",")}" } else { "" }
  index = files_for(text, listed).get("index.csv") else panic("there's no index")
  expect index.map(entry => {
    step = cell(entry, "steps").words().filter(label => label.starts_with("Vg")).join("")
    "run {cell(entry, "run")}, sweep {cell(entry, "sweep")}, {cell(entry, "readings")} readings, {step}"
  }) == expected
}

test "a retry under the same settings starts at the first step, wherever its sweep had stopped" (
  drawn: Setup,
  has_points: Bool,
) {
  retry = Setup { ..drawn, step_count: 1, outer_count: 1, headings: :once, stop_after: 0 }
  size = retry.planned_points().size
  stopped = Setup { ..retry, stop_after: u8(size - 1 - Int(drawn.stop_after) % (size - 2)) }
  settings = "{if has_points { "Points = {size}" } else { "" }}\nVg Start=1 Stop=3 Step=1"
  lines = stopped.write_without_gate(settings).0 + retry.write_without_gate(settings).0
  found = readings_in(files_for(lines.join("\n") + "\n"))
  expect found.size == Int(stopped.stop_after) + size
  for at, (_, entry, _) in found {
    expect cell(entry, "run") == if at < stopped.stop_after { "1" } else { "2" }
    expect cell(entry, "steps") == "Vg=1"
  }
}

// A short, damaged block may have its current taken as swept, and that's in whole nA.
fn billionths(text: Str) -> Int? {
  value = try text.to_float()
  if value.abs() < 9.9e37 { (value * 1e9).round().to_int() } else { none }
}

// The line for one row of the index, as someone would look it up in the folder.
fn look_up(files: Map<Text, Table>, entry: Map<Text, Text>, target: Int) -> Text {
  rows = files.get(cell(entry, "file")) else panic("a file is missing")
  titled = (files.get("columns.csv") else []).filter(row => cell(row, "run") == cell(entry, "run"))
  swept = copy cell(entry, "swept").cut(' ').0
  known = rows.filter_map(row => (try billionths(try row.get(swept)), copy row))
  values = known.map(((value, _)) => value)

  var line = "  {cell(rows[0], "curve")}: "
  if known.min_by(((value, _)) => (value - target).abs()) is some((value, row))
      and 100 * (value - target).abs() <= (values.max() else 0) - (values.min() else 0) {
    listed = titled.filter(column => cell(column, "column") == swept)
      + titled.filter(column => cell(column, "role") is "measured" | "fixed")
    shown = listed.map(column => {
      name = cell(column, "column")
      if cell(row, name) == "" {
        "{name}=?"
      } else {
        "{name}={cell(row, name)}{cell(column, "unit")}"
      }
    })

    line.add("{shown.join(", ")} (line {cell(row, "line")})")
    if cell(row, "at_limit") == "yes" { line.add("; at the limit") }
    if cell(row, "warning").contains("damaged line") { line.add("; damaged line") }
  } else {
    line.add("no reading there")
  }

  status = cell(entry, "run_status")
  if status.ends_with("cut short") { "{line}; {status}" } else { line }
}

table Failure  | text: Str {
  unavailable  | "N/A"
  failed       | "ERR C"
  not_measured | "9.91E37"
  overflow     | "9.9E37"
}

// A cell that failed, or a damaged line if there's no `failure`.
data Blemish { point: u8, column: u8, failure: Failure? }

fn Blemish.spoil(self, line: Str, style: Style) -> Text {
  failure = @failure else return "xx {line}"
  separator: Ascii = if style is :tabs_with_units { '\t' } else { ',' }
  var texts = line.split(separator).map(text => copy text)
  if style is :spaces | :tagged { return line }
  texts[Int(@column) % texts.size] = failure.text
  texts.join(if style is :tabs_with_units { "\t" } else { "," })
}

test "each line at a bias is what its curve's table has, under an unchanged summary" (
  session: Session,
  blemishes: [Blemish; 3],
  pick: u8,
  offset: i8,
) {
  var text = ""
  var written = List<(Int, Style)>()
  for at, Appended { setup, has_plan, is_aborted } in session {
    text.add("시료: A-{at}\n")
    if has_plan { text.add("{setup.plan()}\n") }
    for line in setup.append(edit text, setup.taken_points()) { written.push((line, setup.style)) }
    if is_aborted { text.add("Measurement aborted by user\n") }
  }

  var lines = text.lines().map(line => copy line)
  for blemish in blemishes {
    (line, style) = written[Int(blemish.point) % written.size]
    lines[line - 1] = blemish.spoil(lines[line - 1], style)
  }

  export = lines.join("\n") + "\n"
  points = session[0].setup.taken_points()
  target = points[Int(pick) % points.size].drain + offset / 4
  (files, summaries) = output_for(export, "", none)
  index = files.get("index.csv") else panic("there's no index")
  var expected = List<Text>()
  for at, entries in index.chunks_by(entry => cell(entry, "run")) {
    expected.push(summaries[at])
    for entry in entries { expected.push(look_up(files, entry, target * 1_000_000)) }
  }

  expect output_for(export, "", biases.parse("{target}m")).1 == expected
}

// One of several measurements under the same titles. A transfer curve sweeps Vg and steps Vd.
data Stacked { setup: Setup, is_transfer: Bool }

fn Stacked.text(self) -> Text {
  points = @setup.taken_points().map(point => {
    if @is_transfer { Point { ..point, drain: point.gate, gate: point.drain } } else { copy point }
  })

  var text = ""
  _ = @setup.append(edit text, points)
  text
}

// Each curve as the index has it, with the roles of its run's columns.
fn curves_with_roles(text: Str) -> List<Text> {
  files = files_for(text)
  (files.get("index.csv") else panic("there's no index")).map(entry => {
    of_run = (files.get("columns.csv") else panic("there are no columns")).filter(
      row => cell(row, "run") == cell(entry, "run")
    )
    own = ["sweep", "steps", "pass", "swept", "from", "to", "readings", "at_limit"]
    "{own.map(title => cell(entry, title))} {of_run.map(row => cell(row, "role"))}"
  })
}

// One reading sweeps nothing.
type Sweeping = Setup where it.stop_after != 1

test "measurements that sweep different columns have the roles and curves that they have alone" (
  first: Sweeping,
  drawn: Sweeping,
  starts_with_transfer: Bool,
) {
  outer_count = if first.outer_count == 1 { 1 } else { max(drawn.outer_count, 2) }
  second = Setup { ..drawn, style: first.style, outer_count }
  above = Stacked { setup: first, is_transfer: starts_with_transfer }.text()
  below = Stacked { setup: second, is_transfer: not starts_with_transfer }.text()

  // Two readings that leave the last step's value are also just what a last page looks like.
  taken = first.taken_points()
  if second.taken_points() is [start, _] and (start.drain - taken[taken.size - 1].gate).abs() < 20 {
    export = exports.read(encodings.lines(above + below), none)
    expect measurements.divide(export.blocks) == export.blocks
    return
  }

  expect curves_with_roles(above + below) == curves_with_roles(above) + curves_with_roles(below)
}

test "wherever the file ends, a run with a torn reading is cut short, or possibly so" (
  setup: Setup,
  has_plan: Bool,
  lost: u8,
) {
  text = setup.write(setup.taken_points(), if has_plan { setup.plan() } else { "" }).0
  for (_, entry, row) in readings_in(files_for(text.bytes[..text.size - Int(lost) % 12])) {
    if cell(row, "warning").contains("may be torn") {
      expect cell(entry, "run_status") == "cut short"
        or (cell(entry, "run_status"), cell(entry, "reason"))
          == ("possibly cut short", "its last reading is incomplete")
    }
  }
}

test "messages after the first readings of any sweep change no run or curve" (
  drawn: Setup,
  sweep: u8,
  has_second: Bool,
) {
  setup = Setup { ..drawn, stop_after: 0 }
  (text, written_at) = setup.write(setup.taken_points(), "")
  first = Int(sweep) % setup.sweep_count() * setup.passes().sum(pass => pass.size)
  var lines = text.lines().map(line => copy line)
  if has_second { lines.insert(written_at[first + 1], "@") }
  lines.insert(written_at[first], "@")

  export = lines.join("\n") + "\n"
  message = each("probe lifted", "probe was lifted", "WARNING: hot")
  expect files_for(export.replace("@", message)).get("index.csv")
    == files_for(export.replace("@", "")).get("index.csv")
}
