// What --at prints, against what the folder holds.
import /src/biases
import ./instrument { Appended, Session, Style }
import ./outputs { Table, cell, output_for }

// A short, damaged block may have its current taken as swept, and that's in whole nA.
fn billionths(text: Str) -> Int? {
  value = try text.to_float()
  if value.abs() < 9.9e37 { (value * 1e9).round().to_int() } else { none }
}

// The line for one row of the index, as someone would look it up in the folder.
fn look_up(files: Map<Text, Table>, entry: Map<Text, Text>, target: Int) -> Text {
  rows = files.get(cell(entry, "file")) else panic("a file is missing")
  titled = (files.get("columns.csv") else []).filter(row => cell(row, "run") == cell(entry, "run"))
  swept = copy cell(entry, "swept").cut(' ').0
  known = rows.filter_map(row => (try billionths(try row.get(swept)), copy row))
  values = known.map(((value, _)) => value)

  var line = "  {cell(rows[0], "curve")}: "
  if known.min_by(((value, _)) => (value - target).abs()) is some((value, row))
      and 100 * (value - target).abs() <= (values.max() else 0) - (values.min() else 0) {
    listed = titled.filter(column => cell(column, "column") == swept)
      + titled.filter(column => cell(column, "role") is "measured" | "fixed")
    shown = listed.map(column => {
      name = cell(column, "column")
      if cell(row, name) == "" {
        "{name}=?"
      } else {
        "{name}={cell(row, name)}{cell(column, "unit")}"
      }
    })

    line.add("{shown.join(", ")} (line {cell(row, "line")})")
    if cell(row, "at_limit") == "yes" { line.add("; at the limit") }
    if cell(row, "warning").contains("damaged line") { line.add("; damaged line") }
  } else {
    line.add("no reading there")
  }

  status = cell(entry, "run_status")
  if status.ends_with("cut short") { "{line}; {status}" } else { line }
}

table Failure  | text: Str {
  unavailable  | "N/A"
  failed       | "ERR C"
  not_measured | "9.91E37"
  overflow     | "9.9E37"
}

// A cell that failed, or a damaged line if there's no `failure`.
data Blemish { point: u8, column: u8, failure: Failure? }

fn Blemish.spoil(self, line: Str, style: Style) -> Text {
  failure = @failure else return "xx {line}"
  separator: Ascii = if style is :tabs_with_units { '\t' } else { ',' }
  var texts = line.split(separator).map(text => copy text)
  if style is :spaces | :tagged { return line }
  texts[Int(@column) % texts.size] = failure.text
  texts.join(if style is :tabs_with_units { "\t" } else { "," })
}

test "each line at a bias is what its curve's table has, under an unchanged summary" (
  session: Session,
  blemishes: [Blemish; 3],
  pick: u8,
  offset: i8,
) {
  var text = ""
  var written = List<(Int, Style)>()
  for at, Appended { setup, has_plan, is_aborted } in session {
    text.add("시료: A-{at}\n")
    if has_plan { text.add("{setup.plan()}\n") }
    for line in setup.append(edit text, setup.taken_points()) { written.push((line, setup.style)) }
    if is_aborted { text.add("Measurement aborted by user\n") }
  }

  var lines = text.lines().map(line => copy line)
  for blemish in blemishes {
    (line, style) = written[Int(blemish.point) % written.size]
    lines[line - 1] = blemish.spoil(lines[line - 1], style)
  }

  export = lines.join("\n") + "\n"
  points = session[0].setup.taken_points()
  target = points[Int(pick) % points.size].drain + offset / 4
  (files, summaries) = output_for(export, "", none)
  index = files.get("index.csv") else panic("there's no index")
  var expected = List<Text>()
  for at, entries in index.chunks_by(entry => cell(entry, "run")) {
    expected.push(summaries[at])
    for entry in entries { expected.push(look_up(files, entry, target * 1_000_000)) }
  }

  expect output_for(export, "", biases.parse("{target}m")).1 == expected
}
