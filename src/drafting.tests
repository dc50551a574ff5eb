// Which heading holds for a stretch of readings, and whether its block goes on.
import ./blocks { export_of, shown, shown_cell }
import ./fixtures { Between }

test "new columns or settings start a block" {
  expect shown("Vd,Id\n0,1\nVg,Id\n2,3") == ["Vd,Id 2:0,1", "Vg,Id 4:2,3"]
  expect shown("Vd,Id\n0,1\nVg = 2\nVd,Id\n2,3") == ["Vd,Id 2:0,1", "Vd,Id 5:2,3"]
}

test "a repeated heading continues the block, even with another prefix" {
  expect shown("Vd,Id (mA)\n0,1\n\nPage 2\nVd,Id (uA)\n2,3") == ["Vd,Id (A) 2:0,0.001 6:2,3e-6"]
}

test "a message in the middle of a sweep doesn't end the block, but a setting does" {
  expect shown("T=1\nVd,Id\n0,5\n1,7\n{each("WARNING: 10 mA", "T=1", "probe lifted")}\n2,6").size
    == 1
  expect shown("T=1\nVd,Id\n0,5\n1,7\nT=2\n2,6").size == 2
}

test "after a first reading, an abort message, a new setting or a fresh start still ends the block" {
  expect shown("Vd,Id\n0,5\n{each("Aborted", "T=2")}\n1,7\n2,6").size == 2
  expect shown("Vd,Id\n0,5\nprobe lifted\n0,4\n1,7\n2,6").size == 2
  expect shown("T=1\nVd,Id\n0,5\n{each("probe lifted", "T=1\nVd,Id")}\n1,7{each("", "\n2,6")}").size
    == 1
}

test "a heading that was appended to a torn line starts a block" {
  expect shown("Vd,Id (mA)\n0,1\n1,3.Vg,Ig (pA)\n0,2\n1,5").get(1)
    == "Vg,Ig (A) 4:0,2e-12 5:1,5e-12"
  expect shown("a,b,Force,Sense\n0,1,Vd,Id\n1,3,Vd,Id\n2,4,Vd,Id").size == 1
}

test "a new table has its own heading, wherever the last line above it was torn" (
  between: Between,
) {
  rest = ",1.5e-3"
  torn = "2.5,7{rest[..each(0..=rest.size)]}"
  text = "Vd,Vg,Id(mA)\n1.5,7,1e-3\n{torn}Vd,Vg,Id(pA)\n0,7,2\n1,7,5"
  expect shown(text.replace(",", between.text)).get(1)?.ends_with("4:0,7,2e-12 5:1,7,5e-12") == true
}

test "a heading holds past a setting, with its prefix" {
  expect shown("Vd,Id (mA)\n0,1\nVg = 2\n0,3") == ["Vd,Id (A) 2:0,0.001", "Vd,Id (A) 4:0,0.003"]
}

test "the heading holds past a setting above the name, and over cells that it has no title for" {
  expect shown("Vd,Id (mA)\n0,1\nLot,A7\nSample,B2\n0,4")[1] == "Vd,Id (A) 5:0,0.004"
  expect shown("Vd,Id (mA)\n0,1,5\nSample,B2\n0,4,5")[1] == "Vd,Id (A),column 3 4:0,0.004,5"
}

test "between spaces, a heading holds over the words of a status, but not over a wider table" {
  above = "Vd Id(mA) Status\n0 1 N\nSample B2\n"
  expect shown("{above}0 4 Current limit")[1] == "Vd,Id (A),Status 4:0,0.004,Current limit!"
  expect shown("{above}0 4 5 6\n1 7 8 9")[1].ends_with("column 4 4:0,4,5,6 5:1,7,8,9")
}

test "one line with too many fields leaves the heading in force" {
  expect shown("Vd Id(mA)\n0 1\n1 2 3\n2 4")
    == ["Vd,Id (A),column 3 2:0,0.001 3:1,0.002,3 4:2,0.004"]
  expect shown("Vd Id(mA)\n0 1\n\n1 2 3") == ["Vd,Id (A),column 3 2:0,0.001 4:1,0.002,3"]
}

test "columns with no heading are numbered" {
  expect shown("0,1\n1,2\n\n0,1,2\n1,2,3")
    == ["column 1,column 2 1:0,1 2:1,2", "column 1,column 2,column 3 4:0,1,2 5:1,2,3"]
  expect shown("Vd,Id\n0,1\n1,2,C") == ["Vd,Id,column 3 2:0,1 3:1,2,!"]
}

test "a message in a sweep doesn't replace its heading" {
  expect shown("Vd Id(mA)\n0 1\n1 3\n{each("probe lifted", "Current in compliance")}\n2 4\n3 5")
    == ["Vd,Id (A) 2:0,0.001 3:1,0.003 5:2,0.004 6:3,0.005"]
}

test "a setting that gets a new value doesn't replace the heading, but another table's titles do" {
  above = "Sample,A1\nVd,Id (mA)\n2,1\n1,3\n"
  expect shown("{above}Sample,B2\n0,4\n1,5")[1] == "Vd,Id (A) 6:0,0.004 7:1,0.005"
  expect shown("{above}Ch 1,Ch 9\n3,4\n2,5")[1] == "Ch 1,Ch 9 6:3,4 7:2,5"
  expect shown("{above}x,y\n0,4\n1,5".replace(",", each(",", " ")))[1] == "x,y 6:0,4 7:1,5"
}

test "a setting that only looks like titles leaves the heading in force" {
  setting = each(
    "Sweep,Vd",
    "Current range,Auto",
    "Item,Output",
    "Vb,GND",
    "ID,A7",
    "Device,V2",
    "IGZO,annealed",
    "Vg;Gm",
  )
  expect shown("Vd,Id (mA)\n0,1\n{setting}\nDelay = 1\n0,4")[1] == "Vd,Id (A) 5:0,0.004"
  expect shown("Vd,Id (mA)\n0,1\n{setting}\nDelay = 1\nERR,4\n1,5")[1].starts_with("Vd,Id (A) 5:")
}

test "between spaces, one voltage, values in brackets or a sentence leave the heading in force" {
  line =
    each("Vg Capacitance", "W 10 (um)  L 2 (um)", "Vg 2 (V)  Vb 2 (V)", "SMU 1 voltage current")
  expect shown("Vd Id(mA)\n0 1\n{line}\nDelay = 1\n0 4")[1] == "Vd,Id (A) 5:0,0.004"
}

table Named | text: Str {
  sample    | "Sample,B2"
  device    | "DEVICE,INV1"
  wafer     | "wafer,W"
  operator  | "Operator,Im"
  korean    | "시료,가"
  letter    | "Sample,A"
  lettered  | "Sample,TFT_A"
  material  | "Sample,IGZO"
  comment   | "# Sample,VO2"
  aborted   | "Measurement was aborted"
  status    | "Status,Aborted"
  stopped   | "측정,중단"
  sentence  | "It was interrupted"
  via       | "Aborted via GPIB"
  voltage   | "Voltage sweep aborted"
  cause     | "Aborted,Overcurrent"
  place     | "Status,Aborted at 3 V"
}

// Each of these gives the second column in thousandths, and has `rest` after it.
table Earlier | heading: Str          | rest: Str {
  two         | "Vd(V),Id(mA)"        | ""
  three       | "Vd(V),Id(mA),Vg(V)"  | ",1"
  unit_row    | "Vd,Id\nV,mA"         | ""
  one_unit    | "x,y(mA)"             | ""
  phrase      | "Vd(V),Id(mA),Status" | ",Current limit"
}

test "a sample's name or an abort message changes no value, wherever it stands" (
  named: Named,
  earlier: Earlier,
  between: Between,
) {
  var lines = earlier.heading.lines().map(line => copy line)
  for at in 0..6 { lines.push("{at % 3},7{earlier.rest}") }
  place = each(0..=lines.size)
  lines.insert(place, named.text)
  export = blocks.find(lines.map(line => line.replace(",", between.text)))
  readings = export.blocks.flat_map(block => copy block.readings)
  expect readings.map(reading => shown_cell(reading.cells[1])) == List.filled(6, "0.007")
  expect export.notes().first_where(note => note.line == place + 1)?.is_heading == false
}

test "a line of several names changes no value, wherever it stands" (earlier: Earlier) {
  named = each(
    "Wafer,W3,Device,D1",
    "Sample,IGZO,Device,INV1",
    "Wafer:W3,Device:D1",
    "TestRecord.TestTarget,B2",
  )
  var lines = earlier.heading.lines().map(line => copy line)
  for at in 0..6 { lines.push("{at % 3},7{earlier.rest}") }
  lines.insert(each(0..=lines.size), named)
  readings = blocks.find(lines).blocks.flat_map(block => copy block.readings)
  expect readings.map(reading => shown_cell(reading.cells[1])) == List.filled(6, "0.007")
}

test "a line like a name or an abort is a heading if it names a voltage, a current or a unit" {
  titles = each("Device,Id", "Wafer,Vth", "시료,전류", "Sample,R (Ω)", "Time (s),Aborted")
  expect shown("Vd,Id (mA)\n0,1\n{titles}\n0,4")[1] == "{titles} 4:0,4"
  expect shown("Vd,Id (mA),P\n0,1,2\nVg,Ig,Aborted\n0,4,0")[1] == "Vg,Ig,Aborted 4:0,4,0"
  expect shown("Vg,Gm,Aborted\n0,4,0") == ["Vg,Gm,Aborted 2:0,4,0"]
}

test "a heading with a colon or an equals sign replaces the prefix above it" {
  titles = each("SMU1: Vd (V),SMU2: Id (pA)", "Vd (V),Id@Vg=2 (pA)")
  expect shown("Vd (V),Id (mA)\n0,1\n{titles}\n0,1").last()?.ends_with("4:0,1e-12") == true
  setting = each("Vg=1 (V),Vb=2 (V)", "Vd (V),Vg=1", "Start: 0 (V),Stop: 2 (V)")
  expect shown("Vd (V),Id (mA)\n0,1\n{setting}\n0,1")[1] == "Vd (V),Id (A) 4:0,0.001"
}

test "numbered titles may have single spaces, and others beside them" {
  expect shown("No {each("Ch 1 (V) Ch 2 (uA)", "Ch 1(V) Ch 2(uA)")} Status\n1 0 4 C")
    == ["No,Ch 1 (V),Ch 2 (A),Status 2:1,0,4e-6,!"]
}

// Each of these gives the second column in nA.
table Titles | text: Str {
  plain      | "Vd (V),Id (nA),P"
  channels   | "SMU1: Vd (V),SMU2: Id (nA),P"
  condition  | "Vd [V],Id@Vg=2 [nA],P"
  odd_unit   | "Vd,Id,P\nV,nA,%"
  new_unit   | "Vd,Id,P\nV,nA,Torr"
}

table Aside | text: Str {
  nothing   | ""
  words     | "probe was lifted"
  warning   | "Warning,chuck,hot"
  sentence  | "voltage is low"
}

test "a value has the prefix of the last heading, whatever is said during its sweep" (
  titles: Titles,
  aside: Aside,
  between: Between,
) {
  text = "Vd (V),Id (mA),P\n0,7,5\n{titles.text}\n0,7,5\n1,7,5\n{aside.text}\n2,7,5\n3,7,5"
  readings =
    export_of(text.replace(",", between.text)).blocks.flat_map(block => copy block.readings)
  expect readings.map(reading => shown_cell(reading.cells[1]))
    == ["0.007", "7e-9", "7e-9", "7e-9", "7e-9"]
}

table OwnHeading | text: Str                     | suits_spaces: Bool {
  one_voltage    | "Vg,Capacitance"              | false
  one_current    | "If,Power"                    | false
  one_unit       | "Bias (mV),Signal"            | false
  subscript      | "VDC,Gm"                      | false
  words          | "Gate voltage,Mobility"       | false
  korean         | "전압,저항"                   | false
  numbered       | "V1,Gm2"                      | false
  both           | "Vg,Ig"                       | true
  channels       | "Ch 1 (V),Ch 2 (uA)"          | true
  two_voltages   | "SMU 1 [V],SMU 2 [V]"         | true
  one_channel    | "Vg (V),Sensor 2 (nA)"        | true
  one_source     | "Voltage 1 (V),Current 1 (A)" | true
  no_units       | "Ch 1 Voltage,Ch 2 Current"   | true
}

table Interposed | text: Str {
  assigned       | "Frequency = 1 MHz"
  listed         | "Delay,1"
  sweep          | "Sweep,Vd"
  as_above       | "Speed,Slow"
  name           | "Sample,B2"
  levels         | "Vb 0 (V)  Vs 1 (V)"
  blank          | ""
}

test "a table with its own heading is read as it is alone, whatever table or settings are above it" (
  own: OwnHeading,
  settings: [Interposed; 2],
  between: Between,
) {
  if between.is_spaces() and not own.suits_spaces { return }
  above = "Speed,Fast\nVd (V),Id (mA)\n0,0.1\n1,0.5\n2,0.7\n"
  rows = "0,10\n1,61 C\n2,99"
  stacked = "{above}{own.text}\n{settings[0].text}\n{settings[1].text}\n{rows}"
  expect shown(stacked.replace(",", between.text))[1..]
    == shown("{"\n".repeat(7)}{own.text}\n{rows}")
}

// A # is the number of the reading.
table NamedRow | text: Str {
  plain        | "D1,#,1.#e-9"
  next_die     | "D2,#,2.#e-9"
  compliance   | "D1,#,3e-6 C"
  over_range   | "D1,#,3e-6 O"
  failed       | "D1,#,N/A"
  no_name      | "N/A,#,1.#e-9"
}

test "a table of names is read as it is under Vg and Id, whichever of README.md's titles it has" (
  rows: [NamedRow; 3],
  setting: Interposed,
  between: Between,
) {
  key = each("Device", "DIE", "Site", "소자")
  titles = each("Vgate,Idrain", "VSOURCE,ibulk", "Vbulk,Ileak", "Vg,Capacitance", "Delay,Isource")
  var lines: List<Text> = ["Vd(V),Vg(V),Id(mA)", "0,1,1", "1,1,5", "{key},{titles}", setting.text]
  for at, row in List.filled(2, NamedRow.plain) + copy rows[..] {
    lines.push(row.text.replace("#", "{at}"))
  }

  text = lines.join("\n").replace(",", between.text)
  found = export_of(text).blocks
  expect found.map(block => block.readings.size) == [2, 5]
  expect columns.titles(found[1].columns).join(",") == "{key},{titles}"
  usual = text.replace(titles.replace(",", between.text), "Vg{between.text}Id")
  expect found[1].readings == export_of(usual).blocks[1].readings
}

test "a row of units in brackets converts its table" {
  expect shown("Vd,Id\n{each("(V),(mA)", "[V],[mA]")}\n2,0.71") == ["Vd (V),Id (A) 3:2,0.00071"]
}

test "an unknown unit doesn't cost the others in its row their prefixes" {
  expect shown("Vd,Id,P\nV,mA,Torr\n0,1,5") == ["Vd (V),Id (A),P (Torr) 3:0,0.001,5"]
}

test "a word in the row of units doesn't change what a column is for" {
  word = each("bool", "(flag)", "y/n", "#")
  title = each("Compliance", "Flag", "Die", "No")
  expect shown("Vd,Id,{title}\nV,A,{word}\n0,1,1") == shown("Vd,Id,{title}\nV,A\n0,1,1")
}

test "a row of units with no titles is the same with brackets too" {
  above = "Vd,Id(mA)\n0,1\n_\n0,4".replace(",", each(",", " "))
  separator = above[2..3]
  expect shown(above.replace("_", "(V){separator}(uA)"))
    == shown(above.replace("_", "V{separator}uA"))
}

// A # in a column's cell is the number of its reading.
table WithUnit | title: Str | unit: Str | cell: Str {
  drain        | "Vd"       | "<V>"     | "#"
  gate         | "Vg"       | "<V>"     | "1"
  body         | "Vb"       | "<mV>"    | "5"
  current      | "Id"       | "<mA>"    | "7.#"
  field        | "B"        | "<T>"     | "0.5"
  time         | "Time"     | "<s>"     | "#0"
  die          | "Die"      | ""        | "D1"
  counter      | "No"       | "N/A"     | "#"
}

test "a row of units is never a reading, and brackets around them change nothing" (
  others: [WithUnit?; 2],
  order: [u8; 4],
  between: Between,
) {
  var all: List<WithUnit> = []
  for at, column in [WithUnit.drain, :current] + others.filter_map(other => other) {
    all.insert(Int(order[at]) % (at + 1), column)
  }

  var rows: List<List<Text>> = [
    all.map(column => copy column.title),
    all.map(column => copy column.unit),
  ]
  for at in 0..3 {
    rows.push(all.map(column => column.cell.replace("#", "{at}")))
  }

  text = (rows + rows).map(row => row.join(between.text)).join("\n")
  (open, close) = each(("(", ")"), ("[", "]"))
  bracketed = text.replace("<", open).replace(">", close)
  readings = export_of(bracketed).blocks.flat_map(block => copy block.readings)
  expect readings.map(reading => reading.line) == [3, 4, 5, 8, 9, 10]
  expect readings[3].cells.map(shown_cell).has("0.0070")
  expect shown(bracketed) == shown(text.replace("<", "").replace(">", ""))
}
