// Shows a reading as R, a filler as a dot, and any other line as a dash.
fn kinds(text: Str) -> Text {
  classify(text.lines().map(line => copy line))
    .map(kind => match kind {
      :reading => "R"
      :filler => "."
      :other => "-"
    })
    .join("")
}

test "lines of numbers are readings" {
  line = each(
    "0.5,1e-9",
    "0.5 V  1 nA C",
    "NAV+5.0E-01,CBI+1.0E-02",
    "C,0.5,1e-2",
    "0.5,OVFL",
    "nan,1",
    "DataValue, 0.5",
    "2027-01-07 10:32:00,0.5,1e-9",
    "0.5 1e-9 probe slipped a little",
  )
  expect kinds(line) == "R"
}

test "a setting isn't a reading, even between two" {
  line = each(
    "Vg = 1 V",
    "Vg,1",
    "T,300",
    "T 300",
    "300 K",
    "Dimension1, 11, 11",
    "V1,I1",
    "W 10 L 2",
    "2027-01-07 10:32:00",
    "Range: 0, 5",
    "# 0.5 1e-9",
    "2 devices on wafer 7",
    "Range,0,5",
  )
  expect kinds("0,1\n{line}\n2,3") == "R-R"
}

test "blank lines, ruled lines and page numbers are fillers" {
  expect kinds("0,1\n{each("", " ,,", "----- -----", "Page 2 of 3", "- Page 2/3 -")}\n2,3") == "R.R"
}

test "a torn or damaged line in a table is a reading" {
  line = each("0.5", "0.5,", "0.5,1.2E-", "1.2E-", "#ERR,1e-9", "0.#,1e-9 C", "0.5,1.2E-Vd,Id")
  expect kinds("0,1\n{line}") == "RR"
  expect kinds("Vd,Id\n{line}") == "-R"
}

test "a line with one stray character is a reading beside a whole one" {
  expect kinds("0,1,2\n{each("4=4,1,2", "=4,1,2", "4:,1,2")}") == "RR"
  expect kinds("-1x0 1\n-100 2\n-1x0 3") == "RRR"
  expect kinds("NAV+1.0,NAI+2.0\nNAV+1=0,NAI+2.0") == "RR"
  expect kinds("0 1\n{each("V1 5", "* 5", "[1] 5", "압1 5")}") == "R-"
}

test "a lone number above a table isn't a reading" {
  expect kinds("Vd,Id\n11\n0,1") == "--R"
  expect kinds("0,1\n\n11\n0,1") == "R.-R"
}

test "a line that starts with a word is a reading under a heading" {
  expect kinds("Die,Vd,Id\nD1,0,1\nD1,1,2\nEnd") == "-RR-"
  expect kinds("Die,a,b\n,V,mA\nD1,0,1") == "--R"
  expect kinds("Name,Start,Stop\nVg,0,1\nVd,0,2") == "---"
}

expect kinds("0,1,2\nerror,2,3\n2,3,4") == "RRR"

test "a failed line has to have its table's separator and width" {
  expect kinds("0,1,2\n{each("ERR,5", "ERR,1,2,3", "N/A;1;2", "N/A")}") == "R-"
  expect kinds("Vd,Vg,Id\nERR,5\n0,1,2") == "--R"
  expect kinds("0,1,2{each("", ",C")}\n{each("ERR,1,2", "ERR,1,2,C", "ERR,1,")}") == "RR"
}

test "words other than N/A and ERR don't make a failed reading" {
  expect kinds("0,1\n{each("Stop,3", "Errors,0", "Operator,N/A", "ERR,sweep aborted")}") == "R-"
  expect kinds("0 1 2\nERR = 0") == "R-"
}

test "a failed reading may follow a message, or a setting if it has two numbers" {
  expect kinds("0,1\nWARNING: 10 mA\nERR,2") == "R-R"
  expect kinds("0,1,2\nVg = 2\nERR,1,2") == "R-R"
  expect kinds("0,1\nSample,B\nERR,0\nVd,Id\n0,1") == "R---R"
}

test "a heading or a row of units may start with N/A or ERR" {
  expect kinds("0,1,2\nErr,Vd,Id\n0,1,2") == "R-R"
  expect kinds("No,Vd,Id\nN/A,V,mA\n1,0,2".replace(",", each(",", " "))) == "--R"
}

test "the first cell may have failed in every reading" {
  expect kinds("N/A,0,1\nN/A,1,1") == "RR"
  expect kinds("Die,Vd,Id\nN/A,0,N/A\nD1,1,2") == "-RR"
}

test "any lines can be classified" (lines: List<Text>) { _ = classify(lines) }

test "a table whose lines start with a name goes on after a message or a setting" {
  expect kinds("Die,Vd,Id\nD1,0,1\n{each("WARNING: hot", "Vg = 2")}\nD1,1,3\nD1,2,4 C") == "-R-RR"
  expect kinds("Die,Vd,Id\nVg = 2\nD1,0,1\nD1,1,3") == "--RR"
}

test "a table of names goes on after a remark, or a cell that's blank, torn or damaged" {
  line = each("D1,1,3,In compliance", "D1,1,", "D1,1", "D1,1,3.#", "D1,1,3,8")
  expect kinds("Die,Vd,Id,Status\nD1,0,1\n{line}\nD1,2,4") == "-RRR"
}

test "a reading may have more words than numbers" {
  expect kinds("No,Lot,Wafer,Die,Device,Vd,Id\n1,L1,W1,D1,M1,0,1\n2,L1,W1,D1,M1,1,3") == "-RR"
  expect kinds("2027-01-07 10:32:01,1,3,OK\n2027-01-07 10:32:02,2,4,In compliance") == "RR"
}

test "a line of a table is a reading though it has decimal commas" {
  expect kinds("Vd;Id\n0;0\n0,5;1,2\n1;2") == "-RRR"
}

test "a setting isn't a reading just because a table of names is above it" {
  expect kinds("Die,Vd,Id\nD1,0,1\n{each("Range,0,5,7,8", "Stop,3", "D2,Vg,2")}") == "-R-"
  expect kinds("Die,Vd,Id\nD1,0,1\nName,Start,Stop\nSMU1,0,1\nSMU2,0,2") == "-R---"
}

// What a table has before or after its numbers. A # is the sweep's number.
table Beside | texts: Str {
  nothing    | ""
  name       | "D#"
  korean     | "소자#"
  size       | "W=#0"
  date       | "2027-01-07|10:32:0#"
  many       | "#|L1|W1|D#|M1"
  verdict    | "PASS"
}

table Interruption | text: Str {
  blank            | ""
  message          | "WARNING: hot"
  assigned         | "Vg = 2"
  listed           | "Stop|3"
  like_a_heading   | "Sweep voltage|Vd"
}

data Written { before: Beside, after: Beside, above_sweeps: [Interruption; 3] }

test "readings are found whatever is beside their numbers or between their sweeps" (
  written: Written,
) {
  (before, after) = (written.before.texts, written.after.texts)
  var lines: List<Text> = ["{titles_for(before)}|Vd|Id|{titles_for(after)}"], expected = "-"
  for sweep, interruption in written.above_sweeps {
    lines.push(interruption.text)
    for point in 0..3 {
      lines.push("{before}|{point}|1.{point}e-3|{after}".replace("#", "{sweep + 1}"))
    }

    expected.add(if interruption is :blank { ".RRR" } else { "-RRR" })
  }

  text = lines.map(line => line.trim_chars("|")).join("\n")
  expect kinds(text.replace("|", each(",", ";", "\t", "  "))) == expected
}

fn titles_for(texts: Str) -> Text {
  texts.split('|').map(text => if text.is_empty() { "" } else { "Label" }).join("|")
}

test "a table is remembered though each of its lines looks damaged by itself" {
  line = "2027-01-07,10:32:01,0,1e-3,PASS"
  setting = "Sweep voltage,Vd"
  lines = ["Day,Time,Vd,Id,Result", setting, line, setting, line, "Stop,3", line]
  expect kinds(lines.join("\n")) == "--R-R-R"
}

test "a table of devices may have one number for each, right under its heading" {
  expect kinds(
    "{each("Die,Vth", "Device,Ileak", "Site,Id,Status")}\nD1,0.45\nD2,0.47\nhot\nD3,1 C\nStop,3"
  ) == "-RR-R-"
}

test "settings stay settings under a heading with one voltage, or a name that's like one" {
  expect kinds("Die,Vg,Capacitance\nFrequency,1e6\nSMU1,5\nSMU2,3\nD1,0,1\nD1,1,3") == "----RR"
  name =
    each("Device,V2", "Device,INV1,new", "Device,D1,Sweep,Vd", "Device,V2,Wafer,W3", "Lot,Vg,Gm")
  expect kinds("{name}\n{each("Points,3", "Range,0,5")}\nStop,3\nVd,Id\n0,1") == "----R"
}
