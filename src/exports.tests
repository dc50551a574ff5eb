import ./curves

// Shows each curve as its line numbers. A repaired line has its cells too, and a ! if it's marked.
fn shown(text: Str) -> List<Text> {
  export = read(text.lines().map(line => copy line), none)
  curves.split_all(export.blocks, none).flat_map(block => {
    block.curves.map(curve => curve.readings.map(shown_reading).join(" "))
  })
}

fn shown_reading(reading: Reading) -> Text {
  if reading.damaged_line is none { return "{reading.line}" }
  numbers = reading.cells.filter_map(cell => cell.measured()?.text()).join(",")
  "{reading.line}:{numbers}{if reading.is_at_limit() { "!" } else { "" }}"
}

fn in_a_pass(line: Str) -> List<Text> { shown("Vd,Id\n0,1\n1,8\n{line}\n3,11\n4,20") }

test "a line that was taken for a reading or a heading gets its numbers into their cells" {
  line = each("#2,9 C", "1x,2,9 C", "77,2,9 C", "?,2,9 C", "7 2 9 C", "2|9,C", "xx,2|9 C")
  expect in_a_pass(line) == ["2 3 4:2,9! 5 6"]
}

test "what's left of a damaged number isn't read, and a spare one at the end stays there" {
  expect in_a_pass(each("2.#,9", "1#2,9", "2,#.9", "2,2#9", "2,N/A", "2,>9", "2,1.5,7"))
    == ["2 3 4 5 6"]
}

test "a line stays in its pass though its numbers don't suit it" {
  expect in_a_pass("Range,0,5") == ["2 3 4:0,5 5 6"]
  expect shown("Vd,Vg,Id\n0,1,1\nxx,-1,7,3\n2,1,4\n0,2,2\n1,2,5\n2,2,7")
    == ["2 3:-1,7,3 4", "5 6 7"]
}

test "an abort message, a sentence, a time or a line that lacks a number stays a note" {
  line = each("Aborted,2,9", "Warning at Vd = 1 V, Id = 10 mA", "Time 10:32", "xx,9 C", "xx,2,9,yy")
  expect in_a_pass(line).join(" ") == "2 3 5 6"
}

test "a damaged line that isn't between two readings of one pass stays a note" {
  line = each("xx,3,9", "Range,0,5", "xx,1.5,9")
  expect shown("Vd,Id\n0,1\n1,8\n2,9\n{line}\n0,2\n1,4\n2,11") == ["2 3 4", "6 7 8"]
  expect shown("Vd,Id\n0,1\n1,8\n2,9\n{line}") == ["2 3 4"]
  expect shown("Vd,Id\n{line}\n0,1\n1,8\n2,9") == ["3 4 5"]
  expect shown("Vd,Id\n0,1\n1,8\nPoints,2\n{line}\nVd,Id\n4,2\n5,4") == ["2 3", "7 8"]
}

test "a pass may be logarithmic, read each point twice or have no heading" {
  expect shown("Vd,Id\n0.1,1\n1,8\n10~9\n100,11") == ["2 3 4:10,9 5"]
  expect shown("Vd,Id\n0,1\n0,2\n1,8\n1~9\n2,11\n2,10") == ["2 3 4 5:1,9 6 7"]
  expect shown("0,1\n1,8\nxx,2,9\n3,11") == ["1 2 3:2,9 4"]
}

test "a table of names keeps the reading below a damaged line" {
  expect shown("Die,Vd,Id\nD1,0,1\nD1,1,8\nD1|2|9\nD1,3,11") == ["2 3 4:2,9 5"]
}

table Flag | title: Str   | usual: Str | text: Str          | is_limit: Bool {
  letter   | "Status"     | "N"        | "C"                | true
  volts    | "Status"     | "N"        | "V"                | true
  overflow | "Status"     | "OK"       | "OVFL"             | true
  phrase   | "Status"     | "OK"       | "Current limit"    | true
  denied   | "Status"     | "OK"       | "No current limit" | false
  korean   | "상태"       | "정상"     | "한계"             | true
  word     | "Status"     | "0"        | "8"                | true
  zero     | "Status"     | "0"        | "0"                | false
  hex      | "Status"     | "0x00"     | "0x08"             | true
  high     | "Status"     | "0x00"     | "0xC0"             | false
  on       | "Compliance" | "OFF"      | "ON"               | true
  off      | "Compliance" | "OFF"      | "OFF"              | false
  yes      | "Compliance" | "N"        | "Y"                | true
}

test "a damaged line keeps its status, in any column and between any separators" (flag: Flag) {
  column = each(0..3)
  separator = each(",", " ")
  var lines = List<Text>()
  for at, numbers in ["Vd,Id", "0,1", "1,8", "2,9", "3,11"] {
    var row = numbers.split(',').list()
    row.insert(column, if at == 0 { flag.title } else if at == 3 { flag.text } else { flag.usual })
    lines.push(if at == 3 { "xx {row.join(each("|", " ", "~"))}" } else { row.join(separator) })
  }

  reading = read(lines, none).blocks[0].readings[2]

  // Between spaces, a word in front of a phrase just makes a longer phrase.
  is_whole = separator == " " and lines[3] is "xx Current limit 2 9" | "xx 한계 2 9"
  expect reading.damaged_line == if is_whole { none } else { lines[3] }
  expect reading.is_at_limit() == flag.is_limit
  expect reading.cells[if column == 2 { 1 } else { 2 }].approximate() == 9.0
}

test "two damaged lines may come together" {
  expect shown("Vd Id(mA)\n0 1\n1 zz 8\nxx 2 9\n3 11") == ["2 3:1,0.008 4:2,0.009 5"]
  expect shown("Vd,Id\n0,1\n1,8\nVd,Id\n2 zz 9\n3 zz 11\n4,20") == ["2 3 5:2,9 6:3,11 7"]
  expect shown("Vd Id\n0 1A\n1 zz 8A\n2 zz 9A\n3 11A") == ["2 3:1,8 4:2,9 5"]
  expect shown("Id,Vd\n1,0\n8,1\nxx 3|2\n9 zz 3\n4,4\n7,5") == ["2 3 4:3,2 5:9,3 6 7"]
  expect shown("Vd Id(mA)\n0 1\n1 zz 8\n2 zz 9\n3 11") == ["2 3:1,0.008 4:2,0.009 5"]
  expect shown("Vd Id\nV A\n0 1\n1 8\nVd Id\nV A\nxx\t2\t9\n3~11\n4 20") == ["3 4 7:2,9 8:3,11 9"]
  expect shown("Vd,Id\n0,1\n1,8\nxx 2,9\n3 zz 11\n4,20") == ["2 3 4:2,9 5:3,11 6"]
  expect shown("Vd,Id\n0,1\nxx 1,8\n{each("2 zz 9", "?2,9")}\n3,11\n4,20") == ["2 3:1,8 4:2,9 5 6"]
}

test "a line isn't lined up just because its units give it enough fields" {
  expect shown("Vd,Id\n0 mV,1 A\n1 mV|8A\n2 mV,9 A") == ["2 3:0.001,8 4"]
}

test "a status word doesn't stand in for a number that was lost" {
  usual = each("0", "OK")
  var row: List<Text> = ["2", "1", "9", "8"]
  row[each(0..3)] = each("(", "zz", "?")
  text = "Vd,Vg,Id,Status\n0,1,1,0\n1,1,8,{usual}\n{row.join(",")}\n3,1,11,{usual}\n4,1,20,0"
  reading = read(text.lines().map(line => copy line), none).blocks[0].readings[2]
  expect reading.line == 4 and reading.is_at_limit() and reading.damaged_line is none
  expect shown("Vd,Id,Status\n0,1,0\n1,8,0\nxx|2|8\n3,11,0").join(" ") == "2 3 5"
}

test "a number in front of a line doesn't push its last one under Status" {
  expect shown("Vd,Id,Status\n0,1,OK\n1,8,OK\n7,7,2,9.5\n3,11,OK") == ["2 3 4:2,9.5 5"]
  expect shown("Vd,Id,Status\n0,1,OK\n1,8,OK\n77,2,9,OK\n3,11,OK") == ["2 3 4:2,9 5"]
}

test "neither a short return nor noise at a sweep's start hides the pass after it" {
  expect shown("Vd,Vg,Id\n0,1,1\n1,1,8\n2,1,9\n1,1,7\n0,2,3\n1~2.001~60\n2,2,11\n1,2,5")
    == ["2 3 4", "5", "6 7:1,2.001,60 8", "9"]
  expect shown("Vd,Id\n0,1\n1,8\n2,9\n1,7\n0.001,2\n0,3\n1~6\n2,11\n1,5\n0,1")
    == ["2 3 4", "5 6", "7 8:1,6 9", "10 11"]
}

test "a sweep's second line isn't made a heading by the jump before it" {
  expect shown("Vd,Id\n0,1\n1,8\n2,9\n0,2\nxx,1|30\n2,11") == ["2 3 4", "5 6:1,30 7"]
}

test "a damaged line isn't made a heading by a turn on both sides of it" {
  expect shown("Vd,Id\n0,1\n1,8\n2,9\n0,2\nxx,1~30\n2,11\n0,3\n1,5\n2,6")[1] == "5 6:1,30 7"
}

test "a plan at the top of a page isn't a reading" {
  top = "Vg Start=0 V Stop=0.5 V Step=0.5 V\nVd (V),Id (mA)"
  expect shown("{top}\n-1,-0.52\n0,0.01\n{top}\n1,0.52\n2,0.71") == ["3 4 7 8"]
}

// Each # is a number, each | a separator, and _ the table's own heading.
table Unmeasured | text: Str {
  assigned       | "Vg Start=# V Stop=# V Step=# V"
  spaced         | "Start = #, Stop = #, Delay = # s"
  listed         | "Start|#|Stop|#"
  named          | "Vg|Start|#|Stop|#|Step|#"
  joined         | "VgStep=# VdStep=#"
  channel        | "VAR2 Points = #"
  dimension      | "Dimension1, 2, 2"
  korean         | "시작: # V, 종료: # V"
  unused_heading | "V#|I#\n_"
}

type Digit = Int where 1 <= it <= 3

test "a plan or a heading is never a reading, whatever its numbers and wherever it stands" (
  unmeasured: Unmeasured,
  digits: [Digit; 3],
) {
  (heading, row) =
    each(("Vd|Id", "#|7.#"), ("Vd|Status|Id", "#|OK|7.#"), ("Die|Vd|Note|Id", "D1|#|hot|7.#"))
  var own = ""
  for at, piece in unmeasured.text.replace("_", heading).split('#').list() {
    own.add(if at == 0 { copy piece } else { "{digits[at - 1]}{piece}" })
  }

  separator = each(",", "\t", " ")
  rows = [0, 1, 3, 4].map(drain => row.replace("#", "{drain}").replace("|", separator))
  place = each(0..=rows.size)
  text = ([copy heading] + rows[..place] + [own] + rows[place..]).join("\n")
  lines = text.lines().map(line => line.replace("|", separator))
  found = read(lines, none).blocks
  expect found.flat_map(block => block.readings.map(reading => copy lines[reading.line - 1]))
    == rows
}

test "a damaged line is still a reading if a plan's words are only in front of its numbers" {
  expect in_a_pass(each("Stop,2,9 C", "Step 2 9 C", "Stop=5 V xx,2,9 C")) == ["2 3 4:2,9! 5 6"]
}
