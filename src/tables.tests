import ./encodings

// Shows the first curve's table, with a comma between cells.
fn table_of(text: Str) -> List<Text> {
  split = curves.split_all(blocks.find(encodings.lines(text)).blocks, none)
  layout = layout_of(split[0])
  [layout.titles().join(",")] + layout.rows(split[0].curves[0], "a").map(row => row.join(","))
}

test "a row has its line, its converted values and its warnings" {
  expect table_of("Vd (mV),Id (uA)\n\n0,1.50 N\n500,2.0 C\n1000 T,3 X\n1500,4 Q\n") == [
    "line,Vd (V),Id (A),at_limit,warning,curve",
    "3,0.000,1.50e-6,no,,a",
    "4,0.500,2.0e-6,yes,Id: compliance (C),a",
    "5,1.000,3e-6,yes,Vd: another channel at compliance (T); Id: oscillation (X),a",
    "6,1.500,4e-6,no,Id: unknown status (Q),a",
  ]
}

test "a column of status letters becomes the warning" {
  expect table_of("Vd,Id,Status\n0,1,N\n1,3,C")
    == ["line,Vd,Id,at_limit,warning,curve", "2,0,1,no,,a", "3,1,3,yes,Status: compliance (C),a"]
}

test "a damaged cell is quoted in the warning, and a label is left in its column" {
  expect table_of("Vd,Id,Die\n0,1,C\n1,CAI+1.0E-,C\n2\n")[1..] == [
    "2,0,1,C,no,,a",
    "3,1,,C,yes,Id: compliance (C); Id: unreadable (CAI+1.0E-),a",
    "4,2,,,no,,a",
  ]
}

test "no two columns have the same title" {
  expect table_of("Vd,I,I,line\n0,1,2,3")[0] == "line,Vd,I,I_3,line_4,at_limit,warning,curve"
}

test "a short last line with no line ending may be torn" {
  expect table_of("Vd,Id\n0,1.1E-12\n1,1.5E-1")[2].contains("may be torn")
  expect not table_of("Vd,Id\n0,1.1E-12\n{each("1,1.5E-1\n", "1,1.5E-12")}")[2].contains("torn")
}

// The value is `digits` times 1e34.
table Code     | digits: Str | is_overflow: Bool {
  not_measured | "9910"      | false
  overflow     | "9900"      | true
  just_below   | "9909"      | true
  just_above   | "9911"      | true
  negative     | "9910"      | true
  real         | "9800"      | false
}

table Mark   | text: Str | is_limit: Bool {
  unmarked   | ""        | false
  normal     | " N"      | false
  compliance | " C"      | true
  over_range | " O"      | true
}

table Prefix | text: Str {
  base       | ""
  milli      | "m"
  kilo       | "k"
  pico       | "p"
}

type Few = Int where 0 <= it <= 4

// One way to write a code: where its point is, its extra zeros, its sign and its unit.
data Spelling { point: Few, zeros: Few, has_plus: Bool, prefix: Prefix? }

fn Spelling.write(self, code: Code) -> Text {
  sign = if code is :negative { "-" } else if @has_plus { "+" } else { "" }
  digits = "{code.digits[..@point]}.{code.digits[@point..]}{"0".repeat(@zeros)}"
  unit = @prefix.map(prefix => " {prefix.text}A") else ""
  "{sign}{digits}{if @has_plus { "E+" } else { "e" }}{38 - @point}{unit}"
}

test "a row is marked just when a cell overflowed or has a limit's letter" (
  code: Code,
  spelling: Spelling,
  heading: Prefix,
  own: Mark,
  other: Mark,
) {
  line = "0{other.text},{spelling.write(code)}{own.text}"
  row = table_of("Vd (V),Id ({heading.text}A)\n{line}\n")[1].split(',').list()
  expect (row[3] == "yes") == (code.is_overflow or own.is_limit or other.is_limit)
  expect row[2].is_empty() == (code is :not_measured)
  expect row[4].contains("Id: not measured") == (code is :not_measured)
}

table Scale  | symbol: Str | power: Int {
  atto       | "a"         | -18
  femto      | "f"         | -15
  pico       | "p"         | -12
  nano       | "n"         | -9
  micro      | "u"         | -6
  micro_sign | "\u{b5}"    | -6
  milli      | "m"         | -3
  base       | ""          | 0
  kilo       | "k"         | 3
  mega       | "M"         | 6
  giga       | "G"         | 9
  tera       | "T"         | 12
}

type UnitPlace = title | joined_title | row_of_units

fn UnitPlace.heading(self, scale: Scale) -> Text {
  match self {
    :title => "Vd (V),R ({scale.symbol}Ω)"
    :joined_title => "Vd_V,R/{scale.symbol}Ohm"
    :row_of_units => "Vd,R\nV,{scale.symbol}Ω"
  }
}

// One reading under a heading of its own.
data Scaled {
  place: UnitPlace,
  heading: Scale,
  own: Scale?,
  mark: Mark,
  digits: u32,
  decimals: Few,
}

test "a value moves by its cell's prefix, or else by that of the heading above it" (
  readings: [Scaled; 3],
) {
  var text = ""
  for at, reading in readings {
    padded = Int(reading.digits).zero_pad(5)
    point = padded.size - reading.decimals
    unit = reading.own.map(scale => " {scale.symbol}Ω") else ""
    text.add("{reading.place.heading(reading.heading)}\n")
    text.add("{at},{padded[..point]}.{padded[point..]}{unit}{reading.mark.text}\n")
  }

  rows = table_of(text)
  expect rows.size == 4 and rows[0].starts_with("line,Vd (V),R (Ω),")
  for at, reading in readings {
    row = rows[at + 1].split(',').list()
    (mantissa, exponent) = row[2].cut('e')
    power = (reading.own else reading.heading).power - reading.decimals
    expect mantissa.replace(".", "").to_int() == reading.digits
    if reading.digits != 0 {
      expect (exponent else "0").to_int() == power + (mantissa.cut('.').1 else "").size
    }

    expect (row[3] == "yes") == reading.mark.is_limit
  }
}

test "a row is marked just when its status word has bit 0 or bit 3" (word: u32, spelling: Few) {
  digits = "{word}"
  written = [digits, "+{digits}", "{digits}.00", "{digits}0e-1", "0.{digits}E+{digits.size}"]
  row = table_of("Vd,Id,Status\n0,1,{written[spelling]}\n")[1].split(',').list()
  expect (row[4] == "yes") == ((word & 0b1001) != 0)
}

// Whether the last reading is marked as at the limit.
fn ends_at_limit(text: Str) -> Bool {
  [block] = blocks.find(encodings.lines(text)).blocks else panic("it's one table")
  last = block.readings[block.readings.size - 1]
  expect last.line == text.lines().size
  last.is_at_limit()
}

test "a limit's mark is kept where there's no number beside it" {
  expect ends_at_limit("Vd,Id (A)\n0,1\n1,{each("OVFL C", "+OVFL", "NaN C", "C N/A", "1.# V")}")
  expect not ends_at_limit("Vd,Id,Name\n0,1,a\n1,2,{each("Chip C", "C1", "A-C")}")
}

test "a status counts with other punctuation, or beside another" {
  expect ends_at_limit("Vd,Id,Status\n0,1,{each("Over-range", "C/X", `"Compliance, not settled"`)}")
  expect ends_at_limit("Vd,Id,Compliance\n0,1,In compliance")
  expect not ends_at_limit(
    "Vd,Id,{each("Status", "Compliance")}\n0,1," + each(
      "Compliance: No",
      "Not in compliance",
      "no_overflow",
      "Within limit",
      "N/A",
      "I/O error",
    )
  )
}

table Stand | text: Str {
  number    | "1.5e-3"
  damaged   | "1.#e-3"
  n_a       | "N/A"
  err       | "ERR"
  nan       | "NaN"
  infinite  | "-Inf"
  overflow  | "+OVFL"
}

test "a limit's letter marks its reading, whatever stands for the number and in any column" (
  stand: Stand,
  column: u8,
) {
  var row: List<Text> = ["1", "2", "3"]
  row[column % 3] =
    each("_ @", "@ _", "_(@)", "_ [@]").replace("@", each("C", "T", "O")).replace("_", stand.text)
  expect ends_at_limit("Id,Ig,Ib\n0,0,0\n{row.join(",")}")
}

table Phrase  | text: Str       | is_limit: Bool {
  letter      | "C"             | true
  compliance  | "In compliance" | true
  over_range  | "Over range"    | true
  short       | "Cmpl."         | true
  normal      | "OK"            | false
  oscillation | "X"             | false
  unsettled   | "not settled"   | false
  denied      | "No compliance" | false
}

test "a list of statuses marks its reading just when one of them does" (phrases: [Phrase; 2]) {
  space = each(" ", "_", "-")
  text =
    phrases.map(phrase => phrase.text.replace(" ", space)).join(each(", ", "; ", "/", "|", "+"))
  expect ends_at_limit("Vd,Id,{each("Status", "Compliance")}\n0,1,\"{text}\"")
    == phrases.any(phrase => phrase.is_limit)
}

// The words that README.md lists for a column of statuses, and some that mustn't mark.
table Word     | title: Str   | text: Str          | is_limit: Bool {
  letter       | "Status"     | "C"                | true
  compliance   | "Status"     | "In compliance"    | true
  over_range   | "Status"     | "Over range"       | true
  current      | "Status"     | "Current limit"    | true
  voltage      | "Status"     | "Voltage limit"    | true
  restricted   | "Status"     | "제한"             | true
  bound        | "Status"     | "한계"             | true
  exceeded     | "Status"     | "범위 초과"        | true
  decimal      | "Status"     | "8"                | true
  hex          | "Status"     | "0x08"             | true
  other_bits   | "Status"     | "0xC0"             | false
  ok           | "Status"     | "OK"               | false
  normal       | "Status"     | "정상"             | false
  denied       | "Status"     | "No current limit" | false
  unrestricted | "Status"     | "제한 없음"        | false
  on           | "Compliance" | "On"               | true
  yes          | "Compliance" | "Yes"              | true
  one          | "Compliance" | "0x01"             | true
  phrase       | "Compliance" | "Current limit"    | true
  off          | "Compliance" | "Off"              | false
  zero         | "Compliance" | "0"                | false
}

type Third = Int where 0 <= it <= 2

test "a listed word marks its reading, in any case or column and between any separators" (
  drawn: [Word; 4],
  column: Third,
  letter_case: Third,
  has_wide_line: Bool,
) {
  var words = drawn.filter(word => word.title == drawn[0].title)
  if has_wide_line { words += [drawn[0], :zero] }
  var rows: List<List<Text>> = [["Vd(V)", "Id(mA)"]]
  rows[0].insert(column, words[0].title)
  for at, word in words {
    rows.push(["{at}", "7"])
    spellings = [copy word.text, word.text.lower_ascii(), word.text.upper_ascii()]
    rows[at + 1].insert(column, if word is :letter { "C" } else { spellings[letter_case] })
  }

  if has_wide_line { rows[words.size].push("5") }
  separator = each(",", "\t", ";", " ")
  found = blocks.find(rows.map(row => row.join(separator))).blocks
  readings = found.flat_map(block => copy block.readings)
  expect readings.map(reading => reading.is_at_limit()) == words.map(word => word.is_limit)
  current = if column == 2 { 1 } else { 2 }
  expect readings.all(reading => reading.cells.get(current)?.approximate() == 0.007)
}

test "a hexadecimal status has the marks and warnings of the decimal one" (word: u32) {
  above = "Vd,Id,{each("Status", "Compliance")}\n0,1,{each("0", "0x0", "OK")}\n1,3,"
  hex = each("0x{Int(word).hex(2)}", "0X{Int(word).hex(8).upper_ascii()}")
  row = table_of("{above}{hex}\n")[2].split(',').list()
  expect row[3] == hex
  expect row[4..] == table_of("{above}{word}\n")[2].split(',').list()[4..]
}

test "unlisted words mark nothing, and nor do the phrases under Remark" {
  expect not ends_at_limit(
    "Vd,Id,Status\n0,1,{each("CV", "*", "Inf", "ON", "무제한", "제한없음", "Within current limit")}"
  )
  remark = each("Current limit", "제한", "한계 10 mA", "정상", "0x08", "ON")
  expect table_of("Vd,Id,Remark\n0,1,{remark}\n")[1] == "2,0,1,{remark},no,,a"
}

test "a current has the same values if its whole heading is in capitals" {
  unit = each("mA", "uA", "nA", "pA", "A")
  name = each("I", "Id", "Idss", "Drain current", "전류")
  heading = each(
    "Vd (V),@ (_)",
    "Vd,@[_]",
    "Vd,@/_",
    "Vd,@\nV,_",
    "Vd,@\n(V),(_)",
    "Vd,@ (_)\nV,_",
    "Vd,@\n,_",
  )
    .replace("_", unit)
    .replace("@", name)
  expect table_of("{heading.upper_ascii()}\n0,7\n")[1] == table_of("{heading}\n0,7\n")[1]
}

test "a current density stays mega, and other quantities aren't made currents" {
  expect table_of("VD,{each("J (MA/cm2)", "J\nV,MA/cm2", "ID (MA/cm2)")}\n0,7\n")[1]
    .contains(",0,7e6,")
  expect table_of("VD,ID,{each("P (PA)", "P\nV,A,PA")}\n0,1,7\n")[0].contains(",P (PA),")
  expect table_of("Vd (V),Id (mA)\nLot,NA\n0,7\n") == table_of("Vd (V),Id (mA)\n\n0,7\n")
}

table Qualifier | text: Str {
  nothing       | ""
  status        | " Status"
  hit           | " Hit"
  question      | " (Y/N)"
  number        | "(1)"
  square        | " [12]"
}

test "each title for compliance has the marks of Compliance, and with Status those of Status too" (
  qualifier: Qualifier,
  word: Word,
  column: Third,
  letter_case: Third,
) {
  text = each(word.text, "Y", "True", "1", "No", "N")
  separator = each(",", "\t", ";", "  ")
  title = each("Compliance", "컴플라이언스") + qualifier.text
  spelled = [copy title, title.lower_ascii(), title.upper_ascii()][letter_case]
  expect is_marked_under(spelled, text, column, separator)
    == (is_marked_under("Compliance", text, column, separator)
      or (qualifier is :status and is_marked_under("Status", text, column, separator)))
}

fn is_marked_under(title: Str, text: Str, column: Third, separator: Str) -> Bool {
  var rows: List<List<Text>> = [["Vd(V)", "Id(mA)"], ["0", "1"], ["1", "5"], ["2", "7"]]
  for at, cell in [title, "0", "0", text] { rows[at].insert(column, cell) }
  readings =
    blocks.find(rows.map(row => row.join(separator))).blocks.flat_map(block => copy block.readings)
  readings.get(2)?.is_at_limit() == true
}

test "between single spaces, Compliance Status may be one column or two" {
  (usual, last) = each(
    ("No", "Yes"),
    ("N", "Y"),
    ("0", "8"),
    ("OK", "Over range"),
    ("N 0", "Y 0"),
    ("No 0", "No 8"),
  )
  expect ends_at_limit("Vd Id Compliance Status\n0 1 {usual}\n1 5 {usual}\n2 7 {last}")
  expect not ends_at_limit("Vd Id Compliance Status\n0 1 {usual}\n1 5 {usual}")
}

test "a no gives no warning, and the compliance itself stays a value" {
  expect table_of("Vd,Id,Compliance Status\n0,1,No\n")[1] == "2,0,1,No,no,,a"
  title = each("Compliance (mA)", "컴플라이언스 (mA)", "COMPLIANCE (UA)", "Compliance level")
  expect not ends_at_limit("Vd,Id,{title}\n0,1,1")
}
