// What a column's title says about it.
import ./cells { Cell }
import ./quantities
import ./units { Unit }

pub data Column { name: Text, unit: Unit = Unit { base: "" } }

// Reads a title such as "Id", "Id (mA)", "Id[mA]" or "Id_mA". What isn't a known unit stays in the
// name, and its values aren't converted.
pub fn parse(title: Str) -> Column {
  (with_bracketed_unit(title) else with_joined_unit(title)) else Column { name: title }
}

// Reads the unit of a quantity with this name. Unless that's a current's, PA may be pascals and NA
// a blank.
pub fn unit_for(name: Str, text: Str) -> Unit? {
  small = units.current_in_capitals(text) else return units.parse(text)
  if text is "MA" | "UA" or Column { name }.is_current() { small } else { none }
}

pub fn with_bracketed_unit(title: Str) -> Column? {
  opener: Ascii = if title.ends_with("]") { '[' } else { '(' }
  (before, inside) = (try (title.strip_suffix(")") else title.strip_suffix("]"))).cut_last(opener)
  name = before.trim()
  unit = try unit_for(name, (try inside).trim())

  // V(GS) is a voltage between two terminals, and isn't in gigasiemens.
  is_terminal = (name == "V" and not unit.base.starts_with("V"))
    or (name == "I" and not unit.base.starts_with("A"))
    or (name == "C" and not unit.base.starts_with("F"))
  if name.is_empty() or is_terminal { none } else { Column { name, unit } }
}

// Only the units that can't be a subscript count here, as those of V_GS and V_TH could.
fn with_joined_unit(title: Str) -> Column? {
  if cells.is_failed(title) { return none }  // N/A isn't in amperes.
  at = try title.bytes.find_last_where(byte => byte is '_' | '/' | ' ')
  name = title[..at].trim()
  text = title[at + 1..]
  unit = try if Column { name }.is_current() { unit_for(name, text) } else { units.parse(text) }
  is_clear = unit.base is "Ω" | "Hz"
    or (unit.base is "V" | "A" | "F" and unit.shift <= 0)
    or (unit.base == "s" and name.lower_ascii().starts_with("t"))
  if is_clear and not name.is_empty() { Column { name, unit } } else { none }
}

// The title for a table whose values have been converted.
pub fn Column.title(self) -> Text {
  if @unit.base.is_empty() { @name } else { "{@name} ({@unit.base})" }
}

pub fn titles(all: [Column]) -> List<Text> { all.map(column => column.title()) }

pub fn unnamed(at: Size) -> Column { Column { name: "column {at + 1}" } }

// How many columns there are, without those that were added for spare fields.
pub fn titled_count(all: [Column]) -> Size {
  var count = all.size
  while count > 0 and all[count - 1].name.strip_prefix("column ")?.to_int() == Int(count) {
    count -= 1
  }

  count
}

// The column that the user means by a name, which may have its unit.
pub fn find(all: [Column], name: Str?) -> Size? {
  wanted = try name
  all.find_where(column => {
    column.name.equals_no_case_ascii(wanted) or column.title().equals_no_case_ascii(wanted)
  })
}

// A `limit_status`, such as Compliance Status, has the marks of both a status and a flag.
pub type Purpose = quantity | counter | time | label | status | limit_flag | limit_status

table named_purpose(lower: Str) -> Purpose {
  "no" or "no." or "#" or "n" or "index" or "idx" => :counter
  "point" or "pt" or "번호" or "순번" => :counter
  "time" or "timestamp" or "시간"     => :time
  "site" or "die" or "device" or "dut" or "sample" => :label
  "wafer" or "lot" or "channel" or "ch" or "label" => :label
  "시료" or "소자"                    => :label
  "compliance" or "cmpl" or "limit"   => :limit_flag
  "stat" or "flag" or "flags"         => :status
  else                                => :quantity
}

pub fn Column.purpose(self) -> Purpose {
  if not @unit.base.is_empty() {
    return if @unit.base == "s" { :time } else { :quantity }
  }

  lower = @name.lower_ascii()
  if lower.contains("status") or lower.contains("상태") {
    return if is_about_compliance(lower) { :limit_status } else { :status }
  }

  if lower.ends_with("compliance") or is_about_compliance(lower) { return :limit_flag }
  named_purpose(lower)
}

// As "Compliance Hit" and "Compliance(1)" are. "Compliance current" holds a value.
pub fn is_about_compliance(lower: Str) -> Bool {
  rest =
    (lower.strip_prefix("compliance") else lower.strip_prefix("컴플라이언스")) else return false
  end = rest.find_in(ascii_set("([")) else rest.size
  inside = rest[end..].trim_chars(ascii_set("()[] "))
  rest[..end].trim_chars(ascii_set(" _")) is "" | "status" | "상태" | "hit"
    and (inside == "y/n" or inside.bytes.all(byte => byte.is_digit()))
}

pub fn Column.holds_statuses(self) -> Bool { @purpose() is :status | :limit_flag | :limit_status }

pub fn Column.is_voltage(self) -> Bool {
  if not @unit.base.is_empty() { return @unit.base == "V" }
  quantities.looks_like_symbol(@name, "V") or quantities.mentions_voltage(@name.lower_ascii())
}

// Whether it's the kind of quantity that a lab sets and holds.
pub fn Column.is_source(self) -> Bool {
  @is_voltage()
    or @unit.base is "K" | "°C"
    or @name.lower_ascii() is "temp" | "temperature" | "온도"
}

// Whether the name alone suggests a current or a capacitance.
pub fn Column.is_response(self) -> Bool {
  (quantities.looks_like_symbol(@name, "I") and @name is not "in" | "is" | "it")
    or @name is "C" | "Cp" | "Cs"
    or quantities.mentions_current(@name.lower_ascii())
}

fn Column.is_current(self) -> Bool {
  @is_response()
    and @name is not "C" | "Cp" | "Cs"
    and not quantities.is_lookalike(@name.lower_ascii())
}

// These three ask whether a title names a quantity. Which one to use depends on what else the words
// could be.
//
//                               Vd, Bias   Vf    R (Ω), Current range   Item, IGZO
//   may_be_quantity             yes        yes   yes                    yes
//   is_surely_quantity          yes        no    yes                    no
//   is_just_voltage_or_current  yes        yes   no                     no

// Use this where the line is known to be a heading, or where several of its titles have to agree.
pub fn Column.may_be_quantity(self) -> Bool {
  not @unit.base.is_empty() or @is_voltage() or @is_response()
}

// Use this for what may be a name, such as IGZO, VO2 or Im, or a word of a message.
pub fn Column.is_surely_quantity(self) -> Bool {
  lower = @name.lower_ascii()
  not @unit.base.is_empty()
    or quantities.is_standard_symbol(@name)
    or quantities.mentions_voltage(lower)
    or quantities.mentions_current(lower)
}

// Use this for what may be the key of a setting, such as "Current range" or "Sweep voltage".
pub fn Column.is_just_voltage_or_current(self) -> Bool {
  if not @unit.base.is_empty() { return @unit.base is "V" | "A" }
  lower = @name.cut('(').0.trim().lower_ascii()
  stem = lower.trim_end_chars(ascii_set("0123456789 "))
  if quantities.is_lookalike(lower) or quantities.is_lookalike(stem) or stem.starts_with("sweep") {
    return false
  }

  is_symbol = quantities.is_standard_symbol(@name) or ["V", "I"].any(letter => {
    stem.starts_with(letter.lower_ascii()) and quantities.looks_like_symbol(@name, letter)
  })

  (is_symbol and (@is_voltage() or @is_response())) or quantities.ends_with_word(stem)
}

// Reads one of this column's cells.
pub fn Column.read(self, purpose: Purpose, text: Str) -> Cell {
  // Only a column of names can drop a mark for the limit, and a quantity's cell is as it was
  // parsed. The C in 0xC0 is a digit.
  claim if purpose is :quantity | :counter | :time { result == cells.parse(text, @unit) }
  claim if purpose is :status | :limit_flag and cells.parse(text, Unit { base: "" }).is_at_limit() {
    result.is_at_limit()
      or (purpose is :limit_flag and text.lower_ascii() is "false" | "f")
      or cells.hexadecimal(text) is not none
  }

  // A status word marks the limit if it has bit 0 or bit 3, and otherwise it adds no status.
  claim every word: u32 {
    if purpose is :status and word > 0 and result.value is :number(number) and number.equals(word) {
      if word % 2 == 1 or word / 8 % 2 == 1 {
        result.is_at_limit()
      } else {
        result == cells.parse(text, Unit { base: "" })
      }
    }
  }

  claim if purpose is :status and cells.hexadecimal(text) is some(word) {
    result.is_at_limit() == (word % 2 == 1 or word / 8 % 2 == 1)
  }

  // So does a yes in a column named Compliance.
  claim if purpose is :limit_flag and cells.hexadecimal(text) is some(word) {
    result.is_at_limit() == (word == 1)
  }

  claim if purpose is :limit_flag | :limit_status
      and text.lower_ascii() is "true" | "yes" | "y" | "on" {
    result.is_at_limit()
  }

  // A column that's both has just the marks of the two.
  claim if purpose is :limit_status and not text.is_empty() {
    result.is_at_limit() == (read_limit_flag(text).is_at_limit() or read_status(text).is_at_limit())
  }

  if text.is_empty() { return Cell { value: :blank } }
  match purpose {
    :quantity | :counter | :time => cells.parse(text, @unit)
    :label => Cell { value: :text(text) }  // Die C isn't at compliance.
    :status => read_status(text)
    :limit_flag => read_limit_flag(text)
    :limit_status => read_limit_status(text)
  }
}

// Whether this is a column of statuses, and `text` is one that it's known to have.
pub fn Column.knows_status(self, text: Str) -> Bool {
  affirmed = text.lower_ascii().trim_prefix("no ").trim_suffix(" 없음")
  @holds_statuses()
    and (@read(@purpose(), affirmed).is_at_limit()
      or cells.status_of(text) is :normal
      or (@purpose() is not :status and is_no(affirmed)))
}

fn read_status(text: Str) -> Cell {
  claim if cells.parse(text, Unit { base: "" }).is_at_limit() and cells.hexadecimal(text) is none {
    result.is_at_limit()
  }

  claim if result.value is :number(number) and number.whole_part() is some(word) and word > 0 {
    if word % 2 == 1 or word / 8 % 2 == 1 {
      result.is_at_limit()
    } else {
      result == cells.parse(text, Unit { base: "" })
    }
  }

  if cells.hexadecimal(text) is some(word) { return with_bits(Cell { value: :text(text) }, word) }
  var cell = cells.parse(text, Unit { base: "" })
  if cell.value is :text(_) {
    cell.status.push(text)
    if cells.status_of(text) is :normal { cell.value = :blank }
  }

  if cell.value is :number(number) and number.whole_part() is some(word) and word > 0 {
    return with_bits(cell, word)
  }

  cell
}

// In the status words of both Keithley and Keysight, bit 0 is over range and bit 3 is compliance.
fn with_bits(take cell: Cell, word: Int) -> Cell {
  require word >= 0
  claim result.value == (old cell).value
  claim if word % 2 == 1 or word / 8 % 2 == 1 { result.is_at_limit() } else { result == old cell }

  if (word & 1) != 0 { cell.status.push("overflow") }
  if (word & 8) != 0 { cell.status.push("compliance") }
  cell
}

pub fn is_yes(text: Str) -> Bool { text.lower_ascii() is "true" | "yes" | "y" | "on" }

fn is_no(text: Str) -> Bool { text.lower_ascii() is "false" | "no" | "off" }

// A no is an answer here, and not an unknown status.
fn read_limit_status(text: Str) -> Cell {
  (flag, status) = (read_limit_flag(text), read_status(text))
  if flag.is_at_limit() or (is_no(text) and not status.is_at_limit()) { flag } else { status }
}

fn read_limit_flag(text: Str) -> Cell {
  if cells.hexadecimal(text) is some(word) {
    return Cell { value: :text(text), status: if word == 1 { ["compliance"] } else { [] } }
  }

  lower = text.lower_ascii()
  var cell = cells.parse(text, Unit { base: "" })
  if cell.value is :text(_) and cells.status_of(text).is_limit { cell.status.push(text) }
  is_one = cell.value is :number(number) and number.approximate() == 1.0
  if is_one or is_yes(text) { return Cell { ..cell, status: ["compliance"] } }

  if lower is "false" | "f" { Cell { value: :text(text) } } else { cell }
}

test "a title's unit is found in each of its usual places" {
  expect parse(each("Id (mA)", "Id[mA]", "Id(㎃)", "Id_mA", "Id/mA", "Id mA"))
    == Column { name: "Id", unit: Unit { base: "A", shift: -3 } }
  expect parse("Jd (mA/mm)").title() == "Jd (A/mm)"
}

test "a subscript or an unknown unit stays in the name" {
  title = each("V_GS", "V_TH", "V(GS)", "V_ms", "DrainI(1)", "Mu (cm2/Vs)", "(V)", "N/A", "")
  expect parse(title) == Column { name: title }
}

test "a voltage is known by its unit or its name" {
  expect parse(each("Vg", "V_GATE", "GateV(1)", "Gate Voltage", "게이트 전압", "x (mV)"))
    .is_voltage()
  expect not parse(each("Id", "Value", "Vg (A)")).is_voltage()
}

fn answers_for(title: Str) -> [Bool; 3] {
  column = parse(title)
  [column.may_be_quantity(), column.is_surely_quantity(), column.is_just_voltage_or_current()]
}

test "the three questions about a quantity differ on rare symbols, settings and names" {
  expect answers_for(each("Vd", "Bias", "Gate voltage", "Volts", "전류")) == [true, true, true]
  expect answers_for("Vf") == [true, false, true]
  expect answers_for(each("R (Ω)", "Current range")) == [true, true, false]
  expect answers_for(each("Item", "IGZO")) == [true, false, false]
  expect answers_for("Die") == [false, false, false]
}

fn is_at_limit(title: Str, text: Str) -> Bool {
  column = parse(title)
  column.read(column.purpose(), text).is_at_limit()
}

test "a column of statuses can report the limit" {
  expect is_at_limit(each("Status", "상태", "column 3"), "C")
  expect is_at_limit("Status", each("In compliance", "Over range", "CT", "범위 초과"))
  expect not is_at_limit("Status", "No compliance")
  expect is_at_limit("Status", each("8", "2.151600E+04", "1"))
  expect not is_at_limit("Status", each("0", "2.150800E+04", "N", ""))
  expect is_at_limit("Compliance", each("1", "TRUE", "Y", "T"))
  expect not is_at_limit("Compliance", each("0", "false", "N", "0.01"))
}

expect not is_at_limit("Die", "C")
