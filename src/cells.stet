// One cell of a reading: a number, with the unit and the status that were written beside it.
import ./numbers { Number }
import ./units { Unit }

part proofs/cells

pub type Value = blank | number(Number) | not_measured | text(Text)

// A number is in its column's base unit. `status` has each status as the instrument wrote it.
pub data Cell { value: Value, status: List<Text> = [] }

pub table Status | meaning: Str                    | is_limit: Bool {
  normal         | ""                              | false
  compliance     | "compliance"                    | true
  other_limit    | "another channel at compliance" | true
  over_range     | "over range"                    | true
  oscillation    | "oscillation"                   | false
  unknown        | "unknown status"                | false
}

// W and E mark the points of a sweep's source on Keysight instruments.
table named_status(upper: Str) -> Status? {
  "N" or "W" or "E" or "OK" or "NORMAL"   => :normal
  "C" or "CMPL" or "COMP" or "COMPLIANCE" => :compliance
  "LIMIT" or "CT" or "TC" or "CX" or "XC" => :compliance
  "T" or "TX" or "XT"                     => :other_limit
  "V" or "O" or "OL" or "OVF" or "OVFL"   => :over_range
  "OVERFLOW" or "OVERLOAD" or "OVERRANGE" => :over_range
  ">"                                     => :over_range
  "X"                                     => :oscillation
  else                                    => none
}

pub fn status_of(code: Str) -> Status {
  upper = code.upper_ascii()
  named_status(upper) else described_status(upper, is_under_status: true)
}

// The same for a word in any other column, where "한계 10 mA" is only a remark.
fn is_limit_anywhere(word: Str) -> Bool {
  upper = word.upper_ascii()
  (named_status(upper) else described_status(upper, is_under_status: false)).is_limit
}

// A column of statuses may have a phrase, such as "In compliance", or a list, such as "C/X".
// This builds no List, so that the claims about limits know that it returns.
fn described_status(upper: Str, is_under_status: Bool) -> Status {
  if upper == "정상" { return :normal }

  // The O of "I/O" and the C of "N/C" aren't statuses.
  is_abbreviation = upper.starts_with("I/") or upper.starts_with("N/")
  items = upper.replace(";", ",").replace("/", ",").replace("|", ",").replace("+", ",")
  limit = items.split(',').first_where(item => {
    (item.size > 1 or not is_abbreviation) and status_in_phrase(item, is_under_status).is_limit
  })

  if limit is some(item) { status_in_phrase(item, is_under_status) } else { :unknown }
}

fn status_in_phrase(upper: Str, is_under_status: Bool) -> Status {
  spaced = upper
    .replace("_", " ")
    .replace("-", " ")
    .replace(".", " ")
    .replace(":", " ")
    .replace("=", " ")
    .replace("(", " ")
    .replace(")", " ")
  if is_denial(spaced) { return :unknown }
  if is_under_status and names_a_limit(spaced) { return :compliance }
  joined = spaced.replace(" ", "")
  if ["COMPLIANCE", "컴플라이언스"].any(word => joined.contains(word)) { return :compliance }
  if ["OVERRANGE", "OVERFLOW", "OVERLOAD", "초과"].any(word => joined.contains(word)) {
    :over_range
  } else {
    named_status(joined) else :unknown
  }
}

pub fn is_denial(upper: Str) -> Bool { upper.words().any(word => word is "NO" | "NOT" | "없음") }

// A Korean word has to stand alone, since 무제한 means unlimited.
fn names_a_limit(spaced: Str) -> Bool {
  if spaced.words().any(word => word is "WITHIN" | "BELOW" | "OFF" | "이내" | "아님") {
    return false
  }

  spaced.words().any(word => word is "제한" | "한계")
    or ["CURRENTLIMIT", "VOLTAGELIMIT"].any(words => spaced.replace(" ", "").contains(words))
}

// The value of a status word such as 0x08.
pub fn hexadecimal(text: Str) -> Int? {
  (try (text.strip_prefix("0x") else text.strip_prefix("0X"))).parse_digits(16)
}

// Other letters before a number are more likely to name a setting, as in "W 10 L 2".
pub fn may_stand_before_number(code: Str) -> Bool { code is "N" | "C" | "T" | "V" | "O" | "X" }

const capitals = ascii_set_where(c => c is 'A'..='Z')

// Returns the status that `text` is, without any brackets around it.
pub fn status_code(text: Str) -> Str? {
  code = text.trim_chars(ascii_set("()[] "))
  is_mark = code == "*" or (code.size == 1 and capitals.has(code[0]))
  if is_mark or named_status(code.upper_ascii()) is not none { code } else { none }
}

// Cuts the status from "C 1.0E-2", "C+1.0E-2" or "CAI+1.0E-2". In the last, only the first letter
// is a status, and the others name the channel and the quantity. "V1" and "VDS 5" have none.
fn cut_leading_status(text: Str) -> (Str, Str)? {
  letters = text.skip(0, capitals)
  rest = text[letters..].trim_start()
  is_signed = rest.starts_with("+") or rest.starts_with("-")
  is_single = letters == 1 and (is_signed or rest.has('.') or text[1..].starts_with(" "))
  is_header = 3 <= letters <= 4 and text[letters..] == rest and is_signed and rest.has('.')
  starts_number = is_signed or (rest.get(0) is some(first) and first.is_digit())
  if (is_single or is_header) and starts_number { (text[..1], rest) } else { none }
}

// Whether it starts as a number with a status does, even if the rest is damaged.
pub fn has_leading_status(text: Str) -> Bool { cut_leading_status(text) is not none }

// A letter such as V, C or m can mean two things, so the column's unit decides.
fn read_unit(text: Str, column_unit: Str) -> Unit? {
  if text.is_empty() { return Unit { base: "" } }
  if text == "C" and column_unit == "°C" { return Unit { base: "°C" } }
  unit = units.parse(text)
  if unit is some(known) and known.base == column_unit { return known }
  if text is "T" | "V" { return none }
  if text != "K" or not column_unit.is_empty() {
    if units.parse_prefix(text) is some(prefix) { return prefix }
  }

  if column_unit.is_empty() and unit is some(known) and known.base is not "C" | "T" {
    known
  } else {
    none
  }
}

// Reads what follows a number: a unit, a status, both or neither.
fn read_suffix(suffix: Str, column_unit: Str) -> (Unit, Str?)? {
  if read_unit(suffix, column_unit) is some(unit) { return (unit, none) }
  if status_code(suffix) is some(code) { return (Unit { base: "" }, code) }
  (before, code) = try cut_trailing_status(suffix)
  unit = try read_unit(before, column_unit)

  // In a column of amperes, "mV" is the wrong unit, and not a prefix and a status.
  is_unit = units.parse(suffix) is some(whole) and whole.base is not "C" | "T"
  if is_unit { none } else { (unit, code) }
}

fn cut_trailing_status(text: Str) -> (Str, Str)? {
  if text.cut_last(' ') is (before, some(last)) and status_code(last) is some(code) {
    return (before.trim_end(), code)
  }

  last = text.last_bytes(if text.ends_with(")") or text.ends_with("]") { 3 } else { 1 })
  (text[..text.size - last.size], try status_code(last))
}

// Returns the unit that's written in a cell, or none if the cell isn't a number.
pub fn written_unit(text: Str) -> Unit? {
  (_, suffix) = try number_in(text)
  (try read_suffix(suffix.trim(), if suffix.trim().starts_with("V") { "V" } else { "" })).0
}

pub fn is_number(text: Str) -> Bool { written_unit(text) is not none }

// A number, or what an instrument writes when it can't give one.
pub fn is_value(text: Str) -> Bool {
  if is_number(text) { return true }
  word = without_status(text).trim_start_chars(ascii_set("+-")).upper_ascii()
  word is "NAN" | "INF" or (word.size > 1 and status_code(word).map(status_of) == :over_range)
}

// Whether it's N/A or ERR, which stand for a number that failed, alone or with a status.
pub fn is_failed(text: Str) -> Bool {
  word = without_status(text)
  word.equals_no_case_ascii("N/A") or word.equals_no_case_ascii("ERR")
}

// Takes the status from beside a word, as in "ERR C", "ERR(C)" or "C ERR".
fn without_status(text: Str) -> Str {
  at = text.find_in(ascii_set(" ([")) else return text
  (first, rest) = (text[..at], text[at..].trim_start())
  if may_stand_before_number(first) and may_stand_beside_word(first) { return rest }
  if at > 0 and may_stand_beside_word(rest) { first } else { text }
}

// "N/A V" is from a row of units.
fn may_stand_beside_word(text: Str) -> Bool {
  status_code(text) is some(code) and code != "V" and (code == "N" or status_of(code).is_limit)
}

// Reads a cell of a column whose heading has this unit. A cell's own prefix replaces the heading's.
pub fn parse(text: Str, column: Unit) -> Cell {
  // A number has the digits and the sign that were written, and only its power is changed.
  claim if result.value is :number(number) {
    number_in(text) is some((written, suffix))
      and number.digits == written.digits
      and number.is_negative == written.is_negative
      and (if is_overflow_code(written) {
        number.exponent == written.exponent
      } else {
        is_shift_for(suffix.trim(), column, number.exponent - written.exponent)
      })
  }

  // A number is read if it's bare, or is in its column's unit under any prefix.
  claim if number_in(text) is some((_, suffix))
      and is_plain(suffix.trim(), column)
      and status_code(text) is none {
    result.is_numeric()
  }

  // An overflow code is at the limit, whatever is written around it.
  claim if number_in(text) is some((written, _)) and status_code(text) is none {
    if is_at_least_99e36(written) and not is_991e35(written) { result.is_at_limit() }
  }

  // So is a limit's letter, alone or on either side of a number, unless it's the column's unit.
  claim if is_limit_letter(text) { result.is_at_limit() }
  claim if cut_leading_status(text) is some((code, _)) and is_limit_letter(code) {
    result.is_at_limit()
  }

  claim if number_in(text) is some((_, suffix))
      and is_limit_letter(suffix.trim())
      and status_code(text) is none {
    is_unit_of(column, suffix.trim()) or result.is_at_limit()
  }

  // A number with no status isn't at the limit unless it overflowed, and "not measured" didn't.
  claim if number_in(text) is some((written, suffix))
      and cut_leading_status(text) is none
      and is_plain(suffix.trim(), column)
      and status_code(text) is none {
    (result.value is :not_measured) == is_991e35(written)
      and (if is_991e35(written) or not is_overflow_code(written) { not result.is_at_limit() })
  }

  if text.is_empty() { return Cell { value: :blank } }
  if status_code(text) is some(code) { return Cell { value: :blank, status: [code] } }

  var status = List<Text>()
  if cut_leading_status(text) is some((code, _)) { status.push(code) }
  (number, suffix) = number_in(text) else return unreadable(text, column, status)
  (shift, trailing) = read_shift(suffix.trim(), column) else {
    if is_overflow_code(number) and not means_not_measured(number) {
      status.push("overflow")
      prove has_limit(status) by { prove status_of(status[status.size - 1]).is_limit }
    }

    return unreadable(text, column, status)
  }

  if trailing is some(code) { status.push(code) }
  numeric(number, shift, status)
}

// How far a number with this after it is shifted, and any status there.
fn read_shift(suffix: Str, column: Unit) -> (Int, Str?)? {
  claim if result is some((shift, _)) { is_shift_for(suffix, column, shift) }
  claim if is_plain(suffix, column) { result is some((_, none)) }
  claim if is_limit_letter(suffix) and not is_unit_of(column, suffix) {
    result is some((_, some(code))) and code == suffix
  }

  (unit, code) = try read_suffix(suffix, column.base)
  (if unit == Unit { base: "" } { column.shift } else { unit.shift }, code)
}

fn numeric(number: Number, shift: Int, take status: List<Text>) -> Cell {
  claim result.is_numeric() and (result.value is :not_measured) == is_991e35(number)
  claim if result.value is :number(read_as) {
    read_as.digits == number.digits
      and read_as.is_negative == number.is_negative
      and read_as.exponent == number.exponent + if is_overflow_code(number) { 0 } else { shift }
  }

  claim result.is_at_limit()
    == (has_limit(old status) or (is_overflow_code(number) and not is_991e35(number)))

  if means_not_measured(number) { return Cell { value: :not_measured, status } }
  if is_overflow_code(number) {
    if not status.any(code => status_of(code) is :over_range) { status.push("overflow") }
    return Cell { value: :number(number), status }  // It's a code, so it has no prefix.
  }

  Cell { value: :number(number.shifted(shift)), status }
}

fn unreadable(text: Str, column: Unit, take status: List<Text>) -> Cell {
  claim result.value is :text(_)
  claim if has_limit(old status) { result.is_at_limit() }

  for code in limit_marks(text, column) { status.push_unique(code) }

  Cell { value: :text(text), status }
}

// The number in a cell, after any status, and the text that follows it.
fn number_in(text: Str) -> (Number, Str)? {
  numbers.read_leading(cut_leading_status(text)?.1 else text)
}

spec fn is_limit_letter(text: Str) -> Bool { text is "C" | "T" | "V" | "O" }

spec fn is_unit_of(column: Unit, letter: Str) -> Bool {
  letter == column.base or (letter == "C" and column.base == "°C")
}

// These go by a number's value, however it's spelled. Each power of ten is on the side where it's
// whole.
pub spec fn is_at_least_99e36(number: Number) -> Bool {
  value_of_digits(number.digits, 10) * 10.power(number.exponent - 36)
    >= 99 * 10.power(36 - number.exponent)
}

pub spec fn is_991e35(number: Number) -> Bool {
  not number.is_negative
    and value_of_digits(number.digits, 10) * 10.power(number.exponent - 35)
      == 991 * 10.power(35 - number.exponent)
}

spec fn is_plain(suffix: Str, column: Unit) -> Bool {
  suffix == "" or (units.parse(suffix) is some(unit) and unit.base == column.base)
}

// The heading's prefix holds for a number with nothing or only a status after it. Otherwise the
// cell's own does, which may have a status after it too.
spec fn is_shift_for(suffix: Str, column: Unit, shift: Int) -> Bool {
  if suffix == "" { return shift == column.shift }
  if units.parse(suffix) is some(unit) and unit.base == column.base and unit.base != "" {
    return shift == unit.shift
  }

  if status_code(suffix) is not none
      and units.parse(suffix) is none
      and units.parse_prefix(suffix) is none {
    return shift == column.shift
  }

  is_own_shift(suffix, column, shift)
    or (status_code(suffix) is not none and shift == column.shift)
    or (cut_trailing_status(suffix) is some((before, _)) and is_own_shift(before, column, shift))
}

spec fn is_own_shift(written: Str, column: Unit, shift: Int) -> Bool {
  (written == "" and shift == column.shift)
    or (written == "C" and column.base == "°C" and shift == 0)
    or units.parse(written)?.shift == shift
    or units.parse_prefix(written)?.shift == shift
}

// Finds the marks for a limit in a number that's damaged, or written in a way that we don't know.
// A name such as "C1" and a time such as "2027-01-07T10:32" have none.
fn limit_marks(text: Str, column: Unit) -> List<Text> {
  is_like_number = text.bytes.any(byte => byte.is_digit())
    and not text.has(':')
    and (not text[0].is_letter() or text.find_in(ascii_set(". eEA")) is not none)
  if not is_like_number and not is_failed(text) and not is_value(text) { return [] }

  // A V here is more likely to be the unit, unless the column has another.
  words = text.split_in(ascii_set("0123456789.+-,;#*()[]<> ")).filter(word => word is not "V" | "v")
  var marks = words.filter(word => is_limit_anywhere(word)).map(word => copy word)
  if text.starts_with(">") { marks.push(">") }
  if text.ends_with(" V") and column.base is not "" | "V" { marks.push("V") }
  if cut_trailing_status(text) is some((_, code))
      and code is "C" | "T"
      and text.last_bytes(3) is not "ADC" | "VDC" {
    marks.push_unique(code)
  }

  marks
}

// Source meters write 9.91E37 for a quantity that they didn't measure.
fn means_not_measured(number: Number) -> Bool {
  claim result == is_991e35(number) by {
    compares_by_digits(number.digits, number.exponent - 35, "991")
  }

  number.digits.size + number.exponent == 38
    and number.digits.trim_end_chars("0") == "991"
    and not number.is_negative
}

// Instruments write codes such as 9.9E37 or 199.999E99 for a value that's beyond their range.
pub fn is_overflow_code(number: Number) -> Bool {
  claim result == is_at_least_99e36(number) by {
    compares_by_digits(number.digits, number.exponent - 36, "99")
  }

  if number.digits == "0" { return false }
  magnitude = number.digits.size + number.exponent
  magnitude > 38 or (magnitude == 38 and number.digits.starts_with("99"))
}

// Whether the instrument wrote a number here, even if it's only a code.
pub fn Cell.is_numeric(self) -> Bool { @value is :number(_) | :not_measured }

pub fn Cell.is_at_limit(self) -> Bool {
  claim if @status.any(code => code is "C" | "T" | "V" | "O") { result }
  claim if @status.any(code => code is "CMPL" | "OVFL" | "OL" | ">" | "overflow" | "compliance") {
    result
  }

  claim if @status.all(code => code is "N" | "W" | "E" | "X") { not result }

  has_limit(@status)
}

fn has_limit(status: [Text]) -> Bool { status.any(code => status_of(code).is_limit) }

// The cell's number, unless it has none that was really measured.
pub fn Cell.measured(self) -> read Number? {
  :number(number) = @value else return none
  if is_overflow_code(number) { none } else { number }
}

pub fn Cell.approximate(self) -> F64? { @measured()?.approximate() }
