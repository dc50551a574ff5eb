// Shows a cell as its value, followed by each status after a slash.
fn shown(text: Str, unit: Str = "") -> Text {
  cell = parse(text, units.parse(unit) else Unit { base: "" })
  value = match cell.value {
    :blank => ""
    :not_measured => "not measured"
    :number(number) => number.text()
    :text(raw) => "text {raw}"
  }

  value + cell.status.map(code => "/{code}").join("")
}

test "a cell's prefix is converted, and otherwise the heading's is" {
  expect shown(each("1.50mA", "1.50 mA", "1.50m", "1.50㎃"), each("", "A", "nA")) == "0.00150"
  expect shown("1.50", "uA") == "1.50e-6"
  expect shown("1.50 A", "uA") == "1.50"
}

test "a status is found before or after the number" {
  expect shown(
    each(
      "C 1.0E-2",
      "C+1.0E-2",
      "C1.0E-2",
      "CAI+1.0E-2",
      "10mA C",
      "10mAC",
      "10mC",
      "10mA (C)",
      "10mA(C)",
      "0.010C",
      "0.010 C",
    ),
    each("", "A"),
  ) == "0.010/C"
  expect shown("10mA Compliance") == "0.010/Compliance"
  expect shown("T 1.0 X") == "1.0/T/X"
  expect shown("C") == "/C"
}

test "a channel or a quantity isn't taken for a status" {
  expect shown(each("NCI+1.0E-2", "NAV+1.0E-2", "NDCV+1.0E-2")) == "0.010/N"
}

test "the column's unit decides what an ambiguous letter means" {
  expect shown("1.5V", "V") == "1.5"
  expect shown("1.5V", each("", "A")) == "1.5/V"
  expect shown("1.5pC", "C") == "1.5e-12"
  expect shown("25 C", "°C") == "25"
  expect shown("1.5T", each("", "Ω")) == "1.5/T"
  expect shown("300K", each("", "K")) == "300"
  expect shown("4.7K", "Ω") == "4.7e3"
  expect shown("2m", "um") == "2"
}

test "a number in the wrong unit isn't converted" {
  expect shown("5 Hz", "A") == "text 5 Hz"
  expect shown("5mV", "A").starts_with("text 5mV")
}

test "an overflow code is at the limit" {
  expect parse(each("9.9E37", "+9.900000E+37", "-199.999E+99", "OVFL"), Unit {
    base: "A",
    shift: -3,
  }).is_at_limit()

  expect not parse("9.8E37", Unit { base: "" }).is_at_limit()
}

test "an overflow code is at the limit even if what follows it can't be read" {
  expect parse(each("+9.900000E+37ADC", "9.9E37 Hz", "NAI+199.999E+99?"), Unit { base: "A" })
    .is_at_limit()
  expect not parse("+9.910000E+37ADC", Unit { base: "A" }).is_at_limit()
}

expect shown("9.9E37", "mA") == "9.9e37/overflow"
expect shown("+9.910000E+37", "mA") == "not measured"
expect shown("CAI+9.91000E+37") == "not measured/C"

test "a damaged number keeps its status" {
  expect shown("CAI+1.0E-") == "text CAI+1.0E-/C"
  expect shown("1.#E-2 C") == "text 1.#E-2 C/C"
}

test "a limit is kept even if it's written in a way that we can't read" {
  text = each(
    "C2e-3",
    "C10mA",
    "CMPL 2e-3",
    "(C)1e-2",
    "c 1e-2",
    "1e-2 C overflow",
    ">1e-2",
    "1e-2 CT",
    "1.#mAC",
  )
  expect parse(text, Unit { base: "A" }).is_at_limit()
  expect not parse(each("C1", "T2", "2027-01-07T10:32", "1.#V"), Unit { base: "" }).is_at_limit()
}

test "names and dates aren't numbers" {
  expect not is_number(each("V1", "I2", "VDS 5", "SMU1", "2027-01-07", "10:32", "", "C", "10³"))
}

test "any text can be read as a cell" (text: Text, unit: Text) { _ = shown(text, unit) }

test "zero isn't an overflow code, whatever its power" {
  expect not parse("0E+40", Unit { base: "A" }).is_at_limit()
}
