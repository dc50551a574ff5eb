fn shifted_text(text: Str, places: Int) -> Text? { (try parse(text)).shifted(places).text() }

test "a shift keeps every digit" {
  expect shifted_text("1.20", -3) == "0.00120"
  expect shifted_text("+1.23450E-03", -9) == "1.23450e-12"
  expect shifted_text("-4.35", 2) == "-435"
  expect shifted_text("−.5", 0) == "-0.5"
  expect shifted_text("1.5", 3) == "1.5e3"
  expect shifted_text("0", 3) == "0"
  expect shifted_text("0.000", 0) == "0.000"
  expect shifted_text("123456789012345678901234567890.1", -3) == "123456789012345678901234567.8901"
}

test "what isn't a number is refused" {
  expect parse(each("", "-", ".", "e5", "1.5E", "1.5E-", "1.2.3", "--1", "1e99999999999")) is none
}

test "the text after a number is returned" { expect read_leading("1e3mA C") is some((_, "mA C")) }

test "a float is only given for what fits in one" {
  expect parse("-2.5e-1")?.approximate() == -0.25
  expect parse("1e999")?.approximate() is none
}

type Places = Int where -20 <= it <= 20

test "what's written has the digits and the power that were read" (
  whole: u32,
  fraction: u16,
  power: i8,
  places: Places,
  is_negative: Bool,
) {
  sign = if is_negative { "-" } else { "+" }
  written = shifted_text("{sign}{Int(whole) + 1}.{Int(fraction).zero_pad(5)}E{power}", places)
    else panic("it's a number")

  // Work out the digits and the power from the text, without the module's help.
  (mantissa, exponent) = written.cut('e')
  decimals = mantissa.cut('.').1 else ""
  magnitude = (Int(whole) + 1) * 100_000 + fraction
  expect mantissa.replace(".", "").to_int() == if is_negative { -magnitude } else { magnitude }
  expect (exponent else "0").to_int() == Int(power) + places - 5 + decimals.size
}

test "a label has no trailing zeros" {
  labels = ["-0.000", "1.500E+00", "3.00E+02", "1.0e6", "-0.050"].filter_map(
    text => parse(text)?.short_text()
  )
  expect labels == ["0", "1.5", "300", "1e6", "-0.05"]
}

test "a whole part is exact" {
  expect parse(each("21516", "2.151600E+04", "21516.9"))?.whole_part() == 21516
  expect parse("9007199254740993")?.whole_part() == 9_007_199_254_740_993
  expect parse("0.5")?.whole_part() == 0
  expect parse(each("-8", "1e19", "1e999"))?.whole_part() is none
}
