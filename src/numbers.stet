// Exact decimal numbers. A number keeps the digits that the instrument wrote, trailing zeros too.
import big { Integer, Nat }

part proofs/numbers

const digit_set = ascii_set("0123456789")

// The value is `digits` times ten to the power of `exponent`.
pub type Number {
  pub readonly is_negative: Bool,
  pub readonly digits: Text,  // These have no leading zeros, unless they're just "0".
  pub readonly exponent: Int,
}
  claim are_digits(@digits) and @digits.size > 0 and (@digits[0] != '0' or @digits == "0")

pub spec fn are_digits(text: [u8]) -> Bool {
  every byte in text { '0' <= byte <= '9' }
}

// What a written number means, in terms of where its point and its E are. Reading and writing are
// both held to this.
pub spec fn spells(text: [u8], is_negative: Bool, digits: [u8], exponent: Int) -> Bool {
  marker = text.find_where(byte => byte == 'e' or byte == 'E') else text.size
  mantissa = text[..marker]
  decimals = if mantissa.find_where(byte => byte == '.') is some(point) {
    marker - point - 1
  } else {
    0
  }

  is_negative == has_minus(text)
    and digits == significant(digits_in(mantissa))
    and exponent == (if marker < text.size { power_in(text[marker + 1..]) } else { 0 }) - decimals
}

spec fn has_minus(text: [u8]) -> Bool { text.starts_with("-") or text.starts_with("−") }

spec fn digits_in(text: [u8]) -> [u8] { text.filter(byte => '0' <= byte <= '9') }

spec fn significant(digits: [u8]) -> [u8] {
  if digits.find_where(digit => digit != '0') is some(first) { digits[first..] } else { ['0'] }
}

spec fn power_in(text: [u8]) -> Int {
  size = value_of_digits(digits_in(text), 10)
  if has_minus(text) { -size } else { size }
}

// Reads the number at the start of `text`, and returns it with the text that follows it.
pub fn read_leading(text: Str) -> (Number, Str)? {
  claim if result is some((number, rest)) {
    text.ends_with(rest)
      and spells(
        text.bytes[..text.size - rest.size],
        number.is_negative,
        number.digits,
        number.exponent,
      )
  }

  // No digit is left behind, and only a torn or huge exponent makes it refuse a number.
  claim if result is some((_, rest)) { rest.is_empty() or not '0' <= rest[0] <= '9' }
  claim if text.get(0) is some('0'..='9') and not text.has('e') and not text.has('E') {
    result is not none
  }

  (is_negative, unsigned) = cut_sign(text)
  (whole, after_whole) = cut_digits(unsigned)
  (fraction, after_fraction) = if after_whole.strip_prefix(".") is some(after_point) {
    cut_digits(after_point)
  } else {
    ("", after_whole)
  }

  if whole.is_empty() and fraction.is_empty() { return none }

  (power, rest) = try cut_exponent(after_fraction)
  written = "{whole}{fraction}"
  trimmed = written.trim_start_chars("0")
  digits = if trimmed.is_empty() { "0" } else { trimmed }
  spec sign = text.bytes[..text.size - unsigned.size]
  spec point = after_whole.bytes[..after_whole.size - after_fraction.size - fraction.size]
  spec tail = after_fraction.bytes[..after_fraction.size - rest.size]
  prove after_whole == point + fraction + after_fraction
  prove text == sign + whole + point + fraction + tail + rest
  prove text.bytes[..text.size - rest.size] == sign + whole + point + fraction + tail
  prove digits == significant(whole.bytes + fraction.bytes)
  proof parts_spell(sign, whole, point, fraction, tail)
  (Number { is_negative, digits, exponent: power - fraction.size }, rest)
}

// Reads a text that's a number and nothing else.
pub fn parse(text: Str) -> Number? {
  (number, rest) = try read_leading(text)
  if rest.is_empty() { number } else { none }
}

fn cut_sign(text: Str) -> (Bool, Str) {
  claim text.ends_with(result.1) and is_sign(text.bytes[..text.size - result.1.size])
  claim result.0 == has_minus(text.bytes[..text.size - result.1.size])

  if (text.strip_prefix("-") else text.strip_prefix("−")) is some(rest) { return (true, rest) }
  (false, text.trim_prefix("+"))
}

fn cut_digits(text: Str) -> (Str, Str) {
  claim text == result.0 + result.1 and are_digits(result.0)
  claim result.1.is_empty() or not '0' <= result.1[0] <= '9'

  end = text.skip(0, digit_set)
  (text[..end], text[end..])
}

// Returns none for an exponent that's torn, as in "1.5E-", or too long to be one.
fn cut_exponent(text: Str) -> (Int, Str)? {
  claim if result is some((power, rest)) {
    text.ends_with(rest)
      and if rest.size == text.size {
        power == 0
      } else {
        text[0] is 'e' | 'E' and power == power_in(text.bytes[1..text.size - rest.size])
      }
  }

  marked = (text.strip_prefix("E") else text.strip_prefix("e")) else return (0, text)
  (is_negative, unsigned) = cut_sign(marked)
  (digits, rest) = cut_digits(unsigned)
  power = Int(try i32.of(try digits.to_int()))
  spec sign = marked.bytes[..marked.size - unsigned.size]
  proof signed_power(sign, digits)
  (if is_negative { -power } else { power }, rest)
}

// Multiplies by ten to the power of `places`.
pub fn Number.shifted(take self, places: Int) -> Number {
  claim result.digits == old @digits and result.is_negative == old @is_negative
  claim result.exponent == old @exponent + places

  @exponent += places
  self
}

// Writes every digit and invents none, so 1.5 kΩ is 1.5e3 and not 1500.
pub fn Number.text(self) -> Text {
  // Only 0 may lose its power, as 0 kΩ does.
  claim spells(
    result,
    @is_negative,
    @digits,
    if @digits == "0" { min(@exponent, 0) } else { @exponent },
  )

  sign = if @is_negative { "-" } else { "" }
  point = @digits.size + @exponent  // How many of the digits come before the decimal point.
  prove significant(@digits) == @digits
  if @exponent == 0 or (@exponent > 0 and @digits == "0") {
    proof parts_spell(sign, @digits, "", "", "")
    return "{sign}{@digits}"
  }

  if @exponent > 0 or point < -3 {
    fraction = if @digits.size > 1 { ".{@digits[1..]}" } else { "" }
    spec tail = "e".bytes + signed_decimal(point - 1)
    proof written_power(point - 1)
    prove tail[1..] == signed_decimal(point - 1)
    proof parts_spell(
      sign,
      @digits.bytes[..1],
      if @digits.size > 1 { "." } else { "" },
      @digits.bytes[1..],
      tail,
    )
    return "{sign}{@digits[..1]}{fraction}e{point - 1}"
  }

  if point > 0 {
    proof parts_spell(sign, @digits.bytes[..point], ".", @digits.bytes[point..], "")
    return "{sign}{@digits[..point]}.{@digits[point..]}"
  }

  zeros = "0".repeat(-point)
  prove significant("0".bytes + (zeros.bytes + @digits.bytes)) == @digits
  proof parts_spell(sign, "0", ".", zeros.bytes + @digits.bytes, "")
  "{sign}0.{zeros}{@digits}"
}

// Whether its value is `word`, however it's spelled.
pub spec fn Number.equals(self, word: Int) -> Bool {
  not @is_negative
    and value_of_digits(@digits, 10) * 10.power(@exponent) == word * 10.power(-@exponent)
}

// What comes before the decimal point, or none if it's negative or too large.
pub fn Number.whole_part(self) -> Int? {
  claim every word: u32 {
    if word > 0 and @equals(word) { result == Int(word) }
  } by {
    if word > 0 and @equals(word) { whole_digits(@digits, @exponent, word) }
  }

  point = @digits.size + @exponent
  if @is_negative or @exponent > 18 { return none }
  if point <= 0 { return 0 }
  if @exponent < 0 { return @digits[..point].to_int() }
  padded = @digits + "0".repeat(@exponent)
  prove padded == @digits.bytes + repeated_byte('0', @exponent)
  padded.to_int()
}

// The nearest float, or none if it's too large. This is for finding patterns, and never for output.
pub fn Number.approximate(self) -> F64? {
  size = try "{@digits}e{@exponent}".to_float()
  if not size.is_finite() { return none }
  if @is_negative { -size } else { size }
}

// The same without trailing zeros, for a label.
pub fn Number.short_text(self) -> Text {
  digits = @digits.trim_end_chars("0")
  if digits.is_empty() { return "0" }
  exponent = @exponent + @digits.size - digits.size
  if 0 < exponent <= 3 {
    return Number { ..self, digits: digits + "0".repeat(exponent), exponent: 0 }.text()
  }

  Number { ..self, digits, exponent }.text()
}

// Its value as a whole number of 10^`power`, for a power that's no more than its own.
pub spec fn Number.in_units(self, power: Int) -> Int {
  size = value_of_digits(@digits, 10) * 10.power(@exponent - power)
  if @is_negative { -size } else { size }
}

pub fn Number.to_units(self, power: Int) -> Integer {
  require power <= @exponent
  claim result.value() == @in_units(power)

  padded = @digits + "0".repeat(@exponent - power)
  proof value_joins(@digits, repeated_byte('0', @exponent - power))
  proof value_bounds(repeated_byte('0', @exponent - power))
  size = Nat.parse_decimal(padded, padded.size) else panic("a number has only digits")
  Integer.from_sign_and_magnitude(@is_negative, size)
}

pub fn of_units(count: Integer, power: Int) -> Number {
  claim result.exponent == power and result.in_units(power) == count.value()

  Number { is_negative: count.negative, digits: count.magnitude.decimal(), exponent: power }
}
