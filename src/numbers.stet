// Exact decimal numbers. A number keeps the digits that the instrument wrote, trailing zeros too.

const digit_set = ascii_set("0123456789")

// The value is `digits` times ten to the power of `exponent`.
pub type Number {
  pub readonly is_negative: Bool,
  pub readonly digits: Text,  // These have no leading zeros, unless they're just "0".
  pub readonly exponent: Int,
}

// Reads the number at the start of `text`, and returns it with the text that follows it.
pub fn read_leading(text: Str) -> (Number, Str)? {
  (is_negative, unsigned) = cut_sign(text)
  (whole, after_whole) = cut_digits(unsigned)
  (fraction, after_fraction) = if after_whole.strip_prefix(".") is some(after_point) {
    cut_digits(after_point)
  } else {
    ("", after_whole)
  }

  if whole.is_empty() and fraction.is_empty() { return none }

  (power, rest) = try cut_exponent(after_fraction)
  written = "{whole}{fraction}"
  significant = written.trim_start_chars("0")
  digits = if significant.is_empty() { "0" } else { significant }
  (Number { is_negative, digits, exponent: power - fraction.size }, rest)
}

// Reads a text that's a number and nothing else.
pub fn parse(text: Str) -> Number? {
  (number, rest) = try read_leading(text)
  if rest.is_empty() { number } else { none }
}

fn cut_sign(text: Str) -> (Bool, Str) {
  if (text.strip_prefix("-") else text.strip_prefix("−")) is some(rest) { return (true, rest) }
  (false, text.trim_prefix("+"))
}

fn cut_digits(text: Str) -> (Str, Str) {
  end = text.skip(0, digit_set)
  (text[..end], text[end..])
}

// Returns none for an exponent that's torn, as in "1.5E-", or too long to be one.
fn cut_exponent(text: Str) -> (Int, Str)? {
  marked = (text.strip_prefix("E") else text.strip_prefix("e")) else return (0, text)
  (is_negative, unsigned) = cut_sign(marked)
  (digits, rest) = cut_digits(unsigned)
  power = Int(try i32.of(try digits.to_int()))
  (if is_negative { -power } else { power }, rest)
}

// Multiplies by ten to the power of `places`.
pub fn Number.shifted(take self, places: Int) -> Number {
  claim result.digits == old @digits and result.is_negative == old @is_negative
  claim result.exponent == old @exponent + places

  @exponent += places
  self
}

// Writes every digit and invents none, so 1.5 kΩ is 1.5e3 and not 1500.
pub fn Number.text(self) -> Text {
  sign = if @is_negative { "-" } else { "" }
  point = @digits.size + @exponent  // How many of the digits come before the decimal point.
  if @exponent == 0 or (@exponent > 0 and @digits == "0") { return "{sign}{@digits}" }
  if @exponent > 0 or point < -3 {
    fraction = if @digits.size > 1 { ".{@digits[1..]}" } else { "" }
    return "{sign}{@digits[..1]}{fraction}e{point - 1}"
  }

  if point > 0 { return "{sign}{@digits[..point]}.{@digits[point..]}" }
  "{sign}0.{"0".repeat(-point)}{@digits}"
}

// The nearest float, or none if it's too large. This is for finding patterns, and never for output.
pub fn Number.approximate(self) -> F64? {
  size = try "{@digits}e{@exponent}".to_float()
  if not size.is_finite() { return none }
  if @is_negative { -size } else { size }
}

// The same without trailing zeros, for a label.
pub fn Number.short_text(self) -> Text {
  digits = @digits.trim_end_chars("0")
  if digits.is_empty() { return "0" }
  exponent = @exponent + @digits.size - digits.size
  if 0 < exponent <= 3 {
    return Number { ..self, digits: digits + "0".repeat(exponent), exponent: 0 }.text()
  }

  Number { ..self, digits, exponent }.text()
}
