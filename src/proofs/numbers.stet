// Lemmas about how numbers are spelled.
part of numbers

spec fn is_sign(text: [u8]) -> Bool { text == "" or text == "+" or text == "-" or text == "−" }

// The usual way to build a number's text means what it should.
proof fn parts_spell(sign: [u8], whole: [u8], point: [u8], fraction: [u8], tail: [u8]) {
  require is_sign(sign), are_digits(whole), are_digits(fraction)
  require point == "." or (point == "" and fraction == "")
  require whole.size + fraction.size > 0
  require tail == "" or tail[0] == 'e' or tail[0] == 'E'
  claim spells(
    sign + whole + point + fraction + tail,
    has_minus(sign),
    significant(whole + fraction),
    (if tail == "" { 0 } else { power_in(tail[1..]) }) - fraction.size,
  )

  mantissa = sign + whole + point + fraction
  prove digits_in(sign) == []
  prove digits_in(point) == []
  prove digits_in(whole) == whole
  prove digits_in(mantissa) == whole + fraction
}

proof fn signed_power(sign: [u8], digits: [u8]) {
  require is_sign(sign), are_digits(digits)
  claim power_in(sign + digits)
    == if has_minus(sign) { -value_of_digits(digits, 10) } else { value_of_digits(digits, 10) }
}

proof fn written_power(power: Int) {
  claim power_in(signed_decimal(power)) == power

  signed_power(if power < 0 { "-" } else { "" }, decimal(power.abs()))
}

pub spec fn value(digits: [u8]) -> Int { value_of_digits(digits, 10) }

pub proof fn powers_add(a: Int, b: Int) {
  require a >= 0, b >= 0
  claim 10.power(a + b) == 10.power(a) * 10.power(b)
  decreases a

  if a > 0 { powers_add(a - 1, b) }
}

pub proof fn powers_grow(a: Int, b: Int) {
  require a <= b
  claim 10.power(a) <= 10.power(b)
  decreases b - a

  if a < b { powers_grow(a, b - 1) }
}

pub proof fn value_joins(high: [u8], low: [u8]) {
  claim value(high + low) == value(high) * 10.power(low.size) + value(low)
  decreases low.size

  if low.size > 0 { value_joins(high, low[..low.size - 1]) }
}

pub proof fn value_bounds(digits: [u8]) {
  require are_digits(digits)
  claim 0 <= value(digits) < 10.power(digits.size)
  claim (value(digits) == 0) == every digit in digits { digit == '0' }
  claim if digits.size > 0 and digits[0] != '0' { value(digits) >= 10.power(digits.size - 1) }
  decreases digits.size

  if digits.size > 0 { value_bounds(digits[..digits.size - 1]) }
}

proof fn whole_digits(digits: [u8], exponent: Int, word: Int) {
  require are_digits(digits), digits.size > 0, 0 < word < 10.power(10)
  require value(digits) * 10.power(exponent) == word * 10.power(-exponent)
  claim exponent < 10 and digits.size + exponent > 0
  claim if exponent >= 0 {
    value(digits + repeated_byte('0', exponent)) == word
  } else {
    value(digits[..digits.size + exponent]) == word
  }

  value_bounds(digits)
  if exponent >= 0 {
    value_bounds(repeated_byte('0', exponent))
  } else if digits.size + exponent <= 0 {
    powers_grow(digits.size, -exponent)
  } else {
    head = digits[..digits.size + exponent]
    tail = digits[digits.size + exponent..]
    value_joins(head, tail)
    value_bounds(tail)
  }
}
