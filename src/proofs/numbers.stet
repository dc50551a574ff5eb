// Lemmas about how numbers are spelled.
part of numbers

spec fn is_sign(text: [u8]) -> Bool { text == "" or text == "+" or text == "-" or text == "−" }

// The usual way to build a number's text means what it should.
proof fn parts_spell(sign: [u8], whole: [u8], point: [u8], fraction: [u8], tail: [u8]) {
  require is_sign(sign), are_digits(whole), are_digits(fraction)
  require point == "." or (point == "" and fraction == "")
  require whole.size + fraction.size > 0
  require tail == "" or tail[0] == 'e' or tail[0] == 'E'
  claim spells(
    sign + whole + point + fraction + tail,
    has_minus(sign),
    significant(whole + fraction),
    (if tail == "" { 0 } else { power_in(tail[1..]) }) - fraction.size,
  )

  mantissa = sign + whole + point + fraction
  text = mantissa + tail
  prove every byte in mantissa { byte != 'e' and byte != 'E' }
  prove (text.find_where(byte => byte == 'e' or byte == 'E') else text.size) == mantissa.size
  prove text[..mantissa.size] == mantissa
  prove every byte in sign + whole { byte != '.' }
  prove mantissa.find_where(byte => byte == '.')
    == if point == "" { none } else { some(sign.size + whole.size) }
  prove digits_in(sign) == []
  prove digits_in(point) == []
  prove digits_in(whole) == whole
  prove digits_in(fraction) == fraction
  prove digits_in(mantissa) == whole + fraction
  prove has_minus(text) == has_minus(sign)
  prove if tail != "" { text[mantissa.size + 1..] == tail[1..] }
}

proof fn signed_power(sign: [u8], digits: [u8]) {
  require is_sign(sign), are_digits(digits)
  claim power_in(sign + digits)
    == if has_minus(sign) { -value_of_digits(digits, 10) } else { value_of_digits(digits, 10) }

  prove digits_in(sign) == []
  prove digits_in(digits) == digits
  prove digits_in(sign + digits) == digits
  prove has_minus(sign + digits) == has_minus(sign)
}

proof fn written_power(power: Int) {
  claim power_in(signed_decimal(power)) == power

  decimal_back(power.abs())
  signed_power(if power < 0 { "-" } else { "" }, decimal(power.abs()))
}
