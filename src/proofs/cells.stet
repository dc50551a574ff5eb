// Lemmas that compare a number's value by looking at its digits.
part of cells

spec fn value(digits: [u8]) -> Int { value_of_digits(digits, 10) }

proof fn powers_add(a: Int, b: Int) {
  require a >= 0, b >= 0
  claim 10.power(a + b) == 10.power(a) * 10.power(b)
  decreases a

  if a > 0 { powers_add(a - 1, b) }
}

proof fn powers_grow(a: Int, b: Int) {
  require a <= b
  claim 10.power(a) <= 10.power(b)
  decreases b - a

  if a < b { powers_grow(a, b - 1) }
}

proof fn value_joins(high: [u8], low: [u8]) {
  claim value(high + low) == value(high) * 10.power(low.size) + value(low)
  decreases low.size

  if low.size > 0 {
    value_joins(high, low[..low.size - 1])
    prove (high + low)[..high.size + low.size - 1] == high + low[..low.size - 1]
  }
}

proof fn value_bounds(digits: [u8]) {
  require numbers.are_digits(digits)
  claim 0 <= value(digits) < 10.power(digits.size)
  claim (value(digits) == 0) == every digit in digits { digit == '0' }
  claim if digits.size > 0 and digits[0] != '0' { value(digits) >= 10.power(digits.size - 1) }
  decreases digits.size

  if digits.size > 0 { value_bounds(digits[..digits.size - 1]) }
}

// Compares digits × 10^power with a code of two or three digits.
proof fn compares_by_digits(digits: [u8], power: Int, code: [u8]) {
  require numbers.are_digits(digits), digits.size > 0, digits[0] != '0' or digits == "0"
  require code == "99" or code == "991"
  claim if digits != "0" and code == "99" {
    (value(digits) * 10.power(power) >= 99 * 10.power(-power))
      == (digits.size + power > 2 or (digits.size + power == 2 and digits.starts_with("99")))
  }

  claim if code == "991" {
    (value(digits) * 10.power(power) == 991 * 10.power(-power))
      == (digits.size + power == 3
        and digits.starts_with("991")
        and every at in 3..digits.size { digits[at] == '0' })
  }

  value_bounds(digits)
  left = value(digits) * 10.power(power)
  right = value(code) * 10.power(-power)
  prove value("99") == 99 and value("991") == 991
  up = max(power, 0)
  down = max(-power, 0)
  if digits == "0" {
    prove left == 0
  } else if digits.size + power > code.size {
    powers_add(digits.size - 1, up)
    powers_add(code.size, down)
    powers_grow(code.size + down, digits.size - 1 + up)
    prove left >= 10.power(digits.size - 1) * 10.power(up)
    prove right < 10.power(code.size) * 10.power(down)
    prove left > right
  } else if digits.size + power < code.size {
    powers_add(digits.size, up)
    powers_add(code.size - 1, down)
    powers_grow(digits.size + up, code.size - 1 + down)
    prove left < 10.power(digits.size) * 10.power(up)
    prove right >= 10.power(code.size - 1) * 10.power(down)
    prove left < right
  } else if power > 0 {
    prove 10.power(1) == 10 and 10.power(2) == 100
    prove left == 10 * value(digits) or left == 100 * value(digits)
    prove left < 10.power(code.size)
  } else {
    head = digits[..code.size]
    tail = digits[code.size..]
    value_joins(head, tail)
    value_bounds(tail)
    value_bounds(head)
    prove head + tail == digits
    prove left == value(head) * 10.power(down) + value(tail)
    prove (value(head) == value(code)) == (head == code) by { unfold value_of_digits(head, 10) 4 }
    prove if value(head) < value(code) { left < right }
    prove if value(head) > value(code) { left > right }
  }
}
