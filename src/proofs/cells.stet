// Lemmas that compare a number's value by looking at its digits.
part of cells

// Compares digits × 10^power with a code of two or three digits.
proof fn compares_by_digits(digits: [u8], power: Int, code: [u8]) {
  require numbers.are_digits(digits), digits.size > 0, digits[0] != '0' or digits == "0"
  require code == "99" or code == "991"
  claim if digits != "0" and code == "99" {
    (numbers.value(digits) * 10.power(power) >= 99 * 10.power(-power))
      == (digits.size + power > 2 or (digits.size + power == 2 and digits.starts_with("99")))
  }

  claim if code == "991" {
    (numbers.value(digits) * 10.power(power) == 991 * 10.power(-power))
      == (digits.size + power == 3
        and digits.starts_with("991")
        and every at in 3..digits.size { digits[at] == '0' })
  }

  numbers.value_bounds(digits)
  left = numbers.value(digits) * 10.power(power)
  right = numbers.value(code) * 10.power(-power)
  prove numbers.value("99") == 99 and numbers.value("991") == 991
  up = max(power, 0)
  down = max(-power, 0)

  // The side with more digits before its point is the larger. With as many, the first ones decide.
  if digits == "0" {
    prove left == 0
  } else if digits.size + power > code.size {
    numbers.powers_add(digits.size - 1, up)
    numbers.powers_add(code.size, down)
    numbers.powers_grow(code.size + down, digits.size - 1 + up)
    prove left >= 10.power(digits.size - 1) * 10.power(up)
    prove right < 10.power(code.size) * 10.power(down)
    prove left > right
  } else if digits.size + power < code.size {
    numbers.powers_add(digits.size, up)
    numbers.powers_add(code.size - 1, down)
    numbers.powers_grow(digits.size + up, code.size - 1 + down)
    prove left < 10.power(digits.size) * 10.power(up)
    prove right >= 10.power(code.size - 1) * 10.power(down)
    prove left < right
  } else if power > 0 {
    prove 10.power(1) == 10 and 10.power(2) == 100
    prove left == 10 * numbers.value(digits) or left == 100 * numbers.value(digits)
    prove left < 10.power(code.size)
  } else {
    head = digits[..code.size]
    tail = digits[code.size..]
    numbers.value_joins(head, tail)
    numbers.value_bounds(tail)
    numbers.value_bounds(head)
    prove head + tail == digits
    prove left == numbers.value(head) * 10.power(down) + numbers.value(tail)
    prove (numbers.value(head) == numbers.value(code)) == (head == code) by {
      unfold value_of_digits(head, 10) 4
    }

    prove if numbers.value(head) < numbers.value(code) { left < right }
    prove if numbers.value(head) > numbers.value(code) { left > right }
  }
}
