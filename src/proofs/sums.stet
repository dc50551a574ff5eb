// Lemmas that bound the terms which a sum leaves out.
part of sums

spec fn width_of(terms: [Term]) -> Int {
  terms.sum(each_one => each_one.count.magnitude.bit_length())
}

proof fn scales_join(power: Int, gap: Int) {
  require power >= Int.min_value(), gap >= 0
  claim scale(power + gap) == 10.power(gap) * scale(power)
}

// `big` has a power function of its own.
proof fn powers_agree(n: Int) {
  claim big.power(2, n) <= big.power(10, n) == 10.power(n)
  decreases n

  if n > 0 { powers_agree(n - 1) }
}

proof fn total_bound(terms: [Term], power: Int) {
  require power >= Int.min_value(), every each_one in terms { each_one.power <= power }
  claim width_of(terms) >= 0
  claim total_of(terms).abs() <= (10.power(width_of(terms)) - 1) * scale(power)
  decreases terms.size

  if terms.size > 0 {
    front = terms[..terms.size - 1]
    last = terms[terms.size - 1]
    bits = last.count.magnitude.bit_length()
    total_bound(front, power)
    scales_join(last.power, power - last.power)
    powers_agree(bits)
    numbers.powers_add(width_of(front), bits)
    prove last.exact().abs() <= (10.power(bits) - 1) * scale(power)
    prove 10.power(width_of(front)) + 10.power(bits) - 1 <= 10.power(width_of(terms))
  }
}

// All the terms from `at` on come to less than one unit of the power that's `gap` higher.
proof fn rest_is_small(terms: [Term], at: Int, gap: Int) {
  require 0 <= at < terms.size, gap >= width_of(terms)
  require every each_one in terms[at..] { each_one.power <= terms[at].power }
  claim (total_of(terms) - total_of(terms[..at])).abs() < 10.power(gap) * scale(terms[at].power)

  total_bound(terms[at..], terms[at].power)
  numbers.powers_grow(width_of(terms[at..]), gap)
}
