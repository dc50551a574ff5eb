// The sign of a sum of decimals, which is exact however far apart their powers of ten are.
import big { Integer }
import ./numbers { Number }

part proofs/sums

// Its value is `count` times ten to the power of `power`.
pub data Term { count: Integer, power: Int }

// The claims count in units of the lowest power of ten that there is, so every value is whole.
pub spec fn exact(number: Number) -> Int {
  opaque
  number.in_units(number.exponent) * scale(number.exponent)
}

pub spec fn Term.exact(self) -> Int { @count.value() * scale(@power) }

pub spec fn scale(power: Int) -> Int {
  opaque

  claim result > 0

  10.power(power - Int.min_value())
}

pub spec fn total_of(terms: [Term]) -> Int { terms.sum(each_one => each_one.exact()) }

pub fn term(factor: Int, number: Number) -> Term {
  claim result.exact() == factor * exact(number)

  Term { count: number.to_units(number.exponent).mul_int(factor), power: number.exponent }
}

// Returns -1, 0 or 1. A damaged exponent could give the sum billions of digits, so this adds the
// highest powers first, and stops once the rest are too small to change its sign.
pub fn sign_of(take terms: List<Term>) -> Int {
  claim result == total_of(old terms).sign()

  terms.sort_by(each_one => -each_one.power)
  prove total_of(terms) == total_of(old terms)
  width = terms.sum(each_one => each_one.count.magnitude.bit_length())
  prove width == width_of(terms)
  var total = Integer.from_int(0)
  for at, next in terms {
    invariant total_of(terms[..at])
      == if at == 0 { 0 } else { total.value() * scale(terms[at - 1].power) }
    invariant at > 0 or total.value() == 0

    if not total.is_zero() {
      gap = terms[at - 1].power - next.power
      proof scales_join(next.power, gap)
      if gap >= width {
        proof rest_is_small(terms, at, gap)
        return total.sign()
      }

      proof powers_agree(gap)
      total = total.mul(Integer.from_int(10).pow(gap))
    }

    prove total_of(terms[..at]) == total.value() * scale(next.power)
    prove total_of(terms[..at + 1]) == total_of(terms[..at]) + next.exact()
    total = total.add(next.count)
  }

  total.sign()
}

// Returns -1, 0 or 1, as `a` is less than, equal to or greater than `b`.
pub fn compare(a: Number, b: Number) -> Int {
  claim result == (exact(a) - exact(b)).sign()

  sign_of([term(1, a), term(-1, b)])
}
