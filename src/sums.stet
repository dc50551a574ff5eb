// The sign of a sum of decimals, which is exact however far apart their powers of ten are.
import big { Integer }
import ./numbers { Number }

// Its value is `count` times ten to the power of `power`.
pub data Term { count: Integer, power: Int }

pub fn term(factor: Int, number: Number) -> Term {
  Term { count: number.to_units(number.exponent).mul_int(factor), power: number.exponent }
}

// Returns -1, 0 or 1. A damaged exponent could give the sum billions of digits, so this adds the
// highest powers first, and stops once the rest are too small to change its sign.
pub fn sign_of(take terms: List<Term>) -> Int {
  terms.sort_by(each_one => -each_one.power)
  width = terms.map(each_one => each_one.count.magnitude.bit_length()).sum()
  var total = Integer.from_int(0)
  for at, next in terms {
    if not total.is_zero() {
      gap = terms[at - 1].power - next.power
      if gap >= width { break }
      total = total.mul(Integer.from_int(10).pow(gap))
    }

    total = total.add(next.count)
  }

  total.sign()
}

// Returns -1, 0 or 1, as `a` is less than, equal to or greater than `b`.
pub fn compare(a: Number, b: Number) -> Int { sign_of([term(1, a), term(-1, b)]) }
