fn number(text: Str) -> Number { numbers.parse(text) else panic("it's a number") }

fn sign_of_all(text: Str) -> Int { sign_of(text.words().map(word => term(1, number(word)))) }

test "a sum is exact where floats aren't" {
  expect sign_of_all(each("0.1 0.2 -0.3", "1e3 -999.0 -1", "-0", "")) == 0
  expect sign_of_all("0.1 0.2 -0.3{"0".repeat(40)}1") == -1
}

test "powers that are far apart take no time" {
  expect sign_of_all(each("1e2000000000 -9", "1 1e-2000000000 -1", "0e2000000000 1e-99")) == 1
  expect sign_of_all(each("9 -1e2000000000", "-1 9e-2000000000")) == -1
}

test "a low power with many digits can outweigh a high one" {
  expect sign_of_all("1 -1.{"0".repeat(99)}1") == -1
}

type Power = Int where -12 <= it <= 12

test "the sign is that of the whole sum" (parts: List<(i8, i8, Power)>) {
  var total: i128 = 0
  for (factor, digits, power) in parts {
    var units = i128(factor) * i128(digits)
    for _ in -12..power { units *= 10 }
    total += units
  }

  terms = parts.map(((factor, digits, power)) => term(factor, number("{digits}e{power}")))
  expect sign_of(terms) == if total < 0 { -1 } else if total > 0 { 1 } else { 0 }
}

test "numbers are compared by value, however they're spelled" {
  expect compare(number("2"), number(each("2.000", "20e-1", "+0.2E1"))) == 0
  expect compare(number("-0.0"), number("0e5")) == 0
  expect compare(number("-3"), number(each("-2.9", "0", "1e-400"))) == -1
}
