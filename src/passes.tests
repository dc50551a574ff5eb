// Shows a new sweep as "|", another outward pass as ">" and a return pass as "<".
fn divided(text: Str, tolerance: F64 = 0.0) -> Text {
  words = text.words().list()
  starts = find_starts(words.filter_map(word => word.to_float()), tolerance)
  var shown = List<Str>()
  for at, start in starts {
    if start is some(pass) and at > 0 {
      shown.push(if pass.starts_sweep { "|" } else if pass.pass is :back { "<" } else { ">" })
    }

    shown.push(words[at])
  }

  shown.join(" ")
}

// Checks that the values in `expected` are divided as its marks show.
fn expect_division(expected: Str, tolerance: F64 = 0.0) {
  expect divided(expected.words().filter(word => word is not "|" | "<" | ">").join(" "), tolerance)
    == expected
}

test "a jump back starts a new sweep" {
  expect_division(
    each(
      "0 1 2 | 0 1 2",
      "2 1 0 | 2 1 0",
      "0 1 | 0 1 | 0 1",
      "1 10 100 | 1 10 100",
      "0 1 2 | -2 -1 0",
      "0 1 2 | 0 -1 -2",
    )
  )
}

test "a turning point is in one pass, unless it was read twice" {
  expect_division(
    each(
      "0 1 2 < 1 0",
      "0 1 2 < 2 1 0",
      "0 1 < 0",
      "0 1 2 < 1 0 | 1 2 < 1 0",
      "0 1 2 < 2 1 0 | 0 1 2 < 2 1 0",
      "0 0 1 1 2 2 < 1 1 0 0",
      "0 0 1 1 2 2 < 2 2 1 1 0 0",
    )
  )
}

test "a return may take other steps" { expect_division(each("0 1 2 3 4 < 2 0", "0 1 2 5 < 2 1 0")) }

test "a loop through both signs is one sweep of four passes" {
  expect_division("0 1 2 < 1 0 > -1 -2 < -1 0 | 1 2 < 1 0 > -1 -2 < -1 0")
}

test "a sweep that was cut short doesn't spoil the next" {
  expect_division(each("0 1 2 3 | 0 1 | 0 1 2 3", "0 1 2 3 < 2 | 0 1 2 3 < 2 1 0", "0 1 2 | 0"))
}

test "noise within the tolerance isn't a turn" {
  expect_division("0.01 0.99 2.01 2.00 2.02 | -0.01 1.01 1.98", tolerance: 0.3)
}

test "any values can be divided" (values: List<i8>) {
  starts = find_starts(values.map(value => F64(value % 4)), 0.0)
  expect values.is_empty() or starts[0]?.starts_sweep == true
}
