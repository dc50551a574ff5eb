fn number(text: Str) -> Number { numbers.parse(text) else panic("it's a number") }

fn shown(start: Str, step: Str, stop: Str, count: Int? = none) -> Text? {
  ladder = try of_plan(number(start), number(step), numbers.parse(stop), count)
  List.filled_by(9, sweep => sweep).filter_map(sweep => ladder.at(sweep)?.short_text()).join(" ")
}

test "steps are exact, however many digits that takes" {
  expect shown("0.1", "0.1", each("0.3", ""), 3) == "0.1 0.2 0.3"
  expect shown("0.1", "-1E-1", "-0.10") == "0.1 0 -0.1"
  expect shown("1", "1e-30", "", 2) == "1 1.{"0".repeat(29)}1"
  expect shown("2", each("0", "1"), "2.0") == "2"
  expect shown("2", "0", each("", "2"), 2) == "2 2"
}

test "a plan that misses its stop or its count has no steps" {
  expect shown("1", each("0.3", "-0.5", "-1", "0", "2", "1e-2000000000"), "2") is none
  expect shown("1", "0.5", "2", each(2, 4)) is none
  expect shown("1", "0.5", "", each(0, -1)) is none
}

test "any plan that lands on its stop has its steps" (start: i16, step: i8, moves: u8) {
  stop = Int(start) * 100 + Int(moves) * step
  ladder = of_plan(number("{start}e-1"), number("{step}e-3"), number("{stop}e-3"), Int(moves) + 1)
    else panic("it lands")
  for sweep in 1..=ladder.count {
    expect ladder.at(sweep) == number("{Int(start) * 100 + (sweep - 1) * step}e-3")
  }
}
