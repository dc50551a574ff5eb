fn shown(text: Str) -> Text? {
  parse(text).map(bias => "{bias.value.short_text()}{bias.unit}")
}

test "a bias is written like a step" {
  expect shown(each("-500mV", "-0.5V", " -500 mV ", "-5E-1v", "−0.5V")) == "-0.5V"
  expect shown(each("2", "+2.0", "2000m")) == "2"
  expect shown(each("1.5uA", "1.5㎂")) == "1.5e-6A"
}

test "anything but one number is no bias" {
  expect parse(each("", "V", "Vd=2V", "1V,2V", "1,5", "2,", "1V 2V", "2x", "1e", "nan", "1A/m,2"))
    is none
}

// A word that isn't a number is a cell that failed.
fn near(values: Str, target: Str) -> Size? {
  find_near(values.words().map(numbers.parse), numbers.parse(target) else panic("it's a number"))
}

test "the earlier reading wins a tie, though floats would see none" {
  expect near("0.1 0.3 50", "0.2") == 0
  expect near("0.3 0.1 50", "0.2") == 0
  expect near("0 1 1.00 2", "1") == 1
  expect near("0.1 0.3 50", "0.2{"0".repeat(30)}1") == 1
}

test "a reading is taken up to exactly 1% of the range away" {
  expect near("0 1 2 3", each("1.97", "2.03")) == 2
  expect near("3 2 1 0", each("-0.03", "0.03")) == 3
  expect near("0 1 2 3", each("1.9699", "2.03{"0".repeat(30)}1", "-0.031", "3.031")) is none
}

test "the range is from the lowest to the highest, wherever they are" {
  expect near("1 -50 50 2", "3") == 3
  expect near("2", "2.00") == 0
  expect near("2 2", "2.0001") is none
}

test "a cell that failed is never the nearest" {
  expect near(each("0 N/A 2", "N/A", ""), "1") is none
  expect near("N/A 0 N/A 2", "2") == 3
}

test "a huge or tiny power is compared exactly" {
  expect near("0 1 2", each("1e2000000000", "-1e2000000000")) is none
  expect near("1e-2000000000 0e2000000000 2", "0") == 1
  expect near("-1 1 200", "1e-2000000000") == 1
}

// In steps of 5 mV, so that ties and the edge of 1% come up.
test "the nearest reading is the one that whole millivolts give" (
  steps: List<i8?>,
  pick: u8,
  offset: i8,
  is_padded: Bool,
) {
  all = steps.map(step => step.map(count => 5 * Int(count)))
  known = all.filter_map(value => value)
  (some(low), some(high)) = (known.min(), known.max()) else return
  target = known[pick % known.size] + offset % 16
  least = known.map(value => (value - target).abs()).min() else panic("there's a value")
  first = all.find_where(value => value.map(own => (own - target).abs()) == least)

  zeros = if is_padded { "000e-6" } else { "e-3" }
  written = all.map(value => value.map(own => "{own}{zeros}") else "ERR").join(" ")
  expect near(written, "{target}e-3") == if 100 * least <= high - low { first } else { none }
}
