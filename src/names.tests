fn shown(line: Str) -> Text {
  given_in(line).map(given => "{given.key.title}={given.name}").join("|")
}

test "each key gives a name after each separator" {
  key = each("Sample", "sAMPLE", "시료", "MetaData, TestRecord.TestTarget", "# Sample ")
  line = "{key}{each(":", "=", ",", ";", "\t")} 산화막 A:1 {each("", ",x", ";x", "\tx")}"
  expect shown(line) == "Sample=산화막 A:1"
}

test "a line may give several names, or an empty one" {
  expect shown(each("# Wafer: W3, Device: D1", "Wafer,W3,Device,D1")) == "Wafer=W3|Device=D1"
  expect shown("Sample,Device,D1") == "Sample=Device"
  expect shown(each("Sample:", "Sample\t", "Sample,,A", "Sample = \u{3000}")) == "Sample="
}

test "a key has to be the whole of a setting's name" {
  expect shown(
    each(
      "Sample rate: 10",
      "Subsample: 2",
      "Points per sample: 10",
      "Sample",
      "Sample A",
      "Mode: Sample, Rate: 5",
      "N=2 Time per sample=1",
    )
  ) == ""
  expect shown(each("T=300K Sample=A", "T = 300 K  Sample: A", "Lot,7,Sample,A")) == "Sample=A"
}

test "a spreadsheet's quotes aren't part of a name" {
  expect shown(each(`"Wafer","W3"`, `"Wafer: W3"`, `"# Lot: 7, Wafer: W3"`)) == "Wafer=W3"
  expect shown(`Wafer: 4"`) == `Wafer=4"`
}

expect without_names("Sample: 5V, T=300K Device=D1;Vg=1") == ", T=300K;Vg=1"

test "any text is a name as far as its first separator" (text: Text) {
  name = text[..text.find_in(ascii_set(",;\t")) else text.size]
  expect given_in("Device={text}")[0].name == unicode.trim(name)
  expect without_names(text).size <= text.size
}
