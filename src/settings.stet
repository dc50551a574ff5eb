// Reads the named numbers in a line of settings, such as "Vd Start = 0 V, Stop: 500 mV".
import ./columns
import ./numbers { Number }
import ./units { Unit }

// `value` is in the base unit `unit`, which is empty if none was written.
pub data Setting { name: Text, value: Number, unit: Text }

// A colon between digits is part of a time of day.
pub fn words_of(line: Str) -> List<Text> {
  var spaced = ""
  characters = line.char_list()
  for at, character in characters {
    is_in_time = characters.get(at - 1)?.is_digit() == true
      and characters.get(at + 1) is some('0'..='5')
      and characters.get(at + 2)?.is_digit() == true
    is_separator = character is ',' | ';' | '=' | '"' | '#' or (character == ':' and not is_in_time)
    spaced.push_char(if is_separator { ' ' } else { character })
  }

  spaced.words().map(word => copy word)
}

fn read_value(word: Str) -> (Number, Unit?)? {
  (number, suffix) = try numbers.read_leading(word)
  if suffix.is_empty() { return (number, none) }
  (number, try (units.current_in_capitals(suffix) else unit_of(suffix)))
}

// Reads the unit or the prefix that follows a value.
pub fn unit_of(suffix: Str) -> Unit? {
  if suffix == "K" { return Unit { base: "K" } }
  units.parse_prefix(suffix) else units.parse(suffix)
}

// A plan for a column in MA is written in MA too.
fn separate_unit(word: Str) -> Unit? { units.current_in_capitals(word) else units.parse(word) }

// A name with several different values, as in "Stop, 2, 5", is left out.
pub fn parse(line: Str) -> List<Setting> {
  words = words_of(line)
  var found = List<Setting>(), name = List<Str>(), ambiguous = Set<Text>(), at = 0
  while at < words.size {
    word = words[at]
    at += 1
    (number, attached) = read_value(word) else {
      name.push(word)
      continue
    }

    // In "Vg 1 T 300", the T is the next name and not a unit.
    is_next_a_name = words.get(at + 1) is some(after) and read_value(after) is not none
    separate = if attached is none and not is_next_a_name {
      words.get(at).map(separate_unit) else none
    } else {
      none
    }

    if separate is not none { at += 1 }

    named = columns.parse(name.join(" "))
    unit = (attached else separate) else named.unit
    value = number.shifted(unit.shift)
    if not name.is_empty() {
      found.push(Setting {
        name: named.name,
        value,
        unit: if unit.base.is_empty() { named.unit.base } else { unit.base },
      })
    } else if found.last() is some(last) and last.value != value {
      ambiguous.add(last.name)
    }

    name.clear()
  }

  found.filter(setting => not ambiguous.has(setting.name))
}

fn shown(line: Str) -> Text {
  parse(line).map(setting => "{setting.name}={setting.value.text()}{setting.unit}").join(" | ")
}

test "a setting may be written in many ways" {
  expect shown(
    each("Stop = 500 mV", "Stop:500mV", "# Stop (mV), 500", "Stop\t500\tmV", "Stop [V] 500m")
  ) == "Stop=0.500V"
}

test "a line may have several settings" {
  expect shown("Vd Start=0 V Stop=2 V, Points: 11") == "Vd Start=0V | Stop=2V | Points=11"
  expect shown("Vg 1 T 300K") == "Vg=1 | T=300K"
}

test "times, and names with several values, are left out" {
  expect shown(each("Stop: 10:32:00", "Date: 2027-01-07", "Stop, 2, 5", "5")) == ""
  expect shown("Dimension1, 11, 11") == "Dimension1=11"
}
