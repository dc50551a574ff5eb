// Units and their prefixes.
import unicode

// A value in this unit is converted to `base` by moving its decimal point `shift` places.
// `base` is empty for a prefix that stands alone, as in "4.7n".
pub data Unit { base: Text, shift: Int = 0 }

// The SI prefixes, each a thousand times the one before. The claims go by this, and not by the
// table.
pub const si_prefixes: [Str; 11] = ["a", "f", "p", "n", "u", "m", "", "k", "M", "G", "T"]

pub spec fn is_si(prefix: Str, shift: Int) -> Bool {
  usual = if prefix == "μ" { "u" } else if prefix == "K" { "k" } else { prefix }
  any at in 0..11 { si_prefixes[at] == usual and shift == 3 * (at - 6) }
}

table prefix_shift(prefix: Str) -> Int? {
  "a"        => -18
  "f"        => -15
  "p"        => -12
  "n"        => -9
  "u" or "μ" => -6
  "m"        => -3
  "k" or "K" => 3
  "M"        => 6
  "G"        => 9
  "T"        => 12
  else       => none
}

table base_unit(symbol: Str) -> Str? {
  "V" or "v" or "Volt" or "Volts" or "volt" or "volts" => "V"
  "A" or "Amp" or "Amps" or "amp" or "amps" => "A"
  "Ω" or "Ohm" or "Ohms" or "ohm" or "ohms" or "OHM" => "Ω"
  "s" or "sec"                              => "s"
  "°C" or "degC"                            => "°C"
  "F"                                       => "F"
  "S"                                       => "S"
  "H"                                       => "H"
  "W"                                       => "W"
  "C"                                       => "C"
  "K"                                       => "K"
  "T"                                       => "T"
  "m"                                       => "m"
  "Hz"                                      => "Hz"
  else                                      => none
}

// Korean keyboards have single characters such as ㎂ and ℃, and there are two each of μ and Ω.
fn usual_spelling(text: Str) -> Text {
  if text.is_ascii() { text } else { unicode.nfkc(text) }
}

// Reads a unit such as "V", "mA" or "uA/um". Only the prefix in front is converted.
pub fn parse(text: Str) -> Unit? {
  claim if result is some(unit) {
    is_si("", unit.shift) or is_si(usual_spelling(text).cut('/').0.first_chars(1), unit.shift)
  }

  spelled = usual_spelling(text)
  (numerator, denominator) = spelled.cut('/')
  unit = try parse_simple(numerator)
  if denominator is some(per) { Unit { ..unit, base: "{unit.base}/{per}" } } else { unit }
}

fn parse_simple(text: Str) -> Unit? {
  // What's read is a prefix or none, and then a base unit, and the shift is that prefix's.
  claim if result is some(unit) {
    any prefix in ["", text.first_chars(1)] {
      is_si(prefix, unit.shift) and base_unit(text[prefix.size..]) == unit.base
    }
  }

  if base_unit(text) is some(base) { return Unit { base } }
  prefix = text.first_chars(1)
  Unit { base: try base_unit(text[prefix.size..]), shift: try prefix_shift(prefix) }
}

// An instrument that only has capitals writes mA as MA.
pub fn current_in_capitals(text: Str) -> Unit? {
  claim if result is some(unit) { unit.base == "A" and unit.shift < 0 }

  match text {
    "MA" => parse("mA")
    "UA" => parse("uA")
    "NA" => parse("nA")
    "PA" => parse("pA")
    else => none
  }
}

// Reads a prefix that stands alone.
pub fn parse_prefix(text: Str) -> Unit? {
  claim if result is some(unit) { is_si(usual_spelling(text), unit.shift) }

  Unit { base: "", shift: try prefix_shift(usual_spelling(text)) }
}

const knows_every_prefix: Bool = ["V", "A", "Ω", "F", "S", "H", "W", "s", "Hz", "m"].all(base => {
  every at in 0..11 {
    parse("{si_prefixes[at]}{base}") == Unit { base, shift: 3 * (at - 6) }
  }
})

// Each prefix is read before each of the usual units, as its power of ten.
pub proof fn prefixes_are_read() { claim knows_every_prefix }

test "each prefix has its shift" {
  shifts = ["aA", "fA", "pA", "nA", "uA", "mA", "A", "kA", "MA", "GA", "TA"].filter_map(
    text => parse(text)?.shift
  )
  expect shifts == [-18, -15, -12, -9, -6, -3, 0, 3, 6, 9, 12]
}

test "each spelling of a unit is the same unit" {
  expect parse(each("uA", "\u{b5}A", "\u{3bc}A", "㎂")) == Unit { base: "A", shift: -6 }
  expect parse(each("kOhm", "KOhm", "k\u{2126}", "㏀")) == Unit { base: "Ω", shift: 3 }
  expect parse("℃") == Unit { base: "°C" }
}

expect parse("uF/cm²") == Unit { base: "F/cm2", shift: -6 }

test "a word that only starts like a prefix isn't converted" {
  expect parse(each("", "min", "Pa", "ppm", "mm2", "cm2/Vs", "a.u.", "1")) is none
}
