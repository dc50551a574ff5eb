// Recognizes voltages and currents by how their names are spelled. To ask about a title, which may
// have a unit too, use the methods of `Column`.

// A name is about a voltage or a current if it has one of these anywhere.
const voltage_words: [Str; 3] = ["volt", "bias", "전압"]
const current_words: [Str; 2] = ["current", "전류"]

pub fn mentions_voltage(lower: Str) -> Bool { voltage_words.any(word => lower.contains(word)) }

pub fn mentions_current(lower: Str) -> Bool { current_words.any(word => lower.contains(word)) }

// As "gate voltage" does, and "voltage range" doesn't.
pub fn ends_with_word(lower: Str) -> Bool {
  ends_with_any(lower, voltage_words)
    or ends_with_any(lower, current_words)
    or ends_with_any(lower, ["voltage", "volts"])
}

fn ends_with_any(lower: Str, words: [Str]) -> Bool { words.any(word => lower.ends_with(word)) }

// Whether it's just the full name of one, in English or Korean.
pub fn is_full_word(lower: Str) -> Bool { lower is "voltage" | "current" | "전압" | "전류" }

// The loose test for a symbol, whose `letter` is "V" or "I". Any short name that starts with that
// will do, and any that ends with it. So Vf, V_DS and GateV(1) pass, but Via does too.
pub fn looks_like_symbol(name: Str, letter: Str) -> Bool {
  stem = name.cut('(').0
  is_short = stem.size <= 4 and not stem.has(' ') or stem.get(1) == '_'
  ((is_short or is_spelled_out(stem)) and stem.upper_ascii().starts_with(letter))
    or stem.ends_with(letter)
}

// The words of settings, and the names of materials, that pass the loose test by chance.
pub table is_lookalike(lower: Str) -> Bool {
  "item" or "info" or "init" or "inst" or "int" or "iter" => true
  "idn" or "idx" or "ip" or "igzo" or "ito" or "izo" or "inv" => true
  "ver" or "ver." or "var" or "val" or "via" or "view" or "visa" or "vo2" => true
  else => false
}

const terminals = ascii_set("dgsbce0123456789")

// The strict test for a symbol: a V or an I with a terminal or a usual subscript. Vds, I_on and
// GateV pass, but neither Via nor Vf does.
pub fn is_standard_symbol(name: Str) -> Bool {
  stem = name.cut('(').0.replace("_", "").replace(" ", "").lower_ascii()
  is_spelled_out(stem) or ["v", "i"].any(letter => {
    subscript = (stem.strip_prefix(letter) else stem.strip_suffix(letter)) else return false
    (stem.starts_with(letter) and subscript.size <= 2 and subscript.trim_chars(terminals) == "")
      or subscript is "th" | "on" | "off" | "in" | "out" | "sub" | "sat" | "tg"
      or subscript is "gate" | "drain" | "source"
  })
}

// As Vgate and Ileak2 are.
fn is_spelled_out(stem: Str) -> Bool {
  stem.get(0) is some('V' | 'v' | 'I' | 'i')
    and stem[1..].lower_ascii().trim_start().trim_end_chars(ascii_set("0123456789 ")) is "gate"
      | "drain" | "source" | "bulk" | "leak"
}
