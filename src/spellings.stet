// The voltages that go by several names, as Vd, Vds and Drain voltage do.
import ./columns { Column }
import ./roles { Role }

pub type Voltage = vd | vg | vc | vb

table voltage_of(text: Str) -> Voltage? {
  "vd" or "vds" or "drainv" or "drain" or "drainvoltage" => :vd
  "vg" or "vgs" or "gatev" or "gate" or "gatevoltage" => :vg
  "vc" or "vce" => :vc
  "vb" or "vbe" => :vb
  else          => none
}

// A voltage's name, and the words around it. All are in lower case, and `text` has no spaces.
pub data Spelling { voltage: Voltage, text: Text, before: List<Text>, after: List<Text> }

// Finds the last such name among the words of `name`. A gate in amperes isn't the gate's voltage.
pub fn find(name: Str, unit: Str = "") -> Spelling? {
  lower = name.lower_ascii()
  words = lower.split_in(ascii_set(" ._-[]")).filter(word => word != "").map(word => copy word)
  for to in reverse 1..words.size + 1 {
    for from in max(to - 2, 0)..to {
      text = words[from..to].join("")
      voltage = voltage_of(text) else continue
      found = Spelling { voltage, text, before: words[..from], after: words[to..] }
      return if unit is "" | "V" or not found.is_terminal() { found } else { none }
    }
  }

  none
}

// Whether it only names a terminal, which has a current too.
fn Spelling.is_terminal(self) -> Bool { @text is "drain" | "gate" }

// The voltage that each column holds. Gate and Gate bias hold one, and Gate leakage doesn't.
pub fn of_columns(titled: [Column], by_column: [Role]) -> List<Spelling?> {
  List.filled_by(titled.size, at => {
    column = titled[at]
    found = try (find(column.name) else find(column.name.cut('(').0))  // As in GateV(1).
    holds_it = not found.is_terminal()
      or column.is_voltage()
      or column.title().equals_no_case_ascii(found.text)
      or by_column[at] is :swept | :stepped
    if holds_it and not column.is_response() { found } else { none }
  })
}

// Whether a plan with this name is for the column `at`. If the `spelled` columns have its voltage
// under two names, it's only for the one that it spells.
pub fn Spelling.goes_with(self, spelled: [Spelling?], at: Size) -> Bool {
  own = spelled[at] else return false
  own.voltage == @voltage
    and (own.text == @text
      or spelled.all(other => other?.voltage != @voltage or other?.text == own.text))
}
