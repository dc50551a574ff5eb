// What the tests of several modules build their exports from.

// A made-up current, from 0 to 210, for the reading at this position. Roles are found from the
// values, so an even or steady current could pass for a sweep or a step. A cube modulo a prime
// jumps about as a measurement does, and is the same in every run of a test.
pub fn scattered(at: Int) -> Int { (at + 3).pow(3) * 37 % 211 }

// What can stand between two cells.
pub table Between | text: Str {
  comma           | ","
  tab             | "\t"
  semicolon       | ";"
  two_spaces      | "  "
  three_spaces    | "   "
}

pub fn Between.is_spaces(self) -> Bool { self is :two_spaces | :three_spaces }
