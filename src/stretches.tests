// The cells of a reading, with their units and marks.
import ./blocks { export_of, shown, shown_cell }
import ./fixtures { Between }

test "a failed cell keeps its mark for the limit" {
  expect shown(each("Id,Vd\n1,0\nERR C,1", "Id Vd\n1 0\nERR C 1")) == ["Id,Vd 2:1,0 3:ERR C!,1"]
}

test "a V in brackets is still a mark on a line with a number or a failed cell" {
  line = each("2,(V)", "2,1 (V)", "ERR,(V)", "OVFL,[V]")
  expect export_of("Vd,Id\n0,1\n{line}").blocks[0].readings.get(1)?.is_at_limit() == true
}

test "a column takes its unit from its cells, and a stray V is then a status" {
  expect shown("a,b\n1V,2mA\n2V,3V\n3V,4uA") == ["a (V),b (A) 2:1,0.002 3:2,3! 4:3,4e-6"]
  expect shown("Vd,Id\n0,2V\n1V,3V") == ["Vd (V),Id 2:0,2! 3:1,3!"]
  expect shown("Vd,Id\n1,2\n2,3V\n3,4") == ["Vd,Id 2:1,2 3:2,3! 4:3,4"]
}

test "a semicolon in a cell doesn't cost a reading its commas" {
  expect shown("Vd,Id,Status\n0,1,OK\n1,2,{each(`"Compliance; hot"`, "Compliance; hot")}")
    == ["Vd,Id,Status 2:0,1, 3:1,2,Compliance; hot!"]
}

test "a current stays in its column if the cells before it are blank" {
  expect shown("Vd\tId\n0\t1\n\t4") == ["Vd,Id 2:0,1 3:,4"]
}

table Remark | written: Str | text: Str {
  nothing    | ""           | ""
  word       | "hot"        | "hot"
  comma      | `"a, b"`     | "a, b"
  semicolon  | `"a; b"`     | "a; b"
  tab        | "\"a\tb\""   | "a\tb"
}

test "each cell stays in its column, whatever is blank or quoted on its line" (
  between: Between,
  is_blank: [Bool; 2],
  remark: Remark,
) {
  if between.is_spaces() { return }  // Spaces can't show a blank.
  numbers = List.filled_by(3, at => if is_blank.get(at) == true { "" } else { "{at}.5" })
  above = "Vd,Vg,Id,Note\n0,1,2,cold\n".replace(",", between.text)
  blocks = export_of("{above}{numbers.join(between.text)}{between.text}{remark.written}").blocks
  expect blocks[0].readings.get(1)?.cells.map(shown_cell).join("|")
    == "{numbers.join("|")}|{remark.text}".trim_suffix("|")
}
