import ./encodings

// Shows the first curve's table, with a comma between cells.
fn table_of(text: Str) -> List<Text> {
  split = curves.split_all(blocks.find(encodings.lines(text)).blocks, none)
  layout = layout_of(split[0])
  [layout.titles().join(",")] + layout.rows(split[0].curves[0], "a").map(row => row.join(","))
}

test "a row has its line, its converted values and its warnings" {
  expect table_of("Vd (mV),Id (uA)\n\n0,1.50 N\n500,2.0 C\n1000 T,3 X\n1500,4 Q\n") == [
    "line,Vd (V),Id (A),at_limit,warning,curve",
    "3,0.000,1.50e-6,no,,a",
    "4,0.500,2.0e-6,yes,Id: compliance (C),a",
    "5,1.000,3e-6,yes,Vd: another channel at compliance (T); Id: oscillation (X),a",
    "6,1.500,4e-6,no,Id: unknown status (Q),a",
  ]
}

test "a column of status letters becomes the warning" {
  expect table_of("Vd,Id,Status\n0,1,N\n1,3,C")
    == ["line,Vd,Id,at_limit,warning,curve", "2,0,1,no,,a", "3,1,3,yes,Status: compliance (C),a"]
}

test "a damaged cell is quoted in the warning, and a label is left in its column" {
  expect table_of("Vd,Id,Die\n0,1,C\n1,CAI+1.0E-,C\n2\n")[1..] == [
    "2,0,1,C,no,,a",
    "3,1,,C,yes,Id: compliance (C); Id: unreadable (CAI+1.0E-),a",
    "4,2,,,no,,a",
  ]
}

test "no two columns have the same title" {
  expect table_of("Vd,I,I,line\n0,1,2,3")[0] == "line,Vd,I,I_3,line_4,at_limit,warning,curve"
}

test "a short last line with no line ending may be torn" {
  expect table_of("Vd,Id\n0,1.1E-12\n1,1.5E-1")[2].contains("may be torn")
  expect not table_of("Vd,Id\n0,1.1E-12\n{each("1,1.5E-1\n", "1,1.5E-12")}")[2].contains("torn")
}
