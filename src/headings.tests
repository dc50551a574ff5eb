// Shows each column of the heading that's found, with the shift for its values.
fn found(text: Str, separator: Separator, width: Size) -> Text? {
  heading = try find_evident(text.lines(), separator, width)
  heading.columns.map(column => "{column.title()} {column.unit.shift}").join(" | ")
}

test "units may be in the titles or on a line of their own" {
  expect found(
    each("Vd (V),Id (mA)", "Vd,Id\nV,mA", "# Vd,Id\n# [V],[mA]", "DataName, Vd (V), Id (mA)"),
    :comma,
    2,
  ) == "Vd (V) 0 | Id (A) -3"
}

test "titles between spaces may have several words" {
  expect found(
    each("Gate bias (V) Drain current (nA)", "  Gate bias (V)    Drain current (nA)"),
    :spaces,
    2,
  ) == "Gate bias (V) 0 | Drain current (A) -9"
  expect found("NO. VG ID\n  V uA", :spaces, 3) == "NO. 0 | VG (V) 0 | ID (A) -6"
}

test "an unknown unit joins the name" {
  expect found("Vg,Mu\nV,cm2/Vs", :comma, 2) == "Vg (V) 0 | Mu (cm2/Vs) 0"
}

test "settings around the heading are passed over" {
  expect find_evident(["Sweep, Vd", "Vd,Id", "Vg = 1", "Operator, Kim"], :comma, 2)
    is some(Heading { from: 1, to: 2, .. })
  expect find_evident(["sweep the voltage and read the current"], :spaces, 2) is none
  expect find_evident(["Sweep, Vd", "Vd: on, Id: on", "Vg, 1"], :comma, 2) is none
}

expect found("Sample,A1\nV,C", :comma, 2) == "V 0 | C 0"

test "a plain heading has to be laid out like its table" {
  expect read_plain("x,y", :comma, 2) == [Column { name: "x" }, Column { name: "y" }]
  expect read_plain("Measurement resumed", :comma, 2) is none
  expect read_plain("the second sample", :spaces, 2) is none
}
