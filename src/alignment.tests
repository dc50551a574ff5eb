// Between spaces, each status and name has to reach its own column.
import ./blocks { export_of, shown }

test "between spaces, a column of statuses doesn't move the others" {
  expect shown("Id Status Vd\n1 C 2\n3 4\n5 N 6") == ["Id,Status,Vd 2:1,!,2 3:3,,4 4:5,,6"]
}

test "between spaces, a column of statuses doesn't run the other titles together" {
  expect shown("Vd Id(mA) Status\n2 1 N") == ["Vd,Id (A),Status 2:2,0.001,"]
}

test "between spaces, a status isn't swallowed by the cell before it" {
  expect shown("Vd Id Site Status\n0 1 3 C") == ["Vd,Id,Site,Status 2:0,1,3,!"]
  expect shown("Vd Site Id\n0 3 C 1") == ["Vd,Site,Id 2:0,3,1!"]
  expect shown("Vd Id T(°C) Status\n0 1 25 C") == ["Vd,Id,T (°C),Status 2:0,1,25,!"]
  expect shown("Vd Id Compliance\n0 1 Y") == ["Vd,Id,Compliance 2:0,1,!"]
  expect shown("Vd Id Status\n0 1 Over range") == ["Vd,Id,Status 2:0,1,Over range!"]
}

test "between spaces, a name isn't taken for a status, and nor is a unit" {
  expect shown("Vd Id(mA) Die\n0 1 C") == ["Vd,Id (A),Die 2:0,0.001,C"]
  expect shown("Vd Id(mA) Status\n0 1 A") == ["Vd,Id (A),Status 2:0,1"]
  expect shown("Id Vd Status\n1 mA 2 V") == ["Id (A),Vd (V),Status 2:0.001,2"]
}

test "between spaces, a no isn't a prefix and a status, and a remark doesn't hide a yes" {
  expect shown("Vd Status Id\n2 no current limit 7") == ["Vd,Status,Id 2:2,no current limit,7"]
  expect shown("Vd Id Compliance Note\n2 7 ON probe slipped")[0].contains("2:2,7,ON!,")
}

test "between spaces, a line with a spare field doesn't cost the others their statuses" {
  expect shown("Vd Id Status\n0 1 8\n1 3 0 5\n2 4 8")
    == ["Vd,Id,Status,column 4 2:0,1,8! 3:1,3,0,5 4:2,4,8!"]
}

table Neighbor | title: Str | text: Str {
  current      | "Ig(mA)"   | "1.5"
  with_unit    | "Ig"       | "1.5 mA"
  voltage      | "Vs(V)"    | "3.9"
  temperature  | "T(°C)"    | "25"
  site         | "Site"     | "3"
  die          | "Die"      | "C1"
}

table Flag | title: Str   | text: Str       | is_limit: Bool {
  normal   | "Status"     | "N"             | false
  letter   | "Status"     | "C"             | true
  volts    | "Status"     | "V"             | true
  word     | "Status"     | "8"             | true
  phrase   | "Status"     | "Over range"    | true
  denied   | "Status"     | "No compliance" | false
  yes      | "Compliance" | "Y"             | true
  no       | "Compliance" | "N"             | false
}

test "a line between spaces has the cells and the mark that it has between commas" (
  neighbor: Neighbor,
  flag: Flag,
) {
  text = "Vd,Id(mA),{neighbor.title},{flag.title}\n0,1,{neighbor.text},{flag.text}"
  spaced = text.replace(",", each(" ", "    "))
  expect export_of(spaced).blocks[0].readings[0].is_at_limit() == flag.is_limit
  expect shown(spaced) == shown(text)
}
