fn salvaged(heading: Str, line: Str) -> Salvage? {
  titled = heading.split(',').map(title => columns.parse(title))
  places = List.filled_by(titled.size, at => Int(at)).filter(at => titled[at].may_be_quantity())
  names: List<Text> = ["C", "D1"]
  of_line(line, Wanted { titled, places, names })
}

test "the last numbers are taken, whatever is between them or in front" {
  line = each("xx,3,-1.5", "3|-1.5", "7 7 3 -1.5", "xx3/-1.5", "3│-1.5", "3zz-1.5", "3-1.5;;")
  expect salvaged("Vd,Id", line)?.texts == ["3", "-1.5"]
  expect salvaged("Vd,Die,Id", "xx,3,D1,-1.5")?.texts == ["3", "", "-1.5"]
}

test "a number keeps its unit and its status" {
  expect salvaged("Vd,Id", each("xx 3 mV 1 uA C", "3 mV/1 uA C"))?.texts == ["3 mV", "1 uA C"]
  expect salvaged("Vd,Id", "?NAV+3.0~CAI+1.0")?.texts == ["NAV+3.0", "CAI+1.0"]
}

test "a line that doesn't end with all of its numbers gives none" {
  line = each("xx,3", "xx,3,N/A", "xx,3,1.#", "xx,3,1.2E-", "xx|3|1|uA")
  expect salvaged(each("Vd,Id", "Vd,Id,Status"), line) is none
  expect salvaged("Vd,Id", "xx,3,1,hot") is none
}

test "a mark is kept though it stands apart from the numbers" {
  expect salvaged("Vd,Id", each("3|1|C", "C|3|1", "xx C,3,1", "3~C~1"))?.marks == ["C"]
  expect salvaged("Vd,Id,Compliance", each("3|1|ON", "xx 3 1 Y"))?.marks == ["compliance"]
  expect salvaged("Status,Vd,Id", "xx 제한|3|1")?.marks == ["xx 제한"]
}

test "a name, a denial or a small letter isn't a mark" {
  expect salvaged("Die,Vd,Id", each("C|3|1", "o|3|1", "--> 3|1"))?.marks == []
  expect salvaged("Vd,Id,Status", "3|1|No current limit")?.marks == []
}

test "a sentence, a time or a name with a digit isn't plain" {
  expect salvaged("Vd,Id", each("SMU 2 at 10 mA", "Time 10:32", "SMU1,5"))?.is_plain == false
  expect salvaged("Vd,Id", each("Range,0,5", "3|1|C"))?.is_plain == true
}

test "any line can be tried" (before: Text, between: Text, after: Text) {
  _ = salvaged("Vd,Id,Status", "{before}3{between}1{after}")
}
