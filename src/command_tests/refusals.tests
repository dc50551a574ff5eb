// What the command refuses, apart from a wrong --steps or --at.
import server/scenarios { CommandResult, read_file, run_command, write_file }
import /src/fixtures { Between }
import /src/formats
import /src/main { with_export }
import ./texts { family }

test "each failure has its exit code, and writes nothing" with scenarios {
  with_export(family, () => {
    write_file("words", "just words\n")
    expect run_command("words out")
      == CommandResult { exit_code: 1, stderr: "sweepsplit: found no readings in words\n" }
    expect run_command("x out")
      == CommandResult { exit_code: 2, stderr: "sweepsplit: \"x\": no such file or folder\n" }
    expect run_command("in out --swept Vx")
      == CommandResult { exit_code: 2, stderr: "sweepsplit: no column is named Vx\n" }
    expect run_command("in").exit_code == 2
    expect read_file("out/index.csv") is none
  })
}

test "a column with no numbers can't be chosen as swept" with scenarios {
  with_export("Die,Vd,Id,R,Status\nD1,0,1,N/A,0\nD1,1,3,9.91E37,8\n", () => {
    name = each("Die", "R", "Status")
    expect run_command("in out --swept {name}") == CommandResult {
      exit_code: 2,
      stderr: "sweepsplit: the column {name} has no values that could have been swept\n",
    }

    expect read_file("out/index.csv") is none
  })
}

test "decimal commas are refused" with scenarios {
  with_export("Vd (V)\tId (mA)\n0,0\t0,01\n0,5\t0,31\n1,0\t0,52\n1,5\t0,61\n", () => {
    expect run_command("in out") == CommandResult {
      exit_code: 2,
      stderr: "sweepsplit: line 2 has a decimal comma, so export the file again with points\n",
    }

    expect read_file("out/index.csv") is none
  })
}

test "readings that were appended as UTF-16 are refused" with scenarios {
  var export = "Vd,Id\n0,0.01\n1,0.52\n2,0.71\n"
  for character in "Vd,Id\r\n0,0.02\r\n1,0.61\r\n2,0.83\r\n".chars {
    export.add("{character}\u{0}")
  }

  with_export(export, () => {
    expect run_command("in out") == CommandResult {
      exit_code: 2,
      stderr: "sweepsplit: line 5 is in UTF-16, so save the whole file as UTF-8\n",
    }

    expect read_file("out/index.csv") is none
  })
}

// `complaint` is how the message starts, or none if the export has to be accepted.
fn expect_refusal(complaint: Text?) {
  outcome = run_command("in out")
  expect outcome.exit_code == if complaint is none { 0 } else { 2 }
  if complaint is some(words) {
    expect outcome.stderr.starts_with("sweepsplit: {words}")
    expect outcome.stdout == "" and read_file("out/index.csv") is none
  }
}

table Title | text: Str | is_quantity: Bool {
  voltage   | "Vg"      | true
  current   | "전류"    | true
  unit      | "R(kΩ)"   | true
  die       | "Die"     | false
  other     | "Place"   | false
}

table Fraction | text: Str {
  plain        | "3,4"
  power        | "-1,5E-03"
  with_unit    | "0,31mA"
  with_status  | "0,31C"
}

data Foreign { between: Between, title: Title, cells: [Fraction?; 4], is_appended: Bool }

test "a table is refused just when most of a quantity's cells have decimal commas" (
  foreign: Foreign,
) with scenarios {
  var rows: List<Text> = ["Vd|Id|{foreign.title.text}"]
  if foreign.is_appended { rows += ["0|2|1", "1|2|3", "2|2|4", "3|2|8", copy rows[0]] }
  first = rows.size + 1 + (foreign.cells.find_where(cell => cell is not none) else 0)
  quote = if foreign.between is :comma { "\"" } else { "" }
  for at, cell in foreign.cells { rows.push("{at}|2|{quote}{cell?.text else "7"}{quote}") }

  is_refused = foreign.title.is_quantity and foreign.cells.count(cell => cell is not none) > 2
  lines = rows.map(row => row.replace("|", foreign.between.text))
  expect (formats.first_unread(lines) is not none) == is_refused

  // Between spaces, a name's comma isn't refused, but README.md says that it splits its line.
  if foreign.between.is_spaces() and not is_refused { return }
  with_export(lines.join("\n"), () => {
    expect_refusal(if is_refused { "line {first} has a decimal comma" } else { none })
  })
}

test "UTF-16 is refused in either byte order, and zero bytes that only pad are accepted" (zeros: u8)
    with scenarios {
  above = each("", "Vd,Id\n0,1\n1,3\n")
  (before, after) = each(("", "\u{0}"), ("\u{0}", ""), ("", ""))
  padding = "\u{0}".repeat(zeros)
  appended = "2,4.5\r\n".char_list().map(character => "{before}{character}{after}").join("")
  with_export("{above}{padding}{appended}3,5{padding}", () => {
    expect_refusal(if before == after { none } else { "line {above.count("\n") + 1} is in UTF-16" })
  })
}

test "an export that was aborted before its first reading is refused" with scenarios {
  export =
    "Sample: A\nVd Start=0 V Stop=2 V Step=1 V\nVd (V),Id (mA)\n" + "Measurement aborted by user\n"
  with_export(export, () => {
    expect run_command("in out")
      == CommandResult { exit_code: 1, stderr: "sweepsplit: found no readings in in\n" }
    expect read_file("out/index.csv") is none
  })
}
