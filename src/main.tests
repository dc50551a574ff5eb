// These tests run the real main on a simulated machine.
import server/scenarios {
  CommandResult, check_all_or_nothing, check_concurrent, read_file, run_command, write_file,
}
import ./fixtures { Between }

const family = """
  시료: NMOS-7
  Vd (V),Vg (V),Id (mA)
  0,1,0.00
  1,1,0.52
  2,1,0.71
  1,1,0.55
  0,1,0.01
  Vd (V),Vg (V),Id (uA)
  0,2,3
  1,2,1000 C
  =end
  """

// Runs a test's commands on a machine where the file "in" holds this export.
fn with_export(export: [u8], scene: fn()) {
  scenarios.run(main, autostart: false, files: [("in", export)], scene)
}

// The lines of a file in the folder "out".
fn lines_of(name: Str) -> List<Text> {
  text = read_file("out/{name}") else panic("there's no {name}")
  (text.strip_prefix("\u{feff}") else panic("Excel needs the mark")).lines().map(line => copy line)
}

test "an export becomes curves, an index, columns and settings" with scenarios {
  with_export(family, () => {
    expect run_command("in out") == CommandResult {
      stdout: "run 1 (lines 3-10): Vd swept, Vg stepped, Sample=NMOS-7, 3 curves, 1 at the limit; "
        + "cut short: sweep 2 stops before sweep 1 does\n",
    }

    rest = "sweep 2 stops before sweep 1 does,,NMOS-7,"
    expect lines_of("index.csv") == [
      "run,run_status,sweep,steps,pass,swept,from,to,readings,at_limit,first_line,last_line,file,reason,wafer,sample,device",
      "1,cut short,1,Vg=1V,outward,Vd (V),0,2,3,0,3,5,run01_curve01_Sample=NMOS-7_Vg=1V_outward.csv,{rest}",
      "1,cut short,1,Vg=1V,return,Vd (V),1,0,2,0,6,7,run01_curve02_Sample=NMOS-7_Vg=1V_return.csv,{rest}",
      "1,cut short,2,Vg=2V,outward,Vd (V),0,1,2,1,9,10,run01_curve03_Sample=NMOS-7_Vg=2V_outward.csv,{rest}",
    ]
    expect lines_of("run01_curve03_Sample=NMOS-7_Vg=2V_outward.csv") == [
      "line,Vd (V),Vg (V),Id (A),at_limit,warning,curve",
      "9,0,2,3e-6,no,,run 1 sweep 2 Sample=NMOS-7 Vg=2V outward",
      "10,1,2,0.001000,yes,Id: compliance (C),run 1 sweep 2 Sample=NMOS-7 Vg=2V outward",
    ]
    expect lines_of("columns.csv")
      == ["run,column,unit,role", "1,Vd,V,swept", "1,Vg,V,stepped", "1,Id,A,measured"]
    expect lines_of("settings.csv") == [
      "line,run,kind,text",
      "1,1,setting,시료: NMOS-7",
      `2,1,heading,"Vd (V),Vg (V),Id (mA)"`,
      `8,1,heading,"Vd (V),Vg (V),Id (uA)"`,
      "11,,setting,'=end",
    ]
  })
}

test "a step that's only in the settings labels its curve" with scenarios {
  with_export("Vg = 1 V\nVd Id\n0 1\n1 3\n2 4\nVg = 2 V\n0 1\n1 5\n2 7\n", () => {
    expect run_command("in out").stdout
      .contains("run 2 (lines 7-9): Vd swept, Vg=2V, 1 curve; complete")
    expect lines_of("run02_curve01_Vg=2V_outward.csv")[1] == "7,0,1,no,,run 2 sweep 1 Vg=2V outward"
  })
}

// The ranges of lines in the index, each after its curve's steps.
fn indexed_curves() -> List<Text> {
  lines_of("index.csv")[1..].map(line => {
    row = line.split(',').list()
    "{row[3]} {row[10]}-{row[11]}"
  })
}

const short_returns = "Vd,Vg,Id\n0,1,0.01\n1,1,0.52\n2,1,0.71\n3,1,0.75\n2,1,0.72\n1,1,0.54\n"
  + "0,2,0.02\n1,2,0.93\n2,2,1.41\n3,2,1.52\n2,2,1.43\n"

test "returns may end one point before the start" with scenarios {
  with_export(short_returns + "1,2,0.95\n", () => {
    expect run_command("in out") == CommandResult {
      stdout: "run 1 (lines 2-13): Vd swept, Vg stepped, 4 curves; "
        + "complete: its sweeps match each other\n",
    }

    expect indexed_curves() == ["Vg=1 2-5", "Vg=1 6-7", "Vg=2 8-11", "Vg=2 12-13"]
  })
}

test "a return that ends earlier than the others is cut short" with scenarios {
  with_export(short_returns, () => {
    expect run_command("in out") == CommandResult {
      stdout: "run 1 (lines 2-12): Vd swept, Vg stepped, 4 curves; "
        + "cut short: sweep 2 stops before sweep 1 does\n",
    }
  })
}

test "loops through both signs may end one point before the start" with scenarios {
  export = "Vd,Vg,Id\n0,1,0.01\n1,1,0.52\n2,1,0.71\n1,1,0.55\n0,1,0.03\n-1,1,-0.48\n-2,1,-0.69\n"
    + "-1,1,-0.51\n0,2,0.02\n1,2,0.93\n2,2,1.41\n1,2,0.97\n0,2,0.05\n-1,2,-0.88\n-2,2,-1.37\n"
    + "-1,2,-0.94\n"
  with_export(export, () => {
    expect run_command("in out") == CommandResult {
      stdout: "run 1 (lines 2-17): Vd swept, Vg stepped, 8 curves; "
        + "complete: its sweeps match each other\n",
    }
  })
}

test "a step keeps its first reading, though the stepped cell there failed" with scenarios {
  var export = "Vg Stop = 3\nVd,Vg,Id\n"
  for gate in 1..=3 {
    for at, drain in ["0", "0.5", "1", "1.5", "2", "1.5", "1", "0.5"] {
      export.add(
        "{drain},{if gate == 2 and at == 0 { "N/A" } else { "{gate}" }},{gate}.{at * at}\n"
      )
    }
  }

  with_export(export, () => {
    expect run_command("in out") == CommandResult {
      stdout: "run 1 (lines 3-26): Vd swept, Vg stepped, 6 curves; "
        + "complete: its sweeps match each other\n",
    }

    expect indexed_curves()
      == ["Vg=1 3-7", "Vg=1 8-10", "Vg=2 11-15", "Vg=2 16-18", "Vg=3 19-23", "Vg=3 24-26"]
    expect lines_of("run01_curve03_Vg=2_outward.csv")[1]
      == "11,0,,2.0,no,Vg: unreadable (N/A),run 1 sweep 2 Vg=2 outward"
  })
}

const two_sweeps = "Vd,Vg,Id\n0,1,0\n1,1,1e-3\n2,1,1.5e-3\n0,2,0\n1,2,2e-3\n2,2,3e-3\n"

test "an abort message counts after other lines, and a denial doesn't" with scenarios {
  export = "Sample: A\n{two_sweeps}End time: 10:32\nMeasurement aborted by user\n\n"
    + "Sample: B\n{two_sweeps}End time: 10:40\nAborted: No\n"
  with_export(export, () => {
    expect run_command("in out") == CommandResult {
      stdout: "run 1 (lines 3-8): Vd swept, Vg stepped, Sample=A, 2 curves; "
        + "cut short: line 10 says that it was stopped\n"
        + "run 2 (lines 14-19): Vd swept, Vg stepped, Sample=B, 2 curves; "
        + "complete: its sweeps match each other\n",
    }
  })
}

test "a 0 or a \"not\" that's about something else denies no abort" with scenarios {
  message = each("Aborted at Vg = 3 V, Vd = 0 V", "Aborted: sweep not finished")
  with_export("{two_sweeps}{message}\n", () => {
    expect run_command("in out") == CommandResult {
      stdout: "run 1 (lines 2-7): Vd swept, Vg stepped, 2 curves; "
        + "cut short: line 8 says that it was stopped\n",
    }
  })
}

test "the last reading is kept if its first cell failed" with scenarios {
  export = "Id,Vd,Vg\n1e-6,0,1\n1.1e-3,1,1\n1.7e-3,2,1\nN/A,3,1\n"
    + "2e-6,0,2\n2.1e-3,1,2\n3.5e-3,2,2\nN/A,3,2\n"
  with_export(export, () => {
    expect run_command("in out") == CommandResult {
      stdout: "run 1 (lines 2-9): Vd swept, Vg stepped, 2 curves; "
        + "complete: its sweeps match each other\n",
    }

    expect lines_of("run01_curve02_Vg=2_outward.csv")[4]
      == "9,,3,2,no,Id: unreadable (N/A),run 1 sweep 2 Vg=2 outward"
  })
}

test "several readings in a row are kept if their first cells failed" with scenarios {
  export = "Id,Vd,Vg\n1e-6,0,1\n1.1e-3,1,1\nERR,2,1\nERR,3,1\n"
    + "2e-6,0,2\n2.1e-3,1,2\n3.5e-3,2,2\n4e-3,3,2\n"
  with_export(export, () => {
    expect run_command("in out") == CommandResult {
      stdout: "run 1 (lines 2-9): Vd swept, Vg stepped, 2 curves; "
        + "complete: its sweeps match each other\n",
    }
  })
}

test "a quantity that wasn't measured marks no reading" with scenarios {
  export = "Voltage (V),Current (A),Resistance (Ohm)\n0,1.0E-09,+9.910000E+37\n"
    + "1,4.1E-05,+9.910000E+37\n2,1.0E-04 C,+9.910000E+37\n3,+9.900000E+37,+9.910000E+37\n"
  with_export(export, () => {
    expect run_command("in out") == CommandResult {
      stdout: "run 1 (lines 2-5): Voltage swept, 1 curve, 2 at the limit; {unknown}\n",
    }

    rest = "Resistance: not measured,run 1 sweep 1 outward"
    expect lines_of("run01_curve01_outward.csv") == [
      "line,Voltage (V),Current (A),Resistance (Ω),at_limit,warning,curve",
      "2,0,1.0e-9,,no,{rest}",
      "3,1,4.1e-5,,no,{rest}",
      "4,2,0.00010,,yes,Current: compliance (C); {rest}",
      "5,3,9.900000e37,,yes,Current: over range (overflow); {rest}",
    ]
    expect lines_of("columns.csv")[3] == "1,Resistance,Ω,measured"
  })
}

test "a name from the export can't lead out of the folder" with scenarios {
  with_export(
    "Die,Vd,Id\n../가:,0,1\n../가:,1,3\n{"b".repeat(300)},0,2\n{"b".repeat(300)},1,7".replace(
      ":",
      "*",
    ),
    () => {
      expect run_command("in out").exit_code == 0
      expect lines_of("run01_curve01_Die=.._가__outward.csv").size == 3
    },
  )
}

test "each failure has its exit code, and writes nothing" with scenarios {
  with_export(family, () => {
    write_file("words", "just words\n")
    expect run_command("words out")
      == CommandResult { exit_code: 1, stderr: "sweepsplit: found no readings in words\n" }
    expect run_command("x out")
      == CommandResult { exit_code: 2, stderr: "sweepsplit: \"x\": no such file or folder\n" }
    expect run_command("in out --swept Vx")
      == CommandResult { exit_code: 2, stderr: "sweepsplit: no column is named Vx\n" }
    expect run_command("in").exit_code == 2
    expect read_file("out/index.csv") is none
  })
}

test "a column with no numbers can't be chosen as swept" with scenarios {
  with_export("Die,Vd,Id,R,Status\nD1,0,1,N/A,0\nD1,1,3,9.91E37,8\n", () => {
    name = each("Die", "R", "Status")
    expect run_command("in out --swept {name}") == CommandResult {
      exit_code: 2,
      stderr: "sweepsplit: the column {name} has no values that could have been swept\n",
    }

    expect read_file("out/index.csv") is none
  })
}

test "neither the export nor earlier results are overwritten" with scenarios {
  with_export(family, () => {
    expect run_command("in out").exit_code == 0
    write_file("out/index.csv", "mine")
    target = each("in", "out")
    expect run_command("in {target}") == CommandResult {
      exit_code: 3,
      stderr: "sweepsplit: {target} already exists, so choose a new or empty folder\n",
    }

    expect read_file("in") == family and read_file("out/index.csv") == "mine"
  })
}

test "whatever fails, the folder is whole or missing" with scenarios {
  with_export("Vd,Id\n0,1\n1,3\n", () => check_all_or_nothing("in out"))
}

test "two commands at once act as if one ran after the other" with scenarios {
  with_export(family, () => check_concurrent("in out", "in out --swept Id", busy: ["busy"]))
}

test "a curve is labeled with its step, though its first cell there overflowed" with scenarios {
  with_export("Vd,Vg,Id\n0,1,1\n1,1,3\n2,1,4\n0,9.9E37,2\n1,2,5\n2,2,7\n", () => {
    expect run_command("in out").exit_code == 0
    expect indexed_curves() == ["Vg=1 2-4", "Vg=2 5-7"]
  })
}

const unknown = "unknown: nothing says how far it should go"

test "a phrase or a hexadecimal word under Status marks the limit" with scenarios {
  export = "Vd (V),Id (mA),Status\n0,0.01,OK\n1,0.52,No current limit\n2,0.83,0x00\n"
    + "3,1.0,Current limit\n4,1.0,0x08\n5,1.0,VOLTAGE LIMIT\n"
  with_export(export, () => {
    expect run_command("in out") == CommandResult {
      stdout: "run 1 (lines 2-7): Vd swept, 1 curve, 3 at the limit; {unknown}\n",
    }

    expect lines_of("run01_curve01_outward.csv")[3..6] == [
      "4,2,0.00083,0x00,no,,run 1 sweep 1 outward",
      "5,3,0.0010,Current limit,yes,Status: compliance (Current limit),run 1 sweep 1 outward",
      "6,4,0.0010,0x08,yes,Status: compliance,run 1 sweep 1 outward",
    ]
  })
}

test "so do ON under Compliance, and the Korean words" with scenarios {
  export = "Vd (V),Id (mA),Compliance\n0,0.01,OFF\n1,0.52,off\n2,1.0,ON\n3,1.0,On\n\n"
    + "게이트 전압 (V),드레인 전류 (㎂),상태\n0,0.1,정상\n1,5.2,제한 없음\n2,8.3,정상\n"
    + "3,10.0,제한\n4,10.0,한계\n"
  with_export(export, () => {
    expect run_command("in out") == CommandResult {
      stdout: "run 1 (lines 2-5): Vd swept, 1 curve, 2 at the limit; {unknown}\n"
        + "run 2 (lines 8-12): 게이트 전압 swept, 1 curve, 2 at the limit; {unknown}\n",
    }

    expect lines_of("run02_curve01_outward.csv")[1] == "8,0,1e-7,,no,,run 2 sweep 1 outward"
  })
}

test "a sample's name doesn't become the heading of the readings below it" with scenarios {
  export = "Vd (V),Id (mA)\n0,0.01\n1,0.52\n2,0.71\n3,0.75\n"
    + "Sample,B2\n0,0.02\n1,0.61\n2,0.83\n3,0.88\n"
  with_export(export, () => {
    expect run_command("in out") == CommandResult {
      stdout: "run 1 (lines 2-5): Vd swept, 1 curve; complete: it matches another run\n"
        + "run 2 (lines 7-10): Vd swept, Sample=B2, 1 curve; complete: it matches another run\n",
    }

    expect lines_of("run02_curve01_Sample=B2_outward.csv")[2]
      == "8,1,0.00061,no,,run 2 sweep 1 Sample=B2 outward"
    expect lines_of("settings.csv")[2] == `6,2,setting,"Sample,B2"`
  })
}

test "nor does an abort message" with scenarios {
  export = "Vd(V) Vg(V) Id(mA)\n0 1 0.01\n1 1 0.52\n2 1 0.71\n0 2 0.02\n1 2 0.82\n2 2 0.91\n"
    + "Measurement was aborted\n0 1 0.02\n1 1 0.53\n2 1 0.72\n0 2 0.03\n1 2 0.84\n2 2 0.93\n"
    + "0 3 0.04\n1 3 1.12\n2 3 1.37\n"
  with_export(export, () => {
    expect run_command("in out") == CommandResult {
      stdout: "run 1 (lines 2-7): Vd swept, Vg stepped, 2 curves; "
        + "cut short: line 8 says that it was stopped\n"
        + "run 2 (lines 9-17): Vd swept, Vg stepped, 3 curves; "
        + "complete: its sweeps match each other\n",
    }
  })
}

test "a damaged line keeps its reading and its mark" with scenarios {
  export = "Vd (V),Vg (V),Id (mA)\n0,1,0.01\n1,1,0.52\nxx,2,1,1.0 C\n3,1,0.98\n4,1,0.99\n"
    + "0,2,0.02\n1,2,0.63\n2,2,0.85\n3|2|1.0 C\n4,2,0.93\n"
  with_export(export, () => {
    expect run_command("in out") == CommandResult {
      stdout: "run 1 (lines 2-11): Vd swept, Vg stepped, 2 curves, 2 at the limit; "
        + "complete: its sweeps match each other\n",
    }

    expect lines_of("run01_curve02_Vg=2V_outward.csv")[4]
      == "10,3,2,0.0010,yes,Id: compliance (C); damaged line (3|2|1.0 C),run 1 sweep 2 Vg=2V outward"
    expect lines_of("settings.csv").size == 2
  })
}

test "a damaged line doesn't split its run" with scenarios {
  with_export("Vd (V),Id (mA)\n0,0.01\n1,0.52\n2,0.76\n3,0.88\nxx 4,0.93\n5,0.96\n6,0.97\n", () => {
    expect run_command("in out")
      == CommandResult { stdout: "run 1 (lines 2-8): Vd swept, 1 curve; {unknown}\n" }
  })
}

test "decimal commas are refused" with scenarios {
  with_export("Vd (V)\tId (mA)\n0,0\t0,01\n0,5\t0,31\n1,0\t0,52\n1,5\t0,61\n", () => {
    expect run_command("in out") == CommandResult {
      exit_code: 2,
      stderr: "sweepsplit: line 2 has a decimal comma, so export the file again with points\n",
    }

    expect read_file("out/index.csv") is none
  })
}

test "so are readings that were appended as UTF-16" with scenarios {
  var export = "Vd,Id\n0,0.01\n1,0.52\n2,0.71\n"
  for character in "Vd,Id\r\n0,0.02\r\n1,0.61\r\n2,0.83\r\n".chars {
    export.add("{character}\u{0}")
  }

  with_export(export, () => {
    expect run_command("in out") == CommandResult {
      exit_code: 2,
      stderr: "sweepsplit: line 5 is in UTF-16, so save the whole file as UTF-8\n",
    }

    expect read_file("out/index.csv") is none
  })
}

// `complaint` is how the message starts, or none if the export has to be accepted.
fn expect_refusal(complaint: Text?) {
  outcome = run_command("in out")
  expect outcome.exit_code == if complaint is none { 0 } else { 2 }
  if complaint is some(words) {
    expect outcome.stderr.starts_with("sweepsplit: {words}")
    expect outcome.stdout == "" and read_file("out/index.csv") is none
  }
}

table Title | text: Str | is_quantity: Bool {
  voltage   | "Vg"      | true
  current   | "전류"    | true
  unit      | "R(kΩ)"   | true
  die       | "Die"     | false
  other     | "Place"   | false
}

table Fraction | text: Str {
  plain        | "3,4"
  power        | "-1,5E-03"
  with_unit    | "0,31mA"
  with_status  | "0,31C"
}

data Foreign { between: Between, title: Title, cells: [Fraction?; 4], is_appended: Bool }

test "a table is refused just when most of a quantity's cells have decimal commas" (
  foreign: Foreign,
) with scenarios {
  var rows: List<Text> = ["Vd|Id|{foreign.title.text}"]
  if foreign.is_appended { rows += ["0|2|1", "1|2|3", "2|2|4", "3|2|8", copy rows[0]] }
  first = rows.size + 1 + (foreign.cells.find_where(cell => cell is not none) else 0)
  quote = if foreign.between is :comma { "\"" } else { "" }
  for at, cell in foreign.cells { rows.push("{at}|2|{quote}{cell?.text else "7"}{quote}") }

  is_refused = foreign.title.is_quantity and foreign.cells.count(cell => cell is not none) > 2
  lines = rows.map(row => row.replace("|", foreign.between.text))
  expect (formats.first_unread(lines) is not none) == is_refused

  // Between spaces, a name's comma isn't refused, but README.md says that it splits its line.
  if foreign.between.is_spaces() and not is_refused { return }
  with_export(lines.join("\n"), () => {
    expect_refusal(if is_refused { "line {first} has a decimal comma" } else { none })
  })
}

test "UTF-16 is refused in either byte order, and zero bytes that only pad are accepted" (zeros: u8)
    with scenarios {
  above = each("", "Vd,Id\n0,1\n1,3\n")
  (before, after) = each(("", "\u{0}"), ("\u{0}", ""), ("", ""))
  padding = "\u{0}".repeat(zeros)
  appended = "2,4.5\r\n".char_list().map(character => "{before}{character}{after}").join("")
  with_export("{above}{padding}{appended}3,5{padding}", () => {
    expect_refusal(if before == after { none } else { "line {above.count("\n") + 1} is in UTF-16" })
  })
}

const titles = "Vd (V),Id (mA)\n"
const first_sweep = "0,0.01\n1,0.52\n2,0.71\n"
const second_sweep = "0,0.02\n1,0.63\n2,0.85\n"
const third_sweep = "0,0.03\n1,0.74\n2,0.99\n"

test "names label their runs, which are still compared with each other" with scenarios {
  export = "# Wafer: W3, Device: D1\n시료: 산화막 A\nSample rate: 10\n{titles}{first_sweep}"
    + "DEVICE = D2\n{titles}{second_sweep}Sample,B2\n{titles}{third_sweep}"
    + "Device: D1\nWafer: W4\n{titles}0,0.04\n1,0.58\n"
  matches = "1 curve; complete: it matches another run\n"
  with_export(export, () => {
    expect run_command("in out") == CommandResult {
      stdout: "run 1 (lines 5-7): Vd swept, Wafer=W3, Sample=산화막 A, Device=D1, {matches}"
        + "run 2 (lines 10-12): Vd swept, Wafer=W3, Sample=산화막 A, Device=D2, {matches}"
        + "run 3 (lines 15-17): Vd swept, Wafer=W3, Sample=B2, {matches}"
        + "run 4 (lines 21-22): Vd swept, Wafer=W4, Device=D1, 1 curve; "
        + "possibly cut short: it stops before run 1 does\n",
    }

    expect lines_of("index.csv")[2].ends_with(",W3,산화막 A,D2")
    expect lines_of("run02_curve01_Wafer=W3_Sample=산화막_A_Device=D2_outward.csv")[1]
      .ends_with(",run 2 sweep 1 Wafer=W3 Sample=산화막 A Device=D2 outward")
  })
}

test "names come before values, and are never among the steps" with scenarios {
  export = "Sample: 5V, T=300K\n{titles}{first_sweep}Sample: 7V\nDevice: D, T=77K\n{second_sweep}"
  with_export(export, () => {
    expect run_command("in out").stdout.contains("Vd swept, Sample=7V, Device=D, T=77K, 1 curve")
    expect indexed_curves() == ["T=300K 3-5", "T=77K 8-10"]
    expect lines_of("run01_curve01_Sample=5V_T=300K_outward.csv").size == 4
  })
}

test "a long name is shortened before a short one or a step, and is whole in the index"
    with scenarios {
  long = "가".repeat(200)
  with_export("Wafer: {long}\nDevice: ../D1\n{two_sweeps}", () => {
    expect run_command("in out").exit_code == 0
    expect lines_of("run01_curve02_Wafer={"가".repeat(31)}_Device=.._D1_Vg=2_outward.csv").size == 4
    expect lines_of("index.csv")[1].ends_with(",{long},,../D1")
  })
}

// EasyEXPERT's settings for three terminals, of which the first is swept and the last is stepped.
fn easy_expert(terminals: [Str], mode: Str, step: Str, target: Str, readings: Str) -> Text {
  parameters: List<Text> = [
    "Channel.VName, {terminals.map(terminal => "V{terminal}").join(", ")}",
    "Channel.IName, {terminals.map(terminal => "I{terminal}").join(", ")}",
    "Channel.Mode, V, COMMON, {mode}",
    "Channel.Func, VAR1, CONST, VAR2",
    "Measurement.Primary.Start, 0",
    "Measurement.Primary.Stop, 2",
    "Measurement.Primary.Step, 1",
    "Measurement.Secondary.Start, {step}",
    "Measurement.Secondary.Step, {step}",
    "Measurement.Secondary.Count, 3",
  ]
  parameters.map(line => "TestParameter, {line}\n").join("")
    + "MetaData, TestRecord.TestTarget, {target}\nDataName, V{terminals[0]}, I{terminals[0]}\n"
    + readings.lines().map(line => "DataValue, {line.replace(",", ", ")}\n").join("")
}

test "EasyEXPERT's secondary sweep labels the curves" with scenarios {
  export = easy_expert(
    ["d", "s", "g"],
    "V",
    "0.1",
    "NMOS-7",
    first_sweep + second_sweep + third_sweep,
  ) + easy_expert(["c", "e", "b"], "I", "1E-05", "", first_sweep + second_sweep)
  with_export(export, () => {
    expect run_command("in out") == CommandResult {
      stdout: "run 1 (lines 13-21): Vd swept, Vg stepped, Sample=NMOS-7, 3 curves; "
        + "complete: it matches its settings\n"
        + "run 2 (lines 34-39): Vc swept, Ib stepped, 2 curves; "
        + "cut short: it has 2 of 3 planned sweeps\n",
    }

    expect indexed_curves()
      == ["Vg=0.1 13-15", "Vg=0.2 16-18", "Vg=0.3 19-21", "Ib=1e-5 34-36", "Ib=2e-5 37-39"]
  })
}

test "a run with too few sweeps is labeled and cut short, and its tables gain no column"
    with scenarios {
  export = "Vg Start=1 V Stop=2 V Step=500 mV\n{titles}{first_sweep}0,0.02\n1,0.83\n2,1.0 C\n"
  with_export(export, () => {
    expect run_command("in out") == CommandResult {
      stdout: "run 1 (lines 3-8): Vd swept, Vg stepped, 2 curves, 1 at the limit; "
        + "cut short: it has 2 of 3 planned sweeps\n",
    }

    expect lines_of("run01_curve02_Vg=1.5V_outward.csv")[3]
      == "8,2,0.0010,yes,Id: compliance (C),run 1 sweep 2 Vg=1.5V outward"
    expect lines_of("columns.csv")[1..]
      == ["1,Vd,V,swept", "1,Id,A,measured", "1,Vg,V,stepped in settings"]
  })
}

test "a run with too many sweeps gets no steps, and nor does the next block" with scenarios {
  table = titles + first_sweep + second_sweep + third_sweep
  rest = "3 curves; complete: its sweeps match each other\n"
  with_export("Sample: A\nVg Start=1 V Stop=2 V Step=1 V\n{table}Sample: B\n{table}", () => {
    expect run_command("in out") == CommandResult {
      stdout: "run 1 (lines 4-12): Vd swept, Vg steps unknown, Sample=A, {rest}"
        + "run 2 (lines 15-23): Vd swept, Sample=B, {rest}",
    }

    expect indexed_curves() == [" 4-6", " 7-9", " 10-12", " 15-17", " 18-20", " 21-23"]
    expect lines_of("columns.csv").size == 5
  })
}

test "a heading for each sweep doesn't begin a run, if the settings give the steps" with scenarios {
  export = "Vd Start=0 V Stop=2 V Step=1 V\nVg Start=0.1 V Stop=-0.1 V Step=-0.1 V\n"
    + "{titles}{third_sweep}{titles}{second_sweep}{titles}{first_sweep}"
  with_export(export, () => {
    expect run_command("in out") == CommandResult {
      stdout: "run 1 (lines 4-14): Vd swept, Vg stepped, 3 curves; "
        + "complete: it matches its settings\n",
    }

    expect indexed_curves() == ["Vg=0.1V 4-6", "Vg=0V 8-10", "Vg=-0.1V 12-14"]
  })
}

test "the planned points show that a return ends one reading before its start" with scenarios {
  export = "Vd Points=6\nVg Start=1 V Stop=2 V Step=1 V\n{titles}{first_sweep}3,0.75\n2,0.72\n"
    + "1,0.54\n0,0.02\n1,0.93\n2,1.41\n3,1.52\n2,1.43\n1,0.95\n"
  with_export(export, () => {
    expect run_command("in out") == CommandResult {
      stdout: "run 1 (lines 4-15): Vd swept, Vg stepped, 4 curves; "
        + "complete: it matches its settings\n",
    }

    expect indexed_curves() == ["Vg=1V 4-7", "Vg=1V 8-9", "Vg=2V 10-13", "Vg=2V 14-15"]
  })
}

test "steps can be listed by hand" with scenarios {
  export = "Device: D1\n{titles}{first_sweep}{second_sweep}{third_sweep}"
    + "Device: D2\n{titles}{first_sweep}0,0.02\n1,0.83\n2,1.0 C\n"
  with_export(export, () => {
    expect run_command("in out --steps Vg=1V,2500mV,5V") == CommandResult {
      stdout: "run 1 (lines 3-11): Vd swept, Vg stepped, Device=D1, 3 curves; "
        + "complete: its sweeps match each other\n"
        + "run 2 (lines 14-19): Vd swept, Vg stepped, Device=D2, 2 curves, 1 at the limit; "
        + "cut short: it has 2 of 3 planned sweeps\n",
    }

    expect indexed_curves()
      == ["Vg=1V 3-5", "Vg=2.5V 6-8", "Vg=5V 9-11", "Vg=1V 14-16", "Vg=2.5V 17-19"]
  })
}

test "they replace a block's steps and count, but not a value that it sets" with scenarios {
  table = titles + first_sweep + second_sweep
  plan = each("Vg Start=1 Stop=3 Step=1", "VAR2 Start=1 Step=1 Points=3", "Dimension2, 3")
  with_export("{plan}\n{table}Vg = 1 V\n{table}", () => {
    expect run_command("in out --steps Vg=7,8").stdout.count("; complete") == 2
    expect indexed_curves() == ["Vg=7 3-5", "Vg=8 6-8", " 11-13", " 14-16"]
  })
}

test "a list that's too short leaves a run to be judged by its settings" with scenarios {
  with_export("VAR2 Points=3\n{titles}{first_sweep}{second_sweep}", () => {
    expect run_command("in out --steps Vg=7").stdout
      .ends_with("Vg steps unknown, 2 curves; cut short: it has 2 of 3 planned sweeps\n")
  })
}

fn expect_steps_refused(list: Str) {
  outcome = run_command("in out --steps {list}")
  expect outcome.exit_code == 2 and outcome.stdout == "" and outcome.stderr.contains("--steps")
  expect read_file("out/index.csv") is none
}

test "a malformed list is refused" with scenarios {
  list = each("", "Vg", "Vg=", "=1", "Vg=1,,2", "Vg=1,", "Vg=x", "Vg=1x", "Vg=1V,2A", "Vg=1,Vb=2")
  with_export(titles + first_sweep, () => expect_steps_refused(list))
}

test "so is one that no block can use" with scenarios {
  export: Text = each(
    "Vd (V),Vg (V),Id (mA)\n0,3,0.01\n1,3,0.52\n2,3,0.71\n0,4,0.02\n1,4,0.63\n2,4,0.85\n",
    "Vd,Vb,Id\n0,3,0.01\n1,3,0.52\n2,3,0.71\n0,4,0.02\n1,4,0.63\n2,4,0.85\n",
    "Vd,vg,Id\n0,3,0.01\n1,3,0.52\n2,3,0.71\n",
    "Vg = 1 V\nVd,Id\n0,0.01\n1,0.52\n2,0.71\n",
  )
  with_export(export, () => expect_steps_refused("Vg=1V,2V"))
}

test "a damaged line is kept if it's inside a pass either with or without the steps"
    with scenarios {
  (plan, option) = each(("Vg Start=1 Stop=2 Step=1", ""), ("", " --steps Vg=1,2"))
  var rows =
    "0,1 1,52 2,71 3,75 2,72 1,54 0,2 1,93 2,141 3,152 2,143 1,95".words().map(row => copy row)
  rows[each(5, 7)].insert(0, "xx,")
  with_export("Vd Points=6\n{plan}\n{titles}{rows.join("\n")}\n", () => {
    expect run_command("in out{option}").exit_code == 0
    expect indexed_curves() == ["Vg=1 4-7", "Vg=1 8-9", "Vg=2 10-13", "Vg=2 14-15"]
  })
}

// Whole sweeps of Vd from 0 to 3.
const low_sweep = first_sweep + "3,0.75\n"
const middle_sweep = "0,0.02\n1,0.93\n2,1.41\n3,1.52\n"
const high_sweep = "0,0.03\n1,1.34\n2,2.12\n3,2.29\n"

// The command has to succeed, and print just these lines.
fn expect_printed(export: Str, command: Str, printed: [Str]) {
  with_export(export, () => {
    expect run_command(command)
      == CommandResult { stdout: printed.map(line => "{line}\n").join("") }
  })
}

test "a plan for Vds is the plan of the column Vd" with scenarios {
  expect_printed("Vds Start=0 V Stop=3 V Step=1 V\n{titles}{low_sweep}", "in out", [
    "run 1 (lines 3-6): Vd swept, 1 curve; complete: it matches its settings",
  ])
}

test "it judges the sweeps, and leaves the steps to the gate's plan" with scenarios {
  expect_printed(
    "Sample: A\nVds Start=0 V Stop=3 V Step=1 V\nVgs Start=1 V Stop=3 V Step=1 V\n"
      + "{titles}{low_sweep}{middle_sweep}{high_sweep}"
      + "Sample: B\nDrain voltage Start=0 V Stop=5 V Step=1 V\n{titles}{low_sweep}",
    "in out",
    [
      "run 1 (lines 5-16): Vd swept, Vgs stepped, Sample=A, 3 curves; complete: it matches its settings",
      "run 2 (lines 20-23): Vd swept, Sample=B, 1 curve; cut short: sweep 1 doesn't reach the planned stop at 5",
    ],
  )
}

test "the gate's plan gives steps though it has the drain's values" with scenarios {
  expect_printed(
    "Vd Start=0 V Stop=3 V Step=1 V\nGate Start=0 V Stop=3 V Step=1 V\n"
      + "DrainV (V),DrainI (mA)\n{low_sweep}{middle_sweep}",
    "in out",
    [
      "run 1 (lines 4-11): DrainV swept, Gate stepped, 2 curves; cut short: it has 2 of 4 planned sweeps",
    ],
  )
}

test "a channel's plan gives no steps if the swept column follows it" with scenarios {
  expect_printed(
    "SMU1 Start=0 V Stop=3 V Step=1 V\nSMU2 Start=1 V Stop=2 V Step=1 V\n"
      + "{titles}{low_sweep}{middle_sweep}",
    "in out",
    ["run 1 (lines 4-11): Vd swept, SMU2 stepped, 2 curves; complete: its sweeps match each other"],
  )
}

test "a list for Vgs is refused if there's a column Vg" with scenarios {
  export = "Vd (V),Vg (V),Id (mA)\n0,3,0.01\n1,3,0.52\n2,3,0.71\n0,3,0.02\n1,3,0.53\n2,3,0.72\n"
  with_export(export, () => expect_steps_refused("Vgs=1V,2V"))
}

test "a run goes on past repeated settings, and past a line with the time" with scenarios {
  gate = "Vg Start=1 V Stop=3 V Step=1 V\n"
  again = "Sample: A\n{gate}{titles}"
  export = "{again}{low_sweep}{again}{middle_sweep}{again}{high_sweep}Sample: B\n{gate}"
    + "Time: 10:30\n{titles}{low_sweep}Time: 10:31\n{titles}{middle_sweep}"
    + "Time: 10:32\n{titles}{high_sweep}"
  rest = "3 curves; complete: its sweeps match each other"
  expect_printed(export, "in out", [
    "run 1 (lines 4-21): Vd swept, Vg stepped, Sample=A, {rest}",
    "run 2 (lines 26-41): Vd swept, Vg stepped, Sample=B, {rest}",
  ])
}

test "so does one whose steps are listed by hand" with scenarios {
  export = "Device: D1\nTime: 10:30\n{titles}{low_sweep}Time: 10:31\n{titles}{middle_sweep}"
    + "Time: 10:32\n{titles}{high_sweep}Device: D2\nTime: 10:40\n{titles}{low_sweep}"
    + "Time: 10:41\n{titles}{middle_sweep}"
  with_export(export, () => {
    expect run_command("in out --steps Vg=1V,2500mV,5V") == CommandResult {
      stdout: "run 1 (lines 4-19): Vd swept, Vg stepped, Device=D1, 3 curves; "
        + "complete: its sweeps match each other\n"
        + "run 2 (lines 23-32): Vd swept, Vg stepped, Device=D2, 2 curves; "
        + "cut short: it has 2 of 3 planned sweeps\n",
    }

    expect indexed_curves()
      == ["Vg=1V 4-7", "Vg=2.5V 10-13", "Vg=5V 16-19", "Vg=1V 23-26", "Vg=2.5V 29-32"]
    expect lines_of("settings.csv")[4] == "8,1,setting,Time: 10:31"
  })
}

test "a run doesn't go on if it stopped, or if the next has too many sweeps" with scenarios {
  again = "Vd Start=0 V Stop=3 V Step=1 V\nVg Start=1 V Stop=3 V Step=1 V\n{titles}"
  export = "{again}{first_sweep}{again}{low_sweep}Aborted by user\n{again}{low_sweep}"
    + "{again}{low_sweep}{middle_sweep}{high_sweep}"
  short = "Vd swept, Vg stepped, 1 curve; cut short:"
  expect_printed(export, "in out", [
    "run 1 (lines 4-6): {short} sweep 1 doesn't reach the planned stop at 3",
    "run 2 (lines 10-13): {short} line 14 says that it was stopped",
    "run 3 (lines 18-21): {short} it has 1 of 3 planned sweeps",
    "run 4 (lines 25-36): Vd swept, Vg stepped, 3 curves; complete: it matches its settings",
  ])
}

test "--at prints a line for each curve under its run's summary" with scenarios {
  export = "Vd (V),Vg (V),Id (mA)\n0,1,0.01\n1,1,0.52\n2,1,0.71\n3,1,0.75\n"
    + "0,2,0.02\n1,2,0.93\n2,2,1.41\n3,2,1.52\n"
  expect_printed(export, "in out --at 2V", [
    "run 1 (lines 2-9): Vd swept, Vg stepped, 2 curves; complete: its sweeps match each other",
    "  run 1 sweep 1 Vg=1V outward: Vd=2V, Id=0.00071A (line 4)",
    "  run 1 sweep 2 Vg=2V outward: Vd=2V, Id=0.00141A (line 8)",
  ])
}

test "it gives the measured and fixed columns of each pass" with scenarios {
  export = "Sample: P1\nVg (V),Id (uA),Vd (V),Ig (pA)\n0,-0.012,-0.1,1.1\n-0.5,-1.25,-0.1,2.7\n"
    + "-1,-14.8,-0.1,4.2\n-1.5,-41.0,-0.1,9.6\n-1,-15.9,-0.1,4.4\n-0.5,-1.61,-0.1,2.3\n"
    + "0,-0.019,-0.1,0.8\n"
  expect_printed(export, "in out --at -500mV", [
    "run 1 (lines 3-9): Vg swept, Sample=P1, 2 curves; complete: it returns to its start",
    "  run 1 sweep 1 Sample=P1 outward: Vg=-0.5V, Id=-1.25e-6A, Vd=-0.1V, Ig=2.7e-12A (line 4)",
    "  run 1 sweep 1 Sample=P1 return: Vg=-0.5V, Id=-1.61e-6A, Vd=-0.1V, Ig=2.3e-12A (line 8)",
  ])
}

test "it takes a value that was read back, and says that a run was cut short" with scenarios {
  above = "Vd Start=0 V Stop=3 V Step=1 V\n{titles}"
  export = "Device: D1\n{above}0.0002,0.01\n0.9997,0.52\n2.0003,0.71\n2.9998,0.75\n"
    + "Device: D2\n{above}0.0001,0.02\n1.0002,0.48\n1.9996,0.66\n"
  expect_printed(export, "in out --at 3", [
    "run 1 (lines 4-7): Vd swept, Device=D1, 1 curve; complete: it matches its settings",
    "  run 1 sweep 1 Device=D1 outward: Vd=2.9998V, Id=0.00075A (line 7)",
    "run 2 (lines 11-13): Vd swept, Device=D2, 1 curve; cut short: sweep 1 doesn't reach the planned stop at 3",
    "  run 2 sweep 1 Device=D2 outward: no reading there; cut short",
  ])
}

test "it says that a run was possibly cut short, and never interpolates" with scenarios {
  export = "Device: D1\n{titles}{first_sweep}3,0.75\nDevice: D2\n{titles}0,0.02\n1,0.48\n2,0.66\n"
    + "Device: D3\n{titles}0,0.01\n0.75,0.43\n1.5,0.62\n2.25,0.70\n3,0.74\n"
  expect_printed(export, "in out --at 1V", [
    "run 1 (lines 3-6): Vd swept, Device=D1, 1 curve; {unknown}",
    "  run 1 sweep 1 Device=D1 outward: Vd=1V, Id=0.00052A (line 4)",
    "run 2 (lines 9-11): Vd swept, Device=D2, 1 curve; possibly cut short: it stops before run 1 does",
    "  run 2 sweep 1 Device=D2 outward: Vd=1V, Id=0.00048A (line 10); possibly cut short",
    "run 3 (lines 14-18): Vd swept, Device=D3, 1 curve; {unknown}",
    "  run 3 sweep 1 Device=D3 outward: no reading there",
  ])
}

test "it follows joined runs, whose turning points are only in the outward passes" with scenarios {
  export = "Time: 10:30\n{titles}{first_sweep}1,0.54\n0,0.02\n"
    + "Time: 10:31\n{titles}0,0.02\n1,0.93\n2,1.41\n1,0.96\n0,0.03\n"
  expect_printed(export, "in out --steps Vg=1V,2500mV --at 2V", [
    "run 1 (lines 3-14): Vd swept, Vg stepped, 4 curves; complete: it returns to its start",
    "  run 1 sweep 1 Vg=1V outward: Vd=2V, Id=0.00071A (line 5)",
    "  run 1 sweep 1 Vg=1V return: no reading there",
    "  run 1 sweep 2 Vg=2.5V outward: Vd=2V, Id=0.00141A (line 12)",
    "  run 1 sweep 2 Vg=2.5V return: no reading there",
  ])
}

test "a sweep of a current has no reading at a voltage" with scenarios {
  export = "Sample: A\nVf (V),If (mA)\n0,0.001\n1,0.52\n2,8.71\n3,19.75\n"
    + "Sample: B\nIf (A),Vf (V)\n0,0.02\n1,0.81\n2,0.93\n3,0.98\n"
  expect_printed(export, "in out --at 2V", [
    "run 1 (lines 3-6): Vf swept, Sample=A, 1 curve; {unknown}",
    "  run 1 sweep 1 Sample=A outward: Vf=2V, If=0.00871A (line 5)",
    "run 2 (lines 9-12): If swept, Sample=B, 1 curve; {unknown}",
    "  run 2 sweep 1 Sample=B outward: no reading there",
  ])
}

test "the earlier of two readings that are as near is shown" with scenarios {
  currents = """
    0.010 0.014 0.024 0.037 0.059 0.087 0.118 0.158 0.204 0.253 0.311 0.375 0.442 0.518 0.600 0.685
    0.779 0.879 0.982 1.094 1.212 1.333 1.463 1.599 1.738 1.886 2.040 2.197 2.363 2.535 2.710 2.894
    3.084 3.277 3.479 3.687 3.898 4.118 4.344 4.573 4.811 5.055 5.302 5.558 5.820 6.085 6.359 6.639
    6.922 7.214 7.512 7.813 8.123 8.439 8.758 9.086 9.420 9.757 10.103 10.455 10.810
    """
  var export = copy titles
  for volts, current in currents.words().list() { export.add("{volts},{current}\n") }
  expect_printed(export, "in out --at 30.5V", [
    "run 1 (lines 2-62): Vd swept, 1 curve; {unknown}",
    "  run 1 sweep 1 outward: Vd=30V, Id=0.002710A (line 32)",
  ])
}

test "anything but one number is refused, and nothing is written" with scenarios {
  with_export(titles + first_sweep, () => {
    outcome = run_command("in out --at {each("1V,2V", "Vd=2V", "two", "''", "")}")
    expect outcome.exit_code == 2 and outcome.stdout == "" and outcome.stderr.contains("--at")
    expect read_file("out/index.csv") is none
  })
}

// The lines for the curves have to end with these, after their labels.
fn expect_readings(export: Str, bias: Str, shown: List<Text>) {
  with_export(export, () => {
    lines = run_command("in out --at {bias}").stdout.lines().map(line => copy line)
    expect lines.filter_map(line => copy (try line.strip_prefix("  ")).cut_text(": ").1) == shown
  })
}

test "a reading at the limit keeps that warning, whichever cell has the mark" with scenarios {
  heading = "Vd (V),Id (mA),Status\n0,0.01,OK\n1,0.52,OK\n"
  (line, current) = each(
    ("2,1.0 C,OK", "0.0010A"),
    ("2 T,1.0,OK", "0.0010A"),
    ("2,1.0,Current limit", "0.0010A"),
    ("2,9.9E37,OK", "9.9e37A"),
    ("2,ERR C,OK", "?"),
  )
  expect_readings("{heading}{line}\n3,1.1,OK\nAborted by user\n", "2", [
    "Vd=2V, Id={current} (line 4); at the limit; cut short",
  ])
}

test "a mark on another reading isn't repeated" with scenarios {
  export = "{titles}0,0.01\n1,0.52\n2,1.0 C\n"
  expect_readings(export, "1", ["Vd=1V, Id=0.00052A (line 3)"])
  expect_readings(export, "1.9", ["no reading there"])
}

test "a damaged or torn line says so" with scenarios {
  export = "Vd,Id\n0,1.1E-12\n1,1.3E-12\nxx,2,1.4E-12 C\n3,1.45E-12\n4,1.5E-1"
  expect_readings(export, "2V", [
    "Vd=2, Id=1.4e-12 (line 4); at the limit; damaged line; possibly cut short",
  ])
  expect_readings(export, "4V", ["Vd=4, Id=0.15 (line 6); may be torn; possibly cut short"])
}

test "a blank value is a question mark" with scenarios {
  line = each("2,N/A", "2,9.91E37", "2,", "2,1.#")
  expect_readings("{titles}0,0.01\n1,0.52\n{line}\n3,0.75\n", "2", ["Vd=2V, Id=? (line 4)"])
}

test "a reading whose swept cell failed isn't shown at the value that was guessed" with scenarios {
  export = "{titles}0,0.01\n1,0.52\n{each("ERR", "9.9E37")},0.71\n3,0.75\n4,0.77\n5,0.78\n"
  expect_readings(export, each("2", "9.9E37"), ["no reading there"])
}

test "nor is any reading if nothing was swept" with scenarios {
  expect_printed("{titles}2,0.712\n2,0.735\n2,0.701\n2,0.718\n2,0.709\n", "in out --at 2", [
    "run 1 (lines 2-6): nothing swept, 1 curve; {unknown}",
    "  run 1 sweep 1 unswept: no reading there",
  ])
}

test "a bare value is in base units" with scenarios {
  export = "Vd (mV),Id (mA)\n0,0.01\n500,0.52\n1000,0.71\n"
  expect_readings(export, each("0.5", "500m"), ["Vd=0.500V, Id=0.00052A (line 3)"])
  expect_readings(export, "500", ["no reading there"])
}

test "the swept value comes first, and columns with other roles are left out" with scenarios {
  export = "No,Time (s),Id (mA),Die,Vd (V),Id (mA)\n"
    + "1,0.1,0.01,A1,0,0.02\n2,0.3,0.52,A1,1,0.55\n3,0.4,0.71,A1,2,0.79\n4,0.7,0.75,A1,3,0.81\n"
  expect_readings(export, "1", ["Vd=1V, Id=0.00052A, Id_6=0.00055A (line 3)"])
}

test "so is one that's stepped between runs" with scenarios {
  heading = "Vd,Vg,Vb,Id\n"
  export = "Sample: A\n{heading}0,1,0,0.01\n1,1,0,0.52\n2,1,0,0.71\n"
    + "Sample: B\n{heading}0,2,0,0.02\n1,2,0,0.63\n2,2,0,0.85\n"
  expect_readings(export, "1", ["Vd=1, Vb=0, Id=0.52 (line 4)", "Vd=1, Vb=0, Id=0.63 (line 9)"])
}

test "--at changes no file, no summary line and no exit code" with scenarios {
  with_export(each(family, short_returns), () => {
    plain = run_command("in out")
    shown = run_command("in other --at {each("1", "2V", "-7", "1mA")}")
    summaries = shown.stdout.lines().filter(line => not line.starts_with("  "))
    expect CommandResult { ..shown, stdout: summaries.join("\n") + "\n" } == plain

    tables = lines_of("index.csv")[1..].filter_map(line => copy line.split(',').get(12))
    for name in tables + ["index.csv", "columns.csv", "settings.csv"] {
      expect read_file("other/{name}") is some(text) and read_file("out/{name}") == text
    }

    expect run_command("in out --at 1") == run_command("in out")
  })
}

test "transfer curves after output curves get their own steps" with scenarios {
  export = "Vd (V),Vg (V),Id (mA)\n0,1,0.01\n1,1,0.52\n2,1,0.71\n3,1,0.75\n0,2,0.02\n1,2,0.93\n"
    + "2,2,1.41\n3,2,1.52\nVd (V),Vg (V),Id (mA)\n1,0,0.001\n1,1,0.52\n1,2,0.93\n"
    + "2,0,0.002\n2,1,0.71\n2,2,1.41\n"
  expect_printed(export, "in out --at 2V", [
    "run 1 (lines 2-9): Vd swept, Vg stepped, 2 curves; complete: its sweeps match each other",
    "  run 1 sweep 1 Vg=1V outward: Vd=2V, Id=0.00071A (line 4)",
    "  run 1 sweep 2 Vg=2V outward: Vd=2V, Id=0.00141A (line 8)",
    "run 2 (lines 11-16): Vg swept, Vd stepped, 2 curves; complete: its sweeps match each other",
    "  run 2 sweep 1 Vd=1V outward: Vg=2V, Id=0.00093A (line 13)",
    "  run 2 sweep 2 Vd=2V outward: Vg=2V, Id=0.00141A (line 16)",
  ])
}

test "so do output curves after a transfer curve" with scenarios {
  export = "Sample: A\nVd (V),Vg (V),Id (mA)\n0.1,0,0.001\n0.1,1,0.06\n0.1,2,0.13\n0.1,3,0.19\n"
    + "0.1,2,0.14\n0.1,1,0.07\n0.1,0,0.002\n\nVd (V),Vg (V),Id (mA)\n0,1,0.01\n1,1,0.52\n"
    + "2,1,0.71\n3,1,0.75\n0,2,0.02\n1,2,0.93\n2,2,1.41\n3,2,1.50 C\n0,3,0.03\n1,3,1.34\n"
  expect_printed(export, "in out", [
    "run 1 (lines 3-9): Vg swept, Sample=A, 2 curves; complete: it returns to its start",
    "run 2 (lines 12-21): Vd swept, Vg stepped, Sample=A, 3 curves, 1 at the limit; cut short: sweep 3 stops before sweep 1 does",
  ])
}

const transfer = "Vd,Vg,Id\n1,0,0.001\n1,1,0.52\n1,2,0.93\n2,0,0.002\n2,1,0.71\n2,2,1.41\n"

test "both stand under the same values, but only the first under the plan" with scenarios {
  both = "Vd Stop = 3 V\n{two_sweeps}{transfer}"
  with_export("T = 300 K\n{both}T = 77 K\n{both}", () => {
    expect run_command("in out").stdout.lines().map(line => line.contains("cut short"))
      == [true, false, true, false]
    expect indexed_curves()[2] == "T=300K Vd=1 11-13" and indexed_curves()[7] == "T=77K Vd=2 30-32"
  })
}

test "a damaged line stays in its pass, in either of them" with scenarios {
  export = (two_sweeps + transfer).replace("1,1,1e-3", "1|1|1e-3").replace("2,1,0.71", "2|1|0.71 C")
  with_export(export.replace("1,0,0.001", each("1,0,0.001", "#1,0,0.001")), () => {
    expect run_command("in out").stdout.contains("Vg swept, Vd stepped, 2 curves, 1 at the limit")
    expect indexed_curves() == ["Vg=1 2-4", "Vg=2 5-7", "Vd=1 9-11", "Vd=2 12-14"]
  })
}

test "units in brackets or in capitals are converted" with scenarios {
  export = "Vd,Id\n(V),(mA)\n0,0.01\n1,0.52\n2,0.71\nVg\tVd\tId\n[V]\t[V]\t[uA]\n0\t1\t0.1\n"
    + "1\t1\t520\n2\t1\t930\n0\t2\t0.2\n1\t2\t710\n2\t2\t1000 C\nVCE (V),IC (MA),IB (UA)\n"
    + "0,0.01,10.4\n1,1.52,9.7\n2,1.71,10.9\n3,1.75,9.1\n"
  expect_printed(export, "in out --at 2V", [
    "run 1 (lines 3-5): Vd swept, 1 curve; {unknown}",
    "  run 1 sweep 1 outward: Vd=2V, Id=0.00071A (line 5)",
    "run 2 (lines 8-13): Vg swept, Vd stepped, 2 curves, 1 at the limit; complete: its sweeps match each other",
    "  run 2 sweep 1 Vd=1V outward: Vg=2V, Id=0.000930A (line 10)",
    "  run 2 sweep 2 Vd=2V outward: Vg=2V, Id=0.001000A (line 13); at the limit",
    "run 3 (lines 15-18): VCE swept, 1 curve; {unknown}",
    "  run 3 sweep 1 outward: VCE=2V, IC=0.00171A, IB=1.09e-5A (line 17)",
  ])
}

test "a new heading holds though settings follow it, or its titles have numbers" with scenarios {
  export = "Vd (V),Id (mA)\n0,0.01\n1,0.52\n2,0.71\nSweep,Vd\nDelay = 1 s\n0,0.02\n1,0.63\n"
    + "2,0.85\nVg,Capacitance\nFrequency = 1 MHz\n0,1.1e-12\n1,2.3e-12\n2,2.9e-12\n"
    + "Ch 1 (V)  Ch 2 (uA)\n0 10\n1 610\n2 990\n"
  expect_printed(export, "in out --at 2", [
    "run 1 (lines 2-4): Vd swept, 1 curve; complete: it matches another run",
    "  run 1 sweep 1 outward: Vd=2V, Id=0.00071A (line 4)",
    "run 2 (lines 7-9): Vd swept, 1 curve; complete: it matches another run",
    "  run 2 sweep 1 outward: Vd=2V, Id=0.00085A (line 9)",
    "run 3 (lines 12-14): Vg swept, 1 curve; {unknown}",
    "  run 3 sweep 1 outward: Vg=2, Capacitance=2.9e-12 (line 14)",
    "run 4 (lines 16-18): Ch 1 swept, 1 curve; {unknown}",
    "  run 4 sweep 1 outward: Ch 1=2V, Ch 2=0.000990A (line 18)",
  ])
}

test "a table of devices or dies keeps its readings and marks" with scenarios {
  export = "Vd,Id\n0,0.01\n1,0.52\n2,0.71\nDevice,Vgate,Idrain\nD1,0,1e-9\nD1,1,2.3e-6\n"
    + "D1,2,2.9e-6 C\nD1,3,2.9e-6 V\nVd,Id\n0,0.01\n1,0.52\n2,0.71\nDie,Vb,Capacitance\n"
    + "D7,0,1.1e-12\nD7,-1,0.8e-12\nD7,-2,0.7e-12\n"
  expect_printed(export, "in out", [
    "run 1 (lines 2-4): Vd swept, 1 curve; complete: it matches another run",
    "run 2 (lines 6-9): Vgate swept, 1 curve, 2 at the limit; {unknown}",
    "run 3 (lines 11-13): Vd swept, 1 curve; complete: it matches another run",
    "run 4 (lines 15-17): Vb swept, 1 curve; {unknown}",
  ])
}

test "a yes marks the limit under the other titles for compliance" with scenarios {
  export = "V1,Id,Compliance Status\n0,0.01,No\n1,0.52,No\n2,1.00,Yes\nV2,Id,COMPLIANCE HIT\n"
    + "0,0.01,False\n1,0.52,False\n2,1.00,True\nV3,Id,Compliance(1)\n0,0.01,0\n1,0.52,0\n"
    + "2,1.00,1\nV4,Id,Compliance (Y/N)\n0,0.01,N\n1,0.52,N\n2,1.00,Y\nV5,Id,컴플라이언스\n"
    + "0,0.01,OFF\n1,0.52,OFF\n2,1.00,ON\nV6,Id,Compliance (mA)\n0,0.01,1\n1,0.52,1\n"
    + "2,1.00,1\n"
  expect_printed(export, "in out", [
    "run 1 (lines 2-4): V1 swept, 1 curve, 1 at the limit; {unknown}",
    "run 2 (lines 6-8): V2 swept, 1 curve, 1 at the limit; {unknown}",
    "run 3 (lines 10-12): V3 swept, 1 curve, 1 at the limit; {unknown}",
    "run 4 (lines 14-16): V4 swept, 1 curve, 1 at the limit; {unknown}",
    "run 5 (lines 18-20): V5 swept, 1 curve, 1 at the limit; {unknown}",
    "run 6 (lines 22-24): V6 swept, 1 curve; {unknown}",
  ])
}

test "a run that was stopped or torn isn't complete" with scenarios {
  export = "Sample: A\nVd,Vg,Id\n0,1,0.01\n1,1,0.52\n2,1,0.71\n0,2,0.02\n1,2,0.93\n2,2,1.41\n"
    + "USER ABORT\nSample: B\nVd,Vg,Id\n0,1,0.01\n1,1,0.52\n2,1,0.71\n0,2,0.02\n1,2,0.93\n"
    + "2,2,1.41\n측정 중지\nSample: C\nVd,Vg,Id\n0,1,0.01\n1,1,0.52\n2,1,0.71\n0,2,0.02\n"
    + "1,2,0.93\n2,2,1.41\nUser abort: No\nSample: D\nVd,Vg,Id\n0,1,1.0E-09\n1,1,5.2E-04\n"
    + "2,1,7.1E-04\n0,2,2.0E-09\n1,2,9.3E-04\n2,2,1.4E-0"
  expect_printed(export, "in out", [
    "run 1 (lines 3-8): Vd swept, Vg stepped, Sample=A, 2 curves; cut short: line 9 says that it was stopped",
    "run 2 (lines 12-17): Vd swept, Vg stepped, Sample=B, 2 curves; cut short: line 18 says that it was stopped",
    "run 3 (lines 21-26): Vd swept, Vg stepped, Sample=C, 2 curves; complete: its sweeps match each other",
    "run 4 (lines 30-35): Vd swept, Vg stepped, Sample=D, 2 curves; possibly cut short: its last reading is incomplete",
  ])
}

test "neither a plan atop a page nor a message after the first reading harms a run" with scenarios {
  export = "Vg Start=0 V Stop=0.5 V Step=0.5 V\nVd (V),Id (mA)\n-2,-0.71\n-1,-0.52\n0,0.01\n"
    + "Vg Start=0 V Stop=0.5 V Step=0.5 V\nVd (V),Id (mA)\n1,0.52\n2,0.71\n-2,-1.41\n"
    + "-1,-0.93\n0,0.02\n1,0.93\n2,1.41\nSample: B\nVg (V),Id (mA)\n0,0.01\nprobe lifted\n"
    + "1,0.52\n2,0.71\n3,0.75\n"
  expect_printed(export, "in out", [
    "run 1 (lines 3-14): Vd swept, Vg stepped, 2 curves; complete: its sweeps match each other",
    "run 2 (lines 17-21): Vg swept, Sample=B, 1 curve; {unknown}",
  ])
}
