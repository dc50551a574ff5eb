// These tests run the real main on a simulated machine, and check the folder that it saves. Those
// in command_tests/ use the same helpers for the rest of what the command does.
import server/scenarios {
  CommandResult, check_all_or_nothing, check_concurrent, read_file, run_command, write_file,
}
import ./command_tests/texts { family, two_sweeps }

// Runs a test's commands on a machine where the file "in" holds this export.
pub fn with_export(export: [u8], scene: fn()) {
  scenarios.run(main, autostart: false, files: [("in", export)], scene)
}

// The lines of a file in the folder "out".
pub fn lines_of(name: Str) -> List<Text> {
  text = read_file("out/{name}") else panic("there's no {name}")
  (text.strip_prefix("\u{feff}") else panic("Excel needs the mark")).lines().map(line => copy line)
}

// The ranges of lines in the index, each after its curve's steps.
pub fn indexed_curves() -> List<Text> {
  lines_of("index.csv")[1..].map(line => {
    row = line.split(',').list()
    "{row[3]} {row[10]}-{row[11]}"
  })
}

// The command has to succeed, and print just these lines.
pub fn expect_printed(export: Str, command: Str, printed: [Str]) {
  with_export(export, () => {
    expect run_command(command)
      == CommandResult { stdout: printed.map(line => "{line}\n").join("") }
  })
}

test "an export becomes curves, an index, columns and settings" with scenarios {
  with_export(family, () => {
    expect run_command("in out") == CommandResult {
      stdout: "run 1 (lines 3-10): Vd swept, Vg stepped, Sample=NMOS-7, 3 curves, 1 at the limit; "
        + "cut short: sweep 2 stops before sweep 1 does\n",
    }

    rest = "sweep 2 stops before sweep 1 does,,NMOS-7,"
    expect lines_of("index.csv") == [
      "run,run_status,sweep,steps,pass,swept,from,to,readings,at_limit,first_line,last_line,file,reason,wafer,sample,device",
      "1,cut short,1,Vg=1V,outward,Vd (V),0,2,3,0,3,5,run01_curve01_Sample=NMOS-7_Vg=1V_outward.csv,{rest}",
      "1,cut short,1,Vg=1V,return,Vd (V),1,0,2,0,6,7,run01_curve02_Sample=NMOS-7_Vg=1V_return.csv,{rest}",
      "1,cut short,2,Vg=2V,outward,Vd (V),0,1,2,1,9,10,run01_curve03_Sample=NMOS-7_Vg=2V_outward.csv,{rest}",
    ]
    expect lines_of("run01_curve03_Sample=NMOS-7_Vg=2V_outward.csv") == [
      "line,Vd (V),Vg (V),Id (A),at_limit,warning,curve",
      "9,0,2,3e-6,no,,run 1 sweep 2 Sample=NMOS-7 Vg=2V outward",
      "10,1,2,0.001000,yes,Id: compliance (C),run 1 sweep 2 Sample=NMOS-7 Vg=2V outward",
    ]
    expect lines_of("columns.csv")
      == ["run,column,unit,role", "1,Vd,V,swept", "1,Vg,V,stepped", "1,Id,A,measured"]
    expect lines_of("settings.csv") == [
      "line,run,kind,text",
      "1,1,setting,시료: NMOS-7",
      `2,1,heading,"Vd (V),Vg (V),Id (mA)"`,
      `8,1,heading,"Vd (V),Vg (V),Id (uA)"`,
      "11,,setting,'=end",
    ]
  })
}

test "neither the export nor earlier results are overwritten" with scenarios {
  with_export(family, () => {
    expect run_command("in out").exit_code == 0
    write_file("out/index.csv", "mine")
    target = each("in", "out")
    expect run_command("in {target}") == CommandResult {
      exit_code: 3,
      stderr: "sweepsplit: {target} already exists, so choose a new or empty folder\n",
    }

    expect read_file("in") == family and read_file("out/index.csv") == "mine"
  })
}

test "a folder that has a file already is left as it was" with scenarios {
  with_export(two_sweeps, () => {
    write_file("out/index.csv", "earlier results\n")
    expect run_command("in out") == CommandResult {
      exit_code: 3,
      stderr: "sweepsplit: out already exists, so choose a new or empty folder\n",
    }

    expect read_file("out/index.csv") == "earlier results\n"
    expect read_file("out/columns.csv") is none
  })
}

test "whatever fails, the folder is whole or missing" with scenarios {
  with_export("Vd,Id\n0,1\n1,3\n", () => check_all_or_nothing("in out"))
}

test "two commands at once act as if one ran after the other" with scenarios {
  with_export(family, () => check_concurrent("in out", "in out --swept Id", busy: ["busy"]))
}

test "a name from the export can't lead out of the folder" with scenarios {
  with_export(
    "Die,Vd,Id\n../가:,0,1\n../가:,1,3\n{"b".repeat(300)},0,2\n{"b".repeat(300)},1,7".replace(
      ":",
      "*",
    ),
    () => {
      expect run_command("in out").exit_code == 0
      expect lines_of("run01_curve01_Die=.._가__outward.csv").size == 3
    },
  )
}
