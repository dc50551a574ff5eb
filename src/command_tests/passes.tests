// Sweeps are cut into passes, and each reading stays in its own.
import server/scenarios { CommandResult, run_command }
import /src/main { expect_printed, indexed_curves, lines_of, with_export }
import ./texts { short_returns, titles, unknown }

test "returns may end one point before the start" with scenarios {
  with_export(short_returns + "1,2,0.95\n", () => {
    expect run_command("in out") == CommandResult {
      stdout: "run 1 (lines 2-13): Vd swept, Vg stepped, 4 curves; "
        + "complete: its sweeps match each other\n",
    }

    expect indexed_curves() == ["Vg=1 2-5", "Vg=1 6-7", "Vg=2 8-11", "Vg=2 12-13"]
  })
}

test "loops through both signs may end one point before the start" with scenarios {
  export = "Vd,Vg,Id\n0,1,0.01\n1,1,0.52\n2,1,0.71\n1,1,0.55\n0,1,0.03\n-1,1,-0.48\n-2,1,-0.69\n"
    + "-1,1,-0.51\n0,2,0.02\n1,2,0.93\n2,2,1.41\n1,2,0.97\n0,2,0.05\n-1,2,-0.88\n-2,2,-1.37\n"
    + "-1,2,-0.94\n"
  with_export(export, () => {
    expect run_command("in out") == CommandResult {
      stdout: "run 1 (lines 2-17): Vd swept, Vg stepped, 8 curves; "
        + "complete: its sweeps match each other\n",
    }
  })
}

test "a step keeps its first reading, though the stepped cell there failed" with scenarios {
  var export = "Vg Stop = 3\nVd,Vg,Id\n"
  for gate in 1..=3 {
    for at, drain in ["0", "0.5", "1", "1.5", "2", "1.5", "1", "0.5"] {
      export.add(
        "{drain},{if gate == 2 and at == 0 { "N/A" } else { "{gate}" }},{gate}.{at * at}\n"
      )
    }
  }

  with_export(export, () => {
    expect run_command("in out") == CommandResult {
      stdout: "run 1 (lines 3-26): Vd swept, Vg stepped, 6 curves; "
        + "complete: its sweeps match each other\n",
    }

    expect indexed_curves()
      == ["Vg=1 3-7", "Vg=1 8-10", "Vg=2 11-15", "Vg=2 16-18", "Vg=3 19-23", "Vg=3 24-26"]
    expect lines_of("run01_curve03_Vg=2_outward.csv")[1]
      == "11,0,,2.0,no,Vg: unreadable (N/A),run 1 sweep 2 Vg=2 outward"
  })
}

test "the last reading is kept if its first cell failed" with scenarios {
  export = "Id,Vd,Vg\n1e-6,0,1\n1.1e-3,1,1\n1.7e-3,2,1\nN/A,3,1\n"
    + "2e-6,0,2\n2.1e-3,1,2\n3.5e-3,2,2\nN/A,3,2\n"
  with_export(export, () => {
    expect run_command("in out") == CommandResult {
      stdout: "run 1 (lines 2-9): Vd swept, Vg stepped, 2 curves; "
        + "complete: its sweeps match each other\n",
    }

    expect lines_of("run01_curve02_Vg=2_outward.csv")[4]
      == "9,,3,2,no,Id: unreadable (N/A),run 1 sweep 2 Vg=2 outward"
  })
}

test "several readings in a row are kept if their first cells failed" with scenarios {
  export = "Id,Vd,Vg\n1e-6,0,1\n1.1e-3,1,1\nERR,2,1\nERR,3,1\n"
    + "2e-6,0,2\n2.1e-3,1,2\n3.5e-3,2,2\n4e-3,3,2\n"
  with_export(export, () => {
    expect run_command("in out") == CommandResult {
      stdout: "run 1 (lines 2-9): Vd swept, Vg stepped, 2 curves; "
        + "complete: its sweeps match each other\n",
    }
  })
}

test "a damaged line keeps its reading and its mark" with scenarios {
  export = "Vd (V),Vg (V),Id (mA)\n0,1,0.01\n1,1,0.52\nxx,2,1,1.0 C\n3,1,0.98\n4,1,0.99\n"
    + "0,2,0.02\n1,2,0.63\n2,2,0.85\n3|2|1.0 C\n4,2,0.93\n"
  with_export(export, () => {
    expect run_command("in out") == CommandResult {
      stdout: "run 1 (lines 2-11): Vd swept, Vg stepped, 2 curves, 2 at the limit; "
        + "complete: its sweeps match each other\n",
    }

    expect lines_of("run01_curve02_Vg=2V_outward.csv")[4]
      == "10,3,2,0.0010,yes,Id: compliance (C); damaged line (3|2|1.0 C),run 1 sweep 2 Vg=2V outward"
    expect lines_of("settings.csv").size == 2
  })
}

test "a damaged line doesn't split its run" with scenarios {
  with_export("Vd (V),Id (mA)\n0,0.01\n1,0.52\n2,0.76\n3,0.88\nxx 4,0.93\n5,0.96\n6,0.97\n", () => {
    expect run_command("in out")
      == CommandResult { stdout: "run 1 (lines 2-8): Vd swept, 1 curve; {unknown}\n" }
  })
}

test "a damaged line is kept if it's inside a pass either with or without the steps"
    with scenarios {
  (plan, option) = each(("Vg Start=1 Stop=2 Step=1", ""), ("", " --steps Vg=1,2"))
  var rows =
    "0,1 1,52 2,71 3,75 2,72 1,54 0,2 1,93 2,141 3,152 2,143 1,95".words().map(row => copy row)
  rows[each(5, 7)].insert(0, "xx,")
  with_export("Vd Points=6\n{plan}\n{titles}{rows.join("\n")}\n", () => {
    expect run_command("in out{option}").exit_code == 0
    expect indexed_curves() == ["Vg=1 4-7", "Vg=1 8-9", "Vg=2 10-13", "Vg=2 14-15"]
  })
}

test "neither a plan atop a page nor a message after the first reading harms a run" with scenarios {
  export = "Vg Start=0 V Stop=0.5 V Step=0.5 V\nVd (V),Id (mA)\n-2,-0.71\n-1,-0.52\n0,0.01\n"
    + "Vg Start=0 V Stop=0.5 V Step=0.5 V\nVd (V),Id (mA)\n1,0.52\n2,0.71\n-2,-1.41\n"
    + "-1,-0.93\n0,0.02\n1,0.93\n2,1.41\nSample: B\nVg (V),Id (mA)\n0,0.01\nprobe lifted\n"
    + "1,0.52\n2,0.71\n3,0.75\n"
  expect_printed(export, "in out", [
    "run 1 (lines 3-14): Vd swept, Vg stepped, 2 curves; complete: its sweeps match each other",
    "run 2 (lines 17-21): Vg swept, Sample=B, 1 curve; {unknown}",
  ])
}
