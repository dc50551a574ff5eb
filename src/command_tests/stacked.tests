// Two tests that sweep different columns under the same titles.
import server/scenarios { run_command }
import /src/main { expect_printed, indexed_curves, with_export }
import ./texts { two_sweeps }

test "transfer curves after output curves get their own steps" with scenarios {
  export = "Vd (V),Vg (V),Id (mA)\n0,1,0.01\n1,1,0.52\n2,1,0.71\n3,1,0.75\n0,2,0.02\n1,2,0.93\n"
    + "2,2,1.41\n3,2,1.52\nVd (V),Vg (V),Id (mA)\n1,0,0.001\n1,1,0.52\n1,2,0.93\n"
    + "2,0,0.002\n2,1,0.71\n2,2,1.41\n"
  expect_printed(export, "in out --at 2V", [
    "run 1 (lines 2-9): Vd swept, Vg stepped, 2 curves; complete: its sweeps match each other",
    "  run 1 sweep 1 Vg=1V outward: Vd=2V, Id=0.00071A (line 4)",
    "  run 1 sweep 2 Vg=2V outward: Vd=2V, Id=0.00141A (line 8)",
    "run 2 (lines 11-16): Vg swept, Vd stepped, 2 curves; complete: its sweeps match each other",
    "  run 2 sweep 1 Vd=1V outward: Vg=2V, Id=0.00093A (line 13)",
    "  run 2 sweep 2 Vd=2V outward: Vg=2V, Id=0.00141A (line 16)",
  ])
}

test "output curves after a transfer curve get their own steps" with scenarios {
  export = "Sample: A\nVd (V),Vg (V),Id (mA)\n0.1,0,0.001\n0.1,1,0.06\n0.1,2,0.13\n0.1,3,0.19\n"
    + "0.1,2,0.14\n0.1,1,0.07\n0.1,0,0.002\n\nVd (V),Vg (V),Id (mA)\n0,1,0.01\n1,1,0.52\n"
    + "2,1,0.71\n3,1,0.75\n0,2,0.02\n1,2,0.93\n2,2,1.41\n3,2,1.50 C\n0,3,0.03\n1,3,1.34\n"
  expect_printed(export, "in out", [
    "run 1 (lines 3-9): Vg swept, Sample=A, 2 curves; complete: it returns to its start",
    "run 2 (lines 12-21): Vd swept, Vg stepped, Sample=A, 3 curves, 1 at the limit; cut short: sweep 3 stops before sweep 1 does",
  ])
}

const transfer = "Vd,Vg,Id\n1,0,0.001\n1,1,0.52\n1,2,0.93\n2,0,0.002\n2,1,0.71\n2,2,1.41\n"

test "two stacked tests stand under the same values, but only the first under the plan"
    with scenarios {
  both = "Vd Stop = 3 V\n{two_sweeps}{transfer}"
  with_export("T = 300 K\n{both}T = 77 K\n{both}", () => {
    expect run_command("in out").stdout.lines().map(line => line.contains("cut short"))
      == [true, false, true, false]
    expect indexed_curves()[2] == "T=300K Vd=1 11-13" and indexed_curves()[7] == "T=77K Vd=2 30-32"
  })
}

test "a damaged line stays in its pass, in either of two stacked tests" with scenarios {
  export = (two_sweeps + transfer).replace("1,1,1e-3", "1|1|1e-3").replace("2,1,0.71", "2|1|0.71 C")
  with_export(export.replace("1,0,0.001", each("1,0,0.001", "#1,0,0.001")), () => {
    expect run_command("in out").stdout.contains("Vg swept, Vd stepped, 2 curves, 1 at the limit")
    expect indexed_curves() == ["Vg=1 2-4", "Vg=2 5-7", "Vd=1 9-11", "Vd=2 12-14"]
  })
}

test "a plan judges only the first of two stacked tests, and not the block after them"
    with scenarios {
  export = "T = 300 K\nVd Stop = 3 V\nVd (V),Vg (V),Id (mA)\n0,1,0.01\n1,1,0.52\n2,1,0.71\n"
    + "0,2,0.02\n1,2,0.93\n2,2,1.41\nVd (V),Vg (V),Id (mA)\n1,0,0.001\n1,1,0.52\n1,2,0.93\n"
    + "2,0,0.002\n2,1,0.71\n2,2,1.41\nT = 350 K\nVd (V),Vg (V),Id (mA)\n0,1,0.01\n"
    + "1,1,0.44\n2,1,0.61\n0,2,0.02\n1,2,0.81\n2,2,1.22\n"
  expect_printed(export, "in out", [
    "run 1 (lines 4-9): Vd swept, Vg stepped, T=300K, 2 curves; cut short: sweep 1 doesn't reach the planned stop at 3",
    "run 2 (lines 11-16): Vg swept, Vd stepped, T=300K, 2 curves; complete: its sweeps match each other",
    "run 3 (lines 19-24): Vd swept, Vg stepped, T=350K, 2 curves; complete: its sweeps match each other",
  ])
}
