// Which heading a table gets, and its units.
import server/scenarios { CommandResult, run_command }
import /src/main { expect_printed, lines_of, with_export }
import ./texts { unknown }

test "units in brackets or in capitals are converted" with scenarios {
  export = "Vd,Id\n(V),(mA)\n0,0.01\n1,0.52\n2,0.71\nVg\tVd\tId\n[V]\t[V]\t[uA]\n0\t1\t0.1\n"
    + "1\t1\t520\n2\t1\t930\n0\t2\t0.2\n1\t2\t710\n2\t2\t1000 C\nVCE (V),IC (MA),IB (UA)\n"
    + "0,0.01,10.4\n1,1.52,9.7\n2,1.71,10.9\n3,1.75,9.1\n"
  expect_printed(export, "in out --at 2V", [
    "run 1 (lines 3-5): Vd swept, 1 curve; {unknown}",
    "  run 1 sweep 1 outward: Vd=2V, Id=0.00071A (line 5)",
    "run 2 (lines 8-13): Vg swept, Vd stepped, 2 curves, 1 at the limit; complete: its sweeps match each other",
    "  run 2 sweep 1 Vd=1V outward: Vg=2V, Id=0.000930A (line 10)",
    "  run 2 sweep 2 Vd=2V outward: Vg=2V, Id=0.001000A (line 13); at the limit",
    "run 3 (lines 15-18): VCE swept, 1 curve; {unknown}",
    "  run 3 sweep 1 outward: VCE=2V, IC=0.00171A, IB=1.09e-5A (line 17)",
  ])
}

test "a new heading holds though settings follow it, or its titles have numbers" with scenarios {
  export = "Vd (V),Id (mA)\n0,0.01\n1,0.52\n2,0.71\nSweep,Vd\nDelay = 1 s\n0,0.02\n1,0.63\n"
    + "2,0.85\nVg,Capacitance\nFrequency = 1 MHz\n0,1.1e-12\n1,2.3e-12\n2,2.9e-12\n"
    + "Ch 1 (V)  Ch 2 (uA)\n0 10\n1 610\n2 990\n"
  expect_printed(export, "in out --at 2", [
    "run 1 (lines 2-4): Vd swept, 1 curve; complete: it matches another run",
    "  run 1 sweep 1 outward: Vd=2V, Id=0.00071A (line 4)",
    "run 2 (lines 7-9): Vd swept, 1 curve; complete: it matches another run",
    "  run 2 sweep 1 outward: Vd=2V, Id=0.00085A (line 9)",
    "run 3 (lines 12-14): Vg swept, 1 curve; {unknown}",
    "  run 3 sweep 1 outward: Vg=2, Capacitance=2.9e-12 (line 14)",
    "run 4 (lines 16-18): Ch 1 swept, 1 curve; {unknown}",
    "  run 4 sweep 1 outward: Ch 1=2V, Ch 2=0.000990A (line 18)",
  ])
}

test "a table of devices or dies keeps its readings and marks" with scenarios {
  export = "Vd,Id\n0,0.01\n1,0.52\n2,0.71\nDevice,Vgate,Idrain\nD1,0,1e-9\nD1,1,2.3e-6\n"
    + "D1,2,2.9e-6 C\nD1,3,2.9e-6 V\nVd,Id\n0,0.01\n1,0.52\n2,0.71\nDie,Vb,Capacitance\n"
    + "D7,0,1.1e-12\nD7,-1,0.8e-12\nD7,-2,0.7e-12\n"
  expect_printed(export, "in out", [
    "run 1 (lines 2-4): Vd swept, 1 curve; complete: it matches another run",
    "run 2 (lines 6-9): Vgate swept, 1 curve, 2 at the limit; {unknown}",
    "run 3 (lines 11-13): Vd swept, 1 curve; complete: it matches another run",
    "run 4 (lines 15-17): Vb swept, 1 curve; {unknown}",
  ])
}

test "a sample's name doesn't become the heading of the readings below it" with scenarios {
  export = "Vd (V),Id (mA)\n0,0.01\n1,0.52\n2,0.71\n3,0.75\n"
    + "Sample,B2\n0,0.02\n1,0.61\n2,0.83\n3,0.88\n"
  with_export(export, () => {
    expect run_command("in out") == CommandResult {
      stdout: "run 1 (lines 2-5): Vd swept, 1 curve; complete: it matches another run\n"
        + "run 2 (lines 7-10): Vd swept, Sample=B2, 1 curve; complete: it matches another run\n",
    }

    expect lines_of("run02_curve01_Sample=B2_outward.csv")[2]
      == "8,1,0.00061,no,,run 2 sweep 1 Sample=B2 outward"
    expect lines_of("settings.csv")[2] == `6,2,setting,"Sample,B2"`
  })
}

test "an abort message doesn't become the heading of the readings below it" with scenarios {
  export = "Vd(V) Vg(V) Id(mA)\n0 1 0.01\n1 1 0.52\n2 1 0.71\n0 2 0.02\n1 2 0.82\n2 2 0.91\n"
    + "Measurement was aborted\n0 1 0.02\n1 1 0.53\n2 1 0.72\n0 2 0.03\n1 2 0.84\n2 2 0.93\n"
    + "0 3 0.04\n1 3 1.12\n2 3 1.37\n"
  with_export(export, () => {
    expect run_command("in out") == CommandResult {
      stdout: "run 1 (lines 2-7): Vd swept, Vg stepped, 2 curves; "
        + "cut short: line 8 says that it was stopped\n"
        + "run 2 (lines 9-17): Vd swept, Vg stepped, 3 curves; "
        + "complete: its sweeps match each other\n",
    }
  })
}
