// Runs that stopped early.
import server/scenarios { CommandResult, run_command }
import /src/main { expect_printed, with_export }
import ./texts { short_returns, two_sweeps }

test "a return that ends earlier than the others is cut short" with scenarios {
  with_export(short_returns, () => {
    expect run_command("in out") == CommandResult {
      stdout: "run 1 (lines 2-12): Vd swept, Vg stepped, 4 curves; "
        + "cut short: sweep 2 stops before sweep 1 does\n",
    }
  })
}

test "an abort message counts after other lines, and a denial doesn't" with scenarios {
  export = "Sample: A\n{two_sweeps}End time: 10:32\nMeasurement aborted by user\n\n"
    + "Sample: B\n{two_sweeps}End time: 10:40\nAborted: No\n"
  with_export(export, () => {
    expect run_command("in out") == CommandResult {
      stdout: "run 1 (lines 3-8): Vd swept, Vg stepped, Sample=A, 2 curves; "
        + "cut short: line 10 says that it was stopped\n"
        + "run 2 (lines 14-19): Vd swept, Vg stepped, Sample=B, 2 curves; "
        + "complete: its sweeps match each other\n",
    }
  })
}

test "a 0 or a \"not\" that's about something else denies no abort" with scenarios {
  message = each("Aborted at Vg = 3 V, Vd = 0 V", "Aborted: sweep not finished")
  with_export("{two_sweeps}{message}\n", () => {
    expect run_command("in out") == CommandResult {
      stdout: "run 1 (lines 2-7): Vd swept, Vg stepped, 2 curves; "
        + "cut short: line 8 says that it was stopped\n",
    }
  })
}

test "a run that was stopped or torn isn't complete" with scenarios {
  export = "Sample: A\nVd,Vg,Id\n0,1,0.01\n1,1,0.52\n2,1,0.71\n0,2,0.02\n1,2,0.93\n2,2,1.41\n"
    + "USER ABORT\nSample: B\nVd,Vg,Id\n0,1,0.01\n1,1,0.52\n2,1,0.71\n0,2,0.02\n1,2,0.93\n"
    + "2,2,1.41\n측정 중지\nSample: C\nVd,Vg,Id\n0,1,0.01\n1,1,0.52\n2,1,0.71\n0,2,0.02\n"
    + "1,2,0.93\n2,2,1.41\nUser abort: No\nSample: D\nVd,Vg,Id\n0,1,1.0E-09\n1,1,5.2E-04\n"
    + "2,1,7.1E-04\n0,2,2.0E-09\n1,2,9.3E-04\n2,2,1.4E-0"
  expect_printed(export, "in out", [
    "run 1 (lines 3-8): Vd swept, Vg stepped, Sample=A, 2 curves; cut short: line 9 says that it was stopped",
    "run 2 (lines 12-17): Vd swept, Vg stepped, Sample=B, 2 curves; cut short: line 18 says that it was stopped",
    "run 3 (lines 21-26): Vd swept, Vg stepped, Sample=C, 2 curves; complete: its sweeps match each other",
    "run 4 (lines 30-35): Vd swept, Vg stepped, Sample=D, 2 curves; possibly cut short: its last reading is incomplete",
  ])
}

test "a run is cut short if an outer step lacks a sweep" with scenarios {
  export = "Vd (V),Vg (V),Vb (V),Id (mA)\n0,1,0,0.01\n1,1,0,0.52\n2,1,0,0.71\n0,2,0,0.02\n"
    + "1,2,0,0.93\n2,2,0,1.41\n0,3,0,0.03\n1,3,0,1.34\n2,3,0,2.12\n0,1,-1,0.01\n"
    + "1,1,-1,0.33\n2,1,-1,0.42\n0,2,-1,0.02\n1,2,-1,0.76\n2,2,-1,1.08\n"
  expect_printed(export, "in out", [
    "run 1 (lines 2-16): Vd swept, Vb stepped, Vg stepped, 5 curves; cut short: a step of Vb has 2 of 3 sweeps",
  ])
}

test "a sweep that lacks its planned return is cut short, though its cells have their own units"
    with scenarios {
  export = "Mode = Double\nVd (V);Id (mA)\n0;12 pA\n500 mV;1.25㎂\n1;0.52\n1.5;0.71\n"
  expect_printed(export, "in out --at 500mV", [
    "run 1 (lines 3-6): Vd swept, 1 curve; cut short: sweep 1 lacks its planned return",
    "  run 1 sweep 1 outward: Vd=0.500V, Id=1.25e-6A (line 4); cut short",
  ])
}
