// The steps that label curves: from a column, from the settings or from --steps.
import server/scenarios { CommandResult, read_file, run_command }
import /src/main { expect_printed, indexed_curves, lines_of, with_export }
import ./texts {
  first_sweep, high_sweep, low_sweep, middle_sweep, second_sweep, third_sweep, titles,
}

test "a curve is labeled with its step, though its first cell there overflowed" with scenarios {
  with_export("Vd,Vg,Id\n0,1,1\n1,1,3\n2,1,4\n0,9.9E37,2\n1,2,5\n2,2,7\n", () => {
    expect run_command("in out").exit_code == 0
    expect indexed_curves() == ["Vg=1 2-4", "Vg=2 5-7"]
  })
}

test "a step that's only in the settings labels its curve" with scenarios {
  with_export("Vg = 1 V\nVd Id\n0 1\n1 3\n2 4\nVg = 2 V\n0 1\n1 5\n2 7\n", () => {
    expect run_command("in out").stdout
      .contains("run 2 (lines 7-9): Vd swept, Vg=2V, 1 curve; complete")
    expect lines_of("run02_curve01_Vg=2V_outward.csv")[1] == "7,0,1,no,,run 2 sweep 1 Vg=2V outward"
  })
}

// EasyEXPERT's settings for three terminals, of which the first is swept and the last is stepped.
fn easy_expert(terminals: [Str], mode: Str, step: Str, target: Str, readings: Str) -> Text {
  parameters: List<Text> = [
    "Channel.VName, {terminals.map(terminal => "V{terminal}").join(", ")}",
    "Channel.IName, {terminals.map(terminal => "I{terminal}").join(", ")}",
    "Channel.Mode, V, COMMON, {mode}",
    "Channel.Func, VAR1, CONST, VAR2",
    "Measurement.Primary.Start, 0",
    "Measurement.Primary.Stop, 2",
    "Measurement.Primary.Step, 1",
    "Measurement.Secondary.Start, {step}",
    "Measurement.Secondary.Step, {step}",
    "Measurement.Secondary.Count, 3",
  ]
  parameters.map(line => "TestParameter, {line}\n").join("")
    + "MetaData, TestRecord.TestTarget, {target}\nDataName, V{terminals[0]}, I{terminals[0]}\n"
    + readings.lines().map(line => "DataValue, {line.replace(",", ", ")}\n").join("")
}

test "EasyEXPERT's secondary sweep labels the curves" with scenarios {
  export = easy_expert(
    ["d", "s", "g"],
    "V",
    "0.1",
    "NMOS-7",
    first_sweep + second_sweep + third_sweep,
  ) + easy_expert(["c", "e", "b"], "I", "1E-05", "", first_sweep + second_sweep)
  with_export(export, () => {
    expect run_command("in out") == CommandResult {
      stdout: "run 1 (lines 13-21): Vd swept, Vg stepped, Sample=NMOS-7, 3 curves; "
        + "complete: it matches its settings\n"
        + "run 2 (lines 34-39): Vc swept, Ib stepped, 2 curves; "
        + "cut short: it has 2 of 3 planned sweeps\n",
    }

    expect indexed_curves()
      == ["Vg=0.1 13-15", "Vg=0.2 16-18", "Vg=0.3 19-21", "Ib=1e-5 34-36", "Ib=2e-5 37-39"]
  })
}

test "a run with too few sweeps is labeled and cut short, and its tables gain no column"
    with scenarios {
  export = "Vg Start=1 V Stop=2 V Step=500 mV\n{titles}{first_sweep}0,0.02\n1,0.83\n2,1.0 C\n"
  with_export(export, () => {
    expect run_command("in out") == CommandResult {
      stdout: "run 1 (lines 3-8): Vd swept, Vg stepped, 2 curves, 1 at the limit; "
        + "cut short: it has 2 of 3 planned sweeps\n",
    }

    expect lines_of("run01_curve02_Vg=1.5V_outward.csv")[3]
      == "8,2,0.0010,yes,Id: compliance (C),run 1 sweep 2 Vg=1.5V outward"
    expect lines_of("columns.csv")[1..]
      == ["1,Vd,V,swept", "1,Id,A,measured", "1,Vg,V,stepped in settings"]
  })
}

test "a run with too many sweeps gets no steps, and nor does the next block" with scenarios {
  table = titles + first_sweep + second_sweep + third_sweep
  rest = "3 curves; complete: its sweeps match each other\n"
  with_export("Sample: A\nVg Start=1 V Stop=2 V Step=1 V\n{table}Sample: B\n{table}", () => {
    expect run_command("in out") == CommandResult {
      stdout: "run 1 (lines 4-12): Vd swept, Vg steps unknown, Sample=A, {rest}"
        + "run 2 (lines 15-23): Vd swept, Sample=B, {rest}",
    }

    expect indexed_curves() == [" 4-6", " 7-9", " 10-12", " 15-17", " 18-20", " 21-23"]
    expect lines_of("columns.csv").size == 5
  })
}

test "a heading for each sweep doesn't begin a run, if the settings give the steps" with scenarios {
  export = "Vd Start=0 V Stop=2 V Step=1 V\nVg Start=0.1 V Stop=-0.1 V Step=-0.1 V\n"
    + "{titles}{third_sweep}{titles}{second_sweep}{titles}{first_sweep}"
  with_export(export, () => {
    expect run_command("in out") == CommandResult {
      stdout: "run 1 (lines 4-14): Vd swept, Vg stepped, 3 curves; "
        + "complete: it matches its settings\n",
    }

    expect indexed_curves() == ["Vg=0.1V 4-6", "Vg=0V 8-10", "Vg=-0.1V 12-14"]
  })
}

test "the planned points show that a return ends one reading before its start" with scenarios {
  export = "Vd Points=6\nVg Start=1 V Stop=2 V Step=1 V\n{titles}{first_sweep}3,0.75\n2,0.72\n"
    + "1,0.54\n0,0.02\n1,0.93\n2,1.41\n3,1.52\n2,1.43\n1,0.95\n"
  with_export(export, () => {
    expect run_command("in out") == CommandResult {
      stdout: "run 1 (lines 4-15): Vd swept, Vg stepped, 4 curves; "
        + "complete: it matches its settings\n",
    }

    expect indexed_curves() == ["Vg=1V 4-7", "Vg=1V 8-9", "Vg=2V 10-13", "Vg=2V 14-15"]
  })
}

test "a plan for Vds is the plan of the column Vd" with scenarios {
  expect_printed("Vds Start=0 V Stop=3 V Step=1 V\n{titles}{low_sweep}", "in out", [
    "run 1 (lines 3-6): Vd swept, 1 curve; complete: it matches its settings",
  ])
}

test "the drain's plan judges the sweeps under any spelling, and the gate's gives the steps"
    with scenarios {
  expect_printed(
    "Sample: A\nVds Start=0 V Stop=3 V Step=1 V\nVgs Start=1 V Stop=3 V Step=1 V\n"
      + "{titles}{low_sweep}{middle_sweep}{high_sweep}"
      + "Sample: B\nDrain voltage Start=0 V Stop=5 V Step=1 V\n{titles}{low_sweep}",
    "in out",
    [
      "run 1 (lines 5-16): Vd swept, Vgs stepped, Sample=A, 3 curves; complete: it matches its settings",
      "run 2 (lines 20-23): Vd swept, Sample=B, 1 curve; cut short: sweep 1 doesn't reach the planned stop at 5",
    ],
  )
}

test "the gate's plan gives steps though it has the drain's values" with scenarios {
  expect_printed(
    "Vd Start=0 V Stop=3 V Step=1 V\nGate Start=0 V Stop=3 V Step=1 V\n"
      + "DrainV (V),DrainI (mA)\n{low_sweep}{middle_sweep}",
    "in out",
    [
      "run 1 (lines 4-11): DrainV swept, Gate stepped, 2 curves; cut short: it has 2 of 4 planned sweeps",
    ],
  )
}

test "a channel's plan gives no steps if the swept column follows it" with scenarios {
  expect_printed(
    "SMU1 Start=0 V Stop=3 V Step=1 V\nSMU2 Start=1 V Stop=2 V Step=1 V\n"
      + "{titles}{low_sweep}{middle_sweep}",
    "in out",
    ["run 1 (lines 4-11): Vd swept, SMU2 stepped, 2 curves; complete: its sweeps match each other"],
  )
}

test "steps can be listed by hand" with scenarios {
  export = "Device: D1\n{titles}{first_sweep}{second_sweep}{third_sweep}"
    + "Device: D2\n{titles}{first_sweep}0,0.02\n1,0.83\n2,1.0 C\n"
  with_export(export, () => {
    expect run_command("in out --steps Vg=1V,2500mV,5V") == CommandResult {
      stdout: "run 1 (lines 3-11): Vd swept, Vg stepped, Device=D1, 3 curves; "
        + "complete: its sweeps match each other\n"
        + "run 2 (lines 14-19): Vd swept, Vg stepped, Device=D2, 2 curves, 1 at the limit; "
        + "cut short: it has 2 of 3 planned sweeps\n",
    }

    expect indexed_curves()
      == ["Vg=1V 3-5", "Vg=2.5V 6-8", "Vg=5V 9-11", "Vg=1V 14-16", "Vg=2.5V 17-19"]
  })
}

test "--steps replaces a block's steps and count, but not a value that it sets" with scenarios {
  table = titles + first_sweep + second_sweep
  plan = each("Vg Start=1 Stop=3 Step=1", "VAR2 Start=1 Step=1 Points=3", "Dimension2, 3")
  with_export("{plan}\n{table}Vg = 1 V\n{table}", () => {
    expect run_command("in out --steps Vg=7,8").stdout.count("; complete") == 2
    expect indexed_curves() == ["Vg=7 3-5", "Vg=8 6-8", " 11-13", " 14-16"]
  })
}

test "too few values in --steps leave a run to be judged by its settings" with scenarios {
  with_export("VAR2 Points=3\n{titles}{first_sweep}{second_sweep}", () => {
    expect run_command("in out --steps Vg=7").stdout
      .ends_with("Vg steps unknown, 2 curves; cut short: it has 2 of 3 planned sweeps\n")
  })
}

fn expect_steps_refused(list: Str) {
  outcome = run_command("in out --steps {list}")
  expect outcome.exit_code == 2 and outcome.stdout == "" and outcome.stderr.contains("--steps")
  expect read_file("out/index.csv") is none
}

test "a malformed --steps is refused" with scenarios {
  list = each("", "Vg", "Vg=", "=1", "Vg=1,,2", "Vg=1,", "Vg=x", "Vg=1x", "Vg=1V,2A", "Vg=1,Vb=2")
  with_export(titles + first_sweep, () => expect_steps_refused(list))
}

test "--steps is refused if no block can use it" with scenarios {
  export: Text = each(
    "Vd (V),Vg (V),Id (mA)\n0,3,0.01\n1,3,0.52\n2,3,0.71\n0,4,0.02\n1,4,0.63\n2,4,0.85\n",
    "Vd,Vb,Id\n0,3,0.01\n1,3,0.52\n2,3,0.71\n0,4,0.02\n1,4,0.63\n2,4,0.85\n",
    "Vd,vg,Id\n0,3,0.01\n1,3,0.52\n2,3,0.71\n",
    "Vg = 1 V\nVd,Id\n0,0.01\n1,0.52\n2,0.71\n",
  )
  with_export(export, () => expect_steps_refused("Vg=1V,2V"))
}

test "--steps for Vgs is refused if there's a column Vg" with scenarios {
  export = "Vd (V),Vg (V),Id (mA)\n0,3,0.01\n1,3,0.52\n2,3,0.71\n0,3,0.02\n1,3,0.53\n2,3,0.72\n"
  with_export(export, () => expect_steps_refused("Vgs=1V,2V"))
}
