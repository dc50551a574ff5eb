// What --at prints.
import server/scenarios { CommandResult, read_file, run_command }
import /src/main { expect_printed, lines_of, with_export }
import ./texts { family, first_sweep, short_returns, titles, unknown }

test "--at prints a line for each curve under its run's summary" with scenarios {
  export = "Vd (V),Vg (V),Id (mA)\n0,1,0.01\n1,1,0.52\n2,1,0.71\n3,1,0.75\n"
    + "0,2,0.02\n1,2,0.93\n2,2,1.41\n3,2,1.52\n"
  expect_printed(export, "in out --at 2V", [
    "run 1 (lines 2-9): Vd swept, Vg stepped, 2 curves; complete: its sweeps match each other",
    "  run 1 sweep 1 Vg=1V outward: Vd=2V, Id=0.00071A (line 4)",
    "  run 1 sweep 2 Vg=2V outward: Vd=2V, Id=0.00141A (line 8)",
  ])
}

test "--at gives the measured and fixed columns of each pass" with scenarios {
  export = "Sample: P1\nVg (V),Id (uA),Vd (V),Ig (pA)\n0,-0.012,-0.1,1.1\n-0.5,-1.25,-0.1,2.7\n"
    + "-1,-14.8,-0.1,4.2\n-1.5,-41.0,-0.1,9.6\n-1,-15.9,-0.1,4.4\n-0.5,-1.61,-0.1,2.3\n"
    + "0,-0.019,-0.1,0.8\n"
  expect_printed(export, "in out --at -500mV", [
    "run 1 (lines 3-9): Vg swept, Sample=P1, 2 curves; complete: it returns to its start",
    "  run 1 sweep 1 Sample=P1 outward: Vg=-0.5V, Id=-1.25e-6A, Vd=-0.1V, Ig=2.7e-12A (line 4)",
    "  run 1 sweep 1 Sample=P1 return: Vg=-0.5V, Id=-1.61e-6A, Vd=-0.1V, Ig=2.3e-12A (line 8)",
  ])
}

test "--at takes a value that was read back, and says that a run was cut short" with scenarios {
  above = "Vd Start=0 V Stop=3 V Step=1 V\n{titles}"
  export = "Device: D1\n{above}0.0002,0.01\n0.9997,0.52\n2.0003,0.71\n2.9998,0.75\n"
    + "Device: D2\n{above}0.0001,0.02\n1.0002,0.48\n1.9996,0.66\n"
  expect_printed(export, "in out --at 3", [
    "run 1 (lines 4-7): Vd swept, Device=D1, 1 curve; complete: it matches its settings",
    "  run 1 sweep 1 Device=D1 outward: Vd=2.9998V, Id=0.00075A (line 7)",
    "run 2 (lines 11-13): Vd swept, Device=D2, 1 curve; cut short: sweep 1 doesn't reach the planned stop at 3",
    "  run 2 sweep 1 Device=D2 outward: no reading there; cut short",
  ])
}

test "--at says that a run was possibly cut short, and never interpolates" with scenarios {
  export = "Device: D1\n{titles}{first_sweep}3,0.75\nDevice: D2\n{titles}0,0.02\n1,0.48\n2,0.66\n"
    + "Device: D3\n{titles}0,0.01\n0.75,0.43\n1.5,0.62\n2.25,0.70\n3,0.74\n"
  expect_printed(export, "in out --at 1V", [
    "run 1 (lines 3-6): Vd swept, Device=D1, 1 curve; {unknown}",
    "  run 1 sweep 1 Device=D1 outward: Vd=1V, Id=0.00052A (line 4)",
    "run 2 (lines 9-11): Vd swept, Device=D2, 1 curve; possibly cut short: it stops before run 1 does",
    "  run 2 sweep 1 Device=D2 outward: Vd=1V, Id=0.00048A (line 10); possibly cut short",
    "run 3 (lines 14-18): Vd swept, Device=D3, 1 curve; {unknown}",
    "  run 3 sweep 1 Device=D3 outward: no reading there",
  ])
}

test "--at follows joined runs, whose turning points are only in the outward passes"
    with scenarios {
  export = "Time: 10:30\n{titles}{first_sweep}1,0.54\n0,0.02\n"
    + "Time: 10:31\n{titles}0,0.02\n1,0.93\n2,1.41\n1,0.96\n0,0.03\n"
  expect_printed(export, "in out --steps Vg=1V,2500mV --at 2V", [
    "run 1 (lines 3-14): Vd swept, Vg stepped, 4 curves; complete: it returns to its start",
    "  run 1 sweep 1 Vg=1V outward: Vd=2V, Id=0.00071A (line 5)",
    "  run 1 sweep 1 Vg=1V return: no reading there",
    "  run 1 sweep 2 Vg=2.5V outward: Vd=2V, Id=0.00141A (line 12)",
    "  run 1 sweep 2 Vg=2.5V return: no reading there",
  ])
}

test "--at a voltage finds no reading in a sweep of a current" with scenarios {
  export = "Sample: A\nVf (V),If (mA)\n0,0.001\n1,0.52\n2,8.71\n3,19.75\n"
    + "Sample: B\nIf (A),Vf (V)\n0,0.02\n1,0.81\n2,0.93\n3,0.98\n"
  expect_printed(export, "in out --at 2V", [
    "run 1 (lines 3-6): Vf swept, Sample=A, 1 curve; {unknown}",
    "  run 1 sweep 1 Sample=A outward: Vf=2V, If=0.00871A (line 5)",
    "run 2 (lines 9-12): If swept, Sample=B, 1 curve; {unknown}",
    "  run 2 sweep 1 Sample=B outward: no reading there",
  ])
}

test "--at shows the earlier of two readings that are as near" with scenarios {
  currents = """
    0.010 0.014 0.024 0.037 0.059 0.087 0.118 0.158 0.204 0.253 0.311 0.375 0.442 0.518 0.600 0.685
    0.779 0.879 0.982 1.094 1.212 1.333 1.463 1.599 1.738 1.886 2.040 2.197 2.363 2.535 2.710 2.894
    3.084 3.277 3.479 3.687 3.898 4.118 4.344 4.573 4.811 5.055 5.302 5.558 5.820 6.085 6.359 6.639
    6.922 7.214 7.512 7.813 8.123 8.439 8.758 9.086 9.420 9.757 10.103 10.455 10.810
    """
  var export = copy titles
  for volts, current in currents.words().list() { export.add("{volts},{current}\n") }
  expect_printed(export, "in out --at 30.5V", [
    "run 1 (lines 2-62): Vd swept, 1 curve; {unknown}",
    "  run 1 sweep 1 outward: Vd=30V, Id=0.002710A (line 32)",
  ])
}

test "--at shows no reading if nothing was swept" with scenarios {
  expect_printed("{titles}2,0.712\n2,0.735\n2,0.701\n2,0.718\n2,0.709\n", "in out --at 2", [
    "run 1 (lines 2-6): nothing swept, 1 curve; {unknown}",
    "  run 1 sweep 1 unswept: no reading there",
  ])
}

test "--at refuses anything but one number, and nothing is written" with scenarios {
  with_export(titles + first_sweep, () => {
    outcome = run_command("in out --at {each("1V,2V", "Vd=2V", "two", "''", "")}")
    expect outcome.exit_code == 2 and outcome.stdout == "" and outcome.stderr.contains("--at")
    expect read_file("out/index.csv") is none
  })
}

// The lines for the curves have to end with these, after their labels.
fn expect_readings(export: Str, bias: Str, shown: List<Text>) {
  with_export(export, () => {
    lines = run_command("in out --at {bias}").stdout.lines().map(line => copy line)
    expect lines.filter_map(line => copy (try line.strip_prefix("  ")).cut_text(": ").1) == shown
  })
}

test "--at keeps a reading's warning for the limit, whichever cell has the mark" with scenarios {
  heading = "Vd (V),Id (mA),Status\n0,0.01,OK\n1,0.52,OK\n"
  (line, current) = each(
    ("2,1.0 C,OK", "0.0010A"),
    ("2 T,1.0,OK", "0.0010A"),
    ("2,1.0,Current limit", "0.0010A"),
    ("2,9.9E37,OK", "9.9e37A"),
    ("2,ERR C,OK", "?"),
  )
  expect_readings("{heading}{line}\n3,1.1,OK\nAborted by user\n", "2", [
    "Vd=2V, Id={current} (line 4); at the limit; cut short",
  ])
}

test "--at doesn't repeat the mark of another reading" with scenarios {
  export = "{titles}0,0.01\n1,0.52\n2,1.0 C\n"
  expect_readings(export, "1", ["Vd=1V, Id=0.00052A (line 3)"])
  expect_readings(export, "1.9", ["no reading there"])
}

test "--at says that a line is damaged or torn" with scenarios {
  export = "Vd,Id\n0,1.1E-12\n1,1.3E-12\nxx,2,1.4E-12 C\n3,1.45E-12\n4,1.5E-1"
  expect_readings(export, "2V", [
    "Vd=2, Id=1.4e-12 (line 4); at the limit; damaged line; possibly cut short",
  ])
  expect_readings(export, "4V", ["Vd=4, Id=0.15 (line 6); may be torn; possibly cut short"])
}

test "--at shows a blank value as a question mark" with scenarios {
  line = each("2,N/A", "2,9.91E37", "2,", "2,1.#")
  expect_readings("{titles}0,0.01\n1,0.52\n{line}\n3,0.75\n", "2", ["Vd=2V, Id=? (line 4)"])
}

test "--at never shows a reading at the value that was guessed for its failed swept cell"
    with scenarios {
  export = "{titles}0,0.01\n1,0.52\n{each("ERR", "9.9E37")},0.71\n3,0.75\n4,0.77\n5,0.78\n"
  expect_readings(export, each("2", "9.9E37"), ["no reading there"])
}

test "--at takes a bare value in base units" with scenarios {
  export = "Vd (mV),Id (mA)\n0,0.01\n500,0.52\n1000,0.71\n"
  expect_readings(export, each("0.5", "500m"), ["Vd=0.500V, Id=0.00052A (line 3)"])
  expect_readings(export, "500", ["no reading there"])
}

test "--at shows the swept value first, and no counter, time or name" with scenarios {
  export = "No,Time (s),Id (mA),Die,Vd (V),Id (mA)\n"
    + "1,0.1,0.01,A1,0,0.02\n2,0.3,0.52,A1,1,0.55\n3,0.4,0.71,A1,2,0.79\n4,0.7,0.75,A1,3,0.81\n"
  expect_readings(export, "1", ["Vd=1V, Id=0.00052A, Id_6=0.00055A (line 3)"])
}

test "--at leaves out a column that's stepped between runs" with scenarios {
  heading = "Vd,Vg,Vb,Id\n"
  export = "Sample: A\n{heading}0,1,0,0.01\n1,1,0,0.52\n2,1,0,0.71\n"
    + "Sample: B\n{heading}0,2,0,0.02\n1,2,0,0.63\n2,2,0,0.85\n"
  expect_readings(export, "1", ["Vd=1, Vb=0, Id=0.52 (line 4)", "Vd=1, Vb=0, Id=0.63 (line 9)"])
}

test "--at changes no file, no summary line and no exit code" with scenarios {
  with_export(each(family, short_returns), () => {
    plain = run_command("in out")
    shown = run_command("in other --at {each("1", "2V", "-7", "1mA")}")
    summaries = shown.stdout.lines().filter(line => not line.starts_with("  "))
    expect CommandResult { ..shown, stdout: summaries.join("\n") + "\n" } == plain

    tables = lines_of("index.csv")[1..].filter_map(line => copy line.split(',').get(12))
    for name in tables + ["index.csv", "columns.csv", "settings.csv"] {
      expect read_file("other/{name}") is some(text) and read_file("out/{name}") == text
    }

    expect run_command("in out --at 1") == run_command("in out")
  })
}
