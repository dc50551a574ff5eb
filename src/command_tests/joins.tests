// A run that lacks some of its steps may go on into the next.
import server/scenarios { CommandResult, run_command }
import /src/main { expect_printed, indexed_curves, lines_of, with_export }
import ./texts { first_sweep, high_sweep, low_sweep, middle_sweep, titles }

test "a run goes on past repeated settings, and past a line with the time" with scenarios {
  gate = "Vg Start=1 V Stop=3 V Step=1 V\n"
  again = "Sample: A\n{gate}{titles}"
  export = "{again}{low_sweep}{again}{middle_sweep}{again}{high_sweep}Sample: B\n{gate}"
    + "Time: 10:30\n{titles}{low_sweep}Time: 10:31\n{titles}{middle_sweep}"
    + "Time: 10:32\n{titles}{high_sweep}"
  rest = "3 curves; complete: its sweeps match each other"
  expect_printed(export, "in out", [
    "run 1 (lines 4-21): Vd swept, Vg stepped, Sample=A, {rest}",
    "run 2 (lines 26-41): Vd swept, Vg stepped, Sample=B, {rest}",
  ])
}

test "a run whose steps are listed by hand goes on past a line with the time" with scenarios {
  export = "Device: D1\nTime: 10:30\n{titles}{low_sweep}Time: 10:31\n{titles}{middle_sweep}"
    + "Time: 10:32\n{titles}{high_sweep}Device: D2\nTime: 10:40\n{titles}{low_sweep}"
    + "Time: 10:41\n{titles}{middle_sweep}"
  with_export(export, () => {
    expect run_command("in out --steps Vg=1V,2500mV,5V") == CommandResult {
      stdout: "run 1 (lines 4-19): Vd swept, Vg stepped, Device=D1, 3 curves; "
        + "complete: its sweeps match each other\n"
        + "run 2 (lines 23-32): Vd swept, Vg stepped, Device=D2, 2 curves; "
        + "cut short: it has 2 of 3 planned sweeps\n",
    }

    expect indexed_curves()
      == ["Vg=1V 4-7", "Vg=2.5V 10-13", "Vg=5V 16-19", "Vg=1V 23-26", "Vg=2.5V 29-32"]
    expect lines_of("settings.csv")[4] == "8,1,setting,Time: 10:31"
  })
}

test "a run doesn't go on if it stopped, or if the next has too many sweeps" with scenarios {
  again = "Vd Start=0 V Stop=3 V Step=1 V\nVg Start=1 V Stop=3 V Step=1 V\n{titles}"
  export = "{again}{first_sweep}{again}{low_sweep}Aborted by user\n{again}{low_sweep}"
    + "{again}{low_sweep}{middle_sweep}{high_sweep}"
  short = "Vd swept, Vg stepped, 1 curve; cut short:"
  expect_printed(export, "in out", [
    "run 1 (lines 4-6): {short} sweep 1 doesn't reach the planned stop at 3",
    "run 2 (lines 10-13): {short} line 14 says that it was stopped",
    "run 3 (lines 18-21): {short} it has 1 of 3 planned sweeps",
    "run 4 (lines 25-36): Vd swept, Vg stepped, 3 curves; complete: it matches its settings",
  ])
}
