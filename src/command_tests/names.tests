// The names of wafers, samples and devices.
import server/scenarios { CommandResult, run_command }
import /src/main { indexed_curves, lines_of, with_export }
import ./texts { first_sweep, second_sweep, third_sweep, titles, two_sweeps }

test "names label their runs, and runs with different names are compared with each other"
    with scenarios {
  export = "# Wafer: W3, Device: D1\n시료: 산화막 A\nSample rate: 10\n{titles}{first_sweep}"
    + "DEVICE = D2\n{titles}{second_sweep}Sample,B2\n{titles}{third_sweep}"
    + "Device: D1\nWafer: W4\n{titles}0,0.04\n1,0.58\n"
  matches = "1 curve; complete: it matches another run\n"
  with_export(export, () => {
    expect run_command("in out") == CommandResult {
      stdout: "run 1 (lines 5-7): Vd swept, Wafer=W3, Sample=산화막 A, Device=D1, {matches}"
        + "run 2 (lines 10-12): Vd swept, Wafer=W3, Sample=산화막 A, Device=D2, {matches}"
        + "run 3 (lines 15-17): Vd swept, Wafer=W3, Sample=B2, {matches}"
        + "run 4 (lines 21-22): Vd swept, Wafer=W4, Device=D1, 1 curve; "
        + "possibly cut short: it stops before run 1 does\n",
    }

    expect lines_of("index.csv")[2].ends_with(",W3,산화막 A,D2")
    expect lines_of("run02_curve01_Wafer=W3_Sample=산화막_A_Device=D2_outward.csv")[1]
      .ends_with(",run 2 sweep 1 Wafer=W3 Sample=산화막 A Device=D2 outward")
  })
}

test "names come before values, and are never among the steps" with scenarios {
  export = "Sample: 5V, T=300K\n{titles}{first_sweep}Sample: 7V\nDevice: D, T=77K\n{second_sweep}"
  with_export(export, () => {
    expect run_command("in out").stdout.contains("Vd swept, Sample=7V, Device=D, T=77K, 1 curve")
    expect indexed_curves() == ["T=300K 3-5", "T=77K 8-10"]
    expect lines_of("run01_curve01_Sample=5V_T=300K_outward.csv").size == 4
  })
}

test "a long name is shortened before a short one or a step, and is whole in the index"
    with scenarios {
  long = "가".repeat(200)
  with_export("Wafer: {long}\nDevice: ../D1\n{two_sweeps}", () => {
    expect run_command("in out").exit_code == 0
    expect lines_of("run01_curve02_Wafer={"가".repeat(31)}_Device=.._D1_Vg=2_outward.csv").size == 4
    expect lines_of("index.csv")[1].ends_with(",{long},,../D1")
  })
}
