// Which column is taken as swept.
import server/scenarios
import /src/main { expect_printed }
import ./texts { unknown }

test "--swept chooses a current, and the plan and --at then go by it" with scenarios {
  export = "Stop = 8 mA\nI (mA),V (V)\n0,0.000\n1,0.103\n2,0.206\n3,0.309\n4,0.413\n"
  expect_printed(export, "in out --swept I --at 2mA", [
    "run 1 (lines 3-7): I swept, 1 curve; cut short: sweep 1 doesn't reach the planned stop at 0.008",
    "  run 1 sweep 1 outward: I=0.002A, V=0.206V (line 5); cut short",
  ])
}

test "time is swept if the only voltage is held" with scenarios {
  export = "Time (s),Vd (V),Id (uA)\n0,1,5.21\n10,1,5.13\n20,1,5.16\n30,1,5.02\n40,1,5.07\n"
  expect_printed(export, "in out --at 20", [
    "run 1 (lines 2-6): Time swept, 1 curve; {unknown}",
    "  run 1 sweep 1 outward: Time=20s, Vd=1V, Id=5.16e-6A (line 4)",
  ])
}
