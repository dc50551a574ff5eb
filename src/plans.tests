import ./blocks

// Vd is swept, and Vg is stepped.
fn plan_of(text: Str, heading: Str = "Vd (V),Vg (V),Id") -> Plan {
  lines = "{text}\n{heading}\n0,1,1.3\n1,1,2.9\n0,2,1.1\n1,2,3.7".lines().map(line => copy line)
  of_block(curves.split_all(blocks.find(lines).blocks, none)[0])
}

test "the sweep's stop is found under its usual names" {
  text = each(
    "Stop = 2",
    "Vd stop: 2000 mV",
    "VdStop,2",
    "종료 전압: 2 V",
    "VAR1 Start=0 Stop=2",
    "TestParameter, Measurement.Primary.Stop, 2",
  )
  expect plan_of(text).stops == Map.of_pairs([(0, 2.0)])
}

test "a stepped column has its own stop and count" {
  plan = plan_of(each("Vg Start=1, Stop=5, Points=5", "VAR2 Stop=5\nSecondary.Count, 5"))
  expect plan.stops == Map.of_pairs([(1, 5.0)]) and plan.sweep_count == 5 and plan.points is none
}

test "a stop that may be about something else is ignored" {
  expect plan_of(each("Vb Stop = 2", "Stop time = 2", "Stop = 2 s", "Stop=2\nStop=5")).stops
    .is_empty()
  expect plan_of("Stop = 500", heading: "Vd (mV),Vg,Id").stops.is_empty()
}

test "the number of points is found" {
  expect plan_of(
    each("Points = 11", "No. of points: 11", "Primary.Count, 11", "Dimension1, 11, 11")
  ).points == 11
  expect plan_of(each("Count = 11", "Average points = 11", "Steps = 11")).points is none
}

test "a return pass may be planned" {
  expect plan_of(each("Measurement.Primary.Locus, Double", "Dual Sweep: ON")).has_return
  expect not plan_of(each("Dual Sweep: OFF", "Gate = dual")).has_return
}

test "a stop is found under any name of its voltage" {
  expect plan_of(each("Vds Stop=2", "V_DS stop: 2", "DrainVStop,2", "VAR2 Drain Stop=2")).stops
      .get(0)
    == 2.0
  expect plan_of(each("Drain current Stop=2", "Drain delay Stop=2", "Back gate Stop=2")).stops
    .is_empty()
}

test "of two columns for one voltage, a plan goes only with the one that it spells" {
  (first, second, third) = each(("Vd", "Vds", "Drain"), ("Gate voltage", "Gate", "Vg"))
  heading = "{first} (V),{second} (V),Id"
  expect plan_of("{first} Stop=2\n{second} Stop=5\n{third} Stop=7", heading).stops
    == Map.of_pairs([(0, 2.0), (1, 5.0)])
}
