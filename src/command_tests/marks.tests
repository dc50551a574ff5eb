// The marks for the instrument's limit.
import server/scenarios { CommandResult, run_command }
import /src/main { expect_printed, lines_of, with_export }
import ./texts { unknown }

test "a phrase or a hexadecimal word under Status marks the limit" with scenarios {
  export = "Vd (V),Id (mA),Status\n0,0.01,OK\n1,0.52,No current limit\n2,0.83,0x00\n"
    + "3,1.0,Current limit\n4,1.0,0x08\n5,1.0,VOLTAGE LIMIT\n"
  with_export(export, () => {
    expect run_command("in out") == CommandResult {
      stdout: "run 1 (lines 2-7): Vd swept, 1 curve, 3 at the limit; {unknown}\n",
    }

    expect lines_of("run01_curve01_outward.csv")[3..6] == [
      "4,2,0.00083,0x00,no,,run 1 sweep 1 outward",
      "5,3,0.0010,Current limit,yes,Status: compliance (Current limit),run 1 sweep 1 outward",
      "6,4,0.0010,0x08,yes,Status: compliance,run 1 sweep 1 outward",
    ]
  })
}

test "ON under Compliance marks the limit, and so do the Korean words" with scenarios {
  export = "Vd (V),Id (mA),Compliance\n0,0.01,OFF\n1,0.52,off\n2,1.0,ON\n3,1.0,On\n\n"
    + "게이트 전압 (V),드레인 전류 (㎂),상태\n0,0.1,정상\n1,5.2,제한 없음\n2,8.3,정상\n"
    + "3,10.0,제한\n4,10.0,한계\n"
  with_export(export, () => {
    expect run_command("in out") == CommandResult {
      stdout: "run 1 (lines 2-5): Vd swept, 1 curve, 2 at the limit; {unknown}\n"
        + "run 2 (lines 8-12): 게이트 전압 swept, 1 curve, 2 at the limit; {unknown}\n",
    }

    expect lines_of("run02_curve01_outward.csv")[1] == "8,0,1e-7,,no,,run 2 sweep 1 outward"
  })
}

test "a yes marks the limit under the other titles for compliance" with scenarios {
  export = "V1,Id,Compliance Status\n0,0.01,No\n1,0.52,No\n2,1.00,Yes\nV2,Id,COMPLIANCE HIT\n"
    + "0,0.01,False\n1,0.52,False\n2,1.00,True\nV3,Id,Compliance(1)\n0,0.01,0\n1,0.52,0\n"
    + "2,1.00,1\nV4,Id,Compliance (Y/N)\n0,0.01,N\n1,0.52,N\n2,1.00,Y\nV5,Id,컴플라이언스\n"
    + "0,0.01,OFF\n1,0.52,OFF\n2,1.00,ON\nV6,Id,Compliance (mA)\n0,0.01,1\n1,0.52,1\n"
    + "2,1.00,1\n"
  expect_printed(export, "in out", [
    "run 1 (lines 2-4): V1 swept, 1 curve, 1 at the limit; {unknown}",
    "run 2 (lines 6-8): V2 swept, 1 curve, 1 at the limit; {unknown}",
    "run 3 (lines 10-12): V3 swept, 1 curve, 1 at the limit; {unknown}",
    "run 4 (lines 14-16): V4 swept, 1 curve, 1 at the limit; {unknown}",
    "run 5 (lines 18-20): V5 swept, 1 curve, 1 at the limit; {unknown}",
    "run 6 (lines 22-24): V6 swept, 1 curve; {unknown}",
  ])
}

test "a quantity that wasn't measured marks no reading" with scenarios {
  export = "Voltage (V),Current (A),Resistance (Ohm)\n0,1.0E-09,+9.910000E+37\n"
    + "1,4.1E-05,+9.910000E+37\n2,1.0E-04 C,+9.910000E+37\n3,+9.900000E+37,+9.910000E+37\n"
  with_export(export, () => {
    expect run_command("in out") == CommandResult {
      stdout: "run 1 (lines 2-5): Voltage swept, 1 curve, 2 at the limit; {unknown}\n",
    }

    rest = "Resistance: not measured,run 1 sweep 1 outward"
    expect lines_of("run01_curve01_outward.csv") == [
      "line,Voltage (V),Current (A),Resistance (Ω),at_limit,warning,curve",
      "2,0,1.0e-9,,no,{rest}",
      "3,1,4.1e-5,,no,{rest}",
      "4,2,0.00010,,yes,Current: compliance (C); {rest}",
      "5,3,9.900000e37,,yes,Current: over range (overflow); {rest}",
    ]
    expect lines_of("columns.csv")[3] == "1,Resistance,Ω,measured"
  })
}

test "three-letter statuses mark the limit in a table with no heading" with scenarios {
  export = "NAV+0.000E+00,NAI+1.000E-09\nNAV+1.000E+00,NAI+6.700E-04\n"
    + "NAV+2.000E+00,CAI+1.000E-03\nNAV+3.000E+00,CAI+1.000E-03\n"
  expect_printed(export, "in out --at 2", [
    "run 1 (lines 1-4): column 1 swept, 1 curve, 2 at the limit; {unknown}",
    "  run 1 sweep 1 outward: column 1=2.000, column 2=0.001000 (line 3); at the limit",
  ])
}
