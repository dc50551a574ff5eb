// The rows are separated by spaces.
fn roles_of(rows: Str, chosen: Size? = none) -> Text {
  export = blocks.find(rows.words().map(row => copy row))
  infer(export.blocks[0], chosen).by_column.map(role => role.name).join(" ")
}

test "the roles come from the values, wherever the columns are and with no names" {
  expect roles_of("1.3,5,0 2.9,5,1 3.4,5,2 2.2,6,0 4.7,6,1 6.1,6,2") == "measured stepped swept"
}

test "a counter or a clock isn't the sweep, unless nothing else moves evenly" {
  expect roles_of("No,t(s),Vd,Id 1,0,0,1.3 2,1,1,2.9 3,2,0,1.1 4,3,1,3.3")
    == "counter time swept measured"
  expect roles_of("1,0,1.3 2,0.5,2.9 3,1,3.1") == "counter swept measured"
  expect roles_of("t(s),Vd,Id 0,1,1.3 1.1,1,2.9 2.3,1,1.1 3.2,1,3.8 4.4,1,3.7 5.1,1,0.2")
    == "swept fixed measured"
}

test "a voltage wins over a current that's as regular" {
  expect roles_of("Id,Vd 0,0 2,1 4,2 6,3") == "measured swept"
  expect roles_of("Id,Vd 0,0 2,1 4,2 6,3", chosen: 0) == "swept measured"
}

test "a current can be swept" {
  expect roles_of("V,I 0.01,0 0.48,1 0.93,2 1.42,3 1.88,4") == "measured swept"
}

test "an uneven list of voltages is a sweep, and so are two that move together" {
  expect roles_of("Vd,Id 0,1.3 0.1,2.9 0.5,3.3 2,9.1 9,9.2 9.7,9.9") == "swept measured"
  expect roles_of("Vd,Vg,Id 0,0,1.3 1,1,2.9 2,2,3.3") == "swept swept measured"
}

test "sources that are read back may be noisy" {
  rows = "Vd,Vg,Vs,Id 0.001,1.001,3.001,1.3 0.998,0.999,2.999,2.9 2.002,1.000,3.000,3.4 "
    + "-0.001,2.001,3.000,2.2 1.003,1.999,3.001,4.7 1.999,2.000,2.999,6.1"
  expect roles_of(rows) == "swept stepped fixed measured"
}

test "a current that sits at compliance is still measured" {
  expect roles_of("Vd,Id 0,1C 1,1C 2,1C 0,2C 1,2C 2,2C") == "swept measured"
  expect roles_of("V,I 0.001,1 1.002,10 1.997,100 2.001,100C 1.999,100C") == "swept measured"
  expect roles_of("Vd,Id 0,9.9e37 1,9.9e37") == "swept measured"
}

test "names can be stepped, and statuses can't" {
  expect roles_of("Die,Vd,Id,Status A,0,1.3,N A,1,2.9,N B,0,1.1,C B,1,3.3,C")
    == "stepped swept measured status"
}

test "the outermost step comes first" {
  export = blocks.find(
    "Vd,Vg,Vb 0,1,5 1,1,5 0,2,5 1,2,5 0,1,6 1,1,6 0,2,6 1,2,6".words().map(row => copy row)
  )
  expect infer(export.blocks[0], none).steps.map(steps => steps.column) == [2, 1]
}

test "repeated readings at one point have no sweep" {
  expect roles_of("Vd,Id 1,1.3 1,2.9 1,1.2 1,1.7 1,0.1 1,4.4 1,3.8") == "fixed measured"
}

test "a noisy sweep of three points isn't taken for noise" {
  rows = "Vd,Id 0.001,1.3 0.999,2.9 2.002,3.4 0.003,1.1 1.000,4.7 1.996,6.1 -0.002,1.6 1.004,5.5 2.001,9.9"
  expect roles_of(rows) == "swept measured"
}

test "a last digit that flickers isn't the sweep" {
  rows = "Vg,Id,Vd 1.000,1,0.001 1.001,2,0.499 1.000,1,1.002 1.001,2,1.498 1.000,1,2.003"
  expect roles_of(rows) == "fixed measured swept"
}

test "a noisy sweep may stay at each point, or stall at compliance" {
  stays =
    "0.001,1.3 -0.001,1.1 0.002,1.7 1.001,2.9 0.998,2.2 1.000,2.5 2.002,3.4 1.999,3.9 2.003,3.1"
  stalls = "0.001,1.3 1.002,2.9 1.998,7.7 2.001,9C 1.997,9C 2.002,9C 2.000,9C 2.003,9C 1.999,9C"
  expect roles_of("Vd,Id {each(stays, stalls)}") == "swept measured"
}

test "a flicker at the end of a return isn't a step" {
  expect roles_of("Vd,Vg,Ig 0,1.000,0 1,1.000,0 2,1.000,0 1,1.000,0 0,1.001,1e-12")
    == "swept fixed measured"
  expect roles_of("Vd,Vg,Vs 0,1,0 1,1,0 2,1,0 1,1,0 0,1.005,0.001") == "swept measured measured"
}

test "a voltage that moves as often as the swept one, but at other readings, is stepped" {
  expect roles_of("Vd,Vg,Id 0,1,1.3 0,2,2.9 0,3,3.3 1,3,5.2 2,3,5.4", chosen: 0)
    == "swept stepped measured"
}

test "a quantity that's measured once in each sweep isn't stepped" {
  expect roles_of("Vd,R 0,50 1,9.91e37 2,9.91e37 0,60 1,9.91e37 2,9.91e37") == "swept measured"
  expect roles_of("Vd,R 0,ERR 1,50 2,ERR 0,ERR 1,60 2,ERR") == "swept measured"
}
