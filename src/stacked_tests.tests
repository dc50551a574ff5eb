import ./fixtures { scattered }

// The lines are separated by spaces, and H is the heading again. Gives each test's count of
// readings.
fn test_sizes(heading: Str, lines: Str) -> List<Int> {
  export = blocks.find("H {lines}".replace("H", heading).words().map(line => copy line))
  divide(export.blocks).map(block => Int(block.readings.size))
}

const output = "0,1,1 1,1,52 2,1,71 3,1,75"

test "a second test may sweep a current, a clock, a second voltage or a column with any name" {
  expect test_sizes("V,I", "0,0.001 1,0.52 2,8.71 H 0.1,0 0.62,1 0.69,2") == [3, 3]
  expect test_sizes(each("Vce,Ib,Ic", "a,b,c"), "{output} H 5,10,11 5,20,29 5,30,52") == [4, 3]
  expect test_sizes("Vd,Vg,Id", "{output} H 0,0,1 1,1,52 2,2,141") == [4, 3]
  expect test_sizes("Time,Vd,Id", "0,0,1 1,1,52 2,2,71 H 0,1,52 1,1,55 2,1,51 3,1,53") == [3, 4]
}

test "a test may be a sweep of millivolts, have two points in each sweep or come again" {
  expect test_sizes("Vg,Vd,Id", "{output} H 2,0,1 2,0.005,32 2,0.010,51") == [4, 3]
  expect test_sizes("Vd,Vg,Id", "{output} H 1,0,1 1,1,52 H 2,0,2 2,1,71 H {output}") == [4, 4, 4]
}

test "one reading under a heading goes with the sweep that it's part of" {
  expect test_sizes("Vd,Vg,Id", "{output} H 4,1,76 H 1,0,1 1,1,52 1,2,93") == [5, 3]
  expect test_sizes("Vd,Vg,Id", "{output} H 1,0,1 H 1,1,52 1,2,93 1,3,99") == [4, 4]
}

test "a page on which the sweep stalls or stays is no new test" {
  expect test_sizes("Vd,Vg,Id", "{output} H 3,0.999,75 3,1,75 3,1.001,75") == [7]
  expect test_sizes("Time,Vd,Id", "0,0,1 1,1,52 2,2,71 H 3,2,71 4,2,71 5,2,71") == [6]
}

test "no page of one test begins another, wherever its heading falls" {
  route = each("0123", "01210", "012210", "0121", "0149", "2343210")
  (page_size, repeats, is_serpentine) = (each(1..9), each(1..4), each(false, true))
  var lines = List<Text>()
  for gate in 0..4 {
    for digit in if is_serpentine and gate % 2 == 1 {
      route.bytes.reversed()
    } else {
      copy route.bytes
    } {
      for _ in 0..repeats {
        at = lines.size
        heading = if at > 0 and at % page_size == 0 { "H " } else { "" }
        lines.push("{heading}{Char(digit)},{gate},{scattered(at)},{at}")
      }
    }
  }

  expect test_sizes("Vd,Vg,Id,Time", lines.join(" ")) == [lines.size]
}
