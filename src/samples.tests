import ./exports
import ./names { Key }

fn divided(lines: [Text]) -> List<Block> {
  found = exports.read(lines, none).blocks
  divide(found, find_changes(found, lines))
}

// The lines are separated by spaces. Shows each block's names and how many readings it has.
fn shown(lines: Str) -> Text {
  divided(lines.split(' ').map(line => copy line))
    .map(block => "{Key.all.map(key => block.names.get(key)).join("/")}:{block.readings.size}")
    .join(" ")
}

const sweep = "Vd,Id 0,1 1,8 2,9"

test "a change clears the narrower names, unless they were given since the last reading" {
  first = "Wafer=W Sample=A Device=D {sweep}"
  expect shown("{first} Wafer=X {sweep}") == "W/A/D:3 X//:3"
  expect shown("{first} Sample=B {sweep}") == "W/A/D:3 W/B/:3"
  expect shown("{first} Sample\t {sweep}") == "W/A/D:3 W//:3"
  expect shown("{first} Device=D Wafer=X {sweep}") == "W/A/D:3 X//D:3"
  expect shown("{first} Wafer=W Sample=A {sweep}") == "W/A/D:3 W/A/D:3"
}

test "a changed name divides a sweep, though its line was seen before or looks like a message" {
  expect shown("Sample=A Sample=B {sweep} Sample=A 3,11 4,20") == "/B/:3 /A/:2"
  expect shown("{sweep} Sample=error 3,11 4,20") == "//:3 /error/:2"
  expect shown("Sample=A {sweep} Sample=A 3,11 4,20") == "/A/:5"
}

test "a heading gives no name, even with no readings under it" {
  heading = each("Device,Vd,Id", "Device,Vd,Id,Gm")
  expect shown("{heading} Aborted {heading} D1,0,1 D1,1,8") == "//:2"
  expect shown("Sample,Vg,Ig Aborted {sweep}") == "//:3"
  expect shown("Sample,IGZO,Device,INV1 {sweep}") == "/IGZO/INV1:3"
}

table Name | text: Str {
  empty    | ""
  plain    | "A"
  remark   | "error 7"
}

type Event = reading | heading | give(Key, Name)

test "each reading has the names that a model keeps, and its own value" (events: List<Event>) {
  var lines: List<Text> = ["Vd,Id (mA)"], expected = List<(Int, List<Text>)>()
  var held: List<Text> = ["", "", ""], given_on = [0, 0, 0], read_on = 0
  for event in events {
    match event {
      :heading => lines.push("Vd,Id (mA)")
      :reading => {
        lines.push("{expected.size % 5},7")
        read_on = lines.size
        expected.push((read_on, copy held))
      }
      :give(key, name) => {
        lines.push("{key.title}: {name.text}")
        for narrower in Int(key) + 1..3 {
          if held[Int(key)] != name.text and given_on[narrower] < read_on { held[narrower] = "" }
        }

        held[Int(key)] = name.text
        given_on[Int(key)] = lines.size
      }
    }
  }

  var found = List<(Int, List<Text>)>()
  for block in divided(lines) {
    for reading in block.readings {
      found.push((reading.line, [block.names.wafer, block.names.sample, block.names.device]))
      expect reading.cells[1].approximate() == 0.007
    }
  }

  expect found == expected
}

test "a heading with one voltage gives no name, though a name may be like a voltage" {
  (line, name) =
    each(("Device,Vg,Capacitance", ""), ("Device,Vgate,Idrain", ""), ("Device,V2", "V2"))
  expect divided([copy line, "Delay = 1", "Vd,Id", "0,1"])[0].names.device == name
}
