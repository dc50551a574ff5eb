// Exports that were damaged or torn, or whose cells failed.
import /src/encodings
import /src/fixtures { scattered }
import /src/layout
import ./instrument { Setup, Style }
import ./outputs { cell, files_for, readings_in }

test "a damaged export still accounts for each line once" (setup: Setup, damage: List<(u16, u8)>) {
  var bytes = setup.write(setup.planned_points().first_items(20), "Stop = 2 V").0.into_bytes()
  for (position, byte) in damage { bytes[Int(position) % bytes.size] = byte }

  files = files_for(bytes)
  readings = readings_in(files).filter_map(((_, _, row)) => cell(row, "line").to_int())
  notes = (files.get("settings.csv") else []).filter_map(row => cell(row, "line").to_int())
  var expected = List<Int>()
  for at, kind in layout.classify(encodings.lines(bytes)) {
    if kind is not :filler { expected.push(at + 1) }
  }

  expect readings.is_sorted() and (readings + notes).sorted() == expected
}

// The lines that the curves' rows name, in the order of the index.
fn reading_lines(bytes: [u8]) -> List<Int> {
  readings_in(files_for(bytes)).filter_map(((_, _, row)) => cell(row, "line").to_int())
}

// The model says which lines are readings here, and the program's own idea of that isn't asked.
test "damage to other lines costs no reading its place or its line number" (
  setup: Setup,
  damage: List<(u8, u8, u8)>,
) {
  (text, written_at) = setup.write(setup.planned_points().first_items(20), "Stop = 2 V")
  var lines = text.lines().map(line => copy line.bytes), is_damaged = Set<Int>()
  for (line, position, byte) in damage {
    at = Int(line) % lines.size
    edit bytes = lines[at]
    if bytes.is_empty() or at == 0 { continue }  // Two bytes at the top could make it UTF-16.
    bytes[Int(position) % bytes.size] = byte
    is_damaged.add(at)
  }

  // A line that got a line ending has become several. CRs just before an LF are part of it.
  var whole = List<Int>(), others = List<Int>(), number = 1
  for at, line in lines {
    if not is_damaged.has(at) {
      if written_at.has(at + 1) { whole.push(number) } else { others.push(number) }
    }

    for piece in line.split('\n') {
      number += 1 + piece.trim_end_chars("\r").count(byte => byte == '\r')
    }
  }

  found = reading_lines(lines.flat_map(line => line + ['\n']))
  expect found.filter(line => whole.has(line)) == whole
  expect not found.any(line => others.has(line))
}

test "a reading is kept if a byte in one of its numbers is damaged" (
  setup: Setup,
  which: u8,
  position: u8,
  byte: u8,
) {
  (text, written_at) =
    Setup { ..setup, headings: :once }.write(setup.planned_points().first_items(20), "")
  var lines = text.lines().map(line => copy line.bytes)
  edit line = lines[written_at[Int(which) % written_at.size] - 1]
  digits = List.filled_by(line.size, at => at).filter(at => line[at].is_digit())
  at = digits[Int(position) % digits.size]
  line[at] = byte

  // NOTES.md lets these be taken for settings: other separators, or a word or a comment in front.
  if byte is '\n' | '\r' | '\t' | ' ' | ',' | ';' { return }
  if line[..at].trim().is_empty() and (byte.is_letter() or byte is '#' | '%' | 0x80..=0xff) {
    return
  }

  expect reading_lines(lines.flat_map(bytes => bytes + ['\n'])) == written_at
}

test "a reading is kept if it's torn after its first number" (setup: Setup, which: u8, size: u8) {
  (text, written_at) =
    Setup { ..setup, headings: :once }.write(setup.planned_points().first_items(20), "")
  var lines = text.lines().map(line => copy line)
  edit line = lines[written_at[1 + Int(which) % (written_at.size - 1)] - 1]
  least = (line.bytes.find_where(byte => byte.is_digit()) else 0) + 1
  line.truncate(least + Int(size) % (line.size - least))
  expect reading_lines(lines.join("\n")) == written_at
}

test "wherever the file ends, a run with a torn reading is cut short, or possibly so" (
  setup: Setup,
  has_plan: Bool,
  lost: u8,
) {
  text = setup.write(setup.taken_points(), if has_plan { setup.plan() } else { "" }).0
  for (_, entry, row) in readings_in(files_for(text.bytes[..text.size - Int(lost) % 12])) {
    if cell(row, "warning").contains("may be torn") {
      expect cell(entry, "run_status") == "cut short"
        or (cell(entry, "run_status"), cell(entry, "reason"))
          == ("possibly cut short", "its last reading is incomplete")
    }
  }
}

test "the index gives only steps and ranges that were really read" (failed: u8, has_blocks: Bool) {
  code = each("9.9E37", "-199.999E99", "9.91E37", "N/A")
  column = each(0, 1)
  var text = "Vd,Vg,Id\n"
  for at in 0..15 {
    if has_blocks and at % 5 == 0 { text.add("Try = {at}\n") }
    var row: List<Text> = ["{at % 5}", "{at / 5 + 1}", "{scattered(at)}"]
    if at == failed % 15 { row[column] = code }
    text.add("{row.join(",")}\n")
  }

  index = files_for(text).get("index.csv") else panic("there's no index")
  expect index.map(entry => cell(entry, "steps")) == ["Vg=1", "Vg=2", "Vg=3"]
  expect index.all(entry => cell(entry, "from") is "0" | "1" and cell(entry, "to") is "3" | "4")
}

table Front | text: Str {
  nothing   | ""
  cell      | "xx,"
  word      | "xx "
  digits    | "x7q 77;"
  comment   | "# "
  joined    | "?"
  name      | "Range: "
  noise     | "\u{1}압\u{fffd}\t"
}

table Joint | text: Str {
  comma     | ","
  bar       | "|"
  tab       | "\t"
  semicolon | ";"
  tilde     | "~"
  slash     | " / "
  word      | " zz "
}

data Mishap { point: u8, front: Front, joint: Joint? }

fn Mishap.damage(self, line: Str, style: Style) -> Text {
  separator = match style {
    :tabs_with_units => "\t"
    :spaces => "   "
    :commas | :tagged | :three_letter_status => ","
  }

  "{@front.text}{line.trim().replace(separator, @joint?.text else separator)}"
}

test "lines that still end with their numbers keep their passes, values and marks" (
  drawn: Setup,
  mishaps: [Mishap; 2],
) {
  setup = Setup { ..drawn, stop_after: 0 }
  points = setup.taken_points()
  inner = List
    .filled_by(points.size - 2, at => at + 1)
    .filter(at => points[at - 1].curve == points[at + 1].curve)
  (text, written_at) = setup.write(points, "")
  var lines = text.lines().map(line => copy line)
  for mishap in mishaps {
    at = inner[Int(mishap.point) % inner.size]
    lines[written_at[at] - 1] = mishap.damage(points[at].line_in(setup.style), setup.style)
  }

  files = files_for(lines.join("\n") + "\n")
  setup.expect_rows(readings_in(files), written_at)
  expect files.get("index.csv") == files_for(text).get("index.csv")
}
