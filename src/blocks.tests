import ./fixtures { Between }

pub fn export_of(text: Str) -> Export { find(text.lines().map(line => copy line)) }

// Shows each block as its titles and then its readings, each with its line number.
pub fn shown(text: Str) -> List<Text> {
  export_of(text).blocks.map(block => {
    rows = block.readings.map(reading => "{reading.line}:{reading.cells.map(shown_cell).join(",")}")
    "{block.columns.map(column => column.title()).join(",")} {rows.join(" ")}"
  })
}

pub fn shown_cell(cell: Cell) -> Text {
  value: Text = match cell.value {
    :blank | :not_measured => ""
    :number(number) => number.text()
    :text(raw) => raw
  }

  if cell.is_at_limit() { "{value}!" } else { value }
}

table Line      | text: Str        | is_reading: Bool {
  heading       | "Vd (V),Id (mA)" | false
  other_heading | "Vg Id Ig"       | false
  units         | "V,uA"           | false
  setting       | "Points = 3"     | false
  remark        | "next sample"    | false
  blank         | ""               | false
  first         | "0,1"            | true
  second        | "1,2 C"          | true
  third         | "2,3"            | true
  wide          | "N 1 C 2 N 3"    | true
}

test "every line is a reading of one block, or else a note" (lines: List<Line>) {
  export = find(lines.map(line => copy line.text))
  readings = export.blocks.flat_map(block => block.readings.map(reading => reading.line))
  notes = export.notes()
  numbers = List.filled_by(lines.size, at => at + 1)
  expect readings == numbers.filter(number => lines[number - 1].is_reading)
  expect notes.map(note => note.line) == numbers.filter(
    number => not lines[number - 1].is_reading and lines[number - 1] is not :blank
  )
}

table Written | text: Str {
  number      | "1.5"
  at_limit    | "2.5 C"
  n_a         | "N/A"
  err         | "ERR"
  lower       | "err"
}

type Width = Int where 2 <= it <= 5

type Above = heading | heading_and_names | nothing

// A table with no heading needs one whole line, to show that it's a table.
test "a line of a table is a reading, whichever of its cells failed" (
  rows: List<[Written; 5]>,
  width: Width,
  between: Between,
  above: Above,
  whole_at: u8,
  after: Line,
) {
  var table = rows.map(row => row[..width].map(cell => copy cell.text))
  if above is :nothing {
    table.insert(Int(whole_at) % (rows.size + 1), List.filled(width, "7"))
  } else {
    table.insert(0, ["Id", "Vd", "Vg", "Ig", "Vb"][..width].map(title => copy title))
  }

  if above is :heading_and_names {
    for at, edit row in table {
      row.insert(0, if at == 0 { "Die" } else { "D1" })
    }
  }

  lines = table.map(row => row.join(between.text))
  readings = find(lines + [copy after.text]).blocks.flat_map(block => copy block.readings)
  first = if above is :nothing { 0 } else { 1 }
  expect readings.count(reading => reading.line <= lines.size) == lines.size - first
  for at in first..lines.size {
    reading = readings[at - first]
    expect reading.cells.map(shown_cell) == table[at].map(text => text.replace(" C", "!"))
  }
}
