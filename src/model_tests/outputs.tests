// Runs an export through the command's stages with no disk, and reads back what they write.
import csv
import /src/biases { Bias }
import /src/encodings
import /src/pipeline
import /src/report
import /src/schedules

pub type Table = List<Map<Text, Text>>

pub fn files_for(bytes: [u8], listed_steps: Str = "") -> Map<Text, Table> {
  output_for(bytes, listed_steps, none).0
}

// The files, and the lines for the terminal.
pub fn output_for(bytes: [u8], listed_steps: Str, bias: Bias?) -> (Map<Text, Table>, List<Text>) {
  lines = encodings.lines(bytes)
  choices = pipeline.Choices { by_hand: schedules.parse(listed_steps) }
  var files = Map<Text, Table>(), printed = List<Text>()
  pipeline.read(lines, choices).cut().judge((all, judged, notes) => {
    printed = report.printed_lines(all, judged, bias)
    report.write_files(all, judged, notes, (name, text) => {
      expect not files.has(name)
      files[name] = parse_table(text)
    })
  })

  (files, printed)
}

// A row's cells go by the first words of their titles.
fn parse_table(text: Str) -> Table {
  var reader = csv.named_reader(text, ','), rows: Table = []
  while reader.next() {
    var row = Map<Text, Text>()
    for at in 0..reader.row.size { row[reader.names[at].cut(' ').0] = reader.row[at] }
    rows.push(row)
  }

  rows
}

pub fn cell(row: Map<Text, Text>, title: Str) -> Text {
  row.get(title) else panic("there's no {title}")
}

// A curve's number, its row in the index, and one of its own rows.
pub type Row = (Int, Map<Text, Text>, Map<Text, Text>)

pub fn readings_in(files: Map<Text, Table>) -> List<Row> {
  var found = List<Row>()
  for at, entry in files.get("index.csv") else panic("there's no index") {
    for row in files.get(cell(entry, "file")) else panic("a file is missing") {
      found.push((at + 1, entry, row))
    }
  }

  found
}
