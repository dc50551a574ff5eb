// A stretch is some readings with no other line between them. This reads their cells.
import ./alignment { aligned }
import ./cells { Cell }
import ./columns { Column, titled_count }
import ./fields { Separator }
import ./layout
import ./units { Unit }

// The readings on the lines `from..to`, with the columns as their heading gave them. `width` is how
// many values most of them have.
pub data Stretch { from: Size, to: Size, width: Size, columns: List<Column>, has_heading: Bool }

// Spare fields are another table's, unless this one has them too or they're the words of a status.
pub fn Stretch.is_as_wide_as(self, next: [Text], separator: Separator, width: Size) -> Bool {
  width == @width
    or (alignment.allows_width(@columns, separator, width)
      and (width <= @columns.size
        or next.any(line => aligned(layout.reading_fields(line), @columns).size == @columns.size)))
}

// A cell beyond the last column is read as a bare quantity.
pub fn read_cells(line: Str, titled: [Column]) -> List<Cell> {
  texts = aligned(layout.reading_fields(line), titled[..titled_count(titled)])
  List.filled_by(texts.size, at => {
    if titled.get(at) is some(column) {
      column.read(column.purpose(), texts[at])
    } else {
      cells.parse(texts[at], Unit { base: "" })
    }
  })
}

pub fn Stretch.rows(self, lines: [Text]) -> List<List<Cell>> {
  lines.map(line => read_cells(line, @columns))
}

// Lines of another width may be damaged, so this leaves them out.
pub fn Stretch.whole_rows(self, lines: [Text]) -> List<List<Cell>> {
  @rows(lines.filter(line => layout.value_count(line) == @width))
}

// The columns of a block's stretches. One whose title has no unit takes the usual one of its cells.
pub fn columns_with_units(all: [Stretch], lines: [Text]) -> List<Column> {
  var named = copy all[0].columns
  for at, tally in tally_units(all, lines) {
    if at == named.size { named.push(columns.unnamed(at)) }
    if named[at].unit.base.is_empty() and named[at].purpose() is :quantity | :time {
      named[at].unit.base = usual_unit(named[at], tally)
    }
  }

  named
}

// For each field, counts the cells that are written in each unit, or in none as "".
fn tally_units(all: [Stretch], lines: [Text]) -> List<Map<Text, Int>> {
  var tallies = List<Map<Text, Int>>()
  for stretch in all {
    for line in lines[stretch.from..stretch.to] {
      for at, text in aligned(layout.reading_fields(line), stretch.columns) {
        if at == tallies.size { tallies.push(Map()) }
        if cells.written_unit(text) is some(unit) { tallies[at].increment(unit.base) }
      }
    }
  }

  tallies
}

// A V after a current, or after just a few of the numbers, is the status for over range.
fn usual_unit(column: Column, tally: Map<Text, Int>) -> Text {
  may_be_volts = column.is_voltage()
    or (not column.is_response() and (tally.get("V") else 0) >= (tally.get("") else 0))
  written =
    tally.entry_list().filter(entry => entry.key != "" and (entry.key != "V" or may_be_volts))
  written.max_by(entry => entry.value)?.key else ""
}
