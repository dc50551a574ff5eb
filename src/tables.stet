// The table that's written for one curve.
import ./blocks { Reading }
import ./cells { Cell }
import ./curves { Curve, SplitBlock }

// A column of the block that has something to show. In a column of numbers, text goes in the
// warning, so that a plotting program finds only numbers there. `name` is its title without the
// unit.
pub data ShownColumn { at: Size, name: Text, title: Text, has_numbers: Bool }

pub data Layout { names: List<Text>, shown: List<ShownColumn> }

pub fn layout_of(block: SplitBlock) -> Layout {
  var shown = List<ShownColumn>(), taken = Set<Text>()
  for title in ["line", "at_limit", "warning", "curve"] { taken.add(title) }
  for at, column in block.columns {
    is_status = block.roles.by_column[at] is :status
    has_numbers = has_cell(block, at, cell => cell.is_numeric())
      and not (is_status and has_cell(block, at, is_hexadecimal))
    if not is_status or has_cell(block, at, cell => cell.value is not :blank) {
      var suffix = ""
      while taken.has(column.title() + suffix) { suffix += "_{at + 1}" }
      title = column.title() + suffix
      taken.add(title)
      shown.push(ShownColumn { at, name: column.name + suffix, title, has_numbers })
    }
  }

  Layout { names: block.columns.map(column => copy column.name), shown }
}

fn is_hexadecimal(cell: Cell) -> Bool {
  cell.value is :text(text) and cells.hexadecimal(text) is not none
}

fn has_cell(block: SplitBlock, at: Size, is_wanted: fn(Cell) -> Bool) -> Bool {
  block.curves.any(curve => {
    curve.readings.any(reading => reading.cells.get(at) is some(cell) and is_wanted(cell))
  })
}

pub fn Layout.titles(self) -> List<Text> {
  var titles: List<Text> = ["line"]
  for column in @shown { titles.push(column.title) }
  titles + ["at_limit", "warning", "curve"]
}

pub fn Layout.rows(self, curve: Curve, label: Str) -> List<List<Text>> {
  // Each reading has one row, which starts with its line number.
  claim result.size == curve.readings.size
  claim every at in 0..result.size { result[at][0] == "{curve.readings[at].line}" }

  // A number is written in its column with just its own sign, digits and power.
  claim every at in 0..result.size {
    every place, column in @shown {
      if curve.readings[at].cells.get(column.at)?.value is some(:number(number)) {
        result[at][place + 1] == number.text()
      }
    }
  }

  // A row is marked if any of its cells has a status for the limit, even a cell that isn't shown.
  claim every at in 0..result.size {
    result[at][@shown.size + 1]
      == if curve.readings[at].cells.any(cell => cell.is_at_limit()) { "yes" } else { "no" }
  }

  curve.readings.map(reading => @row(reading, label))
}

fn Layout.row(self, reading: Reading, label: Str) -> List<Text> {
  var row: List<Text> = ["{reading.line}"]
  row.append(@shown.map(column => column.text_in(reading)))
  row.push(if reading.is_at_limit() { "yes" } else { "no" })
  row.push(@warnings(reading).join("; "))
  row.push(label)
  row
}

pub fn ShownColumn.text_in(self, reading: Reading) -> Text {
  cell = reading.cells.get(@at) else return ""
  match cell.value {
    :blank | :not_measured => ""
    :number(number) => number.text()
    :text(text) => if @has_numbers { "" } else { text }
  }
}

fn Layout.warnings(self, reading: Reading) -> List<Text> {
  var warnings = List<Text>()
  for at, cell in reading.cells {
    for code in cell.status {
      status = cells.status_of(code)
      if status is :normal { continue }
      written = if code == status.meaning { "" } else { " ({code})" }
      warnings.push("{@names[at]}: {status.meaning}{written}")
    }

    if cell.value is :not_measured { warnings.push("{@names[at]}: not measured") }
  }

  for column in @shown {
    if column.has_numbers
        and reading.cells.get(column.at) is some(cell)
        and cell.value is :text(text) {
      warnings.push("{@names[column.at]}: unreadable ({text})")
    }
  }

  if reading.damaged_line is some(line) { warnings.push("damaged line ({line})") }
  if reading.may_be_torn {
    warnings.push("the file ends inside this line, which may be torn")
  }

  warnings
}
