// Finds the two formats that we don't read, and that would otherwise give wrong answers in silence.
import ./alignment
import ./blocks { Reading }
import ./cells
import ./columns { Column }
import ./fields
import ./layout

pub table Format | complaint: Str {
  decimal_comma  | "has a decimal comma, so export the file again with points"
  utf16          | "is in UTF-16, so save the whole file as UTF-8"
}

// The number of the first line that's in one of them.
pub fn first_unread(lines: [Text]) -> (Int, Format)? {
  var found = List<(Int, Format)>()
  if lines.find_where(line => is_utf16(line)) is some(at) { found.push((at + 1, :utf16)) }
  if first_decimal_comma(lines) is some(line) { found.push((line, :decimal_comma)) }
  found.min_by(((line, _)) => line)
}

// Whether four characters in a row have one zero between each two.
fn is_utf16(line: Str) -> Bool {
  if not line.has('\u{0}') { return false }
  characters = line.char_list()
  any from in 0..characters.size - 6 {
    every step in 0..7 { (characters[from + step] == '\u{0}') == (step % 2 == 1) }
  }
}

// Such commas hide a table's readings and its heading, so the tables are found as if they were
// points.
fn first_decimal_comma(lines: [Text]) -> Int? {
  if lines.all(line => with_points(line) is none) { return none }
  pointed = lines.map(line => with_points(line) else copy line)
  for block in blocks.find(pointed).blocks {
    var from = 0
    for to in 1..=block.readings.size {
      if block.readings.get(to)?.follows_heading == false { continue }
      found = first_in_table(block.readings[from..to], block.titled, lines, pointed)
      if found is not none { return found }
      from = to
    }
  }

  none
}

// How many of a column's cells aren't blank, and which lines have a number with a comma there.
data Tally { cell_count: Int = 0, comma_lines: List<Int> = [] }

fn first_in_table(readings: [Reading], titled: [Column], lines: [Text], pointed: [Text]) -> Int? {
  var tallies = List.filled(titled.size, Tally {})
  for reading in readings {
    line = pointed[reading.line - 1]
    var searched = 0
    for at, text in alignment.aligned(layout.reading_fields(line), titled)
        .first_items(titled.size) {
      if not text.is_empty() { tallies[at].cell_count += 1 }

      // The cells have the line's points in order, and each is where its comma was.
      for _ in 0..text.count(".") {
        point = searched + (line[searched..].find('.') else panic("a cell is from its line"))
        searched = point + 1
        if lines[reading.line - 1][point] == ',' and cells.is_number(text) {
          tallies[at].comma_lines.push(reading.line)
        }
      }
    }
  }

  var firsts = List<Int>()
  for at, tally in tallies {
    if titled[at].may_be_quantity() and 2 * tally.comma_lines.size > tally.cell_count {
      firsts.push(tally.comma_lines[0])
    }
  }

  firsts.min()
}

// The line with a point for each comma that could be a decimal mark, or none if it has no such one.
fn with_points(line: Str) -> Text? {
  if not line.has(',') or line.find_in(ascii_set("\t;\" ")) is none { return none }
  pointed = match fields.separator_of(line) {
    :tab => line.split('\t').map(with_point).join("\t")
    :semicolon => line.split(';').map(with_point).join(";")
    :comma | :spaces if line.has('"') => between_quotes(line)
    :comma | :spaces => try between_spaces(line)
  }

  if pointed == line { none } else { pointed }
}

fn between_quotes(line: Str) -> Text {
  pieces = line.split('"').list()
  List
    .filled_by(pieces.size, at => if at % 2 == 1 {
      with_point(pieces[at])
    } else {
      copy pieces[at]
    })
    .join("\"")
}

// "0,5 0,31" has two numbers, but so does "1,2 C" as it stands.
fn between_spaces(line: Str) -> Text? {
  if line.words().any(word => word.has(',') and with_point(word) == word) { return none }
  pointed = line.replace(",", ".")
  if fields.split(pointed).texts.size >= 2 { pointed } else { none }
}

fn with_point(text: Str) -> Text {
  (before, some(after)) = text.cut(',') else return text
  if after.has(',') or after.get(0)?.is_digit() != true { return text }
  pointed = "{before}.{after}"
  if cells.is_number(pointed.trim_chars(ascii_set(" \""))) { pointed } else { text }
}

fn unread_in(text: Str) -> (Int, Format)? { first_unread(text.lines().map(line => copy line)) }

test "it takes four characters to show UTF-16" {
  expect unread_in("1_,_2_5".replace("_", "\u{0}")) == (1, :utf16)
  expect unread_in(each("_1_,_2_", "1__,__2__5", "0,1_2,3_4,5_6,7_").replace("_", "\u{0}")) is none
}

test "decimal commas are found though their lines don't look like readings" {
  expect unread_in("x;Id (mA)\n0,5;0,31\n1,5;0,61") == (2, :decimal_comma)
  expect unread_in("Vd Id\nV mA\n0,5 0,31\n1,5 0,61") == (3, :decimal_comma)
}

test "a comma that separates cells, or is in a name, isn't one" {
  expect unread_in("Die\tVg\tId\n1,5\t1.5\t2") is none
  expect unread_in("Vd,Id\n{each("1,2 C", "1, 2", `"1",2`, "N 1,2")}") is none
  expect unread_in("Die,Vd,Id\n{each(`"D1",1,2`, `"3,4",1,2`, "Die 3,1,2")}") is none
}
