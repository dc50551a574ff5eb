// Splits a line into fields. Each line has its own separator, since one file mixes several.
import csv
import ./cells

pub type Separator = tab | semicolon | comma | spaces

// `padding` counts the blank fields at the end.
pub data Fields { separator: Separator, texts: List<Text>, padding: Int }

pub fn separator_of(line: Str) -> Separator {
  if line.has('"') and mark_in(without_quoted_text(line)) is some(outside) { return outside }
  if mark_in(line) is some(separator) { return separator }

  // Tabs in front of a lone cell stand for blank cells. In front of several, they're an indent.
  if line.starts_with("\t") and split_at_spaces(line).size == 1 { :tab } else { :spaces }
}

fn mark_in(line: Str) -> Separator? {
  if line.trim().has('\t') and not line.contains(",\t") { return :tab }
  if line.cut(';') is (before, some(_)) and not is_between_commas(before) { return :semicolon }
  if line.has(',') { :comma } else { none }
}

// It takes two commas, since one may be a decimal mark.
fn is_between_commas(text: Str) -> Bool {
  text.count(",") >= 2 and text.split(',').list().count(field => cells.is_number(field.trim())) >= 2
}

fn without_quoted_text(line: Str) -> Text {
  var outside = ""
  for at, piece in line.split('"').list() {
    outside.add(if at % 2 == 0 { piece } else { `""` })
  }

  outside
}

// Blank fields at the end are left out, since a spreadsheet pads every line with them.
pub fn split(line: Str) -> Fields {
  separator = separator_of(line)
  var texts = match separator {
    :tab => split_at(line, '\t')
    :semicolon => split_at(line, ';')
    :comma => split_at(line, ',')
    :spaces => split_at_spaces(line)
  }

  padded_size = texts.size
  while texts.last() is some(last) and last.is_empty() { _ = texts.pop() }

  padding = padded_size - texts.size
  Fields { separator, texts, padding }
}

// Writes numbers as a line. Spaces can't show a blank, so tabs then take their place.
pub fn join(texts: [Text], separator: Separator) -> Text {
  texts.join(match separator {
    :tab => "\t"
    :semicolon => ";"
    :comma => ","
    :spaces => if texts.has("") { "\t" } else { "  " }
  })
}

fn split_at(line: Str, separator: csv.Separator) -> List<Text> {
  if line.has('"') {
    repaired = csv.repair(line, separator, csv.Leniency { trim_around_quotes: true })

    // A quote that isn't CSV's, as in `4" wafer`, is just a character.
    rows = csv.rows(repaired, separator) catch _ { [] }
    if rows is [row] { return row.map(field => copy field.trim()) }
  }

  line.split(separator).map(field => copy field.trim())
}

data Word { text: Str, spaces_before: Size }

fn words_of(line: Str) -> List<Word> {
  var words = List<Word>(), spaces_before = 0
  for text in line.split_in(ascii_set(" \t")) {
    if text.is_empty() {
      spaces_before += 1
      continue
    }

    words.push(Word { text, spaces_before })
    spaces_before = 0
  }

  words
}

// Keeps a unit or a status with its number, so "0.5 V  10 mA C" has two fields.
fn split_at_spaces(line: Str) -> List<Text> {
  words = words_of(line)
  var texts = List<Text>(), at = 0
  while at < words.size {
    word = words[at].text
    if leads_next_number(words, at) {
      texts.push("{word} {words[at + 1].text}")
      at += 2
      continue
    }

    if edit texts.last() is some(last) and is_one_cell(last, word) {
      last.add(" {word}")
    } else {
      texts.push(word)
    }

    at += 1
  }

  texts
}

fn is_one_cell(first: Str, next: Str) -> Bool {
  if next is "no" | "at" { return false }  // Each would be read as a prefix and a status.
  (cells.is_number(first) and cells.is_number("{first} {next}"))
    or (cells.is_failed(first) and cells.is_failed("{first} {next}"))
}

// A letter between two numbers goes with the nearer one. In a tie it goes with the first, unless
// the line starts with a status, which shows that this instrument writes them in front.
fn leads_next_number(words: [Word], at: Size) -> Bool {
  word = words[at]
  next = words.get(at + 1) else return false
  if not cells.may_stand_before_number(word.text) { return false }
  if not cells.is_number("{word.text} {next.text}") { return false }
  at == 0
    or next.spaces_before < word.spaces_before
    or (next.spaces_before == word.spaces_before and cells.status_code(words[0].text) is not none)
}

test "each separator gives the same fields" {
  expect split(
    each("1,2 mA", " 1 ;2 mA;;", "1\t2 mA\t", "1,\t2 mA", "  1   2 mA", `"1", "2 mA"`)
  ).texts == ["1", "2 mA"]
}

test "a blank field in the middle keeps its place" { expect split("1,,3").texts == ["1", "", "3"] }

test "quotes protect a separator, and a stray one is kept" {
  expect split(`"a, b",c`).texts == ["a, b", "c"]
  expect split(`4" wafer,c`).texts == [`4" wafer`, "c"]
}

test "between spaces, a unit or a status stays with its number" {
  expect split("0.5 V 10 mA C").texts == ["0.5 V", "10 mA C"]
  expect split("0.5    C 1E-2").texts == ["0.5", "C 1E-2"]
  expect split("0.5 C    1E-2").texts == ["0.5 C", "1E-2"]
  expect split("N 0.5 C 1E-2").texts == ["N 0.5", "C 1E-2"]
  expect split("0.5 -1 +2").texts == ["0.5", "-1", "+2"]
}

test "splitting at spaces loses no word" (line: Text) {
  expect split_at_spaces(line).join("").replace(" ", "") == line.replace(" ", "").replace("\t", "")
}
