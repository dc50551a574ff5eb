// Turns an export's bytes into lines of text.

// The characters of KS X 1001. Each line is for one first byte from A1, and each character on it is
// for one second byte from A1. A "?" or the end of the line means that there's no such character.
const korean_chart: [u8] = embed "euc_kr.txt"
const korean_rows: List<List<Char>> = read_chart()

fn read_chart() -> List<List<Char>> {
  chart = korean_chart.utf8() else panic("the chart is in UTF-8")
  chart.lines().map(row => row.char_list())
}

// Returns the file's lines, so that line n is at index n - 1. Each line is decoded by itself,
// because different programs may have appended to one file.
pub fn lines(bytes: [u8]) -> List<Text> {
  if bytes.starts_with([0xff, 0xfe]) or bytes.starts_with([0xfe, 0xff]) {
    return split_lines(from_utf16(bytes).bytes)
  }

  split_lines(bytes)
}

fn from_utf16(bytes: [u8]) -> Text {
  is_big_endian = bytes.starts_with([0xfe])
  code_units = bytes.chunks(2).map(pair => {
    (if is_big_endian { pair.be16(0) } else { pair.le16(0) }) else 0xfffd  // A torn last byte.
  })

  Text.from_utf16(code_units)
}

// A line ends at LF, with any CRs before it, or at a CR alone.
fn split_lines(bytes: [u8]) -> List<Text> {
  var found = List<Text>()
  for piece in bytes.split('\n') {
    end = piece.find_last_where(byte => byte != '\r') else -1
    for line in piece[..end + 1].split('\r') { found.push(without_padding(decode(line))) }
  }

  found
}

// Appending leaves byte-order marks, page feeds, NULs and DOS end-of-file marks inside a file.
fn without_padding(line: Str) -> Text {
  line.trim_chars(ascii_set("\u{0}\u{c}\u{1a}")).trim_prefix("\u{feff}")
}

fn decode(line: [u8]) -> Text {
  if line.utf8() is some(text) { return text }
  from_euc_kr(line) else Text.from_latin1(line)
}

// This leaves out the rare syllables that code page 949 adds, since one of them has the same bytes
// as "µA" in Latin-1.
fn from_euc_kr(line: [u8]) -> Text? {
  var text = "", at = 0
  while at < line.size {
    if line[at] < 0x80 {
      text.push_char(Char(line[at]))
      at += 1
      continue
    }

    row = try korean_rows.get(Int(line[at]) - 0xa1)
    character = try row.get(Int(try line.get(at + 1)) - 0xa1)
    if character == '?' { return none }
    text.push_char(character)
    at += 2
  }

  text
}

test "each kind of line ending ends one line" {
  expect lines(each("a\n\nb", "a\r\n\r\nb", "a\r\rb", "a\r\r\n\r\r\nb")) == ["a", "", "b"]
}

test "marks that appending leaves are dropped" {
  expect lines("\u{feff}a\n\u{1a}\u{feff}b\n\u{0}\u{0}") == ["a", "b", ""]
}

test "UTF-8, EUC-KR and Latin-1 can share a file" {
  korean: List<u8> = [0xc0, 0xfc, 0xb7, 0xf9, '(', 0xa7, 0xcb, ')', '\n']
  expect lines(concat(["전압\n", korean, [0xb5, 'A']])) == ["전압", "전류(㎂)", "\u{b5}A"]
}

test "UTF-16 is recognized by its mark" {
  expect lines([0xff, 0xfe, 0x04, 0xc8, '\n', 0, 'a', 0]) == ["전", "a"]
  expect lines([0xfe, 0xff, 0xc8, 0x04, 0]) == ["전\u{fffd}"]
}

test "any bytes can be read" (bytes: List<u8>) { expect lines(bytes).size >= 1 }
