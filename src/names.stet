// The wafer, the sample and the device that an export's settings name.
import unicode
import ./cells

pub table Key | title: Str {
  wafer       | "Wafer"
  sample      | "Sample"
  device      | "Device"
}

table key_of(lower: Str) -> Key? {
  "wafer"  => :wafer
  "sample" or "시료" or "testrecord.testtarget" => :sample
  "device" => :device
  else     => none
}

// A name that doesn't hold is empty.
pub data Names { wafer: Text = "", sample: Text = "", device: Text = "" }

pub fn Names.get(self, key: Key) -> Str {
  match key {
    :wafer => @wafer
    :sample => @sample
    :device => @device
  }
}

// Such as "Sample=A", for each name that holds.
pub fn Names.labels(self) -> List<Text> {
  Key.all.filter(key => not @get(key).is_empty()).map(key => "{key.title}={@get(key)}")
}

// The names so far. `fresh` has the keys that were given since the last reading.
pub data Naming { names: Names = Names {}, fresh: List<Key> = [] }

pub fn Naming.give(edit self, key: Key, name: Str) {
  claim @names.get(key) == name

  // A change clears the narrower names that aren't fresh, and all others stay.
  claim every other: Key {
    is_cleared =
      name != (old self).names.get(key) and Int(other) > Int(key) and not (old @fresh).has(other)
    other == key or @names.get(other) == if is_cleared { "" } else { (old self).names.get(other) }
  }

  if name != @names.get(key) {
    if key is :wafer and not @fresh.has(:sample) { @names.sample = "" }
    if not @fresh.has(:device) { @names.device = "" }
  }

  match key {
    :wafer => @names.wafer = name
    :sample => @names.sample = name
    :device => @names.device = name
  }

  @fresh.push_unique(key)
}

// `from..to` is the part of its line that has the key and the name.
pub data Given { key: Key, name: Text, from: Int, to: Int }

pub fn given_in(line: Str) -> List<Given> {
  var found = List<Given>(), from = 0, waiting: (Key, Int)? = none
  for cell in line.split_in(ascii_set(",;\t")) {
    to = from + cell.size
    if waiting.take() is some((key, start)) {
      found.push(Given { key, name: unquoted(cell), from: start, to })
    } else if key_alone(cell) is some(key) {
      waiting = (key, from)
    } else if assigned_in(cell) is some((key, start, name)) {
      ends_quote = name.ends_with("\"") and line[..from + start].count("\"") % 2 == 1
      bare = if ends_quote { unicode.trim(name.trim_suffix("\"")) } else { name }
      found.push(Given { key, name: bare, from: from + start, to })
    }

    from = to + 1
  }

  found
}

fn unquoted(cell: Str) -> Str {
  trimmed = unicode.trim(cell)
  unicode.trim(trimmed.strip_prefix("\"")?.strip_suffix("\"") else trimmed)
}

const around_keys = ascii_set(" \"'#%!/*")

fn key_alone(text: Str) -> Key? {
  key_of(unicode.trim(text.trim_chars(around_keys)).lower_ascii())
}

// Finds "Sample: A" in a cell, and returns the key, where it starts and the name.
fn assigned_in(cell: Str) -> (Key, Int, Str)? {
  var from = 0
  while cell[from..].find_in(ascii_set(":=")) is some(size) {
    before = cell[from..from + size].trim_end()
    name = unicode.trim(cell[from + size + 1..])
    if key_alone(before) is some(key) { return (key, from + before.skip(0, around_keys), name) }

    // It's a key in "T = 300 K Sample: A", but not in "Points per sample: 10".
    if from > 0
        and before.cut_last(' ') is (value, some(word))
        and key_alone(word) is some(key)
        and (value.words().count() == 1 or cells.is_number(value.trim())) {
      return (key, from + value.size, name)
    }

    from += size + 1
  }

  none
}

// The rest of a line, so that no name is read as part of another setting.
pub fn without_names(line: Str) -> Text {
  var rest = "", from = 0
  for given in given_in(line) {
    rest.add(line[from..given.from])
    from = given.to
  }

  rest + line[from..]
}
