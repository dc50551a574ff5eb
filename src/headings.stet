// Finds the heading of a table among the lines above it.
import ./alignment
import ./cells
import ./columns { Column }
import ./fields { Separator }
import ./messages
import ./names
import ./quantities
import ./units

// `from..to` are the positions of the heading's lines: its titles, and perhaps a row of units.
// Any lines between the two are asides.
pub data Heading { columns: List<Column>, from: Size, to: Size }

// Keysight's EasyEXPERT starts each line with a word that says what it is.
pub type Tag = heading | reading | setting

pub table tag_of(first_field: Str) -> Tag? {
  "DataName"  => :heading
  "DataValue" => :reading
  "SetupTitle" or "PrimitiveTest" or "ApplicationTest" => :setting
  "TestParameter" or "DutParameter" or "MetaData" => :setting
  "AnalysisSetup" or "Dimension1" or "Dimension2" => :setting
  else        => none
}

// How a table's readings are laid out. They have `width` values on a line. If it `has_names`, its
// first cell isn't a number. If it `fits_earlier`, the heading of the table above would do for it.
pub data Outline { separator: Separator, width: Size, has_names: Bool, fits_earlier: Bool }

// Takes README.md's three steps for finding a table's heading among the `lines` above it. The
// caller knows the readings, and says whether those show that what's found `is_mistaken`.
pub fn choose(lines: [Str], table: Outline, is_mistaken: fn(Heading) -> Bool) -> Heading? {
  nearest = find_evident(lines, table.separator, table.width) else find_right_above(lines, table)
  if nearest is some(heading) and not is_mistaken(heading) { return nearest }

  further = try find_among_settings(lines, table)
  if is_mistaken(further) { none } else { further }
}

// Step 1: the nearest titles that fit the table and name two voltages, currents or units, or have a
// row of units. A setting such as "Operator, Kim" may stand below them.
pub fn find_evident(lines: [Str], separator: Separator, width: Size) -> Heading? {
  for at in reverse 0..lines.size {
    if is_aside(lines[at]) { continue }
    if lines[..at].find_last_where(line => not is_aside(line)) is some(above)
        and read_with_units(lines[above], lines[at], width) is some(found) {
      return Heading { columns: found, from: above, to: at + 1 }
    }

    titles = read_titles(lines[at], width) else continue
    found = titles.map(title => columns.parse(title))
    is_alike = without_comment_mark(lines[at]).separator == separator
    fits = found.size == width
      or (is_alike and may_differ(found, separator, width, is_last: at == lines.size - 1))
    if is_tagged(lines[at]) or (fits and is_electrical(found)) {
      return Heading { columns: found, from: at, to: at + 1 }
    }
  }

  none
}

// Step 2: any words that are laid out like the table, with only asides below them.
fn find_right_above(lines: [Str], table: Outline) -> Heading? {
  at = try lines.find_last_where(line => not is_aside(line))
  found = try read_plain(lines[at], table.separator, table.width)

  // Under the titles of step 3, "Sweep,Vd" is a setting. Above "Sample,B2", so is "Lot,A7".
  is_setting = (sets_the_sweep(found)
      and find_among_settings(lines[..at], Outline { ..table, has_names: false }) is not none)
    or (at < lines.size - 1 and table.fits_earlier and may_be_setting(found))
  if is_setting { none } else { Heading { columns: found, from: at, to: at + 1 } }
}

// Step 3: the nearest titles that are laid out like the table, and either head a table of devices
// or start with a voltage or a current. Between spaces, too many sentences start like that.
fn find_among_settings(lines: [Str], table: Outline) -> Heading? {
  for at in reverse 0..lines.size {
    heads_devices = device_columns(lines[at]) is not none
    if table.separator is :spaces and not heads_devices { continue }
    found = read_plain(lines[at], table.separator, table.width) else continue
    is_heading = if heads_devices {
      table.has_names or heads_numbered_devices(found, table)
    } else {
      found.first()?.is_just_voltage_or_current() == true
        and not is_key_and_value(found)
        and not is_aside(lines[at])
    }

    if is_heading { return Heading { columns: found, from: at, to: at + 1 } }
  }

  none
}

fn sets_the_sweep(found: [Column]) -> Bool {
  found is [key, _] and key.name.lower_ascii().words().any(word => word is "sweep" | "mode")
}

fn may_be_setting(found: [Column]) -> Bool {
  not found[0].is_surely_quantity() and found.all(column => column.unit.base.is_empty())
}

// Above numbers, "Device,V2" and a wider "Device,NMOS,Sweep,Vd" only give a name.
fn heads_numbered_devices(found: [Column], table: Outline) -> Bool {
  found.size > 2
    and alignment.allows_width(found, table.separator, table.width)
    and (table.separator is not :spaces
      or found.any(
        column => quantities.is_standard_symbol(column.name) and column.may_be_quantity()
      ))
}

// "Bias,On", "Vb,GND" and "ID,A7" are settings, though they start like titles.
fn is_key_and_value(found: [Column]) -> Bool {
  [key, value] = found else return false
  value.name.lower_ascii() is "on" | "off" | "auto" | "gnd" | "ground" | "open" | "floating"
    or (key.title() == "ID" and value.name.bytes.any(byte => byte.is_digit()))
}

// An aside is a sample's name or an abort message. It may be laid out like titles, but is no part
// of a heading.
fn is_aside(line: Str) -> Bool {
  names_a_sample(line) or (messages.is_abort(line) and not has_column_for_aborts(line))
}

fn names_a_sample(line: Str) -> Bool {
  titles = read_titles(line, 2) else return false
  if titles is [key, name]
      and key.lower_ascii() is "sample" | "device" | "wafer" | "operator" | "시료" {
    return is_plain_name(name)
  }

  has_only_names(line) and names.given_in(line).all(given => is_plain_name(given.name))
}

// As "Wafer,W3,Device,D1" does, and the titles "Device,Vd,Id" don't.
pub fn has_only_names(line: Str) -> Bool {
  rest = names.without_names(line)
  rest.size < line.size and rest.trim_chars(ascii_set(" ,;\t\"#%!")).is_empty()
}

fn is_plain_name(name: Str) -> Bool {
  // Capitals alone are a name or initials, as in "Sample,A", "Sample,Chip A" and "Operator,KS".
  is_unit = units.parse(without_brackets(name)) is not none
    and (is_bracketed(name) or name != name.upper_ascii())
  stem = if name.last_bytes(2) is " A" | "_A" | " F" | "_F" {
    name[..name.size - 2]
  } else {
    name[..]
  }

  not is_unit and not columns.parse(stem).is_surely_quantity()
}

// Whether a line that has a word for a stop is a heading all the same, as "Vd,Id,Aborted" is.
// "Vd sweep aborted" and "Aborted,Overcurrent" aren't.
fn has_column_for_aborts(line: Str) -> Bool {
  named = (read_titles(line, 0) else return false)
    .filter(title => not messages.is_abort(title))
    .map(title => columns.parse(title))
    .filter(column => column.is_surely_quantity())
  may_be_sentence = without_comment_mark(line).separator is :spaces
  is_tagged(line) or named.size >= 2 or named.any(column => {
    not column.unit.base.is_empty()
      or (quantities.is_standard_symbol(column.name) and not may_be_sentence)
  })
}

// Whether `text` sets what an earlier line did, as "Sample,B2" does after "Sample,A1".
pub fn is_same_setting(earlier: Str, text: Str) -> Bool {
  fields.split(text).texts is [name, _]
    and fields.split(earlier).texts is [same, _]
    and name == same
    and not columns.parse(name).may_be_quantity()
}

// Lines may leave off their last cells, or add some. But between spaces any sentence has enough
// words, so there only statuses and names may change the count, unless the one line was torn.
fn may_differ(found: [Column], separator: Separator, width: Size, is_last: Bool) -> Bool {
  if separator is not :spaces { return is_last or found.size > width }
  width < 2 or alignment.allows_width(found, separator, width)
}

// Reads the line right above a table as its heading, though it names nothing that we know.
fn read_plain(line: Str, separator: Separator, width: Size) -> List<Column>? {
  titles = try read_titles(line, width)
  fits = titles.size == width or (separator is not :spaces and titles.size > width)
  if not fits or without_comment_mark(line).separator != separator { return none }
  titles.map(title => columns.parse(title))
}

// Whether these lines end with what would be a heading for some table, whatever is below it.
pub fn ends_evidently(lines: [Text]) -> Bool { evident_columns(lines) is not none }

// The columns of such a heading.
pub fn evident_columns(lines: [Text]) -> List<Column>? {
  last = try lines.last()
  if lines.size > 1 and read_with_units(lines[lines.size - 2], last, 0) is some(with_units) {
    return with_units
  }

  found = (try read_titles(last, 0)).map(title => columns.parse(title))
  if is_electrical(found) { found } else { none }
}

const device_titles: [Str; 4] = ["device", "die", "site", "소자"]

// The columns of a heading such as "Die,Vg,Capacitance", which needs only one voltage or current.
pub fn device_columns(line: Str) -> List<Column>? {
  // This spares reading every message as titles.
  lower = line.lower_ascii()
  if not device_titles.any(title => lower.contains(title)) { return none }

  found = (try read_titles(line, 0)).map(title => columns.parse(title))
  if are_device_titles(found)
      and not is_aside(line)
      and (found.size == 2 or not has_only_names(line)) {
    found
  } else {
    none
  }
}

// "Device,D1,Sweep,Vd" is a line of settings.
fn are_device_titles(found: [Column]) -> Bool {
  [first, second, ..] = found else return false
  device_titles.has(first.name.lower_ascii())
    and found.any(column => column.is_just_voltage_or_current())
    and (second.is_just_voltage_or_current()
      or found.size % 2 == 1
      or not second.name.bytes.any(byte => byte.is_digit()))
}

// Whether a line can only be a heading. "Sweep voltage,Vd" and "It is in the log" might not be.
pub fn has_only_titles(line: Str) -> Bool {
  found = (read_titles(line, 0) else return false).map(title => columns.parse(title))
  heads_devices = found is [_, second, _, ..]
    and quantities.is_standard_symbol(second.name)
    and not second.name.bytes.any(byte => byte.is_digit())
    and device_columns(line) is not none
    and without_comment_mark(line).separator is not :spaces
  is_tagged(line)
    or heads_devices
    or (is_electrical(found) and found.all(column => {
      not column.unit.base.is_empty()
        or (not column.name.has(' ')
          and (column.is_source() or column.is_response() or column.purpose() is not :quantity))
    }))
}

// The heading at the end of a reading's line, for a table of `width` values. It's there if the
// instrument died in the middle of that line, and a later run was appended.
pub fn appended_to(line: Str, width: fn() -> Size) -> Str? {
  last_word =
    line[(line.bytes.find_last_where(byte => byte is ',' | ';' | '\t' | ' ') else -1) + 1..]
  if last_word.size < 2 or last_word[0].is_digit() or cells.is_number(last_word) { return none }
  for at in 1..line.size {
    if may_start_title(line, at) and has_only_titles(line[at..]) {
      return if (try read_titles(line[at..], 0)).size >= width() { line[at..] } else { none }
    }
  }

  none
}

// It may follow the E of a torn exponent, but no other letter.
fn may_start_title(line: Str, at: Size) -> Bool {
  follows_letter = line[at - 1].is_letter() or line[at - 1] >= 0x80
  follows_exponent = line[at - 1] is 'e' | 'E' and line.get(at - 2) is some('0'..='9' | '.')
  (line[at].is_letter() or line[at] >= 0xc0) and (follows_exponent or not follows_letter)
}

fn is_tagged(line: Str) -> Bool { line.starts_with("DataName") }

// One such word isn't enough, since "Sweep, Vd" is a setting.
fn is_electrical(found: [Column]) -> Bool { found.count(column => column.may_be_quantity()) >= 2 }

fn without_comment_mark(line: Str) -> fields.Fields {
  is_counter = line.starts_with("#,") or line.starts_with("#\t") or line.starts_with("#;")
  fields.split(if is_counter { line } else { line.trim_start_chars(ascii_set("#%!")) })
}

fn read_titles(line: Str, width: Size) -> List<Text>? {
  split = without_comment_mark(line)
  if split.texts.first() is some(first) and tag_of(first) is some(tag) {
    return if tag is :heading { copy split.texts[1..] } else { none }
  }

  if split.texts.size < 2 { return none }
  if split.texts.any(text => cells.is_number(text)) {
    return if split.separator is :spaces and not cells.is_number(split.texts[0]) {
      numbered_titles(line.trim_start_chars(ascii_set("#%!")), width)
    } else {
      none
    }
  }

  only_units = split.texts.filter_map(text => copy bracketed_unit(text))
  if only_units.size == split.texts.size { return only_units }

  titles = if split.separator is :spaces {
    titles_between_spaces(line.trim_start_chars(ascii_set("#%!")), split.texts, width)
  } else {
    copy split.texts
  }

  if are_settings(titles) { none } else { titles }
}

// A title that ends in its unit may have a colon or an equals sign, as "SMU1: Vd (V)" and
// "Id@Vg=2 (mA)" do. But a line that starts with "Vg=2 (V)" sets a value.
fn are_settings(texts: [Text]) -> Bool {
  assigned = texts.filter(text => text.has('=') or text.ends_with(":") or text.contains(": "))
  if assigned.is_empty() { return false }
  first = columns.with_bracketed_unit(texts[0])?.name else copy texts[0]
  first.split_in(ascii_set("=:")).any(piece => cells.is_number(piece.trim()))
    or assigned.any(text => columns.with_bracketed_unit(text) is none)
    or not is_electrical(texts.map(text => columns.parse(text)))
}

// Between spaces, the numbers of "Ch 1 (V)  Ch 2 (uA)" are in its titles, and those of
// "Vb 0 (V)  Vs 1 (V)" are values.
fn numbered_titles(line: Str, width: Size) -> List<Text>? {
  words = line.words().map(word => copy word)
  var nouns = Set<Text>(), numbers = Set<Text>()
  for at, word in words {
    if not cells.is_number(word) and not is_index(word) { continue }
    noun = (try words.get(at - 1)).lower_ascii()
    if not is_index(word)
        or noun.bytes.any(byte => byte < 0x80 and not byte.is_letter() and byte != '.') {
      return none
    }

    nouns.add(noun)
    numbers.add(word[..word.skip(0, digits)])
  }

  are_channels = nouns.all(noun => noun is "ch" | "ch." | "channel" | "smu" | "채널")
  are_of_one_source = numbers.size == 1 and nouns.all(noun => quantities.is_full_word(noun))
  bracket_count = words.count(word => word.ends_with(")") or word.ends_with("]"))
  if not (are_channels or ((nouns.size == 1 or are_of_one_source) and bracket_count >= 2)) {
    return none
  }

  // The width may not be known, so the line's own spacing and brackets are tried too.
  glued = joined(words, (_, word) => is_index(word))
  [width, widely_spaced(line).size, bracket_count]
    .map(count => titles_between_spaces(line, glued, count))
    .first_where(titles => {
      found = titles.map(title => columns.parse(title))
      is_electrical(found)
        and found.all(
          column => column.may_be_quantity() or not column.name.words().any(word => is_index(word))
        )
        and not are_settings(titles)
    })
}

const digits = ascii_set("0123456789")

// Whether it's a whole number, alone or before a bracket.
fn is_index(word: Str) -> Bool {
  end = word.skip(0, digits)
  end > 0 and (end == word.size or is_bracketed(word[end..]))
}

fn widely_spaced(line: Str) -> List<Text> {
  line.split_text("  ").filter(part => not part.is_blank()).map(part => copy part.trim())
}

// A title may have spaces in it, so this tries each way of grouping the words.
fn titles_between_spaces(line: Str, words: [Text], width: Size) -> List<Text> {
  spaced = widely_spaced(line)

  // "Compliance Status" is one title, unless the spacing or the table's width shows two.
  apart = joined(words, (_, word) => is_bracketed(word))
  with_units = joined(apart, (title, word) => {
    whole = "{title} {word}"
    columns.is_about_compliance(whole.lower_ascii())
      and (spaced.has(whole)
        or (line.contains(whole) and apart.size != width)
        or not columns.parse(word).holds_statuses())
  })

  up_to_units = joined(words, (title, _) => not title.ends_with(")") and not title.ends_with("]"))
  if with_units.size == width { return with_units }
  if spaced.size == width { return spaced }
  if alignment.allows_width(with_units.map(title => columns.parse(title)), :spaces, width) {
    return with_units
  }

  if up_to_units.size == width { up_to_units } else { with_units }
}

fn joined(words: [Text], continues: fn(Str, Str) -> Bool) -> List<Text> {
  var titles = List<Text>()
  for word in words {
    if edit titles.last() is some(title) and continues(title, word) {
      title.add(" {word}")
    } else {
      titles.push(word)
    }
  }

  titles
}

fn is_bracketed(text: Str) -> Bool { text.starts_with("(") or text.starts_with("[") }

fn without_brackets(text: Str) -> Str { text.trim_chars(ascii_set("()[] ")) }

fn may_be_unit(text: Str) -> Bool {
  (units.parse(text) else units.current_in_capitals(text)) is not none
}

// The "mA" of "(mA)" or "[mA]".
pub fn bracketed_unit(text: Str) -> Str? {
  claim result != ""

  if not is_bracketed(text) { return none }
  inside = without_brackets(text)
  if not inside.is_empty() and may_be_unit(inside) { inside } else { none }
}

// Whether it starts with blank cells, as a row of units between tabs may, and the titles above
// don't.
pub fn is_inset_row(title_line: Str, line: Str) -> Bool {
  line.starts_with("\t")
    and not title_line.starts_with("\t")
    and read_with_units(title_line, line, 0) is not none
}

// Whether the second line gives a voltage or a current its unit. "mA,N/A,N/A" may, though it looks
// like a name and two cells that failed.
pub fn gives_units(title_line: Str, line: Str) -> Bool {
  read_with_units(title_line, line, 0) is some([first, ..])
    and Column { name: first.name }.may_be_quantity()
    and may_be_unit(without_brackets(without_comment_mark(line).texts[0]))
}

// Reads a line of titles that has a line of units below it.
fn read_with_units(title_line: Str, unit_line: Str, width: Size) -> List<Column>? {
  var row = without_comment_mark(unit_line)
  if row.separator is :spaces {
    // The T of "N/A T" is no status here.
    row.texts = row.texts.flat_map(text => {
      if cells.is_failed(text) { text.words().map(word => copy word) } else { [copy text] }
    })
  }

  written = row.texts.map(text => without_brackets(text))

  // "V, C" is how a capacitance is headed.
  if not written.any(text => may_be_unit(text)) or row.texts == ["V", "C"] { return none }
  titles = try read_titles(title_line, width)
  if titles.size < max(written.size, width) { return none }

  named = titles.map(title => columns.parse(title))
  var found = copy named, next = 0, has_unit = false, has_other_word = false
  for edit column in found {
    text = written.get(next) else break

    // Between spaces, a column with no unit leaves no field, unless it has a dash or N/A.
    is_skipped = row.separator is :spaces
      and not (text == "-" or cells.is_failed(text))
      and written.size < titles.size
      and column.purpose() is not :quantity | :time
    if is_skipped { continue }
    next += 1

    // Under "Id (mA)", the NA of "Lot,NA" isn't a unit.
    if columns.unit_for(column.name, text) is some(unit)
        and (column.unit.base.is_empty() or column.unit == unit or units.parse(text) is not none) {
      column.unit = unit
      has_unit = true
    } else if text is not "" | "-" {
      if not is_odd_unit(row.texts[next - 1]) { has_other_word = true }
      if column.purpose() is :quantity | :time { column.name += " ({text})" }
    }
  }

  if not has_unit { return none }
  has_number = written.any(text => cells.is_value(text))
  if not has_other_word or (not has_number and suit_their_titles(named, found)) {
    found
  } else {
    none
  }
}

// Whether each voltage got volts and each current got a unit. That shows a row of units, whatever
// else is in it.
fn suit_their_titles(named: [Column], with_units: [Column]) -> Bool {
  is_electrical(named) and every at, column in named {
    base = with_units[at].unit.base
    if column.is_voltage() { base == "V" } else { not (column.is_response() and base.is_empty()) }
  }
}

// Whether this is written like a unit, though it's not one that we convert.
fn is_odd_unit(text: Str) -> Bool {
  is_bracketed(text) or text.has('/') or text is "%" | "a.u." | "deg" | "dB" | "min"
}
