// Decides which lines of an export are readings.
import ./cells
import ./fields { Fields, Separator }
import ./headings

// A filler is a blank line, a ruled line or a page number, and means nothing.
pub type Kind = filler | reading | other

// What a line looks like by itself. The last two are readings only in the right company.
type Form =
  | filler
  | text
  | numbers
  | partial  // It has too few numbers to be sure, as a torn or damaged reading does.
  | labeled  // It has words and then numbers, as both "D1,0.5,1e-9" and "Range,0,5" do.

data Shape { form: Form, separator: Separator = :spaces, width: Size = 0 }

// Returns the fields of a reading, without any tag.
pub fn reading_fields(line: Str) -> Fields {
  var split = fields.split(line)
  if split.texts.first() is some(first) and headings.tag_of(first) == :reading {
    _ = split.texts.remove(0)
  }

  split
}

pub fn classify(lines: [Text]) -> List<Kind> {
  claim result.size == lines.size

  shapes = lines.map(line => shape_of(line))
  var kinds = List<Kind>()
  var above: Size? = none   // The nearest line above that isn't a filler.
  var table: Shape? = none  // The last whole reading, if only readings have come since.
  for at, shape in shapes {
    if shape.form is :filler {
      kinds.push(:filler)
      continue
    }

    below = shapes[at + 1..].first_where(next => next.form is not :filler)
    is_under_heading = table is none
      and shape.form is :partial | :labeled
      and above is some(last)
      and headings.ends_evidently(lines[max(last - 1, 0)..=last])
    is_reading = match shape.form {
      :filler | :text => false
      :numbers => true
      :partial => is_partial_reading(shape, table, below, is_under_heading, above == at - 1)
      :labeled => is_labeled_reading(shape, table, below, is_under_heading)
    }

    kinds.push(if is_reading { :reading } else { :other })
    if not is_reading {
      table = none
    } else if shape.form is not :partial or table is none {
      table = shape
    }

    above = at
  }

  kinds
}

fn is_partial_reading(
  shape: Shape,
  table: Shape?,
  below: (read Shape)?,
  is_under_heading: Bool,
  follows_directly: Bool,
) -> Bool {
  starts_table = below is some(next) and next.form is :numbers

  // A lone number is a torn reading at the end of a table, but a count or a label before one.
  if shape.width == 1 {
    return (table is not none and follows_directly) or (is_under_heading and not starts_table)
  }

  is_under_heading
    or (table is some(last) and could_be_in(shape, last))
    or (below is some(next)
      and starts_table
      and could_be_in(shape, next)
      and shape.width == next.width)
}

fn could_be_in(shape: Shape, table: Shape) -> Bool {
  shape.separator == table.separator
    and (shape.separator is not :spaces or shape.width <= table.width)
}

fn is_labeled_reading(
  shape: Shape,
  table: Shape?,
  below: (read Shape)?,
  is_under_heading: Bool,
) -> Bool {
  goes_on = below is some(next) and next.form is :numbers and next.width == shape.width
  last = table else return is_under_heading and (goes_on or below?.form != :numbers)
  shape.separator == last.separator
    and (last.form is :labeled or (goes_on and shape.width == last.width))
}

fn shape_of(line: Str) -> Shape {
  if is_filler(line) { return Shape { form: :filler } }
  Fields { separator, texts } = fields.split(line)
  written = texts.filter(text => not text.is_empty())
  first = written.first() else return Shape { form: :filler }
  form: Form = match headings.tag_of(first) {
    some(:reading) => :numbers
    some(:heading) | some(:setting) => :text
    none => form_of(written, separator)
  }

  Shape { form, separator, width: texts.size }
}

fn is_filler(line: Str) -> Bool {
  bare = line.trim_chars(ascii_set(" \t-=_*#+|,;"))
  if bare.is_empty() { return true }
  page = (bare.strip_prefix("Page ") else bare.strip_prefix("PAGE ")) else return false
  page.words()
    .all(word => word is "of" | "/" or word.split('/').all(part => part.to_u64() is not none))
}

fn form_of(written: [Text], separator: Separator) -> Form {
  // Statuses that have fields of their own count for neither side.
  var texts = List<Text>()
  for at, text in written {
    is_status = cells.status_code(text) is not none
      and (at > 0 or text.size > 1 or cells.may_stand_before_number(text))
    if is_value(text) or not is_status { texts.push(text) }
  }

  are_values = texts.map(text => is_value(text))
  count = are_values.count(is_one => is_one)
  first = texts.first() else return :text
  if count == 0 {
    return if texts.size == 1 and is_torn(first) { :partial } else { :text }
  }

  if written.size == 1 {
    return if is_label(first) { :text } else { :partial }
  }

  // "T, 300" is a setting, though "C, 0.5, 1e-2" is a reading.
  if are_values[0] and count == 1 {
    return if written[0] == first { :partial } else { :text }
  }

  if are_values[0] {
    return if are_values[1] or 2 * count >= texts.size { :numbers } else { :text }
  }

  if texts.any(text => text.has('=') or text.ends_with(":")) or first is "#" | "%" { return :text }
  starts_with_digit = first[0].is_digit()
  if count >= 2 and are_values.last_items(count).all(is_one => is_one) {
    return if starts_with_digit { :numbers } else { :labeled }  // It may start with the time.
  }

  is_damaged = starts_with_digit or (first[0] is '+' | '-' | '.' | '#' | '?' | '*' | '<' | '>')
  if is_damaged and separator is not :spaces and not first.has(' ') { :partial } else { :text }
}

// A number, or what an instrument writes when it can't give one.
fn is_value(text: Str) -> Bool {
  if cells.is_number(text) { return true }
  word = text.trim_start_chars(ascii_set("+-")).lower_ascii()
  word is "nan" | "inf"
    or (word.size > 1
      and cells.status_code(word) is not none
      and cells.status_of(word) is :over_range)
}

fn is_torn(text: Str) -> Bool {
  cells.is_number("{text}0") and text.bytes.any(byte => byte.is_digit())
}

// Whether a number that's alone on its line is a setting, as "300 K" and "T 300" are.
fn is_label(text: Str) -> Bool {
  text.get(1) == ' ' and text[0].is_letter()
    or (cells.written_unit(text) is some(unit) and unit.base is not "" | "V")
}
