// Tells what a line looks like by itself, whatever is around it.
import ./cells
import ./fields { Fields, Separator }
import ./headings

// The last two are readings only in the right company.
pub type Form =
  | filler
  | text
  | numbers
  | partial  // It has too few numbers to be sure, as a torn or damaged reading does.
  | labeled  // It has words and then numbers, as both "D1,0.5,1e-9" and "Range,0,5" do.

// A line that `has_failed` lacks the form of numbers for an N/A or an ERR. It's a reading if it
// fits its table, whatever its form.
pub data Shape {
  form: Form,
  separator: Separator = :spaces,
  width: Size = 0,
  has_failed: Bool = false,
}

// By itself, (V) says that a value was over range. But on a line with no number, it's a unit.
pub fn fields_of(line: Str) -> Fields {
  claim if starts_with_two_numbers(line) { result == fields.split(line) }

  var split = fields.split(line)
  if split.texts.any(text => headings.bracketed_unit(text) is not none)
      and not split.texts.any(text => cells.is_number(text)) {
    split.texts = split.texts.map(text => copy (headings.bracketed_unit(text) else text[..]))
  }

  split
}

pub fn starts_with_two_numbers(line: Str) -> Bool {
  not is_filler(line)
    and fields.split(line).texts is [first, second, ..]
    and cells.is_number(first)
    and cells.is_number(second)
}

pub fn is_empty_line(line: Str) -> Bool {
  is_filler(line) or fields.split(line).texts.all(text => text.is_empty())
}

pub fn shape_of(line: Str) -> Shape {
  claim if starts_with_two_numbers(line) { result.form is :numbers }
  claim if result.form is :filler { is_empty_line(line) }

  if is_filler(line) { return Shape { form: :filler } }
  Fields { separator, texts, .. } = fields_of(line)
  written = texts.filter(text => not text.is_empty())

  // A number is neither blank nor a tag. These steps keep the proof quick.
  prove if starts_with_two_numbers(line) { not texts[0].is_empty() and not texts[1].is_empty() }
  prove if starts_with_two_numbers(line) {
    written.size >= 2 and written[0] == texts[0] and written[1] == texts[1]
  }

  prove if starts_with_two_numbers(line) { headings.tag_of(texts[0]) is none }
  first = written.first() else return Shape { form: :filler }
  form: Form = match headings.tag_of(first) {
    some(:reading) => :numbers
    some(:heading) | some(:setting) => return Shape { form: :text, separator, width: texts.size }
    none => form_of(written, separator)
  }

  shape = Shape { form, separator, width: texts.size }
  if form is :numbers or not written.any(text => cells.is_failed(text)) { return shape }

  // See what it would have been, had no cell failed.
  mended =
    form_of(written.map(text => if cells.is_failed(text) { "0" } else { copy text }), separator)
  is_assigned = written.get(1)?.starts_with("=") == true
  Shape {
    ..shape,
    form: if mended is :labeled { mended } else { form },
    has_failed: (mended is :numbers or cells.is_failed(first)) and not is_assigned,
  }
}

fn is_filler(line: Str) -> Bool {
  bare = line.trim_chars(ascii_set(" \t-=_*#+|,;"))
  if bare.is_empty() { return true }
  page = (bare.strip_prefix("Page ") else bare.strip_prefix("PAGE ")) else return false
  page.words()
    .all(word => word is "of" | "/" or word.split('/').all(part => part.to_u64() is not none))
}

fn form_of(written: [Text], separator: Separator) -> Form {
  claim result is not :filler
  claim if written is [first, second, ..] and cells.is_number(first) and cells.is_number(second) {
    result is :numbers
  }

  // Statuses that have fields of their own count for neither side.
  var texts = List<Text>()
  for at, text in written {
    invariant if written.size >= 2 and cells.is_value(written[0]) and cells.is_value(written[1]) {
      (if at <= 2 { texts.size == at } else { texts.size >= 2 })
        and every kept in 0..min(at, 2) { texts[kept] == written[kept] }
    }

    is_status = cells.status_code(text) is not none
      and (at > 0 or text.size > 1 or cells.may_stand_before_number(text))
    if cells.is_value(text) or not is_status { texts.push(text) }
  }

  are_values = texts.map(text => cells.is_value(text))
  count = are_values.count(is_one => is_one)
  prove if are_values is [true, true, ..] { count >= 2 }
  first = texts.first() else return :text
  if count == 0 {
    return if texts.size == 1 and is_torn(first) { :partial } else { :text }
  }

  if written.size == 1 {
    return if is_label(first) { :text } else { :partial }
  }

  // "T, 300" is a setting, though "C, 0.5, 1e-2" is a reading.
  if are_values[0] and count == 1 {
    return if written[0] == first { :partial } else { :text }
  }

  if are_values[0] {
    return if are_values[1] or 2 * count >= texts.size { :numbers } else { :text }
  }

  if texts.any(text => text.has('=') or text.ends_with(":")) or first is "#" | "%" { return :text }
  starts_with_digit = first[0].is_digit()
  if count >= 2 and are_values.last_items(count).all(is_one => is_one) {
    return if starts_with_digit { :numbers } else { :labeled }  // It may start with the time.
  }

  is_damaged = starts_with_digit or (first[0] is '+' | '-' | '.' | '#' | '?' | '*' | '<' | '>')
  if is_damaged and separator is not :spaces and not first.has(' ') { :partial } else { :text }
}

fn is_torn(text: Str) -> Bool {
  cells.is_number("{text}0") and text.bytes.any(byte => byte.is_digit())
}

// Whether a number that's alone on its line is a setting, as "300 K" and "T 300" are.
fn is_label(text: Str) -> Bool {
  text.get(1) == ' ' and text[0].is_letter()
    or (cells.written_unit(text) is some(unit) and unit.base is not "" | "V")
}
