// Decides which lines of an export are readings.
import ./cells
import ./columns { Column }
import ./fields { Fields, Separator }
import ./frames { Frame }
import ./headings
import ./line_shapes { Shape, fields_of, is_empty_line, shape_of, starts_with_two_numbers }
import ./messages
import ./plans

// A filler is a blank line, a ruled line or a page number, and means nothing.
pub type Kind = filler | reading | other

// Returns the fields of a reading, without any tag.
pub fn reading_fields(line: Str) -> Fields {
  var split = fields.split(line)
  if split.texts.first() is some(first) and headings.tag_of(first) == :reading {
    _ = split.texts.remove(0)
  }

  split
}

// How many fields a reading has, apart from any statuses at its end.
pub fn value_count(line: Str) -> Size {
  texts = reading_fields(line).texts
  (texts.find_last_where(text => text.size > 1 or cells.status_code(text) is none) else -1) + 1
}

pub fn classify(lines: [Text]) -> List<Kind> {
  claim result.size == lines.size

  // Whatever is around it, a line that starts with two numbers is a reading, and only a line with
  // nothing to say is dropped.
  claim every at, line in lines {
    if starts_with_two_numbers(line) { result[at] is :reading }
  }

  claim every at, line in lines {
    if result[at] is :filler { is_empty_line(line) }
  }

  shapes = lines.map(line => shape_of(line))
  var kinds = List<Kind>()
  var above: Size? = none   // The nearest line above that isn't a filler.
  var table: Shape? = none  // The last whole reading, if only readings have come since.
  var guide = Guide {}
  var around = Around {
    is_all_failed: shapes.all(shape => shape.has_failed or shape.form is :filler | :text),
  }

  for at, shape in shapes {
    invariant kinds.size == at
    invariant every done in 0..at {
      if shapes[done].form is :numbers { kinds[done] is :reading }
    }

    if shape.form is :filler {
      kinds.push(:filler)
      continue
    }

    below = shapes[at + 1..].first_where(next => next.form is not :filler)
    is_under_heading = table is none
      and shape.form is :partial | :labeled
      and above is some(last)
      and (headings.ends_evidently(lines[max(last - 1, 0)..=last])
        or guide.starts_table_with(lines[at]))
      and not headings.gives_units(lines[last], lines[at])
    has_reading_form = match shape.form {
      :filler | :text => false
      :numbers => true
      :partial => not messages.is_abort(lines[at])
        and is_partial_reading(shape, table, below, is_under_heading, above == at - 1)
      :labeled => is_labeled_reading(
        shape,
        table,
        below,
        is_under_heading,
        () => starts_like_neighbor(lines, at),
      )
    }

    is_reading =
      has_reading_form or (shape.has_failed and around.takes_failed(lines, shapes, at, above))
    follows_reading = above is some(last) and kinds[last] is :reading
    if not is_reading
        and ([at - 1, at + 1].any(other => is_garbled(lines, shapes, at, other))
          or (follows_reading and is_torn_by_heading(lines[at], shape))
          or guide.takes(lines, shapes, at, follows_reading)) {
      kinds.push(:reading)
      above = at
      continue
    }

    kinds.push(if is_reading { :reading } else { :other })
    if not is_reading {
      table = none
    } else if table is none {
      // The word that a failed reading starts with may be in a column of names.
      table = if shape.form is :text { Shape { ..shape, form: :labeled } } else { shape }
    } else if shape.form is not :partial and not shape.has_failed {
      table = shape
    }

    if is_reading {
      guide.pass_reading(at, is_whole: shape.form is :numbers | :labeled)
    } else {
      guide.pass_note(lines, at)
    }

    if is_reading and (shape.form is not :partial or shape.has_failed) { around.latest = at }
    around.follows_setting =
      not is_reading and (around.follows_setting or not messages.is_remark(lines[at]))
    above = at
  }

  kinds
}

// The lines that show which table a failed line would be in. `latest` is the last whole reading,
// and `next` is the first line below that's neither a filler nor failed. If `is_all_failed`, the
// export has no other readings to go by.
data Around {
  is_all_failed: Bool,
  latest: Size? = none,
  follows_setting: Bool = false,
  next: Int = 0,
}

fn Around.takes_failed(edit self, lines: [Text], shapes: [Shape], at: Size, above: Size?) -> Bool {
  line = lines[at]
  number_count = fields_of(line).texts.count(text => cells.is_value(text))

  // It may be the units "N/A,V,mA", or the message "ERR,sweep aborted".
  if number_count == 0
      and (headings.ends_evidently(lines[max(at - 1, 0)..=at]) or messages.is_abort(line)) {
    return false
  }

  // Among settings, "ERR,0" is one more. But two numbers would be a reading in any other order.
  width = width_of(line)
  if @latest is some(last)
      and width.fits(width_of(lines[last]))
      and (number_count >= 2 or not @follows_setting) {
    return true
  }

  @next = max(@next, at)
  while shapes.get(@next) is some(next) and (next.has_failed or next.form is :filler) { @next += 1 }

  (shapes.get(@next)?.form == :numbers and width.fits(width_of(lines[@next])))
    or (above is some(last) and width.fits_heading(lines[max(last - 1, 0)..=last]))
    or (@is_all_failed and number_count >= 2)
}

// What shows the layout of the table that a line may be in, even past messages and settings.
// `model` is the last whole reading, and `is_heading_new` if none has come since the last heading.
data Guide {
  model: Size? = none,
  headings: List<Frame> = [],
  latest_titles: List<Column> = [],
  is_heading_new: Bool = false,
  is_right_under_heading: Bool = false,
  listing: Listing? = none,
}

// What could be a table with one number for each device. `name` is its last reading's, if it has
// one.
data Listing { frame: Frame, titled: List<Column>, name: Text? = none }

// A table's first reading has to do until a whole one comes.
fn Guide.pass_reading(edit self, at: Size, is_whole: Bool) {
  if is_whole or @is_heading_new { @model = at }
  if is_whole { @listing = none }
  @is_heading_new = false
  @is_right_under_heading = false
}

// The heading before is kept too, since a setting such as "Sweep voltage,Vd" looks like one.
fn Guide.pass_note(edit self, lines: [Text], at: Size) {
  @is_right_under_heading = false
  if @listing?.name is none { @listing = none }
  evident = headings.evident_columns(lines[max(at - 1, 0)..=at])
  is_evident = evident is not none
  titled = (evident else headings.device_columns(lines[at])) else return
  frame = frames.of_heading(
    titled,
    fields.split(lines[at]).separator,
    if is_evident { 2 } else { 1 },
  ) else return
  @listing = if is_evident { none } else { Listing { frame, titled } }
  if not is_evident and titled.size == 2 { return }  // "Device,V2" may only be a name.

  @headings = @headings.last_items(1) + [frame]
  @latest_titles = titled
  @is_heading_new = true
  @is_right_under_heading = true
}

fn Guide.starts_table_with(self, line: Str) -> Bool {
  @is_right_under_heading and @headings.last()?.fit(fields_of(line)) == :whole
}

// Whether a line that isn't a reading by its form is one because it fits the table.
fn Guide.takes(edit self, lines: [Text], shapes: [Shape], at: Size, follows_reading: Bool) -> Bool {
  own = fields_of(lines[at])
  if is_plainly_a_setting(own.texts) { return false }
  if @headings.last()?.fits_after_status(@latest_titles, own) == true {
    @pass_reading(at, is_whole: true)
    return true
  }

  distance = shapes[at + 1..].find_where(next => next.form is not :filler)
  below = fields_of(if distance is some(skipped) { lines[at + 1 + skipped][..] } else { "" })
  if @lists(own, below) { return true }

  fit = @fit_with_model(lines, shapes, own, below, follows_reading)
    else @headings.filter_map(frame => @fit_with_heading(frame, own, below)).last()
  if fit is none or lists_a_plan(own.texts) { return false }
  if fit == :whole { @pass_reading(at, is_whole: true) }
  true
}

// "Start,0,Stop,2" does. With one such word, a line may be a reading with a remark.
fn lists_a_plan(texts: [Text]) -> Bool {
  texts.count(text => text.lower_ascii().words().any(word => plans.topic_of(word) is not none)) >= 2
}

// Any setting has a name and one number, so a listing's names have to be alike, as D1 and D2 are.
fn Guide.lists(edit self, own: Fields, below: Fields) -> Bool {
  edit listing = @listing else return false
  if not listing.frame.fits_with_one_number(listing.titled, own) { return false }
  belongs = if listing.name is some(last) {
    frames.are_alike(own.texts[0], last)
  } else {
    listing.frame.fits_with_one_number(listing.titled, below)
      and frames.are_alike(own.texts[0], below.texts[0])
  }

  if belongs { listing.name = own.texts[0] }
  belongs
}

// "Range,0,5" fits under "D1,0,1" too, so a name has to be like the model's. A new one will do in a
// table of names, if it comes right after a reading or the next line has it too.
fn Guide.fit_with_model(
  self,
  lines: [Text],
  shapes: [Shape],
  own: Fields,
  below: Fields,
  follows_reading: Bool,
) -> frames.Fit? {
  at = try @model
  model = fields.split(lines[at])
  frame = try frames.of_reading(model)
  fit = try frame.fit(own)
  name = frame.name_in(own)
  is_familiar = frames.are_alike(name, frame.name_in(model))
  is_repeated = frame.name_in(below) == name and frame.fit(below) is not none
  belongs = match fit {
    :whole => is_familiar or (shapes[at].form is not :numbers and (follows_reading or is_repeated))
    :in_part => (is_familiar and follows_reading) or (is_repeated and frame.fit(below) == :whole)
  }

  if belongs { fit } else { none }
}

// A table's first reading is right under its heading, or else is like the line below. After that
// it takes the very same name, since settings such as SMU1 and SMU2 are alike too.
fn Guide.fit_with_heading(self, frame: Frame, own: Fields, below: Fields) -> frames.Fit? {
  fit = try frame.fit(own)
  if fit is :whole and @is_right_under_heading { return fit }
  next = try frame.fit(below)
  (name, next_name) = (frame.name_in(own), frame.name_in(below))
  is_like_next = if @is_heading_new { frames.are_alike(name, next_name) } else { name == next_name }
  if is_like_next and (fit is :whole or next is :whole) { fit } else { none }
}

// A lone cell, and a line that starts with N/A or ERR, have rules of their own.
fn is_plainly_a_setting(texts: [Text]) -> Bool {
  [first, _, ..] = texts else return true
  first is "#" | "%"
    or headings.tag_of(first) is not none
    or cells.is_failed(first)
    or texts.any(text => text.ends_with("=") or text.ends_with(":"))
}

// Whether a line is laid out like the whole reading at `other` apart from one stray character, or
// is torn just after the same kind of status, as "NAV+1" is.
fn is_garbled(lines: [Text], shapes: [Shape], at: Size, other: Int) -> Bool {
  model = shapes.get(other) else return false
  if model.form is not :numbers { return false }
  line = lines[at].trim()
  word = leading_word(lines[other].trim())
  if leading_word(line).size != word.size or word == "DataValue" { return false }

  usual = Set.of(lines[other].char_list() + "0123456789+-.".char_list())
  stray_count = line.char_list().count(character => not usual.has(character))
  if shapes[at].width == 1 {
    return other < at
      and stray_count == 0
      and line.get(word.size) is some('+' | '-')
      and word.size > 0
  }

  (shapes[at].separator, shapes[at].width) == (model.separator, model.width)
    and stray_count <= 1
    and fields_of(line).texts.any(text => cells.is_value(text))
    and (model.width > 2 or usual.has(Char(line[0])))
}

fn is_torn_by_heading(line: Str, shape: Shape) -> Bool {
  shape.form is :partial and headings.appended_to(line, () => 2) is not none
}

const word_set = ascii_set_where(c => c is 'A'..='Z' | 'a'..='z' | '#' | '%')

// A comment's mark counts as a word.
fn leading_word(line: Str) -> [u8] {
  line.bytes[..line.bytes.find_where(byte => byte < 0x80 and not word_set.has(byte)) else line.size]
}

// How many columns a line has, without and with any statuses and blanks at its end.
data Width { separator: Separator, least: Size, most: Int }

fn width_of(line: Str) -> Width {
  split = reading_fields(line)
  Width {
    separator: split.separator,
    least: value_count(line),
    most: split.texts.size + split.padding,
  }
}

fn Width.fits(self, other: Width) -> Bool {
  @separator == other.separator and @least <= other.most and other.least <= @most
}

fn Width.fits_heading(self, lines: [Text]) -> Bool {
  heading = headings.find_evident(lines.map(line => line[..]), @separator, @least) else return false
  @fits(Width {
    separator: fields.split(lines[heading.from]).separator,
    least: heading.columns.count(column => not column.holds_statuses()),
    most: heading.columns.size,
  })
}

fn is_partial_reading(
  shape: Shape,
  table: Shape?,
  below: (read Shape)?,
  is_under_heading: Bool,
  follows_directly: Bool,
) -> Bool {
  starts_table = below is some(next) and next.form is :numbers

  // A lone number is a torn reading at the end of a table, but a count or a label before one.
  if shape.width == 1 {
    return (table is not none and follows_directly) or (is_under_heading and not starts_table)
  }

  is_under_heading
    or (table is some(last) and could_be_in(shape, last))
    or (below is some(next)
      and starts_table
      and could_be_in(shape, next)
      and shape.width == next.width)
}

fn could_be_in(shape: Shape, table: Shape) -> Bool {
  shape.separator == table.separator
    and (shape.separator is not :spaces or shape.width <= table.width)
}

fn is_labeled_reading(
  shape: Shape,
  table: Shape?,
  below: (read Shape)?,
  is_under_heading: Bool,
  has_namesake: fn() -> Bool,
) -> Bool {
  goes_on = below is some(next) and next.form is :numbers and next.width == shape.width
  last = table else return is_under_heading and (goes_on or below?.form != :numbers)
  shape.separator == last.separator
    and if shape.width == last.width {
      last.form is :labeled or goes_on
    } else {
      last.form is :labeled and has_namesake()
    }
}

// Whether a line starts like the one above it or the one below.
fn starts_like_neighbor(lines: [Text], at: Size) -> Bool {
  own = fields.split(lines[at]).texts
  [at - 1, at + 1].any(other => {
    lines.get(other) is some(line)
      and fields.split(line).texts is [first, ..]
      and frames.are_alike(own[0], first)
  })
}
