// Follows the table that's being read from line to line, and judges whether the next line is one of
// its readings. Only `add_reading` and `add_note` change what it knows.
import ./cells
import ./columns { Column }
import ./fields { Fields, Separator }
import ./frames { Frame }
import ./headings
import ./layout
import ./line_shapes { Shape, fields_of }
import ./messages
import ./plans

pub type CurrentTable {
  // The whole export. `next_unfailed` has the first line from each on that's neither a filler nor
  // failed. If `is_all_failed`, there are no other readings to go by.
  lines: [Text],
  shapes: [Shape],
  next_unfailed: List<Size>,
  is_all_failed: Bool,

  // The nearest line above that isn't a filler, and whether it's a reading.
  above: Size? = none,
  follows_reading: Bool = false,

  // The readings that a line is compared with. `unbroken` has their shape, until any other line
  // comes. The last to show their width and the last to show their cells outlast such lines.
  unbroken: Shape? = none,
  width_model: Size? = none,
  cell_model: Size? = none,
  follows_setting: Bool = false,

  // The last two headings, since a setting such as "Sweep voltage,Vd" looks like one.
  headings: List<Heading> = [],
  since_heading: SinceHeading = :readings,

  // The heading of what could be a table with one number for each device, and its last name.
  listing: Heading? = none,
  listed_name: Text? = none,
}

data Heading { frame: Frame, titled: List<Column> }
type SinceHeading = nothing | only_notes | readings

// What shows that a line is a reading.
pub type Evidence =
  | form             // It looks like one, in this company.
  | whole_fit        // It looks like a setting, but has a number wherever the table has.
  | listed_as(Text)  // It has a name and one number, like its neighbor.
  | remnant          // It's what a torn or garbled reading would leave.

pub fn CurrentTable.new(lines: [Text], shapes: [Shape]) -> CurrentTable {
  var next_unfailed = List<Size>()
  for at, shape in shapes {
    if not shape.has_failed and shape.form is not :filler { next_unfailed.grow_to(at + 1, at) }
  }

  next_unfailed.grow_to(shapes.size, shapes.size)
  is_all_failed = shapes.all(shape => shape.has_failed or shape.form is :filler | :text)
  CurrentTable { lines, shapes, next_unfailed, is_all_failed }
}

// A reading is only a model for what it showed itself. One that looks like a setting mustn't lend
// the table that shape, or real settings would match it, and a remnant shows nothing for sure.
pub fn CurrentTable.add_reading(edit self, at: Size, evidence: Evidence) {
  @above = at
  @follows_reading = true
  match evidence {
    :form => {
      @learn_shape(at)
      @learn_cells(at, is_whole: @shapes[at].form is :numbers | :labeled)
    }
    :whole_fit => @learn_cells(at, is_whole: true)
    :listed_as(name) => @listed_name = name
    :remnant => {}
  }
}

fn CurrentTable.learn_shape(edit self, at: Size) {
  shape = @shapes[at]
  if @unbroken is none {
    // The word that a failed reading starts with may be in a column of names.
    @unbroken = if shape.form is :text { Shape { ..shape, form: :labeled } } else { shape }
  } else if shape.form is not :partial and not shape.has_failed {
    @unbroken = shape
  }

  if shape.form is not :partial or shape.has_failed { @width_model = at }
  @follows_setting = false
}

// A table's first reading has to do until a whole one comes.
fn CurrentTable.learn_cells(edit self, at: Size, is_whole: Bool) {
  if is_whole or @since_heading is not :readings { @cell_model = at }
  if is_whole { @listing = none }
  @since_heading = :readings
}

pub fn CurrentTable.add_note(edit self, at: Size) {
  @above = at
  @follows_reading = false
  @follows_setting = @follows_setting or not messages.is_remark(@lines[at])
  @unbroken = none
  if @since_heading is :nothing { @since_heading = :only_notes }
  if @listed_name is none { @listing = none }  // A listing starts right under its heading.
  @learn_heading(at)
}

fn CurrentTable.learn_heading(edit self, at: Size) {
  evident = headings.evident_columns(@two_lines_to(at))
  is_evident = evident is not none
  titled = (evident else headings.device_columns(@lines[at])) else return
  separator = fields.separator_of(@lines[at])
  frame = frames.of_heading(titled, separator, if is_evident { 2 } else { 1 }) else return
  @listing = if is_evident { none } else { Heading { frame, titled } }
  @listed_name = none
  if not is_evident and titled.size == 2 { return }  // "Device,V2" may only be a name.

  if @headings.size == 2 { _ = @headings.remove(0) }
  @headings.push(Heading { frame, titled })
  @since_heading = :nothing
}

// A heading may be a line of titles and a row of units.
fn CurrentTable.two_lines_to(self, last: Size) -> [Text] { @lines[max(last - 1, 0)..=last] }

// The nearest line below that isn't a filler.
fn CurrentTable.below(self, at: Size) -> Int? {
  at + 1 + (try @shapes[at + 1..].find_where(next => next.form is not :filler))
}

fn CurrentTable.shape_below(self, at: Size) -> Shape? { @shapes[try @below(at)] }

// Why the line `at`, which has this shape, is a reading. It's none if it isn't one.
pub fn CurrentTable.evidence_for(self, at: Size, shape: Shape) -> Evidence? {
  claim if shape.form is :numbers { result is not none }

  has_form = match shape.form {
    :filler | :text => false
    :numbers => true
    :partial => @is_partial_reading(at, shape)
    :labeled => @is_labeled_reading(at, shape)
  }

  if has_form or (shape.has_failed and @is_failed_reading(at)) { return :form }
  if [at - 1, at + 1].any(other => is_garbled(@lines, @shapes, at, other))
      or (@follows_reading and is_torn_by_heading(@lines[at], shape)) {
    return :remnant
  }

  @evidence_in_cells(at)
}

fn CurrentTable.is_partial_reading(self, at: Size, shape: Shape) -> Bool {
  if messages.is_abort(@lines[at]) { return false }
  below = @shape_below(at)
  starts_table = below?.form == :numbers

  // A lone number is a torn reading at the end of a table, but a count or a label before one.
  if shape.width == 1 {
    return (@unbroken is not none and @above == at - 1)
      or (@is_under_heading(at) and not starts_table)
  }

  @is_under_heading(at)
    or (@unbroken is some(last) and could_be_in(shape, last))
    or (below is some(next)
      and starts_table
      and could_be_in(shape, next)
      and shape.width == next.width)
}

fn could_be_in(shape: Shape, table: Shape) -> Bool {
  shape.separator == table.separator
    and (shape.separator is not :spaces or shape.width <= table.width)
}

fn CurrentTable.is_labeled_reading(self, at: Size, shape: Shape) -> Bool {
  below = @shape_below(at)
  goes_on = below is some(next) and next.form is :numbers and next.width == shape.width
  last = @unbroken else return @is_under_heading(at) and (goes_on or below?.form != :numbers)
  shape.separator == last.separator
    and if shape.width == last.width {
      last.form is :labeled or goes_on
    } else {
      last.form is :labeled and starts_like_neighbor(@lines, at)
    }
}

// Whether a line starts like the one above it or the one below.
fn starts_like_neighbor(lines: [Text], at: Size) -> Bool {
  own = fields.split(lines[at]).texts
  [at - 1, at + 1].any(other => {
    lines.get(other) is some(line)
      and fields.split(line).texts is [first, ..]
      and frames.are_alike(own[0], first)
  })
}

fn CurrentTable.is_under_heading(self, at: Size) -> Bool {
  line = @lines[at]
  @unbroken is none
    and @above is some(last)
    and (headings.ends_evidently(@two_lines_to(last))
      or (@since_heading is :nothing and @headings.last()?.frame.fit(fields_of(line)) == :whole))
    and not headings.gives_units(@lines[last], line)
}

fn CurrentTable.is_failed_reading(self, at: Size) -> Bool {
  line = @lines[at]
  number_count = fields_of(line).texts.count(text => cells.is_value(text))

  // It may be the units "N/A,V,mA", or the message "ERR,sweep aborted".
  if number_count == 0 and (headings.ends_evidently(@two_lines_to(at)) or messages.is_abort(line)) {
    return false
  }

  // Among settings, "ERR,0" is one more. But two numbers would be a reading in any other order.
  width = width_of(line)
  if @width_model is some(last)
      and width.fits(width_of(@lines[last]))
      and (number_count >= 2 or not @follows_setting) {
    return true
  }

  next = @next_unfailed[at]
  (@shapes.get(next)?.form == :numbers and width.fits(width_of(@lines[next])))
    or (@above is some(last) and width.fits_heading(@two_lines_to(last)))
    or (@is_all_failed and number_count >= 2)
}

// How many columns a line has, without and with any statuses and blanks at its end.
data Width { separator: Separator, least: Size, most: Int }

fn width_of(line: Str) -> Width {
  split = layout.reading_fields(line)
  Width {
    separator: split.separator,
    least: layout.value_count(line),
    most: split.texts.size + split.padding,
  }
}

fn Width.fits(self, other: Width) -> Bool {
  @separator == other.separator and @least <= other.most and other.least <= @most
}

fn Width.fits_heading(self, lines: [Text]) -> Bool {
  heading = headings.find_evident(lines.map(line => line[..]), @separator, @least) else return false
  @fits(Width {
    separator: fields.split(lines[heading.from]).separator,
    least: heading.columns.count(column => not column.holds_statuses()),
    most: heading.columns.size,
  })
}

// Whether a line is laid out like the whole reading at `other` apart from one stray character, or
// is torn just after the same kind of status, as "NAV+1" is.
fn is_garbled(lines: [Text], shapes: [Shape], at: Size, other: Int) -> Bool {
  model = shapes.get(other) else return false
  if model.form is not :numbers { return false }
  line = lines[at].trim()
  word = leading_word(lines[other].trim())
  if leading_word(line).size != word.size or word == "DataValue" { return false }

  usual = Set.of(lines[other].char_list() + "0123456789+-.".char_list())
  stray_count = line.char_list().count(character => not usual.has(character))
  if shapes[at].width == 1 {
    return other < at
      and stray_count == 0
      and line.get(word.size) is some('+' | '-')
      and word.size > 0
  }

  (shapes[at].separator, shapes[at].width) == (model.separator, model.width)
    and stray_count <= 1
    and fields_of(line).texts.any(text => cells.is_value(text))
    and (model.width > 2 or usual.has(Char(line[0])))
}

fn is_torn_by_heading(line: Str, shape: Shape) -> Bool {
  shape.form is :partial and headings.appended_to(line, () => 2) is not none
}

const word_set = ascii_set_where(c => c is 'A'..='Z' | 'a'..='z' | '#' | '%')

// A comment's mark counts as a word.
fn leading_word(line: Str) -> [u8] {
  line.bytes[..line.bytes.find_where(byte => byte < 0x80 and not word_set.has(byte)) else line.size]
}

// A line that isn't a reading by its form may still have its numbers where the table has them.
fn CurrentTable.evidence_in_cells(self, at: Size) -> Evidence? {
  own = fields_of(@lines[at])
  if is_plainly_a_setting(own.texts) { return none }
  if @headings.last() is some(last) and last.frame.fits_after_status(last.titled, own) {
    return :whole_fit
  }

  below = fields_of(if @below(at) is some(next) { @lines[next][..] } else { "" })
  if @is_listed(own, below) { return :listed_as(own.texts[0]) }

  fit = try (@fit_with_model(own, below)
    else @headings.filter_map(heading => @fit_with_heading(heading.frame, own, below)).last())
  if lists_a_plan(own.texts) { return none }
  if fit is :whole { :whole_fit } else { :remnant }
}

// A lone cell, and a line that starts with N/A or ERR, have rules of their own.
fn is_plainly_a_setting(texts: [Text]) -> Bool {
  [first, _, ..] = texts else return true
  first is "#" | "%"
    or headings.tag_of(first) is not none
    or cells.is_failed(first)
    or texts.any(text => text.ends_with("=") or text.ends_with(":"))
}

// "Start,0,Stop,2" does. With one such word, a line may be a reading with a remark.
fn lists_a_plan(texts: [Text]) -> Bool {
  texts.count(text => text.lower_ascii().words().any(word => plans.topic_of(word) is not none)) >= 2
}

// Any setting has a name and one number, so a listing's names have to be alike, as D1 and D2 are.
fn CurrentTable.is_listed(self, own: Fields, below: Fields) -> Bool {
  listing = @listing else return false
  if not listing.frame.fits_with_one_number(listing.titled, own) { return false }
  if @listed_name is some(last) { return frames.are_alike(own.texts[0], last) }
  listing.frame.fits_with_one_number(listing.titled, below)
    and frames.are_alike(own.texts[0], below.texts[0])
}

// "Range,0,5" fits under "D1,0,1" too, so a name has to be like the model's. A new one will do in a
// table of names, if it comes right after a reading or the next line has it too.
fn CurrentTable.fit_with_model(self, own: Fields, below: Fields) -> frames.Fit? {
  at = try @cell_model
  model = fields.split(@lines[at])
  frame = try frames.of_reading(model)
  fit = try frame.fit(own)
  name = frame.name_in(own)
  is_familiar = frames.are_alike(name, frame.name_in(model))
  is_repeated = frame.name_in(below) == name and frame.fit(below) is not none
  belongs = match fit {
    :whole =>
      is_familiar or (@shapes[at].form is not :numbers and (@follows_reading or is_repeated))
    :in_part => (is_familiar and @follows_reading) or (is_repeated and frame.fit(below) == :whole)
  }

  if belongs { fit } else { none }
}

// A table's first reading is right under its heading, or else is like the line below. After that
// it takes the very same name, since settings such as SMU1 and SMU2 are alike too.
fn CurrentTable.fit_with_heading(self, frame: Frame, own: Fields, below: Fields) -> frames.Fit? {
  fit = try frame.fit(own)
  if fit is :whole and @since_heading is :nothing { return fit }
  next = try frame.fit(below)
  (name, next_name) = (frame.name_in(own), frame.name_in(below))
  is_like_next = if @since_heading is :readings {
    name == next_name
  } else {
    frames.are_alike(name, next_name)
  }

  if is_like_next and (fit is :whole or next is :whole) { fit } else { none }
}
