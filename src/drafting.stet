// The two decisions that shape a block: which heading a stretch of readings stands under, and
// whether the block above goes on with it.
import ./blocks { Note, line_numbers }
import ./cells
import ./columns { Column }
import ./headings { Outline }
import ./layout
import ./messages
import ./quantities
import ./seams { Seam }
import ./stretches { Stretch }

// A block so far, whose cells haven't been read.
pub data Draft { notes: List<Note>, stretches: List<Stretch> }

fn Draft.last_stretch(self) -> read Stretch {
  @stretches.last() else panic("a draft starts with a stretch")
}

// Works out the columns of the readings on `from..to`, and marks their heading among the `notes`
// that lie between them and the `draft` above.
pub fn read_stretch(
  edit notes: List<Note>,
  draft: (read Draft)?,
  lines: [Text],
  from: Size,
  to: Size,
) -> Stretch {
  claim result.from == from and result.to == to
  claim line_numbers(notes) == line_numbers(old notes)

  texts = notes.map(note => text_for_heading(lines, note.line - 1))
  widths = lines[from..to].map(line => layout.value_count(line)).sorted()
  table = outline_of(lines[from..to], widths, texts, draft)
  earlier = draft?.stretches.last()?.columns else []
  continued = Stretch { from, to, width: table.width, columns: earlier, has_heading: false }

  if notes.is_empty()
      and heading_in_line_above(lines, from) is some(titles)
      and headings.find_evident([titles], table.separator, table.width) is some(heading) {
    return Stretch { ..continued, columns: heading.columns, has_heading: true }
  }

  chosen = headings.choose(texts, table, heading => {
    table.fits_earlier
      and draft?.passes_over(heading.columns, notes[heading.from].text, continued, lines) == true
  })

  if chosen is some(heading) {
    notes[heading.from].is_heading = true
    notes[heading.to - 1].is_heading = true
    return Stretch { ..continued, columns: heading.columns, has_heading: true }
  }

  // With no heading, the last one still holds, unless this is plainly another table.
  if table.fits_earlier or draft?.explains_as_damage(widths, notes) == true { return continued }
  Stretch { ..continued, columns: List.filled_by(table.width, at => columns.unnamed(at)) }
}

// Trimming would move the units in a row that starts with blank cells.
fn text_for_heading(lines: [Text], at: Int) -> Str {
  line = lines[at][..]
  if headings.is_inset_row(lines[max(at - 1, 0)], line) { line } else { line.trim() }
}

// The titles that were appended to the torn reading above this line.
pub fn heading_in_line_above(lines: [Text], at: Size) -> Str? {
  headings.appended_to(try lines.get(at - 1), () => layout.value_count(lines[at]))
}

// `widths` are those of the `rows`, sorted, and `texts` are the notes above them.
fn outline_of(rows: [Text], widths: [Size], texts: [Str], draft: (read Draft)?) -> Outline {
  first = layout.reading_fields(rows[0])
  separator = first.separator
  has_names = first.texts is [text, ..] and not cells.is_value(text) and not cells.is_failed(text)

  // The median, so that a damaged line doesn't cost the others their heading. In a tie it's the
  // wider, unless only the other has a heading.
  (narrower, wider) = (widths[(widths.size - 1) / 2], widths[widths.size / 2])
  width = [wider, narrower].first_where(tried => {
    narrower == wider or headings.find_evident(texts, separator, tried) is not none
  }) else wider

  fits_earlier = draft?.last_stretch().is_as_wide_as(rows, separator, width) == true
    or draft?.last_stretch().width == narrower  // One of two may be damaged.
  Outline { separator, width, has_names, fits_earlier }
}

// Whether readings of other widths are this table's, damaged. One line alone is. So are several, if
// the heading was repeated above them and one of them fits it.
fn Draft.explains_as_damage(self, widths: [Size], notes: [Note]) -> Bool {
  (widths.size == 1 and not @last_stretch().columns.is_empty())
    or (widths.has(@last_stretch().width)
      and notes.any(note => @notes.any(seen => seen.is_heading and seen.text == note.text)))
}

// Whether a line that could be titles is really a damaged reading. With no units, it may also be a
// message in the middle of a sweep, or an earlier setting with a new value.
fn Draft.passes_over(self, titled: [Column], text: Str, next: Stretch, lines: [Text]) -> Bool {
  if titled == next.columns or headings.has_only_titles(text) { return false }

  seam = Seam { above: @stretches, next, lines }
  is_remark = messages.is_remark(text)
  may_be_damaged = is_remark or titled.first()?.is_just_voltage_or_current() != true
  if may_be_damaged and seam.is_damaged_reading(text) { return true }
  if titled.any(column => not column.unit.base.is_empty()) { return false }

  (is_remark and seam.sweep_goes_on(interruption_by(titled)))
    or @notes.any(note => not note.is_heading and headings.is_same_setting(note.text, text))
}

// "Vg Capacitance" is hardly a message, though its table may start where a sweep would set out.
fn interruption_by(titled: [Column]) -> seams.Interruption {
  may_be_sentence = titled is [first, ..] and not quantities.is_standard_symbol(first.name)
  if may_be_sentence { :possible_heading } else { :likely_heading }
}

// `notes` are the lines between the two.
pub fn Draft.goes_on_with(self, next: Stretch, notes: [Note], lines: [Text]) -> Bool {
  last = @last_stretch()
  if columns.titles(next.columns) != columns.titles(last.columns) { return false }
  if last.to == next.from { return false }  // The heading was appended to a torn line.

  // A return that was aborted just short of its start would seem to go on into the next run.
  seam = Seam { above: @stretches, next, lines }
  heading_at = notes.find_where(note => note.is_heading) else notes.size
  if notes[..heading_at].any(note => messages.is_abort(note.text))
      and (next.has_heading or not seam.sweep_goes_on(:abort)) {
    return false
  }

  // A message or a page's header in the middle of a sweep doesn't end it, but a new setting does.
  others = notes.filter(note => not note.is_heading)
  others.is_empty()
    or (seam.sweep_goes_on(:message) and not others.any(note => @is_new_setting(note)))
}

fn Draft.is_new_setting(self, note: Note) -> Bool {
  not messages.is_remark(note.text) and not @notes.any(seen => seen.text == note.text)
}
