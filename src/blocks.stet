// Separates an export into blocks. A block is a table of readings that were taken with the same
// columns and settings. It goes on past blank lines and repeats of its heading.
import ./cells { Cell }
import ./columns { Column }
import ./fields { Separator }
import ./headings
import ./layout
import ./messages
import ./names { Names }
import ./quantities
import ./seams { Seam }
import ./stretches { Stretch, read_cells }

// `line` counts from 1. A torn line has fewer cells than its block has columns. A short last line
// with no line ending `may_be_torn`, even if it looks whole, since 1.5E-12 becomes 1.5E-1.
// A reading that was repaired has its `damaged_line` as it was written.
pub data Reading {
  line: Int,
  cells: List<Cell>,
  follows_heading: Bool = false,
  may_be_torn: Bool = false,
  damaged_line: Text? = none,
}

pub fn Reading.is_at_limit(self) -> Bool { @cells.any(cell => cell.is_at_limit()) }

// The message may be a status, or have been written onto a torn line. A text that the reading above
// has too is a name.
pub fn ends_with_abort(readings: [Reading]) -> Bool {
  last = readings.last() else return false
  above = readings.get(readings.size - 2)
  any at, cell in last.cells {
    cell.value is :text(text) and messages.is_abort(text) and above?.cells.get(at) != cell
  }
}

// A line that isn't a reading.
pub data Note { line: Int, text: Text, is_heading: Bool = false }

// Which of the tests under the same titles a block is. `stacked_tests.divide` tells them apart.
pub type WhichTest = only | first | later

// The columns are as the first heading gave them, but the values have been converted already.
// `notes` are the lines that led up to the block or interrupted it. `titled` are the same columns
// before any took a unit from its cells. It has no `names` until `samples.divide` gives them.
pub data Block {
  columns: List<Column>,
  titled: List<Column> = [],
  notes: List<Note>,
  readings: List<Reading>,
  names: Names = Names {},
  which_test: WhichTest = :only,
}

// Begins a new piece at each reading that `is_apart` from the first of the piece so far. A note
// goes with the reading below it.
pub fn Block.divide(take self, is_apart: fn(Reading, Reading) -> Bool) -> List<Block> {
  claim readings_in(result) == (old self).readings
  claim every piece in result { piece.names == (old self).names }
  claim every piece in result {
    piece.readings.size > 0
      and every at in 1..piece.readings.size { not is_apart(piece.readings[0], piece.readings[at]) }
  }

  Block { columns: named, titled, notes, readings, names, .. } = take self
  var pieces = List<Block>(), noted = 0
  for at, reading in take readings {
    // This keeps the proof quick.
    invariant readings_in(pieces) == (old self).readings[..at]

    from = noted
    while noted < notes.size and notes[noted].line < reading.line { noted += 1 }

    if edit pieces.last() is some(piece) and not is_apart(piece.readings[0], reading) {
      piece.notes.extend(notes[from..noted])
      piece.readings.push(reading)
    } else {
      pieces.push(Block {
        columns: named,
        titled,
        notes: notes[from..noted],
        readings: [reading],
        names,
      })
    }
  }

  pieces
}

pub spec fn readings_in(found: [Block]) -> [Reading] { found.flat_map(block => block.readings) }

pub data Export { blocks: List<Block>, last_notes: List<Note> }

// All the lines that are neither readings nor fillers, in order.
pub fn Export.notes(self) -> List<Note> {
  claim line_numbers(result) == note_lines(self)

  @blocks.flat_map(block => copy block.notes) + @last_notes
}

pub spec fn line_numbers(notes: [Note]) -> [Int] { notes.map(note => note.line) }

pub spec fn note_lines(export: Export) -> [Int] {
  export.blocks.flat_map(block => line_numbers(block.notes)) + line_numbers(export.last_notes)
}

pub spec fn lines_in(block: Block) -> [Int] { block.readings.map(reading => reading.line) }

pub spec fn are_read_from(readings: [Reading], lines: [Text]) -> Bool {
  every reading in readings { is_read_from(reading, lines) }
}

pub spec fn is_read_from(reading: Reading, lines: [Text]) -> Bool {
  opaque
  1 <= reading.line <= lines.size
    and reading.damaged_line is none
    and are_cells_of(reading.cells, lines[reading.line - 1])
}

spec fn are_cells_of(found: [Cell], line: Str) -> Bool {
  opaque
  any titled: List<Column> { found == read_cells(line, titled) }
}

// The numbers of the lines of one kind, counting from 1.
pub spec fn lines_of_kind(kinds: [layout.Kind], wanted: layout.Kind) -> [Int] {
  claim every line in result { 1 <= line <= kinds.size and kinds[line - 1] == wanted }
  claim every at, kind in kinds {
    if kind == wanted { result.has(at + 1) }
  }

  claim every later in 0..result.size {
    every at in 0..later { result[at] < result[later] }
  }

  last = kinds.last() else return []
  lines_of_kind(kinds[..kinds.size - 1], wanted) + if last == wanted { [kinds.size] } else { [] }
}

data Draft { notes: List<Note>, stretches: List<Stretch> }

spec fn covered(stretches: [Stretch]) -> [Int] {
  stretches.flat_map(stretch => range_list(stretch.from + 1, stretch.to + 1))
}

spec fn drafted_readings(drafts: [Draft]) -> [Int] {
  drafts.flat_map(draft => covered(draft.stretches))
}

spec fn drafted_notes(drafts: [Draft]) -> [Int] {
  drafts.flat_map(draft => line_numbers(draft.notes))
}

proof fn same_kind(
  kinds: [layout.Kind],
  from: Int,
  to: Int,
  kind: layout.Kind,
  wanted: layout.Kind,
) {
  require 0 <= from <= to <= kinds.size, every at in from..to { kinds[at] == kind }
  claim lines_of_kind(kinds[..to], wanted)
    == lines_of_kind(kinds[..from], wanted)
      + if kind == wanted { range_list(from + 1, to + 1) } else { [] }
  decreases to

  if from < to { same_kind(kinds, from, to - 1, kind, wanted) }
}

// The last of `lines` is what follows the last line ending, so it's usually empty.
pub fn find(lines: [Text]) -> Export { group(lines, layout.classify(lines)) }

// `kinds` says what each line is.
pub fn group(lines: [Text], kinds: [layout.Kind]) -> Export {
  // Each line that's classed as a reading is one reading of one block, in order and with its
  // number.
  claim result.blocks.flat_map(block => lines_in(block)) == lines_of_kind(kinds, :reading)

  // Its cells are those of the line whose number it has.
  claim every block in result.blocks { are_read_from(block.readings, lines) }

  // Each other line is one note, unless it's a filler.
  claim note_lines(result) == lines_of_kind(kinds, :other)

  var drafts = List<Draft>(), notes = List<Note>(), from = 0
  while from < kinds.size {
    invariant drafted_readings(drafts) == lines_of_kind(kinds[..from], :reading)
    invariant drafted_notes(drafts) + line_numbers(notes) == lines_of_kind(kinds[..from], :other)

    to = end_of_stretch(kinds, lines, from)
    proof same_kind(kinds, from, to, kinds[from], :reading)
    proof same_kind(kinds, from, to, kinds[from], :other)
    match kinds[from] {
      :filler => {}
      :other => notes.append(notes_on(lines, from, to))
      :reading => add_stretch(edit drafts, replace(edit notes, []), lines, from, to)
    }

    from = to
  }

  Export { blocks: finish_all(drafts, lines), last_notes: notes }
}

fn end_of_stretch(kinds: [layout.Kind], lines: [Text], from: Size) -> Size {
  require from < kinds.size
  claim from < result <= kinds.size and every at in from..result { kinds[at] == kinds[from] }

  for to in from + 1..kinds.size {
    if kinds[to] != kinds[from]
        or (kinds[to] is :reading and heading_in_line_above(lines, to) is not none) {
      return to
    }
  }

  kinds.size
}

fn heading_in_line_above(lines: [Text], at: Size) -> Str? {
  headings.appended_to(try lines.get(at - 1), () => layout.value_count(lines[at]))
}

fn finish_all(drafts: [Draft], lines: [Text]) -> List<Block> {
  claim result.flat_map(block => lines_in(block)) == drafted_readings(drafts)
  claim result.flat_map(block => line_numbers(block.notes)) == drafted_notes(drafts)
  claim every block in result { are_read_from(block.readings, lines) }

  var found = List<Block>()
  for draft in drafts { found.push(finish(draft, lines)) }

  found
}

fn notes_on(lines: [Text], from: Size, to: Size) -> List<Note> {
  require from <= to
  claim line_numbers(result) == range_list(from + 1, to + 1)

  List.filled_by(to - from, at => Note { line: from + at + 1, text: lines[from + at].trim() })
}

fn add_stretch(
  edit drafts: List<Draft>,
  take notes: List<Note>,
  lines: [Text],
  from: Size,
  to: Size,
) {
  claim drafted_readings(drafts) == drafted_readings(old drafts) + range_list(from + 1, to + 1)
  claim drafted_notes(drafts) == drafted_notes(old drafts) + line_numbers(old notes)

  stretch = read_stretch(edit notes, drafts.last(), lines, from, to)
  if edit drafts.last() is some(draft) and draft.goes_on_with(stretch, notes, lines) {
    draft.notes.append(notes)
    draft.stretches.push(stretch)
  } else {
    drafts.push(Draft { notes, stretches: [stretch] })
  }
}

// Works out the columns of the readings on `from..to`, and marks their heading among the notes.
fn read_stretch(
  edit notes: List<Note>,
  draft: (read Draft)?,
  lines: [Text],
  from: Size,
  to: Size,
) -> Stretch {
  claim result.from == from and result.to == to
  claim line_numbers(notes) == line_numbers(old notes)

  // A note's text was trimmed, which would move the units in such a row.
  texts = notes.map(note => {
    line = lines[note.line - 1][..]
    if headings.is_inset_row(lines[max(note.line - 2, 0)], line) { line } else { line.trim() }
  })

  // The median, so that a damaged line doesn't cost the others their heading. In a tie it's the
  // wider, unless only the other has a heading.
  widths = lines[from..to].map(line => layout.value_count(line)).sorted()
  (narrower, wider) = (widths[(widths.size - 1) / 2], widths[widths.size / 2])
  first = layout.reading_fields(lines[from])
  separator = first.separator
  has_names = first.texts is [text, ..] and not cells.is_value(text) and not cells.is_failed(text)
  width = [wider, narrower].first_where(tried => {
    narrower == wider or headings.find(texts, separator, tried) is not none
  }) else wider

  if notes.is_empty()
      and heading_in_line_above(lines, from) is some(titles)
      and headings.find([titles], separator, width) is some(heading) {
    return Stretch { from, to, width, columns: heading.columns, has_heading: true }
  }

  previous = draft?.stretches.last()?.columns else []
  fits_previous = draft?.last_stretch().is_as_wide_as(lines[from..to], separator, width) == true
    or draft?.last_stretch().width == narrower  // One of two may be damaged.
  continued = Stretch { from, to, width, columns: previous, has_heading: false }
  guesses = [
    headings.find_or_guess(texts, separator, width, fits_previous),
    headings.find_among_settings(texts, separator, width, has_names),
  ]
  for guess in guesses {
    heading = guess else continue
    if fits_previous
        and draft is some(above)
        and above.passes_over(heading.columns, notes[heading.from].text, continued, lines) {
      continue
    }

    notes[heading.from].is_heading = true
    notes[heading.to - 1].is_heading = true
    return Stretch { from, to, width, columns: heading.columns, has_heading: true }
  }

  // With no heading, the last one still holds, unless this is plainly another table.
  if fits_previous or (to - from == 1 and not previous.is_empty()) { return continued }

  // It isn't if that heading was repeated, and not every line below it is damaged.
  if draft is some(above)
      and widths.has(above.last_stretch().width)
      and notes.any(note => above.notes.any(seen => seen.is_heading and seen.text == note.text)) {
    return continued
  }

  Stretch {
    from,
    to,
    width,
    columns: List.filled_by(width, at => columns.unnamed(at)),
    has_heading: false,
  }
}

// Whether a line that could be titles with no units is only a message in the middle of a sweep, or
// an earlier setting with a new value. A damaged reading can look like titles too.
fn Draft.passes_over(self, titled: [Column], text: Str, next: Stretch, lines: [Text]) -> Bool {
  if titled == next.columns or headings.has_only_titles(text) { return false }
  has_numbered_titles =
    titled.first()?.is_just_voltage_or_current() == true and not messages.is_remark(text)
  seam = Seam { above: @stretches, next, lines }
  if not has_numbered_titles and seam.is_damaged_reading(text) { return true }
  if titled.any(column => not column.unit.base.is_empty()) { return false }

  // "Vg Capacitance" is no message, though its table may start where a sweep would set out.
  may_be_sentence = titled is [first, ..] and not quantities.is_standard_symbol(first.name)
  (messages.is_remark(text)
      and seam.sweep_goes_on(if may_be_sentence { :possible_heading } else { :likely_heading }))
    or @notes.any(note => not note.is_heading and headings.is_same_setting(note.text, text))
}

fn Draft.last_stretch(self) -> read Stretch {
  @stretches.last() else panic("a draft starts with a stretch")
}

fn Draft.goes_on_with(self, next: Stretch, notes: [Note], lines: [Text]) -> Bool {
  last = @last_stretch()
  if columns.titles(next.columns) != columns.titles(last.columns) { return false }
  if last.to == next.from { return false }  // The heading was appended to a torn line.

  // A return that was aborted just short of its start would seem to go on into the next run.
  seam = Seam { above: @stretches, next, lines }
  heading_at = notes.find_where(note => note.is_heading) else notes.size
  if notes[..heading_at].any(note => messages.is_abort(note.text))
      and (next.has_heading or not seam.sweep_goes_on(:abort)) {
    return false
  }

  // A message or a page's header in the middle of a sweep doesn't end it, but a new setting does.
  others = notes.filter(note => not note.is_heading)
  others.is_empty()
    or (seam.sweep_goes_on(:message)
      and others.all(
        note => messages.is_remark(note.text) or @notes.any(seen => seen.text == note.text)
      ))
}

fn finish(draft: Draft, lines: [Text]) -> Block {
  claim lines_in(result) == covered(draft.stretches) and result.notes == draft.notes
  claim are_read_from(result.readings, lines)

  named = stretches.columns_with_units(draft.stretches, lines)
  var readings = List<Reading>()
  for done, stretch in draft.stretches {
    invariant readings.map(reading => reading.line) == covered(draft.stretches[..done])

    var shifted = copy named
    for at, column in stretch.columns { shifted[at].unit.shift = column.unit.shift }
    read_into(edit readings, stretch, lines, shifted)
  }

  Block { columns: named, titled: draft.stretches[0].columns, notes: draft.notes, readings }
}

fn read_into(edit readings: List<Reading>, stretch: Stretch, lines: [Text], titled: List<Column>) {
  claim readings.map(reading => reading.line)
    == (old readings).map(reading => reading.line) + range_list(stretch.from + 1, stretch.to + 1)
  claim if are_read_from(old readings, lines) { are_read_from(readings, lines) }

  for at in stretch.from..stretch.to { readings.push(read_line(stretch, lines, at, titled)) }
}

fn read_line(stretch: Stretch, lines: [Text], at: Size, titled: List<Column>) -> Reading {
  claim result.line == at + 1 and is_read_from(result, lines)

  Reading {
    line: at + 1,
    cells: read_cells(lines[at], titled),
    follows_heading: stretch.has_heading and at == stretch.from,
    may_be_torn: at == lines.size - 1 and at > stretch.from and lines[at].size < lines[at - 1].size,
  }
}
