// Separates an export into blocks. A block is a table of readings that were taken with the same
// columns and settings. It goes on past blank lines and repeats of its heading.
import ./cells { Cell }
import ./columns { Column }
import ./drafting { Draft }
import ./layout
import ./messages
import ./names { Names }
import ./stretches { Stretch, read_cells }

// `line` counts from 1. A torn line has fewer cells than its block has columns. A short last line
// with no line ending `may_be_torn`, even if it looks whole, since 1.5E-12 becomes 1.5E-1.
// A reading that was repaired has its `damaged_line` as it was written.
pub data Reading {
  line: Int,
  cells: List<Cell>,
  follows_heading: Bool = false,
  may_be_torn: Bool = false,
  damaged_line: Text? = none,
}

pub fn Reading.is_at_limit(self) -> Bool { @cells.any(cell => cell.is_at_limit()) }

// The message may be a status, or have been written onto a torn line. A text that the reading above
// has too is a name.
pub fn ends_with_abort(readings: [Reading]) -> Bool {
  last = readings.last() else return false
  above = readings.get(readings.size - 2)
  any at, cell in last.cells {
    cell.value is :text(text) and messages.is_abort(text) and above?.cells.get(at) != cell
  }
}

// A line that isn't a reading.
pub data Note { line: Int, text: Text, is_heading: Bool = false }

// Which of the tests under the same titles a block is. `stacked_tests.divide` tells them apart.
pub type WhichTest = only | first | later

// The columns are as the first heading gave them, but the values have been converted already.
// `notes` are the lines that led up to the block or interrupted it. `titled` are the same columns
// before any took a unit from its cells. It has no `names` until `samples.divide` gives them.
pub data Block {
  columns: List<Column>,
  titled: List<Column> = [],
  notes: List<Note>,
  readings: List<Reading>,
  names: Names = Names {},
  which_test: WhichTest = :only,
}

// Begins a new piece at each reading that `is_apart` from the first of the piece so far. A note
// goes with the reading below it.
pub fn Block.divide(take self, is_apart: fn(Reading, Reading) -> Bool) -> List<Block> {
  claim readings_in(result) == (old self).readings
  claim every piece in result { piece.names == (old self).names }
  claim every piece in result {
    piece.readings.size > 0
      and every at in 1..piece.readings.size { not is_apart(piece.readings[0], piece.readings[at]) }
  }

  Block { columns: named, titled, notes, readings, names, .. } = take self
  var pieces = List<Block>(), noted = 0
  for at, reading in take readings {
    // This keeps the proof quick.
    invariant readings_in(pieces) == (old self).readings[..at]

    from = noted
    while noted < notes.size and notes[noted].line < reading.line { noted += 1 }

    if edit pieces.last() is some(piece) and not is_apart(piece.readings[0], reading) {
      piece.notes.extend(notes[from..noted])
      piece.readings.push(reading)
    } else {
      pieces.push(Block {
        columns: named,
        titled,
        notes: notes[from..noted],
        readings: [reading],
        names,
      })
    }
  }

  pieces
}

pub spec fn readings_in(found: [Block]) -> [Reading] { found.flat_map(block => block.readings) }

pub data Export { blocks: List<Block>, last_notes: List<Note> }

// All the lines that are neither readings nor fillers, in order.
pub fn Export.notes(self) -> List<Note> {
  claim line_numbers(result) == note_lines(self)

  @blocks.flat_map(block => copy block.notes) + @last_notes
}

pub spec fn line_numbers(notes: [Note]) -> [Int] { notes.map(note => note.line) }

pub spec fn note_lines(export: Export) -> [Int] {
  export.blocks.flat_map(block => line_numbers(block.notes)) + line_numbers(export.last_notes)
}

pub spec fn lines_in(block: Block) -> [Int] { block.readings.map(reading => reading.line) }

pub spec fn are_read_from(readings: [Reading], lines: [Text]) -> Bool {
  every reading in readings { is_read_from(reading, lines) }
}

pub spec fn is_read_from(reading: Reading, lines: [Text]) -> Bool {
  opaque
  1 <= reading.line <= lines.size
    and reading.damaged_line is none
    and are_cells_of(reading.cells, lines[reading.line - 1])
}

spec fn are_cells_of(found: [Cell], line: Str) -> Bool {
  opaque
  any titled: List<Column> { found == read_cells(line, titled) }
}

// The numbers of the lines of one kind, counting from 1.
pub spec fn lines_of_kind(kinds: [layout.Kind], wanted: layout.Kind) -> [Int] {
  claim every line in result { 1 <= line <= kinds.size and kinds[line - 1] == wanted }
  claim every at, kind in kinds {
    if kind == wanted { result.has(at + 1) }
  }

  claim every later in 0..result.size {
    every at in 0..later { result[at] < result[later] }
  }

  last = kinds.last() else return []
  lines_of_kind(kinds[..kinds.size - 1], wanted) + if last == wanted { [kinds.size] } else { [] }
}

spec fn covered(stretches: [Stretch]) -> [Int] {
  stretches.flat_map(stretch => range_list(stretch.from + 1, stretch.to + 1))
}

spec fn drafted_readings(drafts: [Draft]) -> [Int] {
  drafts.flat_map(draft => covered(draft.stretches))
}

spec fn drafted_notes(drafts: [Draft]) -> [Int] {
  drafts.flat_map(draft => line_numbers(draft.notes))
}

proof fn same_kind(
  kinds: [layout.Kind],
  from: Int,
  to: Int,
  kind: layout.Kind,
  wanted: layout.Kind,
) {
  require 0 <= from <= to <= kinds.size, every at in from..to { kinds[at] == kind }
  claim lines_of_kind(kinds[..to], wanted)
    == lines_of_kind(kinds[..from], wanted)
      + if kind == wanted { range_list(from + 1, to + 1) } else { [] }
  decreases to

  if from < to { same_kind(kinds, from, to - 1, kind, wanted) }
}

// The last of `lines` is what follows the last line ending, so it's usually empty.
pub fn find(lines: [Text]) -> Export { group(lines, layout.classify(lines)) }

// `kinds` says what each line is.
pub fn group(lines: [Text], kinds: [layout.Kind]) -> Export {
  // Each line that's classed as a reading is one reading of one block, in order and with its
  // number.
  claim result.blocks.flat_map(block => lines_in(block)) == lines_of_kind(kinds, :reading)

  // Its cells are those of the line whose number it has.
  claim every block in result.blocks { are_read_from(block.readings, lines) }

  // Each other line is one note, unless it's a filler.
  claim note_lines(result) == lines_of_kind(kinds, :other)

  var drafts = List<Draft>(), notes = List<Note>(), from = 0
  while from < kinds.size {
    invariant drafted_readings(drafts) == lines_of_kind(kinds[..from], :reading)
    invariant drafted_notes(drafts) + line_numbers(notes) == lines_of_kind(kinds[..from], :other)

    to = end_of_stretch(kinds, lines, from)
    proof same_kind(kinds, from, to, kinds[from], :reading)
    proof same_kind(kinds, from, to, kinds[from], :other)
    match kinds[from] {
      :filler => {}
      :other => notes.append(notes_on(lines, from, to))
      :reading => add_stretch(edit drafts, replace(edit notes, []), lines, from, to)
    }

    from = to
  }

  Export { blocks: finish_all(drafts, lines), last_notes: notes }
}

fn end_of_stretch(kinds: [layout.Kind], lines: [Text], from: Size) -> Size {
  require from < kinds.size
  claim from < result <= kinds.size and every at in from..result { kinds[at] == kinds[from] }

  for to in from + 1..kinds.size {
    if kinds[to] != kinds[from]
        or (kinds[to] is :reading and drafting.heading_in_line_above(lines, to) is not none) {
      return to
    }
  }

  kinds.size
}

fn finish_all(drafts: [Draft], lines: [Text]) -> List<Block> {
  claim result.flat_map(block => lines_in(block)) == drafted_readings(drafts)
  claim result.flat_map(block => line_numbers(block.notes)) == drafted_notes(drafts)
  claim every block in result { are_read_from(block.readings, lines) }

  var found = List<Block>()
  for draft in drafts { found.push(finish(draft, lines)) }

  found
}

fn notes_on(lines: [Text], from: Size, to: Size) -> List<Note> {
  require from <= to
  claim line_numbers(result) == range_list(from + 1, to + 1)

  List.filled_by(to - from, at => Note { line: from + at + 1, text: lines[from + at].trim() })
}

fn add_stretch(
  edit drafts: List<Draft>,
  take notes: List<Note>,
  lines: [Text],
  from: Size,
  to: Size,
) {
  claim drafted_readings(drafts) == drafted_readings(old drafts) + range_list(from + 1, to + 1)
  claim drafted_notes(drafts) == drafted_notes(old drafts) + line_numbers(old notes)

  stretch = drafting.read_stretch(edit notes, drafts.last(), lines, from, to)
  if edit drafts.last() is some(draft) and draft.goes_on_with(stretch, notes, lines) {
    draft.notes.append(notes)
    draft.stretches.push(stretch)
  } else {
    drafts.push(Draft { notes, stretches: [stretch] })
  }
}

fn finish(draft: Draft, lines: [Text]) -> Block {
  claim lines_in(result) == covered(draft.stretches) and result.notes == draft.notes
  claim are_read_from(result.readings, lines)

  named = stretches.columns_with_units(draft.stretches, lines)
  var readings = List<Reading>()
  for done, stretch in draft.stretches {
    invariant readings.map(reading => reading.line) == covered(draft.stretches[..done])

    var shifted = copy named
    for at, column in stretch.columns { shifted[at].unit.shift = column.unit.shift }
    read_into(edit readings, stretch, lines, shifted)
  }

  Block { columns: named, titled: draft.stretches[0].columns, notes: draft.notes, readings }
}

fn read_into(edit readings: List<Reading>, stretch: Stretch, lines: [Text], titled: List<Column>) {
  claim readings.map(reading => reading.line)
    == (old readings).map(reading => reading.line) + range_list(stretch.from + 1, stretch.to + 1)
  claim if are_read_from(old readings, lines) { are_read_from(readings, lines) }

  for at in stretch.from..stretch.to { readings.push(read_line(stretch, lines, at, titled)) }
}

fn read_line(stretch: Stretch, lines: [Text], at: Size, titled: List<Column>) -> Reading {
  claim result.line == at + 1 and is_read_from(result, lines)

  Reading {
    line: at + 1,
    cells: read_cells(lines[at], titled),
    follows_heading: stretch.has_heading and at == stretch.from,
    may_be_torn: at == lines.size - 1 and at > stretch.from and lines[at].size < lines[at - 1].size,
  }
}
