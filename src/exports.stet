// Reads an export's blocks, with its damaged lines repaired.
import ./blocks { Block, Export, Reading }
import ./cells { Cell }
import ./fields
import ./layout
import ./repairs
import ./schedules { Schedule }

pub fn read(lines: [Text], swept_name: Str?, by_hand: Schedule? = none) -> Export {
  // Each line is still one reading or one note, in order, and a repair only ever makes a reading.
  claim any final: List<layout.Kind> {
    has_more_readings(final, layout.classify(lines)) and is_grouped_by(result, final)
  }

  // A reading has the cells of its own line as it was written, unless it says that it was repaired.
  claim every block in result.blocks { are_read_or_repaired(block.readings, lines) }

  // Only a line that was found to be damaged is let off.
  claim every block in result.blocks {
    every reading in block.readings {
      blocks.is_read_from(reading, lines)
        or repairs.find(blocks.find(lines).blocks, lines, swept_name, by_hand)
          .any(repair => repair.line == reading.line)
    }
  }

  var kinds = layout.classify(lines)
  export = blocks.group(lines, kinds)
  found = repairs.find(export.blocks, lines, swept_name, by_hand)
  if found.is_empty() { return export }

  // A damaged line split its block, so the blocks are found again with a whole line in its place.
  var mended = copy lines, marks = Map<Int, List<Text>>()
  for repair in found {
    invariant has_more_readings(kinds, layout.classify(lines))
    invariant differs_only_at(mended, lines, marks)
    invariant every line, _ in marks { found.any(listed => listed.line == line) }

    at = repair.line - 1
    above = kinds[..at].find_last_where(kind => kind is :reading) else panic("it's inside a pass")
    mended[at] = fields.join(repair.salvage.texts, fields.split(mended[above]).separator)
    kinds[at] = :reading
    marks[repair.line] = repair.salvage.marks
  }

  var whole = blocks.group(mended, kinds)
  note_all_damage(edit whole.blocks, lines, marks)
  whole
}

// A repaired reading quotes its own line.
spec fn are_read_or_repaired(readings: [Reading], lines: [Text]) -> Bool {
  every reading in readings {
    blocks.is_read_from(reading, lines) or quotes_its_line(reading, lines)
  }
}

spec fn quotes_its_line(reading: Reading, lines: [Text]) -> Bool {
  1 <= reading.line <= lines.size and reading.damaged_line == lines[reading.line - 1].trim()
}

spec fn differs_only_at(mended: [Text], lines: [Text], marks: Map<Int, List<Text>>) -> Bool {
  mended.size == lines.size
    and every at in 0..lines.size { marks.has(at + 1) or mended[at] == lines[at] }
}

spec fn are_read_or_listed(
  readings: [Reading],
  lines: [Text],
  marks: Map<Int, List<Text>>,
) -> Bool {
  every reading in readings {
    marks.has(reading.line) or blocks.is_read_from(reading, lines)
  }
}

spec fn has_more_readings(kinds: [layout.Kind], before: [layout.Kind]) -> Bool {
  kinds.size == before.size and every at, kind in kinds { kind == before[at] or kind is :reading }
}

spec fn is_grouped_by(export: Export, kinds: [layout.Kind]) -> Bool {
  export.blocks.flat_map(block => blocks.lines_in(block)) == blocks.lines_of_kind(kinds, :reading)
    and blocks.note_lines(export) == blocks.lines_of_kind(kinds, :other)
}

// `marks` has an entry for each line that was repaired.
fn note_all_damage(edit found: List<Block>, lines: [Text], marks: Map<Int, List<Text>>) {
  proved require every block in found { are_read_or_listed(block.readings, lines, marks) }
  claim every block in found {
    are_read_or_repaired(block.readings, lines) and are_read_or_listed(block.readings, lines, marks)
  }

  claim found.flat_map(block => blocks.lines_in(block))
    == (old found).flat_map(block => blocks.lines_in(block))
  claim found.flat_map(block => blocks.line_numbers(block.notes))
    == (old found).flat_map(block => blocks.line_numbers(block.notes))

  for edit block in found { note_damage_in(edit block, lines, marks) }
}

fn note_damage_in(edit block: Block, lines: [Text], marks: Map<Int, List<Text>>) {
  proved require are_read_or_listed(block.readings, lines, marks)
  claim are_read_or_repaired(block.readings, lines)
    and are_read_or_listed(block.readings, lines, marks)
  claim blocks.lines_in(block) == blocks.lines_in(old block) and block.notes == (old block).notes

  status_column = block.columns.find_where(column => column.holds_statuses())
  for edit reading in block.readings {
    if marks.get(reading.line) is some(own) {
      text = lines[reading.line - 1].trim()
      note_damage(edit reading, text, own, status_column)
    }
  }
}

fn note_damage(edit reading: Reading, text: Str, marks: [Text], status_column: Size?) {
  claim reading.line == (old reading).line

  reading.damaged_line = text
  at = status_column else (reading.cells.size - 1)
  reading.cells.grow_to(at + 1, Cell { value: :blank })
  reading.cells[at].status.extend(marks)
}
