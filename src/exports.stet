// Reads an export's blocks, with its damaged lines repaired.
import ./blocks { Block, Export, Reading }
import ./cells { Cell }
import ./columns { Column }
import ./fields { Separator }
import ./layout
import ./repairs { Repair }

pub fn read(lines: [Text], swept_name: Str?) -> Export {
  // Each line is still one reading or one note, in order, and a repair only ever makes a reading.
  claim any final: List<layout.Kind> {
    has_more_readings(final, layout.classify(lines)) and is_grouped_by(result, final)
  }

  var kinds = layout.classify(lines)
  export = blocks.group(lines, kinds)
  found = repairs.find(export.blocks, lines, swept_name)
  if found.is_empty() { return export }

  // A damaged line split its block, so the blocks are found again with a whole line in its place.
  var mended = copy lines
  for repair in found {
    invariant has_more_readings(kinds, layout.classify(lines))

    at = repair.line - 1
    above = kinds[..at].find_last_where(kind => kind is :reading) else panic("it's inside a pass")
    mended[at] = fields.join(repair.salvage.texts, fields.split(mended[above]).separator)
    kinds[at] = :reading
  }

  var whole = blocks.group(mended, kinds)
  note_all_damage(
    edit whole.blocks,
    lines,
    Map.of(found, repair => (repair.line, copy repair.salvage.marks)),
  )
  whole
}

spec fn has_more_readings(kinds: [layout.Kind], before: [layout.Kind]) -> Bool {
  kinds.size == before.size and every at, kind in kinds { kind == before[at] or kind is :reading }
}

spec fn is_grouped_by(export: Export, kinds: [layout.Kind]) -> Bool {
  export.blocks.flat_map(block => blocks.lines_in(block)) == blocks.lines_of_kind(kinds, :reading)
    and blocks.note_lines(export) == blocks.lines_of_kind(kinds, :other)
}

// `marks` has an entry for each line that was repaired.
fn note_all_damage(edit found: List<Block>, lines: [Text], marks: Map<Int, List<Text>>) {
  claim found.flat_map(block => blocks.lines_in(block))
    == (old found).flat_map(block => blocks.lines_in(block))
  claim found.flat_map(block => blocks.line_numbers(block.notes))
    == (old found).flat_map(block => blocks.line_numbers(block.notes))

  for edit block in found { note_damage_in(edit block, lines, marks) }
}

fn note_damage_in(edit block: Block, lines: [Text], marks: Map<Int, List<Text>>) {
  claim blocks.lines_in(block) == blocks.lines_in(old block) and block.notes == (old block).notes

  status_column = block.columns.find_where(column => column.holds_statuses())
  for edit reading in block.readings {
    if marks.get(reading.line) is some(own) {
      text = lines[reading.line - 1].trim()
      note_damage(edit reading, text, own, status_column)
    }
  }
}

fn note_damage(edit reading: Reading, text: Str, marks: [Text], status_column: Size?) {
  claim reading.line == (old reading).line

  reading.damaged_line = text
  at = status_column else (reading.cells.size - 1)
  reading.cells.grow_to(at + 1, Cell { value: :blank })
  reading.cells[at].status.extend(marks)
}
