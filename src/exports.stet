// Reads an export's blocks, with its damaged lines repaired.
import ./blocks { Block, Export, Reading }
import ./cells { Cell }
import ./columns { Column }
import ./fields { Separator }
import ./layout
import ./repairs { Repair }

pub fn read(lines: [Text], swept_name: Str?) -> Export {
  var kinds = layout.classify(lines)
  export = blocks.group(lines, kinds)
  found = repairs.find(export.blocks, lines, swept_name)
  if found.is_empty() { return export }

  // A damaged line split its block, so the blocks are found again with a whole line in its place.
  var mended = copy lines
  for repair in found {
    at = repair.line - 1
    above = kinds[..at].find_last_where(kind => kind is :reading) else panic("it's inside a pass")
    mended[at] = fields.join(repair.salvage.texts, fields.split(mended[above]).separator)
    kinds[at] = :reading
  }

  var whole = blocks.group(mended, kinds)
  marks = Map.of(found, repair => (repair.line, copy repair.salvage.marks))
  for edit block in whole.blocks { note_damage(edit block, lines, marks) }

  whole
}

// `marks` has an entry for each line that was repaired.
fn note_damage(edit block: Block, lines: [Text], marks: Map<Int, List<Text>>) {
  status_column = block.columns.find_where(column => column.holds_statuses())
  for edit reading in block.readings {
    own = marks.get(reading.line) else continue
    reading.damaged_line = lines[reading.line - 1].trim()
    at = status_column else (reading.cells.size - 1)
    reading.cells.grow_to(at + 1, Cell { value: :blank })
    reading.cells[at].status.extend(own)
  }
}
