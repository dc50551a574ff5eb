// Gives each block the names that held at its readings, and divides it where they change. The
// readings have all been read by then, so no name can change a value.
import ./blocks { Block, readings_in }
import ./headings
import ./names { Names, Naming }

// These names hold below `line`, as far as the next change.
pub data Change { line: Int, names: Names }

pub fn find_changes(found: [Block], lines: [Text]) -> List<Change> {
  known_headings = Set.of(found.flat_map(block => {
    block.notes.filter(note => note.is_heading).map(note => copy note.text)
  }))

  var changes = List<Change>(), naming = Naming {}
  for block in found {
    var readings_above: Size? = none
    for note in block.notes {
      above = block.readings.partition_point(reading => reading.line < note.line)
      if replace(edit readings_above, above) != above { naming.fresh.clear() }
      if note.is_heading { continue }

      // The note's text was trimmed, and an empty name may come after a tab.
      given = names.given_in(lines[note.line - 1])
      if given.is_empty() or is_unused_heading(note.text, known_headings) { continue }
      for one in given { naming.give(one.key, one.name) }
      changes.push(Change { line: note.line, names: naming.names })
    }
  }

  changes
}

// "Device,Vd,Id" isn't marked as a heading if it has no readings under it.
fn is_unused_heading(text: Str, known_headings: Set<Text>) -> Bool {
  not headings.has_only_names(text) and (known_headings.has(text) or headings.has_only_titles(text))
}

const no_names = Names {}

pub fn held_at(changes: [Change], line: Int) -> read Names {
  above = changes.partition_point(change => change.line < line)
  if above == 0 { no_names } else { changes[above - 1].names }
}

pub fn divide(take found: List<Block>, changes: [Change]) -> List<Block> {
  // No reading is lost, moved or changed.
  claim readings_in(result) == readings_in(old found)

  // A block has just the names that held at each of its readings.
  claim every block in result { is_named_by(block, changes) }

  var divided = List<Block>()
  for block in take found { divided.append(pieces_of(block, changes)) }

  divided
}

spec fn is_named_by(block: Block, changes: [Change]) -> Bool {
  every reading in block.readings { block.names == held_at(changes, reading.line) }
}

fn pieces_of(take block: Block, changes: [Change]) -> List<Block> {
  claim readings_in(result) == (old block).readings
  claim every piece in result { is_named_by(piece, changes) }

  var pieces =
    block.divide((first, reading) => held_at(changes, first.line) != held_at(changes, reading.line))
  for edit piece in pieces { piece.names = held_at(changes, piece.readings[0].line) }

  pieces
}
