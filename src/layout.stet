// Decides which lines of an export are readings.
import ./cells
import ./current_table { CurrentTable }
import ./fields { Fields }
import ./headings
import ./line_shapes { is_empty_line, shape_of, starts_with_two_numbers }

// A filler is a blank line, a ruled line or a page number, and means nothing.
pub type Kind = filler | reading | other

// Returns the fields of a reading, without any tag.
pub fn reading_fields(line: Str) -> Fields {
  var split = fields.split(line)
  if split.texts.first() is some(first) and headings.tag_of(first) == :reading {
    _ = split.texts.remove(0)
  }

  split
}

// How many fields a reading has, apart from any statuses at its end.
pub fn value_count(line: Str) -> Size {
  texts = reading_fields(line).texts
  (texts.find_last_where(text => text.size > 1 or cells.status_code(text) is none) else -1) + 1
}

pub fn classify(lines: [Text]) -> List<Kind> {
  claim result.size == lines.size

  // Whatever is around it, a line that starts with two numbers is a reading, and only a line with
  // nothing to say is dropped.
  claim every at, line in lines {
    if starts_with_two_numbers(line) { result[at] is :reading }
  }

  claim every at, line in lines {
    if result[at] is :filler { is_empty_line(line) }
  }

  shapes = lines.map(line => shape_of(line))
  var kinds = List<Kind>()
  var table = CurrentTable(lines, shapes)
  for at, shape in shapes {
    invariant kinds.size == at
    invariant every done in 0..at {
      if shapes[done].form is :numbers { kinds[done] is :reading }
    }

    if shape.form is :filler {
      kinds.push(:filler)
    } else if table.evidence_for(at, shape) is some(evidence) {
      kinds.push(:reading)
      table.add_reading(at, evidence)
    } else {
      kinds.push(:other)
      table.add_note(at)
    }
  }

  kinds
}
