// Finds the damaged lines that are readings: those between two readings of one pass that still end
// with all of their numbers. A missing reading can hide a pass, so each likely line is tried in its
// table, and is kept if a curve then runs through it.
import ./blocks { Block, Reading }
import ./cells { Cell }
import ./columns { Column, titled_count }
import ./curves { Curve }
import ./fields
import ./headings
import ./stacked_tests
import ./messages
import ./numbers
import ./plans
import ./roles { Axis }
import ./salvage { Salvage, Wanted }
import ./schedules { Schedule }

// `line` counts from 1. If it `is_sure`, the line needs no help from its swept value to show that
// it's a reading. `rival` has the cells that it was read as already, if they could be right and its
// spare number be at its end.
pub data Repair { line: Int, salvage: Salvage, is_sure: Bool = false, rival: List<Cell> = [] }

pub fn find(found: [Block], lines: [Text], swept_name: Str?, by_hand: Schedule?) -> List<Repair> {
  var kept = List<Repair>(), from = 0
  for to in 1..=found.size {
    if to < found.size and is_same_table(found[to - 1], found[to]) { continue }
    if table_of(found[from..to], lines) is some(table) {
      kept.append(table.repairs(swept_name, by_hand))
    }

    from = to
  }

  kept
}

// A damaged line may have added a column with no title. With no titles at all, widths decide.
fn is_same_table(above: Block, below: Block) -> Bool {
  if given_names(above) != given_names(below) { return false }
  titled_count(above.columns) > 0 or above.readings.last_items(3).any(last => {
    below.readings.first_items(3).any(next => next.cells.size == last.cells.size)
  })
}

fn given_names(block: Block) -> List<Text> {
  block.columns[..titled_count(block.columns)].map(column => copy column.name)
}

// Neighboring blocks with the same columns. `places` are those of the numbers, statuses aside.
// `lines` are the whole export's.
data Table {
  blocks: [Block],
  lines: [Text],
  titled: List<Column>,
  places: List<Int>,
  with_statuses: List<Int>,
}

fn table_of(found: [Block], lines: [Text]) -> Table? {
  var titled = List<Column>()
  for block in found {
    titled.extend(block.columns[min(titled.size, block.columns.size)..])
  }

  var places = List<Int>(), with_statuses = List<Int>()
  for at, column in titled {
    is_in_front = places.is_empty() and (column.holds_statuses() or column.purpose() is :label)
    if is_in_front or not has_numbers(found, column, at) { continue }
    with_statuses.push(at)
    if not column.holds_statuses() { places.push(at) }
  }

  if places.size < 2 {
    none
  } else {
    Table { blocks: found, lines, titled, places, with_statuses }
  }
}

// A current is one of a line's numbers even if it mostly failed or overflowed.
fn has_numbers(found: [Block], column: Column, at: Size) -> Bool {
  if column.purpose() is :label {
    return found[0].readings[0].cells.get(at)?.value is some(:text(name)) and cells.is_number(name)
  }

  total = found.sum(block => block.readings.size)
  numeric = count_cells(found, at, cell => cell.is_numeric())
  if 2 * numeric > total { return true }
  numeric > 0
    and (column.holds_statuses()
      or (at < titled_count(found[0].columns)
        and column.may_be_quantity()
        and 2 * count_cells(found, at, cell => cell != Cell { value: :blank }) >= total))
}

fn count_cells(found: [Block], at: Size, is_wanted: fn(Cell) -> Bool) -> Int {
  found.sum(block => {
    block.readings.count(reading => reading.cells.get(at) is some(cell) and is_wanted(cell))
  })
}

// Two blocks are tried as one only if a likely line stands between them, or starts the second.
fn Table.repairs(self, swept_name: Str?, by_hand: Schedule?) -> List<Repair> {
  var kept = List<Repair>(), likely = List<Repair>(), from = 0
  for at, block in @blocks {
    joining = if @blocks.get(at - 1)?.readings.last_items(3) is some(last) {
      @among_notes(block, last[last.size - 1], block.readings[0])
        .filter(repair => repair.is_sure or @could_go_on(last, repair.salvage, block.readings[0]))
    } else {
      []
    }

    if joining.is_empty() and @for_misread(block.readings[0], block.readings[0]) is none {
      kept.append(@confirmed(@blocks[from..at], replace(edit likely, []), swept_name, by_hand))
      from = at
    }

    likely.append(joining)
    for rank, reading in block.readings {
      above = block.readings[max(rank - 1, 0)]
      likely.append(@among_notes(block, above, reading))
      if @for_misread(reading, above) is some(repair) { likely.push(repair) }
    }
  }

  kept + @confirmed(@blocks[from..], likely, swept_name, by_hand)
}

// Whether any column could be swept from the `last` readings through this line. Most settings
// between two sweeps fail this, which saves trying them.
fn Table.could_go_on(self, last: [Reading], found: Salvage, next: Reading) -> Bool {
  @places.any(at => {
    own = cells.parse(found.texts[at], @titled[at].unit).approximate() else return false
    [earlier, before, above, below] = (last + [copy next]).filter_map(
      reading => reading.cells.get(at)?.approximate()
    ) else return true

    // The last move may be only noise, and a new step may set out where a short return ended.
    step = max((above - before).abs(), (before - earlier).abs())
    flies_back = (above - earlier) * (below - above) < 0.0
      and 2.0 * (above - before).abs() > step
      and (below - above).abs() > 2.0 * step * F64(next.line - last[2].line)
    (own - above) * (below - own) >= 0.0 and not flies_back
  })
}

// The likely lines between two readings. A heading that comes with settings starts a new run.
fn Table.among_notes(self, block: Block, above: Reading, below: Reading) -> List<Repair> {
  if below.line <= above.line + 1 { return [] }
  from = block.notes.partition_point(note => note.line < above.line)
  to = block.notes.partition_point(note => note.line < below.line)
  var likely = List<Repair>(), has_setting = false
  for note in block.notes[from..to] {
    if note.is_heading { continue }
    if @salvage(note.text, above) is some(found) {
      likely.push(Repair { line: note.line, salvage: found })
    } else if not messages.is_remark(note.text)
        and not block.notes[..from].any(seen => seen.text == note.text) {
      if below.follows_heading { return [] }
      has_setting = true
    }
  }

  for edit repair in likely {
    repair.is_sure = repair.salvage.is_plain and not below.follows_heading and not has_setting
  }

  likely
}

// A line such as "1x,2,0.5" or "#2,0.5" is a reading already, but its numbers aren't in its cells.
fn Table.for_misread(self, reading: Reading, above: Reading) -> Repair? {
  usual_count = max(@places.size, min(count_numbers(above, from: 0), @with_statuses.size))
  is_wider =
    count_numbers(reading, from: 0) > usual_count and reading.cells.size > titled_count(@titled)
  unread = @places.first_where(at => {
    reading.cells.get(at)?.value is some(:text(text))
      and not cells.is_failed(text)
      and not cells.is_value(text)
  })

  if not is_wider and unread is none { return none }
  line = @lines[reading.line - 1]
  found = try @salvage(line, above, reading.cells)

  // Otherwise the damage is in a number, as in "2.#" or "1#5", and what's left isn't what was read.
  has_whole_numbers = is_wider
    or (found.is_plain and not found.has_spare_number)
    or fields.split(line).separator
      != fields.split(@lines[@blocks[0].readings[0].line - 1]).separator
    or not @ends_in_place(reading, found)
    or is_damaged_in_front(reading.cells[0], found.texts[0])
  if not has_whole_numbers { return none }
  may_be_right = found.has_spare_number and unread != @places[0]
  Repair {
    line: reading.line,
    salvage: found,
    rival: if may_be_right { reading.cells } else { [] },
  }
}

fn count_numbers(reading: Reading, from: Int) -> Int {
  reading.cells[min(from, reading.cells.size)..].count(cell => cell.is_numeric())
}

// Whether the last number's column has something, and the only numbers after it are statuses.
fn Table.ends_in_place(self, reading: Reading, found: Salvage) -> Bool {
  last = @places[@places.size - 1]
  reading.cells.get(last)?.value is some(:number(_) | :not_measured | :text(_))
    and count_numbers(reading, from: last + 1)
      <= @with_statuses.count(at => last < at < found.texts.size)
}

// "#.5" has lost a digit, and "<1e-12" is a bound.
fn is_damaged_in_front(first: Cell, number: Str) -> Bool {
  :text(text) = first.value else return false
  front = text.strip_suffix(number) else return false
  number.get(0) is not none | some('.')
    and numbers.read_leading(text) is none
    and not cells.has_leading_status(text)
    and front.trim() is not "<" | ">"
}

// `own` are the line's cells, if it was taken for a reading.
fn Table.salvage(self, line: Str, above: Reading, own: [Cell] = []) -> Salvage? {
  if messages.is_abort(line) or plans.is_plan(line) or headings.has_only_titles(line) {
    return none
  }

  var names = List<Text>()
  for at, cell in above.cells {
    if cell.value is :text(name) and not @places.has(at) { names.push(name) }
  }

  whole = salvage.of_line(line, Wanted { titled: @titled, places: @with_statuses, names })
  if whole is some(found)
      and @with_statuses.all(at => @places.has(at) or is_status_word(found.texts[at])) {
    return whole
  }

  // Where statuses are numbers, a line that's one short may have lost any of them.
  found = try salvage.of_line(line, Wanted { titled: @titled, places: @places, names })
  expects_number = @with_statuses.any(at => {
    not @places.has(at)
      and (above.cells.get(at)?.is_numeric() == true or own.get(at)?.is_numeric() == true)
  })

  if whole is none and expects_number and not found.has_worded_status { none } else { found }
}

fn is_status_word(text: Str) -> Bool { text.to_float() is some(word) and word == word.floor() }

fn Table.confirmed(
  self,
  joined: [Block],
  likely: [Repair],
  swept_name: Str?,
  by_hand: Schedule?,
) -> List<Repair> {
  if likely.is_empty() { return [] }
  var tried = stacked_tests.divide([@with_lines(joined, likely)])
  (kept, has_schedule) = inside_passes(tried, likely, swept_name, by_hand)
  if not has_schedule { return kept }

  // Planned points may end a pass sooner, but labeling the steps mustn't cost a reading.
  tried[0].notes.clear()
  var either = kept + inside_passes(tried, likely, swept_name, none).0
  either.sort_by_int(repair => repair.line)
  either.dedup_by(repair => repair.line)
  either
}

// `tried` has the tests of one block. This also says whether any steps came from a schedule.
fn inside_passes(
  tried: [Block],
  likely: [Repair],
  swept_name: Str?,
  by_hand: Schedule?,
) -> (List<Repair>, Bool) {
  split = curves.split_all(tried, swept_name, by_hand)
  var kept = List<Repair>()
  for block in split {
    axis = block.roles.axis else continue
    kept.append(block.curves.flat_map(curve => inside(curve, axis, likely)))
  }

  (kept, split.any(block => block.schedule is not none))
}

// The blocks as one, as they'd be with each likely line repaired. Those readings have a
// `damaged_line`, by which `roles` knows to doubt their values and `inside` finds them again.
fn Table.with_lines(self, joined: [Block], likely: [Repair]) -> Block {
  var readings = likely.map(repair => {
    texts = repair.salvage.texts
    Reading {
      line: repair.line,
      cells: List.filled_by(texts.size, at => @titled[at].read(@titled[at].purpose(), texts[at])),
      damaged_line: @lines[repair.line - 1].trim(),
    }
  })

  for block in joined { readings.extend(block.readings) }

  // The sort is stable, so a line's repair takes the place of its misreading.
  readings.sort_by_int(reading => reading.line)
  for at in 1..readings.size {
    if readings[at - 1].line == readings[at].line {
      readings[at - 1].follows_heading = readings[at].follows_heading
    }
  }

  readings.dedup_by(reading => reading.line)
  Block { columns: @titled, notes: joined[0].notes, readings }
}

// The likely lines that have whole readings of this curve on both sides.
fn inside(curve: Curve, axis: Axis, likely: [Repair]) -> List<Repair> {
  values = axis.values[curve.from..curve.from + curve.readings.size]
  whole =
    List.filled_by(values.size, at => at).filter(at => curve.readings[at].damaged_line is none)
  repeats_points = any rank in 1..whole.size {
    whole[rank] == whole[rank - 1] + 1
      and (values[whole[rank]] - values[whole[rank - 1]]).abs() <= axis.tolerance
  }

  var kept = List<Repair>()
  for rank in 1..whole.size {
    (above, below) = (values[whole[rank - 1]], values[whole[rank]])
    margin = if repeats_points { -axis.tolerance } else { axis.tolerance }
    room = Room {
      low: min(above, below) + margin,
      high: max(above, below) - margin,
      repeats_points,
    }

    for reading in curve.readings[whole[rank - 1] + 1..whole[rank]] {
      repair = likely[likely.partition_point(other => other.line < reading.line)]
      fits = room.has(reading.cells.get(axis.column)?.approximate())
      was_right = room.has(repair.rival.get(axis.column)?.approximate())
      if (fits and not was_right) or (repair.is_sure and (above - below).abs() > axis.tolerance) {
        kept.push(repair)
      }
    }
  }

  kept
}

// The swept values that could come between two readings. A message may repeat the one above it, so
// the ends only count in a pass that reads its points more than once.
data Room { low: F64, high: F64, repeats_points: Bool }

fn Room.has(self, swept: F64?) -> Bool {
  value = swept else return false
  if @repeats_points { @low <= value <= @high } else { @low < value < @high }
}
