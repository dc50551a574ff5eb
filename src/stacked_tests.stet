// Tells apart the lab's tests that stand under the same titles. A test begins at each heading whose
// readings sweep another column than those above, as transfer curves do after output curves. The
// few readings on a page can seem to sweep anything, so both sides have to show it plainly.
import ./blocks { Block, Reading, readings_in }
import ./moves
import ./roles
import ./tolerances { gap_in_noises }

pub fn divide(take found: List<Block>) -> List<Block> {
  // No reading is lost, moved or changed.
  claim readings_in(result) == readings_in(old found)

  var divided = List<Block>()
  for block in take found {
    starts = find_starts(block)
    if starts.is_empty() { divided.push(block) } else { divided.append(tests_of(block, starts)) }
  }

  divided
}

fn tests_of(take block: Block, starts: Set<Int>) -> List<Block> {
  claim readings_in(result) == (old block).readings
  claim every one in result { one.names == (old block).names }

  var tests = block.divide((_, reading) => starts.has(reading.line))
  for at, edit one in tests {
    one.which_test = if at == 0 { :first } else { :later }
  }

  tests
}

// The lines of the readings that begin a test, apart from the first.
fn find_starts(block: Block) -> Set<Int> {
  var starts = Set<Int>()
  sections = find_sections(block)
  if sections.size < 2 { return starts }

  // This is for the section that best shows what the latest test does.
  var usual = manner_of(block, sections[0])
  for at in 1..sections.size {
    own = manner_of(block, sections[at])
    start = likeliest_start(block.readings, sections[at - 1].to, usual, own.section)
    if are_different(block, usual, own, start) {
      starts.add(block.readings[start].line)
      usual = own
    } else if own.section.weight() > usual.section.weight() {
      usual = own
    }
  }

  starts
}

// What shows that a column was swept, with the weakest sign first.
type Sign = clock | even_steps | voltage_steps

// The readings `from..to`, which seem to sweep the same columns under one heading or several. Their
// `leader` moves at each new point. It's a measured voltage if a current was swept to drive that.
data Section { from: Size, to: Size, swept: List<Size>, leader: Size, sign: Sign }

fn Section.weight(self) -> (Int, Int) { (Int(@sign), @to - @from) }

// Between two sections there may be readings that show no sweep.
fn find_sections(block: Block) -> List<Section> {
  var sections = List<Section>(), from: Size = 0
  if not block.readings[1..].any(reading => reading.follows_heading) { return sections }
  for to in 1..=block.readings.size {
    if block.readings.get(to)?.follows_heading == false { continue }
    own = section_of(block, replace(edit from, to), to) else continue
    if edit sections.last() is some(last)
        and last.swept == own.swept
        and last.leader == own.leader {
      last.to = to
    } else {
      sections.push(own)
    }
  }

  sections
}

// `roles.infer` isn't asked yet, since it's slow for a page at a time, and guesses when it's in
// doubt.
fn section_of(block: Block, from: Size, to: Size) -> Section? {
  own = block.readings[from..to]
  all = List.filled_by(block.columns.size, column => Size(column))
  steps = all.map(at => if block.columns[at].is_voltage() {
    moves.voltage_steps(own, at).size
  } else {
    0
  })

  even = all.map(at => if block.columns[at].purpose() is :quantity {
    moves.even_count(own, at)
  } else {
    0
  })

  // Two readings on a page may be one step's last and the next one's first. Then two voltages move,
  // or the one that does was held until then.
  voltages = all.filter(at => {
    steps[at] >= 2
      or (own.size == 2
        and steps[at] == 1
        and steps.sum() == 1
        and (from == 0 or not moves.voltage_steps(block.readings[from - 1..=from], at).is_empty()))
  })

  evenest = try all.max_by(at => (even[at], block.columns[at].is_voltage()))
  if voltages.max_by(at => (steps[at], even[at])) is some(leader) {
    is_stepped = 2 * steps[leader] <= even[evenest]
    rival_flickers = block.columns[evenest].is_voltage() and steps[evenest] == 0 and not is_stepped
    if 5 * even[leader] >= 4 * even[evenest] or rival_flickers {
      swept = voltages.filter(at => at == leader or even[at] >= max(even[leader], 2))
      return Section { from, to, swept, leader, sign: :voltage_steps }
    }

    if not is_stepped {
      return Section { from, to, swept: [evenest], leader, sign: :voltage_steps }
    }
  }

  if even[evenest] > 0 {
    return Section { from, to, swept: [evenest], leader: evenest, sign: :even_steps }
  }

  if own.size <= 2 or steps.sum() > 0 { return none }
  clock = try block.columns.find_where(column => column.purpose() is :time)
  Section { from, to, swept: [clock], leader: clock, sign: :clock }
}

// A column's `pace` is how far it usually moves at a new point, and its `evenness` is the share of
// those points that it takes an even step to.
data Motion { pace: F64, evenness: F64 }

// How each column moves in a section, which has up to `longest_stay` readings at one point.
data Manner { section: Section, motions: List<Motion>, longest_stay: Int }

fn manner_of(block: Block, section: Section) -> Manner {
  own = block.readings[section.from..section.to]
  points = match section.sign {
    :voltage_steps => moves.voltage_steps(own, section.leader)
    :even_steps | :clock => moves.changes(own, section.leader)
  }

  motions = List.filled_by(block.columns.size, column => {
    sizes = points.map(at => moves.into(own, column, at).abs()).sorted_by(size => size)
    pace = sizes.get(sizes.size / 2) else return Motion { pace: 0.0, evenness: 0.0 }
    Motion { pace, evenness: F64(moves.even_count(own, column)) / F64(points.size) }
  })

  stays = List.filled_by(points.size, at => points[at] - (points.get(at - 1) else 0))
  Manner { section, motions, longest_stay: stays.max() else own.size }
}

// Whether a column that the `other` sweeps stands still here, for longer than one of its points
// takes.
fn Manner.holds(self, column: Size, other: Manner) -> Bool {
  gap_in_noises * @motions[column].pace < other.motions[column].pace
    and (@section.sign is :voltage_steps or @section.to - @section.from > other.longest_stay)
}

// Whether it's held or only measured here. A clock runs on regardless. Beside a column that both
// sweep, a measured voltage may be even for a while, so there it has to be held.
fn Manner.gives_up(self, column: Size, other: Manner) -> Bool {
  if other.section.sign is :clock or @holds(column, other) { return true }
  @section.sign is :voltage_steps
    and other.section.sign is :voltage_steps
    and not @section.swept.any(own => other.section.swept.has(own))
    and @motions[column].evenness < 0.7 * other.motions[column].evenness
}

// It's enough that each holds the other's leader. Otherwise each has to give up what only the other
// sweeps, one of those columns has to break off at the reading `start`, and their roles have to
// agree.
fn are_different(block: Block, above: Manner, below: Manner, start: Int) -> Bool {
  if below.holds(above.section.leader, above) and above.holds(below.section.leader, below) {
    return true
  }

  dropped = above.section.swept.filter(column => not below.section.swept.has(column))
  added = below.section.swept.filter(column => not above.section.swept.has(column))

  // A sweep that stalled for a page flies back too, so there only the clock can show a break.
  clocks = (dropped + added).filter(column => block.columns[column].purpose() is :time)
  telling = if clocks.is_empty() { dropped + added } else { clocks }
  dropped.all(column => below.gives_up(column, above))
    and added.all(column => above.gives_up(column, below))
    and telling.any(column => moves.course_at(block.readings, column, start) is :breaks_off)
    and is_borne_out(block, above.section)
    and is_borne_out(block, below.section)
}

// Its first readings will do, which matters since a long section may be asked about many times.
fn is_borne_out(block: Block, section: Section) -> Bool {
  readings = block.readings[section.from..section.to].first_items(200)
  inferred = roles.infer(Block { columns: block.columns, notes: [], readings }, none)
  section.swept.all(column => inferred.by_column[column] is :swept)
}

// The readings from `from` to the section `below` show no sweep by themselves. This picks the last
// heading among them that leaves the most in the sweep that they carry on.
fn likeliest_start(readings: [Reading], from: Size, above: Manner, below: Section) -> Int {
  earlier = above.section.leader
  var best = (0, Int(from)), gain = 0
  for at in from + 1..=below.from {
    is_held = gap_in_noises * moves.into(readings, earlier, at).abs() < above.motions[earlier].pace
    if moves.course_at(readings, earlier, at - 1) is :goes_on { gain += 1 }
    if moves.course_at(readings, below.leader, at) is :goes_on and is_held { gain -= 1 }
    if readings[at].follows_heading and gain >= best.0 { best = (gain, at) }
  }

  best.1
}
