// The steps of a quantity that has no column, as a block's settings plan them or the user lists
// them.
import ./blocks { Block }
import ./columns { Column }
import ./fields
import ./ladders { Ladder }
import ./messages
import ./names
import ./numbers { Number }
import ./plans { Entry }
import ./quantities
import ./roles { Axis, Roles }
import ./settings { Setting }
import ./spellings { Spelling }
import ./units

// Steps are unknown if their settings disagree, or never land on the stop.
pub type Steps = planned(Ladder) | listed(List<Number>) | unknown

// `unit` is a base unit, or empty if none was given.
pub data Schedule { name: Text, unit: Text, steps: Steps }

pub fn Schedule.count(self) -> Int? {
  match @steps {
    :planned(ladder) => ladder.count
    :listed(values) => values.size
    :unknown => none
  }
}

// Sweeps count from 1.
pub fn Schedule.at(self, sweep: Int) -> Number? {
  claim (result is not none) == (@count() is some(count) and 1 <= sweep <= count)

  match @steps {
    :planned(ladder) => ladder.at(sweep)
    :listed(values) => values.get(sweep - 1)
    :unknown => none
  }
}

pub fn Schedule.label(self, sweep: Int) -> Text? {
  "{@name}={(try @at(sweep)).short_text()}{@unit}"
}

pub fn Schedule.is_by_hand(self) -> Bool { @steps is :listed(_) }

// Whether both are for one quantity, and from one source. VAR2 may have been named only once.
pub fn Schedule.could_repeat(self, first: Schedule) -> Bool {
  @is_by_hand() == first.is_by_hand()
    and (@name == "VAR2"
      or Subject.new(@name, @unit).key() == Subject.new(first.name, first.unit).key())
}

// Reads a list such as "Vg=1V,2500mV,5V".
pub fn parse(text: Str) -> Schedule? {
  (name, some(list)) = text.cut('=') else return none
  if name.is_blank() or name.has(',') { return none }
  titled = columns.parse(name.trim())
  var values = List<Number>(), bases: List<Text> = [titled.unit.base]
  for item in list.split(',') {
    (value, base) = try parse_value(item, titled.unit)
    values.push(value)
    bases.push(base)
  }

  Schedule { name: titled.name, unit: try common_unit(bases), steps: :listed(values) }
}

// Reads one item of a list, and returns its value and its base unit. A bare number is in `implied`.
pub fn parse_value(item: Str, implied: units.Unit) -> (Number, Text)? {
  (number, suffix) = try numbers.read_leading(item.trim())
  written = if suffix.starts_with(" ") {
    units.parse(suffix.trim())
  } else {
    settings.unit_of(suffix)
  }

  unit = if suffix.is_empty() { implied } else { try written }
  (number.shifted(unit.shift), unit.base)
}

pub fn of_block(block: Block, inferred: Roles, by_hand: Schedule? = none) -> Schedule? {
  axis = try inferred.axis
  if not inferred.steps.is_empty() { return none }
  lines =
    block.notes.filter(note => not note.is_heading).map(note => names.without_names(note.text))
  if by_hand is some(listed) {
    subject = Subject.new(listed.name, listed.unit)
    if not subject.is_column(block, inferred) and not subject.is_among(set_in(lines)) {
      return listed
    }
  }

  // Most blocks plan nothing, and this saves parsing their settings.
  if not lines.any(line => line.lower_ascii().contains("start") or line.contains("시작")) {
    return none
  }

  entries = lines.flat_map(line => plans.entries_of(plans.with_topics_apart(line)))
  quantities = quantities_in(entries, lines)
  planned = quantities.filter(quantity => {
    quantity.has_whole_plan()
      and not quantity.subject.is_column(block, inferred)
      and not (quantity.is_followed_by(axis)
        and quantity.could_be_swept(block, axis, plans_swept(block, inferred, entries, quantities)))
  })

  if planned.is_empty() { return none }
  set = set_in(lines)
  [only] = planned.filter(quantity => not quantity.subject.is_among(set)) else return none
  only.schedule(entries.filter(entry => entry.is_secondary() and entry.is_count()))
}

// All that the settings say about one quantity.
data Quantity { titled: Column, subject: Subject, entries: List<Entry> }

fn is_for_primary(entry: Entry) -> Bool {
  entry.is_primary() or entry.subject.any(word => word is "primary" | "var1")
}

fn quantities_in(entries: [Entry], lines: [Text]) -> List<Quantity> {
  var by_subject = Map<List<Text>, List<Entry>>()
  for entry in entries {
    if is_for_primary(entry) { continue }
    by_subject.get_or_insert(entry.subject, []).push(entry)
  }

  var by_name = Map<Text, Quantity>()
  for _, about in by_subject {
    titled = columns.parse(name_in(about[0].setting.name) else secondary_name(lines) else "VAR2")
    subject = Subject.new(titled.name, unit_of(about, titled) else "")
    by_name.get_or_insert(subject.key(), Quantity { titled, subject, entries: [] }).entries
      .extend(about)
  }

  by_name.values()
}

// The "Vg" of "Vg Start" or of "SMU2 Vg Start", as it was written.
fn name_in(setting_name: Str) -> Text? {
  words = setting_name.split_in(ascii_set(" ."))
    .map(word => copy word.trim_chars(ascii_set("_-")))
    .filter(word => {
      lower = word.lower_ascii()
      bare = lower.trim_chars(ascii_set("[]"))
      bare is "v" | "voltage" | "전압"
        or not (plans.is_filler(bare)
          or plans.topic_of(bare) is not none
          or bare is "sweep" | "secondary" | "var2")
    })

  last = try words.last()
  if words.all(word => plans.is_filler(word.lower_ascii())) { return none }
  if last.size > 1 and quantities.is_standard_symbol(last) { return last }
  whole = words.join(" ")
  if plans.voltage_in(whole) is some(found) and found.after.is_empty() {
    return words[(words.find_last_where(word => plans.is_channel(word)) else -1) + 1..].join(" ")
  }

  whole
}

// EasyEXPERT lists each channel's function, mode and names in the same order.
fn secondary_name(lines: [Text]) -> Text? {
  at = try (try channels(lines, "channel.func")).find_where(
    text => text.equals_no_case_ascii("VAR2")
  )
  is_current = channels(lines, "channel.mode")?.get(at)?.equals_no_case_ascii("I") == true
  listed = try channels(lines, if is_current { "channel.iname" } else { "channel.vname" })
  name = try listed.get(at)
  if name.is_empty() { none } else { name }
}

fn channels(lines: [Text], key: Str) -> List<Text>? {
  lists = lines.filter_map(line => {
    after =
      line[try line.lower_ascii().find_bytes(key)..][key.size..].trim_start_chars(ascii_set(" \""))
    is_separated = after.get(0) is some(':' | '=' | ',' | ';' | '\t')
    fields.split(if is_separated { after[1..] } else { after }).texts
  })

  first = try lists.first()
  if lists.all(list => list == first) { first } else { none }
}

// Vg, VG and V_g are one quantity.
fn plain(name: Str) -> Text { name.lower_ascii().replace("_", "").replace(".", " ") }

// "Fixed Vg" and "TestParameter.Vg" both end with Vg.
fn ends_with_name(text: Str, name: Str) -> Bool { " {plain(text)}".ends_with(" {plain(name)}") }

// What these lines set, as "Vg = 1 V" does. A message only reports a value.
fn set_in(lines: [Text]) -> List<Setting> {
  lines
    .filter(line => not messages.is_remark(line) and not messages.is_abort(line))
    .flat_map(line => settings.parse(line))
    .filter(setting => not plans.is_about_plan(setting))
}

// What a plan or a list is for. It has a `spelling` if that's a voltage with several names.
data Subject { name: Text, spelling: Spelling? }

fn Subject.new(name: Str, unit: Str) -> Subject {
  Subject { name, spelling: plans.voltage_in(name, unit) }
}

// This is the same for all the names of one quantity.
fn Subject.key(self) -> Text {
  if @spelling is some(own) { own.voltage.name } else { plain(@name) }
}

fn Subject.is_among(self, set: [Setting]) -> Bool {
  own = @spelling else return set.any(setting => ends_with_name(setting.name, @name))
  set
    .filter_map(setting => spellings.find(setting.name, setting.unit))
    .any(found => found.voltage == own.voltage and found.after.is_empty())
}

// A voltage that has columns under two other names is neither's, but still has no steps.
fn Subject.is_column(self, block: Block, inferred: Roles) -> Bool {
  own = @spelling else return any at in 0..block.columns.size { @names(block, inferred, at) }
  spellings.of_columns(block.columns, inferred.by_column)
    .any(found => found?.voltage == own.voltage)
}

fn Subject.names(self, block: Block, inferred: Roles, at: Size) -> Bool {
  if @spelling is some(own) {
    return own.goes_with(spellings.of_columns(block.columns, inferred.by_column), at)
  }

  column = block.columns[at]
  ends_with_name(column.name, @name)
    or (plans.names_column(@name, column) and not column.is_response())
}

// Whether the swept column has a plan of its own. A count, or a line such as "Step: 2", isn't one.
fn plans_swept(block: Block, inferred: Roles, entries: [Entry], quantities: [Quantity]) -> Bool {
  swept = inferred.axis?.column else return false
  own = entries.filter(entry => is_for_primary(entry))
    + quantities
      .filter(quantity => quantity.subject.names(block, inferred, swept))
      .flat_map(quantity => copy quantity.entries)
  own.any(entry => entry.topic is :start) and own.any(entry => entry.topic is :step | :stop)
}

fn Quantity.has_whole_plan(self) -> Bool {
  @entries.any(entry => entry.topic is :start)
    and @entries.any(entry => entry.topic is :step)
    and @entries.any(entry => entry.topic is :stop or entry.is_count())
}

// Whether the names leave it open, as a title such as Voltage or a plan for Bias or SMU1 does.
fn Quantity.could_be_swept(self, block: Block, axis: Axis, has_own_plan: Bool) -> Bool {
  if @entries.any(entry => entry.subject.any(word => word is "secondary" | "var2")) { return false }
  column = block.columns[axis.column]
  if axis.column >= columns.titled_count(block.columns)
      or plans.is_filler(column.name.lower_ascii()) {
    return true
  }

  @subject.spelling is none
    and not quantities.is_standard_symbol(@titled.name)
    and not has_own_plan
    and common_unit([unit_of(@entries, @titled) else "", column.unit.base]) is not none
}

// Whether the swept values start and step as this plan does.
fn Quantity.is_followed_by(self, axis: Axis) -> Bool {
  start = @values(:start)[0].approximate() else return false
  step = @values(:step)[0].approximate() else return false
  second =
    axis.values.first_where(value => (value - start).abs() > 0.1 * step.abs()) else (start + step)
  second != axis.values[0] and (second - start - step).abs() <= 0.1 * step.abs()
}

// The name may have the unit, as in "Vg (mV) Start=100 Stop=300".
fn Quantity.values(self, topic: plans.Topic) -> List<Number> {
  @entries.filter(entry => entry.topic == topic).map(entry => {
    entry.setting.value.shifted(if entry.setting.unit.is_empty() { @titled.unit.shift } else { 0 })
  })
}

// `sweep_counts` are those for VAR2, which is this quantity whatever its name.
fn Quantity.schedule(self, sweep_counts: [Entry]) -> Schedule {
  unit = unit_of(@entries, @titled)
  steps: Steps = if unit is not none and @ladder(sweep_counts) is some(ladder) {
    :planned(ladder)
  } else {
    :unknown
  }

  Schedule { name: @titled.name, unit: unit else "", steps }
}

fn Quantity.ladder(self, sweep_counts: [Entry]) -> Ladder? {
  stops = @values(:stop)
  counts = (@entries.filter(entry => entry.is_count()) + sweep_counts).map(
    entry => copy entry.setting.value
  )
  ladders.of_plan(
    try agreed(@values(:start)),
    try agreed(@values(:step)),
    if stops.is_empty() { none } else { try agreed(stops) },
    if counts.is_empty() { none } else { try whole(try agreed(counts)) },
  )
}

fn agreed(values: [Number]) -> Number? {
  first = try values.first()
  if values.all(value => value.short_text() == first.short_text()) { first } else { none }
}

fn whole(number: Number) -> Int? {
  zeros = number.digits.size - number.digits.trim_end_chars("0").size
  if number.exponent + zeros >= 0 { number.whole_part() } else { none }
}

fn unit_of(entries: [Entry], titled: Column) -> Text? {
  bases = entries.filter(entry => not entry.is_count()).map(entry => copy entry.setting.unit)
  common_unit(bases + [copy titled.unit.base])
}

// Returns none if two units differ. A value with no unit takes the others'.
fn common_unit(bases: [Text]) -> Text? {
  given = bases.filter(unit => not unit.is_empty())
  first = given.first() else return ""
  if given.all(unit => unit == first) { first } else { none }
}
