// What a block's settings say that its runs were meant to do. A setting only counts if it's clear
// which column it's about, since a wrong guess would call a good run cut short.
import ./blocks { Note }
import ./cells
import ./columns { Column }
import ./curves { SplitBlock }
import ./roles { Roles }
import ./settings { Setting }
import ./spellings { Spelling }

// `stops` has the last value that was planned for a column, by the column's position.
pub data Plan { stops: Map<Size, F64>, points: Int?, sweep_count: Int?, has_return: Bool }

pub type Topic = start | step | stop | points | count | steps

pub table topic_of(word: Str) -> Topic? {
  "start" or "시작"             => :start
  "step" or "간격"              => :step
  "stop" or "종료"              => :stop
  "points" or "pts" or "포인트" => :points
  "count"                       => :count
  "steps"                       => :steps
  else                          => none
}

// These words don't say which column a setting is about.
pub table is_filler(word: Str) -> Bool {
  "" or "v" or "voltage" or "전압" or "value" => true
  "n" or "no" or "num" or "number" or "of" or "수" => true
  "testparameter" or "measurement"            => true
  else                                        => false
}

fn is_about_role(word: Str) -> Bool { word is "sweep" | "primary" | "var1" | "secondary" | "var2" }

// As SMU2 and CH1 are.
pub fn is_channel(word: Str) -> Bool { word.bytes.last()?.is_digit() == true }

// A setting, with the words of its name that say what it's about. It has a `spelling` if that's a
// voltage with several names.
pub data Entry { topic: Topic, subject: List<Text>, spelling: Spelling?, setting: Setting }

// "VdStop" is two words.
fn spaced(name: Str) -> Text {
  name.lower_ascii()
    .replace("stop", " stop")
    .replace("start", " start")
    .replace("points", " points")
}

fn name_words(name: Str) -> List<Text> {
  spaced(name)
    .split_in(ascii_set(" ._-[]"))
    .filter(word => not is_filler(word))
    .map(word => copy word)
}

// The voltage of a plan such as "Vds Stop" or "SMU2 Gate", but not of "Back gate" or "Gate delay".
pub fn voltage_in(name: Str, unit: Str = "") -> Spelling? {
  found = try spellings.find(spaced(name), unit)
  is_alone = (found.before + found.after).all(word => {
    is_filler(word) or topic_of(word) is not none or is_about_role(word) or is_channel(word)
  })

  if is_alone { found } else { none }
}

// Whether a setting describes a sweep, as "Vd Stop" does.
pub fn is_about_plan(setting: Setting) -> Bool {
  name_words(setting.name).any(word => topic_of(word) is not none)
}

// In "Vg Start=0 Stop=2", the stop is Vg's too.
pub fn entries_of(line: Str) -> List<Entry> {
  var entries = List<Entry>()
  for setting in settings.parse(line) {
    words = name_words(setting.name)
    topic = words.filter_map(word => topic_of(word)).last() else continue
    own = words.filter(word => topic_of(word) is none)
    subject = if own.is_empty() { entries.last()?.subject else [] } else { own }
    spelling = if own.is_empty() {
      entries.last()?.spelling
    } else {
      voltage_in(setting.name, setting.unit)
    }

    entries.push(Entry { topic, subject, spelling, setting })
  }

  entries
}

// "VgStep" is two words.
pub fn with_topics_apart(line: Str) -> Text {
  var spaced = copy line
  for topic in ["Start", "Step", "Stop", "Points", "Count"] {
    for word in [copy topic, topic.lower_ascii(), topic.upper_ascii()] {
      spaced = spaced.replace(word, " {word}")
    }
  }

  spaced
}

// Whether a line gives a start, a stop, a step or a count. If it goes on to list different numbers,
// a reading may have been written onto it.
pub fn is_plan(line: Str) -> Bool {
  words = settings.words_of(line).filter(word => cells.status_code(word) is none)
  if words is [.., a, b] and cells.is_number(a) and cells.is_number(b) and a != b { return false }

  settings.parse(with_topics_apart(line))
    .any(setting => is_about_plan(setting) or setting.name is "Dimension1" | "Dimension2")
}

fn Entry.names(self, titled: [Column], spelled: [Spelling?], at: Size) -> Bool {
  words = name_words(titled[at].name)
  if @spelling is some(own) {
    return own.goes_with(spelled, at)
      and @subject.all(word => words.has(word) or is_about_role(word) or not is_channel(word))
  }

  @subject.any(word => words.has(word))
    and @subject.all(word => words.has(word) or is_about_role(word))
}

// Whether a column's title has all the words of this name, as "Gate Voltage" has those of "Gate".
pub fn names_column(name: Str, column: Column) -> Bool {
  words = name_words(name)
  not words.is_empty() and words.all(word => name_words(column.name).has(word))
}

pub fn Entry.is_count(self) -> Bool { @topic is :points | :count | :steps }

pub fn Entry.is_primary(self) -> Bool { @subject.all(word => word is "sweep" | "primary" | "var1") }

pub fn Entry.is_secondary(self) -> Bool {
  not @subject.is_empty() and @subject.all(word => word is "secondary" | "var2")
}

// Settings that disagree are from sections that we can't tell apart, so none of them is used.
fn agreed(found: [Setting]) -> F64? {
  values = found.filter_map(setting => setting.value.approximate())
  first = try values.first()
  if values.all(value => value == first) { first } else { none }
}

fn agreed_count(entries: [Entry]) -> Int? {
  (try agreed(entries.map(entry => entry.setting))).to_int()
}

pub fn of_block(block: SplitBlock) -> Plan { of_notes(block.notes, block.columns, block.roles) }

pub fn of_notes(notes: [Note], titled: [Column], inferred: Roles) -> Plan {
  lines = notes.filter(note => not note.is_heading).map(note => copy note.text)
  entries = lines.flat_map(line => entries_of(line))
  swept = inferred.axis?.column
  only_stepped = if inferred.steps is [steps] { some(steps.column) } else { none }
  spelled = spellings.of_columns(titled, inferred.by_column)
  var stops = Map<Size, F64>()
  var for_swept = List<Entry>()
  var for_steps = entries.filter(entry => entry.is_secondary())
  for at, column in titled {
    about = entries.filter(entry => {
      entry.names(titled, spelled, at)
        or (at == swept and entry.is_primary())
        or (at == only_stepped and entry.is_secondary())
    })

    if agreed(about.filter(entry => is_stop_for(entry, column)).map(entry => entry.setting))
        is some(stop) {
      stops[at] = stop
    }

    if at == swept { for_swept = about } else if at == only_stepped { for_steps = about }
  }

  // A bare "Count" may be for averaging.
  points = agreed_count(for_swept.filter(entry => {
    entry.topic is :points or (entry.topic is :count and not entry.subject.is_empty())
  }))

  sweep_count = agreed_count(for_steps.filter(entry => entry.is_count()))
  Plan {
    stops,
    points: [points, dimension(lines, "Dimension1")].filter_map(count => count).max(),
    sweep_count: [sweep_count, dimension(lines, "Dimension2")].filter_map(count => count).max(),
    has_return: lines.any(line => plans_return(line)),
  }
}

// Under a heading in mV, a stop with no unit could be in either V or mV.
fn is_stop_for(entry: Entry, column: Column) -> Bool {
  unit = entry.setting.unit
  entry.topic is :stop
    and if unit.is_empty() {
      column.unit.shift == 0
    } else {
      unit == column.unit.base
        or (column.unit.base.is_empty() and (unit == "V") == column.is_voltage())
    }
}

// EasyEXPERT gives the points in a sweep as Dimension1, and the number of sweeps as Dimension2.
fn dimension(lines: [Text], name: Str) -> Int? {
  (try agreed(
    lines.flat_map(line => settings.parse(line)).filter(setting => setting.name == name)
  )).to_int()
}

fn plans_return(line: Str) -> Bool {
  words = settings.words_of(line.lower_ascii().replace(".", " "))
  (words is [.., before, "double" | "dual"] and before is "locus" | "mode" | "sweep" | "direction")
    or words is ["double" | "dual", "sweep", "on" | "yes" | "true" | "enabled"]
}
