// Makes the files of the output folder, and the lines for the terminal.
import csv
import unicode
import ./biases { Bias }
import ./blocks { Note, Reading }
import ./curves { Curve }
import ./numbers
import ./runs { Run }
import ./tables
import ./verdicts { Verdict }

// Passes each file's name and contents to `save`. `judged` has a verdict for each run.
pub fn write_files<E>(all: [Run], judged: [Verdict], notes: [Note], save: fn(Str, Str) fails E) {
  // Each curve is saved once and in order.
  claim if succeeds { save_curve.calls.size == runs.curves_in(all).size }
  claim before save_curve(_, curve, _, _, _) {
    save_curve.calls.size < runs.curves_in(all).size
      and identical(curve, runs.curves_in(all)[save_curve.calls.size])
  }

  var index = List<List<Text>>()
  var layout: tables.Layout? = none
  for done, run in all {
    invariant save_curve.calls.size == runs.curves_in(all[..done]).size

    if run.is_first_of_block { layout = tables.layout_of(run.block) }
    columns = layout else panic("a block starts with its first run")
    for at, curve in run.curves {
      invariant save_curve.calls.size == runs.curves_in(all[..done]).size + at

      name = file_name(run, at, all.size)
      save_curve(name, curve, columns, label(run, curve), save)
      index.push(index_row(run, judged[run.number - 1], curve, name))
    }
  }

  save("index.csv", as_csv(index_titles(), index))
  save("columns.csv", as_csv(["run", "column", "unit", "role"], column_rows(all)))
  save("settings.csv", as_csv(["line", "run", "kind", "text"], setting_rows(all, notes)))
}

fn save_curve<E>(
  name: Str,
  curve: Curve,
  layout: tables.Layout,
  shown_as: Str,
  save: fn(Str, Str) fails E,
) {
  save(name, as_csv(layout.titles(), layout.rows(curve, shown_as)))
}

// Excel needs the byte-order mark to show Korean. `Writer.for_people` would quote every number in a
// row whose label has an =, and some plotting programs can't read those.
fn as_csv(titles: [Text], rows: [List<Text>]) -> Text {
  var text = "\u{feff}"
  csv.add_exact_row(edit text, titles.map(cell => without_formula(cell)), ',')
  for row in rows {
    csv.add_exact_row(edit text, row.map(cell => without_formula(cell)), ',')
  }

  text
}

// A spreadsheet would run text from the export that starts like a formula.
fn without_formula(cell: Str) -> Text {
  is_formula = cell.get(0) is some('=' | '@' | '+' | '-' | '\t') and numbers.parse(cell) is none
  if is_formula { "'{cell}" } else { cell }
}

fn pass_name(curve: Curve) -> Str {
  match curve.pass() {
    some(:outward) => "outward"
    some(:back) => "return"
    none => "unswept"
  }
}

fn label(run: Run, curve: Curve) -> Text {
  labels = (run.block.names.labels() + run.steps_of(curve)).map(text => " {text}").join("")
  "run {run.number} sweep {curve.place.sweep}{labels} {pass_name(curve)}"
}

// This leaves room for the rest of a name, which most disks limit to 255 bytes.
const max_label_bytes_in_name = 120

// The numbers alone make the name unique, and are padded so that names sort in order.
fn file_name(run: Run, at: Size, run_count: Size) -> Text {
  curve = run.curves[at]
  steps = run.steps_of(curve).map(step => safe_part(step)).join("")
  kept = steps.first_bytes(max_label_bytes_in_name)
  names = shortened(
    run.block.names.labels().map(name => safe_part(name)),
    max_label_bytes_in_name - kept.size,
  )
  numbered = "run{padded(run.number, run_count)}_curve{padded(at + 1, run.curves.size)}"
  "{numbered}{names}{kept}_{pass_name(curve)}.csv"
}

fn safe_part(text: Str) -> Text {
  var safe = "_"
  for character in text.chars {
    is_safe = character is '0'..='9' | '=' | '.' | '+' | '-' or unicode.is_letter(character)
    safe.push_char(if is_safe { character } else { '_' })
  }

  safe
}

// Cuts the longest names until they all fit, so that one long name doesn't crowd out the others.
fn shortened(names: [Text], room: Size) -> Text {
  var limit = room
  while names.sum(name => min(name.size, limit)) > room { limit -= 1 }

  names
    .map(name => name.first_bytes(limit))
    .filter(name => name.cut('=').1 is not none | some(""))
    .join("")
}

fn padded(number: Int, largest: Int) -> Text { number.zero_pad(max("{largest}".size, 2)) }

fn index_titles() -> List<Text> {
  [
    "run", "run_status", "sweep", "steps", "pass", "swept", "from", "to", "readings", "at_limit",
    "first_line", "last_line", "file", "reason", "wafer", "sample", "device",
  ]
}

fn index_row(run: Run, verdict: Verdict, curve: Curve, name: Str) -> List<Text> {
  claim (result[1] == "complete") == (verdict.outcome is :complete)
  claim result is [.., wafer, sample, device]
    and wafer == run.block.names.wafer
    and sample == run.block.names.sample
    and device == run.block.names.device

  swept = run.block.roles.axis?.column
  values = curve.readings.filter_map(reading => reading.cells.get(try swept)?.measured()?.text())

  [
    "{run.number}",
    verdict.outcome.words,
    "{curve.place.sweep}",
    run.steps_of(curve).join(" "),
    pass_name(curve),
    swept.map(column => run.block.columns[column].title()) else "",
    values.first() else "",
    values.last() else "",
    "{curve.readings.size}",
    "{curve.readings.count(reading => reading.is_at_limit())}",
    "{curve.readings[0].line}",
    "{curve.readings[curve.readings.size - 1].line}",
    name,
    verdict.reason,
    run.block.names.wafer,
    run.block.names.sample,
    run.block.names.device,
  ]
}

fn column_rows(all: [Run]) -> List<List<Text>> {
  var rows = List<List<Text>>()
  for run in all {
    for at, column in run.block.columns {
      is_stepped = run.is_stepped_between(at)
      role = if is_stepped { "stepped between runs" } else { run.block.roles.by_column[at].name }
      rows.push(["{run.number}", column.name, column.unit.base, role])
    }

    if run.block.schedule is some(schedule) and run.scheduled_count() is not none {
      rows.push(["{run.number}", schedule.name, schedule.unit, "stepped in settings"])
    }
  }

  rows
}

// Every line that's neither a reading nor a filler, with the run that it leads up to.
fn setting_rows(all: [Run], notes: [Note]) -> List<List<Text>> {
  var rows = List<List<Text>>(), run_at = 0
  for note in notes {
    while run_at < all.size and all[run_at].last_reading().line < note.line { run_at += 1 }
    number = all.get(run_at).map(run => "{run.number}") else ""
    rows.push([
      "{note.line}",
      number,
      if note.is_heading { "heading" } else { "setting" },
      note.text,
    ])
  }

  rows
}

// Each run's summary, and under it a line for each of its curves if there's a bias.
pub fn printed_lines(all: [Run], judged: [Verdict], bias: Bias?) -> List<Text> {
  var lines = List<Text>()
  var layout: tables.Layout? = none
  for at, run in all {
    lines.push(summary(run, judged[at]))
    wanted = bias else continue
    if run.is_first_of_block { layout = tables.layout_of(run.block) }
    columns = layout else panic("a block starts with its first run")
    for curve in run.curves { lines.push(line_at(wanted, run, judged[at], curve, columns)) }
  }

  lines
}

fn summary(run: Run, verdict: Verdict) -> Text {
  block = run.block
  swept = block.roles.axis.map(axis => block.columns[axis.column].name) else "nothing"
  stepped = block.roles.steps.map(steps => ", {block.columns[steps.column].name} stepped").join("")
  known = if run.scheduled_count() is none { "steps unknown" } else { "stepped" }
  scheduled = if block.schedule is some(schedule) { ", {schedule.name} {known}" } else { "" }
  lines = "lines {run.first_reading().line}-{run.last_reading().line}"
  limited = run.curves.sum(curve => curve.readings.count(reading => reading.is_at_limit()))
  warning = if limited > 0 { ", {limited} at the limit" } else { "" }
  named = block.names.labels().map(name => ", {name}").join("")
  held = run.conditions.map(condition => ", {condition.label()}").join("")
  count = run.curves.size.with_noun("curve", "curves")
  "run {run.number} ({lines}): {swept} swept{stepped}{scheduled}{named}{held}, {count}{warning}; "
    + "{verdict.outcome.words}: {verdict.reason}"
}

// These lines are copied out alone, so each has its own warnings.
fn line_at(bias: Bias, run: Run, verdict: Verdict, curve: Curve, layout: tables.Layout) -> Text {
  claim if verdict.outcome is :cut_short { result.ends_with("; cut short") }
  claim if verdict.outcome is :possibly_cut_short { result.ends_with("; possibly cut short") }

  // A reading that's shown names its own line, and keeps its warning for the limit.
  claim if bias.find_in(curve, run.block) is some(at) {
    result.contains(source_of(curve.readings[at]))
  }

  found = if bias.find_in(curve, run.block) is some(at) {
    show_reading(curve.readings[at], run, layout)
  } else {
    "no reading there"
  }

  is_short = verdict.outcome is :cut_short | :possibly_cut_short
  "  {label(run, curve)}: {found}{remark(is_short, verdict.outcome.words)}"
}

fn show_reading(reading: Reading, run: Run, layout: tables.Layout) -> Text {
  claim result.contains(source_of(reading))

  swept = layout.shown.filter(column => column.at == run.block.roles.axis?.column)
  others = layout.shown.filter(column => {
    run.block.roles.by_column[column.at] is :measured | :fixed
      and not run.is_stepped_between(column.at)
  })

  values = (swept + others).map(column => show_cell(reading, column, run)).join(", ")
  "{values} (line {reading.line})"
    + remark(reading.is_at_limit(), "at the limit")
    + remark(reading.damaged_line is not none, "damaged line")
    + remark(reading.may_be_torn, "may be torn")
}

spec fn source_of(reading: Reading) -> [u8] {
  " (line {reading.line})".bytes + if reading.is_at_limit() { "; at the limit".bytes } else { [] }
}

fn show_cell(reading: Reading, column: tables.ShownColumn, run: Run) -> Text {
  // A number is written as in its table, and a cell that's blank there shows no number.
  claim if column.has_numbers {
    if reading.cells.get(column.at)?.value is some(:number(number)) {
      result == "{column.name}={number.text()}{run.block.columns[column.at].unit.base}"
    } else {
      result == "{column.name}=?"
    }
  }

  text = column.text_in(reading)
  if text.is_empty() { return "{column.name}=?" }
  if not column.has_numbers { return "{column.name}={without_formula(text)}" }
  "{column.name}={text}{run.block.columns[column.at].unit.base}"
}

fn remark(applies: Bool, words: Str) -> Text {
  if applies { "; {words}" } else { "" }
}
