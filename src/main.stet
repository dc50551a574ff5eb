// sweepsplit EXPORT FOLDER [--swept NAME] [--steps NAME=VALUE,...] [--at VALUE]
import cli
import file_trees
import io
import printf
import system
import ./biases { Bias }
import ./blocks { Block, Note }
import ./columns
import ./curves { SplitBlock }
import ./encodings
import ./formats
import ./pipeline { Choices }
import ./report
import ./runs { Run }
import ./schedules { Schedule }
import ./verdicts { Verdict }

// Apart from reading, all that it does to the disk is save one folder, which may replace nothing.
claim never uses files except [
  files.read,
  file_trees.save_tree_with,
  file_trees.TreeWriter.add_file,
]

claim before file_trees.save_tree_with(_, options, _) {
  not options.replace_target
    and options.durable
    and options.duplicates is :reject
    and not file_trees.save_tree_with called
}

// Nothing is saved for an export in a format that we don't read.
claim before file_trees.save_tree_with(_, _, _) { formats.first_unread returned none }

// Splits an instrument's export into one table for each curve, with an index of its runs.
data Options {
  export: cli.File,  // the instrument's file
  folder: cli.File,  // where to write, which has to be new or empty
  swept: Text?,      // the swept column, if the wrong one is inferred
  steps: Text?,      // the steps of a quantity that has no column, as in Vg=1V,2500mV,5V
  at: Text?,         // also print what each curve reads at this swept value, as in 500mV
}

Options is cli.Cli {
  export as "EXPORT",
  folder as "FOLDER",
  swept as "--swept NAME",
  steps as "--steps LIST",
  at as "--at VALUE"
}

// The ways that the command can fail. Each one holds the message for the user.
type Failure = no_readings(Text) | bad_input(Text) | write_failed(Text)

fn split(options: Options) {
  choices = Choices { swept: options.swept, by_hand: listed_steps(options) }
  bias = chosen_bias(options)
  lines = read_lines(options.export.path())

  export = pipeline.read(lines, choices)
  check_blocks(export.blocks, options)
  cut = export.cut()
  check_choices_were_used(cut.blocks, choices)

  cut.judge((all, judged, notes) => {
    save_folder(options.folder, all, judged, notes)
    for line in report.printed_lines(all, judged, bias) {
      Console.print(printf.replace_control_chars(line))
    }
  })
}

fn listed_steps(options: Options) -> Schedule? {
  listed = schedules.parse(try options.steps)
    else fail Failure.bad_input("--steps needs a name and numbers in one unit, as in Vg=1V,2500mV")
  listed
}

fn chosen_bias(options: Options) -> Bias? {
  bias = biases.parse(try options.at)
    else fail Failure.bad_input("--at needs one number, as in 2, -1V or 500mV")
  bias
}

fn read_lines(export: Path) -> List<Text> {
  bytes = io.reader(export).read_all() catch e { fail Failure.bad_input("{e}") }
  lines = encodings.lines(bytes)
  if formats.first_unread(lines) is some((line, format)) {
    fail Failure.bad_input("line {line} {format.complaint}")
  }

  lines
}

fn check_blocks(found: [Block], options: Options) {
  if found.is_empty() {
    fail Failure.no_readings("found no readings in {options.export.text()}")
  }

  if options.swept is some(name) and found.all(block => columns.find(block.columns, name) is none) {
    fail Failure.bad_input("no column is named {name}")
  }
}

fn check_choices_were_used(found: [SplitBlock], choices: Choices) {
  if choices.swept is some(name) and not found.any(block => is_swept_in(block, name)) {
    fail Failure.bad_input("the column {name} has no values that could have been swept")
  }

  if choices.by_hand is some(listed)
      and not found.any(block => block.schedule?.is_by_hand() == true) {
    fail Failure.bad_input(
      "no block can use --steps, which needs sweeps with no stepped column, and no column or setting for {listed.name}"
    )
  }
}

fn is_swept_in(block: SplitBlock, name: Str) -> Bool {
  columns.find(block.columns, name) is some(column) and block.roles.axis?.column == column
}

// The folder appears whole or not at all, and never replaces anything.
fn save_folder(folder: cli.File, all: [Run], judged: [Verdict], notes: [Note]) {
  options = system.TreeOptions {
    max_total_bytes: Size.largest(),
    max_entries: Size.largest(),
    mode: 0o666,
    allow_empty_target: true,
  }

  file_trees.save_tree_with(folder.path(), options, (edit tree) => {
    report.write_files(
      all,
      judged,
      notes,
      (name, text) => tree.add_file(name, fill: add => add(text)),
    )
  }) catch e {
    fail Failure.write_failed(
      if e.code == "exists" {
        "{folder.text()} already exists, so choose a new or empty folder"
      } else {
        "couldn't write {folder.text()}: {e.text()}"
      }
    )
  }
}

fn report_error(exit_code: u8, message: Str) -> u8 {
  io.report(exit_code, "sweepsplit: {system.unquoted_line(message)}")
}

fn main() -> u8 {
  options = cli.read<Options>("sweepsplit") catch e { return cli.report(e) }
  split(options) catch failure {
    return match failure {
      :no_readings(message) => report_error(1, message)
      :bad_input(message) => report_error(2, message)
      :write_failed(message) => report_error(3, message)
    }
  }

  0
}
