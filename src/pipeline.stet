// The stages that lead from an export's lines to its judged runs, in order. They come in three
// calls, `read`, `cut` and `judge`, so that the command can refuse an option as soon as it's known
// not to suit the export.
import ./blocks { Block, Note }
import ./curves { SplitBlock }
import ./exports
import ./joins
import ./stacked_tests
import ./runs { Run }
import ./samples
import ./schedules { Schedule }
import ./verdicts { Verdict }

// What the user may say in place of the export: the swept column's name, and the steps.
pub data Choices { swept: Text? = none, by_hand: Schedule? = none }

// An export as blocks of readings, with its damaged lines repaired. It owns its `lines` so that
// they can be freed before the curves are cut, which takes the most memory.
pub type ReadExport {
  pub readonly blocks: List<Block>,
  notes: List<Note>,
  lines: List<Text>,
  choices: Choices,
}
  claim verdicts.is_by_line(@notes)

// An export whose blocks have their names, their roles and their curves.
pub type CutExport { pub readonly blocks: List<SplitBlock>, notes: List<Note> }
  claim verdicts.is_by_line(@notes)

pub fn read(take lines: List<Text>, take choices: Choices) -> ReadExport {
  export = exports.read(lines, choices.swept, choices.by_hand)
  notes = export.notes()
  ReadExport { blocks: take export.blocks, notes, lines, choices }
}

pub fn ReadExport.cut(take self) -> CutExport {
  ReadExport { blocks: found, notes, lines, choices } = take self
  changes = samples.find_changes(found, lines)
  divided = stacked_tests.divide(samples.divide(found, changes))
  CutExport { blocks: curves.split_all(divided, choices.swept, choices.by_hand), notes }
}

// Calls `report` with the runs, a verdict for each, and the notes. Runs borrow their blocks, so
// they can't be returned.
pub fn CutExport.judge<E>(take self, report: fn([Run], [Verdict], [Note]) fails E) {
  CutExport { blocks: split, notes } = take self
  joined = joins.join_runs(split)
  all = runs.of_blocks(joined)
  report(all, verdicts.judge_all(all, notes), notes)
}
