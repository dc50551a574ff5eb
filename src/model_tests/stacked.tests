// Two tests that sweep different columns under the same titles.
import /src/encodings
import /src/exports
import /src/stacked_tests
import ./instrument { Point, Setup }
import ./outputs { cell, files_for }

// One of two tests under the same titles. A transfer curve sweeps Vg and steps Vd.
data Stacked { setup: Setup, is_transfer: Bool }

fn Stacked.text(self) -> Text {
  points = @setup.taken_points().map(point => {
    if @is_transfer { Point { ..point, drain: point.gate, gate: point.drain } } else { copy point }
  })

  var text = ""
  _ = @setup.append(edit text, points)
  text
}

// Each curve as the index has it, with the roles of its run's columns.
fn curves_with_roles(text: Str) -> List<Text> {
  files = files_for(text)
  (files.get("index.csv") else panic("there's no index")).map(entry => {
    of_run = (files.get("columns.csv") else panic("there are no columns")).filter(
      row => cell(row, "run") == cell(entry, "run")
    )
    own = ["sweep", "steps", "pass", "swept", "from", "to", "readings", "at_limit"]
    "{own.map(title => cell(entry, title))} {of_run.map(row => cell(row, "role"))}"
  })
}

// One reading sweeps nothing.
type Sweeping = Setup where it.stop_after != 1

test "two stacked tests have the roles and curves that they have alone" (
  first: Sweeping,
  drawn: Sweeping,
  starts_with_transfer: Bool,
) {
  outer_count = if first.outer_count == 1 { 1 } else { max(drawn.outer_count, 2) }
  second = Setup { ..drawn, style: first.style, outer_count }
  above = Stacked { setup: first, is_transfer: starts_with_transfer }.text()
  below = Stacked { setup: second, is_transfer: not starts_with_transfer }.text()

  // Two readings that leave the last step's value are also just what a last page looks like.
  taken = first.taken_points()
  if second.taken_points() is [start, _] and (start.drain - taken[taken.size - 1].gate).abs() < 20 {
    export = exports.read(encodings.lines(above + below), none)
    expect stacked_tests.divide(export.blocks) == export.blocks
    return
  }

  expect curves_with_roles(above + below) == curves_with_roles(above) + curves_with_roles(below)
}
