// The curves and verdicts of runs, alone and appended to each other.
import ./instrument { Appended, Session, Setup }
import ./outputs { cell, files_for, readings_in }

test "the files have the model's curves, lines, values and limits" (setup: Setup, has_plan: Bool) {
  points = setup.taken_points()
  (text, lines) = setup.write(points, if has_plan { setup.plan() } else { "" })
  found = readings_in(files_for(text))
  setup.expect_rows(found, lines)
  setup.expect_labels(found)
  for (_, entry, _) in found {
    expect cell(entry, "run") == "1"
    status = cell(entry, "run_status")
    if setup.is_whole() and setup.has_lone_short_return() {
      expect status == "cut short"
    } else if setup.is_whole() {
      expect status == "complete"
        or (status == "unknown" and not has_plan and points.size == setup.points)
    } else if has_plan or setup.is_visibly_short() {
      expect status.ends_with("cut short")
    }
  }
}

// `settings` gives the lines above each run, apart from its plan.
fn expect_runs(session: [Appended], settings: fn(Int) -> Text) {
  var text = "", lines = List<List<Int>>()
  for at, Appended { setup, has_plan, is_aborted } in session {
    text.add(settings(at))
    if has_plan { text.add("{setup.plan()}\n") }
    lines.push(setup.append(edit text, setup.taken_points()))
    if is_aborted { text.add("Measurement aborted by user\n") }
  }

  rows = readings_in(files_for(text))
  by_run = rows.chunks_by(((_, entry, _)) => cell(entry, "run"))
  expect by_run.size == session.size
  for at, Appended { setup, has_plan, is_aborted } in session {
    setup.expect_rows(by_run[at], lines[at], session.any(other => {
      other.setup.heading() == setup.heading() and other.setup.taken_points().size > 2
    }))

    status = cell(by_run[at][0].1, "run_status")
    expect by_run[at].all(((_, entry, _)) => cell(entry, "run_status") == status)
    if is_aborted {
      expect status == "cut short"
    } else if not setup.is_whole() and (has_plan or setup.is_visibly_short()) {
      expect status.ends_with("cut short")
    } else if setup.is_whole() and has_plan and not setup.has_lone_short_return() {
      expect status == "complete"
    }
  }
}

test "runs of any kind can be appended to one file" (session: Session) {
  expect_runs(session, at => "시료: A-{at}\n")
}

// One reading under a heading could as well be the last of the return before it.
data Try { stop_after: u8, is_aborted: Bool } where stop_after != 1

test "a run can be repeated, with only its heading or the same settings in between" (
  setup: Setup,
  tries: [Try; 3],
  has_plan: Bool,
) {
  if setup.headings is :every_seven_lines { return }  // Then a heading doesn't show a new run.
  session = tries.map(each_try => Appended {
    setup: Setup { ..setup, stop_after: each_try.stop_after },
    has_plan,
    is_aborted: each_try.is_aborted,
  })

  expect_runs(session, _ => "")
}

test "messages after the first readings of any sweep change no run or curve" (
  drawn: Setup,
  sweep: u8,
  has_second: Bool,
) {
  setup = Setup { ..drawn, stop_after: 0 }
  (text, written_at) = setup.write(setup.taken_points(), "")
  first = Int(sweep) % setup.sweep_count() * setup.passes().sum(pass => pass.size)
  var lines = text.lines().map(line => copy line)
  if has_second { lines.insert(written_at[first + 1], "@") }
  lines.insert(written_at[first], "@")

  export = lines.join("\n") + "\n"
  message = each("probe lifted", "probe was lifted", "WARNING: hot")
  expect files_for(export.replace("@", message)).get("index.csv")
    == files_for(export.replace("@", "")).get("index.csv")
}

test "a file's name is safe and keeps its step, whatever the names are" (
  given: [Text; 3],
  times: u8,
) {
  var text = ""
  for at, key in ["Wafer", "Sample", "Device"] {
    name = given[at].split_in(ascii_set("\r\n,;\t")).list().join("").first_bytes(20) + `/\:*?"<>|`
    text.add("{key}: {name.repeat(times)}\n")
  }

  index = files_for(text + "Vd,Vg,Id\n0,1,1\n1,1,3\n2,1,4\n0,2,2\n1,2,5\n2,2,7\n").get("index.csv")
    else panic("there's no index")
  name = cell(index[1], "file")
  expect name.size <= 255
    and name.starts_with("run01_curve02_")
    and name.ends_with("_Vg=2_outward.csv")
  expect name.bytes.all(byte => byte > ' ' and not `/\:*?"<>|`.bytes.has(byte))
}
