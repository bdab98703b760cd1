// The outlook that --levels and --hours add.
import exec { Script }
import server/scenarios { run_command }
import ../helpers { dry_output }
import ../main { add_member, arguments, extended, prints, with_tool }
import ./drawn { Asked, Fate, Run, ShortRuns, add_runs, metres, squeezed }

with scenarios

test "an outlook follows the whole report, and its range has the excluded members too" {
  with_tool(() => {
    add_member("a", Script {
      steps: [:stdout("0 102.000\n3600 103.000\n7200 104.000\nEND 3\n"), :stderr(extended)],
    })

    add_member("b", prints("0 102.000\n3600 104.000\n7200 106.000\nEND 3\n"))
    add_member("c", prints("0 102.000\n3600 105.001\n"))
    add_member("d", Script {
      steps: [:stdout("0 102.000\n3600 103.000\n7200 103.500\nEND 3\n")],
      code: 3,
    })

    add_member("e", prints("0 102.000\n1800 109.000"))
    result = run_command("{arguments} --hours 1,2")
    expect result.exit_code == 1 and Exec.calls.size == 5
    expect result.stdout == """
      member  peak (m)  outcome
      a        104.000  dry, with a warning
      b        106.000  spill
      c        105.001  excluded: truncated output, already above the crest
      d        103.500  excluded: failed with exit code 3
      e        102.000  excluded: truncated output

      Crest: 105.000 m
      Spill odds: 50.0% (1 of 2 completed members)
      Excluded: 3 of 5 members, 1 already above the crest
      Warnings: 1 of 2 completed members (see the log)

      level (m)  by (h)   above   odds  range over all members
        105.000       1  0 of 2   0.0%  20.0% to 60.0%
        105.000       2  1 of 2  50.0%  40.0% to 80.0%
        105.000     end  1 of 2  50.0%  40.0% to 80.0%

      Earliest above 105.000 m: c (excluded), after 1:00:00

      """
  })
}

test "an option's lists are joined, and equal levels appear once" {
  options = each("--levels 110,105.0,-2.5 --levels 104,104.000", "--levels -2.5,110,104")
  with_tool(() => {
    add_member("a", prints("0 102.000\n3600 103.000\n7200 104.500\nEND 3\n"))
    add_member("b", prints("0 102.000\n3600 104.250\n7200 105.000\nEND 3\n"))
    result = run_command("{arguments} {options}")
    expect result.exit_code == 0
    expect result.stdout.ends_with("""
      Excluded: 0 of 2 members

      level (m)  by (h)   above    odds  range over all members
         -2.500     end  2 of 2  100.0%  100.0% to 100.0%
        104.000     end  2 of 2  100.0%  100.0% to 100.0%
        105.000     end  0 of 2    0.0%  0.0% to 0.0%
        110.000     end  0 of 2    0.0%  0.0% to 0.0%

      Earliest above -2.500 m: a, after 0:00:00
      Earliest above 104.000 m: b, after 1:00:00
      Earliest above 105.000 m: none seen
      Earliest above 110.000 m: none seen

      """)
  })
}

test "if no member completed, an outlook's odds are unknown, but it still has a range" {
  hours = each("--hours 1,1", "--hours 1 --hours 1")
  with_tool(() => {
    add_member("a", Script { code: 1 })
    add_member("b", prints("0 102.000\n3600 103.000\noops\n7200 106.000\nEND 4\n"))
    result = run_command("{arguments} {hours}")
    expect result.exit_code == 1
    expect result.stdout.ends_with("""
      Excluded: 2 of 2 members, 1 already above the crest

      level (m)  by (h)   above     odds  range over all members
        105.000       1  0 of 0  unknown  0.0% to 100.0%
        105.000     end  0 of 0  unknown  50.0% to 100.0%

      Earliest above 105.000 m: b (excluded), after 2:00:00

      """)
  })
}

test "an hour may begin with a zero, and a run's times may repeat or be of any size" {
  with_tool(() => {
    add_member("a", prints("0 102.000\n43200 106.000\n43200 104.000\nEND 3\n"))
    add_member("b", prints("0 102.000\n43200 103.000\n36000000000000000000000061 108.000\nEND 3\n"))
    result = run_command("{arguments} --levels 107 --hours 012")
    expect result.exit_code == 0
    expect result.stdout == """
      member  peak (m)  outcome
      a        106.000  spill
      b        108.000  spill

      Crest: 105.000 m
      Spill odds: 100.0% (2 of 2 completed members)
      Excluded: 0 of 2 members

      level (m)  by (h)   above    odds  range over all members
        105.000      12  1 of 2   50.0%  50.0% to 50.0%
        105.000     end  2 of 2  100.0%  100.0% to 100.0%
        107.000      12  0 of 2    0.0%  0.0% to 0.0%
        107.000     end  1 of 2   50.0%  50.0% to 50.0%

      Earliest above 105.000 m: a, after 12:00:00
      Earliest above 107.000 m: b, after 10000000000000000000000:01:01

      """
  })
}

test "an empty or bad item runs nothing, and the message names its option" {
  (option, list) = each(
    ("--hours", "12,1.5"),
    ("--hours", "100001"),
    ("--hours", "-1"),
    ("--hours", ""),
    ("--levels", "104,,106"),
    ("--levels", "104.0005"),
    ("--levels", ""),
  )

  with_tool(() => {
    add_member("a", prints(dry_output))
    result = run_command("{arguments} --hours 1 --levels 1 {option}={list}")
    expect result.exit_code == 2 and result.stdout == "" and Exec.calls.is_empty()
    expect result.stderr.starts_with("spillodds: {option}")
  })
}

// The model keeps every line, and follows README.md's definitions of "above" and "clear". A time or
// an hour of none is `end`.
fn Run.is_above(self, offset: Int, by: Int?) -> Bool {
  @seen().any(line => line.offset > offset and line.time() <= (by else line.time()))
}

fn Run.is_clear(self, offset: Int, at: Int?) -> Bool {
  if @fate is not :finishes { return false }
  time = at else return not @is_above(offset, none)
  next = @seen().map(line => line.time()).filter(later => later >= time).min() else return false
  not @is_above(offset, next)
}

fn model_share(count: Int, total: Int) -> Text {
  if total == 0 { "unknown" } else { "{(100.0 * F64(count) / F64(total)).to_fixed(1)}%" }
}

fn model_row(runs: [Run], offset: Int, hour: Int?) -> Text {
  time = hour.map(n => n * 3600)
  completed = runs.filter(run => run.fate is :finishes)
  above = completed.count(run => run.is_above(offset, time))
  odds = "{above} of {completed.size} {model_share(above, completed.size)}"
  from = model_share(runs.count(run => run.is_above(offset, time)), runs.size)
  to = model_share(runs.count(run => not run.is_clear(offset, time)), runs.size)
  "{metres(offset)} {hour.map(n => "{n}") else "end"} {odds} {from} to {to}"
}

fn model_earliest(runs: [Run], offset: Int) -> Text {
  var crossings = List<(Int, Int)>()
  for n, run in runs {
    for line in run.seen() {
      if line.offset > offset { crossings.push((line.time(), n)) }
    }
  }

  (time, n) = crossings.min() else return "none seen"
  mark = if runs[n].fate is :finishes { "" } else { " (excluded)" }
  "m{n}{mark}, after {time / 3600}:{(time / 60 % 60).zero_pad(2)}:{(time % 60).zero_pad(2)}"
}

test "the outlook matches a model, and changes nothing else" (runs: ShortRuns, asked: Asked) {
  var rows: List<Text> = ["", "level (m) by (h) above odds range over all members"]
  var earliest: List<Text> = [""]
  for offset in -3..=1 {
    if offset != 0 and not asked.offsets.any(given => given == offset) { continue }
    for hour in 0..=3 {
      if asked.hours.any(given => given == hour) { rows.push(model_row(runs, offset, hour)) }
    }

    rows.push(model_row(runs, offset, none))
    earliest.push("Earliest above {metres(offset)} m: {model_earliest(runs, offset)}")
  }

  with_tool(() => {
    add_runs(runs)
    plain = run_command("{arguments} --jobs 5 --timeout 10s")
    result = run_command("{arguments} --jobs 5 --timeout 10s {asked.options()}")
    expect result.exit_code == plain.exit_code and result.stderr == plain.stderr
    expect Exec.calls.size == 2 * runs.size
    added = result.stdout.strip_prefix(plain.stdout) else panic("the report has changed")
    expect added.lines().map(line => squeezed(line)) == rows + earliest
  })
}

// The ends of each range in the outlook.
fn ranges_of(runs: [Run], asked: Asked) -> List<(F64, F64)> {
  var printed = ""
  with_tool(() => {
    add_runs(runs)
    printed = run_command("{arguments} --timeout 10s {asked.options()}").stdout
  })

  printed.lines().filter_map(line => {
    (before, after) = line.cut_text("% to ")
    (try before.cut_last(' ').1?.to_float(), try after?.trim_suffix("%").to_float())
  })
}

test "cutting a run short, or killing it, never narrows a range" (
  runs: ShortRuns,
  asked: Asked,
  which: u8,
  fate: Fate,
) {
  at = Int(which) % runs.size
  var whole = List<Run>(), cut = List<Run>()
  for n, run in runs {
    whole.push(if n == at { Run { ..run, fate: :finishes } } else { run })
    cut.push(if n == at { Run { ..run, fate } } else { run })
  }

  before = ranges_of(whole, asked)
  after = ranges_of(cut, asked)
  expect before.size > 0 and after.size == before.size
  for row, (from, to) in before { expect after[row].0 <= from <= to <= after[row].1 }
}
