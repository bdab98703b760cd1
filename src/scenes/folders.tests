// Which files are members, and how several folders are pooled.
import exec { Script }
import random
import server/scenarios { CommandResult, run_command }
import ../helpers { dry_output, spill_output }
import ../main { add_member, arguments, extended, prints, reservoir, with_tool }
import ./drawn { Asked, ShortRuns, add_runs, squeezed }

with scenarios

test "an editor's backup isn't a member, even if it's alone" {
  with_tool(() => {
    add_member("a~", prints(dry_output))
    expect run_command(arguments)
      == CommandResult { exit_code: 2, stderr: "spillodds: there are no members in in\n" }

    add_member("a", prints(dry_output))
    add_member("b~c", prints(spill_output))
    result = run_command(arguments)
    expect result.exit_code == 0 and Exec.calls.size == 2
    expect result.stdout == """
      member  peak (m)  outcome
      a        104.000  dry
      b~c      105.001  spill

      Crest: 105.000 m
      Spill odds: 50.0% (1 of 2 completed members)
      Excluded: 0 of 2 members

      """
  })
}

test "names are in byte order, and not by number or regardless of case" {
  with_tool(() => {
    for name in ["m9", "a", "m10", "Z"] { add_member(name, prints(dry_output)) }
    rows = run_command(arguments).stdout.lines()
    expect rows[1..5].map(row => row.cut(' ').0) == ["Z", "a", "m10", "m9"]
  })
}

// The output of a run that starts at 102 m, and then has these levels an hour apart.
fn hourly(levels: [Str], is_whole: Bool = true) -> Text {
  var text = "0 102.000\n"
  for step, level in levels { text.add("{(step + 1) * 3600} {level}\n") }
  if is_whole { text.add("END {levels.size + 1}\n") }
  text
}

test "with one folder, the names are the members' own" {
  with_tool(() => {
    add_member("a", prints(hourly(["104.000"])), "in/")
    add_member("b", prints(hourly(["106.000"]), 1s), "in/")
    result = run_command("{reservoir} --hours 1 in/")
    expect result.exit_code == 0
    expect result.stderr.lines()
      == [`info: completed member="a" levels=2`, `info: completed member="b" levels=2`]
    expect result.stdout == """
      member  peak (m)  outcome
      a        104.000  dry
      b        106.000  spill

      Crest: 105.000 m
      Spill odds: 50.0% (1 of 2 completed members)
      Excluded: 0 of 2 members

      level (m)  by (h)   above   odds  range over all members
        105.000       1  1 of 2  50.0%  50.0% to 50.0%
        105.000     end  1 of 2  50.0%  50.0% to 50.0%

      Earliest above 105.000 m: b, after 1:00:00

      """
  })
}

test "several folders are pooled, folder by folder in the order given" {
  with_tool(() => {
    add_member("m1", prints(hourly(["106.000"])), "west")
    add_member("m2", prints(hourly(["105.000"])), "west")
    add_member("m10", prints(hourly(["103.000"])), "west")
    add_member("m1", prints(hourly(["104.000"])), "east")
    add_member("m2", prints(hourly(["105.001"])), "east")
    result = run_command("{reservoir} west east")
    expect result.exit_code == 0 and Exec.calls.size == 5
    expect result.stderr.contains(`info: completed member="east/m2" levels=2`)
    expect result.stdout == """
      member    peak (m)  outcome
      west/m1    106.000  spill
      west/m10   103.000  dry
      west/m2    105.000  dry
      east/m1    104.000  dry
      east/m2    105.001  spill

      Crest: 105.000 m
      Spill odds: 40.0% (2 of 5 completed members)
      Excluded: 0 of 5 members

      """
  })
}

test "a name begins with its folder as it was written, less the slashes at its end" {
  with_tool(() => {
    add_member(
      "a",
      Script { steps: [:stdout(hourly(["104.000"])), :stderr(extended)] },
      "cycle/06//",
    )
    add_member("b", prints(hourly(["106.000"], is_whole: false)), "cycle/06//")
    add_member(".hidden", prints(spill_output), "cycle/06//")
    add_member("a~", prints(spill_output), "cycle/06//")
    add_member("a", prints(hourly(["107.000"])), "cycle/00")
    add_member("b", Script { steps: [:stdout(hourly(["103.000"]))], code: 3 }, "cycle/00")
    result = run_command("{reservoir} cycle/06// ./cycle/00")
    expect result.exit_code == 1
    expect result.stderr.contains(`warn: truncated output member="cycle/06/b" levels=2`)
    expect result.stdout == """
      member        peak (m)  outcome
      cycle/06/a     104.000  dry, with a warning
      cycle/06/b     106.000  excluded: truncated output, already above the crest
      ./cycle/00/a   107.000  spill
      ./cycle/00/b   103.000  excluded: failed with exit code 3

      Crest: 105.000 m
      Spill odds: 50.0% (1 of 2 completed members)
      Excluded: 2 of 4 members, 1 already above the crest
      Warnings: 1 of 2 completed members (see the log)

      """
  })
}

test "several folders have one outlook, and a tie goes to the first in the report" {
  with_tool(() => {
    add_member("z", prints(hourly(["104.000", "106.000"])), "west/")
    add_member("y", prints(hourly(["103.000", "104.000"])), "west/")
    add_member("a", prints(hourly(["104.000", "106.500"])), "east")
    add_member("b", prints(hourly(["104.500"], is_whole: false)), "east")
    result = run_command("{reservoir} --levels 104,106 --hours 1 west/ east")
    expect result.exit_code == 1
    expect result.stdout == """
      member  peak (m)  outcome
      west/y   104.000  dry
      west/z   106.000  spill
      east/a   106.500  spill
      east/b   104.500  excluded: truncated output

      Crest: 105.000 m
      Spill odds: 66.7% (2 of 3 completed members)
      Excluded: 1 of 4 members

      level (m)  by (h)   above   odds  range over all members
        104.000       1  0 of 3   0.0%  25.0% to 25.0%
        104.000     end  2 of 3  66.7%  75.0% to 75.0%
        105.000       1  0 of 3   0.0%  0.0% to 25.0%
        105.000     end  2 of 3  66.7%  50.0% to 75.0%
        106.000       1  0 of 3   0.0%  0.0% to 25.0%
        106.000     end  1 of 3  33.3%  25.0% to 50.0%

      Earliest above 104.000 m: east/b (excluded), after 1:00:00
      Earliest above 105.000 m: west/z, after 2:00:00
      Earliest above 106.000 m: east/a, after 2:00:00

      """
  })
}

test "if any folder can't be listed or has no members, nothing is run, and the first is named" {
  (folders, message) = each(
    ("east late west", "there are no members in late"),
    ("east nowhere", `"nowhere": no such file or folder`),
    ("east late nowhere", "there are no members in late"),
    ("nowhere late east", `"nowhere": no such file or folder`),
    ("east west/m1 late", `"west/m1": it isn't a folder`),
  )

  with_tool(() => {
    for folder in ["east", "west"] { add_member("m1", prints(dry_output), folder) }
    for name in [".partial", "m1~"] { add_member(name, prints(spill_output), "late") }
    expect run_command("{reservoir} {folders}")
      == CommandResult { exit_code: 2, stderr: "spillodds: {message}\n" }
    expect Exec.calls.is_empty()
  })
}

test "a folder that's given again only counts once, however it's spelled, and the log says so" {
  again = each("east", "east/", "./east", "west/../east")
  with_tool(() => {
    add_member("m", prints(spill_output), "east")
    add_member("m", prints(dry_output, 1s), "west")
    once = run_command("{reservoir} --hours 0 east west")
    twice = run_command("{reservoir} --hours 0 east {again} west")
    expect twice.exit_code == 0 and Exec.calls.size == 4
    expect twice.stdout == once.stdout and once.stdout.contains("(1 of 2 completed members)")
    expect twice.stderr
      == "warn: a repeated folder only counts once folder=\"{again}\"\n" + once.stderr
    expect run_command("{reservoir} east {again}").stdout.lines()[1..3]
      == ["east/m   105.001  spill", ""]
  })
}

test "a repeat that comes last leaves the report as it was" {
  with_tool(() => {
    add_member("m1", prints(hourly(["106.000"])), "east")
    for name in ["m1", "m2"] { add_member(name, prints(hourly(["104.000"])), "west") }
    result = run_command("{reservoir} east west ./east/")
    expect result.exit_code == 0 and result.stderr.contains("repeated")
    expect result.stdout == """
      member   peak (m)  outcome
      east/m1   106.000  spill
      west/m1   104.000  dry
      west/m2   104.000  dry

      Crest: 105.000 m
      Spill odds: 33.3% (1 of 3 completed members)
      Excluded: 0 of 3 members

      """
  })
}

test "names begin with their folder even if the only other one is a repeat" {
  with_tool(() => {
    add_member("m1", prints(hourly(["106.000"])), "east/")
    result = run_command("{reservoir} east/ east")
    expect result.exit_code == 0 and result.stderr.contains("repeated")
    expect result.stdout == """
      member   peak (m)  outcome
      east/m1   106.000  spill

      Crest: 105.000 m
      Spill odds: 100.0% (1 of 1 completed member)
      Excluded: 0 of 1 member

      """
  })
}

// The summary and the outlook's table, which come after the rows and before the Earliest lines.
fn totals_in(printed: Str) -> Text { printed.split_text("\n\n").list()[1..3].join("\n\n") }

test "however the members are divided among folders, only their names and order change" (
  runs: ShortRuns,
  asked: Asked,
  seed: u64,
  jobs: u8,
) {
  var rng = random.new(seed), order: List<Text> = ["a", "b", "c"]
  folders = runs.map(_ => "{order[rng.below(3)]}")
  rng.shuffle(edit order)
  order.retain(folder => folders.has(folder))
  options = "{reservoir} --jobs {jobs % 5 + 1} --timeout 10s {asked.options()}"
  with_tool(() => {
    add_runs(runs)
    add_runs(runs, folders)
    together = run_command("{options} in")
    divided = run_command("{options} {order.join(" ")}")
    expect divided.exit_code == together.exit_code and Exec.calls.size == 2 * runs.size
    expect totals_in(divided.stdout) == totals_in(together.stdout)

    var rows = List<Text>()
    for folder in order {
      prefix = if order.size == 1 { "" } else { "{folder}/" }
      for n, row in together.stdout.lines()[1..=runs.size] {
        if folders[n] == folder { rows.push(prefix + squeezed(row)) }
      }
    }

    expect divided.stdout.lines()[1..=runs.size].map(row => squeezed(row)) == rows
  })
}
