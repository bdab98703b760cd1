// The report's rows and its summary.
import exec { Script }
import server/scenarios { run_command, write_file }
import ../helpers { dry_output, spill_output }
import ../main { add_member, arguments, extended, prints, with_tool }
import ./drawn { Ensemble, metres, squeezed }

with scenarios

test "each member is run once, and reported in order of name, whichever ends first" {
  with_tool(() => {
    add_member("b", prints(spill_output, 1s))
    add_member("a", prints(dry_output, 2s))
    write_file("in/.hidden", "")
    result = run_command("{arguments} --jobs 2")
    expect result.exit_code == 0
    expect result.stdout == """
      member  peak (m)  outcome
      a        104.000  dry
      b        105.001  spill

      Crest: 105.000 m
      Spill odds: 50.0% (1 of 2 completed members)
      Excluded: 0 of 2 members

      """
    expect Exec.calls == [
      ["pool", "--", "s", "o", "./in/a", "100.000"],
      ["pool", "--", "s", "o", "./in/b", "100.000"],
    ]
  })
}

test "levels may be below the datum" {
  with_tool(() => {
    add_member("a", prints("0 -3.000\n60 -2.499\nEND 2\n"))
    result = run_command("in --router pool --storage s --outflow o --start-level -3 --crest -2.5")
    expect result.stdout.contains("-2.499  spill") and Exec.calls[0].last() == "-3.000"
  })
}

test "below the datum too, a peak has to be above the crest, and may be the starting level" {
  with_tool(() => {
    for (name, level) in [("m9", "-2.499"), ("m10", "-2.500"), ("a", "-3.250"), ("Z", "-0.001")] {
      add_member(name, prints("0 -3.000\n3600 {level}\nEND 2\n"))
    }

    result = run_command("in --router pool --storage s --outflow o --start-level -3 --crest -2.5")
    expect result.exit_code == 0
    expect result.stdout == """
      member  peak (m)  outcome
      Z         -0.001  spill
      a         -3.000  dry
      m10       -2.500  dry
      m9        -2.499  spill

      Crest: -2.500 m
      Spill odds: 50.0% (2 of 4 completed members)
      Excluded: 0 of 4 members

      """
  })
}

test "a line may be spelled oddly, but one that's too long, inexact or misplaced is garbled" {
  with_tool(() => {
    add_member("a", prints("0".repeat(72) + " 106.000\nEND 1\n"))
    add_member("b", prints("0".repeat(73) + " 106.000\nEND 1\n"))
    add_member("c", prints("0 +1\n3600 1e2\nEND 2\n"))
    add_member("d", prints("0 102.000\n3600 105.0005\nEND 2\n"))
    add_member("e", prints("0 102.000\n3600 104.000\nEND 2\n7200 107.000\n"))
    add_member("f", prints("0 102.000\nEND 2\n"))
    result = run_command(arguments)
    expect result.exit_code == 1
    expect result.stdout == """
      member  peak (m)  outcome
      a        106.000  spill
      b              -  excluded: garbled output
      c        100.000  dry
      d        102.000  excluded: garbled output
      e        107.000  excluded: garbled output, already above the crest
      f        102.000  excluded: garbled output

      Crest: 105.000 m
      Spill odds: 50.0% (1 of 2 completed members)
      Excluded: 4 of 6 members, 1 already above the crest

      """
  })
}

test "a completed member that the router warned about is marked and counted, and no other is" {
  with_tool(() => {
    add_member("a", Script { steps: [:stderr(extended), :stdout(dry_output)] })
    add_member("b", Script {
      steps: [:stdout("0 102.000\n60 111.250\nEND 2\n"), :stderr(extended)],
    })

    add_member("c", prints("0 102.000\n60 105.000\nEND 2\n"))
    add_member("d", Script { steps: [:stderr(extended), :stdout("0 103.000\nEND 1\n")], code: 3 })
    add_member("e", Script { steps: [:stderr("\n"), :stdout("0 102.000\n60 106.000\nEND 2\n")] })
    result = run_command(arguments)
    expect result.exit_code == 1
    expect result.stdout == """
      member  peak (m)  outcome
      a        104.000  dry, with a warning
      b        111.250  spill, with a warning
      c        105.000  dry
      d        103.000  excluded: failed with exit code 3
      e        106.000  spill

      Crest: 105.000 m
      Spill odds: 50.0% (2 of 4 completed members)
      Excluded: 1 of 5 members
      Warnings: 2 of 4 completed members (see the log)

      """
  })
}

test "a warning doesn't change the exit code, and no amount of blank space after it hides it" {
  blanks = "\n".repeat(each(0, 2000))
  with_tool(() => {
    add_member("a", Script { steps: [:stderr(extended + blanks), :stdout(dry_output)] })
    result = run_command(arguments)
    expect result.exit_code == 0
    expect result.stdout == """
      member  peak (m)  outcome
      a        104.000  dry, with a warning

      Crest: 105.000 m
      Spill odds: 0.0% (0 of 1 completed member)
      Excluded: 0 of 1 member
      Warnings: 1 of 1 completed member (see the log)

      """
    expect result.stderr.ends_with(" router=\"warning: the table was extended\"\n")
  })
}

test "the summary counts the excluded members that were already above the crest" {
  with_tool(() => {
    add_member("a", prints(dry_output))
    add_member("b", prints("0 102.000\n60 105.001\n"))
    add_member("c", prints("0 102.000\n60 105.000\n"))
    add_member("d", Script { steps: [:stderr(extended), :stdout("0 107.000\nEND 1\n")], code: 1 })
    result = run_command(arguments)
    expect result.exit_code == 1
    expect result.stdout == """
      member  peak (m)  outcome
      a        104.000  dry
      b        105.001  excluded: truncated output, already above the crest
      c        105.000  excluded: truncated output
      d        107.000  excluded: failed with exit code 1, already above the crest

      Crest: 105.000 m
      Spill odds: 0.0% (0 of 1 completed member)
      Excluded: 3 of 4 members, 2 already above the crest

      """
  })
}

// The model works from the drawn numbers, and calls nothing of the program's.
test "the report matches a model, for runs that overlap in any way" (ensemble: Ensemble, jobs: u8) {
  with_tool(() => {
    var rows = List<Text>(), spilling = 0, completed = 0, warned = 0
    for n, run in ensemble {
      add_member("m{n}", run.script(pause: 1s * Int(run.seconds)))

      peak = run.seen().map(line => line.offset).max()
      spills = peak is some(top) and top > 0
      warning = if spills { ", already above the crest" } else { "" }
      has_message = run.remarks.any(remark => not remark.is_blank)
      mark = if has_message { ", with a warning" } else { "" }
      outcome = match run.fate {
        :finishes => if spills { "spill{mark}" } else { "dry{mark}" }
        :hangs => "excluded: timed out{warning}"
        :fails_at_end => "excluded: failed with exit code 1{warning}"
        :stops_early(_) => "excluded: truncated output{warning}"
      }

      rows.push("m{n} {peak.map(top => metres(top)) else "-"} {outcome}")
      if run.fate is :finishes { completed += 1 }
      if run.fate is :finishes and spills { spilling += 1 }
      if run.fate is :finishes and has_message { warned += 1 }
    }

    result = run_command("{arguments} --timeout 5m --jobs {jobs % 8 + 1}")
    lines = result.stdout.lines()
    noun = if completed == 1 { "member" } else { "members" }
    warnings = lines[rows.size + 5..].join("\n")
    expect lines[1..=rows.size].map(line => squeezed(line)) == rows
    expect warnings
      == if warned == 0 {
        ""
      } else {
        "Warnings: {warned} of {completed} completed {noun} (see the log)"
      }

    expect result.stderr.lines().count(line => line.contains("completed") and line.contains("look"))
      == warned
    expect result.stdout.contains("({spilling} of {completed} completed")
    expect result.stdout.contains("Excluded: {ensemble.size - completed} of {ensemble.size} ")
    above = rows.count(row => row.ends_with("already above the crest"))
    expect lines[rows.size + 4].cut(',').1
      == if above > 0 { " {above} already above the crest" } else { none }
    expect result.exit_code == if completed == ensemble.size { 0 } else { 1 }
    expect Exec.calls.size == ensemble.size
  })
}
