// When runs start and when they're killed: --jobs, --timeout, and a command that's suspended.
import exec { Script, ScriptStep }
import server/scenarios { run_command, start_command }
import ../helpers { dry_output, spill_output }
import ../main { add_member, arguments, prints, reservoir, with_tool }

with scenarios

test "by default, one member runs at once for each core" {
  cores = each(1, 2, 3)
  with_tool(() => {
    for n in 0..12 { add_member("m{n}", prints(dry_output, 10s)) }
    began = Clock.monotonic()
    expect run_command("STET_CORES={cores} {arguments}").exit_code == 0
    expect 120s / cores <= Clock.monotonic() - began < 120s / cores + 1s
  })
}

test "--jobs members run at once, and a stuck one doesn't hold up the rest" {
  with_tool(() => {
    add_member("a", prints(dry_output, 24h))
    for n in 0..10 { add_member("m{n}", prints(dry_output, 10s)) }
    began = Clock.monotonic()
    result = run_command("{arguments} --jobs 3 --timeout 15s")

    // Two places take ten seconds a member, and a third is free after 15 s.
    expect 40s <= Clock.monotonic() - began < 41s
    expect result.stdout.contains("(0 of 10 completed members)")
  })
}

test "--jobs is shared by the folders, and none waits for the one before it" {
  with_tool(() => {
    add_member("m", prints(spill_output, 30s), "first")
    for n in 0..3 { add_member("m{n}", prints(dry_output, 10s), "second") }
    for n in 0..2 { add_member("m{n}", prints(dry_output, 10s), "third") }
    began = Clock.monotonic()
    expect run_command("{reservoir} --jobs 2 first second third").exit_code == 0

    // The second folder runs beside the first, a member at a time, and then the third has both
    // places.
    expect 40s <= Clock.monotonic() - began < 41s
  })
}

test "a run is killed at its timeout, which counts from its own start" {
  with_tool(() => {
    add_member("a", Script { steps: [:stdout("0 101.000\n"), :sleep(24h)], ignores_signals: true })
    add_member("b", prints(spill_output, 9s))
    add_member("c", prints(dry_output, 11s))
    began = Clock.monotonic()
    result = run_command("{arguments} --jobs 1 --timeout 10s")
    expect 29s <= Clock.monotonic() - began < 30s
    expect Exec.signals.has(:kill) and result.exit_code == 1
    expect result.stdout.contains("a        101.000  excluded: timed out\n")
    expect result.stdout.ends_with("100.0% (1 of 1 completed member)\nExcluded: 2 of 3 members\n")
  })
}

test "the default timeout is 60 s" {
  with_tool(() => {
    add_member("a", prints(dry_output, 59.9s))
    add_member("b", prints(dry_output, 60.1s))
    report = run_command(arguments).stdout
    expect report.contains("a        104.000  dry\nb              -  excluded: timed out\n")
  })
}

test "with a timeout of an hour, a run may take 59 minutes, and is killed at 60" {
  with_tool(() => {
    add_member("a", prints(dry_output, 59m))
    add_member("b", prints(dry_output, 61m))
    began = Clock.monotonic()
    report = run_command("{arguments} --jobs 2 --timeout 1h").stdout
    expect 60m <= Clock.monotonic() - began < 60m + 1s
    expect report.contains("a        104.000  dry\nb              -  excluded: timed out\n")
  })
}

test "a run that keeps printing is killed too" {
  with_tool(() => {
    steps = List.filled(100, [:stdout("0 101.000\n"), ScriptStep.sleep(1s)]).flat_map(pair => pair)
    add_member("a", Script { steps })
    expect run_command("{arguments} --timeout 10s").stdout.contains("excluded: timed out")
  })
}

test "a suspension takes at most half a second from a run's timeout, and adds nothing to it" {
  with_tool(() => {
    add_member("a", prints(dry_output, 24h))
    command = start_command("{arguments} --timeout 10s")
    scenarios.wait(2.1s)
    command.signal(:stop)
    scenarios.wait(1h)
    command.signal(:cont)
    resumed = Clock.monotonic()
    expect command.wait_for_exit(10s) == 1
    expect 7.4s <= Clock.monotonic() - resumed <= 7.9s
  })
}

// The command runs for up to 2.55 s, and is then suspended for up to 255 s.
data Suspension { after_hundredths: u8, seconds: u8 }
type Suspensions = List<Suspension> where it.size <= 4
type WorkSeconds = Int where 0 <= it <= 5
type Work = List<WorkSeconds> where 1 <= it.size <= 3

test "being suspended changes nothing in the report" (work: Work, pauses: Suspensions, jobs: u8) {
  // It's more than a pipe holds, so a run can't end while the command isn't reading.
  long = ("0".repeat(70) + " 104.000\n").repeat(2000) + "END 2000\n"
  with_tool(() => {
    var rows = List<Text>()
    for n, seconds in work {
      add_member("m{n}", prints(long, 1s * seconds))
      rows.push("m{n}       104.000  dry")
    }

    add_member("stuck", prints(dry_output, 24h))
    rows.push("stuck          -  excluded: timed out")

    command = start_command("{arguments} --timeout 10s --jobs {jobs % 4 + 1}")
    for pause in pauses {
      scenarios.wait(10ms * Int(pause.after_hundredths))
      command.signal(:stop)
      scenarios.wait(1s * Int(pause.seconds))
      command.signal(:cont)
    }

    // That's long enough for each member in turn, and for one timeout.
    expect command.wait_for_exit(26s) == 1
    lines = command.stdout().lines()
    expect lines[1..lines.size - 4].join("\n") == rows.join("\n")
  })
}
