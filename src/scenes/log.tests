// What the log says of each member.
import exec { Script }
import server/scenarios { run_command }
import ../helpers { dry_output, spill_output }
import ../main { add_member, arguments, prints, with_tool }

with scenarios

test "the log says how each member ended, as it ends" {
  with_tool(() => {
    add_member("a", prints(dry_output, 1h))
    add_member("b", prints(dry_output, 1s))
    add_member("c", prints("0 100.000\n60 10", 2s))
    add_member("d", Script { steps: [:sleep(3s), :stderr("no\nflows\n")], code: 1 })
    add_member("e", Script { steps: [:sleep(4s), :stderr("extended\n"), :stdout(spill_output)] })
    expect run_command("{arguments} --jobs 5").stderr.lines() == [
      `info: completed member="b" levels=2`,
      `warn: truncated output member="c" levels=1`,
      `warn: failed with exit code 1 member="d" levels=0 router="no\x0aflows"`,
      `warn: completed member="e" levels=2 router="extended"`,
      `warn: timed out member="a" levels=0`,
    ]
  })
}

test "only the end of a long message is logged" {
  with_tool(() => {
    add_member("a", Script { steps: [:stderr("x".repeat(200_000) + " last words")], code: 1 })
    log = run_command(arguments).stderr
    expect log.contains("last words") and log.size < 1100
    expect log.ends_with(" router=\"{"x".repeat(989)} last words\"\n")
  })
}
