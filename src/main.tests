// These tests run the real main on a simulated machine, with scripted routers and simulated time.
// This file sets that machine up, and tries how the command starts. Each other subject has a file
// in scenes/.
import exec { Script }
import server/scenarios { CommandResult, run_command, write_file }
import ./helpers { dry_output }

pub const reservoir = "--router pool --storage s --outflow o --start-level 100 --crest 105"
pub const arguments = "in {reservoir}"

with scenarios

// The tables are "s" and "o". What's in them is the router's business.
pub const table_bytes = "100 0\n110 50\n"

// Something that the router may write to its standard error.
pub const extended = "warning: the table was extended\n"

pub fn with_tool(scene: fn()) {
  scenarios.run(main, autostart: false, files: [("s", table_bytes), ("o", table_bytes)], scene)
}

// Adds a member, and says what the router does with it. The router is given the folder with any
// slashes that it ends in on the command line, so `folder` needs those too.
pub fn add_member(name: Str, script: Script, folder: Str = "in") {
  write_file("{folder}/{name}", "")
  Exec.register("pool", script, ["./{folder}/{name}"])
}

pub fn prints(text: Str, after: Duration = 0s) -> Script {
  Script { steps: [:sleep(after), :stdout(text)] }
}

test "there's no report without members, or without a router" {
  with_tool(() => {
    expect run_command(arguments)
      == CommandResult { exit_code: 2, stderr: "spillodds: \"in\": no such file or folder\n" }
    write_file("in/.hidden", "")
    expect run_command(arguments)
      == CommandResult { exit_code: 2, stderr: "spillodds: there are no members in in\n" }
    add_member("a", Script { runnable: false })
    expect run_command(arguments)
      == CommandResult { exit_code: 2, stderr: "spillodds: can't run pool: it isn't a program\n" }
  })
}

test "a router that doesn't exist is named, and there's no report" {
  with_tool(() => {
    add_member("a", prints(dry_output))
    Exec.only_scripts = true
    expect run_command(arguments.replace("pool", "./absent")) == CommandResult {
      exit_code: 2,
      stderr: "spillodds: can't run ./absent: no such file or folder\n",
    }
  })
}

test "if the router can't be started for one member, there's no report, but the log is kept" {
  with_tool(() => {
    add_member("a", prints(dry_output, 24h))
    add_member("b", prints(dry_output, 1s))
    add_member("c", Script { runnable: false })
    add_member("d", prints(dry_output))
    began = Clock.monotonic()
    expect run_command("{arguments} --jobs 2") == CommandResult {
      exit_code: 2,
      stderr: "info: completed member=\"b\" levels=2\nspillodds: can't run pool: it isn't a program\n",
    }

    expect Clock.monotonic() - began < 2s
  })
}

test "a wrong option runs nothing" {
  options = each("--crest 105.0005", "--crest 105 --jobs 0", "--crest 105 --timeout 0s", "")
  with_tool(() => {
    add_member("a", prints(dry_output))
    result = run_command("in --router pool --storage s --outflow o --start-level 100 {options}")
    expect result.exit_code == 2 and result.stdout == "" and Exec.calls.is_empty()
  })
}

test "a starting level with a fraction of a millimetre runs nothing" {
  with_tool(() => {
    add_member("a", prints(dry_output))
    result = run_command(arguments.replace("--start-level 100", "--start-level 100.0005"))
    expect result.exit_code == 2 and result.stdout == "" and Exec.calls.is_empty()
  })
}

test "giving no folder is refused" {
  with_tool(() => {
    result = run_command(reservoir)
    expect result.exit_code == 2 and result.stdout == "" and Exec.calls.is_empty()
    expect result.stderr.contains("MEMBERS")
  })
}
