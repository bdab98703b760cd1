// A table or a folder's members change during a forecast, or a table can't be read.
import server/scenarios { CommandResult, run_command, start_command, write_file }
import ../helpers { dry_output, spill_output }
import ../main { add_member, arguments, prints, reservoir, table_bytes, with_tool }

with scenarios

test "a table that can't be read at the start runs nothing" {
  name = each("s", "o")
  with_tool(() => {
    add_member("a", prints(dry_output))
    scenarios.remove_file(name)
    expect run_command(arguments)
      == CommandResult { exit_code: 2, stderr: "spillodds: \"{name}\": no such file or folder\n" }
    expect Exec.calls.is_empty()
  })
}

test "a table that's a device runs nothing" {
  table_option = each("--storage s", "--outflow o")
  with_tool(() => {
    add_member("a", prints(dry_output))
    result = run_command(arguments.replace(table_option, "{table_option.cut(' ').0} /dev/null"))
    expect result.exit_code == 2 and result.stdout == "" and Exec.calls.is_empty()
    expect result.stderr.starts_with(`spillodds: "/dev/null": `)
  })
}

test "a table that's a folder runs nothing, and isn't called a device" {
  with_tool(() => {
    add_member("a", prints(dry_output))
    expect run_command(arguments.replace("--storage s", "--storage in"))
      == CommandResult { exit_code: 2, stderr: "spillodds: \"in\": it's a folder\n" }
    expect Exec.calls.is_empty()
  })
}

test "a table that's changed during a forecast gives no report, but the log is kept" {
  name = each("s", "o")
  with_tool(() => {
    add_member("a", prints(dry_output, 1s))
    add_member("b", prints(spill_output, 2s))
    command = start_command("{arguments} --jobs 1")
    scenarios.wait(2s)
    write_file(name, table_bytes + "120 900\n")
    expect command.wait_for_exit(10s) == 2 and command.stdout() == ""
    expect command.stderr().lines() == [
      `info: completed member="a" levels=2`,
      `info: completed member="b" levels=2`,
      "spillodds: the table \"{name}\" changed during the forecast",
    ]
  })
}

// What happens to a table during a forecast. The last two leave its bytes as they were.
type Edit = one_byte(u8) | cut(u8) | longer | removed | rewritten | undone

fn edit_table(name: Str, change: Edit) {
  var bytes = copy table_bytes.bytes
  match change {
    :one_byte(at) => bytes[Int(at) % bytes.size] = 0xff
    :cut(at) => bytes.truncate(Int(at) % bytes.size)
    :longer => bytes.push('\n')
    :removed => return scenarios.remove_file(name)
    :rewritten => {}
    :undone => {
      write_file(name, "")
      scenarios.wait(100ms)
    }
  }

  write_file(name, bytes)
}

test "there's a report exactly when both tables end as they began" (
  storage: Edit,
  outflow: Edit,
  when: u8,
  jobs: u8,
) {
  with_tool(() => {
    add_member("a", prints(dry_output, 1s))
    add_member("b", prints(spill_output, 1s))
    add_member("c", prints(dry_output, 24h))
    command = start_command("{arguments} --timeout 3s --jobs {jobs % 3 + 1}")
    scenarios.wait(100ms + 10ms * Int(when))
    edit_table("s", storage)
    edit_table("o", outflow)
    code = command.wait_for_exit(10s)

    is_storage_same = storage is :rewritten | :undone
    is_outflow_same = outflow is :rewritten | :undone
    if is_storage_same and is_outflow_same {
      expect code == 1 and command.stdout().contains("50.0% (1 of 2 completed members)")
    } else {
      expect code == 2 and command.stdout() == ""
    }

    expect command.stderr().contains(`"s"`) == not is_storage_same
    expect command.stderr().contains(`"o"`) == not is_outflow_same
    expect command.stderr().count("member=") == 3
  })
}

test "a delivery that's still arriving gives no report, but the log is kept" {
  with_tool(() => {
    add_member("m1", prints(dry_output, 2s))
    command = start_command(arguments)
    scenarios.wait(1s)
    add_member("m2", prints(spill_output))
    expect command.wait_for_exit(10s) == 2 and command.stdout() == ""
    expect command.stderr().lines() == [
      `info: completed member="m1" levels=2`,
      `spillodds: the folder "in" changed during the forecast`,
    ]
  })
}

test "a changed table and a renamed member are both told of, the table first" {
  with_tool(() => {
    add_member("m1", prints(spill_output))
    add_member("m2", prints(dry_output, 2s))
    command = start_command("{arguments} --jobs 1")
    scenarios.wait(1s)
    write_file("o", table_bytes + "120 900\n")
    scenarios.remove_file("in/m1")
    write_file("in/m0", "")
    expect command.wait_for_exit(10s) == 2 and command.stdout() == ""
    expect command.stderr().lines()[2..] == [
      `spillodds: the table "o" changed during the forecast`,
      `spillodds: the folder "in" changed during the forecast`,
    ]
  })
}

// Something that's done in the folder "east" or "west" during a forecast.
type Name = Int where 0 <= it <= 4
type Contents = Int where 0 <= it <= 3
type Deed = write(Contents) | remove
data Delivered { is_west: Bool, name: Name, deed: Deed }
type Deliveries = List<Delivered> where it.size <= 5

// Each folder begins with the first two names. The last two aren't members.
const names: List<Text> = ["a", "b", "c", ".part", "a~"]
const contents: List<Text> = ["60 1\n5\n", "60 1\n6\n", "60 1\n5\n\n", ""]

fn members_in(folder: Str) -> List<Text?> {
  names[..3].map(name => scenarios.read_file("{folder}/{name}"))
}

test "there's a report exactly when each folder's members end as they began" (
  deliveries: Deliveries,
  storage: Edit,
  when: u8,
  jobs: u8,
) {
  with_tool(() => {
    for folder in ["east", "west"] {
      add_member("a", prints(spill_output, 1s), folder)
      add_member("b", prints(dry_output, 3s), folder)
      for at in 0..2 { write_file("{folder}/{names[at]}", contents[at]) }
    }

    command_line = "{reservoir} --jobs {jobs % 4 + 1} west east"
    undisturbed = run_command(command_line)
    began_with = members_in("west")
    command = start_command(command_line)
    scenarios.wait(100ms + 10ms * Int(when))
    for delivered in deliveries {
      path = "{if delivered.is_west { "west" } else { "east" }}/{names[delivered.name]}"
      match delivered.deed {
        :write(at) => write_file(path, contents[at])
        :remove => if scenarios.read_file(path) is not none { scenarios.remove_file(path) }
      }
    }

    edit_table("s", storage)
    code = command.wait_for_exit(10s)

    is_storage_same = storage is :rewritten | :undone
    first_changed = ["west", "east"].first_where(folder => members_in(folder) != began_with)
    if is_storage_same and first_changed is none {
      expect code == 0 and command.stdout() == undisturbed.stdout
    } else {
      expect code == 2 and command.stdout() == ""
    }

    expect command.stderr().count("member=") == 4
    expect command.stderr().contains(`"s"`) == not is_storage_same
    for folder in ["west", "east"] {
      expect command.stderr().contains("\"{folder}\"") == (first_changed == folder)
    }
  })
}
