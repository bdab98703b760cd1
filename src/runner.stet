// Runs the router once for each member, several at a time, from one loop that owns all the runs.
import children { Children }
import cli
import exec { any_argument }
import logging
import tasks
import ./odds { Ending, Member }
import ./output { Level, Output }
import ./report

pub type Jobs = Int where it >= 1
pub type Timeout = Duration where it > 0s

pub data Plan {
  router: cli.Setting,
  storage: Path,
  outflow: Path,
  start_level: Level,
  folder: Path,  // It holds each member's hydrograph.
  jobs: Jobs,
  timeout: Timeout,
}

// The router couldn't be run. That's no fault of a member's, so it doesn't exclude one.
pub data CannotRun { reason: LogLine }

// How much of the end of a run's standard error is kept for the log.
const max_message_bytes = 1000

type Run { name: Text, output: Output, message: List<u8> = [], ending: Ending? = none }

fn Run.add_message(edit self, chunk: [u8]) {
  @message.extend(chunk)
  if @message.size > max_message_bytes {
    @message.remove_range(0, @message.size - max_message_bytes)
  }
}

fn Run.member(self) -> Member {
  Member { name: @name, ending: @ending else panic("the run has ended"), output: @output }
}

// Returns the members in the order of `names`. If it fails, the runs in progress are killed.
pub fn run_all(plan: Plan, names: [Text]) -> List<Member> {
  claim if succeeds {
    result.size == names.size and every i in 0..names.size { result[i].name == names[i] }
  }

  claim before Children.add(timeout: limit) { limit == plan.timeout }

  var runs = names.map(name => Run { name, output: Output.new() })
  var routers = Children<Size>.new(max_queued_bytes: 0)  // The keys are positions in `runs`.
  var started = 0, ended = 0
  while ended < runs.size {
    if started < runs.size and started - ended < plan.jobs {
      start(edit routers, started, plan, runs[started].name)
      started += 1

      // Look at the others between starts, or they'd spend their timeouts blocked on full pipes.
      tasks.limit_waits(0s, () => routers.wait())
    } else {
      routers.wait()
    }

    while routers.next() is some(event) {
      match event {
        :output(at, chunk) => runs[at].output.add(chunk)
        :error(at, chunk) => runs[at].add_message(chunk)
        :writable(_) => {}
        :exited(at, result) => {
          runs[at].ending = ending_of(result.status)
          ended += 1
          log(runs[at].member(), runs[at].message.utf8_lossy().trim())
        }
      }
    }
  }

  runs.map(run => run.member())
}

fn start(edit routers: Children<Size>, key: Size, plan: Plan, name: Str) {
  inflow: Path = "{plan.folder}/{name}"

  // Without the `--`, a starting level below the datum would be refused as an option.
  command: Command = "{plan.router.setting()} -- {any_argument(plan.storage)} {any_argument(plan.outflow)} {any_argument(inflow)} {plan.start_level}"

  // The router may be wrapped in a script, and killing a tree kills all that the script started.
  options = exec.Start { output: :pipe, error: :pipe, group: :tree(0s) }
  if not routers.add(key, exec.start(command, options), plan.timeout) {
    panic("each member is started once")
  }
}

fn ending_of(status: exec.ExitStatus) -> Ending {
  match status {
    :exited(code) => :exited(code)
    :killed(signal) => :killed(signal)
    :timed_out => :timed_out
    :not_runnable => fail CannotRun { reason: "it isn't a program" }
    :needs_terminal => fail CannotRun { reason: "it needs a terminal" }
    :failed(cause) => fail CannotRun { reason: "{cause}" }
    :too_large | :canceled => panic("output has no limit, and only its timeout stops a run")
  }
}

// A member that completed is still a warning if the router had something to say about it.
fn log(member: Member, message: Str) {
  var fields: List<(LogLine, LogLine)> = [
    ("member", "{member.name}"),
    ("levels", "{member.output.level_count}"),
  ]
  if not message.is_empty() { fields.push(("router", "{message}")) }
  if member.exclusion() is some(reason) {
    logging.warn(report.explain(reason), fields)
  } else {
    logging.log(if message.is_empty() { :info } else { :warn }, "completed", fields)
  }
}
