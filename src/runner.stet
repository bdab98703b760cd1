// Runs the router once for each member, several at a time, from one loop that owns all the runs.
import children { Children }
import cli
import exec { any_argument }
import logging
import system { LogField, LogRecord }
import tasks
import ./ensemble { Inflow, hydrograph_path }
import ./level { Level }
import ./message { Message }
import ./odds { Ending, Member }
import ./output { Output }
import ./query { Query }
import ./report
import ./timeouts { Timeouts }

pub type Jobs = Int where it >= 1
pub type Timeout = Duration where it > 0s

pub data Plan {
  router: cli.Setting,
  storage: Path,
  outflow: Path,
  start_level: Level,
  jobs: Jobs,
  timeout: Timeout,
  query: Frozen<Query>,
}

// The router couldn't be run. That's no fault of a member's, so it doesn't exclude one.
pub data CannotRun { reason: LogLine }

type Run { name: Text, output: Output, message: Message, ending: Ending? = none }

fn Run.member(self) -> Member {
  Member {
    name: @name,
    ending: @ending else panic("the run has ended"),
    output: @output,
    message: @message,
  }
}

// All that has been read so far from the standard output of the run with this key.
spec fn read_from(key: Int) -> [u8] {
  Children<Size>.next.calls.flat_map(call => {
    if call.result is some(some(:output(from, chunk))) and from == key { chunk[..] } else { [] }
  })
}

// The same, from its standard error.
spec fn errors_from(key: Int) -> [u8] {
  Children<Size>.next.calls.flat_map(call => {
    if call.result is some(some(:error(from, chunk))) and from == key { chunk[..] } else { [] }
  })
}

// The run with this key has been seen to end in this way.
spec fn has_ended(key: Int, ending: Ending) -> Bool {
  any Children<Size>.next returned some(:exited(from, run)) {
    from == key and match ending {
      :exited(code) => run.status == :exited(code)
      :killed(signal) => run.status == :killed(signal)
      :timed_out => run.status is :canceled
    }
  }
}

spec fn is_own(run: Run, key: Int) -> Bool {
  run.output.printed == read_from(key)
    and run.message.written == errors_from(key)
    and if run.ending is some(ending) { has_ended(key, ending) }
}

// Returns the members in the order of `inflows`. If it fails, the runs in progress are killed.
pub fn run_all(plan: Plan, inflows: [Inflow]) -> List<Member> {
  claim if succeeds {
    result.size == inflows.size and every at, inflow in inflows { result[at].name == inflow.name }
  }

  // Each member has the output, the message and the ending of the run whose key is its position.
  claim if succeeds {
    every at, member in result {
      member.output.printed == read_from(at)
        and member.message.written == errors_from(at)
        and has_ended(at, member.ending)
    }
  }

  claim if succeeds {
    every member in result { identical(member.output.timeline.query, plan.query) }
  }

  // The members are started in order, once each, and each with its position as its key.
  claim before start(_, key, given, inflow) {
    key == start.calls.size and identical(inflow, inflows[key]) and identical(given, plan)
  }

  claim if succeeds { start.calls.size == inflows.size }
  claim never uses exec.start except [start]

  // Each run is timed against the timeout that was asked for, and nothing else stops it.
  claim before Timeouts.start(timer, key) {
    timer.limit == plan.timeout and key == Timeouts.start.calls.size and start.calls.size == key + 1
  }

  claim if succeeds { Timeouts.start.calls.size == inflows.size }
  claim before Timeouts.next_expired(timer) { timer.limit == plan.timeout }
  claim before Children<Size>.stop(_, key) {
    last Timeouts.next_expired returned some(expired) and expired == key
  }

  claim before Children.add(timeout: limit) { limit == forever }
  claim Children.set_time_limit never called

  // It only fails if the router couldn't be run, and never because of what a run printed.
  claim if fails {
    any Children<Size>.next returned some(:exited(_, run)) {
      run.status is :not_runnable | :needs_terminal | :failed(_)
    }
  }

  var runs = inflows.map(inflow => Run {
    name: inflow.name,
    output: Output.new(plan.query),
    message: Message.new(),
  })

  var routers = Children<Size>.new(max_queued_bytes: 0)  // The keys are positions in `runs`.
  var timeouts = Timeouts.new(plan.timeout)
  var started = 0, ended = 0
  while started < runs.size or ended < started {
    invariant start.calls.size == started
    invariant every at, run in runs { is_own(run, at) }

    if started < runs.size and started - ended < plan.jobs {
      start(edit routers, started, plan, inflows[started])
      timeouts.start(started)
      started += 1

      // Look at the others between starts, or they'd spend their timeouts blocked on full pipes.
      tasks.limit_waits(0s, () => routers.wait())
    } else {
      tasks.limit_waits(timeouts.time_to_wait(), () => routers.wait())
    }

    while routers.next() is some(event) {
      invariant every at, run in runs { is_own(run, at) }

      match event {
        :output(at, chunk) => runs[at].output.add(chunk)
        :error(at, chunk) => runs[at].message.add(chunk)
        :writable(_) => {}
        :exited(at, result) => {
          runs[at].ending = ending_of(result.status)
          ended += 1
          log(runs[at].member())
        }
      }
    }

    while timeouts.next_expired() is some(at) {
      if routers.has(at) { routers.stop(at) }
    }
  }

  runs.map(run => run.member())
}

fn start(edit routers: Children<Size>, key: Size, plan: Plan, inflow: Inflow) {
  claim exec.start.calls.size == 1 and Children.add.calls.size == 1
  claim before Children<Size>.add(key: added) { added == key }

  hydrograph = hydrograph_path(inflow.folder, inflow.file_name)

  // Without the `--`, a starting level below the datum would be refused as an option.
  command: Command = "{plan.router.setting()} -- {any_argument(plan.storage)} {any_argument(plan.outflow)} {any_argument(hydrograph)} {plan.start_level}"

  // The router may be wrapped in a script, and killing a tree kills all that the script started.
  options = exec.Start { output: :pipe, error: :pipe, group: :tree(0s) }
  if not routers.add(key, exec.start(command, options)) { panic("each member is started once") }
}

fn ending_of(status: exec.ExitStatus) -> Ending {
  match status {
    :exited(code) => :exited(code)
    :killed(signal) => :killed(signal)
    :canceled => :timed_out  // Nothing else stops a run.
    :not_runnable => fail CannotRun { reason: "it isn't a program" }
    :needs_terminal => fail CannotRun { reason: "it needs a terminal" }
    :failed(cause) => fail CannotRun { reason: "{cause}" }
    :too_large | :timed_out => panic("a child is given no limit on its output or its time")
  }
}

// A member that completed is still a warning if the router had something to say about it.
fn log(member: Member) {
  errors = member.message.text()
  var fields: List<LogField> = [
    LogField.text("member", member.name),
    LogField.number("levels", member.output.level_count),
  ]
  if not member.message.is_empty() { fields.push(LogField.text("router", errors)) }
  (level, outcome) = match member.exclusion() {
    some(reason) => (logging.Level.warn, report.explain(reason))
    none => (if member.has_warning() { :warn } else { :info }, "completed")
  }

  // `logging.log` would cut the end off a text of over 1,000 bytes. The message has its own limit,
  // and its text can be three times as long, if its bytes aren't UTF-8.
  Log.record(LogRecord(outcome, level, fields, max_text_bytes: system.no_limit))
}
