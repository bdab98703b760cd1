// The command: it lists the ensemble's members, runs the router on each, and prints the report
// and any outlook.
import cli
import cores
import exec
import io
import ./ensemble
import ./forecast
import ./level { Level }
import ./odds { Member, is_completed }
import ./outlook
import ./query { Hours, Levels, Query }
import ./report
import ./runner { Jobs, Plan, Timeout }
import ./tables

type Folders = List<cli.File> where it.size > 0

// Routes each member of an inflow ensemble through a reservoir, and reports the odds of a spill.
data Options {
  router: cli.Setting,     // the level-pool routing program
  storage: cli.File,       // the table of level and storage
  outflow: cli.File,       // the table of level and outflow
  start_level: Level,      // the level when the forecast begins
  crest: Level,            // the level of the spillway's crest
  jobs: Jobs?,             // how many members to run at once (default: one for each core)
  timeout: Timeout = 60s,  // kill a member's run after this long
  members: Folders,        // one or more folders, with an inflow hydrograph for each member
  levels: List<Levels>,    // add an outlook for these levels, as well as the crest
  hours: List<Hours>,      // add an outlook for these whole hours from time zero
}

Options is cli.Cli {
  router as "--router PROGRAM"
  start_level as "--start-level METRES"
  crest as "--crest METRES"
  levels as "--levels METRES,METRES"
  hours as "--hours HOURS,HOURS"
  timeout as "--timeout DURATION"
  members as "MEMBERS"
}

const some_excluded: u8 = 1
const no_report: u8 = 2

fn Options.plan(self) -> Plan {
  claim result.timeout == @timeout and result.start_level == @start_level
  claim if @jobs is some(jobs) { result.jobs == jobs }
  claim identical(result.storage, @storage.path()) and identical(result.outflow, @outflow.path())
  claim identical(result.query.value, Query.new(@crest, @levels, @hours))

  Plan {
    router: @router,
    storage: @storage.path(),
    outflow: @outflow.path(),
    start_level: @start_level,
    jobs: @jobs else cores.count(),
    timeout: @timeout,
    query: Frozen.of(Query.new(@crest, @levels, @hours)),
  }
}

// Prints the report and then any outlook, and returns the exit code.
fn publish(members: [Member], crest: Level, query: Query) -> u8 {
  proved require every member in members { identical(member.output.timeline.query.value, query) }
  claim before report.text(shown, level) { identical(shown, members) and level == crest }
  claim before outlook.text(shown, asked) { identical(shown, members) and identical(asked, query) }
  claim if succeeds {
    any report.text(_, _) returned text {
      any outlook.text(_, _) returned more { io.printed() == text.bytes + more.bytes }
    }
  }

  claim if succeeds {
    result == if members.all(member => is_completed(member)) { 0 } else { 1 }
  }

  io.write_stdout(report.text(members, crest) + outlook.text(members, query))
  if members.all(member => member.exclusion() is none) { 0 } else { some_excluded }
}

fn run(options: Options) -> u8 {
  // There's one forecast, with the options that were given, of all the members that are listed.
  claim ensemble.list.calls.size <= 1 and forecast.run.calls.size <= 1 and publish.calls.size <= 1
  claim never uses files except [ensemble.list, forecast.run]
  claim never uses runner.run_all except [forecast.run]
  claim before forecast.run(plan, found) {
    (any Options.plan(given) returned made { identical(given, options) and identical(made, plan) })
      and any ensemble.list(folders) returned listed {
        identical(folders, options.members) and identical(listed, found)
      }
  }

  claim if fails ensemble.NoMembers(_) { ensemble.list failed _ }

  // Nothing but that forecast is printed, and it decides the exit code.
  claim never uses Stdout except [publish]
  claim before publish(members, crest, query) {
    crest == options.crest
      and identical(query, Query.new(options.crest, options.levels, options.hours))
      and last forecast.run returned ran
      and identical(ran, members)
  }

  claim if succeeds { last publish returned code and result == code }

  found = ensemble.list(options.members)
  plan = options.plan()
  members = forecast.run(plan, found)
  publish(members, options.crest, plan.query.value)
}

fn main() -> u8 {
  claim before run(options) {
    last cli.read<Options> returned given and identical(given, options)
  }

  claim if cli.read<Options> never failed { run.calls.size == 1 }
  claim every run(_) returned code { result == code }
  claim if run failed _ { result == 2 }
  claim never uses Stdout except [run, cli.read, cli.report]

  options = cli.read<Options>("spillodds") catch e { return cli.report(e) }
  run(options) catch e {
    match e {
      io.Error(cause) => io.report(no_report, "spillodds: {cause}")
      ensemble.NoMembers(cause) =>
        io.report(no_report, "spillodds: there are no members in {cause.folder}")
      runner.CannotRun(cause) =>
        io.report(no_report, "spillodds: can't run {options.router.text()}: {cause.reason}")
      forecast.InputsChanged(cause) => {
        for change in cause.changes { Log.line("spillodds: {change}") }
        no_report
      }
    }
  }
}

// The rest of this file limits how any part of the command may use files.

// Only a plain file is sure to come to an end, so nothing that's seen to be anything else is read.
spec fn may_read(path: Path) -> Bool {
  last io.stat(seen) returned stat
    and identical(seen, path)
    and if stat is some(found) { found.kind is :file }
}

claim before io.read(path, _) { may_read(path) }
claim before io.open(path) { may_read(path) }

// The command changes no file, and has no other way to read one, so the two rules above cover all
// that it reads. `exec.start` is listed for the router, which opens its files for itself.
claim never uses files except [
  io.stat,
  io.list_names,
  io.read,
  io.open,
  io.File.read_with,
  exec.start,
]

// Only a table is read whole. A hydrograph may be too large for that.
claim never uses io.read except [tables.Table.read]
