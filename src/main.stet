// The command: it lists the ensemble's members, runs the router on each, and prints the report
// and any outlook.
import cli
import cores
import exec
import io
import logging
import ./backlog { Backlog }
import ./ensemble
import ./inputs { Inputs }
import ./odds { is_completed }
import ./outlook
import ./output { Level }
import ./query { Hours, Levels, Query }
import ./report
import ./runner { Jobs, Timeout }
import ./tables

type Folders = List<cli.File> where it.size > 0

// Routes each member of an inflow ensemble through a reservoir, and reports the odds of a spill.
data Options {
  router: cli.Setting,     // the level-pool routing program
  storage: cli.File,       // the table of level and storage
  outflow: cli.File,       // the table of level and outflow
  start_level: Level,      // the level when the forecast begins
  crest: Level,            // the level of the spillway's crest
  jobs: Jobs?,             // how many members to run at once (default: one for each core)
  timeout: Timeout = 60s,  // kill a member's run after this long
  members: Folders,        // one or more folders, with an inflow hydrograph for each member
  levels: List<Levels>,    // add an outlook for these levels, as well as the crest
  hours: List<Hours>,      // add an outlook for these whole hours from time zero
}

Options is cli.Cli {
  router as "--router PROGRAM"
  start_level as "--start-level METRES"
  crest as "--crest METRES"
  levels as "--levels METRES,METRES"
  hours as "--hours HOURS,HOURS"
  timeout as "--timeout DURATION"
  members as "MEMBERS"
}

const some_excluded: u8 = 1
const no_report: u8 = 2

data InputsChanged { changes: List<LogLine> }

// Only a plain file is sure to come to an end, so nothing that's seen to be anything else is read.
spec fn may_read(path: Path) -> Bool {
  last io.stat(seen) returned stat
    and identical(seen, path)
    and if stat is some(found) { found.kind is :file }
}

claim before io.read(path, _) { may_read(path) }
claim before io.open(path) { may_read(path) }

// The command changes no file, and has no other way to read one, so the two rules above cover all
// that it reads. `exec.start` is listed for the router, which opens its files for itself.
claim never uses files except [
  io.stat,
  io.list_names,
  io.read,
  io.open,
  io.File.read_with,
  exec.start,
]

// Only a table is read whole. A hydrograph may be too large for that.
claim never uses io.read except [tables.Table.read]

fn run(options: Options) -> u8 {
  // The runs are of all the members that are listed, with the options that were given.
  claim runner.run_all.calls.size <= 1 and ensemble.list.calls.size <= 1
  claim before runner.run_all(plan, inflows) {
    plan.timeout == options.timeout
      and plan.start_level == options.start_level
      and (if options.jobs is some(jobs) { plan.jobs == jobs })
      and identical(plan.storage, options.storage.path())
      and identical(plan.outflow, options.outflow.path())
      and any ensemble.list(folders) returned listed {
        identical(folders, options.members) and identical(inflows, listed.inflows)
      }
  }

  claim if fails ensemble.NoMembers(_) { ensemble.list failed _ }

  // The tables and the listed folders are read before the first run, and compared after the last.
  claim Inputs.read.calls.size <= 1 and Inputs.changes.calls.size <= 1
  claim never uses tables.Table.read except [Inputs.read, Inputs.changes]
  claim before Inputs.read(storage, outflow, folders) {
    identical(storage, options.storage.path())
      and identical(outflow, options.outflow.path())
      and last ensemble.list returned listed
      and identical(folders, listed.folders)
  }

  claim before runner.run_all(_, _) { Inputs.read returned _ }
  claim before Inputs.changes(inputs) {
    runner.run_all returned _ and last Inputs.read returned read and identical(read, inputs)
  }

  claim before io.write_stdout(_) { last Inputs.changes returned changes and changes.is_empty() }
  claim if fails InputsChanged(_) {
    last Inputs.changes returned changes and not changes.is_empty()
  }

  // What's printed is the report of those runs, against the crest that was given, and then their
  // outlook.
  claim before report.text(members, crest) {
    crest == options.crest and last runner.run_all returned ran and identical(ran, members)
  }

  claim before outlook.text(members, query) {
    identical(query, Query.new(options.crest, options.levels, options.hours))
      and last runner.run_all returned ran
      and identical(ran, members)
  }

  claim if succeeds {
    any report.text(_, _) returned text {
      any outlook.text(_, _) returned more { io.printed() == text.bytes + more.bytes }
    }
  }

  // The exit code says whether any member was excluded.
  claim if succeeds {
    any runner.run_all(_, _) returned members {
      result == if members.all(member => is_completed(member)) { 0 } else { 1 }
    }
  }

  found = ensemble.list(options.members)
  plan = runner.Plan {
    router: options.router,
    storage: options.storage.path(),
    outflow: options.outflow.path(),
    start_level: options.start_level,
    jobs: options.jobs else cores.count(),
    timeout: options.timeout,
    query: Frozen.of(Query.new(options.crest, options.levels, options.hours)),
  }

  inputs = Inputs.read(plan.storage, plan.outflow, found.folders)
  var log = Backlog.new()
  members = with Log = edit log {
    for folder in found.repeats {
      logging.warn("a repeated folder only counts once", [("folder", "{folder}")])
    }

    runner.run_all(plan, found.inflows)
  } catch e {
    log.finish()
    fail e
  }

  // The log's reader may take any time to finish, so look at the tables and folders first.
  changes = inputs.changes()
  log.finish()
  if not changes.is_empty() { fail InputsChanged { changes } }

  io.write_stdout(report.text(members, options.crest) + outlook.text(members, plan.query.value))
  if members.all(member => member.exclusion() is none) { 0 } else { some_excluded }
}

fn main() -> u8 {
  claim before run(options) {
    last cli.read<Options> returned given and identical(given, options)
  }

  claim if cli.read<Options> never failed { run.calls.size == 1 }
  claim every run(_) returned code { result == code }
  claim if run failed _ { result == 2 }
  claim never uses Stdout except [run, cli.read, cli.report]

  options = cli.read<Options>("spillodds") catch e { return cli.report(e) }
  run(options) catch e {
    match e {
      io.Error(cause) => io.report(no_report, "spillodds: {cause}")
      ensemble.NoMembers(cause) =>
        io.report(no_report, "spillodds: there are no members in {cause.folder}")
      runner.CannotRun(cause) =>
        io.report(no_report, "spillodds: can't run {options.router.text()}: {cause.reason}")
      InputsChanged(cause) => {
        for change in cause.changes { Log.line("spillodds: {change}") }
        no_report
      }
    }
  }
}
