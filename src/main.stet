// The command: it lists the ensemble's members, runs the router on each, and prints the report.
import cli
import cores
import io
import ./backlog { Backlog }
import ./output { Level }
import ./report
import ./runner { Jobs, Timeout }

// Routes each member of an inflow ensemble through a reservoir, and reports the odds of a spill.
data Options {
  router: cli.Setting,     // the level-pool routing program
  storage: cli.File,       // the table of level and storage
  outflow: cli.File,       // the table of level and outflow
  start_level: Level,      // the level when the forecast begins
  crest: Level,            // the level of the spillway's crest
  jobs: Jobs?,             // how many members to run at once (default: one for each core)
  timeout: Timeout = 60s,  // kill a member's run after this long
  members: cli.File,       // a folder with one inflow hydrograph for each member
}

Options is cli.Cli {
  router as "--router PROGRAM"
  start_level as "--start-level METRES"
  crest as "--crest METRES"
  timeout as "--timeout DURATION"
  members as "MEMBERS"
}

const some_excluded: u8 = 1
const no_report: u8 = 2

fn run(options: Options) -> u8 {
  folder = options.members.path()
  names = io.list_names(folder).filter(name => not name.starts_with("."))
  if names.is_empty() {
    return io.report(no_report, "spillodds: there are no members in {options.members}")
  }

  plan = runner.Plan {
    router: options.router,
    storage: options.storage.path(),
    outflow: options.outflow.path(),
    start_level: options.start_level,
    folder,
    jobs: options.jobs else cores.count(),
    timeout: options.timeout,
  }

  var log = Backlog.new()
  members = with Log = edit log { runner.run_all(plan, names) } catch e {
    log.finish()
    fail e
  }

  log.finish()
  io.write_stdout(report.text(members, options.crest))
  if members.all(member => member.exclusion() is none) { 0 } else { some_excluded }
}

fn main() -> u8 {
  options = cli.read<Options>("spillodds") catch e { return cli.report(e) }
  run(options) catch e {
    match e {
      io.Error(cause) => io.report(no_report, "spillodds: {cause}")
      runner.CannotRun(cause) =>
        io.report(no_report, "spillodds: can't run {options.router.text()}: {cause.reason}")
    }
  }
}
