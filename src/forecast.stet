// Runs and logs all of the members, and only gives their results if they had the same inputs.
import exec
import logging
import ./backlog { Backlog }
import ./ensemble { Ensemble }
import ./inputs { Inputs }
import ./odds { Member }
import ./runner { Plan }

pub type InputsChanged { pub readonly changes: List<LogLine> }

pub fn run(plan: Plan, found: Ensemble) -> List<Member> {
  // The inputs are read, the members are run, and the inputs are compared, once and in that order.
  claim Inputs.read.calls.size <= 1
    and runner.run_all.calls.size <= 1
    and Inputs.changes.calls.size <= 1
  claim never uses files except [Inputs.read, exec.start, Inputs.changes]
  claim before runner.run_all(given, inflows) {
    identical((given, inflows), (plan, found.inflows[..]))
      and last Inputs.read(storage, outflow, folders) returned _
      and identical((storage, outflow, folders), (plan.storage, plan.outflow, found.folders[..]))
  }

  claim before Inputs.changes(inputs) {
    runner.run_all returned _ and last Inputs.read returned read and identical(read, inputs)
  }

  // It returns those runs only if nothing changed, and refuses them only if something did.
  claim if succeeds {
    Inputs.changes returned [] and last runner.run_all returned ran and identical(result, ran)
  }

  claim if fails InputsChanged(_) { Inputs.changes returned [_, ..] }

  inputs = Inputs.read(plan.storage, plan.outflow, found.folders)
  var log = Backlog.new()
  members = with Log = edit log {
    for folder in found.repeats {
      logging.warn("a repeated folder only counts once", [("folder", "{folder}")])
    }

    runner.run_all(plan, found.inflows)
  } catch e {
    log.finish()
    fail e
  }

  // The log's reader may take any time to finish, so look at the tables and folders first.
  changes = inputs.changes()
  log.finish()
  if not changes.is_empty() { fail InputsChanged { changes } }
  members
}
