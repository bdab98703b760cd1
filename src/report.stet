// Writes the report: a row for each member, and then the odds.
import unicode
import ./level { Level }
import ./odds { Exclusion, Member, Odds, is_completed, is_warned, printed_above }
import ./output

// The row has the member's name, the largest level that it printed, and its outcome.
spec fn is_row_of(row: [Text], member: Member, crest: Level) -> Bool {
  row.size == 3
    and row[0] == member.name
    and output.is_largest(member.output.peak, output.printed_levels(member.output.printed))
    and row[1]
      == if member.output.peak is some(level) { fixed_point_text(level.units, 3) } else { "-" }
    and says_outcome(row[2], member, crest)
}

spec fn says_outcome(cell: [u8], member: Member, crest: Level) -> Bool {
  if is_completed(member) {
    cell
      == (if printed_above(member, crest) { "spill" } else { "dry" })
        + (if is_warned(member) { ", with a warning" } else { "" })
  } else {
    cell.starts_with("excluded: ")
      and cell.ends_with(", already above the crest") == printed_above(member, crest)
  }
}

// The count over the total, to the nearest 0.1%, with a half rounded up.
pub spec fn odds_text(count: Int, total: Int) -> [u8] {
  opaque
  if total <= 0 { return "unknown" }
  if 0 < 2000 * count < total { return "under 0.1%" }
  if 0 < 2000 * (total - count) <= total { return "over 99.9%" }
  fixed_point_text((2000 * count + total) / (2 * total), 1) + "%"
}

pub spec fn summary_text(members: [Member], crest: Level) -> [u8] {
  spilling = members.count(member => is_completed(member) and printed_above(member, crest))
  completed = members.count(member => is_completed(member))
  above = members.count(member => not is_completed(member) and printed_above(member, crest))
  "\nCrest: {crest} m\nSpill odds: "
    + odds_text(spilling, completed)
    + " ({spilling} of {completed} completed "
    + (if completed == 1 { "member" } else { "members" })
    + ")\nExcluded: {members.size - completed} of {members.size} "
    + (if members.size == 1 { "member" } else { "members" })
    + (if above > 0 { ", {above} already above the crest" } else { "" })
    + "\n"
    + warnings_text(members)
}

spec fn warnings_text(members: [Member]) -> [u8] {
  warned = members.count(member => is_warned(member))
  completed = members.count(member => is_completed(member))
  if warned == 0 { return "" }
  "Warnings: {warned} of {completed} completed "
    + (if completed == 1 { "member" } else { "members" })
    + " (see the log)\n"
}

pub fn text(members: [Member], crest: Level) -> Text {
  // It's a table with a heading and then each member's row, followed by the summary.
  claim any unicode.format_table(rows, _) returned laid_out {
    result == laid_out + summary_text(members, crest)
      and rows.size == members.size + 1
      and every at, member in members { is_row_of(rows[at + 1], member, crest) }
  }

  var rows: List<List<Text>> = [["member", "peak (m)", "outcome"]]
  for at, member in members {
    invariant rows.size == at + 1
    invariant every done in 0..at { is_row_of(rows[done + 1], members[done], crest) }

    rows.push([member.name, peak(member), outcome(member, crest)])
  }

  unicode.format_table(rows, [:left, :right]) + summary(members, crest)
}

fn summary(members: [Member], crest: Level) -> Text {
  claim result == summary_text(members, crest)

  tally = odds.tally(members, crest)
  """

    Crest: {crest} m
    Spill odds: {percentage(tally.spilling, tally.completed)} ({tally.spilling} of {tally.completed} completed {noun(tally.completed)})
    Excluded: {tally.excluded} of {members.size} {noun(members.size)}{above_crest_note(members, crest)}
    {warnings_line(members, tally.completed)}
    """
}

fn above_crest_note(members: [Member], crest: Level) -> Text {
  above = members.count(member => member.exclusion() is not none and member.rose_above(crest))
  if above == 0 { "" } else { ", {above} already above the crest" }
}

fn warnings_line(members: [Member], completed: Size) -> Text {
  warned = members.count(member => member.has_warning())
  if warned == 0 { return "" }
  "Warnings: {warned} of {completed} completed {noun(completed)} (see the log)\n"
}

fn noun(count: Size) -> Str {
  if count == 1 { "member" } else { "members" }
}

fn peak(member: Member) -> Text {
  if member.output.peak is some(level) { "{level}" } else { "-" }
}

fn outcome(member: Member, crest: Level) -> Text {
  claim says_outcome(result, member, crest)

  mark = if member.has_warning() { ", with a warning" } else { "" }
  match member.outcome(crest) {
    :spill => "spill{mark}"
    :dry => "dry{mark}"
    :excluded(reason) => {
      above = if member.rose_above(crest) { ", already above the crest" } else { "" }
      "excluded: {explain(reason)}{above}"
    }
  }
}

pub fn explain(reason: Exclusion) -> LogLine {
  match reason {
    :timed_out => "timed out"
    :killed(signal) => "killed by signal {signal}"
    :failed(code) => "failed with exit code {code}"
    :truncated => "truncated output"
    :garbled => "garbled output"
  }
}

// Words the spill odds, and each share of the members in an outlook.
pub fn percentage(count: Size, total: Size) -> Text {
  require count <= total
  claim result == odds_text(count, total)

  // The harm would be to print that there's no risk, if a member counts or there are none to count.
  claim if result == "0.0%" { count == 0 and total > 0 }

  match Odds.of(count, total) {
    :unknown => "unknown"
    :tiny => "under 0.1%"
    :percent(percent) => "{percent}%"
    :almost_certain => "over 99.9%"
  }
}
