// Writes the report: a row for each member, and then the odds.
import unicode
import ./odds { Exclusion, Member, Odds }
import ./output { Level }

pub fn text(members: [Member], crest: Level) -> Text {
  var rows: List<List<Text>> = [["member", "peak (m)", "outcome"]]
  for member in members {
    rows.push([member.name, peak(member), outcome(member, crest)])
  }

  tally = odds.tally(members, crest)
  unicode.format_table(rows, [:left, :right]) + """

    Crest: {crest} m
    Spill odds: {percentage(tally.odds())} ({tally.spilling} of {tally.completed} completed {noun(tally.completed)})
    Excluded: {tally.excluded} of {members.size} {noun(members.size)}

    """
}

fn noun(count: Size) -> Str {
  if count == 1 { "member" } else { "members" }
}

fn peak(member: Member) -> Text {
  if member.output.peak is some(level) { "{level}" } else { "-" }
}

fn outcome(member: Member, crest: Level) -> Text {
  match member.outcome(crest) {
    :spill => "spill"
    :dry => "dry"
    :excluded(reason) => {
      warning = if member.rose_above(crest) { ", already above the crest" } else { "" }
      "excluded: {explain(reason)}{warning}"
    }
  }
}

pub fn explain(reason: Exclusion) -> LogLine {
  match reason {
    :timed_out => "timed out"
    :killed(signal) => "killed by signal {signal}"
    :failed(code) => "failed with exit code {code}"
    :truncated => "truncated output"
    :garbled => "garbled output"
  }
}

fn percentage(chance: Odds) -> Text {
  match chance {
    :unknown => "unknown"
    :tiny => "under 0.1%"
    :percent(percent) => "{percent}%"
    :almost_certain => "over 99.9%"
  }
}
