// Writes the outlook: for each level, the odds of being above it by each hour and at the end,
// and then the member that was above it soonest.
import unicode
import ./odds { Member, Tally }
import ./output { Level }
import ./query { Hour, Query }
import ./report
import ./timeline { Time }

type Deadline = hour(Hour) | end

// What one member's run shows about one level.
data Standing {
  is_completed: Bool,
  first_above: Time?,
  last_hour_below: Hour?,  // The last hour that it's seen to reach without having been above.
}

fn Standing.of(member: Member, level: Level) -> Standing {
  first_above = member.output.timeline.first_above(level)
  Standing {
    is_completed: member.exclusion() is none,
    first_above,
    last_hour_below: member.output.timeline.last_hour_before(first_above),
  }
}

fn Standing.is_above(self, deadline: Deadline) -> Bool {
  time = @first_above else return false
  match deadline {
    :hour(hour) => timeline.is_by(time, hour)
    :end => true
  }
}

fn Standing.is_clear(self, deadline: Deadline) -> Bool {
  @is_completed and match deadline {
    :hour(hour) => @last_hour_below is some(last) and hour <= last
    :end => @first_above is none
  }
}

// It follows the report, so it begins with a blank line. Each member was run with this query.
pub fn text(members: [Member], query: Query) -> Text {
  if query.is_empty() { return "" }

  deadlines = query.hours.map(hour => Deadline.hour(hour)) + [:end]
  var rows: List<List<Text>> = [["level (m)", "by (h)", "above", "odds", "range over all members"]]
  var earliest_lines = List<List<Text>>()
  for level in query.levels {
    standings = members.map(member => Standing.of(member, level))
    for deadline in deadlines { rows.push(row(standings, level, deadline)) }
    earliest_lines.push([earliest_line(members, level, earliest(standings))])
  }

  // The lines are a table of one column, which makes their names as safe to print as the report's.
  odds_table = unicode.format_table(rows, [:right, :right, :right, :right])
  "\n{odds_table}\n{unicode.format_table(earliest_lines, [])}"
}

fn row(standings: [Standing], level: Level, deadline: Deadline) -> List<Text> {
  completed = standings.count(member => member.is_completed)
  above = standings.count(member => member.is_completed and member.is_above(deadline))
  low = standings.count(member => member.is_above(deadline))
  high = standings.count(member => not member.is_clear(deadline))
  [
    "{level}",
    if deadline is :hour(hour) { "{hour}" } else { "end" },
    "{above} of {completed}",
    share(above, completed),
    "{share(low, standings.size)} to {share(high, standings.size)}",
  ]
}

// It's rounded and worded as the spill odds are.
fn share(count: Size, total: Size) -> Text {
  report.percentage(Tally { spilling: count, completed: total, excluded: 0 })
}

// The member at this position in the report was above a level at this time.
data Crossing { at: Size, time: Time }

// A tie goes to the first in the report.
fn earliest(standings: [Standing]) -> Crossing? {
  var first: Crossing? = none
  for at, member in standings {
    time = member.first_above else continue
    if first is some(sooner) and not timeline.is_before(time, sooner.time) { continue }
    first = Crossing { at, time }
  }

  first
}

fn earliest_line(members: [Member], level: Level, first: Crossing?) -> Text {
  crossing = first else return "Earliest above {level} m: none seen"
  member = members[crossing.at]
  mark = if member.exclusion() is none { "" } else { " (excluded)" }
  "Earliest above {level} m: {member.name}{mark}, after {clock(crossing.time)}"
}

// Hours, minutes and seconds, as in 100:01:05.
fn clock(time: Time) -> Text {
  hours = time.div_rem(Time.from_u64(3600)) else panic("3600 isn't zero")
  seconds = Int(hours.remainder.to_u64() else panic("it's under 3600"))
  "{hours.quotient.decimal()}:{(seconds / 60).zero_pad(2)}:{(seconds % 60).zero_pad(2)}"
}
