// Writes the outlook: for each level, the odds of being above it by each hour, and at the end.
import unicode
import ./odds { Member, Tally }
import ./output { Level }
import ./query { Hour, Query }
import ./report
import ./timeline { Time }

type Deadline = hour(Hour) | end

// What one member's run shows about one level.
data Standing {
  is_completed: Bool,
  first_above: Time?,
  last_hour_below: Hour?,  // The last hour that it's seen to reach without having been above.
}

fn Standing.of(member: Member, level: Level) -> Standing {
  first_above = member.output.timeline.first_above(level)
  Standing {
    is_completed: member.exclusion() is none,
    first_above,
    last_hour_below: member.output.timeline.last_hour_before(first_above),
  }
}

fn Standing.is_above(self, deadline: Deadline) -> Bool {
  time = @first_above else return false
  match deadline {
    :hour(hour) => timeline.is_by(time, hour)
    :end => true
  }
}

fn Standing.is_clear(self, deadline: Deadline) -> Bool {
  @is_completed and match deadline {
    :hour(hour) => @last_hour_below is some(last) and hour <= last
    :end => @first_above is none
  }
}

// It follows the report, so it begins with a blank line. Each member was run with this query.
pub fn text(members: [Member], query: Query) -> Text {
  if query.is_empty() { return "" }

  deadlines = query.hours.map(hour => Deadline.hour(hour)) + [:end]
  var rows: List<List<Text>> = [["level (m)", "by (h)", "above", "odds", "range over all members"]]
  for level in query.levels {
    standings = members.map(member => Standing.of(member, level))
    for deadline in deadlines { rows.push(row(standings, level, deadline)) }
  }

  "\n" + unicode.format_table(rows, [:right, :right, :right, :right])
}

fn row(standings: [Standing], level: Level, deadline: Deadline) -> List<Text> {
  completed = standings.count(member => member.is_completed)
  above = standings.count(member => member.is_completed and member.is_above(deadline))
  low = standings.count(member => member.is_above(deadline))
  high = standings.count(member => not member.is_clear(deadline))
  [
    "{level}",
    if deadline is :hour(hour) { "{hour}" } else { "end" },
    "{above} of {completed}",
    share(above, completed),
    "{share(low, standings.size)} to {share(high, standings.size)}",
  ]
}

// It's rounded and worded as the spill odds are.
fn share(count: Size, total: Size) -> Text {
  report.percentage(Tally { spilling: count, completed: total, excluded: 0 })
}
