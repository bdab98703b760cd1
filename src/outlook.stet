// Writes the outlook: for each level, the odds of being above it by each hour and at the end,
// and then the member that was above it soonest.
part outlook_rules

import unicode
import ./level { Level }
import ./odds { Member, is_completed, printed_above }
import ./output
import ./pooling_rules { are_same_runs, same_runs_count_alike }
import ./query { Hour, Query }
import ./report { odds_text, percentage }
import ./timeline { Reading, Time }

type Deadline = hour(Hour) | end

spec fn readings_of(member: Member) -> [Reading] { output.printed_readings(member.output.printed) }

spec fn printed_above_by(member: Member, level: Level, seconds: Int) -> Bool {
  any reading in readings_of(member) { reading.level > level and reading.seconds <= seconds }
}

spec fn counts_as_above(member: Member, level: Level, deadline: Deadline) -> Bool {
  match deadline {
    :hour(hour) => printed_above_by(member, level, hour * 3600)
    :end => printed_above(member, level)
  }
}

// `next` has the earliest time that's at or after these seconds.
spec fn is_next(next: Reading, readings: [Reading], seconds: Int) -> Bool {
  next.seconds >= seconds
    and every other in readings { other.seconds < seconds or next.seconds <= other.seconds }
}

spec fn counts_as_clear(member: Member, level: Level, deadline: Deadline) -> Bool {
  is_completed(member) and match deadline {
    :hour(hour) => any next in readings_of(member) {
      is_next(next, readings_of(member), hour * 3600)
        and not printed_above_by(member, level, next.seconds)
    }
    :end => not printed_above(member, level)
  }
}

spec fn completed_above(members: [Member], level: Level, deadline: Deadline) -> Int {
  members.count(member => is_completed(member) and counts_as_above(member, level, deadline))
}

spec fn low_end(members: [Member], level: Level, deadline: Deadline) -> Int {
  members.count(member => counts_as_above(member, level, deadline))
}

spec fn high_end(members: [Member], level: Level, deadline: Deadline) -> Int {
  members.count(member => not counts_as_clear(member, level, deadline))
}

spec fn is_row_of(row: [Text], members: [Member], level: Level, deadline: Deadline) -> Bool {
  opaque
  above = completed_above(members, level, deadline)
  completed = members.count(member => is_completed(member))
  row.size == 5
    and row[0] == fixed_point_text(level.units, 3)
    and row[1] == (if deadline is :hour(hour) { decimal(hour) } else { "end" })
    and row[2] == "{above} of {completed}"
    and row[3] == odds_text(above, completed)
    and row[4]
      == odds_text(low_end(members, level, deadline), members.size)
        + " to "
        + odds_text(high_end(members, level, deadline), members.size)
}

// After the heading, each of these levels has a row for each deadline.
spec fn are_rows_of(
  rows: [List<Text>],
  members: [Member],
  levels: [Level],
  deadlines: [Deadline],
) -> Bool {
  rows.size == 1 + levels.size * deadlines.size and every n, level in levels {
    every at, deadline in deadlines {
      is_row_of(rows[1 + n * deadlines.size + at], members, level, deadline)
    }
  }
}

// The member at this position printed a higher level with this time. No member did so sooner, and
// none before it in the report did so as soon.
spec fn is_earliest(members: [Member], level: Level, at: Int, seconds: Int) -> Bool {
  printed_above_by(members[at], level, seconds) and every other, member in members {
    not printed_above_by(member, level, if other < at { seconds } else { seconds - 1 })
  }
}

spec fn clock_text(seconds: Int) -> [u8] {
  decimal(seconds / 3600)
    + ":"
    + zero_padded(seconds / 60 % 60, 2)
    + ":"
    + zero_padded(seconds % 60, 2)
}

spec fn is_earliest_line(line: [u8], members: [Member], level: Level) -> Bool {
  opaque
  if not members.any(member => printed_above(member, level)) {
    return line == "Earliest above {level} m: none seen"
  }

  any at, member in members {
    any reading in readings_of(member) {
      is_earliest(members, level, at, reading.seconds)
        and line
          == "Earliest above {level} m: {member.name}"
            + (if is_completed(member) { "" } else { " (excluded)" })
            + ", after "
            + clock_text(reading.seconds)
    }
  }
}

spec fn are_earliest_lines(lines: [List<Text>], members: [Member], levels: [Level]) -> Bool {
  lines.size == levels.size and every n, level in levels {
    lines[n].size == 1 and is_earliest_line(lines[n][0], members, level)
  }
}

// What one member's run shows about one level.
data Standing {
  is_completed: Bool,
  first_above: Time?,
  last_hour_below: Hour?,  // The last hour that it's seen to reach without having been above.
}

spec fn is_standing_of(standing: Standing, member: Member, level: Level) -> Bool {
  standing.is_completed == is_completed(member)
    and timeline.is_first_above(standing.first_above, readings_of(member), level)
    and agrees_at(standing, member, level, :end)
    and every hour in member.output.timeline.query.hours {
      agrees_at(standing, member, level, :hour(hour))
    }
}

spec fn agrees_at(standing: Standing, member: Member, level: Level, deadline: Deadline) -> Bool {
  standing.is_above(deadline) == counts_as_above(member, level, deadline)
    and standing.is_clear(deadline) == counts_as_clear(member, level, deadline)
}

proof fn some_reading_is_next(readings: [Reading], seconds: Int) {
  claim (any later in readings { later.seconds >= seconds })
    == any next in readings { is_next(next, readings, seconds) }

  if readings.last() is some(last) {
    before = readings[..readings.size - 1]
    some_reading_is_next(before, seconds)
  }
}

fn Standing.of(member: Member, level: Level) -> Standing {
  claim if member.output.timeline.query.levels.has(level) { is_standing_of(result, member, level) }

  prove every hour in member.output.timeline.query.hours {
    (any later in readings_of(member) { later.seconds >= hour * 3600 })
      == any next in readings_of(member) { is_next(next, readings_of(member), hour * 3600) }
  } by {
    some_reading_is_next(readings_of(member), hour * 3600)
  }

  first_above = member.output.timeline.first_above(level)
  Standing {
    is_completed: member.exclusion() is none,
    first_above,
    last_hour_below: member.output.timeline.last_hour_before(first_above),
  }
}

fn Standing.is_above(self, deadline: Deadline) -> Bool {
  time = @first_above else return false
  match deadline {
    :hour(hour) => timeline.is_by(time, hour)
    :end => true
  }
}

fn Standing.is_clear(self, deadline: Deadline) -> Bool {
  @is_completed and match deadline {
    :hour(hour) => @last_hour_below is some(last) and hour <= last
    :end => @first_above is none
  }
}

// It follows the report, so it begins with a blank line.
pub fn text(members: [Member], query: Query) -> Text {
  proved require every member in members { identical(member.output.timeline.query.value, query) }
  claim if query.is_empty() {
    result == ""
  } else {
    any unicode.format_table(rows, _) returned odds_table {
      any unicode.format_table(lines, _) returned lines_table {
        result == "\n" + odds_table + "\n" + lines_table
          and are_earliest_lines(lines, members, query.levels)
          and are_rows_of(
            rows,
            members,
            query.levels,
            query.hours.map(hour => Deadline.hour(hour)) + [:end],
          )
      }
    }
  }

  if query.is_empty() { return "" }

  deadlines = query.hours.map(hour => Deadline.hour(hour)) + [:end]
  var rows: List<List<Text>> = [["level (m)", "by (h)", "above", "odds", "range over all members"]]
  var earliest_lines = List<List<Text>>()
  for n, level in query.levels {
    invariant are_rows_of(rows, members, query.levels[..n], deadlines)
    invariant are_earliest_lines(earliest_lines, members, query.levels[..n])

    standings = members.map(member => Standing.of(member, level))
    rows.append(deadlines.map(deadline => row(standings, level, deadline)))
    earliest_lines.push([earliest_line(members, standings, level)])
  }

  // The lines are a table of one column, which makes their names as safe to print as the report's.
  odds_table = unicode.format_table(rows, [:right, :right, :right, :right])
  "\n{odds_table}\n{unicode.format_table(earliest_lines, [])}"
}

fn row(standings: [Standing], level: Level, deadline: Deadline) -> List<Text> {
  claim every members: List<Member> {
    if members.size == standings.size and every at, member in members {
      standings[at].is_completed == is_completed(member)
        and agrees_at(standings[at], member, level, deadline)
    } {
      is_row_of(result, members, level, deadline)
    }
  }

  completed = standings.count(standing => standing.is_completed)
  above = standings.count(standing => standing.is_completed and standing.is_above(deadline))
  low = standings.count(standing => standing.is_above(deadline))
  high = standings.count(standing => not standing.is_clear(deadline))
  [
    "{level}",
    if deadline is :hour(hour) { "{hour}" } else { "end" },
    "{above} of {completed}",
    percentage(above, completed),
    "{percentage(low, standings.size)} to {percentage(high, standings.size)}",
  ]
}

// The member at this position in the report was above a level at this time.
data Crossing { at: Size, time: Time }

spec fn is_first_crossing(first: Crossing?, standings: [Standing]) -> Bool {
  crossing = first else return every standing in standings { standing.first_above is none }
  crossing.at < standings.size
    and standings[crossing.at].first_above is some(own)
    and own.value() == crossing.time.value()
    and every at, standing in standings {
      if standing.first_above is some(time) {
        if at < crossing.at { own.value() < time.value() } else { own.value() <= time.value() }
      }
    }
}

// A tie goes to the first in the report.
fn earliest(standings: [Standing]) -> Crossing? {
  claim is_first_crossing(result, standings)

  var first: Crossing? = none
  for at, standing in standings {
    time = standing.first_above else continue
    if first is some(sooner) and not timeline.is_before(time, sooner.time) { continue }
    first = Crossing { at, time }
  }

  first
}

fn earliest_line(members: [Member], standings: [Standing], level: Level) -> Text {
  claim if standings.size == members.size and every at, member in members {
    timeline.is_first_above(standings[at].first_above, readings_of(member), level)
  } {
    is_earliest_line(result, members, level)
  }

  crossing = earliest(standings) else return "Earliest above {level} m: none seen"
  member = members[crossing.at]
  mark = if member.exclusion() is none { "" } else { " (excluded)" }
  "Earliest above {level} m: {member.name}{mark}, after {clock(crossing.time)}"
}

// Hours, minutes and seconds, as in 100:01:05.
fn clock(time: Time) -> Text {
  claim result == clock_text(time.value())

  hours = time.div_rem(Time.from_u64(3600)) else panic("3600 isn't zero")
  seconds = Int(hours.remainder.to_u64() else panic("it's under 3600"))
  "{hours.quotient.decimal()}:{(seconds / 60).zero_pad(2)}:{(seconds % 60).zero_pad(2)}"
}
