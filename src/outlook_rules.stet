// What must hold of any outlook, in terms of the counts that its rows are proved to show.
part of outlook

// The run went as before, or it printed just the start of that output. It was then killed or
// otherwise excluded, or else it stopped quietly partway through output that would have been whole.
spec fn is_cut_from(cut: Member, uncut: Member) -> Bool {
  cut.output.printed.is_prefix_of(uncut.output.printed)
    and (not is_completed(cut)
      or (cut.ending == uncut.ending and cut.output.printed == uncut.output.printed)
      or (output.is_whole(uncut.output.printed) and cut.output.printed != uncut.output.printed))
}

pub proof fn cutting_never_narrows_a_range(
  cut: [Member],
  uncut: [Member],
  level: Level,
  deadline: Deadline,
) {
  require cut.size == uncut.size, every at, member in cut { is_cut_from(member, uncut[at]) }
  claim low_end(cut, level, deadline) <= low_end(uncut, level, deadline)
  claim high_end(cut, level, deadline) >= high_end(uncut, level, deadline)

  prove every at, member in cut {
    (if counts_as_above(member, level, deadline) { counts_as_above(uncut[at], level, deadline) })
      and if counts_as_clear(member, level, deadline) {
        counts_as_clear(uncut[at], level, deadline)
      }
  } by {
    output.cutting_only_loses_lines(member.output.printed, uncut[at].output.printed)
  }
}

// The summary's odds are `odds_text` of this count and the completed members, as a row's are.
pub proof fn the_end_row_has_the_spill_odds(members: [Member], crest: Level) {
  claim completed_above(members, crest, :end)
    == members.count(member => member.outcome(crest) is :spill)
}

pub proof fn odds_never_fall_with_time(members: [Member], level: Level, sooner: Hour, later: Hour) {
  require sooner <= later
  claim completed_above(members, level, :hour(sooner))
    <= completed_above(members, level, :hour(later))
  claim completed_above(members, level, :hour(later)) <= completed_above(members, level, :end)
}

pub proof fn odds_never_rise_with_level(
  members: [Member],
  lower: Level,
  higher: Level,
  deadline: Deadline,
) {
  require lower <= higher
  claim completed_above(members, higher, deadline) <= completed_above(members, lower, deadline)
}

pub proof fn a_range_never_runs_backward(members: [Member], level: Level, deadline: Deadline) {
  claim low_end(members, level, deadline) <= high_end(members, level, deadline)
}

pub proof fn folders_never_change_a_row(
  row: [Text],
  a: [Member],
  b: [Member],
  level: Level,
  deadline: Deadline,
) {
  require are_same_runs(a, b), is_row_of(row, a, level, deadline)
  claim is_row_of(row, b, level, deadline)

  same_runs_count_alike(a, b, member => is_completed(member))
  same_runs_count_alike(
    a,
    b,
    member => is_completed(member) and counts_as_above(member, level, deadline),
  )
  same_runs_count_alike(a, b, member => counts_as_above(member, level, deadline))
  same_runs_count_alike(a, b, member => not counts_as_clear(member, level, deadline))
}

// The harm would be a false all-clear: a range that ends at zero, though some run failed, ended
// before the hour, or was higher by then.
pub proof fn an_all_clear_was_seen(members: [Member], level: Level, hour: Hour) {
  require high_end(members, level, :hour(hour)) == 0
  claim every member in members {
    member.ending is :exited(0)
      and (any reading in readings_of(member) {
        reading.seconds >= hour * 3600 and reading.level <= level
      })
      and every reading in readings_of(member) {
        reading.seconds > hour * 3600 or reading.level <= level
      }
  }
}
