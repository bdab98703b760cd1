// Keeps what an outlook needs to know of one run's levels and their times, which may come in any
// order. It holds at most one time for each level and each hour that was asked about.
import big { Nat }
import ./output { Level }
import ./query { Hour, Query }

// Seconds from time zero. A line has room for a time that's far too large for an Int.
pub type Time = Nat

pub fn is_before(time: Time, other: Time) -> Bool { time.compare(other) < 0 }

pub fn is_by(time: Time, hour: Hour) -> Bool {
  time.to_u64() is some(seconds) and seconds <= u64(hour * 3600)
}

fn has_reached(time: Time, hour: Hour) -> Bool {
  seconds = time.to_u64() else return true
  seconds >= u64(hour * 3600)
}

// A line is filed under just the highest level that it's above, and the latest hour that it has
// reached, so long lists don't slow the reading down. Each keeps the earliest time filed under it.
pub type Timeline {
  pub readonly query: Frozen<Query>,
  by_level: Map<Level, Time> = Map(),
  by_hour: Map<Hour, Time> = Map(),
}

pub fn Timeline.new(query: Frozen<Query>) -> Timeline { Timeline { query } }

// The run printed this level, with this time.
pub fn Timeline.add(edit self, time: Time, level: Level) {
  passed = @query.levels.partition_point(asked => asked < level)
  if passed > 0 {
    keep_earliest(edit @by_level, @query.levels[passed - 1], time)
  }

  reached = @query.hours.partition_point(hour => has_reached(time, hour))
  if reached > 0 {
    keep_earliest(edit @by_hour, @query.hours[reached - 1], time)
  }
}

fn keep_earliest<K: Key + Copy>(edit times: Map<K, Time>, key: K, time: Time) {
  from key

  if times.get(key) is some(kept) and not is_before(time, kept) { return }
  times[key] = time
}

// The earliest time of a level that's higher than this one, which has to be one of the query's.
pub fn Timeline.first_above(self, level: Level) -> Time? {
  var first: Time? = none
  for passed, time in @by_level {
    if passed >= level and is_sooner(time, first) { first = time }
  }

  first
}

// The last of the query's hours at or after which a level was printed, sooner than `limit`.
pub fn Timeline.last_hour_before(self, limit: Time?) -> Hour? {
  var last: Hour? = none
  for hour, time in @by_hour {
    if is_sooner(time, limit) { last = max(last else hour, hour) }
  }

  last
}

// A limit of none never comes.
pub fn is_sooner(time: Time, limit: Time?) -> Bool {
  if limit is some(other) { is_before(time, other) } else { true }
}
