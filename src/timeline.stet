// Keeps what an outlook needs to know of one run's levels and their times, which may come in any
// order. It holds at most one time for each level and each hour that was asked about.
import big { Nat }
import ./level { Level }
import ./query { Hour, Query }

// Seconds from time zero. A line has room for a time that's far too large for an Int.
pub type Time = Nat

// A line that has a level.
pub spec data Reading { seconds: Int, level: Level }

// It's the earliest time of a higher level, or none if there's no higher level.
pub spec fn is_first_above(first: Time?, readings: [Reading], level: Level) -> Bool {
  if first is some(time) {
    (any reading in readings { reading.level > level and reading.seconds == time.value() })
      and every reading in readings { reading.level <= level or time.value() <= reading.seconds }
  } else {
    every reading in readings { reading.level <= level }
  }
}

pub fn is_before(time: Time, other: Time) -> Bool { time.compare(other) < 0 }

pub fn is_by(time: Time, hour: Hour) -> Bool {
  time.to_u64() is some(seconds) and seconds <= u64(hour * 3600)
}

fn has_reached(time: Time, hour: Hour) -> Bool {
  seconds = time.to_u64() else return true
  seconds >= u64(hour * 3600)
}

// A line is filed under just the highest level that it's above, and the latest hour that it has
// reached, so long lists don't slow the reading down. Each keeps the earliest time filed under it.
pub type Timeline {
  pub readonly query: Frozen<Query>,
  pub readonly readings: ProofOnly<List<Reading>> = proof_only([]),
  by_level: Map<Level, Time> = Map(),
  by_hour: Map<Hour, Time> = Map(),
}
  // Each time that's kept is a line's, under a level or an hour that was asked about.
  claim every level, time in @by_level {
    @query.levels.has(level)
      and any reading in @readings { reading.level > level and reading.seconds == time.value() }
  }

  claim every hour, time in @by_hour {
    @query.hours.has(hour)
      and time.value() >= hour * 3600
      and any reading in @readings { reading.seconds == time.value() }
  }

  // No line is missed.
  claim every reading in @readings {
    every level in @query.levels {
      if reading.level > level {
        any passed, time in @by_level { passed >= level and time.value() <= reading.seconds }
      }
    }
  }

  claim every reading in @readings {
    every hour in @query.hours {
      if reading.seconds >= hour * 3600 {
        any reached, time in @by_hour { reached >= hour and time.value() <= reading.seconds }
      }
    }
  }

pub fn Timeline.new(query: Frozen<Query>) -> Timeline {
  claim identical(result.query, query) and result.readings.size == 0

  Timeline { query }
}

// The run printed this level, with this time.
pub fn Timeline.add(edit self, time: Time, level: Level) {
  claim @readings == old @readings + [Reading { seconds: time.value(), level }]

  @readings = proof_only(@readings + [Reading { seconds: time.value(), level }])
  passed = @query.levels.partition_point(asked => asked < level)
  if passed > 0 {
    keep_earliest(edit @by_level, @query.levels[passed - 1], time)
  }

  reached = @query.hours.partition_point(hour => has_reached(time, hour))
  if reached > 0 {
    keep_earliest(edit @by_hour, @query.hours[reached - 1], time)
  }
}

fn keep_earliest<K: Key + Plain>(edit times: Map<K, Time>, key: K, time: Time) {
  if times.get(key) is some(kept) and not is_before(time, kept) { return }
  times[key] = time
}

// The earliest time of a level that's higher than this one.
pub fn Timeline.first_above(self, level: Level) -> Time? {
  claim if @query.levels.has(level) { is_first_above(result, @readings, level) }

  var first: Time? = none
  for passed, time in @by_level {
    invariant if first is some(best) {
      any reading in @readings { reading.level > level and reading.seconds == best.value() }
    }

    invariant every done, kept in @by_level {
      _rest.has(done) or done < level or (first is some(best) and best.value() <= kept.value())
    }

    if passed >= level and is_sooner(time, first) { first = time }
  }

  first
}

// The last of the query's hours at or after which a level was printed, sooner than `limit`.
pub fn Timeline.last_hour_before(self, limit: Time?) -> Hour? {
  claim every hour in @query.hours {
    (result is some(last) and hour <= last) == any reading in @readings {
      reading.seconds >= hour * 3600 and if limit is some(time) { reading.seconds < time.value() }
    }
  }

  var last: Hour? = none
  for hour, time in @by_hour {
    invariant if last is some(best) { @by_hour.get(best) is some(kept) and is_sooner(kept, limit) }
    invariant every done, kept in @by_hour {
      _rest.has(done) or not is_sooner(kept, limit) or (last is some(best) and done <= best)
    }

    if is_sooner(time, limit) { last = max(last else hour, hour) }
  }

  last
}

// A limit of none never comes.
pub fn is_sooner(time: Time, limit: Time?) -> Bool {
  if limit is some(other) { is_before(time, other) } else { true }
}
