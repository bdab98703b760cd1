// Says when each run's time is up. While the command is suspended, as by Ctrl-Z, a run fills its
// pipe and has to wait. That's no fault of the run's, so only the time that it was watched counts.

// The clock is read at least this often, so a much longer gap means that the command was held up.
const look_interval = 250ms
const longest_counted_gap = 500ms

// `began` is what `Timeouts.watched` was when the run started.
data Timer { key: Size, began: Duration }

pub type Timeouts {
  pub readonly limit: Duration,
  last_look: MonotonicTime,
  watched: Duration = 0s,
  timers: Deque<Timer> = Deque(),  // Oldest first. They have one limit, so they expire in order.
}
  // Time is never counted faster than it passes.
  claim every method {
    @watched - old @watched <= max(@last_look - old @last_look, 0s)
  }

pub fn Timeouts.new(limit: Duration) -> Timeouts {
  Timeouts { limit, last_look: Clock.monotonic() }
}

fn Timeouts.look(edit self) {
  now = Clock.monotonic()
  @watched += min(now - @last_look, longest_counted_gap)
  @last_look = now
}

// The run with this key has just started.
pub fn Timeouts.start(edit self, key: Size) {
  // Its timer begins at zero, and the others are left alone.
  claim @timers.into_list() == (old @timers).into_list() + [Timer { key, began: @watched }]

  @look()
  @timers.push_back(Timer { key, began: @watched })
}

// Gives each key once, when its time is up, even if its run has already ended.
pub fn Timeouts.next_expired(edit self) -> Size? {
  // No timer expires before its own watched time reaches the limit, and the oldest does then.
  claim result
    == if (old @timers).first() is some(timer) and @watched - timer.began >= old @limit {
      timer.key
    } else {
      none
    }

  claim @timers.into_list() == (old @timers).into_list()[if result is none { 0 } else { 1 }..]

  @look()
  oldest = try @timers.first()
  if @watched - oldest.began < @limit { return none }
  @timers.pop_front()?.key
}

// How long the caller may wait before it calls `next_expired` again.
pub fn Timeouts.time_to_wait(self) -> Duration {
  oldest = @timers.first() else return look_interval
  min(@limit - (@watched - oldest.began), look_interval)
}
