// Decides what became of each member, and adds up the spill odds.
must only panic explicitly

import ./level { Level }
import ./message { Message }
import ./output { Output }

pub type Ending = exited(code: Int) | killed(signal: Int) | timed_out

// A member of the ensemble, once its run is over.
pub data Member { name: Text, ending: Ending, output: Output, message: Message }

pub type Exclusion = timed_out | killed(signal: Int) | failed(code: Int) | truncated | garbled
pub type Outcome = spill | dry | excluded(Exclusion)

pub spec fn is_completed(member: Member) -> Bool {
  member.ending is :exited(0) and output.is_whole(member.output.printed)
}

pub spec fn printed_above(member: Member, crest: Level) -> Bool {
  any level in output.printed_levels(member.output.printed) { level.units > crest.units }
}

pub spec fn is_warned(member: Member) -> Bool {
  is_completed(member) and message.says_something(member.message.written)
}

// Returns none if the member completed.
pub fn Member.exclusion(self) -> Exclusion? {
  claim (result is none) == is_completed(self)

  match @ending {
    :timed_out => :timed_out
    :killed(signal) => :killed(signal)
    :exited(code) if code != 0 => :failed(code)
    :exited(_) => match @output.extent() {
      :whole => none
      :truncated => :truncated
      :garbled => :garbled
    }
  }
}

pub fn Member.rose_above(self, crest: Level) -> Bool {
  claim result == printed_above(self, crest)

  @output.peak is some(peak) and peak > crest
}

// The member completed, but the router had something to say about it.
pub fn Member.has_warning(self) -> Bool {
  claim result == is_warned(self)

  @exclusion() is none and not @message.is_empty()
}

pub fn Member.outcome(self, crest: Level) -> Outcome {
  claim (result is :excluded(_)) == not is_completed(self)
  claim (result is :spill) == (is_completed(self) and printed_above(self, crest))

  // The harm would be a false all-clear: calling a member dry without having seen all of its flood.
  claim if result is :dry {
    @ending is :exited(_)
      and @output.printed.last() == '\n'
      and output.printed_levels(@output.printed).size > 0
      and every level in output.printed_levels(@output.printed) { level <= crest }
  }

  if @exclusion() is some(reason) { return :excluded(reason) }
  if @rose_above(crest) { :spill } else { :dry }
}

pub data Tally { spilling: Size, completed: Size, excluded: Size } where spilling <= completed

pub fn tally(members: [Member], crest: Level) -> Tally {
  claim result.completed == members.count(member => is_completed(member))
  claim result.spilling
    == members.count(member => is_completed(member) and printed_above(member, crest))
  claim result.completed + result.excluded == members.size

  var spilling = 0, dry = 0, excluded = 0
  for at, member in members {
    // The proof is slow to find without this.
    invariant spilling + dry == members[..at].count(seen => is_completed(seen))

    match member.outcome(crest) {
      :spill => spilling += 1
      :dry => dry += 1
      :excluded(_) => excluded += 1
    }
  }

  Tally { spilling, completed: spilling + dry, excluded }
}

pub type Percent = Decimal(1)

// `tiny` and `almost_certain` are odds that would round to 0.0% and 100.0%, but aren't exactly so.
pub type Odds = unknown | tiny | percent(Percent) | almost_certain

// The odds of something that `count` members do, out of `total`.
pub fn Odds.of(count: Size, total: Size) -> Odds {
  require count <= total
  claim (result is :unknown) == (total == 0)
  claim if result is :percent(percent) { 2 * (percent.units * total - 1000 * count).abs() <= total }

  claim if result is :tiny { 0 < 2000 * count < total }
  claim if result is :almost_certain { 0 < 2000 * (total - count) <= total }

  // Rounding never hides a member, on either side.
  claim if result is :percent(percent) {
    (percent == 0) == (count == 0) and (percent == 100) == (count == total)
  }

  if total == 0 { return :unknown }
  tenths = count.mul_div(1000, total, :half_up) else panic("a share is at most 1000")
  if tenths == 0 and count > 0 { return :tiny }
  if tenths == 1000 and count < total { return :almost_certain }
  :percent(Percent.units(tenths))
}
