import ./helpers { dry_output, member }

const crest: Level = 105
const spills_and_recedes = "0 104.000\n60 105.001\n120 104.000\nEND 3\n"

test "a millimetre above the crest spills, and a peak at the crest doesn't" {
  expect member(spills_and_recedes).outcome(crest) == :spill
  expect member("0 105.000\nEND 1\n").outcome(crest) == :dry
  expect member("0 104.999\nEND 1\n").outcome(crest) == :dry
}

test "output that stops partway is excluded, even if it had passed the crest" {
  expect member(spills_and_recedes[..each(0..spills_and_recedes.size)]).outcome(crest)
    == :excluded(:truncated)
}

test "whole output is excluded unless the run then ended well" {
  printed = each(dry_output, spills_and_recedes)
  expect member(printed, :timed_out).outcome(crest) == :excluded(:timed_out)
  expect member(printed, :killed(11)).outcome(crest) == :excluded(:killed(11))
  expect member(printed, :exited(1)).outcome(crest) == :excluded(:failed(1))
}

test "excluded members are on neither side of the odds" {
  members = [
    member(spills_and_recedes),
    member(dry_output),
    member(dry_output),
    member(""),
    member(spills_and_recedes, :timed_out),
  ]
  expect tally(members, crest) == Tally { spilling: 1, completed: 3, excluded: 2 }
}

expect Odds.of(0, 0) == :unknown
expect Odds.of(0, 5) == :percent(0)
expect Odds.of(2, 3) == :percent(66.7)
expect Odds.of(5, 5) == :percent(100)
expect Odds.of(1, 2000) == :percent(0.1)
expect Odds.of(1, 2001) == :tiny
expect Odds.of(1999, 2000) == :almost_certain
