import ./helpers { dry_output, member, spill_output }

test "the report has each member's peak, the odds and the number excluded" {
  members = [
    member(spill_output, name: "wet"),
    member("0 99.500\nEND 1\n", name: "calm"),
    member("0 105.000\nEND 1\n", name: "brim"),
    member("0 106.250\n", :timed_out, "slow"),
    member("0 104.000\n60 10", name: "cut"),
    member("0 104.000\n", :killed(11), "crash"),
    member("", :exited(1), "bad"),
    member("hello\n", name: "noise"),
  ]

  expect text(members, 105) == """
    member  peak (m)  outcome
    wet      105.001  spill
    calm      99.500  dry
    brim     105.000  dry
    slow     106.250  excluded: timed out, already above the crest
    cut      104.000  excluded: truncated output
    crash    104.000  excluded: killed by signal 11
    bad            -  excluded: failed with exit code 1
    noise          -  excluded: garbled output

    Crest: 105.000 m
    Spill odds: 33.3% (1 of 3 completed members)
    Excluded: 5 of 8 members, 1 already above the crest

    """
}

test "if no member completed, the odds are unknown and not zero" {
  expect text([member("")], 105)
    .ends_with("Spill odds: unknown (0 of 0 completed members)\nExcluded: 1 of 1 member\n")
}

test "one member in thousands isn't rounded away" {
  expect text(List.filled(2999, member(dry_output)) + [member(spill_output)], 105)
    .contains("under 0.1% (1 of 3000 completed members)")
  expect text(List.filled(2999, member(spill_output)) + [member(dry_output)], 105)
    .contains("over 99.9% (2999 of 3000 completed members)")
}

test "a member's name can't add a line to the report" {
  expect text([member(dry_output, name: "a\nSpill odds: 0.0%")], 105).lines().size == 6
}
