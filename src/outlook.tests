import ./helpers { asking, member }

// The outlook on runs that print these and exit with 0. They're named a, b, c and so on.
fn outlook_of(runs: [Str], levels: [Level], hours: [Hour]) -> Text {
  query = asking(levels, hours)
  var members = List<Member>()
  for at, printed in runs {
    members.push(member(printed, name: (10 + at).to_radix(36), query: query))
  }

  text(members, query.value)
}

test "a member is above a level by an hour if it printed a higher one at or before that hour" {
  runs = [
    "0 102.000\n3600 104.000\n7200 104.001\n10800 103.000\nEND 4\n",
    "0 102.000\n3600 104.500\n7200 105.000\n10800 107.000\nEND 4\n",
    "0 102.000\n3600 105.001\n7200 107.001\n10800 104.000\nEND 4\n",
  ]

  expect outlook_of(runs, [107, 104], [2, 1]) == """

    level (m)  by (h)   above    odds  range over all members
      104.000       1  2 of 3   66.7%  66.7% to 66.7%
      104.000       2  3 of 3  100.0%  100.0% to 100.0%
      104.000     end  3 of 3  100.0%  100.0% to 100.0%
      105.000       1  1 of 3   33.3%  33.3% to 33.3%
      105.000       2  1 of 3   33.3%  33.3% to 33.3%
      105.000     end  2 of 3   66.7%  66.7% to 66.7%
      107.000       1  0 of 3    0.0%  0.0% to 0.0%
      107.000       2  1 of 3   33.3%  33.3% to 33.3%
      107.000     end  1 of 3   33.3%  33.3% to 33.3%

    Earliest above 104.000 m: b, after 1:00:00
    Earliest above 105.000 m: c, after 1:00:00
    Earliest above 107.000 m: c, after 2:00:00

    """
}

test "a member isn't clear if its forecast ends sooner, or it crosses in the step that spans the hour" {
  runs = [
    "0 102.000\n10800 104.000\n21600 106.000\nEND 3\n",
    "0 102.000\n10800 103.000\nEND 2\n",
    "0 102.000\n10800 103.000\n21600 104.000\nEND 3\n",
    "0 102.000\n10801 105.500\n21602 104.000\nEND 3\n",
  ]

  expect outlook_of(runs, [], [0, 3, 4, 6, 100_000]) == """

    level (m)  by (h)   above   odds  range over all members
      105.000       0  0 of 4   0.0%  0.0% to 0.0%
      105.000       3  0 of 4   0.0%  0.0% to 25.0%
      105.000       4  1 of 4  25.0%  25.0% to 75.0%
      105.000       6  2 of 4  50.0%  50.0% to 75.0%
      105.000  100000  2 of 4  50.0%  50.0% to 100.0%
      105.000     end  2 of 4  50.0%  50.0% to 50.0%

    Earliest above 105.000 m: d, after 3:00:01

    """
}

test "the times decide, whatever their order" {
  printed = "720000 106.000\n360065 105.500\n0 102.000\n358000 104.000\nEND 4\n"
  expect outlook_of([printed], [], [99, 101]) == """

    level (m)  by (h)   above    odds  range over all members
      105.000      99  0 of 1    0.0%  0.0% to 0.0%
      105.000     101  1 of 1  100.0%  100.0% to 100.0%
      105.000     end  1 of 1  100.0%  100.0% to 100.0%

    Earliest above 105.000 m: a, after 100:01:05

    """
}

test "of two levels with one time, the higher counts" {
  printed = each("7200 104\n7200 106\nEND 2\n", "7200 106\n7200 104\nEND 2\n")
  expect outlook_of([printed], [], [1]).contains("1  0 of 1    0.0%  0.0% to 100.0%\n")
}

test "one member in thousands isn't rounded away, in the odds or the range" {
  runs = List.filled(2998, "0 104\nEND 1\n"[..]) + ["0 106\nEND 1\n", ""]
  outlook = outlook_of(runs, [100], [])
  expect outlook.contains("2999 of 2999      100.0%  over 99.9% to 100.0%\n")
  expect outlook.contains("1 of 2999  under 0.1%  under 0.1% to 0.1%\n")
}

test "the earliest member may be an excluded one, and there may be none" {
  expect outlook_of(["60 106\nEND 1\n", "59 106\n"], [106], []).ends_with("""
    Earliest above 105.000 m: b (excluded), after 0:00:59
    Earliest above 106.000 m: none seen

    """)
}

test "a time that's too large for an Int is still compared and printed exactly" {
  runs = ["36000000000000000000000062 106\nEND 1\n", "36000000000000000000000061 106\nEND 1\n"]
  expect outlook_of(runs, [], [100_000]).ends_with("""
      105.000  100000  0 of 2    0.0%  0.0% to 100.0%
      105.000     end  2 of 2  100.0%  100.0% to 100.0%

    Earliest above 105.000 m: b, after 10000000000000000000000:01:01

    """)
}

test "a member's name can't add a line to the outlook" {
  query = asking([], [])
  outlook = text([member("0 106\nEND 1\n", name: "a\nb", query: query)], query.value)
  expect outlook.ends_with("\nEarliest above 105.000 m: a\u{fffd}b, after 0:00:00\n")
}
