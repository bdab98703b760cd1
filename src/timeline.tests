import ./helpers { asking }
import ./output { Output }

fn timeline_of(printed: Str) -> Timeline {
  var output = Output.new(asking([104, 105, 107], [0, 1, 2]))
  output.add(printed)
  output.timeline
}

fn first_above(printed: Str, level: Level) -> Text {
  if timeline_of(printed).first_above(level) is some(time) { "{time}" } else { "never" }
}

test "a run is first above a level when it first prints a higher one" {
  printed = "0 104.000\n60 104.001\n120 107.000\n180 105.001\nEND 4\n"
  expect [104, 105, 107].map(level => first_above(printed, Level.units(1000 * level)))
    == ["60", "120", "never"]
}

test "the times decide, whatever their order" {
  expect first_above("900 106.000\n1000 108.000\n080 106.000\n700 106.000\n", 105) == "80"
}

test "the lines that count are those that count for the peak" {
  expect first_above("0 102.000\n60 109.000", 105) == "never"
  expect first_above("0 102.000\n60 109.0001\n", 105) == "never"
  expect first_above("oops\n60 106.000\n", 105) == "60"
  expect first_above("0 102.000\nEND 1\n60 106.000\n", 105) == "60"
}

test "a time is exact, even if it fills its line" {
  late = "9".repeat(76)
  sooner = "9".repeat(75) + "8"
  expect first_above("{late} 106\n{sooner} 106\n", 105) == sooner
  expect timeline_of("{late} 100\n").last_hour_before(none) == 2
}

test "an hour is reached by a time at or after it, if that's sooner than the limit" {
  timeline = timeline_of("7199 100\n3600 100\n1 100\n")
  expect timeline.last_hour_before(none) == 1
  expect timeline.last_hour_before(Nat.from_u64(3601)) == 1
  expect timeline.last_hour_before(Nat.from_u64(3600)) == 0
  expect timeline.last_hour_before(Nat.from_u64(1)) is none
}

test "a long run keeps one time for each level and hour" {
  var printed = ""
  for step in 0..10_000 { printed.add("{step} {Level.units(100_000 + step)}\n") }
  timeline = timeline_of(printed)
  expect timeline.by_level.size == 3 and timeline.by_hour.size == 3
}
