test "levels are written as the crest is, with commas between them" {
  expect Levels.read("104,107.5,-2.501,1e2,+1")?.items == [104, 107.5, -2.501, 100, 1]
}

test "a list of levels with an empty or bad item is refused" {
  expect Levels.read(each("", ",", "104,", ",104", "104,,106", "104, 106", "1.0005", "top")) is none
}

test "hours are whole, from 0 to 100000" {
  expect Hours.read("24,0,012,100000")?.items == [24, 0, 12, 100_000]
}

test "a list of hours with an empty or bad item is refused" {
  item = each("", "-1", "100001", "1.5", "12.0", "+12", "1e1", " 1", "end", "18446744073709551617")
  expect Hours.read(each(item, "12,{item}", "{item},12")) is none
}

test "lists are joined, and rise without repeats, with the crest among the levels" {
  query = Query.new(
    105,
    [Levels { items: [110, 105, -2.5] }, Levels { items: [104, 104] }],
    [Hours { items: [24, 3] }, Hours { items: [3, 0] }],
  )

  expect query.levels == [-2.5, 104, 105, 110] and query.hours == [0, 3, 24]
}

test "either option asks for an outlook" {
  expect Query.new(105, [], []).is_empty()
  expect Query.new(105, [], [Hours { items: [1] }]).levels == [105]
  expect Query.new(105, [Levels { items: [107] }], []).levels == [105, 107]
}
