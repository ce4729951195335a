import ./samples { day, hour, hours }

test "pipes are surely shut from the latest that they could have been to the earliest reopening" {
  expect Shutoff { id: 1, pipe_ids: [1], from: day(0), until: day(2) }.surely_shut() == day(1)
  capped = Shutoff { id: 1, pipe_ids: [1], from: hour(5), until: none }.surely_shut()
  expect capped.contains(hours(5, 1_000_000)) and not capped.contains(hour(4))
  new = Shutoff { id: 1, pipe_ids: [1], from: none, until: hour(5) }.surely_shut()
  expect new.contains(hours(-1_000_000, 5)) and not new.contains(hour(6))
}

test "shutoffs that touch, overlap or nest count as one, in whatever order they come" {
  shut = ShutTimes([hours(9, 10), hours(4, 8), hours(0, 2), hours(5, 6), hours(2, 5)])
  expect shut.times == [hours(0, 8), hours(9, 10)]
  expect shut.find(each(hours(0, 8), hour(0), hour(8))) == 0 and shut.find(hour(9)) == 1
  expect shut.find(each(hours(-1, 1), hours(8, 9), hours(0, 10), hour(11))) is none
}

test "a microsecond between two shutoffs keeps them apart" {
  later = Span { earliest: hour(2).earliest + 1us, latest: hour(4).latest }
  expect ShutTimes([hours(0, 2), later]).find(hours(1, 3)) is none
}
