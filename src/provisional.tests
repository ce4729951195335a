import ./drawn_worlds
import ./samples { day, first_apartment, garden, hour, january, mains, set_readings, shut }
import ./share_model

test "shares await every meter's first reading after the month" {
  var book = january([(mains, 100)])
  expect not awaits_readings(book)
  set_readings(edit book, garden, [(day(30), 100)])
  expect awaits_readings(book)
}

test "a meter isn't awaited if its pipe was shut for all of the month after its last reading" {
  for (from, until, is_awaited) in [(240, 744, false), (241, 744, true), (240, 743, true)] {
    var book = january([(mains, 100)])
    set_readings(edit book, garden, [(day(10), 100)])
    shut(edit book, [garden], hour(from), hour(until))
    expect awaits_readings(book) == is_awaited
  }
}

// The tanks hold 22,500 liters, and the truck brings 10,000.
test "a common tap counts toward too much water, and nothing does if the mains are uncounted" {
  expect not is_overdrawn(january([(mains, 100), (first_apartment, 2_700), (garden, 40_000)]))
  expect is_overdrawn(january([(mains, 100), (first_apartment, 2_700), (garden, 40_001)]))
  expect not is_overdrawn(january([(mains, 100), (samples.pump, 900_000)]))
  expect not is_overdrawn(january([(first_apartment, 900_000)]))
}

test "a tank counts toward what could have been drawn whatever its days" {
  var book = january([(mains, 0), (garden, 42_500)])
  book.plumbing.tanks[1].first_day = samples.date(40)
  expect not is_overdrawn(book)
}

test "a month is provisional just when a plain reading of the rules says so" (seed: u32) {
  world = drawn_worlds.with_one_shutoff(seed)
  for (which, period) in drawn_worlds.winter() {
    month = Month { which, is_over: true, book: world.logbook(period) }
    expect month.is_provisional() == share_model.is_provisional(world, period)
  }
}
