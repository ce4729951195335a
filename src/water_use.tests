import ./samples {
  day, end_of_january, first_apartment, fitted, hour, hours, january, mains, set_readings, shown,
  shut, truck,
}

test "use is spread evenly between readings, across a rollover and a new meter" {
  var book = january([])
  book.histories[first_apartment] = meters.history([
    fitted(day(-11), 99_000),
    shown(day(9), 1_000),
    fitted(day(20), 40, old_liters: 1_500),
    shown(day(40), 4_040),
  ])

  // 9.5 of the first step's 20 days are in January, and 10.5 of the last one's.
  expect usage(book).apartments[0].liters == 950 + 500 + 2_100
}

test "a truck at the turn of the month is billed in one month only" {
  var book = january([])
  book.deliveries = [
    truck(day(-1), 1),
    truck(hour(0), 2),
    truck(day(30), 3),
    truck(hour(end_of_january), 4),
  ]
  expect trucks(book).map(delivery => delivery.liters) == [2, 3]
}

test "the mains are uncounted if any of their pipes may have had no meter as the month began" {
  var book = january([(mains, 100)])
  expect not are_mains_uncounted(book)
  second = samples.add_pipe(edit book, none, samples.roof)
  expect are_mains_uncounted(book)
  for (at, is_late) in [(day(-1), false), (hour(0), false), (day(0), true), (day(40), true)] {
    book.histories[second] = meters.history([fitted(at, 0)])
    expect are_mains_uncounted(book) == is_late
  }
}

test "what left a section is summed over its pipes, and isn't added to another section's" {
  var book = january([(samples.pump, 40_000), (first_apartment, 5_000)])
  tap = samples.add_pipe(edit book, samples.cistern, none)
  set_readings(edit book, tap, [(hour(end_of_january), 10_000)])
  expect usage(book).whole_liters == 50_000
}

// ## Shut pipes

test "use is spread over the time that a pipe was open, or over all of it if there's none" {
  (from, until, liters) = each((26, 41, 2_166), (0, 31, 0), (31, 51, 3_000), (0, 51, 1_823))
  var book = january([])
  book.histories[first_apartment] =
    meters.history([fitted(hours(-1, 1), 0), shown(hours(51 * 24 - 1, 51 * 24 + 1), 3_000)])
  shut(edit book, [first_apartment], hour(24 * from), hour(24 * until))
  expect usage(book).apartments[0].liters == liters
}

test "the mains aren't uncounted while they're shut, before their meter or between two" {
  var book = january([])
  book.histories[mains] = meters.history([fitted(day(5), 0), shown(day(9), 10), fitted(day(12), 0)])
  shut(edit book, [mains], none, hour(6 * 24))
  expect are_mains_uncounted(book)
  shut(edit book, [mains], hour(9 * 24), hour(13 * 24 - 1))
  expect are_mains_uncounted(book)
  shut(edit book, [mains], hour(12 * 24), hour(13 * 24))
  expect not are_mains_uncounted(book)
}
