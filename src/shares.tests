import random
import ./samples {
  building, day, days, first_apartment, fitted, garden, hour, hours, mains, second_apartment,
  set_readings, shown, shut, truck,
}
import ./worlds { World }

const end_of_january = 31 * 24

// Each apartment's centavos of a 1,000 peso truck, and then the building's.
fn centavos(book: Logbook) -> List<Int> {
  parts = split(book.deliveries[0], usage(book))
  parts.apartments.map(share => share.pesos.units) + [parts.common.pesos.units]
}

fn january(amounts: [(Int, Int)]) -> Logbook {
  var book = building()
  book.deliveries = [truck(day(14), 10_000)]
  for (pipe, liters) in amounts {
    set_readings(edit book, pipe, [(hour(end_of_january), liters)])
  }

  book
}

test "equal use costs the same, and the odd centavo goes to the building" {
  book = january([
    (mains, 20_000),
    (first_apartment, 10_000),
    (second_apartment, 10_000),
    (garden, 10_000),
  ])
  expect centavos(book) == [33_333, 33_333, 33_334]
}

test "what leaked, and what an apartment with no meter drew, are in the common share" {
  expect centavos(january([(mains, 30_000), (first_apartment, 4_000)])) == [10_000, 0, 90_000]
  expect centavos(january([])) == [0, 0, 100_000]
}

test "the apartments pay no more than the bill when they drew more than came in" {
  expect centavos(january([(first_apartment, 15_000), (second_apartment, 5_000)]))
    == [75_000, 25_000, 0]
}

test "use is spread evenly between readings, across a rollover and a new meter" {
  var book = january([])
  book.histories[first_apartment] = meters.history([
    fitted(day(-11), 99_000),
    shown(day(9), 1_000),
    fitted(day(20), 40, old_liters: 1_500),
    shown(day(40), 4_040),
  ])

  // 9.5 of the first step's 20 days are in January, and 10.5 of the last one's.
  expect usage(book).apartments[0].liters == 950 + 500 + 2_100
}

test "a truck at the turn of the month is billed in one month only" {
  var book = january([])
  book.deliveries = [
    truck(day(-1), 1),
    truck(hour(0), 2),
    truck(day(30), 3),
    truck(hour(end_of_january), 4),
  ]
  expect trucks(book).map(delivery => delivery.liters) == [2, 3]
}

test "shares await every meter's first reading after the month" {
  var book = january([(mains, 100)])
  expect not awaits_readings(book)
  set_readings(edit book, garden, [(day(30), 100)])
  expect awaits_readings(book)
}

test "the mains are uncounted if any of their pipes may have had no meter as the month began" {
  var book = january([(mains, 100)])
  expect not are_mains_uncounted(book)
  second = samples.add_pipe(edit book, none, samples.roof)
  expect are_mains_uncounted(book)
  for (at, is_late) in [(day(-1), false), (hour(0), false), (day(0), true), (day(40), true)] {
    book.histories[second] = meters.history([fitted(at, 0)])
    expect are_mains_uncounted(book) == is_late
  }
}

test "what left a section is summed over its pipes, and isn't added to another section's" {
  var book = january([(samples.pump, 40_000), (first_apartment, 5_000)])
  tap = samples.add_pipe(edit book, samples.cistern, none)
  set_readings(edit book, tap, [(hour(end_of_january), 10_000)])
  expect usage(book).whole_liters == 50_000
}

// The tanks hold 22,500 liters, and the truck brings 10,000.
test "a common tap counts toward too much water, and nothing does if the mains are uncounted" {
  expect not is_overdrawn(january([(mains, 100), (first_apartment, 2_700), (garden, 40_000)]))
  expect is_overdrawn(january([(mains, 100), (first_apartment, 2_700), (garden, 40_001)]))
  expect not is_overdrawn(january([(mains, 100), (samples.pump, 900_000)]))
  expect not is_overdrawn(january([(first_apartment, 900_000)]))
}

test "a tank counts toward what could have been drawn whatever its days" {
  var book = january([(mains, 0), (garden, 42_500)])
  book.plumbing.tanks[1].first_day = samples.date(40)
  expect not is_overdrawn(book)
}

// ## Shut pipes

test "use is spread over the time that a pipe was open, or over all of it if there's none" {
  (from, until, liters) = each((26, 41, 2_166), (0, 31, 0), (31, 51, 3_000), (0, 51, 1_823))
  var book = january([])
  book.histories[first_apartment] =
    meters.history([fitted(hours(-1, 1), 0), shown(hours(51 * 24 - 1, 51 * 24 + 1), 3_000)])
  shut(edit book, [first_apartment], hour(24 * from), hour(24 * until))
  expect usage(book).apartments[0].liters == liters
}

test "a meter isn't awaited if its pipe was shut for all of the month after its last reading" {
  for (from, until, is_awaited) in [(240, 744, false), (241, 744, true), (240, 743, true)] {
    var book = january([(mains, 100)])
    set_readings(edit book, garden, [(day(10), 100)])
    shut(edit book, [garden], hour(from), hour(until))
    expect awaits_readings(book) == is_awaited
  }
}

test "the mains aren't uncounted while they're shut, before their meter or between two" {
  var book = january([])
  book.histories[mains] = meters.history([fitted(day(5), 0), shown(day(9), 10), fitted(day(12), 0)])
  shut(edit book, [mains], none, hour(6 * 24))
  expect are_mains_uncounted(book)
  shut(edit book, [mains], hour(9 * 24), hour(13 * 24 - 1))
  expect are_mains_uncounted(book)
  shut(edit book, [mains], hour(12 * 24), hour(13 * 24))
  expect not are_mains_uncounted(book)
}

// ## Simulated buildings

type Day = Int where 0 <= it <= 30

fn simulated(seed: u32, closings: Int) -> World {
  var rng = random.new(seed)
  var world = World(edit rng, unmetered_percent: 10)
  world.sections[0].leak_rate = rng.below(2) * 50_000
  world.plan_closings(edit rng, closings)
  world.run(edit rng)
  world
}

test "each apartment pays for what its meters counted, out of all that was recorded" (
  seed: u32,
  a: Day,
  b: Day,
) {
  world = simulated(seed, closings: each(0, 8))
  book = world.logbook(days(min(a, b), max(a, b) + 1))
  used = usage(book)
  world.expect_fair(
    book.period,
    used.whole_liters,
    used.apartments,
    trucks(book).map(truck => split(truck, used)),
  )
  expect are_mains_uncounted(book) == world.are_mains_uncounted(book.period)
  expect awaits_readings(book) == world.awaits_readings(book.period)
  expect is_overdrawn(book) == world.is_overdrawn(book.period)
}

test "wherever a month ends, no truck or liter is billed twice, and hardly any is missed" (
  seed: u32,
  turn: Day,
) {
  world = simulated(seed, closings: each(0, 8))
  [early, late, both] = [days(0, turn), days(turn, 32), days(0, 32)].map(
    period => world.logbook(period)
  ) else panic("there are three")
  expect trucks(early) + trucks(late) == both.deliveries

  // A period that has every reading gets the same with the shutoffs as without them.
  var never_shut = copy both
  never_shut.set_shutoffs([])
  expect usage(never_shut).apartments == usage(both).apartments

  for at, drawn in usage(both).apartments {
    billed = usage(early).apartments[at].liters + usage(late).apartments[at].liters
    pipes = both.plumbing.pipes.count(pipe => pipe.to_apartment_id == some(drawn.apartment_id))
    expect drawn.liters - pipes <= billed <= drawn.liters
  }
}
