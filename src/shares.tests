import random
import ./logbook { Logbook }
import ./provisional { awaits_readings, is_overdrawn }
import ./samples { days, first_apartment, garden, january, mains, second_apartment }
import ./share_model
import ./water_use { are_mains_uncounted, trucks, usage }
import ./worlds { World }

// Each apartment's centavos of a 1,000 peso truck, and then the building's.
fn centavos(book: Logbook) -> List<Int> {
  parts = split(book.deliveries[0], usage(book))
  parts.apartments.map(share => share.pesos.units) + [parts.common.pesos.units]
}

test "equal use costs the same, and the odd centavo goes to the building" {
  book = january([
    (mains, 20_000),
    (first_apartment, 10_000),
    (second_apartment, 10_000),
    (garden, 10_000),
  ])
  expect centavos(book) == [33_333, 33_333, 33_334]
}

test "what leaked, and what an apartment with no meter drew, are in the common share" {
  expect centavos(january([(mains, 30_000), (first_apartment, 4_000)])) == [10_000, 0, 90_000]
  expect centavos(january([])) == [0, 0, 100_000]
}

test "the apartments pay no more than the bill when they drew more than came in" {
  expect centavos(january([(first_apartment, 15_000), (second_apartment, 5_000)]))
    == [75_000, 25_000, 0]
}

// ## Simulated buildings

type Day = Int where 0 <= it <= 30

fn simulated(seed: u32, closings: Int) -> World {
  var rng = random.new(seed)
  var world = World(edit rng, unmetered_percent: 10)
  world.sections[0].leak_rate = rng.below(2) * 50_000
  world.plan_closings(edit rng, closings)
  world.run(edit rng)
  world
}

test "each apartment pays for what its meters counted, out of all that was recorded" (
  seed: u32,
  a: Day,
  b: Day,
) {
  world = simulated(seed, closings: each(0, 8))
  book = world.logbook(days(min(a, b), max(a, b) + 1))
  used = usage(book)
  share_model.expect_fair(
    world,
    book.period,
    used.whole_liters,
    used.apartments,
    trucks(book).map(truck => split(truck, used)),
  )
  expect are_mains_uncounted(book) == share_model.are_mains_uncounted(world, book.period)
  expect awaits_readings(book) == share_model.awaits_readings(world, book.period)
  expect is_overdrawn(book) == share_model.is_overdrawn(world, book.period)
}

test "wherever a month ends, no truck or liter is billed twice, and hardly any is missed" (
  seed: u32,
  turn: Day,
) {
  world = simulated(seed, closings: each(0, 8))
  [early, late, both] = [days(0, turn), days(turn, 32), days(0, 32)].map(
    period => world.logbook(period)
  ) else panic("there are three")
  expect trucks(early) + trucks(late) == both.deliveries

  // A period that has every reading gets the same with the shutoffs as without them.
  var never_shut = copy both
  never_shut.set_shutoffs([])
  expect usage(never_shut).apartments == usage(both).apartments

  for at, drawn in usage(both).apartments {
    billed = usage(early).apartments[at].liters + usage(late).apartments[at].liters
    pipes = both.plumbing.pipes.count(pipe => pipe.to_apartment_id == some(drawn.apartment_id))
    expect drawn.liters - pipes <= billed <= drawn.liters
  }
}
