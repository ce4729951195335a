// Holds the report to simulated buildings, whose true flows are known.
import random { Rng }
import ./samples { date, days }
import ./worlds { World }

// Some entries fall outside the period.
fn reported(edit world: World, edit rng: Rng) -> Report {
  world.run(edit rng)
  report(world.logbook(days(3, 27)))
}

test "a sound building is never flagged, and its true flows are within the bounds" (seed: u32) {
  var rng = random.new(seed)
  var world = World(edit rng, unmetered_percent: 10, is_plain: seed % 4 == 0)
  if each(false, true) { world.add_sticks(edit rng) }
  found = reported(edit world, edit rng)
  expect found.findings.is_empty()
  world.expect_true(found)
}

test "a leak is never overstated, or placed in sections that don't have it" (seed: u32) {
  var rng = random.new(seed)
  var world = World(edit rng, unmetered_percent: 10, is_plain: seed % 4 == 0)
  if each(false, true) { world.add_sticks(edit rng) }
  for _ in 0..2 {
    world.sections[rng.below(world.sections.size)].leak_rate = rng.below(100_000)
  }

  found = reported(edit world, edit rng)
  world.expect_true(found)
}

test "shutoffs invent no leak, and what a test says of a section is true" (seed: u32) {
  var rng = random.new(seed)
  var world = World(edit rng, unmetered_percent: 30, is_plain: seed % 2 == 0)
  if each(false, true) { world.add_sticks(edit rng) }
  world.sections[rng.below(world.sections.size)].leak_rate = rng.below(2) * rng.below(100_000)
  world.plan_closings(edit rng, 8)
  found = reported(edit world, edit rng)
  world.expect_true(found)

  for shutoff in world.shutoffs.filter(each => verdicts.is_test(each)) {
    book = world.logbook(shutoff.surely_shut())
    for section in verdicts.of_sections(book, shutoff) { world.expect_true_test(section) }
  }
}

// No search can find them all, since a lost meter or a long spell with no readings can explain any.
test "a running toilet's leak of 100 liters an hour is found in nine metered buildings out of ten" {
  is_plain = each(true, false)
  var caught = 0
  for seed in 0..50 {
    var rng = random.new(u64(seed))
    var world = World(edit rng, unmetered_percent: 0, is_plain)
    leaking = rng.below(world.sections.size)
    world.sections[leaking].leak_rate = 100_000
    if not reported(edit world, edit rng).sections[leaking].can_balance { caught += 1 }
  }

  expect caught >= 45
}

// ## Tanks that come and go

test "adding, removing and replacing tanks invents no leak, and keeps the bounds true" (seed: u32) {
  var rng = random.new(seed)
  var world = World(edit rng, unmetered_percent: 10, is_plain: seed % 2 == 0)
  world.sections[rng.below(world.sections.size)].leak_rate = rng.below(2) * rng.below(100_000)
  world.plan_closings(edit rng, 8)
  world.plan_refits(edit rng, 4)
  world.expect_true(reported(edit world, edit rng))

  for shutoff in world.shutoffs.filter(each => verdicts.is_test(each)) {
    book = world.logbook(shutoff.surely_shut())
    for section in verdicts.of_sections(book, shutoff) { world.expect_true_test(section) }
  }
}

test "a period's report and its tests are as if the tanks that weren't there then had never been" (
  seed: u32,
) {
  var rng = random.new(seed)
  var world = World(edit rng, unmetered_percent: 10, is_plain: seed % 2 == 0)
  world.sections[rng.below(world.sections.size)].leak_rate = 100_000
  world.plan_closings(edit rng, 8)
  world.plan_refits(edit rng, 4)
  world.run(edit rng)

  for first in 0..30 by 3 {
    last = first + rng.below(6)
    book = world.logbook(days(first, last + 1))
    var without = copy book
    without.plumbing.tanks.retain(tank => samples.was_in_use(tank, date(first), date(last)))

    expect report(book) == report(without)
    for shutoff in book.shutoffs {
      expect verdicts.of_sections(book, shutoff) == verdicts.of_sections(without, shutoff)
    }
  }
}
