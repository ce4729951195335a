// That the server loads all that bears on a period. These enter a whole logbook through the routes,
// into an empty database, which numbers each kind of row from 1.
import json
import random
import /src/drawn_worlds
import /src/entries { Delivery, Level }
import /src/main { installer, with_server }
import /src/meters { Reading }
import /src/plumbing { Plumbing }
import /src/provisional
import /src/reports
import /src/samples
import /src/share_model
import /src/shares
import /src/shutoffs { Shutoff }
import /src/water_use
import /src/worlds { World }
import ./bodies { TruckBody, level_body, reading_body, tank_body, written }
import ./sites {
  add, add_apartment, add_building, add_pipe, add_section, add_tank, balance_of, send_truck,
  shares_of,
}

with main

fn lay_out(plumbing: Plumbing) {
  path = add_building("Durango 12")
  for each in plumbing.apartments { _ = add_apartment(path, each.name) }
  for each in plumbing.sections { _ = add_section(path, each.name) }
  for tank in plumbing.tanks {
    body = tank_body(tank.name, tank.capacity_liters, tank.tolerance_liters, tank.depth_cm)
    (from, until) = (tank.first_day.map(day => "{day}"), tank.last_day.map(day => "{day}"))
    _ = add_tank(path, tank.section_id, body.with_days(from, until))
  }

  for pipe in plumbing.pipes {
    _ = add_pipe(path, pipe.name, pipe.from_section_id, pipe.to_section_id, pipe.to_apartment_id)
  }
}

fn enter_readings(pipe_id: Int, readings: [Reading]) {
  for at, reading in readings {
    dial = if reading.fitting is some(new) { new.old_meter_liters } else { some(reading.liters) }
    rolled_over = at > 0 and dial is some(liters) and liters < readings[at - 1].liters
    _ = add(
      installer(),
      "/buildings/1/pipes/{pipe_id}/readings",
      reading_body(reading, rolled_over),
    )
  }
}

// The levels go in last first, so that their ids don't put them in order.
fn enter_tanks(levels: [Level], deliveries: [Delivery]) {
  for level in reverse levels {
    body = level_body(written(level.at), level.figure)
    _ = add(installer(), "/buildings/1/tanks/{level.tank_id}/levels", body)
  }

  for truck in deliveries {
    Delivery { liters, bill, tolerance_percent, .. } = truck
    body = TruckBody { at: written(truck.at), liters, bill, tolerance_percent }
    expect send_truck(installer(), "/buildings/1/tanks/{truck.tank_id}", body).status() == 201
  }
}

fn enter_shutoffs(shutoffs: [Shutoff]) {
  for shutoff in shutoffs {
    body = json.object()
      .put("pipe_ids", shutoff.pipe_ids)
      .put("from", shutoff.from.map(at => written(at)))
      .put("until", shutoff.until.map(at => written(at)))
    _ = add(installer(), "/buildings/1/shutoffs", body.finish())
  }
}

fn enter(world: World) {
  lay_out(world.logbook(samples.day(0)).plumbing)
  for fake in world.pipes { enter_readings(fake.pipe.id, fake.readings) }
  enter_tanks(world.levels, world.deliveries)
  enter_shutoffs(world.shutoffs)
}

test "a simulated building's true flows are within the bounds that the server shows" (seed: u32) {
  set_time_limit(2m)
  var rng = random.new(seed)
  var world = World(edit rng, unmetered_percent: 10)
  world.sections[rng.below(world.sections.size)].leak_rate = rng.below(2) * 100_000
  (closings, has_sticks, refits) = each((0, false, 0), (8, false, 0), (8, true, 0), (8, true, 3))
  if has_sticks { world.add_sticks(edit rng) }
  world.plan_closings(edit rng, closings)
  world.plan_refits(edit rng, refits)
  world.run(edit rng)
  firsts = List.filled_by(8, _ => rng.below(30))
  periods = firsts.map(first => samples.days(first, first + 1 + rng.below(30 - first)))

  with_server(() => {
    enter(world)
    for period in periods {
      (shown, from_all) = (balance_of(period), reports.report(world.logbook(period)))
      world.expect_true(shown)
      expect shown.pipes == from_all.pipes
      expect shown.sections.map(each => each.loss) == from_all.sections.map(each => each.loss)
    }

    month = shares_of("2027-01")
    share_model.expect_fair(
      world,
      samples.days(0, 31),
      month.building_liters,
      month.drawn,
      month.trucks,
    )
    expect month.mains_uncounted == share_model.are_mains_uncounted(world, samples.days(0, 31))
  })
}

test "entries at a period's very edges give the same replies as the whole logbook would" (
  seed: u32,
) {
  world = drawn_worlds.crowded(seed, has_shutoffs: each(false, true))
  with_server(() => {
    enter(world)
    for period in [samples.day(29), samples.day(30), samples.day(31), samples.days(29, 33)] {
      expect balance_of(period) == reports.report(world.logbook(period))
    }

    for (month, period) in [("2027-01", samples.days(0, 31)), ("2027-02", samples.days(31, 59))] {
      (shown, book) = (shares_of(month), world.logbook(period))
      usage = water_use.usage(book)
      expect shown.drawn == usage.apartments and shown.building_liters == usage.whole_liters
      expect shown.trucks == water_use.trucks(book).map(truck => shares.split(truck, usage))
      expect shown.is_provisional
        == (provisional.awaits_readings(book)
          or provisional.is_overdrawn(book)
          or share_model.doubts_a_shutoff(world, period))
      expect shown.mains_uncounted == share_model.are_mains_uncounted(world, period)
    }
  })
}

test "readings and shutoffs that are far from a month still decide whether it's provisional" (
  seed: u32,
) {
  world = drawn_worlds.with_one_shutoff(seed)
  with_server(() => {
    enter(world)
    for (month, period) in drawn_worlds.winter() {
      shown = shares_of("{month}")
      expect shown.is_provisional == share_model.is_provisional(world, period)
      expect shown.drawn == water_use.usage(world.logbook(period)).apartments
    }
  })
}
