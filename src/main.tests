// These tests run the real server beside an empty database, on a simulated network and clock. The
// clock starts on 2027-03-01.
import json
import random
import sql
import server/access_test { Customer }
import server/db { Schema }
import server/scenarios { anonymous }
import server/test_db
import server/two_worlds
import ./entries { Delivery, Level }
import ./meters { Reading }
import ./plumbing { Plumbing }
import ./samples
import ./shares
import ./shutoffs { Shutoff }
import ./spans { Span }
import ./worlds { World }
import ./scenes/bodies {
  TruckBody, entry, level_body, reading_body, shutoff_body, tank_body, written,
}
import ./scenes/sites {
  Site, add, add_apartment, add_building, add_pipe, add_section, add_site, add_tank, balance_of,
  send_truck, shares_of,
}

with main

// ## Levels in centimeters

test "a tank and its levels from before there were centimeters are shown as they were" {
  old = database.Migrations.steps[..8]  // Up to "create_shutoff".
  rows: List<sql.Sql> = [
    "insert into building (name) values ('Durango 12')",
    "insert into section (building_id, name) values (1, 'Cistern')",
    """
      insert into tank (building_id, name, section_id, capacity_liters, tolerance_liters)
      values (1, 'Cistern', 1, 20000, 100)
      """,
    """
      insert into level (building_id, tank_id, earliest, latest, liters) values
        (1, 1, '2026-06-01T06:00Z', '2026-06-01T06:00Z', 15000),
        (1, 1, '2026-07-01T06:00Z', '2026-07-01T06:00Z', 14000)
      """,
  ]

  test_db.run(main, old, inserts: rows, scene: () => {
    expect installer().get("/buildings/1").json_at("tanks.0.depth_cm") == "null"
    for day in ["from", "until"] {
      expect installer().get("/buildings/1").json_at("tanks.0.{day}") == "null"
    }

    levels = installer().get("/buildings/1/tanks/1/levels")
    expect levels.int_at("items.0.liters") == 14_000 and levels.json_at("items.0.cm") == "null"
    june = installer().get("/buildings/1/balance?from=2026-06-01&to=2026-06-30")
    expect june.json_at("sections.0.loss") == `{"least":800,"most":1200}`
  })
}

// ## What's loaded for a period
// These enter a whole logbook through the routes, into an empty database, which numbers each kind
// of row from 1.

fn lay_out(plumbing: Plumbing) {
  path = add_building("Durango 12")
  for each in plumbing.apartments { _ = add_apartment(path, each.name) }
  for each in plumbing.sections { _ = add_section(path, each.name) }
  for tank in plumbing.tanks {
    body = tank_body(tank.name, tank.capacity_liters, tank.tolerance_liters, tank.depth_cm)
    (from, until) = (tank.first_day.map(day => "{day}"), tank.last_day.map(day => "{day}"))
    _ = add_tank(path, tank.section_id, body.with_days(from, until))
  }

  for pipe in plumbing.pipes {
    _ = add_pipe(path, pipe.name, pipe.from_section_id, pipe.to_section_id, pipe.to_apartment_id)
  }
}

fn enter_readings(pipe_id: Int, readings: [Reading]) {
  for at, reading in readings {
    dial = if reading.fitting is some(new) { new.old_meter_liters } else { some(reading.liters) }
    rolled_over = at > 0 and dial is some(liters) and liters < readings[at - 1].liters
    _ = add(
      installer(),
      "/buildings/1/pipes/{pipe_id}/readings",
      reading_body(reading, rolled_over),
    )
  }
}

// The levels go in last first, so that their ids don't put them in order.
fn enter_tanks(levels: [Level], deliveries: [Delivery]) {
  for level in reverse levels {
    body = level_body(written(level.at), level.figure)
    _ = add(installer(), "/buildings/1/tanks/{level.tank_id}/levels", body)
  }

  for truck in deliveries {
    Delivery { liters, bill, tolerance_percent, .. } = truck
    body = TruckBody { at: written(truck.at), liters, bill, tolerance_percent }
    expect send_truck(installer(), "/buildings/1/tanks/{truck.tank_id}", body).status() == 201
  }
}

fn enter_shutoffs(shutoffs: [Shutoff]) {
  for shutoff in shutoffs {
    body = json.object()
      .put("pipe_ids", shutoff.pipe_ids)
      .put("from", shutoff.from.map(at => written(at)))
      .put("until", shutoff.until.map(at => written(at)))
    _ = add(installer(), "/buildings/1/shutoffs", body.finish())
  }
}

test "a simulated building's true flows are within the bounds that the server shows" (seed: u32) {
  set_time_limit(2m)
  var rng = random.new(seed)
  var world = World(edit rng, unmetered_percent: 10)
  world.sections[rng.below(world.sections.size)].leak_rate = rng.below(2) * 100_000
  (closings, has_sticks, refits) = each((0, false, 0), (8, false, 0), (8, true, 0), (8, true, 3))
  if has_sticks { world.add_sticks(edit rng) }
  world.plan_closings(edit rng, closings)
  world.plan_refits(edit rng, refits)
  world.run(edit rng)
  firsts = List.filled_by(8, _ => rng.below(30))
  periods = firsts.map(first => samples.days(first, first + 1 + rng.below(30 - first)))

  with_server(() => {
    lay_out(world.logbook(periods[0]).plumbing)
    for fake in world.pipes { enter_readings(fake.pipe.id, fake.readings) }
    enter_tanks(world.levels, world.deliveries)
    enter_shutoffs(world.shutoffs)

    for period in periods {
      (shown, from_all) = (balance_of(period), reports.report(world.logbook(period)))
      world.expect_true(shown)
      expect shown.pipes == from_all.pipes
      expect shown.sections.map(each => each.loss) == from_all.sections.map(each => each.loss)
    }

    month = shares_of("2027-01")
    world.expect_fair(samples.days(0, 31), month.building_liters, month.drawn, month.trucks)
    expect month.mains_uncounted == world.are_mains_uncounted(samples.days(0, 31))
  })
}

// The hours around the midnights that begin January 31 and February 1.
const crowded_hours = [-30, -2, -1, 0, 1, 2, 23, 24, 25, 26, 60]

// Returns times that don't overlap, but that often touch each other and those midnights.
fn crowded_times(edit rng: random.Rng) -> List<Span> {
  var times = List<Span>(), at = rng.below(5)
  loop {
    until = at + [0, 0, 1, 1, 2][rng.below(5)]
    if until >= crowded_hours.size { return times }
    times.push_unique(Span {
      earliest: samples.hour(30 * 24 + crowded_hours[at]).earliest,
      latest: samples.hour(30 * 24 + crowded_hours[until]).latest,
    })

    at = until + [0, 0, 1, 2][rng.below(4)]
  }
}

fn crowded_readings(edit rng: random.Rng) -> List<Reading> {
  var readings = List<Reading>()
  for at in crowded_times(edit rng) {
    (dial, old_dial) = (rng.below(100_000), rng.below(100_000))
    readings.push(
      if readings.is_empty() or rng.below(8) == 0 {
        samples.fitted(at, dial)
      } else if rng.below(8) == 0 {
        samples.fitted(at, dial, samples.meter(tolerance: 5), old_dial)
      } else {
        samples.shown(at, dial)
      }
    )
  }

  readings
}

// A cistern with the mains, an apartment and a common tap. Its entries needn't balance.
fn crowded_world(seed: u32, has_shutoffs: Bool) -> World {
  var rng = random.new(seed)
  var world = World { resolutions: [1] }
  world.add_section()
  for _ in 0..2 { world.add_tank(1, 2_500) }
  world.add_pipe(edit rng, none, 1, has_meter: false)
  for _ in 0..2 { world.add_pipe(edit rng, 1, none, has_meter: false) }

  for edit fake in world.pipes { fake.readings = crowded_readings(edit rng) }
  for tank_id in [1, 2] {
    for at in crowded_times(edit rng) {
      world.levels.push(samples.level(tank_id, at, rng.below(2_500)))
    }
  }

  for index, at in crowded_times(edit rng) {
    world.deliveries.push(Delivery { ..samples.truck(at, 1 + rng.below(9_000)), id: index + 1 })
  }

  if has_shutoffs {
    for id in 1..=3 { shut_crowded(edit world, edit rng, id) }
  }

  world
}

// This leaves out any shutoff in which the pipe's meter ran, since the routes refuse those.
fn shut_crowded(edit world: World, edit rng: random.Rng, pipe_id: Int) {
  for time in crowded_times(edit rng).filter(each => not each.is_instant()) {
    from: Span? = if rng.below(8) == 0 { none } else { spans.instant(time.earliest) }
    until: Span? = if from is not none and rng.below(8) == 0 {
      none
    } else {
      spans.instant(time.latest)
    }

    world.shutoffs.push(Shutoff { id: world.shutoffs.size + 1, pipe_ids: [pipe_id], from, until })
    if world.is_refused(pipe_id) { _ = world.shutoffs.pop() }
  }
}

test "entries at a period's very edges give the same replies as the whole logbook would" (
  seed: u32,
) {
  world = crowded_world(seed, has_shutoffs: each(false, true))
  with_server(() => {
    lay_out(world.logbook(samples.day(30)).plumbing)
    for fake in world.pipes { enter_readings(fake.pipe.id, fake.readings) }
    enter_tanks(world.levels, world.deliveries)
    enter_shutoffs(world.shutoffs)

    for period in [samples.day(29), samples.day(30), samples.day(31), samples.days(29, 33)] {
      expect balance_of(period) == reports.report(world.logbook(period))
    }

    for (month, period) in [("2027-01", samples.days(0, 31)), ("2027-02", samples.days(31, 59))] {
      (shown, book) = (shares_of(month), world.logbook(period))
      usage = shares.usage(book)
      expect shown.drawn == usage.apartments and shown.building_liters == usage.whole_liters
      expect shown.trucks == shares.trucks(book).map(truck => shares.split(truck, usage))
      expect shown.is_provisional
        == (shares.awaits_readings(book)
          or shares.is_overdrawn(book)
          or world.doubts_a_shutoff(period))
      expect shown.mains_uncounted == world.are_mains_uncounted(period)
    }
  })
}

test "readings and shutoffs that are far from a month still decide whether it's provisional" (
  seed: u32,
) {
  world = worlds.with_one_shutoff(seed)
  with_server(() => {
    lay_out(world.logbook(samples.day(0)).plumbing)
    for fake in world.pipes { enter_readings(fake.pipe.id, fake.readings) }
    enter_shutoffs(world.shutoffs)
    for (month, period) in worlds.winter() {
      shown = shares_of("{month}")
      expect shown.is_provisional == world.is_provisional(period)
      expect shown.drawn == shares.usage(world.logbook(period)).apartments
    }
  })
}

// ## What a resident can tell

// Fits a meter that counts this much in January. Returns the path of its last reading.
fn Site.count_january(self, pipe: Str, liters: Int) -> Text {
  _ = @fit(pipe, "2027-01-01T00:00:00-06:00", 0)
  "{@path}/readings/{add(@caretaker, "{pipe}/readings", end_of_january(liters))}"
}

fn end_of_january(liters: Int) -> Text { entry("2027-02-01T00:00:00-06:00", liters) }

fn Site.own_january(self) -> Text { "{@path}/my-share?month=2027-01" }

// To save time, this leaves out today's writes. The access test shows that an outsider is refused
// each of them.
fn in_two_worlds(scene: concurrent fn(edit two_worlds.Worlds)) {
  under = "/buildings/:building"
  var writes: List<Text> = ["POST /buildings", "POST {under}/people/:id/token"]
  writes.extend(["PUT {under}/tanks/:id", "PUT {under}/readings/:id", "PUT {under}/shutoffs/:id"])
  for kind in ["apartments", "people", "sections", "tanks", "pipes", "shutoffs"] {
    writes.extend(["POST {under}/{kind}", "DELETE {under}/{kind}/:id"])
  }

  for (part, kind) in [("tanks", "levels"), ("tanks", "deliveries"), ("pipes", "readings")] {
    writes.extend(["POST {under}/{part}/:id/{kind}", "DELETE {under}/{kind}/:id"])
  }

  two_worlds.run(with_server, scene, except: writes.map(route => route[..]))
}

test "a resident can't tell what a neighbor drew, while no more went out than came in" {
  set_time_limit(5m)
  in_two_worlds(worlds => {
    site = add_site()
    neighbor = site.add_neighbor()
    _ = site.deliver("2027-01-15")
    _ = site.count_january(site.mains, 20_000)
    _ = site.count_january(site.flat, 6_000)
    neighbors = site.count_january(neighbor.flat, 12_000)
    _ = worlds.secretly_either(
      owner: neighbor.resident,
      outsiders: [site.resident, anonymous()],
      () => site.caretaker.put(neighbors, end_of_january(0)),
      () => site.caretaker.put(neighbors, end_of_january(24_000)),
    )
    worlds.also_get([site.own_january()])
  })
}

test "when more went out, a resident can't tell how the rest of it was divided" {
  set_time_limit(5m)
  in_two_worlds(worlds => {
    site = add_site()
    neighbor = site.add_neighbor()
    garden = site.add_garden(site.roof_section_id)
    _ = site.deliver("2027-01-15")
    _ = site.count_january(site.flat, 6_000)
    readings = [neighbor.flat, garden].map(pipe => site.count_january(pipe, 0))
    _ = worlds.secretly_either(
      owner: neighbor.resident,
      outsiders: [site.resident],
      () => site.caretaker.put(readings[0], end_of_january(12_000)),
      () => site.caretaker.put(readings[1], end_of_january(12_000)),
    )
    worlds.also_get([site.own_january()])
  })
}

// This is where the rule stops, as README.md says. Leaving `building_liters` out wouldn't help,
// since the resident's part of the bill gives it away.
test "when more went out, a resident can work out what the only other meter counted" {
  with_server(() => {
    site = add_site()
    neighbor = site.add_neighbor()
    _ = site.deliver("2027-01-15")
    _ = site.count_january(site.flat, 6_000)
    _ = site.count_january(neighbor.flat, 12_000)
    own = site.resident.get(site.own_january())
    expect own.int_at("building_liters") - own.int_at("drawn_liters") == 12_000
    expect own.json_at("pesos") == "600.00"
  })
}

test "nobody in another building can tell what a building's meters show" {
  set_time_limit(5m)
  in_two_worlds(worlds => {
    (durango, sonora) = (add_site("Durango 12"), add_site("Sonora 80"))
    for site in [durango, sonora] { _ = site.deliver("2027-01-15") }
    _ = sonora.count_january(sonora.flat, 6_000)
    reading = durango.count_january(durango.mains, 0)
    _ = worlds.secretly(
      owner: durango.caretaker,
      outsiders: [sonora.caretaker, sonora.resident],
      () => durango.caretaker.put(reading, end_of_january(90_000)),
    )
    for site in [durango, sonora] {
      worlds.also_get([site.own_january(), "{site.path}/shares?month=2027-01"])
    }
  })
}

// ## Access

fn set_up_customer(name: Str) -> Customer {
  site = add_site(name, has_depths: false, prefix: "{name} ")
  _ = site.add_neighbor("{name} B")
  garden = add_pipe(site.path, "{name} garden", site.roof_section_id, none)
  _ = site.fit(site.mains, "2027-02-01", 0)
  reading = site.read(site.mains, "2027-02-10", 500).int_at("id")
  _ = site.caretaker.put("{site.path}/readings/{reading}", entry("2027-02-10", 600))
  _ = site.fit(site.mains, "2027-02-15", 0, old_liters: 900)
  _ = site.fit(site.pump, "2027-02-01", 9_999_000)
  rolled = `{"at":"2027-02-10","liters":500,"rolled_over":true}`
  past_zero = add(site.caretaker, "{site.pump}/readings", rolled)
  _ = site.caretaker.put("{site.path}/readings/{past_zero}", rolled)
  _ = site.correct_cistern(depth: 200)
  _ = site.level(site.cistern, "2027-02-20", 9_000)
  _ = site.stick(site.cistern, "2027-03-01", 90)
  for on_day in ["2027-02-20", "2027-03-01"] { _ = site.deliver(on_day) }

  new_tap =
    json.object().put("name", "{name} tap").put("from_section_id", site.cistern_section_id).finish()
  tap = "{site.path}/pipes/{add(installer(), "{site.path}/pipes", new_tap)}"
  _ = site.shut([tap, garden], "2027-01-10", "2027-01-12")
  shutoff = site.shut([tap], "2027-02-19", "2027-02-21")
  _ = site.caretaker.put(shutoff, shutoff_body([tap], "2027-02-19", "2027-02-22"))

  for list in [
    "{site.mains}/readings",
    "{site.cistern}/levels",
    "{site.cistern}/deliveries",
    "{site.path}/shutoffs",
  ] {
    _ = site.caretaker.get("{list}?after={site.caretaker.get("{list}?limit=1").text_at("next")}")
  }

  Customer {
    people: [site.caretaker, site.resident],
    staff: [installer()],
    staff_only: [
      "/leaks",
      "POST /buildings",
      "/buildings/:building/apartments/*",
      "/buildings/:building/people/*",
      "/buildings/:building/sections/*",
      "POST /buildings/:building/tanks",
      "PUT DELETE /buildings/:building/tanks/:id",
      "POST /buildings/:building/pipes",
      "DELETE /buildings/:building/pipes/:id",
    ],
    refused: [(site.resident, "/buildings/:building/* except /buildings/:building/my-share")],
  }
}

// This finds each route by itself, including any that are added later.
test "each route keeps buildings apart, and a resident may only see their share" {
  set_time_limit(10m)
  access_test.run(with_server, set_up_customer)
}
