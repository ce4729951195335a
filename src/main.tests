// These tests run the real server beside an empty database, on a simulated network and clock. The
// clock starts on 2027-03-01.
import json
import random
import sql
import server/access_test { Customer }
import server/db { Schema }
import server/scenarios { anonymous }
import server/test_db
import server/two_worlds
import ./entries { Delivery, Level }
import ./meters { Reading }
import ./plumbing { Plumbing }
import ./samples
import ./shares
import ./shutoffs { Shutoff }
import ./spans { Span }
import ./worlds { World }
import ./scenes/bodies {
  TruckBody, dawn, dusk, entry, in_june, level_body, reading_body, shutoff_body, start_of,
  tank_body, written,
}
import ./scenes/sites {
  Neighbor, Site, add, add_apartment, add_building, add_pipe, add_section, add_site, add_tank,
  balance_of, send_truck, shares_of,
}

with main

// ## Balances and leaks

// Everything but the pump has a meter. In January the mains bring 20,000 liters and a truck 10,000,
// and the apartments and the garden draw 12,000, 6,000 and 2,000. The cistern ends at `last_level`,
// which is 15,000 if nothing is lost. No two meters are read on the same day.
fn add_january(name: Str, last_level: Int) -> (Site, Neighbor) {
  site = add_site(name, cistern_tolerance: 200, has_depths: false)
  neighbor = site.add_neighbor()
  pipes = [site.mains, site.flat, neighbor.flat, site.add_garden(site.roof_section_id)]
  for at, liters in [20_000, 12_000, 6_000, 2_000] {
    _ = site.fit(pipes[at], "2026-12-{20 + at}", 1_000)
    expect site.read(pipes[at], "2027-01-0{2 + at}", 1_000).status() == 201
    expect site.read(pipes[at], "2027-01-{26 + at}", 1_000 + liters).status() == 201
    expect site.read(pipes[at], "2027-02-0{2 + at}", 1_000 + liters).status() == 201
  }

  expect site.deliver("2027-01-15").status() == 201
  expect site.level(site.cistern, "2027-01-01", 5_000).status() == 201
  expect site.level(site.cistern, "2027-01-31", last_level).status() == 201
  (site, neighbor)
}

const january: Str = "from=2027-01-01&to=2027-01-31"

test "a building that balances shows the least and most for each section, and no findings" {
  with_server(() => {
    (site, _) = add_january("Durango 12", last_level: 15_000)
    report = site.caretaker.get("{site.path}/balance?{january}")
    expect report.json_at("findings") == "[]" and report.json_at("sections.0.can_balance") == "true"
    expect report.json_at("sections.0.water_in") == `{"least":29129,"most":30937}`
    expect report.json_at("sections.1.water_out") == `{"least":19603,"most":20412}`
    expect report.json_at("pipes.1.passed") == `{"least":17103,"most":50937}`
    expect installer().get("/leaks").json_at("items") == "[]"

    // Nobody has read the meters since, so there's no telling how much has run.
    expect site.caretaker.get("{site.path}/balance").json_at("sections.0.water_in.most") == "null"
    expect site.resident.get("{site.path}/balance").status() == 403
  })
}

test "the installer gets every building's likely leaks, the largest first" {
  with_server(() => {
    sites = [("Durango 12", 9_000), ("Sonora 80", 15_000), ("Colima 7", 2_000)].map(
      ((name, last_level)) => add_january(name, last_level).0
    )

    leaks = installer().get("/leaks")
    expect leaks.int_at("items.size") == 2 and leaks.text_at("items.0.building.name") == "Colima 7"
    expect leaks.int_at("items.0.finding.sections.size") == 2

    // Of the 6,000 liters lost, the rooftop tank and the levels explain 2,900, and the meters and
    // the truck 1,283.
    expect leaks.int_at("items.1.finding.least_liters") == 1_817
    expect sites[0].caretaker.get("{sites[0].path}/balance").json_at("sections.1.can_balance")
      == "false"
    expect sites[0].caretaker.get("/leaks").status() == 403

    first_page = installer().get("/leaks?limit=2")
    expect first_page.int_at("items.size") == 1
    expect installer().get("/leaks?after={first_page.text_at("next")}").int_at("items.size") == 1
    expect installer().get("/leaks?from=2027-02-01").json_at("items") == "[]"
  })
}

test "a period counts the right meter, however many readings and rollovers came before" {
  with_server(() => {
    site = add_site()
    _ = site.fit(site.mains, "2026-01-01", 7_000_000)
    _ = site.fit(site.mains, "2026-02-01", 5_000_000, old_liters: 8_000_000)
    for (at, liters, rolled_over) in [
      ("2026-06-01", 100, true),
      ("2026-09-01", 9_000_000, false),
      ("2026-12-31", 9_999_000, false),
      ("2027-02-01", 8_799, true),
    ] {
      body =
        json.object().put("at", at).put("liters", liters).put("rolled_over", rolled_over).finish()
      _ = add(site.caretaker, "{site.mains}/readings", body)
    }

    _ = site.read(site.mains, "2027-02-10", 20_000)
    _ = site.fit(site.mains, "2027-02-20", 0)
    report = site.caretaker.get("{site.path}/balance?{january}")
    expect report.json_at("pipes.0.passed") == `{"least":0,"most":10000}`
  })
}

test "a period runs forward, for up to 366 days" {
  with_server(() => {
    for days in [
      "from=2027-02-01&to=2027-01-31", "from=2026-01-01&to=2027-01-02", "to=0000-01-01",
      "to=9999-12-31", "to=soon",
    ] {
      expect installer().get("/leaks?{days}").status() == 400
    }

    expect installer().get("/leaks?from=2026-01-01&to=2027-01-01").status() == 200
  })
}

// ## Shares

test "a caretaker sees how each truck's bill is divided, and a resident sees their own share" {
  with_server(() => {
    (site, neighbor) = add_january("Durango 12", last_level: 15_000)
    for truck in [
      TruckBody { at: "2027-01-31T23:30:00-06:00", liters: 5_000, bill: 1_000.01 },
      TruckBody { at: "2027-02-01T00:30:00-06:00", liters: 5_000, bill: 900 },
    ] {
      _ = send_truck(site.caretaker, site.cistern, truck)
    }

    shares = site.caretaker.get("{site.path}/shares?month=2027-01")
    expect shares.int_at("building_liters") == 35_000 and shares.int_at("trucks.size") == 2
    expect shares.json_at("trucks.1.apartments.0")
      == `{"apartment_id":1,"liters":1714,"pesos":342.86}`
    expect shares.json_at("trucks.1.apartments.1")
      == `{"apartment_id":2,"liters":857,"pesos":171.43}`
    expect shares.json_at("trucks.1.common") == `{"liters":2429,"pesos":485.72}`

    own = neighbor.resident.get("{site.path}/my-share?month=2027-01")
    expect own.int_at("drawn_liters") == 6_000 and own.int_at("liters") == 1_714 + 857
    expect own.json_at("trucks.0.pesos") == "308.57" and own.json_at("pesos") == "480.00"
    expect own.json_at("is_provisional") == "false"
    expect not own.body.contains("12000") and not own.body.contains("342.86")

    february = neighbor.resident.get("{site.path}/my-share?month=2027-02")
    expect february.int_at("trucks.size") == 1 and february.json_at("is_provisional") == "true"
    expect neighbor.resident.get("{site.path}/my-share").text_at("month") == "2027-03"
    expect neighbor.resident.get("{site.path}/my-share?month=9999-12").status() == 400
    expect neighbor.resident.get("{site.path}/shares").status() == 403
    expect site.caretaker.get("{site.path}/my-share").status() == 403
  })
}

// ## Months whose mains are uncounted

// In June the first apartment draws 10,000 liters, and a truck brings as many for 1,800 pesos.
fn june_site() -> Site {
  site = add_site()
  _ = site.fit(site.flat, start_of("06-01"), 0)
  site.end_june(site.flat, 10_000)
  expect site.deliver("2026-06-10").status() == 201
  site
}

fn Site.end_june(self, pipe: Str, liters: Int) {
  expect @read(pipe, start_of("07-01"), liters).status() == 201
}

// The caretaker and the first apartment's resident have to be shown the same.
fn Site.expect_june(self, liters: Int, pesos: Str, is_provisional: Bool, mains_uncounted: Bool) {
  (all, own) = (@shares("2026-06"), @resident.get("{@path}/my-share?month=2026-06"))
  expect all.json_at("trucks.0.apartments.0.pesos") == pesos and own.json_at("pesos") == pesos
  for reply in [all, own] {
    expect reply.int_at("building_liters") == liters
    expect reply.json_at("is_provisional") == "{is_provisional}"
    expect reply.json_at("mains_uncounted") == "{mains_uncounted}"
  }
}

test "with no meter on the mains, the shares await the pump's, and are parts of what it counted" {
  with_server(() => {
    site = june_site()
    _ = site.fit(site.pump, start_of("06-01"), 0)
    site.expect_june(10_000, "1800.00", is_provisional: true, mains_uncounted: true)
    site.end_june(site.pump, 100_000)
    site.expect_june(100_000, "180.00", is_provisional: false, mains_uncounted: true)
    expect site.shares("2026-06").json_at("trucks.0.common.pesos") == "1620.00"
  })
}

test "when nothing counted the water, one apartment can pay for all of it, with a warning" {
  with_server(() => {
    june_site().expect_june(10_000, "1800.00", is_provisional: false, mains_uncounted: true)
  })
}

test "with a meter on the mains the pump's isn't counted, even while theirs awaits a reading" {
  with_server(() => {
    site = june_site()
    for pipe in [site.mains, site.pump] { _ = site.fit(pipe, start_of("06-01"), 0) }
    site.end_june(site.pump, 104_000)
    site.expect_june(10_000, "1800.00", is_provisional: true, mains_uncounted: false)
    site.end_june(site.mains, 90_000)
    site.expect_june(100_000, "180.00", is_provisional: false, mains_uncounted: false)
  })
}

test "a meter on the mains that's replaced unread leaves that month uncounted, and not the next" {
  with_server(() => {
    site = june_site()
    for pipe in [site.mains, site.pump] { _ = site.fit(pipe, start_of("06-01"), 0) }
    _ = site.fit(site.mains, start_of("06-30"), 0)
    site.end_june(site.mains, 3_000)
    site.end_june(site.pump, 100_000)
    site.expect_june(100_000, "180.00", is_provisional: false, mains_uncounted: true)
    expect site.shares("2026-07").json_at("mains_uncounted") == "false"
  })
}

// ## Levels in centimeters

test "a tank and its levels from before there were centimeters are shown as they were" {
  old = database.Migrations.steps[..8]  // Up to "create_shutoff".
  rows: List<sql.Sql> = [
    "insert into building (name) values ('Durango 12')",
    "insert into section (building_id, name) values (1, 'Cistern')",
    """
      insert into tank (building_id, name, section_id, capacity_liters, tolerance_liters)
      values (1, 'Cistern', 1, 20000, 100)
      """,
    """
      insert into level (building_id, tank_id, earliest, latest, liters) values
        (1, 1, '2026-06-01T06:00Z', '2026-06-01T06:00Z', 15000),
        (1, 1, '2026-07-01T06:00Z', '2026-07-01T06:00Z', 14000)
      """,
  ]

  test_db.run(main, old, inserts: rows, scene: () => {
    expect installer().get("/buildings/1").json_at("tanks.0.depth_cm") == "null"
    for day in ["from", "until"] {
      expect installer().get("/buildings/1").json_at("tanks.0.{day}") == "null"
    }

    levels = installer().get("/buildings/1/tanks/1/levels")
    expect levels.int_at("items.0.liters") == 14_000 and levels.json_at("items.0.cm") == "null"
    june = installer().get("/buildings/1/balance?from=2026-06-01&to=2026-06-30")
    expect june.json_at("sections.0.loss") == `{"least":800,"most":1200}`
  })
}

// ## An old leak and a new one

test "June's leak on the roof doesn't hide July's, which can't be pinned on one section" {
  with_server(() => {
    site = add_site()
    site.read_overnight(site.roof_tank, :cm(128), :cm(64))
    _ = site.shut_overnight()
    site.read_overnight(site.cistern, :cm(150), :cm(130), "07-20")
    site.read_overnight(site.roof_tank, :cm(128), :cm(128), "07-20")
    _ = site.shut_overnight("07-20", open: [site.pump])
    expect site.leaks(to: "2026-07-31")
      == [("Cistern and Roof", 1_584, 4_752), ("Roof", 884, 2_652)]
    for at in [0, 1] {
      expect site.balance(to: "2026-07-31").json_at("sections.{at}.can_balance") == "false"
    }
  })
}

test "June's leak in the cistern doesn't hide a smaller one there in July" {
  with_server(() => {
    site = add_site()
    site.read_overnight(site.cistern, :cm(150), :cm(100))
    _ = site.shut_overnight()
    site.read_overnight(site.cistern, :cm(150), :cm(140), "07-20")
    _ = site.shut_overnight("07-20")
    expect site.leaks(to: "2026-07-31") == [("Cistern", 4_700, 14_100), ("Cistern", 700, 2_100)]
  })
}

// ## Buildings with many sections

// Fits a meter on that day of January, and reads it so much higher on that day of each month.
fn Site.count_monthly(self, pipe: Str, day: Str, liters: Int) {
  @fit_usual(pipe, start_of("01-{day}"), 0)
  for n in 1..12 {
    expect @read(pipe, start_of("{(n + 1).zero_pad(2)}-{day}"), n * liters).status() == 201
  }
}

test "fitting a meter on each riser doesn't hide a leak in the roof and the risers" {
  (risers, pumped, to, least) =
    each((8, 100_000, "2026-08-31", 30_573), (6, 80_000, "2026-06-30", 10_521))
  with_server(() => {
    site = add_site()
    expect installer().delete(site.flat).status() == 204
    site.count_monthly(site.pump, "01", pumped)
    inlets = List.filled_by(risers, n => {
      riser = add_section(site.path, "Riser {n}")
      apartment = add_apartment(site.path, "{n}")
      site.count_monthly(add_pipe(site.path, "Flat {n}", riser, none, apartment), "01", 10_000)
      add_pipe(site.path, "Riser {n}", site.roof_section_id, riser)
    })

    zone = "Roof and " + List.filled_by(risers, n => "Riser {n}").join(" and ")
    expect site.leaks(to: to).map(leak => (leak.0, leak.1)) == [(zone, least)]
    for inlet in inlets { site.count_monthly(inlet, "15", 10_000) }
    expect site.leaks(to: to).map(leak => (leak.0, leak.1)) == [(zone, least)]
    expect site.balance(to: to).json_at("sections.1.can_balance") == "false"
  })
}

// ## Shares with shut pipes

fn Site.count_june(self, pipe: Str, liters: Int) {
  @fit_usual(pipe, start_of("06-01"), 0)
  @end_june(pipe, liters)
}

fn Site.drawn(self, months: [Str]) -> List<Int> {
  months.map(month => @shares(month).int_at("drawn.0.liters"))
}

test "a flat that was shut has its use spread over the rest of the time" {
  with_server(() => {
    site = add_site()
    site.fit_usual(site.flat, start_of("06-01"), 0)
    expect site.read(site.flat, start_of("08-01"), 6_100).status() == 201
    site.count_june(site.mains, 90_000)
    expect site.deliver("2026-06-10").status() == 201
    expect site.drawn(["2026-06", "2026-07"]) == [3_000, 3_100]
    site.expect_june(100_000, "54.00", is_provisional: false, mains_uncounted: false)

    _ = site.shut([site.flat], start_of("06-21"), start_of("07-22"))
    expect site.drawn(["2026-06", "2026-07"]) == [4_066, 2_033]
    site.expect_june(100_000, "73.18", is_provisional: false, mains_uncounted: false)
    expect site.shares("2026-06").json_at("trucks.0.common.pesos") == "1726.82"
  })
}

test "a shutoff moves liters to months that it doesn't touch, and drops none" {
  with_server(() => {
    site = add_site()
    site.fit_usual(site.flat, start_of("04-01"), 0)
    expect site.read(site.flat, start_of("09-01"), 12_400).status() == 201
    _ = site.shut([site.flat], "2026-06-01", "2026-07-01")
    expect site.drawn(["2026-04", "2026-05", "2026-06", "2026-07", "2026-08"])
      == [3_000, 3_100, 100, 3_100, 3_100]
  })
}

test "mains that were shut all month aren't uncounted" {
  has_from = each(true, false)
  with_server(() => {
    site = add_site()
    site.count_june(site.pump, 12_000)
    site.count_june(site.flat, 5_000)
    expect site.deliver("2026-06-10").status() == 201
    site.expect_june(12_000, "750.00", is_provisional: false, mains_uncounted: true)

    _ = site.shut([site.mains], if has_from { "2026-05-20" } else { none }, "2026-07-05")
    site.expect_june(10_000, "900.00", is_provisional: false, mains_uncounted: false)
    expect site.shares("2026-07").json_at("mains_uncounted") == "true"
  })
}

// ## Bills that aren't final

test "a reading with an extra digit doesn't go into a final bill" {
  with_server(() => {
    site = add_site()
    site.count_june(site.add_neighbor().flat, 12_000)
    site.count_june(site.mains, 20_000)
    expect site.deliver("2026-06-10").status() == 201
    site.fit_usual(site.flat, start_of("06-01"), 52_000)
    reading = "{site.path}/readings/{site.read(site.flat, start_of("07-01"), 640_000).int_at("id")}"

    for (dial, whole, pesos, neighbors, is_provisional) in [
      (640_000, 600_000, "1764.00", "36.00", true),
      (122_501, 82_501, "1538.18", "261.81", true),
      (122_500, 82_500, "1538.18", "261.81", false),
      (64_000, 30_000, "720.00", "720.00", false),
    ] {
      expect site.caretaker.put(reading, entry(start_of("07-01"), dial)).status() == 204
      site.expect_june(whole, pesos, is_provisional, mains_uncounted: false)
      expect site.shares("2026-06").json_at("trucks.0.apartments.1.pesos") == neighbors
    }
  })
}

// June and July each have a truck, and 20,000 liters from the mains. The flat's meter is fitted as
// June begins, and its pipe is shut on June 10 with no until. Returns that shutoff too.
fn add_forgotten_shutoff() -> (Site, Text) {
  site = add_site()
  site.count_june(site.mains, 20_000)
  for day in ["08-01", "10-01"] {
    expect site.read(site.mains, start_of(day), 40_000).status() == 201
  }

  for day in ["2026-06-10", "2026-07-10"] { expect site.deliver(day).status() == 201 }

  site.fit_usual(site.flat, start_of("06-01"), 0)
  shutoff = site.shut([site.flat], dusk(), none)
  (site, shutoff)
}

// What the flat pays for each of these months of 2026, with a question mark if that's provisional.
fn Site.bills(self, months: [Str]) -> List<Text> {
  months.map(month => {
    all = @shares("2026-{month}")
    own = @resident.get("{@path}/my-share?month=2026-{month}")
    expect own.json_at("is_provisional") == all.json_at("is_provisional")
    own.json_at("pesos") + if own.json_at("is_provisional") == "true" { "?" } else { "" }
  })
}

test "a shutoff that nobody ended leaves the bills provisional, until it's ended or read again" {
  is_ended = each(true, false)
  with_server(() => {
    (site, shutoff) = add_forgotten_shutoff()
    expect site.read(site.flat, start_of("08-01"), 24_400).status() == 201
    expect site.bills(["05", "06", "07", "09"]) == ["0.00", "1464.00?", "0.00?", "0.00?"]
    if is_ended {
      expect site.caretaker.put(shutoff, shutoff_body([site.flat], dusk(), dawn())).status() == 204
      expect site.bills(["06", "07"]) == ["715.86", "748.08"]
    } else {
      expect site.read(site.flat, start_of("08-02"), 24_400).status() == 201
      expect site.bills(["06", "07", "09"]) == ["1464.00", "0.00", "0.00"]
    }
  })
}

test "a new meter doesn't settle a shutoff that nobody ended, until it's read too" {
  old_liters = each(some(24_400), none)
  with_server(() => {
    (site, _) = add_forgotten_shutoff()
    if old_liters is none {
      expect site.read(site.flat, start_of("08-01"), 24_400).status() == 201
    }

    _ = site.fit(site.flat, start_of("08-05"), 0, old_liters)
    expect site.bills(["06", "09"]) == ["1464.00?", "0.00?"]
    expect site.read(site.flat, start_of("08-06"), 0).status() == 201
    expect site.bills(["06", "09"]) == ["1464.00", "0.00"]
  })
}

test "two shutoffs that touch began when the first did, whichever month is asked for" {
  with_server(() => {
    (site, shutoff) = add_forgotten_shutoff()
    expect site.caretaker.put(shutoff, shutoff_body([site.flat], dusk(), start_of("07-01")))
        .status()
      == 204
    _ = site.shut([site.flat], start_of("07-01"), none)
    expect site.read(site.flat, "2026-07-01T08:00:00-06:00", 24_400).status() == 201
    expect site.bills(["06", "09"]) == ["1464.00?", "0.00?"]
  })
}

test "a pipe that's read within a day of being capped has final bills" {
  at = each("11T08:00", "11T22:00")
  with_server(() => {
    (site, _) = add_forgotten_shutoff()
    expect site.read(site.flat, in_june(at), 24_400).status() == 201
    expect site.bills(["06", "07"]) == ["1464.00", "0.00"]
  })
}

// ## What's loaded for a period
// These enter a whole logbook through the routes, into an empty database, which numbers each kind
// of row from 1.

fn lay_out(plumbing: Plumbing) {
  path = add_building("Durango 12")
  for each in plumbing.apartments { _ = add_apartment(path, each.name) }
  for each in plumbing.sections { _ = add_section(path, each.name) }
  for tank in plumbing.tanks {
    body = tank_body(tank.name, tank.capacity_liters, tank.tolerance_liters, tank.depth_cm)
    (from, until) = (tank.first_day.map(day => "{day}"), tank.last_day.map(day => "{day}"))
    _ = add_tank(path, tank.section_id, body.with_days(from, until))
  }

  for pipe in plumbing.pipes {
    _ = add_pipe(path, pipe.name, pipe.from_section_id, pipe.to_section_id, pipe.to_apartment_id)
  }
}

fn enter_readings(pipe_id: Int, readings: [Reading]) {
  for at, reading in readings {
    dial = if reading.fitting is some(new) { new.old_meter_liters } else { some(reading.liters) }
    rolled_over = at > 0 and dial is some(liters) and liters < readings[at - 1].liters
    _ = add(
      installer(),
      "/buildings/1/pipes/{pipe_id}/readings",
      reading_body(reading, rolled_over),
    )
  }
}

// The levels go in last first, so that their ids don't put them in order.
fn enter_tanks(levels: [Level], deliveries: [Delivery]) {
  for level in reverse levels {
    body = level_body(written(level.at), level.figure)
    _ = add(installer(), "/buildings/1/tanks/{level.tank_id}/levels", body)
  }

  for truck in deliveries {
    Delivery { liters, bill, tolerance_percent, .. } = truck
    body = TruckBody { at: written(truck.at), liters, bill, tolerance_percent }
    expect send_truck(installer(), "/buildings/1/tanks/{truck.tank_id}", body).status() == 201
  }
}

fn enter_shutoffs(shutoffs: [Shutoff]) {
  for shutoff in shutoffs {
    body = json.object()
      .put("pipe_ids", shutoff.pipe_ids)
      .put("from", shutoff.from.map(at => written(at)))
      .put("until", shutoff.until.map(at => written(at)))
    _ = add(installer(), "/buildings/1/shutoffs", body.finish())
  }
}

test "a simulated building's true flows are within the bounds that the server shows" (seed: u32) {
  set_time_limit(2m)
  var rng = random.new(seed)
  var world = World(edit rng, unmetered_percent: 10)
  world.sections[rng.below(world.sections.size)].leak_rate = rng.below(2) * 100_000
  (closings, has_sticks, refits) = each((0, false, 0), (8, false, 0), (8, true, 0), (8, true, 3))
  if has_sticks { world.add_sticks(edit rng) }
  world.plan_closings(edit rng, closings)
  world.plan_refits(edit rng, refits)
  world.run(edit rng)
  firsts = List.filled_by(8, _ => rng.below(30))
  periods = firsts.map(first => samples.days(first, first + 1 + rng.below(30 - first)))

  with_server(() => {
    lay_out(world.logbook(periods[0]).plumbing)
    for fake in world.pipes { enter_readings(fake.pipe.id, fake.readings) }
    enter_tanks(world.levels, world.deliveries)
    enter_shutoffs(world.shutoffs)

    for period in periods {
      (shown, from_all) = (balance_of(period), reports.report(world.logbook(period)))
      world.expect_true(shown)
      expect shown.pipes == from_all.pipes
      expect shown.sections.map(each => each.loss) == from_all.sections.map(each => each.loss)
    }

    month = shares_of("2027-01")
    world.expect_fair(samples.days(0, 31), month.building_liters, month.drawn, month.trucks)
    expect month.mains_uncounted == world.are_mains_uncounted(samples.days(0, 31))
  })
}

// The hours around the midnights that begin January 31 and February 1.
const crowded_hours = [-30, -2, -1, 0, 1, 2, 23, 24, 25, 26, 60]

// Returns times that don't overlap, but that often touch each other and those midnights.
fn crowded_times(edit rng: random.Rng) -> List<Span> {
  var times = List<Span>(), at = rng.below(5)
  loop {
    until = at + [0, 0, 1, 1, 2][rng.below(5)]
    if until >= crowded_hours.size { return times }
    times.push_unique(Span {
      earliest: samples.hour(30 * 24 + crowded_hours[at]).earliest,
      latest: samples.hour(30 * 24 + crowded_hours[until]).latest,
    })

    at = until + [0, 0, 1, 2][rng.below(4)]
  }
}

fn crowded_readings(edit rng: random.Rng) -> List<Reading> {
  var readings = List<Reading>()
  for at in crowded_times(edit rng) {
    (dial, old_dial) = (rng.below(100_000), rng.below(100_000))
    readings.push(
      if readings.is_empty() or rng.below(8) == 0 {
        samples.fitted(at, dial)
      } else if rng.below(8) == 0 {
        samples.fitted(at, dial, samples.meter(tolerance: 5), old_dial)
      } else {
        samples.shown(at, dial)
      }
    )
  }

  readings
}

// A cistern with the mains, an apartment and a common tap. Its entries needn't balance.
fn crowded_world(seed: u32, has_shutoffs: Bool) -> World {
  var rng = random.new(seed)
  var world = World { resolutions: [1] }
  world.add_section()
  for _ in 0..2 { world.add_tank(1, 2_500) }
  world.add_pipe(edit rng, none, 1, has_meter: false)
  for _ in 0..2 { world.add_pipe(edit rng, 1, none, has_meter: false) }

  for edit fake in world.pipes { fake.readings = crowded_readings(edit rng) }
  for tank_id in [1, 2] {
    for at in crowded_times(edit rng) {
      world.levels.push(samples.level(tank_id, at, rng.below(2_500)))
    }
  }

  for index, at in crowded_times(edit rng) {
    world.deliveries.push(Delivery { ..samples.truck(at, 1 + rng.below(9_000)), id: index + 1 })
  }

  if has_shutoffs {
    for id in 1..=3 { shut_crowded(edit world, edit rng, id) }
  }

  world
}

// This leaves out any shutoff in which the pipe's meter ran, since the routes refuse those.
fn shut_crowded(edit world: World, edit rng: random.Rng, pipe_id: Int) {
  for time in crowded_times(edit rng).filter(each => not each.is_instant()) {
    from: Span? = if rng.below(8) == 0 { none } else { spans.instant(time.earliest) }
    until: Span? = if from is not none and rng.below(8) == 0 {
      none
    } else {
      spans.instant(time.latest)
    }

    world.shutoffs.push(Shutoff { id: world.shutoffs.size + 1, pipe_ids: [pipe_id], from, until })
    if world.is_refused(pipe_id) { _ = world.shutoffs.pop() }
  }
}

test "entries at a period's very edges give the same replies as the whole logbook would" (
  seed: u32,
) {
  world = crowded_world(seed, has_shutoffs: each(false, true))
  with_server(() => {
    lay_out(world.logbook(samples.day(30)).plumbing)
    for fake in world.pipes { enter_readings(fake.pipe.id, fake.readings) }
    enter_tanks(world.levels, world.deliveries)
    enter_shutoffs(world.shutoffs)

    for period in [samples.day(29), samples.day(30), samples.day(31), samples.days(29, 33)] {
      expect balance_of(period) == reports.report(world.logbook(period))
    }

    for (month, period) in [("2027-01", samples.days(0, 31)), ("2027-02", samples.days(31, 59))] {
      (shown, book) = (shares_of(month), world.logbook(period))
      usage = shares.usage(book)
      expect shown.drawn == usage.apartments and shown.building_liters == usage.whole_liters
      expect shown.trucks == shares.trucks(book).map(truck => shares.split(truck, usage))
      expect shown.is_provisional
        == (shares.awaits_readings(book)
          or shares.is_overdrawn(book)
          or world.doubts_a_shutoff(period))
      expect shown.mains_uncounted == world.are_mains_uncounted(period)
    }
  })
}

test "readings and shutoffs that are far from a month still decide whether it's provisional" (
  seed: u32,
) {
  world = worlds.with_one_shutoff(seed)
  with_server(() => {
    lay_out(world.logbook(samples.day(0)).plumbing)
    for fake in world.pipes { enter_readings(fake.pipe.id, fake.readings) }
    enter_shutoffs(world.shutoffs)
    for (month, period) in worlds.winter() {
      shown = shares_of("{month}")
      expect shown.is_provisional == world.is_provisional(period)
      expect shown.drawn == shares.usage(world.logbook(period)).apartments
    }
  })
}

// ## What a resident can tell

// Fits a meter that counts this much in January. Returns the path of its last reading.
fn Site.count_january(self, pipe: Str, liters: Int) -> Text {
  _ = @fit(pipe, "2027-01-01T00:00:00-06:00", 0)
  "{@path}/readings/{add(@caretaker, "{pipe}/readings", end_of_january(liters))}"
}

fn end_of_january(liters: Int) -> Text { entry("2027-02-01T00:00:00-06:00", liters) }

fn Site.own_january(self) -> Text { "{@path}/my-share?month=2027-01" }

// To save time, this leaves out today's writes. The access test shows that an outsider is refused
// each of them.
fn in_two_worlds(scene: concurrent fn(edit two_worlds.Worlds)) {
  under = "/buildings/:building"
  var writes: List<Text> = ["POST /buildings", "POST {under}/people/:id/token"]
  writes.extend(["PUT {under}/tanks/:id", "PUT {under}/readings/:id", "PUT {under}/shutoffs/:id"])
  for kind in ["apartments", "people", "sections", "tanks", "pipes", "shutoffs"] {
    writes.extend(["POST {under}/{kind}", "DELETE {under}/{kind}/:id"])
  }

  for (part, kind) in [("tanks", "levels"), ("tanks", "deliveries"), ("pipes", "readings")] {
    writes.extend(["POST {under}/{part}/:id/{kind}", "DELETE {under}/{kind}/:id"])
  }

  two_worlds.run(with_server, scene, except: writes.map(route => route[..]))
}

test "a resident can't tell what a neighbor drew, while no more went out than came in" {
  set_time_limit(5m)
  in_two_worlds(worlds => {
    site = add_site()
    neighbor = site.add_neighbor()
    _ = site.deliver("2027-01-15")
    _ = site.count_january(site.mains, 20_000)
    _ = site.count_january(site.flat, 6_000)
    neighbors = site.count_january(neighbor.flat, 12_000)
    _ = worlds.secretly_either(
      owner: neighbor.resident,
      outsiders: [site.resident, anonymous()],
      () => site.caretaker.put(neighbors, end_of_january(0)),
      () => site.caretaker.put(neighbors, end_of_january(24_000)),
    )
    worlds.also_get([site.own_january()])
  })
}

test "when more went out, a resident can't tell how the rest of it was divided" {
  set_time_limit(5m)
  in_two_worlds(worlds => {
    site = add_site()
    neighbor = site.add_neighbor()
    garden = site.add_garden(site.roof_section_id)
    _ = site.deliver("2027-01-15")
    _ = site.count_january(site.flat, 6_000)
    readings = [neighbor.flat, garden].map(pipe => site.count_january(pipe, 0))
    _ = worlds.secretly_either(
      owner: neighbor.resident,
      outsiders: [site.resident],
      () => site.caretaker.put(readings[0], end_of_january(12_000)),
      () => site.caretaker.put(readings[1], end_of_january(12_000)),
    )
    worlds.also_get([site.own_january()])
  })
}

// This is where the rule stops, as README.md says. Leaving `building_liters` out wouldn't help,
// since the resident's part of the bill gives it away.
test "when more went out, a resident can work out what the only other meter counted" {
  with_server(() => {
    site = add_site()
    neighbor = site.add_neighbor()
    _ = site.deliver("2027-01-15")
    _ = site.count_january(site.flat, 6_000)
    _ = site.count_january(neighbor.flat, 12_000)
    own = site.resident.get(site.own_january())
    expect own.int_at("building_liters") - own.int_at("drawn_liters") == 12_000
    expect own.json_at("pesos") == "600.00"
  })
}

test "nobody in another building can tell what a building's meters show" {
  set_time_limit(5m)
  in_two_worlds(worlds => {
    (durango, sonora) = (add_site("Durango 12"), add_site("Sonora 80"))
    for site in [durango, sonora] { _ = site.deliver("2027-01-15") }
    _ = sonora.count_january(sonora.flat, 6_000)
    reading = durango.count_january(durango.mains, 0)
    _ = worlds.secretly(
      owner: durango.caretaker,
      outsiders: [sonora.caretaker, sonora.resident],
      () => durango.caretaker.put(reading, end_of_january(90_000)),
    )
    for site in [durango, sonora] {
      worlds.also_get([site.own_january(), "{site.path}/shares?month=2027-01"])
    }
  })
}

// ## Access

fn set_up_customer(name: Str) -> Customer {
  site = add_site(name, has_depths: false, prefix: "{name} ")
  _ = site.add_neighbor("{name} B")
  garden = add_pipe(site.path, "{name} garden", site.roof_section_id, none)
  _ = site.fit(site.mains, "2027-02-01", 0)
  reading = site.read(site.mains, "2027-02-10", 500).int_at("id")
  _ = site.caretaker.put("{site.path}/readings/{reading}", entry("2027-02-10", 600))
  _ = site.fit(site.mains, "2027-02-15", 0, old_liters: 900)
  _ = site.fit(site.pump, "2027-02-01", 9_999_000)
  rolled = `{"at":"2027-02-10","liters":500,"rolled_over":true}`
  past_zero = add(site.caretaker, "{site.pump}/readings", rolled)
  _ = site.caretaker.put("{site.path}/readings/{past_zero}", rolled)
  _ = site.correct_cistern(depth: 200)
  _ = site.level(site.cistern, "2027-02-20", 9_000)
  _ = site.stick(site.cistern, "2027-03-01", 90)
  for on_day in ["2027-02-20", "2027-03-01"] { _ = site.deliver(on_day) }

  new_tap =
    json.object().put("name", "{name} tap").put("from_section_id", site.cistern_section_id).finish()
  tap = "{site.path}/pipes/{add(installer(), "{site.path}/pipes", new_tap)}"
  _ = site.shut([tap, garden], "2027-01-10", "2027-01-12")
  shutoff = site.shut([tap], "2027-02-19", "2027-02-21")
  _ = site.caretaker.put(shutoff, shutoff_body([tap], "2027-02-19", "2027-02-22"))

  for list in [
    "{site.mains}/readings",
    "{site.cistern}/levels",
    "{site.cistern}/deliveries",
    "{site.path}/shutoffs",
  ] {
    _ = site.caretaker.get("{list}?after={site.caretaker.get("{list}?limit=1").text_at("next")}")
  }

  Customer {
    people: [site.caretaker, site.resident],
    staff: [installer()],
    staff_only: [
      "/leaks",
      "POST /buildings",
      "/buildings/:building/apartments/*",
      "/buildings/:building/people/*",
      "/buildings/:building/sections/*",
      "POST /buildings/:building/tanks",
      "PUT DELETE /buildings/:building/tanks/:id",
      "POST /buildings/:building/pipes",
      "DELETE /buildings/:building/pipes/:id",
    ],
    refused: [(site.resident, "/buildings/:building/* except /buildings/:building/my-share")],
  }
}

// This finds each route by itself, including any that are added later.
test "each route keeps buildings apart, and a resident may only see their share" {
  set_time_limit(10m)
  access_test.run(with_server, set_up_customer)
}
