// Who pays what for a month's trucks, and whether that's final.
import /src/main { with_server }
import ./bodies { TruckBody, dawn, dusk, entry, in_june, shutoff_body, start_of, tank_body }
import ./sites { Site, add_january, add_site, add_tank, send_truck }

with main

fn Site.end_june(self, pipe: Str, liters: Int) {
  expect @read(pipe, start_of("07-01"), liters).status() == 201
}

fn Site.count_june(self, pipe: Str, liters: Int) {
  @fit_usual(pipe, start_of("06-01"), 0)
  @end_june(pipe, liters)
}

// The caretaker and the first apartment's resident have to be shown the same.
fn Site.expect_june(self, liters: Int, pesos: Str, is_provisional: Bool, mains_uncounted: Bool) {
  (all, own) = (@shares("2026-06"), @resident.get("{@path}/my-share?month=2026-06"))
  expect all.json_at("trucks.0.apartments.0.pesos") == pesos and own.json_at("pesos") == pesos
  for reply in [all, own] {
    expect reply.int_at("building_liters") == liters
    expect reply.json_at("is_provisional") == "{is_provisional}"
    expect reply.json_at("mains_uncounted") == "{mains_uncounted}"
  }
}

// ## Dividing a bill

test "a caretaker sees how each truck's bill is divided, and a resident sees their own share" {
  with_server(() => {
    (site, neighbor) = add_january("Durango 12", last_level: 15_000)
    for truck in [
      TruckBody { at: "2027-01-31T23:30:00-06:00", liters: 5_000, bill: 1_000.01 },
      TruckBody { at: "2027-02-01T00:30:00-06:00", liters: 5_000, bill: 900 },
    ] {
      _ = send_truck(site.caretaker, site.cistern, truck)
    }

    shares = site.caretaker.get("{site.path}/shares?month=2027-01")
    expect shares.int_at("building_liters") == 35_000 and shares.int_at("trucks.size") == 2
    expect shares.json_at("trucks.1.apartments.0")
      == `{"apartment_id":1,"liters":1714,"pesos":342.86}`
    expect shares.json_at("trucks.1.apartments.1")
      == `{"apartment_id":2,"liters":857,"pesos":171.43}`
    expect shares.json_at("trucks.1.common") == `{"liters":2429,"pesos":485.72}`

    own = neighbor.resident.get("{site.path}/my-share?month=2027-01")
    expect own.int_at("drawn_liters") == 6_000 and own.int_at("liters") == 1_714 + 857
    expect own.json_at("trucks.0.pesos") == "308.57" and own.json_at("pesos") == "480.00"
    expect own.json_at("is_provisional") == "false"
    expect not own.body.contains("12000") and not own.body.contains("342.86")

    february = neighbor.resident.get("{site.path}/my-share?month=2027-02")
    expect february.int_at("trucks.size") == 1 and february.json_at("is_provisional") == "true"
    expect neighbor.resident.get("{site.path}/my-share").text_at("month") == "2027-03"
    expect neighbor.resident.get("{site.path}/my-share?month=9999-12").status() == 400
    expect neighbor.resident.get("{site.path}/shares").status() == 403
    expect site.caretaker.get("{site.path}/my-share").status() == 403
  })
}

// ## Months whose mains are uncounted

// In June the first apartment draws 10,000 liters, and a truck brings as many for 1,800 pesos.
fn june_site() -> Site {
  site = add_site()
  _ = site.fit(site.flat, start_of("06-01"), 0)
  site.end_june(site.flat, 10_000)
  expect site.deliver("2026-06-10").status() == 201
  site
}

test "with no meter on the mains, the shares await the pump's, and are parts of what it counted" {
  with_server(() => {
    site = june_site()
    _ = site.fit(site.pump, start_of("06-01"), 0)
    site.expect_june(10_000, "1800.00", is_provisional: true, mains_uncounted: true)
    site.end_june(site.pump, 100_000)
    site.expect_june(100_000, "180.00", is_provisional: false, mains_uncounted: true)
    expect site.shares("2026-06").json_at("trucks.0.common.pesos") == "1620.00"
  })
}

test "when nothing counted the water, one apartment can pay for all of it, with a warning" {
  with_server(() => {
    june_site().expect_june(10_000, "1800.00", is_provisional: false, mains_uncounted: true)
  })
}

test "with a meter on the mains the pump's isn't counted, even while theirs awaits a reading" {
  with_server(() => {
    site = june_site()
    for pipe in [site.mains, site.pump] { _ = site.fit(pipe, start_of("06-01"), 0) }
    site.end_june(site.pump, 104_000)
    site.expect_june(10_000, "1800.00", is_provisional: true, mains_uncounted: false)
    site.end_june(site.mains, 90_000)
    site.expect_june(100_000, "180.00", is_provisional: false, mains_uncounted: false)
  })
}

test "a meter on the mains that's replaced unread leaves that month uncounted, and not the next" {
  with_server(() => {
    site = june_site()
    for pipe in [site.mains, site.pump] { _ = site.fit(pipe, start_of("06-01"), 0) }
    _ = site.fit(site.mains, start_of("06-30"), 0)
    site.end_june(site.mains, 3_000)
    site.end_june(site.pump, 100_000)
    site.expect_june(100_000, "180.00", is_provisional: false, mains_uncounted: true)
    expect site.shares("2026-07").json_at("mains_uncounted") == "false"
  })
}

// ## Shut pipes

fn Site.drawn(self, months: [Str]) -> List<Int> {
  months.map(month => @shares(month).int_at("drawn.0.liters"))
}

test "a flat that was shut has its use spread over the rest of the time" {
  with_server(() => {
    site = add_site()
    site.fit_usual(site.flat, start_of("06-01"), 0)
    expect site.read(site.flat, start_of("08-01"), 6_100).status() == 201
    site.count_june(site.mains, 90_000)
    expect site.deliver("2026-06-10").status() == 201
    expect site.drawn(["2026-06", "2026-07"]) == [3_000, 3_100]
    site.expect_june(100_000, "54.00", is_provisional: false, mains_uncounted: false)

    _ = site.shut([site.flat], start_of("06-21"), start_of("07-22"))
    expect site.drawn(["2026-06", "2026-07"]) == [4_066, 2_033]
    site.expect_june(100_000, "73.18", is_provisional: false, mains_uncounted: false)
    expect site.shares("2026-06").json_at("trucks.0.common.pesos") == "1726.82"
  })
}

test "a shutoff moves liters to months that it doesn't touch, and drops none" {
  with_server(() => {
    site = add_site()
    site.fit_usual(site.flat, start_of("04-01"), 0)
    expect site.read(site.flat, start_of("09-01"), 12_400).status() == 201
    _ = site.shut([site.flat], "2026-06-01", "2026-07-01")
    expect site.drawn(["2026-04", "2026-05", "2026-06", "2026-07", "2026-08"])
      == [3_000, 3_100, 100, 3_100, 3_100]
  })
}

test "mains that were shut all month aren't uncounted" {
  has_from = each(true, false)
  with_server(() => {
    site = add_site()
    site.count_june(site.pump, 12_000)
    site.count_june(site.flat, 5_000)
    expect site.deliver("2026-06-10").status() == 201
    site.expect_june(12_000, "750.00", is_provisional: false, mains_uncounted: true)

    _ = site.shut([site.mains], if has_from { "2026-05-20" } else { none }, "2026-07-05")
    site.expect_june(10_000, "900.00", is_provisional: false, mains_uncounted: false)
    expect site.shares("2026-07").json_at("mains_uncounted") == "true"
  })
}

// ## Bills that aren't final

test "a reading with an extra digit doesn't go into a final bill" {
  with_server(() => {
    site = add_site()
    site.count_june(site.add_neighbor().flat, 12_000)
    site.count_june(site.mains, 20_000)
    expect site.deliver("2026-06-10").status() == 201
    site.fit_usual(site.flat, start_of("06-01"), 52_000)
    reading = "{site.path}/readings/{site.read(site.flat, start_of("07-01"), 640_000).int_at("id")}"

    for (dial, whole, pesos, neighbors, is_provisional) in [
      (640_000, 600_000, "1764.00", "36.00", true),
      (122_501, 82_501, "1538.18", "261.81", true),
      (122_500, 82_500, "1538.18", "261.81", false),
      (64_000, 30_000, "720.00", "720.00", false),
    ] {
      expect site.caretaker.put(reading, entry(start_of("07-01"), dial)).status() == 204
      site.expect_june(whole, pesos, is_provisional, mains_uncounted: false)
      expect site.shares("2026-06").json_at("trucks.0.apartments.1.pesos") == neighbors
    }
  })
}

// June and July each have a truck, and 20,000 liters from the mains. The flat's meter is fitted as
// June begins, and its pipe is shut on June 10 with no until. Returns that shutoff too.
fn add_forgotten_shutoff() -> (Site, Text) {
  site = add_site()
  site.count_june(site.mains, 20_000)
  for day in ["08-01", "10-01"] {
    expect site.read(site.mains, start_of(day), 40_000).status() == 201
  }

  for day in ["2026-06-10", "2026-07-10"] { expect site.deliver(day).status() == 201 }

  site.fit_usual(site.flat, start_of("06-01"), 0)
  shutoff = site.shut([site.flat], dusk(), none)
  (site, shutoff)
}

// What the flat pays for each of these months of 2026, with a question mark if that's provisional.
fn Site.bills(self, months: [Str]) -> List<Text> {
  months.map(month => {
    all = @shares("2026-{month}")
    own = @resident.get("{@path}/my-share?month=2026-{month}")
    expect own.json_at("is_provisional") == all.json_at("is_provisional")
    own.json_at("pesos") + if own.json_at("is_provisional") == "true" { "?" } else { "" }
  })
}

test "a shutoff that nobody ended leaves the bills provisional, until it's ended or read again" {
  is_ended = each(true, false)
  with_server(() => {
    (site, shutoff) = add_forgotten_shutoff()
    expect site.read(site.flat, start_of("08-01"), 24_400).status() == 201
    expect site.bills(["05", "06", "07", "09"]) == ["0.00", "1464.00?", "0.00?", "0.00?"]
    if is_ended {
      expect site.caretaker.put(shutoff, shutoff_body([site.flat], dusk(), dawn())).status() == 204
      expect site.bills(["06", "07"]) == ["715.86", "748.08"]
    } else {
      expect site.read(site.flat, start_of("08-02"), 24_400).status() == 201
      expect site.bills(["06", "07", "09"]) == ["1464.00", "0.00", "0.00"]
    }
  })
}

test "a new meter doesn't settle a shutoff that nobody ended, until it's read too" {
  old_liters = each(some(24_400), none)
  with_server(() => {
    (site, _) = add_forgotten_shutoff()
    if old_liters is none {
      expect site.read(site.flat, start_of("08-01"), 24_400).status() == 201
    }

    _ = site.fit(site.flat, start_of("08-05"), 0, old_liters)
    expect site.bills(["06", "09"]) == ["1464.00?", "0.00?"]
    expect site.read(site.flat, start_of("08-06"), 0).status() == 201
    expect site.bills(["06", "09"]) == ["1464.00", "0.00"]
  })
}

test "two shutoffs that touch began when the first did, whichever month is asked for" {
  with_server(() => {
    (site, shutoff) = add_forgotten_shutoff()
    expect site.caretaker.put(shutoff, shutoff_body([site.flat], dusk(), start_of("07-01")))
        .status()
      == 204
    _ = site.shut([site.flat], start_of("07-01"), none)
    expect site.read(site.flat, "2026-07-01T08:00:00-06:00", 24_400).status() == 201
    expect site.bills(["06", "09"]) == ["1464.00?", "0.00?"]
  })
}

test "a pipe that's read within a day of being capped has final bills" {
  at = each("11T08:00", "11T22:00")
  with_server(() => {
    (site, _) = add_forgotten_shutoff()
    expect site.read(site.flat, in_june(at), 24_400).status() == 201
    expect site.bills(["06", "07"]) == ["1464.00", "0.00"]
  })
}

// ## Final bills that can mislead
// README.md warns of each of these.

test "a truck that's sent twice, with no receipt and no idempotency key, is billed twice" {
  with_server(() => {
    site = add_site()
    site.count_june(site.mains, 20_000)
    site.count_june(site.flat, 12_000)
    expect site.deliver(in_june("10T10:00")).status() == 201
    site.expect_june(30_000, "720.00", is_provisional: false, mains_uncounted: false)

    expect site.deliver(in_june("10T10:00")).status() == 201
    june = site.shares("2026-06")
    expect june.int_at("building_liters") == 40_000 and june.int_at("trucks.size") == 2
    for at in [0, 1] {
      expect june.json_at("trucks.{at}.apartments.0.pesos") == "540.00"
      expect june.json_at("trucks.{at}.common.pesos") == "1260.00"
    }

    expect site.bills(["06"]) == ["1080.00"]
  })
}

test "a flat whose meter is replaced unread pays only for what the new one counted" {
  with_server(() => {
    site = add_site()
    expect site.deliver("2026-06-10").status() == 201
    site.count_june(site.mains, 20_000)
    for day in ["06-01", "06-29"] { site.fit_usual(site.flat, start_of(day), 0) }
    site.end_june(site.flat, 800)
    site.expect_june(30_000, "48.00", is_provisional: false, mains_uncounted: false)
    expect site.drawn(["2026-06"]) == [800]
    expect site.shares("2026-06").json_at("trucks.0.common.pesos") == "1752.00"
  })
}

test "a tank that's added in July counts toward June's rule for an extra digit" {
  with_server(() => {
    site = add_site()
    expect site.deliver("2026-06-10").status() == 201
    site.count_june(site.mains, 20_000)
    site.count_june(site.flat, 85_000)
    site.expect_june(85_000, "1800.00", is_provisional: true, mains_uncounted: false)

    new = tank_body("New", 2_500, 50).with_days("2026-07-01", none)
    _ = add_tank(site.path, site.cistern_section_id, new)
    site.expect_june(85_000, "1800.00", is_provisional: false, mains_uncounted: false)
  })
}
