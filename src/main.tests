// These tests run the real server beside an empty database, on a simulated network and clock. The
// clock starts on 2027-03-01.
import json { Json }
import keys { FakeKeys }
import random
import sql
import tasks
import time
import server/access_test { Customer }
import server/db { Schema }
import server/scenarios { Reply, TestClient, anonymous, as_user }
import server/test_db
import server/two_worlds
import ./changes { Change, Model }
import ./entries { Delivery, Figure, Level }
import ./meters { Reading }
import ./plumbing { Plumbing }
import ./samples
import ./shares
import ./shutoffs { Shutoff }
import ./spans { Span }
import ./worlds { World }
import ./scenes/bodies {
  TruckBody, dawn, dusk, entry, fitting, in_june, level_body, reading_body, shutoff_body, start_of,
  tank_body, written,
}
import ./scenes/sites {
  Neighbor, Site, add, add_apartment, add_building, add_pipe, add_section, add_site, add_tank,
  balance_of, expect_conflict, send_truck, shares_of,
}

with main

// ## Meters

test "a lower reading is refused unless the dial rolled over or the meter was replaced" {
  with_server(() => {
    site = add_site()
    expect site.read(site.mains, "2027-01-01", 5).text_at("code") == "no_meter"
    _ = site.fit(site.mains, "2027-01-01", 9_990_000)
    expect site.read(site.mains, "2027-01-01", 9_990_001).text_at("code") == "order_unknown"
    expect site.read(site.mains, "2027-01-10", 10_000_000).text_at("code") == "beyond_dial"
    expect site.read(site.mains, "2027-01-10", 4_000).text_at("code") == "runs_backward"

    rolled = `{"at":"2027-01-10","liters":4000,"rolled_over":true}`
    expect site.caretaker.post("{site.mains}/readings", rolled).status() == 201
    _ = site.fit(site.mains, "2027-01-20", 0, old_liters: 9_000)
    expect site.read(site.mains, "2027-01-30", 700).status() == 201

    listed = site.caretaker.get("{site.mains}/readings?limit=2")
    expect listed.int_at("items.1.fitting.old_meter_liters") == 9_000
    rest = site.caretaker.get("{site.mains}/readings?after={listed.text_at("next")}")
    expect rest.int_at("items.0.liters") == 4_000
  })
}

test "a reading that says rolled_over is refused unless the dial falls before it or after" {
  with_server(() => {
    site = add_site()
    path = "{site.flat}/readings"
    meter = `{"serial":"M-1","rolls_over_at_liters":10000,"resolution_liters":1}`
    _ = add(
      site.caretaker,
      path,
      `{"at":"2026-06-01","liters":2000,"fitting":{"meter":` + meter + "}}",
    )

    whole_turn = `{"at":"2026-06-21","liters":3000,"rolled_over":true}`
    refused = site.caretaker.post(path, whole_turn)
    expect_conflict(refused, "no_rollover")
    expect refused.contains("a whole turn as a meter replaced unread")
    expect site.caretaker.get(path).int_at("items.size") == 1

    id = add(site.caretaker, path, entry("2026-06-21", 3_000))
    expect_conflict(site.caretaker.put("{site.path}/readings/{id}", whole_turn), "no_rollover")
    _ = add(site.caretaker, path, `{"at":"2026-06-10","liters":9500,"rolled_over":true}`)
  })
}

test "any other fault in a reading is reported before a rollover that doesn't show" {
  with_server(() => {
    site = add_site()
    _ = site.fit(site.mains, "2027-01-05", 0)
    for (body, code) in [
      (`{"at":"2027-01-01","liters":5,"rolled_over":true}`, "no_meter"),
      (`{"at":"2027-01-05","liters":5,"rolled_over":true}`, "order_unknown"),
      (`{"at":"2027-01-10","liters":10000000,"rolled_over":true}`, "beyond_dial"),
    ] {
      expect_conflict(site.caretaker.post("{site.mains}/readings", body), code)
    }
  })
}

test "a reading can be corrected or taken back, if the rest still make sense" {
  with_server(() => {
    site = add_site()
    first = "{site.path}/readings/{site.fit(site.mains, "2027-01-01", 5_000)}"
    slip = "{site.path}/readings/{site.read(site.mains, "2027-01-05", 60_000).int_at("id")}"
    expect site.read(site.mains, "2027-01-10", 7_000).status() == 409
    expect site.caretaker.put(slip, entry("2027-01-05", 600)).text_at("code") == "runs_backward"
    expect site.caretaker.put(slip, entry("2027-01-05", 6_000)).status() == 204
    expect site.read(site.mains, "2027-01-10", 7_000).status() == 201

    second = "{site.path}/readings/{site.fit(site.mains, "2027-01-20", 0)}"
    _ = site.read(site.mains, "2027-01-30", 700)
    expect site.caretaker.delete(second).text_at("code") == "runs_backward"
    expect site.caretaker.delete(first).text_at("code") == "no_meter"
    expect site.caretaker.put(first, fitting("2026-12-31", 4_000)).status() == 204
    expect site.caretaker.delete(slip).status() == 204
    expect site.caretaker.get("{site.mains}/readings").int_at("items.3.liters") == 4_000
  })
}

test "readings that are under a millisecond apart don't spoil the balance" {
  with_server(() => {
    site = add_site()
    _ = site.fit(site.mains, "2027-01-10T12:00:00.0001Z", 0)
    expect site.read(site.mains, "2027-01-10T12:00:00.0001004Z", 1).status() == 409
    expect site.read(site.mains, "2027-01-10T12:00:00.0002Z", 1).status() == 201
    expect site.caretaker.get("{site.path}/balance").status() == 200
  })
}

test "two readings that are entered at once can't make a meter run backward together" {
  with_server(() => {
    site = add_site()
    _ = site.fit(site.mains, "2027-01-01", 0)
    bodies = [entry("2027-01-10", 900), entry("2027-01-20", 800)]
    clients = [site.caretaker, installer()]
    statuses = simulate(only: [], () => {
      tasks.map_index(2, i => clients[i].post("{site.mains}/readings", bodies[i]).status())
    })

    expect statuses.sorted() == [201, 409]
  })
}

// ## Balances and leaks

// Everything but the pump has a meter. In January the mains bring 20,000 liters and a truck 10,000,
// and the apartments and the garden draw 12,000, 6,000 and 2,000. The cistern ends at `last_level`,
// which is 15,000 if nothing is lost. No two meters are read on the same day.
fn add_january(name: Str, last_level: Int) -> (Site, Neighbor) {
  site = add_site(name, cistern_tolerance: 200, has_depths: false)
  neighbor = site.add_neighbor()
  pipes = [site.mains, site.flat, neighbor.flat, site.add_garden(site.roof_section_id)]
  for at, liters in [20_000, 12_000, 6_000, 2_000] {
    _ = site.fit(pipes[at], "2026-12-{20 + at}", 1_000)
    expect site.read(pipes[at], "2027-01-0{2 + at}", 1_000).status() == 201
    expect site.read(pipes[at], "2027-01-{26 + at}", 1_000 + liters).status() == 201
    expect site.read(pipes[at], "2027-02-0{2 + at}", 1_000 + liters).status() == 201
  }

  expect site.deliver("2027-01-15").status() == 201
  expect site.level(site.cistern, "2027-01-01", 5_000).status() == 201
  expect site.level(site.cistern, "2027-01-31", last_level).status() == 201
  (site, neighbor)
}

const january: Str = "from=2027-01-01&to=2027-01-31"

test "a building that balances shows the least and most for each section, and no findings" {
  with_server(() => {
    (site, _) = add_january("Durango 12", last_level: 15_000)
    report = site.caretaker.get("{site.path}/balance?{january}")
    expect report.json_at("findings") == "[]" and report.json_at("sections.0.can_balance") == "true"
    expect report.json_at("sections.0.water_in") == `{"least":29129,"most":30937}`
    expect report.json_at("sections.1.water_out") == `{"least":19603,"most":20412}`
    expect report.json_at("pipes.1.passed") == `{"least":17103,"most":50937}`
    expect installer().get("/leaks").json_at("items") == "[]"

    // Nobody has read the meters since, so there's no telling how much has run.
    expect site.caretaker.get("{site.path}/balance").json_at("sections.0.water_in.most") == "null"
    expect site.resident.get("{site.path}/balance").status() == 403
  })
}

test "the installer gets every building's likely leaks, the largest first" {
  with_server(() => {
    sites = [("Durango 12", 9_000), ("Sonora 80", 15_000), ("Colima 7", 2_000)].map(
      ((name, last_level)) => add_january(name, last_level).0
    )

    leaks = installer().get("/leaks")
    expect leaks.int_at("items.size") == 2 and leaks.text_at("items.0.building.name") == "Colima 7"
    expect leaks.int_at("items.0.finding.sections.size") == 2

    // Of the 6,000 liters lost, the rooftop tank and the levels explain 2,900, and the meters and
    // the truck 1,283.
    expect leaks.int_at("items.1.finding.least_liters") == 1_817
    expect sites[0].caretaker.get("{sites[0].path}/balance").json_at("sections.1.can_balance")
      == "false"
    expect sites[0].caretaker.get("/leaks").status() == 403

    first_page = installer().get("/leaks?limit=2")
    expect first_page.int_at("items.size") == 1
    expect installer().get("/leaks?after={first_page.text_at("next")}").int_at("items.size") == 1
    expect installer().get("/leaks?from=2027-02-01").json_at("items") == "[]"
  })
}

test "a period counts the right meter, however many readings and rollovers came before" {
  with_server(() => {
    site = add_site()
    _ = site.fit(site.mains, "2026-01-01", 7_000_000)
    _ = site.fit(site.mains, "2026-02-01", 5_000_000, old_liters: 8_000_000)
    for (at, liters, rolled_over) in [
      ("2026-06-01", 100, true),
      ("2026-09-01", 9_000_000, false),
      ("2026-12-31", 9_999_000, false),
      ("2027-02-01", 8_799, true),
    ] {
      body =
        json.object().put("at", at).put("liters", liters).put("rolled_over", rolled_over).finish()
      _ = add(site.caretaker, "{site.mains}/readings", body)
    }

    _ = site.read(site.mains, "2027-02-10", 20_000)
    _ = site.fit(site.mains, "2027-02-20", 0)
    report = site.caretaker.get("{site.path}/balance?{january}")
    expect report.json_at("pipes.0.passed") == `{"least":0,"most":10000}`
  })
}

test "a period runs forward, for up to 366 days" {
  with_server(() => {
    for days in [
      "from=2027-02-01&to=2027-01-31", "from=2026-01-01&to=2027-01-02", "to=0000-01-01",
      "to=9999-12-31", "to=soon",
    ] {
      expect installer().get("/leaks?{days}").status() == 400
    }

    expect installer().get("/leaks?from=2026-01-01&to=2027-01-01").status() == 200
  })
}

// ## Shares

test "a caretaker sees how each truck's bill is divided, and a resident sees their own share" {
  with_server(() => {
    (site, neighbor) = add_january("Durango 12", last_level: 15_000)
    for truck in [
      TruckBody { at: "2027-01-31T23:30:00-06:00", liters: 5_000, bill: 1_000.01 },
      TruckBody { at: "2027-02-01T00:30:00-06:00", liters: 5_000, bill: 900 },
    ] {
      _ = send_truck(site.caretaker, site.cistern, truck)
    }

    shares = site.caretaker.get("{site.path}/shares?month=2027-01")
    expect shares.int_at("building_liters") == 35_000 and shares.int_at("trucks.size") == 2
    expect shares.json_at("trucks.1.apartments.0")
      == `{"apartment_id":1,"liters":1714,"pesos":342.86}`
    expect shares.json_at("trucks.1.apartments.1")
      == `{"apartment_id":2,"liters":857,"pesos":171.43}`
    expect shares.json_at("trucks.1.common") == `{"liters":2429,"pesos":485.72}`

    own = neighbor.resident.get("{site.path}/my-share?month=2027-01")
    expect own.int_at("drawn_liters") == 6_000 and own.int_at("liters") == 1_714 + 857
    expect own.json_at("trucks.0.pesos") == "308.57" and own.json_at("pesos") == "480.00"
    expect own.json_at("is_provisional") == "false"
    expect not own.body.contains("12000") and not own.body.contains("342.86")

    february = neighbor.resident.get("{site.path}/my-share?month=2027-02")
    expect february.int_at("trucks.size") == 1 and february.json_at("is_provisional") == "true"
    expect neighbor.resident.get("{site.path}/my-share").text_at("month") == "2027-03"
    expect neighbor.resident.get("{site.path}/my-share?month=9999-12").status() == 400
    expect neighbor.resident.get("{site.path}/shares").status() == 403
    expect site.caretaker.get("{site.path}/my-share").status() == 403
  })
}

// ## Months whose mains are uncounted

// In June the first apartment draws 10,000 liters, and a truck brings as many for 1,800 pesos.
fn june_site() -> Site {
  site = add_site()
  _ = site.fit(site.flat, start_of("06-01"), 0)
  site.end_june(site.flat, 10_000)
  expect site.deliver("2026-06-10").status() == 201
  site
}

fn Site.end_june(self, pipe: Str, liters: Int) {
  expect @read(pipe, start_of("07-01"), liters).status() == 201
}

// The caretaker and the first apartment's resident have to be shown the same.
fn Site.expect_june(self, liters: Int, pesos: Str, is_provisional: Bool, mains_uncounted: Bool) {
  (all, own) = (@shares("2026-06"), @resident.get("{@path}/my-share?month=2026-06"))
  expect all.json_at("trucks.0.apartments.0.pesos") == pesos and own.json_at("pesos") == pesos
  for reply in [all, own] {
    expect reply.int_at("building_liters") == liters
    expect reply.json_at("is_provisional") == "{is_provisional}"
    expect reply.json_at("mains_uncounted") == "{mains_uncounted}"
  }
}

test "with no meter on the mains, the shares await the pump's, and are parts of what it counted" {
  with_server(() => {
    site = june_site()
    _ = site.fit(site.pump, start_of("06-01"), 0)
    site.expect_june(10_000, "1800.00", is_provisional: true, mains_uncounted: true)
    site.end_june(site.pump, 100_000)
    site.expect_june(100_000, "180.00", is_provisional: false, mains_uncounted: true)
    expect site.shares("2026-06").json_at("trucks.0.common.pesos") == "1620.00"
  })
}

test "when nothing counted the water, one apartment can pay for all of it, with a warning" {
  with_server(() => {
    june_site().expect_june(10_000, "1800.00", is_provisional: false, mains_uncounted: true)
  })
}

test "with a meter on the mains the pump's isn't counted, even while theirs awaits a reading" {
  with_server(() => {
    site = june_site()
    for pipe in [site.mains, site.pump] { _ = site.fit(pipe, start_of("06-01"), 0) }
    site.end_june(site.pump, 104_000)
    site.expect_june(10_000, "1800.00", is_provisional: true, mains_uncounted: false)
    site.end_june(site.mains, 90_000)
    site.expect_june(100_000, "180.00", is_provisional: false, mains_uncounted: false)
  })
}

test "a meter on the mains that's replaced unread leaves that month uncounted, and not the next" {
  with_server(() => {
    site = june_site()
    for pipe in [site.mains, site.pump] { _ = site.fit(pipe, start_of("06-01"), 0) }
    _ = site.fit(site.mains, start_of("06-30"), 0)
    site.end_june(site.mains, 3_000)
    site.end_june(site.pump, 100_000)
    site.expect_june(100_000, "180.00", is_provisional: false, mains_uncounted: true)
    expect site.shares("2026-07").json_at("mains_uncounted") == "false"
  })
}

// ## Shutoffs

fn Site.shutoffs(self) -> Reply { @caretaker.get("{@path}/shutoffs") }

test "a caretaker enters, lists, corrects and removes shutoffs, and a resident can't see them" {
  with_server(() => {
    site = add_site()
    garden = site.add_garden(site.cistern_section_id)
    capped = site.shut([garden, site.flat, garden], in_june("10T22:00"), none)
    _ = site.shut([site.mains], none, "2026-05-01")
    first_page = site.caretaker.get("{site.path}/shutoffs?limit=1")
    expect first_page.json_at("items.0.pipe_ids") == "[3,4]"
    expect first_page.text_at("items.0.from.latest") == "2026-06-11T04:00:00.000Z"
    expect first_page.json_at("items.0.until") == "null"
    rest = site.caretaker.get("{site.path}/shutoffs?after={first_page.text_at("next")}")
    expect rest.json_at("items.0.until")
      == `{"earliest":"2026-05-01T06:00:00.000Z","latest":"2026-05-02T06:00:00.000Z"}`
    expect site.resident.get("{site.path}/shutoffs").status() == 403

    expect site.caretaker.put(capped, shutoff_body([site.pump], none, "2026-04-01")).status() == 204
    expect site.shutoffs().json_at("items.1.pipe_ids") == "[2]"
    expect site.shutoffs().json_at("items.1.from") == "null"
    expect site.caretaker.delete(capped).status() == 204
    expect site.caretaker.put(capped, shutoff_body([site.pump], none, "2026-04-01")).status() == 404
    expect site.shutoffs().int_at("items.size") == 1
  })
}

test "a shutoff needs pipes of its own building, and a time in the past that's surely shut" {
  with_server(() => {
    (site, other) = (add_site(), add_site("Sonora 80"))
    pipes = site.every_pipe()
    entered = site.shut(pipes, "2026-06-10", "2026-06-12")
    before = site.shutoffs().body
    for (body, status) in [
      (shutoff_body([], "2026-06-10", none), 400),
      (shutoff_body(pipes, none, none), 400),
      (shutoff_body(pipes, "2026-06-10", "2026-06-11"), 400),
      (shutoff_body(pipes, "2026-06-20", "2026-06-10"), 400),
      (shutoff_body(pipes, in_june("10T22:00"), in_june("10T22:00")), 400),
      (shutoff_body(pipes, "2027-03-02", none), 400),
      (shutoff_body(pipes, "2026-06-10", "2027-03-02"), 400),
      (shutoff_body(pipes, "2026-06-10", "dawn"), 400),
      (shutoff_body([site.flat, other.mains], "2026-06-10", none), 409),
      (shutoff_body(["{site.path}/pipes/999"], "2026-06-10", none), 409),
    ] {
      expect site.caretaker.post("{site.path}/shutoffs", body).status() == status
      expect site.caretaker.put(entered, body).status() == status
    }

    expect site.try_to_shut(pipes, none, "2027-03-02").text_at("field") == "until"
    expect site.shutoffs().body == before
  })
}

test "a building may have 100 shutoffs a month, even if two race for the last or one is moved in" {
  with_server(() => {
    site = add_site()
    paths = List.filled_by(99, _ => site.shut([site.flat], "2026-06-30", "2026-07-05"))
    pipes = site.every_pipe()
    statuses = simulate(only: [], () => {
      tasks.map_index(2, i => site.try_to_shut([pipes[i]], none, "2026-06-01").status())
    })

    expect statuses.sorted() == [201, 409]
    in_july = site.shut([site.flat], "2026-07-01", none)
    body = shutoff_body([site.pump], "2026-06-15", none)
    expect_conflict(site.caretaker.put(in_july, body), "over_quota")
    expect site.caretaker.put(paths[0], body).status() == 204
  })
}

// ## Meters on shut pipes

test "a meter may count its resolution while its pipe is shut, and no more" {
  with_server(() => {
    site = add_site()
    site.fit_usual(site.flat, "2026-06-01", 50_000, resolution: 10)
    from = in_june("05T08:00")
    shutoff = site.shut([site.flat], from, none)
    expect site.read(site.flat, from, 51_000).status() == 201
    expect site.read(site.flat, "2026-06-12", 51_010).status() == 201
    expect_conflict(site.read(site.flat, "2026-06-20", 51_020), "ran_while_shut")
    expect site.caretaker.get("{site.flat}/readings").int_at("items.size") == 3

    expect site.caretaker.put(shutoff, shutoff_body([site.flat], from, "2026-06-15")).status()
      == 204
    expect site.read(site.flat, "2026-06-20", 51_020).status() == 201
    before = site.shutoffs().body
    longer = shutoff_body([site.flat], from, "2026-06-25")
    expect_conflict(site.caretaker.put(shutoff, longer), "ran_while_shut")
    expect site.shutoffs().body == before
  })
}

test "a shutoff can't join two others across which a meter ran" {
  with_server(() => {
    site = add_site()
    garden = site.add_garden(site.cistern_section_id)
    _ = site.fit(garden, "2026-06-02", 0)
    expect site.read(garden, "2026-06-28", 500).status() == 201
    _ = site.shut([garden], none, start_of("06-10"))
    _ = site.shut([garden], start_of("06-20"), none)
    expect_conflict(
      site.try_to_shut(site.every_pipe(), start_of("06-10"), start_of("06-20")),
      "ran_while_shut",
    )
    _ = site.shut(site.every_pipe(), start_of("06-10"), in_june("19T23:59"))
  })
}

test "a correction, an old meter's last figure or a removed fitting can't have a shut pipe run" {
  with_server(() => {
    site = add_site()
    garden = site.add_garden(site.cistern_section_id)
    _ = site.shut([garden], "2026-06-01", none)
    _ = site.fit(garden, "2026-06-02", 100)
    replaced = "{site.path}/readings/{site.fit(garden, "2026-06-05", 900, old_liters: 101)}"
    last = "{site.path}/readings/{site.read(garden, "2026-06-09", 901).int_at("id")}"
    expect_conflict(site.caretaker.put(last, entry("2026-06-09", 902)), "ran_while_shut")
    expect_conflict(site.caretaker.put(replaced, fitting("2026-06-05", 900, 102)), "ran_while_shut")
    expect_conflict(site.caretaker.delete(replaced), "ran_while_shut")
    expect site.caretaker.get("{garden}/readings").int_at("items.size") == 3
  })
}

test "any other fault in a reading is reported before that its pipe was shut" {
  with_server(() => {
    site = add_site()
    garden = site.add_garden(site.cistern_section_id)
    _ = site.shut([garden], "2026-06-01", none)
    _ = site.fit(garden, "2026-06-02", 100)
    path = "{garden}/readings"
    for (body, code) in [
      (entry("2026-06-02", 500), "order_unknown"),
      (entry("2026-06-09", 50), "runs_backward"),
      (`{"at":"2026-06-09","liters":500,"rolled_over":true}`, "no_rollover"),
      (`{"at":"2026-06-09","liters":50,"rolled_over":true}`, "ran_while_shut"),
    ] {
      expect_conflict(site.caretaker.post(path, body), code)
    }

    bad_serial = fitting("2026-06-09", 0, old_liters: 500).replace("M-1", `M\u0000`)
    expect site.caretaker.post(path, bad_serial).status() == 400
  })
}

test "a reading and a shutoff that are entered at once can't have a shut pipe run together" {
  with_server(() => {
    site = add_site()
    garden = site.add_garden(site.cistern_section_id)
    _ = site.fit(garden, "2026-06-02", 0)
    statuses = simulate(only: [], () => tasks.map_index(2, i => {
      if i == 0 {
        installer().post("{garden}/readings", entry("2026-06-09", 500)).status()
      } else {
        site.try_to_shut([garden], "2026-06-01", none).status()
      }
    }))

    expect statuses.sorted() == [201, 409]
  })
}

// ## What shut pipes carried

test "a capped pipe carried only what its meter counted before, and nothing in later months" {
  with_server(() => {
    site = add_site()
    garden = site.add_garden(site.cistern_section_id)
    site.fit_usual(site.flat, start_of("06-01"), 0)
    expect site.read(site.flat, start_of("06-11"), 3_000).status() == 201
    expect site.balance().json_at("pipes.2.passed") == `{"least":2856,"most":null}`
    expect site.shares("2026-06").json_at("is_provisional") == "true"

    shutoff = site.shut([site.flat, garden], start_of("06-11"), none)
    expect_conflict(site.caretaker.get("{shutoff}/test"), "not_a_test")
    expect installer().delete("{garden}?never_existed=true").status() == 409
    expect site.balance().json_at("pipes.2.passed") == `{"least":2856,"most":3159}`
    expect site.balance().json_at("pipes.3.passed.most") == "null"
    expect site.shares("2026-06").json_at("is_provisional") == "false"
    for at in [2, 3] {
      expect site.balance("2026-07-01", "2026-07-31").json_at("pipes.{at}.passed")
        == `{"least":0,"most":0}`
    }
  })
}

// ## A night with the valves shut

// Both tanks fall in the night of June 10, and the cistern has a garden tap. Nothing is shut yet.
fn add_falling_site(cistern_at_dawn: Int = 14_400) -> Site {
  site = add_site(has_depths: false)
  _ = site.add_garden(site.cistern_section_id)
  site.read_overnight(site.cistern, :liters(15_000), :liters(cistern_at_dawn))
  site.read_overnight(site.roof_tank, :liters(2_000), :liters(1_980))
  site
}

test "a night with every pipe shut shows a leak, until the shutoff is removed" {
  with_server(() => {
    site = add_falling_site()
    expect site.leaks() == []
    shutoff = site.shut_overnight()
    expect site.verdicts(shutoff)
      == [`{"least":400,"most":800} [] "leak"`, `{"least":-80,"most":120} [] "holds"`]
    reply = site.caretaker.get("{shutoff}/test")
    expect reply.text_at("sections.1.from.earliest") == "2026-06-11T04:00:00.000Z"
    expect reply.text_at("sections.1.to.latest") == "2026-06-11T12:00:00.000Z"
    expect site.resident.get("{shutoff}/test").status() == 403
    expect site.leaks() == [("Cistern", 400, 1_200)]
    expect site.caretaker.delete(shutoff).status() == 204
    expect site.leaks() == [] and site.caretaker.get("{shutoff}/test").status() == 404
  })
}

test "a night's leak still shows in a year with three levels a day" {
  set_time_limit(2m)
  with_server(() => {
    site = add_falling_site()
    _ = site.shut_overnight()
    for day in -365..0 {
      for hour in [8, 12, 16] {
        at = time.format(samples.hour(24 * day + hour).earliest)
        expect site.level(site.cistern, at, 15_000).status() == 201
      }
    }

    expect site.leaks("2026-01-01", "2026-12-31") == [("Cistern", 400, 1_200)]
  })
}

test "with the pump open, a night's leak is in the cistern and the roof together" {
  with_server(() => {
    site = add_falling_site()
    expect site.verdicts(site.shut_overnight(open: [site.pump])) == [
      `{"least":null,"most":800} [2] "cannot_tell"`,
      `{"least":-80,"most":null} [2] "cannot_tell"`,
    ]
    expect site.leaks() == [("Cistern and Roof", 320, 960)]
  })
}

test "a level that may have been read before the valves were shut shows no leak" {
  with_server(() => {
    site = add_falling_site()
    shutoff = site.shut(site.every_pipe(), "{in_june("10T21:30")}/{in_june("10T22:30")}", dawn())
    expect site.verdicts(shutoff) == [`null null "cannot_tell"`, `null null "cannot_tell"`]
    expect site.caretaker.get("{shutoff}/test").json_at("sections.0")
      == `{"id":1,"name":"Cistern","from":null,"to":null,"loss":null,"open_pipe_ids":null,"verdict":"cannot_tell"}`
    expect site.leaks() == []
  })
}

test "two shutoffs that touch show a night's leak, and two that are a minute apart don't" {
  with_server(() => {
    site = add_falling_site()
    _ = site.shut(site.every_pipe(), dusk(), in_june("11T02:00"))
    second = site.shut(site.every_pipe(), in_june("11T02:00"), dawn())
    expect site.leaks() == [("Cistern", 400, 1_200)]
    later = shutoff_body(site.every_pipe(), in_june("11T02:01"), dawn())
    expect site.caretaker.put(second, later).status() == 204
    expect site.leaks() == []
  })
}

test "a truck that may have been unloading leaves a leak a leak, but nothing can be said to hold" {
  (level, has_truck, expected) = each(
    (14_400, true, `{"least":400,"most":11327} [] "leak"`),
    (15_000, true, `{"least":-200,"most":10727} [] "cannot_tell"`),
    (15_000, false, `{"least":-200,"most":200} [] "holds"`),
  )
  with_server(() => {
    site = add_falling_site(cistern_at_dawn: level)
    if has_truck { expect site.deliver(in_june("11T06:30")).status() == 201 }

    expect site.verdicts(site.shut_overnight())[0] == expected
  })
}

test "a test has both times, and at most seven days surely shut" {
  with_server(() => {
    site = add_site()
    for shutoff in [
      site.shut(site.every_pipe(), dusk(), none),
      site.shut(site.every_pipe(), none, dawn()),
      site.shut(site.every_pipe(), dusk(), in_june("17T22:01")),
    ] {
      expect_conflict(site.caretaker.get("{shutoff}/test"), "not_a_test")
    }

    expect site.verdicts(site.shut(site.every_pipe(), "2026-06-01", "2026-06-09")).size == 2
  })
}

// ## Levels in centimeters

const roof_holds: Str = `{"least":-116,"most":116} [] "holds"`

test "a night's fall of ten centimeters is a leak, whichever way its first level is entered" {
  (first, least, most) = each((Figure.cm(150), 700, 1_300), (Figure.liters(15_000), 750, 1_250))
  with_server(() => {
    site = add_site()
    shutoff = site.shut_overnight()
    site.read_overnight(site.roof_tank, :cm(128), :cm(128))
    site.read_overnight(site.cistern, first, :cm(140))
    expect site.verdicts(shutoff)
      == ["\{\"least\":{least},\"most\":{most}} [] \"leak\"", roof_holds]
    expect site.leaks() == [("Cistern", least, 3 * least)]
  })
}

test "a stick that stays at its mark holds, and one that rises ten centimeters is a surplus" {
  with_server(() => {
    site = add_site()
    shutoff = site.shut_overnight()
    site.read_overnight(site.roof_tank, :cm(128), :cm(128))
    expect site.stick(site.cistern, dusk(), 150).status() == 201
    second = site.stick(site.cistern, dawn(), 150).int_at("id")
    expect site.verdicts(shutoff) == [`{"least":-300,"most":300} [] "holds"`, roof_holds]
    expect site.leaks() == []

    expect site.caretaker.delete("{site.path}/levels/{second}").status() == 204
    expect site.stick(site.cistern, dawn(), 160).status() == 201
    expect site.verdicts(shutoff) == [`{"least":-1300,"most":-700} [] "surplus"`, roof_holds]
  })
}

test "a fall of one mark isn't a leak, though it's listed as more than the tolerances" {
  with_server(() => {
    site = add_site(cistern_tolerance: 10)
    shutoff = site.shut_overnight()
    site.read_overnight(site.roof_tank, :cm(128), :cm(128))
    site.read_overnight(site.cistern, :cm(150), :cm(149))

    expect site.figures(site.cistern) == ["150 15000", "149 14900"]
    expect site.verdicts(shutoff) == [`{"least":-20,"most":220} [] "holds"`, roof_holds]
    expect site.leaks() == []
  })
}

test "a tank and its levels from before there were centimeters are shown as they were" {
  old = database.Migrations.steps[..8]  // Up to "create_shutoff".
  rows: List<sql.Sql> = [
    "insert into building (name) values ('Durango 12')",
    "insert into section (building_id, name) values (1, 'Cistern')",
    """
      insert into tank (building_id, name, section_id, capacity_liters, tolerance_liters)
      values (1, 'Cistern', 1, 20000, 100)
      """,
    """
      insert into level (building_id, tank_id, earliest, latest, liters) values
        (1, 1, '2026-06-01T06:00Z', '2026-06-01T06:00Z', 15000),
        (1, 1, '2026-07-01T06:00Z', '2026-07-01T06:00Z', 14000)
      """,
  ]

  test_db.run(main, old, inserts: rows, scene: () => {
    expect installer().get("/buildings/1").json_at("tanks.0.depth_cm") == "null"
    for day in ["from", "until"] {
      expect installer().get("/buildings/1").json_at("tanks.0.{day}") == "null"
    }

    levels = installer().get("/buildings/1/tanks/1/levels")
    expect levels.int_at("items.0.liters") == 14_000 and levels.json_at("items.0.cm") == "null"
    june = installer().get("/buildings/1/balance?from=2026-06-01&to=2026-06-30")
    expect june.json_at("sections.0.loss") == `{"least":800,"most":1200}`
  })
}

// ## An old leak and a new one

test "June's leak on the roof doesn't hide July's, which can't be pinned on one section" {
  with_server(() => {
    site = add_site()
    site.read_overnight(site.roof_tank, :cm(128), :cm(64))
    _ = site.shut_overnight()
    site.read_overnight(site.cistern, :cm(150), :cm(130), "07-20")
    site.read_overnight(site.roof_tank, :cm(128), :cm(128), "07-20")
    _ = site.shut_overnight("07-20", open: [site.pump])
    expect site.leaks(to: "2026-07-31")
      == [("Cistern and Roof", 1_584, 4_752), ("Roof", 884, 2_652)]
    for at in [0, 1] {
      expect site.balance(to: "2026-07-31").json_at("sections.{at}.can_balance") == "false"
    }
  })
}

test "June's leak in the cistern doesn't hide a smaller one there in July" {
  with_server(() => {
    site = add_site()
    site.read_overnight(site.cistern, :cm(150), :cm(100))
    _ = site.shut_overnight()
    site.read_overnight(site.cistern, :cm(150), :cm(140), "07-20")
    _ = site.shut_overnight("07-20")
    expect site.leaks(to: "2026-07-31") == [("Cistern", 4_700, 14_100), ("Cistern", 700, 2_100)]
  })
}

// ## Buildings with many sections

// Fits a meter on that day of January, and reads it so much higher on that day of each month.
fn Site.count_monthly(self, pipe: Str, day: Str, liters: Int) {
  @fit_usual(pipe, start_of("01-{day}"), 0)
  for n in 1..12 {
    expect @read(pipe, start_of("{(n + 1).zero_pad(2)}-{day}"), n * liters).status() == 201
  }
}

test "fitting a meter on each riser doesn't hide a leak in the roof and the risers" {
  (risers, pumped, to, least) =
    each((8, 100_000, "2026-08-31", 30_573), (6, 80_000, "2026-06-30", 10_521))
  with_server(() => {
    site = add_site()
    expect installer().delete(site.flat).status() == 204
    site.count_monthly(site.pump, "01", pumped)
    inlets = List.filled_by(risers, n => {
      riser = add_section(site.path, "Riser {n}")
      apartment = add_apartment(site.path, "{n}")
      site.count_monthly(add_pipe(site.path, "Flat {n}", riser, none, apartment), "01", 10_000)
      add_pipe(site.path, "Riser {n}", site.roof_section_id, riser)
    })

    zone = "Roof and " + List.filled_by(risers, n => "Riser {n}").join(" and ")
    expect site.leaks(to: to).map(leak => (leak.0, leak.1)) == [(zone, least)]
    for inlet in inlets { site.count_monthly(inlet, "15", 10_000) }
    expect site.leaks(to: to).map(leak => (leak.0, leak.1)) == [(zone, least)]
    expect site.balance(to: to).json_at("sections.1.can_balance") == "false"
  })
}

// ## Shares with shut pipes

fn Site.count_june(self, pipe: Str, liters: Int) {
  @fit_usual(pipe, start_of("06-01"), 0)
  @end_june(pipe, liters)
}

fn Site.drawn(self, months: [Str]) -> List<Int> {
  months.map(month => @shares(month).int_at("drawn.0.liters"))
}

test "a flat that was shut has its use spread over the rest of the time" {
  with_server(() => {
    site = add_site()
    site.fit_usual(site.flat, start_of("06-01"), 0)
    expect site.read(site.flat, start_of("08-01"), 6_100).status() == 201
    site.count_june(site.mains, 90_000)
    expect site.deliver("2026-06-10").status() == 201
    expect site.drawn(["2026-06", "2026-07"]) == [3_000, 3_100]
    site.expect_june(100_000, "54.00", is_provisional: false, mains_uncounted: false)

    _ = site.shut([site.flat], start_of("06-21"), start_of("07-22"))
    expect site.drawn(["2026-06", "2026-07"]) == [4_066, 2_033]
    site.expect_june(100_000, "73.18", is_provisional: false, mains_uncounted: false)
    expect site.shares("2026-06").json_at("trucks.0.common.pesos") == "1726.82"
  })
}

test "a shutoff moves liters to months that it doesn't touch, and drops none" {
  with_server(() => {
    site = add_site()
    site.fit_usual(site.flat, start_of("04-01"), 0)
    expect site.read(site.flat, start_of("09-01"), 12_400).status() == 201
    _ = site.shut([site.flat], "2026-06-01", "2026-07-01")
    expect site.drawn(["2026-04", "2026-05", "2026-06", "2026-07", "2026-08"])
      == [3_000, 3_100, 100, 3_100, 3_100]
  })
}

test "mains that were shut all month aren't uncounted" {
  has_from = each(true, false)
  with_server(() => {
    site = add_site()
    site.count_june(site.pump, 12_000)
    site.count_june(site.flat, 5_000)
    expect site.deliver("2026-06-10").status() == 201
    site.expect_june(12_000, "750.00", is_provisional: false, mains_uncounted: true)

    _ = site.shut([site.mains], if has_from { "2026-05-20" } else { none }, "2026-07-05")
    site.expect_june(10_000, "900.00", is_provisional: false, mains_uncounted: false)
    expect site.shares("2026-07").json_at("mains_uncounted") == "true"
  })
}

// ## Bills that aren't final

test "a reading with an extra digit doesn't go into a final bill" {
  with_server(() => {
    site = add_site()
    site.count_june(site.add_neighbor().flat, 12_000)
    site.count_june(site.mains, 20_000)
    expect site.deliver("2026-06-10").status() == 201
    site.fit_usual(site.flat, start_of("06-01"), 52_000)
    reading = "{site.path}/readings/{site.read(site.flat, start_of("07-01"), 640_000).int_at("id")}"

    for (dial, whole, pesos, neighbors, is_provisional) in [
      (640_000, 600_000, "1764.00", "36.00", true),
      (122_501, 82_501, "1538.18", "261.81", true),
      (122_500, 82_500, "1538.18", "261.81", false),
      (64_000, 30_000, "720.00", "720.00", false),
    ] {
      expect site.caretaker.put(reading, entry(start_of("07-01"), dial)).status() == 204
      site.expect_june(whole, pesos, is_provisional, mains_uncounted: false)
      expect site.shares("2026-06").json_at("trucks.0.apartments.1.pesos") == neighbors
    }
  })
}

// June and July each have a truck, and 20,000 liters from the mains. The flat's meter is fitted as
// June begins, and its pipe is shut on June 10 with no until. Returns that shutoff too.
fn add_forgotten_shutoff() -> (Site, Text) {
  site = add_site()
  site.count_june(site.mains, 20_000)
  for day in ["08-01", "10-01"] {
    expect site.read(site.mains, start_of(day), 40_000).status() == 201
  }

  for day in ["2026-06-10", "2026-07-10"] { expect site.deliver(day).status() == 201 }

  site.fit_usual(site.flat, start_of("06-01"), 0)
  shutoff = site.shut([site.flat], dusk(), none)
  (site, shutoff)
}

// What the flat pays for each of these months of 2026, with a question mark if that's provisional.
fn Site.bills(self, months: [Str]) -> List<Text> {
  months.map(month => {
    all = @shares("2026-{month}")
    own = @resident.get("{@path}/my-share?month=2026-{month}")
    expect own.json_at("is_provisional") == all.json_at("is_provisional")
    own.json_at("pesos") + if own.json_at("is_provisional") == "true" { "?" } else { "" }
  })
}

test "a shutoff that nobody ended leaves the bills provisional, until it's ended or read again" {
  is_ended = each(true, false)
  with_server(() => {
    (site, shutoff) = add_forgotten_shutoff()
    expect site.read(site.flat, start_of("08-01"), 24_400).status() == 201
    expect site.bills(["05", "06", "07", "09"]) == ["0.00", "1464.00?", "0.00?", "0.00?"]
    if is_ended {
      expect site.caretaker.put(shutoff, shutoff_body([site.flat], dusk(), dawn())).status() == 204
      expect site.bills(["06", "07"]) == ["715.86", "748.08"]
    } else {
      expect site.read(site.flat, start_of("08-02"), 24_400).status() == 201
      expect site.bills(["06", "07", "09"]) == ["1464.00", "0.00", "0.00"]
    }
  })
}

test "a new meter doesn't settle a shutoff that nobody ended, until it's read too" {
  old_liters = each(some(24_400), none)
  with_server(() => {
    (site, _) = add_forgotten_shutoff()
    if old_liters is none {
      expect site.read(site.flat, start_of("08-01"), 24_400).status() == 201
    }

    _ = site.fit(site.flat, start_of("08-05"), 0, old_liters)
    expect site.bills(["06", "09"]) == ["1464.00?", "0.00?"]
    expect site.read(site.flat, start_of("08-06"), 0).status() == 201
    expect site.bills(["06", "09"]) == ["1464.00", "0.00"]
  })
}

test "two shutoffs that touch began when the first did, whichever month is asked for" {
  with_server(() => {
    (site, shutoff) = add_forgotten_shutoff()
    expect site.caretaker.put(shutoff, shutoff_body([site.flat], dusk(), start_of("07-01")))
        .status()
      == 204
    _ = site.shut([site.flat], start_of("07-01"), none)
    expect site.read(site.flat, "2026-07-01T08:00:00-06:00", 24_400).status() == 201
    expect site.bills(["06", "09"]) == ["1464.00?", "0.00?"]
  })
}

test "a pipe that's read within a day of being capped has final bills" {
  at = each("11T08:00", "11T22:00")
  with_server(() => {
    (site, _) = add_forgotten_shutoff()
    expect site.read(site.flat, in_june(at), 24_400).status() == 201
    expect site.bills(["06", "07"]) == ["1464.00", "0.00"]
  })
}

// ## What's loaded for a period
// These enter a whole logbook through the routes, into an empty database, which numbers each kind
// of row from 1.

fn lay_out(plumbing: Plumbing) {
  path = add_building("Durango 12")
  for each in plumbing.apartments { _ = add_apartment(path, each.name) }
  for each in plumbing.sections { _ = add_section(path, each.name) }
  for tank in plumbing.tanks {
    body = tank_body(tank.name, tank.capacity_liters, tank.tolerance_liters, tank.depth_cm)
    (from, until) = (tank.first_day.map(day => "{day}"), tank.last_day.map(day => "{day}"))
    _ = add_tank(path, tank.section_id, body.with_days(from, until))
  }

  for pipe in plumbing.pipes {
    _ = add_pipe(path, pipe.name, pipe.from_section_id, pipe.to_section_id, pipe.to_apartment_id)
  }
}

fn enter_readings(pipe_id: Int, readings: [Reading]) {
  for at, reading in readings {
    dial = if reading.fitting is some(new) { new.old_meter_liters } else { some(reading.liters) }
    rolled_over = at > 0 and dial is some(liters) and liters < readings[at - 1].liters
    _ = add(
      installer(),
      "/buildings/1/pipes/{pipe_id}/readings",
      reading_body(reading, rolled_over),
    )
  }
}

// The levels go in last first, so that their ids don't put them in order.
fn enter_tanks(levels: [Level], deliveries: [Delivery]) {
  for level in reverse levels {
    body = level_body(written(level.at), level.figure)
    _ = add(installer(), "/buildings/1/tanks/{level.tank_id}/levels", body)
  }

  for truck in deliveries {
    Delivery { liters, bill, tolerance_percent, .. } = truck
    body = TruckBody { at: written(truck.at), liters, bill, tolerance_percent }
    expect send_truck(installer(), "/buildings/1/tanks/{truck.tank_id}", body).status() == 201
  }
}

fn enter_shutoffs(shutoffs: [Shutoff]) {
  for shutoff in shutoffs {
    body = json.object()
      .put("pipe_ids", shutoff.pipe_ids)
      .put("from", shutoff.from.map(at => written(at)))
      .put("until", shutoff.until.map(at => written(at)))
    _ = add(installer(), "/buildings/1/shutoffs", body.finish())
  }
}

test "a simulated building's true flows are within the bounds that the server shows" (seed: u32) {
  set_time_limit(2m)
  var rng = random.new(seed)
  var world = World(edit rng, unmetered_percent: 10)
  world.sections[rng.below(world.sections.size)].leak_rate = rng.below(2) * 100_000
  (closings, has_sticks, refits) = each((0, false, 0), (8, false, 0), (8, true, 0), (8, true, 3))
  if has_sticks { world.add_sticks(edit rng) }
  world.plan_closings(edit rng, closings)
  world.plan_refits(edit rng, refits)
  world.run(edit rng)
  firsts = List.filled_by(8, _ => rng.below(30))
  periods = firsts.map(first => samples.days(first, first + 1 + rng.below(30 - first)))

  with_server(() => {
    lay_out(world.logbook(periods[0]).plumbing)
    for fake in world.pipes { enter_readings(fake.pipe.id, fake.readings) }
    enter_tanks(world.levels, world.deliveries)
    enter_shutoffs(world.shutoffs)

    for period in periods {
      (shown, from_all) = (balance_of(period), reports.report(world.logbook(period)))
      world.expect_true(shown)
      expect shown.pipes == from_all.pipes
      expect shown.sections.map(each => each.loss) == from_all.sections.map(each => each.loss)
    }

    month = shares_of("2027-01")
    world.expect_fair(samples.days(0, 31), month.building_liters, month.drawn, month.trucks)
    expect month.mains_uncounted == world.are_mains_uncounted(samples.days(0, 31))
  })
}

// The hours around the midnights that begin January 31 and February 1.
const crowded_hours = [-30, -2, -1, 0, 1, 2, 23, 24, 25, 26, 60]

// Returns times that don't overlap, but that often touch each other and those midnights.
fn crowded_times(edit rng: random.Rng) -> List<Span> {
  var times = List<Span>(), at = rng.below(5)
  loop {
    until = at + [0, 0, 1, 1, 2][rng.below(5)]
    if until >= crowded_hours.size { return times }
    times.push_unique(Span {
      earliest: samples.hour(30 * 24 + crowded_hours[at]).earliest,
      latest: samples.hour(30 * 24 + crowded_hours[until]).latest,
    })

    at = until + [0, 0, 1, 2][rng.below(4)]
  }
}

fn crowded_readings(edit rng: random.Rng) -> List<Reading> {
  var readings = List<Reading>()
  for at in crowded_times(edit rng) {
    (dial, old_dial) = (rng.below(100_000), rng.below(100_000))
    readings.push(
      if readings.is_empty() or rng.below(8) == 0 {
        samples.fitted(at, dial)
      } else if rng.below(8) == 0 {
        samples.fitted(at, dial, samples.meter(tolerance: 5), old_dial)
      } else {
        samples.shown(at, dial)
      }
    )
  }

  readings
}

// A cistern with the mains, an apartment and a common tap. Its entries needn't balance.
fn crowded_world(seed: u32, has_shutoffs: Bool) -> World {
  var rng = random.new(seed)
  var world = World { resolutions: [1] }
  world.add_section()
  for _ in 0..2 { world.add_tank(1, 2_500) }
  world.add_pipe(edit rng, none, 1, has_meter: false)
  for _ in 0..2 { world.add_pipe(edit rng, 1, none, has_meter: false) }

  for edit fake in world.pipes { fake.readings = crowded_readings(edit rng) }
  for tank_id in [1, 2] {
    for at in crowded_times(edit rng) {
      world.levels.push(samples.level(tank_id, at, rng.below(2_500)))
    }
  }

  for index, at in crowded_times(edit rng) {
    world.deliveries.push(Delivery { ..samples.truck(at, 1 + rng.below(9_000)), id: index + 1 })
  }

  if has_shutoffs {
    for id in 1..=3 { shut_crowded(edit world, edit rng, id) }
  }

  world
}

// This leaves out any shutoff in which the pipe's meter ran, since the routes refuse those.
fn shut_crowded(edit world: World, edit rng: random.Rng, pipe_id: Int) {
  for time in crowded_times(edit rng).filter(each => not each.is_instant()) {
    from: Span? = if rng.below(8) == 0 { none } else { spans.instant(time.earliest) }
    until: Span? = if from is not none and rng.below(8) == 0 {
      none
    } else {
      spans.instant(time.latest)
    }

    world.shutoffs.push(Shutoff { id: world.shutoffs.size + 1, pipe_ids: [pipe_id], from, until })
    if world.is_refused(pipe_id) { _ = world.shutoffs.pop() }
  }
}

test "entries at a period's very edges give the same replies as the whole logbook would" (
  seed: u32,
) {
  world = crowded_world(seed, has_shutoffs: each(false, true))
  with_server(() => {
    lay_out(world.logbook(samples.day(30)).plumbing)
    for fake in world.pipes { enter_readings(fake.pipe.id, fake.readings) }
    enter_tanks(world.levels, world.deliveries)
    enter_shutoffs(world.shutoffs)

    for period in [samples.day(29), samples.day(30), samples.day(31), samples.days(29, 33)] {
      expect balance_of(period) == reports.report(world.logbook(period))
    }

    for (month, period) in [("2027-01", samples.days(0, 31)), ("2027-02", samples.days(31, 59))] {
      (shown, book) = (shares_of(month), world.logbook(period))
      usage = shares.usage(book)
      expect shown.drawn == usage.apartments and shown.building_liters == usage.whole_liters
      expect shown.trucks == shares.trucks(book).map(truck => shares.split(truck, usage))
      expect shown.is_provisional
        == (shares.awaits_readings(book)
          or shares.is_overdrawn(book)
          or world.doubts_a_shutoff(period))
      expect shown.mains_uncounted == world.are_mains_uncounted(period)
    }
  })
}

test "readings and shutoffs that are far from a month still decide whether it's provisional" (
  seed: u32,
) {
  world = worlds.with_one_shutoff(seed)
  with_server(() => {
    lay_out(world.logbook(samples.day(0)).plumbing)
    for fake in world.pipes { enter_readings(fake.pipe.id, fake.readings) }
    enter_shutoffs(world.shutoffs)
    for (month, period) in worlds.winter() {
      shown = shares_of("{month}")
      expect shown.is_provisional == world.is_provisional(period)
      expect shown.drawn == shares.usage(world.logbook(period)).apartments
    }
  })
}

// ## A series of changes to one pipe's readings

fn Site.send(self, change: Change) -> Reply {
  path = "{@path}/readings/{change.removed?.id else 0}"
  entered = change.entered else return @caretaker.delete(path)
  body = reading_body(entered, change.rolled_over)
  if change.removed is none {
    @caretaker.post("{@mains}/readings", body)
  } else {
    @caretaker.put(path, body)
  }
}

data Listed is Json { items: List<Reading> }

test "the server accepts just the entries, corrections and removals that a plain model does" (
  seed: u32,
) {
  with_server(() => {
    site = add_site()
    var rng = random.new(seed), model = Model {}
    for _ in 0..60 {
      change = model.draw(edit rng)
      success = if change.removed is none { 201 } else { 204 }
      expect site.send(change).status() == if model.apply(change) { success } else { 409 }
      listed = json.decode<Listed>(site.caretaker.get("{site.mains}/readings").body)
      expect listed.items == model.readings.reversed()
    }

    expect shares_of("2027-01").building_liters == model.steps().sum(steps => steps.sum())
  })
}

// Shuts the mains from the start of one day to the start of another.
fn Site.shut_days(self, first: Int, end: Int) -> Reply {
  (from, until) = (written(samples.hour(24 * first)), written(samples.hour(24 * end)))
  @try_to_shut([@mains], from, until)
}

test "the server accepts just the readings and shutoffs that a plain model does" (seed: u32) {
  with_server(() => {
    site = add_site()
    var rng = random.new(seed), model = Model {}
    for _ in 0..40 {
      if rng.below(8) == 0 {
        (first, length) = (rng.below(12), 1 + rng.below(4))
        status = if model.shut(first, first + length) { 201 } else { 409 }
        expect site.shut_days(first, first + length).status() == status
        continue
      }

      change = model.draw(edit rng)
      success = if change.removed is none { 201 } else { 204 }
      expect site.send(change).status() == if model.apply(change) { success } else { 409 }
      listed = json.decode<Listed>(site.caretaker.get("{site.mains}/readings").body)
      expect listed.items == model.readings.reversed()
    }
  })
}

// Either is fine alone, since the other fitting still stands before the reading.
test "two fittings that are removed at once can't leave a reading that runs backward" {
  with_server(() => {
    site = add_site()
    _ = site.fit(site.mains, "2027-01-01", 5_000)
    fittings = [site.fit(site.mains, "2027-01-05", 0), site.fit(site.mains, "2027-01-10", 100)]
    expect site.read(site.mains, "2027-01-15", 700).status() == 201
    clients = [site.caretaker, installer()]
    statuses = simulate(only: [], () => {
      tasks.map_index(2, i => clients[i].delete("{site.path}/readings/{fittings[i]}").status())
    })

    expect statuses.sorted() == [204, 409]
  })
}

// ## What a resident can tell

// Fits a meter that counts this much in January. Returns the path of its last reading.
fn Site.count_january(self, pipe: Str, liters: Int) -> Text {
  _ = @fit(pipe, "2027-01-01T00:00:00-06:00", 0)
  "{@path}/readings/{add(@caretaker, "{pipe}/readings", end_of_january(liters))}"
}

fn end_of_january(liters: Int) -> Text { entry("2027-02-01T00:00:00-06:00", liters) }

fn Site.own_january(self) -> Text { "{@path}/my-share?month=2027-01" }

// To save time, this leaves out today's writes. The access test shows that an outsider is refused
// each of them.
fn in_two_worlds(scene: concurrent fn(edit two_worlds.Worlds)) {
  under = "/buildings/:building"
  var writes: List<Text> = ["POST /buildings", "POST {under}/people/:id/token"]
  writes.extend(["PUT {under}/tanks/:id", "PUT {under}/readings/:id", "PUT {under}/shutoffs/:id"])
  for kind in ["apartments", "people", "sections", "tanks", "pipes", "shutoffs"] {
    writes.extend(["POST {under}/{kind}", "DELETE {under}/{kind}/:id"])
  }

  for (part, kind) in [("tanks", "levels"), ("tanks", "deliveries"), ("pipes", "readings")] {
    writes.extend(["POST {under}/{part}/:id/{kind}", "DELETE {under}/{kind}/:id"])
  }

  two_worlds.run(with_server, scene, except: writes.map(route => route[..]))
}

test "a resident can't tell what a neighbor drew, while no more went out than came in" {
  set_time_limit(5m)
  in_two_worlds(worlds => {
    site = add_site()
    neighbor = site.add_neighbor()
    _ = site.deliver("2027-01-15")
    _ = site.count_january(site.mains, 20_000)
    _ = site.count_january(site.flat, 6_000)
    neighbors = site.count_january(neighbor.flat, 12_000)
    _ = worlds.secretly_either(
      owner: neighbor.resident,
      outsiders: [site.resident, anonymous()],
      () => site.caretaker.put(neighbors, end_of_january(0)),
      () => site.caretaker.put(neighbors, end_of_january(24_000)),
    )
    worlds.also_get([site.own_january()])
  })
}

test "when more went out, a resident can't tell how the rest of it was divided" {
  set_time_limit(5m)
  in_two_worlds(worlds => {
    site = add_site()
    neighbor = site.add_neighbor()
    garden = site.add_garden(site.roof_section_id)
    _ = site.deliver("2027-01-15")
    _ = site.count_january(site.flat, 6_000)
    readings = [neighbor.flat, garden].map(pipe => site.count_january(pipe, 0))
    _ = worlds.secretly_either(
      owner: neighbor.resident,
      outsiders: [site.resident],
      () => site.caretaker.put(readings[0], end_of_january(12_000)),
      () => site.caretaker.put(readings[1], end_of_january(12_000)),
    )
    worlds.also_get([site.own_january()])
  })
}

// This is where the rule stops, as README.md says. Leaving `building_liters` out wouldn't help,
// since the resident's part of the bill gives it away.
test "when more went out, a resident can work out what the only other meter counted" {
  with_server(() => {
    site = add_site()
    neighbor = site.add_neighbor()
    _ = site.deliver("2027-01-15")
    _ = site.count_january(site.flat, 6_000)
    _ = site.count_january(neighbor.flat, 12_000)
    own = site.resident.get(site.own_january())
    expect own.int_at("building_liters") - own.int_at("drawn_liters") == 12_000
    expect own.json_at("pesos") == "600.00"
  })
}

test "nobody in another building can tell what a building's meters show" {
  set_time_limit(5m)
  in_two_worlds(worlds => {
    (durango, sonora) = (add_site("Durango 12"), add_site("Sonora 80"))
    for site in [durango, sonora] { _ = site.deliver("2027-01-15") }
    _ = sonora.count_january(sonora.flat, 6_000)
    reading = durango.count_january(durango.mains, 0)
    _ = worlds.secretly(
      owner: durango.caretaker,
      outsiders: [sonora.caretaker, sonora.resident],
      () => durango.caretaker.put(reading, end_of_january(90_000)),
    )
    for site in [durango, sonora] {
      worlds.also_get([site.own_january(), "{site.path}/shares?month=2027-01"])
    }
  })
}

// ## Access

fn set_up_customer(name: Str) -> Customer {
  site = add_site(name, has_depths: false, prefix: "{name} ")
  _ = site.add_neighbor("{name} B")
  garden = add_pipe(site.path, "{name} garden", site.roof_section_id, none)
  _ = site.fit(site.mains, "2027-02-01", 0)
  reading = site.read(site.mains, "2027-02-10", 500).int_at("id")
  _ = site.caretaker.put("{site.path}/readings/{reading}", entry("2027-02-10", 600))
  _ = site.fit(site.mains, "2027-02-15", 0, old_liters: 900)
  _ = site.fit(site.pump, "2027-02-01", 9_999_000)
  rolled = `{"at":"2027-02-10","liters":500,"rolled_over":true}`
  past_zero = add(site.caretaker, "{site.pump}/readings", rolled)
  _ = site.caretaker.put("{site.path}/readings/{past_zero}", rolled)
  _ = site.correct_cistern(depth: 200)
  _ = site.level(site.cistern, "2027-02-20", 9_000)
  _ = site.stick(site.cistern, "2027-03-01", 90)
  for on_day in ["2027-02-20", "2027-03-01"] { _ = site.deliver(on_day) }

  new_tap =
    json.object().put("name", "{name} tap").put("from_section_id", site.cistern_section_id).finish()
  tap = "{site.path}/pipes/{add(installer(), "{site.path}/pipes", new_tap)}"
  _ = site.shut([tap, garden], "2027-01-10", "2027-01-12")
  shutoff = site.shut([tap], "2027-02-19", "2027-02-21")
  _ = site.caretaker.put(shutoff, shutoff_body([tap], "2027-02-19", "2027-02-22"))

  for list in [
    "{site.mains}/readings",
    "{site.cistern}/levels",
    "{site.cistern}/deliveries",
    "{site.path}/shutoffs",
  ] {
    _ = site.caretaker.get("{list}?after={site.caretaker.get("{list}?limit=1").text_at("next")}")
  }

  Customer {
    people: [site.caretaker, site.resident],
    staff: [installer()],
    staff_only: [
      "/leaks",
      "POST /buildings",
      "/buildings/:building/apartments/*",
      "/buildings/:building/people/*",
      "/buildings/:building/sections/*",
      "POST /buildings/:building/tanks",
      "PUT DELETE /buildings/:building/tanks/:id",
      "POST /buildings/:building/pipes",
      "DELETE /buildings/:building/pipes/:id",
    ],
    refused: [(site.resident, "/buildings/:building/* except /buildings/:building/my-share")],
  }
}

// This finds each route by itself, including any that are added later.
test "each route keeps buildings apart, and a resident may only see their share" {
  set_time_limit(10m)
  access_test.run(with_server, set_up_customer)
}
