// A tank's size and its days, and what correcting them does to the entries that it already has.
import json
import tasks
import server/scenarios { Reply }
import /src/main { installer, with_server }
import ./bodies { TankBody, TruckBody, dawn, entry, in_june, tank_body }
import ./sites {
  Site, add, add_site, add_tank, correct_tank, expect_conflict, send_truck, try_to_add_tank,
}

with main

// ## Capacity and depth

test "a tank's capacity can be corrected, but never to below one of its levels" {
  with_server(() => {
    site = add_site(cistern_tolerance: 200, has_depths: false)
    smaller = `{"name":"Cistern","capacity_liters":15000,"tolerance_liters":500}`
    statuses = simulate(only: [], () => tasks.map_index(2, i => {
      if i == 0 {
        installer().put(site.cistern, smaller).status()
      } else {
        site.level(site.cistern, "2027-02-03", 16_000).status()
      }
    }))

    expect statuses == [204, 400] or statuses == [409, 201]
    expect site.caretaker.get(site.path).int_at("tanks.0.tolerance_liters")
      == if statuses[0] == 204 { 500 } else { 200 }
  })
}

test "a tank with two faults is refused for the first" {
  with_server(() => {
    site = add_site()
    for (body, field) in [
      (`{"tolerance_liters":5}`, "name"),
      (
        `{"name":"Spare","capacity_liters":0,"tolerance_liters":5,"color":"black"}`,
        "capacity_liters",
      ),
    ] {
      expect installer().post("{site.path}/tanks", body).text_at("field") == field
      expect installer().put(site.cistern, body).text_at("field") == field
    }
  })
}

fn Site.depth_of(self, tank_at: Int) -> Text {
  @caretaker.get(@path).json_at("tanks.{tank_at}.depth_cm")
}

test "a tank's depth is from 1 to 2,000 centimeters, and a correction that leaves it out removes it" {
  with_server(() => {
    site = add_site()
    spare = `{"name":"Spare","section_id":1,"capacity_liters":900,"tolerance_liters":5`
    for depth in ["0", "2001", "80.5"] {
      refused = installer().post("{site.path}/tanks", spare + ",\"depth_cm\":{depth}}")
      expect refused.status() == 400 and refused.text_at("field") == "depth_cm"
    }

    _ = add(installer(), "{site.path}/tanks", spare + "}")
    expect [0, 1, 2].map(at => site.depth_of(at)) == ["200", "160", "null"]

    for depth in [0, 2_001] { expect site.correct_cistern(depth).status() == 400 }
    for depth in [1, 2_000] {
      expect site.correct_cistern(depth).status() == 204 and site.depth_of(0) == "{depth}"
    }

    expect site.correct_cistern(none).status() == 204 and site.depth_of(0) == "null"
  })
}

test "centimeters follow a corrected depth or capacity, and liters stay as they are" {
  with_server(() => {
    site = add_site()
    expect site.stick(site.cistern, "2026-06-01", 150).status() == 201
    expect site.level(site.cistern, "2026-06-02", 9_000).status() == 201
    expect site.correct_cistern(250).status() == 204
    expect site.figures(site.cistern) == ["150 12000", "null 9000"]
    expect site.correct_cistern(250, capacity: 10_000).status() == 204
    expect site.figures(site.cistern) == ["150 6000", "null 9000"]
    expect_conflict(site.correct_cistern(300, capacity: 8_999), "level_too_high")
    expect site.figures(site.cistern) == ["150 6000", "null 9000"]
  })
}

test "a correction can't leave a level deeper than its tank, or in one with no depth" {
  with_server(() => {
    site = add_site()
    expect site.stick(site.roof_tank, "2026-06-01", 160).status() == 201
    level = site.stick(site.cistern, "2026-06-01", 150).int_at("id")
    empty = site.stick(site.cistern, "2026-06-02", 0).int_at("id")
    before = site.caretaker.get(site.path).body
    expect_conflict(site.correct_cistern(149, capacity: 30_000), "level_too_high")
    expect_conflict(site.correct_cistern(none, capacity: 30_000), "depth_needed")
    expect site.depth_of(0) == "200" and site.caretaker.get(site.path).body == before

    expect site.correct_cistern(150).status() == 204
    expect site.figures(site.cistern) == ["150 20000", "0 0"]
    expect site.caretaker.delete("{site.path}/levels/{level}").status() == 204
    expect_conflict(site.correct_cistern(none), "depth_needed")
    expect site.caretaker.delete("{site.path}/levels/{empty}").status() == 204
    expect site.correct_cistern(none).status() == 204 and site.depth_of(0) == "null"
  })
}

test "of a level and a correction that race, and that don't fit together, one is refused" {
  depth = each(some(149), none)
  with_server(() => {
    site = add_site()
    statuses = simulate(only: [], () => tasks.map_index(2, i => {
      if i == 0 {
        site.correct_cistern(depth).status()
      } else {
        site.stick(site.cistern, "2026-06-01", 150).status()
      }
    }))

    expect statuses == [204, 400] or statuses == [409, 201]
    expect site.figures(site.cistern) == if statuses[0] == 204 { [] } else { ["150 15000"] }
  })
}

test "a past night's leak follows a corrected depth or capacity" {
  with_server(() => {
    site = add_site()
    _ = site.shut_overnight()
    site.read_overnight(site.roof_tank, :cm(128), :cm(128))
    site.read_overnight(site.cistern, :cm(150), :cm(140))

    expect site.correct_cistern(250).status() == 204 and site.leaks() == [("Cistern", 520, 1_560)]
    expect site.correct_cistern(250, capacity: 10_000).status() == 204
    expect site.leaks() == [("Cistern", 160, 480)]
  })
}

// ## First and last days

fn new_tank(capacity: Int, from: Str?, until: Str? = none) -> TankBody {
  tank_body("New", capacity, 50, depth: 110).with_days(from, until)
}

fn Site.date_roof_tank(self, from: Str?, until: Str?) -> Reply {
  correct_tank(@roof_tank, tank_body("Roof", 2_500, 50, depth: 160).with_days(from, until))
}

// Returns the path of the new one, which holds 1,100 liters.
fn Site.replace_roof_tank(self, on_day: Str) -> Text {
  expect @date_roof_tank(none, on_day).status() == 204
  add_tank(@path, @roof_section_id, new_tank(1_100, from: on_day))
}

fn Site.days_of(self, tank_at: Int) -> Text {
  plumbing = @caretaker.get(@path)
  ["from", "until"].map(field => plumbing.json_at("tanks.{tank_at}.{field}")).join(" ")
}

test "a tank's days are in order and not after today, and a correction that leaves one out removes it" {
  with_server(() => {
    site = add_site()
    for (from, until, field) in [
      ("2026-06-20", "2026-06-19", "until"),
      ("2026-06-20", "2027-03-02", "until"),
      ("2027-03-02", "2027-03-02", "from"),
      ("2026-06-20T00:00:00-06:00", "2026-06-21", "from"),
      ("2026-06-20", "2026-06-31", "until"),
      ("1899-12-31", "2026-06-20", "from"),
      ("", "2026-06-20", "from"),
    ] {
      for refused in [
        try_to_add_tank(site.path, site.roof_section_id, new_tank(900, from, until)),
        site.date_roof_tank(from, until),
      ] {
        expect refused.status() == 400 and refused.text_at("field") == field
      }
    }

    expect try_to_add_tank(
      site.path,
      site.roof_section_id,
      new_tank(900, "2026-06-20", "2026-06-20"),
    ).status() == 201
    expect site.days_of(1) == "null null" and site.days_of(2) == `"2026-06-20" "2026-06-20"`
    expect site.date_roof_tank("1900-01-01", "2027-03-01").status() == 204
    expect site.days_of(1) == `"1900-01-01" "2027-03-01"`
    expect site.date_roof_tank("2027-03-01", none).status() == 204
    expect site.days_of(1) == `"2027-03-01" null`
  })
}

test "a tank's null depth or day is the same as one that's left out" {
  with_server(() => {
    site = add_site()
    nulls = `"capacity_liters":900,"tolerance_liters":5,"depth_cm":null,"from":null,"until":null}`
    expect site.date_roof_tank("2026-06-10", "2026-06-20").status() == 204
    expect installer().put(site.roof_tank, `{"name":"Roof",` + nulls).status() == 204
    _ = add(installer(), "{site.path}/tanks", `{"name":"Spare","section_id":1,` + nulls)
    for at in [1, 2] {
      expect site.depth_of(at) == "null" and site.days_of(at) == "null null"
    }
  })
}

test "a replaced tank takes no level or truck after its last day, nor the new one before its first" {
  with_server(() => {
    site = add_site()
    expect site.stick(site.roof_tank, dawn(), 128).status() == 201
    new = site.replace_roof_tank("2026-06-20")
    expect site.stick(site.roof_tank, "2026-06-20", 100).status() == 201
    expect_conflict(site.stick(site.roof_tank, "2026-06-21", 100), "outside_days")
    expect_conflict(
      send_truck(site.caretaker, site.roof_tank, TruckBody { at: "2026-06-21" }),
      "outside_days",
    )
    expect_conflict(site.stick(new, "2026-06-19", 100), "outside_days")
    expect_conflict(site.date_roof_tank(none, "2026-06-10"), "outside_days")
    expect site.days_of(1) == `null "2026-06-20"`
  })
}

test "an entry has to be wholly within its tank's days, whichever of the two is given first" {
  kind = each("levels", "deliveries")
  with_server(() => {
    site = add_site()
    enter = "{site.roof_tank}/{kind}"
    for (at, is_within) in [
      (in_june("09T23:59"), false),
      ("{in_june("09T23:59")}/{in_june("10T08:00")}", false),
      (in_june("10T00:00"), true),
      ("{in_june("10T00:00")}/{in_june("21T00:00")}", true),
      (in_june("20T23:59"), true),
      ("{in_june("20T08:00")}/{in_june("21T00:01")}", false),
      (in_june("21T00:00"), false),
    ] {
      sent = if kind == "levels" { entry(at, 1_000) } else { json.encode(TruckBody { at }) }
      expect site.date_roof_tank(none, none).status() == 204
      id = add(site.caretaker, enter, sent)
      corrected = site.date_roof_tank("2026-06-10", "2026-06-20")
      expect corrected.status() == if is_within { 204 } else { 409 }

      expect site.caretaker.delete("{site.path}/{kind}/{id}").status() == 204
      expect site.date_roof_tank("2026-06-10", "2026-06-20").status() == 204
      entered = site.caretaker.post(enter, sent)
      expect entered.status() == if is_within { 201 } else { 409 }
      if is_within {
        _ = site.caretaker.delete("{site.path}/{kind}/{entered.int_at("id")}")
      }
    }
  })
}

test "of an entry and a last day before it that race, one is refused" {
  is_truck = each(true, false)
  with_server(() => {
    site = add_site()
    statuses = simulate(only: [], () => tasks.map_index(2, i => {
      if i == 0 {
        site.date_roof_tank(none, "2026-06-20").status()
      } else if is_truck {
        send_truck(site.caretaker, site.roof_tank, TruckBody { at: "2026-06-21" }).status()
      } else {
        site.stick(site.roof_tank, "2026-06-21", 100).status()
      }
    }))

    expect statuses == [204, 409] or statuses == [409, 201]
  })
}

test "a tank that has a last day keeps its name, and its place among the building's fifty" {
  with_server(() => {
    site = add_site()
    roof = site.roof_section_id
    expect site.date_roof_tank(none, "2026-06-20").status() == 204
    namesake = tank_body("Roof", 2_500, 50).with_days("2026-06-21", none)
    expect try_to_add_tank(site.path, roof, namesake).status() == 409

    for n in 0..48 {
      _ = add_tank(site.path, roof, tank_body("Spare {n}", 2_500, 50))
    }

    one_more = try_to_add_tank(site.path, roof, tank_body("One more", 2_500, 50))
    expect_conflict(one_more, "over_quota")
  })
}

// ## Leaks around a new tank

test "a tank that's added with its first day doesn't erase an earlier leak" {
  with_server(() => {
    site = add_site()
    site.read_overnight(site.cistern, :cm(150), :cm(100))
    shutoff = site.shut_overnight()
    expect site.leaks() == [("Cistern", 4_700, 14_100)]
    expect site.verdicts(shutoff)[0] == `{"least":4700,"most":5300} [] "leak"`
    before = (site.balance().body, site.verdicts(shutoff))

    added = add_tank(site.path, site.cistern_section_id, new_tank(5_000, from: "2026-07-01"))
    expect (site.balance().body, site.verdicts(shutoff)) == before
    expect site.leaks(to: "2026-07-31") == [("Cistern", 4_700, 14_100)]

    expect correct_tank(added, new_tank(5_000, from: none)).status() == 204
    expect site.leaks() == [] and site.verdicts(shutoff)[0] == `null null "cannot_tell"`
  })
}

test "a tank that's replaced by a smaller one invents no leak, and the new one can be tested" {
  with_server(() => {
    site = add_site()
    site.read_overnight(site.cistern, :cm(150), :cm(140))
    site.read_overnight(site.roof_tank, :cm(64), :cm(128))
    _ = site.shut_overnight(open: [site.pump])
    new = site.replace_roof_tank("2026-06-20")

    (from, until) = (in_june("19T22:00"), in_june("21T06:00"))
    expect site.stick(site.roof_tank, from, 128).status() == 201
    expect site.stick(new, until, 0).status() == 201
    expect site.verdicts(site.shut(site.every_pipe(), from, until))[1] == `null null "cannot_tell"`
    expect site.leaks() == []

    site.read_overnight(new, :cm(110), :cm(10), "07-20")
    in_july = site.shut_overnight("07-20")
    expect site.verdicts(in_july)[1] == `{"least":890,"most":1055} [] "leak"`
    expect site.leaks(to: "2026-07-31") == [("Roof", 890, 2_670)]
  })
}
