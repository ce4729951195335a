// Who may use each route, and what they can tell from its replies.
import json
import server/access_test { Customer }
import server/scenarios { anonymous }
import server/two_worlds
import /src/main { installer, with_server }
import ./bodies { entry, shutoff_body }
import ./sites { Site, add, add_pipe, add_site }

with main

// ## What a resident can tell

// Fits a meter that counts this much in January. Returns the path of its last reading.
fn Site.count_january(self, pipe: Str, liters: Int) -> Text {
  _ = @fit(pipe, "2027-01-01T00:00:00-06:00", 0)
  "{@path}/readings/{add(@caretaker, "{pipe}/readings", end_of_january(liters))}"
}

fn end_of_january(liters: Int) -> Text { entry("2027-02-01T00:00:00-06:00", liters) }

fn Site.own_january(self) -> Text { "{@path}/my-share?month=2027-01" }

// To save time, this leaves out today's writes. The access test shows that an outsider is refused
// each of them.
fn in_two_worlds(scene: concurrent fn(edit two_worlds.Worlds)) {
  under = "/buildings/:building"
  var writes: List<Text> = ["POST /buildings", "POST {under}/people/:id/token"]
  writes.extend(["PUT {under}/tanks/:id", "PUT {under}/readings/:id", "PUT {under}/shutoffs/:id"])
  for kind in ["apartments", "people", "sections", "tanks", "pipes", "shutoffs"] {
    writes.extend(["POST {under}/{kind}", "DELETE {under}/{kind}/:id"])
  }

  for (part, kind) in [("tanks", "levels"), ("tanks", "deliveries"), ("pipes", "readings")] {
    writes.extend(["POST {under}/{part}/:id/{kind}", "DELETE {under}/{kind}/:id"])
  }

  two_worlds.run(with_server, scene, except: writes.map(route => route[..]))
}

test "a resident can't tell what a neighbor drew, while no more went out than came in" {
  set_time_limit(5m)
  in_two_worlds(worlds => {
    site = add_site()
    neighbor = site.add_neighbor()
    _ = site.deliver("2027-01-15")
    _ = site.count_january(site.mains, 20_000)
    _ = site.count_january(site.flat, 6_000)
    neighbors = site.count_january(neighbor.flat, 12_000)
    _ = worlds.secretly_either(
      owner: neighbor.resident,
      outsiders: [site.resident, anonymous()],
      () => site.caretaker.put(neighbors, end_of_january(0)),
      () => site.caretaker.put(neighbors, end_of_january(24_000)),
    )
    worlds.also_get([site.own_january()])
  })
}

test "when more went out, a resident can't tell how the rest of it was divided" {
  set_time_limit(5m)
  in_two_worlds(worlds => {
    site = add_site()
    neighbor = site.add_neighbor()
    garden = site.add_garden(site.roof_section_id)
    _ = site.deliver("2027-01-15")
    _ = site.count_january(site.flat, 6_000)
    readings = [neighbor.flat, garden].map(pipe => site.count_january(pipe, 0))
    _ = worlds.secretly_either(
      owner: neighbor.resident,
      outsiders: [site.resident],
      () => site.caretaker.put(readings[0], end_of_january(12_000)),
      () => site.caretaker.put(readings[1], end_of_january(12_000)),
    )
    worlds.also_get([site.own_january()])
  })
}

// This is where the rule stops, as README.md says. Leaving `building_liters` out wouldn't help,
// since the resident's part of the bill gives it away.
test "when more went out, a resident can work out what the only other meter counted" {
  with_server(() => {
    site = add_site()
    neighbor = site.add_neighbor()
    _ = site.deliver("2027-01-15")
    _ = site.count_january(site.flat, 6_000)
    _ = site.count_january(neighbor.flat, 12_000)
    own = site.resident.get(site.own_january())
    expect own.int_at("building_liters") - own.int_at("drawn_liters") == 12_000
    expect own.json_at("pesos") == "600.00"
  })
}

test "nobody in another building can tell what a building's meters show" {
  set_time_limit(5m)
  in_two_worlds(worlds => {
    (durango, sonora) = (add_site("Durango 12"), add_site("Sonora 80"))
    for site in [durango, sonora] { _ = site.deliver("2027-01-15") }
    _ = sonora.count_january(sonora.flat, 6_000)
    reading = durango.count_january(durango.mains, 0)
    _ = worlds.secretly(
      owner: durango.caretaker,
      outsiders: [sonora.caretaker, sonora.resident],
      () => durango.caretaker.put(reading, end_of_january(90_000)),
    )
    for site in [durango, sonora] {
      worlds.also_get([site.own_january(), "{site.path}/shares?month=2027-01"])
    }
  })
}

// ## Access

fn set_up_customer(name: Str) -> Customer {
  site = add_site(name, has_depths: false, prefix: "{name} ")
  _ = site.add_neighbor("{name} B")
  garden = add_pipe(site.path, "{name} garden", site.roof_section_id, none)
  _ = site.fit(site.mains, "2027-02-01", 0)
  reading = site.read(site.mains, "2027-02-10", 500).int_at("id")
  _ = site.caretaker.put("{site.path}/readings/{reading}", entry("2027-02-10", 600))
  _ = site.fit(site.mains, "2027-02-15", 0, old_liters: 900)
  _ = site.fit(site.pump, "2027-02-01", 9_999_000)
  rolled = `{"at":"2027-02-10","liters":500,"rolled_over":true}`
  past_zero = add(site.caretaker, "{site.pump}/readings", rolled)
  _ = site.caretaker.put("{site.path}/readings/{past_zero}", rolled)
  _ = site.correct_cistern(depth: 200)
  _ = site.level(site.cistern, "2027-02-20", 9_000)
  _ = site.stick(site.cistern, "2027-03-01", 90)
  for on_day in ["2027-02-20", "2027-03-01"] { _ = site.deliver(on_day) }

  new_tap =
    json.object().put("name", "{name} tap").put("from_section_id", site.cistern_section_id).finish()
  tap = "{site.path}/pipes/{add(installer(), "{site.path}/pipes", new_tap)}"
  _ = site.shut([tap, garden], "2027-01-10", "2027-01-12")
  shutoff = site.shut([tap], "2027-02-19", "2027-02-21")
  _ = site.caretaker.put(shutoff, shutoff_body([tap], "2027-02-19", "2027-02-22"))

  for list in [
    "{site.mains}/readings",
    "{site.cistern}/levels",
    "{site.cistern}/deliveries",
    "{site.path}/shutoffs",
  ] {
    _ = site.caretaker.get("{list}?after={site.caretaker.get("{list}?limit=1").text_at("next")}")
  }

  Customer {
    people: [site.caretaker, site.resident],
    staff: [installer()],
    staff_only: [
      "/leaks",
      "POST /buildings",
      "/buildings/:building/apartments/*",
      "/buildings/:building/people/*",
      "/buildings/:building/sections/*",
      "POST /buildings/:building/tanks",
      "PUT DELETE /buildings/:building/tanks/:id",
      "POST /buildings/:building/pipes",
      "DELETE /buildings/:building/pipes/:id",
    ],
    refused: [(site.resident, "/buildings/:building/* except /buildings/:building/my-share")],
  }
}

// This finds each route by itself, including any that are added later.
test "each route keeps buildings apart, and a resident may only see their share" {
  set_time_limit(10m)
  access_test.run(with_server, set_up_customer)
}
