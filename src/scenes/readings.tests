// Entering, correcting and removing a pipe's readings, and fitting its meters.
import json { Json }
import random
import tasks
import server/scenarios { Reply }
import /src/changes { Change, Model }
import /src/main { installer, with_server }
import /src/meters { Reading }
import /src/samples
import ./bodies { entry, fitting, reading_body, written }
import ./sites { Site, add, add_site, expect_conflict, shares_of }

with main

test "a lower reading is refused unless the dial rolled over or the meter was replaced" {
  with_server(() => {
    site = add_site()
    expect site.read(site.mains, "2027-01-01", 5).text_at("code") == "no_meter"
    _ = site.fit(site.mains, "2027-01-01", 9_990_000)
    expect site.read(site.mains, "2027-01-01", 9_990_001).text_at("code") == "order_unknown"
    expect site.read(site.mains, "2027-01-10", 10_000_000).text_at("code") == "beyond_dial"
    expect site.read(site.mains, "2027-01-10", 4_000).text_at("code") == "runs_backward"

    rolled = `{"at":"2027-01-10","liters":4000,"rolled_over":true}`
    expect site.caretaker.post("{site.mains}/readings", rolled).status() == 201
    _ = site.fit(site.mains, "2027-01-20", 0, old_liters: 9_000)
    expect site.read(site.mains, "2027-01-30", 700).status() == 201

    listed = site.caretaker.get("{site.mains}/readings?limit=2")
    expect listed.int_at("items.1.fitting.old_meter_liters") == 9_000
    rest = site.caretaker.get("{site.mains}/readings?after={listed.text_at("next")}")
    expect rest.int_at("items.0.liters") == 4_000
  })
}

test "a reading that says rolled_over is refused unless the dial falls before it or after" {
  with_server(() => {
    site = add_site()
    path = "{site.flat}/readings"
    meter = `{"serial":"M-1","rolls_over_at_liters":10000,"resolution_liters":1}`
    _ = add(
      site.caretaker,
      path,
      `{"at":"2026-06-01","liters":2000,"fitting":{"meter":` + meter + "}}",
    )

    whole_turn = `{"at":"2026-06-21","liters":3000,"rolled_over":true}`
    refused = site.caretaker.post(path, whole_turn)
    expect_conflict(refused, "no_rollover")
    expect refused.contains("a whole turn as a meter replaced unread")
    expect site.caretaker.get(path).int_at("items.size") == 1

    id = add(site.caretaker, path, entry("2026-06-21", 3_000))
    expect_conflict(site.caretaker.put("{site.path}/readings/{id}", whole_turn), "no_rollover")
    _ = add(site.caretaker, path, `{"at":"2026-06-10","liters":9500,"rolled_over":true}`)
  })
}

test "any other fault in a reading is reported before a rollover that doesn't show" {
  with_server(() => {
    site = add_site()
    _ = site.fit(site.mains, "2027-01-05", 0)
    for (body, code) in [
      (`{"at":"2027-01-01","liters":5,"rolled_over":true}`, "no_meter"),
      (`{"at":"2027-01-05","liters":5,"rolled_over":true}`, "order_unknown"),
      (`{"at":"2027-01-10","liters":10000000,"rolled_over":true}`, "beyond_dial"),
    ] {
      expect_conflict(site.caretaker.post("{site.mains}/readings", body), code)
    }
  })
}

test "a reading can be corrected or taken back, if the rest still make sense" {
  with_server(() => {
    site = add_site()
    first = "{site.path}/readings/{site.fit(site.mains, "2027-01-01", 5_000)}"
    slip = "{site.path}/readings/{site.read(site.mains, "2027-01-05", 60_000).int_at("id")}"
    expect site.read(site.mains, "2027-01-10", 7_000).status() == 409
    expect site.caretaker.put(slip, entry("2027-01-05", 600)).text_at("code") == "runs_backward"
    expect site.caretaker.put(slip, entry("2027-01-05", 6_000)).status() == 204
    expect site.read(site.mains, "2027-01-10", 7_000).status() == 201

    second = "{site.path}/readings/{site.fit(site.mains, "2027-01-20", 0)}"
    _ = site.read(site.mains, "2027-01-30", 700)
    expect site.caretaker.delete(second).text_at("code") == "runs_backward"
    expect site.caretaker.delete(first).text_at("code") == "no_meter"
    expect site.caretaker.put(first, fitting("2026-12-31", 4_000)).status() == 204
    expect site.caretaker.delete(slip).status() == 204
    expect site.caretaker.get("{site.mains}/readings").int_at("items.3.liters") == 4_000
  })
}

test "readings that are under a millisecond apart don't spoil the balance" {
  with_server(() => {
    site = add_site()
    _ = site.fit(site.mains, "2027-01-10T12:00:00.0001Z", 0)
    expect site.read(site.mains, "2027-01-10T12:00:00.0001004Z", 1).status() == 409
    expect site.read(site.mains, "2027-01-10T12:00:00.0002Z", 1).status() == 201
    expect site.caretaker.get("{site.path}/balance").status() == 200
  })
}

test "two readings that are entered at once can't make a meter run backward together" {
  with_server(() => {
    site = add_site()
    _ = site.fit(site.mains, "2027-01-01", 0)
    bodies = [entry("2027-01-10", 900), entry("2027-01-20", 800)]
    clients = [site.caretaker, installer()]
    statuses = simulate(only: [], () => {
      tasks.map_index(2, i => clients[i].post("{site.mains}/readings", bodies[i]).status())
    })

    expect statuses.sorted() == [201, 409]
  })
}

// Either is fine alone, since the other fitting still stands before the reading.
test "two fittings that are removed at once can't leave a reading that runs backward" {
  with_server(() => {
    site = add_site()
    _ = site.fit(site.mains, "2027-01-01", 5_000)
    fittings = [site.fit(site.mains, "2027-01-05", 0), site.fit(site.mains, "2027-01-10", 100)]
    expect site.read(site.mains, "2027-01-15", 700).status() == 201
    clients = [site.caretaker, installer()]
    statuses = simulate(only: [], () => {
      tasks.map_index(2, i => clients[i].delete("{site.path}/readings/{fittings[i]}").status())
    })

    expect statuses.sorted() == [204, 409]
  })
}

// ## Against a plain model

fn Site.send(self, change: Change) -> Reply {
  path = "{@path}/readings/{change.removed?.id else 0}"
  entered = change.entered else return @caretaker.delete(path)
  body = reading_body(entered, change.rolled_over)
  if change.removed is none {
    @caretaker.post("{@mains}/readings", body)
  } else {
    @caretaker.put(path, body)
  }
}

data Listed is Json { items: List<Reading> }

test "the server accepts just the entries, corrections and removals that a plain model does" (
  seed: u32,
) {
  with_server(() => {
    site = add_site()
    var rng = random.new(seed), model = Model {}
    for _ in 0..60 {
      change = model.draw(edit rng)
      success = if change.removed is none { 201 } else { 204 }
      expect site.send(change).status() == if model.apply(change) { success } else { 409 }
      listed = json.decode<Listed>(site.caretaker.get("{site.mains}/readings").body)
      expect listed.items == model.readings.reversed()
    }

    expect shares_of("2027-01").building_liters == model.steps().sum(steps => steps.sum())
  })
}

// Shuts the mains from the start of one day to the start of another.
fn Site.shut_days(self, first: Int, end: Int) -> Reply {
  (from, until) = (written(samples.hour(24 * first)), written(samples.hour(24 * end)))
  @try_to_shut([@mains], from, until)
}

test "the server accepts just the readings and shutoffs that a plain model does" (seed: u32) {
  with_server(() => {
    site = add_site()
    var rng = random.new(seed), model = Model {}
    for _ in 0..40 {
      if rng.below(8) == 0 {
        (first, length) = (rng.below(12), 1 + rng.below(4))
        status = if model.shut(first, first + length) { 201 } else { 409 }
        expect site.shut_days(first, first + length).status() == status
        continue
      }

      change = model.draw(edit rng)
      success = if change.removed is none { 201 } else { 204 }
      expect site.send(change).status() == if model.apply(change) { success } else { 409 }
      listed = json.decode<Listed>(site.caretaker.get("{site.mains}/readings").body)
      expect listed.items == model.readings.reversed()
    }
  })
}
