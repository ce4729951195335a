// Entering shutoffs, and what their pipes may carry. Their tests are in nights.tests.
import tasks
import server/scenarios { Reply }
import /src/main { installer, with_server }
import ./bodies { entry, fitting, in_june, shutoff_body, start_of }
import ./sites { Site, add_site, expect_conflict }

with main

fn Site.shutoffs(self) -> Reply { @caretaker.get("{@path}/shutoffs") }

test "a caretaker enters, lists, corrects and removes shutoffs, and a resident can't see them" {
  with_server(() => {
    site = add_site()
    garden = site.add_garden(site.cistern_section_id)
    capped = site.shut([garden, site.flat, garden], in_june("10T22:00"), none)
    _ = site.shut([site.mains], none, "2026-05-01")
    first_page = site.caretaker.get("{site.path}/shutoffs?limit=1")
    expect first_page.json_at("items.0.pipe_ids") == "[3,4]"
    expect first_page.text_at("items.0.from.latest") == "2026-06-11T04:00:00.000Z"
    expect first_page.json_at("items.0.until") == "null"
    rest = site.caretaker.get("{site.path}/shutoffs?after={first_page.text_at("next")}")
    expect rest.json_at("items.0.until")
      == `{"earliest":"2026-05-01T06:00:00.000Z","latest":"2026-05-02T06:00:00.000Z"}`
    expect site.resident.get("{site.path}/shutoffs").status() == 403

    expect site.caretaker.put(capped, shutoff_body([site.pump], none, "2026-04-01")).status() == 204
    expect site.shutoffs().json_at("items.1.pipe_ids") == "[2]"
    expect site.shutoffs().json_at("items.1.from") == "null"
    expect site.caretaker.delete(capped).status() == 204
    expect site.caretaker.put(capped, shutoff_body([site.pump], none, "2026-04-01")).status() == 404
    expect site.shutoffs().int_at("items.size") == 1
  })
}

test "a shutoff needs pipes of its own building, and a time in the past that's surely shut" {
  with_server(() => {
    (site, other) = (add_site(), add_site("Sonora 80"))
    pipes = site.every_pipe()
    entered = site.shut(pipes, "2026-06-10", "2026-06-12")
    before = site.shutoffs().body
    for (body, status) in [
      (shutoff_body([], "2026-06-10", none), 400),
      (shutoff_body(pipes, none, none), 400),
      (shutoff_body(pipes, "2026-06-10", "2026-06-11"), 400),
      (shutoff_body(pipes, "2026-06-20", "2026-06-10"), 400),
      (shutoff_body(pipes, in_june("10T22:00"), in_june("10T22:00")), 400),
      (shutoff_body(pipes, "2027-03-02", none), 400),
      (shutoff_body(pipes, "2026-06-10", "2027-03-02"), 400),
      (shutoff_body(pipes, "2026-06-10", "dawn"), 400),
      (shutoff_body([site.flat, other.mains], "2026-06-10", none), 409),
      (shutoff_body(["{site.path}/pipes/999"], "2026-06-10", none), 409),
    ] {
      expect site.caretaker.post("{site.path}/shutoffs", body).status() == status
      expect site.caretaker.put(entered, body).status() == status
    }

    expect site.try_to_shut(pipes, none, "2027-03-02").text_at("field") == "until"
    expect site.shutoffs().body == before
  })
}

test "a building may have 100 shutoffs a month, even if two race for the last or one is moved in" {
  with_server(() => {
    site = add_site()
    paths = List.filled_by(99, _ => site.shut([site.flat], "2026-06-30", "2026-07-05"))
    pipes = site.every_pipe()
    statuses = simulate(only: [], () => {
      tasks.map_index(2, i => site.try_to_shut([pipes[i]], none, "2026-06-01").status())
    })

    expect statuses.sorted() == [201, 409]
    in_july = site.shut([site.flat], "2026-07-01", none)
    body = shutoff_body([site.pump], "2026-06-15", none)
    expect_conflict(site.caretaker.put(in_july, body), "over_quota")
    expect site.caretaker.put(paths[0], body).status() == 204
  })
}

// ## Meters on shut pipes

test "a meter may count its resolution while its pipe is shut, and no more" {
  with_server(() => {
    site = add_site()
    site.fit_usual(site.flat, "2026-06-01", 50_000, resolution: 10)
    from = in_june("05T08:00")
    shutoff = site.shut([site.flat], from, none)
    expect site.read(site.flat, from, 51_000).status() == 201
    expect site.read(site.flat, "2026-06-12", 51_010).status() == 201
    expect_conflict(site.read(site.flat, "2026-06-20", 51_020), "ran_while_shut")
    expect site.caretaker.get("{site.flat}/readings").int_at("items.size") == 3

    expect site.caretaker.put(shutoff, shutoff_body([site.flat], from, "2026-06-15")).status()
      == 204
    expect site.read(site.flat, "2026-06-20", 51_020).status() == 201
    before = site.shutoffs().body
    longer = shutoff_body([site.flat], from, "2026-06-25")
    expect_conflict(site.caretaker.put(shutoff, longer), "ran_while_shut")
    expect site.shutoffs().body == before
  })
}

test "a shutoff can't join two others across which a meter ran" {
  with_server(() => {
    site = add_site()
    garden = site.add_garden(site.cistern_section_id)
    _ = site.fit(garden, "2026-06-02", 0)
    expect site.read(garden, "2026-06-28", 500).status() == 201
    _ = site.shut([garden], none, start_of("06-10"))
    _ = site.shut([garden], start_of("06-20"), none)
    expect_conflict(
      site.try_to_shut(site.every_pipe(), start_of("06-10"), start_of("06-20")),
      "ran_while_shut",
    )
    _ = site.shut(site.every_pipe(), start_of("06-10"), in_june("19T23:59"))
  })
}

test "a correction, an old meter's last figure or a removed fitting can't have a shut pipe run" {
  with_server(() => {
    site = add_site()
    garden = site.add_garden(site.cistern_section_id)
    _ = site.shut([garden], "2026-06-01", none)
    _ = site.fit(garden, "2026-06-02", 100)
    replaced = "{site.path}/readings/{site.fit(garden, "2026-06-05", 900, old_liters: 101)}"
    last = "{site.path}/readings/{site.read(garden, "2026-06-09", 901).int_at("id")}"
    expect_conflict(site.caretaker.put(last, entry("2026-06-09", 902)), "ran_while_shut")
    expect_conflict(site.caretaker.put(replaced, fitting("2026-06-05", 900, 102)), "ran_while_shut")
    expect_conflict(site.caretaker.delete(replaced), "ran_while_shut")
    expect site.caretaker.get("{garden}/readings").int_at("items.size") == 3
  })
}

test "any other fault in a reading is reported before that its pipe was shut" {
  with_server(() => {
    site = add_site()
    garden = site.add_garden(site.cistern_section_id)
    _ = site.shut([garden], "2026-06-01", none)
    _ = site.fit(garden, "2026-06-02", 100)
    path = "{garden}/readings"
    for (body, code) in [
      (entry("2026-06-02", 500), "order_unknown"),
      (entry("2026-06-09", 50), "runs_backward"),
      (`{"at":"2026-06-09","liters":500,"rolled_over":true}`, "no_rollover"),
      (`{"at":"2026-06-09","liters":50,"rolled_over":true}`, "ran_while_shut"),
    ] {
      expect_conflict(site.caretaker.post(path, body), code)
    }

    bad_serial = fitting("2026-06-09", 0, old_liters: 500).replace("M-1", `M\u0000`)
    expect site.caretaker.post(path, bad_serial).status() == 400
  })
}

test "a reading and a shutoff that are entered at once can't have a shut pipe run together" {
  with_server(() => {
    site = add_site()
    garden = site.add_garden(site.cistern_section_id)
    _ = site.fit(garden, "2026-06-02", 0)
    statuses = simulate(only: [], () => tasks.map_index(2, i => {
      if i == 0 {
        installer().post("{garden}/readings", entry("2026-06-09", 500)).status()
      } else {
        site.try_to_shut([garden], "2026-06-01", none).status()
      }
    }))

    expect statuses.sorted() == [201, 409]
  })
}

// ## What shut pipes carried

test "a capped pipe carried only what its meter counted before, and nothing in later months" {
  with_server(() => {
    site = add_site()
    garden = site.add_garden(site.cistern_section_id)
    site.fit_usual(site.flat, start_of("06-01"), 0)
    expect site.read(site.flat, start_of("06-11"), 3_000).status() == 201
    expect site.balance().json_at("pipes.2.passed") == `{"least":2856,"most":null}`
    expect site.shares("2026-06").json_at("is_provisional") == "true"

    shutoff = site.shut([site.flat, garden], start_of("06-11"), none)
    expect_conflict(site.caretaker.get("{shutoff}/test"), "not_a_test")
    expect installer().delete("{garden}?never_existed=true").status() == 409
    expect site.balance().json_at("pipes.2.passed") == `{"least":2856,"most":3159}`
    expect site.balance().json_at("pipes.3.passed.most") == "null"
    expect site.shares("2026-06").json_at("is_provisional") == "false"
    for at in [2, 3] {
      expect site.balance("2026-07-01", "2026-07-31").json_at("pipes.{at}.passed")
        == `{"least":0,"most":0}`
    }
  })
}
