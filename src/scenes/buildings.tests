// Setting a building up: its people and its plumbing, and taking a part out again.
import tasks
import server/scenarios { anonymous }
import /src/main { installer, with_server, with_token }
import /src/samples
import ./bodies { entry, id_of, named, tank_body }
import ./sites {
  add, add_apartment, add_building, add_lone_cistern, add_person, add_pipe, add_site, add_tank,
  balance_of, expect_conflict,
}

with main

// ## People

test "only the installer adds a building, and each has its own name" {
  with_server(() => {
    body = `{"name":"Durango 12"}`
    expect anonymous().post("/buildings", body).status() == 401
    expect with_token("stranger", "a guess at the token").post("/buildings", body).status() == 401
    expect installer().post("/buildings", body).status() == 201
    expect installer().post("/buildings", body).status() == 409
  })
}

test "a person sees only their own building, until their token is replaced or they're removed" {
  with_server(() => {
    (durango, _) = (add_building("Durango 12"), add_building("Sonora 80"))
    (chuy, lupe) = (add_person(durango, "Chuy"), add_person(durango, "Lupe"))
    expect installer().get("/buildings").int_at("items.size") == 2
    expect chuy.get("/buildings").json_at("items") == `[{"id":1,"name":"Durango 12"}]`
    expect chuy.post("{durango}/people/2/token", "").status() == 403

    expect installer().post("{durango}/people/1/token", "").status() == 201
    expect installer().delete("{durango}/people/2").status() == 204
    expect chuy.get("/buildings").status() == 401 and lupe.get("/buildings").status() == 401
  })
}

test "a resident lives in one of the building's own apartments" {
  with_server(() => {
    (durango, sonora) = (add_building("Durango 12"), add_building("Sonora 80"))
    apartment = add_apartment(durango, "101")
    ana = `{"name":"Ana","role":"resident","apartment_id":1}`
    expect installer().post("{durango}/people", `{"name":"Ana","role":"resident"}`).status() == 400
    expect installer().post("{sonora}/people", ana).status() == 409
    expect installer().post("/buildings/3/people", ana).status() == 404
    expect installer().post("{durango}/people", ana).status() == 201
    expect installer().get("{durango}/people").text_at("items.0.name") == "Ana"
    expect installer().delete("{durango}/apartments/{apartment}").status() == 409
  })
}

// ## Plumbing

test "the installer lays out the plumbing, a caretaker sees it, and a resident doesn't" {
  with_server(() => {
    site = add_site()
    _ = site.add_neighbor()
    garden = site.add_garden(site.roof_section_id)
    expect site.caretaker.get(site.path).int_at("pipes.size") == 5
    expect site.caretaker.get(site.path).int_at("tanks.1.capacity_liters") == 2_500
    expect site.resident.get(site.path).status() == 403
    expect site.caretaker.get(add_building("Sonora 80")).status() == 404

    expect site.caretaker.delete(garden).status() == 403
    expect installer().delete(garden).status() == 204
    expect installer().delete(site.roof_tank).status() == 204
    expect installer().delete("{site.path}/sections/2").status() == 409
    expect installer().get(site.path).int_at("pipes.size") == 4
  })
}

test "a pipe has two different ends, at least one of which is a section of its building" {
  with_server(() => {
    pipes = "{add_site().path}/pipes"
    for body in [
      `{"name":"a","to_apartment_id":1}`,
      `{"name":"a","from_section_id":1,"to_section_id":1}`,
      `{"name":"a","from_section_id":1,"to_section_id":2,"to_apartment_id":1}`,
    ] {
      expect installer().post(pipes, body).status() == 400
    }

    sonora = add_building("Sonora 80")
    expect installer().post("{sonora}/pipes", `{"name":"a","to_section_id":1}`).status() == 409
  })
}

test "a building has a quota of sections" {
  with_server(() => {
    sections = "{add_building("Durango 12")}/sections"
    for n in 0..50 { _ = add(installer(), sections, named("Riser {n}")) }
    expect installer().post(sections, named("One more")).text_at("code") == "over_quota"
  })
}

// ## Removing a pipe or a tank

test "a capped tap stays, so that its water isn't listed as a leak, unless it never existed" {
  with_server(() => {
    site = add_lone_cistern()
    tap = add_pipe(site.path, "Garden", site.section_id, none)
    site.level("02T08:00", 15_000)
    site.level("20T08:00", 5_000)
    expect_conflict(installer().delete(tap), "may_have_had_water")
    expect site.findings() == []
    expect installer().delete("{tap}?never_existed=true").status() == 204
    expect site.findings() == [(:leak, 9_800)]
  })
}

test "a tank with no levels stays once the building has an entry, unless it never existed" {
  with_server(() => {
    site = add_lone_cistern()
    early = add_tank(site.path, site.section_id, tank_body("Spare", 5_000, 100))
    expect installer().delete(early).status() == 204

    spare = add_tank(site.path, site.section_id, tank_body("Spare", 5_000, 100))
    site.level("02T08:00", 15_000)
    site.level("20T08:00", 12_000)
    expect_conflict(installer().delete(spare), "may_have_had_water")
    expect site.findings() == []
    expect installer().delete("{spare}?never_existed=true").status() == 204
    expect site.findings() == [(:leak, 2_800)]
  })
}

test "after any one entry, no removal of any part changes a building's balance" {
  kind = each("level", "truck", "reading")
  with_server(() => {
    (site, other) = (add_site("Durango 12"), add_site("Sonora 80"))
    _ = site.add_neighbor()
    _ = site.add_garden(site.roof_section_id)
    other_garden = other.add_garden(other.roof_section_id)
    match kind {
      "level" => expect site.level(site.roof_tank, "2027-01-10", 900).status() == 201
      "truck" => expect site.deliver("2027-01-10").status() == 201
      else => _ = site.fit(site.mains, "2027-01-10", 0)
    }

    before = balance_of(samples.days(0, 31))
    plumbing = installer().get(site.path)
    for parts in ["pipes", "tanks", "sections", "apartments"] {
      for at in 0..plumbing.int_at("{parts}.size") {
        _ = installer().delete("{site.path}/{parts}/{plumbing.int_at("{parts}.{at}.id")}")
        expect balance_of(samples.days(0, 31)) == before
      }
    }

    for part in [other_garden, other.cistern] { expect installer().delete(part).status() == 204 }
  })
}

test "a part that's missing or has entries of its own is refused as such, whatever is said of it" {
  query = each("", "?never_existed=false", "?never_existed=true")
  with_server(() => {
    (site, other) = (add_site("Durango 12"), add_site("Sonora 80"))
    garden = site.add_garden(site.roof_section_id)
    _ = site.level(site.roof_tank, "2027-01-10", 900)
    _ = site.deliver("2027-01-10")
    _ = site.fit(site.mains, "2027-01-10", 0)
    for part in [site.roof_tank, site.cistern, site.mains] {
      reply = installer().delete("{part}{query}")
      expect reply.status() == 409 and not reply.contains("may_have_had_water")
    }

    for of_other_building in ["tanks/{id_of(other.cistern)}", "pipes/{id_of(other.mains)}"] {
      expect installer().delete("{site.path}/{of_other_building}{query}").status() == 404
    }

    expect site.caretaker.delete("{garden}{query}").status() == 403
  })
}

test "a pipe that's removed as the first entry is made is either gone or refused" {
  with_server(() => {
    site = add_lone_cistern()
    tap = add_pipe(site.path, "Garden", site.section_id, none)
    caretaker = add_person(site.path, "Chuy")
    statuses = simulate(only: [], () => tasks.map_index(2, i => {
      if i == 0 {
        installer().delete(tap).status()
      } else {
        caretaker.post("{site.tank}/levels", entry("2026-06-02", 15_000)).status()
      }
    }))

    expect statuses == [204, 201] or statuses == [409, 201]
    expect installer().get(site.path).int_at("pipes.size") == if statuses[0] == 204 { 0 } else { 1 }
  })
}

test "a pipe that's in a shutoff can't be removed, even if it never existed" {
  with_server(() => {
    site = add_site()
    garden = site.add_garden(site.cistern_section_id)
    capped = site.shut([garden], "2026-06-10", none)
    for query in ["", "?never_existed=true"] {
      expect installer().delete("{garden}{query}").status() == 409
    }

    expect site.caretaker.delete(capped).status() == 204
    expect installer().delete(garden).status() == 204
  })
}
