// Entering a tank's levels, in liters or in centimeters.
import /src/main { installer, with_server }
import /src/samples
import ./bodies { tank_body, written }
import ./sites { add_site, add_tank, expect_conflict }

with main

test "a caretaker enters levels in any order, and takes a wrong one back" {
  with_server(() => {
    site = add_site(has_depths: false)
    expect site.level(site.cistern, "2027-03-01", 9_000).status() == 201
    id = site.level(site.cistern, "2027-02-03T08:30:00-06:00", 20_000).int_at("id")
    levels = site.caretaker.get("{site.cistern}/levels")
    expect levels.int_at("items.0.liters") == 9_000
    expect levels.text_at("items.1.at.earliest") == "2027-02-03T14:30:00.000Z"

    expect site.resident.delete("{site.path}/levels/{id}").status() == 403
    expect site.caretaker.delete("{site.path}/levels/{id}").status() == 204
    expect site.caretaker.get("{site.cistern}/levels").int_at("items.size") == 1
    expect installer().delete(site.cistern).status() == 409
  })
}

test "a level is refused if it's over the brim, in the future or entered twice" {
  with_server(() => {
    site = add_site(has_depths: false)
    expect site.level(site.cistern, "2027-02-03", 20_001).text_at("field") == "liters"
    expect site.level(site.cistern, "2027-03-02", 100).text_at("field") == "at"
    expect site.level(site.cistern, "yesterday", 100).text_at("field") == "at"
    expect site.level(site.cistern, "2027-02-03", 100).status() == 201
    expect site.level(site.cistern, "2027-02-03", 200).status() == 409
  })
}

test "a level is listed as it was entered, and centimeters with the nearest liters too" {
  with_server(() => {
    site = add_site()
    for at, cm in [0, 2, 4, 128, 160] {
      expect site.stick(site.roof_tank, "2026-06-0{at + 1}", cm).status() == 201
    }

    expect site.level(site.roof_tank, "2026-06-06", 1_000).status() == 201
    expect site.figures(site.roof_tank)
      == ["0 0", "2 31", "4 63", "128 2000", "160 2500", "null 1000"]
  })
}

test "a level has either liters or whole centimeters, within a depth that its tank has" {
  with_server(() => {
    site = add_site()
    for (figures, field) in [
      (`,"cm":161`, "cm"),
      (`,"cm":-1`, "cm"),
      (`,"cm":80.5`, "cm"),
      (`,"cm":80,"liters":1250`, "liters"),
      (`,"cm":null,"liters":null`, "liters"),
      ("", "liters"),
    ] {
      refused = site.caretaker.post("{site.roof_tank}/levels", "\{\"at\":\"2026-06-01\"{figures}}")
      expect refused.status() == 400 and refused.text_at("field") == field
    }

    spare = add_tank(site.path, site.cistern_section_id, tank_body("Spare", 900, 5))
    for cm in [10, 0] { expect site.stick(spare, "2026-06-01", cm).status() == 400 }
    expect site.figures(site.roof_tank) == [] and site.figures(spare) == []
  })
}

test "both kinds of level share a tank's times, and its hundred a month" {
  with_server(() => {
    site = add_site()
    expect site.stick(site.cistern, "2027-03-02", 10).text_at("field") == "at"
    for n in 0..50 {
      (first, second) = (written(samples.hour(2 * n)), written(samples.hour(2 * n + 1)))
      expect site.stick(site.cistern, first, n).status() == 201
      expect site.level(site.cistern, first, n).status() == 409
      expect site.level(site.cistern, second, n).status() == 201
      expect site.stick(site.cistern, second, n).status() == 409
    }

    expect_conflict(site.stick(site.cistern, "2027-01-20", 10), "over_quota")
    expect_conflict(site.level(site.cistern, "2027-01-20", 10), "over_quota")
    expect site.stick(site.cistern, "2027-02-20", 10).status() == 201
  })
}
