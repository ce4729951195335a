// A period's balance, and the installer's list of leaks.
import json
import /src/main { installer, with_server }
import ./bodies { start_of }
import ./sites { Site, add, add_apartment, add_january, add_pipe, add_section, add_site }

with main

const january: Str = "from=2027-01-01&to=2027-01-31"

test "a building that balances shows the least and most for each section, and no findings" {
  with_server(() => {
    (site, _) = add_january("Durango 12", last_level: 15_000)
    report = site.caretaker.get("{site.path}/balance?{january}")
    expect report.json_at("findings") == "[]" and report.json_at("sections.0.can_balance") == "true"
    expect report.json_at("sections.0.water_in") == `{"least":29129,"most":30937}`
    expect report.json_at("sections.1.water_out") == `{"least":19603,"most":20412}`
    expect report.json_at("pipes.1.passed") == `{"least":17103,"most":50937}`
    expect installer().get("/leaks").json_at("items") == "[]"

    // Nobody has read the meters since, so there's no telling how much has run.
    expect site.caretaker.get("{site.path}/balance").json_at("sections.0.water_in.most") == "null"
    expect site.resident.get("{site.path}/balance").status() == 403
  })
}

test "the installer gets every building's likely leaks, the largest first" {
  with_server(() => {
    sites = [("Durango 12", 9_000), ("Sonora 80", 15_000), ("Colima 7", 2_000)].map(
      ((name, last_level)) => add_january(name, last_level).0
    )

    leaks = installer().get("/leaks")
    expect leaks.int_at("items.size") == 2 and leaks.text_at("items.0.building.name") == "Colima 7"
    expect leaks.int_at("items.0.finding.sections.size") == 2

    // Of the 6,000 liters lost, the rooftop tank and the levels explain 2,900, and the meters and
    // the truck 1,283.
    expect leaks.int_at("items.1.finding.least_liters") == 1_817
    expect sites[0].caretaker.get("{sites[0].path}/balance").json_at("sections.1.can_balance")
      == "false"
    expect sites[0].caretaker.get("/leaks").status() == 403

    first_page = installer().get("/leaks?limit=2")
    expect first_page.int_at("items.size") == 1
    expect installer().get("/leaks?after={first_page.text_at("next")}").int_at("items.size") == 1
    expect installer().get("/leaks?from=2027-02-01").json_at("items") == "[]"
  })
}

test "a period counts the right meter, however many readings and rollovers came before" {
  with_server(() => {
    site = add_site()
    _ = site.fit(site.mains, "2026-01-01", 7_000_000)
    _ = site.fit(site.mains, "2026-02-01", 5_000_000, old_liters: 8_000_000)
    for (at, liters, rolled_over) in [
      ("2026-06-01", 100, true),
      ("2026-09-01", 9_000_000, false),
      ("2026-12-31", 9_999_000, false),
      ("2027-02-01", 8_799, true),
    ] {
      body =
        json.object().put("at", at).put("liters", liters).put("rolled_over", rolled_over).finish()
      _ = add(site.caretaker, "{site.mains}/readings", body)
    }

    _ = site.read(site.mains, "2027-02-10", 20_000)
    _ = site.fit(site.mains, "2027-02-20", 0)
    report = site.caretaker.get("{site.path}/balance?{january}")
    expect report.json_at("pipes.0.passed") == `{"least":0,"most":10000}`
  })
}

test "a period runs forward, for up to 366 days" {
  with_server(() => {
    for days in [
      "from=2027-02-01&to=2027-01-31", "from=2026-01-01&to=2027-01-02", "to=0000-01-01",
      "to=9999-12-31", "to=soon",
    ] {
      expect installer().get("/leaks?{days}").status() == 400
    }

    expect installer().get("/leaks?from=2026-01-01&to=2027-01-01").status() == 200
  })
}

// ## An old leak and a new one

test "June's leak on the roof doesn't hide July's, which can't be pinned on one section" {
  with_server(() => {
    site = add_site()
    site.read_overnight(site.roof_tank, :cm(128), :cm(64))
    _ = site.shut_overnight()
    site.read_overnight(site.cistern, :cm(150), :cm(130), "07-20")
    site.read_overnight(site.roof_tank, :cm(128), :cm(128), "07-20")
    _ = site.shut_overnight("07-20", open: [site.pump])
    expect site.leaks(to: "2026-07-31")
      == [("Cistern and Roof", 1_584, 4_752), ("Roof", 884, 2_652)]
    for at in [0, 1] {
      expect site.balance(to: "2026-07-31").json_at("sections.{at}.can_balance") == "false"
    }
  })
}

test "June's leak in the cistern doesn't hide a smaller one there in July" {
  with_server(() => {
    site = add_site()
    site.read_overnight(site.cistern, :cm(150), :cm(100))
    _ = site.shut_overnight()
    site.read_overnight(site.cistern, :cm(150), :cm(140), "07-20")
    _ = site.shut_overnight("07-20")
    expect site.leaks(to: "2026-07-31") == [("Cistern", 4_700, 14_100), ("Cistern", 700, 2_100)]
  })
}

// ## Buildings with many sections

// Fits a meter on that day of January, and reads it so much higher on that day of each month.
fn Site.count_monthly(self, pipe: Str, day: Str, liters: Int) {
  @fit_usual(pipe, start_of("01-{day}"), 0)
  for n in 1..12 {
    expect @read(pipe, start_of("{(n + 1).zero_pad(2)}-{day}"), n * liters).status() == 201
  }
}

test "fitting a meter on each riser doesn't hide a leak in the roof and the risers" {
  (risers, pumped, to, least) =
    each((8, 100_000, "2026-08-31", 30_573), (6, 80_000, "2026-06-30", 10_521))
  with_server(() => {
    site = add_site()
    expect installer().delete(site.flat).status() == 204
    site.count_monthly(site.pump, "01", pumped)
    inlets = List.filled_by(risers, n => {
      riser = add_section(site.path, "Riser {n}")
      apartment = add_apartment(site.path, "{n}")
      site.count_monthly(add_pipe(site.path, "Flat {n}", riser, none, apartment), "01", 10_000)
      add_pipe(site.path, "Riser {n}", site.roof_section_id, riser)
    })

    zone = "Roof and " + List.filled_by(risers, n => "Riser {n}").join(" and ")
    expect site.leaks(to: to).map(leak => (leak.0, leak.1)) == [(zone, least)]
    for inlet in inlets { site.count_monthly(inlet, "15", 10_000) }
    expect site.leaks(to: to).map(leak => (leak.0, leak.1)) == [(zone, least)]
    expect site.balance(to: to).json_at("sections.1.can_balance") == "false"
  })
}
