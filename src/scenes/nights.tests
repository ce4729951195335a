// A night with the valves shut: the shutoff's test, and the leak that it shows.
import json
import time
import /src/balance { Kind }
import /src/entries { Figure }
import /src/main { installer, with_server }
import /src/reports
import /src/samples
import ./bodies { dawn, dusk, in_june, shutoff_body, tank_body }
import ./sites { Site, add_site, add_tank, expect_conflict }

with main

// Both tanks fall in the night of June 10, and the cistern has a garden tap. Nothing is shut yet.
fn add_falling_site(cistern_at_dawn: Int = 14_400) -> Site {
  site = add_site(has_depths: false)
  _ = site.add_garden(site.cistern_section_id)
  site.read_overnight(site.cistern, :liters(15_000), :liters(cistern_at_dawn))
  site.read_overnight(site.roof_tank, :liters(2_000), :liters(1_980))
  site
}

test "a night with every pipe shut shows a leak, until the shutoff is removed" {
  with_server(() => {
    site = add_falling_site()
    expect site.leaks() == []
    shutoff = site.shut_overnight()
    expect site.verdicts(shutoff)
      == [`{"least":400,"most":800} [] "leak"`, `{"least":-80,"most":120} [] "holds"`]
    reply = site.caretaker.get("{shutoff}/test")
    expect reply.text_at("sections.1.from.earliest") == "2026-06-11T04:00:00.000Z"
    expect reply.text_at("sections.1.to.latest") == "2026-06-11T12:00:00.000Z"
    expect site.resident.get("{shutoff}/test").status() == 403
    expect site.leaks() == [("Cistern", 400, 1_200)]
    expect site.caretaker.delete(shutoff).status() == 204
    expect site.leaks() == [] and site.caretaker.get("{shutoff}/test").status() == 404
  })
}

test "a night's leak still shows in a year with three levels a day" {
  set_time_limit(2m)
  with_server(() => {
    site = add_falling_site()
    _ = site.shut_overnight()
    for day in -365..0 {
      for hour in [8, 12, 16] {
        at = time.format(samples.hour(24 * day + hour).earliest)
        expect site.level(site.cistern, at, 15_000).status() == 201
      }
    }

    expect site.leaks("2026-01-01", "2026-12-31") == [("Cistern", 400, 1_200)]
  })
}

test "with the pump open, a night's leak is in the cistern and the roof together" {
  with_server(() => {
    site = add_falling_site()
    expect site.verdicts(site.shut_overnight(open: [site.pump])) == [
      `{"least":null,"most":800} [2] "cannot_tell"`,
      `{"least":-80,"most":null} [2] "cannot_tell"`,
    ]
    expect site.leaks() == [("Cistern and Roof", 320, 960)]
  })
}

test "a level that may have been read before the valves were shut shows no leak" {
  with_server(() => {
    site = add_falling_site()
    shutoff = site.shut(site.every_pipe(), "{in_june("10T21:30")}/{in_june("10T22:30")}", dawn())
    expect site.verdicts(shutoff) == [`null null "cannot_tell"`, `null null "cannot_tell"`]
    expect site.caretaker.get("{shutoff}/test").json_at("sections.0")
      == `{"id":1,"name":"Cistern","from":null,"to":null,"loss":null,"open_pipe_ids":null,"verdict":"cannot_tell"}`
    expect site.leaks() == []
  })
}

test "two shutoffs that touch show a night's leak, and two that are a minute apart don't" {
  with_server(() => {
    site = add_falling_site()
    _ = site.shut(site.every_pipe(), dusk(), in_june("11T02:00"))
    second = site.shut(site.every_pipe(), in_june("11T02:00"), dawn())
    expect site.leaks() == [("Cistern", 400, 1_200)]
    later = shutoff_body(site.every_pipe(), in_june("11T02:01"), dawn())
    expect site.caretaker.put(second, later).status() == 204
    expect site.leaks() == []
  })
}

test "a truck that may have been unloading leaves a leak a leak, but nothing can be said to hold" {
  (level, has_truck, expected) = each(
    (14_400, true, `{"least":400,"most":11327} [] "leak"`),
    (15_000, true, `{"least":-200,"most":10727} [] "cannot_tell"`),
    (15_000, false, `{"least":-200,"most":200} [] "holds"`),
  )
  with_server(() => {
    site = add_falling_site(cistern_at_dawn: level)
    if has_truck { expect site.deliver(in_june("11T06:30")).status() == 201 }

    expect site.verdicts(site.shut_overnight())[0] == expected
  })
}

test "a test has both times, and at most seven days surely shut" {
  with_server(() => {
    site = add_site()
    for shutoff in [
      site.shut(site.every_pipe(), dusk(), none),
      site.shut(site.every_pipe(), none, dawn()),
      site.shut(site.every_pipe(), dusk(), in_june("17T22:01")),
    ] {
      expect_conflict(site.caretaker.get("{shutoff}/test"), "not_a_test")
    }

    expect site.verdicts(site.shut(site.every_pipe(), "2026-06-01", "2026-06-09")).size == 2
  })
}

// ## Levels in centimeters

const roof_holds: Str = `{"least":-116,"most":116} [] "holds"`

test "a night's fall of ten centimeters is a leak, whichever way its first level is entered" {
  (first, least, most) = each((Figure.cm(150), 700, 1_300), (Figure.liters(15_000), 750, 1_250))
  with_server(() => {
    site = add_site()
    shutoff = site.shut_overnight()
    site.read_overnight(site.roof_tank, :cm(128), :cm(128))
    site.read_overnight(site.cistern, first, :cm(140))
    expect site.verdicts(shutoff)
      == ["\{\"least\":{least},\"most\":{most}} [] \"leak\"", roof_holds]
    expect site.leaks() == [("Cistern", least, 3 * least)]
  })
}

test "a stick that stays at its mark holds, and one that rises ten centimeters is a surplus" {
  with_server(() => {
    site = add_site()
    shutoff = site.shut_overnight()
    site.read_overnight(site.roof_tank, :cm(128), :cm(128))
    expect site.stick(site.cistern, dusk(), 150).status() == 201
    second = site.stick(site.cistern, dawn(), 150).int_at("id")
    expect site.verdicts(shutoff) == [`{"least":-300,"most":300} [] "holds"`, roof_holds]
    expect site.leaks() == []

    expect site.caretaker.delete("{site.path}/levels/{second}").status() == 204
    expect site.stick(site.cistern, dawn(), 160).status() == 201
    expect site.verdicts(shutoff) == [`{"least":-1300,"most":-700} [] "surplus"`, roof_holds]
  })
}

test "a fall of one mark isn't a leak, though it's listed as more than the tolerances" {
  with_server(() => {
    site = add_site(cistern_tolerance: 10)
    shutoff = site.shut_overnight()
    site.read_overnight(site.roof_tank, :cm(128), :cm(128))
    site.read_overnight(site.cistern, :cm(150), :cm(149))

    expect site.figures(site.cistern) == ["150 15000", "149 14900"]
    expect site.verdicts(shutoff) == [`{"least":-20,"most":220} [] "holds"`, roof_holds]
    expect site.leaks() == []
  })
}

// ## Where a night can mislead
// README.md warns of each of these.

// The kind, the one section and the least liters of each of June's findings.
fn Site.findings(self) -> List<(Kind, Text, Int)> {
  json.decode<reports.Report>(@balance().body).findings.map(finding => {
    expect finding.sections.size == 1
    (finding.kind, finding.sections[0].name, finding.least_liters)
  })
}

test "water that runs back down the pump's pipe is a leak above, and a surplus that isn't listed" {
  with_server(() => {
    site = add_site()
    _ = site.shut_overnight(open: [site.pump])
    site.read_overnight(site.cistern, :cm(140), :cm(150))
    site.read_overnight(site.roof_tank, :cm(128), :cm(64))
    expect site.findings() == [(:leak, "Roof", 884), (:surplus, "Cistern", 700)]
    listed = installer().get("/leaks?from=2026-06-01&to=2026-06-30")
    expect listed.int_at("items.size") == 1
    expect listed.json_at("items.0.finding") == site.balance().json_at("findings.0")
  })
}

test "a night's leak at the turn of a month is in neither month, but in the two together" {
  with_server(() => {
    site = add_site()
    shutoff = site.shut_overnight("06-30")
    site.read_overnight(site.cistern, :cm(150), :cm(100), "06-30")
    expect site.verdicts(shutoff)[0] == `{"least":4700,"most":5300} [] "leak"`
    expect site.leaks() == [] and site.leaks("2026-07-01", "2026-07-31") == []
    expect site.leaks(to: "2026-07-31") == [("Cistern", 4_700, 14_100)]
  })
}

test "a section holds for ten minutes, if its last level is read a minute after the shutoff" {
  with_server(() => {
    site = add_site()
    shutoff = site.shut_overnight()
    for (at, cm) in [("10T22:00", 150), ("10T22:10", 150), ("11T06:01", 100)] {
      expect site.stick(site.cistern, in_june(at), cm).status() == 201
    }

    expect site.verdicts(shutoff)[0] == `{"least":-300,"most":300} [] "holds"`
    reply = site.caretaker.get("{shutoff}/test")
    expect reply.text_at("sections.0.from.earliest") == "2026-06-11T04:00:00.000Z"
    expect reply.text_at("sections.0.to.latest") == "2026-06-11T04:10:00.000Z"
    expect site.findings() == []
  })
}

test "two tanks show a night's leak if they're read at once, and nothing if a minute apart" {
  is_at_once = each(true, false)
  with_server(() => {
    site = add_site()
    second = add_tank(site.path, site.roof_section_id, tank_body("Second", 2_500, 50, depth: 160))
    shutoff = site.shut_overnight()
    site.read_overnight(site.roof_tank, :cm(150), :cm(10))
    if is_at_once {
      site.read_overnight(second, :cm(150), :cm(10))
      expect site.verdicts(shutoff)[1] == `{"least":4140,"most":4608} [] "leak"`
      expect site.findings() == [(:leak, "Roof", 4_140)]
    } else {
      expect site.stick(second, in_june("10T22:01"), 150).status() == 201
      expect site.stick(second, in_june("11T05:59"), 10).status() == 201
      expect site.verdicts(shutoff)[1] == `null null "cannot_tell"` and site.findings() == []
    }
  })
}
