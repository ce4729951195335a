// Sets up buildings through the routes, makes their entries, and reads their reports. Most scenes
// begin with `add_site`. A helper that only one file's scenes use is in that file.
import json
import server/scenarios { Reply, TestClient }
import /src/balance { Kind }
import /src/billing
import /src/entries { Figure }
import /src/main { installer, with_token }
import /src/plumbing { Plumbing }
import /src/reports
import /src/spans { Span }
import ./bodies {
  TankBody, TruckBody, dawn, dusk, entry, fitting, in_june, level_body, named, shutoff_body,
  tank_body,
}

// ## Requests

fn added_id(reply: Reply) -> Int {
  expect reply.status() == 201
  reply.int_at("id")
}

// Sends a request that has to add something, and returns its id.
pub fn add(client: TestClient, path: Str, body: Str) -> Int { added_id(client.post(path, body)) }

pub fn expect_conflict(reply: Reply, code: Str) {
  expect reply.status() == 409 and reply.text_at("code") == code
}

// ## Any building, by its path

// Returns the new building's path.
pub fn add_building(name: Str) -> Text {
  "/buildings/{add(installer(), "/buildings", named(name))}"
}

pub fn add_section(building: Str, name: Str) -> Int {
  add(installer(), "{building}/sections", named(name))
}

pub fn add_apartment(building: Str, name: Str) -> Int {
  add(installer(), "{building}/apartments", named(name))
}

// Adds a resident of the apartment, or a caretaker if there's none.
pub fn add_person(building: Str, name: Str, apartment_id: Int? = none) -> TestClient {
  role = if apartment_id is none { "caretaker" } else { "resident" }
  body =
    json.object().put("name", name).put("role", role).put("apartment_id", apartment_id).finish()
  id = add(installer(), "{building}/people", body)
  with_token(name, installer().post("{building}/people/{id}/token", "").text_at("token"))
}

pub fn try_to_add_tank(building: Str, section_id: Int, take body: TankBody) -> Reply {
  installer().post("{building}/tanks", json.encode(TankBody { ..body, section_id }))
}

// Returns the new tank's path.
pub fn add_tank(building: Str, section_id: Int, take body: TankBody) -> Text {
  "{building}/tanks/{added_id(try_to_add_tank(building, section_id, body))}"
}

pub fn correct_tank(path: Str, body: TankBody) -> Reply { installer().put(path, json.encode(body)) }

// Returns the new pipe's path.
pub fn add_pipe(building: Str, name: Str, from: Int?, to: Int?, apartment: Int? = none) -> Text {
  body = json.object()
    .put("name", name)
    .put("from_section_id", from)
    .put("to_section_id", to)
    .put("to_apartment_id", apartment)
    .finish()
  "{building}/pipes/{add(installer(), "{building}/pipes", body)}"
}

pub fn send_truck(client: TestClient, tank: Str, body: TruckBody) -> Reply {
  client.post("{tank}/deliveries", json.encode(body))
}

// ## The usual building

// The mains fill a cistern, and a pump lifts its water to a rooftop tank, which feeds one flat. The
// fields that are Text are paths.
pub data Site {
  path: Text,
  caretaker: TestClient,
  resident: TestClient,
  cistern_section_id: Int,
  roof_section_id: Int,
  cistern: Text,
  roof_tank: Text,
  mains: Text,
  pump: Text,
  flat: Text,
}

// With depths, a centimeter is 100 liters in the cistern, and 15.625 on the roof. `prefix` begins
// the name of each of its parts.
pub fn add_site(
  name: Str = "Durango 12",
  cistern_tolerance: Int = 100,
  has_depths: Bool = true,
  prefix: Str = "",
) -> Site {
  path = add_building(name)
  (below, above) = (add_section(path, "{prefix}Cistern"), add_section(path, "{prefix}Roof"))
  apartment = add_apartment(path, "{prefix}A")
  cistern_depth: Int? = if has_depths { 200 } else { none }
  roof_depth: Int? = if has_depths { 160 } else { none }
  Site {
    caretaker: add_person(path, "{name} caretaker"),
    resident: add_person(path, "{name} resident", apartment),
    cistern_section_id: below,
    roof_section_id: above,
    cistern: add_tank(
      path,
      below,
      tank_body("{prefix}Cistern", 20_000, cistern_tolerance, cistern_depth),
    ),
    roof_tank: add_tank(path, above, tank_body("{prefix}Roof", 2_500, 50, roof_depth)),
    mains: add_pipe(path, "{prefix}Mains", none, below),
    pump: add_pipe(path, "{prefix}Pump", below, above),
    flat: add_pipe(path, "{prefix}Flat", above, none, apartment),
    path,
  }
}

// A second flat, which the roof feeds too.
pub data Neighbor { resident: TestClient, flat: Text }

pub fn Site.add_neighbor(self, name: Str = "B") -> Neighbor {
  apartment = add_apartment(@path, name)
  Neighbor {
    resident: add_person(@path, "{name} resident {apartment}", apartment),
    flat: add_pipe(@path, name, @roof_section_id, none, apartment),
  }
}

// Adds a common tap, and returns its path.
pub fn Site.add_garden(self, section_id: Int) -> Text {
  add_pipe(@path, "Garden", section_id, none)
}

pub fn Site.every_pipe(self) -> List<Text> {
  json.decode<Plumbing>(@caretaker.get(@path).body).pipes.map(pipe => "{@path}/pipes/{pipe.id}")
}

pub fn Site.correct_cistern(self, depth: Int?, capacity: Int = 20_000) -> Reply {
  correct_tank(@cistern, tank_body("Cistern", capacity, 100, depth))
}

// ## What its caretaker enters

pub fn Site.level(self, tank: Str, at: Str, liters: Int) -> Reply {
  @caretaker.post("{tank}/levels", entry(at, liters))
}

pub fn Site.stick(self, tank: Str, at: Str, cm: Int) -> Reply {
  @caretaker.post("{tank}/levels", level_body(at, :cm(cm)))
}

// Sends the usual truck to the cistern.
pub fn Site.deliver(self, at: Str, receipt: Str? = none) -> Reply {
  send_truck(@caretaker, @cistern, TruckBody { at, receipt })
}

// Fits a meter that's good to 2%, and returns the reading's id.
pub fn Site.fit(self, pipe: Str, at: Str, liters: Int, old_liters: Int? = none) -> Int {
  add(@caretaker, "{pipe}/readings", fitting(at, liters, old_liters))
}

// Fits a meter that has the usual tolerance.
pub fn Site.fit_usual(self, pipe: Str, at: Str, liters: Int, resolution: Int = 1) {
  _ = add(
    @caretaker,
    "{pipe}/readings",
    fitting(at, liters, resolution: resolution, tolerance: none),
  )
}

pub fn Site.read(self, pipe: Str, at: Str, liters: Int) -> Reply {
  @caretaker.post("{pipe}/readings", entry(at, liters))
}

pub fn Site.try_to_shut(self, pipes: [Text], from: Str?, until: Str?) -> Reply {
  @caretaker.post("{@path}/shutoffs", shutoff_body(pipes, from, until))
}

// Returns the new shutoff's path.
pub fn Site.shut(self, pipes: [Text], from: Str?, until: Str?) -> Text {
  "{@path}/shutoffs/{added_id(@try_to_shut(pipes, from, until))}"
}

// Enters a tank's level at dusk, and again at dawn.
pub fn Site.read_overnight(self, tank: Str, first: Figure, last: Figure, day: Str = "06-10") {
  _ = add(@caretaker, "{tank}/levels", level_body(dusk(day), first))
  _ = add(@caretaker, "{tank}/levels", level_body(dawn(day), last))
}

// Shuts every pipe but those in `open` from dusk to dawn, and returns the shutoff's path.
pub fn Site.shut_overnight(self, day: Str = "06-10", open: [Text] = []) -> Text {
  @shut(@every_pipe().filter(pipe => not open.has(pipe)), dusk(day), dawn(day))
}

// Everything but the pump has a meter. In January the mains bring 20,000 liters and a truck 10,000,
// and the apartments and the garden draw 12,000, 6,000 and 2,000. The cistern ends at `last_level`,
// which is 15,000 if nothing is lost. No two meters are read on the same day.
pub fn add_january(name: Str, last_level: Int) -> (Site, Neighbor) {
  site = add_site(name, cistern_tolerance: 200, has_depths: false)
  neighbor = site.add_neighbor()
  pipes = [site.mains, site.flat, neighbor.flat, site.add_garden(site.roof_section_id)]
  for at, liters in [20_000, 12_000, 6_000, 2_000] {
    _ = site.fit(pipes[at], "2026-12-{20 + at}", 1_000)
    expect site.read(pipes[at], "2027-01-0{2 + at}", 1_000).status() == 201
    expect site.read(pipes[at], "2027-01-{26 + at}", 1_000 + liters).status() == 201
    expect site.read(pipes[at], "2027-02-0{2 + at}", 1_000 + liters).status() == 201
  }

  expect site.deliver("2027-01-15").status() == 201
  expect site.level(site.cistern, "2027-01-01", 5_000).status() == 201
  expect site.level(site.cistern, "2027-01-31", last_level).status() == 201
  (site, neighbor)
}

// ## What its caretaker is shown

// Each level's centimeters and liters, the earliest first.
pub fn Site.figures(self, tank: Str) -> List<Text> {
  reply = @caretaker.get("{tank}/levels")
  List
    .filled_by(reply.int_at("items.size"), at => {
      "{reply.json_at("items.{at}.cm")} {reply.json_at("items.{at}.liters")}"
    })
    .reversed()
}

pub fn Site.balance(self, from: Str = "2026-06-01", to: Str = "2026-06-30") -> Reply {
  @caretaker.get("{@path}/balance?from={from}&to={to}")
}

// Each finding's sections, least liters and least liters a day. They have to be leaks, and the same
// in the balance as in the installer's list.
pub fn Site.leaks(
  self,
  from: Str = "2026-06-01",
  to: Str = "2026-06-30",
) -> List<(Text, Int, Int)> {
  found = json.decode<reports.Report>(@balance(from, to).body).findings
  listed = installer().get("/leaks?from={from}&to={to}")
  expect listed.int_at("items.size") == found.size
  for at, finding in found {
    expect listed.json_at("items.{at}.finding") == json.encode(finding)
  }

  found.map(finding => {
    names = finding.sections.map(section => section.name).join(" and ")
    (names, finding.least_liters, finding.least_liters_per_day)
  })
}

// Each section's loss, open pipes and verdict.
pub fn Site.verdicts(self, shutoff: Str) -> List<Text> {
  reply = @caretaker.get("{shutoff}/test")
  List.filled_by(reply.int_at("sections.size"), at => {
    ["loss", "open_pipe_ids", "verdict"]
      .map(field => reply.json_at("sections.{at}.{field}"))
      .join(" ")
  })
}

pub fn Site.shares(self, month: Str) -> Reply { @caretaker.get("{@path}/shares?month={month}") }

// ## A building with no pipes

// A building of one section, with a 20,000 liter tank and no pipes. The fields that are Text are
// paths.
pub data LoneCistern { path: Text, section_id: Int, tank: Text }

pub fn add_lone_cistern() -> LoneCistern {
  path = add_building("Durango 12")
  section_id = add_section(path, "Cistern")
  LoneCistern {
    tank: add_tank(path, section_id, tank_body("Large", 20_000, 100)),
    section_id,
    path,
  }
}

pub fn LoneCistern.level(self, day_and_time: Str, liters: Int) {
  _ = add(installer(), "{@tank}/levels", entry(in_june(day_and_time), liters))
}

// The kind and the least liters of each of June's findings.
pub fn LoneCistern.findings(self) -> List<(Kind, Int)> {
  reply = installer().get("{@path}/balance?from=2026-06-01&to=2026-06-30")
  json.decode<reports.Report>(reply.body).findings.map(each => (each.kind, each.least_liters))
}

// ## The first building's whole replies

pub fn balance_of(period: Span) -> reports.Report {
  (first, last) = (spans.date_at(period.earliest), spans.date_at(period.latest - 1h))
  json.decode<reports.Report>(installer().get("/buildings/1/balance?from={first}&to={last}").body)
}

pub fn shares_of(month: Str) -> billing.MonthShares {
  json.decode<billing.MonthShares>(installer().get("/buildings/1/shares?month={month}").body)
}
