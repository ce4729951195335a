// Entering trucks, and when their water counts.
import tasks
import time
import /src/main { installer, with_server }
import /src/samples
import ./bodies { TruckBody, entry, in_june }
import ./sites { LoneCistern, add, add_lone_cistern, add_site, balance_of, send_truck, shares_of }

with main

// ## Bills and receipts

test "a truck's bill is whole centavos, and its receipt is entered once" {
  with_server(() => {
    site = add_site()
    path = "{site.cistern}/deliveries"
    for refused in [
      `{"at":"2027-02-03","liters":10000,"bill":1800.005}`,
      `{"at":"2027-02-03","liters":10000,"bill":-1}`,
      `{"at":"2027-02-03","liters":0,"bill":1800}`,
    ] {
      expect site.caretaker.post(path, refused).status() == 400
    }

    body = `{"at":"2027-02-03","liters":10000,"bill":1800.50,"receipt":"A-17"}`
    clients = [site.caretaker, installer()]
    expect tasks.map_index(2, i => clients[i].post(path, body).status()).sorted() == [201, 409]
    listed = site.caretaker.get(path)
    expect listed.json_at("items.0.bill") == "1800.50"
    expect site.caretaker.delete("{site.path}/deliveries/{listed.int_at("items.0.id")}").status()
      == 204
  })
}

test "a receipt that's typed again in lower case or with a stray space isn't billed twice" {
  with_server(() => {
    site = add_site()
    expect site.deliver("2027-02-03", receipt: "A-17").status() == 201
    for again in ["a-17", "A-17 "] {
      expect site.deliver("2027-02-03", receipt: again).status() == 409
    }

    expect shares_of("2027-02").trucks.size == 1
  })
}

test "two spellings of a receipt that are entered at once count once, and only in their building" {
  with_server(() => {
    (durango, sonora) = (add_site("Durango 12"), add_site("Sonora 80"))
    spellings = ["Ñ-17", " ñ-17"]
    statuses = simulate(only: [], () => {
      tasks.map_index(2, i => durango.deliver("2027-02-03", receipt: spellings[i]).status())
    })

    expect statuses.sorted() == [201, 409]
    expect durango.deliver("2027-02-03", receipt: "N-17").status() == 201
    expect sonora.deliver("2027-02-03", receipt: "Ñ-17").status() == 201
  })
}

test "a retry doesn't enter a truck twice, even if a reply is lost" {
  with_server(() => {
    var site = add_site()
    site.caretaker = site.caretaker.with_header("idempotency-key", "k")
    _ = simulate(only: [:lost_reply], () => site.deliver("2027-02-03"))
    expect site.deliver("2027-02-03").status() == 201
    expect site.caretaker.get("{site.cistern}/deliveries").int_at("items.size") == 1
  })
}

// ## The time that a truck takes to unload

fn morning_with_truck(at: Str, noon_level: Int) -> LoneCistern {
  site = add_lone_cistern()
  site.level("10T08:00", 2_000)
  site.level("10T10:05", 4_000)
  site.level("10T12:00", noon_level)
  expect send_truck(installer(), site.tank, TruckBody { at }).status() == 201
  site
}

test "a truck that was still unloading isn't a leak, and is listed at the time that was entered" {
  with_server(() => {
    site = morning_with_truck(in_june("10T10:00"), noon_level: 12_000)
    expect site.findings() == []
    expect installer().get("{site.tank}/deliveries").json_at("items.0.at")
      == `{"earliest":"2026-06-10T16:00:00.000Z","latest":"2026-06-10T16:00:00.000Z"}`
  })
}

test "a load that's still missing after its hour is a leak" {
  with_server(() => {
    expect morning_with_truck(in_june("10T10:00"), noon_level: 4_000).findings() == [(:leak, 7_323)]
  })
}

test "a truck's range is taken as given, so the levels just around it check its load" {
  with_server(() => {
    site = morning_with_truck("{in_june("10T10:00")}/{in_june("10T10:04")}", noon_level: 12_000)
    expect site.findings() == [(:surplus, 7_800), (:leak, 7_323)]
  })
}

type NearMidnight = Int where -130 <= it <= 70
type UnloadingMinutes = Int where 1 <= it <= 60

// Times are in minutes from the midnight that ends January. The truck pumps 200 liters a minute.
test "a truck that's written down as it comes or leaves is in the bounds, and billed by that time" (
  came: NearMidnight,
  minutes: UnloadingMinutes,
  is_written_as_it_leaves: Bool,
) {
  midnight = samples.day(31).earliest
  written_at = if is_written_as_it_leaves { came + minutes } else { came }
  with_server(() => {
    site = add_lone_cistern()
    truck = TruckBody { at: time.format(midnight + 1m * written_at), liters: 200 * minutes }
    expect send_truck(installer(), site.tank, truck).status() == 201
    for now in -150..=150 by 25 {
      liters = 2_000 + 200 * (now - came).clamp(0, minutes)
      _ = add(installer(), "{site.tank}/levels", entry(time.format(midnight + 1m * now), liters))
    }

    in_january = 200 * (-came).clamp(0, minutes)
    for (day, liters) in [(30, in_january), (31, 200 * minutes - in_january)] {
      report = balance_of(samples.day(day))
      water_in = report.sections[0].water_in
      expect water_in.most is some(most) and water_in.least <= liters <= most
      expect report.findings == []
    }

    billed = ["2027-01", "2027-02"].map(month => shares_of(month).trucks.size)
    expect billed == if written_at < 0 { [1, 0] } else { [0, 1] }
  })
}
