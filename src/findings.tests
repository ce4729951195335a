import ./drawn_logbooks
import ./exhaustive
import ./samples {
  add_pipe, building, cistern, day, first_apartment, fitted, garden, hour, level, mains, pump, roof,
  second_apartment, set_readings, shown, shut, truck,
}
import ./meters
import ./plumbing { Tank }

// Each finding's sections and least liters.
fn summary(book: Logbook, kind: Kind = :leak) -> List<(List<Int>, Int)> {
  search(book)
    .filter(finding => finding.kind == kind)
    .map(finding => (finding.sections.map(section => section.id), finding.least_liters))
}

// Everything but the pump is read at once after ten days. The levels haven't changed, and the
// apartments have drawn 8,000 liters.
fn ten_days(from_mains: Int) -> Logbook {
  var book = building()
  for (pipe, liters) in [
    (mains, from_mains),
    (first_apartment, 5_000),
    (second_apartment, 3_000),
    (garden, 0),
  ] {
    set_readings(edit book, pipe, [(hour(240), liters)])
  }

  for at in [hour(0), hour(240)] {
    book.levels.extend([level(cistern, at, 9_000), level(roof, at, 1_000)])
  }

  book
}

test "a building with no entries has no findings" { expect search(building()).is_empty() }

// The levels explain 2 * (200 + 50) liters, and each of the four meters one more.
test "sections that are joined by an unmetered pump are flagged together" {
  expect summary(ten_days(from_mains: 8_504)) == []
  expect summary(ten_days(from_mains: 8_505)) == [([cistern, roof], 1)]
}

test "a meter on the pump narrows the leak down to one section, or shows one in each" {
  var book = ten_days(from_mains: 12_000)
  set_readings(edit book, pump, [(hour(240), 8_000)])
  expect summary(book) == [([cistern], 3_598)]
  set_readings(edit book, pump, [(hour(240), 12_000)])
  expect summary(book) == [([roof], 3_896)]
  set_readings(edit book, pump, [(hour(240), 11_000)])
  expect summary(book) == [([roof], 2_896), ([cistern], 598)]
}

test "a meter that's read too seldom to place a leak doesn't hide it" {
  var book = ten_days(from_mains: 12_000)
  set_readings(edit book, pump, [(hour(700), 30_000)])
  expect summary(book) == [([cistern, roof], 3_496)]
}

test "an unmetered tap explains any loss, and a late reading explains what it adds" {
  var book = ten_days(from_mains: 12_000)
  set_readings(edit book, garden, [])
  expect summary(book) == []
  set_readings(edit book, garden, [(day(9), 0), (day(20), 3_496)])
  expect summary(book) == []
  set_readings(edit book, garden, [(day(9), 0), (day(20), 3_000)])
  expect summary(book) == [([cistern, roof], 496)]
}

test "a truck that wasn't entered is a surplus, and not a leak" {
  var book = ten_days(from_mains: 3_000)
  expect summary(book, :surplus) == [([cistern, roof], 4_497)] and summary(book) == []
  book.deliveries = [truck(day(4), 5_000)]
  expect summary(book, :surplus) == [] and summary(book) == []
}

test "with no levels, a leak shows once it's more than the tanks could hold" {
  var book = ten_days(from_mains: 3_000)
  book.levels = []
  book.deliveries = [truck(hour(10), 10_000), truck(day(4), 10_000)]
  expect summary(book) == []
  book.deliveries.push(truck(day(7), 10_000))
  expect summary(book) == [([cistern, roof], 2_496)]
}

test "a leak is found among more levels than the search tries" {
  var book = ten_days(from_mains: 12_000)
  book.levels = []
  for n in 0..=240 {
    book.levels.push(level(cistern, hour(n), 9_000))
    book.levels.push(level(roof, hour(n), 1_000))
  }

  expect summary(book) == [([cistern, roof], 3_496)]
}

test "a stuck meter between two sections shows as a leak above it and a surplus below" {
  var book = ten_days(from_mains: 8_000)
  set_readings(edit book, pump, [(hour(240), 0)])
  expect summary(book) == [([cistern], 7_598)] and summary(book, :surplus) == [([roof], 7_897)]
}

test "a level that may have been read just after a truck came doesn't make its load a leak" {
  var book = ten_days(from_mains: 8_000)
  seven_to_eight = Span { earliest: hour(7).earliest, latest: hour(8).latest }
  book.levels = [level(cistern, seven_to_eight, 15_000), level(cistern, hour(240), 11_000)]
  book.deliveries = [truck(hour(8), 10_000)]
  set_readings(edit book, mains, [(hour(8), 0), (hour(240), 4_000)])
  expect summary(book) == []
}

// The tanks hold 22,500 liters, and each of the three meters explains one more.
test "a truck that came the day after the meters were read, or the day before, counts in full" {
  var book = building()
  for pipe in [first_apartment, second_apartment, garden] {
    book.histories[pipe] = meters.history([fitted(day(1), 0), shown(day(20), 1_000)])
  }

  book.deliveries = [truck(day(10), 20_000), truck(day(each(2, 3, 18, 19)), 10_000)]
  expect summary(book) == [([cistern, roof], 30_000 - 3_000 - 22_503)]
}

// The rooftop tank falls by 300 liters while nobody draws any, which pins 197 on the roof.
test "a small leak in one section doesn't hide a large one that can't be pinned down" {
  var book = ten_days(from_mains: 50_000)
  expect summary(book) == [([cistern, roof], 41_496)]

  for (pipe, liters) in [(first_apartment, 5_000), (second_apartment, 3_000), (garden, 0)] {
    set_readings(edit book, pipe, [(hour(48), 0), (hour(240), liters)])
  }

  book.levels.insert(2, level(roof, hour(48), 700))
  expect summary(book) == [([cistern, roof], 41_496), ([roof], 197)]
}

// ## Liters a day

// The cistern has no pipes, and falls by 1,000 liters more than its tolerance explains.
fn falling(from: Span, to: Span) -> Logbook {
  var book = building()
  book.plumbing.pipes = []
  book.histories = []
  book.levels = [level(cistern, from, 9_000), level(cistern, to, 7_600)]
  book
}

test "a finding's rate is over the longest that its window could be, and is rounded down" {
  for (from, to, rate) in [
    (hour(0), hour(7), 3_428),
    (day(0), day(2), 333),
    (day(0), day(1), 500),
  ] {
    expect search(falling(from, to)).map(each => each.least_liters_per_day) == [rate]
  }
}

test "a huge loss within a microsecond doesn't spoil the balance" {
  (from, to) = (hour(1), spans.instant(hour(1).earliest + 1us))
  var book = falling(from, to)
  book.deliveries =
    List.filled(2, truck(Span { earliest: from.earliest, latest: to.latest }, 100_000_000))
  expect search(book).map(each => each.least_liters_per_day) == [Int.max_value()]
}

// ## Buildings with more sections

fn add_section(edit book: Logbook) -> Int {
  id = book.plumbing.sections.size + 1
  book.plumbing.sections.push(Section { id, name: "{id}" })
  id
}

test "an unmetered tap before the cistern doesn't hide a leak after it" {
  var book = ten_days(from_mains: 0)
  book.deliveries = [truck(day(4), 12_000)]
  book.histories[mains] = meters.history([])
  entrance = add_section(edit book)
  book.plumbing.pipes[mains].from_section_id = entrance
  _ = add_pipe(edit book, none, entrance)
  _ = add_pipe(edit book, entrance, none)
  expect summary(book) == [([cistern, roof], 3_497)]
}

test "a meter on the pump doesn't hide a leak when a riser's apartments have no meters" {
  var book = ten_days(from_mains: 12_000)
  riser = add_section(edit book)
  book.plumbing.pipes[first_apartment].to_apartment_id = none
  book.plumbing.pipes[first_apartment].to_section_id = riser
  _ = add_pipe(edit book, riser, none)
  expect summary(book) == [([cistern, roof], 3_496)]

  set_readings(edit book, pump, [(hour(700), 30_000)])
  expect summary(book) == [([cistern, roof], 3_496)]
}

test "a truck that wasn't entered shows even if another section has unmetered mains" {
  var book = ten_days(from_mains: 3_000)
  yard = add_section(edit book)
  _ = add_pipe(edit book, cistern, yard)
  _ = add_pipe(edit book, none, yard)
  expect summary(book, :surplus) == [([cistern, roof], 4_497)]
}

// The risers' inlets are read too late to show that they drew nothing in the ten days.
fn many_risers() -> Logbook {
  var book = ten_days(from_mains: 12_000)
  entrance = add_section(edit book)
  book.plumbing.pipes[mains].from_section_id = entrance
  _ = add_pipe(edit book, entrance, none)
  for _ in 0..20 {
    riser = add_section(edit book)
    (inlet, outlet) = (add_pipe(edit book, roof, riser), add_pipe(edit book, riser, none))
    set_readings(edit book, inlet, [(hour(700), 5_000)])
    set_readings(edit book, outlet, [(hour(240), 0), (hour(700), 5_000)])
  }

  book
}

test "a building with too many zones to try them all still has its leak found" {
  expect summary(many_risers()).map(((ids, liters)) => (ids.size, liters)) == [(22, 3_496 - 20)]
}

// Nothing counts what the cistern gets, or what the last riser gives out.
test "a riser that can't be balanced doesn't hide a leak in the roof and the other risers" {
  var book = many_risers()
  set_readings(edit book, pump, [(hour(240), 12_000)])
  book.histories[mains] = meters.history([])
  riser = add_section(edit book)
  set_readings(edit book, add_pipe(edit book, roof, riser), [(hour(240), 0)])
  _ = add_pipe(edit book, riser, none)
  expect summary(book).map(((ids, liters)) => (ids.size, liters)) == [(21, 3_896 - 21)]
}

// ## Shut pipes

// No pipe has a meter. Both tanks are read every three hours, and the cistern is 1,000 liters lower
// at one of those times, early on the tenth day.
fn crowded_month() -> Logbook {
  var book = building()
  for n in 0..=31 * 24 by 3 {
    book.levels.push(level(cistern, hour(n), if n == 222 { 8_000 } else { 9_000 }))
    book.levels.push(level(roof, hour(n), 1_000))
  }

  book
}

test "a night's leak in a group of sections is found among more levels than the search tries" {
  var book = crowded_month()
  outer = [mains, first_apartment, second_apartment, garden]
  if each(true, false) {
    shut(edit book, outer, hour(218), hour(223))
  } else {
    shut(edit book, outer, hour(218), hour(220))
    shut(edit book, outer, hour(220), hour(223))
  }

  expect summary(book) == [([cistern, roof], 500)]
}

test "a night's leak is found among more shutoffs than the search has edges for" {
  var book = crowded_month()
  is_pump_shut = each(true, false)
  var pipes: List<Int> = [mains, first_apartment, second_apartment, garden]
  if is_pump_shut { pipes.push(pump) }
  for n in 3..31 * 24 by 6 { shut(edit book, pipes, hour(n), hour(n + 3)) }
  expect summary(book) == if is_pump_shut { [([cistern], 600)] } else { [([cistern, roof], 500)] }
}

// The entrance can't be in the zone that shows the leak, since its tap is open for the ten days.
test "shutting a tap for a night doesn't hide a leak in a building with too many zones" {
  var book = many_risers()
  shut(edit book, [garden + 1], hour(300), hour(308))
  expect summary(book).map(((ids, liters)) => (ids.size, liters)) == [(22, 3_496 - 20)]
}

// ## An old leak and a new one

// Each night is on a day of its own, with the liters that the cistern and the roof fall in it.
fn nights(pipe_ids: [Int], falls: [(Int, Int)]) -> Logbook {
  var book = building()
  for n, (of_cistern, of_roof) in falls {
    (dusk, dawn) = (hour(24 * n + 22), hour(24 * n + 30))
    book.levels.extend([level(cistern, dusk, 9_000), level(roof, dusk, 2_400)])
    book.levels.extend([
      level(cistern, dawn, 9_000 - of_cistern),
      level(roof, dawn, 2_400 - of_roof),
    ])
    shut(edit book, pipe_ids, dusk, dawn)
  }

  book
}

test "of several later leaks the latest is listed, and of several surpluses only the largest" {
  falls = [(1_000, 0), (5_000, 0), (3_000, 0), (2_000, 0), (0, 0), (-900, 0), (-800, 0)]
  book = nights([mains, pump], falls)
  expect summary(book) == [([cistern], 4_600), ([cistern], 1_600)]
  expect summary(book, :surplus) == [([cistern], 500)]
}

test "a new leak that's pinned on the roof for a few liters doesn't hide the rest of it" {
  outer = [mains, first_apartment, second_apartment, garden]
  expect summary(nights(outer, [(0, 2_000), (2_000, 110)]))
    == [([roof], 1_900), ([cistern, roof], 1_610), ([roof], 10)]
  expect summary(nights(outer, [(0, 2_000), (500, 1_000)])) == [([roof], 1_900), ([roof], 900)]
}

// The cistern is refilled on the second day, and then loses 500 liters a day.
test "a new leak that lasts is listed from its beginning, and not just for its last day" {
  var book = nights([mains, pump], [(8_000, 0)])
  for n in 3..=10 {
    book.levels.push(level(cistern, hour(24 * n), 10_500 - 500 * n))
  }

  shut(edit book, [mains, pump], hour(24 * 3), hour(24 * 10))
  expect summary(book) == [([cistern], 7_600), ([cistern], 3_100)]
}

// ## Tanks that come and go

// The last level before the new tank is the only one that can show the loss.
test "a leak just before a tank is added is found among more levels than the search tries" {
  var book = building()
  book.plumbing.pipes = []
  book.histories = []
  last = each(477, 478, 479)
  for n in 0..=last {
    book.levels.push(level(cistern, hour(n), if n < last { 9_000 } else { 8_000 }))
  }

  for n in 481..31 * 24 { book.levels.push(level(cistern, hour(n), 8_000)) }
  new = Tank { ..book.plumbing.tanks[0], id: 3, first_day: samples.date(20) }
  book.plumbing.tanks.push(new)
  expect summary(book) == [([cistern], 600)]
}

// ## Against trying everything

test "a section's finding is the largest that any window shows" (seed: u32) {
  book = drawn_logbooks.mixed(seed, sections: 3, shutoffs: each(0, 3), refits: each(0, 3))
  for kind in Kind.all {
    found = summary(book, kind)
    for id in 1..=3 {
      alone = found.filter(((ids, _)) => ids == [id]).map(((_, liters)) => liters)
      expect (alone.first() else 0) == exhaustive.largest(book, [id], kind)
      expect alone.size <= if kind == :leak { 2 } else { 1 }
    }
  }
}

test "the findings show at least half of what the whole building lost or gained" (seed: u32) {
  book = drawn_logbooks.mixed(seed, sections: 3, shutoffs: each(0, 3))
  for kind in Kind.all {
    shown_liters = summary(book, kind).sum(((_, liters)) => liters)
    expect 2 * shown_liters >= exhaustive.largest(book, [1, 2, 3], kind)
  }
}

// The total of the findings that overlap the zone, and are no wider.
fn shown_of(zone: [Int], found: [(List<Int>, Int)]) -> Int {
  found
    .filter(((ids, _)) => ids.size <= zone.size and ids.any(id => zone.has(id)))
    .sum(((_, liters)) => liters)
}

type FewSections = Int where 1 <= it <= 6

test "findings that are no wider than a zone show at least half of what it lost or gained" (
  seed: u32,
  sections: FewSections,
) {
  book = drawn_logbooks.mixed(seed, sections, shutoffs: each(0, 3))
  for kind in Kind.all {
    found = summary(book, kind)
    for zone in exhaustive.every_zone(book) {
      expect 2 * shown_of(zone, found) >= exhaustive.largest(book, zone, kind)
    }
  }
}

type ManySections = Int where 7 <= it <= 50

test "in a building of any size, that holds for a leak in a section and all that's downstream" (
  seed: u32,
  sections: ManySections,
) {
  book = if each(true, false) {
    drawn_logbooks.tower(seed, sections)
  } else {
    drawn_logbooks.mixed(seed, sections, shutoffs: 3)
  }

  found = summary(book)
  for id in 1..=sections {
    zone = exhaustive.with_downstream(book, id)
    expect 2 * shown_of(zone, found) >= exhaustive.largest(book, zone, :leak)
  }
}

test "no window shows a leak that begins after all the listed ones in its sections have ended" (
  seed: u32,
  sections: FewSections,
) {
  book = if each(true, false) {
    drawn_logbooks.nights(seed, sections)
  } else {
    drawn_logbooks.mixed(seed, sections, shutoffs: 3, refits: each(0, 2))
  }

  leaks = search(book).filter(finding => finding.kind == :leak)
  for zone in exhaustive.every_zone(book) {
    ends = leaks
      .filter(leak => leak.sections.any(section => zone.has(section.id)))
      .map(leak => leak.to.latest)
    expect exhaustive.largest(book, zone, :leak, since: ends.max()) == 0
  }
}
