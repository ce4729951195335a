import ./balance { Kind }
import ./drawn_logbooks
import ./entries { Level }
import ./exhaustive
import ./findings
import ./plumbing { Depth, Tank }
import ./samples { building, cistern, hour, hours, level, mains, pump, roof, shut, stick }

// The cistern's pipes are shut from hour 10 to hour 20, and the roof has no levels.
fn night(take levels: List<Level>) -> Logbook {
  var book = building()
  book.levels = levels.sorted_by(each => (each.at.earliest, each.at.latest))
  shut(edit book, [mains, pump], hour(10), hour(20))
  book
}

fn of_cistern(book: Logbook) -> SectionTest { of_sections(book, book.shutoffs[0])[0] }

fn window(times: [Span]) -> (Span?, Span?) {
  found = of_cistern(night(times.map(at => level(cistern, at, 9_000))))
  (found.from, found.to)
}

test "a test is from the first level that's surely within the shutoff to the last" {
  expect window([hours(9, 10), hours(10, 11), hour(15), hours(19, 20), hours(20, 21)])
    == (some(hours(10, 11)), some(hours(19, 20)))
}

test "a test needs two levels in a sure order, and finds them if there are any" {
  expect window([hour(9), hour(15), hour(21)]) == (none, none)
  expect window([hours(10, 16), hours(15, 20)]) == (none, none)
  expect window([hours(10, 20), hour(12), hour(18)]) == (some(hour(12)), some(hour(18)))
}

test "a section's tanks all have to be read at the same instant" {
  var book = night(
    [hour(11), hours(12, 13), hour(14), hour(16), hours(17, 18)].flat_map(at => [
      level(cistern, at, 9_000),
      level(3, at, 500),
    ]) + [level(cistern, hour(10), 9_000), level(3, hour(20), 500)]
  )
  book.plumbing.tanks.push(Tank { ..book.plumbing.tanks[1], id: 3, section_id: cistern })
  found = of_cistern(book)
  expect found.from == hour(11) and found.to == hour(16) and found.verdict == :holds
}

test "if a tank is added while the pipes are shut, the test is of the last tanks to be read twice" {
  var book = building()
  book.plumbing.tanks.push(Tank { ..book.plumbing.tanks[0], id: 3, first_day: samples.date(1) })
  shut(edit book, [mains, pump], hour(10), hour(40))
  book.levels = [10, 24, 30].map(n => level(cistern, hour(n), 10_000 - 100 * n))
  book.levels.push(level(3, hour(30), 500))
  before = of_cistern(book)
  expect before.from == hour(10) and before.to == hour(24) and before.verdict == :leak

  book.levels.extend([level(cistern, hour(40), 7_000), level(3, hour(40), 500)])
  after = of_cistern(book)
  expect after.from == hour(30) and after.to == hour(40) and after.verdict == :holds
}

test "a test has a window whenever the tanks that were in use were read twice" (seed: u32) {
  book = drawn_logbooks.mixed(seed, sections: 2, shutoffs: 8, refits: each(0, 1, 3))
  for shutoff in book.shutoffs {
    for section in of_sections(book, shutoff) {
      expect (section.from is not none)
        == exhaustive.can_be_tested(book, section.id, shutoff.surely_shut())
    }
  }
}

test "only the sections that its pipes touch are listed, and one with no tank can't be told" {
  var book = night([])
  book.plumbing.tanks = []
  shut(edit book, [mains], hour(10), hour(20))
  expect of_sections(book, book.shutoffs[0]).map(each => each.id) == [cistern, roof]
  expect of_sections(book, book.shutoffs[1]) == [SectionTest { id: cistern, name: "cistern" }]
}

test "a pipe that's in another shutoff isn't open, and one that only has a still meter is" {
  var book = building()
  book.levels = [level(cistern, hour(10), 9_000), level(cistern, hour(20), 9_000)]
  samples.set_readings(edit book, pump, [(hour(30), 0)])
  shut(edit book, [mains], hour(10), hour(20))
  expect of_cistern(book).open_pipe_ids == [pump] and of_cistern(book).verdict == :cannot_tell
  shut(edit book, [pump], none, hour(20))
  expect of_cistern(book).open_pipe_ids == [] and of_cistern(book).verdict == :holds
}

// The cistern's levels may each be 200 liters off.
test "a section holds while its levels are within their tolerances, which hides at most four of those" {
  for (fall, verdict) in [(401, Verdict.leak), (400, :holds), (-400, :holds), (-401, :surplus)] {
    found =
      of_cistern(night([level(cistern, hour(10), 9_000), level(cistern, hour(20), 9_000 - fall)]))
    expect found.verdict == verdict and found.loss == Loss { least: fall - 400, most: fall + 400 }
  }
}

// The cistern holds 20,000 liters.
fn by_stick(depth: Depth, tolerance: Int, first_cm: Int, last_cm: Int) -> SectionTest {
  var book = night([stick(cistern, hour(10), first_cm), stick(cistern, hour(20), last_cm)])
  book.plumbing.tanks[0].depth_cm = depth
  book.plumbing.tanks[0].tolerance_liters = tolerance
  of_cistern(book)
}

test "a level in centimeters may be off by the tolerance and half a centimeter more" {
  expect by_stick(200, 100, 150, 140).loss == Loss { least: 700, most: 1_300 }
  expect [146, 147, 153, 154].map(cm => by_stick(200, 100, 150, cm).verdict)
    == [Verdict.leak, :holds, :holds, :surplus]

  // From 14,966⅔ or more down to 14,833⅓ or less, and from 15,033⅓ or less to 14,766⅔ or more.
  expect by_stick(300, 0, 225, 222).loss == Loss { least: 132, most: 268 }
}

test "a tank that's read as full or empty holds no more than its capacity, and no less than nothing" {
  expect by_stick(200, 100, 200, 0).loss == Loss { least: 19_700, most: 20_000 }
  expect by_stick(1, 0, 1, 0).loss == Loss { least: 0, most: 20_000 }
}

// Water that stands just between two marks may be read as either.
test "a fall of one mark is never a leak, however wide the tank" (depth: Depth, at: u16) {
  mark = Int(at) % depth
  expect by_stick(depth, 0, mark + 1, mark).verdict == :holds
  expect by_stick(depth, 0, mark, mark + 1).verdict == :holds
}

test "a test's leak is always a finding of its section alone, of at least as much" (seed: u32) {
  book = drawn_logbooks.mixed(seed, sections: each(2, 12), shutoffs: 8, refits: each(0, 4))
  leaks = findings.search(book).filter(finding => finding.kind == Kind.leak)
  for shutoff in book.shutoffs {
    for section in of_sections(book, shutoff).filter(each => each.verdict == :leak) {
      least = section.loss?.least else panic("a leak has a least")
      expect leaks.any(leak => {
        leak.sections.map(each => each.id) == [section.id] and leak.least_liters >= least
      })
    }
  }
}
