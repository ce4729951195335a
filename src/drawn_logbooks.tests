// Draws logbooks of five days, with any number of sections, for the search and a shutoff's test to
// be tried on. Their times are so few that exhaustive.tests can try every window.
import random { Rng }
import ./entries { Delivery }
import ./logbook { Logbook }
import ./meters { History, Reading }
import ./plumbing { Plumbing, Section, Tank }
import ./samples { hour, hours }
import ./spans { Span }

// Every entry's time begins and ends at noon or at midnight, so they often touch.
pub const half_days = 10

// Returns times that don't overlap, in order. Some are outside the period.
fn drawn_times(edit rng: Rng, max_step: Int) -> List<Span> {
  var times = List<Span>(), at = rng.below(max_step) - 2
  while at <= half_days + 1 {
    until = at + rng.below(3)
    times.push_unique(Span { earliest: hour(12 * at).earliest, latest: hour(12 * until).latest })
    at = until + rng.below(max_step)
  }

  times
}

fn drawn_history(edit rng: Rng) -> History {
  if rng.below(3) == 0 { return meters.history([]) }
  (max_step, max_use) = (2 + rng.below(6), [100, 2_000, 4_000][rng.below(3)])
  var readings = List<Reading>(), dial = 0
  for at in drawn_times(edit rng, max_step) {
    dial += rng.below(max_use)
    is_new = readings.is_empty() or rng.below(12) == 0
    readings.push(if is_new { samples.fitted(at, dial) } else { samples.shown(at, dial) })
  }

  meters.history(readings)
}

fn add_pipe(edit book: Logbook, edit rng: Rng, from_section_id: Int?, to_section_id: Int?) {
  at = samples.add_pipe(edit book, from_section_id, to_section_id)
  book.histories[at] = drawn_history(edit rng)
}

fn small_tank(id: Int, section_id: Int) -> Tank {
  Tank { id, name: "{id}", section_id, capacity_liters: 2_500, tolerance_liters: 50 }
}

fn add_tank(edit book: Logbook, edit rng: Rng, id: Int, section_id: Int) {
  book.plumbing.tanks.push(small_tank(id, section_id))
  for at in drawn_times(edit rng, 8) {
    if book.period.earliest <= at.earliest and at.latest <= book.period.latest {
      book.levels.push(samples.level(id, at, rng.below(2_500)))
    }
  }

  if rng.below(2) == 0 { return }
  for at in drawn_times(edit rng, 6) {
    truck = samples.truck(at, 1 + rng.below(5_000))
    book.deliveries.push(Delivery { ..truck, id: book.deliveries.size, tank_id: id })
  }
}

// Gives a section a new tank from some day on. Its first may be taken out then, or the day before.
fn refit(edit book: Logbook, edit rng: Rng) {
  (section_id, day) = (1 + rng.below(book.plumbing.sections.size), rng.below(half_days / 2 + 1))
  if rng.below(3) != 0
      and edit book.plumbing.tanks.first_where(tank => tank.id == section_id) is some(tank) {
    tank.last_day = samples.date(day - rng.below(2))
  }

  at = book.plumbing.tanks.size
  add_tank(edit book, edit rng, 100 + at, section_id)
  book.plumbing.tanks[at].first_day = samples.date(day)
  for tank in copy book.plumbing.tanks {
    book.levels.retain(level => level.tank_id != tank.id or is_within_days(tank, level.at))
    book.deliveries.retain(truck => truck.tank_id != tank.id or is_within_days(tank, truck.at))
  }
}

fn is_within_days(tank: Tank, at: Span) -> Bool {
  (first, last) = (spans.date_at(at.earliest), spans.date_at(max(at.earliest, at.latest - 1us)))
  [first, last].all(day => samples.was_in_use(tank, day, day))
}

// Shuts most of the pipes, but for those whose meters ran then, since the routes refuse that.
fn add_shutoff(edit book: Logbook, edit rng: Rng) {
  first = rng.below(half_days + 1) - 2
  last = first + 1 + rng.below(6)
  from: Span? = if rng.below(8) == 0 {
    none
  } else {
    hours(12 * (first - rng.below(2)), 12 * first)
  }

  is_unended = from is not none and rng.below(8) == 0
  until: Span? = if is_unended { none } else { hours(12 * last, 12 * (last + rng.below(2))) }

  var trial = copy book, pipe_ids = List<Int>()
  samples.shut(edit trial, book.plumbing.pipes.map(pipe => pipe.id), from, until)
  for id, history in trial.histories {
    if rng.below(4) != 0 and not history.runs.any(run => run.ran_while(history.shut)) {
      pipe_ids.push(id)
    }
  }

  if not pipe_ids.is_empty() { samples.shut(edit book, pipe_ids, from, until) }
}

fn empty_logbook() -> Logbook {
  Logbook {
    period: samples.days(0, half_days / 2),
    plumbing: Plumbing { sections: [], tanks: [], pipes: [], apartments: [] },
    histories: [],
    levels: [],
    deliveries: [],
  }
}

// Pipes join all of its sections, whose ids count from 1. Its entries needn't balance.
pub fn mixed(seed: u32, sections: Int, shutoffs: Int = 0, refits: Int = 0) -> Logbook {
  var rng = random.new(seed), book = empty_logbook()
  for id in 1..=sections {
    book.plumbing.sections.push(Section { id, name: "{id}" })
    if rng.below(3) != 0 { add_tank(edit book, edit rng, id, id) }
    if rng.below(if id == 1 { 2 } else { 5 }) == 0 { add_pipe(edit book, edit rng, none, id) }
    if rng.below(2) == 0 { add_pipe(edit book, edit rng, id, none) }
    if id == 1 { continue }

    add_pipe(edit book, edit rng, 1 + rng.below(id - 1), id)
    if rng.below(5) == 0 { add_pipe(edit book, edit rng, id, 1 + rng.below(id - 1)) }
  }

  for _ in 0..refits { refit(edit book, edit rng) }
  book.levels.sort_by(level => (level.at.earliest, level.at.latest))
  for _ in 0..shutoffs { add_shutoff(edit book, edit rng) }
  book
}

// Returns a meter that counts this much in every half day, and is read at these half days.
fn steady_history(liters: Int, read_at: [Int]) -> History {
  meter = samples.meter(rolls_over_at: 100_000_000)
  var readings: List<Reading> = [samples.fitted(hour(12 * read_at[0]), 0, meter)]
  for at in read_at[1..] {
    readings.push(samples.shown(hour(12 * at), (at - read_at[0]) * liters))
  }

  meters.history(readings)
}

// A tree of sections with no tanks, in which the water runs steadily and up to three leak. Each has
// a tap, which is read as the period begins and ends. The first four feed the rest, most of whose
// inlets are read at other times.
pub fn tower(seed: u32, sections: Int) -> Logbook {
  var rng = random.new(seed), book = empty_logbook()
  var needed = List.filled(sections + 1, 1_000)
  for _ in 0..3 { needed[1 + rng.below([4, sections][rng.below(2)])] += 500 }
  for id in 1..=sections { book.plumbing.sections.push(Section { id, name: "{id}" }) }
  for id in reverse 1..=sections {
    tap = samples.add_pipe(edit book, id, none)
    book.histories[tap] = steady_history(1_000, [0, half_days])

    source: Int? = if id == 1 { none } else { 1 + rng.below(min(id - 1, 4)) }
    if source is some(above) { needed[above] += needed[id] }
    inlet = samples.add_pipe(edit book, source, id)
    match rng.below(if id <= 4 { 2 } else { 8 }) {
      0 => {}
      1 => book.histories[inlet] = steady_history(needed[id], [0, half_days])
      else => book.histories[inlet] = steady_history(needed[id], [-3, 5, half_days + 3])
    }
  }

  book
}

// A tree of sections with a tank each, and no meters. Most of the pipes are shut for the first half
// of each day, in which each tank is read twice and may fall.
pub fn nights(seed: u32, sections: Int) -> Logbook {
  var rng = random.new(seed), book = empty_logbook()
  for id in 1..=sections {
    book.plumbing.sections.push(Section { id, name: "{id}" })
    book.plumbing.tanks.push(small_tank(id, id))
    _ = samples.add_pipe(edit book, if id == 1 { none } else { 1 + rng.below(id - 1) }, id)
    _ = samples.add_pipe(edit book, id, none)
  }

  for day in 0..half_days / 2 {
    (from, until) = (hour(24 * day), hour(24 * day + 12))
    pipe_ids = book.plumbing.pipes.map(pipe => pipe.id).filter(_ => rng.below(4) != 0)
    samples.shut(edit book, pipe_ids, from, until)
    for id in 1..=sections { book.levels.push(samples.level(id, from, 2_400)) }
    for id in 1..=sections {
      book.levels.push(samples.level(id, until, 2_400 - rng.below(2) * rng.below(2_400)))
    }
  }

  book
}
