// The terms in which the claims about a month's use and its shares are stated. They're never run.
// Keep them apart from the code that they check, however alike they look.
import ./logbook { Logbook }
import ./meters { Run }
import ./passed
import ./plumbing { Pipe, Section }
import ./shutoffs { ShutTimes }
import ./spans { Span }

// What the meters of some of the pipes recorded in the logbook's period.
pub spec fn recorded_on(book: Logbook, counts: fn(Pipe) -> Bool) -> Int {
  pipes = book.plumbing.pipes
  range_list(0, pipes.size).filter(at => counts(pipes[at])).sum(at => recorded_at(book, at))
}

pub spec fn recorded_from(book: Logbook, section: Section) -> Int {
  recorded_on(book, pipe => pipe.from_section_id == some(section.id))
}

pub spec fn recorded_at(book: Logbook, pipe: Int) -> Int {
  if book.histories.get(pipe) is some(history) {
    recorded(history.runs, history.shut, book.period)
  } else {
    0
  }
}

pub spec fn recorded(runs: [Run], shut: ShutTimes, period: Span) -> Int {
  runs.sum(
    run => range_list(1, run.marks.size).sum(step => recorded_in_step(run, step, shut, period))
  )
}

pub spec fn recorded_in_step(run: Run, step: Int, shut: ShutTimes, period: Span) -> Int {
  if not 0 < step < run.marks.size { return 0 }
  (before, after) = (run.marks[step - 1], run.marks[step])
  spread(after.total - before.total, midpoint(before.at), midpoint(after.at), shut, period)
}

pub spec fn midpoint(at: Span) -> Int { (at.earliest.micros() + at.latest.micros()).floor_div(2) }

pub spec fn spread(liters: Int, from: Int, to: Int, shut: ShutTimes, period: Span) -> Int {
  whole = elapsed(from, to, shut, to)
  if whole <= 0 { return 0 }
  inside = elapsed(from, to, shut, period.latest.micros())
    - elapsed(from, to, shut, period.earliest.micros())
  liters * inside / whole
}

// How much of a step's time has passed by `at`. Only open time counts, unless it has none.
pub spec fn elapsed(from: Int, to: Int, shut: ShutTimes, at: Int) -> Int {
  now = max(min(at, to), from)
  if shut.open_clock(from) < shut.open_clock(to) {
    shut.open_clock(now) - shut.open_clock(from)
  } else {
    now - from
  }
}

pub spec fn are_mains_metered(book: Logbook) -> Bool {
  (start, end) = (spans.instant(book.period.earliest), spans.instant(book.period.latest))
  every at, pipe in book.plumbing.pipes {
    if pipe.from_section_id is none {
      book.histories.get(at) is some(history) and passed.is_metered(history, start, end)
    }
  }
}

// Every tank full, and twice what came by the mains and by truck.
pub spec fn most_believable(book: Logbook) -> Int {
  trucked = book.deliveries
    .filter(truck => book.period.earliest <= truck.at.earliest < book.period.latest)
    .sum(truck => Int(truck.liters))
  book.plumbing.tanks.sum(tank => Int(tank.capacity_liters))
    + 2 * (recorded_on(book, pipe => pipe.from_section_id is none) + trucked)
}

// Whether `share` is `amount` times `part` over `whole`, rounded down.
pub spec fn is_part(share: Int, amount: Int, part: Int, whole: Int) -> Bool {
  if part == 0 { share == 0 } else { share * whole <= amount * part < (share + 1) * whole }
}
