// Measures a month's water: what each apartment drew, and the whole that those are parts of.
import ./entries { Delivery }
import ./logbook { Logbook }
import ./meters { History, Run }
import ./share_terms {
  elapsed, midpoint, recorded, recorded_at, recorded_from, recorded_in_step, recorded_on, spread,
}
import ./shutoffs { ShutTimes }
import ./spans { Span }

part proofs/water_use

pub data Drawn { apartment_id: Int, name: Text, liters: Int } where liters >= 0

pub type Usage { pub readonly apartments: List<Drawn>, pub readonly whole_liters: Int }
  claim @whole_liters >= @apartments.sum(drawn => drawn.liters)

// The whole is the supply, or what went out if that's more, as when the tanks ran down.
fn Usage.new(take apartments: List<Drawn>, common_use: Int, supply: Int) -> Usage {
  require common_use >= 0

  // So what leaked is never spread over the apartments.
  claim result.whole_liters >= supply and result.apartments == apartments

  went_out = apartments.sum(drawn => drawn.liters) + common_use
  Usage { apartments, whole_liters: max(supply, went_out) }
}

pub fn Usage.of(self, apartment_id: Int) -> Drawn? {
  @apartments.first_where(drawn => drawn.apartment_id == apartment_id)
}

// Returns the water of the logbook's period. What no meter counted is left out.
pub fn usage(book: Logbook) -> Usage {
  // An apartment answers for its own pipes, and for no others.
  claim result.apartments.size == book.plumbing.apartments.size
  claim every at, drawn in result.apartments {
    drawn.apartment_id == book.plumbing.apartments[at].id
      and drawn.liters
        == recorded_on(book, pipe => pipe.to_apartment_id == some(drawn.apartment_id))
  }

  // The whole is all that came in, or else all that went out. Only if the mains are uncounted may
  // it be what left a section.
  claim result.whole_liters == max(
    max(
      recorded_on(book, pipe => pipe.from_section_id is none)
        + trucks(book).sum(truck => Int(truck.liters)),
      recorded_on(book, pipe => pipe.to_section_id is none and pipe.to_apartment_id is none)
        + result.apartments.sum(drawn => drawn.liters),
    ),
    if are_mains_uncounted(book) { largest_outflow(book) } else { 0 },
  )

  apartments = book.plumbing.apartments.map(apartment => {
    pipes = book.pipes_where(pipe => pipe.to_apartment_id == some(apartment.id))
    Drawn { apartment_id: apartment.id, name: apartment.name, liters: counted_on(book, pipes) }
  })

  taps = book.pipes_where(pipe => pipe.to_section_id is none and pipe.to_apartment_id is none)
  came_in = brought_in(book)
  supply = if are_mains_uncounted(book) { max(came_in, largest_outflow(book)) } else { came_in }
  Usage(apartments, counted_on(book, taps), supply)
}

// Returns what came from the mains and by truck.
pub fn brought_in(book: Logbook) -> Int {
  mains = book.pipes_where(pipe => pipe.from_section_id is none)
  counted_on(book, mains) + trucks(book).sum(truck => Int(truck.liters))
}

// Returns true if the mains could have brought water in the period that no reading will ever show.
pub fn are_mains_uncounted(book: Logbook) -> Bool {
  book
    .pipes_where(pipe => pipe.from_section_id is none)
    .any(pipe => is_uncounted(book.histories[pipe], book.period))
}

// What ran after a meter's latest reading isn't uncounted, since its next will show that.
fn is_uncounted(history: History, period: Span) -> Bool {
  first = history.runs.first() else return was_open(history, period, period.earliest, period.latest)
  fitted = first.marks[0].at.latest
  (period.earliest < fitted and was_open(history, period, period.earliest, fitted))
    or history.gaps.any(
      gap => gap.overlaps(period) and was_open(history, period, gap.earliest, gap.latest)
    )
}

// Whether the pipe may have been open in the part of the period that's between these two moments.
pub fn was_open(history: History, period: Span, from: Moment, to: Moment) -> Bool {
  not history.shut.covers(max(from, period.earliest), min(to, period.latest))
}

// Returns the most that left any one section, by all of its pipes together.
fn largest_outflow(book: Logbook) -> Int {
  claim every section in book.plumbing.sections { recorded_from(book, section) <= result }
  claim result == 0
    or any section in book.plumbing.sections { recorded_from(book, section) == result }

  var largest = 0
  for section in book.plumbing.sections {
    outlets = book.pipes_where(pipe => pipe.from_section_id == some(section.id))
    largest = max(largest, counted_on(book, outlets))
  }

  largest
}

// A truck belongs to the period in which it may first have come, so that it's billed once.
pub fn trucks(book: Logbook) -> List<Delivery> {
  claim result == book.deliveries.filter(
    truck => book.period.earliest <= truck.at.earliest < book.period.latest
  )

  book.deliveries.filter(delivery => book.period.has(delivery.at.earliest))
}

fn counted_on(book: Logbook, pipes: [Int]) -> Int {
  claim result == pipes.sum(pipe => recorded_at(book, pipe))

  pipes.sum(pipe => counted(book.histories[pipe], book.period))
}

// A bill needs one number and not a range, so this spreads each step of a meter evenly over the
// time between its two readings in which the pipe wasn't shut.
fn counted(history: History, period: Span) -> Int {
  claim result >= 0 and result == recorded(history.runs, history.shut, period)

  var liters = 0
  for index, run in history.runs {
    invariant liters >= 0 and liters == recorded(history.runs[..index], history.shut, period)

    for at in 1..run.marks.size {
      invariant liters >= 0
        and liters
          == recorded(history.runs[..index], history.shut, period)
            + range_list(1, at).sum(step => recorded_in_step(run, step, history.shut, period))

      (before, after) = (run.marks[at - 1], run.marks[at])
      (from, to) = (before.at.middle().micros(), after.at.middle().micros())
      liters += part_in(period, history.shut, after.total - before.total, from, to)
    }
  }

  liters
}

fn part_in(period: Span, shut: ShutTimes, liters: Int, from: Int, to: Int) -> Int {
  proved require liters >= 0
  claim 0 <= result <= liters and result == spread(liters, from, to, shut, period)

  (first, last) = (max(from, period.earliest.micros()), min(to, period.latest.micros()))
  proof elapses_in_order(from, to, shut, period.earliest.micros(), period.latest.micros())
  if last <= first { return 0 }

  // What a meter counted is never dropped, even if its pipe was shut all along.
  open = shut.micros_open(from, to)
  (part, whole) = if open > 0 {
    (shut.micros_open(first, last), open)
  } else {
    (last - first, to - from)
  }

  liters.mul_div(part, whole, :floor) else panic("a part is no more than the whole")
}
