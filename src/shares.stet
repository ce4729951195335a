// Divides each truck among the apartments, by how much of the month's water each of them drew.
import json { Json }
import ./entries { Delivery, Pesos }
import ./logbook { Logbook }
import ./meters { History, Run }
import ./passed
import ./plumbing { Pipe, Section }
import ./shutoffs { ShutTimes }
import ./spans { Span }

part proofs/shares

pub data Drawn { apartment_id: Int, name: Text, liters: Int } where liters >= 0

// A month's water: what each apartment drew, and the whole that those are parts of.
pub type Usage { pub readonly apartments: List<Drawn>, pub readonly whole_liters: Int }
  claim @whole_liters >= @apartments.sum(drawn => drawn.liters)

// The whole is the supply, or what went out if that's more, as when the tanks ran down.
fn Usage.new(take apartments: List<Drawn>, common_use: Int, supply: Int) -> Usage {
  require common_use >= 0

  // So what leaked is never spread over the apartments.
  claim result.whole_liters >= supply and result.apartments == apartments

  went_out = apartments.sum(drawn => drawn.liters) + common_use
  Usage { apartments, whole_liters: max(supply, went_out) }
}

pub fn Usage.of(self, apartment_id: Int) -> Drawn? {
  @apartments.first_where(drawn => drawn.apartment_id == apartment_id)
}

// Returns the water of the logbook's period. What no meter counted is left out.
pub fn usage(book: Logbook) -> Usage {
  // An apartment answers for its own pipes, and for no others.
  claim result.apartments.size == book.plumbing.apartments.size
  claim every at, drawn in result.apartments {
    drawn.apartment_id == book.plumbing.apartments[at].id
      and drawn.liters
        == recorded_on(book, pipe => pipe.to_apartment_id == some(drawn.apartment_id))
  }

  // The whole is all that came in, or else all that went out. Only if the mains are uncounted may
  // it be what left a section.
  claim result.whole_liters == max(
    max(
      recorded_on(book, pipe => pipe.from_section_id is none)
        + trucks(book).sum(truck => Int(truck.liters)),
      recorded_on(book, pipe => pipe.to_section_id is none and pipe.to_apartment_id is none)
        + result.apartments.sum(drawn => drawn.liters),
    ),
    if are_mains_uncounted(book) { largest_outflow(book) } else { 0 },
  )

  apartments = book.plumbing.apartments.map(apartment => {
    pipes = book.pipes_where(pipe => pipe.to_apartment_id == some(apartment.id))
    Drawn { apartment_id: apartment.id, name: apartment.name, liters: counted_on(book, pipes) }
  })

  taps = book.pipes_where(pipe => pipe.to_section_id is none and pipe.to_apartment_id is none)
  came_in = brought_in(book)
  supply = if are_mains_uncounted(book) { max(came_in, largest_outflow(book)) } else { came_in }
  Usage(apartments, counted_on(book, taps), supply)
}

fn brought_in(book: Logbook) -> Int {
  mains = book.pipes_where(pipe => pipe.from_section_id is none)
  counted_on(book, mains) + trucks(book).sum(truck => Int(truck.liters))
}

// Returns true if the mains could have brought water in the period that no reading will ever show.
pub fn are_mains_uncounted(book: Logbook) -> Bool {
  book
    .pipes_where(pipe => pipe.from_section_id is none)
    .any(pipe => is_uncounted(book.histories[pipe], book.period))
}

// What ran after a meter's latest reading isn't uncounted, since its next will show that.
fn is_uncounted(history: History, period: Span) -> Bool {
  first = history.runs.first() else return was_open(history, period, period.earliest, period.latest)
  fitted = first.marks[0].at.latest
  (period.earliest < fitted and was_open(history, period, period.earliest, fitted))
    or history.gaps.any(
      gap => gap.overlaps(period) and was_open(history, period, gap.earliest, gap.latest)
    )
}

// Whether the pipe may have been open in the part of the period that's between these two moments.
fn was_open(history: History, period: Span, from: Moment, to: Moment) -> Bool {
  not history.shut.covers(max(from, period.earliest), min(to, period.latest))
}

// Returns the most that left any one section, by all of its pipes together.
fn largest_outflow(book: Logbook) -> Int {
  claim every section in book.plumbing.sections { recorded_from(book, section) <= result }
  claim result == 0
    or any section in book.plumbing.sections { recorded_from(book, section) == result }

  var largest = 0
  for section in book.plumbing.sections {
    outlets = book.pipes_where(pipe => pipe.from_section_id == some(section.id))
    largest = max(largest, counted_on(book, outlets))
  }

  largest
}

// A truck belongs to the period in which it may first have come, so that it's billed once.
pub fn trucks(book: Logbook) -> List<Delivery> {
  claim result == book.deliveries.filter(
    truck => book.period.earliest <= truck.at.earliest < book.period.latest
  )

  book.deliveries.filter(delivery => book.period.has(delivery.at.earliest))
}

fn counted_on(book: Logbook, pipes: [Int]) -> Int {
  claim result == pipes.sum(pipe => recorded_at(book, pipe))

  pipes.sum(pipe => counted(book.histories[pipe], book.period))
}

// A bill needs one number and not a range, so this spreads each step of a meter evenly over the
// time between its two readings in which the pipe wasn't shut.
fn counted(history: History, period: Span) -> Int {
  claim result >= 0 and result == recorded(history.runs, history.shut, period)

  var liters = 0
  for index, run in history.runs {
    invariant liters >= 0 and liters == recorded(history.runs[..index], history.shut, period)

    for at in 1..run.marks.size {
      invariant liters >= 0
        and liters
          == recorded(history.runs[..index], history.shut, period)
            + range_list(1, at).sum(step => recorded_in_step(run, step, history.shut, period))

      (before, after) = (run.marks[at - 1], run.marks[at])
      (from, to) = (before.at.middle().micros(), after.at.middle().micros())
      liters += part_in(period, history.shut, after.total - before.total, from, to)
    }
  }

  liters
}

fn part_in(period: Span, shut: ShutTimes, liters: Int, from: Int, to: Int) -> Int {
  proved require liters >= 0
  claim 0 <= result <= liters and result == spread(liters, from, to, shut, period)

  (first, last) = (max(from, period.earliest.micros()), min(to, period.latest.micros()))
  proof elapses_in_order(from, to, shut, period.earliest.micros(), period.latest.micros())
  if last <= first { return 0 }

  // What a meter counted is never dropped, even if its pipe was shut all along.
  open = shut.micros_open(from, to)
  (part, whole) = if open > 0 {
    (shut.micros_open(first, last), open)
  } else {
    (last - first, to - from)
  }

  liters.mul_div(part, whole, :floor) else panic("a part is no more than the whole")
}

// What the meters of some of the pipes recorded in the logbook's period.
spec fn recorded_on(book: Logbook, counts: fn(Pipe) -> Bool) -> Int {
  pipes = book.plumbing.pipes
  range_list(0, pipes.size).filter(at => counts(pipes[at])).sum(at => recorded_at(book, at))
}

spec fn recorded_from(book: Logbook, section: Section) -> Int {
  recorded_on(book, pipe => pipe.from_section_id == some(section.id))
}

spec fn recorded_at(book: Logbook, pipe: Int) -> Int {
  if book.histories.get(pipe) is some(history) {
    recorded(history.runs, history.shut, book.period)
  } else {
    0
  }
}

spec fn recorded(runs: [Run], shut: ShutTimes, period: Span) -> Int {
  runs.sum(
    run => range_list(1, run.marks.size).sum(step => recorded_in_step(run, step, shut, period))
  )
}

spec fn recorded_in_step(run: Run, step: Int, shut: ShutTimes, period: Span) -> Int {
  if not 0 < step < run.marks.size { return 0 }
  (before, after) = (run.marks[step - 1], run.marks[step])
  spread(after.total - before.total, midpoint(before.at), midpoint(after.at), shut, period)
}

spec fn midpoint(at: Span) -> Int { (at.earliest.micros() + at.latest.micros()).floor_div(2) }

spec fn spread(liters: Int, from: Int, to: Int, shut: ShutTimes, period: Span) -> Int {
  whole = elapsed(from, to, shut, to)
  if whole <= 0 { return 0 }
  inside = elapsed(from, to, shut, period.latest.micros())
    - elapsed(from, to, shut, period.earliest.micros())
  liters * inside / whole
}

// How much of a step's time has passed by `at`. Only open time counts, unless it has none.
spec fn elapsed(from: Int, to: Int, shut: ShutTimes, at: Int) -> Int {
  now = max(min(at, to), from)
  if shut.open_clock(from) < shut.open_clock(to) {
    shut.open_clock(now) - shut.open_clock(from)
  } else {
    now - from
  }
}

// Two periods that don't overlap are never charged, between them, for more than a meter counted.
pub proof fn no_liter_is_billed_twice(run: Run, shut: ShutTimes, first: Span, second: Span) {
  require first.latest <= second.earliest
  claim recorded([run], shut, first) + recorded([run], shut, second)
    <= run.last().total - run.marks[0].total

  steps_add_up(run, shut, first, second, run.marks.size)
}

// However its pipe was shut, the months between two readings get all that the meter counted, but
// for less than a liter each, and no more.
pub proof fn shutoffs_only_move_liters(run: Run, shut: ShutTimes, step: Int, months: [Span]) {
  require 0 < step < run.marks.size and months.size > 0
  require every i in 1..months.size { months[i - 1].latest == months[i].earliest }
  require months[0].earliest.micros()
    <= midpoint(run.marks[step - 1].at)
    < midpoint(run.marks[step].at)
    <= months[months.size - 1].latest.micros()
  claim 0
    <= run.marks[step].total
      - run.marks[step - 1].total
      - months.sum(month => recorded_in_step(run, step, shut, month))
    < months.size

  (before, after) = (run.marks[step - 1], run.marks[step])
  months_add_up(after.total - before.total, midpoint(before.at), midpoint(after.at), shut, months)
}

// Returns true while a meter that bears on the shares hasn't been read since the period ended,
// unless its pipe was shut for the rest of it.
pub fn awaits_readings(book: Logbook) -> Bool {
  // Mains that weren't metered throughout always bring one warning or the other, and those that
  // were are never called uncounted.
  claim if are_mains_metered(book) {
    not are_mains_uncounted(book)
  } else {
    result or are_mains_uncounted(book)
  }

  awaited_pipes(book).any(pipe => {
    history = book.histories[pipe]
    last_read = history.runs.last()?.last().at.earliest else return false
    last_read < book.period.latest and was_open(history, book.period, last_read, book.period.latest)
  })
}

fn awaited_pipes(book: Logbook) -> List<Int> {
  needs_all = are_mains_uncounted(book)
  book.pipes_where(pipe => needs_all or pipe.from_section_id is none or pipe.to_section_id is none)
}

const time_to_read_a_capped_pipe = 24h

// Returns true if a shutoff that nobody ended may have moved the period's water to an earlier time.
// A meter can't run between two readings in one shutoff, so one that ran in its last step has only
// been read once there.
pub fn doubts_a_shutoff(book: Logbook) -> Bool {
  awaited_pipes(book).any(pipe => {
    history = book.histories[pipe]
    began = history.shut.unended_since() else return false
    step = history.last_step() else return false
    step.to.earliest > began + time_to_read_a_capped_pipe
      and step.liters > step.resolution_liters
      and step.from.earliest < book.period.latest
  })
}

// Once the readings are in, nobody pays as if the building had less water than one of its sections
// was seen to give out, unless the mains were metered from the period's start to its end.
pub proof fn uncounted_water_is_not_taken_for_none(book: Logbook, section: Section) {
  require book.plumbing.sections.has(section)
  claim if usage(book) returns month {
    if awaits_readings(book) returns awaits {
      awaits or are_mains_metered(book) or month.whole_liters >= recorded_from(book, section)
    }
  }
}

// Returns true if far more went out than the building had, as when a reading has an extra digit.
// With the mains counted, the whole is what went out whenever that's more than came in.
pub fn is_overdrawn(book: Logbook) -> Bool {
  claim result
    == (not are_mains_uncounted(book) and usage(book).whole_liters > most_believable(book))

  capacity = book.plumbing.tanks.sum(tank => Int(tank.capacity_liters))
  not are_mains_uncounted(book) and usage(book).whole_liters > capacity + 2 * brought_in(book)
}

// Every tank full, and twice what came by the mains and by truck.
pub spec fn most_believable(book: Logbook) -> Int {
  trucked = book.deliveries
    .filter(truck => book.period.earliest <= truck.at.earliest < book.period.latest)
    .sum(truck => Int(truck.liters))
  book.plumbing.tanks.sum(tank => Int(tank.capacity_liters))
    + 2 * (recorded_on(book, pipe => pipe.from_section_id is none) + trucked)
}

spec fn are_mains_metered(book: Logbook) -> Bool {
  (start, end) = (spans.instant(book.period.earliest), spans.instant(book.period.latest))
  every at, pipe in book.plumbing.pipes {
    if pipe.from_section_id is none {
      book.histories.get(at) is some(history) and passed.is_metered(history, start, end)
    }
  }
}

pub data Share { apartment_id: Int, liters: Int, pesos: Pesos }
pub data CommonShare { liters: Int, pesos: Pesos }
pub data Split { delivery: Delivery, apartments: List<Share>, common: CommonShare }
pub Split is Json

// Each apartment's part is rounded down, so equal use costs the same, and the building takes the
// rest.
pub fn split(take delivery: Delivery, month: Usage) -> Split {
  claim result.delivery == delivery and result.apartments.size == month.apartments.size

  // The shares add up exactly to the bill, and to the load.
  claim result.apartments.sum(share => share.pesos.units) + result.common.pesos.units
    == delivery.bill.units
  claim result.apartments.sum(share => share.liters) + result.common.liters == delivery.liters

  // Nobody is paid for taking water.
  claim result.common.pesos >= 0 and result.common.liters >= 0
  claim every share in result.apartments { share.pesos >= 0 and share.liters >= 0 }

  // An apartment pays for its own part of the water, to within a centavo, and never for more.
  claim every at, share in result.apartments {
    drawn = month.apartments[at]
    share.apartment_id == drawn.apartment_id
      and is_part(share.pesos.units, delivery.bill.units, drawn.liters, month.whole_liters)
      and is_part(share.liters, delivery.liters, drawn.liters, month.whole_liters)
  }

  var apartments = List<Share>()
  for at, drawn in month.apartments {
    invariant apartments.sum(share => share.pesos.units) * month.whole_liters
      <= delivery.bill.units * month.apartments[..at].sum(each => each.liters)
    invariant apartments.sum(share => share.liters) * month.whole_liters
      <= delivery.liters * month.apartments[..at].sum(each => each.liters)

    apartments.push(share_of(delivery, drawn, month.whole_liters))
  }

  // The apartments drew no more than the whole, so their parts fit in the truck. With no water at
  // all, each part is nothing.
  prove if month.whole_liters == 0 {
    every drawn in month.apartments { drawn.liters == 0 }
  }

  prove apartments.sum(share => share.liters) <= delivery.liters by {
    cases month.whole_liters == 0
  }

  prove apartments.sum(share => share.pesos.units) <= delivery.bill.units by {
    cases month.whole_liters == 0
  }

  common = CommonShare {
    liters: delivery.liters - apartments.sum(share => share.liters),
    pesos: Pesos.units(delivery.bill.units - apartments.sum(share => share.pesos.units)),
  }

  Split { delivery, apartments, common }
}

pub fn share_of(delivery: Delivery, drawn: Drawn, whole_liters: Int) -> Share {
  Share {
    apartment_id: drawn.apartment_id,
    liters: part_of(delivery.liters, drawn.liters, whole_liters),
    pesos: Pesos.units(part_of(delivery.bill.units, drawn.liters, whole_liters)),
  }
}

pub spec fn is_part(share: Int, amount: Int, part: Int, whole: Int) -> Bool {
  if part == 0 { share == 0 } else { share * whole <= amount * part < (share + 1) * whole }
}

fn part_of(amount: Int, part: Int, whole: Int) -> Int {
  require amount >= 0, 0 <= part <= whole
  claim result >= 0 and is_part(result, amount, part, whole)

  if part == 0 { return 0 }
  amount.mul_div(part, whole, :floor) else panic("a part is no more than the whole")
}
