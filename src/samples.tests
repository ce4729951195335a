// Entries for the tests. They count time in hours or days from the start of 2027.
import time { Date }
import ./meters { Dial, DialStep, Fitting, Meter, Reading }
import ./entries { Centimeters, Delivery, Level, Tolerance }
import ./logbook { Logbook }
import ./plumbing { Apartment, Liters, Pipe, Plumbing, Section, Tank }
import ./shutoffs { Shutoff }
import ./spans { Span }

pub fn hour(n: Int) -> Span { spans.instant(Moment.from_seconds(1_798_783_200) + 1h * n) }

pub fn hours(from: Int, until: Int) -> Span {
  Span { earliest: hour(from).earliest, latest: hour(until).latest }
}

pub fn day(n: Int) -> Span {
  Span { earliest: hour(24 * n).earliest, latest: hour(24 * n + 24).latest }
}

pub fn date(n: Int) -> Date { spans.date_at(day(n).earliest) }

// From the start of one day to the start of another.
pub fn days(from: Int, until: Int) -> Span {
  Span { earliest: day(from).earliest, latest: day(until).earliest }
}

pub fn meter(
  tolerance: Tolerance = 0,
  resolution: DialStep = 1,
  rolls_over_at: DialStep = 100_000,
) -> Meter {
  Meter {
    serial: "A-1",
    rolls_over_at_liters: rolls_over_at,
    resolution_liters: resolution,
    tolerance_percent: tolerance,
  }
}

// A reading's id comes from its time, so one for the same time is a correction of it.
fn reading_id(at: Span) -> Int { at.earliest.seconds() + at.latest.seconds() }

pub fn shown(at: Span, liters: Dial) -> Reading {
  Reading { id: reading_id(at), at, liters, fitting: none }
}

pub fn fitted(
  at: Span,
  liters: Dial,
  take new: Meter = meter(),
  old_liters: Dial? = none,
) -> Reading {
  Reading {
    id: reading_id(at),
    at,
    liters,
    fitting: Fitting { meter: new, old_meter_liters: old_liters },
  }
}

// The sample building: the mains fill a cistern, and a pump lifts its water to a rooftop tank,
// which feeds two apartments and a garden tap. A section and its tank have the same id.
pub const cistern = 1
pub const roof = 2

// The positions of its pipes, which are also their ids.
pub const mains = 0
pub const pump = 1
pub const first_apartment = 2
pub const second_apartment = 3
pub const garden = 4

fn pipe(id: Int, from_section_id: Int?, to_section_id: Int?, to_apartment_id: Int? = none) -> Pipe {
  Pipe { id, name: "pipe {id}", from_section_id, to_section_id, to_apartment_id }
}

fn tank(id: Int, capacity_liters: Liters, tolerance_liters: Liters) -> Tank {
  Tank { id, name: "tank {id}", section_id: id, capacity_liters, tolerance_liters }
}

// Returns its logbook for January, with no entries.
pub fn building() -> Logbook {
  plumbing = Plumbing {
    sections: [Section { id: cistern, name: "cistern" }, Section { id: roof, name: "roof" }],
    tanks: [tank(cistern, 20_000, 200), tank(roof, 2_500, 50)],
    pipes: [
      pipe(mains, none, cistern),
      pipe(pump, cistern, roof),
      pipe(first_apartment, roof, none, 101),
      pipe(second_apartment, roof, none, 102),
      pipe(garden, roof, none),
    ],
    apartments: [Apartment { id: 101, name: "101" }, Apartment { id: 102, name: "102" }],
  }

  Logbook {
    period: Span { earliest: day(0).earliest, latest: day(30).latest },
    histories: plumbing.pipes.map(_ => meters.history([])),
    plumbing,
    levels: [],
    deliveries: [],
  }
}

// Returns the new pipe's position. It has no meter.
pub fn add_pipe(edit book: Logbook, from_section_id: Int?, to_section_id: Int?) -> Int {
  at = book.plumbing.pipes.size
  book.plumbing.pipes.push(pipe(at, from_section_id, to_section_id))
  book.histories.push(meters.history([]))
  at
}

// Gives a pipe a meter that reads 0 as the period starts, and then these amounts.
pub fn set_readings(edit book: Logbook, pipe_at: Int, readings: [(Span, Dial)]) {
  first: List<Reading> = [fitted(hour(0), 0, meter(rolls_over_at: 10_000_000))]
  book.histories[pipe_at] =
    meters.history(first + readings.map(((at, liters)) => shown(at, liters)))
}

// Call this after the pipes have their readings.
pub fn shut(edit book: Logbook, take pipe_ids: List<Int>, from: Span?, until: Span?) {
  book.set_shutoffs(book.shutoffs + [Shutoff { id: book.shutoffs.size, pipe_ids, from, until }])
}

pub fn level(tank_id: Int, at: Span, liters: Liters) -> Level {
  Level { id: 0, tank_id, at, figure: :liters(liters) }
}

pub fn stick(tank_id: Int, at: Span, cm: Centimeters) -> Level {
  Level { id: 0, tank_id, at, figure: :cm(cm) }
}

// Its load is exact.
pub fn truck(at: Span, liters: Liters) -> Delivery {
  Delivery { id: 0, tank_id: cistern, at, liters, tolerance_percent: 0, bill: 1_000, receipt: none }
}

pub const end_of_january = 31 * 24

// The sample building with one truck, and a meter on each of these pipes that counts so many
// liters.
pub fn january(amounts: [(Int, Int)]) -> Logbook {
  var book = building()
  book.deliveries = [truck(day(14), 10_000)]
  for (pipe, liters) in amounts {
    set_readings(edit book, pipe, [(hour(end_of_january), liters)])
  }

  book
}

// Whether any day from `first` to `last` is one of the tank's. The code goes by moments, and the
// models by this.
pub fn was_in_use(given: Tank, first: Date, last: Date) -> Bool {
  (given.first_day else last) <= last and first <= (given.last_day else first)
}
