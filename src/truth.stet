// What may really have happened in a building, given its logbook. The claims are stated in these
// terms, which are never run. Keep them apart from the code that they check, however alike they
// look.
import ./amounts { Flow }
import ./balance { Balance }
import ./entries { Delivery, Figure, Level }
import ./logbook { Logbook }
import ./passed
import ./plumbing { Pipe, Tank }
import ./spans { Span }

// The milliliters that the tanks really held at one moment, by their ids.
pub data Held { in_tanks: Map<Int, Int> }

pub spec fn Held.by(self, tank: Tank) -> Int { @in_tanks.get(tank.id) else 0 }
pub spec fn Held.by_all(self, tanks: [Tank]) -> Int { tanks.sum(tank => @by(tank)) }

// Whether the tanks could have held this much at the moment when these levels were read.
pub spec fn Held.fits(self, tanks: [Tank], read: [Level]) -> Bool {
  every tank in tanks {
    0 <= @by(tank) <= tank.capacity_liters * 1000 and every level in read {
      if level.tank_id == tank.id { could_read(tank, @by(tank), level.figure) }
    }
  }
}

// Whether a caretaker could write down this figure for so much water. They may be off by the tank's
// tolerance, and then round a stick to the nearest centimeter. For a stick, both sides are
// multiplied by the depth, so a centimeter is the tank's capacity.
pub spec fn could_read(tank: Tank, milliliters: Int, figure: Figure) -> Bool {
  match figure {
    :liters(liters) => (milliliters - liters * 1000).abs() <= tank.tolerance_liters * 1000
    :cm(cm) => tank.depth_cm is some(depth)
      and (milliliters * depth - cm * tank.capacity_liters * 1000).abs()
        <= tank.tolerance_liters * 1000 * depth + tank.capacity_liters * 500
  }
}

// Whether there's a moment in `at` at which all of these levels, if there are any, were read.
pub spec fn were_read_together(read: [Level], at: Span, entered: [Level]) -> Bool {
  (read.size <= 1 or at.earliest == at.latest)
    and every level in read { entered.has(level) and level.at == at }
}

// The milliliters that really moved in a building between two moments.
pub data Water {
  through_pipes: List<Int>,  // In the order of the pipes.
  by_trucks: Map<Int, Int>,  // By the deliveries' ids.
  before: Held,
  after: Held,
}

pub spec fn Water.through(self, pipe: Int) -> Int { @through_pipes.get(pipe) else 0 }
pub spec fn Water.through_all(self, pipes: [Int]) -> Int { pipes.sum(pipe => @through(pipe)) }
pub spec fn Water.by(self, truck: Delivery) -> Int { @by_trucks.get(truck.id) else 0 }
pub spec fn Water.by_all(self, trucks: [Delivery]) -> Int { trucks.sum(truck => @by(truck)) }

// Whether it could have moved so, from a moment in `start` at which the levels in `first` were
// read, to one in `end` at which those in `last` were.
pub spec fn Water.fits(
  self,
  book: Logbook,
  start: Span,
  first: [Level],
  end: Span,
  last: [Level],
) -> Bool {
  @before.fits(book.plumbing.tanks, first)
    and @after.fits(book.plumbing.tanks, last)
    and @fits_days(book.plumbing.tanks, start, end)
    and @fits_trucks(book.deliveries, start, end)
    and @fits_pipes(book, start, end)
}

// Whether it could have moved so over the logbook's whole period, with no water from nowhere.
pub spec fn Water.fits_period(self, book: Logbook) -> Bool {
  (start, end) = (spans.instant(book.period.earliest), spans.instant(book.period.latest))
  @fits(book, start, levels_at(book, start), end, levels_at(book, end))
    and every section in book.plumbing.sections { @lost(book, [section.id]) >= 0 }
}

pub spec fn levels_at(book: Logbook, at: Span) -> [Level] {
  book.levels.filter(level => level.at == at)
}

// A tank neither takes water nor gives any before its first day, or after its last.
pub spec fn Water.fits_days(self, tanks: [Tank], start: Span, end: Span) -> Bool {
  every tank in tanks {
    if tank.days() returns days and (end.latest <= days.earliest or days.latest <= start.earliest) {
      @after.by(tank) == @before.by(tank)
    }
  }
}

pub spec fn Water.fits_trucks(self, trucks: [Delivery], start: Span, end: Span) -> Bool {
  every truck in trucks { passed.could_bring(truck, start, end, @by(truck)) }
}

pub spec fn Water.fits_pipes(self, book: Logbook, start: Span, end: Span) -> Bool {
  every pipe, history in book.histories { passed.could_pass(history, start, end, @through(pipe)) }
}

pub spec fn Water.is_bounded_by(self, flows: [Flow]) -> Bool {
  every pipe, flow in flows { flow.allows(@through(pipe)) }
}

// ## What some sections, taken together, got and gave

pub spec fn Water.came(self, book: Logbook, sections: [Int]) -> Int {
  @by_all(trucks_of(book, sections)) + @through_all(inlets_of(book, sections))
}

pub spec fn Water.went(self, book: Logbook, sections: [Int]) -> Int {
  @through_all(outlets_of(book, sections))
}

pub spec fn Water.stayed(self, book: Logbook, sections: [Int]) -> Int {
  @after.by_all(tanks_of(book, sections)) - @before.by_all(tanks_of(book, sections))
}

pub spec fn Water.lost(self, book: Logbook, sections: [Int]) -> Int {
  @came(book, sections) - @went(book, sections) - @stayed(book, sections)
}

pub spec fn Water.is_within(self, bounds: Balance, book: Logbook, sections: [Int]) -> Bool {
  bounds.allows(@came(book, sections), @went(book, sections), @stayed(book, sections))
}

pub spec fn tanks_of(book: Logbook, sections: [Int]) -> [Tank] {
  book.plumbing.tanks.filter(tank => sections.has(tank.section_id))
}

pub spec fn trucks_of(book: Logbook, sections: [Int]) -> [Delivery] {
  book.deliveries.filter(truck => any tank in tanks_of(book, sections) { tank.id == truck.tank_id })
}

pub spec fn inlets_of(book: Logbook, sections: [Int]) -> [Int] {
  pipes = book.plumbing.pipes
  range_list(0, pipes.size)
    .filter(at => ends_in(pipes[at], sections) and not begins_in(pipes[at], sections))
}

pub spec fn outlets_of(book: Logbook, sections: [Int]) -> [Int] {
  pipes = book.plumbing.pipes
  range_list(0, pipes.size)
    .filter(at => begins_in(pipes[at], sections) and not ends_in(pipes[at], sections))
}

spec fn begins_in(pipe: Pipe, sections: [Int]) -> Bool {
  pipe.from_section_id is some(id) and sections.has(id)
}

spec fn ends_in(pipe: Pipe, sections: [Int]) -> Bool {
  pipe.to_section_id is some(id) and sections.has(id)
}
