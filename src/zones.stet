// A zone is one or more sections that are balanced together. Pipes within it don't count.
import ./amounts { Flow, Range, no_flow }
import ./balance { Balance }
import ./entries { Delivery, Figure, Level }
import ./logbook { Logbook }
import ./passed
import ./plumbing { Tank }
import ./spans { Span }
import ./truth { Held, Water }

part proofs/zones

pub data Zone {
  section_ids: List<Int>,
  inlets: List<Int>,  // Positions in the logbook's pipes, as the outlets are.
  outlets: List<Int>,
  tanks: List<Tank>,
  days: List<Span>,  // Each tank's, since the calendar is too slow to ask for every window.
  levels: List<Level>,
  deliveries: List<Delivery>,
}

// Whether it has just the pipes, tanks and trucks that the logbook has for its sections.
pub spec fn Zone.is_of(self, book: Logbook) -> Bool {
  opaque
  @inlets == truth.inlets_of(book, @section_ids)
    and @outlets == truth.outlets_of(book, @section_ids)
    and @tanks == truth.tanks_of(book, @section_ids)
    and @has_days()
    and @deliveries == truth.trucks_of(book, @section_ids)
    and every level in @levels { book.levels.has(level) }
}

spec fn Zone.has_days(self) -> Bool {
  @days.size == @tanks.size
    and every at, tank in @tanks { tank.days() returns _ and @days[at] == tank.days() }
}

pub fn Zone.new(book: Logbook, section_ids: [Int]) -> Zone {
  claim result.is_of(book) and result.section_ids == section_ids

  tanks = book.plumbing.tanks.filter(tank => section_ids.has(tank.section_id))
  tank_ids = Set.of(tanks.map(tank => tank.id))
  prove tanks == truth.tanks_of(book, section_ids)
  prove every id: Int {
    tank_ids.has(id) == any tank in tanks { tank.id == id }
  }

  prove book.deliveries.filter(delivery => tank_ids.has(delivery.tank_id))
    == truth.trucks_of(book, section_ids)
  Zone {
    inlets: book.pipes_where(
      pipe => crosses(section_ids, pipe.to_section_id, pipe.from_section_id)
    ),
    outlets: book.pipes_where(
      pipe => crosses(section_ids, pipe.from_section_id, pipe.to_section_id)
    ),
    levels: book.levels.filter(level => tank_ids.has(level.tank_id)),
    deliveries: book.deliveries.filter(delivery => tank_ids.has(delivery.tank_id)),
    section_ids: copy section_ids,
    days: tanks.map(tank => tank.days()),
    tanks,
  }
}

pub fn Zone.pipes(self) -> List<Int> { @inlets + @outlets }

fn crosses(section_ids: [Int], inner_end: Int?, outer_end: Int?) -> Bool {
  is_among(section_ids, inner_end) and not is_among(section_ids, outer_end)
}

fn is_among(section_ids: [Int], end: Int?) -> Bool { end is some(id) and section_ids.has(id) }

// One end of a window: a moment somewhere in `at`, and what each of the zone's tanks held then.
pub data Edge { at: Span, tanks: List<TankWater>, read: ProofOnly<List<Level>> }
pub data TankWater { liters: Range, was_read: Bool }

// Whether it bounds what each tank really held at the moment when the edge's levels were read.
pub spec fn Zone.has_edge(self, edge: Edge) -> Bool {
  opaque
  truth.were_read_together(edge.read, edge.at, @levels)
    and edge.tanks.size == @tanks.size
    and every held: Held {
      if held.fits(@tanks, edge.read) { @bounds(edge, held) }
    }
}

spec fn Zone.bounds(self, edge: Edge, held: Held) -> Bool {
  edge.tanks.size == @tanks.size
    and every at, tank in @tanks { edge.tanks[at].liters.allows(held.by(tank)) }
}

pub fn Zone.edge_at(self, at: Moment) -> Edge {
  claim @has_edge(result) and result.at.earliest == at == result.at.latest

  first = @levels.partition_point(level => level.at.earliest < at)
  end = @levels.partition_point(level => (level.at.earliest, level.at.latest) <= (at, at))

  // With this filter, levels that are out of order could only widen the bounds.
  instant = spans.instant(at)
  @edge_with(instant, @levels[first..end].filter(level => level.at == instant))
}

// The moments at which levels were read. Another tank's level that only has the same day says
// nothing of that moment, since a pump or a truck may have run in between.
pub fn Zone.level_edges(self) -> List<Edge> {
  claim every edge in result { @has_edge(edge) }

  var edges = List<Edge>()
  for together in @levels.chunks_by(level => level.at) {
    at = together[0].at
    if at.is_instant() {
      edges.push(@edge_with(at, together))
    } else {
      for level in together { edges.push(@edge_with(at, [level])) }
    }
  }

  edges
}

// Cuts the period wherever a tank's days begin or end, so each piece has the same tanks throughout.
pub fn Zone.eras(self, period: Span) -> List<Span> {
  changes = @days.flat_map(days => [days.earliest, days.latest])
  var cuts = changes.filter(at => period.earliest < at < period.latest).sorted()
  cuts.dedup()
  (starts, ends) = ([period.earliest] + cuts, cuts + [period.latest])
  List.filled_by(starts.size, at => Span { earliest: starts[at], latest: ends[at] })
}

// Returns those of the level edges in an era at which all of its tanks were read. A tank has no
// level outside its days, so a window from one era to another is never read in full at both ends.
pub fn Zone.rounds(self, edges: [Edge], era: Span) -> List<Edge> {
  claim every edge in result { edges.has(edge) }

  edges.filter(edge => era.contains(edge.at) and @has_every_tank(edge, era))
}

fn Zone.has_every_tank(self, edge: Edge, era: Span) -> Bool {
  for at, days in @days {
    if days.overlaps(era) and not edge.tanks[at].was_read { return false }
  }

  true
}

// Returns the first and the last of these level edges that were surely within `during`. If none was
// surely before the last, it's both.
pub fn outermost(edges: [Edge], during: Span) -> (Edge, Edge)? {
  claim if result is some((first, last)) { edges.has(first) and edges.has(last) }

  from = edges.partition_point(edge => edge.at.earliest < during.earliest)
  to = edges.partition_point(edge => edge.at.earliest <= during.latest)
  last = try edges[from..to].last_where(edge => edge.at.latest <= during.latest)
  (edges[from..to].first_where(edge => edge.at.is_before(last.at)) else last, last)
}

fn Zone.edge_with(self, at: Span, levels: [Level]) -> Edge {
  proved require truth.were_read_together(levels, at, @levels)
  claim @has_edge(result) and result.at == at

  tanks = @tanks.map(tank => {
    figure = levels.first_where(level => level.tank_id == tank.id)?.figure
    TankWater { liters: held_by(tank, figure), was_read: figure is not none }
  })

  Edge { at, tanks, read: proof_only(levels) }
}

// A tank that wasn't read may hold anything up to its capacity.
fn held_by(tank: Tank, level: Figure?) -> Range {
  claim every milliliters: Int {
    if 0 <= milliliters <= tank.capacity_liters * 1000
        and not (level is some(figure) and not truth.could_read(tank, milliliters, figure)) {
      result.allows(milliliters)
    }
  }

  // It's no wider than it has to be, but for rounding centimeters to liters.
  claim 0 <= result.least and result.most <= tank.capacity_liters
  claim if level is some(figure) {
    rounding = if figure is :cm(_) { 1 } else { 0 }
    every milliliters: Int {
      if (result.least + rounding) * 1000 <= milliliters <= (result.most - rounding) * 1000 {
        truth.could_read(tank, milliliters, figure)
      }
    }
  }

  figure = level else return Range { least: 0, most: tank.capacity_liters }
  shown = shown_by(tank, figure)
  Range {
    least: max(shown.least - tank.tolerance_liters, 0),
    most: min(shown.most + tank.tolerance_liters, tank.capacity_liters),
  }
}

// A stick shows the same mark from half a centimeter below it to half a centimeter above.
fn shown_by(tank: Tank, figure: Figure) -> Range {
  match figure {
    :liters(liters) => Range { least: liters, most: liters }
    :cm(cm) => {
      halves = 2 * tank.depth()
      Range {
        least: (tank.capacity_liters * (2 * cm - 1)).floor_div(halves),
        most: (tank.capacity_liters * (2 * cm + 1)).ceil_div(halves),
      }
    }
  }
}

pub fn Zone.balance(self, book: Logbook, start: Edge, end: Edge) -> Balance {
  require start.at.is_before(end.at)
  proved require @is_of(book) and @has_edge(start) and @has_edge(end)

  // What really came in, went out and stayed is within the bounds.
  claim every water: Water {
    if water.fits(book, start.at, start.read, end.at, end.read) {
      water.is_within(result, book, @section_ids)
    }
  }

  claim if are_shut(book, @outlets, start.at, end.at) { result.water_out == no_flow }

  piped_in = piped(book, @inlets, start.at, end.at)
  piped_out = piped(book, @outlets, start.at, end.at)
  found = @balance_with(start, end, piped_in, piped_out)
  prove every water: Water {
    if water.fits(book, start.at, start.read, end.at, end.read) {
      water.is_within(found, book, @section_ids)
    }
  } by {
    sees_its_part(self, book, start, end, water)
  }

  found
}

// Adds the trucks and the tanks to what passed through the inlets and the outlets in that window.
pub fn Zone.balance_with(self, start: Edge, end: Edge, piped_in: Flow, piped_out: Flow) -> Balance {
  Balance {
    water_in: trucked(@deliveries, start.at, end.at).plus(piped_in),
    water_out: piped_out,
    stored_change: @stored_change(start, end),
  }
}

// A tank counts for nothing in a window that's wholly outside its days.
fn Zone.stored_change(self, start: Edge, end: Edge) -> Range {
  claim every water: Water {
    if @fits_tanks(start, end, water) {
      result.allows(water.after.by_all(@tanks) - water.before.by_all(@tanks))
    }
  }

  window = Span { earliest: start.at.earliest, latest: end.at.latest }
  var least = 0, most = 0
  for at, days in @days {
    if not days.overlaps(window) { continue }
    (before, after) = (start.tanks[at].liters, end.tanks[at].liters)
    least += after.least - before.most
    most += after.most - before.least
  }

  Range { least, most }
}

// Whether the water fits what the edges and the days say of the zone's tanks.
pub spec fn Zone.fits_tanks(self, start: Edge, end: Edge, water: Water) -> Bool {
  @has_days()
    and @bounds(start, water.before)
    and @bounds(end, water.after)
    and water.fits_days(@tanks, start.at, end.at)
}

fn trucked(deliveries: [Delivery], start: Span, end: Span) -> Flow {
  claim every water: Water {
    if water.fits_trucks(deliveries, start, end) { result.allows(water.by_all(deliveries)) }
  }

  var total = no_flow
  for at, delivery in deliveries {
    invariant every water: Water {
      if water.fits_trucks(deliveries, start, end) { total.allows(water.by_all(deliveries[..at])) }
    }

    total = total.plus(passed.by_truck(delivery, start, end))
  }

  total
}

fn piped(book: Logbook, pipes: [Int], start: Span, end: Span) -> Flow {
  claim every water: Water {
    if water.fits_pipes(book, start, end) { result.allows(water.through_all(pipes)) }
  }

  claim if are_shut(book, pipes, start, end) { result == no_flow }

  var total = no_flow
  for pipe in pipes {
    total = total.plus(passed.through_pipe(book.histories[pipe], start, end))
  }

  total
}

pub spec fn are_shut(book: Logbook, pipes: [Int], start: Span, end: Span) -> Bool {
  every pipe in pipes {
    book.histories.get(pipe) is some(history) and history.shut.lasted(start.earliest, end.latest)
  }
}
