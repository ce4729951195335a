// A zone is one or more sections that are balanced together. Pipes within it don't count.
import ./amounts { Flow, Range, no_flow }
import ./balance { Balance }
import ./entries { Delivery, Level }
import ./logbook { Logbook }
import ./passed
import ./plumbing { Tank }
import ./spans { Span }
import ./truth { Held }

pub data Zone {
  section_ids: List<Int>,
  inlets: List<Int>,  // Positions in the logbook's pipes, as the outlets are.
  outlets: List<Int>,
  tanks: List<Tank>,
  levels: List<Level>,
  deliveries: List<Delivery>,
}

pub fn Zone.new(book: Logbook, section_ids: [Int]) -> Zone {
  tanks = book.plumbing.tanks.filter(tank => section_ids.has(tank.section_id))
  tank_ids = Set.of(tanks.map(tank => tank.id))
  Zone {
    inlets: book.pipes_where(
      pipe => crosses(section_ids, pipe.to_section_id, pipe.from_section_id)
    ),
    outlets: book.pipes_where(
      pipe => crosses(section_ids, pipe.from_section_id, pipe.to_section_id)
    ),
    levels: book.levels.filter(level => tank_ids.has(level.tank_id)),
    deliveries: book.deliveries.filter(delivery => tank_ids.has(delivery.tank_id)),
    section_ids: copy section_ids,
    tanks,
  }
}

fn crosses(section_ids: [Int], inner_end: Int?, outer_end: Int?) -> Bool {
  is_among(section_ids, inner_end) and not is_among(section_ids, outer_end)
}

fn is_among(section_ids: [Int], end: Int?) -> Bool { end is some(id) and section_ids.has(id) }

// One end of a window: a moment somewhere in `at`, and what the zone's tanks held then.
pub data Edge { at: Span, stored: Range, read: ProofOnly<List<Level>> }

// Whether `stored` bounds what the tanks really held at the moment when the edge's levels were
// read.
pub spec fn Zone.has_edge(self, edge: Edge) -> Bool {
  opaque
  truth.were_read_together(edge.read, edge.at, @levels) and every held: Held {
    if held.fits(@tanks, edge.read) { edge.stored.allows(@tanks.sum(tank => held.by(tank))) }
  }
}

pub fn Zone.edge_at(self, at: Moment) -> Edge {
  claim @has_edge(result) and result.at.earliest == at == result.at.latest

  first = @levels.partition_point(level => level.at.earliest < at)
  end = @levels.partition_point(level => (level.at.earliest, level.at.latest) <= (at, at))

  // With this filter, levels that are out of order could only widen the bounds.
  instant = spans.instant(at)
  @edge_with(instant, @levels[first..end].filter(level => level.at == instant))
}

// The moments at which levels were read. Another tank's level that only has the same day says
// nothing of that moment, since a pump or a truck may have run in between.
pub fn Zone.level_edges(self) -> List<Edge> {
  claim every edge in result { @has_edge(edge) }

  var edges = List<Edge>()
  for together in @levels.chunks_by(level => level.at) {
    at = together[0].at
    if at.is_instant() {
      edges.push(@edge_with(at, together))
    } else {
      for level in together { edges.push(@edge_with(at, [level])) }
    }
  }

  edges
}

fn Zone.edge_with(self, at: Span, levels: [Level]) -> Edge {
  proved require truth.were_read_together(levels, at, @levels)
  claim @has_edge(result) and result.at == at

  ranges =
    @tanks.map(tank => held_by(tank, levels.first_where(level => level.tank_id == tank.id)?.liters))
  Edge {
    at,
    stored: Range { least: ranges.sum(each => each.least), most: ranges.sum(each => each.most) },
    read: proof_only(levels),
  }
}

// A tank that wasn't read may hold anything up to its capacity.
fn held_by(tank: Tank, level: Int?) -> Range {
  liters = level else return Range { least: 0, most: tank.capacity_liters }
  Range {
    least: max(liters - tank.tolerance_liters, 0),
    most: min(liters + tank.tolerance_liters, tank.capacity_liters),
  }
}

// `through` returns what passed in that window through the pipe at a position.
pub fn Zone.balance_with(self, start: Edge, end: Edge, through: fn(Int) -> Flow) -> Balance {
  var water_in = no_flow, water_out = no_flow
  for delivery in @deliveries {
    water_in = water_in.plus(passed.by_truck(delivery, start.at, end.at))
  }

  for pipe in @inlets { water_in = water_in.plus(through(pipe)) }
  for pipe in @outlets { water_out = water_out.plus(through(pipe)) }

  stored_change = Range {
    least: end.stored.least - start.stored.most,
    most: end.stored.most - start.stored.least,
  }

  Balance { water_in, water_out, stored_change }
}

pub fn Zone.balance(self, book: Logbook, start: Edge, end: Edge) -> Balance {
  require start.at.is_before(end.at)

  @balance_with(start, end, pipe => passed.through_pipe(book.histories[pipe], start.at, end.at))
}
