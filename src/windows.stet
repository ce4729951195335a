// Chooses the windows of time in which to balance a zone. A leak can hide in the whole period's
// slack, and still stand out between two good readings.
import ./logbook { Logbook }
import ./zones { Edge, Zone }

// The windows to try are those between any two of `edges`, and those in `pairs`.
pub data Choice { edges: List<Edge>, pairs: List<(Edge, Edge)> }

pub fn choose(book: Logbook, zone: Zone, visits: Int) -> Choice {
  claim every edge in result.edges { zone.has_edge(edge) }
  claim every (start, end) in result.pairs { zone.has_edge(start) and zone.has_edge(end) }

  // The levels and the turning points, `limit` of each, make about 2 * limit * limit windows, which
  // is what `visits` pays for. Shutoffs and eras come on top, so they get less: their ends add
  // about half as many windows again, and their own windows a quarter.
  limit = max_edges(book, zone, visits)
  (max_ends, max_pairs) = (limit / 2, limit * limit / 2)

  levels = zone.level_edges()
  pairs = of_shutoffs_and_eras(book, zone, levels)
  edges = thinned(levels, limit)
    + thinned(turning_points(book, zone), limit)
    + thinned(pairs.flat_map(((start, end)) => [start, end]), max_ends)

  // A section alone skips no pair, so that its test's leak always shows.
  if zone.section_ids.size == 1 { return Choice { edges, pairs } }
  Choice { edges, pairs: best_known(pairs, max_pairs) }
}

// Returns how many edges of each sort to try. Each pair of edges visits all of the zone's meters
// and trucks, so a large zone gets fewer, to keep its search to about that many visits.
fn max_edges(book: Logbook, zone: Zone, visits: Int) -> Int {
  meters = zone.pipes().sum(pipe => max(book.histories[pipe].runs.size, 1))
  (visits / 2 / (1 + meters + zone.deliveries.size)).isqrt().clamp(10, 200)
}

// The edges that serve if levels are scarce: the ends of the period, of each tank's days, of each
// truck's unloading, and of the time of each reading on an inlet.
fn turning_points(book: Logbook, zone: Zone) -> List<Edge> {
  claim every edge in result { zone.has_edge(edge) }

  var moments: List<Moment> = [book.period.earliest, book.period.latest]
  for days in zone.days { moments.extend([days.earliest, days.latest]) }
  for delivery in zone.deliveries {
    unloading = delivery.unloading()
    moments.extend([unloading.earliest, unloading.latest])
  }

  for pipe in zone.inlets {
    for run in book.histories[pipe].runs {
      for mark in run.marks { moments.extend([mark.at.earliest, mark.at.latest]) }
    }
  }

  moments.retain(at => book.period.earliest <= at <= book.period.latest)
  moments.sort()
  moments.dedup()
  moments.map(at => zone.edge_at(at))
}

// Returns the windows that leave a loss the least to hide behind, whose ends thinning might drop:
// - If the zone's tanks changed, each era from its first round of levels to its last. A window that
//   reaches into the next era has an unread tank to explain its loss.
// - All of each shutoff of the zone's inlets or outlets that's within the period.
// - Each such shutoff from its first round of levels to its last, in each era.
fn of_shutoffs_and_eras(book: Logbook, zone: Zone, levels: [Edge]) -> List<(Edge, Edge)> {
  proved require every edge in levels { zone.has_edge(edge) }
  claim every (start, end) in result { zone.has_edge(start) and zone.has_edge(end) }

  pipe_ids = Set.of(zone.pipes().map(pipe => book.plumbing.pipes[pipe].id))
  rounds = zone.eras(book.period).map(era => zone.rounds(levels, era))
  var windows = List<(Edge, Edge)>()
  if rounds.size > 1 {
    for of_era in rounds {
      windows.push(zones.outermost(of_era, book.period) else continue)
    }
  }

  for shutoff in book.shutoffs {
    shut = shutoff.surely_shut()
    if not shut.overlaps(book.period) or not shutoff.pipe_ids.any(id => pipe_ids.has(id)) {
      continue
    }

    (from, to) = (max(shut.earliest, book.period.earliest), min(shut.latest, book.period.latest))
    windows.push((zone.edge_at(from), zone.edge_at(to)))
    for of_era in rounds { windows.push(zones.outermost(of_era, shut) else continue) }
  }

  windows
}

// Keeps the first and the last, and of each stretch between them, the one whose tanks are best
// known.
fn thinned(take edges: List<Edge>, limit: Int) -> List<Edge> {
  claim every edge in result { edges.has(edge) }

  if edges.size <= limit { return edges }
  inner = edges[1..edges.size - 1]
  kept = inner.chunks(inner.size.ceil_div(limit - 2))
    .filter_map(stretch => stretch.min_by(edge => slack(edge)))
  kept + [edges[0], edges[edges.size - 1]]
}

// Keeps the window of each stretch whose tanks are best known.
fn best_known(windows: [(Edge, Edge)], limit: Int) -> List<(Edge, Edge)> {
  claim every window in result { windows.has(window) }

  windows.chunks(1 + windows.size / limit)
    .filter_map(stretch => stretch.min_by(((start, end)) => slack(start) + slack(end)))
}

fn slack(edge: Edge) -> Int { edge.tanks.sum(tank => tank.liters.most - tank.liters.least) }
