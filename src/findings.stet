// Searches a period for the zones that can't balance. This only chooses which zones and windows to
// try. `Balance.imbalance` decides each, so a poor choice can miss a leak but can't invent one.
import json { Json }
import ./balance { Balance, Imbalance, Kind }
import ./candidates { Candidate }
import ./entries { Level }
import ./logbook { Logbook }
import ./plumbing { Section }
import ./spans { Span }
import ./truth { Water }
import ./zones { Edge, Zone }

part proofs/findings

// Somewhere in `sections`, at least this much was lost or gained between `from` and `to`.
pub data Finding {
  kind: Kind,
  sections: List<Section>,
  least_liters: Int,
  least_liters_per_day: Int,
  from: Span,
  to: Span,
  balance: Balance,
}

pub Finding is Json

// Whether there's a moment in `from` and a later one in `to` between which the sections lost or
// gained that much, however the water really ran.
pub spec fn Finding.is_true(self, book: Logbook) -> Bool {
  opaque
  @least_liters > 0 and @from.latest <= @to.earliest and any start: Edge, end: Edge {
    truth.were_read_together(start.read, @from, book.levels)
      and truth.were_read_together(end.read, @to, book.levels)
      and @holds_between(book, start.read, end.read)
  }
}

// Those are the moments at which the levels in `first` and in `last` were read.
spec fn Finding.holds_between(self, book: Logbook, first: [Level], last: [Level]) -> Bool {
  ids = @sections.map(section => section.id)
  every water: Water {
    if water.fits(book, @from, first, @to, last) {
      lost = water.lost(book, ids)
      water.is_within(@balance, book, ids)
        and @least_liters * 1000 <= if @kind is :leak { lost } else { -lost }
    }
  }
}

// What a zone's windows show: the largest finding of each kind, and when the last leak begins.
data Survey { worst: Map<Kind, Finding> = Map(), last_leak_from: Moment? = none }

spec fn Survey.is_true(self, book: Logbook) -> Bool {
  every _, finding in @worst { finding.is_true(book) }
}

// Returns the largest first.
pub fn search(book: Logbook) -> List<Finding> {
  claim every finding in result { finding.is_true(book) }

  var tried = Map<Candidate, Survey>()
  leaks = largest_of(book, :leak, edit tried)
  later = later_leaks(book, leaks, tried)
  surpluses = largest_of(book, :surplus, edit tried)
  (leaks + later + surpluses).sorted_by(finding => -finding.least_liters)
}

// Narrow zones are tried before wide ones. A zone whose sections are already in findings is only
// added if most of what it shows is still unaccounted for.
fn largest_of(book: Logbook, kind: Kind, edit tried: Map<Candidate, Survey>) -> List<Finding> {
  proved require every _, shown in tried { shown.is_true(book) }
  claim every _, shown in tried { shown.is_true(book) }
  claim every finding in result { finding.is_true(book) }

  var found = List<Finding>()
  for whole in candidates.choose(book, kind) {
    invariant every finding in found { finding.is_true(book) }
    invariant every _, shown in tried { shown.is_true(book) }

    unflagged = whole.section_ids.filter(id => not found.any(finding => finding.names_any([id])))
    for zone in [Candidate { section_ids: unflagged, visits: whole.visits }, copy whole] {
      if zone.section_ids.is_empty() { continue }
      shown = tried.get_or_insert_by(zone, () => survey(book, zone, (_, _) => true))
      finding = shown.worst.get(kind) else continue
      if outweighs(finding, found) { found.push(finding) }
    }
  }

  found
}

// Returns each zone's last leak, if it begins after the listed ones that it overlaps have ended.
// Among themselves these are weighed as those were, so a small one doesn't hide a wider, large one.
fn later_leaks(book: Logbook, listed: [Finding], tried: Map<Candidate, Survey>) -> List<Finding> {
  claim every finding in result { finding.is_true(book) }

  var later = List<Finding>()
  for zone in tried.keys().sorted_by(each => each.section_ids.size) {
    last_from = tried[zone].last_leak_from else continue
    since = end_of(listed, zone) else book.period.earliest
    since_all = max(since, end_of(later, zone) else since)
    if since_all <= last_from {
      later.push(last_leak(book, zone, since_all, last_from))
    } else if since <= last_from {
      leak = last_leak(book, zone, since, last_from)
      if outweighs(leak, later) { later.push(leak) }
    }
  }

  later
}

// When all of these that share a section with the zone have surely ended.
fn end_of(leaks: [Finding], zone: Candidate) -> Moment? {
  leaks.filter(leak => leak.names_any(zone.section_ids)).map(leak => leak.to.latest).max()
}

// Of the zone's leaks from `since` on, returns the largest after which no other begins.
fn last_leak(book: Logbook, zone: Candidate, since: Moment, last_from: Moment) -> Finding {
  require since <= last_from
  claim result.is_true(book)

  shown = survey(book, zone, (from, to) => since <= from.earliest and last_from < to.latest)
  shown.worst.get(:leak) else panic("the window that begins at last_from showed a leak before")
}

fn Finding.names_any(self, section_ids: [Int]) -> Bool {
  @sections.any(section => section_ids.has(section.id))
}

// Whether it shows more than twice as much as all of the others that share a section with it.
fn outweighs(finding: Finding, others: [Finding]) -> Bool {
  ids = finding.sections.map(section => section.id)
  finding.least_liters
    > 2 * others.sum(each => if each.names_any(ids) { each.least_liters } else { 0 })
}

// A leak can hide in the whole period's slack and still stand out between two good readings, so
// this tries every pair of edges whose times are wanted.
fn survey(book: Logbook, candidate: Candidate, is_wanted: fn(Span, Span) -> Bool) -> Survey {
  claim result.is_true(book)

  sections = book.plumbing.sections.filter(section => candidate.section_ids.has(section.id))
  zone = Zone(book, sections.map(section => section.id))
  limit = max_edges(book, zone, candidate.visits)
  levels = zone.level_edges()
  sharp = sharp_windows(book, zone, levels)
  edges = thinned(levels, limit)
    + thinned(inflow_edges(book, zone), limit)
    + thinned(sharp.flat_map(((start, end)) => [start, end]), limit / 2)

  var shown = Survey {}
  for start in edges {
    for end in edges {
      if is_wanted(start.at, end.at) { try_window(edit shown, book, sections, zone, start, end) }
    }
  }

  // A section alone skips none of these, so that its test's leak always shows.
  kept = if sections.size == 1 { sharp } else { best_known(sharp, limit * limit / 2) }
  for (start, end) in kept {
    if is_wanted(start.at, end.at) { try_window(edit shown, book, sections, zone, start, end) }
  }

  shown
}

// Keeps what the window shows, if that's the most of its kind so far.
fn try_window(
  edit shown: Survey,
  book: Logbook,
  sections: [Section],
  zone: Zone,
  start: Edge,
  end: Edge,
) {
  proved require zone.is_of(book) and zone.section_ids == sections.map(section => section.id)
  proved require zone.has_edge(start) and zone.has_edge(end)
  proved require shown.is_true(book)
  claim shown.is_true(book)

  if not start.at.is_before(end.at) { return }
  balance = zone.balance(book, start, end)
  Imbalance { kind, least_liters } = balance.imbalance() else return
  if kind is :leak {
    shown.last_leak_from = max(start.at.earliest, shown.last_leak_from else start.at.earliest)
  }

  if least_liters <= (shown.worst.get(kind)?.least_liters else 0) { return }

  found = Finding {
    kind,
    sections,
    least_liters,
    least_liters_per_day: per_day(least_liters, start.at, end.at),
    from: start.at,
    to: end.at,
    balance,
  }

  proof follows_from_balance(found, book, zone, start, end)
  shown.worst[kind] = found
}

// Divides by the longest that the window could be. Over a few microseconds the rate can be too
// large for an Int, and then it's still true that it was at least the largest one.
fn per_day(liters: Int, from: Span, to: Span) -> Int {
  require liters > 0, from.is_before(to)

  liters.mul_div(24h.micros(), (to.latest - from.earliest).micros(), :floor) else Int.max_value()
}

// The moments at which the water that came in is best known, which serve if levels are scarce, and
// those at which a tank begins or ceases to count.
fn inflow_edges(book: Logbook, zone: Zone) -> List<Edge> {
  claim every edge in result { zone.has_edge(edge) }

  var moments: List<Moment> = [book.period.earliest, book.period.latest]
  for days in zone.days { moments.extend([days.earliest, days.latest]) }
  for delivery in zone.deliveries {
    unloading = delivery.unloading()
    moments.extend([unloading.earliest, unloading.latest])
  }

  for pipe in zone.inlets {
    for run in book.histories[pipe].runs {
      for mark in run.marks { moments.extend([mark.at.earliest, mark.at.latest]) }
    }
  }

  moments.retain(at => book.period.earliest <= at <= book.period.latest)
  moments.sort()
  moments.dedup()
  moments.map(at => zone.edge_at(at))
}

// For each shutoff of the zone's inlets or outlets: all of its time, and the part between its first
// and last levels of every tank. If its tanks changed, the same for each era, since a window that
// reaches into the next has an unread tank to explain its loss.
fn sharp_windows(book: Logbook, zone: Zone, levels: [Edge]) -> List<(Edge, Edge)> {
  proved require every edge in levels { zone.has_edge(edge) }
  claim every (start, end) in result { zone.has_edge(start) and zone.has_edge(end) }

  pipe_ids = Set.of(zone.pipes().map(pipe => book.plumbing.pipes[pipe].id))
  rounds = zone.eras(book.period).map(era => zone.rounds(levels, era))
  var windows = List<(Edge, Edge)>()
  if rounds.size > 1 {
    for of_era in rounds {
      windows.push(zones.outermost(of_era, book.period) else continue)
    }
  }

  for shutoff in book.shutoffs {
    shut = shutoff.surely_shut()
    if not shut.overlaps(book.period) or not shutoff.pipe_ids.any(id => pipe_ids.has(id)) {
      continue
    }

    (from, to) = (max(shut.earliest, book.period.earliest), min(shut.latest, book.period.latest))
    windows.push((zone.edge_at(from), zone.edge_at(to)))
    for of_era in rounds { windows.push(zones.outermost(of_era, shut) else continue) }
  }

  windows
}

// Returns how many edges of each sort to try. Each pair of edges visits all of the zone's meters
// and trucks, so a large zone gets fewer, to keep its search to about that many visits.
fn max_edges(book: Logbook, zone: Zone, visits: Int) -> Int {
  meters = zone.pipes().sum(pipe => max(book.histories[pipe].runs.size, 1))
  (visits / 2 / (1 + meters + zone.deliveries.size)).isqrt().clamp(10, 200)
}

// Keeps the first and the last, and of each stretch between them, the one whose tanks are best
// known.
fn thinned(take edges: List<Edge>, limit: Int) -> List<Edge> {
  claim every edge in result { edges.has(edge) }

  if edges.size <= limit { return edges }
  inner = edges[1..edges.size - 1]
  kept = inner.chunks(inner.size.ceil_div(limit - 2))
    .filter_map(stretch => stretch.min_by(edge => slack(edge)))
  kept + [edges[0], edges[edges.size - 1]]
}

// Keeps the window of each stretch whose tanks are best known.
fn best_known(windows: [(Edge, Edge)], limit: Int) -> List<(Edge, Edge)> {
  claim every window in result { windows.has(window) }

  windows.chunks(1 + windows.size / limit)
    .filter_map(stretch => stretch.min_by(((start, end)) => slack(start) + slack(end)))
}

fn slack(edge: Edge) -> Int { edge.tanks.sum(tank => tank.liters.most - tank.liters.least) }
