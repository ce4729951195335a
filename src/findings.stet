// Searches a period for the zones that can't balance. This only chooses which zones and windows to
// try. `Balance.imbalance` decides each, so a poor choice can miss a leak but can't invent one.
import json { Json }
import ./balance { Balance, Kind }
import ./logbook { Logbook }
import ./plumbing { Section }
import ./spans { Span }
import ./zones { Edge, Zone }

// Somewhere in `sections`, at least this much was lost or gained between `from` and `to`.
pub data Finding {
  kind: Kind,
  sections: List<Section>,
  least_liters: Int,
  from: Span,
  to: Span,
  balance: Balance,
}

pub Finding is Json

// Returns the largest first. Each is as narrow as the readings allow: once a section is in a
// finding, wider zones are tried without it.
pub fn search(book: Logbook, kind: Kind) -> List<Finding> {
  var found = List<Finding>(), flagged = Set<Int>(), tried = Set<List<Int>>()
  for candidate in candidate_zones(book) {
    section_ids = candidate.filter(id => not flagged.has(id))
    if section_ids.is_empty() or tried.has(section_ids) { continue }
    tried.add(section_ids)

    finding = worst_window(book, Zone(book, section_ids), kind) else continue
    flagged.extend(section_ids)
    found.push(finding)
  }

  found.sorted_by(finding => -finding.least_liters)
}

// Returns each section alone, and then ever wider zones. Those grow across the pipes that are known
// least: first the ones with no meter, and last the ones that are read most often.
fn candidate_zones(book: Logbook) -> List<List<Int>> {
  var joints = List<(Int, Int, Int)>()
  for at, pipe in book.plumbing.pipes {
    if pipe.from_section_id is some(from) and pipe.to_section_id is some(to) {
      joints.push((book.histories[at].runs.sum(run => run.marks.size), from, to))
    }
  }

  joints.sort()
  var current: List<List<Int>> = book.plumbing.sections.map(section => [section.id])
  var candidates = copy current
  for equally_known in joints.chunks_by(joint => joint.0) {
    for (_, from, to) in equally_known {
      joined =
        current.filter(zone => zone.has(from) or zone.has(to)).flat_map(zone => zone).sorted()
      current.retain(zone => not zone.has(from) and not zone.has(to))
      current.push(joined)
    }

    for zone in current { candidates.push_unique(zone) }
  }

  candidates
}

// A leak can hide in the whole period's slack and still stand out between two good readings, so
// this tries every pair of edges.
fn worst_window(book: Logbook, zone: Zone, kind: Kind) -> Finding? {
  edges = thinned(zone.level_edges()) + thinned(inflow_edges(book, zone))
  sections = book.plumbing.sections.filter(section => zone.section_ids.has(section.id))
  var worst: Finding? = none
  for start in edges {
    for end in edges {
      if not start.at.is_before(end.at) { continue }
      balance = zone.balance(book, start, end)
      imbalance = balance.imbalance() else continue
      least_liters = imbalance.least_liters
      if imbalance.kind == kind and least_liters > (worst?.least_liters else 0) {
        worst = Finding { kind, sections, least_liters, from: start.at, to: end.at, balance }
      }
    }
  }

  worst
}

// The moments at which the water that came in is best known, which serve if levels are scarce.
fn inflow_edges(book: Logbook, zone: Zone) -> List<Edge> {
  var moments: List<Moment> = [book.period.earliest, book.period.latest]
  for delivery in zone.deliveries {
    moments.extend([delivery.at.earliest - 1ms, delivery.at.latest + 1ms])
  }

  for pipe in zone.inlets {
    for run in book.histories[pipe].runs {
      for mark in run.marks { moments.extend([mark.at.earliest, mark.at.latest]) }
    }
  }

  moments.retain(at => book.period.earliest <= at <= book.period.latest)
  moments.sort()
  moments.dedup()
  moments.map(at => zone.edge_at(at))
}

// The search takes time by the square of this.
const max_edges = 100

// Keeps the first and the last, and of each stretch between them, the one whose tanks are best
// known.
fn thinned(take edges: List<Edge>) -> List<Edge> {
  if edges.size <= max_edges { return edges }
  inner = edges[1..edges.size - 1]
  kept = inner.chunks(inner.size.ceil_div(max_edges - 2))
    .filter_map(stretch => stretch.min_by(edge => edge.stored.most - edge.stored.least))
  kept + [edges[0], edges[edges.size - 1]]
}
