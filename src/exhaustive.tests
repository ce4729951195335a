// Plain answers for the logbooks of drawn_logbooks.tests, found by trying every window, and in a
// small building every zone. The search and a shutoff's test are held to these. They share the
// proved bounds with that code, but none of its choice of what to try.
import ./balance { Kind }
import ./drawn_logbooks { half_days }
import ./logbook { Logbook }
import ./samples { hour }
import ./spans { Span }
import ./zones { Edge, Zone }

// Nothing is entered between a noon and a midnight, but a truck may unload for an hour to either
// side. Six o'clock stands for the rest.
fn every_edge(zone: Zone) -> List<Edge> {
  var edges = zone.level_edges()
  for n in 0..=12 * half_days {
    if n % 12 is 0 | 1 | 6 | 11 { edges.push(zone.edge_at(hour(n).earliest)) }
  }

  edges
}

// The most that any window shows these sections to have lost, or gained, taken together. It may
// have to begin no earlier than `since`.
pub fn largest(book: Logbook, section_ids: [Int], kind: Kind, since: Moment? = none) -> Int {
  zone = Zone(book, section_ids)
  edges = every_edge(zone).filter(edge => edge.at.earliest >= (since else book.period.earliest))
  var most = 0
  for start in edges {
    for end in edges {
      if not start.at.is_before(end.at) { continue }
      found = zone.balance(book, start, end).imbalance() else continue
      if found.kind == kind { most = max(most, found.least_liters) }
    }
  }

  most
}

// Every set of sections in which pipes lead from each one to the others, whichever way they run.
pub fn every_zone(book: Logbook) -> List<List<Int>> {
  ids = book.plumbing.sections.map(section => section.id)
  subsets = List.filled_by(1 << ids.size, bits => ids.filter(id => (bits >> (id - 1)) % 2 == 1))
  subsets.filter(subset => is_joined(book, subset))
}

fn is_joined(book: Logbook, section_ids: [Int]) -> Bool {
  var reached = Set.of([section_ids.first() else return false])
  for _ in section_ids {
    for pipe in book.plumbing.pipes {
      ends = [pipe.from_section_id else continue, pipe.to_section_id else continue]
      if ends.all(id => section_ids.has(id)) and ends.any(id => reached.has(id)) {
        reached.extend(ends)
      }
    }
  }

  reached.size == section_ids.size
}

// A section, and every other to which its water can run.
pub fn with_downstream(book: Logbook, section_id: Int) -> List<Int> {
  var reached = Set.of([section_id])
  for _ in book.plumbing.sections {
    for pipe in book.plumbing.pipes {
      if reached.has(pipe.from_section_id else continue) {
        reached.add(pipe.to_section_id else continue)
      }
    }
  }

  reached.keys()
}

// Whether there are two times within `shut`, in a sure order, at each of which every tank that the
// section had between them was read.
pub fn can_be_tested(book: Logbook, section_id: Int, shut: Span) -> Bool {
  tanks = book.plumbing.tanks.filter(tank => tank.section_id == section_id)
  times = book.levels.map(level => level.at).filter(at => shut.contains(at))
  times.any(from => times.any(to => {
    if not from.is_before(to) { return false }
    (first, last) = (spans.date_at(from.earliest), spans.date_at(to.latest - 1us))
    needed = tanks.filter(tank => samples.was_in_use(tank, first, last))
    not needed.is_empty() and [from, to].all(at => {
      (needed.size == 1 or at.is_instant())
        and needed.all(
          tank => book.levels.any(level => level.tank_id == tank.id and level.at == at)
        )
    })
  }))
}
