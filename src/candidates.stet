// Chooses the zones in which to look for a leak or a surplus. A zone can't show a leak while water
// may leave it unmetered, or a surplus while water may enter it so.
import ./balance { Kind }
import ./logbook { Logbook }
import ./meters { History }
import ./spans { Span }

// Enough for every zone of a building with six sections.
const max_combined = 64

// `visits` is about how many times its search may look at a meter or a truck, as a limit on work.
pub data Candidate { section_ids: List<Int>, visits: Int }

// The combined zones are many, so each gets a tenth of the work that any other does.
const usual_visits = 1_000_000
const visits_if_combined = usual_visits / 10

// Returns the narrowest first.
pub fn choose(book: Logbook, kind: Kind) -> List<Candidate> {
  var visits = Map<List<Int>, Int>()
  add_zones(edit visits, book, kind, skips_shut: false)

  // A shutoff lets other zones show something. The first ones are still needed for the rest of the
  // time.
  if not book.shutoffs.is_empty() { add_zones(edit visits, book, kind, skips_shut: true) }

  visits
    .map((section_ids, most) => Candidate { section_ids, visits: most })
    .sorted_by(candidate => candidate.section_ids.size)
}

fn add_zones(edit visits: Map<List<Int>, Int>, book: Logbook, kind: Kind, skips_shut: Bool) {
  open = open_pipes(book, kind, skips_shut)
  var narrowest = Set<List<Int>>(), usable = Set<Int>()
  for section in book.plumbing.sections {
    narrowest.add(reachable(open, [section.id]) else continue)
    usable.add(section.id)
  }

  for zone in narrowest.keys() + widening(book, usable) { visits[zone] = usual_visits }
  for zone in combined(book, open, narrowest.keys()) {
    _ = visits.get_or_insert(zone, visits_if_combined)
  }

  if kind is :leak {
    for zone in downstream(book, usable) { _ = visits.get_or_insert(zone, usual_visits) }
  }
}

// For each section, the far ends of some of its pipes. An end is none if it's outside the
// building's sections.
type Links = Map<Int, List<Int?>>

// The unmetered pipes that would explain any imbalance of this kind in their section.
fn open_pipes(book: Logbook, kind: Kind, skips_shut: Bool) -> Links {
  var open = Links()
  for at, pipe in book.plumbing.pipes {
    history = book.histories[at]
    if is_ever_metered(history, book.period) { continue }
    if skips_shut and history.shut.times.any(time => time.overlaps(book.period)) { continue }
    (near, far) = match kind {
      :leak => (pipe.from_section_id, pipe.to_section_id)
      :surplus => (pipe.to_section_id, pipe.from_section_id)
    }

    if near is some(id) { open.get_or_insert(id, []).push(far) }
  }

  open
}

fn is_ever_metered(history: History, period: Span) -> Bool {
  first = history.runs.first() else return false
  last = history.runs.last() else return false
  max(first.marks[0].at.latest, period.earliest) < min(last.last().at.earliest, period.latest)
}

// Returns these sections and all that the links lead on to, or none if one leads outside.
fn reachable(links: Links, section_ids: [Int]) -> List<Int>? {
  var zone = Set.of(section_ids), unvisited = copy section_ids
  while unvisited.pop() is some(id) {
    for end in links.get(id) else [] {
      far = try end
      if zone.add(far) { unvisited.push(far) }
    }
  }

  zone.keys().sorted()
}

// Returns the given zones, and those that come of adding one neighbor after another to them.
fn combined(book: Logbook, open: Links, take zones: List<List<Int>>) -> List<List<Int>> {
  limit = zones.size + max_combined
  var next = 0
  while next < zones.size {
    zone = copy zones[next]
    next += 1
    for pipe in book.plumbing.pipes {
      (from, to) = (pipe.from_section_id else continue, pipe.to_section_id else continue)
      if zone.has(from) == zone.has(to) { continue }
      var wider = copy zone
      wider.push(if zone.has(from) { to } else { from })
      zones.push_unique(reachable(open, wider) else continue)
      if zones.size == limit { return zones }
    }
  }

  zones
}

// Returns each usable section with all the usable ones to which its water can run. No meter between
// those can hide a leak in them, however seldom it's read.
fn downstream(book: Logbook, usable: Set<Int>) -> List<List<Int>> {
  var outlets = Links()
  for pipe in book.plumbing.pipes {
    (from, to) = (pipe.from_section_id else continue, pipe.to_section_id else continue)
    if usable.has(to) { outlets.get_or_insert(from, []).push(to) }
  }

  usable.filter_map(id => reachable(outlets, [id]))
}

// Returns ever wider zones of the usable sections, for a building that has too many to combine.
// They grow across the pipes that are known least: first the ones with no meter, and last the ones
// that are read most often.
fn widening(book: Logbook, usable: Set<Int>) -> List<List<Int>> {
  var joints = List<(Int, Int, Int)>()
  for at, pipe in book.plumbing.pipes {
    (from, to) = (pipe.from_section_id else continue, pipe.to_section_id else continue)
    if usable.has(from) and usable.has(to) {
      joints.push((book.histories[at].runs.sum(run => run.marks.size), from, to))
    }
  }

  joints.sort()
  var current: List<List<Int>> = usable.map(id => [id])
  var zones = List<List<Int>>()
  for equally_known in joints.chunks_by(joint => joint.0) {
    for (_, from, to) in equally_known {
      joined =
        current.filter(zone => zone.has(from) or zone.has(to)).flat_map(zone => zone).sorted()
      current.retain(zone => not zone.has(from) and not zone.has(to))
      current.push(joined)
    }

    for zone in current { zones.push_unique(zone) }
  }

  zones
}
