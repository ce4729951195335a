// Searches a period for the zones that can't balance, and decides which findings are listed.
// candidates.stet chooses the zones to try, and windows.stet the times. `Balance.imbalance` judges
// each, so a poor choice can miss a leak but can't invent one.
import json { Json }
import ./balance { Balance, Imbalance, Kind }
import ./candidates { Candidate }
import ./entries { Level }
import ./logbook { Logbook }
import ./plumbing { Section }
import ./spans { Span }
import ./truth { Water }
import ./windows
import ./zones { Edge, Zone }

part proofs/findings

// Somewhere in `sections`, at least this much was lost or gained between `from` and `to`.
pub data Finding {
  kind: Kind,
  sections: List<Section>,
  least_liters: Int,
  least_liters_per_day: Int,
  from: Span,
  to: Span,
  balance: Balance,
}

pub Finding is Json

// Whether there's a moment in `from` and a later one in `to` between which the sections lost or
// gained that much, however the water really ran.
pub spec fn Finding.is_true(self, book: Logbook) -> Bool {
  opaque
  @least_liters > 0 and @from.latest <= @to.earliest and any start: Edge, end: Edge {
    truth.were_read_together(start.read, @from, book.levels)
      and truth.were_read_together(end.read, @to, book.levels)
      and @holds_between(book, start.read, end.read)
  }
}

// Those are the moments at which the levels in `first` and in `last` were read.
spec fn Finding.holds_between(self, book: Logbook, first: [Level], last: [Level]) -> Bool {
  ids = @sections.map(section => section.id)
  every water: Water {
    if water.fits(book, @from, first, @to, last) {
      lost = water.lost(book, ids)
      water.is_within(@balance, book, ids)
        and @least_liters * 1000 <= if @kind is :leak { lost } else { -lost }
    }
  }
}

// ## Which findings are listed

// Returns the largest first.
pub fn search(book: Logbook) -> List<Finding> {
  claim every finding in result { finding.is_true(book) }

  var tried_for_leaks = Map<Candidate, Survey>()
  largest_leaks = largest_of(book, :leak, edit tried_for_leaks)
  leaks = with_later_leaks(book, largest_leaks, tried_for_leaks)

  // The surpluses reuse those surveys. The zones that they add aren't searched for later leaks.
  var tried = tried_for_leaks
  surpluses = largest_of(book, :surplus, edit tried)
  (leaks + surpluses).sorted_by(finding => -finding.least_liters)
}

// Narrow zones are tried before wide ones. A zone whose sections are already in findings is only
// added if most of what it shows is still unaccounted for.
fn largest_of(book: Logbook, kind: Kind, edit tried: Map<Candidate, Survey>) -> List<Finding> {
  proved require every _, shown in tried { shown.is_true(book) }
  claim every _, shown in tried { shown.is_true(book) }
  claim every finding in result { finding.is_true(book) }

  var found = List<Finding>()
  for whole in candidates.choose(book, kind) {
    invariant every finding in found { finding.is_true(book) }
    invariant every _, shown in tried { shown.is_true(book) }

    unflagged = whole.section_ids.filter(id => not found.any(finding => finding.names_any([id])))
    for zone in [Candidate { section_ids: unflagged, visits: whole.visits }, copy whole] {
      if zone.section_ids.is_empty() { continue }
      shown = tried.get_or_insert_by(zone, () => survey(book, zone, (_, _) => true))
      finding = shown.worst.get(kind) else continue
      if outweighs(finding, found) { found.push(finding) }
    }
  }

  found
}

// Adds the last leak of each zone in `tried`, if it begins after the `largest` in its sections have
// ended. If one that was added here hadn't ended by then, it has to outweigh the added ones.
fn with_later_leaks(
  book: Logbook,
  largest: [Finding],
  tried: Map<Candidate, Survey>,
) -> List<Finding> {
  proved require every finding in largest { finding.is_true(book) }
  claim every finding in result { finding.is_true(book) }

  var listed = copy largest
  for zone in tried.keys().sorted_by(each => each.section_ids.size) {
    last_from = tried[zone].last_leak_from else continue
    if last_leak_after(listed, book, zone, last_from) is some(leak) {
      listed.push(leak)
    } else if last_leak_after(largest, book, zone, last_from) is some(leak) {
      if outweighs(leak, listed[largest.size..]) { listed.push(leak) }
    }
  }

  listed
}

// Returns the zone's largest leak that begins once the `earlier` ones in its sections have surely
// ended, and after which no other begins. `last_from` is when its very last one begins.
fn last_leak_after(
  earlier: [Finding],
  book: Logbook,
  zone: Candidate,
  last_from: Moment,
) -> Finding? {
  claim if result is some(leak) { leak.is_true(book) }

  ends = earlier.filter(leak => leak.names_any(zone.section_ids)).map(leak => leak.to.latest)
  since = ends.max() else book.period.earliest
  if last_from < since { return none }

  shown = survey(book, zone, (from, to) => since <= from.earliest and last_from < to.latest)
  shown.worst.get(:leak) else panic("the window that begins at last_from showed a leak before")
}

fn Finding.names_any(self, section_ids: [Int]) -> Bool {
  @sections.any(section => section_ids.has(section.id))
}

// Whether it shows more than twice as much as all of the others that share a section with it.
fn outweighs(finding: Finding, others: [Finding]) -> Bool {
  ids = finding.sections.map(section => section.id)
  finding.least_liters
    > 2 * others.sum(each => if each.names_any(ids) { each.least_liters } else { 0 })
}

// ## What one zone shows

// What a zone's windows show: the largest finding of each kind, and when the last leak begins.
data Survey { worst: Map<Kind, Finding> = Map(), last_leak_from: Moment? = none }

spec fn Survey.is_true(self, book: Logbook) -> Bool {
  every _, finding in @worst { finding.is_true(book) }
}

// Tries those of the zone's windows whose times are wanted.
fn survey(book: Logbook, candidate: Candidate, is_wanted: fn(Span, Span) -> Bool) -> Survey {
  claim result.is_true(book)

  sections = book.plumbing.sections.filter(section => candidate.section_ids.has(section.id))
  zone = Zone(book, sections.map(section => section.id))
  chosen = windows.choose(book, zone, candidate.visits)

  var shown = Survey {}
  for start in chosen.edges {
    for end in chosen.edges {
      if is_wanted(start.at, end.at) { try_window(edit shown, book, sections, zone, start, end) }
    }
  }

  for (start, end) in chosen.pairs {
    if is_wanted(start.at, end.at) { try_window(edit shown, book, sections, zone, start, end) }
  }

  shown
}

// Keeps what the window shows, if that's the most of its kind so far.
fn try_window(
  edit shown: Survey,
  book: Logbook,
  sections: [Section],
  zone: Zone,
  start: Edge,
  end: Edge,
) {
  proved require zone.is_of(book) and zone.section_ids == sections.map(section => section.id)
  proved require zone.has_edge(start) and zone.has_edge(end)
  proved require shown.is_true(book)
  claim shown.is_true(book)

  if not start.at.is_before(end.at) { return }
  balance = zone.balance(book, start, end)
  Imbalance { kind, least_liters } = balance.imbalance() else return
  if kind is :leak {
    shown.last_leak_from = max(start.at.earliest, shown.last_leak_from else start.at.earliest)
  }

  if least_liters <= (shown.worst.get(kind)?.least_liters else 0) { return }

  found = Finding {
    kind,
    sections,
    least_liters,
    least_liters_per_day: per_day(least_liters, start.at, end.at),
    from: start.at,
    to: end.at,
    balance,
  }

  proof follows_from_balance(found, book, zone, start, end)
  shown.worst[kind] = found
}

// Divides by the longest that the window could be. Over a few microseconds the rate can be too
// large for an Int, and then it's still true that it was at least the largest one.
fn per_day(liters: Int, from: Span, to: Span) -> Int {
  require liters > 0, from.is_before(to)

  liters.mul_div(24h.micros(), (to.latest - from.earliest).micros(), :floor) else Int.max_value()
}
