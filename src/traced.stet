// Narrows what passed through a pipe that has no readings to bound it, such as an unmetered pump.
// It carried at least what the section below it needed, and at most what the one above could spare.
import ./amounts { Flow }
import ./balance { Balance }
import ./logbook { Logbook }
import ./passed
import ./plumbing { Section }
import ./spans
import ./truth { Water }
import ./zones { Edge, Zone }

part proofs/traced

// A section, with what its tanks held at each end of the period.
pub data SectionWindow { zone: Zone, start: Edge, end: Edge }

pub spec fn SectionWindow.is_of(self, book: Logbook, section: Section) -> Bool {
  @zone.section_ids == [section.id]
    and @zone.is_of(book)
    and @zone.has_edge(@start)
    and @zone.has_edge(@end)
    and @start.at == spans.instant(book.period.earliest)
    and @end.at == spans.instant(book.period.latest)
}

pub spec fn are_windows_of(windows: [SectionWindow], book: Logbook) -> Bool {
  windows.size == book.plumbing.sections.size
    and every at, window in windows { window.is_of(book, book.plumbing.sections[at]) }
}

pub fn section_windows(book: Logbook) -> List<SectionWindow> {
  claim are_windows_of(result, book)

  book.plumbing.sections.map(section => {
    zone = Zone(book, [section.id])
    SectionWindow {
      start: zone.edge_at(book.period.earliest),
      end: zone.edge_at(book.period.latest),
      zone,
    }
  })
}

pub fn SectionWindow.balance(self, flows: [Flow]) -> Balance {
  @balance_of(flows, @zone.inlets, @zone.outlets)
}

// Counts only these of the section's inlets and outlets.
fn SectionWindow.balance_of(self, flows: [Flow], inlets: [Int], outlets: [Int]) -> Balance {
  claim every water: Water {
    if @fits(water) and water.is_bounded_by(flows) {
      result.allows(
        water.by_all(@zone.deliveries) + water.through_all(inlets),
        water.through_all(outlets),
        @stayed(water),
      )
    }
  }

  @zone.balance_with(@start, @end, total(flows, inlets), total(flows, outlets))
}

fn total(flows: [Flow], pipes: [Int]) -> Flow {
  claim every water: Water {
    if water.is_bounded_by(flows) { result.allows(water.through_all(pipes)) }
  }

  var sum = amounts.no_flow
  for pipe in pipes { sum = sum.plus(flows[pipe]) }
  sum
}

// Returns what passed through each of the pipes during the period.
pub fn flows(book: Logbook, sections: [SectionWindow]) -> List<Flow> {
  proved require are_windows_of(sections, book)
  claim are_true(result, book)

  (start, end) = (spans.instant(book.period.earliest), spans.instant(book.period.latest))
  metered = book.histories.map(history => passed.through_pipe(history, start, end))
  var known = copy metered

  // Each round carries a bound at least one section further.
  for _ in sections {
    for index, section in sections {
      proof window_fits(section, book, book.plumbing.sections[index])
      section.narrow(edit known, metered)
    }
  }

  known
}

// Whether what really passed through each pipe is within these bounds.
pub spec fn are_true(flows: [Flow], book: Logbook) -> Bool {
  every water: Water {
    if water.fits_period(book) { water.is_bounded_by(flows) }
  }
}

fn SectionWindow.narrow(self, edit known: List<Flow>, metered: [Flow]) {
  claim every water: Water {
    if @fits(water) and water.is_bounded_by(old known) { water.is_bounded_by(known) }
  }

  for at, pipe in @zone.inlets {
    if metered[pipe].most is none { known[pipe] = at_least(known[pipe], @needed(known, at)) }
  }

  for at, pipe in @zone.outlets {
    if metered[pipe].most is none { known[pipe] = at_most(known[pipe], @spared(known, at)) }
  }
}

// The least that the inlet at this position must have brought. More may have come, and leaked.
fn SectionWindow.needed(self, known: [Flow], at: Int) -> Int? {
  require 0 <= at < @zone.inlets.size
  claim every water: Water {
    if @fits(water) and water.is_bounded_by(known) and result is some(least) {
      least * 1000 <= water.through(@zone.inlets[at])
    }
  }

  @balance_of(known, all_but(@zone.inlets, at), @zone.outlets).loss().most.map(loss => -loss)
}

// The most that the outlet at this position can have taken, which it did if nothing leaked.
fn SectionWindow.spared(self, known: [Flow], at: Int) -> Int? {
  require 0 <= at < @zone.outlets.size
  claim every water: Water {
    if @fits(water) and water.is_bounded_by(known) and result is some(most) {
      water.through(@zone.outlets[at]) <= most * 1000
    }
  }

  @balance_of(known, @zone.inlets, all_but(@zone.outlets, at)).loss().most
}

fn all_but(pipes: [Int], at: Int) -> List<Int> {
  var others = copy pipes
  others.remove(at)
  others
}

// A bound that contradicts the other one comes from a surplus, which the findings report. It says
// nothing about the pipe, so `at_least` and `at_most` leave it out.
fn at_least(flow: Flow, bound: Int?) -> Flow {
  least = bound else return flow
  if flow.least < least <= (flow.most else least) { Flow { least, most: flow.most } } else { flow }
}

// Each of two unmetered pipes side by side could have carried everything, so a bound can double at
// every section. Past this it tells nobody anything, and a sum of them could overflow.
const largest_useful_bound = 1_000_000_000_000_000

fn at_most(flow: Flow, bound: Int?) -> Flow {
  most = bound else return flow
  if most > largest_useful_bound { return flow }
  if flow.least <= most <= (flow.most else most) { Flow { least: flow.least, most } } else { flow }
}
