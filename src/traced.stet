// Narrows what passed through a pipe that has no readings to bound it, such as an unmetered pump.
// It carried at least what the section below it needed, and at most what the one above could spare.
import ./amounts { Flow }
import ./balance { Balance, Loss }
import ./logbook { Logbook }
import ./passed
import ./spans
import ./zones { Edge, Zone }

// A section, with what its tanks held at each end of the period.
pub data SectionWindow { zone: Zone, start: Edge, end: Edge }

pub fn section_windows(book: Logbook) -> List<SectionWindow> {
  book.plumbing.sections.map(section => {
    zone = Zone(book, [section.id])
    SectionWindow {
      start: zone.edge_at(book.period.earliest),
      end: zone.edge_at(book.period.latest),
      zone,
    }
  })
}

pub fn SectionWindow.balance(self, flows: [Flow]) -> Balance {
  @zone.balance_with(@start, @end, total(flows, @zone.inlets), total(flows, @zone.outlets))
}

fn total(flows: [Flow], pipes: [Int]) -> Flow {
  var sum = amounts.no_flow
  for pipe in pipes { sum = sum.plus(flows[pipe]) }
  sum
}

// Returns what passed through each of the pipes during the period.
pub fn flows(book: Logbook, sections: [SectionWindow]) -> List<Flow> {
  (start, end) = (spans.instant(book.period.earliest), spans.instant(book.period.latest))
  metered = book.histories.map(history => passed.through_pipe(history, start, end))
  var known = copy metered

  // Each round carries a bound at least one section further.
  for _ in sections {
    for section in sections {
      for pipe in section.zone.inlets {
        if metered[pipe].most is none {
          known[pipe] = at_least(known[pipe], needed(section, known, pipe))
        }
      }

      for pipe in section.zone.outlets {
        if metered[pipe].most is none {
          known[pipe] = at_most(known[pipe], spared(section, known, pipe))
        }
      }
    }
  }

  known
}

fn loss_without(section: SectionWindow, known: [Flow], left_out: Int) -> Loss {
  var others = copy known
  others[left_out] = amounts.no_flow
  section.balance(others).loss()
}

// The least that this inlet must have brought. More may have come, and leaked.
fn needed(section: SectionWindow, known: [Flow], inlet: Int) -> Int? {
  loss_without(section, known, inlet).most.map(loss => -loss)
}

// The most that this outlet can have taken, which it did if nothing leaked.
fn spared(section: SectionWindow, known: [Flow], outlet: Int) -> Int? {
  loss_without(section, known, outlet).most
}

// A bound that contradicts the other one comes from a surplus, which the findings report. It says
// nothing about the pipe, so `at_least` and `at_most` leave it out.
fn at_least(flow: Flow, bound: Int?) -> Flow {
  least = bound else return flow
  if flow.least < least <= (flow.most else least) { Flow { least, most: flow.most } } else { flow }
}

// Each of two unmetered pipes side by side could have carried everything, so a bound can double at
// every section. Past this it tells nobody anything, and a sum of them could overflow.
const largest_useful_bound = 1_000_000_000_000_000

fn at_most(flow: Flow, bound: Int?) -> Flow {
  most = bound else return flow
  if most > largest_useful_bound { return flow }
  if flow.least <= most <= (flow.most else most) { Flow { least: flow.least, most } } else { flow }
}
