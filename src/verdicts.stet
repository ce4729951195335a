// A shutoff's test: what each section that it touches lost, between its first levels and its last.
import json { Json }
import ./amounts { no_flow }
import ./balance { Balance, Loss }
import ./entries { Level }
import ./logbook { Logbook }
import ./plumbing { Section }
import ./shutoffs { Shutoff }
import ./spans { Span }
import ./truth { Water }
import ./zones { Edge, Zone }

part proofs/verdicts

const longest_test = 7 * 24h

pub type Verdict = leak | surplus | holds | cannot_tell

// The four that are optional are all none if its tanks weren't read together twice.
pub data SectionTest {
  id: Int,
  name: Text,
  from: Span? = none,
  to: Span? = none,
  loss: Loss? = none,
  open_pipe_ids: List<Int>? = none,
  verdict: Verdict = :cannot_tell,
}

pub SectionTest is Json { writes_null = true }

// Whether there's a moment in `from` and one in `to` between which the section's loss was as it
// says, however the water really ran.
spec fn SectionTest.is_true(self, book: Logbook) -> Bool {
  opaque
  from = @from else return @verdict is :cannot_tell and @loss is none
  to = @to else return false
  from.latest <= to.earliest and any start: Edge, end: Edge {
    truth.were_read_together(start.read, from, book.levels)
      and truth.were_read_together(end.read, to, book.levels)
      and @holds_between(book, from, start.read, to, end.read)
  }
}

spec fn SectionTest.holds_between(
  self,
  book: Logbook,
  from: Span,
  first: [Level],
  to: Span,
  last: [Level],
) -> Bool {
  loss = @loss else return false
  every water: Water {
    if water.fits(book, from, first, to, last) {
      lost = water.lost(book, [@id])
      (if loss.least is some(least) { least * 1000 <= lost })
        and (if loss.most is some(most) { lost <= most * 1000 })
        and (if @verdict is :leak { lost > 0 })
        and (if @verdict is :surplus { lost < 0 })
        and (if @verdict is :holds {
          water.came(book, [@id]) == 0 and water.went(book, [@id]) == 0
        })
    }
  }
}

pub fn is_test(shutoff: Shutoff) -> Bool {
  shut = shutoff.surely_shut()
  shutoff.from is not none
    and shutoff.until is not none
    and shut.latest - shut.earliest <= longest_test
}

pub fn of_sections(book: Logbook, shutoff: Shutoff) -> List<SectionTest> {
  claim every section in result { section.is_true(book) }

  pipes = book.plumbing.pipes.filter(pipe => shutoff.pipe_ids.has(pipe.id))
  book.plumbing.sections
    .filter(section => {
      pipes.any(
        pipe => pipe.from_section_id == some(section.id) or pipe.to_section_id == some(section.id)
      )
    })
    .map(section => of_section(book, section, shutoff.surely_shut()))
}

fn of_section(book: Logbook, section: Section, shut: Span) -> SectionTest {
  claim result.is_true(book)

  zone = Zone(book, [section.id])
  untold = SectionTest { id: section.id, name: section.name }
  (start, end) = latest_window(zone, shut) else return untold

  balance = zone.balance(book, start, end)
  open_pipe_ids = zone.pipes()
    .filter(pipe => not book.histories[pipe].shut.covers(start.at.earliest, end.at.latest))
    .map(pipe => book.plumbing.pipes[pipe].id)
    .sorted()

  // With every pipe shut, whatever may have come in was a truck's.
  is_sealed = open_pipe_ids.is_empty() and balance.water_in == no_flow
  verdict: Verdict = match balance.imbalance()?.kind {
    some(:leak) => :leak
    some(:surplus) => :surplus
    none => if is_sealed { :holds } else { :cannot_tell }
  }

  told = SectionTest {
    ..untold,
    from: start.at,
    to: end.at,
    loss: balance.loss(),
    open_pipe_ids,
    verdict,
  }

  proof follows_from_balance(told, book, zone, start, end, balance)
  told
}

// If the section's tanks changed while it was shut, this is of the last ones to be read twice.
fn latest_window(zone: Zone, shut: Span) -> (Edge, Edge)? {
  claim if result is some((start, end)) {
    zone.has_edge(start) and zone.has_edge(end) and start.at.is_before(end.at)
  }

  levels = zone.level_edges()
  for era in reverse zone.eras(shut) {
    (start, end) = zones.outermost(zone.rounds(levels, era), era) else continue
    if start.at.is_before(end.at) { return (start, end) }
  }

  none
}
