// The routes that show a building's balance, a shutoff's test, and the installer's list of likely
// leaks.
import error
import json { Json }
import time { Date }
import server/db
import server/http { Staff }
import server/verbs { Verbs }
import ./access { Caretaker }
import ./amounts { Flow, Range }
import ./api { Named, Paging }
import ./balance { Loss }
import ./findings { Finding }
import ./loading
import ./logbook { Logbook }
import ./plumbing { Section }
import ./shutoff_rows
import ./spans { Span }
import ./traced { SectionWindow }
import ./truth { Water }
import ./verdicts { SectionTest }

const usual_days = 90
const max_days = 366

// These load a logbook, and then give the database's connection back before they search it.
pub fn add_routes(edit router: http.Router<Text>) {
  router.with(loading.limits, group => {
    group.read("GET /buildings/:building/balance", show_balance)
    group.read("GET /buildings/:building/shutoffs/:id/test", show_test)
    group.read("GET /leaks", list_leaks)
  })
}

// The first day and the last, which are both included.
data Days is http.Query { from: Date?, to: Date? }

fn Days.period(self) -> Span {
  last = @to else spans.date_at(Clock.now())
  first = @from else last.plus_days(1 - usual_days) else fail api.invalid("to", "is out of range")
  if time.days_between(first, last) >= max_days {
    fail api.invalid("from", "makes a period of more than 366 days")
  }

  spans.days(first, last) else fail api.invalid("from", "is out of range, or after the last day")
}

pub data SectionReport {
  id: Int,
  name: Text,
  can_balance: Bool,
  water_in: Flow,
  water_out: Flow,
  stored_change: Range,
  loss: Loss,
}

// Whether what the section really got, gave, stored and lost is within what's shown.
spec fn SectionReport.is_true(self, book: Logbook) -> Bool {
  every water: Water {
    if water.fits_period(book) {
      lost = water.lost(book, [@id])
      @water_in.allows(water.came(book, [@id]))
        and @water_out.allows(water.went(book, [@id]))
        and @stored_change.allows(water.stayed(book, [@id]))
        and (if @loss.least is some(least) { least * 1000 <= lost })
        and (if @loss.most is some(most) { lost <= most * 1000 })
    }
  }
}

pub data PipeReport { id: Int, name: Text, passed: Flow }

pub data Report is Json {
  period: Span,
  sections: List<SectionReport>,
  pipes: List<PipeReport>,
  findings: List<Finding>,
}

fn show_balance(caretaker: Caretaker, request: http.Request, days: Days) -> Report {
  period = days.period()
  book = db.snapshot(tx => loading.logbook(edit tx, caretaker.records(), period))
  request.compute(() => report(book))
}

pub fn report(book: Logbook) -> Report {
  claim result.sections.size == book.plumbing.sections.size
  claim every at, section in result.sections {
    section.id == book.plumbing.sections[at].id and section.is_true(book)
  }

  claim result.pipes.size == book.plumbing.pipes.size
  claim every at, pipe in result.pipes {
    pipe.id == book.plumbing.pipes[at].id and every water: Water {
      if water.fits_period(book) { pipe.passed.allows(water.through(at)) }
    }
  }

  // A section is flagged if a finding names it, and only then. Every finding is true.
  claim every finding in result.findings { finding.is_true(book) }
  claim every section in result.sections {
    section.can_balance
      or any finding in result.findings { finding.sections.any(each => each.id == section.id) }
  }

  claim every at, section in result.sections {
    every finding in result.findings {
      if finding.sections.has(book.plumbing.sections[at]) { not section.can_balance }
    }
  }

  found = findings.search(book)
  windows = traced.section_windows(book)
  flows = traced.flows(book, windows)

  var sections = List<SectionReport>(), pipes = List<PipeReport>()
  for at, section in book.plumbing.sections {
    invariant sections.size == at and every done, shown in sections {
      shown.id == book.plumbing.sections[done].id and shown.is_true(book)
    }

    is_flagged = found.any(finding => finding.sections.has(section))
    sections.push(section_report(book, section, windows[at], flows, is_flagged))
  }

  for at, pipe in book.plumbing.pipes {
    pipes.push(PipeReport { id: pipe.id, name: pipe.name, passed: flows[at] })
  }

  Report { period: book.period, sections, pipes, findings: found }
}

fn section_report(
  book: Logbook,
  section: Section,
  window: SectionWindow,
  flows: [Flow],
  is_flagged: Bool,
) -> SectionReport {
  proved require window.is_of(book, section)
    and book.plumbing.sections.has(section)
    and traced.are_true(flows, book)
  claim result.is_true(book) and result.id == section.id and result.can_balance == not is_flagged

  totals = window.balance(flows)
  prove every water: Water {
    if water.fits_period(book) { water.is_within(totals, book, [section.id]) }
  } by {
    traced.balance_is_true(window, book, section, flows, totals, water)
  }

  SectionReport {
    id: section.id,
    name: section.name,
    can_balance: not is_flagged,
    water_in: totals.water_in,
    water_out: totals.water_out,
    stored_change: totals.stored_change,
    loss: totals.loss(),
  }
}

data ShutoffTest is Json { sections: List<SectionTest> }

fn show_test(caretaker: Caretaker, request: http.Request, id: Int) -> ShutoffTest {
  (shutoff, book) = db.snapshot(tx => {
    found = shutoff_rows.find(edit tx, caretaker.records(), id)
    if not verdicts.is_test(found) {
      fail error.conflict(
        "A test has both times, and is shut for at most seven days.",
        "not_a_test",
      )
    }

    (found, loading.logbook(edit tx, caretaker.records(), found.surely_shut()))
  })

  request.compute(() => ShutoffTest { sections: verdicts.of_sections(book, shutoff) })
}

data Leak { building: Named, finding: Finding }
data Leaks is Json { period: Span, items: List<Leak>, next: Text? }

// A page has the leaks of up to 100 buildings, the largest first.
fn list_leaks(installer: Staff<Text>, request: http.Request, days: Days, paging: Paging) -> Leaks {
  period = days.period()
  buildings = db.page<Named>(access.all_buildings(installer), "id", paging.page())

  var leaks = List<Leak>()
  for building in buildings.items {
    book = db.snapshot(tx => {
      loading.logbook(edit tx, access.records_of(installer, edit tx, building.id), period)
    })

    for finding in request.compute(() => findings.search(book)) {
      if finding.kind is :leak { leaks.push(Leak { building, finding }) }
    }
  }

  Leaks { period, items: leaks.sorted_by(leak => -leak.finding.least_liters), next: buildings.next }
}
