// What a true account of the period says about one section.
part of traced

spec fn SectionWindow.stayed(self, water: Water) -> Int {
  water.after.by_all(@zone.tanks) - water.before.by_all(@zone.tanks)
}

// Whether the water fits the section's trucks and tanks, and no more left it than came in.
spec fn SectionWindow.fits(self, water: Water) -> Bool {
  came = water.by_all(@zone.deliveries) + water.through_all(@zone.inlets)
  water.fits_trucks(@zone.deliveries, @start.at, @end.at)
    and @zone.fits_tanks(@start, @end, water)
    and came >= water.through_all(@zone.outlets) + @stayed(water)
}

proof fn window_fits(window: SectionWindow, book: Logbook, section: Section) {
  require window.is_of(book, section) and book.plumbing.sections.has(section)
  claim every water: Water {
    if water.fits_period(book) { window.fits(water) }
  } by {
    sees_the_period(window, book, section, water)
  }
}

proof fn sees_the_period(window: SectionWindow, book: Logbook, section: Section, water: Water) {
  require window.is_of(book, section)
    and book.plumbing.sections.has(section)
    and water.fits_period(book)
  claim window.fits(water)
  claim water.fits(book, window.start.at, window.start.read, window.end.at, window.end.read)

  (start, end) = (window.start, window.end)
  prove every level in start.read { truth.levels_at(book, start.at).has(level) }
  prove every level in end.read { truth.levels_at(book, end.at).has(level) }
  zones.sees_its_part(window.zone, book, start, end, water)
}

pub proof fn balance_is_true(
  window: SectionWindow,
  book: Logbook,
  section: Section,
  flows: [Flow],
  totals: Balance,
  water: Water,
) {
  require window.is_of(book, section) and book.plumbing.sections.has(section)
  require water.fits_period(book) and water.is_bounded_by(flows)
  require totals == window.balance(flows)
  claim water.is_within(totals, book, [section.id])

  sees_the_period(window, book, section, water)
}
