part of provisional

// Once the readings are in, nobody pays as if the building had less water than one of its sections
// was seen to give out, unless the mains were metered from the period's start to its end.
pub proof fn uncounted_water_is_not_taken_for_none(book: Logbook, section: Section) {
  require book.plumbing.sections.has(section)
  claim if water_use.usage(book) returns month {
    if awaits_readings(book) returns awaits {
      awaits or are_mains_metered(book) or month.whole_liters >= recorded_from(book, section)
    }
  }
}
