part of zones

// What's true of the whole building is true of the zone's own trucks and tanks.
pub proof fn sees_its_part(zone: Zone, book: Logbook, start: Edge, end: Edge, water: Water) {
  require zone.is_of(book) and zone.has_edge(start) and zone.has_edge(end)
  require water.fits(book, start.at, start.read, end.at, end.read)
  claim water.fits_trucks(zone.deliveries, start.at, end.at)
  claim zone.fits_tanks(start, end, water)
  claim water.came(book, zone.section_ids)
    == water.by_all(zone.deliveries) + water.through_all(zone.inlets)
  claim water.went(book, zone.section_ids) == water.through_all(zone.outlets)
  claim water.stayed(book, zone.section_ids)
    == water.after.by_all(zone.tanks) - water.before.by_all(zone.tanks)
}
