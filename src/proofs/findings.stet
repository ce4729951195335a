part of findings

// A finding is true if it just repeats what its zone's balance says.
proof fn follows_from_balance(found: Finding, book: Logbook, zone: Zone, start: Edge, end: Edge) {
  require zone.is_of(book) and zone.has_edge(start) and zone.has_edge(end)
  require zone.section_ids == found.sections.map(section => section.id)
  require start.at.is_before(end.at) and found.from == start.at and found.to == end.at
  require found.balance == zone.balance(book, start, end)
  require found.balance.imbalance()
    == Imbalance { kind: found.kind, least_liters: found.least_liters }
  claim found.is_true(book)

  prove found.holds_between(book, start.read, end.read)
}
