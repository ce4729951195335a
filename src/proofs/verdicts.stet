part of verdicts

// A section's test is true if it just repeats what its balance says.
proof fn follows_from_balance(
  told: SectionTest,
  book: Logbook,
  zone: Zone,
  start: Edge,
  end: Edge,
  balance: Balance,
) {
  require zone.is_of(book) and zone.has_edge(start) and zone.has_edge(end)
  require zone.section_ids == [told.id]
  require start.at.is_before(end.at) and told.from == some(start.at) and told.to == some(end.at)
  require balance == zone.balance(book, start, end) and told.loss == some(balance.loss())
  require match told.verdict {
    :leak => balance.imbalance()?.kind == some(:leak)
    :surplus => balance.imbalance()?.kind == some(:surplus)
    :holds => balance.water_in == no_flow and balance.water_out == no_flow
    :cannot_tell => true
  }

  claim told.is_true(book)

  prove told.holds_between(book, start.at, start.read, end.at, end.read)
}
