import ./samples { day, fitted, hour, shown }

fn History.totals(self) -> List<List<Int>> { @runs.map(run => run.marks.map(mark => mark.total)) }

test "a total goes on rising when the dial rolls over" {
  found =
    history([fitted(day(0), 99_000), shown(day(1), 99_999), shown(day(2), 0), shown(day(3), 500)])
  expect found.totals() == [[0, 999, 1_000, 1_500]] and found.rollovers() == 1
}

test "a new meter counts from its own first reading, and the old one up to its last" {
  found =
    history([fitted(day(0), 50_000), fitted(day(5), 20, old_liters: 51_000), shown(day(9), 320)])
  expect found.totals() == [[0, 1_000], [0, 300]]
  expect found.rollovers() == 0 and found.gaps.is_empty()
}

test "a meter that's taken off unread leaves a gap" {
  found = history([fitted(day(0), 50_000), shown(day(2), 50_100), fitted(day(5), 20)])
  expect found.totals() == [[0, 100], [0]]
  expect found.gaps == [Span { earliest: day(2).earliest, latest: day(5).latest }]
}

test "readings that can't be right are refused" {
  expect history([shown(day(0), 1)]) fails :no_meter
  expect history([fitted(day(0), 1, old_liters: 5)]) fails :no_meter
  expect history([fitted(day(0), 100_000)]) fails :beyond_dial
  expect history([fitted(day(0), 1), shown(day(1), 100_000)]) fails :beyond_dial
  expect history([fitted(day(0), 1), fitted(day(1), 0, old_liters: 100_000)]) fails :beyond_dial
  expect history([fitted(day(0), 1), shown(hour(12), 2)]) fails :order_unknown
  expect history([fitted(hour(0), 1), fitted(hour(0), 2)]) fails :order_unknown
}

test "a late entry has to fit between its neighbors, even across a rollover" {
  (first, last) = (fitted(day(0), 99_000), shown(day(9), 500))
  expect check_change([first], [first, last], false) fails :runs_backward
  expect check_change([first], [first, last], true) succeeds
  expect check_change(
    [first, last],
    [first, shown(day(5), each(99_000, 99_900, 0, 500)), last],
    false,
  ) succeeds
  expect check_change(
    [first, last],
    [first, shown(day(5), each(501, 9_900)), last],
    false,
  ) fails :runs_backward
}
