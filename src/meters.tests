import random
import ./changes { Model }
import ./samples { day, fitted, hour, shown }

fn History.totals(self) -> List<List<Int>> { @runs.map(run => run.marks.map(mark => mark.total)) }

test "a total goes on rising when the dial rolls over" {
  found =
    history([fitted(day(0), 99_000), shown(day(1), 99_999), shown(day(2), 0), shown(day(3), 500)])
  expect found.totals() == [[0, 999, 1_000, 1_500]] and found.rollovers() == 1
}

test "a new meter counts from its own first reading, and the old one up to its last" {
  found =
    history([fitted(day(0), 50_000), fitted(day(5), 20, old_liters: 51_000), shown(day(9), 320)])
  expect found.totals() == [[0, 1_000], [0, 300]]
  expect found.rollovers() == 0 and found.gaps.is_empty()
}

test "a meter that's taken off unread leaves a gap" {
  found = history([fitted(day(0), 50_000), shown(day(2), 50_100), fitted(day(5), 20)])
  expect found.totals() == [[0, 100], [0]]
  expect found.gaps == [Span { earliest: day(2).earliest, latest: day(5).latest }]
}

test "readings that can't be right are refused" {
  expect history([shown(day(0), 1)]) fails :no_meter
  expect history([fitted(day(0), 1, old_liters: 5)]) fails :no_meter
  expect history([fitted(day(0), 100_000)]) fails :beyond_dial
  expect history([fitted(day(0), 1), shown(day(1), 100_000)]) fails :beyond_dial
  expect history([fitted(day(0), 1), fitted(day(1), 0, old_liters: 100_000)]) fails :beyond_dial
  expect history([fitted(day(0), 1), shown(hour(12), 2)]) fails :order_unknown
  expect history([fitted(hour(0), 1), fitted(hour(0), 2)]) fails :order_unknown
}

test "a late entry has to fit between its neighbors, even across a rollover" {
  (first, last) = (fitted(day(0), 99_000), shown(day(9), 500))
  expect check_change([first], [first, last], false) fails :runs_backward
  expect check_change([first], [first, last], true) succeeds
  expect check_change(
    [first, last],
    [first, shown(day(5), each(99_000, 99_900, 0, 500)), last],
    false,
  ) succeeds
  expect check_change(
    [first, last],
    [first, shown(day(5), each(501, 9_900)), last],
    false,
  ) fails :runs_backward
}

test "an old meter's last figure can show a rollover, but a new meter's lower dial can't" {
  first = fitted(day(0), 99_000)
  past_zero = fitted(day(5), 99_500, old_liters: 500)
  expect check_rollover([first, past_zero], each(first, past_zero)) succeeds

  for lower in [fitted(day(5), 0), fitted(day(5), 0, old_liters: 99_000)] {
    for entered in [first, lower] {
      expect check_rollover([first, lower], entered) fails :no_rollover
    }
  }
}

// ## Changes to a pipe whose dial has rolled over

fn rolled() -> List<Reading> { [fitted(day(0), 99_000), shown(day(9), 500)] }

test "a rollover doesn't excuse a slip in the correction of its reading" {
  slip = [fitted(day(0), 99_000), shown(day(9), 98_000)]
  expect check_change(rolled(), slip, false) fails :runs_backward
  expect check_change(rolled(), slip, true) succeeds
}

test "a rollover doesn't excuse a low reading of a meter that's fitted in the middle of it" {
  fitting = each(fitted(day(5), 800), fitted(day(5), 0, old_liters: 98_000))
  after = [fitted(day(0), 99_000), fitting, shown(day(9), 500)]
  expect check_change(rolled(), after, false) fails :runs_backward
  expect check_change(rolled(), after, true) succeeds
}

test "a rollover doesn't move to another meter along with its reading" {
  next_meter: List<Reading> = [fitted(day(12), 7_000), shown(day(15), 8_000)]
  moved = Reading { ..rolled()[1], at: day(20) }
  after = rolled()[..1] + next_meter + [moved]
  expect check_change(rolled() + next_meter, after, false) fails :runs_backward
}

test "removing a fitting doesn't pass its old meter's rollover on to the new meter's reading" {
  (first, last) = (fitted(day(0), 99_000), shown(day(9), 300))
  before = [first, fitted(day(5), 0, old_liters: 500), last]
  expect check_change(before, [first, last], false) fails :runs_backward
}

test "a rollover that the other readings still show outlasts a correction or a removal" {
  (first, last) = (fitted(day(0), 99_000), shown(day(12), 900))
  before = rolled() + [last]
  expect check_change(before, [first, shown(day(9), each(600, 99_500)), last], false) succeeds
  expect check_change(before, [fitted(day(0), 98_000), shown(day(9), 500), last], false) succeeds
  expect check_change(before, [first, last], false) succeeds
}

fn History.steps(self) -> List<List<Int>> {
  @totals().map(totals => List.filled_by(totals.size - 1, at => totals[at + 1] - totals[at]))
}

fn is_accepted(before: [Reading], after: [Reading], rolled_over: Reading?) -> Bool {
  check_change(before, after, rolled_over is not none) catch _ { return false }
  if rolled_over is some(entered) {
    check_rollover(after, entered) catch _ { return false }
  }

  true
}

test "a series of entries, corrections and removals agrees with a plain model" (seed: u32) {
  var rng = random.new(seed), model = Model {}, times_said = 0
  for _ in 0..200 {
    change = model.draw(edit rng)
    rolled_over = if change.rolled_over { change.entered } else { none }
    accepted = is_accepted(model.readings, model.after(change), rolled_over)
    expect accepted == model.apply(change)

    found = history(model.readings)
    expect found.steps() == model.steps()

    // Each rollover took its own `rolled_over`, since the last time that the pipe had none.
    if accepted and change.rolled_over { times_said += 1 }
    if found.rollovers() == 0 { times_said = 0 }
    expect found.rollovers() <= times_said
  }
}

test "whatever has been entered, an ordinary reading or the latest can be taken back" (seed: u32) {
  var rng = random.new(seed), model = Model {}
  for _ in 0..60 { _ = model.apply(model.draw(edit rng)) }

  for reading in model.readings {
    if reading.fitting is not none and some(reading) != model.readings.last() { continue }
    expect is_accepted(model.readings, model.readings.filter(each => each != reading), none)
  }
}
