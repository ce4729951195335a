// Draws a series of entries, corrections and removals for one pipe, and has a plain model say which
// of them should be accepted. The model shares no code with meters.stet.
import random { Rng }
import ./meters { Reading }
import ./samples { day }
import ./spans

// With so few dials and days, readings often fall, tie and collide.
const dials = [0, 500, 50_000, 98_000, 99_999]
const days = 12
const whole_turn = 100_000

// A correction has both `removed` and `entered`, with the same id.
pub data Change { removed: Reading?, entered: Reading?, rolled_over: Bool }

// The readings are in order of time. Ids count from 1, as they do in an empty database.
pub data Model { readings: List<Reading> = [], next_id: Int = 1, shut_days: Set<Int> = Set() }

pub fn Model.draw(self, edit rng: Rng) -> Change {
  rolled_over = rng.below(3) == 0
  if @readings.is_empty() or rng.below(5) < 2 {
    is_fitting = @readings.is_empty() or rng.below(5) == 0
    entered = drawn_reading(edit rng, @next_id, day(rng.below(days)), is_fitting)
    return Change { removed: none, entered, rolled_over }
  }

  removed = @readings[rng.below(@readings.size)]
  if rng.below(4) == 0 { return Change { removed, entered: none, rolled_over: false } }
  at = if rng.below(3) == 0 { day(rng.below(days)) } else { removed.at }
  is_fitting = (removed.fitting is not none) != (rng.below(8) == 0)
  Change { entered: drawn_reading(edit rng, removed.id, at, is_fitting), removed, rolled_over }
}

fn drawn_reading(edit rng: Rng, id: Int, at: spans.Span, is_fitting: Bool) -> Reading {
  dial = dials[rng.below(dials.size)]
  if not is_fitting { return Reading { ..samples.shown(at, dial), id } }
  old_liters: meters.Dial? = if rng.below(2) == 0 { none } else { dials[rng.below(dials.size)] }
  Reading { ..samples.fitted(at, dial, old_liters: old_liters), id }
}

pub fn Model.after(self, change: Change) -> List<Reading> {
  var after = @readings.filter(reading => some(reading.id) != change.removed?.id)
  if change.entered is some(entered) { after.push(entered) }
  after.sorted_by(reading => reading.at.earliest)
}

// Makes the change, and returns true, if it should be accepted.
pub fn Model.apply(edit self, change: Change) -> Bool {
  after = @after(change)
  if not is_possible(after) { return false }

  falls = falls_in(after)
  if falls.size > falls_in(@readings).size + if change.rolled_over { 1 } else { 0 } { return false }
  excused = @excused(change, after)
  if not falls.all(fall => excused.has(fall)) { return false }

  // A rollover that the caretaker reports is never dropped.
  if change.rolled_over and change.entered is some(entered) {
    if not falls.any(((high, low)) => entered.id == high or entered.id == low) { return false }
  }

  // This is refused last, once a new reading has taken its id.
  if change.removed is none { @next_id += 1 }
  if ran_while_shut(after, @shut_days) { return false }
  @readings = after
  true
}

// Shuts the pipe for some whole days, and returns true, if that should be accepted.
pub fn Model.shut(edit self, first: Int, end: Int) -> Bool {
  var shut_days = copy @shut_days
  for n in first..end { shut_days.add(n) }
  if ran_while_shut(@readings, shut_days) { return false }
  @shut_days = shut_days
  true
}

// Tries every two readings of each meter. Their resolution is a liter.
fn ran_while_shut(readings: [Reading], shut_days: Set<Int>) -> Bool {
  for first in 0..readings.size {
    var counted = 0
    for last in first + 1..readings.size {
      counted += (difference(readings[last - 1], readings[last]) else break).floor_mod(whole_turn)
      (from, to) = (day_of(readings[first]), day_of(readings[last]))
      if counted > 1 and List.filled_by(to - from + 1, n => from + n).all(n => shut_days.has(n)) {
        return true
      }

      if readings[last].fitting is not none { break }
    }
  }

  false
}

fn day_of(reading: Reading) -> Int { (reading.at.earliest - day(0).earliest) / 24h }

fn is_possible(readings: [Reading]) -> Bool {
  first = readings.first() else return true
  first.fitting is some(fitting)
    and fitting.old_meter_liters is none
    and Set.of(readings.map(reading => reading.at.earliest)).size == readings.size
}

// How far the dial moved, or none if its meter was taken off unread.
fn difference(from: Reading, to: Reading) -> Int? {
  fitting = to.fitting else return to.liters - from.liters
  (try fitting.old_meter_liters) - from.liters
}

fn is_fall(from: Reading, to: Reading) -> Bool { (difference(from, to) else 0) < 0 }

// The ids of the readings on either side of each place where a dial falls.
pub fn falls_in(readings: [Reading]) -> List<(Int, Int)> {
  var found = List<(Int, Int)>()
  for at in 1..readings.size {
    if is_fall(readings[at - 1], readings[at]) {
      found.push((readings[at - 1].id, readings[at].id))
    }
  }

  found
}

// The places where a dial may fall after the change.
fn Model.excused(self, change: Change, after: [Reading]) -> List<(Int, Int)> {
  var excused = falls_in(@readings)
  if change.removed == change.entered { return excused }

  // What was said of a reading goes with it, but its neighbors may still show the rollover.
  if change.removed is some(removed) {
    excused.retain(((_, low)) => low != removed.id)
    if between(@readings, removed) is some((earlier, later)) and is_fall(earlier, later) {
      excused.push((earlier.id, later.id))
    }
  }

  // A reading that now fits inside a rollover may be on either side of it.
  known = copy excused
  for reading in after {
    (earlier, later) = between(after, reading) else continue
    if not known.has((earlier.id, later.id)) { continue }
    if not is_fall(reading, later) { excused.push((earlier.id, reading.id)) }
    if not is_fall(earlier, reading) { excused.push((reading.id, later.id)) }
  }

  if change.rolled_over and change.entered is some(entered) {
    for other in after {
      excused.extend([(other.id, entered.id), (entered.id, other.id)])
    }
  }

  excused
}

// The neighbors of an ordinary reading, if it has both.
fn between(readings: [Reading], reading: Reading) -> (Reading, Reading)? {
  at = try readings.find(reading)
  if reading.fitting is not none { return none }
  (try readings.get(at - 1), try readings.get(at + 1))
}

// What each of the pipe's meters counted from each of its readings to the next.
pub fn Model.steps(self) -> List<List<Int>> {
  var steps = List<List<Int>>()
  for at, reading in @readings {
    if at > 0 and difference(@readings[at - 1], reading) is some(liters) {
      steps[steps.size - 1].push(liters.floor_mod(whole_turn))
    }

    if reading.fitting is not none { steps.push([]) }
  }

  steps
}
