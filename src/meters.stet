// Turns what a pipe's dials showed into running totals, across rollovers and replaced meters.
import json { Json }
import ./entries { Tolerance }
import ./shutoffs { ShutTimes }
import ./spans { Span }

// What a dial shows, in liters. This is room for eight digits of cubic meters.
pub type Dial = Int where 0 <= it <= 100_000_000_000
pub type DialStep = Dial where it >= 1
pub type Serial = Text where 1 <= it.char_count() <= 100

pub data Meter {
  serial: Serial,
  rolls_over_at_liters: DialStep,  // The dial shows 0 again in place of this.
  resolution_liters: DialStep,     // It's 1000 if only whole cubic meters are written down.
  tolerance_percent: Tolerance = entries.usual_tolerance,
}

// A meter was put on the pipe. The one that it replaced may have been lost or unreadable.
pub data Fitting { meter: Meter, old_meter_liters: Dial? }

// If it has a `fitting`, it's the new meter's first reading.
pub data Reading { id: Int, at: Span, liters: Dial, fitting: Fitting? }
pub Reading is Json

pub fn Reading.order(self) -> (Moment, Moment) { (@at.earliest, @at.latest) }

// `total` is how many liters the meter had counted since its first reading.
pub data Mark { at: Span, total: Int }

// The readings of one meter.
pub type Run {
  pub readonly meter: Meter,
  pub readonly marks: List<Mark>,
  dial: Dial,  // What it last showed.
  rollovers: Int = 0,
}
  claim not @marks.is_empty() and @dial < @meter.rolls_over_at_liters
  // A meter never shows negative use.
  claim every i in 0..@marks.size {
    every j in i..@marks.size { @marks[i].total <= @marks[j].total }
  }

// Why a pipe's readings can't all be right.
pub type Fault = no_meter | beyond_dial | order_unknown | runs_backward | no_rollover

// Returns how far the dial turned, taking it that it made less than a whole turn.
fn advance(from: Dial, to: Dial, rolls_over_at: DialStep) -> Int {
  require from < rolls_over_at, to < rolls_over_at
  claim 0 <= result < rolls_over_at and (from + result) % rolls_over_at == to

  if to >= from { to - from } else { rolls_over_at - from + to }
}

fn Run.new(take meter: Meter, at: Span, dial: Dial) -> Run {
  if dial >= meter.rolls_over_at_liters { fail Fault.beyond_dial }
  Run { meter, marks: [Mark { at, total: 0 }], dial }
}

pub fn Run.last(self) -> Mark { @marks[@marks.size - 1] }

fn Run.add(edit self, at: Span, dial: Dial) {
  if dial >= @meter.rolls_over_at_liters { fail Fault.beyond_dial }
  if not @last().at.is_before(at) { fail Fault.order_unknown }

  @marks.push(Mark { at, total: @last().total + advance(@dial, dial, @meter.rolls_over_at_liters) })
  if dial < @dial { @rollovers += 1 }
  @dial = dial
}

// All of one pipe's meters, oldest first, and when it was shut. A pipe that has never had a meter
// has no runs.
pub type History {
  pub readonly runs: List<Run> = [],
  // From the last reading of each meter that was taken off unread, to the first of the next.
  pub readonly gaps: List<Span> = [],
  pub shut: ShutTimes = ShutTimes([]),
}
  // Each meter was either read as the next was fitted, or else there's a gap between them.
  claim every i in 1..@runs.size {
    (ended, began) = (@runs[i - 1].last().at, @runs[i].marks[0].at)
    ended == began or any gap in @gaps {
      gap.earliest <= ended.earliest and began.latest <= gap.latest
    }
  }

// `readings` are in order of time.
pub fn history(readings: [Reading]) -> History {
  var found = History {}
  for reading in readings {
    if reading.fitting is some(fitting) {
      found.end_run(reading.at, fitting.old_meter_liters)
      found.runs.push(Run.new(fitting.meter, reading.at, reading.liters))
    } else {
      edit run = found.runs.last() else fail Fault.no_meter
      run.add(reading.at, reading.liters)
    }
  }

  found
}

fn History.end_run(edit self, at: Span, final_dial: Dial?) {
  edit run = @runs.last() else {
    if final_dial is not none { fail Fault.no_meter }
    return
  }

  if final_dial is some(dial) { return run.add(at, dial) }
  last_read = run.last().at
  if not last_read.is_before(at) { fail Fault.order_unknown }
  @gaps.push(Span { earliest: last_read.earliest, latest: at.latest })
}

// What a meter counted from one reading to the next.
pub data Step { from: Span, to: Span, liters: Int, resolution_liters: Int }

// A meter that has only just been fitted has none, so it may be the one before's.
pub fn History.last_step(self) -> Step? {
  run = try @runs.last_where(each => each.marks.size > 1)
  (before, after) = (run.marks[run.marks.size - 2], run.last())
  Step {
    from: before.at,
    to: after.at,
    liters: after.total - before.total,
    resolution_liters: run.meter.resolution_liters,
  }
}

// How many times a dial showed less than it had before.
fn History.rollovers(self) -> Int { @runs.sum(run => run.rollovers) }

// A reading that's lower than the one before is far more often a slip than a rollover, and would
// count as nearly a whole dial of water. So a change may only add a rollover if it says so, and one
// that was entered earlier doesn't excuse a low reading anywhere else.
pub fn check_change(before: [Reading], after: [Reading], rolled_over: Bool) {
  // Wherever a dial now falls, either this change said so, or the readings already showed it.
  claim if succeeds {
    every at in 1..after.size {
      if reads_lower(after[at], after[at - 1]) {
        (rolled_over and not (before.has(after[at - 1]) and before.has(after[at])))
          or was_past_zero(before, after[at])
          or (at + 1 < after.size
            and after[at].fitting is none
            and not reads_lower(after[at + 1], after[at])
            and was_past_zero(before, after[at + 1]))
      }
    }
  }

  // A slip in a pipe's latest reading never counts as a turn of the dial, whatever came before.
  claim if succeeds
      and not rolled_over
      and after.size > 1
      and not before.has(after[after.size - 1]) {
    not reads_lower(after[after.size - 1], after[after.size - 2])
  }

  allowed = history(before).rollovers() + if rolled_over { 1 } else { 0 }
  if history(after).rollovers() > allowed { fail Fault.runs_backward }

  for at in 1..after.size {
    if not falls(after[at - 1], after[at]) or is_known_rollover(before, after, at) { continue }
    is_of_this_change = not before.has(after[at - 1]) or not before.has(after[at])
    if not (rolled_over and is_of_this_change) { fail Fault.runs_backward }
  }
}

// Checks the reading that a change says has rolled over. A history only counts a rollover where the
// dial falls, so a whole turn would go uncounted.
pub fn check_rollover(readings: [Reading], entered: Reading) {
  for at in 1..readings.size {
    (earlier, later) = (readings[at - 1], readings[at])
    if falls(earlier, later) and (earlier == entered or later == entered) { return }
  }

  fail Fault.no_rollover
}

// Returns true if the meter counted more than its resolution while its pipe was surely shut.
pub fn Run.ran_while(self, shut: ShutTimes) -> Bool {
  claim result == any i in 0..@marks.size {
    any j in i..@marks.size {
      @marks[j].total - @marks[i].total > @meter.resolution_liters
        and any time in shut.times { time.contains(@marks[i].at) and time.contains(@marks[j].at) }
    }
  }

  var first_totals = Map<Int, Int>()
  for done, mark in @marks {
    invariant every time, total in first_totals {
      0 <= time < shut.times.size and any i in 0..done {
        @marks[i].total == total and shut.times[time].contains(@marks[i].at)
      }
    }

    invariant every i in 0..done {
      every time in 0..shut.times.size {
        if shut.times[time].contains(@marks[i].at) {
          first_totals.get(time) is some(total)
            and total <= @marks[i].total <= total + @meter.resolution_liters
        }
      }
    }

    time = shut.find(mark.at) else continue
    first_total = first_totals.get_or_insert(time, mark.total)
    if mark.total - first_total > @meter.resolution_liters { return true }
  }

  false
}

// Returns true if the meter that `earlier` is of showed less at `later`.
fn falls(earlier: Reading, later: Reading) -> Bool {
  dial = if later.fitting is some(new) { new.old_meter_liters } else { some(later.liters) }
  dial is some(liters) and liters < earlier.liters
}

// Whether the fall that ends at this position was there before the change. A reading that now
// fits between the two ends of a rollover, as a late entry may, only narrows it.
fn is_known_rollover(before: [Reading], after: [Reading], at: Int) -> Bool {
  (high, low) = (after[at - 1], after[at])
  if was_rollover(before, after, high, low) { return true }
  if after.get(at - 2) is some(earlier) and high.fitting is none and not falls(earlier, high) {
    if was_rollover(before, after, earlier, low) { return true }
  }

  later = after.get(at + 1) else return false
  low.fitting is none and not falls(low, later) and was_rollover(before, after, high, later)
}

// Whether the dial fell from one to the other before the change. That may have corrected `high`, or
// taken an ordinary reading from between them, but it has to leave `low` as it was.
fn was_rollover(before: [Reading], after: [Reading], high: Reading, low: Reading) -> Bool {
  claim if result { was_past_zero(before, low) }

  to = before.partition_point(reading => reading.order() < low.order())
  if to == before.size or before[to] != low { return false }
  from = before[..to].find_last_where(reading => reading.id == high.id) else return false
  falls(before[from], low)
    and before[from + 1..to].all(reading => reading.fitting is none and not after.has(reading))
}

spec fn reads_lower(later: Reading, earlier: Reading) -> Bool {
  match later.fitting {
    some(fitting) => fitting.old_meter_liters is some(liters) and liters < earlier.liters
    none => later.liters < earlier.liters
  }
}

// Whether it's among the readings, and lower than an earlier one of the same meter.
spec fn was_past_zero(readings: [Reading], low: Reading) -> Bool {
  any to in 0..readings.size {
    readings[to] == low and any from in 0..to {
      reads_lower(low, readings[from]) and every at in from + 1..to { readings[at].fitting is none }
    }
  }
}
