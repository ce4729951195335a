// Turns what a pipe's dials showed into running totals, across rollovers and replaced meters.
import json { Json }
import ./entries { Tolerance }
import ./spans { Span }

// What a dial shows, in liters. This is room for eight digits of cubic meters.
pub type Dial = Int where 0 <= it <= 100_000_000_000
pub type DialStep = Dial where it >= 1
pub type Serial = Text where 1 <= it.char_count() <= 100

pub data Meter {
  serial: Serial,
  rolls_over_at_liters: DialStep,  // The dial shows 0 again in place of this.
  resolution_liters: DialStep,     // It's 1000 if only whole cubic meters are written down.
  tolerance_percent: Tolerance = entries.usual_tolerance,
}

// A meter was put on the pipe. The one that it replaced may have been lost or unreadable.
pub data Fitting { meter: Meter, old_meter_liters: Dial? }

// If it has a `fitting`, it's the new meter's first reading.
pub data Reading { id: Int, at: Span, liters: Dial, fitting: Fitting? }
pub Reading is Json

// `total` is how many liters the meter had counted since its first reading.
pub data Mark { at: Span, total: Int }

// The readings of one meter.
pub type Run {
  pub readonly meter: Meter,
  pub readonly marks: List<Mark>,
  dial: Dial,  // What it last showed.
  rollovers: Int = 0,
}
  claim not @marks.is_empty() and @dial < @meter.rolls_over_at_liters
  // A meter never shows negative use.
  claim every i in 0..@marks.size {
    every j in i..@marks.size { @marks[i].total <= @marks[j].total }
  }

// Why a pipe's readings can't all be right.
pub type Fault = no_meter | beyond_dial | order_unknown | runs_backward

// Returns how far the dial turned, taking it that it made less than a whole turn.
fn advance(from: Dial, to: Dial, rolls_over_at: DialStep) -> Int {
  require from < rolls_over_at, to < rolls_over_at
  claim 0 <= result < rolls_over_at and (from + result) % rolls_over_at == to

  if to >= from { to - from } else { rolls_over_at - from + to }
}

fn Run.new(take meter: Meter, at: Span, dial: Dial) -> Run {
  if dial >= meter.rolls_over_at_liters { fail Fault.beyond_dial }
  Run { meter, marks: [Mark { at, total: 0 }], dial }
}

pub fn Run.last(self) -> Mark { @marks[@marks.size - 1] }

fn Run.add(edit self, at: Span, dial: Dial) {
  if dial >= @meter.rolls_over_at_liters { fail Fault.beyond_dial }
  if not @last().at.is_before(at) { fail Fault.order_unknown }

  @marks.push(Mark { at, total: @last().total + advance(@dial, dial, @meter.rolls_over_at_liters) })
  if dial < @dial { @rollovers += 1 }
  @dial = dial
}

// All of one pipe's meters, oldest first. A pipe that has never had one has no runs.
pub type History {
  pub readonly runs: List<Run> = [],
  // From the last reading of each meter that was taken off unread, to the first of the next.
  pub readonly gaps: List<Span> = [],
}
  // Each meter was either read as the next was fitted, or else there's a gap between them.
  claim every i in 1..@runs.size {
    (ended, began) = (@runs[i - 1].last().at, @runs[i].marks[0].at)
    ended == began or any gap in @gaps {
      gap.earliest <= ended.earliest and began.latest <= gap.latest
    }
  }

// `readings` are in order of time.
pub fn history(readings: [Reading]) -> History {
  var found = History {}
  for reading in readings {
    if reading.fitting is some(fitting) {
      found.end_run(reading.at, fitting.old_meter_liters)
      found.runs.push(Run.new(fitting.meter, reading.at, reading.liters))
    } else {
      edit run = found.runs.last() else fail Fault.no_meter
      run.add(reading.at, reading.liters)
    }
  }

  found
}

fn History.end_run(edit self, at: Span, final_dial: Dial?) {
  edit run = @runs.last() else {
    if final_dial is not none { fail Fault.no_meter }
    return
  }

  if final_dial is some(dial) { return run.add(at, dial) }
  last_read = run.last().at
  if not last_read.is_before(at) { fail Fault.order_unknown }
  @gaps.push(Span { earliest: last_read.earliest, latest: at.latest })
}

// How many times a dial showed less than it had before.
fn History.rollovers(self) -> Int { @runs.sum(run => run.rollovers) }

// A reading that's lower than the one before is far more often a slip than a rollover, and would
// count as nearly a whole dial of water. So a change may only add a rollover if it says so.
pub fn check_change(before: [Reading], after: [Reading], rolled_over: Bool) {
  allowed = history(before).rollovers() + if rolled_over { 1 } else { 0 }
  if history(after).rollovers() > allowed { fail Fault.runs_backward }
}
