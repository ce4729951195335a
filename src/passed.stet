// The least and most water that could have come by truck or through a pipe, between two moments
// that may themselves be uncertain. Nothing is assumed about how evenly it ran between two
// readings.
import ./amounts { Flow, no_flow }
import ./entries { Delivery }
import ./meters { History, Run }
import ./shutoffs { ShutTimes }
import ./spans { Span }

part proofs/passed

// A truck that may have come on either side of an edge, or was unloading then, counts for anything
// from nothing to its whole load.
pub fn by_truck(delivery: Delivery, start: Span, end: Span) -> Flow {
  claim every milliliters: Int {
    if could_bring(delivery, start, end, milliliters) { result.allows(milliliters) }
  }

  // A truck that's clear of both edges counts in full, or not at all.
  claim if start.latest < delivery.at.earliest - leeway(delivery.at)
      and delivery.at.latest + leeway(delivery.at) < end.earliest {
    result == amounts.measured(delivery.liters, 0, delivery.tolerance_percent)
  }

  claim if delivery.at.latest + leeway(delivery.at) < start.earliest
      or end.latest < delivery.at.earliest - leeway(delivery.at) {
    result == no_flow
  }

  unloading = delivery.unloading()
  if unloading.is_before(start) or end.is_before(unloading) { return no_flow }
  load = amounts.measured(delivery.liters, 0, delivery.tolerance_percent)
  is_inside = start.is_before(unloading) and unloading.is_before(end)
  if is_inside { load } else { Flow { least: 0, most: load.most } }
}

// Whether the truck could have brought this much from some moment in `start` to some moment in
// `end`.
pub spec fn could_bring(delivery: Delivery, start: Span, end: Span, milliliters: Int) -> Bool {
  opaque
  any load: Int, from: Moment, to: Moment, at_start: Int, at_end: Int {
    amounts.could_show(delivery.liters, 0, delivery.tolerance_percent, load)
      and start.earliest <= from <= start.latest
      and end.earliest <= to <= end.latest
      and could_have_unloaded(delivery.at, load, from, at_start)
      and could_have_unloaded(delivery.at, load, to, at_end)
      and 0 <= milliliters == at_end - at_start
  }
}

// A truck unloads at any pace within its time, or within an hour of it if that's a single instant.
spec fn could_have_unloaded(truck: Span, load: Int, now: Moment, so_far: Int) -> Bool {
  if now <= truck.earliest - leeway(truck) { return so_far == 0 }
  if now >= truck.latest + leeway(truck) { return so_far == load }
  0 <= so_far <= load
}

spec fn leeway(truck: Span) -> Duration {
  if truck.earliest == truck.latest { 1h } else { 0ms }
}

// Returns what passed through a pipe from some moment in `start` to some moment in `end`.
pub fn through_pipe(history: History, start: Span, end: Span) -> Flow {
  claim every milliliters: Int {
    if could_pass(history, start, end, milliliters) { result.allows(milliliters) }
  }

  // A pipe that was shut throughout carried exactly nothing.
  claim if history.shut.lasted(start.earliest, end.latest) { result == no_flow }

  if history.shut.covers(start.earliest, end.latest) { return no_flow }
  var total = no_flow
  for at, run in history.runs {
    invariant every truth: PipeTruth {
      if truth.fits(history, start, end) {
        accounts_for(total, truth, at, is_metered(history, start, end))
      }
    }

    spec before = total
    total = total.plus(through_meter(run, start, end))
    prove every truth: PipeTruth {
      if truth.fits(history, start, end) {
        accounts_for(total, truth, at + 1, is_metered(history, start, end))
      }
    } by {
      one_more_meter(history, start, end, truth, at, before, total)
    }
  }

  if is_metered(history, start, end) { total } else { Flow { least: total.least, most: none } }
}

// Whether this much could have gone through the pipe from some moment in `start` to some moment in
// `end`.
pub spec fn could_pass(history: History, start: Span, end: Span, milliliters: Int) -> Bool {
  opaque
  any truth: PipeTruth {
    truth.fits(history, start, end) and milliliters == truth.at_end - truth.at_start
  }
}

// The milliliters that had really gone through a pipe: at each reading of each of its meters, and
// at the two ends of a window.
data PipeTruth { at_readings: List<List<Int>>, at_start: Int, at_end: Int }

// This doesn't look at `history.gaps`. Any amount may pass between two meters, unless the old one
// was read as the new one was fitted, or the pipe was shut.
spec fn PipeTruth.fits(self, history: History, start: Span, end: Span) -> Bool {
  runs = history.runs
  0 <= @at_start <= @at_end
    and @at_readings.size == runs.size
    and @fits_shut(history, start, end)
    and every i in 0..runs.size {
      fits_readings(runs[i], @at_readings[i])
        and fits_order(runs[i], @at_readings[i], start, @at_start)
        and fits_order(runs[i], @at_readings[i], end, @at_end)
    }
    and every i in 1..runs.size {
      (ended, began) = (last_of(@at_readings[i - 1]), first_of(@at_readings[i]))
      if runs[i - 1].last().at == runs[i].marks[0].at { ended == began } else { ended <= began }
    }
}

// Nothing passes between two moments that were both surely within one shut time. This only says so
// of the window's ends and of each meter's first and last readings.
spec fn PipeTruth.fits_shut(self, history: History, start: Span, end: Span) -> Bool {
  (runs, shut) = (history.runs, history.shut)
  stood_still(shut, start, @at_start, end, @at_end)
    and @at_readings.size == runs.size
    and every i in 0..runs.size {
      stood_still(shut, start, @at_start, runs[i].marks[0].at, first_of(@at_readings[i]))
        and stood_still(shut, runs[i].last().at, last_of(@at_readings[i]), end, @at_end)
    }
    and every i in 1..runs.size {
      (ended, began) = (last_of(@at_readings[i - 1]), first_of(@at_readings[i]))
      stood_still(shut, runs[i - 1].last().at, ended, runs[i].marks[0].at, began)
    }
}

spec fn stood_still(shut: ShutTimes, from: Span, before: Int, to: Span, after: Int) -> Bool {
  if shut.lasted(from.earliest, to.latest) { after <= before }
}

spec fn first_of(amounts: [Int]) -> Int { amounts.first() else 0 }
spec fn last_of(amounts: [Int]) -> Int { amounts.last() else 0 }

// Returns true if readings account for the pipe from `start` to `end`, except while it was shut.
pub fn is_metered(history: History, start: Span, end: Span) -> Bool {
  (from, to, shut) = (start.earliest, end.latest, history.shut)
  first = history.runs.first() else return shut.covers(from, to)
  last = history.runs.last() else return shut.covers(from, to)
  (fitted, last_read) = (first.marks[0].at.latest, last.last().at.earliest)
  (fitted <= from or shut.covers(from, min(fitted, to)))
    and (to <= last_read or shut.covers(max(last_read, from), to))
    and history.gaps.all(gap => {
      gap.latest <= from
        or to <= gap.earliest
        or shut.covers(max(gap.earliest, from), min(gap.latest, to))
    })
}

// Counts only what passed between the meter's first reading and its last. The least comes from the
// readings that were surely taken inside the window, and the most from those that surely enclose
// it.
fn through_meter(run: Run, start: Span, end: Span) -> Flow {
  // However the water really ran, it's within the result.
  claim every truth: List<Int> {
    every at_start: Int {
      every at_end: Int {
        if fits_readings(run, truth)
            and fits_time(run, truth, start, at_start)
            and fits_time(run, truth, end, at_end)
            and at_start <= at_end {
          result.allows(at_end - at_start)
        }
      }
    }
  }

  marks = run.marks
  if run.last().at.latest <= start.earliest or end.latest <= marks[0].at.earliest { return no_flow }

  first_inside = marks.partition_point(mark => mark.at.earliest < start.latest)
  last_inside = marks.partition_point(mark => mark.at.latest <= end.earliest) - 1
  last_before = marks.partition_point(mark => mark.at.latest <= start.earliest) - 1
  first_after = marks.partition_point(mark => mark.at.earliest < end.latest)

  (first_around, last_around) = (max(last_before, 0), min(first_after, marks.size - 1))
  inner = between(run, first_inside, last_inside)
  outer = between(run, first_around, last_around)

  // The inner readings lie within the window's true amounts, and the outer ones around them.
  prove every truth: List<Int>, so_far: Int {
    if fits_time(run, truth, start, so_far) {
      truth[first_around] <= so_far
        and (first_inside == marks.size or so_far <= truth[first_inside])
    }
  }

  prove every truth: List<Int>, so_far: Int {
    if fits_time(run, truth, end, so_far) {
      so_far <= truth[last_around] and (last_inside < 0 or truth[last_inside] <= so_far)
    }
  }

  prove every truth: List<Int> {
    if fits_readings(run, truth) and first_inside < last_inside {
      inner.allows(truth[last_inside] - truth[first_inside])
    }
  }

  prove every truth: List<Int> {
    if fits_readings(run, truth) {
      outer.allows(max(truth[last_around] - truth[first_around], 0))
    }
  }

  Flow { least: inner.least, most: outer.most }
}

fn between(run: Run, first: Int, last: Int) -> Flow {
  if last <= first { return no_flow }
  counted = run.marks[last].total - run.marks[first].total
  amounts.measured(counted, run.meter.resolution_liters, run.meter.tolerance_percent)
}

// `truth` has the milliliters that had really gone through the meter at each of its readings.
spec fn fits_readings(run: Run, truth: [Int]) -> Bool {
  truth.size == run.marks.size and every i in 0..truth.size {
    every j in i..truth.size {
      amounts.could_show(
        run.marks[j].total - run.marks[i].total,
        run.meter.resolution_liters,
        run.meter.tolerance_percent,
        truth[j] - truth[i],
      )
    }
  }
}

// Whether `so_far` could be what had gone through the meter at some moment in `at`.
spec fn fits_time(run: Run, truth: [Int], at: Span, so_far: Int) -> Bool {
  fits_order(run, truth, at, so_far)
    and truth.size > 0
    and truth[0] <= so_far <= truth[truth.size - 1]
}

// Whether `so_far` is at least the truth at each reading that was surely before `at`, and at most
// the truth at each that was surely after.
spec fn fits_order(run: Run, truth: [Int], at: Span, so_far: Int) -> Bool {
  truth.size == run.marks.size and every i in 0..truth.size {
    (run.marks[i].at.latest > at.earliest or truth[i] <= so_far)
      and (run.marks[i].at.earliest < at.latest or so_far <= truth[i])
  }
}
