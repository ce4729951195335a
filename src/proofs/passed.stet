// Why the bounds of a pipe's meters add up to a bound on the pipe.
part of passed

// Whether `total` bounds what had passed in the window by the last reading of the first few meters.
spec fn accounts_for(total: Flow, truth: PipeTruth, meters: Int, is_metered: Bool) -> Bool {
  if not 0 < meters <= truth.at_readings.size { return total == no_flow }
  reached = last_of(truth.at_readings[meters - 1])
  passed = min(truth.at_end, reached) - min(truth.at_start, reached)
  if is_metered { total.allows(passed) } else { total.least * 1000 <= passed }
}

proof fn one_more_meter(
  history: History,
  start: Span,
  end: Span,
  truth: PipeTruth,
  at: Int,
  before: Flow,
  total: Flow,
) {
  require 0 <= at < history.runs.size and truth.fits(history, start, end)
  require accounts_for(before, truth, at, is_metered(history, start, end))
  require total == before.plus(through_meter(history.runs[at], start, end))
  claim accounts_for(total, truth, at + 1, is_metered(history, start, end))

  // The meter saw the part of the window that's between its first reading and its last.
  (run, readings) = (history.runs[at], truth.at_readings[at])
  (first, last) = (readings[0], readings[readings.size - 1])
  prove fits_order(run, readings, start, truth.at_start)
  (from, to) = (truth.at_start.clamp(first, last), truth.at_end.clamp(first, last))
  prove fits_time(run, readings, start, from) and fits_time(run, readings, end, to)

  // If the pipe counts as metered, whatever passed between two meters is outside the window.
  prove if at > 0 and is_metered(history, start, end) {
    reached = last_of(truth.at_readings[at - 1])
    reached == first or first <= truth.at_start or truth.at_end <= max(reached, truth.at_start)
  }
}
