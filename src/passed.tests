import ./samples { day, fitted, hour, hours, meter, shown, truck }

fn flow(least: Int, most: Int?) -> Flow { Flow { least, most } }

// The sample meter is exact, but each difference of two readings may be a liter off.
fn daily() -> History {
  meters.history([
    fitted(hour(0), 0),
    shown(hour(24), 100),
    shown(hour(48), 300),
    shown(hour(72), 600),
  ])
}

test "readings inside the window give the least, and those around it the most" {
  expect through_pipe(daily(), hour(24), hour(48)) == flow(199, 201)
  expect through_pipe(daily(), hour(12), hour(60)) == flow(199, 601)
  expect through_pipe(daily(), hour(30), hour(40)) == flow(0, 201)
  expect through_pipe(daily(), day(0), day(2)) == flow(199, 601)
}

test "there's no most before the first reading, after the last, or with no meter" {
  expect through_pipe(daily(), hour(-1), hour(48)) == flow(299, none)
  expect through_pipe(daily(), hour(24), hour(73)) == flow(499, none)
  expect through_pipe(meters.history([]), hour(0), hour(1)) == flow(0, none)
}

test "a reading that has only its day may have been taken at either end of it" {
  history =
    meters.history([fitted(day(0), 0), shown(day(1), 100), shown(day(2), 300), shown(day(3), 600)])
  expect through_pipe(history, hour(36), hour(60)) == flow(0, 601)
  expect through_pipe(history, hour(24), hour(72)) == flow(199, 601)
}

test "each meter of a pipe has its own tolerance and resolution" {
  history = meters.history([
    fitted(hour(0), 95_000, meter(tolerance: 10, resolution: 1_000)),
    fitted(hour(24), 7, meter(tolerance: 2), old_liters: 5_000),
    shown(hour(48), 1_007),
  ])

  expect through_pipe(history, hour(0), hour(24)) == flow(8_181, 12_223)
  expect through_pipe(history, hour(24), hour(48)) == flow(979, 1_022)
  expect through_pipe(history, hour(0), hour(48)) == flow(9_160, 13_245)
}

test "any amount may have passed after a lost meter's last reading" {
  history = meters.history([
    fitted(hour(0), 0),
    shown(hour(24), 100),
    fitted(hour(48), 0),
    shown(hour(72), 50),
  ])
  expect through_pipe(history, hour(0), hour(72)) == flow(148, none)
  expect through_pipe(history, hour(0), hour(24)) == flow(99, 101)
  expect through_pipe(history, hour(48), hour(72)) == flow(49, 51)
}

fn shut_for(take history: History, times: [Span]) -> History {
  history.shut = ShutTimes(times)
  history
}

test "a pipe that's surely shut throughout a window carried nothing, with or without a meter" {
  for history in [meters.history([]), daily()] {
    shut = shut_for(history, [hours(24, 30), hours(30, 40)])
    expect through_pipe(shut, hour(24), hour(40)) == flow(0, 0)
    expect through_pipe(shut, hours(23, 24), hour(40)) == through_pipe(history, hour(23), hour(40))
    expect through_pipe(shut, hour(24), hours(40, 41)) == through_pipe(history, hour(24), hour(41))
  }
}

test "unmetered time leaves a most if the pipe was shut for all of it that's in the window" {
  history = meters.history([
    fitted(hours(0, 1), 0),
    shown(hours(23, 24), 100),
    fitted(hours(48, 49), 0),
    shown(hours(71, 72), 50),
  ])

  unmetered = [hours(-10, 1), hours(23, 49), hours(71, 80)]
  expect through_pipe(shut_for(history, unmetered), hour(-10), hour(80)) == flow(148, 152)
  expect through_pipe(shut_for(history, [hours(30, 49)]), hour(30), hour(71)) == flow(0, 51)
  for at, time in unmetered {
    for shorter in [
      Span { earliest: time.earliest + 1us, latest: time.latest },
      Span { earliest: time.earliest, latest: time.latest - 1us },
    ] {
      var times = copy unmetered
      times[at] = shorter
      expect through_pipe(shut_for(history, times), hour(-10), hour(80)) == flow(148, none)
    }
  }
}

test "a truck counts in full only if it surely came inside the window" {
  expect by_truck(truck(day(1), 500), day(0), day(2)) == flow(500, 500)
  expect by_truck(truck(each(day(0), hour(60)), 500), day(0), day(2)) == flow(0, 500)
  expect by_truck(truck(each(hour(1), hour(9)), 500), hour(1), hour(9)) == flow(0, 500)
  expect by_truck(truck(each(hour(0), day(1)), 500), hour(1), hour(9)) == flow(0, 0)
}

test "a truck at the very end of an edge's time may have come on either side of it" {
  expect by_truck(truck(hour(each(0, 24, 48, 72)), 500), day(0), day(2)) == flow(0, 500)
}

test "a truck with a single time may have unloaded for an hour to either side, and no longer" {
  (nine, ten, eleven) = (hour(9), truck(hour(10), 500), hour(11))
  (past_nine, nearly_eleven) =
    (spans.instant(nine.earliest + 1us), spans.instant(eleven.earliest - 1us))
  expect by_truck(ten, nine, eleven) == flow(500, 500)
  expect by_truck(ten, hour(0), nine) == flow(0, 0)
    and by_truck(ten, eleven, hour(24)) == flow(0, 0)
  for edge in [past_nine, nearly_eleven] {
    expect by_truck(ten, hour(0), edge) == flow(0, 500)
    expect by_truck(ten, edge, hour(24)) == flow(0, 500)
  }
}
