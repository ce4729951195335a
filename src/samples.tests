// Entries for the tests. They count time in hours or days from the start of 2027.
import ./meters { Dial, DialStep, Fitting, Meter, Reading }
import ./entries { Tolerance }
import ./spans { Span }

pub fn hour(n: Int) -> Span { spans.instant(Moment.from_seconds(1_798_783_200) + 1h * n) }

pub fn day(n: Int) -> Span {
  Span { earliest: hour(24 * n).earliest, latest: hour(24 * n + 24).latest }
}

pub fn meter(
  tolerance: Tolerance = 0,
  resolution: DialStep = 1,
  rolls_over_at: DialStep = 100_000,
) -> Meter {
  Meter {
    serial: "A-1",
    rolls_over_at_liters: rolls_over_at,
    resolution_liters: resolution,
    tolerance_percent: tolerance,
  }
}

pub fn shown(at: Span, liters: Dial) -> Reading { Reading { id: 0, at, liters, fitting: none } }

pub fn fitted(
  at: Span,
  liters: Dial,
  take new: Meter = meter(),
  old_liters: Dial? = none,
) -> Reading {
  Reading { id: 0, at, liters, fitting: Fitting { meter: new, old_meter_liters: old_liters } }
}
