// Amounts of water that are only known to lie between a least and a most, in whole liters. Real
// water isn't whole liters, so the claims count it in milliliters.
import json { Json }
import ./entries { Tolerance }

pub data Range { least: Int, most: Int } where least <= most
pub Range is Json

pub spec fn Range.allows(self, milliliters: Int) -> Bool {
  @least * 1000 <= milliliters <= @most * 1000
}

// Water that ran through pipes or came by truck. It has no `most` if some could have run unmetered.
pub data Flow { least: Int, most: Int? } where 0 <= least <= (most else least)
pub Flow is Json { writes_null = true }

pub const no_flow = Flow { least: 0, most: 0 }

pub spec fn Flow.allows(self, milliliters: Int) -> Bool {
  @least * 1000 <= milliliters
    and if @most is some(most) { milliliters <= most * 1000 } else { true }
}

pub fn Flow.plus(self, other: Flow) -> Flow {
  claim every a: Int {
    every b: Int {
      if @allows(a) and other.allows(b) { result.allows(a + b) }
    }
  }

  Flow { least: @least + other.least, most: add_if_known(@most, other.most) }
}

fn add_if_known(a: Int?, b: Int?) -> Int? { (try a) + (try b) }

// Whether an instrument could show `shown` liters for this much water. It may be off by its
// tolerance, and then by `slack` liters more in the reading.
pub spec fn could_show(shown: Int, slack: Int, tolerance: Tolerance, milliliters: Int) -> Bool {
  milliliters >= 0
    and milliliters * (1000 - tolerance.units) <= (shown + slack) * 1_000_000
    and milliliters * (1000 + tolerance.units) >= (shown - slack) * 1_000_000
}

// Returns how much water there really was, if an instrument showed `shown` liters.
pub fn measured(shown: Int, slack: Int, tolerance: Tolerance) -> Flow {
  require shown >= 0, slack >= 0
  claim every milliliters: Int {
    if could_show(shown, slack, tolerance, milliliters) { result.allows(milliliters) }
  }

  // It's no wider than it has to be, but for rounding to liters.
  claim (result.least + 1) * (1000 + tolerance.units) > (shown - slack) * 1000
  claim result.most is some(most) and (most - 1) * (1000 - tolerance.units) < (shown + slack) * 1000

  Flow {
    least: max(shown - slack, 0) * 1000 / (1000 + tolerance.units),
    most: ((shown + slack) * 1000).ceil_div(1000 - tolerance.units),
  }
}

expect measured(10_000, 0, 5) == Flow { least: 9_523, most: 10_527 }
expect measured(0, 1_000, 0) == Flow { least: 0, most: 1_000 }
