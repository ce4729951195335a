// What caretakers write down.
import json { Json }
import sql { Row }
import ./plumbing { Liters }
import ./spans { Span }

pub type Percent = Decimal(1)

// How far a measured amount may be from the true one, as a part of the true one.
pub type Tolerance = Percent where 0 <= it <= 50

// What a household meter may be off by at a low flow.
pub const usual_tolerance: Tolerance = 5

pub type Pesos = Decimal(2)
pub type Bill = Pesos where 0 <= it <= 10_000_000

// How deep the water is by a stick, to the nearest centimeter.
pub type Centimeters = Int where 0 <= it <= 2_000

// Centimeters are kept as they are, so that their liters follow a tank that's corrected.
pub type Figure = liters(Liters) | cm(Centimeters)

pub data Level { id: Int, tank_id: Int, at: Span, figure: Figure }

pub data Delivery {
  id: Int,
  tank_id: Int,
  at: Span,
  liters: Liters,
  tolerance_percent: Tolerance,
  bill: Bill,
  receipt: Text?,
}

pub Delivery is Json, Row

// A truck's single time may be when it came or when it left.
pub const time_to_unload = 1h

// When its water may have gone into the tank. It's shown and billed by `at`.
pub fn Delivery.unloading(self) -> Span {
  if not @at.is_instant() { return @at }
  Span { earliest: @at.earliest - time_to_unload, latest: @at.latest + time_to_unload }
}
