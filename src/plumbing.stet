// How a building's water runs. A section is a part that's balanced by itself, such as a cistern,
// the rooftop or a riser. It may have tanks, and pipes lead into it and out of it.
import json { Json }
import sql { Row }
import time { Date }
import ./spans { Span }

// An amount that a tank or a truck can hold.
pub type Liters = Int where 0 <= it <= 100_000_000

// How deep a tank's water is when it's full, in centimeters.
pub type Depth = Int where 1 <= it <= 2_000

pub data Section { id: Int, name: Text }
pub Section is Json, Row

// A level that's read from it may be off by `tolerance_liters`, either way.
pub data Tank {
  id: Int,
  name: Text,
  section_id: Int,
  capacity_liters: Liters,
  tolerance_liters: Liters,
  depth_cm: Depth? = none,  // Only for one with straight sides.
  first_day: Date? = none,
  last_day: Date? = none,
}

pub Tank is Json {
  writes_null = true
  first_day as "from"
  last_day as "until"
}

pub Tank is Row

// When it was in use, from the start of its first day to the end of its last.
pub fn Tank.days(self) -> Span {
  Span {
    earliest: @first_day.map(day => whole(day).earliest) else spans.all_time.earliest,
    latest: @last_day.map(day => whole(day).latest) else spans.all_time.latest,
  }
}

fn whole(day: Date) -> Span {
  spans.days(day, day) else panic("a tank's days are in the calendar")
}

// Only for one that has a level in centimeters.
pub fn Tank.depth(self) -> Depth {
  @depth_cm else panic("a tank keeps a depth while it has a level in centimeters")
}

// Water runs one way. It comes from a section, or else from the mains. It goes to a section or an
// apartment, or else to common use, such as a garden tap.
pub data Pipe {
  id: Int,
  name: Text,
  from_section_id: Int?,
  to_section_id: Int?,
  to_apartment_id: Int?,
}

pub Pipe is Json, Row

pub data Apartment { id: Int, name: Text }
pub Apartment is Json, Row

pub data Plumbing {
  sections: List<Section>,
  tanks: List<Tank>,
  pipes: List<Pipe>,
  apartments: List<Apartment>,
}

pub Plumbing is Json
