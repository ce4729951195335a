// How a building's water runs. A section is a part that's balanced by itself, such as a cistern,
// the rooftop or a riser. It may have tanks, and pipes lead into it and out of it.
import json { Json }
import sql { Row }

// An amount that a tank or a truck can hold.
pub type Liters = Int where 0 <= it <= 100_000_000

// How deep a tank's water is when it's full, in centimeters.
pub type Depth = Int where 1 <= it <= 2_000

pub data Section { id: Int, name: Text }
pub Section is Json, Row

// A level that's read from it may be off by `tolerance_liters`, either way.
pub data Tank {
  id: Int,
  name: Text,
  section_id: Int,
  capacity_liters: Liters,
  tolerance_liters: Liters,
  depth_cm: Depth? = none,  // Only for one with straight sides.
}

pub Tank is Json { writes_null = true }
pub Tank is Row

// Only for one that has a level in centimeters.
pub fn Tank.depth(self) -> Depth {
  @depth_cm else panic("a tank keeps a depth while it has a level in centimeters")
}

// Water runs one way. It comes from a section, or else from the mains. It goes to a section or an
// apartment, or else to common use, such as a garden tap.
pub data Pipe {
  id: Int,
  name: Text,
  from_section_id: Int?,
  to_section_id: Int?,
  to_apartment_id: Int?,
}

pub Pipe is Json, Row

pub data Apartment { id: Int, name: Text }
pub Apartment is Json, Row

pub data Plumbing {
  sections: List<Section>,
  tanks: List<Tank>,
  pipes: List<Pipe>,
  apartments: List<Apartment>,
}

pub Plumbing is Json
