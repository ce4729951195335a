// What may really have happened in a building, given its logbook. The claims are stated in these
// terms, which are never run, and which share nothing with the code that works out the bounds.
import ./entries { Level }
import ./plumbing { Tank }
import ./spans { Span }

// The milliliters that the tanks really held at one moment, by their ids.
pub data Held { in_tanks: Map<Int, Int> }

pub spec fn Held.by(self, tank: Tank) -> Int { @in_tanks.get(tank.id) else 0 }

// Whether the tanks could have held this much at the moment when these levels were read.
pub spec fn Held.fits(self, tanks: [Tank], read: [Level]) -> Bool {
  every tank in tanks {
    0 <= @by(tank) <= tank.capacity_liters * 1000 and every level in read {
      if level.tank_id == tank.id {
        (@by(tank) - level.liters * 1000).abs() <= tank.tolerance_liters * 1000
      }
    }
  }
}

// Whether there's a moment in `at` at which all of these levels, if there are any, were read.
pub spec fn were_read_together(read: [Level], at: Span, entered: [Level]) -> Bool {
  (read.size <= 1 or at.earliest == at.latest)
    and every level in read { entered.has(level) and level.at == at }
}
