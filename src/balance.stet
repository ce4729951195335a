// The rule that decides whether a part of a building can balance.
import json { Json }
import ./amounts { Flow, Range }

// What came in, went out and was added to the tanks, over one window of time.
pub data Balance { water_in: Flow, water_out: Flow, stored_change: Range }
pub Balance is Json

// Water that came in, and neither went out nor stayed. Below zero, more left than came in. An end
// is none if unmetered water leaves it open.
pub data Loss { least: Int?, most: Int? }
pub Loss is Json { writes_null = true }

// A surplus is water from nowhere, as when a truck wasn't entered or an inlet's meter is stuck.
pub type Kind = leak | surplus
pub Kind is Json

pub data Imbalance { kind: Kind, least_liters: Int }

// Whether these could be the true amounts, in milliliters.
pub spec fn Balance.allows(self, came: Int, went: Int, stayed: Int) -> Bool {
  @water_in.allows(came) and @water_out.allows(went) and @stored_change.allows(stayed)
}

pub fn Balance.loss(self) -> Loss {
  claim every came: Int, went: Int, stayed: Int {
    if @allows(came, went, stayed) {
      (if result.least is some(least) { least * 1000 <= came - went - stayed })
        and (if result.most is some(most) { came - went - stayed <= most * 1000 })
    }
  }

  Loss {
    least: @water_out.most.map(went => @water_in.least - went - @stored_change.most),
    most: @water_in.most.map(came => came - @water_out.least - @stored_change.least),
  }
}

pub fn Balance.imbalance(self) -> Imbalance? {
  // Nothing is reported if any amounts within the bounds would account for all of the water, and
  // what's reported is never overstated.
  claim every came: Int, went: Int, stayed: Int {
    if result is some(found) and @allows(came, went, stayed) {
      lost = came - went - stayed
      0 < found.least_liters * 1000 <= if found.kind is :leak { lost } else { -lost }
    }
  }

  // A leak is always reported if the least that came in is more than could have left or stayed.
  claim if @water_out.most is some(went) and @water_in.least > went + @stored_change.most {
    result is some(found) and found.kind is :leak
  }

  claim if @water_in.most is some(came) and came < @water_out.least + @stored_change.least {
    result is some(found) and found.kind is :surplus
  }

  loss = @loss()
  if loss.least is some(least) and least > 0 {
    return Imbalance { kind: :leak, least_liters: least }
  }

  if loss.most is some(most) and most < 0 {
    return Imbalance { kind: :surplus, least_liters: -most }
  }

  none
}

test "a loss is a leak only once it's more than the bounds explain" {
  (water_out, stored_change) = (Flow { least: 700, most: 900 }, Range { least: 50, most: 100 })
  found = [749, 750, 1_000, 1_001].map(came => {
    Balance { water_in: Flow { least: came, most: came }, water_out, stored_change }.imbalance()
  })

  expect found[0] == Imbalance { kind: :surplus, least_liters: 1 }
  expect found[1] is none and found[2] is none
  expect found[3] == Imbalance { kind: :leak, least_liters: 1 }
}
