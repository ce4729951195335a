// Divides each truck among the apartments, by how much of the month's water each of them drew.
import json { Json }
import ./entries { Delivery, Pesos }
import ./share_terms { is_part }
import ./water_use { Drawn, Usage }

pub data Share { apartment_id: Int, liters: Int, pesos: Pesos }
pub data CommonShare { liters: Int, pesos: Pesos }
pub data Split { delivery: Delivery, apartments: List<Share>, common: CommonShare }
pub Split is Json

// Each apartment's part is rounded down, so equal use costs the same, and the building takes the
// rest.
pub fn split(take delivery: Delivery, month: Usage) -> Split {
  claim result.delivery == delivery and result.apartments.size == month.apartments.size

  // The shares add up exactly to the bill, and to the load.
  claim result.apartments.sum(share => share.pesos.units) + result.common.pesos.units
    == delivery.bill.units
  claim result.apartments.sum(share => share.liters) + result.common.liters == delivery.liters

  // Nobody is paid for taking water.
  claim result.common.pesos >= 0 and result.common.liters >= 0
  claim every share in result.apartments { share.pesos >= 0 and share.liters >= 0 }

  // An apartment pays for its own part of the water, to within a centavo, and never for more.
  claim every at, share in result.apartments {
    drawn = month.apartments[at]
    share.apartment_id == drawn.apartment_id
      and is_part(share.pesos.units, delivery.bill.units, drawn.liters, month.whole_liters)
      and is_part(share.liters, delivery.liters, drawn.liters, month.whole_liters)
  }

  var apartments = List<Share>()
  for at, drawn in month.apartments {
    invariant apartments.sum(share => share.pesos.units) * month.whole_liters
      <= delivery.bill.units * month.apartments[..at].sum(each => each.liters)
    invariant apartments.sum(share => share.liters) * month.whole_liters
      <= delivery.liters * month.apartments[..at].sum(each => each.liters)

    apartments.push(share_of(delivery, drawn, month.whole_liters))
  }

  // The apartments drew no more than the whole, so their parts fit in the truck. With no water at
  // all, each part is nothing.
  prove if month.whole_liters == 0 {
    every drawn in month.apartments { drawn.liters == 0 }
  }

  prove apartments.sum(share => share.liters) <= delivery.liters by {
    cases month.whole_liters == 0
  }

  prove apartments.sum(share => share.pesos.units) <= delivery.bill.units by {
    cases month.whole_liters == 0
  }

  common = CommonShare {
    liters: delivery.liters - apartments.sum(share => share.liters),
    pesos: Pesos.units(delivery.bill.units - apartments.sum(share => share.pesos.units)),
  }

  Split { delivery, apartments, common }
}

pub fn share_of(delivery: Delivery, drawn: Drawn, whole_liters: Int) -> Share {
  Share {
    apartment_id: drawn.apartment_id,
    liters: part_of(delivery.liters, drawn.liters, whole_liters),
    pesos: Pesos.units(part_of(delivery.bill.units, drawn.liters, whole_liters)),
  }
}

fn part_of(amount: Int, part: Int, whole: Int) -> Int {
  require amount >= 0, 0 <= part <= whole
  claim result >= 0 and is_part(result, amount, part, whole)

  if part == 0 { return 0 }
  amount.mul_div(part, whole, :floor) else panic("a part is no more than the whole")
}
