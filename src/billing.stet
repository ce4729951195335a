// The routes that show who pays what for a month's trucks.
import json { Json }
import time { YearMonth }
import server/db
import server/http
import server/verbs { Verbs }
import ./access { Caretaker, Records, Resident }
import ./api
import ./entries { Delivery, Pesos }
import ./loading
import ./provisional { Month }
import ./share_terms
import ./shares { Share, Split }
import ./spans { Span }
import ./water_use { Drawn }

pub fn add_routes(edit router: http.Router<Text>) {
  router.with(loading.limits, group => {
    group.read("GET /buildings/:building/shares", show_shares)
    group.read("GET /buildings/:building/my-share", show_own_share)
  })
}

// It's this month unless another is given.
data InMonth is http.Query { month: YearMonth? }

fn InMonth.load(self, records: Records) -> Month {
  now = Clock.now()
  which = @month else spans.date_at(now).year_month()
  period = spans.month(which) else fail api.invalid("month", "is out of range")
  book = db.snapshot(tx => loading.logbook_for_shares(edit tx, records, period))
  Month { which, is_over: now >= period.latest, book }
}

pub data MonthShares is Json {
  month: YearMonth,
  is_provisional: Bool,
  mains_uncounted: Bool,
  building_liters: Int,
  drawn: List<Drawn>,
  trucks: List<Split>,
}

fn show_shares(caretaker: Caretaker, request: http.Request, wanted: InMonth) -> MonthShares {
  month = wanted.load(caretaker.records())
  request.compute(() => {
    usage = water_use.usage(month.book)
    MonthShares {
      month: month.which,
      is_provisional: month.is_provisional(),
      mains_uncounted: water_use.are_mains_uncounted(month.book),
      building_liters: usage.whole_liters,
      drawn: usage.apartments,
      trucks: water_use.trucks(month.book).map(truck => shares.split(truck, usage)),
    }
  })
}

data OwnTruck { at: Span, load_liters: Int, bill: Pesos, liters: Int, pesos: Pesos }

// This leaves out the common share, since in a small building that gives a neighbor's away.
data OwnShare is Json {
  month: YearMonth,
  is_provisional: Bool,
  mains_uncounted: Bool,
  apartment: Text,
  building_liters: Int,
  drawn_liters: Int,
  liters: Int,
  pesos: Pesos,
  trucks: List<OwnTruck>,
}

fn show_own_share(resident: Resident, request: http.Request, wanted: InMonth) -> OwnShare {
  month = wanted.load(resident.records_for_share())
  request.compute(() => own_share(month, resident.apartment_id))
}

fn own_share(month: Month, apartment_id: Int) -> OwnShare {
  // It's their own use, and their part of each of the month's trucks, by the rule that `split`
  // keeps.
  claim any drawn in water_use.usage(month.book).apartments {
    drawn.apartment_id == apartment_id and drawn.liters == result.drawn_liters
  }

  claim result.building_liters == water_use.usage(month.book).whole_liters
  claim result.trucks.size == water_use.trucks(month.book).size
  claim every at, truck in result.trucks {
    truck.bill == water_use.trucks(month.book)[at].bill
      and share_terms.is_part(
        truck.pesos.units, truck.bill.units, result.drawn_liters, result.building_liters,
      )
  }

  usage = water_use.usage(month.book)
  own = usage.of(apartment_id) else panic("a foreign key keeps a resident's apartment")
  trucks = own_trucks(water_use.trucks(month.book), own, usage.whole_liters)
  OwnShare {
    month: month.which,
    is_provisional: month.is_provisional(),
    mains_uncounted: water_use.are_mains_uncounted(month.book),
    apartment: own.name,
    building_liters: usage.whole_liters,
    drawn_liters: own.liters,
    liters: trucks.sum(truck => truck.liters),
    pesos: trucks.sum(truck => truck.pesos),
    trucks,
  }
}

fn own_trucks(trucks: [Delivery], own: Drawn, whole_liters: Int) -> List<OwnTruck> {
  trucks.map(truck => {
    Share { liters, pesos, .. } = shares.share_of(truck, own, whole_liters)
    OwnTruck { at: truck.at, load_liters: truck.liters, bill: truck.bill, liters, pesos }
  })
}

// All that a resident's reply depends on. The neighbors' readings only reach it through the
// building's total, and through whether any are awaited or in doubt.
pub proof fn shows_no_neighbor(a: Month, b: Month, apartment_id: Int) {
  require a.which == b.which and a.is_provisional() == b.is_provisional()
  require water_use.are_mains_uncounted(a.book) == water_use.are_mains_uncounted(b.book)
  require water_use.trucks(a.book) == water_use.trucks(b.book)
  require water_use.usage(a.book).of(apartment_id) == water_use.usage(b.book).of(apartment_id)
  require water_use.usage(a.book).whole_liters == water_use.usage(b.book).whole_liters
  claim if own_share(a, apartment_id) returns first {
    if own_share(b, apartment_id) returns second { first == second }
  }
}
