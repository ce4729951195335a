// The routes that show who pays what for a month's trucks.
import json { Json }
import time { YearMonth }
import server/db
import server/http
import server/verbs { Verbs }
import ./access { Caretaker, Records, Resident }
import ./api
import ./entries { Delivery, Pesos }
import ./loading
import ./logbook { Logbook }
import ./shares { Drawn, Share, Split }
import ./spans { Span }

pub fn add_routes(edit router: http.Router<Text>) {
  router.with(loading.limits, group => {
    group.read("GET /buildings/:building/shares", show_shares)
    group.read("GET /buildings/:building/my-share", show_own_share)
  })
}

// It's this month unless another is given.
data InMonth is http.Query { month: YearMonth? }

data Month { which: YearMonth, is_over: Bool, book: Logbook }

fn InMonth.load(self, records: Records) -> Month {
  now = Clock.now()
  which = @month else spans.date_at(now).year_month()
  period = spans.month(which) else fail api.invalid("month", "is out of range")
  book = db.snapshot(tx => loading.logbook(edit tx, records, period, with_last_steps: true))
  Month { which, is_over: now >= period.latest, book }
}

fn Month.is_provisional(self) -> Bool {
  // No final bill rests on far more water than the building could have had.
  claim result
    or shares.are_mains_uncounted(@book)
    or shares.usage(@book).whole_liters <= shares.most_believable(@book)

  not @is_over
    or shares.awaits_readings(@book)
    or shares.is_overdrawn(@book)
    or shares.doubts_a_shutoff(@book)
}

pub data MonthShares is Json {
  month: YearMonth,
  is_provisional: Bool,
  mains_uncounted: Bool,
  building_liters: Int,
  drawn: List<Drawn>,
  trucks: List<Split>,
}

fn show_shares(caretaker: Caretaker, request: http.Request, wanted: InMonth) -> MonthShares {
  month = wanted.load(caretaker.records())
  request.compute(() => {
    usage = shares.usage(month.book)
    MonthShares {
      month: month.which,
      is_provisional: month.is_provisional(),
      mains_uncounted: shares.are_mains_uncounted(month.book),
      building_liters: usage.whole_liters,
      drawn: usage.apartments,
      trucks: shares.trucks(month.book).map(truck => shares.split(truck, usage)),
    }
  })
}

data OwnTruck { at: Span, load_liters: Int, bill: Pesos, liters: Int, pesos: Pesos }

// This leaves out the common share, since in a small building that gives a neighbor's away.
data OwnShare is Json {
  month: YearMonth,
  is_provisional: Bool,
  mains_uncounted: Bool,
  apartment: Text,
  building_liters: Int,
  drawn_liters: Int,
  liters: Int,
  pesos: Pesos,
  trucks: List<OwnTruck>,
}

fn show_own_share(resident: Resident, request: http.Request, wanted: InMonth) -> OwnShare {
  month = wanted.load(resident.records_for_share())
  request.compute(() => own_share(month, resident.apartment_id))
}

fn own_share(month: Month, apartment_id: Int) -> OwnShare {
  // It's their own use, and their part of each of the month's trucks, by the rule that `split`
  // keeps.
  claim any drawn in shares.usage(month.book).apartments {
    drawn.apartment_id == apartment_id and drawn.liters == result.drawn_liters
  }

  claim result.building_liters == shares.usage(month.book).whole_liters
  claim result.trucks.size == shares.trucks(month.book).size
  claim every at, truck in result.trucks {
    truck.bill == shares.trucks(month.book)[at].bill
      and shares.is_part(
        truck.pesos.units, truck.bill.units, result.drawn_liters, result.building_liters,
      )
  }

  usage = shares.usage(month.book)
  own = usage.of(apartment_id) else panic("a foreign key keeps a resident's apartment")
  trucks = own_trucks(shares.trucks(month.book), own, usage.whole_liters)
  OwnShare {
    month: month.which,
    is_provisional: month.is_provisional(),
    mains_uncounted: shares.are_mains_uncounted(month.book),
    apartment: own.name,
    building_liters: usage.whole_liters,
    drawn_liters: own.liters,
    liters: trucks.sum(truck => truck.liters),
    pesos: trucks.sum(truck => truck.pesos),
    trucks,
  }
}

fn own_trucks(trucks: [Delivery], own: Drawn, whole_liters: Int) -> List<OwnTruck> {
  trucks.map(truck => {
    Share { liters, pesos, .. } = shares.share_of(truck, own, whole_liters)
    OwnTruck { at: truck.at, load_liters: truck.liters, bill: truck.bill, liters, pesos }
  })
}

// All that a resident's reply depends on. The neighbors' readings only reach it through the
// building's total, and through whether any are awaited or in doubt.
pub proof fn shows_no_neighbor(a: Month, b: Month, apartment_id: Int) {
  require a.which == b.which and a.is_provisional() == b.is_provisional()
  require shares.are_mains_uncounted(a.book) == shares.are_mains_uncounted(b.book)
  require shares.trucks(a.book) == shares.trucks(b.book)
  require shares.usage(a.book).of(apartment_id) == shares.usage(b.book).of(apartment_id)
  require shares.usage(a.book).whole_liters == shares.usage(b.book).whole_liters
  claim if own_share(a, apartment_id) returns first {
    if own_share(b, apartment_id) returns second { first == second }
  }
}
