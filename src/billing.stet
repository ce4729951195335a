// The routes that show who pays what for a month's trucks.
import json { Json }
import time { YearMonth }
import server/db
import server/http
import server/verbs { Verbs }
import ./access { Caretaker, Records, Resident }
import ./api
import ./entries { Pesos }
import ./loading
import ./shares { Drawn, Split }
import ./spans { Span }

pub fn add_routes(edit router: http.Router<Text>) {
  router.with(loading.limits, group => {
    group.read("GET /buildings/:building/shares", show_shares)
    group.read("GET /buildings/:building/my-share", show_own_share)
  })
}

// It's this month unless another is given.
data InMonth is http.Query { month: YearMonth? }

data MonthShares is Json {
  month: YearMonth,
  is_provisional: Bool,
  building_liters: Int,
  drawn: List<Drawn>,
  trucks: List<Split>,
}

fn month_shares(records: Records, request: http.Request, wanted: InMonth) -> MonthShares {
  now = Clock.now()
  month = wanted.month else spans.date_at(now).year_month()
  period = spans.month(month) else fail api.invalid("month", "is out of range")
  book = db.snapshot(tx => loading.logbook(edit tx, records, period))

  request.compute(() => {
    usage = shares.usage(book)
    MonthShares {
      month,
      is_provisional: now < period.latest or shares.awaits_readings(book),
      building_liters: usage.whole_liters,
      drawn: usage.apartments,
      trucks: shares.trucks(book).map(truck => shares.split(truck, usage)),
    }
  })
}

fn show_shares(caretaker: Caretaker, request: http.Request, wanted: InMonth) -> MonthShares {
  month_shares(caretaker.records(), request, wanted)
}

data OwnTruck { at: Span, load_liters: Int, bill: Pesos, liters: Int, pesos: Pesos }

// This leaves out the common share, since in a small building that gives a neighbor's away.
data OwnShare is Json {
  month: YearMonth,
  is_provisional: Bool,
  apartment: Text,
  building_liters: Int,
  drawn_liters: Int,
  liters: Int,
  pesos: Pesos,
  trucks: List<OwnTruck>,
}

fn show_own_share(resident: Resident, request: http.Request, wanted: InMonth) -> OwnShare {
  all = month_shares(resident.records_for_share(), request, wanted)

  own = all.drawn.find_where(drawn => drawn.apartment_id == resident.apartment_id)
    else panic("a foreign key keeps a resident's apartment")
  trucks = all.trucks.map(truck => OwnTruck {
    at: truck.delivery.at,
    load_liters: truck.delivery.liters,
    bill: truck.delivery.bill,
    liters: truck.apartments[own].liters,
    pesos: truck.apartments[own].pesos,
  })

  OwnShare {
    month: all.month,
    is_provisional: all.is_provisional,
    apartment: all.drawn[own].name,
    building_liters: all.building_liters,
    drawn_liters: all.drawn[own].liters,
    liters: trucks.sum(truck => truck.liters),
    pesos: trucks.sum(truck => truck.pesos),
    trucks,
  }
}
