// The routes by which caretakers enter tank levels and truck deliveries.
import error
import json { Json }
import sql { Row }
import unicode
import server/db { Page, Tx }
import server/http { Created }
import server/verbs { Verbs }
import ./access { Caretaker, Records }
import ./api { Added, Name, Paging }
import ./entries { Bill, Delivery, Level, Tolerance }
import ./plumbing { Liters, Tank }
import ./spans { Span }

pub fn add_routes(edit router: http.Router<Text>) {
  router.query("GET /buildings/:building/tanks/:id/levels", list_levels)
  router.change("POST /buildings/:building/tanks/:id/levels", add_level)
  router.change("DELETE /buildings/:building/levels/:id", remove_level)
  router.query("GET /buildings/:building/tanks/:id/deliveries", list_deliveries)
  router.change("POST /buildings/:building/tanks/:id/deliveries", add_delivery)
  router.change("DELETE /buildings/:building/deliveries/:id", remove_delivery)
}

fn find_tank(caretaker: Caretaker, edit tx: Tx, id: Int) -> Tank {
  error.found(tx.find<Tank>(caretaker.records().tanks(), id))
}

data Stored is Json, Row { id: Int, tank_id: Int, at: Span, liters: Liters }

fn Stored.level(self) -> Level {
  Level { id: @id, tank_id: @tank_id, at: @at, figure: :liters(@liters) }
}

// Returns the levels that are surely within the period, in order of time.
pub fn load_levels(edit tx: Tx, records: Records, period: Span) -> List<Level> {
  tx.all<Stored>("""
    select * from {records.levels()}
    where earliest between {period.earliest} and {period.latest} and latest <= {period.latest}
    order by earliest, latest
    """)
    .map(row => row.level())
}

fn list_levels(caretaker: Caretaker, edit tx: Tx, id: Int, paging: Paging) -> Page<Stored> {
  tank = find_tank(caretaker, edit tx, id)
  levels = caretaker.records().levels().where("tank_id = {tank.id}")
  tx.page<Stored>(levels, "earliest desc, id desc", paging.page())
}

data NewLevel is Json { at: Text, liters: Liters }

fn add_level(caretaker: Caretaker, edit tx: Tx, id: Int, new: NewLevel) -> Created<Added> {
  tank = find_tank(caretaker, edit tx, id)
  at = api.entry_time(new.at)
  if new.liters > tank.capacity_liters { fail api.invalid("liters", "is more than the tank holds") }

  (levels, month) = (caretaker.levels(), api.month_of(at))
  api.check_room(
    edit tx,
    """
      select count(*) from {levels}
      where tank_id = {tank.id} and earliest >= {month.earliest} and earliest < {month.latest}
      """,
    api.max_entries_a_month,
  )
  api.insert(edit tx, """
    insert into {levels} (tank_id, earliest, latest, liters)
    values ({tank.id}, {at.earliest}, {at.latest}, {new.liters}) returning id
    """)
}

fn remove_level(caretaker: Caretaker, edit tx: Tx, id: Int) {
  tx.must_change("delete from {caretaker.levels()} where id = {id}")
}

fn list_deliveries(caretaker: Caretaker, edit tx: Tx, id: Int, paging: Paging) -> Page<Delivery> {
  tank = find_tank(caretaker, edit tx, id)
  deliveries = caretaker.records().deliveries().where("tank_id = {tank.id}")
  tx.page<Delivery>(deliveries, "earliest desc, id desc", paging.page())
}

data NewDelivery is Json {
  at: Text,
  liters: Liters,
  tolerance_percent: Tolerance = entries.usual_tolerance,
  bill: Bill,
  receipt: Name?,
}

fn add_delivery(caretaker: Caretaker, edit tx: Tx, id: Int, new: NewDelivery) -> Created<Added> {
  tank = find_tank(caretaker, edit tx, id)
  at = api.entry_time(new.at)
  if new.liters == 0 { fail api.invalid("liters", "must be at least 1") }
  if new.receipt is some(receipt) { check_receipt_is_new(caretaker, edit tx, receipt) }

  (deliveries, month) = (caretaker.deliveries(), api.month_of(at))
  api.check_room(
    edit tx,
    """
      select count(*) from {deliveries} where earliest >= {month.earliest} and earliest < {month.latest}
      """,
    api.max_deliveries_a_month,
  )
  api.insert(edit tx, """
    insert into {deliveries} (tank_id, earliest, latest, liters, tolerance_percent, bill, receipt)
    values ({tank.id}, {at.earliest}, {at.latest}, {new.liters}, {new.tolerance_percent},
      {new.bill}, {new.receipt})
    returning id
    """)
}

// The table's unique key only refuses the very same spelling.
fn check_receipt_is_new(caretaker: Caretaker, edit tx: Tx, receipt: Str) {
  key = unicode.name_key(receipt)
  entered = tx.all<Text>("select receipt from {caretaker.deliveries()} where receipt is not null")
  if entered.any(other => unicode.name_key(other) == key) {
    fail error.conflict("That receipt has already been entered.", "receipt_entered")
  }
}

fn remove_delivery(caretaker: Caretaker, edit tx: Tx, id: Int) {
  tx.must_change("delete from {caretaker.deliveries()} where id = {id}")
}
