// The routes by which caretakers enter tank levels and truck deliveries.
import error
import json { Json }
import sql { Row }
import unicode
import server/db { Page, Tx }
import server/http { Created }
import server/verbs { Verbs }
import ./access { Caretaker, Records }
import ./api { Added, Name, Paging }
import ./entries { Bill, Centimeters, Delivery, Figure, Level, Tolerance }
import ./plumbing { Liters, Tank }
import ./spans { Span }
import ./tank_rules

pub fn add_routes(edit router: http.Router<Text>) {
  router.query("GET /buildings/:building/tanks/:id/levels", list_levels)
  router.change("POST /buildings/:building/tanks/:id/levels", add_level)
  router.change("DELETE /buildings/:building/levels/:id", remove_level)
  router.query("GET /buildings/:building/tanks/:id/deliveries", list_deliveries)
  router.change("POST /buildings/:building/tanks/:id/deliveries", add_delivery)
  router.change("DELETE /buildings/:building/deliveries/:id", remove_delivery)
}

fn find_tank(caretaker: Caretaker, edit tx: Tx, id: Int) -> Tank {
  error.found(tx.find<Tank>(caretaker.records().tanks(), id))
}

// It has only the figure that was entered.
data LevelRow is Row { id: Int, tank_id: Int, at: Span, liters: Liters?, cm: Centimeters? }

fn LevelRow.level(self) -> Level {
  figure = one_figure(@liters, @cm) else panic("the table checks that a level has one figure")
  Level { id: @id, tank_id: @tank_id, at: @at, figure }
}

fn one_figure(liters: Liters?, cm: Centimeters?) -> Figure? {
  match (liters, cm) {
    (some(entered), none) => Figure.liters(entered)
    (none, some(entered)) => Figure.cm(entered)
    else => none
  }
}

// Returns the levels that are surely within the period, in order of time.
pub fn load_levels(edit tx: Tx, records: Records, period: Span) -> List<Level> {
  tx.all<LevelRow>("""
    select * from {records.levels()}
    where earliest between {period.earliest} and {period.latest} and latest <= {period.latest}
    order by earliest, latest
    """)
    .map(row => row.level())
}

data Listed { id: Int, tank_id: Int, at: Span, liters: Int, cm: Centimeters? }
Listed is Json { writes_null = true }

fn listed(row: LevelRow, tank: Tank) -> Listed {
  claim result.cm == row.cm and if row.liters is some(liters) { result.liters == liters }

  // Centimeters are the nearest whole liters, and a half goes up.
  claim if row.cm is some(cm) {
    tank.depth_cm is some(depth)
      and -depth < 2 * (result.liters * depth - tank.capacity_liters * cm) <= depth
  }

  liters = match row.level().figure {
    :liters(entered) => Int(entered)
    :cm(cm) => (2 * tank.capacity_liters * cm + tank.depth()) / (2 * tank.depth())
  }

  Listed { id: row.id, tank_id: row.tank_id, at: row.at, liters, cm: row.cm }
}

fn list_levels(caretaker: Caretaker, edit tx: Tx, id: Int, paging: Paging) -> Page<Listed> {
  tank = find_tank(caretaker, edit tx, id)
  levels = caretaker.records().levels().where("tank_id = {tank.id}")
  page = tx.page<LevelRow>(levels, "earliest desc, id desc", paging.page())
  Page { items: page.items.map(row => listed(row, tank)), next: page.next }
}

data NewLevel is Json { at: Text, liters: Liters?, cm: Centimeters? }

fn add_level(caretaker: Caretaker, edit tx: Tx, id: Int, new: NewLevel) -> Created<Added> {
  figure = one_figure(new.liters, new.cm)
    else fail api.invalid("liters", "give either this or cm, and not both")
  tank = find_tank(caretaker, edit tx, id)
  at = api.entry_time(new.at)
  tank_rules.check_fits(figure, tank)
  tank_rules.check_within_days(at, tank)

  (levels, month) = (caretaker.levels(), api.month_of(at))
  api.check_room(
    edit tx,
    """
      select count(*) from {levels}
      where tank_id = {tank.id} and earliest >= {month.earliest} and earliest < {month.latest}
      """,
    api.max_entries_a_month,
  )
  api.insert(edit tx, """
    insert into {levels} (tank_id, earliest, latest, liters, cm)
    values ({tank.id}, {at.earliest}, {at.latest}, {new.liters}, {new.cm}) returning id
    """)
}

fn remove_level(caretaker: Caretaker, edit tx: Tx, id: Int) {
  tx.must_change("delete from {caretaker.levels()} where id = {id}")
}

fn list_deliveries(caretaker: Caretaker, edit tx: Tx, id: Int, paging: Paging) -> Page<Delivery> {
  tank = find_tank(caretaker, edit tx, id)
  deliveries = caretaker.records().deliveries().where("tank_id = {tank.id}")
  tx.page<Delivery>(deliveries, "earliest desc, id desc", paging.page())
}

data NewDelivery is Json {
  at: Text,
  liters: Liters,
  tolerance_percent: Tolerance = entries.usual_tolerance,
  bill: Bill,
  receipt: Name?,
}

fn add_delivery(caretaker: Caretaker, edit tx: Tx, id: Int, new: NewDelivery) -> Created<Added> {
  tank = find_tank(caretaker, edit tx, id)
  at = api.entry_time(new.at)
  if new.liters == 0 { fail api.invalid("liters", "must be at least 1") }
  tank_rules.check_within_days(at, tank)
  if new.receipt is some(receipt) { check_receipt_is_new(caretaker, edit tx, receipt) }

  (deliveries, month) = (caretaker.deliveries(), api.month_of(at))
  api.check_room(
    edit tx,
    """
      select count(*) from {deliveries} where earliest >= {month.earliest} and earliest < {month.latest}
      """,
    api.max_deliveries_a_month,
  )
  api.insert(edit tx, """
    insert into {deliveries} (tank_id, earliest, latest, liters, tolerance_percent, bill, receipt)
    values ({tank.id}, {at.earliest}, {at.latest}, {new.liters}, {new.tolerance_percent},
      {new.bill}, {new.receipt})
    returning id
    """)
}

// The table's unique key only refuses the very same spelling.
fn check_receipt_is_new(caretaker: Caretaker, edit tx: Tx, receipt: Str) {
  key = unicode.name_key(receipt)
  entered = tx.all<Text>("select receipt from {caretaker.deliveries()} where receipt is not null")
  if entered.any(other => unicode.name_key(other) == key) {
    fail error.conflict("That receipt has already been entered.", "receipt_entered")
  }
}

fn remove_delivery(caretaker: Caretaker, edit tx: Tx, id: Int) {
  tx.must_change("delete from {caretaker.deliveries()} where id = {id}")
}
