// The routes by which caretakers enter meter readings, and fit or replace meters.
import error
import json { Json }
import sql { Row }
import server/db { Page, Tx }
import server/http { Created }
import server/verbs { Verbs }
import ./access { Caretaker, Records }
import ./api { Added, Paging }
import ./entries { Tolerance }
import ./meters { Dial, DialStep, Fault, Fitting, Meter, Reading, Serial }
import ./plumbing { Pipe }
import ./shutoff_entries
import ./spans { Span }

const max_meters_a_pipe = 20

pub fn add_routes(edit router: http.Router<Text>) {
  router.query("GET /buildings/:building/pipes/:id/readings", list_readings)
  router.change("POST /buildings/:building/pipes/:id/readings", add_reading)
  router.change("PUT /buildings/:building/readings/:id", correct_reading)
  router.change("DELETE /buildings/:building/readings/:id", remove_reading)
}

// A reading's columns. Those of a fitting are null unless a meter was fitted then.
data Columns is Row {
  pipe_id: Int,
  at: Span,
  liters: Dial,
  serial: Serial?,
  rolls_over_at_liters: DialStep?,
  resolution_liters: DialStep?,
  tolerance_percent: Tolerance?,
  old_meter_liters: Dial?,
}

data Stored is Row { id: Int, columns: Columns }

fn Columns.fitting(self) -> Fitting? {
  meter = Meter {
    serial: try @serial,
    rolls_over_at_liters: try @rolls_over_at_liters,
    resolution_liters: try @resolution_liters,
    tolerance_percent: try @tolerance_percent,
  }

  Fitting { meter, old_meter_liters: @old_meter_liters }
}

fn Stored.reading(self) -> Reading {
  Reading { id: @id, at: @columns.at, liters: @columns.liters, fitting: @columns.fitting() }
}

// Returns each pipe's readings in order, from the last before the period to the first after it. Its
// other fittings come too, since they say which meter those are of. With those, its last two other
// readings are enough for its last step.
pub fn load(
  edit tx: Tx,
  records: Records,
  period: Span,
  with_last_step: Bool,
) -> Map<Int, List<Reading>> {
  (readings, latest) = (records.readings(), if with_last_step { 2 } else { 0 })
  rows = tx.all<Stored>("""
    with reach as materialized (
      select pipe.id,
        coalesce((select max(r.earliest) from {readings} r where r.pipe_id = pipe.id
          and r.earliest <= {period.earliest} and r.latest <= {period.earliest}), '-infinity') as first,
        coalesce((select min(r.earliest) from {readings} r where r.pipe_id = pipe.id
          and r.earliest >= {period.latest}), 'infinity') as last
      from {records.pipes()})
    select r.* from reach join {readings} r on r.pipe_id = reach.id
    where r.earliest between reach.first and reach.last and r.serial is null
    union all
    select r.* from reach cross join lateral (
      select * from {readings} r where r.pipe_id = reach.id and r.serial is null
      order by r.earliest desc, r.latest desc limit {latest}) r
    where r.earliest not between reach.first and reach.last
    union all
    select r.* from {readings} r where r.serial is not null
    order by pipe_id, earliest, latest
    """)

  var by_pipe = Map<Int, List<Reading>>()
  for row in rows {
    by_pipe.get_or_insert(row.columns.pipe_id, []).push(row.reading())
  }

  by_pipe
}

data Readings is Json { items: List<Reading>, next: Text? }

fn list_readings(caretaker: Caretaker, edit tx: Tx, id: Int, paging: Paging) -> Readings {
  pipe = error.found(tx.find<Pipe>(caretaker.records().pipes(), id))
  rows = caretaker.records().readings().where("pipe_id = {pipe.id}")
  page = tx.page<Stored>(rows, "earliest desc, id desc", paging.page())
  Readings { items: page.items.map(row => row.reading()), next: page.next }
}

data NewReading is Json { at: Text, liters: Dial, fitting: Fitting?, rolled_over: Bool = false }

fn NewReading.columns(self, pipe_id: Int) -> Columns {
  Columns {
    pipe_id,
    at: api.entry_time(@at),
    liters: @liters,
    serial: @fitting?.meter.serial,
    rolls_over_at_liters: @fitting?.meter.rolls_over_at_liters,
    resolution_liters: @fitting?.meter.resolution_liters,
    tolerance_percent: @fitting?.meter.tolerance_percent,
    old_meter_liters: @fitting?.old_meter_liters,
  }
}

fn add_reading(caretaker: Caretaker, edit tx: Tx, id: Int, new: NewReading) -> Created<Added> {
  pipe = error.found(tx.find<Pipe>(caretaker.records().pipes(), id))
  row = new.columns(pipe.id)
  check_change(caretaker, edit tx, pipe.id, none, Stored { id: 0, columns: row }, new.rolled_over)
  added = api.insert(edit tx, """
    insert into {caretaker.readings()} (pipe_id, earliest, latest, liters, serial,
      rolls_over_at_liters, resolution_liters, tolerance_percent, old_meter_liters)
    values ({row.pipe_id}, {row.at.earliest}, {row.at.latest}, {row.liters}, {row.serial},
      {row.rolls_over_at_liters}, {row.resolution_liters}, {row.tolerance_percent},
      {row.old_meter_liters})
    returning id
    """)
  check_stood_still(edit tx, caretaker.records(), pipe.id)
  added
}

fn correct_reading(caretaker: Caretaker, edit tx: Tx, id: Int, new: NewReading) {
  before = error.found(tx.find<Stored>(caretaker.readings(), id))
  after = Stored { id, columns: new.columns(before.columns.pipe_id) }
  check_change(caretaker, edit tx, before.columns.pipe_id, id, after, new.rolled_over)
  tx.save(caretaker.readings(), before, after)
  check_stood_still(edit tx, caretaker.records(), before.columns.pipe_id)
}

fn remove_reading(caretaker: Caretaker, edit tx: Tx, id: Int) {
  removed = error.found(tx.find<Stored>(caretaker.readings(), id))
  check_change(caretaker, edit tx, removed.columns.pipe_id, id, none, rolled_over: false)
  tx.delete(caretaker.readings(), removed)
  check_stood_still(edit tx, caretaker.records(), removed.columns.pipe_id)
}

// Every change to a pipe's readings comes through here, so the stored ones always have a history.
fn check_change(
  caretaker: Caretaker,
  edit tx: Tx,
  pipe_id: Int,
  removed_id: Int?,
  added: Stored?,
  rolled_over: Bool,
) {
  before = tx.all<Stored>(
    "select * from {caretaker.readings()} where pipe_id = {pipe_id} order by earliest, latest"
  ).map(row => row.reading())

  var after = before.filter(reading => some(reading.id) != removed_id)
  if added is some(row) {
    after.push(row.reading())
    after.sort_by(reading => reading.order())
    check_quotas(after, api.month_of(row.columns.at))
  }

  meters.check_change(before, after, rolled_over) catch fault { fail refusal(fault) }
  if rolled_over and added is some(row) {
    meters.check_rollover(after, row.reading()) catch fault { fail refusal(fault) }
  }
}

// Checks the pipe's meters against those of its shut times that reach into `changed`. Call this
// after the write, so that its refusals come first. Failing undoes it.
pub fn check_stood_still(
  edit tx: Tx,
  records: Records,
  pipe_id: Int,
  changed: Span = spans.all_time,
) {
  shut = shutoff_entries.shut_times(edit tx, records, pipe_id)
  times = shut.times.filter(time => time.overlaps(changed))
  (first, last) = (times.first() else return, times.last() else return)

  // The other fittings come too, since they say which meter those readings are of.
  readings = tx.all<Stored>("""
    select * from {records.readings()}
    where pipe_id = {pipe_id}
      and (serial is not null or earliest between {first.earliest} and {last.latest})
    order by earliest, latest
    """)
    .map(row => row.reading())
  history = meters.history(readings) catch _ {
    panic("each change to a pipe's readings is checked")
  }

  if history.runs.any(run => run.ran_while(shut)) {
    fail error.conflict("A meter would have run while its pipe was shut.", "ran_while_shut")
  }
}

fn check_quotas(readings: [Reading], month: Span) {
  if readings.count(reading => month.has(reading.at.earliest)) > api.max_entries_a_month
      or readings.count(reading => reading.fitting is not none) > max_meters_a_pipe {
    fail api.over_quota()
  }
}

fn refusal(fault: Fault) -> error.Error {
  match fault {
    :no_meter => error.conflict("That leaves a reading with no meter fitted before it.", "no_meter")
    :beyond_dial => error.conflict("That's more than the meter's dial can show.", "beyond_dial")
    :order_unknown => error.conflict(
      "The pipe has another reading then. Give times that put them in order.",
      "order_unknown",
    )
    :runs_backward => error.conflict(
      "The meter would run backward. If its dial passed zero, send rolled_over.",
      "runs_backward",
    )
    :no_rollover => error.conflict(
      "The dial doesn't fall before this reading or after it. Enter a whole turn as a meter replaced unread.",
      "no_rollover",
    )
  }
}
