// The routes by which caretakers enter meter readings, and fit or replace meters.
import error
import json { Json }
import server/db { Tx }
import server/http { Created }
import server/verbs { Verbs }
import ./access { Caretaker, Records }
import ./api { Added, Paging }
import ./meters { Dial, Fault, Fitting, Reading }
import ./plumbing { Pipe }
import ./reading_rows { Columns, ReadingRow }
import ./shutoff_rows
import ./spans { Span }

const max_meters_a_pipe = 20

pub fn add_routes(edit router: http.Router<Text>) {
  router.query("GET /buildings/:building/pipes/:id/readings", list_readings)
  router.change("POST /buildings/:building/pipes/:id/readings", add_reading)
  router.change("PUT /buildings/:building/readings/:id", correct_reading)
  router.change("DELETE /buildings/:building/readings/:id", remove_reading)
}

data Readings is Json { items: List<Reading>, next: Text? }

fn list_readings(caretaker: Caretaker, edit tx: Tx, id: Int, paging: Paging) -> Readings {
  pipe = error.found(tx.find<Pipe>(caretaker.records().pipes(), id))
  rows = caretaker.records().readings().where("pipe_id = {pipe.id}")
  page = tx.page<ReadingRow>(rows, "earliest desc, id desc", paging.page())
  Readings { items: page.items.map(row => row.reading()), next: page.next }
}

data NewReading is Json { at: Text, liters: Dial, fitting: Fitting?, rolled_over: Bool = false }

fn NewReading.columns(self, pipe_id: Int) -> Columns {
  Columns {
    pipe_id,
    at: api.entry_time(@at),
    liters: @liters,
    serial: @fitting?.meter.serial,
    rolls_over_at_liters: @fitting?.meter.rolls_over_at_liters,
    resolution_liters: @fitting?.meter.resolution_liters,
    tolerance_percent: @fitting?.meter.tolerance_percent,
    old_meter_liters: @fitting?.old_meter_liters,
  }
}

fn add_reading(caretaker: Caretaker, edit tx: Tx, id: Int, new: NewReading) -> Created<Added> {
  pipe = error.found(tx.find<Pipe>(caretaker.records().pipes(), id))
  row = new.columns(pipe.id)
  check_change(
    caretaker,
    edit tx,
    pipe.id,
    none,
    ReadingRow { id: 0, columns: row },
    new.rolled_over,
  )
  added = api.insert(edit tx, """
    insert into {caretaker.readings()} (pipe_id, earliest, latest, liters, serial,
      rolls_over_at_liters, resolution_liters, tolerance_percent, old_meter_liters)
    values ({row.pipe_id}, {row.at.earliest}, {row.at.latest}, {row.liters}, {row.serial},
      {row.rolls_over_at_liters}, {row.resolution_liters}, {row.tolerance_percent},
      {row.old_meter_liters})
    returning id
    """)
  check_stood_still(edit tx, caretaker.records(), pipe.id)
  added
}

fn correct_reading(caretaker: Caretaker, edit tx: Tx, id: Int, new: NewReading) {
  before = error.found(tx.find<ReadingRow>(caretaker.readings(), id))
  after = ReadingRow { id, columns: new.columns(before.columns.pipe_id) }
  check_change(caretaker, edit tx, before.columns.pipe_id, id, after, new.rolled_over)
  tx.save(caretaker.readings(), before, after)
  check_stood_still(edit tx, caretaker.records(), before.columns.pipe_id)
}

fn remove_reading(caretaker: Caretaker, edit tx: Tx, id: Int) {
  removed = error.found(tx.find<ReadingRow>(caretaker.readings(), id))
  check_change(caretaker, edit tx, removed.columns.pipe_id, id, none, rolled_over: false)
  tx.delete(caretaker.readings(), removed)
  check_stood_still(edit tx, caretaker.records(), removed.columns.pipe_id)
}

// Every change to a pipe's readings comes through here, so the stored ones always have a history.
fn check_change(
  caretaker: Caretaker,
  edit tx: Tx,
  pipe_id: Int,
  removed_id: Int?,
  added: ReadingRow?,
  rolled_over: Bool,
) {
  before = tx.all<ReadingRow>(
    "select * from {caretaker.readings()} where pipe_id = {pipe_id} order by earliest, latest"
  ).map(row => row.reading())

  var after = before.filter(reading => some(reading.id) != removed_id)
  if added is some(row) {
    after.push(row.reading())
    after.sort_by(reading => reading.order())
    check_quotas(after, api.month_of(row.columns.at))
  }

  meters.check_change(before, after, rolled_over) catch fault { fail refusal(fault) }
  if rolled_over and added is some(row) {
    meters.check_rollover(after, row.reading()) catch fault { fail refusal(fault) }
  }
}

// Checks the pipe's meters against those of its shut times that reach into `changed`. Call this
// after the write, so that its refusals come first. Failing undoes it.
pub fn check_stood_still(
  edit tx: Tx,
  records: Records,
  pipe_id: Int,
  changed: Span = spans.all_time,
) {
  shut = shutoff_rows.shut_times(edit tx, records, pipe_id)
  times = shut.times.filter(time => time.overlaps(changed))
  (first, last) = (times.first() else return, times.last() else return)

  during = Span { earliest: first.earliest, latest: last.latest }
  history = reading_rows.history_of(reading_rows.load_within(edit tx, records, pipe_id, during))
  if history.runs.any(run => run.ran_while(shut)) {
    fail error.conflict("A meter would have run while its pipe was shut.", "ran_while_shut")
  }
}

fn check_quotas(readings: [Reading], month: Span) {
  if readings.count(reading => month.has(reading.at.earliest)) > api.max_entries_a_month
      or readings.count(reading => reading.fitting is not none) > max_meters_a_pipe {
    fail api.over_quota()
  }
}

fn refusal(fault: Fault) -> error.Error {
  match fault {
    :no_meter => error.conflict("That leaves a reading with no meter fitted before it.", "no_meter")
    :beyond_dial => error.conflict("That's more than the meter's dial can show.", "beyond_dial")
    :order_unknown => error.conflict(
      "The pipe has another reading then. Give times that put them in order.",
      "order_unknown",
    )
    :runs_backward => error.conflict(
      "The meter would run backward. If its dial passed zero, send rolled_over.",
      "runs_backward",
    )
    :no_rollover => error.conflict(
      "The dial doesn't fall before this reading or after it. Enter a whole turn as a meter replaced unread.",
      "no_rollover",
    )
  }
}
