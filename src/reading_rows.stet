// How readings are stored, and the queries that pick enough of them to make a pipe's history. Each
// has all of a pipe's fittings too, since they say which meter its other readings are of.
import sql { Row }
import server/db { Tx }
import ./access { Records }
import ./entries { Tolerance }
import ./meters { Dial, DialStep, Fitting, History, Meter, Reading, Serial }
import ./spans { Span }

// A reading's columns. Those of a fitting are null unless a meter was fitted then.
pub data Columns {
  pipe_id: Int,
  at: Span,
  liters: Dial,
  serial: Serial?,
  rolls_over_at_liters: DialStep?,
  resolution_liters: DialStep?,
  tolerance_percent: Tolerance?,
  old_meter_liters: Dial?,
}

pub Columns is Row

pub data ReadingRow { id: Int, columns: Columns }
pub ReadingRow is Row

fn Columns.fitting(self) -> Fitting? {
  meter = Meter {
    serial: try @serial,
    rolls_over_at_liters: try @rolls_over_at_liters,
    resolution_liters: try @resolution_liters,
    tolerance_percent: try @tolerance_percent,
  }

  Fitting { meter, old_meter_liters: @old_meter_liters }
}

pub fn ReadingRow.reading(self) -> Reading {
  Reading { id: @id, at: @columns.at, liters: @columns.liters, fitting: @columns.fitting() }
}

// Only for readings that one of these queries picked.
pub fn history_of(readings: [Reading]) -> History {
  meters.history(readings) catch _ { panic("each change to a pipe's readings is checked") }
}

// Returns the pipe's readings that begin in `during`, in order.
pub fn load_within(edit tx: Tx, records: Records, pipe_id: Int, during: Span) -> List<Reading> {
  tx.all<ReadingRow>("""
    select * from {records.readings()}
    where pipe_id = {pipe_id}
      and (serial is not null or earliest between {during.earliest} and {during.latest})
    order by earliest, latest
    """)
    .map(row => row.reading())
}

// Each pipe's readings in order, by its id. One that has none is left out.
pub type ByPipe = Map<Int, List<Reading>>

// Returns each pipe's readings from the last before the period to the first after it.
pub fn load_around(edit tx: Tx, records: Records, period: Span) -> ByPipe {
  by_pipe(tx.all<ReadingRow>("""
    select * from {around(records, period)} r
    union all select * from {fittings(records)} r
    order by pipe_id, earliest, latest
    """))
}

// Adds each pipe's last two ordinary readings. With its fittings, those are enough for its last
// step.
pub fn load_around_and_last(edit tx: Tx, records: Records, period: Span) -> ByPipe {
  var rows = tx.all<ReadingRow>("""
    select * from {around(records, period)} r
    union all select * from {last_two(records)} r
    union all select * from {fittings(records)} r
    order by pipe_id, earliest, latest
    """)
  rows.dedup_by(row => row.id)
  by_pipe(rows)
}

fn around(records: Records, period: Span) -> sql.Rows<ReadingRow> {
  readings = records.readings()
  """
    with reach as materialized (
      select pipe.id,
        coalesce((select max(r.earliest) from {readings} r where r.pipe_id = pipe.id
          and r.earliest <= {period.earliest} and r.latest <= {period.earliest}), '-infinity') as first,
        coalesce((select min(r.earliest) from {readings} r where r.pipe_id = pipe.id
          and r.earliest >= {period.latest}), 'infinity') as last
      from {records.pipes()})
    select r.* from reach join {readings} r on r.pipe_id = reach.id
    where r.earliest between reach.first and reach.last and r.serial is null
    """
}

fn last_two(records: Records) -> sql.Rows<ReadingRow> {
  """
    select r.* from {records.pipes()} cross join lateral (
      select * from {records.readings()} r where r.pipe_id = pipe.id and r.serial is null
      order by r.earliest desc, r.latest desc limit 2) r
    """
}

fn fittings(records: Records) -> sql.Rows<ReadingRow> {
  "select * from {records.readings()} where serial is not null"
}

fn by_pipe(rows: [ReadingRow]) -> ByPipe {
  var readings = ByPipe()
  for row in rows {
    readings.get_or_insert(row.columns.pipe_id, []).push(row.reading())
  }

  readings
}
