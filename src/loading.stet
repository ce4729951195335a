// Reads a building's logbook from the database.
import server/db { Tx }
import server/http
import ./access { Records }
import ./entries { Delivery }
import ./layout
import ./logbook { Logbook }
import ./reading_rows { ByPipe }
import ./shutoff_rows
import ./spans { Span }
import ./tank_entries

// For the routes that load a logbook, or as many readings. A year of the largest building has
// 600,000 readings.
pub const limits = http.Options { time_limit: 2m, cpu: 2s, memory: 1 << 30 }

pub fn logbook(edit tx: Tx, records: Records, period: Span) -> Logbook {
  readings = reading_rows.load_around(edit tx, records, period)
  var book = without_shutoffs(edit tx, records, period, readings)
  during = Span { earliest: read_before(readings, period), latest: read_after(readings, period) }
  book.set_shutoffs(shutoff_rows.load(edit tx, records, during))
  book
}

// A shutoff that nobody ended shows in its pipe's last step. So this has that step, and the
// shutoffs since it began, however long before the period that was.
pub fn logbook_for_shares(edit tx: Tx, records: Records, period: Span) -> Logbook {
  readings = reading_rows.load_around_and_last(edit tx, records, period)
  var book = without_shutoffs(edit tx, records, period, readings)
  last_steps_began = book.histories.filter_map(history => history.last_step()?.from.earliest).min()
  during = Span {
    earliest: min(read_before(readings, period), last_steps_began else period.earliest),
    latest: read_after(readings, period),
  }

  book.set_shutoffs(shutoff_rows.load(edit tx, records, during))
  book
}

fn without_shutoffs(edit tx: Tx, records: Records, period: Span, readings: ByPipe) -> Logbook {
  plumbing = layout.load(edit tx, records)
  histories = plumbing.pipes.map(pipe => reading_rows.history_of(readings.get(pipe.id) else []))
  levels = tank_entries.load_levels(edit tx, records, period)
  deliveries = tx.all<Delivery>("""
    select * from {records.deliveries()}
    where latest >= {period.earliest - entries.time_to_unload}
      and earliest <= {period.latest + entries.time_to_unload}
    order by earliest, id
    """)
  Logbook { period, plumbing, histories, levels, deliveries }
}

// A meter's count is spread over all of the time between two readings, so the shutoffs are needed
// from each pipe's last reading before the period. This is the earliest of those.
fn read_before(readings: ByPipe, period: Span) -> Moment {
  var earliest = period.earliest
  for _, of_pipe in readings {
    before = of_pipe.last_where(reading => reading.at.latest <= period.earliest) else of_pipe[0]
    earliest = min(earliest, before.at.earliest)
  }

  earliest
}

// They're likewise needed up to each pipe's first reading after it.
fn read_after(readings: ByPipe, period: Span) -> Moment {
  var latest = period.latest
  for _, of_pipe in readings {
    after = of_pipe.first_where(reading => period.latest <= reading.at.earliest)
      else of_pipe[of_pipe.size - 1]
    latest = max(latest, after.at.latest)
  }

  latest
}
