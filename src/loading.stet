// Reads a building's logbook from the database.
import server/db { Tx }
import server/http
import ./access { Records }
import ./entries { Delivery }
import ./layout
import ./logbook { Logbook }
import ./meters { Reading }
import ./pipe_entries
import ./shutoff_entries
import ./spans { Span }
import ./tank_entries

// For the routes that load a logbook, or as many readings. A year of the largest building has
// 600,000 readings.
pub const limits = http.Options { time_limit: 2m, cpu: 2s, memory: 1 << 30 }

// Shares also need each pipe's last step, and its shutoffs, however far from the period those are.
pub fn logbook(
  edit tx: Tx,
  records: Records,
  period: Span,
  with_last_steps: Bool = false,
) -> Logbook {
  plumbing = layout.load(edit tx, records)
  readings = pipe_entries.load(edit tx, records, period, with_last_steps)
  histories = plumbing.pipes.map(pipe => {
    meters.history(readings.get(pipe.id) else []) catch _ {
      panic("each change to a pipe's readings is checked")
    }
  })

  levels = tank_entries.load_levels(edit tx, records, period)
  deliveries = tx.all<Delivery>("""
    select * from {records.deliveries()}
    where latest >= {period.earliest - entries.time_to_unload}
      and earliest <= {period.latest + entries.time_to_unload}
    order by earliest, id
    """)

  var during = reach(readings, period)
  if with_last_steps {
    for history in histories {
      during.earliest = min(during.earliest, history.last_step()?.from.earliest else continue)
    }
  }

  var book = Logbook { period, plumbing, histories, levels, deliveries }
  book.set_shutoffs(shutoff_entries.load(edit tx, records, during))
  book
}

// A meter's count is spread over all of the time between two readings, so the shutoffs are needed
// from the last reading before the period to the first after it.
fn reach(readings: Map<Int, List<Reading>>, period: Span) -> Span {
  var earliest = period.earliest, latest = period.latest
  for _, of_pipe in readings {
    before = of_pipe.last_where(reading => reading.at.latest <= period.earliest) else of_pipe[0]
    after = of_pipe.first_where(reading => period.latest <= reading.at.earliest)
      else of_pipe[of_pipe.size - 1]
    earliest = min(earliest, before.at.earliest)
    latest = max(latest, after.at.latest)
  }

  Span { earliest, latest }
}
