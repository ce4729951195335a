// Reads a building's logbook from the database.
import server/db { Tx }
import server/http
import ./access { Records }
import ./entries { Delivery, Level }
import ./layout
import ./logbook { Logbook }
import ./meters
import ./pipe_entries
import ./shutoff_entries
import ./spans { Span }

// For the routes that load a logbook, or as many readings. A year of the largest building has
// 600,000 readings.
pub const limits = http.Options { time_limit: 2m, cpu: 2s, memory: 1 << 30 }

pub fn logbook(edit tx: Tx, records: Records, period: Span) -> Logbook {
  plumbing = layout.load(edit tx, records)
  readings = pipe_entries.load(edit tx, records, period)
  histories = plumbing.pipes.map(pipe => {
    meters.history(readings.get(pipe.id) else []) catch _ {
      panic("each change to a pipe's readings is checked")
    }
  })

  levels = tx.all<Level>("""
    select * from {records.levels()}
    where earliest between {period.earliest} and {period.latest} and latest <= {period.latest}
    order by earliest, latest
    """)
  deliveries = tx.all<Delivery>("""
    select * from {records.deliveries()}
    where latest >= {period.earliest - entries.time_to_unload}
      and earliest <= {period.latest + entries.time_to_unload}
    order by earliest, id
    """)

  var book = Logbook { period, plumbing, histories, levels, deliveries }
  book.set_shutoffs(shutoff_entries.load(edit tx, records, period))
  book
}
