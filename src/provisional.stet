// Whether a month's shares are final. Doubting a month changes nobody's liters or pesos.
import time { YearMonth }
import ./logbook { Logbook }
import ./plumbing { Section }
import ./share_terms { are_mains_metered, most_believable, recorded_from }
import ./water_use { are_mains_uncounted, brought_in, was_open }

part proofs/provisional

pub data Month { which: YearMonth, is_over: Bool, book: Logbook }

pub fn Month.is_provisional(self) -> Bool {
  // No final bill rests on far more water than the building could have had.
  claim result
    or are_mains_uncounted(@book)
    or water_use.usage(@book).whole_liters <= most_believable(@book)

  not @is_over or awaits_readings(@book) or is_overdrawn(@book) or doubts_a_shutoff(@book)
}

// Returns true while a meter that bears on the shares hasn't been read since the period ended,
// unless its pipe was shut for the rest of it.
pub fn awaits_readings(book: Logbook) -> Bool {
  // Mains that weren't metered throughout always bring one warning or the other, and those that
  // were are never called uncounted.
  claim if are_mains_metered(book) {
    not are_mains_uncounted(book)
  } else {
    result or are_mains_uncounted(book)
  }

  awaited_pipes(book).any(pipe => {
    history = book.histories[pipe]
    last_read = history.runs.last()?.last().at.earliest else return false
    last_read < book.period.latest and was_open(history, book.period, last_read, book.period.latest)
  })
}

// Returns true if far more went out than the building had, as when a reading has an extra digit.
// With the mains counted, the whole is what went out whenever that's more than came in.
pub fn is_overdrawn(book: Logbook) -> Bool {
  claim result
    == (not are_mains_uncounted(book)
      and water_use.usage(book).whole_liters > most_believable(book))

  capacity = book.plumbing.tanks.sum(tank => Int(tank.capacity_liters))
  not are_mains_uncounted(book)
    and water_use.usage(book).whole_liters > capacity + 2 * brought_in(book)
}

const time_to_read_a_capped_pipe = 24h

// Returns true if a shutoff that nobody ended may have moved the period's water to an earlier time.
// A meter can't run between two readings in one shutoff, so one that ran in its last step has only
// been read once there.
fn doubts_a_shutoff(book: Logbook) -> Bool {
  awaited_pipes(book).any(pipe => {
    history = book.histories[pipe]
    began = history.shut.unended_since() else return false
    step = history.last_step() else return false
    step.to.earliest > began + time_to_read_a_capped_pipe
      and step.liters > step.resolution_liters
      and step.from.earliest < book.period.latest
  })
}

// The meters between sections only bear on the shares if the mains are uncounted.
fn awaited_pipes(book: Logbook) -> List<Int> {
  needs_all = are_mains_uncounted(book)
  book.pipes_where(pipe => needs_all or pipe.from_section_id is none or pipe.to_section_id is none)
}
