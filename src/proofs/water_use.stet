// Why two periods' parts of a meter's count add up to no more than all of it, and every month's to
// nearly all.
part of water_use

// Two periods that don't overlap are never charged, between them, for more than a meter counted.
pub proof fn no_liter_is_billed_twice(run: Run, shut: ShutTimes, first: Span, second: Span) {
  require first.latest <= second.earliest
  claim recorded([run], shut, first) + recorded([run], shut, second)
    <= run.last().total - run.marks[0].total

  steps_add_up(run, shut, first, second, run.marks.size)
}

// However its pipe was shut, the months between two readings get all that the meter counted, but
// for less than a liter each, and no more.
pub proof fn shutoffs_only_move_liters(run: Run, shut: ShutTimes, step: Int, months: [Span]) {
  require 0 < step < run.marks.size and months.size > 0
  require every i in 1..months.size { months[i - 1].latest == months[i].earliest }
  require months[0].earliest.micros()
    <= midpoint(run.marks[step - 1].at)
    < midpoint(run.marks[step].at)
    <= months[months.size - 1].latest.micros()
  claim 0
    <= run.marks[step].total
      - run.marks[step - 1].total
      - months.sum(month => recorded_in_step(run, step, shut, month))
    < months.size

  (before, after) = (run.marks[step - 1], run.marks[step])
  months_add_up(after.total - before.total, midpoint(before.at), midpoint(after.at), shut, months)
}

// ## Lemmas

proof fn steps_add_up(run: Run, shut: ShutTimes, first: Span, second: Span, marks: Int) {
  require first.latest <= second.earliest and 1 <= marks <= run.marks.size
  claim range_list(1, marks).sum(step => recorded_in_step(run, step, shut, first))
      + range_list(1, marks).sum(step => recorded_in_step(run, step, shut, second))
    <= run.marks[marks - 1].total - run.marks[0].total

  if marks > 1 {
    steps_add_up(run, shut, first, second, marks - 1)
    (before, after) = (run.marks[marks - 2], run.marks[marks - 1])
    parts_add_up(
      after.total - before.total,
      midpoint(before.at),
      midpoint(after.at),
      shut,
      first,
      second,
    )
  }
}

proof fn parts_add_up(liters: Int, from: Int, to: Int, shut: ShutTimes, first: Span, second: Span) {
  require liters >= 0 and first.latest <= second.earliest
  claim spread(liters, from, to, shut, first) + spread(liters, from, to, shut, second) <= liters

  elapses_in_order(from, to, shut, first.earliest.micros(), first.latest.micros())
  elapses_in_order(from, to, shut, second.earliest.micros(), second.latest.micros())
  elapses_in_order(from, to, shut, first.latest.micros(), second.earliest.micros())
}

proof fn elapses_in_order(from: Int, to: Int, shut: ShutTimes, early: Int, late: Int) {
  require early <= late
  claim 0
    <= elapsed(from, to, shut, early)
    <= elapsed(from, to, shut, late)
    <= elapsed(from, to, shut, to)

  if from <= to {
    (first, last) = (max(min(early, to), from), max(min(late, to), from))
    shutoffs.open_clock_never_falls(shut, from, first)
    shutoffs.open_clock_never_falls(shut, first, last)
    shutoffs.open_clock_never_falls(shut, last, to)
  }
}

proof fn months_add_up(liters: Int, from: Int, to: Int, shut: ShutTimes, months: [Span]) {
  require liters >= 0 and months.size > 0
  require every i in 1..months.size { months[i - 1].latest == months[i].earliest }
  require months[0].earliest.micros() <= from < to <= months[months.size - 1].latest.micros()
  claim 0 <= liters - months.sum(month => spread(liters, from, to, shut, month)) < months.size

  first_months_add_up(liters, from, to, shut, months, months.size)
}

// Rounding takes less than a liter from each.
proof fn first_months_add_up(
  liters: Int,
  from: Int,
  to: Int,
  shut: ShutTimes,
  months: [Span],
  count: Int,
) {
  require liters >= 0 and 0 < count <= months.size
  require every i in 1..months.size { months[i - 1].latest == months[i].earliest }
  require months[0].earliest.micros() <= from < to
  claim 0
    <= liters * elapsed(from, to, shut, months[count - 1].latest.micros())
      - months[..count].sum(month => spread(liters, from, to, shut, month)) * elapsed(
        from, to, shut, to,
      )
    < count * elapsed(from, to, shut, to)

  month = months[count - 1]
  (began, ended) = (
    elapsed(from, to, shut, month.earliest.micros()),
    elapsed(from, to, shut, month.latest.micros()),
  )
  whole = elapsed(from, to, shut, to)
  elapses_in_order(from, to, shut, month.earliest.micros(), month.latest.micros())
  prove 0 <= liters * (ended - began) - spread(liters, from, to, shut, month) * whole < whole
  if count > 1 {
    first_months_add_up(liters, from, to, shut, months, count - 1)
  }
}
