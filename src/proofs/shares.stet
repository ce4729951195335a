// Why two periods' parts of a meter's count add up to no more than all of it.
part of shares

proof fn steps_add_up(run: Run, shut: ShutTimes, first: Span, second: Span, marks: Int) {
  require first.latest <= second.earliest and 1 <= marks <= run.marks.size
  claim range_list(1, marks).sum(step => recorded_in_step(run, step, shut, first))
      + range_list(1, marks).sum(step => recorded_in_step(run, step, shut, second))
    <= run.marks[marks - 1].total - run.marks[0].total

  if marks > 1 {
    steps_add_up(run, shut, first, second, marks - 1)
    (before, after) = (run.marks[marks - 2], run.marks[marks - 1])
    parts_add_up(
      after.total - before.total,
      midpoint(before.at),
      midpoint(after.at),
      shut,
      first,
      second,
    )
  }
}

proof fn parts_add_up(liters: Int, from: Int, to: Int, shut: ShutTimes, first: Span, second: Span) {
  require liters >= 0 and first.latest <= second.earliest
  claim spread(liters, from, to, shut, first) + spread(liters, from, to, shut, second) <= liters

  if from < to {
    (early, late) = (spread(liters, from, to, shut, first), spread(liters, from, to, shut, second))
    turn = first.latest.micros().clamp(from, to)
    prove early * (to - from) <= liters * (turn - from)
    prove late * (to - from) <= liters * (to - turn)
  }
}
