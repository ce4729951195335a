// Why no more time is shut than has passed.
part of shutoffs

pub proof fn open_clock_never_falls(shut: ShutTimes, from: Int, to: Int) {
  require from <= to
  claim shut.open_clock(from) <= shut.open_clock(to)

  first_times_fit(shut, from, to, shut.times.size)
}

proof fn first_times_fit(shut: ShutTimes, from: Int, to: Int, count: Int) {
  require from <= to and 0 <= count <= shut.times.size
  claim shut_by(shut.times[..count], to) - shut_by(shut.times[..count], from)
    <= if count == 0 {
      0
    } else {
      max(min(to, shut.times[count - 1].latest.micros()) - from, 0)
    }

  if count > 0 { first_times_fit(shut, from, to, count - 1) }
}
