import ./worlds

test "a month is provisional just when a plain reading of the rules says so" (seed: u32) {
  world = worlds.with_one_shutoff(seed)
  for (which, period) in worlds.winter() {
    month = Month { which, is_over: true, book: world.logbook(period) }
    expect month.is_provisional() == world.is_provisional(period)
  }
}
