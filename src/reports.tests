// Runs water through made-up buildings an hour at a time, so that the truth is known, and has a
// careless caretaker write it down. The report is then held to that truth. The simulation counts in
// milliliters, and shares no arithmetic with the code that it checks.
import random { Rng }
import ./entries { Delivery, Tolerance }
import ./meters { Meter, Reading }
import ./plumbing { Pipe, Plumbing, Section, Tank }
import ./samples { day, hour }

const hours = 30 * 24

// The period that's reported, in hours. Some entries fall outside it.
const first_hour = 3 * 24
const last_hour = 27 * 24

data FakeMeter { meter: Meter, error_per_mille: Int, register: Int }

fn FakeMeter.new(edit rng: Rng) -> FakeMeter {
  percent = rng.below(6)
  meter = samples.meter(Tolerance(percent), [1, 10, 100][rng.below(3)], rolls_over_at: 100_000)

  // It's at one extreme of its tolerance, and its register is in microliters.
  FakeMeter {
    meter,
    error_per_mille: (rng.below(2) * 2 - 1) * percent * 10,
    register: rng.below(100_000_000) * 1_000,
  }
}

fn FakeMeter.dial(self) -> Int {
  liters = @register / 1_000_000 % 100_000
  liters - liters % @meter.resolution_liters
}

data FakePipe { pipe: Pipe, meter: FakeMeter?, readings: List<Reading> = [], carried: Int = 0 }

// A section's id is its position. `leaked` has the total so far at the start of each hour.
data FakeSection { tank: Tank?, held: Int, leak_rate: Int = 0, leaked: List<Int> = [0] }

data World {
  sections: List<FakeSection> = [],
  pipes: List<FakePipe> = [],
  levels: List<entries.Level> = [],
  deliveries: List<Delivery> = [],
  now: Int = 0,
}

// Section 0 is the cistern, and each of the others is fed by an earlier one.
fn World.new(edit rng: Rng, unmetered_percent: Int) -> World {
  var world = World {}
  for id in 0..1 + rng.below(4) {
    capacity = if id == 0 { 20_000 } else { [0, 1_100, 2_500][rng.below(3)] }
    tank = Tank { id, name: "", section_id: id, capacity_liters: capacity, tolerance_liters: 50 }
    world.sections.push(FakeSection {
      tank: if capacity > 0 { tank } else { none },
      held: capacity * 500,
    })

    source: Int? = if id == 0 { none } else { rng.below(id) }
    world.add_pipe(edit rng, source, id, rng.below(100) >= 3 * unmetered_percent)
    for _ in 0..rng.below(3) {
      world.add_pipe(edit rng, id, none, rng.below(100) >= unmetered_percent)
    }
  }

  world
}

fn World.add_pipe(edit self, edit rng: Rng, from: Int?, to: Int?, has_meter: Bool) {
  pipe = Pipe {
    id: @pipes.size,
    name: "",
    from_section_id: from,
    to_section_id: to,
    to_apartment_id: none,
  }

  var fake = FakePipe { pipe, meter: none }
  if has_meter {
    new = FakeMeter(edit rng)
    fake.readings.push(samples.fitted(hour(0), new.dial(), new.meter))
    fake.meter = new
  }

  @pipes.push(fake)
}

fn World.room_in(self, section: Int) -> Int {
  (@sections[section].tank?.capacity_liters else 0) * 1_000 - @sections[section].held
}

// Moves water along a pipe, which first draws it from further up if its section hasn't enough.
fn World.carry(edit self, at: Int, amount: Int) {
  pipe = @pipes[at].pipe
  if pipe.from_section_id is some(from) { @draw(from, amount) }
  if pipe.to_section_id is some(to) { @sections[to].held += amount }
  if first_hour <= @now < last_hour { @pipes[at].carried += amount }
  if edit @pipes[at].meter is some(fake) {
    fake.register += amount * (1_000 + fake.error_per_mille)
  }
}

fn World.draw(edit self, section: Int, amount: Int) {
  if @sections[section].held < amount {
    inlet =
      @pipes.find_where(fake => fake.pipe.to_section_id == some(section)) else panic("it has one")
    @carry(inlet, amount - @sections[section].held)
  }

  @sections[section].held -= amount
}

// What's written down as the time: the instant, the hours around it, or only the day.
fn World.written_time(self, edit rng: Rng) -> Span {
  match rng.below(3) {
    0 => hour(@now)
    1 => Span { earliest: hour(@now - rng.below(3)).earliest, latest: hour(@now + 1).latest }
    else => day(@now / 24)
  }
}

// Water runs in bursts, and not at the steady rate that would flatter an estimate.
fn World.run_for_an_hour(edit self, edit rng: Rng) {
  for at in 0..@pipes.size {
    if rng.below(12) != 0 { continue }
    if @pipes[at].pipe.to_section_id is some(to) {
      @carry(at, rng.below(min(@room_in(to), 1_500_000) + 1))
    } else {
      @carry(at, rng.below(400_000))
    }
  }

  for id in 0..@sections.size {
    @draw(id, @sections[id].leak_rate)
    edit section = @sections[id]
    section.leaked.push(section.leaked[@now] + section.leak_rate)
  }

  if rng.below(40) == 0 and @room_in(0) >= 5_250_000 {
    @sections[0].held += [4_762_000, 5_250_000][rng.below(2)]
    unloading = Span { earliest: hour(@now).earliest, latest: hour(@now + 1).latest }
    at = if rng.below(2) == 0 { unloading } else { day(@now / 24) }
    @deliveries.push(Delivery { ..samples.truck(at, 5_000), tank_id: 0, tolerance_percent: 5 })
  }

  @now += 1
}

fn World.write_entries(edit self, edit rng: Rng) {
  is_round = rng.below(100) == 0  // Every tank is read at once.
  for section in copy @sections {
    tank = section.tank else continue
    if not is_round and rng.below(60) != 0 { continue }
    seen = (section.held / 1_000 + [-49, 50][rng.below(2)]).clamp(0, tank.capacity_liters)
    @levels.push(
      samples.level(tank.id, if is_round { hour(@now) } else { @written_time(edit rng) }, seen)
    )
  }

  for index in 0..@pipes.size {
    if rng.below(48) != 0 { continue }
    at = @written_time(edit rng)
    edit pipe = @pipes[index]
    fake = pipe.meter else continue
    if not pipe.readings[pipe.readings.size - 1].at.is_before(at) { continue }

    if rng.below(10) != 0 {
      pipe.readings.push(samples.shown(at, fake.dial()))
    } else {
      new = FakeMeter(edit rng)
      old_liters: meters.Dial? = if rng.below(4) == 0 { none } else { fake.dial() }
      pipe.readings.push(samples.fitted(at, new.dial(), new.meter, old_liters))
      pipe.meter = new
    }
  }
}

fn World.run(edit self, edit rng: Rng) -> Report {
  while @now < hours {
    @run_for_an_hour(edit rng)
    @write_entries(edit rng)
  }

  period = Span { earliest: hour(first_hour).earliest, latest: hour(last_hour).latest }
  report(Logbook {
    period,
    plumbing: Plumbing {
      sections: List.filled_by(@sections.size, id => Section { id, name: "" }),
      tanks: @sections.filter_map(section => section.tank),
      pipes: @pipes.map(fake => fake.pipe),
      apartments: [],
    },
    histories: @pipes.map(fake => meters.history(fake.readings)),
    levels: @levels
      .filter(level => period.earliest <= level.at.earliest and level.at.latest <= period.latest)
      .sorted_by(level => (level.at.earliest, level.at.latest)),
    deliveries: @deliveries.sorted_by(delivery => delivery.at.earliest),
  })
}

fn World.leaked(self, section: Int, from: Moment, to: Moment) -> Int {
  so_far = @sections[section].leaked
  so_far[(to - hour(0).earliest).seconds() / 3_600]
    - so_far[(from - hour(0).earliest).seconds() / 3_600]
}

fn is_within(least: Int?, most: Int?, milliliters: Int) -> Bool {
  not (least is some(low) and milliliters < low * 1_000)
    and not (most is some(high) and milliliters > high * 1_000)
}

fn World.expect_true(self, found: Report) {
  for at, fake in @pipes {
    expect is_within(found.pipes[at].passed.least, found.pipes[at].passed.most, fake.carried)
  }

  for section in found.sections {
    lost = @leaked(section.id, found.period.earliest, found.period.latest)
    expect is_within(section.loss.least, section.loss.most, lost)
  }

  for finding in found.findings {
    lost =
      finding.sections.sum(section => @leaked(section.id, finding.from.earliest, finding.to.latest))
    expect finding.kind == :leak and 0 < finding.least_liters * 1_000 <= lost
  }
}

test "a sound building is never flagged, and its true flows are within the bounds" (seed: u32) {
  var rng = random.new(seed)
  var world = World(edit rng, unmetered_percent: 10)
  found = world.run(edit rng)
  expect found.findings.is_empty()
  world.expect_true(found)
}

test "a leak is never overstated, or placed in sections that don't have it" (seed: u32) {
  var rng = random.new(seed)
  var world = World(edit rng, unmetered_percent: 10)
  for _ in 0..2 {
    world.sections[rng.below(world.sections.size)].leak_rate = rng.below(100_000)
  }

  found = world.run(edit rng)
  world.expect_true(found)
}

// No search can find them all, since a lost meter or a long spell with no readings can explain any.
test "a running toilet's leak of 100 liters an hour is found in nine metered buildings out of ten" {
  var caught = 0
  for seed in 0..50 {
    var rng = random.new(u64(seed))
    var world = World(edit rng, unmetered_percent: 0)
    leaking = rng.below(world.sections.size)
    world.sections[leaking].leak_rate = 100_000
    if not world.run(edit rng).sections[leaking].can_balance { caught += 1 }
  }

  expect caught >= 45
}
