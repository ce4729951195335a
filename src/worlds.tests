// Runs water through made-up buildings an hour at a time, so that the truth is known, and has a
// careless caretaker write it down. A report is then held to that truth. The simulation counts in
// milliliters, and shares no arithmetic with the code that it checks. Only `World.logbook` calls
// that code, to give it what was written down.
import random { Rng }
import ./entries { Delivery, Level, Tolerance }
import ./logbook { Logbook }
import ./meters { Meter, Reading }
import ./plumbing { Apartment, Pipe, Plumbing, Section, Tank }
import ./reports { Report }
import ./samples { day, hour }
import ./shutoffs { Shutoff }
import ./spans { Span }
import ./verdicts { SectionTest }

const hours = 30 * 24

// Each may have any number of pipes, with or without meters.
pub const apartment_ids = [1, 2, 3]

data FakeMeter { meter: Meter, error_per_mille: Int, register: Int }

fn FakeMeter.new(edit rng: Rng, resolutions: [Int]) -> FakeMeter {
  percent = rng.below(6)
  resolution = resolutions[rng.below(resolutions.size)]
  meter = samples.meter(Tolerance(percent), resolution, rolls_over_at: 100_000)

  // It's at one extreme of its tolerance, and its register is in microliters.
  FakeMeter {
    meter,
    error_per_mille: (rng.below(2) * 2 - 1) * percent * 10,
    register: rng.below(100_000_000) * 1_000,
  }
}

// What a dial that never rolled over would show.
fn FakeMeter.count(self) -> Int {
  liters = @register / 1_000_000
  liters - liters % @meter.resolution_liters
}

fn FakeMeter.dial(self) -> Int { @count() % 100_000 }

// What a meter counted between two of its readings.
pub data Step { from: Span, to: Span, liters: Int }

pub data FakePipe {
  pipe: Pipe,
  meter: FakeMeter?,
  readings: List<Reading> = [],
  carried: Int = 0,
  carried_when_read: Int = 0,
  count_when_read: Int = 0,
  steps: List<Step> = [],
}

// Water moves freely among a section's tanks.
pub data FakeSection {
  tanks: List<Tank>,
  removed_tanks: List<Tank> = [],
  held: Int,
  leak_rate: Int = 0,
  leaked: Int = 0,
  trucked: Int = 0,
}

fn FakeSection.room(self) -> Int { @tanks.sum(tank => tank.capacity_liters * 1_000) - @held }

// The totals so far, at the start of an hour.
data Totals { carried: List<Int>, held: List<Int>, leaked: List<Int>, trucked: List<Int> }

// Nobody draws from these pipes from the start of one hour to the start of the other.
data Closing { pipe_ids: List<Int>, from: Int, until: Int }

// At noon on that day, a section may get a new tank, and may lose its first.
data Refit { day: Int, section_id: Int, new_liters: Int, removes_old: Bool }

// Ids count from 1 in each list, as they do in an empty database.
pub data World {
  resolutions: List<Int>,
  sections: List<FakeSection> = [],
  pipes: List<FakePipe> = [],
  levels: List<Level> = [],
  deliveries: List<Delivery> = [],
  closings: List<Closing> = [],
  refits: List<Refit> = [],
  shutoffs: List<Shutoff> = [],
  past: List<Totals> = [],
  now: Int = 0,
}

// The first section has the cistern, and the mains or earlier sections feed the others. A plain
// building has at most one tank and one inlet in a section, and no meter that's read in whole cubic
// meters.
pub fn World.new(edit rng: Rng, unmetered_percent: Int, is_plain: Bool = false) -> World {
  var world = World {
    resolutions: if is_plain { [1, 10, 100] } else { [1, 10, 100, 1_000, 1_000] },
  }

  for id in 1..=1 + rng.below(4) {
    world.add_section()
    world.add_tank(id, if id == 1 { 20_000 } else { [0, 1_100, 2_500][rng.below(3)] })
    if not is_plain { world.add_tank(id, [0, 1_100, 10_000][rng.below(3)]) }

    source: Int? = if id == 1 { none } else { 1 + rng.below(id - 1) }
    world.add_pipe(edit rng, source, id, rng.below(100) >= 3 * unmetered_percent)
    for _ in 0..rng.below(3) {
      world.add_pipe(edit rng, id, none, rng.below(100) >= unmetered_percent)
    }

    if not is_plain and rng.below(2) == 0 {
      other = rng.below(id)
      second: Int? = if other == 0 { none } else { other }
      world.add_pipe(edit rng, second, id, rng.below(100) >= 3 * unmetered_percent)
    }
  }

  world
}

pub fn World.add_section(edit self) { @sections.push(FakeSection { tanks: [], held: 0 }) }

pub fn World.add_tank(edit self, section_id: Int, capacity_liters: Int) {
  if capacity_liters == 0 { return }
  tank = @next_tank(section_id, capacity_liters)
  edit section = @sections[section_id - 1]
  section.tanks.push(tank)
  section.held += capacity_liters * 500
}

fn World.next_tank(self, section_id: Int, capacity_liters: Int) -> Tank {
  id = 1 + @every_tank().size
  Tank { id, name: "{id}", section_id, capacity_liters, tolerance_liters: 50 }
}

pub fn World.every_tank(self) -> List<Tank> {
  @sections.flat_map(section => section.tanks + section.removed_tanks).sorted_by(tank => tank.id)
}

pub fn World.plan_refits(edit self, edit rng: Rng, count: Int) {
  for _ in 0..count {
    @refits.push(Refit {
      day: rng.below(30),
      section_id: 1 + rng.below(@sections.size),
      new_liters: [0, 1_100, 5_000, 20_000][rng.below(4)],
      removes_old: rng.below(3) != 0,
    })
  }
}

// Most tanks get a stick. A centimeter of one may be a small part of its tolerance, or far more.
pub fn World.add_sticks(edit self, edit rng: Rng) {
  for edit section in @sections {
    for edit tank in section.tanks {
      if rng.below(5) != 0 { tank.depth_cm = [1, 7, 40, 160, 333, 2_000][rng.below(6)] }
    }
  }
}

pub fn World.add_pipe(edit self, edit rng: Rng, from: Int?, to: Int?, has_meter: Bool) {
  id = @pipes.size + 1
  to_apartment_id = if to is none { apartment_ids.get(rng.below(4)) } else { none }
  pipe = Pipe { id, name: "{id}", from_section_id: from, to_section_id: to, to_apartment_id }
  var fake = FakePipe { pipe, meter: none }
  if has_meter {
    new = FakeMeter(edit rng, @resolutions)
    fake.readings.push(samples.fitted(hour(0), new.dial(), new.meter))
    fake.count_when_read = new.count()
    fake.meter = new
  }

  @pipes.push(fake)
}

// Most are for a night or a few days, with most of the pipes. Some begin or end with the world.
pub fn World.plan_closings(edit self, edit rng: Rng, count: Int) {
  for _ in 0..count {
    (from, is_long) = (rng.below(hours - 100), rng.below(4) == 0)
    pipe_ids =
      @pipes.map(fake => fake.pipe.id).filter(_ => rng.below(8) < if is_long { 2 } else { 7 })
    @closings.push(
      if not is_long {
        Closing { pipe_ids, from, until: from + 4 + rng.below([8, 90][rng.below(2)]) }
      } else if rng.below(2) == 0 {
        Closing { pipe_ids, from: 0, until: from + 1 }
      } else {
        Closing { pipe_ids, from: from + 1, until: hours }
      }
    )
  }
}

// ## Running the water

// Moves water along a pipe, which first draws it from further up if its section hasn't enough.
fn World.carry(edit self, at: Int, amount: Int) {
  pipe = @pipes[at].pipe
  if pipe.from_section_id is some(from) { @draw(from, amount) }
  if pipe.to_section_id is some(to) { @sections[to - 1].held += amount }
  @pipes[at].carried += amount
  if edit @pipes[at].meter is some(fake) {
    fake.register += amount * (1_000 + fake.error_per_mille)
  }
}

fn World.draw(edit self, section_id: Int, amount: Int) {
  lacking = amount - @sections[section_id - 1].held
  if lacking > 0 {
    inlets = @pipes.map(fake => fake.pipe).filter(pipe => pipe.to_section_id == some(section_id))
    @carry(inlets[@now % inlets.size].id - 1, lacking)
  }

  @sections[section_id - 1].held -= amount
}

// Water runs in bursts, and not at the steady rate that would flatter an estimate.
fn World.run_for_an_hour(edit self, edit rng: Rng) {
  for at in 0..@pipes.size {
    if rng.below(12) != 0 { continue }
    if @closings.any(each => each.from <= @now < each.until and each.pipe_ids.has(at + 1)) {
      continue
    }

    if @pipes[at].pipe.to_section_id is some(to) {
      @carry(at, rng.below(min(@sections[to - 1].room(), 1_500_000) + 1))
    } else {
      @carry(at, rng.below(400_000))
    }
  }

  for at in 0..@sections.size {
    @draw(at + 1, @sections[at].leak_rate)
    @sections[at].leaked += @sections[at].leak_rate
    if rng.below(40) == 0 and @sections[at].room() >= 5_250_000 { @unload_truck(edit rng, at) }
  }

  @now += 1
}

// No water is poured away, so the old tank stays if the rest have no room for what it holds.
fn World.refit(edit self, plan: Refit) {
  new = Tank { ..@next_tank(plan.section_id, plan.new_liters), first_day: samples.date(plan.day) }
  edit section = @sections[plan.section_id - 1]
  if plan.new_liters > 0 { section.tanks.push(new) }
  first = section.tanks.first() else return
  if plan.removes_old and section.room() >= first.capacity_liters * 1_000 {
    section.removed_tanks.push(Tank { ..section.tanks.remove(0), last_day: samples.date(plan.day) })
  }
}

// It comes just as the hour ends.
fn World.unload_truck(edit self, edit rng: Rng, at: Int) {
  edit section = @sections[at]
  load = [4_762_000, 5_250_000][rng.below(2)]
  section.held += load
  section.trucked += load

  unloading = Span { earliest: hour(@now).earliest, latest: hour(@now + 1).latest }
  @deliveries.push(Delivery {
    ..samples.truck([unloading, hour(@now + 1), day(@now / 24)][rng.below(3)], 5_000),
    id: @deliveries.size + 1,
    tank_id: section.tanks[rng.below(section.tanks.size)].id,
    tolerance_percent: 5,
    bill: entries.Pesos.units(rng.below(300_000)),
  })
}

pub fn World.run(edit self, edit rng: Rng) {
  loop {
    @past.push(Totals {
      carried: @pipes.map(fake => fake.carried),
      held: @sections.map(section => section.held),
      leaked: @sections.map(section => section.leaked),
      trucked: @sections.map(section => section.trucked),
    })

    if @now == hours { return @write_shutoffs(edit rng) }
    for plan in @refits.filter(each => @now == 24 * each.day + 12) { @refit(plan) }
    @run_for_an_hour(edit rng)
    @write_levels(edit rng)
    @write_readings(edit rng)
  }
}

// ## Writing it down

// What's written down as the time: the instant, the hours around it or up to it, or only the day.
fn written_time(edit rng: Rng, now: Int) -> Span {
  match rng.below(3) {
    0 => hour(now)
    1 => samples.hours(now - rng.below(3), now + rng.below(2))
    else => day(now / 24)
  }
}

// A pipe is left out if it had to be opened after all, for a section that ran dry.
fn World.write_shutoffs(edit self, edit rng: Rng) {
  for closing in @closings {
    (before, after) = (@past[closing.from].carried, @past[closing.until].carried)
    pipe_ids = closing.pipe_ids.filter(id => before[id - 1] == after[id - 1])
    from: Span? = if closing.from == 0 { none } else { written_time(edit rng, closing.from) }
    until: Span? = if closing.until == hours { none } else { written_time(edit rng, closing.until) }
    if from is some(closed) and until is some(opened) and opened.earliest <= closed.latest {
      continue
    }

    if pipe_ids.is_empty() { continue }
    @shutoffs.push(Shutoff { id: @shutoffs.size + 1, pipe_ids, from, until })
  }
}

fn World.write_levels(edit self, edit rng: Rng) {
  // In a round, every tank is read at once.
  is_round =
    rng.below(100) == 0 or @closings.any(each => @now == each.from + 1 or @now == each.until - 1)
  for section in copy @sections {
    // The tanks fill one after the other, and which is first changes by the hour.
    var left = section.held
    for tank in if @now % 2 == 0 { copy section.tanks } else { section.tanks.reversed() } {
      held = min(left, tank.capacity_liters * 1_000)
      left -= held
      if not is_round and rng.below(60) != 0 { continue }

      at = if is_round { hour(@now) } else { written_time(edit rng, @now) }
      if @levels.any(level => level.tank_id == tank.id and level.at == at) { continue }
      seen = (held / 1_000 + [-49, 50][rng.below(2)]).clamp(0, tank.capacity_liters)
      if tank.depth_cm is some(depth) and rng.below(4) != 0 {
        @levels.push(samples.stick(tank.id, at, nearest_mark(seen, tank.capacity_liters, depth)))
      } else {
        @levels.push(samples.level(tank.id, at, seen))
      }
    }
  }
}

fn nearest_mark(liters: Int, capacity_liters: Int, depth: Int) -> Int {
  below = liters * depth / capacity_liters
  [below, below + 1].min_by(mark => (mark * capacity_liters - liters * depth).abs()) else below
}

fn World.write_readings(edit self, edit rng: Rng) {
  for index in 0..@pipes.size {
    // The bounds assume that no dial makes a whole turn unseen.
    is_due = @pipes[index].carried - @pipes[index].carried_when_read > 60_000_000
    if rng.below(48) != 0 and not is_due { continue }
    at = written_time(edit rng, @now)
    edit pipe = @pipes[index]
    fake = pipe.meter else continue
    last_read = pipe.readings[pipe.readings.size - 1].at
    if not last_read.is_before(at) { continue }

    (is_replaced, is_lost) = (rng.below(10) == 0, rng.below(4) == 0)
    if not (is_replaced and is_lost) {
      pipe.steps.push(Step { from: last_read, to: at, liters: fake.count() - pipe.count_when_read })
    }

    if not is_replaced {
      pipe.readings.push(samples.shown(at, fake.dial()))
    } else {
      new = FakeMeter(edit rng, @resolutions)
      old_liters: meters.Dial? = if is_lost { none } else { fake.dial() }
      pipe.readings.push(samples.fitted(at, new.dial(), new.meter, old_liters))
      pipe.meter = new
    }

    pipe.carried_when_read = pipe.carried
    pipe.count_when_read = (pipe.meter else fake).count()
  }
}

// It has every reading and every truck, and not only those that bear on the period.
pub fn World.logbook(self, period: Span) -> Logbook {
  var book = Logbook {
    period,
    plumbing: Plumbing {
      sections: List.filled_by(@sections.size, at => Section { id: at + 1, name: "{at + 1}" }),
      tanks: @every_tank(),
      pipes: @pipes.map(fake => fake.pipe),
      apartments: apartment_ids.map(id => Apartment { id, name: "{id}" }),
    },
    histories: @pipes.map(fake => meters.history(fake.readings)),
    levels: @levels
      .filter(level => period.earliest <= level.at.earliest and level.at.latest <= period.latest)
      .sorted_by(level => (level.at.earliest, level.at.latest)),
    deliveries: @deliveries.sorted_by(delivery => delivery.at.earliest),
  }

  book.set_shutoffs(
    @shutoffs.sorted_by(
      shutoff => (shutoff.from else shutoff.until)?.earliest else panic("it has a time")
    )
  )
  book
}

// ## Holding a report to the truth

fn World.totals_at(self, at: Moment) -> Totals { @past[(at - hour(0).earliest).seconds() / 3_600] }

fn is_within(least: Int?, most: Int?, milliliters: Int) -> Bool {
  not (least is some(low) and milliliters < low * 1_000)
    and not (most is some(high) and milliliters > high * 1_000)
}

pub fn World.expect_true(self, found: Report) {
  (first, last) = (@totals_at(found.period.earliest), @totals_at(found.period.latest))
  carried = List.filled_by(@pipes.size, at => last.carried[at] - first.carried[at])
  expect found.pipes.size == @pipes.size and found.sections.size == @sections.size
  for at, pipe in found.pipes {
    expect is_within(pipe.passed.least, pipe.passed.most, carried[at])
  }

  for at, section in found.sections {
    var came = last.trucked[at] - first.trucked[at], went = 0
    for index, fake in @pipes {
      if fake.pipe.to_section_id == some(section.id) { came += carried[index] }
      if fake.pipe.from_section_id == some(section.id) { went += carried[index] }
    }

    stayed = last.held[at] - first.held[at]
    expect is_within(section.water_in.least, section.water_in.most, came)
    expect is_within(section.water_out.least, section.water_out.most, went)
    expect is_within(section.stored_change.least, section.stored_change.most, stayed)
    expect is_within(section.loss.least, section.loss.most, last.leaked[at] - first.leaked[at])
  }

  for finding in found.findings {
    (from, to) = (@totals_at(finding.from.earliest), @totals_at(finding.to.latest))
    lost = finding.sections.sum(section => to.leaked[section.id - 1] - from.leaked[section.id - 1])
    expect finding.kind == :leak and 0 < finding.least_liters * 1_000 <= lost
  }
}

pub fn World.expect_true_test(self, section: SectionTest) {
  (from, to) = (section.from else return, section.to else return)
  (first, last) = (@totals_at(from.earliest), @totals_at(to.latest))
  lost = last.leaked[section.id - 1] - first.leaked[section.id - 1]
  expect section.verdict != :surplus and is_within(section.loss?.least, none, lost)
  if section.verdict == :leak { expect lost > 0 }
  if not from.is_instant() or not to.is_instant() { return }

  expect is_within(none, section.loss?.most, lost)
  if section.verdict == :holds {
    today = spans.date_at(from.earliest)
    in_use = @every_tank()
      .filter(tank => tank.section_id == section.id and samples.was_in_use(tank, today, today))

    expect lost <= 4 * in_use.sum(tank => doubt(tank))
  }
}

// A tank's tolerance. A stick adds half a centimeter, and a liter for rounding.
fn doubt(tank: Tank) -> Int {
  depth = tank.depth_cm else return tank.tolerance_liters * 1_000
  (tank.tolerance_liters + 1) * 1_000 + tank.capacity_liters * 500 / depth
}
