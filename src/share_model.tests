// A plain model of a month's shares, and of when they're provisional, which goes through a world
// half an hour or an hour at a time. It shares no arithmetic with the code that it checks. Its
// liters are the steps that the simulation noted, so a world in which no water was run has only its
// trucks'.
import ./entries { Delivery }
import ./plumbing { Pipe }
import ./samples { hour }
import ./shares { Split }
import ./spans { Span }
import ./water_use { Drawn }
import ./worlds { FakePipe, World, apartment_ids }

// Every time that's written down has its middle on a half hour.
fn half_hours(at: Span) -> Int {
  ((at.earliest - hour(0).earliest) + (at.latest - hour(0).earliest)).seconds() / 3_600
}

fn is_shut(world: World, fake: FakePipe, now: Moment) -> Bool {
  world.shutoffs.any(shutoff => {
    shutoff.pipe_ids.has(fake.pipe.id)
      and not (shutoff.from is some(from) and now < from.latest)
      and not (shutoff.until is some(until) and now > until.earliest)
  })
}

// Every time that's written down begins and ends on the hour, so this has a moment within each in
// which the pipe may have been open.
fn open_hours(world: World, fake: FakePipe, period: Span) -> List<Moment> {
  List
    .filled_by((period.latest - period.earliest) / 1h, n => period.earliest + 1h * n + 30m)
    .filter(now => not is_shut(world, fake, now))
}

fn recorded_by(world: World, fake: FakePipe, period: Span) -> Int {
  (first, end) =
    (half_hours(spans.instant(period.earliest)), half_hours(spans.instant(period.latest)))
  var liters = 0
  for step in fake.steps {
    all = List.filled_by(
      half_hours(step.to) - half_hours(step.from),
      n => half_hours(step.from) + n,
    )
    open = all.filter(at => not is_shut(world, fake, hour(0).earliest + 30m * at + 15m))
    spread_over = if open.is_empty() { all } else { open }
    liters += step.liters * spread_over.count(at => first <= at < end) / spread_over.size
  }

  liters
}

fn recorded(world: World, period: Span, counts: fn(Pipe) -> Bool) -> Int {
  world.pipes.sum(fake => if counts(fake.pipe) { recorded_by(world, fake, period) } else { 0 })
}

fn billed(world: World, period: Span) -> List<Delivery> {
  world.deliveries.filter(truck => period.earliest <= truck.at.earliest < period.latest)
}

fn came_in(world: World, period: Span) -> Int {
  recorded(world, period, pipe => pipe.from_section_id is none)
    + billed(world, period).sum(truck => Int(truck.liters))
}

// Whether the pipe may have had no meter, or one that was never read again, at this moment.
fn FakePipe.is_uncounted(self, now: Moment) -> Bool {
  begun = @readings.count(reading => reading.at.earliest < now)
  done = @readings.count(reading => reading.at.latest < now)
  done == 0 or [done, begun].any(next => {
    @readings.get(next)?.fitting is some(fitting) and fitting.old_meter_liters is none
  })
}

pub fn are_mains_uncounted(world: World, period: Span) -> Bool {
  mains = world.pipes.filter(fake => fake.pipe.from_section_id is none)
  mains.any(fake => open_hours(world, fake, period).any(now => fake.is_uncounted(now)))
}

pub fn awaits_readings(world: World, period: Span) -> Bool {
  unread = world.pipes.filter(fake => {
    fake.readings.last() is some(last)
      and open_hours(world, fake, period).any(now => last.at.earliest < now)
  })

  if are_mains_uncounted(world, period) { return not unread.is_empty() }
  unread.any(fake => fake.pipe.from_section_id is none or fake.pipe.to_section_id is none)
}

// Whether the pipe is entered as shut from this moment on, for ever.
fn stays_shut(world: World, fake: FakePipe, from: Moment) -> Bool {
  world.shutoffs.any(shutoff => {
    if shutoff.until is not none or not shutoff.pipe_ids.has(fake.pipe.id) { return false }
    began = (shutoff.from else panic("it has one of its times")).latest
    open_hours(world, fake, Span { earliest: min(from, began), latest: began }).is_empty()
  })
}

// Whether a meter that the shares wait for has last been read over a day into an unended shutoff,
// with more than its resolution counted since a reading that wasn't after the period.
pub fn doubts_a_shutoff(world: World, period: Span) -> Bool {
  needs_all = are_mains_uncounted(world, period)
  world.pipes.any(fake => {
    is_inner = fake.pipe.from_section_id is not none and fake.pipe.to_section_id is not none
    var is_doubted = false, resolution = 0
    for at, reading in fake.readings {
      dial = if reading.fitting is some(new) { new.old_meter_liters } else { some(reading.liters) }
      if dial is some(liters) {
        before = fake.readings[at - 1]
        is_doubted = (liters - before.liters).floor_mod(100_000) > resolution
          and before.at.earliest < period.latest
          and stays_shut(world, fake, reading.at.earliest - 25h)
      }

      resolution = reading.fitting?.meter.resolution_liters else resolution
    }

    is_doubted and (needs_all or not is_inner)
  })
}

pub fn is_provisional(world: World, period: Span) -> Bool {
  awaits_readings(world, period) or is_overdrawn(world, period) or doubts_a_shutoff(world, period)
}

pub fn is_overdrawn(world: World, period: Span) -> Bool {
  capacity = world.every_tank().sum(tank => Int(tank.capacity_liters))
  not are_mains_uncounted(world, period)
    and recorded(world, period, pipe => pipe.to_section_id is none)
      > capacity + 2 * came_in(world, period)
}

pub fn expect_fair(world: World, period: Span, whole_liters: Int, drawn: [Drawn], trucks: [Split]) {
  expect trucks.map(truck => truck.delivery).sorted_by(truck => truck.id) == billed(world, period)

  var whole =
    max(came_in(world, period), recorded(world, period, pipe => pipe.to_section_id is none))
  if are_mains_uncounted(world, period) {
    for id in 1..=world.sections.size {
      whole = max(whole, recorded(world, period, pipe => pipe.from_section_id == some(id)))
    }
  }

  expect whole_liters == whole

  for at, id in apartment_ids {
    liters = recorded(world, period, pipe => pipe.to_apartment_id == some(id))
    expect drawn[at] == Drawn { apartment_id: id, name: "{id}", liters }
    for truck in trucks {
      expect truck.apartments[at].apartment_id == id
      expect truck.apartments[at].pesos.units == truck.delivery.bill.units * liters / whole
    }
  }

  for truck in trucks {
    expect truck.apartments.sum(share => share.pesos.units) + truck.common.pesos.units
      == truck.delivery.bill.units
  }
}
