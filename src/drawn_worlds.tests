// Draws worlds whose entries fall at awkward times. No water is run in them, so they needn't
// balance.
import random { Rng }
import time { YearMonth }
import ./entries { Delivery }
import ./meters { Reading }
import ./samples { day, hour }
import ./shutoffs { Shutoff }
import ./spans { Span }
import ./worlds { World }

fn World.shut(edit self, pipe_id: Int, from: Span?, until: Span?) {
  @shutoffs.push(Shutoff { id: @shutoffs.size + 1, pipe_ids: [pipe_id], from, until })
}

// Whether the routes would refuse the pipe's readings, since its meter ran while it was shut. This
// asks the real code, since it only chooses a test's input and never judges an answer.
fn World.is_refused(self, pipe_id: Int) -> Bool {
  history = @logbook(day(0)).histories[pipe_id - 1]
  history.runs.any(run => run.ran_while(history.shut))
}

// ## Entries that crowd a period's edges

// The hours around the midnights that begin January 31 and February 1.
const crowded_hours = [-30, -2, -1, 0, 1, 2, 23, 24, 25, 26, 60]

// Returns times that don't overlap, but that often touch each other and those midnights.
fn crowded_times(edit rng: Rng) -> List<Span> {
  var times = List<Span>(), at = rng.below(5)
  loop {
    until = at + [0, 0, 1, 1, 2][rng.below(5)]
    if until >= crowded_hours.size { return times }
    times.push_unique(Span {
      earliest: samples.hour(30 * 24 + crowded_hours[at]).earliest,
      latest: samples.hour(30 * 24 + crowded_hours[until]).latest,
    })

    at = until + [0, 0, 1, 2][rng.below(4)]
  }
}

fn crowded_readings(edit rng: Rng) -> List<Reading> {
  var readings = List<Reading>()
  for at in crowded_times(edit rng) {
    (dial, old_dial) = (rng.below(100_000), rng.below(100_000))
    readings.push(
      if readings.is_empty() or rng.below(8) == 0 {
        samples.fitted(at, dial)
      } else if rng.below(8) == 0 {
        samples.fitted(at, dial, samples.meter(tolerance: 5), old_dial)
      } else {
        samples.shown(at, dial)
      }
    )
  }

  readings
}

// A cistern with the mains, an apartment and a common tap.
pub fn crowded(seed: u32, has_shutoffs: Bool) -> World {
  var rng = random.new(seed)
  var world = World { resolutions: [1] }
  world.add_section()
  for _ in 0..2 { world.add_tank(1, 2_500) }
  world.add_pipe(edit rng, none, 1, has_meter: false)
  for _ in 0..2 { world.add_pipe(edit rng, 1, none, has_meter: false) }

  for edit fake in world.pipes { fake.readings = crowded_readings(edit rng) }
  for tank_id in [1, 2] {
    for at in crowded_times(edit rng) {
      world.levels.push(samples.level(tank_id, at, rng.below(2_500)))
    }
  }

  for index, at in crowded_times(edit rng) {
    world.deliveries.push(Delivery { ..samples.truck(at, 1 + rng.below(9_000)), id: index + 1 })
  }

  if has_shutoffs {
    for id in 1..=3 { shut_crowded(edit world, edit rng, id) }
  }

  world
}

// This leaves out any shutoff in which the pipe's meter ran, since the routes refuse those.
fn shut_crowded(edit world: World, edit rng: Rng, pipe_id: Int) {
  for time in crowded_times(edit rng).filter(each => not each.is_instant()) {
    from: Span? = if rng.below(8) == 0 { none } else { spans.instant(time.earliest) }
    until: Span? = if from is not none and rng.below(8) == 0 {
      none
    } else {
      spans.instant(time.latest)
    }

    world.shut(pipe_id, from, until)
    if world.is_refused(pipe_id) { _ = world.shutoffs.pop() }
  }
}

// ## A shutoff that may never have been ended

// The months from October 2026 to February 2027.
pub fn winter() -> List<(YearMonth, Span)> {
  [-92, -61, -31, 0, 31].map(first => {
    month = samples.date(first).year_month()
    (month, spans.month(month) else panic("it's in the calendar"))
  })
}

// The mains, a pump and a tap, one of which is shut in November or December, and read before and
// after. No other has a meter, but the mains may be shut all winter.
pub fn with_one_shutoff(seed: u32) -> World {
  var rng = random.new(seed), world = World { resolutions: [1] }
  for _ in 0..2 { world.add_section() }
  world.add_tank(1, 20_000)
  for (from, to) in [(none, some(1)), (some(1), some(2)), (some(2), none)] {
    world.add_pipe(edit rng, from, to, has_meter: false)
  }

  (id, began) = (1 + rng.below(3), 24 * [-61, -50, -32, -31][rng.below(4)])
  if id != 1 and rng.below(2) == 0 { world.shut(1, none, hour(24 * 59)) }
  if rng.below(3) == 0 { world.shut(id, hour(began - 48), hour(began - rng.below(2))) }
  until: Span? = if rng.below(6) == 0 { hour(began + 1_000) } else { none }
  world.shut(id, samples.hours(began - rng.below(2), began), until)

  var dial = 0
  for hours_after in [-900, -300, -60, -1, 8, 24, 25, 300, 900, 1_500] {
    if rng.below(3) != 0 { continue }
    at = samples.hours(began + hours_after, began + hours_after + rng.below(2))
    shown = dial + [0, 1, 2, 500][rng.below(4)]
    edit readings = world.pipes[id - 1].readings
    readings.push(
      if readings.is_empty() or rng.below(8) == 0 {
        samples.fitted(at, shown)
      } else if rng.below(8) == 0 {
        samples.fitted(at, shown, old_liters: shown)
      } else {
        samples.shown(at, shown)
      }
    )

    if world.is_refused(id) { _ = world.pipes[id - 1].readings.pop() } else { dial = shown }
  }

  world
}
