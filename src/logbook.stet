// All that's known of one building over one period.
import ./entries { Delivery, Level }
import ./meters { History }
import ./plumbing { Pipe, Plumbing }
import ./shutoffs { ShutTimes, Shutoff }
import ./spans { Span }

pub data Logbook {
  period: Span,
  plumbing: Plumbing,
  // One for each of the pipes, in their order. It reaches to the readings on either side of the
  // period, and may skip any beyond those. For shares, it has the two of its last step too.
  histories: List<History>,
  levels: List<Level>,         // Those within the period, in order of time.
  deliveries: List<Delivery>,  // All that may have unloaded in the period, in order of time.
  // All that bear on it or on the readings around it, in order of time.
  shutoffs: List<Shutoff> = [],
}

// Keeps the shutoffs, and gives each pipe's history its own.
pub fn Logbook.set_shutoffs(edit self, take shutoffs: List<Shutoff>) {
  var by_pipe = Map<Int, List<Span>>()
  for shutoff in shutoffs {
    for id in shutoff.pipe_ids { by_pipe.get_or_insert(id, []).push(shutoff.surely_shut()) }
  }

  for at, pipe in @plumbing.pipes {
    @histories[at].shut = ShutTimes(by_pipe.get(pipe.id) else [])
  }

  @shutoffs = shutoffs
}

// Returns the positions of the pipes that meet a condition.
pub fn Logbook.pipes_where(self, condition: fn(Pipe) -> Bool) -> List<Int> {
  claim result == range_list(0, @plumbing.pipes.size).filter(at => condition(@plumbing.pipes[at]))

  var found = List<Int>()
  for at, pipe in @plumbing.pipes {
    if condition(pipe) { found.push(at) }
  }

  found
}
