// All that's known of one building over one period.
import ./entries { Delivery, Level }
import ./meters { History }
import ./plumbing { Pipe, Plumbing }
import ./spans { Span }

pub data Logbook {
  period: Span,
  plumbing: Plumbing,
  // One for each of the pipes, in their order. It reaches to the readings on either side of the
  // period, and may skip any beyond those.
  histories: List<History>,
  levels: List<Level>,         // Those within the period, in order of time.
  deliveries: List<Delivery>,  // All that may have unloaded in the period, in order of time.
}

// Returns the positions of the pipes that meet a condition.
pub fn Logbook.pipes_where(self, condition: fn(Pipe) -> Bool) -> List<Int> {
  claim result == range_list(0, @plumbing.pipes.size).filter(at => condition(@plumbing.pipes[at]))

  var found = List<Int>()
  for at, pipe in @plumbing.pipes {
    if condition(pipe) { found.push(at) }
  }

  found
}
