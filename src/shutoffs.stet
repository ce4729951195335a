// Times for which pipes were shut.
import json { Json }
import ./spans { Span }

part proofs/shutoffs

// With no `from` its pipes had never been open, and with no `until` they're still shut.
pub data Shutoff { id: Int, pipe_ids: List<Int>, from: Span?, until: Span? }
  where not (from is some(closed) and until is some(opened) and opened.earliest <= closed.latest)

pub Shutoff is Json { writes_null = true }

pub fn Shutoff.surely_shut(self) -> Span {
  // Whenever within its times the valves were really closed and opened, they were shut for all of
  // this.
  claim if @from is some(closed) { closed.latest <= result.earliest }
  claim if @until is some(opened) { result.latest <= opened.earliest }

  Span {
    earliest: @from?.latest else spans.all_time.earliest,
    latest: @until?.earliest else spans.all_time.latest,
  }
}

// When one pipe was surely shut, in order. Shutoffs that touch or overlap are one time here.
pub type ShutTimes { pub readonly times: List<Span> = [] }
  claim every i in 0..@times.size {
    every j in i + 1..@times.size { @times[i].latest < @times[j].earliest }
  }

pub fn ShutTimes.new(shutoffs: [Span]) -> ShutTimes {
  // Joining them neither adds a moment nor drops one.
  claim every at: Moment { is_in_any(result.times, at) == is_in_any(shutoffs, at) }

  in_order = shutoffs.sorted_by(each => each.earliest)
  var times = List<Span>()
  for done, next in in_order {
    invariant every at: Moment { is_in_any(times, at) == is_in_any(in_order[..done], at) }
    invariant every time in times {
      every later in in_order[done..] { time.earliest <= later.earliest }
    }

    if edit times.last() is some(last) and next.earliest <= last.latest {
      last.latest = max(last.latest, next.latest)
    } else {
      times.push(next)
    }
  }

  ShutTimes { times }
}

spec fn is_in_any(times: [Span], at: Moment) -> Bool {
  any time in times { time.earliest <= at < time.latest }
}

// Whether the pipe was surely shut from one moment to the other, both included.
pub spec fn ShutTimes.lasted(self, from: Moment, to: Moment) -> Bool {
  any time in @times { time.earliest <= from and to <= time.latest }
}

pub fn ShutTimes.covers(self, from: Moment, to: Moment) -> Bool {
  claim result == @lasted(from, to)

  @times.get(@first_to_reach(to)) is some(time) and time.earliest <= from
}

// Returns the position of the shut time that has all of `during`, if one does.
pub fn ShutTimes.find(self, during: Span) -> Int? {
  claim result is none or @lasted(during.earliest, during.latest)
  claim every at, time in @times {
    (result == some(at)) == (time.earliest <= during.earliest and during.latest <= time.latest)
  }

  if @covers(during.earliest, during.latest) { @first_to_reach(during.latest) } else { none }
}

// If the pipe is still shut, returns since when.
pub fn ShutTimes.unended_since(self) -> Moment? {
  last = try @times.last()
  if last.latest == spans.all_time.latest { last.earliest } else { none }
}

fn ShutTimes.first_to_reach(self, at: Moment) -> Int {
  @times.partition_point(time => time.latest < at)
}

// Returns for how many microseconds the pipe wasn't shut, between two that count from 1970.
pub fn ShutTimes.micros_open(self, from: Int, to: Int) -> Int {
  require from <= to
  claim result == @open_clock(to) - @open_clock(from)

  to
    - from
    - @times.sum(time => max(min(to, time.latest.micros()) - max(from, time.earliest.micros()), 0))
}

// What a clock would show, in microseconds, if it stood still whenever the pipe was shut.
pub spec fn ShutTimes.open_clock(self, at: Int) -> Int { at - shut_by(@times, at) }

spec fn shut_by(times: [Span], at: Int) -> Int {
  times.sum(
    time => min(max(at, time.earliest.micros()), time.latest.micros()) - time.earliest.micros()
  )
}
