// Learns how fast movement uses up a margin.
//
// Movement is taken to be speed * uses^exponent. The exponent is 1 for items that go straight,
// 1/2 for a random walk, and less for items that are held in place. Items may also move in hops,
// with little to see in between, so the movements that used lists up limit a lifetime too.

import ./fit { Vote }
import ./trails { Sample, Trail, Trails }

must only panic explicitly

// Each list gives a good measure of the speed, so a few are enough, and a change is followed soon.
const lists_kept = 5

// An exponent near 0 would predict that a list lasts forever, from a fluke in two samples.
const lowest_exponent = 0.25

// A list that's this many times as fast as three in four are has met a jump, and not just bad luck.
const jump_ratio = 1.5

// What one list showed of the pace. This isn't a `Trail`, which only ever adds to its records. A
// speed needs the latest movement, even if the items have come back, and a jump has to be left out.
data Trace {
  first: Sample,
  last: Sample,

  // What `last` was one use earlier, in case a later check before the next use ends the list.
  before_last: Sample,

  // The sample that used the list up, unless it was a jump that no margin would cover.
  ending: Sample? = none,
}

fn Trace.new(sample: Sample) -> Trace { Trace { first: sample, last: sample, before_last: sample } }

// What the latest lists showed. The pace is fitted to their traces, and then held to their trails.
pub type History {
  // The traces of the latest lists that have one, oldest first.
  traces: List<Trace> = [],

  // Whether the last trace belongs to the list that's in use.
  is_tracing: Bool = false,

  // The trail from each build.
  trails: Trails = Trails.new(),
}

pub fn History.new() -> History { History {} }

pub fn History.start_list(edit self) {
  @is_tracing = false
  @trails.restart()
}

pub fn History.latest_trails(self) -> List<read Trail> { @trails.latest(lists_kept) }

// Of several checks between two uses, only the latest counts, since the others may have come before
// the items moved.
pub fn History.observe(edit self, uses: Int, movement: F64, margin: F64, max_margin: F64) {
  if uses == 0 { return }  // The items moved, but the list has yet to be used.

  sample = Sample { uses: F64(uses), movement }
  @trails.observe(sample)
  if not @is_tracing {
    if @traces.size == lists_kept { _ = @traces.remove(0) }
    @traces.push(Trace.new(sample))
    @is_tracing = true
  }

  edit trace = @traces.last() else panic("the list in use has a trace")
  if sample.uses == trace.first.uses { trace = Trace.new(sample) }
  if sample.uses > trace.last.uses { trace.before_last = trace.last }
  trace.last = if movement <= margin { sample } else { trace.before_last }
  if margin < movement <= max_margin { trace.ending = sample }
}

pub data Pace {
  speed: F64,
  exponent: F64,

  // How a typical list was used up, or none if a typical one wasn't.
  ending: Sample? = none,
}

// Each list's vote is weighted by how long it lasted. If no movement has been seen, the speed is 0.
pub fn History.pace(self) -> Pace {
  exponents = @traces.filter_map(trace => trace.exponent())
  exponent = (fit.median(exponents) else 1.0).clamp(lowest_exponent, 1.0)
  speeds = @traces.map(trace => trace.speed(exponent))
  Pace { speed: fit.median(speeds) else 0.0, exponent, ending: @typical_ending() }
}

fn History.typical_ending(self) -> Sample? {
  typical = try fit.median(@traces.map(trace => trace.ending_speed()))
  (try @traces.first_where(trace => trace.ending_speed().value == typical)).ending
}

fn Trace.ending_speed(self) -> Vote {
  ending = @ending else return Vote { value: 0.0, weight: @last.uses }
  Vote { value: ending.movement / ending.uses, weight: ending.uses }
}

fn Trace.exponent(self) -> Vote? {
  value = (@last.movement / @first.movement).ln() / (@last.uses / @first.uses).ln()
  if value.is_finite() { Vote { value, weight: @last.uses } } else { none }
}

fn Trace.speed(self, exponent: F64) -> Vote {
  Vote { value: @last.movement / @last.uses.pow(exponent), weight: @last.uses }
}

// Returns how many uses a list with this margin would serve, which is infinite if nothing moves.
pub fn Pace.lifetime(self, margin: F64) -> F64 {
  steady = @moves_to_use_up(margin, @speed)
  ending = @ending else return steady
  min(steady, ending.uses * @moves_to_use_up(margin, ending.movement))
}

// Returns how many times the typical speed the unluckiest of these lists had, which is at least 1.
pub fn Pace.bad_luck(self, lists: [read Trail]) -> F64 {
  speeds = lists.map(list => list.farthest / list.uses.pow(@exponent)).sorted()
  fast = speeds.get(speeds.size * 3 / 4) else return 1.0
  ratio = (speeds.last_where(speed => speed < fast * jump_ratio) else 0.0) / @speed
  if 1.0 < ratio < F64.infinity() { ratio } else { 1.0 }
}

// Returns how many moves of this length fit in the margin, and one more that doesn't.
fn Pace.moves_to_use_up(self, margin: F64, length: F64) -> F64 {
  (margin / length).pow(1.0 / @exponent).floor() + 1.0
}
