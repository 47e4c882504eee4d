// Learns how fast movement uses up a margin.
//
// Movement is taken to be speed * steps^exponent. The exponent is 1 for items that go straight,
// 1/2 for a random walk, and less for items that are held in place.

import ./fit { Vote }

must only panic explicitly

// Each list gives a good measure of the speed, so a few are enough, and a change is followed soon.
const lists_kept = 5

// An exponent near 0 would predict that a list lasts forever, from a fluke in two samples.
const lowest_exponent = 0.25

// The two largest movements together, after a list had been used for some steps.
data Sample { steps: F64, movement: F64 }

data Trace { first: Sample, last: Sample }

pub type History {
  // The traces of the latest lists that have one, oldest first.
  traces: List<Trace> = [],

  // Whether the last trace belongs to the list that's in use.
  is_tracing: Bool = false,
}

pub fn History.new() -> History { History {} }

pub fn History.start_list(edit self) { @is_tracing = false }

pub fn History.observe(edit self, steps: Int, movement: F64, margin: F64) {
  if steps == 0 { return }  // The items moved, but not in any step that we know of.

  sample = Sample { steps: F64(steps), movement }
  if not @is_tracing {
    if @traces.size == lists_kept { _ = @traces.remove(0) }
    @traces.push(Trace { first: sample, last: sample })
    @is_tracing = true
  } else if movement <= margin and edit @traces.last() is some(trace) {
    // The sample that ends a list is left out, since it may be a jump that no margin would cover.
    trace.last = sample
  }
}

pub data Pace { speed: F64, exponent: F64 }

// Each list's vote is weighted by how long it lasted. If no movement has been seen, the speed is 0.
pub fn History.pace(self) -> Pace {
  exponents = @traces.filter_map(trace => trace.exponent())
  exponent = (fit.median(exponents) else 1.0).clamp(lowest_exponent, 1.0)
  speeds = @traces.map(trace => trace.speed(exponent))
  Pace { speed: fit.median(speeds) else 0.0, exponent }
}

fn Trace.exponent(self) -> Vote? {
  value = (@last.movement / @first.movement).ln() / (@last.steps / @first.steps).ln()
  if value.is_finite() { Vote { value, weight: @last.steps } } else { none }
}

fn Trace.speed(self, exponent: F64) -> Vote {
  Vote { value: @last.movement / @last.steps.pow(exponent), weight: @last.steps }
}

// Returns how many steps a list with this margin would serve, which is infinite if nothing moves.
pub fn Pace.lifetime(self, margin: F64) -> F64 {
  // It serves the step that it's built for, and one more for each whole move that fits.
  (margin / @speed).pow(1.0 / @exponent).floor() + 1.0
}
