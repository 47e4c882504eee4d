// What a tuner passes on to the parts that choose its margin.
import vectors { vec3 }
import ./pace { Pace }
import ./tests/helpers { usual }

// Builds a list, and moves its one item to each of these places in turn, a step apart.
fn Tuner.use_list(edit self, margin: F64, xs: [F64]) {
  @record_build([vec3(0.0, 0.0, 0.0)], margin, 1000, 10ms)
  for x in xs {
    @record_step(1ms)
    _ = @check([vec3(x, 0.0, 0.0)])
  }
}

test "each list is measured by itself, so one odd list is outvoted" {
  var tuner = Tuner.new(usual)
  for _ in 0..2 { tuner.use_list(1.0, [0.25, 0.5, 0.75, 1.0]) }
  tuner.use_list(1.0, [0.01, 0.01])
  expect tuner.learner.history.pace() == Pace { speed: 0.25, exponent: 1.0 }
}

test "a jump that ends a list isn't taken for the items' speed" {
  var tuner = Tuner.new(usual)
  tuner.use_list(1.0, [0.25, 0.5, 500.0])
  expect tuner.learner.history.pace() == Pace { speed: 0.25, exponent: 1.0 }
}

test "a margin that was used up isn't expected to last longer next time" (path: List<u8>, end: u8) {
  // The item goes anywhere within the margin, and then to where some wider one would have held.
  xs = path.map(x => F64(x) / 255.0) + [1.01 + F64(end) / 100.0]
  var tuner = Tuner.new(usual)
  tuner.use_list(1.0, xs)
  expect tuner.learner.history.pace().lifetime(1.0) <= F64(xs.size)
}

test "a check that comes before the items have moved doesn't make them seem slower" {
  var tuner = Tuner.new(usual), now: List<Position> = [vec3(0.0, 0.0, 0.0)]
  tuner.record_build(now, 0.5, 1000, 10ms)
  for _ in 0..3 {
    tuner.record_step(1ms)
    expect tuner.check(now) == :keep
    now[0].x += 0.25
    _ = tuner.check(now)
  }

  expect tuner.learner.history.pace().speed == 0.25
}

test "each move in a step is a use of the list, and a new cutoff isn't" {
  var tuner = Tuner.new(usual)
  tuner.record_build([vec3(0.0, 0.0, 0.0)], 1.0, 1000, 10ms)
  for x in [0.25, 0.5, 0.75] {
    _ = tuner.check([vec3(x, 0.0, 0.0)])
    tuner.set_cutoff(2.0 + x / 8.0)
    _ = tuner.check([vec3(x, 0.0, 0.0)])
  }

  // This one uses the list up, and is checked twice.
  for _ in 0..2 {
    expect tuner.check([vec3(1.5, 0.0, 0.0)]) is :rebuild(_, :moved)
  }

  tuner.record_step(4ms)
  expect tuner.learner.usage.uses == 4 and tuner.ledger.steps == 1
}
