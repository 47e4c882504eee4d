// Runs the tuner in ideal worlds, and compares what it spends with the best fixed margin. In a
// World of worlds.tests the items really move. Here the movement since each build follows the very
// formula that the package fits, so what's tested is how it fits costs and chooses from them.
import random
import slack { Position, Settings, Tuner }
import vectors { vec3 }
import ./helpers { least_cost, usual, usual_with_early_rebuilds, whole }

// One item does all the moving. Times are in microseconds, and they and the pairs are for each
// item.
data IdealWorld {
  settings: Settings = usual,

  // The cutoff that has been set, if any.
  cutoff: F64? = none,

  // Each build has the next of these numbers of items, as if a rebuild let some come and go.
  crowds: List<Size> = [1],

  speed: F64 = 0.02,
  exponent: F64 = 1.0,
  steps_between_arrivals: Int? = none,
  step_fixed: F64 = 2000.0,
  step_per_pair: F64 = 1.0,
  build_fixed: F64 = 30_000.0,
  build_per_pair: F64 = 4.0,

  // A timing is reported wrong by up to this fraction, and sometimes includes an hour's pause.
  noise: F64 = 0.0,
  pause_chance: F64 = 0.0,
}

fn IdealWorld.pairs(self, margin: F64) -> F64 {
  reach = (@cutoff else @settings.cutoff) + margin
  10_000.0 * (reach / @settings.cutoff).powi(@settings.dimensions)
}

fn IdealWorld.step_time(self, margin: F64) -> F64 { @step_fixed + @step_per_pair * @pairs(margin) }

fn IdealWorld.build_time(self, margin: F64) -> F64 {
  @build_fixed + @build_per_pair * @pairs(margin)
}

fn IdealWorld.movement(self, age: Int) -> F64 { @speed * F64(age).pow(@exponent) }

fn IdealWorld.has_arrival(self, step: Int) -> Bool {
  @steps_between_arrivals is some(interval) and step % interval == 0
}

fn IdealWorld.reported(self, time: F64, edit rng: random.Rng) -> Duration {
  measured = time * (1.0 + @noise * (2.0 * rng.float() - 1.0))
  pause = if rng.chance(@pause_chance) { 1h } else { 0s }
  whole(measured) * 1us + pause
}

const steps = 2000

// Returns the true cost for each item of a run with the tuner's margins.
fn IdealWorld.run(self, edit tuner: Tuner, seed: Int) -> F64 {
  var rng = random.new(seed), total = 0.0, age = 0
  var positions = List.filled(@crowds[0], vec3(0.0, 0.0, 0.0))
  for step in 1..=steps {
    if @has_arrival(step) { tuner.record_added_item() }
    positions[0].x = @movement(age)
    if tuner.check(positions) is :rebuild(margin, _) {
      items = @crowds[tuner.ledger.builds % @crowds.size]
      positions = List.filled(items, vec3(0.0, 0.0, 0.0))
      pairs = whole(@pairs(margin))
      elapsed = @reported(@build_time(margin), edit rng)
      tuner.record_build(positions, margin, pairs * items, elapsed * items)
      total += @build_time(margin)
      age = 0
    }

    tuner.record_step(@reported(@step_time(tuner.margin), edit rng) * positions.size)
    total += @step_time(tuner.margin)
    age += 1
  }

  total
}

fn IdealWorld.run_fixed(self, margin: F64) -> F64 {
  var total = @build_time(margin), age = 0
  for step in 1..=steps {
    if @movement(age) > margin or @has_arrival(step) {
      total += @build_time(margin)
      age = 0
    }

    total += @step_time(margin)
    age += 1
  }

  total
}

// Returns the tuner's cost as a multiple of the best fixed margin's, after a run to settle in.
fn IdealWorld.overspend(self, edit tuner: Tuner, seed: Int = 0) -> F64 {
  best = least_cost(@settings, 61, margin => @run_fixed(margin))
  _ = @run(edit tuner, seed)
  @run(edit tuner, seed + 1) / best
}

test "it comes within 3% of the best fixed margin" {
  world = each(
    IdealWorld {},
    IdealWorld { speed: 0.002 },
    IdealWorld { speed: 0.1 },
    IdealWorld { speed: 0.05, exponent: 0.5 },
    IdealWorld { build_fixed: 3_000_000.0 },
    IdealWorld { build_fixed: 0.0, build_per_pair: 0.2 },
    IdealWorld { step_fixed: 100_000.0 },
    IdealWorld { settings: Settings { ..usual, dimensions: 2 } },
    IdealWorld { settings: Settings { ..usual, dimensions: 1 } },
    IdealWorld {
      settings: Settings { ..usual, dimensions: 1 },
      speed: 0.1,
      build_fixed: 300_000.0,
    },
    IdealWorld { crowds: [40] },
    IdealWorld { crowds: [1, 40, 6] },
    IdealWorld { settings: Settings { ..usual, max_margin: 0.1 } },
    IdealWorld { settings: Settings { ..usual, min_margin: 1.5 } },
  )

  var tuner = Tuner.new(world.settings)
  expect world.overspend(edit tuner) <= 1.03
}

test "it comes within 5% although timings are 20% off and some include a long pause" {
  world = IdealWorld { speed: each(0.01, 0.05), noise: 0.2, pause_chance: 0.002 }
  var tuner = Tuner.new(world.settings)
  expect world.overspend(edit tuner, each(0..5)) <= 1.05
}

test "it follows a change of speed or of cost" {
  var tuner = Tuner.new(usual)
  _ = IdealWorld {}.run(edit tuner, 0)
  changed =
    each(IdealWorld { speed: 0.1 }, IdealWorld { speed: 0.004 }, IdealWorld { step_per_pair: 10.0 })
  expect changed.overspend(edit tuner) <= 1.03
}

test "it follows a change of cutoff, although timings are 20% off and some include a long pause" {
  world = IdealWorld { speed: each(0.01, 0.05), noise: 0.2, pause_chance: 0.002 }
  (cutoff, seed) = (each(0.5, 6.0), each(0..5))
  var tuner = Tuner.new(usual)
  _ = world.run(edit tuner, seed + 2)
  tuner.set_cutoff(cutoff)
  expect IdealWorld { ..world, cutoff }.overspend(edit tuner, seed) <= 1.05
}

test "it finds a wide margin from one so narrow that each list lasts a step" {
  world = IdealWorld { speed: 0.3, build_fixed: 1_000_000.0 }
  var tuner = Tuner.new(usual)
  tuner.record_build([vec3(0.0, 0.0, 0.0)], 0.02, 10_300, 1s)
  expect world.overspend(edit tuner) <= 1.03
}

test "it goes to the narrowest margins if no list can last two steps" {
  var tuner = Tuner.new(usual)
  expect IdealWorld { speed: 9.0 }.overspend(edit tuner) <= 1.03
}

test "it doesn't pay for a margin that new items would leave unused" {
  world = IdealWorld {
    speed: 0.005,
    build_fixed: 3_000_000.0,
    steps_between_arrivals: each(1, 4, 25),
  }

  var tuner = Tuner.new(usual)
  expect world.overspend(edit tuner) <= 1.03

  // Without arrivals, the best margin here is about 1.
  expect tuner.margin < 0.6
}

test "with no step recorded, the margin stays" {
  var tuner = Tuner.new(usual)
  tuner.record_build([vec3(0.0, 0.0, 0.0)], 0.5, 100, 1s)
  expect tuner.check([vec3(1.0, 0.0, 0.0)]) == :rebuild(0.5, :moved)
}

test "items that come to rest keep their wide list, unless an early rebuild is allowed" {
  may_rebuild_early = each(false, true)
  var tuner = Tuner.new(Settings { ..usual, may_rebuild_early })
  _ = IdealWorld { speed: 0.3, build_fixed: 1_000_000.0 }.run(edit tuner, 0)
  (wide, builds) = (tuner.margin, tuner.ledger.builds)
  expect wide > 1.5
  _ = IdealWorld { speed: 0.0, build_fixed: 1_000_000.0 }.run(edit tuner, 0)
  if may_rebuild_early {
    expect tuner.margin < wide / 3.0
  } else {
    expect tuner.margin == wide and tuner.ledger.builds == builds
  }
}

test "steady movement never calls for an early rebuild" {
  var tuner = Tuner.new(usual_with_early_rebuilds)
  expect IdealWorld { speed: 0.002, noise: 0.2 }.overspend(edit tuner, each(0..3)) <= 1.03
  expect tuner.ledger.recent.all(build => build.reason == :moved)
}

test "advice to rebuild early may be ignored, and doesn't hide a later demand" {
  var tuner = Tuner.new(usual_with_early_rebuilds)
  origin: List<Position> = [vec3(0.0, 0.0, 0.0)]
  tuner.record_build(origin, 3.0, 1000, 1ms)
  for _ in 0..16 { tuner.record_step(1ms) }
  expect tuner.check(origin) == :rebuild(2.0, :too_wide)
  expect tuner.check(origin) == :keep
  expect tuner.check([vec3(3.5, 0.0, 0.0)]) is :rebuild(_, :moved)
}

test "after many builds, the margin still strays to each side of the best in turn" {
  var tuner = Tuner.new(usual)
  _ = IdealWorld { speed: 0.05, exponent: 0.5 }.run(edit tuner, 0)
  expect tuner.ledger.builds > 40
  margins = tuner.ledger.recent.map(build => build.margin).last_items(10)
  for i in 2..margins.size {
    expect (margins[i] - margins[i - 1]) * (margins[i - 1] - margins[i - 2]) < 0.0
  }
}

// The item moves by `stride` 256ths, and the list may be checked before that as well as after.
data Move { stride: i8, has_extra_check: Bool }

test "extra checks of items that haven't moved change no advice" (moves: List<Move>) {
  var plain = Tuner.new(usual), now: List<Position> = [vec3(0.0, 0.0, 0.0)]
  plain.record_build(now, 0.5, 1000, 10ms)
  var anxious = copy plain
  for move in moves {
    plain.record_step(1ms)
    anxious.record_step(1ms)
    if move.has_extra_check { expect anxious.check(now) == :keep }
    now[0].x += F64(move.stride) / 256.0
    advice = plain.check(now)
    expect anxious.check(now) == advice and anxious.next_margin() == plain.next_margin()
    if advice is :rebuild(margin, _) {
      plain.record_build(now, margin, 1000, 10ms)
      anxious.record_build(now, margin, 1000, 10ms)
    }
  }
}

test "pauses don't mislead it when lists last so long that most of them include one" {
  world = IdealWorld { speed: 0.001, noise: 0.2, pause_chance: 0.01 }
  var tuner = Tuner.new(usual)
  expect world.overspend(edit tuner, each(0..5)) <= 1.05
}

// Uses lists of four margins for 40 steps each, and returns the margin that's then advised.
fn margin_after(extra_time: fn(Int) -> Duration) -> F64 {
  world = IdealWorld { speed: 0.002 }
  var tuner = Tuner.new(usual)
  for list, margin in [0.12, 0.15, 0.09, 0.1] {
    pairs = world.pairs(margin).to_int() else panic("a size is finite")
    tuner.record_build([vec3(0.0, 0.0, 0.0)], margin, pairs, 30ms + 4us * pairs)
    for age in 0..40 {
      tuner.record_step(2ms + 1us * pairs + extra_time(40 * list + age))
      _ = tuner.check([vec3(world.movement(age + 1), 0.0, 0.0)])
    }
  }

  tuner.next_margin()
}

test "long pauses change no advice, whichever lists they come in" (pauses: List<(u8, u16)>) {
  // Up to one step in ten is paused, for anything from 2 s to 18 hours.
  at = each(1..10)
  extra = Map.of(pauses, ((slot, seconds)) => (Int(slot) % 16 * 10 + at, 2s + 1s * Int(seconds)))
  usual_advice = margin_after(_ => 0s)
  expect margin_after(step => extra.get(step) else 0s) == usual_advice
  expect 0.07 < usual_advice < 0.14  // So the limit on a change of margin hides nothing.
}
