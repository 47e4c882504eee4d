// Runs the tuner on items that really fly, wander or vibrate. In tuning.tests they move by the
// formula that the package fits, so it's these tests that show the limits which README.md gives.
import math { tau }
import random
import slack { Position, Settings, Tuner }
import vectors { vec3 }

const usual = Settings { cutoff: 2.0, min_margin: 0.02, max_margin: 4.0 }
const items = 8

// A run has this many steps to settle in, and as many again that are counted.
const steps = 2000

// Where all the items are at each step.
type Film = List<List<Position>>

fn normal_vector(edit rng: random.Rng) -> Position {
  vec3(rng.normal(), rng.normal(), rng.normal())
}

fn uniform_vector(edit rng: random.Rng) -> Position { vec3(rng.float(), rng.float(), rng.float()) }

fn flying(speed: F64) -> Film {
  var rng = random.new(1)
  velocities = List.filled_by(items, _ => normal_vector(edit rng).scale(speed))
  List.filled_by(2 * steps, step => velocities.map(velocity => velocity.scale(F64(step))))
}

fn wandering(stride: F64) -> Film {
  var rng = random.new(1), places = List.filled(items, vec3(0.0, 0.0, 0.0)), film: Film = []
  for _ in 0..2 * steps {
    for edit place in places { place += normal_vector(edit rng).scale(stride) }
    film.push(places)
  }

  film
}

// Each item swings about a fixed place, as in a warm solid, with its own rate and phase on each
// axis. A swing takes about `cycle` steps.
fn vibrating(amplitude: F64, cycle: F64) -> Film {
  var rng = random.new(1), swings = List<(Position, Position)>()
  for _ in 0..items {
    rate = uniform_vector(edit rng).map(x => (0.5 + x) * tau / cycle)
    swings.push((rate, uniform_vector(edit rng).scale(tau)))
  }

  List.filled_by(2 * steps, step => swings.map(((rate, phase)) => {
    (rate.scale(F64(step)) + phase).map(angle => amplitude * angle.sin())
  }))
}

fn first_few(film: Film, count: Int) -> Film { film.map(positions => copy positions[..count]) }

// The positions are only brought up to date once in so many steps.
fn in_hops(film: Film, interval: Int) -> Film {
  List.filled_by(film.size, step => copy film[step - step % interval])
}

// Times are in microseconds.
data World { film: Film, build_fixed: F64 = 30_000.0 }

fn pairs(margin: F64) -> F64 { 10_000.0 * (1.0 + margin / usual.cutoff).powi(3) }
fn step_time(margin: F64) -> F64 { 2000.0 + pairs(margin) }
fn World.build_time(self, margin: F64) -> F64 { @build_fixed + 4.0 * pairs(margin) }
fn whole(amount: F64) -> Int { amount.round().to_int() else panic("an amount is finite") }

// Returns the cost of the steps that are counted.
fn World.run(self, edit tuner: Tuner) -> F64 {
  var total = 0.0
  for step, positions in @film {
    if step == steps { total = 0.0 }
    if tuner.check(positions) is :rebuild(margin, _) {
      tuner.record_build(positions, margin, whole(pairs(margin)), 1us * whole(@build_time(margin)))
      total += @build_time(margin)
    }

    tuner.record_step(1us * whole(step_time(tuner.margin)))
    total += step_time(tuner.margin)
  }

  total
}

// This applies the rule for rebuilding by itself, so that the yardstick owes nothing to the
// package.
fn World.run_fixed(self, margin: F64) -> F64 {
  var built_at = 0, builds = 0
  for step, positions in @film {
    var largest = 0.0, second = 0.0
    for i, position in positions {
      moved = (position - @film[built_at][i]).length()
      (largest, second) = (max(largest, moved), max(second, min(largest, moved)))
    }

    if largest + second > margin {
      built_at = step
      builds += Int(step >= steps)
    }
  }

  F64(steps) * step_time(margin) + F64(builds) * @build_time(margin)
}

fn World.best_fixed_cost(self) -> F64 {
  margins = List.filled_by(121, i => 0.02 * 200.0.pow(F64(i) / 120.0))
  margins.map(margin => @run_fixed(margin)).min() else panic("there are 121")
}

// Returns the tuner's cost as a multiple of the best fixed margin's, by default and with
// `may_rebuild_early`.
fn World.overspend(self) -> (F64, F64) {
  var plain = Tuner.new(usual), early = Tuner.new(Settings { ..usual, may_rebuild_early: true })
  best = @best_fixed_cost()
  (@run(edit plain) / best, @run(edit early) / best)
}

test "with items that fly or wander, it comes within 3% of the best fixed margin" {
  size = each(0.002, 0.02)
  film = if each(true, false) { flying(size) } else { wandering(size) }
  (plain, early) = World { film, build_fixed: each(30_000.0, 300_000.0) }.overspend()
  expect plain <= 1.03 and early <= 1.03
}

// These are the figures in README.md. They're known limits, which a change mustn't make worse.
test "with items that vibrate, it can spend much more than the best fixed margin" {
  (amplitude, cycle, build_fixed, plain_limit, early_limit) = each(
    (0.15, 200.0, 30_000.0, 1.01, 1.01),  // Lists are best used up long before a swing ends.
    (0.01, 40.0, 30_000.0, 1.31, 1.04),   // The first margin is too wide, and is never used up.
    (0.1, 200.0, 300_000.0, 1.15, 1.15),  // It stops short of a margin that would last for good.
    (0.15, 10.0, 30_000.0, 2.12, 2.12),   // The same, with much faster swings.
    (0.1, 40.0, 300_000.0, 1.05, 1.05),   // It reaches a margin that lasts, and keeps it.
  )

  (plain, early) = World { film: vibrating(amplitude, cycle), build_fixed }.overspend()
  expect plain <= plain_limit and early <= early_limit
}

test "a first margin that vibrating items never use up is kept for good" {
  var tuner = Tuner.new(usual)
  first = tuner.margin
  _ = World { film: vibrating(0.01, 40.0) }.run(edit tuner)
  expect tuner.margin == first and tuner.ledger.builds == 1 and tuner.next_margin() < first
}

test "items that only move at every other step aren't taken to be at rest" {
  (plain, early) = World { film: in_hops(flying(0.04), 2), build_fixed: 3_000_000.0 }.overspend()
  expect plain <= 1.03 and early <= 1.03
}

test "with items that move in hops, it comes within 20% of the best fixed margin" {
  size = each(0.01, 0.04)
  film = in_hops(if each(true, false) { flying(size) } else { wandering(size) }, each(2, 5, 10))
  (plain, early) = World { film, build_fixed: each(300_000.0, 3_000_000.0) }.overspend()
  expect plain <= 1.2 and early <= 1.2
}

test "allowing early rebuilds adds no more than 2% to the cost, however the items vibrate" {
  film = vibrating(each(0.01, 0.03, 0.05, 0.1, 0.15, 0.3), each(10.0, 25.0, 40.0, 200.0))
  world = World { film: first_few(film, each(1, items)), build_fixed: each(30_000.0, 300_000.0) }
  var plain = Tuner.new(usual), early = Tuner.new(Settings { ..usual, may_rebuild_early: true })
  expect world.run(edit early) <= 1.02 * world.run(edit plain)
}
