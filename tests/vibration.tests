// Items that vibrate in place, for which a margin that's just wide enough may last for good.
import slack { Settings, Tuner }
import vectors { vec3 }
import ./films {
  followed_by, formula_flight, formula_swings, random_flight, random_swings, spliced,
}
import ./helpers { usual, usual_with_early_rebuilds }
import ./worlds { World }

test "items that swing in place aren't rebuilt for ever" {
  (amplitude, cycle, build_fixed) = each(
    (0.15, 10.0, 30_000.0),
    (0.1, 40.0, 30_000.0),
    (0.3, 10.0, 30_000.0),
    (0.3, 40.0, 300_000.0),
  )

  expect World { film: formula_swings(amplitude, cycle), build_fixed }.worst_overspend() <= 1.15
}

test "slow swings keep a narrow margin that's often used up, since that's cheaper" {
  expect World { film: formula_swings(0.15, 200.0) }.worst_overspend() <= 1.03
}

test "the advice follows items that stop swinging and fly off" {
  world = World { film: spliced(formula_swings(0.15, 10.0), 1000, formula_flight(0.002)) }
  expect world.worst_overspend() <= 1.05
}

// The swings are wide enough to use the first margin up.
test "it comes within 15% of the best fixed margin, however far and fast the items swing" {
  set_time_limit(120s)
  (amplitude, cycle) = (each(0.06, 0.1, 0.15, 0.2, 0.3), each(5.0, 10.0, 20.0, 40.0, 100.0, 200.0))
  film = if each(true, false) {
    formula_swings(amplitude, cycle)
  } else {
    random_swings(amplitude, cycle)
  }

  expect World { film, build_fixed: each(30_000.0, 300_000.0) }.worst_overspend() <= 1.15
}

test "it comes within 5% once the items have flown off, whatever their swings were" {
  film = followed_by(
    random_swings(each(0.1, 0.2), each(10.0, 100.0)),
    500,
    random_flight(each(0.002, 0.02)),
  )
  expect World { film, build_fixed: each(30_000.0, 300_000.0) }.worst_overspend() <= 1.05
}

// The yardstick is the swings alone, as a fixed margin could be lucky in when they begin.
test "it finds the margin that lasts for items that only begin to swing during the run" {
  swings = formula_swings(each(0.15, 0.3), each(10.0, 40.0))
  before = each(random_flight(0.01), formula_swings(0.07, 10.0))
  best = World { film: swings }.best_fixed_cost()
  var tuner = Tuner.new(Settings { ..usual, may_rebuild_early: each(false, true) })
  expect World { film: followed_by(before, 500, swings) }.run(edit tuner) <= 1.15 * best
}

test "swings across the edge of a box that wraps cost what they do in open space" {
  swings = formula_swings(0.15, 10.0)
  wrapped = swings.map(positions => positions.map(position => position.map(x => x.floor_mod(20.0))))
  var tuner = Tuner.new(Settings { ..usual, period: vec3(20.0, 20.0, 20.0) })
  expect World { film: wrapped }.run(edit tuner) <= 1.15 * World { film: swings }.best_fixed_cost()
}

// The first margin is 1.10.
const starting_wide = Settings { ..usual, min_margin: 0.3 }

test "a list that's far too wide for the swings is given up, but only if that's allowed" {
  world = World { film: formula_swings(0.1, 40.0), settings: starting_wide }
  expect world.overspend().1 <= 1.15
  var plain = Tuner.new(starting_wide)
  _ = world.run(edit plain)
  expect plain.ledger.builds == 1
}

test "with early rebuilds, it comes within 15% from any margin that's too wide for the swings" {
  set_time_limit(120s)
  (amplitude, cycle) = (each(0.03, 0.06, 0.1, 0.15), each(5.0, 20.0, 40.0, 200.0))
  film = if each(true, false) {
    formula_swings(amplitude, cycle)
  } else {
    random_swings(amplitude, cycle)
  }

  world = World { film, build_fixed: each(30_000.0, 300_000.0) }
  best = world.best_fixed_cost()
  var tuner = Tuner.new(usual_with_early_rebuilds)
  world.build(edit tuner, 0, each(1.1, 3.0))
  expect world.run(edit tuner) <= 1.15 * best
}

test "advice to rebuild early that's ignored changes no demand" {
  world = World {
    film: spliced(formula_swings(each(0.03, 0.15), 40.0), 1000, formula_flight(0.002)),
  }

  var plain = Tuner.new(usual), early = Tuner.new(usual_with_early_rebuilds)
  for step, positions in world.film {
    advice = plain.check(positions)
    other = early.check(positions)
    expect other == advice or (advice == :keep and other is :rebuild(_, :too_wide))
    if advice is :rebuild(margin, _) {
      world.build(edit plain, step, margin)
      world.build(edit early, step, margin)
    }

    plain.record_step(20ms)
    early.record_step(20ms)
  }
}

// The yardstick is the later swings alone.
test "with early rebuilds, it comes within 15% once wider movement has died down" {
  swings = formula_swings(each(0.05, 0.1), each(10.0, 40.0))
  before = each(random_flight(0.05), formula_swings(0.15, 10.0), formula_swings(0.3, 40.0))
  best = World { film: swings }.best_fixed_cost()
  var tuner = Tuner.new(usual_with_early_rebuilds)
  expect World { film: followed_by(before, 300, swings) }.run(edit tuner) <= 1.15 * best
}
