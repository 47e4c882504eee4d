// The advice when a recorded step holds several moves, each with its own check.
import slack { Tuner }
import ./films { Schedule, formula_flight, formula_swings, formula_walk, random_swings }
import ./helpers { usual }
import ./worlds { Spell, World }

test "items that vibrate, with ten moves to a step, come within 25%" {
  world = World { film: formula_swings(0.15, 10.0), recorded_steps: :once_in(10) }
  expect world.overspend_on(32_218.0) <= 1.25
}

test "items that fly, with four moves to a step, come within 15%" {
  expect World { film: formula_flight(0.05), recorded_steps: :once_in(4) }.overspend_on(46_704.0)
    <= 1.15
}

fn any_grouping() -> Schedule { each(:once_in(each(2, 10, 50)), :about_once_in(each(3, 20))) }

test "items that fly or wander come within 5%, however their moves are grouped into steps" {
  set_time_limit(120s)
  world = World {
    film: each(formula_flight(0.005), formula_flight(0.05), formula_walk(1)),
    build_fixed: each(30_000.0, 300_000.0),
    recorded_steps: any_grouping(),
  }

  expect world.worst_overspend() <= 1.05
}

test "items that vibrate come within 15%, however their moves are grouped into steps" {
  set_time_limit(120s)
  world = World {
    film: each(formula_swings(0.15, 10.0), formula_swings(0.1, 40.0), random_swings(0.3, 20.0)),
    build_fixed: each(30_000.0, 300_000.0),
    recorded_steps: any_grouping(),
  }

  expect world.worst_overspend() <= 1.15
}

test "a slow start doesn't mislead it when steps hold several moves" {
  spell = Spell { to: 200, factor: 10.0 }
  world = World { film: formula_walk(each(1..=3)), slow_uses: spell, slow_builds: spell }
  expect World { ..world, recorded_steps: :once_in(10) }.worst_overspend() <= 1.1
}

test "the accounts count recorded steps, and not moves" {
  var tuner = Tuner.new(usual)
  _ = World { film: formula_flight(0.05), recorded_steps: :once_in(10) }.run(edit tuner)
  ledger = tuner.ledger
  expect ledger.steps == 400 and ledger.builds > 400
  expect ledger.earlier_steps + ledger.recent.sum(build => build.steps) == 400
}
