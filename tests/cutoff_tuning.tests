// The advice when the cutoff changes during a run.
import math { tau }
import slack { Settings, Tuner }
import ./films { formula_flight, formula_swings, random_flight, random_walk, resting }
import ./helpers { usual }
import ./worlds { World, cutoffs_by, in_boxes, swelling }

// The cutoff changes once, at the start of step 1,000.
fn World.changing(self, from: F64, to: F64) -> World {
  cutoffs = cutoffs_by(step => if step < 1000.0 { from } else { to })
  World { ..self, cutoffs, settings: Settings { ..@settings, cutoff: from } }
}

test "after the cutoff falls from 4 to 1, it comes within 5% of the best margin for 1" {
  world = World { film: formula_flight(0.002) }.changing(4.0, 1.0)
  expect (world.best_fixed_cost() / 2000.0).is_near(5298.0, 1.0)
  expect world.worst_overspend() <= 1.05
}

test "the tuning goes on from the margin that it had reached" {
  world = World { film: formula_flight(0.02), build_fixed: 3_000_000.0 }
  var tuner = Tuner.new(usual)
  _ = world.run(edit tuner)
  (margin, accounts, advised) = (tuner.margin, copy tuner.ledger.recent, tuner.next_margin())
  tuner.set_cutoff(each(1.9, 2.1))
  expect margin > 1.0 and tuner.margin == margin and tuner.ledger.recent == accounts
  expect tuner.next_margin().is_near(advised, 0.1 * advised)
}

test "after a rise or a fall, items that fly or wander come within 5%" {
  set_time_limit(120s)
  (from, to) = each((2.0, 2.2), (1.0, 4.0), (0.0, 2.0), (8.0, 1.0))
  size = each(0.002, 0.02)
  film = if each(true, false) { random_flight(size) } else { random_walk(size) }
  world = World { film, build_fixed: each(30_000.0, 300_000.0) }.changing(from, to)
  expect world.worst_overspend() <= 1.05
}

test "a change of cutoff doesn't mislead it about a list that doesn't grow by volume" {
  (from, to) = each((1.0, 4.0), (4.0, 1.0))
  world = World { film: formula_flight(0.02), build_fixed: 300_000.0, growth: each(0..=2) }
  expect world.changing(from, to).worst_overspend() <= 1.05
}

test "in a box whose sides swing by 1%, it comes within 5% for the new cutoff" {
  (from, to) = each((1.0, 8.0), (4.0, 1.0))
  world = in_boxes(formula_flight(0.002), swelling(0.01, each(20.0, 200.0)))
  expect world.changing(from, to).worst_overspend() <= 1.05
}

// The yardstick has the new cutoff throughout, as a fixed margin could keep a list of the old one.
test "one rise isn't taken for wider swings" {
  world = World { film: formula_swings(each(0.06, 0.15, 0.3), each(10.0, 40.0)) }
  to = each(2.2, 3.0, 8.0)
  best = world.changing(to, to).best_fixed_cost()
  var tuner = Tuner.new(Settings { ..usual, may_rebuild_early: each(false, true) })
  expect world.changing(2.0, to).run(edit tuner) <= 1.15 * best
}

test "a cutoff that keeps rising is given room, and comes within 5%" {
  rate = each(0.001, 0.003)
  world = World {
    film: each(resting(), formula_flight(0.002), random_walk(0.02)),
    build_fixed: each(30_000.0, 300_000.0),
    cutoffs: cutoffs_by(step => 1.0 + rate * step),
  }

  expect world.worst_overspend() <= 1.05
}

test "a cutoff that swings by 1% at every step costs flying items under 5%" {
  cycle = each(20.0, 200.0, 2000.0)
  world = World {
    film: random_flight(each(0.002, 0.02)),
    build_fixed: each(30_000.0, 300_000.0),
    cutoffs: cutoffs_by(step => 2.0 + 0.02 * (tau * step / cycle).sin()),
  }

  expect world.worst_overspend() <= 1.05
}

test "a list that's never used up is kept after a fall, until the caller rebuilds it" {
  world = World { film: resting() }.changing(4.0, 1.0)
  var tuner = Tuner.new(world.settings)
  expect world.reasons(edit tuner) == [:no_list]
  world.build(edit tuner, 3999, tuner.next_margin())
  expect tuner.ledger.recent[1].list_size * 30 < tuner.ledger.recent[0].list_size
}

test "setting the cutoff that's in force changes no advice" {
  motion = each(random_flight(0.02), formula_swings(0.15, 10.0), formula_swings(0.01, 40.0))
  world = in_boxes(motion, swelling(each(0.0, 0.01), 200.0))
  settings = Settings { ..world.settings, may_rebuild_early: each(false, true) }
  var silent = Tuner.new(settings), setting = Tuner.new(Settings { ..settings, cutoff: 7.0 })
  for step, positions in world.film {
    silent.record_box(world.boxes[step].corner, world.boxes[step].sides)
    setting.record_box(world.boxes[step].corner, world.boxes[step].sides)
    setting.set_cutoff(usual.cutoff)
    advice = silent.check(positions)
    expect setting.check(positions) == advice
    setting.set_cutoff(usual.cutoff)
    if advice is :rebuild(margin, _) {
      world.build(edit silent, step, margin)
      world.build(edit setting, step, margin)
    }

    silent.record_step(20ms)
    setting.record_step(20ms)
  }
}
