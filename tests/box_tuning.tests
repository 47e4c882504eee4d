// The advice in a box that moves and changes size.
import slack { Settings, Tuner }
import vectors { vec3 }
import ./films { formula_flight, formula_swings, random_flight, random_walk, resting }
import ./helpers { usual }
import ./worlds { World, in_boxes, in_flow, scaled_by, swelling }

test "items that fly in a box that swells and shrinks come within 5%" {
  expect in_boxes(formula_flight(0.002), swelling(0.01, 200.0)).overspend_on(17_667.0) <= 1.05
}

test "items that vibrate in a box that swells and shrinks come within 15%" {
  expect in_boxes(formula_swings(0.15, 10.0), swelling(0.01, 200.0)).overspend_on(33_478.0) <= 1.15
}

test "a box that's stretched comes within 5%, and only its shrinking demands rebuilds" {
  world =
    in_boxes(resting(), scaled_by(step => vec3(0.9995.pow(step), 1.0 / 0.9995.pow(step), 1.0)))
  expect world.overspend_on(14_146.0) <= 1.05

  var tuner = Tuner.new(Settings { ..world.settings, may_rebuild_early: each(false, true) })
  reasons = world.reasons(edit tuner).filter(reason => reason != :too_wide)
  expect reasons.size > 20 and reasons[0] == :no_list
  expect reasons[1..].all(reason => reason == :box_shrank)
}

test "a flow that's reported comes within 5%, and costs three times as much if it isn't" {
  world = in_flow(formula_flight(0.002), 0.1)
  expect world.overspend_on(17_520.0) <= 1.05

  var unaware = Tuner.new(world.settings)
  expect (World { film: world.film }.run(edit unaware) / world.best_fixed_cost()).is_near(
    3.06,
    0.005,
  )
}

test "in a box whose sides swing by 1%, items that fly or wander come within 5%" {
  set_time_limit(120s)
  size = each(0.002, 0.02)
  motion = if each(true, false) { random_flight(size) } else { random_walk(size) }
  world = in_boxes(motion, swelling(0.01, each(20.0, 200.0, 2000.0)))
  expect World { ..world, build_fixed: each(30_000.0, 300_000.0) }.worst_overspend() <= 1.05
}

test "in a box whose sides swing by 1%, items that vibrate get a margin that lasts" {
  set_time_limit(120s)
  motion = formula_swings(each(0.06, 0.15, 0.3), each(10.0, 40.0))
  world = in_boxes(motion, swelling(0.01, each(20.0, 200.0, 2000.0)))
  expect World { ..world, build_fixed: each(30_000.0, 300_000.0) }.worst_overspend() <= 1.15
}

test "a list that's far too wide is given up in a swelling box or a flow, if that's allowed" {
  motion = each(resting(), formula_swings(0.03, 10.0), formula_swings(0.1, 40.0))
  world = each(in_boxes(motion, swelling(0.01, each(20.0, 200.0))), in_flow(motion, 0.1))
  var plain = Tuner.new(world.settings)
  var early = Tuner.new(Settings { ..world.settings, may_rebuild_early: true })
  world.build(edit plain, 0, 3.0)
  world.build(edit early, 0, 3.0)
  expect world.reasons(edit plain) == []
  expect world.run(edit early) <= 1.15 * world.best_fixed_cost()
}

test "items that are only carried, by a flow or a box that grows, never cause a demand" {
  world = each(
    in_flow(resting(), each(0.1, -1000.0)),
    in_boxes(resting(), scaled_by(step => vec3(1.001.pow(step), 1.0, 1.0 + step / 7.0))),
  )

  var tuner = Tuner.new(world.settings)
  world.build(edit tuner, 0, 0.02)
  expect world.reasons(edit tuner) == []
}

test "a box that's the same at every report changes no advice, wherever its corner is" {
  world = World {
    film: each(random_flight(0.02), formula_swings(0.15, 10.0), formula_swings(0.01, 40.0)),
  }

  (corner, sides) = (vec3(0.1, -7.3, 1e17), vec3(5.3, 70.0, F64.infinity()))
  settings = Settings { ..usual, may_rebuild_early: each(false, true) }
  var silent = Tuner.new(Settings { ..settings, period: sides })
  var reporting = Tuner.new(Settings { ..settings, period: sides.scale(2.0) })
  for step, positions in world.film {
    reporting.record_box(corner, sides)
    advice = silent.check(positions)
    expect reporting.check(positions) == advice
    if advice is :rebuild(margin, _) {
      world.build(edit silent, step, margin)
      world.build(edit reporting, step, margin)
    }

    silent.record_step(20ms)
    reporting.record_step(20ms)
  }
}
