// The advice in a box that moves and changes size.
import slack { Settings, Tuner }
import vectors { vec3 }
import ./worlds { World, gliding, in_boxes, in_flow, resting, scaled_by, swelling, swinging }

// Returns the dearer of a run's costs, with and without early rebuilds, over the best fixed
// margin's. That has to be the one that was worked out by hand, in microseconds a step.
fn World.overspend_on(self, best: F64) -> F64 {
  expect (@best_fixed_cost() / 2000.0).is_near(best, 1.0)
  (plain, early) = @overspend()
  max(plain, early)
}

test "items that fly in a box that swells and shrinks come within 5%" {
  expect in_boxes(gliding(0.002), swelling(0.01, 200.0)).overspend_on(17_667.0) <= 1.05
}

test "items that vibrate in a box that swells and shrinks come within 15%" {
  expect in_boxes(swinging(0.15, 10.0), swelling(0.01, 200.0)).overspend_on(33_478.0) <= 1.15
}

test "a box that's stretched comes within 5%, and only its shrinking demands rebuilds" {
  world =
    in_boxes(resting(), scaled_by(step => vec3(0.9995.pow(step), 1.0 / 0.9995.pow(step), 1.0)))
  expect world.overspend_on(14_146.0) <= 1.05

  var tuner = Tuner.new(Settings { ..world.settings, may_rebuild_early: each(false, true) })
  reasons = world.reasons(edit tuner).filter(reason => reason != :too_wide)
  expect reasons.size > 20 and reasons[0] == :no_list
  expect reasons[1..].all(reason => reason == :box_shrank)
}

test "a flow that's reported comes within 5%, and costs three times as much if it isn't" {
  world = in_flow(gliding(0.002), 0.1)
  expect world.overspend_on(17_520.0) <= 1.05

  var unaware = Tuner.new(world.settings)
  expect (World { film: world.film }.run(edit unaware) / world.best_fixed_cost()).is_near(
    3.06,
    0.005,
  )
}
