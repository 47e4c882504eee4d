// The advice when a recorded step holds several moves, each with its own check.
import ./worlds { World, gliding, swinging }

test "items that vibrate, with ten moves to a step, come within 25%" {
  world = World { film: swinging(0.15, 10.0), recorded_steps: :once_in(10) }
  expect world.overspend_on(32_218.0) <= 1.25
}

test "items that fly, with four moves to a step, come within 15%" {
  expect World { film: gliding(0.05), recorded_steps: :once_in(4) }.overspend_on(46_704.0) <= 1.15
}
