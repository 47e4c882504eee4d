// Reports a flow as README.md says to, so the compiler can see that no side changes.

import vectors { vec3 }
import ./run { Run, follow_advice, summary }

fn main() {
  run = Run { ..Run.given(), kind: :flow }
  places = run.places()
  var tuner = run.tuner(), positions = copy places
  for step in 0..run.steps {
    corner = vec3(0.01 * F64(step), 0.0, 0.0)
    for i in 0..places.size { positions[i] = corner + places[i] }
    positions[0].x += 0.0001 * F64(step)
    tuner.record_box(corner, tuner.box.sides)
    follow_advice(edit tuner, positions)
    tuner.record_step(2ms)
  }

  Console.print(summary(tuner))
}
