// Swings only the box's height, so the compiler can see that its corner and other sides stay put.

import vectors { vec3 }
import ./run { Run, follow_advice, summary }

fn main() {
  run = Run { ..Run.given(), kind: :swinging }
  places = run.places()
  var tuner = run.tuner(), positions = copy places
  for step in 0..run.steps {
    scales = vec3(1.0, 1.0, 1.0 - 0.000001 * F64(step % 997))
    for i in 0..places.size { positions[i] = places[i].times(scales) }
    positions[0].x += 0.0001 * F64(step)
    tuner.record_box(vec3(0.0, 0.0, 0.0), scales * 100.0)
    follow_advice(edit tuner, positions)
    tuner.record_step(2ms)
  }

  Console.print(summary(tuner))
}
