// Checks from a second place at the end, so the check is an ordinary call.

import ./run { Run, follow_advice, summary }

fn main() {
  run = Run.given()
  places = run.places()
  var tuner = run.tuner(), positions = copy places
  for step in 0..run.steps {
    run.move(step, places, edit positions, edit tuner)
    follow_advice(edit tuner, positions)
    tuner.record_step(2ms)
  }

  follow_advice(edit tuner, positions)
  Console.print(summary(tuner))
}
