// Counts proximity alerts in a swarm of drones, first with fixed margins and then with a tuned one.
// Every run finds the same alerts, and only the time differs.
import slack { Settings, Tuner }
import vectors { vec3 }
import ./swarm { Swarm }

const cutoff = 1.0

fn count_alerts(edit swarm: Swarm, edit tuner: Tuner, steps: Int) -> Int {
  var pairs = List<(Int, Int)>(), alerts = 0
  for _ in 0..steps {
    swarm.move()
    if tuner.check(swarm.positions) is :rebuild(margin, _) {
      start = Clock.monotonic()
      pairs = swarm.pairs_within(cutoff + margin)
      tuner.record_build(swarm.positions, margin, pairs.size, Clock.monotonic() - start)
    }

    start = Clock.monotonic()
    alerts += pairs.count(((i, j)) => swarm.is_within(i, j, cutoff))
    tuner.record_step(Clock.monotonic() - start)
  }

  alerts
}

fn tuner_for(swarm: Swarm, min_margin: F64, max_margin: F64) -> Tuner {
  period = vec3(swarm.side, swarm.side, swarm.side)
  Tuner.new(Settings { cutoff, min_margin, max_margin, period })
}

fn run(name: Str, min_margin: F64, max_margin: F64) {
  var swarm = Swarm.new(4000, 12.0), tuner = tuner_for(swarm, min_margin, max_margin)
  start = Clock.monotonic()
  alerts = count_alerts(edit swarm, edit tuner, 2000)
  time = "{(Clock.monotonic() - start).ms()} ms".pad_start(8)
  builds = "{tuner.ledger.builds} builds".pad_start(11)
  Console.print("{name}  margin {tuner.margin.to_fixed(2)}  {builds}  {time}  {alerts} alerts")
}

fn main() {
  for margin in [0.03, 0.1, 0.2, 0.3, 0.5, 1.0, 2.0] { run("fixed", margin, margin) }
  run("tuned", 0.03, 2.0)
}
