// The advice when the cutoff changes during a run.
import slack { Settings, Tuner }
import ./worlds { World, cutoffs_by, gliding, usual }

// The cutoff changes once, at the start of step 1,000.
fn World.changing(self, from: F64, to: F64) -> World {
  cutoffs = cutoffs_by(step => if step < 1000.0 { from } else { to })
  World { ..self, cutoffs, settings: Settings { ..@settings, cutoff: from } }
}

test "after the cutoff falls from 4 to 1, it comes within 5% of the best margin for 1" {
  world = World { film: gliding(0.002) }.changing(4.0, 1.0)
  expect (world.best_fixed_cost() / 2000.0).is_near(5298.0, 1.0)
  (plain, early) = world.overspend()
  expect plain <= 1.05 and early <= 1.05
}

test "the tuning goes on from the margin that it had reached" {
  world = World { film: gliding(0.02), build_fixed: 3_000_000.0 }
  var tuner = Tuner.new(usual)
  _ = world.run(edit tuner)
  (margin, accounts, advised) = (tuner.margin, copy tuner.ledger.recent, tuner.next_margin())
  tuner.set_cutoff(each(1.9, 2.1))
  expect margin > 1.0 and tuner.margin == margin and tuner.ledger.recent == accounts
  expect tuner.next_margin().is_near(advised, 0.1 * advised)
}
