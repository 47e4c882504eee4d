// Runs the tuner on items that really fly, wander or vibrate. In tuning.tests they move by the
// formula that the package fits, so it's these tests that show the limits which README.md gives.
import slack { Settings, Tuner }
import ./films { first_few, in_hops, items, random_flight, random_swings, random_walk }
import ./helpers { usual, usual_with_early_rebuilds }
import ./worlds { World }

test "with items that fly or wander, it comes within 3% of the best fixed margin" {
  size = each(0.002, 0.02)
  film = if each(true, false) { random_flight(size) } else { random_walk(size) }
  expect World { film, build_fixed: each(30_000.0, 300_000.0) }.worst_overspend() <= 1.03
}

test "with items that vibrate, only a first margin that's too wide costs much more than the best" {
  (amplitude, cycle, build_fixed, plain_limit, early_limit) = each(
    (0.15, 200.0, 30_000.0, 1.01, 1.01),  // Lists are best used up long before a swing ends.
    (0.01, 40.0, 30_000.0, 1.31, 1.04),   // The first margin is too wide, and is never used up.
    // A margin that lasts is best, and is slow to show itself.
    (0.1, 200.0, 300_000.0, 1.15, 1.15),
    (0.15, 10.0, 30_000.0, 1.15, 1.15),  // The same, with much faster swings.
    (0.1, 40.0, 300_000.0, 1.05, 1.05),  // It reaches a margin that lasts, and keeps it.
  )

  (plain, early) = World { film: random_swings(amplitude, cycle), build_fixed }.overspend()
  expect plain <= plain_limit and early <= early_limit
}

test "a first margin that vibrating items never use up is kept for good" {
  var tuner = Tuner.new(usual)
  first = tuner.margin
  _ = World { film: random_swings(0.01, 40.0) }.run(edit tuner)
  expect tuner.margin == first and tuner.ledger.builds == 1 and tuner.next_margin() < first
}

test "items that only move at every other step aren't taken to be at rest" {
  world = World { film: in_hops(random_flight(0.04), 2), build_fixed: 3_000_000.0 }
  expect world.worst_overspend() <= 1.03
}

test "with items that move in hops, it comes within 20% of the best fixed margin" {
  size = each(0.01, 0.04)
  film =
    in_hops(if each(true, false) { random_flight(size) } else { random_walk(size) }, each(2, 5, 10))
  expect World { film, build_fixed: each(300_000.0, 3_000_000.0) }.worst_overspend() <= 1.2
}

test "allowing early rebuilds adds no more than 2% to the cost, however the items vibrate" {
  film = random_swings(each(0.01, 0.03, 0.05, 0.1, 0.15, 0.3), each(10.0, 25.0, 40.0, 200.0))
  world = World { film: first_few(film, each(1, items)), build_fixed: each(30_000.0, 300_000.0) }
  var plain = Tuner.new(usual), early = Tuner.new(usual_with_early_rebuilds)
  expect world.run(edit early) <= 1.02 * world.run(edit plain)
}
