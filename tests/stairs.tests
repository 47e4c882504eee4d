// The advice when movement grows by stairs: items move in turns, or are only checked now and then.
import ./films {
  Schedule, formula_flight, formula_swings, formula_walk, hopping_in_turns, in_hops, in_hops_at,
  in_turns,
}
import ./worlds { World }

test "100 items that move in turns of ten come within 20%" {
  expect World { film: hopping_in_turns(100, 0.2, 10) }.overspend_on(36_619.0) <= 1.2
}

test "8 items that move in turns of five come within 20%" {
  expect World { film: hopping_in_turns(8, 0.2, 5) }.overspend_on(44_713.0) <= 1.2
}

test "items that are only checked after a hop come within 20%" {
  (interval, best) = each((10, 46_424.0), (50, 19_127.0))
  film = in_hops(formula_flight(0.05), interval)
  expect World { film, build_fixed: 300_000.0, checks: :once_in(interval) }.overspend_on(best)
    <= 1.2
}

test "items that go straight in turns come within 20%, so long as each step moves some" {
  set_time_limit(120s)
  (count, interval) = each((8, 2), (8, 5), (20, 3), (20, 10), (20, 20))
  film = hopping_in_turns(count, each(0.05, 0.1, 0.2, 0.3, 0.5), interval)
  expect World { film, build_fixed: each(30_000.0, 300_000.0) }.worst_overspend() <= 1.2
}

test "items that wander or vibrate in turns come within 20%" {
  film = in_turns(
    each(formula_walk(1), formula_swings(0.15, 10.0), formula_swings(0.1, 40.0)),
    each(2, 5, 8),
  )
  expect World { film, build_fixed: each(30_000.0, 300_000.0) }.worst_overspend() <= 1.2
}

test "it comes within 20% however many steps there are to a check" {
  set_time_limit(120s)
  checks: Schedule = each(:once_in(each(2, 5, 20, 50)), :about_once_in(each(3, 10)))
  film = in_hops_at(
    each(formula_flight(0.005), formula_flight(0.05), formula_walk(1), formula_swings(0.1, 40.0)),
    checks,
  )
  expect World { film, build_fixed: each(30_000.0, 300_000.0), checks }.worst_overspend() <= 1.2
}

test "it comes within 20% when neither checks nor steps come at every frame" {
  interval = each(3, 7, 25)
  world = World {
    film: in_hops(each(formula_flight(0.02), formula_walk(1)), interval),
    build_fixed: each(30_000.0, 300_000.0),
    checks: :once_in(interval),
    recorded_steps: :once_in(10),
  }

  expect world.worst_overspend() <= 1.2
}

test "items that move in turns come within 20% when steps hold several moves" {
  film = hopping_in_turns(20, 0.2, each(5, 10))
  world = World { film, build_fixed: each(30_000.0, 300_000.0), recorded_steps: :once_in(10) }
  expect world.worst_overspend() <= 1.2
}

test "100 items that wait 20 steps for their turn aren't taken to vibrate" {
  expect World { film: hopping_in_turns(100, 0.5, 20) }.worst_overspend() <= 1.2
}

test "a crowd comes within 20% however long its items wait for their turn" {
  set_time_limit(120s)
  film = hopping_in_turns(100, each(0.3, 0.4), each(17, 19, 20, 40))
  expect World { film, build_fixed: each(30_000.0, 300_000.0) }.worst_overspend() <= 1.2
}
