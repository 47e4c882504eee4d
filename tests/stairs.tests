// The advice when movement grows by stairs: items move in turns, or are only checked now and then.
import ./worlds { World, gliding, hopping_in_turns, in_hops }

test "100 items that move in turns of ten come within 20%" {
  expect World { film: hopping_in_turns(100, 0.2, 10) }.overspend_on(36_619.0) <= 1.2
}

test "8 items that move in turns of five come within 20%" {
  expect World { film: hopping_in_turns(8, 0.2, 5) }.overspend_on(44_713.0) <= 1.2
}

test "items that are only checked after a hop come within 20%" {
  (interval, best) = each((10, 46_424.0), (50, 19_127.0))
  film = in_hops(gliding(0.05), interval)
  expect World { film, build_fixed: 300_000.0, checks: :once_in(interval) }.overspend_on(best)
    <= 1.2
}
