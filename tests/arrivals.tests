// The advice when new items keep demanding rebuilds.
import ./worlds { Schedule, World, walking }

test "items that wander, with regular arrivals, come within 10%" {
  (interval, best) = each((5, 88_768.0), (2, 187_322.0), (10, 57_012.0))
  world = World { film: walking(1), build_fixed: 300_000.0, arrivals: Schedule.once_in(interval) }
  expect world.overspend_on(best) <= 1.1
}
