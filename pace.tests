fn History.watch(edit self, uses: Int, speed: F64, exponent: F64) {
  @start_list()
  for use in 1..=uses { @observe(use, speed * F64(use).pow(exponent), 100.0, 1000.0) }
}

test "straight motion and a random walk are told apart" {
  exponent = each(1.0, 0.5)
  var history = History.new()
  history.watch(16, 0.25, exponent)
  pace = history.pace()
  expect pace.speed.is_near(0.25, 1e-9) and pace.exponent.is_near(exponent, 1e-9)
}

test "a jump doesn't count as speed, whether it ends a list or comes in its first use" {
  var history = History.new()
  history.watch(8, 0.25, 1.0)
  history.observe(9, 5000.0, 100.0, 1000.0)
  history.watch(1, F64.infinity(), 1.0)
  expect history.pace() == Pace { speed: 0.25, exponent: 1.0 }
}

test "an old speed is forgotten" {
  var history = History.new()
  history.watch(64, 0.25, 1.0)
  for _ in 0..5 { history.watch(2, 8.0, 1.0) }
  expect history.pace().speed == 8.0
}

test "a list lasts forever if nothing moves" {
  var history = History.new()
  history.observe(0, 3.0, 100.0, 1000.0)
  history.watch(each(0, 1, 9), 0.0, 1.0)
  expect history.pace().lifetime(1.0) == F64.infinity()
}

test "a list serves at least one use, and a random walk takes longer to use a margin up" {
  expect Pace { speed: 2.0, exponent: 1.0 }.lifetime(1.0) == 1.0
  expect Pace { speed: 2.0, exponent: 1.0 }.lifetime(9.0) == 5.0
  expect Pace { speed: 2.0, exponent: 0.5 }.lifetime(9.0) == 21.0
}

test "movement is taken to grow no faster than in a straight line, and never to stop growing" {
  (seen, taken) = each((2.0, 1.0), (0.0, 0.25), (-1.0, 0.25))
  var history = History.new()
  history.watch(8, 0.25, seen)
  expect history.pace().exponent == taken
}

test "items are taken to go straight until a list has been measured twice" {
  var history = History.new()
  history.watch(1, 0.25, 0.5)
  expect history.pace() == Pace { speed: 0.25, exponent: 1.0 }
}

// The items stay put for 4 uses, and then hop out of the margin.
fn History.watch_hop(edit self, length: F64) {
  @watch(4, 0.0, 1.0)
  @observe(5, length, 100.0, 1000.0)
}

test "a list lasts until the hop that doesn't fit, and one odd hop is outvoted" {
  var history = History.new(), lengths = [200.0; 3]
  lengths[each(0..3)] = each(101.0, 900.0, 5000.0)
  for length in lengths { history.watch_hop(length) }
  pace = history.pace()
  expect [1.0, 199.0, 200.0, 700.0].map(margin => pace.lifetime(margin)) == [5.0, 5.0, 10.0, 20.0]
}

test "a hop is forgotten once the items have rested for longer" {
  var history = History.new()
  history.watch_hop(200.0)
  history.watch(6, 0.0, 1.0)
  expect history.pace().lifetime(1.0) == F64.infinity()
}

test "bad luck is that of the fastest list, unless it met a jump" {
  (odd_speed, bad_luck) = each((0.125, 1.0), (0.3125, 1.25), (0.5, 1.0))
  var history = History.new()
  for speed in [0.25, 0.25, odd_speed, 0.25, 0.25] { history.watch(8, speed, 1.0) }
  expect history.pace().bad_luck(history.latest_trails()) == bad_luck
}
