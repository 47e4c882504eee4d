fn seen(uses: Int, movement: fn(F64) -> F64) -> Roaming {
  var roaming = Roaming.new()
  for use in 1..=uses {
    roaming.observe(Sample { uses: F64(use), movement: movement(F64(use)) })
  }

  roaming
}

// It's 1 at uses 4, 12, 20 and so on.
fn swing(use: F64) -> F64 { 1.0 - (use % 8.0 - 4.0).abs() / 4.0 }

test "a list lasts until the first movement beyond its margin, or else as long again" {
  roaming = seen(50, swing)
  expect [0.1, 0.25, 0.6, 0.99].map(margin => roaming.lifetime(margin)) == [1.0, 2.0, 3.0, 4.0]
  expect roaming.farthest() == 1.0 and roaming.lifetime(each(1.0, 9.0)) == 100.0
}

test "swings and rest level off, once they've been seen for long enough" {
  expect seen(24, swing).is_level() and not seen(23, swing).is_level()
  expect seen(20, _ => 0.5).is_level() and not seen(19, _ => 0.5).is_level()
}

test "flight, a random walk and a movement that can't be measured never level off" {
  (uses, exponent) = (each(20, 100, 5000), each(1.0, 0.5, 0.25))
  expect not seen(uses, use => use.pow(exponent)).is_level()
  expect not seen(uses, _ => F64.infinity()).is_level()
  expect not seen(uses, use => if use == 2.0 { F64.nan() } else { 0.5 }).is_level()
}

test "a long flight leaves few records" {
  expect seen(100_000, use => use).trail.records.size < 500
}

test "swings explain more of the same, but not wider ones, a slow flight or rest" {
  swings = seen(50, swing)
  expect swings.explains(seen(each(0, 2, 200), use => swing(use) * 1.3))
  expect not swings.explains(seen(4, use => swing(use) * 1.5))
  speed = each(0.0, 0.01)
  expect swings.explains(seen(24, use => use * speed))
  expect not swings.explains(seen(25, use => use * speed))
}
