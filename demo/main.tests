test "cached lists give the same alerts as comparing every pair at every step" {
  var cached = Swarm.new(40, 4.5), plain = Swarm.new(40, 4.5), expected = 0
  for _ in 0..150 {
    plain.move()
    for i in 0..40 {
      for j in 0..i { expected += Int(plain.is_within(i, j, cutoff)) }
    }
  }

  var tuner = tuner_for(cached, 0.03, 0.5)
  expect count_alerts(edit cached, edit tuner, 150) == expected and expected > 0
  expect 5 < tuner.ledger.builds < 50
}
