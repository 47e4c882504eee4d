test "the latest trails span 100 uses or more, unless there would be over 25" {
  (uses, span, count) = each((1, 0.0, 25), (10, 0.0, 11), (10, 150.0, 16), (200, 0.0, 5))
  var trails = Trails.new()
  for _ in 0..40 {
    trails.restart()
    for use in 1..=uses { trails.observe(Sample { uses: F64(use), movement: 1.0 }) }
  }

  expect trails.latest(5, span).size == count
}
