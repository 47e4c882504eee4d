import ./trails { Sample, Trails }

// Follows one trail for each list of movements, which are a use apart.
fn seen_in(paths: [List<F64>]) -> Lifetimes {
  var followed = Trails.new()
  for path in paths {
    followed.restart()
    for use, movement in path { followed.observe(Sample { uses: F64(use + 1), movement }) }
  }

  Lifetimes.of(followed.latest(paths.size))
}

test "a guess is brought close to a staircase that every trail shows" {
  seen = seen_in(List.filled(25, [1.0, 1.0, 1.0, 1.0, 2.0]))
  guess = each(0.1, 100.0)
  expect seen.correct(guess, 0.5).is_near(1.0, 0.11)
  expect seen.correct(guess, each(1.0, 1.9)).is_near(5.0, 0.51)
  expect seen.correct(guess, 2.0) == guess
}

test "one trail is trusted to within half, and trails that differ to within their error" {
  lone = seen_in([[0.0, 0.0, 1.0]])
  expect [1.0, 4.0, 9.0].map(guess => lone.correct(guess, 0.5)) == [2.0, 4.0, 4.5]
  differing = seen_in([[1.0], [1.0], [0.0, 0.0, 1.0], [0.0, 0.0, 1.0]])
  expect differing.correct(9.0, 0.5) == 2.0 * (1.0 + 0.25 + 0.5 / 2.0)
}

test "a guess isn't cut short of a trail that the margin outlasted" {
  expect seen_in([[1.0], List.filled(40, 0.25)]).correct(100.0, 0.5) == 41.0
}

test "a margin that takes many stairs to use up is left to the guess" {
  seen = seen_in([List.filled_by(20, use => F64(use + 1))])
  expect seen.correct(1.0, 7.5) > 5.0 and seen.correct(1.0, 8.5) == 1.0
}

type Movement = Int where 0 <= it <= 8

test "the tallies agree with a search of each trail" (
  paths: List<List<Movement>>,
  margin: Movement,
) {
  kept = paths.last_items(trails.trails_kept).map(path => path.map(movement => F64(movement)))
  ends = kept.filter_map(path => path.find_where(x => x > F64(margin)).map(at => F64(at + 1)))
  tally = seen_in(kept).tallies.last_where(tally => tally.margin <= F64(margin))
    else panic("the first is for 0")
  expect tally.count == F64(ends.size) and tally.sum == ends.sum()
  expect tally.squares == ends.sum(uses => uses * uses)
  outlasted = kept.filter(path => path.all(x => x <= F64(margin))).map(path => F64(path.size))
  expect tally.outlasted == (outlasted.max() else 0.0)
}
