// Making a check faster mustn't change an answer, so these margins are exact.

test "500 items lead to the same builds and margin in any box" {
  run = Run { kind: each(:swinging, :flow, :fixed), items: 500, steps: 25_000 }
  expect run.play() == "18 builds, margin 0.7259818338293764"
}

test "100,000 items keep their first list in a box that changes" {
  run = Run { kind: each(:swinging, :flow), items: 100_000, steps: 130 }
  expect run.play() == "1 builds, margin 0.282842712474619"
}

test "8 items reach a wide margin in a long run" {
  run = Run { kind: :swinging, items: 8, steps: 100_000 }
  expect run.play() == "22 builds, margin 3.6363636363636362"
}
