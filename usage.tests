fn Usage.build(edit self, list_size: Size) {
  @start_list(Build {
    reason: :moved,
    cutoff: 2.0,
    margin: 1.0,
    items: 2,
    list_size,
    build_time: 0s,
  })
}

test "a step is one use for each move that its checks saw, and at least one" (
  movements: List<Bool>,
) {
  var usage = Usage.new(), movement = 0.0
  usage.build(10)
  for has_moved in movements {
    if has_moved { movement += 1.0 }
    usage.check(movement)
  }

  usage.end_step(1ms, is_pause: false)
  expect usage.uses == max(movements.count(has_moved => has_moved), 1)
  expect usage.open_uses() == usage.uses
}

test "a step that used several lists is timed at their mean size" {
  var usage = Usage.new()
  usage.build(10)
  for movement in [0.5, 1.0, 1.5, 2.0] { usage.check(movement) }
  usage.build(50)
  usage.check(0.0)
  usage.end_step(800us, is_pause: false)
  expect usage.recent.map(list => list.uses) == [3, 1] and usage.timed_lists == 1
  expect usage.timings() == [Timing { size: 10.0, time: 100.0 }]
}

test "checks that can't measure a movement are one move between them" {
  var usage = Usage.new()
  usage.build(10)
  for movement in [some(0.5), none, none] { usage.check(movement) }
  usage.end_step(1ms, is_pause: false)
  expect usage.uses == 2
}

test "a pause is a use, but isn't timed" {
  var usage = Usage.new()
  usage.build(10)
  usage.end_step(200us, is_pause: false)
  usage.end_step(1h, is_pause: true)
  expect usage.uses == 2 and usage.timings() == [Timing { size: 5.0, time: 100.0 }]
}
