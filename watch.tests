import vectors { vec3 }
import ./leveling { most_lists }
import ./roaming { Roaming }
import ./tests/helpers { on_line }

fn Watch.build(edit self, xs: [F64], uses: Size) {
  @start_list(on_line(xs), uses, open_space, 2.0, Outlook { payback: F64.infinity() })
}

// Checks one item at each of these uses, and rebuilds at every fourth.
fn Watch.follow(edit self, first: Size, last: Size, place: fn(Int) -> F64) {
  for use in first..=last {
    @check(on_line([place(use)]), use, open_space, 2.0)
    if use % 4 == 0 { @build([place(use)], use) }
  }
}

fn swing(use: Int) -> F64 { F64(use % 2) }

fn after_swings(uses: Size) -> Watch {
  var watch = Watch.new()
  watch.build([0.0], 0)
  watch.follow(1, uses, swing)
  watch
}

test "movement is followed across rebuilds" {
  var watch = Watch.new()
  watch.build([0.0], 0)
  watch.follow(1, 40, use => F64(use))
  expect watch.leveling.current.farthest() == 40.0 and watch.leveling.needed_margin() == 30.0
  expect watch.leveling.level() is none
}

test "a level outlasts the start that it was seen from" {
  watch = after_swings(4 * most_lists + 2)
  expect watch.leveling.current.uses() == 2.0
  expect watch.leveling.level() is some(level) and level.farthest() == 1.0 and level.uses() == 256.0
}

test "a level is given up when the items fly off, fast or slowly" {
  var watch = after_swings(4 * most_lists)
  speed = each(0.001, 1.0)
  watch.follow(257, 270, use => F64(use - 256) * speed)
  expect watch.leveling.level() is none
}

test "a level follows swings that grow or shrink a little, and isn't stuck at an old one" {
  var watch = after_swings(4 * most_lists)
  amplitude = each(0.85, 1.3)
  watch.follow(257, 600, use => swing(use) * amplitude)
  expect watch.leveling.level()?.farthest() == amplitude
}

test "an added item doesn't disturb the watch, and a removed one starts it again" {
  var watch = after_swings(10)
  watch.build([0.0, 50.0], 11)
  expect watch.leveling.current.uses() == 11.0 and watch.leveling.current.farthest() == 1.0
  watch.build([], 12)
  expect watch.leveling.current == Roaming.new() and watch.start.positions.is_empty()
}

test "items that are sorted at a build aren't taken to have moved, or to need no wider margin" {
  var watch = Watch.new()
  watch.build([0.0, 9.0], 0)
  watch.check(on_line([0.5, 9.0]), 1, open_space, 2.0)
  watch.build([9.0, 0.5], 1)
  expect watch.leveling.current == Roaming.new()
    and watch.leveling.needed_margin() == F64.infinity()
}

test "items that are wrapped into the box at a build are still followed" {
  box = Region.at_origin(vec3(10.0, 10.0, 10.0))
  var watch = Watch.new()
  watch.start_list(on_line([9.75]), 0, box, 2.0, Outlook { payback: F64.infinity() })
  watch.check(on_line([10.25]), 1, box, 2.0)
  watch.start_list(on_line([0.25]), 1, box, 2.0, Outlook { payback: F64.infinity() })
  expect watch.leveling.current.farthest() == 0.5
}

// Rests an item after a move of 1, and returns how far it has lately got at each review.
fn farthest_at_reviews(payback: F64) -> List<F64> {
  var watch = Watch.new(), seen = List<F64>()
  watch.start_list(on_line([0.0]), 0, open_space, 2.0, Outlook { payback })
  for use in 1..=128 {
    watch.check(on_line([1.0]), use, open_space, 2.0)
    if use is 16 | 32 | 64 | 128 { seen.push(watch.leveling.farthest_lately()) }
  }

  seen
}

test "an old list is watched from its last review, once a narrower one could pay" {
  expect farthest_at_reviews(0.0) == [1.0, 0.0, 0.0, 0.0]
  expect farthest_at_reviews(64.0) == [1.0, 1.0, 0.0, 0.0]
  expect farthest_at_reviews(F64.infinity()) == [1.0, 1.0, 1.0, 1.0]
}

fn cube(side: F64) -> Region { Region.at_origin(vec3(side, side, side)) }

test "being carried isn't movement, but what a smaller box uses up is" {
  (side, needed) = each((32.0, 0.0), (8.0, 2.0))
  var watch = Watch.new()
  watch.start_list(on_line([4.0]), 0, cube(16.0), 2.0, Outlook { payback: F64.infinity() })
  watch.check(on_line([side / 4.0]), 1, cube(side), 2.0)
  expect watch.leveling.current.farthest() == needed
}

test "items that are scaled with the box between a check and its build are still followed" {
  var watch = Watch.new()
  watch.start_list(on_line([4.0]), 0, cube(16.0), 2.0, Outlook { payback: F64.infinity() })
  watch.check(on_line([4.5]), 1, cube(16.0), 2.0)
  watch.start_list(on_line([9.0]), 1, cube(32.0), 2.0, Outlook { payback: F64.infinity() })
  expect watch.leveling.current.farthest() == 1.0
}

test "what a smaller box uses up goes by the cutoff in force, at a check or at a build" {
  var watch = Watch.new()
  watch.start_list(on_line([4.0]), 0, cube(16.0), 2.0, Outlook {})
  if each(true, false) {
    watch.check(on_line([2.0]), 1, cube(8.0), 3.0)
  } else {
    watch.start_list(on_line([2.0]), 1, cube(8.0), 3.0, Outlook {})
  }

  expect watch.leveling.current.farthest() == 3.0
}

test "a cutoff that's set between a check and its build isn't taken for sorting, and hides none" {
  (xs, needed) = each(([2.0, 6.0], 1.5), ([6.0, 2.0], F64.infinity()))
  var watch = Watch.new()
  watch.start_list(on_line([4.0, 12.0]), 0, cube(16.0), 2.0, Outlook {})
  watch.check(on_line([2.0, 6.0]), 1, cube(8.0), 2.0)
  watch.start_list(on_line(xs), 1, cube(8.0), 1.0, Outlook {})
  expect watch.leveling.needed_margin() == needed
}

test "a trail counts a rise of the cutoff since its start, and leaves out items that were sorted" {
  var watch = Watch.new()
  watch.build([0.0, 9.0], 0)
  watch.check(on_line([0.5, 9.0]), 1, open_space, 3.0)
  expect watch.latest_trails(0.0).map(trail => trail.farthest) == [1.5]
  watch.build([9.0, 0.5], 1)
  expect watch.latest_trails(0.0).is_empty()
}
