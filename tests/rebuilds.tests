// When a rebuild is demanded, as a user of the package sees it.
import slack { Position, Reason, Settings, Tuner }
import vectors { vec3 }
import ./helpers { on_line, usual }

// The bounds are a factor of 4 to each side of 1, which is the first margin.
const around_one = Settings { ..usual, min_margin: 0.25 }

// Returns a tuner whose list was built with a margin of 1.
fn built_at(xs: [F64]) -> Tuner {
  var tuner = Tuner.new(around_one)
  tuner.record_build(on_line(xs), 1.0, 0, 1ms)
  tuner
}

test "the first check demands a build, with a margin between the bounds" {
  var tuner = Tuner.new(around_one)
  expect tuner.check(on_line([0.0; 2][..each(0..=2)])) == :rebuild(1.0, :no_list)
}

test "movements that reach the margin keep the list, and any more demands a rebuild" {
  var tuner = built_at([0.0, 0.0, 20.0])
  expect tuner.check(on_line([0.25, -0.75, 20.25])) == :keep
  expect tuner.check(on_line([0.25, -0.750000000000001, 20.25])) is :rebuild(_, :moved)
}

test "a lone item may move as far as the margin" {
  var tuner = built_at([0.0])
  expect tuner.check(on_line([1.0])) == :keep
  expect tuner.check(on_line([1.01])) is :rebuild(_, :moved)
}

test "movement is measured from the build, and not along the path" {
  var tuner = built_at([0.0, 10.0])
  for x in [0.9, -0.9, 0.9, -0.9] { expect tuner.check(on_line([x, 10.0])) == :keep }
}

test "an item that wraps around the box has only moved a little" {
  var tuner = Tuner.new(Settings { ..around_one, period: vec3(10.0, 10.0, 10.0) })
  tuner.record_build(on_line([9.75, 5.0]), 1.0, 0, 1ms)
  expect tuner.check(on_line([0.25, 5.5])) == :keep
  expect tuner.check(on_line([0.5, 5.5])) is :rebuild(_, :moved)
}

test "a demand stands until a build, even if the items move back" {
  var tuner = built_at([0.0, 10.0])
  expect tuner.check(on_line([2.0, 10.0])) is :rebuild(_, :moved)
  expect tuner.check(on_line([0.0, 10.0])) is :rebuild(_, :moved)
  tuner.record_build(on_line([5.0, 10.0]), 2.0, 0, 1ms)
  expect tuner.margin == 2.0 and tuner.check(on_line([7.0, 10.0])) == :keep
}

test "adding or removing an item demands a rebuild" {
  var grown = built_at([0.0, 10.0]), shrunk = built_at([0.0, 10.0]), empty = built_at([])
  expect grown.check(on_line([0.0, 10.0, 99.0])) is :rebuild(_, :item_added)
  expect shrunk.check(on_line([0.0])) is :rebuild(_, :item_removed)
  expect empty.check([]) == :keep
  expect empty.check(on_line([0.0])) is :rebuild(_, :item_added)
}

test "an item that takes another's place demands a rebuild once it's recorded" {
  var tuner = built_at([0.0, 10.0])
  tuner.record_added_item()
  expect tuner.check(on_line([0.0, 10.0])) is :rebuild(_, :item_added)
}

test "a position that isn't finite is refused" {
  var tuner = built_at([0.0, 10.0])
  broken = on_line([0.0, each(F64.nan(), F64.infinity(), -F64.infinity())])
  expect tuner.check(broken) fails :position_not_finite(1)
  expect tuner.check(on_line([0.0, 10.0])) == :keep
  expect tuner.record_build(broken, 1.0, 0, 1ms) fails :position_not_finite(1)
}

test "a build outside the bounds is refused, and leaves no list to keep" {
  var tuner = built_at([0.0])
  margin = each(0.24, 4.01, F64.nan())
  expect tuner.record_build(on_line([0.0]), margin, 0, 1ms) fails :margin_out_of_bounds
  expect tuner.margin == 1.0 and tuner.check(on_line([0.0])) is :rebuild(_, :no_list)
}

test "settings that make no sense are refused" {
  bad = each(-1.0, 1e200, F64.nan(), F64.infinity())
  expect Tuner.new(Settings { ..around_one, cutoff: bad }) fails :cutoff
  expect Tuner.new(Settings { ..around_one, min_margin: bad }) fails :margins
  expect Tuner.new(Settings { ..around_one, max_margin: bad }) fails :margins
  expect Tuner.new(Settings { ..around_one, min_margin: each(0.0, 4.5) }) fails :margins
  expect Tuner.new(Settings { ..around_one, dimensions: each(0, 4) }) fails :dimensions
  expect Tuner.new(Settings {
    ..around_one,
    period: vec3(1.0, each(0.0, F64.nan()), 1.0),
  }) fails :period
}

test "every kind of demand advises the margin that next_margin gives" {
  // This list is so wide that the margin narrows as fast as it may.
  var tuner = Tuner.new(around_one)
  tuner.record_build(on_line([0.0, 10.0]), 3.0, 100, 1ms)
  tuner.record_step(1ms)
  expect tuner.check(on_line([0.25, 10.0])) == :keep and tuner.next_margin() == 2.0

  reason: Reason = each(:no_list, :item_added, :item_removed, :moved)
  now = match reason {
    :item_added => on_line([0.25, 10.0, 20.0])
    :item_removed => on_line([0.25])
    else => on_line([3.25, 10.0])
  }

  if reason == :no_list {
    expect tuner.record_build(now, 1.0, 0, -1us) fails :negative_time
  }

  expect tuner.check(now) == :rebuild(2.0, reason)
}

test "a refusal names the first position that isn't finite" {
  var tuner = built_at([0.0, 1.0, 2.0, 3.0]), xs = [0.0, 1.0, 2.0, F64.nan()]
  at = each(0..4)
  xs[at] = F64.infinity()
  expect tuner.check(on_line(xs)) fails :position_not_finite(at)
  expect tuner.record_build(on_line(xs), 1.0, 0, 1ms) fails :position_not_finite(at)
}

test "a demand keeps its first reason, which goes into the next account" {
  var tuner = Tuner.new(usual)
  tuner.record_build(on_line([0.0]), 1.0, 100, 1ms)
  expect tuner.check(on_line([1.5])) == :rebuild(1.0, :moved)
  tuner.record_added_item()
  tuner.set_cutoff(5.0)
  expect tuner.check(on_line([0.0, 9.0])) == :rebuild(1.0, :moved)
  tuner.record_build(on_line([0.0, 9.0]), 1.0, 100, 1ms)
  expect tuner.ledger.recent[1].reason == :moved
}
