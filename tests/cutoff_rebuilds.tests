// When a rebuild is demanded after the cutoff has been set.
import slack { Position, Reason, Settings, Tuner }
import vectors { vec3 }
import ./helpers { demand_at, on_each_axis, usual_in_cube }

const at_build: List<Position> = [on_each_axis(2.0), on_each_axis(12.0)]

// Returns a tuner whose list was built with a margin of 1, and has served three steps.
fn in_use() -> Tuner {
  var tuner = Tuner.new(usual_in_cube)
  tuner.record_build(at_build, 1.0, 1, 1ms)
  for _ in 0..3 { tuner.record_step(1ms) }
  tuner
}

fn Tuner.steps_by_build(self) -> List<Int> { @ledger.recent.map(build => Int(build.steps)) }

test "a new cutoff is in force at once, and the list, its margin and its account go on" {
  var tuner = in_use()
  tuner.set_cutoff(1.0)
  expect tuner.cutoff == 1.0 and tuner.margin == 1.0
  expect tuner.ledger.builds == 1 and tuner.steps_by_build() == [3]
  expect tuner.check(at_build) == :keep
  tuner.record_step(1ms)
  expect tuner.steps_by_build() == [4]
}

test "a lower cutoff leaves the items the margin, and no more" {
  var tuner = in_use()
  tuner.set_cutoff(1.0)
  expect tuner.check([vec3(2.5, 2.0, 2.0), vec3(12.0, 12.5, 12.0)]) == :keep
  expect demand_at(edit tuner, [vec3(2.5, 2.0, 2.0), vec3(12.0, 12.625, 12.0)]) == :moved
}

test "the room in a smaller box goes by the cutoff in force" {
  var tuner = in_use()
  tuner.set_cutoff(1.0)
  tuner.record_box(on_each_axis(0.0), on_each_axis(12.0))
  expect tuner.check([vec3(2.0, 1.5, 1.5), on_each_axis(9.0)]) == :keep
  expect demand_at(edit tuner, [vec3(2.125, 1.5, 1.5), on_each_axis(9.0)]) == :box_shrank
}

test "a demand stands when the cutoff is set" {
  var tuner = in_use()
  tuner.record_added_item()
  tuner.set_cutoff(1.0)
  expect demand_at(edit tuner, at_build) == :item_added
}

test "the cutoff may be set before the first build" {
  var tuner = Tuner.new(usual_in_cube)
  tuner.set_cutoff(3.0)
  expect tuner.cutoff == 3.0 and tuner.check(at_build) == :rebuild(0.08.sqrt(), :no_list)
}

test "a list that's built after a rise has its whole margin" {
  var tuner = in_use()
  tuner.set_cutoff(5.0)
  tuner.record_build(at_build, 1.0, 1, 1ms)
  expect tuner.ledger.builds == 2 and tuner.steps_by_build() == [3, 0]
  expect tuner.ledger.recent.map(build => build.cutoff) == [2.0, 5.0]
  tuner.record_box(on_each_axis(0.0), on_each_axis(14.0))
  expect tuner.check([vec3(2.0, 1.75, 1.75), on_each_axis(10.5)]) == :keep
  expect demand_at(edit tuner, [vec3(2.125, 1.75, 1.75), on_each_axis(10.5)]) == :box_shrank
}

test "a cutoff that the settings would refuse is refused, and changes nothing" {
  var tuner = in_use()
  expect tuner.set_cutoff(each(-1.0, 1e151, F64.infinity(), F64.nan())) fails :cutoff
  expect tuner.cutoff == 2.0 and tuner.check(at_build) == :keep
}

test "a cutoff of 0 is accepted, and so is the one in force" {
  var tuner = in_use()
  cutoff = each(0.0, 2.0)
  tuner.set_cutoff(cutoff)
  expect tuner.cutoff == cutoff and tuner.check(at_build) == :keep
}

test "a rise comes out of the margin" {
  (cutoff, moved, expected): (F64, F64, Reason?) = each(
    (2.5, 0.5, none),
    (2.5, 0.625, :cutoff_raised),
    (2.5, 1.0, :cutoff_raised),
    (2.5, 1.125, :moved),
    (3.0, 0.0, none),
    (3.125, 0.0, :cutoff_raised),
    (1e150, 0.0, :cutoff_raised),
  )

  var tuner = in_use()
  tuner.set_cutoff(cutoff)
  expect tuner.margin == 1.0 and tuner.steps_by_build() == [3]
  expect demand_at(edit tuner, [vec3(2.0 + moved, 2.0, 2.0), on_each_axis(12.0)]) == expected
}

test "a rise and a smaller box use the margin up together" {
  // The list reached 3, which the box has squeezed to 2.625. Without the rise, the room is 0.5625.
  (moved, expected): (F64, Reason?) =
    each((0.125, none), (0.25, :cutoff_raised), (0.5625, :cutoff_raised), (0.625, :box_shrank))
  var tuner = in_use()
  tuner.set_cutoff(2.5)
  tuner.record_box(on_each_axis(0.0), on_each_axis(14.0))
  expect demand_at(edit tuner, [vec3(1.75 + moved, 1.75, 1.75), on_each_axis(10.5)]) == expected
}

test "a rise is measured from the list's own cutoff, however many steps it's made in" {
  var tuner = in_use()
  tuner.set_cutoff(0.5)
  tuner.record_build(at_build, 1.0, 1, 1ms)
  for cutoff in [0.0, 1.0, 1.5] {
    tuner.set_cutoff(cutoff)
    expect tuner.check(at_build) == :keep
  }

  tuner.set_cutoff(usual_in_cube.cutoff)
  expect demand_at(edit tuner, at_build) == :cutoff_raised
}

test "a demand stands though the cutoff falls again, but a rise that no check saw doesn't count" {
  is_checked = each(true, false)
  var tuner = in_use()
  tuner.set_cutoff(5.0)
  if is_checked { expect demand_at(edit tuner, at_build) == :cutoff_raised }
  tuner.set_cutoff(2.0)
  expected = if is_checked { some(Reason.cutoff_raised) } else { none }
  expect demand_at(edit tuner, at_build) == expected
  tuner.record_build(at_build, 1.0, 1, 1ms)
  expect tuner.ledger.recent[1].reason == expected
}
