// When a rebuild is demanded in a box that moves and changes size.
import slack { Position, Reason, Region, Settings, Tuner }
import vectors { vec3 }
import ./helpers { demand_at, endless, on_each_axis, usual, usual_in_cube }

const at_build: List<Position> = [on_each_axis(2.0), on_each_axis(12.0)]

// Returns a tuner whose list was built with a margin of 1.
fn built(settings: Settings = usual_in_cube, positions: [Position] = at_build) -> Tuner {
  var tuner = Tuner.new(settings)
  tuner.record_build(positions, 1.0, 1, 1ms)
  tuner
}

test "the box in force is the one in the settings, and then the latest that was reported" {
  var tuner = Tuner.new(usual_in_cube)
  expect tuner.box == Region { corner: on_each_axis(0.0), sides: on_each_axis(16.0) }
  tuner.record_box(on_each_axis(-2.0), on_each_axis(20.0))
  expect tuner.box == Region { corner: on_each_axis(-2.0), sides: on_each_axis(20.0) }
  expect demand_at(edit tuner, at_build) == :no_list
}

test "a box that grows carries the items, and leaves them the whole margin" {
  var tuner = built()
  tuner.record_box(on_each_axis(-2.0), on_each_axis(20.0))
  expect tuner.check([on_each_axis(0.5), on_each_axis(13.0)]) == :keep
  expect tuner.check([vec3(1.0, 0.5, 0.5), vec3(13.0, 13.5, 13.0)]) == :keep
  expect demand_at(edit tuner, [vec3(1.0, 0.5, 0.5), vec3(13.0, 13.625, 13.0)]) == :moved
}

test "a side that shrinks uses up some of the margin, though another grows" {
  (b_y, others, expected): (F64, List<Position>, Reason?) = each(
    (12.375, [], none),
    (12.5, [], :box_shrank),
    (12.75, [], :box_shrank),  // The movements come to exactly the margin.
    (13.0, [], :moved),
    (12.5, [on_each_axis(5.0)], :item_added),
  )

  var tuner = built()
  tuner.record_box(on_each_axis(0.0), vec3(14.0, 16.0, 20.0))
  expect demand_at(edit tuner, [vec3(2.0, 2.0, 2.5), vec3(10.5, b_y, 15.0)] + others) == expected
}

test "items that are only carried keep the list while there's room" {
  var tuner = built()
  tuner.record_box(on_each_axis(0.0), on_each_axis(12.0))
  expect tuner.check([on_each_axis(1.5), on_each_axis(9.0)]) == :keep
}

test "a room below 0 demands a rebuild, which goes into the account and starts from the new box" {
  var tuner = built()
  now: List<Position> = [on_each_axis(1.25), on_each_axis(7.5)]
  tuner.record_box(on_each_axis(0.0), on_each_axis(10.0))
  expect demand_at(edit tuner, now) == :box_shrank and tuner.margin == 1.0
  tuner.record_build(now, 1.0, 1, 1ms)
  expect tuner.ledger.recent[1].reason == :box_shrank and tuner.check(now) == :keep
}

test "a room of exactly 0 keeps the list and any less doesn't, even with no items" {
  positions = [on_each_axis(0.0)][..each(0, 1)]
  var tuner = Tuner.new(usual_in_cube)
  tuner.record_build(positions, 2.0, 0, 1ms)
  tuner.record_box(on_each_axis(0.0), on_each_axis(8.0))
  expect tuner.check(positions) == :keep
  tuner.record_box(on_each_axis(0.0), on_each_axis(7.999))
  expect demand_at(edit tuner, positions) == :box_shrank
}

test "a demand stands though the box grows again, but a box that no check saw doesn't count" {
  is_checked = each(true, false)
  var tuner = built()
  tuner.record_box(on_each_axis(0.0), on_each_axis(10.0))
  if is_checked {
    expect demand_at(edit tuner, [on_each_axis(1.25), on_each_axis(7.5)]) == :box_shrank
  }

  tuner.record_box(on_each_axis(0.0), on_each_axis(16.0))
  expect demand_at(edit tuner, at_build) == if is_checked { some(Reason.box_shrank) } else { none }
}

test "a movement is to the nearest image in the box that's in force" {
  var tuner = built(usual_in_cube, [on_each_axis(2.0), vec3(15.5, 12.0, 12.0)])
  tuner.record_box(on_each_axis(0.0), on_each_axis(20.0))
  expect tuner.check([on_each_axis(2.5), vec3(each(0.125, 20.125), 15.0, 15.0)]) == :keep
}

test "in open space the corner carries the items, and ones that stay behind have moved" {
  var tuner = built(usual)
  tuner.record_box(vec3(100.0, 0.0, 0.0), on_each_axis(endless))
  expect tuner.check([vec3(102.0, 2.0, 2.0), vec3(112.0, 12.0, 12.0)]) == :keep
  expect demand_at(edit tuner, at_build) == :moved
}

test "a box that makes no sense is refused, and changes nothing" {
  axis = each(0..3)
  on_axis = each(endless, -endless, F64.nan())
  var corner = [1.0; 3], sides = [10.0; 3], open_sides = [10.0; 3]
  corner[axis] = on_axis
  sides[axis] = each(0.0, -1.0, -endless, F64.nan())
  open_sides[axis] = endless

  var tuner = built()
  expect tuner.record_box(
    vector(corner),
    each(on_each_axis(10.0), on_each_axis(0.0)),
  ) fails :corner_not_finite
  expect tuner.record_box(on_each_axis(1.0), vector(sides)) fails :side_not_positive
  expect tuner.record_box(on_each_axis(1.0), vector(open_sides)) fails :wrapping_changed
  expect tuner.record_box(on_each_axis(0.0), vec3(16.0, 16.0, endless)) fails :wrapping_changed
  expect tuner.box == Region { corner: on_each_axis(0.0), sides: on_each_axis(16.0) }
  expect tuner.check(at_build) == :keep
}

fn vector(xs: [F64; 3]) -> Position { vec3(xs[0], xs[1], xs[2]) }

test "open space can't be made to wrap" {
  var tuner = built(usual)
  expect tuner.record_box(on_each_axis(0.0), on_each_axis(16.0)) fails :wrapping_changed
  expect tuner.box == Region { corner: on_each_axis(0.0), sides: on_each_axis(endless) }
  expect tuner.check(at_build) == :keep
}

test "a position that isn't finite is refused, however little room there is" {
  var tuner = built()
  tuner.record_box(on_each_axis(0.0), on_each_axis(each(1.0, 20.0)))
  expect tuner.check([
    on_each_axis(0.0),
    on_each_axis(each(endless, F64.nan())),
  ]) fails :position_not_finite(1)
  tuner.record_box(on_each_axis(0.0), on_each_axis(16.0))
  expect tuner.check(at_build) == :keep
}
