import ./tests/helpers { endless }

const cube = Region { corner: vec3(0.0, 0.0, 0.0), sides: vec3(16.0, 16.0, 16.0) }

fn resized(x: F64, y: F64, z: F64) -> Change {
  Change { then: cube, now: Region { ..cube, sides: vec3(x, y, z) } }
}

test "an item is carried from corner to corner, and scaled on each axis" {
  then = Region { corner: vec3(1.0, 2.0, 3.0), sides: vec3(16.0, 8.0, endless) }
  now = Region { corner: vec3(-2.0, 5.0, 10.0), sides: vec3(20.0, 4.0, endless) }
  expect Change { then, now }.carrier().carry(vec3(5.0, 5.0, 5.0)) == vec3(3.0, 6.5, 12.0)
}

test "a corner that's far from the items carries them by just as much as it moves" {
  then = Region { corner: vec3(1e15, -1e300, 0.0), sides: movement.unbounded }
  now = Region { ..then, corner: vec3(1e15 + 1.0, -1e300, 0.0) }
  expect Change { then, now }.carrier().carry(vec3(0.3, 0.3, 0.3)) == vec3(1.3, 0.3, 0.3)
}

test "the side that shrinks the most takes the room, and growing adds none" {
  var sides = [14.0, 15.0, 20.0]
  sides.swap(0, each(0..3))
  expect resized(sides[0], sides[1], sides[2]).squeeze().room(2.0, 1.0) == 0.625
  expect resized(20.0, 20.0, each(16.0, 20.0)).squeeze().room(2.0, 1.0) == 1.0
  expect resized(10.0, 10.0, 10.0).squeeze().room(2.0, 1.0) == -0.125
}

test "the margin for a movement is the one whose room is just that much" {
  (change, moved) = (resized(each(4.0, 14.0, 16.0, 20.0), 16.0, 20.0), each(0.0, 0.3, 5.0))
  cutoff = each(0.0, 2.0)
  squeeze = change.squeeze()
  expect squeeze.room(cutoff, squeeze.margin_for(cutoff, moved)).is_near(moved, 1e-12)
}
