import vectors { vec3 }
import ./region { Region }

fn fixed(period: Period) -> Change {
  box = Region.at_origin(period)
  Change { then: box, now: box }
}

fn from_origin(now: [Position]) -> F64 {
  two_largest(List.filled(now.size, Vec3.zero()), now, fixed(unbounded))
}

test "the two largest movements are added, wherever they are in the list" {
  var now: List<Position> = [vec3(3.0, 4.0, 0.0), vec3(1.0, 0.0, 0.0), vec3(0.0, 0.0, -2.0)]
  now.swap(each(0..3), each(0..3))
  expect from_origin(now) == 7.0
}

test "two equal movements both count" {
  expect from_origin([vec3(2.0, 0.0, 0.0), vec3(0.0, -2.0, 0.0)]) == 4.0
}

test "fewer than two items" {
  expect from_origin([]) == 0.0
  expect from_origin([vec3(1.0, 2.0, 2.0)]) == 3.0
}

test "a movement that can't be measured is infinite" {
  far = vec3(0.0, each(F64.nan(), F64.infinity(), F64.max_value()), 0.0)
  expect from_origin([vec3(1.0, 0.0, 0.0), far, vec3(2.0, 0.0, 0.0)]) == F64.infinity()
}

type GridPoint = (i8, i8, i8)

fn position(point: GridPoint) -> Position { vec3(F64(point.0), F64(point.1), F64(point.2)) }

test "it agrees with sorting all the movements" (moves: List<(GridPoint, GridPoint)>) {
  before = moves.map(move => position(move.0))
  now = moves.map(move => position(move.1))
  lengths = moves.map(move => (position(move.1) - position(move.0)).length()).sorted()
  expect two_largest(before, now, fixed(unbounded)) == lengths.last_items(2).sum()
}

test "where space wraps, a movement is to the nearest image" (from: GridPoint, to: GridPoint) {
  period = vec3(20.0, 37.0, F64.infinity())
  var lengths = List<F64>()
  for i in -13..=13 {
    for j in -7..=7 {
      image = position(to) + vec3(20.0 * F64(i), 37.0 * F64(j), 0.0)
      lengths.push((image - position(from)).length())
    }
  }

  expect two_largest([position(from)], [position(to)], fixed(period)) == lengths.min()
}

test "each kind of change has its own loop, which measures from where an item is carried" {
  then = Region { corner: vec3(1.0, 2.0, 3.0), sides: vec3(64.0, 32.0, F64.infinity()) }
  (now, carried) = each(
    (then, vec3(5.0, 6.0, 7.0)),
    (Region { ..then, corner: vec3(2.0, 0.0, 6.0) }, vec3(6.0, 4.0, 10.0)),
    (Region { ..then, sides: vec3(32.0, 32.0, F64.infinity()) }, vec3(3.0, 6.0, 7.0)),
    (Region { corner: vec3(2.0, 0.0, 6.0), sides: then.sides * 2.0 }, vec3(10.0, 8.0, 10.0)),
  )

  moved = [carried + vec3(0.0, 0.0, -1.0), carried, carried + vec3(-3.0, 4.0, 0.0)]
  expect two_largest(List.filled(3, vec3(5.0, 6.0, 7.0)), moved, Change { then, now }) == 6.0
}

test "a side that keeps its length loses no digits to a far corner, even if another changes" {
  then = Region { corner: vec3(1e15, -1e300, 0.0), sides: vec3(F64.infinity(), 8.0, 8.0) }
  sides = Period { ..then.sides, z: each(8.0, 4.0) }
  now = Region { corner: then.corner + vec3(1.0, 0.0, 0.0), sides }
  expect two_largest([vec3(0.3, 0.3, 0.0)], [vec3(1.3, 0.3, 0.0)], Change { then, now }) == 0.0
}
