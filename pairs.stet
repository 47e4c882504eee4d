// Says what it means for a list to miss a pair, and proves that movements which fit in the room
// can't cause that. Nothing here is run.
//
// There are two results. One is for a fixed box, which is as it was at the build. The other is for
// a changed box. It holds in a fixed one too, but it has to allow for more rounding.

part proofs/fixed_box, proofs/changed_box

import ./movement { Period, Position }
import ./region { Change }
import ./triangle { Gaps }

// Where two items are at one moment.
data Pair { a: Position, b: Position }

spec fn pair(positions: [Position], i: Int, j: Int) -> Pair {
  require 0 <= i < positions.size, 0 <= j < positions.size

  Pair { a: positions[i], b: positions[j] }
}

// How far a list reaches, which is the cutoff that it was built for plus its margin, and the cutoff
// that's now in force.
pub data Reach { built_for: F64, margin: F64, cutoff: F64 }

spec fn Reach.listed(self) -> F64 { @built_for + @margin }

pub spec fn Reach.margin_left(self) -> F64 { region.margin_left(@margin, @built_for, @cutoff) }

spec fn Reach.is_covered(self) -> Bool {
  0.0 <= @built_for <= 1e20 and 0.0 <= @cutoff <= 1e20 and 0.0 <= @margin <= 1e20
}

// The distance to the nearest image, as a user's search would measure it. This is written apart
// from how movement is measured, so that a slip in that can't change both.
spec fn separation(a: Position, b: Position, period: Period) -> F64 {
  triangle.length(gaps(a, b, period))
}

spec fn gaps(a: Position, b: Position, period: Period) -> Gaps {
  Gaps { x: gap(a.x, b.x, period.x), y: gap(a.y, b.y, period.y), z: gap(a.z, b.z, period.z) }
}

spec fn gap(a: F64, b: F64, side: F64) -> F64 { min((b - a).abs(), side - (b - a).abs()) }

// Whether the proof covers two positions: they fit in one box, and no length is extreme.
spec fn is_covered(a: Position, b: Position, period: Period) -> Bool {
  fits(a.x, b.x, period.x) and fits(a.y, b.y, period.y) and fits(a.z, b.z, period.z)
}

spec fn fits(a: F64, b: F64, side: F64) -> Bool {
  a.abs() <= 1e20
    and b.abs() <= 1e20
    and (side == F64.infinity() or (0.0 < side <= 1e20 and (b - a).abs() <= side))
}

// Inside the box, a movement is measured to the nearest image.
pub proof fn movement_is_separation(a: Position, b: Position, period: Period) {
  require is_covered(a, b, period)

  claim movement.distance(a, b, period) == separation(a, b, period)

  same_gap(a.x, b.x, period.x)
  same_gap(a.y, b.y, period.y)
  same_gap(a.z, b.z, period.z)
  gaps_are_small(a, b, period)
}

// In a fixed box.

// Whether two items are within the cutoff now, but were too far apart to be listed at the build. It
// leaves out a pair that was within rounding of being listed, and one that isn't `is_covered`.
pub spec fn misses_in_fixed_box(
  built_at: [Position],
  now: [Position],
  reach: Reach,
  period: Period,
) -> Bool {
  built_at.size == now.size and any i in 0..now.size {
    any j in 0..now.size {
      i != j and is_missed_in_fixed_box(pair(built_at, i, j), pair(now, i, j), reach, period)
    }
  }
}

// The four positions have to fit in one box, wherever its corner is.
spec fn is_missed_in_fixed_box(then: Pair, now: Pair, reach: Reach, period: Period) -> Bool {
  opaque

  is_covered(then.a, then.b, period)
    and is_covered(now.a, now.b, period)
    and is_covered(then.b, now.a, period)
    and is_covered(then.a, now.a, period)
    and is_covered(then.b, now.b, period)
    and reach.is_covered()
    and separation(now.a, now.b, period) <= reach.cutoff
    and separation(then.a, then.b, period)
      > reach.listed() + rounding(reach.listed() + wrapped_sides(period))
}

// The most that rounding can add to a pair's distance, in a fixed box.
spec fn rounding(lengths: F64) -> F64 { 1e-11 * lengths + 1e-20 }

spec fn wrapped_sides(period: Period) -> F64 {
  wrapped(period.x) + wrapped(period.y) + wrapped(period.z)
}

spec fn wrapped(side: F64) -> F64 {
  if side == F64.infinity() { 0.0 } else { side }
}

pub proof fn small_movements_miss_none_in_fixed_box(
  built_at: [Position],
  now: [Position],
  reach: Reach,
  period: Period,
) {
  claim if not movement.exceeds(built_at, now, period, reach.margin_left()) {
    not misses_in_fixed_box(built_at, now, reach, period)
  }

  if built_at.size == now.size {
    prove every i in 0..now.size {
      every j in 0..now.size {
        if is_missed_in_fixed_box(pair(built_at, i, j), pair(now, i, j), reach, period) {
          movement.distance(built_at[i], now[i], period)
              + movement.distance(built_at[j], now[j], period)
            > reach.margin_left()
        }
      }
    } by {
      missed_in_fixed_box_has_moved(pair(built_at, i, j), pair(now, i, j), reach, period)
    }
  }
}

// The limits above don't leave out everything: here a pair is missed across the edge of the box.
pub proof fn a_fixed_box_can_miss_a_pair() {
  spec period = Period { x: 10.0, y: 10.0, z: F64.infinity() }
  spec still = Position { x: 0.5, y: 0.0, z: 0.0 }
  spec then = Position { x: 8.25, y: 0.0, z: 0.0 }
  spec now = Position { x: 9.5, y: 0.0, z: 0.0 }
  spec reach = Reach { built_for: 1.0, margin: 1.0, cutoff: 1.0 }
  claim misses_in_fixed_box([still, then], [still, now], reach, period)
}

// And here nothing moves, but the cutoff has risen from 1 to 3, past the list's reach.
pub proof fn a_rise_can_miss_a_pair() {
  spec a = Position { x: 0.0, y: 0.0, z: 0.0 }
  spec b = Position { x: 2.5, y: 0.0, z: 0.0 }
  spec reach = Reach { built_for: 1.0, margin: 1.0, cutoff: 3.0 }
  claim misses_in_fixed_box([a, b], [a, b], reach, movement.unbounded)
}

// In a changed box.

// The same as `misses_in_fixed_box`, in one that may have changed since the build. Carrying rounds
// by a part of the coordinates, so this takes an `extent` that none of them exceeds in size.
pub spec fn misses_in_changed_box(
  built_at: [Position],
  now: [Position],
  reach: Reach,
  change: Change,
  extent: F64,
) -> Bool {
  built_at.size == now.size and any i in 0..now.size {
    any j in 0..now.size {
      i != j
        and is_missed_in_changed_box(pair(built_at, i, j), pair(now, i, j), reach, change, extent)
    }
  }
}

spec fn is_missed_in_changed_box(
  then: Pair,
  now: Pair,
  reach: Reach,
  change: Change,
  extent: F64,
) -> Bool {
  opaque

  (carried, sides) = (then.carried(change), change.now.sides)
  is_carried_within(then.a, then.b, change, extent)
    and is_covered(now.a, now.b, sides)
    and is_covered(carried.b, now.a, sides)
    and is_covered(carried.a, now.a, sides)
    and is_covered(carried.b, now.b, sides)
    and reach.is_covered()
    and separation(now.a, now.b, sides) <= reach.cutoff
    and separation(then.a, then.b, change.then.sides)
      > reach.listed() + rounding_after(reach.listed() + extent, region.least_scale(change))
}

spec fn Pair.carried(self, change: Change) -> Pair {
  Pair { a: region.place(@a, change), b: region.place(@b, change) }
}

// Whether the proof covers two positions at the build, and the places that they're carried to.
spec fn is_carried_within(a: Position, b: Position, change: Change, extent: F64) -> Bool {
  (a_carried, b_carried) = (region.place(a, change), region.place(b, change))
  is_moderate(change, extent)
    and is_covered(a, b, change.then.sides)
    and is_covered(a_carried, b_carried, change.now.sides)
    and is_within(a, extent)
    and is_within(b, extent)
    and is_within(a_carried, extent)
    and is_within(b_carried, extent)
}

spec fn is_within(at: Position, extent: F64) -> Bool {
  at.x.abs() <= extent and at.y.abs() <= extent and at.z.abs() <= extent
}

// Whether the proof covers a change of box: no length and no ratio is extreme.
spec fn is_moderate(change: Change, extent: F64) -> Bool {
  Change { then, now } = change
  1e-20 <= extent <= 1e20
    and is_moderate_along(then.corner.x, now.corner.x, then.sides.x, now.sides.x, extent)
    and is_moderate_along(then.corner.y, now.corner.y, then.sides.y, now.sides.y, extent)
    and is_moderate_along(then.corner.z, now.corner.z, then.sides.z, now.sides.z, extent)
}

spec fn is_moderate_along(
  corner_then: F64,
  corner_now: F64,
  side_then: F64,
  side_now: F64,
  extent: F64,
) -> Bool {
  corner_then.abs() <= extent
    and corner_now.abs() <= extent
    and 1e-9 <= region.scale(side_then, side_now) <= 1e9
    and ((side_then == F64.infinity() and side_now == F64.infinity())
      or (1e-20 <= side_then <= extent and 1e-20 <= side_now <= extent))
}

// The most that rounding can add to a pair's distance at the build, after a change of box.
spec fn rounding_after(lengths: F64, squeeze: F64) -> F64 { (1e-10 * lengths + 1e-19) / squeeze }

pub proof fn movements_in_the_room_miss_none_in_changed_box(
  built_at: [Position],
  now: [Position],
  reach: Reach,
  change: Change,
  extent: F64,
) {
  require region.is_sensible(change, reach.cutoff, reach.margin_left())

  spec left = reach.margin_left()
  claim if region.fits_in_room(built_at, now, change, reach.cutoff, left) {
    not misses_in_changed_box(built_at, now, reach, change, extent)
  }

  (starts, room) = (region.carried(built_at, change), region.room_left(change, reach.cutoff, left))
  region.room_is_within_margin(change, reach.cutoff, left)
  if built_at.size == now.size and room >= 0.0 {
    prove every i in 0..now.size {
      every j in 0..now.size {
        if is_missed_in_changed_box(pair(built_at, i, j), pair(now, i, j), reach, change, extent) {
          movement.distance(starts[i], now[i], change.now.sides)
              + movement.distance(starts[j], now[j], change.now.sides)
            > room
        }
      }
    } by {
      missed_in_changed_box_has_moved(pair(built_at, i, j), pair(now, i, j), reach, change, extent)
    }
  }
}

// These limits don't leave out everything either: here a box that shrinks brings a pair together.
pub proof fn a_changed_box_can_miss_a_pair() {
  spec then = region.Region {
    corner: Position { x: 0.0, y: 0.0, z: 0.0 },
    sides: Period { x: 16.0, y: 16.0, z: F64.infinity() },
  }

  spec now = region.Region {
    corner: Position { x: 1.0, y: 0.0, z: 0.0 },
    sides: Period { x: 4.0, y: 16.0, z: F64.infinity() },
  }

  spec a = Position { x: 2.0, y: 0.0, z: 0.0 }
  spec b = Position { x: 15.0, y: 0.0, z: 0.0 }
  spec a_now = Position { x: 1.5, y: 0.0, z: 0.0 }
  spec b_now = Position { x: 4.75, y: 0.0, z: 0.0 }
  spec reach = Reach { built_for: 1.0, margin: 1.0, cutoff: 1.0 }
  claim misses_in_changed_box([a, b], [a_now, b_now], reach, Change { then, now }, 16.0)
}
