// Why a pair that's missed in a fixed box has moved more than what the cutoff has left of the
// margin. Its distance at the build is at most its two movements plus its distance now. That's
// shown for each axis, and then for all three together.

part of pairs

proof fn missed_in_fixed_box_has_moved(then: Pair, now: Pair, reach: Reach, period: Period) {
  require is_missed_in_fixed_box(then, now, reach, period)

  spec left = reach.margin_left()
  claim movement.distance(then.a, now.a, period) + movement.distance(then.b, now.b, period) > left

  movement_is_separation(then.a, now.a, period)
  movement_is_separation(then.b, now.b, period)
  gaps_are_small(then.a, then.b, period)
  gaps_are_small(now.a, now.b, period)
  gaps_are_small(then.a, now.a, period)
  gaps_are_small(then.b, now.b, period)
  sides = wrapped_sides(period)
  sides_add_up(wrapped(period.x), wrapped(period.y), wrapped(period.z))
  along_one_axis(then.a.x, then.b.x, now.a.x, now.b.x, period.x, sides)
  along_one_axis(then.a.y, then.b.y, now.a.y, now.b.y, period.y, sides)
  along_one_axis(then.a.z, then.b.z, now.a.z, now.b.z, period.z, sides)
  (at_build, apart) = (gaps(then.a, then.b, period), gaps(now.a, now.b, period))
  (a_moved, b_moved) = (gaps(then.a, now.a, period), gaps(then.b, now.b, period))
  if triangle.length(a_moved) + triangle.length(b_moved) <= left {
    movement.sums_in_order(0.0, 0.0, triangle.length(a_moved), triangle.length(b_moved))
    rise_adds_no_reach(reach.built_for, reach.cutoff, reach.margin)
    across_all_axes(at_build, a_moved, b_moved, apart, reach.cutoff, left, reach.listed(), sides)
  }
}

// Whether a cutoff and a margin reach no farther than this, but for rounding.
spec fn stays_within(cutoff: F64, margin: F64, reach: F64) -> Bool {
  0.0 <= cutoff <= 1e20
    and 0.0 <= margin <= 1e20
    and 0.0 <= reach <= 1e21
    and cutoff + margin <= reach * (1.0 + 1e-14) + 1e-30
}

proof fn rise_adds_no_reach(built_for: F64, cutoff: F64, margin: F64) {
  require 0.0 <= built_for <= 1e20, 0.0 <= cutoff <= 1e20, 0.0 <= margin <= 1e20
  require region.margin_left(margin, built_for, cutoff) >= 0.0

  claim stays_within(cutoff, region.margin_left(margin, built_for, cutoff), built_for + margin)
}

proof fn same_gap(a: F64, b: F64, side: F64) {
  require fits(a, b, side)

  claim identical(movement.shorter_way((b - a).abs(), side), gap(a, b, side))
}

spec fn is_small(gaps: Gaps) -> Bool {
  0.0 <= gaps.x <= 3e20 and 0.0 <= gaps.y <= 3e20 and 0.0 <= gaps.z <= 3e20
}

proof fn gaps_are_small(a: Position, b: Position, period: Period) {
  require is_covered(a, b, period)

  claim is_small(gaps(a, b, period))
  claim 0.0 <= separation(a, b, period) <= 1e21
}

proof fn sides_add_up(x: F64, y: F64, z: F64) {
  require 0.0 <= x <= 1e20, 0.0 <= y <= 1e20, 0.0 <= z <= 1e20

  claim x <= x + y + z and y <= x + y + z and z <= x + y + z and x + y + z <= 1e21
}

// Going around the box rounds by a part of its side, however short the gap is.
spec fn slip(sides: F64) -> F64 { sides * 1e-13 + 1e-25 }

// Whether one gap is at most the sum of three others, but for rounding.
spec fn is_no_longer(then: F64, a_moved: F64, b_moved: F64, now: F64, sides: F64) -> Bool {
  then <= (a_moved + b_moved + now + slip(sides)) * (1.0 + 1e-14)
}

proof fn along_one_axis(a_then: F64, b_then: F64, a_now: F64, b_now: F64, side: F64, sides: F64) {
  require fits(a_then, b_then, side), fits(a_now, b_now, side), fits(b_then, a_now, side)
  require fits(a_then, a_now, side), fits(b_then, b_now, side), wrapped(side) <= sides <= 1e21

  claim is_no_longer(
    gap(a_then, b_then, side),
    gap(a_then, a_now, side),
    gap(b_then, b_now, side),
    gap(a_now, b_now, side),
    sides,
  )

  by_way_of(a_then, a_now, b_then, side)
  by_way_of(b_then, b_now, a_now, side)
  two_detours(
    gap(a_then, b_then, side),
    gap(a_then, a_now, side),
    gap(b_then, a_now, side),
    gap(a_now, b_now, side),
    gap(b_then, b_now, side),
    wrapped(side),
    sides,
  )
}

spec fn is_detour(direct: F64, first: F64, second: F64, side: F64) -> Bool {
  0.0 <= direct <= 3e20
    and 0.0 <= first <= 3e20
    and 0.0 <= second <= 3e20
    and direct <= (first + second) * (1.0 + 2e-15) + side * 1e-14 + 1e-30
}

proof fn two_detours(
  then: F64,
  a_moved: F64,
  between: F64,
  now: F64,
  b_moved: F64,
  side: F64,
  sides: F64,
) {
  require is_detour(then, a_moved, between, side),
    is_detour(between, b_moved, now, side),
    0.0 <= side <= sides <= 1e21

  claim is_no_longer(then, a_moved, b_moved, now, sides)
}

// The triangle inequality on a line or a circle.
proof fn by_way_of(from: F64, via: F64, to: F64, side: F64) {
  require fits(from, to, side), fits(from, via, side), fits(to, via, side)

  claim is_detour(gap(from, to, side), gap(from, via, side), gap(to, via, side), wrapped(side))

  if side == F64.infinity() {
    prove gap(from, to, side) == (to - from).abs()
    prove gap(from, via, side) == (via - from).abs()
    prove gap(to, via, side) == (via - to).abs()
    on_a_line(from, via, to)
  } else {
    on_a_circle(from, via, to, side)
  }
}

proof fn on_a_line(from: F64, via: F64, to: F64) {
  require from.abs() <= 1e20, via.abs() <= 1e20, to.abs() <= 1e20

  claim is_detour((to - from).abs(), (via - from).abs(), (via - to).abs(), 0.0)
}

proof fn on_a_circle(from: F64, via: F64, to: F64, side: F64) {
  require fits(from, to, side), fits(from, via, side), fits(to, via, side), side <= 1e20

  claim is_detour(gap(from, to, side), gap(from, via, side), gap(to, via, side), side)
}

proof fn across_all_axes(
  then: Gaps,
  a_moved: Gaps,
  b_moved: Gaps,
  now: Gaps,
  cutoff: F64,
  margin: F64,
  reach: F64,
  sides: F64,
) {
  require is_small(then), is_small(a_moved), is_small(b_moved), is_small(now), 0.0 <= sides <= 1e21
  require is_no_longer(then.x, a_moved.x, b_moved.x, now.x, sides)
  require is_no_longer(then.y, a_moved.y, b_moved.y, now.y, sides)
  require is_no_longer(then.z, a_moved.z, b_moved.z, now.z, sides)
  require stays_within(cutoff, margin, reach), triangle.length(now) <= cutoff
  require triangle.length(a_moved) + triangle.length(b_moved) <= margin

  claim triangle.length(then) <= reach + rounding(reach + sides)

  moved = triangle.sum(a_moved, b_moved)
  path = triangle.sum(moved, now)
  slips = Gaps { x: slip(sides), y: slip(sides), z: slip(sides) }
  triangle.inequality(a_moved, b_moved, moved)
  triangle.inequality(moved, now, path)
  triangle.inequality(path, slips, then)
  triangle.diagonal(slip(sides))
  prove triangle.length(moved) <= margin * (1.0 + 3.1e-12) + 2e-24
  prove triangle.length(path) <= (cutoff + margin) * (1.0 + 6.2e-12) + 4e-24
  prove triangle.length(path) <= reach * (1.0 + 6.3e-12) + 5e-24
  roundings_add_up(
    triangle.length(then),
    triangle.length(path),
    triangle.length(slips),
    reach,
    sides,
  )
}

proof fn roundings_add_up(then: F64, path: F64, slips: F64, reach: F64, sides: F64) {
  require 0.0 <= reach <= 1e21, 0.0 <= path <= reach * (1.0 + 6.3e-12) + 5e-24
  require 0.0 <= sides <= 1e21, 0.0 <= slips <= 3.0 * slip(sides)
  require 0.0 <= then <= (path + slips) * (1.0 + 3e-12) + 1e-24

  claim then <= reach + rounding(reach + sides)
}
