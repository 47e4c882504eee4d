// Why a pair that's missed in a changed box has moved more than the room. Carrying leaves a pair at
// least the squeeze times its distance. So the places that it was carried to are a pair that would
// be missed in a fixed box, by a list whose margin is the room.

part of pairs

proof fn missed_in_changed_box_has_moved(
  then: Pair,
  now: Pair,
  reach: Reach,
  change: Change,
  extent: F64,
) {
  require is_missed_in_changed_box(then, now, reach, change, extent), reach.margin_left() >= 0.0
  require region.room_left(change, reach.cutoff, reach.margin_left()) >= 0.0

  spec carried = then.carried(change)
  spec sides = change.now.sides
  spec room = region.room_left(change, reach.cutoff, reach.margin_left())
  claim movement.distance(carried.a, now.a, sides) + movement.distance(carried.b, now.b, sides)
    > room

  squeeze_is_least(change, extent)
  carrying_keeps_distance(then.a, then.b, change, extent)
  gaps_are_small(then.a, then.b, change.then.sides)
  gaps_are_small(carried.a, carried.b, sides)
  sides_are_bounded(wrapped(sides.x), wrapped(sides.y), wrapped(sides.z), extent)
  rise_adds_no_reach(reach.built_for, reach.cutoff, reach.margin)
  beyond_the_room(
    separation(then.a, then.b, change.then.sides),
    separation(carried.a, carried.b, sides),
    region.least_scale(change),
    reach.cutoff,
    reach.margin_left(),
    reach.listed(),
    wrapped_sides(sides),
    extent,
  )

  // From here on, it's the argument for a fixed box.
  in_room = Reach { built_for: reach.cutoff, margin: room, cutoff: reach.cutoff }
  prove is_missed_in_fixed_box(carried, now, in_room, sides)
  missed_in_fixed_box_has_moved(carried, now, in_room, sides)
}

proof fn squeeze_is_least(change: Change, extent: F64) {
  require is_moderate(change, extent)

  spec squeeze = region.least_scale(change)
  claim 1e-9 <= squeeze <= 1.0
  claim squeeze <= region.scale(change.then.sides.x, change.now.sides.x)
  claim squeeze <= region.scale(change.then.sides.y, change.now.sides.y)
  claim squeeze <= region.scale(change.then.sides.z, change.now.sides.z)
}

proof fn sides_are_bounded(x: F64, y: F64, z: F64, extent: F64) {
  require 0.0 <= x <= extent, 0.0 <= y <= extent, 0.0 <= z <= extent, 1e-20 <= extent <= 1e20

  claim 0.0 <= x + y + z <= 4.0 * extent
}

// Whether carrying left at least this share of a length, but for rounding.
spec fn keeps_share(then: F64, carried: F64, share: F64, extent: F64) -> Bool {
  share * then <= carried * (1.0 + 4e-12) + extent * 1e-12 + 1e-23
}

proof fn carrying_keeps_distance(a: Position, b: Position, change: Change, extent: F64) {
  require is_carried_within(a, b, change, extent)

  claim keeps_share(
    separation(a, b, change.then.sides),
    separation(region.place(a, change), region.place(b, change), change.now.sides),
    region.least_scale(change),
    extent,
  )

  Change { then, now } = change
  (to_a, to_b) = (region.place(a, change), region.place(b, change))
  squeeze = region.least_scale(change)
  squeeze_is_least(change, extent)
  gaps_are_small(a, b, then.sides)
  gaps_are_small(to_a, to_b, now.sides)
  if now == then {
    gaps_in_same_box(a, b, then.sides, now.sides, squeeze, extent)
  } else {
    carried_gap(a.x, b.x, then.corner.x, now.corner.x, then.sides.x, now.sides.x, squeeze, extent)
    carried_gap(a.y, b.y, then.corner.y, now.corner.y, then.sides.y, now.sides.y, squeeze, extent)
    carried_gap(a.z, b.z, then.corner.z, now.corner.z, then.sides.z, now.sides.z, squeeze, extent)
  }

  carried_length(gaps(a, b, then.sides), gaps(to_a, to_b, now.sides), squeeze, extent)
}

// The same as `keeps_share`, along one axis.
spec fn keeps_gap(then: F64, carried: F64, share: F64, extent: F64) -> Bool {
  share * then <= carried + slip(extent)
}

proof fn gaps_in_same_box(
  a: Position,
  b: Position,
  then: Period,
  now: Period,
  squeeze: F64,
  extent: F64,
) {
  require is_covered(a, b, then), now == then, 1e-9 <= squeeze <= 1.0, 1e-20 <= extent <= 1e20

  claim keeps_gap(gap(a.x, b.x, then.x), gap(a.x, b.x, now.x), squeeze, extent)
  claim keeps_gap(gap(a.y, b.y, then.y), gap(a.y, b.y, now.y), squeeze, extent)
  claim keeps_gap(gap(a.z, b.z, then.z), gap(a.z, b.z, now.z), squeeze, extent)

  same_gap_is_kept(a.x, b.x, then.x, squeeze, extent)
  same_gap_is_kept(a.y, b.y, then.y, squeeze, extent)
  same_gap_is_kept(a.z, b.z, then.z, squeeze, extent)
}

proof fn same_gap_is_kept(a: F64, b: F64, side: F64, squeeze: F64, extent: F64) {
  require fits(a, b, side), 1e-9 <= squeeze <= 1.0, 1e-20 <= extent <= 1e20

  claim keeps_gap(gap(a, b, side), gap(a, b, side), squeeze, extent)
}

proof fn carried_gap(
  a: F64,
  b: F64,
  from: F64,
  to: F64,
  then: F64,
  now: F64,
  squeeze: F64,
  extent: F64,
) {
  require is_moderate_along(from, to, then, now, extent), 1e-20 <= extent <= 1e20
  require 1e-9 <= squeeze <= 1.0, squeeze <= region.scale(then, now)
  require a.abs() <= extent, b.abs() <= extent, fits(a, b, then)
  require region.coordinate(a, from, to, region.scale(then, now)).abs() <= extent
  require region.coordinate(b, from, to, region.scale(then, now)).abs() <= extent

  spec ratio = region.scale(then, now)
  spec to_a = region.coordinate(a, from, to, ratio)
  spec to_b = region.coordinate(b, from, to, ratio)
  claim keeps_gap(gap(a, b, then), gap(to_a, to_b, now), squeeze, extent)

  (direct, carried) = ((b - a).abs(), (to_b - to_a).abs())
  direct_gap_scales(a, b, from, to, ratio, extent)
  if then == F64.infinity() {
    prove gap(a, b, then) == direct and gap(to_a, to_b, now) == carried
    open_gap_scales(direct, carried, squeeze, extent)
  } else {
    side_scales(then, now, extent)
    wrapped_gap_scales(direct, carried, then, now, ratio, squeeze, extent)
  }
}

// Whether one length is `ratio` times another, but for rounding.
spec fn is_scaled(then: F64, now: F64, ratio: F64, extent: F64) -> Bool {
  0.0 <= then <= 3e20
    and 0.0 <= now <= 3e20
    and now <= then * ratio + extent * 2e-14
    and then * ratio <= now + extent * 2e-14
}

proof fn direct_gap_scales(a: F64, b: F64, from: F64, to: F64, ratio: F64, extent: F64) {
  require a.abs() <= extent, b.abs() <= extent, from.abs() <= extent, to.abs() <= extent
  require 1e-9 <= ratio <= 1e9, 1e-20 <= extent <= 1e20
  require region.coordinate(a, from, to, ratio).abs() <= extent
  require region.coordinate(b, from, to, ratio).abs() <= extent

  spec to_a = region.coordinate(a, from, to, ratio)
  spec to_b = region.coordinate(b, from, to, ratio)
  claim is_scaled((b - a).abs(), (to_b - to_a).abs(), ratio, extent)

  if ratio == 1.0 {
    shift_keeps_gap(a, b, to - from, extent)
  } else {
    stretch_scales_gap(a, b, from, to, ratio, extent)
  }
}

proof fn shift_keeps_gap(a: F64, b: F64, shift: F64, extent: F64) {
  require a.abs() <= extent, b.abs() <= extent, 1e-20 <= extent <= 1e20, shift.abs() <= 2.1 * extent
  require (a + shift).abs() <= extent, (b + shift).abs() <= extent

  claim is_scaled((b - a).abs(), ((b + shift) - (a + shift)).abs(), 1.0, extent)

  prove (((b + shift) - (a + shift)) - (b - a)).abs() <= extent * 1.5e-14

  signs_drop_out(b - a, (b + shift) - (a + shift), 1.0, extent)
}

proof fn stretch_scales_gap(a: F64, b: F64, from: F64, to: F64, ratio: F64, extent: F64) {
  require a.abs() <= 1e20, b.abs() <= 1e20, from.abs() <= 1e20, to.abs() <= extent
  require 1e-9 <= ratio <= 1e9, 1e-20 <= extent <= 1e20
  require (to + (a - from) * ratio).abs() <= extent, (to + (b - from) * ratio).abs() <= extent

  spec to_a = to + (a - from) * ratio
  spec to_b = to + (b - from) * ratio
  claim is_scaled((b - a).abs(), (to_b - to_a).abs(), ratio, extent)

  (a_off, b_off) = ((a - from) * ratio, (b - from) * ratio)
  corner_drops_out(a_off, b_off, to, extent)
  offsets_scale(a, b, from, ratio, extent)
  errors_add_up(to_b - to_a, b_off - a_off, (b - a) * ratio, extent)
  signs_drop_out(b - a, to_b - to_a, ratio, extent)
}

proof fn corner_drops_out(a: F64, b: F64, to: F64, extent: F64) {
  require a.abs() <= 2.1 * extent,
    b.abs() <= 2.1 * extent,
    to.abs() <= extent,
    1e-20 <= extent <= 1e20

  claim (((to + b) - (to + a)) - (b - a)).abs() <= extent * 5e-15
}

proof fn errors_add_up(a: F64, b: F64, c: F64, extent: F64) {
  require a.abs() <= 3.0 * extent, b.abs() <= 1e30, c.abs() <= 1e30, 1e-20 <= extent <= 1e20
  require (a - b).abs() <= extent * 5e-15, (b - c).abs() <= extent * 7e-15

  claim (a - c).abs() <= extent * 1.5e-14
}

proof fn offsets_scale(a: F64, b: F64, from: F64, ratio: F64, extent: F64) {
  require a.abs() <= 1e20, b.abs() <= 1e20, from.abs() <= 1e20
  require 1e-9 <= ratio <= 1e9, 1e-20 <= extent <= 1e20
  require ((a - from) * ratio).abs() <= 2.1 * extent, ((b - from) * ratio).abs() <= 2.1 * extent

  claim (((b - from) * ratio - (a - from) * ratio) - (b - a) * ratio).abs() <= extent * 7e-15

  cases a - from >= 0.0
  cases b - from >= 0.0
  cases b - a >= 0.0
}

proof fn signs_drop_out(then: F64, now: F64, ratio: F64, extent: F64) {
  require then.abs() <= 3e20,
    now.abs() <= 3.0 * extent,
    now.abs() <= 3e20,
    1e-9 <= ratio <= 1e9,
    1e-20 <= extent <= 1e20
  require (now - then * ratio).abs() <= extent * 1.5e-14

  claim is_scaled(then.abs(), now.abs(), ratio, extent)

  cases then >= 0.0
}

proof fn side_scales(then: F64, now: F64, extent: F64) {
  require 1e-20 <= then <= extent, 1e-20 <= now <= extent, 1e-20 <= extent <= 1e20

  claim is_scaled(then, now, region.scale(then, now), extent)
}

proof fn open_gap_scales(direct: F64, carried: F64, squeeze: F64, extent: F64) {
  require is_scaled(direct, carried, 1.0, extent), carried <= 3.0 * extent
  require 1e-9 <= squeeze <= 1.0, 1e-20 <= extent <= 1e20

  claim keeps_gap(direct, carried, squeeze, extent)
}

proof fn wrapped_gap_scales(
  direct: F64,
  carried: F64,
  then: F64,
  now: F64,
  ratio: F64,
  squeeze: F64,
  extent: F64,
) {
  require is_scaled(direct, carried, ratio, extent), is_scaled(then, now, ratio, extent)
  require direct <= then, now <= extent, carried <= 3.0 * extent
  require 1e-9 <= squeeze <= ratio <= 1e9, 1e-20 <= extent <= 1e20

  claim keeps_gap(min(direct, then - direct), min(carried, now - carried), squeeze, extent)

  prove ratio * (then - direct) <= (now - carried) + extent * 6e-14
}

proof fn carried_length(then: Gaps, carried: Gaps, squeeze: F64, extent: F64) {
  require is_small(then), is_small(carried), 1e-9 <= squeeze <= 1.0, 1e-20 <= extent <= 1e20
  require keeps_gap(then.x, carried.x, squeeze, extent)
  require keeps_gap(then.y, carried.y, squeeze, extent)
  require keeps_gap(then.z, carried.z, squeeze, extent)

  claim keeps_share(triangle.length(then), triangle.length(carried), squeeze, extent)

  slips = Gaps { x: slip(extent), y: slip(extent), z: slip(extent) }
  squeezed = triangle.scaled(then, squeeze)
  triangle.inequality(carried, slips, squeezed)
  triangle.diagonal(slip(extent))
  triangle.length_scales(then, squeeze)
  slips_add_up(
    triangle.length(then),
    triangle.length(squeezed),
    triangle.length(carried),
    triangle.length(slips),
    squeeze,
    extent,
  )
}

proof fn slips_add_up(
  then: F64,
  squeezed: F64,
  carried: F64,
  slips: F64,
  squeeze: F64,
  extent: F64,
) {
  require 0.0 <= then <= 1e21, 0.0 <= carried <= 1e21, 1e-9 <= squeeze <= 1.0
  require 1e-20 <= extent <= 1e20, 0.0 <= slips <= 3.0 * slip(extent)
  require 0.0 <= squeezed <= (carried + slips) * (1.0 + 3e-12) + 1e-24
  require squeeze * then <= squeezed * (1.0 + 1e-13) + 1e-24

  claim keeps_share(then, carried, squeeze, extent)
}

proof fn beyond_the_room(
  then: F64,
  carried: F64,
  squeeze: F64,
  cutoff: F64,
  margin: F64,
  reach: F64,
  sides: F64,
  extent: F64,
) {
  require 0.0 <= then <= 1e21, 0.0 <= carried <= 1e21, 1e-9 <= squeeze <= 1.0
  require stays_within(cutoff, margin, reach), 1e-20 <= extent <= 1e20, 0.0 <= sides <= 4.0 * extent
  require keeps_share(then, carried, squeeze, extent)
  require then > reach + rounding_after(reach + extent, squeeze)

  spec room = margin - (1.0 - squeeze) * (cutoff + margin)
  claim room <= 1e20
  claim carried > cutoff + room + rounding(cutoff + room + sides)
}
