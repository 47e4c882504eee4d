// Why the room is never more than the margin, and is all of it unless the box has shrunk. And why
// each way of carrying an item gives the same place.

part of region

pub proof fn room_is_within_margin(change: Change, cutoff: F64, margin: F64) {
  require is_sensible(change, cutoff, margin)

  claim room_left(change, cutoff, margin) <= margin
  claim if not has_shrunk(change) { room_left(change, cutoff, margin) == margin }

  (then, now) = (change.then.sides, change.now.sides)
  scale_is_ordered(then.x, now.x)
  scale_is_ordered(then.y, now.y)
  scale_is_ordered(then.z, now.z)
  reach_is_bounded(cutoff, margin)
  share_is_taken(least_scale(change), cutoff + margin, margin)
}

proof fn reach_is_bounded(cutoff: F64, margin: F64) {
  require 0.0 <= cutoff <= 1e150, -cutoff <= margin <= 1e150

  claim 0.0 <= cutoff + margin <= 1e151

  if margin >= 0.0 { movement.sums_in_order(cutoff, margin, 1e150, 1e150) }
}

proof fn scale_is_ordered(then: F64, now: F64) {
  require then > 0.0, now > 0.0

  claim scale(then, now) >= 0.0
  claim if now >= then { scale(then, now) >= 1.0 }
}

proof fn share_is_taken(squeeze: F64, reach: F64, margin: F64) {
  require 0.0 <= squeeze <= 1.0, 0.0 <= reach <= 1e151, -1e150 <= margin <= 1e150

  claim margin - (1.0 - squeeze) * reach <= margin
  claim if squeeze == 1.0 { margin - (1.0 - squeeze) * reach == margin }

  prove 0.0 <= 1.0 - squeeze <= 1.0
}

// However an item's place is worked out, it's exactly the one that the claims speak of.
pub proof fn each_kind_carries_alike(at: Position, change: Change) {
  claim identical(place(at, change), match change.kind() {
    :fixed => at
    :shifted => at + change.shift()
    :resized => change.carrier().carry(at)
  })

  (from, to, ratios) = (change.then.corner, change.now.corner, change.ratios())

  // The carrier is exact along each axis.
  axis_carries_exactly(at.x, from.x, to.x, ratios.x)
  axis_carries_exactly(at.y, from.y, to.y, ratios.y)
  axis_carries_exactly(at.z, from.z, to.z, ratios.z)
}

proof fn axis_carries_exactly(at: F64, from: F64, to: F64, ratio: F64) {
  claim identical(AxisCarrier.of(from, to, ratio).carry(at), coordinate(at, from, to, ratio))

  if ratio == 1.0 { shifts_exactly(at, to - from) }
}

proof fn shifts_exactly(at: F64, shift: F64) {
  claim identical(shift + (at - 0.0) * 1.0, at + shift)
}
