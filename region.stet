// The box that the items are in, and what a change of it does to them and to a margin.

part proofs/region

import vectors { Vec3, vec3 }
import ./movement { Period, Position }

must only panic explicitly

// A rectangular box. An axis that doesn't wrap has an infinite side, and on that axis the corner is
// any point that travels with the items.
pub data Region {
  corner: Position,  // This is the lowest one.
  sides: Period,
}

// Returns the box with these sides whose corner is at 0.
internal fn Region.at_origin(sides: Period) -> Region { Region { corner: Vec3.zero(), sides } }

// The box at some earlier moment, such as a build, and the box that's in force.
pub data Change { then: Region, now: Region }

// Whether a box is as it was, has only moved, or has other sides.
pub type Kind = fixed | shifted | resized

pub inline fn Change.kind(self) -> Kind {
  if @now.sides != @then.sides { return :resized }
  if @now.corner == @then.corner { :fixed } else { :shifted }
}

// Returns how far the corner has moved, and with it each item, if no side has changed.
pub inline fn Change.shift(self) -> Vec3<F64> { @now.corner - @then.corner }

// Returns how many times as long each side has become.
pub fn Change.ratios(self) -> Vec3<F64> {
  (then, now) = (@then.sides, @now.sides)
  vec3(ratio(then.x, now.x), ratio(then.y, now.y), ratio(then.z, now.z))
}

fn ratio(then: F64, now: F64) -> F64 {
  if now == then { 1.0 } else { now / then }
}

// How a change carries items along. It's worked out once for them all, and then treats each axis
// alike, so that a loop over the items has nothing to decide.
pub data Carrier { x: AxisCarrier, y: AxisCarrier, z: AxisCarrier }

pub data AxisCarrier { from: F64, to: F64, ratio: F64 }

pub inline fn Change.carrier(self) -> Carrier {
  (from, to, ratios) = (@then.corner, @now.corner, @ratios())
  Carrier {
    x: AxisCarrier.of(from.x, to.x, ratios.x),
    y: AxisCarrier.of(from.y, to.y, ratios.y),
    z: AxisCarrier.of(from.z, to.z, ratios.z),
  }
}

// A side that keeps its length only needs a shift. Measuring that from 0 loses no digits to a
// corner that's far off.
inline fn AxisCarrier.of(from: F64, to: F64, ratio: F64) -> AxisCarrier {
  if ratio == 1.0 { return AxisCarrier { from: 0.0, to: to - from, ratio: 1.0 } }
  AxisCarrier { from, to, ratio }
}

// Returns where the box has taken an item that was at this position.
pub inline fn Carrier.carry(self, position: Position) -> Position {
  vec3(@x.carry(position.x), @y.carry(position.y), @z.carry(position.z))
}

inline fn AxisCarrier.carry(self, at: F64) -> F64 { @to + (at - @from) * @ratio }

// The least share of its distance that a pair keeps, if it's only carried.
pub data Squeeze { share: F64 }

pub inline fn Change.squeeze(self) -> Squeeze {
  claim every cutoff: F64 {
    every margin: F64 {
      identical(result.room(cutoff, margin), room_left(self, cutoff, margin))
    }
  }

  claim every cutoff: F64 {
    every margin: F64 {
      if is_sensible(self, cutoff, margin) { result.room(cutoff, margin) <= margin }
    }
  } by {
    room_is_within_margin(self, cutoff, margin)
  }

  // This is the usual case, and saves time.
  if @now.sides == @then.sides { return Squeeze { share: 1.0 } }
  ratios = @ratios()
  Squeeze { share: min(min(ratios.x, ratios.y), min(ratios.z, 1.0)) }
}

// Returns what's left of a margin for the items to move in, which may be below 0.
pub inline fn Squeeze.room(self, cutoff: F64, margin: F64) -> F64 {
  margin - (1.0 - @share) * (cutoff + margin)
}

// Returns the narrowest margin that has room for this much movement. That's the movement itself,
// unless the box has shrunk.
pub inline fn Squeeze.margin_for(self, cutoff: F64, moved: F64) -> F64 {
  if @share == 1.0 { moved } else { (moved + (1.0 - @share) * cutoff) / @share }
}

// These say the same for claims. They're written apart from the code, so that a slip can't change
// both.

pub spec fn carried(positions: [Position], change: Change) -> [Position] {
  positions.map(position => place(position, change))
}

pub spec fn place(at: Position, change: Change) -> Position {
  Change { then, now } = change
  if now == then { return at }
  Position {
    x: coordinate(at.x, then.corner.x, now.corner.x, scale(then.sides.x, now.sides.x)),
    y: coordinate(at.y, then.corner.y, now.corner.y, scale(then.sides.y, now.sides.y)),
    z: coordinate(at.z, then.corner.z, now.corner.z, scale(then.sides.z, now.sides.z)),
  }
}

pub spec fn coordinate(at: F64, corner_then: F64, corner_now: F64, scale: F64) -> F64 {
  if scale == 1.0 { return at + (corner_now - corner_then) }
  corner_now + (at - corner_then) * scale
}

pub spec fn scale(side_then: F64, side_now: F64) -> F64 {
  if side_now == side_then { 1.0 } else { side_now / side_then }
}

pub spec fn least_scale(change: Change) -> F64 {
  (then, now) = (change.then.sides, change.now.sides)
  min(min(scale(then.x, now.x), scale(then.y, now.y)), min(scale(then.z, now.z), 1.0))
}

pub spec fn room_left(change: Change, cutoff: F64, margin: F64) -> F64 {
  margin - (1.0 - least_scale(change)) * (cutoff + margin)
}

// A list reaches as far as the cutoff at its build plus its margin. This is how much of that margin
// is still beyond the cutoff in force, which may be below 0.
pub spec fn margin_left(margin: F64, cutoff_then: F64, cutoff_now: F64) -> F64 {
  if cutoff_now <= cutoff_then { margin } else { margin - (cutoff_now - cutoff_then) }
}

// Whether the items have moved farther than this from where the box has carried them.
pub spec fn moved_beyond(before: [Position], now: [Position], change: Change, limit: F64) -> Bool {
  limit < 0.0 or movement.exceeds(carried(before, change), now, change.now.sides, limit)
}

pub spec fn fits_in_room(
  before: [Position],
  now: [Position],
  change: Change,
  cutoff: F64,
  margin: F64,
) -> Bool {
  not moved_beyond(before, now, change, room_left(change, cutoff, margin))
}

// Whether the same axes wrap, of two sets of positive sides.
pub spec fn wrap_alike(a: Period, b: Period) -> Bool {
  (a.x == F64.infinity()) == (b.x == F64.infinity())
    and (a.y == F64.infinity()) == (b.y == F64.infinity())
    and (a.z == F64.infinity()) == (b.z == F64.infinity())
}

pub spec fn Region.has_positive_sides(self) -> Bool {
  @sides.x > 0.0 and @sides.y > 0.0 and @sides.z > 0.0
}

pub spec fn Region.is_valid_for(self, period: Period) -> Bool {
  @corner.is_finite() and @has_positive_sides() and wrap_alike(@sides, period)
}

pub spec fn is_sensible(change: Change, cutoff: F64, margin: F64) -> Bool {
  change.then.has_positive_sides()
    and change.now.has_positive_sides()
    and 0.0 <= cutoff <= 1e150
    and -cutoff <= margin <= 1e150  // A higher cutoff may leave a margin below 0.
}

pub spec fn has_shrunk(change: Change) -> Bool {
  (then, now) = (change.then.sides, change.now.sides)
  now.x < then.x or now.y < then.y or now.z < then.z
}

// In a box that hasn't changed, the rule is that the movements since the build fit in the margin.
pub proof fn fixed_box_leaves_the_margin(
  before: [Position],
  now: [Position],
  change: Change,
  cutoff: F64,
  margin: F64,
) {
  require is_sensible(change, cutoff, margin), change.now == change.then

  claim fits_in_room(before, now, change, cutoff, margin)
    == (margin >= 0.0 and not movement.exceeds(before, now, change.now.sides, margin))

  room_is_within_margin(change, cutoff, margin)
  prove identical(carried(before, change), before)
}

// Items that are only carried along, by a box that hasn't shrunk, never use a margin up.
pub proof fn being_carried_is_free(before: [Position], change: Change, cutoff: F64, margin: F64) {
  require is_sensible(change, cutoff, margin), margin >= 0.0, not has_shrunk(change)
  require every position in carried(before, change) { position.is_finite() }

  claim fits_in_room(before, carried(before, change), change, cutoff, margin)

  room_is_within_margin(change, cutoff, margin)
  now = carried(before, change)
  prove every i in 0..now.size { movement.distance(now[i], now[i], change.now.sides) == 0.0 } by {
    movement.staying_is_no_movement(now[i], change.now.sides)
  }
}
