// The box that the items are in, and what a change of it does to them and to a margin.

import vectors { Vec3, vec3 }
import ./movement { Period, Position }

must only panic explicitly

// A rectangular box. An axis that doesn't wrap has an infinite side, and on that axis the corner is
// any point that travels with the items.
pub data Region {
  corner: Position,  // This is the lowest one.
  sides: Period,
}

// The box at some earlier moment, such as a build, and the box that's in force.
pub data Change { then: Region, now: Region }

// Returns how many times as long each side has become.
pub fn Change.ratios(self) -> Vec3<F64> {
  (then, now) = (@then.sides, @now.sides)
  vec3(ratio(then.x, now.x), ratio(then.y, now.y), ratio(then.z, now.z))
}

fn ratio(then: F64, now: F64) -> F64 {
  if now == then { 1.0 } else { now / then }
}

// Returns where the box has taken an item that was at this position.
pub fn Change.carry(self, position: Position) -> Position {
  (from, to, ratios) = (@then.corner, @now.corner, @ratios())
  vec3(
    carry_along(position.x, from.x, to.x, ratios.x),
    carry_along(position.y, from.y, to.y, ratios.y),
    carry_along(position.z, from.z, to.z, ratios.z),
  )
}

// A side that keeps its length only needs a shift, which loses no digits to a corner that's far
// off.
fn carry_along(at: F64, from: F64, to: F64, ratio: F64) -> F64 {
  if ratio == 1.0 { at + (to - from) } else { to + (at - from) * ratio }
}

// Returns the least share of its distance that a pair keeps, if it's only carried.
fn Change.squeeze(self) -> F64 {
  ratios = @ratios()
  min(min(ratios.x, ratios.y), min(ratios.z, 1.0))
}

// Returns what's left of a margin for the items to move in, which may be below 0.
pub fn Change.room(self, cutoff: F64, margin: F64) -> F64 {
  margin - (1.0 - @squeeze()) * (cutoff + margin)
}
