// Measures how far items have moved since a list was built.

import vectors { Vec3 }
import ./region { Change, Kind }

must only panic explicitly

pub type Position = Vec3<F64>

// The length after which space wraps around on each axis. It's infinite on one that doesn't wrap.
pub type Period = Vec3<F64>

pub const unbounded = Period { x: F64.infinity(), y: F64.infinity(), z: F64.infinity() }

// Returns the sum of the two largest movements, which is the most that any two items can have
// closed on each other. With only one item, it's that item's movement. Each is measured from where
// the box has carried the item.
pub inline fn two_largest(before: [Position], now: [Position], change: Change) -> F64 {
  require before.size == now.size

  spec starts = region.carried(before, change)
  claim result >= 0.0
  claim every position in now { position.is_finite() or result == F64.infinity() }
  claim every margin: F64 {
    if margin >= 0.0 {
      (result > margin) == exceeds(starts, now, change.now.sides, margin)
    }
  }

  // Each kind gets its own copy of the loop, so that it only pays for the carrying that it needs.
  match change.kind() {
    :fixed => measure(before, now, change, :fixed)
    :shifted => measure(before, now, change, :shifted)
    :resized => measure(before, now, change, :resized)
  }
}

inline fn measure(before: [Position], now: [Position], change: Change, kind: Kind) -> F64 {
  require before.size == now.size
  proved require kind == change.kind()

  spec starts = region.carried(before, change)
  claim result >= 0.0
  claim every position in now { position.is_finite() or result == F64.infinity() }
  claim every margin: F64 {
    if margin >= 0.0 {
      (result > margin) == exceeds(starts, now, change.now.sides, margin)
    }
  }

  (shift, carrier, period) = (change.shift(), change.carrier(), change.now.sides)

  // Both are squared, so that the loop takes no roots.
  var largest = 0.0, second = 0.0
  spec var largest_at = -1
  spec var second_at = -1
  for at in 0..now.size {
    invariant 0.0 <= second <= largest
    invariant -1 <= largest_at < at and -1 <= second_at < at
    invariant second_at == -1 or (second_at != largest_at and largest_at != -1)
    invariant largest
      == if largest_at < 0 { 0.0 } else { square(starts[largest_at], now[largest_at], period) }
    invariant second
      == if second_at < 0 { 0.0 } else { square(starts[second_at], now[second_at], period) }
    invariant every i in 0..at {
      i == largest_at or square(starts[i], now[i], period) <= second
    }

    start = match kind {
      :fixed => before[at]
      :shifted => before[at] + shift
      :resized => carrier.carry(before[at])
    }

    prove identical(start, starts[at]) by { region.each_kind_carries_alike(before[at], change) }
    proof wrapping_only_shortens(start, now[at], period)
    if direct_squared(start, now[at]) <= second { continue }
    squared = distance_squared(start, now[at], period)
    if squared <= second { continue }
    if squared > largest {
      (largest, second) = (squared, largest)
      spec second_at = largest_at
      spec largest_at = at
    } else {
      second = squared
      spec second_at = at
    }
  }

  prove every i in 0..now.size {
    distance(starts[i], now[i], period) <= largest.sqrt() + second.sqrt()
  } by {
    roots_add_up(square(starts[i], now[i], period), 0.0, largest, second)
  }

  prove every i in 0..now.size {
    every j in 0..now.size {
      i == j
        or distance(starts[i], now[i], period) + distance(starts[j], now[j], period)
          <= largest.sqrt() + second.sqrt()
    }
  } by {
    roots_add_up(
      square(starts[i], now[i], period),
      square(starts[j], now[j], period),
      largest,
      second,
    )
  }

  largest.sqrt() + second.sqrt()
}

// Wrapping never makes a movement longer, so this is enough to pass over nearly every item.
inline fn direct_squared(a: Position, b: Position) -> F64 {
  (x, y, z) = (b.x - a.x, b.y - a.y, b.z - a.z)
  x * x + y * y + z * z
}

// A distance that can't be measured counts as infinite, so that it's never taken for a short one.
inline fn distance_squared(a: Position, b: Position, period: Period) -> F64 {
  claim result == square(a, b, period) and result >= 0.0

  (x, y, z) = (gap(a.x, b.x, period.x), gap(a.y, b.y, period.y), gap(a.z, b.z, period.z))
  squared = x * x + y * y + z * z
  if squared.is_nan() { F64.infinity() } else { squared }
}

// Returns the distance along one axis, by the shorter way around.
fn gap(from: F64, to: F64, period: F64) -> F64 {
  direct = (to - from).abs()
  if direct <= period - direct { return direct }  // This is the usual case, and saves time.

  // A proof can't follow floor_mod, and positions that are inside the box don't need it.
  ahead = if direct > period and direct.is_finite() { direct.floor_mod(period) } else { direct }
  around = (if period - ahead < ahead { period - ahead } else { ahead }).abs()

  // The way around is never the longer here, and this shows that without following floor_mod.
  if around < direct { around } else { direct }
}

// Whether some item, or some two items together, have moved farther than the margin.
pub spec fn exceeds(before: [Position], now: [Position], period: Period, margin: F64) -> Bool {
  before.size == now.size and any i in 0..now.size {
    distance(before[i], now[i], period) > margin or any j in 0..now.size {
      i != j and distance(before[i], now[i], period) + distance(before[j], now[j], period) > margin
    }
  }
}

pub spec fn distance(a: Position, b: Position, period: Period) -> F64 {
  square(a, b, period).sqrt()
}

spec fn square(a: Position, b: Position, period: Period) -> F64 {
  opaque

  claim result >= 0.0

  x = shorter_way((b.x - a.x).abs(), period.x)
  y = shorter_way((b.y - a.y).abs(), period.y)
  z = shorter_way((b.z - a.z).abs(), period.z)
  sum = x * x + y * y + z * z
  if sum.is_nan() { F64.infinity() } else { sum }
}

pub spec fn shorter_way(length: F64, period: F64) -> F64 {
  within = if length.is_finite() and length > period { length.floor_mod(period) } else { length }
  around = (if period - within < within { period - within } else { within }).abs()
  if around < length { around } else { length }
}

pub proof fn staying_is_no_movement(at: Position, period: Period) {
  require at.is_finite(), period.x > 0.0, period.y > 0.0, period.z > 0.0

  claim distance(at, at, period) == 0.0

  // It's 0 along each axis.
  prove shorter_way((at.x - at.x).abs(), period.x) == 0.0
  prove shorter_way((at.y - at.y).abs(), period.y) == 0.0
  prove shorter_way((at.z - at.z).abs(), period.z) == 0.0
}

proof fn wrapping_only_shortens(a: Position, b: Position, period: Period) {
  claim direct_squared(a, b).is_nan() or square(a, b, period) <= direct_squared(a, b)

  // On each axis, the difference has the same square as the length.
  sign_is_squared_away(b.x - a.x)
  sign_is_squared_away(b.y - a.y)
  sign_is_squared_away(b.z - a.z)

  (x, y, z) = ((b.x - a.x).abs(), (b.y - a.y).abs(), (b.z - a.z).abs())
  if x >= 0.0 and y >= 0.0 and z >= 0.0 {
    (u, v, w) = (shorter_way(x, period.x), shorter_way(y, period.y), shorter_way(z, period.z))
    way_is_shorter(x, period.x)
    way_is_shorter(y, period.y)
    way_is_shorter(z, period.z)
    sums_in_order(u * u, v * v, x * x, y * y)
    sums_in_order(u * u + v * v, w * w, x * x + y * y, z * z)
  }
}

proof fn sign_is_squared_away(x: F64) {
  claim identical(x * x, x.abs() * x.abs())

  if x < 0.0 { prove identical(x * x, (-x) * (-x)) }
}

proof fn way_is_shorter(length: F64, period: F64) {
  require length >= 0.0

  spec way = shorter_way(length, period)
  claim 0.0 <= way * way <= length * length

  if length.is_finite() {
    prove 0.0 <= way <= length
    prove way * way <= way * length
  }
}

// Rounding never puts two sums of roots in the wrong order.
proof fn roots_add_up(a: F64, b: F64, largest: F64, second: F64) {
  require a >= 0.0, b >= 0.0, 0.0 <= second <= largest

  claim if a <= largest { a.sqrt() <= largest.sqrt() + second.sqrt() }
  claim if (a <= largest and b <= second) or (b <= largest and a <= second) {
    a.sqrt() + b.sqrt() <= largest.sqrt() + second.sqrt()
  }

  if a <= largest and b <= second {
    sums_in_order(a.sqrt(), b.sqrt(), largest.sqrt(), second.sqrt())
  }

  if b <= largest and a <= second {
    sums_in_order(b.sqrt(), a.sqrt(), largest.sqrt(), second.sqrt())
  }
}

pub proof fn sums_in_order(a: F64, b: F64, c: F64, d: F64) {
  require 0.0 <= a <= c, 0.0 <= b <= d

  claim a + b <= c + d and b + a <= c + d

  prove a + b <= c + b
}
