// The triangle inequality, for lengths that are worked out in F64. This file is only here for its
// proofs.
//
// The prover follows rounding through a short formula of bounded numbers. So the argument is cut
// into small steps, and each allows a little more for rounding than the ones that it uses.

import vectors { Vec3 }

// How far apart two points are along each axis.
pub type Gaps = Vec3<F64>

pub spec fn length(gaps: Gaps) -> F64 { dot(gaps, gaps).sqrt() }

spec fn dot(a: Gaps, b: Gaps) -> F64 { a.x * b.x + a.y * b.y + a.z * b.z }

// The prover only follows values under 1e60, and these get squared.
pub spec fn in_range(gaps: Gaps) -> Bool {
  0.0 <= gaps.x <= 1e25 and 0.0 <= gaps.y <= 1e25 and 0.0 <= gaps.z <= 1e25
}

pub spec fn sum(a: Gaps, b: Gaps) -> Gaps { Gaps { x: a.x + b.x, y: a.y + b.y, z: a.z + b.z } }

pub proof fn inequality(a: Gaps, b: Gaps, both: Gaps) {
  require in_range(a), in_range(b), in_range(both), length(a) <= 1e24, length(b) <= 1e24
  require both.x <= (a.x + b.x) * (1.0 + 1e-14)
  require both.y <= (a.y + b.y) * (1.0 + 1e-14)
  require both.z <= (a.z + b.z) * (1.0 + 1e-14)

  claim length(both) <= (length(a) + length(b)) * (1.0 + 3e-12) + 1e-24

  lengths_add_up(a, max(length(a), 1e-25), b, max(length(b), 1e-25), both)
}

pub proof fn diagonal(side: F64) {
  require 1e-25 <= side <= 1e24

  claim length(Gaps { x: side, y: side, z: side }) <= 3.0 * side
}

pub spec fn scaled(gaps: Gaps, share: F64) -> Gaps {
  Gaps { x: share * gaps.x, y: share * gaps.y, z: share * gaps.z }
}

pub proof fn length_scales(gaps: Gaps, share: F64) {
  require in_range(gaps), 1e-9 <= share <= 1.0

  claim share * length(gaps) <= length(scaled(gaps, share)) * (1.0 + 1e-13) + 1e-24

  (whole, less) = (dot(gaps, gaps), dot(scaled(gaps, share), scaled(gaps, share)))
  square_scales(gaps.x, share)
  square_scales(gaps.y, share)
  square_scales(gaps.z, share)
  small = scaled(gaps, share)
  squares_add_up(
    Gaps { x: gaps.x * gaps.x, y: gaps.y * gaps.y, z: gaps.z * gaps.z },
    Gaps { x: small.x * small.x, y: small.y * small.y, z: small.z * small.z },
    share * share,
  )
  root_scales(whole, less, share)
}

proof fn square_scales(a: F64, share: F64) {
  require 0.0 <= a <= 1e25, 1e-9 <= share <= 1.0

  claim share * share * (a * a) <= (share * a) * (share * a) * (1.0 + 4e-15) + 1e-70
}

proof fn squares_add_up(whole: Gaps, less: Gaps, share: F64) {
  require 1e-19 <= share <= 1.0
  require 0.0 <= whole.x <= 1e51,
    0.0 <= less.x <= 1e51,
    share * whole.x <= less.x * (1.0 + 4e-15) + 1e-70
  require 0.0 <= whole.y <= 1e51,
    0.0 <= less.y <= 1e51,
    share * whole.y <= less.y * (1.0 + 4e-15) + 1e-70
  require 0.0 <= whole.z <= 1e51,
    0.0 <= less.z <= 1e51,
    share * whole.z <= less.z * (1.0 + 4e-15) + 1e-70

  claim share * (whole.x + whole.y + whole.z) <= (less.x + less.y + less.z) * (1.0 + 1e-14) + 1e-60
}

proof fn root_scales(whole: F64, less: F64, share: F64) {
  require 0.0 <= whole <= 1e52, 0.0 <= less <= 1e52, 1e-9 <= share <= 1.0
  require share * share * whole <= less * (1.0 + 1e-14) + 1e-60

  claim share * whole.sqrt() <= less.sqrt() * (1.0 + 1e-13) + 1e-24
}

// If `a` is no longer than `r`, and `b` than `s`, then the two together are no longer than r + s.
proof fn lengths_add_up(a: Gaps, r: F64, b: Gaps, s: F64, both: Gaps) {
  require in_range(a), 1e-25 <= r <= 1e25, length(a) <= r
  require in_range(b), 1e-25 <= s <= 1e25, length(b) <= s
  require in_range(both)
  require both.x <= (a.x + b.x) * (1.0 + 1e-14)
  require both.y <= (a.y + b.y) * (1.0 + 1e-14)
  require both.z <= (a.z + b.z) * (1.0 + 1e-14)

  claim length(both) <= (r + s) * (1.0 + 2e-12)

  square_both_sides(dot(a, a), r)
  square_both_sides(dot(b, b), s)
  cauchy_schwarz(a, r, b, s)
  sum = Gaps { x: a.x + b.x, y: a.y + b.y, z: a.z + b.z }
  square_of_sum(a, r, b, s)
  squares_in_order(both.x, sum.x)
  squares_in_order(both.y, sum.y)
  squares_in_order(both.z, sum.z)
  root_both_sides(dot(both, both), r + s)
}

spec fn is_within(gaps: Gaps, r: F64) -> Bool {
  in_range(gaps) and 1e-25 <= r <= 1e25 and dot(gaps, gaps) <= r * r * (1.0 + 1e-14)
}

proof fn square_both_sides(square: F64, r: F64) {
  require 0.0 <= square <= 1e52, 1e-25 <= r <= 1e25, square.sqrt() <= r

  claim square <= r * r * (1.0 + 1e-14)
}

proof fn root_both_sides(square: F64, r: F64) {
  require 0.0 <= square <= 1e52, 1e-25 <= r <= 1e26, square <= r * r * (1.0 + 3e-12)

  claim square.sqrt() <= r * (1.0 + 2e-12)
}

proof fn squares_in_order(a: F64, b: F64) {
  require 0.0 <= a <= 1e25, 0.0 <= b <= 1e26, a <= b * (1.0 + 1e-14)

  claim a * a <= b * b * (1.0 + 1e-13) + 1e-70
}

proof fn square_of_sum(a: Gaps, r: F64, b: Gaps, s: F64) {
  require is_within(a, r), is_within(b, s), dot(a, b) <= r * s * (1.0 + 1e-12)

  spec sum = Gaps { x: a.x + b.x, y: a.y + b.y, z: a.z + b.z }
  claim dot(sum, sum) <= (r + s) * (r + s) * (1.0 + 2e-12)
}

// This scales both to a length of at most 1, where each product is at most the mean of two squares.
proof fn cauchy_schwarz(a: Gaps, r: F64, b: Gaps, s: F64) {
  require is_within(a, r), is_within(b, s)

  claim dot(a, b) <= r * s * (1.0 + 1e-12)

  (u, v) = (over(a, r), over(b, s))
  scales_to_unit(a, r)
  scales_to_unit(b, s)
  dot_of_units(u, v)
  product_scales(a.x, r, b.x, s)
  product_scales(a.y, r, b.y, s)
  product_scales(a.z, r, b.z, s)
  shares_add_up(
    Gaps { x: a.x * b.x, y: a.y * b.y, z: a.z * b.z },
    Gaps { x: u.x * v.x + 1e-13, y: u.y * v.y + 1e-13, z: u.z * v.z + 1e-13 },
    r * s,
  )
}

spec fn over(gaps: Gaps, r: F64) -> Gaps { Gaps { x: gaps.x / r, y: gaps.y / r, z: gaps.z / r } }

spec fn is_unit(u: Gaps) -> Bool {
  0.0 <= u.x <= 2.0 and 0.0 <= u.y <= 2.0 and 0.0 <= u.z <= 2.0 and dot(u, u) <= 1.0 + 1e-13
}

proof fn scales_to_unit(a: Gaps, r: F64) {
  require is_within(a, r)

  claim is_unit(over(a, r))

  prove dot(over(a, r), over(a, r)) <= 1.0 + 1e-13
}

proof fn dot_of_units(u: Gaps, v: Gaps) {
  require is_unit(u), is_unit(v)

  claim dot(u, v) <= 1.0 + 2e-13
}

proof fn product_scales(a: F64, r: F64, b: F64, s: F64) {
  require 0.0 <= a <= 1e25, 1e-25 <= r <= 1e25, 0.0 <= a / r <= 2.0
  require 0.0 <= b <= 1e25, 1e-25 <= s <= 1e25, 0.0 <= b / s <= 2.0

  claim a * b <= ((a / r) * (b / s) + 1e-13) * (r * s)
}

proof fn shares_add_up(parts: Gaps, shares: Gaps, whole: F64) {
  require 1e-51 <= whole <= 1e51, shares.x + shares.y + shares.z <= 1.0 + 6e-13
  require 0.0 <= shares.x <= 5.0, 0.0 <= parts.x <= shares.x * whole
  require 0.0 <= shares.y <= 5.0, 0.0 <= parts.y <= shares.y * whole
  require 0.0 <= shares.z <= 5.0, 0.0 <= parts.z <= shares.z * whole

  claim parts.x + parts.y + parts.z <= whole * (1.0 + 1e-12)
}
