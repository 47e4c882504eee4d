// Measures how much items have moved since a list's last review. Their movement since the build
// can't show that, since it's as large for items that have come to rest as for ones that vibrate.

import ./movement { Period, Position }

must only panic explicitly

// The measures below may only see an item go from the middle of its swing to one end.
const swing_allowance = 2.0

pub type Lately {
  // Where the items were at the last review, or none if the list hasn't had one.
  pub readonly reviewed_at: List<Position>? = none,

  // The range that the movement since the build has covered, in the checks after that review.
  least: F64 = 0.0,
  most: F64 = 0.0,
}

pub fn Lately.since_build() -> Lately { Lately {} }

pub fn Lately.since_review(positions: [Position]) -> Lately {
  Lately { reviewed_at: copy positions, least: F64.infinity() }
}

pub fn Lately.observe(edit self, moved: F64) {
  (@least, @most) = (min(@least, moved), max(@most, moved))
}

// Returns about the narrowest margin that would have lasted since the review.
pub fn Lately.margin_needed(self, built_at: [Position], now: [Position], period: Period) -> F64 {
  require built_at.size == now.size, if @reviewed_at is some(then) { then.size == now.size }

  // A few items may happen to be back where they were, but then the range shows their swings. With
  // many, the range is small, since some two are always far out, but they aren't all back at once.
  moved = movement.two_largest(@reviewed_at else built_at, now, period)
  max(moved, @most - @least) * swing_allowance
}
