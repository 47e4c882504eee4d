// Records how far items get from where they were at one moment, and tells whether that levels off,
// as it does when they vibrate in place.

import ./pace { Sample }

must only panic explicitly

// Each record is at least this many times the last, which keeps them few.
const record_ratio = 1.02

// Movement has leveled off if it came within this factor of its farthest in the first sixth of the
// uses. Fewer uses than the least could all fall between two hops.
const level_ratio = 1.2
const level_wait = 6.0
const least_uses = 20.0

// How far vibrating items get depends on where in their swings they start, so a margin of this
// share of one level may already last from a lucky start.
const lucky_share = 0.75

// Items no longer keep to a level if they go this many times as far, or take this many times as
// long to get halfway there.
const escape_ratio = 1.4
const slowdown_ratio = 8.0

pub data Roaming {
  uses: F64 = 0.0,

  // The most that the two largest movements have come to together.
  farthest: F64 = 0.0,

  // When it first got that far on its way, oldest first.
  records: List<Sample> = [],
}

pub fn Roaming.observe(edit self, sample: Sample) {
  (@uses, @farthest) = (sample.uses, max(@farthest, sample.movement))
  if sample.movement > (@records.last()?.movement else 0.0) * record_ratio { @records.push(sample) }
}

// Returns how many uses a list with this margin would have served. One that would have lasted
// until now is expected to last as long again.
pub fn Roaming.lifetime(self, margin: F64) -> F64 {
  if margin >= @farthest { return 2.0 * @uses }
  at = @records.partition_point(record => record.movement <= margin)
  (@records.get(at) else @records.last())?.uses else @uses
}

pub fn Roaming.is_level(self) -> Bool {
  @farthest.is_finite()
    and @uses >= max(least_uses, level_wait * @lifetime(@farthest / level_ratio))
}

// Returns the narrowest margin that has a chance of lasting, if the items get no farther.
pub fn Roaming.lucky_margin(self) -> F64 { @farthest * lucky_share }

// Whether this movement is too far to be more of the same vibration.
pub fn Roaming.is_escaped_by(self, movement: F64) -> Bool { movement > @farthest * escape_ratio }

// Whether what was seen later could be more of the same vibration.
pub fn Roaming.explains(self, later: Roaming) -> Bool {
  halfway = @farthest / 2.0
  not @is_escaped_by(later.farthest)
    and min(later.lifetime(halfway), later.uses) <= @lifetime(halfway) * slowdown_ratio
}
