// Records how far items get from where they were at one moment, and tells whether that levels off,
// as it does when they vibrate in place.

import ./trails { Sample, Trail }

must only panic explicitly

// Each record is at least this many times the last, which keeps them few.
const record_ratio = 1.02

// Movement has leveled off if it came within this factor of its farthest in the first sixth of the
// uses. Fewer uses than the least could all fall between two hops.
const level_ratio = 1.2
const level_wait = 6.0
const least_uses = 20.0

// How far vibrating items get depends on where in their swings they start, so a margin of this
// share of one level may already last from a lucky start.
const lucky_share = 0.75

// Items no longer keep to a level if they go this many times as far, or take this many times as
// long to get halfway there.
const escape_ratio = 1.4
const slowdown_ratio = 8.0

// The trail is private, since its coarse records mustn't be taken for stairs.
pub type Roaming { trail: Trail = Trail {} }

pub fn Roaming.new() -> Roaming { Roaming {} }

pub fn Roaming.uses(self) -> F64 { @trail.uses }

// Returns the most that the two largest movements have come to together.
pub fn Roaming.farthest(self) -> F64 { @trail.farthest }

// Returns the same records, with a length and a distance that are known from elsewhere.
pub fn Roaming.restated(self, uses: F64, farthest: F64) -> Roaming {
  Roaming { trail: Trail { ..@trail, uses, farthest } }
}

pub fn Roaming.observe(edit self, sample: Sample) {
  last_record = @trail.records.last()?.movement else 0.0
  @trail.observe(sample, is_kept: sample.movement > last_record * record_ratio)

  // A trail passes over a NaN, as from a box that has shrunk to nothing, but it rules out a level.
  if sample.movement.is_nan() { @trail.farthest = sample.movement }
}

// Returns how many uses a list with this margin would have served. One that would have lasted
// until now is expected to last as long again.
pub fn Roaming.lifetime(self, margin: F64) -> F64 {
  if margin >= @farthest() { return 2.0 * @uses() }
  at = @trail.records.partition_point(record => record.movement <= margin)
  (@trail.records.get(at) else @trail.records.last())?.uses else @uses()
}

pub fn Roaming.is_level(self) -> Bool {
  @farthest().is_finite()
    and @uses() >= max(least_uses, level_wait * @lifetime(@farthest() / level_ratio))
}

// Returns the narrowest margin that has a chance of lasting, if the items get no farther.
pub fn Roaming.lucky_margin(self) -> F64 { @farthest() * lucky_share }

// Whether this movement is too far to be more of the same vibration.
pub fn Roaming.is_escaped_by(self, movement: F64) -> Bool { movement > @farthest() * escape_ratio }

// Whether what was seen later could be more of the same vibration.
pub fn Roaming.explains(self, later: Roaming) -> Bool {
  halfway = @farthest() / 2.0
  not @is_escaped_by(later.farthest())
    and min(later.lifetime(halfway), later.uses()) <= @lifetime(halfway) * slowdown_ratio
}
