// A moment that movement is measured from, such as a build, and what has changed since.

import ./movement { Position }
import ./region { Change, Region, Squeeze }

must only panic explicitly

// Where the items and the box were, and the cutoff that was in force.
pub data Start { positions: List<Position> = [], box: Region, cutoff: F64 }

// Moves the start to now. This reuses the memory of the old positions.
pub fn Start.retake(edit self, positions: [Position], box: Region, cutoff: F64) {
  claim identical(@positions, positions) and identical(@box, box) and identical(@cutoff, cutoff)

  @positions.clear()
  @positions.extend(positions)
  (@box, @cutoff) = (box, cutoff)
}

// What has used a margin up since a start: the items' movement, the box and the cutoff.
pub data Drift {
  moved: F64,  // The two largest movements together.
  squeeze: Squeeze,
  cutoff_then: F64,
  cutoff_now: F64,
}

// Measures the drift from the start to these positions, this box and this cutoff.
pub inline fn Start.drift(self, positions: [Position], box: Region, cutoff: F64) -> Drift {
  require positions.size == @positions.size

  change = Change { then: @box, now: box }
  moved = movement.two_largest(@positions, positions, change)
  Drift { moved, squeeze: change.squeeze(), cutoff_then: @cutoff, cutoff_now: cutoff }
}

// Returns the narrowest margin that has room for the movement and the box, leaving out the rise.
pub inline fn Drift.margin_at(self, cutoff: F64) -> F64 { @squeeze.margin_for(cutoff, @moved) }

pub inline fn Drift.rise(self) -> F64 { cutoff_rise(@cutoff_then, @cutoff_now) }

// Returns how much of a margin has gone to a higher cutoff. A lower one gives none back.
pub inline fn cutoff_rise(then: F64, now: F64) -> F64 {
  if now > then { now - then } else { 0.0 }
}
