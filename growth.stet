// Learns how a list grows with its margin.
//
// Its size is taken to be density * (cutoff + margin)^exponent. The density may drift, so a size is
// compared with those of the lists before and after it: what a steady drift can't account for is
// the doing of the margin and the cutoff.

import ./usage { UsedList }

must only panic explicitly

// A jump in density spoils two estimates, so it takes more than that to show anything.
const estimates_needed = 4
const estimates_kept = 16

// A margin has to stand out from its neighbors by this share for its size to tell anything.
const least_difference = 0.02

// A rebuild that changes the margin by more than this factor is a leap.
const leap_ratio = 1.3

pub type Growth {
  // The exponent until the sizes show another.
  dimensions: F64,

  // The latest estimates of the exponent, oldest first.
  estimates: List<F64> = [],
}

pub fn Growth.new(dimensions: Int) -> Growth { Growth { dimensions: F64(dimensions) } }

// Learns from the newest of these lists.
pub fn Growth.observe(edit self, lists: [UsedList]) {
  [before, middle, after] = lists.last_items(3) else return
  elapsed = F64(before.uses) / (F64(before.uses) + F64(middle.uses))
  reach = off_trend(elapsed, log_reach(before), log_reach(middle), log_reach(after))
  size = off_trend(elapsed, log_size(before), log_size(middle), log_size(after))
  is_telling = reach.abs() >= least_difference * middle.margin / (middle.cutoff + middle.margin)

  // A crowd that goes to and fro as the margin does would spoil every estimate in the same way.
  crowd = (F64(middle.items) / F64(before.items)).ln()
  is_mirrored = after.items == before.items and crowd.abs() > reach.abs()
  if is_telling and not is_mirrored and (size / reach).is_finite() {
    if @estimates.size == estimates_kept { _ = @estimates.remove(0) }
    @estimates.push(size / reach)
  }
}

// Returns how far `middle` is above the line from `before` to `after`, at this share of the way.
fn off_trend(share: F64, before: F64, middle: F64, after: F64) -> F64 {
  middle - before - (after - before) * share
}

fn log_reach(list: UsedList) -> F64 { (list.cutoff + list.margin).ln() }
fn log_size(list: UsedList) -> F64 { (F64(list.list_size) / F64(list.items)).ln() }

// Returns the exponent for margins near this one, at the cutoff in force. Of those that the sizes
// allow, it's the nearest to `dimensions`.
pub fn Growth.exponent(self, margin: F64, lists: [UsedList], cutoff: F64) -> F64 {
  if @estimates.size < estimates_needed { return @dimensions }

  // The more estimates there are, the more at each end can be outvoted.
  sorted = @estimates.sorted()
  outvoted = (sorted.size - estimates_needed) / 3
  (low, high) = (sorted[outvoted], sorted[sorted.size - 1 - outvoted])

  // What held for other margins may not hold here, as when the reach takes in another cluster.
  leap = nearest_leap(margin, lists, cutoff) else low
  max(min(max(@dimensions, min(low, leap)), max(high, leap)), 0.0)
}

// Returns the exponent that would explain the latest leap across this margin, or else the nearest.
fn nearest_leap(margin: F64, lists: [UsedList], cutoff: F64) -> F64? {
  var nearest: F64? = none, least_distance = F64.infinity()
  for i in 1..lists.size {
    (from, to) = (lists[i - 1], lists[i])

    // These are the margins that would reach as far with the cutoff of `to`.
    (start, near) = (from.margin + (from.cutoff - to.cutoff), margin + (cutoff - to.cutoff))
    (narrow, wide) = (min(start, to.margin), max(start, to.margin))
    distance = max(max(narrow / near, near / wide), 1.0)
    if near <= 0.0 or wide <= narrow * leap_ratio or distance > least_distance { continue }
    exponent = (log_size(to) - log_size(from)) / (log_reach(to) - log_reach(from))
    if exponent.is_finite() { (nearest, least_distance) = (exponent, distance) }
  }

  nearest
}
