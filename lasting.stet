// Feels for the narrowest margin that lasts, once the items' movement has leveled off.
//
// No forecast can name that margin, since it depends on where in their swings the items are at the
// build. A list that's too narrow is soon used up, while one that's too wide is kept for good, so
// it's approached from below.

import ./ledger { Reason }
import ./roaming { Roaming }
import ./usage { UsedList }

must only panic explicitly

// Whether lists last is judged by this many, since some are unlucky at any margin.
const lists_judged = 5

// Near a level, a margin that's 1% wider saves about a fifth of the builds. So it pays to widen it
// while builds add more than the first share to the time of the uses, and to narrow it below the
// second.
const costly_share = 0.05
const cheap_share = 0.005

// The bounds on a nudge, which is a small change of margin.
const least_nudge = 1.02
const most_nudge = 1.1

// A list that's too wide is replaced by one this factor below the level, or above it.
const level_offset = 1.1

// A margin that was felt for is right until the level has fallen by this factor.
const settled_ratio = 1.2

// A lone item's level may be out by this share, and that of a crowd by much less.
const lone_item_doubt = 0.8

// About how many builds it takes to feel for a margin from just below the level.
const builds_to_settle = 3.0

// Returns the factor to nudge a margin by, when a build takes as long as this many uses. Dear
// builds allow fewer tries.
pub fn nudge(uses_per_build: F64) -> F64 {
  claim result >= 1.0

  factor = 1.0 + 0.01 * uses_per_build.sqrt()
  if factor > least_nudge { min(factor, most_nudge) } else { least_nudge }
}

// Returns the margin to follow that of the last of these lists, at a rebuild that meets this
// demand.
pub fn next_margin(
  level: Roaming,
  lists: [UsedList],
  demand: Reason?,
  uses_per_build: F64,
) -> F64? {
  current = (try lists.last()).margin
  if not ledger.is_used_up(demand) {
    if not is_too_wide(level, lists) { return current }

    // Where something else keeps demanding rebuilds, each would have to feel its way up again.
    offset = if demand is none { 1.0 / level_offset } else { level_offset }
    return min(level.farthest() * offset, current)
  }

  judged = lists.last_items(lists_judged)
  share = uses_per_build * F64(judged.size) / judged.sum(list => F64(list.uses))
  if share > costly_share {
    return max(current * nudge(uses_per_build), level.lucky_margin())
  }

  if share < cheap_share { current / nudge(uses_per_build) } else { current }
}

// Whether the last of these lists is wider than the level by more than luck would explain.
pub fn is_too_wide(level: Roaming, lists: [UsedList]) -> Bool {
  open = lists.last() else return false

  // It's still on its way down.
  if open.reason == :too_wide { return open.margin > level.farthest() }

  has_settled = lists.last_items(2) is [before, _]
    and before.margin / most_nudge <= open.margin <= before.margin * most_nudge
  allowed =
    (if has_settled { settled_ratio } else { 1.0 }) + lone_item_doubt / F64(open.items).powi(2)
  open.margin > level.farthest() * allowed
}

// Returns how many builds to expect before a list lasts, when the first has this margin.
pub fn builds_to_reach(level: Roaming, margin: F64) -> F64 {
  if margin >= level.farthest() * level_offset { 1.0 } else { builds_to_settle }
}
