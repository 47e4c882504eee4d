// Counts the builds that a lifetime would need, when arrivals or the caller also end lists.

import ./ledger
import ./usage { UsedList }

must only panic explicitly

// Recent uses, divided at each interruption: a rebuild that a wider margin wouldn't have put off.
pub data Stretches { ended: List<F64> = [], open: F64 = 0.0 }

pub fn Stretches.of(lists: [UsedList]) -> Stretches {
  var stretches = Stretches {}
  for list in lists {
    if not ledger.is_used_up(list.reason) and stretches.open > 0.0 {
      stretches.ended.push(replace(edit stretches.open, 0.0))
    }

    stretches.open += F64(list.uses)
  }

  stretches
}

// Returns the builds for each use that these would have needed, with lists of this lifetime. A
// list that just falls short of an interruption costs a whole build, and one that could have gone
// on saves none. So one list in each stretch is taken to be unlucky.
pub fn Stretches.build_rate(self, lifetime: F64, unlucky_lifetime: F64) -> F64 {
  builds = @ended.sum(uses => {
    left = uses - unlucky_lifetime
    if left > 0.0 { 1.0 + max((left / lifetime).ceil(), 1.0) } else { 1.0 }
  })

  (builds + @open / lifetime) / (@ended.sum() + @open)
}
