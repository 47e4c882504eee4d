// Predicts what each margin would cost, from the size of its list and how long that would last.

import ./costs { Costs }
import ./growth { Growth }
import ./motion { Motion }
import ./stretches { Stretches }
import ./usage { Usage, UsedList }

must only panic explicitly

pub data Forecast {
  costs: Costs,
  motion: Motion,
  stretches: Stretches,

  // The latest lists that had some items, oldest first.
  recent: List<UsedList>,
}

// Returns the forecast for the cutoff that's in force. There's none until a step has been recorded
// for a list with some items.
pub fn Forecast.of(usage: Usage, motion: Motion, growth: Growth, cutoff: F64) -> Forecast? {
  recent = usage.recent.filter(list => list.items > 0)
  costs = try Costs.of(recent, usage.timings(), growth, cutoff)
  Forecast { costs, motion, stretches: Stretches.of(usage.recent), recent }
}

// Returns the time of one use, with its share of a build.
pub fn Forecast.cost(self, margin: F64) -> F64 {
  @costs.at(@costs.list_size(margin), @build_rate(margin))
}

// Returns the builds for each use.
pub fn Forecast.build_rate(self, margin: F64) -> F64 {
  lifetime = @motion.lifetime(margin)
  may_matter = not @stretches.ended.is_empty() and @motion.bad_luck > 1.0  // This saves time.
  @stretches.build_rate(
    lifetime,
    if may_matter { @motion.unlucky_lifetime(margin) } else { lifetime },
  )
}
