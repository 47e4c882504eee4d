// Finds the margin that a forecast says is the cheapest.

import ./forecast { Forecast }
import ./settings { Settings }

must only panic explicitly

// Each margin that's tried is this many times the last. Speeds aren't known more closely than this.
const search_ratio = 1.03

// The search judges this many margins at once, to see whether any of them is worth trying.
const search_block = 6

// This searches between the bounds, and not just nearby. While a list lasts only one use, a
// slightly wider margin is worse, even if a much wider one is best. A tie goes to `current`.
pub fn cheapest_margin(forecast: Forecast, settings: Settings, current: F64) -> F64 {
  require 0.0 < settings.min_margin <= current <= settings.max_margin

  claim result > 0.0

  span = (settings.max_margin / settings.min_margin).ln() / search_ratio.ln()
  count = span.ceil().to_int() else panic("the bounds were checked by Tuner.new")
  var best = current, lowest_cost = forecast.cost(current), margin = settings.min_margin
  var is_worth_trying = true
  for tried in 0..=count {
    invariant best > 0.0 and margin > 0.0

    // No margin in a block has a shorter list than its first, or fewer builds than the next block.
    if tried % search_block == 0 {
      size = forecast.costs.list_size(margin)
      if forecast.costs.per_use.at(size) >= lowest_cost { break }
      next_block = margin * search_ratio.powi(search_block)
      is_worth_trying = forecast.costs.at(size, forecast.build_rate(next_block)) < lowest_cost
    }

    if is_worth_trying {
      cost = forecast.cost(margin)
      if cost < lowest_cost { (best, lowest_cost) = (margin, cost) }
    }

    margin = min(margin * search_ratio, settings.max_margin)
  }

  best
}
