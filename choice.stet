// Chooses the next margin. That's near the cheapest one, but it also has to keep the fits informed,
// and mustn't go where the forecast can't be trusted.

import ./forecast { Forecast }
import ./lasting
import ./ledger { Reason }
import ./roaming { Roaming }
import ./search
import ./settings { Settings }

must only panic explicitly

// A forecast is only trusted near the margins that were measured, so a rebuild changes the margin
// by at most this factor.
pub const largest_change = 1.5

// Builds go this factor above and below the best margin in turn. If they all used the same one, the
// timings would stop showing what a larger list costs.
const probe_ratio = 1.1

// A probe that would raise the cost by more than this factor, as one often does at a bound, is only
// made once in so many builds. That number is odd, so that these probes take turns too.
const cheap_probe = 1.02
const costly_probe_interval = 7

// A margin somewhat below the level usually lasts, so it's felt for if the level costs no more than
// this many times the cheapest margin. That's slower to end, as going to and fro costs the most.
const excess_to_try = 1.05
const excess_to_stay = 1.15

// Returns the margin to use after `current`, at a rebuild that meets this demand.
pub fn next_margin(
  forecast: Forecast,
  settings: Settings,
  current: F64,
  timed_lists: Int,
  demand: Reason?,
) -> F64 {
  require 0.0 < settings.min_margin <= current <= settings.max_margin

  claim settings.min_margin <= result <= settings.max_margin
  claim current / largest_change <= result <= current * largest_change

  prove current / largest_change <= current <= current * largest_change

  best = search.cheapest_margin(forecast, settings, current)
  uses_per_build = forecast.costs.uses_per_build()
  wanted = if forecast.motion.level is some(level)
      and favors_lasting(forecast, settings, level, best, current) {
    lasting.next_margin(level, forecast.recent, demand, uses_per_build) else current
  } else {
    probe(forecast, best, timed_lists)
  }

  // A list that's never used up is kept for good, so a margin mustn't leap past what's needed.
  nudged = current * lasting.nudge(uses_per_build)
  needed = forecast.motion.needed_margin
  widest = if needed > nudged { needed } else { nudged }
  (if wanted <= widest { wanted } else { widest })
    .clamp(current / largest_change, current * largest_change)
    .clamp(settings.min_margin, settings.max_margin)
}

// Whether to look for a margin that lasts, when the forecast's cheapest is `best`.
fn favors_lasting(
  forecast: Forecast,
  settings: Settings,
  level: Roaming,
  best: F64,
  current: F64,
) -> Bool {
  excess = if current >= level.lucky_margin() { excess_to_stay } else { excess_to_try }
  best >= level.lucky_margin()
    or (level.farthest() <= settings.max_margin
      and forecast.cost(level.farthest()) <= forecast.cost(best) * excess)
}

// Returns the margin to try in place of the best, when this many lists have been timed. The lists
// within one step all stray the same way, or its time wouldn't show what they cost.
fn probe(forecast: Forecast, best: F64, timed_lists: Int) -> F64 {
  tried = if timed_lists % 2 == 0 { best * probe_ratio } else { best / probe_ratio }
  is_probing = forecast.cost(tried) <= forecast.cost(best) * cheap_probe
    or timed_lists % costly_probe_interval == 0
  if is_probing { tried } else { best }
}
