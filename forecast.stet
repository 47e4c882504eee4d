// Predicts what each margin would cost, and chooses the next one.

import ./fit { Line, Timing }
import ./growth { Growth }
import ./lasting
import ./ledger { Reason }
import ./motion { Motion }
import ./roaming { Roaming }
import ./settings { Settings }
import ./stretches { Stretches }
import ./usage { Usage, UsedList }

must only panic explicitly

// Each margin that's tried is this many times the last. Speeds aren't known more closely than this.
const search_ratio = 1.03

// The search judges this many margins at once, to see whether any of them is worth trying.
const search_block = 6

// A forecast is only trusted near the margins that were measured, so a rebuild changes the margin
// by at most this factor.
const largest_change = 1.5

// Builds go this factor above and below the best margin in turn. If they all used the same one, the
// timings would stop showing what a larger list costs.
const probe_ratio = 1.1

// A probe that would raise the cost by more than this factor, as one often does at a bound, is only
// made once in so many builds. That number is odd, so that these probes take turns too.
const cheap_probe = 1.02
const costly_probe_interval = 7

// A list's growth is judged at this factor below and above its margin, which is about halfway to
// the largest change.
const typical_change = 1.25

// A margin somewhat below the level usually lasts, so the search starts if the level costs no more
// than this many times the cheapest margin. It's slower to end, as going to and fro costs the most.
const excess_to_try = 1.05
const excess_to_stay = 1.15

// Sizes and times are for one item, so that they still apply when the number of items changes.
pub type Forecast {
  settings: Settings,  // These have the cutoff that's in force.
  use_cost: Line,
  build_cost: Line,
  motion: Motion,
  stretches: Stretches,

  // The latest lists that had some items, oldest first.
  recent: List<UsedList>,

  // The latest list, from which the size of any other is scaled, by one of these exponents.
  known: UsedList,
  growth_below: F64,
  growth_above: F64,
}

// Returns none until a step has been recorded for a list with some items.
pub fn Forecast.of(settings: Settings, usage: Usage, motion: Motion, growth: Growth) -> Forecast? {
  lists = usage.recent.filter(list => list.items > 0)
  known = try lists.last()
  Forecast {
    settings,
    use_cost: try fit.line(fit.without_slow_spells(usage.timings())),
    build_cost: try fit.line(fit.without_slow_spells(lists.map(build_timing))),
    motion,
    stretches: Stretches.of(usage.recent),
    known,
    growth_below: growth.exponent(known.margin / typical_change, lists, settings),
    growth_above: growth.exponent(known.margin * typical_change, lists, settings),
    recent: lists,
  }
}

fn build_timing(list: UsedList) -> Timing {
  Timing { size: size_per_item(list), time: F64(list.build_time.micros()) / F64(list.items) }
}

fn size_per_item(list: UsedList) -> F64 { F64(list.list_size) / F64(list.items) }

fn Forecast.list_size(self, margin: F64) -> F64 {
  reach = (@settings.cutoff + margin) / (@known.cutoff + @known.margin)
  size_per_item(@known) * reach.pow(if reach < 1.0 { @growth_below } else { @growth_above })
}

// Returns the time of one use, with its share of a build.
fn Forecast.cost(self, margin: F64) -> F64 { @cost_at(@list_size(margin), @build_rate(margin)) }

fn Forecast.cost_at(self, size: F64, build_rate: F64) -> F64 {
  @use_cost.at(size) + @build_cost.at(size) * build_rate
}

fn Forecast.build_rate(self, margin: F64) -> F64 {
  lifetime = @motion.lifetime(margin)
  may_matter = not @stretches.ended.is_empty() and @motion.bad_luck > 1.0  // This saves time.
  @stretches.build_rate(
    lifetime,
    if may_matter { @motion.unlucky_lifetime(margin) } else { lifetime },
  )
}

// This searches between the bounds, and not just nearby. While a list lasts only one use, a
// slightly wider margin is worse, even if a much wider one is best. A tie goes to `current`.
fn Forecast.cheapest_margin(self, current: F64) -> F64 {
  require 0.0 < @settings.min_margin <= current <= @settings.max_margin

  claim result > 0.0

  span = (@settings.max_margin / @settings.min_margin).ln() / search_ratio.ln()
  count = span.ceil().to_int() else panic("the bounds were checked by Tuner.new")
  var best = current, lowest_cost = @cost(current), margin = @settings.min_margin
  var is_worth_trying = true
  for tried in 0..=count {
    invariant best > 0.0 and margin > 0.0

    // No margin in a block has a shorter list than its first, or fewer builds than the next block.
    if tried % search_block == 0 {
      size = @list_size(margin)
      if @use_cost.at(size) >= lowest_cost { break }
      next_block = margin * search_ratio.powi(search_block)
      is_worth_trying = @cost_at(size, @build_rate(next_block)) < lowest_cost
    }

    if is_worth_trying {
      cost = @cost(margin)
      if cost < lowest_cost { (best, lowest_cost) = (margin, cost) }
    }

    margin = min(margin * search_ratio, @settings.max_margin)
  }

  best
}

// Returns the margin to use after `current`, at a rebuild that meets this demand.
pub fn Forecast.next_margin(self, current: F64, timed_lists: Int, demand: Reason?) -> F64 {
  require 0.0 < @settings.min_margin <= current <= @settings.max_margin

  claim @settings.min_margin <= result <= @settings.max_margin
  claim current / largest_change <= result <= current * largest_change

  prove current / largest_change <= current <= current * largest_change

  best = @cheapest_margin(current)
  wanted = if @motion.level is some(level) and @favors_lasting(level, best, current) {
    lasting.next_margin(level, @recent, demand, @uses_per_build()) else current
  } else {
    @probe(best, timed_lists)
  }

  // A list that's never used up is kept for good, so a margin mustn't leap past what's needed.
  nudged = current * lasting.nudge(@uses_per_build())
  widest = if @motion.needed_margin > nudged { @motion.needed_margin } else { nudged }
  (if wanted <= widest { wanted } else { widest })
    .clamp(current / largest_change, current * largest_change)
    .clamp(@settings.min_margin, @settings.max_margin)
}

// Whether to look for a margin that lasts, when the forecast's cheapest is `best`.
fn Forecast.favors_lasting(self, level: Roaming, best: F64, current: F64) -> Bool {
  excess = if current >= level.lucky_margin() { excess_to_stay } else { excess_to_try }
  best >= level.lucky_margin()
    or (level.farthest() <= @settings.max_margin
      and @cost(level.farthest()) <= @cost(best) * excess)
}

// Returns the margin to try in place of the best, when this many lists have been timed. The lists
// within one step all stray the same way, or its time wouldn't show what they cost.
fn Forecast.probe(self, best: F64, timed_lists: Int) -> F64 {
  probe = if timed_lists % 2 == 0 { best * probe_ratio } else { best / probe_ratio }
  is_probing = @cost(probe) <= @cost(best) * cheap_probe or timed_lists % costly_probe_interval == 0
  if is_probing { probe } else { best }
}

// Returns how many uses take as long as a build, with the latest margin.
fn Forecast.uses_per_build(self) -> F64 {
  size = @list_size(@known.margin)
  @build_cost.at(size) / @use_cost.at(size)
}

// Whether a list with this margin is no match for one with `current`, even if it lasts for good.
pub fn Forecast.rules_out(self, margin: F64, current: F64) -> Bool {
  margin > @settings.max_margin or @use_cost.at(@list_size(margin)) > @cost(current)
}

// Returns the uses in which a change of margin would save what its build costs, if it ever would.
pub fn Forecast.payback(self, from: F64, to: F64) -> F64 {
  saving = @use_cost.at(@list_size(from)) - @use_cost.at(@list_size(to))
  if saving > 0.0 { @build_cost.at(@list_size(to)) / saving } else { F64.infinity() }
}

// Returns that for the largest change down from this margin.
pub fn Forecast.soonest_payback(self, from: F64) -> F64 { @payback(from, from / largest_change) }
