// Predicts how large a list would be, and what it would cost to build and to use.

import ./fit { Line, Timing }
import ./growth { Growth }
import ./usage { UsedList }

must only panic explicitly

// A list's growth is judged at this factor below and above its margin, which is about halfway to
// the largest change that's advised.
const typical_change = 1.25

// Sizes and times are for one item, so that they still apply when the number of items changes.
pub type Costs {
  pub readonly per_use: Line,
  pub readonly per_build: Line,

  // The cutoff that's in force, which a new list would be built with.
  cutoff: F64,

  // The latest list, from which the size of any other is scaled, by one of these exponents.
  known: UsedList,
  growth_below: F64,
  growth_above: F64,
}

// Each of the lists has some items. Returns none if there are no lists, or no use has been timed.
pub fn Costs.of(lists: [UsedList], use_timings: [Timing], growth: Growth, cutoff: F64) -> Costs? {
  known = try lists.last()
  Costs {
    per_use: try fit.line(fit.without_slow_spells(use_timings)),
    per_build: try fit.line(fit.without_slow_spells(lists.map(build_timing))),
    cutoff,
    known,
    growth_below: growth.exponent(known.margin / typical_change, lists, cutoff),
    growth_above: growth.exponent(known.margin * typical_change, lists, cutoff),
  }
}

fn build_timing(list: UsedList) -> Timing {
  Timing { size: size_per_item(list), time: F64(list.build_time.micros()) / F64(list.items) }
}

fn size_per_item(list: UsedList) -> F64 { F64(list.list_size) / F64(list.items) }

pub fn Costs.list_size(self, margin: F64) -> F64 {
  reach = (@cutoff + margin) / (@known.cutoff + @known.margin)
  size_per_item(@known) * reach.pow(if reach < 1.0 { @growth_below } else { @growth_above })
}

// Returns the time of one use of a list of this size, with this share of a build.
pub fn Costs.at(self, size: F64, build_rate: F64) -> F64 {
  @per_use.at(size) + @per_build.at(size) * build_rate
}

// Returns the time of one use of a list with this margin, if it never had to be rebuilt.
pub fn Costs.use_time(self, margin: F64) -> F64 { @per_use.at(@list_size(margin)) }

// Returns how many uses take as long as a build, with the latest margin.
pub fn Costs.uses_per_build(self) -> F64 {
  size = @list_size(@known.margin)
  @per_build.at(size) / @per_use.at(size)
}

// Returns the uses in which a change of margin would save what its build costs, if it ever would.
pub fn Costs.payback(self, from: F64, to: F64) -> F64 {
  saving = @use_time(from) - @use_time(to)
  if saving > 0.0 { @per_build.at(@list_size(to)) / saving } else { F64.infinity() }
}
