// Fits costs by medians, so that a timing spoiled by a pause or a cold cache is outvoted.

must only panic explicitly

// Timings that are within this factor of each other may always be from a machine of one speed.
const least_noise = 1.05

// The worst noise is taken to be this power of the noise that one timing in four shows.
const noise_power = 4

// It takes this many faster timings to show up a slow one, or all that there are since. So a single
// wild one can only hide the one before it.
const witnesses = 2

pub data Vote { value: F64, weight: F64 }

// Returns the lowest value that has half of the weight at or below it, or none if there are no
// votes.
pub fn median(take votes: List<Vote>) -> F64? {
  votes.sort_by(vote => vote.value)
  half = votes.sum(vote => vote.weight) / 2.0
  var weight = 0.0
  for vote in votes {
    weight += vote.weight
    if weight >= half { return vote.value }
  }

  none
}

// How long something took with a list of some size.
pub data Timing { size: F64, time: F64 }

// Returns how many times as long this took as the other, beyond what a larger list could explain.
fn Timing.excess_over(self, other: Timing) -> F64 {
  explained = if @size > other.size { other.time * (@size / other.size) } else { other.time }
  if @time > explained { @time / explained } else { 1.0 }
}

// Leaves out the timings that later ones show to be from a slow spell. A median can't outvote
// those, since they may be most of all, and they make a list that has grown since seem free.
pub fn without_slow_spells(timings: [Timing]) -> List<Timing> {
  // The end of a spell only makes timings fall, so it's their rises that show the noise.
  var rises: List<F64> = []
  for i in 1..timings.size { rises.push(timings[i].excess_over(timings[i - 1])) }
  noise = least_noise * (rises.sorted().get(rises.size * 3 / 4) else 1.0).powi(noise_power)

  var kept = List<Timing>()
  for i, timing in timings {
    later = timings[i + 1..]
    faster = later.count(other => timing.excess_over(other) > noise)
    if faster < later.size.clamp(1, witnesses) { kept.push(timing) }
  }

  kept
}

// A cost that has a fixed part, and a part for each entry in the list. Neither is negative.
pub data Line { fixed: F64, slope: F64 }

pub fn Line.at(self, size: F64) -> F64 { @fixed + @slope * size }

// Fits a line to the timings, or returns none if there aren't any. This is the Theil-Sen method,
// with more weight for two timings whose sizes are far apart, since noise tilts their slope less.
pub fn line(timings: [Timing]) -> Line? {
  var slopes = List<Vote>()
  for i, a in timings {
    for b in timings[..i] {
      run = a.size - b.size
      if run != 0.0 {
        slopes.push(Vote { value: (a.time - b.time) / run, weight: run.abs() })
      }
    }
  }

  // The line is steepest when none of the time is fixed. That's also the guess for as long as only
  // one size has been seen, since it's the one that least favors a large list.
  per_entry = timings.filter(timing => timing.size > 0.0).map(timing => timing.time / timing.size)
  steepest = plain_median(per_entry) else 0.0
  slope = (median(slopes) else steepest).clamp(0.0, steepest)
  fixed = try plain_median(timings.map(timing => timing.time - slope * timing.size))
  Line { fixed: max(fixed, 0.0), slope }
}

fn plain_median(values: [F64]) -> F64? { median(values.map(value => Vote { value, weight: 1.0 })) }
