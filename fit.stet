// Fits costs by medians, so that a timing spoiled by a pause or a cold cache is outvoted.

must only panic explicitly

pub data Vote { value: F64, weight: F64 }

// Returns the lowest value that has half of the weight at or below it, or none if there are no
// votes.
pub fn median(take votes: List<Vote>) -> F64? {
  votes.sort_by(vote => vote.value)
  half = votes.sum(vote => vote.weight) / 2.0
  var weight = 0.0
  for vote in votes {
    weight += vote.weight
    if weight >= half { return vote.value }
  }

  none
}

// How long something took with a list of some size.
pub data Timing { size: F64, time: F64 }

// A cost that has a fixed part, and a part for each entry in the list. Neither is negative.
pub data Line { fixed: F64, slope: F64 }

pub fn Line.at(self, size: F64) -> F64 { @fixed + @slope * size }

// Fits a line to the timings, or returns none if there aren't any. This is the Theil-Sen method,
// with more weight for two timings whose sizes are far apart, since noise tilts their slope less.
pub fn line(timings: [Timing]) -> Line? {
  var slopes = List<Vote>()
  for i, a in timings {
    for b in timings[..i] {
      run = a.size - b.size
      if run != 0.0 {
        slopes.push(Vote { value: (a.time - b.time) / run, weight: run.abs() })
      }
    }
  }

  // The line is steepest when none of the time is fixed. That's also the guess for as long as only
  // one size has been seen, since it's the one that least favors a large list.
  per_entry = timings.filter(timing => timing.size > 0.0).map(timing => timing.time / timing.size)
  steepest = plain_median(per_entry) else 0.0
  slope = (median(slopes) else steepest).clamp(0.0, steepest)
  fixed = try plain_median(timings.map(timing => timing.time - slope * timing.size))
  Line { fixed: max(fixed, 0.0), slope }
}

fn plain_median(values: [F64]) -> F64? { median(values.map(value => Vote { value, weight: 1.0 })) }
