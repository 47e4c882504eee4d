// Holds a guess at a margin's lifetime to what recent trails really showed.
//
// A pace is a smooth curve, but movement is a staircase if it comes in hops or in turns, or is only
// checked now and then. So a margin that's used up in a few stairs goes by what was really seen.

import ./trails { Trail }

must only panic explicitly

// A lone trail may be out by this share, and several may agree by chance.
const lone_trail_doubt = 0.5

// Where one trail crossed a margin. From there up, it shows a lifetime of `to` in place of `from`.
// Either is 0 if it shows none. It may then still show that the margin `outlasted` some uses.
data Crossing { margin: F64, from: F64 = 0.0, to: F64 = 0.0, outlasted: F64 = 0.0 }

// The lifetimes that the trails show, for the margins from this one up to the next tally's.
data Tally {
  margin: F64 = 0.0,
  count: F64 = 0.0,
  sum: F64 = 0.0,
  squares: F64 = 0.0,
  outlasted: F64 = 0.0,
}

fn Tally.apply(edit self, crossing: Crossing) {
  Crossing { margin, from, to, outlasted } = crossing
  @margin = margin
  if to > 0.0 { @count += 1.0 }
  if from > 0.0 { @count -= 1.0 }
  @sum += to - from
  @squares += to * to - from * from
  @outlasted = max(@outlasted, outlasted)
}

// Some trails, merged so that a search of many margins needn't go through them all for each.
pub type Lifetimes { tallies: List<Tally> }

pub fn Lifetimes.of(trails: [read Trail]) -> Lifetimes {
  var tally = Tally {}, crossings = List<Crossing>()
  for trail in trails {
    tally.apply(Crossing { margin: 0.0, to: trail.records.first()?.uses else 0.0 })
    add_crossings(trail, edit crossings)
  }

  crossings.sort_by(crossing => crossing.margin)
  var tallies: List<Tally> = [tally]
  for crossing in crossings {
    tally.apply(crossing)
    tallies.push(tally)
  }

  Lifetimes { tallies }
}

fn add_crossings(trail: Trail, edit crossings: List<Crossing>) {
  var from = 0.0
  for i, stair in trail.records {
    if trail.records.get(i + 1) is some(next) {
      crossings.push(Crossing { margin: stair.movement, from: stair.uses, to: next.uses })
    } else if stair.movement < trail.farthest {
      // The stairs that came after this one weren't kept.
      crossings.push(Crossing { margin: stair.movement, from: stair.uses, outlasted: stair.uses })
    } else {
      from = stair.uses
    }
  }

  crossings.push(Crossing { margin: trail.farthest, from, outlasted: trail.uses })
}

// Brings a guess at this margin's lifetime to within about a standard error of the mean that was
// seen. It isn't cut short of any trail that the margin outlasted.
pub fn Lifetimes.correct(self, guess: F64, margin: F64) -> F64 {
  at = @tallies.partition_point(tally => tally.margin <= margin) - 1
  Tally { count, sum, squares, outlasted, .. } = @tallies.get(at) else return guess
  if count == 0.0 { return guess }
  mean = sum / count
  error = (max(squares / count - mean * mean, 0.0) / count).sqrt()
  doubt = 1.0 + error / mean + lone_trail_doubt / count.sqrt()
  min(max(guess, mean / doubt), max(mean * doubt, outlasted + 1.0))
}
