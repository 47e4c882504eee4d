// Remembers how soon the items used up each margin, from several recent starts.
//
// A pace is a smooth curve, but movement is a staircase if it comes in hops or in turns, or is only
// checked now and then. So a margin that's used up in a few stairs goes by what was really seen.

import ./pace { Sample }

must only panic explicitly

// After this many stairs, one more or less matters little, and the pace is the better guide.
const stairs_kept = 8

// A few short lists show only a part of a round of turns, so the trails go back this many uses,
// unless that would take too many of them.
const uses_kept = 100.0
const trails_kept = 24

// A lone trail may be out by this share, and several may agree by chance.
const lone_doubt = 0.5

// What was seen from one start.
pub data Trail {
  uses: F64 = 0.0,
  farthest: F64 = 0.0,

  // The first few samples that were the farthest yet.
  stairs: List<Sample> = [],
}

// The trails that have ended, oldest first, and the one that's being followed.
pub type Trails { ended: List<Trail> = [], open: Trail = Trail {} }

pub fn Trails.new() -> Trails { Trails {} }

pub fn Trails.observe(edit self, sample: Sample) {
  @open.uses = sample.uses
  if sample.movement > @open.farthest {
    @open.farthest = sample.movement
    if @open.stairs.size < stairs_kept { @open.stairs.push(sample) }
  }
}

// Ends the open trail, and starts another.
pub fn Trails.restart(edit self) {
  if @open.uses == 0.0 { return }
  if @ended.size == trails_kept { _ = @ended.remove(0) }
  @ended.push(replace(edit @open, Trail {}))
}

// Forgets the open trail, and starts another.
pub fn Trails.abandon(edit self) { @open = Trail {} }

// Returns the latest trails, newest first: at least this many, and enough to span these uses.
pub fn Trails.latest(self, count: Int, span: F64 = 0.0) -> List<read Trail> {
  var trails = List<read Trail>(), uses = @open.uses
  if uses > 0.0 { trails.push(@open) }
  for trail in reverse @ended {
    if trails.size >= count and uses > max(span, uses_kept) { break }
    trails.push(trail)
    uses += trail.uses
  }

  trails
}

// From this margin up, one trail shows a lifetime of `to` in place of `from`. Either is 0 if it
// shows none. It may then still show that the margin `outlasted` some uses.
data Change { margin: F64, from: F64 = 0.0, to: F64 = 0.0, outlasted: F64 = 0.0 }

// The lifetimes that the trails show, for the margins from this one up to the next tally's.
data Tally {
  margin: F64 = 0.0,
  count: F64 = 0.0,
  sum: F64 = 0.0,
  squares: F64 = 0.0,
  outlasted: F64 = 0.0,
}

fn Tally.apply(edit self, change: Change) {
  Change { margin, from, to, outlasted } = change
  @margin = margin
  if to > 0.0 { @count += 1.0 }
  if from > 0.0 { @count -= 1.0 }
  @sum += to - from
  @squares += to * to - from * from
  @outlasted = max(@outlasted, outlasted)
}

// Some trails, merged so that a search of many margins needn't go through them all for each.
pub type Lifetimes { tallies: List<Tally> }

pub fn Lifetimes.of(trails: [read Trail]) -> Lifetimes {
  var tally = Tally {}, changes = List<Change>()
  for trail in trails {
    tally.apply(Change { margin: 0.0, to: trail.stairs.first()?.uses else 0.0 })
    trail.add_changes(edit changes)
  }

  changes.sort_by(change => change.margin)
  var tallies: List<Tally> = [tally]
  for change in changes {
    tally.apply(change)
    tallies.push(tally)
  }

  Lifetimes { tallies }
}

fn Trail.add_changes(self, edit changes: List<Change>) {
  var from = 0.0
  for i, stair in @stairs {
    if @stairs.get(i + 1) is some(next) {
      changes.push(Change { margin: stair.movement, from: stair.uses, to: next.uses })
    } else if stair.movement < @farthest {
      // The stairs that came after this one weren't kept.
      changes.push(Change { margin: stair.movement, from: stair.uses, outlasted: stair.uses })
    } else {
      from = stair.uses
    }
  }

  changes.push(Change { margin: @farthest, from, outlasted: @uses })
}

// Brings a guess at this margin's lifetime to within about a standard error of the mean that was
// seen. It isn't cut short of any trail that the margin outlasted.
pub fn Lifetimes.correct(self, guess: F64, margin: F64) -> F64 {
  at = @tallies.partition_point(tally => tally.margin <= margin) - 1
  Tally { count, sum, squares, outlasted, .. } = @tallies.get(at) else return guess
  if count == 0.0 { return guess }
  mean = sum / count
  error = (max(squares / count - mean * mean, 0.0) / count).sqrt()
  doubt = 1.0 + error / mean + lone_doubt / count.sqrt()
  min(max(guess, mean / doubt), max(mean * doubt, outlasted + 1.0))
}
