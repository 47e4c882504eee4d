// Remembers how far the items got from a start, and when, for each of several recent starts.

must only panic explicitly

// A stair is a sample that's the farthest yet. After this many, one more or less matters little,
// and the pace is the better guide.
const stairs_kept = 8

// A few short lists show only a part of a round of turns, so the trails go back this many uses,
// unless that would take too many of them.
const uses_kept = 100.0
pub const trails_kept = 24

// The two largest movements together, some uses after a start. In a box that has shrunk, or with a
// cutoff that has risen, it's the margin that they'd need.
pub data Sample { uses: F64, movement: F64 }

// What was seen from one start.
pub data Trail {
  uses: F64 = 0.0,
  farthest: F64 = 0.0,

  // Some of the samples that were the farthest yet, oldest first. A flight sets a record at every
  // use, so they can't all be kept. `Trails` keeps the first few exactly, as it's about margins
  // that are soon used up. A `Roaming` keeps them coarsely, as it needs them all the way out.
  records: List<Sample> = [],
}

pub inline fn Trail.observe(edit self, sample: Sample, is_kept: Bool) {
  @uses = sample.uses
  if sample.movement > @farthest { @farthest = sample.movement }
  if is_kept { @records.push(sample) }
}

// The trails that have ended, oldest first, and the one that's being followed.
pub type Trails { ended: List<Trail> = [], open: Trail = Trail {} }

pub fn Trails.new() -> Trails { Trails {} }

pub fn Trails.observe(edit self, sample: Sample) {
  is_stair = sample.movement > @open.farthest
  @open.observe(sample, is_kept: is_stair and @open.records.size < stairs_kept)
}

// Ends the open trail, and starts another.
pub fn Trails.restart(edit self) {
  if @open.uses == 0.0 { return }
  if @ended.size == trails_kept { _ = @ended.remove(0) }
  @ended.push(replace(edit @open, Trail {}))
}

// Forgets the open trail, and starts another.
pub fn Trails.abandon(edit self) { @open = Trail {} }

// Returns the latest trails, newest first: at least this many, and enough to span these uses.
pub fn Trails.latest(self, count: Int, span: F64 = 0.0) -> List<read Trail> {
  var trails = List<read Trail>(), uses = @open.uses
  if uses > 0.0 { trails.push(@open) }
  for trail in reverse @ended {
    if trails.size >= count and uses > max(span, uses_kept) { break }
    trails.push(trail)
    uses += trail.uses
  }

  trails
}
