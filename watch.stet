// Follows the items across rebuilds. A list can't show what a wider one would do, since it's used
// up first, so this measures from its own copy of the positions, which it renews when it's stale.
// Its movements include what the box has used up by shrinking since that copy was taken.

import ./leveling { Leveling }
import ./movement { Position }
import ./region { Region }
import ./start { Start }
import ./trails { Sample, Trail, Trails }

must only panic explicitly

// A movement that's measured twice is the same to within this share, even if it's been rounded.
const rounding = 0.01

// The tuner reviews a list for an early rebuild by its age in recorded steps. The watch doesn't see
// those, so it expects the reviews at the same ages in uses: at this one, and at each doubling.
const first_review_uses = 16.0

const open_space = Region.at_origin(movement.unbounded)

// What the costs say at a build. The defaults are for when they aren't known yet.
pub data Outlook {
  // Whether the items have got so far that a list which covers them couldn't be the cheapest.
  is_in_vain: Bool = false,

  // The age in uses at which a narrower list could first have paid for its build.
  payback: F64 = 0.0,
}

// When the list in use is expected to be reviewed. All of these count uses.
data Reviews { built_at: F64 = 0.0, next_age: F64 = first_review_uses, payback: F64 = 0.0 }

// Moves past any review that was due after this many uses in all. Returns whether there was one,
// and the next could find the list too wide.
fn Reviews.pass(edit self, uses: F64) -> Bool {
  age = uses - @built_at
  if age < @next_age { return false }
  @next_age = 2.0 * age
  @next_age >= @payback
}

// A movement, and the box that it was measured in.
data Reading { movement: F64 = 0.0, box: Region = open_space }

pub type Watch {
  // What it measures from, and how many uses there had been by then. Items that were added since
  // aren't followed.
  pub readonly start: Start = Start { box: open_space, cutoff: 0.0 },
  started_at: F64 = 0.0,

  // The cutoff that it measures with, and what it measured last.
  cutoff: F64 = 0.0,
  latest: Reading = Reading {},

  // Each movement goes to both of these. A trail stands for a list that was built at its start, so
  // it counts a rise of the cutoff. A level is for lists yet to be built, so it doesn't.
  trails: Trails = Trails.new(),
  pub readonly leveling: Leveling = Leveling.new(),

  reviews: Reviews = Reviews {},
}

pub fn Watch.new() -> Watch { Watch {} }

// Returns the trails that span these uses. This start may be too new to show much, so they always
// include the one before.
pub fn Watch.latest_trails(self, span: F64) -> List<read Trail> { @trails.latest(2, span) }

// Notes where the items are, after this many uses in all.
pub fn Watch.check(edit self, positions: [Position], uses: Size, box: Region, cutoff: F64) {
  require @start.positions.size <= positions.size

  claim @start.positions.size <= positions.size

  now = F64(uses)
  @cutoff = cutoff

  // From an old start, items that have stopped look like ones that vibrate widely. So the use after
  // a review gives the next one a new start. This doesn't depend on `may_rebuild_early`, so that
  // the setting changes no margin until it gives advice.
  if now > @last_seen() and @reviews.pass(@last_seen()) and not @leveling.is_confirming() {
    @renew(positions, now, box)
  }

  @observe(positions, now, box)
}

// Notes that a list was built from these positions, after this many uses in all.
pub fn Watch.start_list(
  edit self,
  positions: [Position],
  uses: Size,
  box: Region,
  cutoff: F64,
  outlook: Outlook,
) {
  claim @start.positions.size <= positions.size

  now = F64(uses)
  lasted = now - @reviews.built_at
  @reviews = Reviews { built_at: now, payback: outlook.payback }

  // A build that repeats a check is compared with it, which only works at that check's cutoff.
  has_items = 0 < @start.positions.size <= positions.size
  repeats_check = has_items and now == @last_seen() and box == @latest.box
  if not repeats_check { @cutoff = cutoff }
  if not has_items { return @renew(positions, now, box) }

  // Some programs sort or shift their items as they rebuild, and we can't follow them through that.
  checked = @latest.movement
  @observe(positions, now, box)
  if repeats_check and (@latest.movement - checked).abs() > checked * rounding {
    @leveling.lose_track()
    @trails.abandon()
    return @renew(positions, now, box)
  }

  is_stale = @leveling.end_list(lasted)
  if is_stale or outlook.is_in_vain { @renew(positions, now, box) }
}

// Returns how many uses there had been in all, when it last saw the items.
fn Watch.last_seen(self) -> F64 { @started_at + @leveling.current.uses() }

fn Watch.observe(edit self, positions: [Position], now: F64, box: Region) {
  require @start.positions.size <= positions.size

  claim @start.positions.size <= positions.size

  // Of several checks before the first use, the latest counts, as others may precede the move.
  if now == @started_at { return @start.retake(positions, box, @cutoff) }

  drift = @start.drift(positions[..@start.positions.size], box, @cutoff)
  (uses, needed) = (now - @started_at, drift.margin_at(@cutoff))
  @latest = Reading { movement: needed, box }
  @leveling.observe(Sample { uses, movement: needed })
  @trails.observe(Sample { uses, movement: needed + drift.rise() })
}

fn Watch.renew(edit self, positions: [Position], now: F64, box: Region) {
  claim @start.positions.size == positions.size

  @leveling.restart()
  @trails.restart()
  @start.retake(positions, box, @cutoff)
  @started_at = now
}
