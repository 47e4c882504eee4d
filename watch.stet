// Follows the items across rebuilds. A list can't show what a wider one would do, since it's used
// up first, so this measures from its own copy of the positions, which it renews when it's stale.
// Its movements include what the box has used up by shrinking since that copy was taken. They
// leave out a rise of the cutoff, which a list that's built after it doesn't have to cover.

import ./movement { Position }
import ./region { Region }
import ./roaming { Roaming }
import ./start { Start }
import ./trails { Sample, Trail, Trails }

must only panic explicitly

// Positions may have been taken at an unusual moment, so they're only used for this many lists.
const most_lists = 64

// Until a watch has spanned this many lists, it may not have seen the items get far.
const lists_to_catch_up = 3

// A movement that's measured twice is the same to within this share, even if it's been rounded.
const rounding = 0.01

// The tuner reviews a list for an early rebuild by its age in recorded steps. The watch doesn't see
// those, so it expects the reviews at the same ages in uses: at this one, and at each doubling.
const first_review_uses = 16.0

// What the costs say at a build. The defaults are for when they aren't known yet.
pub data Outlook {
  // Whether the items have got so far that a list which covers them couldn't be the cheapest.
  is_in_vain: Bool = false,

  // The age in uses at which a narrower list could first have paid for its build.
  payback: F64 = 0.0,
}

pub type Watch {
  // What it measures from. Items that were added since aren't followed.
  pub readonly start: Start = Start { box: Region.at_origin(movement.unbounded), cutoff: 0.0 },

  // What it has seen since, and what it saw before it was last renewed.
  pub readonly current: Roaming = Roaming.new(),
  previous: Roaming = Roaming.new(),

  // The trail from each start. It stands for a list that was built there, so it does count a rise
  // of the cutoff.
  trails: Trails = Trails.new(),

  // The level that was known at the last build or renewal.
  known_level: Roaming? = none,

  // The movement that was measured last, and the box and the cutoff that it was measured with.
  latest: F64 = 0.0,
  latest_box: Region = Region.at_origin(movement.unbounded),
  cutoff: F64 = 0.0,

  // How many lists have ended since the start.
  lists: Size = 0,

  // How many uses there had been in all, at the start and at the latest build.
  started_at: F64 = 0.0,
  list_started_at: F64 = 0.0,

  // The list's age in uses at its next review, and the payback from its outlook.
  next_review_uses: F64 = first_review_uses,
  payback: F64 = 0.0,
}

pub fn Watch.new() -> Watch { Watch {} }

// Returns what shows that the movement levels off, or none if it doesn't seem to.
pub fn Watch.level(self) -> Roaming? {
  is_level = @current.is_level()
  if @known_level is some(known) and known.explains(@current) {
    if not is_level { return known }
    if @current.farthest() < known.lucky_margin() { return @current }  // The swings have shrunk.

    // The level has now held for longer than this start shows, and one start may be lucky.
    farthest = max(@current.farthest(), min(@previous.farthest(), known.farthest()))
    return @current.restated(max(@current.uses(), known.uses()), farthest)
  }

  if is_level { @current } else { none }
}

// Returns the margin that the items have been seen to need, even from a lucky start.
pub fn Watch.needed_margin(self) -> F64 {
  earlier = if @lists < lists_to_catch_up { @previous.lucky_margin() } else { 0.0 }
  max(@current.lucky_margin(), earlier)
}

// Returns how far the items have got lately, which in an old list is since its last review.
pub fn Watch.farthest_lately(self) -> F64 {
  if @current.uses() > 0.0 { @current.farthest() } else { @previous.farthest() }
}

// Returns the trails that span these uses. This start may be too new to show much, so they always
// include the one before.
pub fn Watch.latest_trails(self, span: F64) -> List<read Trail> { @trails.latest(2, span) }

// Notes where the items are, after this many uses in all.
pub fn Watch.check(edit self, positions: [Position], uses: Size, box: Region, cutoff: F64) {
  require @start.positions.size <= positions.size

  claim @start.positions.size <= positions.size

  @cutoff = cutoff
  if F64(uses) > @last_seen() { @follow_review(positions, F64(uses), box) }
  @observe(positions, F64(uses), box)
}

fn Watch.last_seen(self) -> F64 { @started_at + @current.uses() }

// From an old start, items that have stopped look like ones that vibrate widely. So the check after
// a review gives the next one a new start, if it could find the list too wide. This doesn't depend
// on `may_rebuild_early`, so that the setting changes no margin until it gives advice.
fn Watch.follow_review(edit self, positions: [Position], now: F64, box: Region) {
  claim @start.positions.size == old @start.positions.size
    or @start.positions.size == positions.size

  age = @last_seen() - @list_started_at
  if age < @next_review_uses { return }
  @next_review_uses = 2.0 * age
  if @next_review_uses >= @payback and not @is_confirming() { @renew(positions, now, box) }
}

// Whether the level comes from before this start, which hasn't yet had the time to show it again.
fn Watch.is_confirming(self) -> Bool {
  @level() is some(level) and @current.uses() < level.uses() and not @current.is_level()
}

fn Watch.observe(edit self, positions: [Position], now: F64, box: Region) {
  require @start.positions.size <= positions.size

  claim @start.positions.size <= positions.size

  // Of several checks before the first use, the latest counts, as others may precede the move.
  if now == @started_at {
    @start.retake(positions, box, @cutoff)
  } else {
    drift = @start.drift(positions[..@start.positions.size], box, @cutoff)
    (@latest, @latest_box) = (drift.margin_at(@cutoff), box)
    uses = now - @started_at
    @current.observe(Sample { uses, movement: @latest })
    @trails.observe(Sample { uses, movement: @latest + drift.rise })
  }
}

// Notes that a list was built from these positions, after this many uses in all.
pub fn Watch.start_list(
  edit self,
  positions: [Position],
  uses: Size,
  box: Region,
  cutoff: F64,
  outlook: Outlook,
) {
  claim @start.positions.size <= positions.size

  now = F64(uses)
  lasted = now - replace(edit @list_started_at, now)
  (@next_review_uses, @payback) = (first_review_uses, outlook.payback)
  if @start.positions.is_empty() or positions.size < @start.positions.size {
    @cutoff = cutoff
    return @renew(positions, now, box)
  }

  // Some programs sort or shift their items as they rebuild, and we can't follow them through that.
  checked = if now == @last_seen() and box == @latest_box { some(@latest) } else { none }
  if checked is none { @cutoff = cutoff }  // A check can only be compared at its own cutoff.
  @observe(positions, now, box)
  if checked is some(moved) and (@latest - moved).abs() > moved * rounding {
    @current = Roaming.new().restated(0.0, F64.infinity())
    @trails.abandon()
    return @renew(positions, now, box)
  }

  // The end of a long list may be the end of the vibration, which a new start would show soonest.
  is_in_doubt = @current.is_level() and 2.0 * lasted > @current.uses()
  @known_level = @level()
  @lists += 1
  if outlook.is_in_vain or is_in_doubt or @lists >= most_lists { @renew(positions, now, box) }
}

// A level is only handed on if it was seen again, so that a stale one can't last.
fn Watch.renew(edit self, positions: [Position], now: F64, box: Region) {
  claim @start.positions.size == positions.size

  @known_level = if @current.is_level() { @level() } else { none }
  @previous = replace(edit @current, Roaming.new())
  (@started_at, @lists) = (now, 0)
  @trails.restart()
  @start.retake(positions, box, @cutoff)
}
