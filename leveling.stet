// Judges whether the items' movement levels off, from what a watch has seen from its latest starts.

import ./roaming { Roaming }
import ./trails { Sample }

must only panic explicitly

// A start may have been taken at an unusual moment, so it's only used for this many lists.
pub const most_lists = 64

// Until a start has spanned this many lists, it may not have seen the items get far.
const lists_to_catch_up = 3

pub type Leveling {
  // What has been seen from this start, and what was seen from the one before.
  pub readonly current: Roaming = Roaming.new(),
  previous: Roaming = Roaming.new(),

  // The level that was known at the last build or new start.
  known: Roaming? = none,

  // How many lists have ended since this start.
  lists: Size = 0,
}

pub fn Leveling.new() -> Leveling { Leveling {} }

// Returns what shows that the movement levels off, or none if it doesn't seem to.
pub fn Leveling.level(self) -> Roaming? {
  is_level = @current.is_level()
  if @known is some(known) and known.explains(@current) {
    if not is_level { return known }
    if @current.farthest() < known.lucky_margin() { return @current }  // The swings have shrunk.

    // The level has now held for longer than this start shows, and one start may be lucky.
    farthest = max(@current.farthest(), min(@previous.farthest(), known.farthest()))
    return @current.restated(max(@current.uses(), known.uses()), farthest)
  }

  if is_level { @current } else { none }
}

// Returns the margin that the items have been seen to need, even from a lucky start.
pub fn Leveling.needed_margin(self) -> F64 {
  earlier = if @lists < lists_to_catch_up { @previous.lucky_margin() } else { 0.0 }
  max(@current.lucky_margin(), earlier)
}

// Returns how far the items have got lately, which in an old list is since its last review.
pub fn Leveling.farthest_lately(self) -> F64 {
  if @current.uses() > 0.0 { @current.farthest() } else { @previous.farthest() }
}

// Whether the level comes from before this start, which hasn't yet had the time to show it again.
pub fn Leveling.is_confirming(self) -> Bool {
  @level() is some(level) and @current.uses() < level.uses() and not @current.is_level()
}

pub fn Leveling.observe(edit self, sample: Sample) { @current.observe(sample) }

// Notes the end of a list that served this many uses, and returns whether the start is now stale.
pub fn Leveling.end_list(edit self, uses: F64) -> Bool {
  // The end of a long list may be the end of the vibration, which a new start would show soonest.
  is_in_doubt = @current.is_level() and 2.0 * uses > @current.uses()
  @known = @level()
  @lists += 1
  is_in_doubt or @lists >= most_lists
}

// Notes that the items couldn't be followed from this start, so they may have got any distance.
pub fn Leveling.lose_track(edit self) { @current = Roaming.new().restated(0.0, F64.infinity()) }

// Goes on to a new start. A level is only handed on if it was seen again, so a stale one can't
// last.
pub fn Leveling.restart(edit self) {
  @known = if @current.is_level() { @level() } else { none }
  @previous = replace(edit @current, Roaming.new())
  @lists = 0
}
