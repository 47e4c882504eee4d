// Predicts how many uses a list would serve, from all that has been seen of the items' movement.

import ./ledger { Reason }
import ./lifetimes { Lifetimes }
import ./pace { History, Pace }
import ./roaming { Roaming }
import ./trails { Trail }
import ./watch { Watch }

must only panic explicitly

// A level was seen from one start, and a list from another may last this many times as long.
const start_luck = 1.3

// What's known of how the items move.
pub data Motion {
  pace: Pace,

  // The lifetimes that were really seen, which the pace is held to.
  seen: Lifetimes = Lifetimes.of([]),

  // How many times as far as usual the items may get in an unlucky list.
  bad_luck: F64 = 1.0,

  // What shows that the movement levels off, if it does.
  level: Roaming? = none,

  // The margin that the items have been seen to need, even from a lucky start.
  needed_margin: F64 = F64.infinity(),
}

// The lists show how long narrower margins last, and the watch how long wider ones would have.
pub fn Motion.of(history: History, watch: Watch, demand: Reason?) -> Motion {
  (pace, lists) = (history.pace(), history.latest_trails())
  Motion {
    pace,
    seen: Lifetimes.of(lists + watch.latest_trails(lists.sum(list => list.uses))),
    bad_luck: pace.bad_luck(lists),
    level: agreed_level(watch, lists, demand),
    needed_margin: watch.leveling.needed_margin(),
  }
}

// Returns the watch's level, unless the movement that used up the latest list went beyond it. The
// watch may be newer than that list, and then items that are waiting for their turn look level.
fn agreed_level(watch: Watch, lists: [read Trail], demand: Reason?) -> Roaming? {
  level = try watch.leveling.level()
  is_escaped =
    demand == :moved and lists.first() is some(list) and level.is_escaped_by(list.farthest)
  if is_escaped { none } else { level }
}

// The pace has movement go on growing, so near a level it says too little, and below it too much.
pub fn Motion.lifetime(self, margin: F64) -> F64 {
  level = @level else return @paced_lifetime(margin)
  if margin >= level.lucky_margin() { return level.lifetime(margin) }
  min(@paced_lifetime(margin), (level.lifetime(margin) * start_luck).floor())
}

// A level is already the farthest that the items get, so luck doesn't come into it.
pub fn Motion.unlucky_lifetime(self, margin: F64) -> F64 {
  is_near_level = @level is some(level) and margin >= level.lucky_margin()
  @lifetime(if is_near_level { margin } else { margin / @bad_luck })
}

fn Motion.paced_lifetime(self, margin: F64) -> F64 { @seen.correct(@pace.lifetime(margin), margin) }
