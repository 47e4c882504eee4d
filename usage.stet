// Counts and times the uses of each list. The ledger counts recorded steps, and the tuning counts
// these uses.
//
// A recorded step is one use, unless its checks saw several moves, and then it's one for each. Such
// a step may have used several lists, so its time is put down to their mean size, and not to the
// size of the one that the ledger charges it to.

import ./fit { Timing }
import ./ledger { Build, Reason, builds_kept }

must only panic explicitly

// A list as the tuning sees it: what was reported at its build, and how often it has been used.
pub data UsedList {
  reason: Reason?,
  cutoff: F64,
  margin: F64,
  items: Size,
  list_size: Size,
  build_time: Duration,
  uses: Size = 0,
}

// The items and the pairs of some uses, added up, and the microseconds that those uses took.
data Work { items: F64 = 0.0, pairs: F64 = 0.0, time: F64 = 0.0 }

pub type Usage {
  // The latest lists, oldest first.
  pub readonly recent: List<UsedList> = [],

  // These count from the start. A timed list is one that was charged a step which could be timed.
  pub readonly uses: Size = 0,
  pub readonly timed_lists: Size = 0,

  // What the list's last check measured, and whether any check has seen a move since the last step.
  movement: F64? = 0.0,
  has_moved: Bool = false,

  // The uses since the last step.
  untimed: Work = Work {},

  // The work of the latest timed lists, oldest first, and whether the last is the list in use.
  timed: List<Work> = [],
  is_timing: Bool = false,
}

pub fn Usage.new() -> Usage { Usage {} }

// Returns how many times the latest list has been used.
pub fn Usage.open_uses(self) -> Size { @recent.last()?.uses else 0 }

pub fn Usage.start_list(edit self, build: Build) {
  if @recent.size == builds_kept { _ = @recent.remove(0) }
  Build { reason, cutoff, margin, items, list_size, build_time, .. } = build
  @recent.push(UsedList { reason, cutoff, margin, items, list_size, build_time })
  (@movement, @is_timing) = (0.0, false)
}

// Notes the movement that a check measured, or none if it couldn't. A second move in one step shows
// that the list was used after the first.
pub fn Usage.check(edit self, movement: F64?) {
  if movement == @movement { return }
  if @has_moved { @count_use() }
  (@movement, @has_moved) = (movement, true)
}

fn Usage.count_use(edit self) {
  edit open = @recent.last() else return
  open.uses += 1
  @uses += 1
  @untimed.items += F64(open.items)
  @untimed.pairs += F64(open.list_size)
}

// Notes a recorded step. The time of a pause is left out, since lists may last so long that most
// include one, and then the medians couldn't outvote it.
pub fn Usage.end_step(edit self, elapsed: Duration, is_pause: Bool) {
  @count_use()
  @has_moved = false
  step = replace(edit @untimed, Work {})
  if is_pause or step.items == 0.0 { return }
  if not @is_timing {
    if @timed.size == builds_kept { _ = @timed.remove(0) }
    @timed.push(Work {})
    @timed_lists += 1
    @is_timing = true
  }

  edit total = @timed.last() else panic("the list in use is timed")
  total.items += step.items
  total.pairs += step.pairs
  total.time += F64(elapsed.micros())
}

// Returns the size and the time of a use, for one item, from each of the latest timed lists.
pub fn Usage.timings(self) -> List<Timing> {
  @timed.map(work => Timing { size: work.pairs / work.items, time: work.time / work.items })
}
