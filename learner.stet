// Learns from a tuner's reports, and advises on its margin. Nothing here can raise or clear a
// demand.

import ./choice
import ./forecast { Forecast }
import ./growth { Growth }
import ./lasting
import ./ledger { Build, Reason }
import ./motion { Motion }
import ./movement { Position }
import ./pace { History }
import ./region { Region }
import ./settings { Settings }
import ./start { Drift }
import ./usage { Usage }
import ./watch { Outlook, Watch }

must only panic explicitly

// A review may only have seen an item go from the middle of its swing to one end.
const swing_allowance = 2.0

pub type Learner {
  pub readonly usage: Usage = Usage.new(),
  pub readonly history: History = History.new(),
  pub readonly watch: Watch = Watch.new(),
  growth: Growth,
}

pub fn Learner.new(dimensions: Int) -> Learner { Learner { growth: Growth.new(dimensions) } }

// Notes a check of these positions in this box, which measured this drift against this margin.
pub inline fn Learner.check(
  edit self,
  positions: [Position],
  box: Region,
  drift: Drift,
  margin: F64,
  settings: Settings,
) {
  require @watch.start.positions.size <= positions.size

  claim @watch.start.positions.size <= positions.size

  used = drift.margin_at(drift.cutoff_now) + drift.rise()
  @usage.check(drift.margin_at(drift.cutoff_then))  // A new cutoff isn't a move.
  @history.observe(@usage.open_uses(), used, margin, settings.max_margin)
  @watch.check(positions, @usage.uses, box, drift.cutoff_now)
}

// Notes a check that measured nothing, when this demand already stood. If it's for a margin that
// was used up, then that move has been counted.
pub fn Learner.check_unmeasured(edit self, demand: Reason?) {
  claim identical(@watch, old @watch)

  if not ledger.is_used_up(demand) { @usage.check(none) }
}

pub fn Learner.end_step(edit self, elapsed: Duration, is_pause: Bool) {
  claim identical(@watch, old @watch)

  @usage.end_step(elapsed, is_pause)
}

// Notes a build from these positions, in this box.
pub fn Learner.start_list(
  edit self,
  build: Build,
  positions: [Position],
  box: Region,
  settings: Settings,
) {
  claim @watch.start.positions.size <= positions.size

  @watch.start_list(positions, @usage.uses, box, build.cutoff, @outlook(build, settings))
  @usage.start_list(build)
  @history.start_list()
  @growth.observe(@usage.recent)
}

fn Learner.outlook(self, build: Build, settings: Settings) -> Outlook {
  forecast = @forecast(build.cutoff, demand: none) else return Outlook {}
  covering = @watch.leveling.current.lucky_margin()
  Outlook {
    is_in_vain: covering > settings.max_margin
      or forecast.costs.use_time(covering) > forecast.cost(build.margin),
    payback: forecast.costs.payback(build.margin, build.margin / choice.largest_change),
  }
}

// Returns the forecast for the cutoff in force, while this demand stands.
pub fn Learner.forecast(self, cutoff: F64, demand: Reason?) -> Forecast? {
  Forecast.of(@usage, Motion.of(@history, @watch, demand), @growth, cutoff)
}

// Whether to give up the list in use, which reaches `left` beyond the cutoff, for one with the
// margin `next`. A list that has lasted this long is expected to last as long again. So it's too
// wide if the next would have paid by now for its build, and for any others that it would soon
// need.
pub fn Learner.would_gain_by(self, next: F64, left: F64, cutoff: F64) -> Bool {
  forecast = @forecast(cutoff, demand: none) else return false
  builds_saved = F64(@usage.open_uses()) / forecast.costs.payback(left, next)
  if next >= @watch.leveling.farthest_lately() * swing_allowance { return builds_saved > 1.0 }
  level = forecast.motion.level else return false
  lasting.is_too_wide(level, @usage.recent) and builds_saved > lasting.builds_to_reach(level, next)
}
