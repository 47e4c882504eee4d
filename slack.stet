// Says when a cached list of nearby pairs has to be rebuilt, and which margin to build it with.
//
// You keep the list, and search for its pairs. After each move, call `check`. If it says to
// rebuild, list the pairs within cutoff + margin and call `record_build`. After each step,
// which may hold any number of moves, call `record_step`. If your box moves or changes size, call
// `record_box` before you check. If your cutoff changes, call `set_cutoff`.

pub module

import ./choice
import ./learner { Learner }
import ./ledger
import ./movement
import ./region { Change }
import ./settings
import ./start { Drift, Start, cutoff_rise }

must only panic explicitly

// A forecast costs more than a small check, so a list is only reviewed for an early rebuild after
// this many recorded steps, and then each time that its age doubles.
const first_review_steps = 16

pub type Position = movement.Position
pub type Period = movement.Period
pub type Region = region.Region
pub type Settings = settings.Settings
pub type BadSetting = settings.BadSetting
pub type Ledger = ledger.Ledger
pub type Build = ledger.Build
pub type Reason = ledger.Reason

// Keep the list, or rebuild it with this margin before you use it again.
pub type Advice = keep | rebuild(F64, Reason)

// Why a report was refused.
pub type Problem =
  | position_not_finite(Int)  // This holds the item's index.
  | margin_out_of_bounds
  | negative_time
  | no_list  // There's no build to charge the step to.
  | corner_not_finite
  | side_not_positive
  | wrapping_changed  // A side was finite and is now infinite, or the other way around.

Problem is Shown {
  fn text(self) -> Text {
    match self {
      :position_not_finite(index) => "the position of item {index} isn't finite"
      :margin_out_of_bounds => "the margin isn't between min_margin and max_margin"
      :negative_time => "the elapsed time is negative"
      :no_list => "a step was recorded before the build of its list"
      :corner_not_finite => "the corner of the box isn't finite"
      :side_not_positive => "each side of the box has to be positive"
      :wrapping_changed => "the box has to wrap on the same axes as the period in the settings"
    }
  }
}

// Looks after one list. An item is known by its index in the positions that you report.
pub type Tuner {
  pub readonly settings: Settings,

  // The margin of the list that's in use. Before the first build, it's the one that's advised.
  pub readonly margin: F64,

  // The cutoff that's in force.
  pub readonly cutoff: F64,

  // What each recent build has cost.
  pub readonly ledger: Ledger = Ledger.new(),

  // The box that's in force.
  pub readonly box: Region,

  // Where the items and the box were when the list in use was built, and the cutoff then.
  built: Start,

  learner: Learner,

  // The list's age in recorded steps at which it's next reviewed for an early rebuild.
  next_review_steps: Int = first_review_steps,

  // Why the list has to be rebuilt. Once this is set, only a build clears it.
  demand: Reason? = :no_list,
}
  claim @settings.mistake() is none
  claim @settings.min_margin <= @margin <= @settings.max_margin
  claim 0.0 <= @cutoff <= 1e150 and 0.0 <= @built.cutoff <= 1e150
  claim @box.is_valid_for(@settings.period) and @built.box.is_valid_for(@settings.period)
  claim @learner.watch.start.positions.size <= @built.positions.size
  claim @demand != :too_wide
  claim @demand == :no_list or @ledger.builds > 0
  claim every pub method except [record_build, record_step] { identical(@ledger, old @ledger) }
  claim every pub method except [record_build, check] {
    @next_review_steps == old @next_review_steps
  }
  claim every pub method except [record_box] { identical(@box, old @box) }
  claim every pub method except [set_cutoff] { identical(@cutoff, old @cutoff) }
  claim every pub method { identical(@settings, old @settings) }
  claim every pub method except [record_build] {
    @margin == old @margin
      and identical(@built, old @built)
      and (old @demand is none or @demand == old @demand)
  }

pub fn Tuner.new(take settings: Settings) -> Tuner fails BadSetting {
  claim succeeds
    == (0.0 <= old settings.cutoff <= 1e150
      and 1e-150 <= old settings.min_margin <= old settings.max_margin <= 1e150
      and 1 <= old settings.dimensions <= 3
      and old settings.period.x > 0.0
      and old settings.period.y > 0.0
      and old settings.period.z > 0.0)

  claim if succeeds {
    identical(result.settings, old settings) and result.demand == :no_list
  }

  claim if succeeds { result.ledger.builds == 0 and result.ledger.steps == 0 }
  claim if succeeds { result.cutoff == old settings.cutoff }
  claim if succeeds {
    result.box == Region { corner: Position { x: 0.0, y: 0.0, z: 0.0 }, sides: old settings.period }
  }

  if settings.mistake() is some(mistake) { fail mistake }
  box = Region.at_origin(settings.period)
  (cutoff, margin) = (settings.cutoff, settings.first_margin())
  learner = Learner.new(settings.dimensions)
  Tuner { settings, margin, cutoff, box, built: Start { box, cutoff }, learner }
}

// Sets the cutoff that's in force from now on. The list in use reaches no farther than it did, so a
// rise comes out of its margin. Call `check` before you use it again.
pub fn Tuner.set_cutoff(edit self, cutoff: F64) fails BadSetting {
  claim if 0.0 <= cutoff <= 1e150 { succeeds } else { fails :cutoff }
  claim if succeeds { identical(self, Tuner { ..old self, cutoff }) }
  claim if fails { identical(self, old self) }

  if not settings.is_valid_cutoff(cutoff) { fail :cutoff }
  @cutoff = cutoff
}

// Reports the box that's in force from now on, by its lowest corner and its sides. It's taken to
// carry the items along, so one that you don't move with it has moved. On an axis that doesn't
// wrap, the side stays infinite, and the corner is any point that travels with the items.
pub fn Tuner.record_box(edit self, corner: Position, sides: Period) fails Problem {
  claim if not corner.is_finite() {
    fails :corner_not_finite
  } else if not (sides.x > 0.0 and sides.y > 0.0 and sides.z > 0.0) {
    fails :side_not_positive
  } else if not region.wrap_alike(sides, @settings.period) {
    fails :wrapping_changed
  } else {
    succeeds
  }

  claim if succeeds {
    identical(self, Tuner { ..old self, box: Region { corner, sides } })
  }

  claim if fails { identical(self, old self) }

  if not corner.is_finite() { fail :corner_not_finite }
  if not (sides.x > 0.0 and sides.y > 0.0 and sides.z > 0.0) { fail :side_not_positive }
  if wrapping_axes(sides) != wrapping_axes(@settings.period) { fail :wrapping_changed }
  @box = Region { corner, sides }
}

fn wrapping_axes(sides: Period) -> (Bool, Bool, Bool) {
  (sides.x.is_finite(), sides.y.is_finite(), sides.z.is_finite())
}

// Says whether the list can be used with the items where they are now. Call it after each move.
pub fn Tuner.check(edit self, positions: [Position]) -> Advice fails Problem {
  spec since_build = Change { then: old @built.box, now: old @box }
  spec left = region.margin_left(old @margin, old @built.cutoff, old @cutoff)
  claim fails == positions.any(position => not position.is_finite())
  claim if fails { identical(self, old self) }
  claim if succeeds {
    (@demand is none)
      == (old @demand is none
        and positions.size == @built.positions.size
        and region.fits_in_room(@built.positions, positions, since_build, @cutoff, @margin)
        and region.fits_in_room(@built.positions, positions, since_build, @cutoff, left))
  }

  claim if succeeds and old @demand is none {
    if positions.size > @built.positions.size {
      @demand == :item_added
    } else if positions.size < @built.positions.size {
      @demand == :item_removed
    } else if region.moved_beyond(@built.positions, positions, since_build, @margin) {
      @demand == :moved
    } else if not region.fits_in_room(@built.positions, positions, since_build, @cutoff, @margin) {
      @demand == :box_shrank
    } else {
      @demand is none or (@demand == :cutoff_raised and @cutoff > @built.cutoff)
    }
  }

  claim if succeeds {
    match result {
      :keep => @demand is none
      :rebuild(_, :too_wide) => @demand is none and @settings.may_rebuild_early
      :rebuild(_, reason) => @demand == reason
    }
  }

  claim if succeeds and result is :rebuild(margin, _) {
    @settings.min_margin <= margin <= @settings.max_margin and margin == @next_margin()
  }

  // Early advice only comes with a review, and the next is when the list is twice as old.
  claim if succeeds {
    if @demand is none and @settings.may_rebuild_early and @age() >= old @next_review_steps {
      @next_review_steps == 2 * @age()
    } else {
      @next_review_steps == old @next_review_steps and result is not :rebuild(_, :too_wide)
    }
  }

  if @demand is none and positions.size == @built.positions.size {
    drift = @built.drift(positions, @box, @cutoff)

    // A position that isn't finite counts as infinitely far, so other checks can skip this pass.
    if drift.moved > @margin { check_finite(positions) }
    @demand = demand_for(drift, @margin)
    @learner.check(positions, @box, drift, @margin, @settings)
  } else {
    check_finite(positions)
    @learner.check_unmeasured(@demand)
    has_more = positions.size > @built.positions.size
    @demand = @demand else if has_more { :item_added } else { :item_removed }
  }

  if @demand is some(reason) { return :rebuild(@next_margin(), reason) }
  is_review_due = @settings.may_rebuild_early and @ledger.open_steps() >= @next_review_steps
  if is_review_due { @review() } else { :keep }
}

// This is the rule that users rely on. A list has to be rebuilt once the two largest movements
// together exceed its room, and the reason is the first thing that makes them do so.
inline fn demand_for(drift: Drift, margin: F64) -> Reason? {
  (moved, squeeze, cutoff, rise) = (drift.moved, drift.squeeze, drift.cutoff_now, drift.rise())
  if moved > margin { return :moved }
  if moved > squeeze.room(cutoff, margin) { return :box_shrank }
  if rise > 0.0 and moved > squeeze.room(cutoff, margin - rise) { :cutoff_raised } else { none }
}

// Advises an early rebuild if that would pay, and puts the next review at twice this age.
fn Tuner.review(edit self) -> Advice {
  require @ledger.builds > 0

  claim identical(self, Tuner { ..old self, next_review_steps: 2 * @age() })
  claim result == :keep or result == :rebuild(@next_margin(), :too_wide)

  @next_review_steps = 2 * @ledger.open_steps()
  (next, left) = (@next_margin(), @margin - cutoff_rise(@built.cutoff, @cutoff))
  if @learner.would_gain_by(next, left, @cutoff) { :rebuild(next, :too_wide) } else { :keep }
}

// Returns the margin to use if you rebuild now. It's the one that `check` gives with a demand.
pub fn Tuner.next_margin(self) -> F64 {
  claim @settings.min_margin <= result <= @settings.max_margin
  claim @margin / 1.5 <= result <= @margin * 1.5

  forecast = @learner.forecast(@cutoff, @demand) else return @margin
  choice.next_margin(forecast, @settings, @margin, @learner.usage.timed_lists, @demand)
}

// Demands a rebuild for a new item. `check` notices by itself when there are more positions, so
// this is only needed if the count stays the same, as when a new item takes an old one's index.
pub fn Tuner.record_added_item(edit self) {
  claim if old @demand is none { @demand == :item_added }

  @demand = @demand else :item_added
}

// Records that a list was built from these positions, with the cutoff in force and this margin. You
// may rebuild when it wasn't demanded, and use any margin that's within the bounds. `list_size` is
// how many pairs the list has, and `elapsed` is how long it took to build.
pub fn Tuner.record_build(
  edit self,
  positions: [Position],
  margin: F64,
  list_size: Size,
  elapsed: Duration,
) fails Problem {
  claim succeeds
    == (@settings.min_margin <= margin <= @settings.max_margin
      and positions.all(position => position.is_finite())
      and elapsed >= 0s)

  claim if succeeds {
    @margin == margin
      and identical(@built.positions, positions)
      and @demand is none
      and @next_review_steps == 16
  }

  claim if succeeds {
    identical(@built.box, @box) and identical(@built.cutoff, @cutoff)
  }

  // The new account holds what was reported, and the demand that this build met.
  claim if succeeds {
    ledger.is_opened(old @ledger, @ledger, Build {
      reason: old @demand,
      cutoff: @cutoff,
      margin,
      items: positions.size,
      list_size,
      build_time: elapsed,
    })
  }

  claim if fails { identical(self, Tuner { ..old self, demand: :no_list }) }

  // The caller's old list is gone, so if this one is refused, there's none to vouch for.
  reason = replace(edit @demand, :no_list)
  if not (@settings.min_margin <= margin <= @settings.max_margin) { fail :margin_out_of_bounds }
  if elapsed < 0s { fail :negative_time }
  check_finite(positions)

  build = Build {
    reason,
    cutoff: @cutoff,
    margin,
    items: positions.size,
    list_size,
    build_time: elapsed,
  }

  @ledger.open(build)
  @learner.start_list(build, positions, @box, @settings)
  @next_review_steps = first_review_steps
  @margin = margin
  @built.retake(positions, @box, @cutoff)
  @demand = none
}

// Records one step that used the list, and charges it to the latest build. Leave the time of any
// rebuild out of `elapsed`.
pub fn Tuner.record_step(edit self, elapsed: Duration) fails Problem {
  claim fails == (elapsed < 0s or old @demand == :no_list)
  claim if succeeds { ledger.is_charged_once(old @ledger, @ledger, elapsed) }
  claim if fails { identical(self, old self) }
  claim @demand == old @demand

  if elapsed < 0s { fail :negative_time }
  if @demand == :no_list { fail :no_list }
  is_pause = @ledger.charge_step(elapsed)
  @learner.end_step(elapsed, is_pause)
}

fn check_finite(positions: [Position]) fails Problem {
  if positions.find_where(position => not position.is_finite()) is some(index) {
    fail :position_not_finite(index)
  }
}

// The steps that the latest list has served. This doesn't call `open_steps`, as the code does, so
// that a slip in that can't change both.
spec fn Tuner.age(self) -> Int { @ledger.recent.last()?.steps else 0 }

// These let a proof in another module speak of a tuner's private state.

pub spec fn Tuner.was_built_at(self, positions: [Position], box: Region, cutoff: F64) -> Bool {
  identical(@built.positions, positions)
    and identical(@built.box, box)
    and identical(@built.cutoff, cutoff)
}

pub spec fn Tuner.has_demand(self) -> Bool { @demand is not none }

pub spec fn Tuner.has_list(self) -> Bool { @demand != :no_list }
