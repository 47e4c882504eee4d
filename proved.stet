// Laws about several calls. This file is only here for its proofs, and users can't import it.

import ./pairs { Reach }
import ./region { Change }
import ./slack { Period, Position, Tuner }

pub type Call =
  | check(List<Position>)
  | step(Duration)
  | add_item
  | box(Position, Period)
  | cutoff(F64)
  | build(List<Position>, F64, Size, Duration)

// Returns whether the call was accepted.
fn make(edit tuner: Tuner, call: Call) -> Bool {
  {
    match call {
      :check(positions) => _ = tuner.check(positions)
      :step(elapsed) => tuner.record_step(elapsed)
      :add_item => tuner.record_added_item()
      :box(corner, sides) => tuner.record_box(corner, sides)
      :cutoff(cutoff) => tuner.set_cutoff(cutoff)
      :build(positions, margin, size, elapsed) =>
        tuner.record_build(positions, margin, size, elapsed)
    }
  } catch _ {
    return false
  }

  true
}

// Whatever is called after a build, short of another one, the margin stays. And the list is only
// kept if no item was added or removed, and the movements since that build fit in its room.
// Advice to rebuild early counts as keeping the list, since it may be ignored.
pub fn keeps_only_a_valid_list(
  edit tuner: Tuner,
  built_at: [Position],
  margin: F64,
  list_size: Size,
  elapsed: Duration,
  calls: [Call],
  now: [Position],
) -> Bool {
  require calls.all(call => call is not :build(_, _, _, _))

  claim if succeeds { tuner.margin == margin }
  claim if calls.all(call => call is not :cutoff(_)) { identical(tuner.cutoff, old tuner.cutoff) }
  claim if calls.all(call => call is not :box(_, _)) { identical(tuner.box, old tuner.box) }
  claim if succeeds and result {
    now.size == built_at.size
      and calls.all(call => call is not :add_item)
      and region.fits_in_room(
        built_at,
        now,
        change(old tuner, tuner),
        tuner.cutoff,
        reach(old tuner, margin, tuner).margin_left(),
      )
  }

  // This is the harm that the rule is there to prevent, however the cutoff has changed.
  claim if succeeds and result and identical(tuner.box, old tuner.box) {
    not pairs.misses_in_fixed_box(built_at, now, reach(old tuner, margin, tuner), tuner.box.sides)
  } by {
    region.fixed_box_leaves_the_margin(
      built_at,
      now,
      change(old tuner, tuner),
      tuner.cutoff,
      reach(old tuner, margin, tuner).margin_left(),
    )
    pairs.small_movements_miss_none_in_fixed_box(
      built_at,
      now,
      reach(old tuner, margin, tuner),
      tuner.box.sides,
    )
  }

  // And this is that harm, however the box has moved, grown or shrunk.
  claim every extent: F64 {
    if succeeds and result {
      not pairs.misses_in_changed_box(
        built_at,
        now,
        reach(old tuner, margin, tuner),
        change(old tuner, tuner),
        extent,
      )
    }
  } by {
    pairs.movements_in_the_room_miss_none_in_changed_box(
      built_at,
      now,
      reach(old tuner, margin, tuner),
      change(old tuner, tuner),
      extent,
    )
  }

  tuner.record_build(built_at, margin, list_size, elapsed)
  for at, call in calls {
    invariant tuner.margin == margin
      and tuner.was_built_at(built_at, old tuner.box, old tuner.cutoff)
    invariant tuner.has_demand() or calls[..at].all(made => made is not :add_item)

    _ = make(edit tuner, call)
  }

  tuner.check(now) is :keep | :rebuild(_, :too_wide)
}

// The reach of a list that was built with this margin when the tuner was as in `before`.
spec fn reach(before: Tuner, margin: F64, after: Tuner) -> Reach {
  Reach { built_for: before.cutoff, margin, cutoff: after.cutoff }
}

spec fn change(before: Tuner, after: Tuner) -> Change {
  Change { then: before.box, now: after.box }
}

// Whatever is called, the builds' accounts gain just as many steps as were accepted.
pub fn charges_each_step_once(edit tuner: Tuner, calls: [Call]) -> Int {
  claim charged(tuner) == charged(old tuner) + result

  // While one list is in use, no step is turned away unless its time is negative.
  claim if (old tuner).has_list() and calls.all(call => call is not :build(_, _, _, _)) {
    result == calls.count(is_valid_step)
  }

  var accepted = 0
  for at, call in calls {
    invariant if (old tuner).has_list() and calls.all(made => made is not :build(_, _, _, _)) {
      tuner.has_list() and accepted == calls[..at].count(is_valid_step)
    }

    if make(edit tuner, call) and call is :step(_) { accepted += 1 }
  }

  accepted
}

spec fn is_valid_step(call: Call) -> Bool { call is :step(elapsed) and elapsed >= 0s }

spec fn charged(tuner: Tuner) -> Int {
  tuner.ledger.earlier_steps + tuner.ledger.recent.sum(build => build.steps)
}
