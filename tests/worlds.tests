// Made-up worlds with known costs, whose items really move, and the best fixed margin for each.
import math { tau }
import slack { Position, Reason, Region, Settings, Tuner }
import vectors { vec3 }
import ./films { Film, Schedule, by_coordinate, frames }
import ./helpers { least_cost, usual, whole }

// A run has this many frames to settle in, and the rest are counted.
const settling_frames = 2000

// The box at each frame.
pub type Boxes = List<Region>

// A box with sides of 100 around the origin, which are scaled at each frame by these factors.
pub fn scaled_by(factors: fn(F64) -> Position) -> Boxes {
  List.filled_by(frames, frame => {
    scale = factors(F64(frame))
    Region { corner: scale.scale(-50.0), sides: scale.scale(100.0) }
  })
}

pub fn swelling(share: F64, cycle: F64) -> Boxes {
  scaled_by(frame => vec3(1.0, 1.0, 1.0).scale(1.0 + share * (tau * frame / cycle).sin()))
}

// Returns the cutoff at each frame.
pub fn cutoffs_by(cutoff: fn(F64) -> F64) -> List<F64> {
  List.filled_by(frames, frame => cutoff(F64(frame)))
}

// How crowded the items are at each frame, as a factor on the size of a list that's built then.
pub type Density = steady | crowding | thinning | doubling_at(Int) | breathing

fn Density.at(self, frame: Int) -> F64 {
  match self {
    :steady => 1.0
    :crowding => 1.0 + F64(frame) / 2000.0
    :thinning => 3.0 / (1.0 + F64(frame) / 500.0)
    :doubling_at(start) => if frame < start { 1.0 } else { 2.0 }
    :breathing => 1.0 + 0.5 * (F64(frame) / 50.0).sin()
  }
}

// Some frames in which the machine is slower by this factor, which may fade over them to 1.
pub data Spell { from: Int = 0, to: Int = 0, factor: F64 = 1.0, fades: Bool = false }

fn Spell.at(self, frame: Int) -> F64 {
  if not (@from <= frame < @to) { return 1.0 }
  if @fades { @factor.pow(F64(@to - frame) / F64(@to - @from)) } else { @factor }
}

// Times are in microseconds.
pub data World {
  film: Film,
  build_fixed: F64 = 30_000.0,
  settings: Settings = usual,
  density: Density = :steady,

  // These are reported at each frame, if there are any.
  boxes: Boxes = [],

  // These are set at each frame, if there are any.
  cutoffs: List<F64> = [],

  // A list grows by this power of its reach, but only with a margin over `flat_below`.
  growth: Int = 3,
  flat_below: F64 = 0.0,

  // These are over before the frames that are counted.
  slow_uses: Spell = Spell {},
  slow_builds: Spell = Spell {},

  // The list is used at each frame. The uses before each of these frames are recorded as one step.
  recorded_steps: Schedule = :once_in(1),

  // The items mustn't move at other frames than these.
  checks: Schedule = :once_in(1),

  // At these frames, a new item takes an old one's index and its place.
  arrivals: Schedule? = none,
}

// Puts the items in a row inside these boxes, which scale both their places and their own motion.
pub fn in_boxes(motion: Film, boxes: Boxes) -> World {
  places = by_coordinate((_, k) => 4.0 * k - 46.0)[0]
  film = List.filled_by(motion.size, frame => List.filled_by(motion[frame].size, i => {
    (places[i] + motion[frame][i]).times(boxes[frame].sides.scale(0.01))
  }))

  World { film, boxes, settings: Settings { ..usual, period: vec3(100.0, 100.0, 100.0) } }
}

// A flow in open space takes the items and the corner along x.
pub fn in_flow(motion: Film, speed: F64) -> World {
  open = in_boxes(motion, scaled_by(_ => vec3(1.0, 1.0, 1.0)))
  boxes = List.filled_by(motion.size, frame => {
    Region { corner: vec3(speed * F64(frame), 0.0, 0.0), sides: usual.period }
  })

  film = List.filled_by(motion.size, frame => open.film[frame].map(at => at + boxes[frame].corner))
  World { film, boxes }
}

fn World.crowding(self, frame: Int) -> F64 {
  sides = @boxes.get(frame)?.sides else usual.period
  @density.at(frame) * if sides.is_finite() { 1e6 / (sides.x * sides.y * sides.z) } else { 1.0 }
}

fn World.has_arrival(self, frame: Int) -> Bool {
  @arrivals is some(arrivals) and arrivals.has(frame)
}

fn World.cutoff(self, frame: Int) -> F64 { @cutoffs.get(frame) else usual.cutoff }

fn World.pairs(self, frame: Int, margin: F64) -> F64 {
  reach = @cutoff(frame) + max(margin, @flat_below)
  10_000.0 * @crowding(frame) * (reach / usual.cutoff).powi(@growth)
}

fn use_time(pairs: F64) -> F64 { 2000.0 + pairs }
fn World.build_time(self, pairs: F64) -> F64 { @build_fixed + 4.0 * pairs }

fn World.report(self, edit tuner: Tuner, frame: Int) {
  if @boxes.get(frame) is some(box) { tuner.record_box(box.corner, box.sides) }
  if @cutoffs.get(frame) is some(cutoff) { tuner.set_cutoff(cutoff) }
}

pub fn World.build(self, edit tuner: Tuner, frame: Int, margin: F64) {
  pairs = @pairs(frame, margin)
  @report(edit tuner, frame)
  time = @build_time(pairs) * @slow_builds.at(frame)
  tuner.record_build(@film[frame], margin, whole(pairs), 1us * whole(time))
}

fn pairs_in_use(tuner: Tuner) -> F64 {
  F64(tuner.ledger.recent[tuner.ledger.recent.size - 1].list_size)
}

// Returns the cost of the frames that are counted.
pub fn World.run(self, edit tuner: Tuner) -> F64 { @follow_advice(edit tuner).0 }

// Returns the reason for each rebuild in a run.
pub fn World.reasons(self, edit tuner: Tuner) -> List<Reason> { @follow_advice(edit tuner).1 }

fn World.follow_advice(self, edit tuner: Tuner) -> (F64, List<Reason>) {
  var total = 0.0, unrecorded = 0.0, reasons = List<Reason>()
  for frame, positions in @film {
    if frame == settling_frames { total = 0.0 }
    @report(edit tuner, frame)
    if @has_arrival(frame) { tuner.record_added_item() }
    if @checks.has(frame) and tuner.check(positions) is :rebuild(margin, reason) {
      reasons.push(reason)
      @build(edit tuner, frame, margin)
      total += @build_time(pairs_in_use(tuner))
    }

    total += use_time(pairs_in_use(tuner))
    unrecorded += use_time(pairs_in_use(tuner)) * @slow_uses.at(frame)
    if @recorded_steps.has(frame + 1) {
      tuner.record_step(1us * whole(replace(edit unrecorded, 0.0)))
    }
  }

  (total, reasons)
}

// This applies the rule for rebuilding by itself, so that the yardstick owes nothing to the
// package.
fn World.run_fixed(self, margin: F64) -> F64 {
  still = Region { corner: vec3(0.0, 0.0, 0.0), sides: usual.period }
  var built_at = 0, pairs = @pairs(0, margin), total = 0.0
  for frame, positions in @film {
    if frame == settling_frames { total = 0.0 }
    (then, now) = (@boxes.get(built_at) else still, @boxes.get(frame) else still)
    ratios = if now.sides.is_finite() { now.sides.over(then.sides) } else { vec3(1.0, 1.0, 1.0) }
    squeeze = min(min(ratios.x, ratios.y), min(ratios.z, 1.0))
    is_interrupted = @has_arrival(frame) or positions.size != @film[built_at].size
    var largest = 0.0, second = 0.0
    for i, position in positions.first_items(@film[built_at].size) {
      moved = (position - (now.corner + (@film[built_at][i] - then.corner).times(ratios))).length()
      (largest, second) = (max(largest, moved), max(second, min(largest, moved)))
    }

    left = margin - max(@cutoff(frame) - @cutoff(built_at), 0.0)
    if is_interrupted or largest + second > left - (1.0 - squeeze) * (@cutoff(frame) + left) {
      (built_at, pairs) = (frame, @pairs(frame, margin))
      total += @build_time(pairs)
    }

    total += use_time(pairs)
  }

  total
}

pub fn World.best_fixed_cost(self) -> F64 {
  least_cost(@settings, 121, margin => @run_fixed(margin))
}

// Returns the tuner's cost as a multiple of the best fixed margin's, by default and with
// `may_rebuild_early`.
pub fn World.overspend(self) -> (F64, F64) {
  var plain = Tuner.new(@settings)
  var early = Tuner.new(Settings { ..@settings, may_rebuild_early: true })
  best = @best_fixed_cost()
  (@run(edit plain) / best, @run(edit early) / best)
}

// Returns the dearer of those two.
pub fn World.worst_overspend(self) -> F64 {
  (plain, early) = @overspend()
  max(plain, early)
}

// The same, where the best cost has to be one that was worked out by hand, in microseconds a frame.
pub fn World.overspend_on(self, best: F64) -> F64 {
  expect (@best_fixed_cost() / F64(frames - settling_frames)).is_near(best, 1.0)
  @worst_overspend()
}
