// Made-up worlds with known costs, whose items really move, and the best fixed margin for each.
import math { tau }
import random
import slack { Position, Reason, Region, Settings, Tuner }
import vectors { vec3 }
import ./helpers { usual }

pub const items = 8

// A run has this many steps to settle in, and as many again that are counted.
const steps = 2000

// Where all the items are at each step.
pub type Film = List<List<Position>>

fn normal_vector(edit rng: random.Rng) -> Position {
  vec3(rng.normal(), rng.normal(), rng.normal())
}

fn uniform_vector(edit rng: random.Rng) -> Position { vec3(rng.float(), rng.float(), rng.float()) }

pub fn flying(speed: F64) -> Film {
  var rng = random.new(1)
  velocities = List.filled_by(items, _ => normal_vector(edit rng).scale(speed))
  List.filled_by(2 * steps, step => velocities.map(velocity => velocity.scale(F64(step))))
}

pub fn wandering(stride: F64) -> Film {
  var rng = random.new(1), places = List.filled(items, vec3(0.0, 0.0, 0.0)), film: Film = []
  for _ in 0..2 * steps {
    for edit place in places { place += normal_vector(edit rng).scale(stride) }
    film.push(places)
  }

  film
}

// This is like `wandering`, but is given by a formula, from a start that's above 0.
pub fn walking(start: Int) -> Film {
  var x = start, places = List.filled(3 * items, 0.0), film: Film = []
  for _ in 0..2 * steps {
    for edit place in places {
      x = 16_807 * x % 2_147_483_647
      place += 0.07 * (F64(x) / 2_147_483_647.0 - 0.5)
    }

    film.push(List.filled_by(items, i => vec3(places[3 * i], places[3 * i + 1], places[3 * i + 2])))
  }

  film
}

// Each item swings about a fixed place, as in a warm solid, with its own rate and phase on each
// axis. A swing takes about `cycle` steps.
pub fn vibrating(amplitude: F64, cycle: F64) -> Film {
  var rng = random.new(1), swings = List<(Position, Position)>()
  for _ in 0..items {
    rate = uniform_vector(edit rng).map(x => (0.5 + x) * tau / cycle)
    swings.push((rate, uniform_vector(edit rng).scale(tau)))
  }

  List.filled_by(2 * steps, step => swings.map(((rate, phase)) => {
    (rate.scale(F64(step)) + phase).map(angle => amplitude * angle.sin())
  }))
}

// Coordinate k is axis k % 3 of item k / 3.
fn by_coordinate(place: fn(F64, F64) -> F64) -> Film {
  List.filled_by(2 * steps, step => List.filled_by(items, item => {
    vec3(0.0, 1.0, 2.0).map(axis => place(F64(step), F64(3 * item) + axis))
  }))
}

// These two are like `vibrating` and `flying`, but are given by a formula.
pub fn swinging(amplitude: F64, cycle: F64) -> Film {
  by_coordinate((step, k) => amplitude * (tau * (0.5 + k / 24.0) * step / cycle + k * k).sin())
}

pub fn gliding(speed: F64) -> Film { by_coordinate((step, k) => speed * step * (k * k).sin()) }

// Shows `first` until this step, and then `second` from its beginning.
pub fn spliced(first: Film, at: Int, second: Film) -> Film {
  first[..at] + second[..second.size - at]
}

// The items move as in `first` until this step, and go on from there as in `second`.
pub fn followed_by(first: Film, at: Int, second: Film) -> Film {
  shifted =
    second.map(positions => List.filled_by(items, i => first[at][i] + positions[i] - second[0][i]))
  spliced(first, at, shifted)
}

pub fn first_few(film: Film, count: Int) -> Film { film.map(positions => copy positions[..count]) }

// The last item is there for so many steps, then away for as many, and so on.
pub fn coming_and_going(film: Film, stay: Int) -> Film {
  List.filled_by(film.size, step => copy film[step][..film[step].size - step / stay % 2])
}

// The positions are only brought up to date once in so many steps.
pub fn in_hops(film: Film, interval: Int) -> Film {
  List.filled_by(film.size, step => copy film[step - step % interval])
}

// The same, at these frames.
pub fn in_hops_at(film: Film, hops: Schedule) -> Film {
  var latest = 0
  List.filled_by(film.size, step => {
    if hops.has(step) { latest = step }
    copy film[latest]
  })
}

// Each item's position is brought up to date once in so many steps, and they take turns.
pub fn in_turns(film: Film, interval: Int) -> Film {
  List.filled_by(film.size, step => {
    List.filled_by(film[step].size, i => film[max(step - (step + i) % interval, 0)][i])
  })
}

// This is like `gliding` in turns, for any number of items.
pub fn hopping_in_turns(count: Int, hop: F64, interval: Int) -> Film {
  ways =
    List.filled_by(count, i => vec3(0.0, 1.0, 2.0).map(axis => (F64(3 * i) + axis).powi(2).sin()))
  List.filled_by(2 * steps, step => {
    List.filled_by(count, i => ways[i].scale(hop * F64((step + i) / interval)))
  })
}

pub fn resting() -> Film { gliding(0.0) }

// The box at each step.
pub type Boxes = List<Region>

// A box with sides of 100 around the origin, which are scaled at each step by these factors.
pub fn scaled_by(factors: fn(F64) -> Position) -> Boxes {
  List.filled_by(2 * steps, step => {
    scale = factors(F64(step))
    Region { corner: scale.scale(-50.0), sides: scale.scale(100.0) }
  })
}

pub fn swelling(share: F64, cycle: F64) -> Boxes {
  scaled_by(step => vec3(1.0, 1.0, 1.0).scale(1.0 + share * (tau * step / cycle).sin()))
}

// Returns the cutoff at each step.
pub fn cutoffs_by(cutoff: fn(F64) -> F64) -> List<F64> {
  List.filled_by(2 * steps, step => cutoff(F64(step)))
}

// How crowded the items are at each step, as a factor on the size of a list that's built then.
pub type Density = steady | crowding | thinning | doubling_at(Int) | breathing

fn Density.at(self, step: Int) -> F64 {
  match self {
    :steady => 1.0
    :crowding => 1.0 + F64(step) / 2000.0
    :thinning => 3.0 / (1.0 + F64(step) / 500.0)
    :doubling_at(start) => if step < start { 1.0 } else { 2.0 }
    :breathing => 1.0 + 0.5 * (F64(step) / 50.0).sin()
  }
}

// The frames of a film at which something happens, which may be at random. The first is always one.
pub type Schedule = once_in(Int) | about_once_in(Int)

fn Schedule.has(self, frame: Int) -> Bool {
  match self {
    :once_in(interval) => frame % interval == 0
    :about_once_in(interval) => {
      var rng = random.new(frame)
      frame == 0 or rng.below(interval) == 0
    }
  }
}

// Some steps in which the machine is slower by this factor, which may fade over them to 1.
pub data Spell { from: Int = 0, to: Int = 0, factor: F64 = 1.0, fades: Bool = false }

fn Spell.at(self, step: Int) -> F64 {
  if not (@from <= step < @to) { return 1.0 }
  if @fades { @factor.pow(F64(@to - step) / F64(@to - @from)) } else { @factor }
}

// Times are in microseconds.
pub data World {
  film: Film,
  build_fixed: F64 = 30_000.0,
  settings: Settings = usual,
  density: Density = :steady,

  // These are reported at each step, if there are any.
  boxes: Boxes = [],

  // These are set at each step, if there are any.
  cutoffs: List<F64> = [],

  // A list grows by this power of its reach, but only with a margin over `flat_below`.
  growth: Int = 3,
  flat_below: F64 = 0.0,

  // These are over before the steps that are counted.
  slow_steps: Spell = Spell {},
  slow_builds: Spell = Spell {},

  // The list is used at each frame. The uses before each of these frames are recorded as one step.
  recorded_steps: Schedule = :once_in(1),

  // The items mustn't move at other frames than these.
  checks: Schedule = :once_in(1),

  // At these frames, a new item takes an old one's index and its place.
  arrivals: Schedule? = none,
}

// Puts the items in a row inside these boxes, which scale both their places and their own motion.
pub fn in_boxes(motion: Film, boxes: Boxes) -> World {
  places = by_coordinate((_, k) => 4.0 * k - 46.0)[0]
  film = List.filled_by(motion.size, step => List.filled_by(motion[step].size, i => {
    (places[i] + motion[step][i]).times(boxes[step].sides.scale(0.01))
  }))

  World { film, boxes, settings: Settings { ..usual, period: vec3(100.0, 100.0, 100.0) } }
}

// A flow in open space takes the items and the corner along x.
pub fn in_flow(motion: Film, speed: F64) -> World {
  open = in_boxes(motion, scaled_by(_ => vec3(1.0, 1.0, 1.0)))
  boxes = List.filled_by(motion.size, step => {
    Region { corner: vec3(speed * F64(step), 0.0, 0.0), sides: usual.period }
  })

  film = List.filled_by(motion.size, step => open.film[step].map(at => at + boxes[step].corner))
  World { film, boxes }
}

fn World.crowding(self, step: Int) -> F64 {
  sides = @boxes.get(step)?.sides else usual.period
  @density.at(step) * if sides.is_finite() { 1e6 / (sides.x * sides.y * sides.z) } else { 1.0 }
}

fn World.has_arrival(self, step: Int) -> Bool { @arrivals is some(frames) and frames.has(step) }

fn World.cutoff(self, step: Int) -> F64 { @cutoffs.get(step) else usual.cutoff }

fn World.pairs(self, step: Int, margin: F64) -> F64 {
  reach = @cutoff(step) + max(margin, @flat_below)
  10_000.0 * @crowding(step) * (reach / usual.cutoff).powi(@growth)
}

fn step_time(pairs: F64) -> F64 { 2000.0 + pairs }
fn World.build_time(self, pairs: F64) -> F64 { @build_fixed + 4.0 * pairs }
fn whole(amount: F64) -> Int { amount.round().to_int() else panic("an amount is finite") }

fn World.report(self, edit tuner: Tuner, step: Int) {
  if @boxes.get(step) is some(box) { tuner.record_box(box.corner, box.sides) }
  if @cutoffs.get(step) is some(cutoff) { tuner.set_cutoff(cutoff) }
}

pub fn World.build(self, edit tuner: Tuner, step: Int, margin: F64) {
  pairs = @pairs(step, margin)
  @report(edit tuner, step)
  time = @build_time(pairs) * @slow_builds.at(step)
  tuner.record_build(@film[step], margin, whole(pairs), 1us * whole(time))
}

fn pairs_in_use(tuner: Tuner) -> F64 {
  F64(tuner.ledger.recent[tuner.ledger.recent.size - 1].list_size)
}

// Returns the cost of the steps that are counted.
pub fn World.run(self, edit tuner: Tuner) -> F64 { @follow_advice(edit tuner).0 }

// Returns the reason for each rebuild in a run.
pub fn World.reasons(self, edit tuner: Tuner) -> List<Reason> { @follow_advice(edit tuner).1 }

fn World.follow_advice(self, edit tuner: Tuner) -> (F64, List<Reason>) {
  var total = 0.0, unrecorded = 0.0, reasons = List<Reason>()
  for step, positions in @film {
    if step == steps { total = 0.0 }
    @report(edit tuner, step)
    if @has_arrival(step) { tuner.record_added_item() }
    if @checks.has(step) and tuner.check(positions) is :rebuild(margin, reason) {
      reasons.push(reason)
      @build(edit tuner, step, margin)
      total += @build_time(pairs_in_use(tuner))
    }

    total += step_time(pairs_in_use(tuner))
    unrecorded += step_time(pairs_in_use(tuner)) * @slow_steps.at(step)
    if @recorded_steps.has(step + 1) {
      tuner.record_step(1us * whole(replace(edit unrecorded, 0.0)))
    }
  }

  (total, reasons)
}

// This applies the rule for rebuilding by itself, so that the yardstick owes nothing to the
// package.
fn World.run_fixed(self, margin: F64) -> F64 {
  still = Region { corner: vec3(0.0, 0.0, 0.0), sides: usual.period }
  var built_at = 0, pairs = @pairs(0, margin), total = 0.0
  for step, positions in @film {
    if step == steps { total = 0.0 }
    (then, now) = (@boxes.get(built_at) else still, @boxes.get(step) else still)
    ratios = if now.sides.is_finite() { now.sides.over(then.sides) } else { vec3(1.0, 1.0, 1.0) }
    squeeze = min(min(ratios.x, ratios.y), min(ratios.z, 1.0))
    is_interrupted = @has_arrival(step) or positions.size != @film[built_at].size
    var largest = 0.0, second = 0.0
    for i, position in positions.first_items(@film[built_at].size) {
      moved = (position - (now.corner + (@film[built_at][i] - then.corner).times(ratios))).length()
      (largest, second) = (max(largest, moved), max(second, min(largest, moved)))
    }

    left = margin - max(@cutoff(step) - @cutoff(built_at), 0.0)
    if is_interrupted or largest + second > left - (1.0 - squeeze) * (@cutoff(step) + left) {
      (built_at, pairs) = (step, @pairs(step, margin))
      total += @build_time(pairs)
    }

    total += step_time(pairs)
  }

  total
}

pub fn World.best_fixed_cost(self) -> F64 {
  Settings { min_margin, max_margin, .. } = @settings
  margins = List.filled_by(121, i => min_margin * (max_margin / min_margin).pow(F64(i) / 120.0))
  margins.map(margin => @run_fixed(margin)).min() else panic("there are 121")
}

// Returns the tuner's cost as a multiple of the best fixed margin's, by default and with
// `may_rebuild_early`.
pub fn World.overspend(self) -> (F64, F64) {
  var plain = Tuner.new(@settings)
  var early = Tuner.new(Settings { ..@settings, may_rebuild_early: true })
  best = @best_fixed_cost()
  (@run(edit plain) / best, @run(edit early) / best)
}

// Returns the dearer of those two.
pub fn World.worst_overspend(self) -> F64 {
  (plain, early) = @overspend()
  max(plain, early)
}

// The same, where the best cost has to be one that was worked out by hand, in microseconds a step.
pub fn World.overspend_on(self, best: F64) -> F64 {
  expect (@best_fixed_cost() / F64(steps)).is_near(best, 1.0)
  @worst_overspend()
}
