// Keeps a real list of pairs for a crowd of items, and compares it at every step with a search of
// all pairs. This reaches what the proof in pairs.stet leaves out: positions that have left the
// box, and lists that are built as the tuner advises.
import random
import slack { Period, Position, Reason, Region, Settings, Tuner }
import vectors { vec3 }
import ./helpers { endless, on_each_axis, uniform_vector }

const cutoff = 1.0
const for_crowds = Settings { cutoff, min_margin: 0.05, max_margin: 1.0 }

// Tries each image on each axis, and shares no formula with the package.
fn separation(a: Position, b: Position, period: Period) -> F64 {
  vec3(nearest(b.x - a.x, period.x), nearest(b.y - a.y, period.y), nearest(b.z - a.z, period.z))
    .length()
}

fn nearest(offset: F64, side: F64) -> F64 {
  var shortest = offset.abs()
  while (shortest - side).abs() < shortest { shortest = (shortest - side).abs() }
  shortest
}

fn pairs_within(positions: [Position], reach: F64, period: Period) -> List<(Int, Int)> {
  var pairs = List<(Int, Int)>()
  for i in 0..positions.size {
    for j in 0..i {
      if separation(positions[i], positions[j], period) <= reach { pairs.push((i, j)) }
    }
  }

  pairs
}

// How a caller reports an item in a box that wraps.
type Reporting = inside_box | never_wrapped | any_image

fn Reporting.of(self, position: Position, period: Period, edit rng: random.Rng) -> Position {
  sides = period.map(side => if side == endless { 0.0 } else { side })
  match self {
    :inside_box => position - sides.times(position.over(period).map(F64.floor))
    :never_wrapped => position
    :any_image => position + sides.map(side => side * F64(rng.between(-3, 3)))
  }
}

// Items that fly straight, from anywhere in a cube of this side.
data Crowd { rng: random.Rng, places: List<Position>, velocities: List<Position> }

fn Crowd.new(seed: Int, count: Size, side: F64, speed: F64) -> Crowd {
  var rng = random.new(seed)
  places = List.filled_by(count, _ => uniform_vector(edit rng).scale(side))
  velocities = List.filled_by(count, _ => uniform_vector(edit rng).map(x => (x - 0.5) * speed))
  Crowd { rng, places, velocities }
}

fn Crowd.fly(edit self, time: F64 = 1.0) {
  for i, velocity in @velocities { @places[i] += velocity.scale(time) }
}

// Returns the positions in a box whose sides are the period's times this scale.
fn Crowd.report(
  edit self,
  reporting: Reporting,
  period: Period,
  scale: Position,
) -> List<Position> {
  @places.map(place => reporting.of(place.times(scale), period.times(scale), edit @rng))
}

// What a caller reports at one step. It needn't report a box or a cutoff that never changes.
data Report { positions: List<Position>, box: Region? = none, cutoff: F64? = none }

const steps = 160

// Keeps a list as the tuner advises, and expects it to have every nearby pair at every step.
// Returns the reason for each rebuild that was advised.
fn keep_list(edit tuner: Tuner, obeys_early: Bool, report_at: fn(Int) -> Report) -> List<Reason> {
  var listed = List<(Int, Int)>(), reasons = List<Reason>(), found = 0
  for step in 0..steps {
    report = report_at(step)
    if report.box is some(box) { tuner.record_box(box.corner, box.sides) }
    if report.cutoff is some(changed) { tuner.set_cutoff(changed) }
    (sides, alert) = (report.box?.sides else tuner.settings.period, report.cutoff else cutoff)
    if tuner.check(report.positions) is :rebuild(margin, reason) {
      reasons.push(reason)
      if reason != :too_wide or obeys_early {
        listed = pairs_within(report.positions, alert + margin, sides)
        tuner.record_build(report.positions, margin, listed.size + 10, 8ms * (listed.size + 10))
      }
    }

    near = pairs_within(report.positions, alert, sides)
    expect near.all(pair => listed.has(pair))
    found += near.size
    tuner.record_step(1ms * (listed.size + 10))
  }

  // The run only shows something if there were pairs to miss, and most checks kept the list.
  expect found > 0 and tuner.ledger.builds < steps / 2
  reasons
}

fn any_period() -> Period {
  each(on_each_axis(endless), vec3(3.0, 3.5, 4.0), vec3(endless, 3.0, 1.5))
}

// The crowd creeps at first, so that its list is too wide, and then flies.
test "a crowd's kept list has every nearby pair, in open space and in a box that wraps" {
  (period, reporting) = (any_period(), each(Reporting.all))
  (may_rebuild_early, obeys_early) = each((false, false), (true, false), (true, true))
  var tuner = Tuner.new(Settings { ..for_crowds, period, may_rebuild_early })
  var crowd = Crowd.new(each(0..3), 10, side: 3.0, speed: 0.125)
  reasons = keep_list(edit tuner, obeys_early, step => {
    crowd.fly(if step < 80 { 0.01 } else { 0.5 })
    Report { positions: crowd.report(reporting, period, on_each_axis(1.0)) }
  })

  // Lists were both kept and used up, and there was early advice to take or ignore.
  expect 5 <= reasons.count(reason => reason == :moved) <= 40
  expect reasons.has(:too_wide) == may_rebuild_early
}

// The box drifts and its sides swing, each at its own rate. It carries the crowd, which also flies.
test "a crowd's kept list has every nearby pair, however the box moves, grows and shrinks" {
  (period, reporting) = (any_period(), each(Reporting.all))
  var tuner = Tuner.new(Settings { ..for_crowds, period })
  var crowd = Crowd.new(each(0..3), 12, side: 3.0, speed: each(0.0, 0.02))
  rates = vec3(0.05, 0.08, 0.11).times(period.map(side => if side == endless { 0.0 } else { 1.0 }))
  _ = keep_list(edit tuner, obeys_early: false, step => {
    crowd.fly()
    scale = rates.map(rate => 1.0 + 0.4 * (rate * F64(step)).sin())
    box = Region { corner: vec3(0.3, -2.0, 0.01).scale(F64(step)), sides: period.times(scale) }
    Report { positions: crowd.report(reporting, period, scale).map(at => box.corner + at), box }
  })

  // Shrinking ended some lists, wherever there's a side to shrink.
  expect tuner.ledger.recent.any(build => build.reason == :box_shrank) == (period.y != endless)
}

// The cutoff swings, or jumps about at random, while the crowd flies in a box that may swell.
test "a crowd's kept list has every pair within the cutoff in force, however that changes" {
  (period, reporting) = (vec3(4.0, 4.5, 5.0), each(Reporting.all))
  (swell, is_jumpy) = (each(0.0, 0.2), each(false, true))
  var tuner = Tuner.new(Settings { ..for_crowds, period })
  var crowd = Crowd.new(each(0..3), 12, side: 4.0, speed: each(0.0, 0.02))
  _ = keep_list(edit tuner, obeys_early: false, step => {
    crowd.fly()
    scale = on_each_axis(1.0 + swell * (0.08 * F64(step)).sin())
    positions = crowd.report(reporting, period, scale)
    swing = 1.0 + (0.05 * F64(step)).sin()
    Report {
      positions,
      box: Region { corner: on_each_axis(0.0), sides: period.times(scale) },
      cutoff: if is_jumpy and step > 0 { 2.0 * crowd.rng.float() } else { swing },
    }
  })

  // A higher cutoff ended some lists.
  expect tuner.ledger.recent.any(build => build.reason == :cutoff_raised)
}

test "two items that close across the edge of a shrinking box are never missed, on any axis" {
  axis = each(vec3(1.0, 0.0, 0.0), vec3(0.0, 1.0, 0.0), vec3(0.0, 0.0, 1.0))
  (gap, speed) = (F64(each(128..144)) / 64.0, each(0.0, 0.002, 0.02))
  var tuner = Tuner.new(Settings { ..for_crowds, period: vec3(8.0, 8.0, 8.0) }), is_listed = false
  for step in 0..200 {
    scale = 0.995.powi(step)
    sides = vec3(8.0, 8.0, 8.0) + axis.scale(8.0 * scale - 8.0)
    positions = [7.5, gap - 0.5 - speed * F64(step)].map(x => axis.scale(x * scale))
    tuner.record_box(vec3(0.0, 0.0, 0.0), sides)
    if tuner.check(positions) is :rebuild(_, _) {
      is_listed = separation(positions[0], positions[1], sides) <= cutoff + 1.0
      tuner.record_build(positions, 1.0, Int(is_listed), 1ms)
    }

    expect is_listed or separation(positions[0], positions[1], sides) > cutoff
  }

  expect 2 <= tuner.ledger.builds <= 6
}

test "two items that close head-on across the edge of the box are never missed, on any axis" {
  period = vec3(6.0, 7.0, 8.0)
  axis = each(vec3(1.0, 0.0, 0.0), vec3(0.0, 1.0, 0.0), vec3(0.0, 0.0, 1.0))
  (reporting, gap) = (each(Reporting.all), F64(each(16..24)) / 8.0)
  var rng = random.new(0), tuner = Tuner.new(Settings { ..for_crowds, period })
  var is_listed = false
  for step in 0..40 {
    along = [F64(step) / 16.0 - 0.25, gap - 0.25 - F64(step) / 32.0]
    positions = along.map(x => reporting.of(axis.scale(x), period, edit rng))
    if tuner.check(positions) is :rebuild(_, _) {
      is_listed = separation(positions[0], positions[1], period) <= cutoff + 1.0
      tuner.record_build(positions, 1.0, Int(is_listed), 1ms)
    }

    expect is_listed or separation(positions[0], positions[1], period) > cutoff
  }

  // They close by 3/32 a step, so a list serves 11 steps.
  expect tuner.ledger.builds == 4
}

// This is why the proof allows for rounding. In F64, 1.8 - 0.6 is just over 1.2.
test "a pair that's within rounding of the list's reach needs the allowance that README.md gives" {
  built_at: List<Position> = [vec3(0.6, 0.0, 0.0), vec3(1.8, 0.0, 0.0)]
  now: List<Position> = [vec3(0.6, 0.0, 0.0), vec3(1.6, 0.0, 0.0)]
  var tuner = Tuner.new(for_crowds)
  tuner.record_build(built_at, 0.2, 0, 1ms)
  expect tuner.check(now) == :keep and pairs_within(now, cutoff, for_crowds.period) == [(1, 0)]

  reach = cutoff + 0.2
  expect pairs_within(built_at, reach, for_crowds.period) == []
  expect pairs_within(built_at, reach + (1e-11 * reach + 1e-20), for_crowds.period) == [(1, 0)]
}
