// Makes generated calls in any order, beside a plain model of what the spec says.
import slack { Position, Reason, Region, Settings, Tuner }
import vectors { vec3 }

// Items are on a small grid, so that ties are common.
type Offset = Int where -3 <= it <= 3
type Move { item: u8, x: Offset, y: Offset }

// A box has a corner on the grid. Its side on x is a power of two, so that nothing is rounded.
type Doublings = Int where 0 <= it <= 2
type Report { x: Offset, y: Offset, doublings: Doublings, carries_items: Bool }

// A cutoff is in quarters. One below 0 is refused.
type Quarters = Int where -1 <= it <= 16

type Call =
  | move(Move)
  | add(Offset, Offset)
  | remove
  | replace(u8)
  | step(u32)
  | rest(u32)  // Enough steps for the list to be reviewed for an early rebuild.
  | box(Report)
  | cutoff(Quarters)
  | check
  | build(u16, u32)

type Model {
  positions: List<Position> = [],
  built_at: List<Position> = [],
  margin: F64,
  box: Region,
  built_in: Region,
  cutoff: F64,
  built_for: F64,
  demand: Reason? = :no_list,
  pairs: List<(Int, Int)> = [],

  // The time of each step, under the build that it belongs to.
  accounts: List<List<Duration>> = [],
}

const on_grid = Settings { cutoff: 1.0, min_margin: 0.5, max_margin: 4.0, dimensions: 2 }

fn offset(x: Offset, y: Offset) -> Position { vec3(F64(x) / 2.0, F64(y) / 2.0, 0.0) }

// Only x ever wraps.
fn distance(a: Position, b: Position, box: Region) -> F64 {
  var gap = (a - b).abs()
  while (gap.x - box.sides.x).abs() < gap.x { gap.x = (gap.x - box.sides.x).abs() }
  gap.length()
}

fn ratio(then: Region, now: Region) -> F64 {
  if now.sides.x.is_finite() { now.sides.x / then.sides.x } else { 1.0 }
}

fn carried(position: Position, then: Region, now: Region) -> Position {
  now.corner + (position - then.corner).times(vec3(ratio(then, now), 1.0, 1.0))
}

fn pairs_within(positions: [Position], reach: F64, box: Region) -> List<(Int, Int)> {
  var pairs = List<(Int, Int)>()
  for i in 0..positions.size {
    for j in 0..i {
      if distance(positions[i], positions[j], box) <= reach { pairs.push((i, j)) }
    }
  }

  pairs
}

fn Model.of(settings: Settings, margin: F64) -> Model {
  box = Region { corner: offset(0, 0), sides: settings.period }
  Model { margin, box, built_in: box, cutoff: settings.cutoff, built_for: settings.cutoff }
}

fn Model.new_demand(self) -> Reason? {
  if @positions.size > @built_at.size { return :item_added }
  if @positions.size < @built_at.size { return :item_removed }
  movements = List.filled_by(
    @positions.size,
    i => distance(carried(@built_at[i], @built_in, @box), @positions[i], @box),
  )
  moved = movements.sorted().last_items(2).sum()
  squeeze = min(ratio(@built_in, @box), 1.0)
  if moved > @margin { return :moved }
  if moved > @margin - (1.0 - squeeze) * (@cutoff + @margin) { return :box_shrank }

  // The box has carried a pair that was just too far apart to be listed to this far past the
  // cutoff.
  beyond = (squeeze * @built_for - @cutoff) + squeeze * @margin
  if @cutoff > @built_for and moved > beyond { :cutoff_raised } else { none }
}

fn Model.report(edit self, edit tuner: Tuner, report: Report) {
  var box = Region { corner: offset(report.x, report.y), sides: @box.sides }
  if box.sides.x.is_finite() { box.sides.x = F64(4 << report.doublings) }
  if report.carries_items {
    @positions = @positions.map(position => carried(position, @box, box))
  }

  tuner.record_box(box.corner, box.sides)
  @box = box
}

fn Model.call(edit self, edit tuner: Tuner, call: Call) {
  match call {
    :move(move) => if @positions.size > 0 {
      @positions[Int(move.item) % @positions.size] += offset(move.x, move.y)
    }
    :add(x, y) => @positions.push(offset(x, y).scale(2.0))
    :remove => _ = @positions.pop()
    :replace(item) => if @positions.size > 0 {
      @positions[Int(item) % @positions.size] = offset(0, 0)
      tuner.record_added_item()
      @demand = @demand else :item_added
    }
    :step(micros) => if edit @accounts.last() is some(account) {
      tuner.record_step(Int(micros) * 1us)
      account.push(Int(micros) * 1us)
    } else {
      expect tuner.record_step(Int(micros) * 1us) fails :no_list
    }
    :rest(micros) => for _ in 0..16 { @call(edit tuner, :step(micros)) }
    :box(report) => @report(edit tuner, report)
    :cutoff(quarters) => if quarters >= 0 {
      @cutoff = F64(quarters) / 4.0
      tuner.set_cutoff(@cutoff)
    } else {
      expect tuner.set_cutoff(F64(quarters) / 4.0) fails :cutoff
    }
    :check => @check(edit tuner)
    :build(size, micros) => {
      @margin = tuner.next_margin()
      tuner.record_build(@positions, @margin, size, Int(micros) * 1us)
      (@built_at, @built_in, @built_for) = (@positions, @box, @cutoff)
      @pairs = pairs_within(@positions, @cutoff + @margin, @box)
      @accounts.push([])
      expect tuner.ledger.recent.last()?.reason == @demand
      @demand = none
    }
  }
}

fn Model.check(edit self, edit tuner: Tuner) {
  @demand = @demand else @new_demand()
  advice = tuner.check(@positions)
  expect @demand
    == if advice is :rebuild(_, reason) and reason != :too_wide { some(reason) } else { none }
  if advice is :rebuild(margin, _) {
    expect 0.5 <= margin <= 4.0 and margin == tuner.next_margin()
  }

  if advice is :rebuild(margin, :too_wide) {
    expect tuner.settings.may_rebuild_early and margin < @margin
  }

  // This is the harm that the rule is there to prevent.
  if @demand is none {
    expect pairs_within(@positions, @cutoff, @box).all(pair => @pairs.has(pair))
  }
}

test "the tuner agrees with the model, and a kept list has every nearby pair" (calls: List<Call>) {
  period = Position { ..on_grid.period, x: each(F64.infinity(), 8.0) }
  var tuner = Tuner.new(Settings { ..on_grid, period, may_rebuild_early: each(false, true) })
  var model = Model.of(tuner.settings, tuner.margin)
  opening: List<Call> = [:step(1), :add(0, 0), :add(3, 0), :add(-2, 1), :build(1, 100)]
  for call in opening + calls {
    model.call(edit tuner, call)
    expect tuner.margin == model.margin and tuner.box == model.box and tuner.cutoff == model.cutoff
    expect tuner.ledger.steps == model.accounts.sum(account => account.size)
  }

  model.check(edit tuner)
  charged: List<(Int, Int)> =
    tuner.ledger.recent.map(build => (Int(build.steps), build.step_time.micros()))
  expected = model.accounts.map(times => (times.size, times.sum(time => time.micros())))
  expect charged == expected.last_items(24)
}

test "two items that close head-on are never missed, whatever their gap and speeds" {
  var model = Model.of(on_grid, 0.0), tuner = Tuner.new(on_grid)
  model.positions = [offset(0, 0), vec3(F64(each(8..40)) / 8.0, 0.0, 0.0)]
  model.call(edit tuner, :build(0, 100))
  (left, right) = (F64(each(0..4)) / 16.0, F64(each(1..4)) / 16.0)
  for _ in 0..80 {
    model.positions[0].x += left
    model.positions[1].x -= right
    model.check(edit tuner)
  }
}

test "extreme settings and reports give a margin within the bounds" {
  (min_margin, max_margin) = each((1e-150, 1e150), (1e-150, 1e-150), (1e150, 1e150))
  settings = Settings { cutoff: each(0.0, 1e150), min_margin, max_margin, may_rebuild_early: true }
  (size, time) = each((0, 0s), (0, 1h), (1 << 56, 0s), (1 << 56, 1us * (1 << 60)))
  far = each(0.0, 1e-200, 1e308)
  var tuner = Tuner.new(settings)
  for round in 0..2 {
    tuner.record_build([vec3(-far, 0.0, 0.0)], tuner.next_margin(), size >> round, time)
    for _ in 0..16 { tuner.record_step(time) }
    if tuner.check([vec3(far, 0.0, 0.0)]) is :rebuild(margin, _) {
      expect min_margin <= margin <= max_margin
    }
  }
}

test "extreme boxes give a margin within the bounds" {
  sides: List<F64> = [5e-324, 1e-150, 1.0, 1e308]
  (first, second, corner) = (sides[each(0..4)], sides[each(0..4)], each(0.0, 1e308))
  settings = Settings {
    ..on_grid,
    cutoff: each(0.0, 1e150),
    period: vec3(first, 1.0, 1.0),
    may_rebuild_early: true,
  }

  var tuner = Tuner.new(settings)
  for round in 0..4 {
    tuner.record_box(vec3(-corner, 0.0, 0.0), settings.period)
    tuner.record_build([offset(0, 0)], tuner.next_margin(), 100 + round, 1ms)
    tuner.record_box(vec3(corner, 0.0, 0.0), vec3(second, 1.0, 1.0))
    for _ in 0..2 {
      for _ in 0..16 { tuner.record_step(1ms) }
      if tuner.check([offset(0, 0)]) is :rebuild(margin, _) { expect 0.5 <= margin <= 4.0 }
    }
  }
}

test "extreme changes of cutoff give a margin within the bounds" {
  (min_margin, max_margin) = each((1e-150, 1e-150), (1e-150, 1e150), (0.5, 4.0))
  cutoffs = [each(0.0, 1.0, 1e150), each(0.0, 5e-324, 1e150)]
  size = each(0, 1 << 56)
  var tuner = Tuner.new(Settings { ..on_grid, min_margin, max_margin, may_rebuild_early: true })
  for round in 0..7 {
    tuner.record_build([offset(0, 0)], tuner.next_margin(), size >> round, 1ms)
    tuner.set_cutoff(cutoffs[round % 2])
    for _ in 0..16 { tuner.record_step(1ms) }
    if tuner.check([offset(0, 0)]) is :rebuild(margin, _) {
      expect min_margin <= margin <= max_margin
    }
  }
}
