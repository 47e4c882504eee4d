// Makes generated calls in any order, beside a plain model of what the spec says.
import slack { Position, Settings, Tuner }
import vectors { vec3 }

// Items are on a small grid, so that ties are common.
type Offset = Int where -3 <= it <= 3
type Move { item: u8, x: Offset, y: Offset }

type Call =
  | move(Move)
  | add(Offset, Offset)
  | remove
  | replace(u8)
  | step(u32)
  | rest(u32)  // Enough steps for the list to be reviewed for an early rebuild.
  | check
  | build(u16, u32)

type Model {
  positions: List<Position> = [],
  built_at: List<Position> = [],
  margin: F64,
  is_due: Bool = true,
  pairs: List<(Int, Int)> = [],

  // The time of each step, under the build that it belongs to.
  accounts: List<List<Duration>> = [],
}

const cutoff = 1.0
const usual = Settings { cutoff, min_margin: 0.5, max_margin: 4.0, dimensions: 2 }

fn offset(x: Offset, y: Offset) -> Position { vec3(F64(x) / 2.0, F64(y) / 2.0, 0.0) }

fn pairs_within(positions: [Position], reach: F64) -> List<(Int, Int)> {
  var pairs = List<(Int, Int)>()
  for i in 0..positions.size {
    for j in 0..i {
      if (positions[i] - positions[j]).length() <= reach { pairs.push((i, j)) }
    }
  }

  pairs
}

fn Model.has_outgrown_list(self) -> Bool {
  if @positions.size != @built_at.size { return true }
  movements = List.filled_by(@positions.size, i => (@positions[i] - @built_at[i]).length())
  movements.sorted().last_items(2).sum() > @margin
}

fn Model.call(edit self, edit tuner: Tuner, call: Call) {
  match call {
    :move(move) => if @positions.size > 0 {
      @positions[Int(move.item) % @positions.size] += offset(move.x, move.y)
    }
    :add(x, y) => @positions.push(offset(x, y).scale(2.0))
    :remove => _ = @positions.pop()
    :replace(item) => if @positions.size > 0 {
      @positions[Int(item) % @positions.size] = offset(0, 0)
      tuner.record_added_item()
      @is_due = true
    }
    :step(micros) => if edit @accounts.last() is some(account) {
      tuner.record_step(Int(micros) * 1us)
      account.push(Int(micros) * 1us)
    } else {
      expect tuner.record_step(Int(micros) * 1us) fails :no_list
    }
    :rest(micros) => for _ in 0..16 { @call(edit tuner, :step(micros)) }
    :check => @check(edit tuner)
    :build(size, micros) => {
      @margin = tuner.next_margin()
      tuner.record_build(@positions, @margin, size, Int(micros) * 1us)
      @built_at = @positions
      @pairs = pairs_within(@positions, cutoff + @margin)
      @accounts.push([])
      @is_due = false
    }
  }
}

fn Model.check(edit self, edit tuner: Tuner) {
  @is_due = @is_due or @has_outgrown_list()
  advice = tuner.check(@positions)
  expect @is_due == (advice is :rebuild(_, reason) and reason != :too_wide)
  if advice is :rebuild(margin, _) {
    expect 0.5 <= margin <= 4.0 and margin == tuner.next_margin()
  }

  if advice is :rebuild(margin, :too_wide) {
    expect tuner.settings.may_rebuild_early and margin < @margin
  }

  // This is the harm that the rule is there to prevent.
  if not @is_due {
    expect pairs_within(@positions, cutoff).all(pair => @pairs.has(pair))
  }
}

test "the tuner agrees with the model, and a kept list has every nearby pair" (calls: List<Call>) {
  var tuner = Tuner.new(Settings { ..usual, may_rebuild_early: each(false, true) })
  var model = Model { margin: tuner.margin }
  opening: List<Call> = [:step(1), :add(0, 0), :add(3, 0), :add(-2, 1), :build(1, 100)]
  for call in opening + calls {
    model.call(edit tuner, call)
    expect tuner.margin == model.margin
    expect tuner.ledger.steps == model.accounts.sum(account => account.size)
  }

  model.check(edit tuner)
  charged: List<(Int, Int)> =
    tuner.ledger.recent.map(build => (Int(build.steps), build.step_time.micros()))
  expected = model.accounts.map(times => (times.size, times.sum(time => time.micros())))
  expect charged == expected.last_items(24)
}

test "two items that close head-on are never missed, whatever their gap and speeds" {
  var model = Model { margin: 0.0 }, tuner = Tuner.new(usual)
  model.positions = [offset(0, 0), vec3(F64(each(8..40)) / 8.0, 0.0, 0.0)]
  model.call(edit tuner, :build(0, 100))
  (left, right) = (F64(each(0..4)) / 16.0, F64(each(1..4)) / 16.0)
  for _ in 0..80 {
    model.positions[0].x += left
    model.positions[1].x -= right
    model.check(edit tuner)
  }
}

test "extreme settings and reports give a margin within the bounds" {
  (min_margin, max_margin) = each((1e-150, 1e150), (1e-150, 1e-150), (1e150, 1e150))
  settings = Settings { cutoff: each(0.0, 1e150), min_margin, max_margin, may_rebuild_early: true }
  (size, time) = each((0, 0s), (0, 1h), (1 << 56, 0s), (1 << 56, 1us * (1 << 60)))
  far = each(0.0, 1e-200, 1e308)
  var tuner = Tuner.new(settings)
  for round in 0..2 {
    tuner.record_build([vec3(-far, 0.0, 0.0)], tuner.next_margin(), size >> round, time)
    for _ in 0..16 { tuner.record_step(time) }
    if tuner.check([vec3(far, 0.0, 0.0)]) is :rebuild(margin, _) {
      expect min_margin <= margin <= max_margin
    }
  }
}
