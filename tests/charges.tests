// Which build each step is charged to.
import slack { Build, Position, Tuner }
import vectors { vec3 }
import ./helpers { on_line, usual }

const here: List<Position> = [vec3(0.0, 0.0, 0.0)]
const far: List<Position> = [vec3(9.0, 0.0, 0.0)]

test "a step is charged to the latest build, even while a rebuild is overdue" {
  var tuner = Tuner.new(usual)
  tuner.record_build(here, 1.0, 40, 9ms)
  tuner.record_step(1ms)
  expect tuner.check(far) is :rebuild(_, :moved)
  tuner.record_step(2ms)
  tuner.record_build(far, 2.0, 70, 12ms)
  tuner.record_step(4ms)
  expect tuner.ledger.recent == [
    Build {
      reason: :no_list,
      cutoff: 2.0,
      margin: 1.0,
      items: 1,
      list_size: 40,
      build_time: 9ms,
      steps: 2,
      step_time: 3ms,
    },
    Build {
      reason: :moved,
      cutoff: 2.0,
      margin: 2.0,
      items: 1,
      list_size: 70,
      build_time: 12ms,
      steps: 1,
      step_time: 4ms,
    },
  ]
}

test "a step that held two rebuilds is charged to the last one alone" {
  var tuner = Tuner.new(usual)
  tuner.record_build(here, 1.0, 100, 1ms)
  for x in [1.5, 3.0] {
    expect tuner.check(on_line([x])) == :rebuild(1.0, :moved)
    tuner.record_build(on_line([x]), 1.0, 100, 1ms)
  }

  expect tuner.check(on_line([3.5])) == :keep
  tuner.record_step(3ms)
  expect tuner.ledger.recent.map(build => build.steps) == [0, 0, 1]
  expect tuner.ledger.recent.map(build => build.step_time) == [0s, 0s, 3ms]
}

test "a step without a list is refused, and isn't charged" {
  var tuner = Tuner.new(usual)
  expect tuner.record_step(1ms) fails :no_list
  tuner.record_build(here, 1.0, 0, 1ms)
  expect tuner.record_build(here, 99.0, 0, 1ms) fails :margin_out_of_bounds
  expect tuner.record_step(1ms) fails :no_list
  expect tuner.ledger.steps == 0 and tuner.ledger.builds == 1
}

test "a time may be zero, but not negative" {
  var tuner = Tuner.new(usual)
  tuner.record_build(here, 1.0, 0, 0s)
  tuner.record_step(0s)
  expect tuner.record_step(-1us) fails :negative_time
  expect tuner.record_build(here, 1.0, 0, -1us) fails :negative_time
  expect tuner.ledger.steps == 1 and tuner.ledger.builds == 1
}

test "old builds are dropped, and their steps still count" {
  var tuner = Tuner.new(usual)
  for steps in 1..=30 {
    tuner.record_build(here, 1.0, 0, 1ms)
    for _ in 0..steps { tuner.record_step(1ms) }
  }

  ledger = tuner.ledger
  expect ledger.recent.map(build => build.steps) == List.filled_by(24, i => i + 7)
  expect ledger.builds == 30 and ledger.steps == 465 and ledger.earlier_steps == 21
}

test "an account holds its number of items, and the demand that its build met, if any" {
  var tuner = Tuner.new(usual)
  tuner.record_build(here, 1.0, 0, 1ms)
  tuner.record_build(here + far, 1.0, 0, 1ms)
  expect tuner.check(here + far + far) is :rebuild(_, :item_added)
  tuner.record_build(here + far + far, 1.0, 0, 1ms)
  expect tuner.check([]) is :rebuild(_, :item_removed)
  tuner.record_build([], 1.0, 0, 1ms)
  expect tuner.ledger.recent.map(build => build.items) == [1, 2, 3, 0]
  expect tuner.ledger.recent.map(build => build.reason)
    == [:no_list, none, :item_added, :item_removed]
}

// Returns the account of a list that took 2 ms to build, and whose steps took these times.
fn account(step_times: [Duration]) -> Build {
  var tuner = Tuner.new(usual)
  tuner.record_build(here, 1.0, 0, 2ms)
  for time in step_times { tuner.record_step(time) }
  tuner.ledger.recent[0]
}

test "a step that takes over ten times a build and a usual step is charged, and noted as paused" {
  expect account([1ms, 30ms]).paused_steps == 0
  build = account([1ms, 31ms, 1ms])
  expect build.steps == 3 and build.step_time == 33ms
  expect build.paused_steps == 1 and build.paused_time == 31ms
}

test "steps that are always or often slow aren't put down to pauses" {
  expect account([1h; 100]).paused_steps == 0
  interval = each(2, 3, 4)
  uneven = List.filled_by(100, step => if step % interval == 1 { 1s } else { 0s })
  expect account(uneven).paused_steps == 1
}

test "one tick of the clock isn't a pause, even if all other times were 0" {
  var tuner = Tuner.new(usual)
  tuner.record_build(here, 1.0, 0, 0s)
  for time in [0s, 0s, 1us] { tuner.record_step(time) }
  expect tuner.ledger.recent[0].paused_steps == 0
}
