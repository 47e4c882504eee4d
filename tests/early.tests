// When a list that's still right is given up for a narrower one.
import slack { Position, Settings, Tuner }
import vectors { vec3 }
import ./helpers { on_line, usual_with_early_rebuilds }

const at_rest: List<Position> = [vec3(0.0, 0.0, 0.0)]

// Uses a wide list for 200 steps of 1 ms, and returns its age at each advice, which is ignored.
fn ages_at_advice(edit tuner: Tuner, build_time: Duration, steps_per_check: Int = 1) -> List<Int> {
  tuner.record_build(at_rest, 3.0, 1000, build_time)
  var ages = List<Int>()
  for age in 1..=200 {
    tuner.record_step(1ms)
    if age % steps_per_check == 0 and tuner.check(at_rest) is :rebuild(margin, reason) {
      expect margin == 2.0 and reason == :too_wide
      ages.push(age)
    }
  }

  ages
}

test "each list is reviewed when it's 16 steps old, and each time that its age doubles" {
  var tuner = Tuner.new(usual_with_early_rebuilds)
  for _ in 0..3 { expect ages_at_advice(edit tuner, 1ms) == [16, 32, 64, 128] }
}

test "a review goes by recorded steps, and not by moves" {
  var tuner = Tuner.new(usual_with_early_rebuilds), x = 0.0
  tuner.record_build(at_rest, 3.0, 1000, 1ms)
  for steps in 0..70 {
    for move in 0..4 {
      x += 1.0 / 4096.0
      is_review = move == 0 and steps is 16 | 32 | 64
      expected: slack.Advice = if is_review { :rebuild(2.0, :too_wide) } else { :keep }
      expect tuner.check(on_line([x])) == expected
    }

    tuner.record_step(4ms)
  }
}

test "a review that's missed comes at the next check" {
  var tuner = Tuner.new(usual_with_early_rebuilds)
  expect ages_at_advice(edit tuner, 1ms, steps_per_check: 10) == [20, 40, 80, 160]
}

test "there's no advice until the narrower list would have paid for its build" {
  // It's (4/5)^3 of the size, so it saves 0.488 ms a step. 64 steps pay for a build of 31.2 ms,
  // which took 61 ms for the wide list.
  var cheaper = Tuner.new(usual_with_early_rebuilds), dearer = Tuner.new(usual_with_early_rebuilds)
  expect ages_at_advice(edit cheaper, 60ms) == [64, 128]
  expect ages_at_advice(edit dearer, 62ms) == [128]
}

test "there's no advice if a narrower list would save nothing" {
  var narrowest = Tuner.new(Settings { ..usual_with_early_rebuilds, min_margin: 3.0 })
  expect ages_at_advice(edit narrowest, each(0s, 1ms)) == []
}

test "a lower cutoff isn't a reason for advice" {
  var tuner = Tuner.new(Settings { ..usual_with_early_rebuilds, min_margin: 3.0 })
  tuner.record_build(at_rest, 3.0, 1000, 1ms)
  tuner.set_cutoff(0.0)
  for _ in 0..200 {
    tuner.record_step(1ms)
    expect tuner.check(at_rest) == :keep
  }
}

test "there's no advice for a narrower margin whose list a higher cutoff would make longer" {
  // The list reaches 5. The next would have a margin of 2, and so would reach 4.5 or 5.5.
  (cutoff, expected) = each((2.5, slack.Advice.rebuild(2.0, :too_wide)), (3.5, :keep))
  var tuner = Tuner.new(usual_with_early_rebuilds)
  tuner.record_build(at_rest, 3.0, 1000, 1ms)
  tuner.set_cutoff(cutoff)
  for _ in 0..16 { tuner.record_step(1ms) }
  expect tuner.check(at_rest) == expected
}

test "there's no advice to give up a list for one that the items' swings would soon use up" {
  // The list's margin of 3 holds for good, and the next one, of 2, wouldn't last one swing.
  var tuner = Tuner.new(usual_with_early_rebuilds)
  tuner.record_build(at_rest, 3.0, 1000, 1s)
  for age in 1..=5000 {
    tuner.record_step(1ms)
    expect tuner.check([vec3(if age % 3 == 0 { 0.0 } else { 2.5 }, 0.0, 0.0)]) == :keep
  }
}

test "items that have moved far and come to rest get advice, and ones that take turns don't" {
  // At each step one item is 2.5 from where it started, so the movement since the build is steady.
  takes_turns = each(false, true)
  var tuner = Tuner.new(usual_with_early_rebuilds), ages = List<Int>()
  tuner.record_build(List.filled(3, at_rest[0]), 3.0, 1000, 1ms)
  for age in 1..=200 {
    tuner.record_step(1ms)
    var positions = List.filled(3, at_rest[0])
    positions[if takes_turns { age % 3 } else { 0 }].x = 2.5
    if tuner.check(positions) is :rebuild(_, _) { ages.push(age) }
  }

  if takes_turns { expect ages == [] } else { expect ages == [32, 64, 128] }
}
