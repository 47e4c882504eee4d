fn timings(points: [(F64, F64)]) -> List<Timing> {
  points.map(((size, time)) => Timing { size, time })
}

test "a median goes by weight" {
  light = [Vote { value: 9.0, weight: 1.0 }, Vote { value: 1.0, weight: 1.0 }]
  expect median([light[0], light[1], Vote { value: 5.0, weight: 1.0 }]) == 5.0
  expect median([light[0], light[1], Vote { value: 20.0, weight: 3.0 }]) == 20.0
  expect median([]) is none
}

test "an exact line is found, and one wild timing doesn't move it" {
  var points = List.filled_by(8, i => (F64(10 * i + 10), F64(20 * i + 120)))
  points[each(0..8)].1 *= each(1.0, 0.0, 1e6)
  expect line(timings(points)) == Line { fixed: 100.0, slope: 2.0 }
}

test "with one size, all the time is put down to the list" {
  expect line(timings([(10.0, 30.0), (10.0, 30.0)])) == Line { fixed: 0.0, slope: 3.0 }
}

test "with empty lists, all the time is fixed" {
  expect line(timings([(0.0, 30.0)])) == Line { fixed: 30.0, slope: 0.0 }
}

test "nothing is fitted to no timings" { expect line([]) is none }

test "a larger list is never fitted as cheaper, and no cost as negative" (points: List<(u8, u32)>) {
  fitted = line(timings(points.map(((size, time)) => (F64(size), F64(time))))) else {
    expect points.is_empty()
    return
  }

  expect 0.0 <= fitted.slope < F64.infinity() and 0.0 <= fitted.fixed < F64.infinity()
}

test "a median that falls between two votes is the lower" { expect plain_median([9.0, 1.0]) == 1.0 }

test "sizes that are far apart decide the slope, against more that are close together" {
  near = [(100.0, 300.0), (101.0, 300.0), (102.0, 300.0), (103.0, 300.0)]
  expect line(timings(near + [(0.0, 100.0)])) is some(fitted) and 1.9 < fitted.slope <= 2.0
}

test "a line is never so steep that a typical list would cost more than it did" {
  points = [(10.0, 10.0), (11.0, 22.0), (12.0, 36.0)]
  expect line(timings(points)) == Line { fixed: 0.0, slope: 2.0 }
}

// These lie on one line, and go to either side of a size in turn.
fn probes(count: Int) -> List<Timing> {
  timings(List.filled_by(count, i => if i % 2 == 0 { (10.0, 120.0) } else { (12.0, 124.0) }))
}

fn slowed(all: [Timing], factor: F64) -> List<Timing> {
  all.map(timing => Timing { ..timing, time: timing.time * factor })
}

test "a slow spell is left out once two faster timings have followed it" {
  (before, spell) = (probes(each(0, 6)), slowed(probes(each(1, 3, 16)), each(1.3, 10.0)))
  expect without_slow_spells(before + spell + probes(2)) == before + probes(2)
}

test "one fast timing only hides the one before it" {
  wild = slowed(probes(1), 0.1)
  expect without_slow_spells(probes(6) + wild) == probes(5) + wild
}

test "of a spell that's still fading, only the latest timing is kept" {
  fading = timings([(10.0, 400.0), (11.0, 300.0), (13.0, 200.0), (16.0, 150.0)])
  expect without_slow_spells(fading) == fading[3..]
}

test "no timing of a steady machine is left out" (sizes: List<u8>, fixed: u16, slope: u8) {
  steady = timings(sizes.map(size => (F64(size), F64(fixed) + F64(slope) * F64(size))))
  expect without_slow_spells(steady) == steady
}

test "timings that rise as much as they fall are noisy, and are all kept" {
  noisy = timings(List.filled_by(24, i => (10.0, [100.0, 140.0, 80.0][i % 3])))
  expect without_slow_spells(noisy) == noisy
}
