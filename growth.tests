import ./tests/helpers { usual }

const probes = [0.9, 1.1, 0.9, 1.1, 0.9, 1.1, 0.9, 1.1, 0.9, 1.1, 0.9, 1.1]

// Builds lists with these margins, and returns the exponent that's learned for margins near one.
// `size` is given a list's margin and how many uses came before it. A wider list lasts longer.
fn learned(margins: [F64], near: F64, size: fn(F64, Int) -> F64) -> F64 {
  var growth = Growth.new(3), lists = List<UsedList>(), uses_before = 0
  for margin in margins {
    uses = (margin * 20.0).to_int() else panic("a margin is finite")
    list_size = (1e8 * size(margin, uses_before)).to_int() else panic("a size is finite")
    lists.push(UsedList {
      reason: :moved,
      cutoff: usual.cutoff,
      margin,
      items: 8,
      list_size,
      build_time: 0s,
      uses,
    })

    growth.observe(lists)
    uses_before += uses
  }

  growth.exponent(near, lists, usual.cutoff)
}

test "any exponent is learned, even while the density drifts" {
  (exponent, drift) = (each(0.0, 1.0, 2.5, 5.0), each(-0.01, 0.0, 0.01))
  found = learned(
    probes,
    1.0,
    (margin, uses_before) => (2.0 + margin).pow(exponent) * (drift * F64(uses_before)).exp(),
  )
  expect found.is_near(exponent, 1e-4)
}

test "`dimensions` serves until six lists with different margins have shown otherwise" {
  expect learned(probes[..5], 1.0, (_, _) => 1.0) == 3.0
  expect learned(probes[..6], 1.0, (_, _) => 1.0) == 0.0
  expect learned([1.0; 12], 1.0, (_, uses_before) => 1.0 + F64(uses_before)) == 3.0
}

test "a jump in density is never taken for growth, wherever it comes" {
  (count, at, factor) = (each(3..=12), 20 * each(0..12), each(0.1, 0.9, 10.0))
  found = learned(probes[..count], 1.0, (margin, uses_before) => {
    (2.0 + margin).powi(3) * (if uses_before < at { 1.0 } else { factor })
  })

  expect found.is_near(3.0, 1e-4)
}

test "a leap that made the list grow counts for the margins that it crossed, and not for others" {
  margins = [0.6, 1.0, 1.5, 1.0, 0.9, 1.0, 0.9, 1.0, 0.9, 1.0, 0.9, 1.0, 0.9, 1.0, 0.9]
  (near, exponent) = each((0.8, 0.0), (1.25, 3.0))
  expect learned(margins, near, (margin, _) => (2.0 + max(margin, 1.0)).powi(3))
    .is_near(exponent, 1e-4)
}

test "empty lists teach nothing, and a wider list is never expected to be smaller" {
  expect learned(probes, 1.0, (_, _) => 0.0) == 3.0
  expect learned(probes, 1.0, (margin, _) => 1.0 / margin) == 0.0
}

// Builds lists with these cutoffs and margins, whose size is `size` of their reach, and returns the
// exponent that's learned for a margin of 1 at this cutoff.
fn learned_at(cutoff: F64, reaches: [(F64, F64)], size: fn(F64) -> F64) -> F64 {
  var growth = Growth.new(3), lists = List<UsedList>()
  for (built_for, margin) in reaches {
    list_size = (1e8 * size(built_for + margin)).to_int() else panic("a size is finite")
    lists.push(UsedList {
      reason: :moved,
      cutoff: built_for,
      margin,
      items: 8,
      list_size,
      build_time: 0s,
      uses: 20,
    })

    growth.observe(lists)
  }

  growth.exponent(1.0, lists, cutoff)
}

test "each list's size is put down to its own cutoff" {
  (exponent, other) = (each(0.0, 1.0, 2.5), each(0.0, 1.9, 8.0))
  reaches = List.filled_by(12, i => (if i % 3 == 0 { other } else { 2.0 }, probes[i]))
  expect learned_at(2.0, reaches, reach => reach.pow(exponent)).is_near(exponent, 1e-4)
}

test "a leap counts for the reach that it crossed, whatever the cutoff is by now" {
  margins = [0.6, 1.0, 1.5, 1.0, 0.9, 1.0, 0.9, 1.0, 0.9, 1.0, 0.9, 1.0, 0.9, 1.0, 0.9]
  (cutoff, exponent) = each((0.5, 0.0), (1.8, 0.0), (2.25, 3.0))
  found = learned_at(cutoff, margins.map(margin => (2.0, margin)), reach => max(reach, 3.0).powi(3))
  expect found.is_near(exponent, 1e-4)
}
