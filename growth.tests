import ./tests/helpers { whole }

const probes = [0.9, 1.1, 0.9, 1.1, 0.9, 1.1, 0.9, 1.1, 0.9, 1.1, 0.9, 1.1]

// These go up to 1.5 and back, and then stay near 1.
const leaps = [0.6, 1.0, 1.5, 1.0, 0.9, 1.0, 0.9, 1.0, 0.9, 1.0, 0.9, 1.0, 0.9, 1.0, 0.9]

// Builds lists with these margins, which take the cutoffs of `built_for` in turn. Returns the
// exponent that's learned for margins `near` one, at the `cutoff` in force. `size` is given a
// list's reach and how many uses came before it. A wider list lasts longer.
fn learned(
  margins: [F64],
  size: fn(F64, Int) -> F64,
  near: F64 = 1.0,
  built_for: [F64] = [2.0],
  cutoff: F64 = 2.0,
) -> F64 {
  var growth = Growth.new(3), lists = List<UsedList>()
  for i, margin in margins {
    (own_cutoff, age) = (built_for[i % built_for.size], lists.sum(list => Int(list.uses)))
    lists.push(UsedList {
      reason: :moved,
      cutoff: own_cutoff,
      margin,
      items: 8,
      list_size: whole(1e8 * size(own_cutoff + margin, age)),
      build_time: 0s,
      uses: whole(margin * 20.0),
    })

    growth.observe(lists)
  }

  growth.exponent(near, lists, cutoff)
}

test "any exponent is learned, even while the density drifts" {
  (exponent, drift) = (each(0.0, 1.0, 2.5, 5.0), each(-0.01, 0.0, 0.01))
  found = learned(probes, (reach, age) => reach.pow(exponent) * (drift * F64(age)).exp())
  expect found.is_near(exponent, 1e-4)
}

test "`dimensions` serves until six lists with different margins have shown otherwise" {
  expect learned(probes[..5], (_, _) => 1.0) == 3.0
  expect learned(probes[..6], (_, _) => 1.0) == 0.0
  expect learned([1.0; 12], (_, age) => 1.0 + F64(age)) == 3.0
}

test "a jump in density is never taken for growth, wherever it comes" {
  (count, at, factor) = (each(3..=12), 20 * each(0..12), each(0.1, 0.9, 10.0))
  found = learned(probes[..count], (reach, age) => {
    reach.powi(3) * (if age < at { 1.0 } else { factor })
  })

  expect found.is_near(3.0, 1e-4)
}

test "a leap that made the list grow counts for the margins that it crossed, and not for others" {
  (near, exponent) = each((0.8, 0.0), (1.25, 3.0))
  expect learned(leaps, (reach, _) => max(reach, 3.0).powi(3), near).is_near(exponent, 1e-4)
}

test "empty lists teach nothing, and a wider list is never expected to be smaller" {
  expect learned(probes, (_, _) => 0.0) == 3.0
  expect learned(probes, (reach, _) => 1.0 / (reach - 2.0)) == 0.0
}

test "each list's size is put down to its own cutoff" {
  (exponent, other) = (each(0.0, 1.0, 2.5), each(0.0, 1.9, 8.0))
  found = learned(probes, (reach, _) => reach.pow(exponent), built_for: [other, 2.0, 2.0])
  expect found.is_near(exponent, 1e-4)
}

test "a leap counts for the reach that it crossed, whatever the cutoff is by now" {
  (cutoff, exponent) = each((0.5, 0.0), (1.8, 0.0), (2.25, 3.0))
  found = learned(leaps, (reach, _) => max(reach, 3.0).powi(3), cutoff: cutoff)
  expect found.is_near(exponent, 1e-4)
}
