// Items that vibrate in place, for which a margin that's just wide enough may last for good.
import ./worlds { World, gliding, spliced, swinging }

test "items that swing in place aren't rebuilt for ever" {
  (amplitude, cycle, build_fixed) = each(
    (0.15, 10.0, 30_000.0),
    (0.1, 40.0, 30_000.0),
    (0.3, 10.0, 30_000.0),
    (0.3, 40.0, 300_000.0),
  )

  (plain, early) = World { film: swinging(amplitude, cycle), build_fixed }.overspend()
  expect plain <= 1.15 and early <= 1.15
}

test "slow swings keep a narrow margin that's often used up, since that's cheaper" {
  (plain, early) = World { film: swinging(0.15, 200.0) }.overspend()
  expect plain <= 1.03 and early <= 1.03
}

test "the advice follows items that stop swinging and fly off" {
  (plain, early) = World { film: spliced(swinging(0.15, 10.0), 1000, gliding(0.002)) }.overspend()
  expect plain <= 1.05 and early <= 1.05
}
