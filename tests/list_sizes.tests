// Lists that don't grow by volume, and ones whose size changes for other reasons than the margin.
import ./worlds { World, gliding }

test "the advice goes by how the list really grows" {
  (growth, limit) = each((0, 1.1), (1, 1.05))
  (plain, early) = World { film: gliding(0.02), build_fixed: 300_000.0, growth }.overspend()
  expect plain <= limit and early <= limit
}

test "items that crowd together aren't taken for an effect of the margin" {
  (plain, early) =
    World { film: gliding(0.02), build_fixed: 300_000.0, density: :crowding }.overspend()
  expect plain <= 1.05 and early <= 1.05
}
