// Lists that don't grow by volume, and ones whose size changes for other reasons than the margin.
import slack { Settings }
import ./films { formula_flight, formula_swings, random_flight }
import ./helpers { usual }
import ./worlds { Density, World }

test "the advice goes by how the list really grows" {
  (growth, limit) = each((0, 1.1), (1, 1.05))
  world = World { film: formula_flight(0.02), build_fixed: 300_000.0, growth }
  expect world.worst_overspend() <= limit
}

test "items that crowd together aren't taken for an effect of the margin" {
  world = World { film: formula_flight(0.02), build_fixed: 300_000.0, density: :crowding }
  expect world.worst_overspend() <= 1.05
}

test "it comes within 5% however the list grows, whatever `dimensions` says, as the density changes" {
  set_time_limit(120s)
  world = World {
    film: formula_flight(each(0.02, 0.06)),
    build_fixed: each(30_000.0, 300_000.0),
    settings: Settings { ..usual, dimensions: each(1, 3) },
    density: each(Density.steady, :crowding, :thinning, :doubling_at(2500)),
    growth: each(0..=3),
  }

  expect world.worst_overspend() <= 1.05
}

test "a change of density doesn't mislead it, whenever it comes" {
  density = each(Density.doubling_at(each(10, 25, 60, 2100)), :breathing)
  expect World { film: random_flight(each(0.005, 0.02)), density }.worst_overspend() <= 1.03
}

test "a list that only begins to grow at some margin isn't expected to stay small beyond it" {
  world = World {
    film: formula_flight(each(0.005, 0.02)),
    build_fixed: each(30_000.0, 300_000.0),
    flat_below: 1.0,
  }

  expect world.worst_overspend() <= 1.15
}

test "it comes within 15% for items that swing and whose list doesn't grow by volume" {
  film = formula_swings(each(0.1, 0.3), each(10.0, 200.0))
  expect World { film, growth: each(0..=2) }.worst_overspend() <= 1.15
}
