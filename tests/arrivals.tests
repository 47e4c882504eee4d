// The advice when new items keep demanding rebuilds.
import ./films {
  Schedule, coming_and_going, formula_flight, formula_swings, formula_walk, hopping_in_turns,
  random_walk,
}
import ./worlds { World }

test "items that wander, with regular arrivals, come within 10%" {
  (interval, best) = each((5, 88_768.0), (2, 187_322.0), (10, 57_012.0))
  world = World {
    film: formula_walk(1),
    build_fixed: 300_000.0,
    arrivals: Schedule.once_in(interval),
  }

  expect world.overspend_on(best) <= 1.1
}

fn any_arrivals() -> Schedule {
  each(:once_in(each(1, 2, 3, 5, 10, 50)), :about_once_in(each(3, 20)))
}

test "items that fly or wander come within 10%, however often others arrive" {
  set_time_limit(120s)
  world = World {
    film: each(formula_walk(2), random_walk(0.02), random_walk(0.005), formula_flight(0.02)),
    build_fixed: each(30_000.0, 300_000.0),
    arrivals: any_arrivals(),
  }

  expect world.worst_overspend() <= 1.1
}

test "items that vibrate or move in turns come within 20%, however often others arrive" {
  set_time_limit(120s)
  world = World {
    film: each(formula_swings(0.15, 10.0), formula_swings(0.1, 40.0), hopping_in_turns(8, 0.1, 5)),
    build_fixed: each(30_000.0, 300_000.0),
    arrivals: any_arrivals(),
  }

  expect world.worst_overspend() <= 1.2
}

test "items that wander come within 10% when others arrive within a step of several moves" {
  world = World { film: formula_walk(1), build_fixed: 300_000.0, recorded_steps: :once_in(10) }
  expect World { ..world, arrivals: Schedule.once_in(each(2, 5, 25)) }.worst_overspend() <= 1.1
}

test "an item that comes and goes at each build isn't taken for an effect of the margin" {
  expect World { film: coming_and_going(formula_flight(0.005), 5) }.worst_overspend() <= 1.1
}

test "items that fly or wander come within 15%, however often one comes and goes" {
  set_time_limit(120s)
  motion = each(formula_flight(0.005), formula_flight(0.02), formula_walk(3), random_walk(0.02))
  film = coming_and_going(motion, each(1, 2, 5, 20))
  expect World { film, build_fixed: each(30_000.0, 300_000.0) }.worst_overspend() <= 1.15
}
