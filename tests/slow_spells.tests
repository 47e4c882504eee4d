// The advice after the machine has been slow for a while.
import ./films { formula_flight, formula_swings, formula_walk }
import ./worlds { Spell, World }

fn World.slowed(self, spell: Spell) -> World {
  World { ..self, slow_uses: spell, slow_builds: spell }
}

test "after a start that's ten times as slow, it comes within 10%" {
  spell = Spell { to: 100, factor: 10.0 }
  expect World { film: formula_walk(1) }.slowed(spell).overspend_on(24_703.0) <= 1.1
  for start in 2..=10 {
    expect World { film: formula_walk(start) }.slowed(spell).worst_overspend() <= 1.1
  }
}

test "it comes within 10% after any slow spell, whenever it came and however it ended" {
  set_time_limit(120s)
  (from, to) = each((0, 100), (0, 400), (1000, 1700))
  spell = Spell { from, to, factor: each(2.0, 10.0, 100.0), fades: each(false, true) }
  world = World {
    film: each(formula_walk(3), formula_flight(0.02)),
    build_fixed: each(30_000.0, 300_000.0),
  }

  expect world.slowed(spell).worst_overspend() <= 1.1
}

test "it comes within 10% after a spell that only slowed the steps, or only the builds" {
  spell = Spell { to: each(100, 400), factor: 10.0 }
  (slow_uses, slow_builds) = each((spell, Spell {}), (Spell {}, spell))
  expect World { film: formula_walk(each(1..=3)), slow_uses, slow_builds }.worst_overspend() <= 1.1
}

test "items that vibrate come within 15% after a slow start" {
  world = World { film: formula_swings(0.15, 10.0), build_fixed: each(30_000.0, 300_000.0) }
  expect world.slowed(Spell { to: each(25, 400), factor: 10.0 }).worst_overspend() <= 1.15
}
