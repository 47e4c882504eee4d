// The advice after the machine has been slow for a while.
import ./worlds { Spell, World, walking }

fn World.slowed(self, spell: Spell) -> World {
  World { ..self, slow_steps: spell, slow_builds: spell }
}

test "after a start that's ten times as slow, it comes within 10%" {
  spell = Spell { to: 100, factor: 10.0 }
  expect World { film: walking(1) }.slowed(spell).overspend_on(24_703.0) <= 1.1
  for start in 2..=10 {
    expect World { film: walking(start) }.slowed(spell).worst_overspend() <= 1.1
  }
}
