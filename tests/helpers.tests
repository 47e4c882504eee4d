// Settings and small helpers that many tests share.
import random
import slack { Position, Reason, Settings, Tuner }
import vectors { vec3 }

// A test that needs other settings names them for how they differ from these.
pub const usual = Settings { cutoff: 2.0, min_margin: 0.02, max_margin: 4.0 }
pub const usual_with_early_rebuilds = Settings { ..usual, may_rebuild_early: true }
pub const usual_in_cube = Settings { ..usual, period: on_each_axis(16.0) }

// The side of a box on an axis that doesn't wrap.
pub const endless = F64.infinity()

pub fn on_each_axis(x: F64) -> Position { vec3(x, x, x) }

pub fn on_line(xs: [F64]) -> List<Position> { xs.map(x => vec3(x, 0.0, 0.0)) }

pub fn uniform_vector(edit rng: random.Rng) -> Position {
  vec3(rng.float(), rng.float(), rng.float())
}

// Checks these positions, and returns the reason if the advice is to rebuild.
pub fn demand_at(edit tuner: Tuner, positions: [Position]) -> Reason? {
  if tuner.check(positions) is :rebuild(_, reason) { reason } else { none }
}

pub fn whole(amount: F64) -> Int { amount.round().to_int() else panic("an amount is finite") }

// Tries this many margins, evenly spread by ratio from one bound to the other.
pub fn least_cost(settings: Settings, count: Int, cost: fn(F64) -> F64) -> F64 {
  Settings { min_margin, max_margin, .. } = settings
  costs = List.filled_by(count, i => {
    cost(min_margin * (max_margin / min_margin).pow(F64(i) / F64(count - 1)))
  })

  costs.min() else panic("some margins are tried")
}
