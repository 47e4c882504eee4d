// A run in which the items keep their places in a box, except for one that drifts. It costs little
// but the checks, so slow/speed.sh uses it to compare their speed.

import slack { Position, Settings, Tuner }
import vectors { vec3 }

pub type Kind = swinging | flow | fixed

pub data Run { kind: Kind, items: Size, steps: Size }

// Reads a run from the program's arguments.
pub fn Run.given() -> Run {
  words = Env.args()
  Run {
    kind: Kind.from_name("{words[0]}") else panic("the first argument is a kind of run"),
    items: words[1].to_int() else panic("the second is the number of items"),
    steps: words[2].to_int() else panic("the third is the number of steps"),
  }
}

pub inline fn Run.tuner(self) -> Tuner {
  Tuner.new(Settings { cutoff: 2.0, min_margin: 0.02, max_margin: 4.0, period: @period() })
}

inline fn Run.period(self) -> Position {
  side = if @kind == :flow { F64.infinity() } else { 100.0 }
  vec3(side, side, side)
}

pub fn Run.places(self) -> List<Position> {
  List.filled_by(@items, i => vec3(F64(i % 47), F64(i % 43), F64(i % 41)))
}

// Puts the items where they are in this step, and reports the box if it's one that changes.
pub inline fn Run.move(
  self,
  step: Int,
  places: [Position],
  edit positions: [Position],
  edit tuner: Tuner,
) {
  require positions.size == places.size

  scale = if @kind == :swinging { 1.0 - 0.000001 * F64(step % 997) } else { 1.0 }
  corner = vec3(if @kind == :flow { 0.01 * F64(step) } else { 0.0 }, 0.0, 0.0)
  for i in 0..places.size { positions[i] = corner + places[i] * scale }
  positions[0].x += 0.0001 * F64(step)
  if @kind != :fixed { tuner.record_box(corner, @period() * scale) }
}

// Each call of this is another place that the program checks from.
pub inline fn follow_advice(edit tuner: Tuner, positions: [Position]) {
  if tuner.check(positions) is :rebuild(margin, _) {
    tuner.record_build(positions, margin, 1000, 30ms)
  }
}

// Plays the run in one loop that checks from one place, as README.md's example does.
pub inline fn Run.play(self) -> Text {
  places = @places()
  var tuner = @tuner(), positions = copy places
  for step in 0..@steps {
    @move(step, places, edit positions, edit tuner)
    follow_advice(edit tuner, positions)
    tuner.record_step(2ms)
  }

  summary(tuner)
}

pub inline fn summary(tuner: Tuner) -> Text {
  "{tuner.ledger.builds} builds, margin {tuner.margin}"
}
