// Made-up motion. Items fly, walk or swing, and each of those comes in two kinds. A `random_` film
// is drawn from a fixed seed. A `formula_` film can be written out in a ticket, and run elsewhere.
import math { tau }
import random
import slack { Position }
import vectors { vec3 }
import ./helpers { uniform_vector }

pub const items = 8
pub const frames = 4000

// Where all the items are at each frame.
pub type Film = List<List<Position>>

fn normal_vector(edit rng: random.Rng) -> Position {
  vec3(rng.normal(), rng.normal(), rng.normal())
}

pub fn random_flight(speed: F64) -> Film {
  var rng = random.new(1)
  velocities = List.filled_by(items, _ => normal_vector(edit rng).scale(speed))
  List.filled_by(frames, frame => velocities.map(velocity => velocity.scale(F64(frame))))
}

pub fn random_walk(stride: F64) -> Film {
  var rng = random.new(1), places = List.filled(items, vec3(0.0, 0.0, 0.0)), film: Film = []
  for _ in 0..frames {
    for edit place in places { place += normal_vector(edit rng).scale(stride) }
    film.push(places)
  }

  film
}

// The start has to be above 0.
pub fn formula_walk(start: Int) -> Film {
  var x = start, places = List.filled(3 * items, 0.0), film: Film = []
  for _ in 0..frames {
    for edit place in places {
      x = 16_807 * x % 2_147_483_647
      place += 0.07 * (F64(x) / 2_147_483_647.0 - 0.5)
    }

    film.push(List.filled_by(items, i => vec3(places[3 * i], places[3 * i + 1], places[3 * i + 2])))
  }

  film
}

// Each item swings about a fixed place, as in a warm solid, with its own rate and phase on each
// axis. A swing takes about `cycle` frames.
pub fn random_swings(amplitude: F64, cycle: F64) -> Film {
  var rng = random.new(1), swings = List<(Position, Position)>()
  for _ in 0..items {
    rate = uniform_vector(edit rng).map(x => (0.5 + x) * tau / cycle)
    swings.push((rate, uniform_vector(edit rng).scale(tau)))
  }

  List.filled_by(frames, frame => swings.map(((rate, phase)) => {
    (rate.scale(F64(frame)) + phase).map(angle => amplitude * angle.sin())
  }))
}

// Coordinate k is axis k % 3 of item k / 3.
pub fn by_coordinate(place: fn(F64, F64) -> F64) -> Film {
  List.filled_by(frames, frame => List.filled_by(items, item => {
    vec3(0.0, 1.0, 2.0).map(axis => place(F64(frame), F64(3 * item) + axis))
  }))
}

pub fn formula_swings(amplitude: F64, cycle: F64) -> Film {
  by_coordinate((frame, k) => amplitude * (tau * (0.5 + k / 24.0) * frame / cycle + k * k).sin())
}

pub fn formula_flight(speed: F64) -> Film {
  by_coordinate((frame, k) => speed * frame * (k * k).sin())
}

// Shows `first` until this frame, and then `second` from its beginning.
pub fn spliced(first: Film, at: Int, second: Film) -> Film {
  first[..at] + second[..second.size - at]
}

// The items move as in `first` until this frame, and go on from there as in `second`.
pub fn followed_by(first: Film, at: Int, second: Film) -> Film {
  shifted =
    second.map(positions => List.filled_by(items, i => first[at][i] + positions[i] - second[0][i]))
  spliced(first, at, shifted)
}

pub fn first_few(film: Film, count: Int) -> Film { film.map(positions => copy positions[..count]) }

// The last item is there for so many frames, then away for as many, and so on.
pub fn coming_and_going(film: Film, stay: Int) -> Film {
  List.filled_by(film.size, frame => copy film[frame][..film[frame].size - frame / stay % 2])
}

// The positions are only brought up to date once in so many frames.
pub fn in_hops(film: Film, interval: Int) -> Film {
  List.filled_by(film.size, frame => copy film[frame - frame % interval])
}

// The same, at these frames.
pub fn in_hops_at(film: Film, hops: Schedule) -> Film {
  var latest = 0
  List.filled_by(film.size, frame => {
    if hops.has(frame) { latest = frame }
    copy film[latest]
  })
}

// Each item's position is brought up to date once in so many frames, and they take turns.
pub fn in_turns(film: Film, interval: Int) -> Film {
  List.filled_by(film.size, frame => {
    List.filled_by(film[frame].size, i => film[max(frame - (frame + i) % interval, 0)][i])
  })
}

// This is like `formula_flight` in turns, for any number of items.
pub fn hopping_in_turns(count: Int, hop: F64, interval: Int) -> Film {
  ways =
    List.filled_by(count, i => vec3(0.0, 1.0, 2.0).map(axis => (F64(3 * i) + axis).powi(2).sin()))
  List.filled_by(frames, frame => {
    List.filled_by(count, i => ways[i].scale(hop * F64((frame + i) / interval)))
  })
}

pub fn resting() -> Film { formula_flight(0.0) }

// The frames of a film at which something happens, which may be at random. The first is always one.
pub type Schedule = once_in(Int) | about_once_in(Int)

pub fn Schedule.has(self, frame: Int) -> Bool {
  match self {
    :once_in(interval) => frame % interval == 0
    :about_once_in(interval) => {
      var rng = random.new(frame)
      frame == 0 or rng.below(interval) == 0
    }
  }
}
