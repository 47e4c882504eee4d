# slack
Says when a cached list of nearby pairs has to be rebuilt, and which margin to build it with.

Particle simulations and proximity alerts list the pairs within `cutoff + margin`, so that they
needn't search at every step (a Verlet list, whose margin is its "skin"). A wide margin slows each
step, and a narrow one forces frequent rebuilds. You keep the list, and report positions, list sizes
and timings. The package tracks movement, fits both costs, and steers toward the cheapest margin.

## Using it
Add this folder to your program with `stet add DIR local/slack`.

```stet
import local/slack { Position, Settings, Tuner }
import vectors { vec3 }

const cutoff = 1.0

// Your own search goes here.
fn pairs_within(positions: [Position], reach: F64) -> List<(Int, Int)> {
  var pairs = List<(Int, Int)>()
  for i in 0..positions.size {
    for j in 0..i {
      if (positions[i] - positions[j]).length() <= reach { pairs.push((i, j)) }
    }
  }

  pairs
}

fn main() {
  var tuner = Tuner.new(Settings { cutoff, min_margin: 0.05, max_margin: 2.0 })
  var positions = List.filled_by(500, i => vec3(F64(i), 0.0, 0.0))
  var pairs = List<(Int, Int)>(), alerts = 0
  for _ in 0..1000 {
    for i in 0..positions.size by 2 { positions[i].x += 1.0 / 64.0 }

    if tuner.check(positions) is :rebuild(margin, _) {
      start = Clock.monotonic()
      pairs = pairs_within(positions, cutoff + margin)
      tuner.record_build(positions, margin, pairs.size, Clock.monotonic() - start)
    }

    start = Clock.monotonic()
    alerts += pairs.count(((i, j)) => (positions[i] - positions[j]).length() <= cutoff)
    tuner.record_step(Clock.monotonic() - start)
  }

  Console.print("{alerts} alerts, {tuner.ledger.builds} builds, margin {tuner.margin.to_fixed(2)}")
}
```

| Call | What it does |
|-|-|
| `check(positions)` | Returns `:keep` or `:rebuild(margin, reason)`. Call it after the items move, and before you use the list. |
| `record_build(positions, margin, list_size, elapsed)` | Starts a new list. You may rebuild whenever you like, with any margin within the bounds. |
| `record_step(elapsed)` | Charges a step to the latest build. Record every step, and leave out the time of a rebuild. |
| `record_added_item()` | Demands a rebuild. `check` notices a change in the number of items, so you only need this when a new item takes an old one's index. |
| `next_margin()` | Returns the margin to use for a rebuild of your own. |
| `margin`, `ledger` | The margin in use, and the counts of builds and steps, with the accounts of the last 24 builds. |

A call fails for a position that isn't finite, a negative time, a margin outside the bounds, or a
step with no list.

| Setting | What it is |
|-|-|
| `cutoff` | The distance within which a pair matters. |
| `min_margin`, `max_margin` | The bounds. The lower one has to be above 0. |
| `dimensions` | 3 by default. For a plane, say 2 and leave `z` at 0. |
| `period` | The sides of a fixed box that wraps around, if you measure pairs by the nearest image. An infinite side doesn't wrap, which is the default. |
| `may_rebuild_early` | Lets `check` also advise a rebuild, for the reason `:too_wide`, when a narrower list would pay for itself. Turn it on if your items may come to rest. |

demo/ runs 4,000 drones with seven fixed margins and a tuned one. Build it with
`stet build demo/main.stet -o tmp/demo`, and run `tmp/demo`. In one run, the fixed margins took from
470 to 2,556 ms, and the tuned one took 466.

## How it chooses
The time of a step and of a build are each fitted as a line in the list's size, by medians, so that a
pause doesn't mislead it. A list's size is scaled by volume, and its lifetime comes from how movement
has grown with the steps, whether items go straight or wander. It aims for the margin with the lowest
step time plus share of a build, and strays 10% to either side to keep the fits informed.

`check` takes one pass over the positions, at about 2 ns an item, and choosing a margin takes about
20 µs. Times are counted in microseconds, so steps and builds much shorter than that can't be tuned.

## What's proved
- A rebuild is demanded exactly when the two largest movements together exceed the margin, the
  number of items has changed, you recorded an added item, there's no list, or an earlier demand
  hasn't been met. Movements are worked out in F64, so a sum within rounding of the margin may fall
  on either side.
- `check` says to rebuild whenever there's a demand, and otherwise says to keep the list, unless you
  set `may_rebuild_early`.
- Only a recorded build changes the margin. That margin, and any that's advised, is within the bounds.
- Each accepted step adds one step and its time to the latest build, and changes no other build's
  count or time. The steps of all builds, with those that have left the ledger, add up to the steps
  that were accepted.
- `check`, `record_build` and `record_step` fail only for the reasons above.

## What's only tested
- A kept list has every pair within the cutoff, which is compared with a search of all pairs.
- In a box that wraps, the distance formula finds the nearest image.
- Which settings are refused.
- The tuning. In made-up worlds with known costs, it settles within 3% of the best fixed margin's
  cost, and within 5% if timings are 20% off and include long pauses.
