# slack
Says when a cached list of nearby pairs has to be rebuilt, and which margin to build it with.

Particle simulations and proximity alerts list the pairs within `cutoff + margin`, so that they
needn't search at every step (a Verlet list, whose margin is its "skin"). A wide margin slows each
step, and a narrow one forces frequent rebuilds. You keep the list, and report positions, list sizes
and timings. The package tracks movement, fits both costs, and steers toward the cheapest margin.

## Using it
Add this folder to your program with `stet add DIR local/slack`.

```stet
import local/slack { Position, Settings, Tuner }
import vectors { vec3 }

const cutoff = 1.0

// Your own search goes here.
fn pairs_within(positions: [Position], reach: F64) -> List<(Int, Int)> {
  var pairs = List<(Int, Int)>()
  for i in 0..positions.size {
    for j in 0..i {
      if (positions[i] - positions[j]).length() <= reach { pairs.push((i, j)) }
    }
  }

  pairs
}

fn main() {
  var tuner = Tuner.new(Settings { cutoff, min_margin: 0.05, max_margin: 2.0 })
  var positions = List.filled_by(500, i => vec3(F64(i), 0.0, 0.0))
  var pairs = List<(Int, Int)>(), alerts = 0
  for _ in 0..1000 {
    for i in 0..positions.size by 2 { positions[i].x += 1.0 / 64.0 }

    if tuner.check(positions) is :rebuild(margin, _) {
      start = Clock.monotonic()
      pairs = pairs_within(positions, cutoff + margin)
      tuner.record_build(positions, margin, pairs.size, Clock.monotonic() - start)
    }

    start = Clock.monotonic()
    alerts += pairs.count(((i, j)) => (positions[i] - positions[j]).length() <= cutoff)
    tuner.record_step(Clock.monotonic() - start)
  }

  Console.print("{alerts} alerts, {tuner.ledger.builds} builds, margin {tuner.margin.to_fixed(2)}")
}
```

| Call | What it does |
|-|-|
| `check(positions)` | Returns `:keep` or `:rebuild(margin, reason)`. Call it after the items move, and before you use the list. |
| `record_build(positions, margin, list_size, elapsed)` | Starts a new list. You may rebuild whenever you like, with any margin within the bounds. |
| `record_step(elapsed)` | Charges a step to the latest build. Record every step, which may hold several moves (see below). Leave out the time of a rebuild, and of work that doesn't use the list, such as writing output. |
| `record_box(corner, sides)` | Reports a box that has moved or changed size. See below. |
| `set_cutoff(cutoff)` | Changes the cutoff, at once. See below. |
| `record_added_item()` | Demands a rebuild. `check` notices a change in the number of items, so you only need this when a new item takes an old one's index. |
| `next_margin()` | Returns the margin to use for a rebuild of your own. |
| `margin`, `cutoff`, `box`, `ledger` | The margin in use, the cutoff and the box in force, and the counts of builds and steps, with the accounts of the last 24 builds. |

A call fails for a position that isn't finite, a negative time, a margin outside the bounds, or a
step with no list. A box is refused if its corner isn't finite, a side isn't positive, or it changes
which axes wrap. A cutoff that isn't from 0 to 1e150 is refused with `BadSetting.cutoff`, as it is
in the settings.

| Setting | What it is |
|-|-|
| `cutoff` | The distance within which a pair matters, until you set another. |
| `min_margin`, `max_margin` | The bounds. The lower one has to be above 0. |
| `dimensions` | 3 by default. For a plane, say 2 and leave `z` at 0. It says how a list grows, until your list sizes show otherwise. |
| `period` | The sides of a box that wraps around, if you measure pairs by the nearest image. An infinite side doesn't wrap, which is the default. Until you report a box, it has these sides and its corner is at 0. |
| `may_rebuild_early` | Lets `check` also advise a rebuild, for the reason `:too_wide`, when a narrower list would pay for itself. Turn it on if your items may come to rest, hardly move, or vibrate within a margin that's too wide. |

demo/ runs 4,000 drones with seven fixed margins and a tuned one. Build it with
`stet build demo/main.stet -o tmp/demo`, and run `tmp/demo`. In one run, the fixed margins took from
470 to 2,556 ms, and the tuned one took 466.

## Mixing checks and steps
Check after every move, even if you mean to rebuild anyway, and record the time of every use of the
list. Beyond that, the two calls needn't come in turn.

- **A step may hold several moves,** as with substeps, and their number may vary. Check after each,
  and record the step with the time of all its uses, less any rebuilds. It's charged to the latest
  build alone, so other builds may have no steps in `ledger`. But the tuning takes the list to be
  used once for each move, and shares the time out among the lists that the step used.
- **Several steps may pass between checks,** if the items don't move in them. Record each.
- **Another check in the same step changes no advice,** if nothing has moved since the last.

Your reports don't say how often you used the list, so the rule is one use for each move that a check
sees, and at least one for each step. A check sees a move if the sum of the two largest movements, or
what a shrinking box uses up, has changed. So it overlooks a substep in which only other items moved,
and it counts too many uses if you check after moving only some items, without using the list. The
tables below give what that costs.

## A box that moves or changes size
Report the box's lowest corner and its sides whenever they change, before the next check or build.
At constant pressure, you scale the items with the box:

```stet
var side = 100.0
var tuner = Tuner.new(Settings { cutoff, min_margin, max_margin, period: vec3(side, side, side) })
for _ in 0..steps {
  factor = barostat()  // This is your own, as is `advance`.
  side *= factor
  for edit position in positions { position = position.scale(factor) }
  advance(edit positions)

  tuner.record_box(vec3(0.0, 0.0, 0.0), vec3(side, side, side))
  // Check, rebuild if you're told to, and record the step, as above.
}
```

An axis that doesn't wrap keeps its infinite side, and there the corner is any point that travels
with your items. So a flow in open space uses up no margin:

```stet
var corner = vec3(0.0, 0.0, 0.0)
var tuner = Tuner.new(Settings { cutoff, min_margin, max_margin })
for _ in 0..steps {
  corner += flow
  for edit position in positions { position += flow }
  advance(edit positions)

  tuner.record_box(corner, tuner.box.sides)
  // Check, rebuild if you're told to, and record the step, as above.
}
```

An axis's ratio is its side now over its side at the build, or 1 if it doesn't wrap. The squeeze is
the smallest ratio, but at most 1.

    carried to = corner now + (position at the build - corner at the build) * ratio
    room       = margin - (1 - squeeze) * (cutoff + margin)

An item's movement is its distance from where it's carried to, so one that you leave behind has
moved. A rebuild is demanded once the two largest movements together exceed the room, or the room is
below 0. The reason is `:moved` if they exceed the margin itself, and otherwise `:box_shrank`.

## A cutoff that changes
Call `set_cutoff`, and check before you use the list again. Build each list with `tuner.cutoff`,
which is the one in force. `tuner.settings.cutoff` stays the one you started with.

**Don't raise the cutoff between a search and its `record_build`.** The list would be taken to reach
farther than it does, and could miss pairs without warning. Any other time is fine.

```stet
for _ in 0..steps {
  advance(edit positions)
  tuner.set_cutoff(alert_distance())  // This is your own.

  if tuner.check(positions) is :rebuild(margin, _) {
    start = Clock.monotonic()
    pairs = pairs_within(positions, tuner.cutoff + margin)
    tuner.record_build(positions, margin, pairs.size, Clock.monotonic() - start)
  }

  // Use the pairs that are within tuner.cutoff, and record the step, as above.
}
```

The call raises no demand, clears none, and changes no margin and no account. The tuning goes on from
what it has learned.

**A higher cutoff uses up margin,** since your list reaches no farther than when it was built. You
keep the list while what's left has room for the movements:

    left = margin - (cutoff now - cutoff at the build), or the margin if the cutoff is no higher
    room = left - (1 - squeeze) * (cutoff now + left)

If only the rise makes the room too small, `check` demands a rebuild for the reason `:cutoff_raised`.

**A lower cutoff saves nothing until the next build,** and adds nothing to the margin. If your list is
never used up, it's up to you to rebuild it to gain from a lower cutoff, even with
`may_rebuild_early`. Use `tuner.next_margin()` for that build.

## How it chooses
The time of a step and of a build are each fitted as a line in the list's size, by medians, and
steps that include a long pause are left out. So are the timings of a slow spell, once later lists
have been faster by more than their sizes and the noise explain. A list's lifetime comes from how
movement has grown with the steps, whether items go straight, wander or move in hops. It aims for the
margin with the lowest step time plus share of a build, and strays 10% to either side to keep the
fits informed.

Movement grows by stairs if items take turns, or if you only check now and then. For a margin that
eight stairs or fewer use up, the lifetime is kept close to the mean of those seen from recent
starts. Where arrivals keep ending lists, the margin allows for the fastest of the recent lists, so
that few are used up just before an arrival.

In a box that has shrunk, the movement that it learns from is the margin that would have had just
enough room. So shrinking counts as movement does, and being carried doesn't count. A rise of the
cutoff counts too, for the list that was in use, so a cutoff that keeps rising is given room.

A list's size is scaled by `dimensions` until six lists or more have shown another growth. Each size
is compared with those of the lists before and after it, so that items which crowd together or thin
out aren't taken for an effect of the margin. Each is put down to the cutoff that it was built with,
and scaled from there to the one in force.

Movement is also followed across rebuilds, which shows when it levels off, as it does for items that
vibrate. If a margin that lasts is then the cheaper choice, the advice widens by a few percent at
each rebuild until a list does last. It comes from below because a list that's never used up is kept.

The tuner keeps two copies of the positions. `check` takes two passes over them, at about 2.5 ns an
item in all, or 4 ns in a box that has changed. Choosing a margin takes about 20 µs.
Times are counted in microseconds, so steps and builds much shorter than that can't be tuned.

## How well it tunes
These figures come from made-up worlds with known costs. They're tested, and not proved.

| The case | Cost over the best fixed margin's |
|-|-|
| Items go straight or wander | Within 3% |
| They go straight, with timings that are 20% off and include long pauses | Within 5% |
| They go straight or wander, after a spell in which the machine was 2 to 100 times as slow | Within 10% |
| They go straight or wander, but only move once in 2 to 10 steps | Within 20% |
| They go straight or wander, with 2 to 50 moves to a step | Within 5% |
| They go straight, wander or vibrate, and move and are checked once in 2 to 50 steps | Within 20% |
| They move in turns of 2 to 40 steps, and each step moves some. A step may hold ten such moves | Within 20% |
| They go straight or wander, and another arrives once in 1 to 50 steps, regularly or at random | Within 10% |
| They go straight or wander, and one comes and goes | Within 15% |
| They vibrate about fixed places, with swings of 5 to 200 steps | Within 15% |
| They vibrate, after a slow start or with 2 to 50 moves to a step | Within 15% |
| They vibrate or move in turns, and others keep arriving | Within 20% |
| They vibrate, and then fly off | Within 5% |
| They go straight, and the list grows by length, area, volume or not at all, while they may crowd together or thin out | Within 5% |
| They go straight, and the list only begins to grow at some margin | Within 15% |
| They go straight or wander, in a box whose sides swing by 1% every 20 to 2,000 steps | Within 5% |
| They vibrate in such a box | Within 15% |
| They're only carried by a box that's steadily stretched, or go straight within a flow | Within 5% |
| They go straight or wander, and the cutoff has risen or fallen once | Within 5% |
| They vibrate, and it has risen once | Within 15% |
| They rest, go straight or wander, and it rises steadily | Within 5% |
| They go straight, and it swings by 1% every 20 to 2,000 steps | Within 5% |

Those are for a run that has settled, which takes several builds, and dozens if items vibrate.

**Without `may_rebuild_early`, a list that's never used up is kept for good,** however wide it is,
since nothing demands a rebuild. That can be the first margin, if items hardly move or vibrate
within it, or one that's left from wider movement. It can cost twice as much as the best, or more.
With the setting on, vibrating items settle within 15% from there too, and it adds at most 2% in the
tests of other swings in a fixed box. A list that's too wide is given up in the same way in a flow,
and in a box whose sides swing by 1%.

**A list is also kept after the crowd has thinned out,** even with `may_rebuild_early`, since only a
build shows that a new one would be shorter. With a fifth as many pairs, that cost four times as much.
If your list is never used up, it's up to you to rebuild it, with `tuner.next_margin()`.

It does worse in these cases, which were measured once over steps 2,000 to 4,000, and aren't in the
tests.

| The case | Cost over the best fixed margin's |
|-|-|
| Only one or two items vibrate, so a fixed margin gains more from a build at a lucky moment | Up to 30% |
| Items jitter at random about their places, or drift slowly as they vibrate | Up to 30% |
| Items vibrate, and a build takes as long as 100 steps, so that the run is slow to settle | Up to 60% |
| Wide swings turn into a flight so slow that a list lasts hundreds of steps, and several have to pass | Up to 35% |
| The list stops growing beyond a margin that's too far from the advice to be tried | Up to 65% |
| The list grows in steps, as with the shells of a lattice | Up to 25% |
| The list doesn't grow by volume, and the density changes by more from one list to the next than the margin accounts for | Up to 110% |
| Items move in bursts, so that a wide list is paid for through each rest | Up to 35% |
| They move in turns, but are so few that many steps move none, which is like bursts | Up to 35% |
| They move in bursts, or in hops that are far apart, and others keep arriving | Up to 50% |
| Items vibrate, and one comes and goes, or new ones keep taking old ones' indexes at other places | Up to 45% |
| You check after each of several partial moves, and only then use the list | Up to 15% |
| A slow spell took 700 steps to fade, and ended only 300 steps before, in about one world in 100 | Up to 35% |
| An item jumps farther than `max_margin` every few steps | Up to 35% |
| One step in ten includes a very long pause, or other slow work | Up to 300% |
| Items wander slowly in a box whose sides swing by 1%, in about one world in 200 | Up to 6% |
| Items vibrate in a box whose sides swing by 1%, in about one world in 200 | Up to 20% |
| The sides swing by 3%, or jitter at random by 1% | Up to 20% in flight, and 25% for vibration |
| The sides swing by 10%, so that much depends on when a list is built | Up to 35% in flight, and 75% for vibration |
| The sides swing, and the list doesn't grow by volume | Up to 20% for swings of 1%, and 80% for 3% |
| Items vibrate in a box that shrinks for good, and their swings shrink with it | Up to 65%, or 30% with `may_rebuild_early` |
| The cutoff has fallen to 0 and lists last long, or it has changed once and items vibrate, with a rebuild of your own after a fall | Up to 15% in flight, and 20% for vibration |
| The cutoff swings or jitters by 5 to 10% | Up to 25% |
| It goes back and forth between 2 and 3, so that much depends on when a list is built | Up to 45% |
| It climbs from 1 to 4 and drops back, again and again | Up to 40% in flight, and 165% for vibration |
| It rises so slowly that a list lasts hundreds of steps, and dozens of builds pass before it has its room | Up to 50% |
| It falls steadily from 5 to 1, and you make no rebuild of your own | Up to 20% in flight, and ten times the cost for vibration |

An early rebuild doesn't allow for a smaller box making a longer list. So `may_rebuild_early` can add
up to 10% in a box that shrinks for good, 20% if the sides swing by 3%, and 45% if they swing by 10%.

If you sort, renumber or shift your items at every rebuild, they can't be followed across it. Their
vibration then goes unseen, which can cost over twice the best. Wrapping them into the box is fine.

## What's proved
**A list that `check` lets you keep misses no nearby pair.** If two items are within the cutoff in
force, they were within the list's reach at its build, but for rounding. The reach is the cutoff that
was in force at `record_build`, plus the margin. That holds however the cutoff and the box have
changed between the build and the check, and if you ignore advice to rebuild early. Each distance is
measured in the box of its time.

The package never sees your list, so these are up to you:
- List every pair within the reach. **Don't raise the cutoff between your search and its
  `record_build`,** or the list is taken to reach farther than it does. Likewise, the positions that
  you record and the box in force have to be the ones that you searched with.
- Call `check` again after any change of the positions, the box or the cutoff.
- Call `record_added_item` when an item takes another's index.

The proof has these limits:
- Rounding can hide a pair at the very edge of the cutoff. If that matters to you, search farther by:
  - `1e-11 * (reach + the sides that wrap) + 1e-20`, in a box that's as it was at the build.
  - `(1e-10 * (reach + extent) + 1e-19) / squeeze`, in one that has changed. The extent is the largest
    size of any coordinate, corner or side that wraps.
- On an axis that wraps, it's for items that you keep inside the box. More exactly, the two items have
  to be within one side's length of each other at the build. So do their positions now and the places
  that they're carried to.
- No coordinate, corner, cutoff, margin or side that wraps is over 1e20 in size. In a box that has
  changed, each ratio is from 1e-9 to 1e9, and no side is under 1e-20.

These are proved too:
- A rebuild is demanded exactly when the two largest movements together exceed the room, the room is
  below 0, the number of items has changed, you recorded an added item, there's no list, or an
  earlier demand hasn't been met. A new demand has the reason that's given above. Movements and the
  room are worked out in F64, so a sum within rounding of the room may fall on either side.
- Within the limits above, a movement is the distance to the nearest image. In a box that's as it was
  at the build, it's measured from the item's position then, and the room is the margin less any rise
  of the cutoff.
- If no side has shrunk and the cutoff is no higher than at the build, items that are exactly where
  the package works out that they're carried to cause no demand, so long as those places are finite.
- `set_cutoff` changes the cutoff in force and nothing else, and no other call changes that cutoff.
  It refuses just those that aren't from 0 to 1e150, says that the cutoff was at fault, and then
  changes nothing.
- `record_box` changes the box in force and nothing else, and no other call changes that box. It
  refuses just the boxes under "Using it", says which fault it found, and then changes nothing.
- `check` says to rebuild whenever there's a demand, and otherwise says to keep the list, unless you
  set `may_rebuild_early`. Advice to rebuild early only comes with a review, which is at the first
  check once a list is 16 recorded steps old, and then once it's twice as old as at its last review.
- Only a recorded build changes the margin. That margin, and any that's advised, is within the bounds.
- The margin that `check` advises is the one that `next_margin` then gives, and is within a factor
  of 1.5 of the margin in use.
- A build's account holds the margin, number of items, list size and time that you reported, the
  cutoff that was in force, and the demand that it met, if any.
- Each accepted step adds one step and its time to the latest build, and may count them as paused
  too. It changes nothing else in any account. The steps of all builds, with those that have left
  the ledger, add up to the steps that were accepted.
- `check`, `record_build` and `record_step` fail only for the reasons under "Using it".
- `Tuner.new` accepts just the settings with a cutoff from 0 to 1e150, bounds in order from 1e-150 to
  1e150, 1 to 3 dimensions and positive sides.

These are about calls that return. That no call panics is only tested, with the most extreme settings
among others.

## What's only tested
- Positions that have left a box that wraps: that movement is to the nearest image, and that a kept
  list has every nearby pair. Both are compared with a search of the images. Rounding grows with how
  far an item is reported to have gone, by about 1e-16 of that distance.
  That's tested in a box that changes too.
- That items which you carry along by your own arithmetic cause no demand in a box that hasn't shrunk.
- That reporting the same box throughout changes no advised margin.
- What a review decides: that early advice comes once a narrower list would have paid for its build,
  and that its margin is narrower, but either wide enough for the items' latest movement or a step
  toward the cheapest one for their swings.
- Which steps are counted as paused, how many uses a step is taken to hold, and which timings are put
  down to a slow spell.
- Which problem a refusal names, other than a box's or `set_cutoff`'s.
- The tuning: the first margin, the fitted costs, how they scale with the margin, the cutoff and the
  number of items, how long a list will last, whether movement levels off, what a shrinking box or a
  rising cutoff uses up, and the margin that's chosen from all that.
