# slack
This package tells you when a cached list of nearby pairs has to be rebuilt, and which margin to
build it with.

Particle simulations and proximity alerts list the pairs within `cutoff + margin`, so that they
needn't search at every step. That's a Verlet list, whose margin is its "skin". A wide margin slows
each step, and a narrow one forces frequent rebuilds. You keep the list, and report positions, list
sizes and timings. The package tracks movement, fits both costs, and steers toward the cheapest
margin.

It's proved that a list which you're told to keep misses no nearby pair, but for rounding and within
the limits under "What's proved". How cheap the advised margin is has only been tested.

## Getting started
Create a program with `stet new alerts tool empty`. In its folder, run `stet add DIR local/slack`,
where DIR is this folder. Then put this in src/main.stet, and run `stet run`.

```stet
import local/slack { Position, Settings, Tuner }
import vectors { vec3 }

const cutoff = 1.0

// Your own search goes here.
fn pairs_within(positions: [Position], reach: F64) -> List<(Int, Int)> {
  var pairs = List<(Int, Int)>()
  for i in 0..positions.size {
    for j in 0..i {
      if (positions[i] - positions[j]).length() <= reach { pairs.push((i, j)) }
    }
  }

  pairs
}

fn main() {
  var tuner = Tuner.new(Settings { cutoff, min_margin: 0.05, max_margin: 2.0 })
  var positions = List.filled_by(500, i => vec3(F64(i), 0.0, 0.0))
  var pairs = List<(Int, Int)>(), alerts = 0
  for _ in 0..1000 {
    for i in 0..positions.size by 2 { positions[i].x += 1.0 / 64.0 }

    if tuner.check(positions) is :rebuild(margin, _) {
      start = Clock.monotonic()
      pairs = pairs_within(positions, cutoff + margin)
      tuner.record_build(positions, margin, pairs.size, Clock.monotonic() - start)
    }

    start = Clock.monotonic()
    alerts += pairs.count(((i, j)) => (positions[i] - positions[j]).length() <= cutoff)
    tuner.record_step(Clock.monotonic() - start)
  }

  Console.print("{alerts} alerts, {tuner.ledger.builds} builds, margin {tuner.margin.to_fixed(2)}")
}
```

It prints 248306 alerts. The number of builds and the margin depend on your machine's timings.

For a larger example, demo/ runs 4,000 drones with seven fixed margins and a tuned one. In this
folder, build it with `stet build demo/main.stet -o tmp/demo`, and run `tmp/demo`. In one run, the
fixed margins took from 470 to 2,556 ms, and the tuned one took 466.

## What you have to do
The package never sees your list, so a list can miss pairs without warning unless you do these:
- **List every pair within the reach,** which is `tuner.cutoff` plus the margin.
- **Record the build as you searched it,** with the same positions, and the same box in force. Don't
  raise the cutoff between a search and its `record_build`, or the list is taken to reach farther
  than it does.
- **Call `check` before you use the list,** after any change of the positions, the box or the
  cutoff.
- **Call `record_added_item` when a new item takes an old one's index.** An item is known by its
  index, and `check` only notices a change in their number.

The margin is only tuned well if you also do these:
- **Check after every move,** even if you mean to rebuild anyway.
- **Record every step.** Leave out the time of a rebuild, and of work that doesn't use the list,
  such as writing output.
- **Rebuild a list yourself after the cutoff has fallen or the crowd has thinned out,** if it's
  never used up. Take the margin from `tuner.next_margin()`. You aren't told to, even with
  `may_rebuild_early`. A list that was kept when a new one had a fifth as many pairs cost four times
  as much.

## When to turn on `may_rebuild_early`
Turn it on if your items may come to rest, hardly move or vibrate, or if your bounds allow margins
that are far wider than you need.

By default, a list that's never used up is kept for good, however wide it is, since nothing demands
a rebuild. Its margin may be left from wider movement. Or it may be the first one, which is the
geometric mean of your bounds. That can cost far more than twice the best. With bounds of 0.5 and
100, wandering items cost 31 times the best by default (37 in another run), and 1.00 times with the
setting on.

The setting lets `check` advise a rebuild for the reason `:too_wide`, when a narrower list would pay
for itself. That isn't a demand. You may ignore it, and the next check may say to keep the list.

With it, vibrating items settle within 15% of the best cost from a margin that's too wide, in a
fixed box, a flow, or a box whose sides swing by 1%. It added at most 2% in the tests of other
swings in a fixed box. But it doesn't allow for a smaller box making a longer list. So it can add up
to 10% in a box that shrinks for good, 20% if the sides swing by 3%, and 45% if they swing by 10%.

## Calls and settings
| Call | What it does |
|-|-|
| `check(positions)` | It returns `:keep` or `:rebuild(margin, reason)`. |
| `record_build(positions, margin, list_size, elapsed)` | It starts a new list. You may rebuild whenever you like, with any margin within the bounds. |
| `record_step(elapsed)` | It charges a step to the latest build. |
| `record_box(corner, sides)` | It reports a box that has moved or changed size. |
| `set_cutoff(cutoff)` | It changes the cutoff, at once. |
| `record_added_item()` | It demands a rebuild. |
| `next_margin()` | It returns the margin to use for a rebuild of your own. |
| `margin`, `cutoff`, `box` | These are the margin in use, and the cutoff and the box in force. |
| `ledger` | This counts the builds and steps, and has the accounts of the last 24 builds. |

A call fails for a position that isn't finite, a negative time, a margin outside the bounds, or a
step with no list. A box is refused if its corner isn't finite, a side isn't positive, or it changes
which axes wrap. A cutoff that isn't from 0 to 1e150 is refused with `BadSetting.cutoff`, as it is
in the settings.

| Setting | What it is |
|-|-|
| `cutoff` | This is the distance within which a pair matters, until you set another. |
| `min_margin`, `max_margin` | These are the bounds. The lower one has to be above 0. |
| `dimensions` | This says how a list grows, until your list sizes show otherwise. It's 3 by default. For a plane, say 2 and leave `z` at 0. |
| `period` | These are the sides of a box that wraps around, if you measure pairs by the nearest image. An infinite side doesn't wrap, which is the default. Until you report a box, it has these sides and its corner is at 0. |
| `may_rebuild_early` | This is off by default, and is explained above. |

The tuner keeps two copies of the positions. `check` takes two passes over them, at about 2.5 ns an
item in all. It's a little more in a box that has only moved, and 4 ns in one whose sides have
changed. Choosing a margin takes about 20 µs. Times are counted in microseconds, so steps and builds
that are much shorter than that can't be tuned.

## What's proved
The *room* is the margin, less what a shrinking box and a higher cutoff have used up. "Steps, boxes
and cutoffs" gives its formula, and the squeeze's.

**A list that `check` lets you keep misses no nearby pair.** If two items are within the cutoff in
force, they were within the list's reach at its build, but for rounding. The reach is the cutoff
that was in force at `record_build`, plus the margin. That holds however the cutoff and the box have
changed between the build and the check, and if you ignore advice to rebuild early. Each distance is
measured in the box of its time.

The proof takes it that you keep to "What you have to do". It has these limits:
- Rounding can hide a pair at the very edge of the cutoff. If that matters, search farther by:
  - `1e-11 * (reach + the sides that wrap) + 1e-20`, in a box that's as it was at the build.
  - `(1e-10 * (reach + extent) + 1e-19) / squeeze`, in one that has changed. The extent is the
    largest size of any coordinate, corner or side that wraps.
- On an axis that wraps, it's for items that you keep inside the box. More exactly, the two items
  have to be within one side's length of each other at the build. So do their positions now and the
  places that they're carried to.
- No coordinate, corner, cutoff, margin or side that wraps is over 1e20 in size. In a box that has
  changed, each ratio is from 1e-9 to 1e9, and no side is under 1e-20.

These are proved too:
- A rebuild is demanded exactly when the two largest movements together exceed the room, the room is
  below 0, the number of items has changed, you recorded an added item, there's no list, or an
  earlier demand hasn't been met. A new demand has the reason that's given below. Movements and the
  room are worked out in F64, so a sum within rounding of the room may fall on either side.
- Within the limits above, a movement is the distance to the nearest image. In a box that's as it
  was at the build, it's measured from the item's position then, and the room is the margin less any
  rise of the cutoff.
- If no side has shrunk and the cutoff is no higher than at the build, items that are exactly where
  the package works out that they're carried to cause no demand, so long as those places are finite.
- `set_cutoff` changes the cutoff in force and nothing else, and no other call changes that cutoff.
  It refuses just those that aren't from 0 to 1e150, says that the cutoff was at fault, and then
  changes nothing.
- `record_box` changes the box in force and nothing else, and no other call changes that box. It
  refuses just the boxes under "Calls and settings", says which fault it found, and then changes
  nothing.
- `check` says to rebuild whenever there's a demand, and otherwise says to keep the list, unless you
  set `may_rebuild_early`. Advice to rebuild early only comes with a review, which is at the first
  check once a list is 16 recorded steps old, and then once it's twice as old as at its last review.
- Only a recorded build changes the margin. That margin, and any that's advised, is within the
  bounds.
- The margin that `check` advises is the one that `next_margin` then gives, and is within a factor
  of 1.5 of the margin in use.
- A build's account holds the margin, number of items, list size and time that you reported, the
  cutoff that was in force, and the demand that it met, if any.
- Each accepted step adds one step and its time to the latest build, and may count them as paused
  too. It changes nothing else in any account. The steps of all builds, with those that have left
  the ledger, add up to the steps that were accepted.
- `check`, `record_build` and `record_step` fail only for the reasons under "Calls and settings".
- `Tuner.new` accepts just the settings with a cutoff from 0 to 1e150, bounds in order from 1e-150
  to 1e150, 1 to 3 dimensions and positive sides.

These are about calls that return. That no call panics is only tested, with the most extreme
settings among others.

## What's only tested
- Positions that have left a box that wraps: that movement is to the nearest image, and that a kept
  list has every nearby pair. Both are compared with a search of the images. Rounding grows with how
  far an item is reported to have gone, by about 1e-16 of that distance. That's tested in a box that
  changes too.
- That items which you carry along by your own arithmetic cause no demand in a box that hasn't
  shrunk.
- That reporting the same box throughout changes no advised margin.
- What a review decides: that early advice comes once a narrower list would have paid for its build,
  and that its margin is narrower, but either wide enough for the items' latest movement or a move
  toward the cheapest one for their swings.
- Which steps are counted as paused, how many uses a step is taken to hold, and which timings are
  put down to a slow spell.
- Which problem a refusal names, other than a box's or `set_cutoff`'s.
- The tuning: the first margin, the fitted costs, how they scale with the margin, the cutoff and the
  number of items, how long a list will last, whether movement levels off, what a shrinking box or a
  rising cutoff uses up, and the margin that's chosen from all that.

## Steps, boxes and cutoffs
### Mixing checks and steps
A *step* is what you record, and the ledger counts those. A *use* is one pass over the list, and the
tuning counts those. Checks and steps needn't come in turn.

- **A step may hold several moves,** as with substeps, and their number may vary. Check after each,
  and record the step with the time of all its uses, less any rebuilds. It's charged to the latest
  build alone, so other builds may have no steps in `ledger`. But the tuning takes the list to be
  used once for each move, and shares the time out among the lists that the step used.
- **Several steps may pass between checks,** if the items don't move in them. Record each.
- **Another check in the same step changes no advice,** if nothing has moved since the last.

Your reports don't say how often you used the list, so the rule is one use for each move that a
check sees, and at least one for each step. A check sees a move if the sum of the two largest
movements, or what a shrinking box uses up, has changed. So it overlooks a substep in which only
other items moved, and it counts too many uses if you check after moving only some items, without
using the list. "How well it tunes" gives what that costs.

### A box that moves or changes size
Report the box's lowest corner and its sides whenever they change, before the next check or build.
The box is taken to carry the items along, as when you scale them with it at constant pressure.

An axis that doesn't wrap keeps its infinite side, and there the corner is any point that travels
with your items. So a flow in open space uses up no margin, if you move a corner with it and call
`tuner.record_box(corner, tuner.box.sides)`.

An axis's ratio is its side now over its side at the build, or 1 if it doesn't wrap. The squeeze is
the smallest ratio, but at most 1.

    carried to = corner now + (position at the build - corner at the build) * ratio
    room       = margin - (1 - squeeze) * (cutoff + margin)

An item's movement is its distance from where it's carried to, and not the path that it took. So one
that you leave behind has moved. A rebuild is demanded once the two largest movements together
exceed the room, or the room is below 0. The reason is `:moved` if they exceed the margin itself,
and otherwise `:box_shrank`.

### A cutoff that changes
You may call `set_cutoff` at any time, except to raise it between a search and its `record_build`.
`tuner.cutoff` is the one in force, while `tuner.settings.cutoff` stays the one you started with.
The call raises no demand, clears none, and changes no margin and no account. The tuning goes on
from what it has learned.

**A higher cutoff uses up margin,** since your list reaches no farther than when it was built. You
keep the list while what's left has room for the movements:

    left = margin - (cutoff now - cutoff at the build), or the margin if the cutoff is no higher
    room = left - (1 - squeeze) * (cutoff now + left)

If only the rise makes the room too small, `check` demands a rebuild for the reason
`:cutoff_raised`.

**A lower cutoff saves nothing until the next build.** It adds nothing to the margin, though a
shrinking box then uses up less of it. It's never a reason for advice to rebuild early.

## How it chooses
The tuner aims for the margin that makes a use and its share of a build cheapest, and strays 10% to
either side to keep its fits informed.
- **Times** are fitted as a line in the list's size, by medians. Long pauses are left out. So is a
  slow spell, once later lists have been faster by more than their sizes and the noise explain.
- **A list's size** is scaled by `dimensions`, and to the cutoff in force, until six lists or more
  have shown another growth. Crowding and thinning aren't taken for an effect of the margin.
- **A list's lifetime** comes from how movement has grown with its uses. If eight hops or fewer use
  a margin up, it's kept close to the mean of those that were seen. Where arrivals keep ending
  lists, the margin allows for the fastest of the recent lists.
- **A shrinking box or a rising cutoff** counts as movement does, and so is given room. Being
  carried doesn't count.
- **Vibration** shows when movement levels off across rebuilds. If a margin that lasts is then the
  cheaper choice, the advice widens by a few percent at each rebuild until a list does last.

## How well it tunes
Each figure is the cost over that of the best fixed margin, in made-up worlds with known costs. None
is proved. The paragraphs give what the tests check, for a run that has settled. That takes several
builds, or dozens if items vibrate. The lists give the known limits, which were measured and aren't
in the tests. Unless one says otherwise, they're for steps 2,000 to 4,000.

### Items that go straight, wander or hop
Items that go straight or wander usually come within 3%. They come within 20% if they only move once
in 2 to 10 steps. So do items that move in turns of 2 to 40 steps, if each step moves some, and a
step may hold ten such moves.
- About one run in 35 of wandering items costs up to 4%.
- Bursts cost up to 35%, since a wide list is paid for through each rest. So do turns among so few
  items that many steps move none.
- An item that jumps farther than `max_margin` every few steps costs up to 35%.

### Items that vibrate
Items that vibrate about fixed places, with swings of 5 to 200 steps, come within 15%. If they then
fly off, they come within 5%. A margin that they never use up needs `may_rebuild_early`.
- It costs up to 30% if only one or two vibrate, since a fixed margin then gains more from a build
  at a lucky moment. So it does if items jitter at random about their places, or drift slowly as
  they vibrate.
- It costs up to 60% if a build takes as long as 100 steps, so that the run is slow to settle.
- It costs up to 35% if wide swings turn into a flight so slow that a list lasts hundreds of steps.
- If you sort, renumber or shift your items at every rebuild, they can't be followed across it.
  Their vibration then goes unseen, which can cost over twice the best. Wrapping them into the box
  is fine.

### Items that arrive or leave
Items that go straight or wander come within 10% if another arrives once in 1 to 50 steps, regularly
or at random, and within 15% if one comes and goes. Items that vibrate or move in turns come within
20% while others keep arriving.
- Vibration costs up to 45% if an item comes and goes, or new ones keep taking old ones' indexes at
  other places.
- Bursts, or hops that are far apart, cost up to 50% while others keep arriving.

### Timings, steps and checks
Items that go straight come within 5% with timings that are 20% off and include long pauses. Those
that go straight or wander come within 5% with 2 to 50 moves to a step, and within 10% after a spell
in which the machine was 2 to 100 times as slow. Vibrating items come within 15% with as many moves
to a step, or after a slow start. All three come within 20% if they move and are checked once in 2
to 50 steps.
- It costs up to 15% to check after each of several partial moves, and only then use the list.
- A slow spell that took 700 steps to fade, and ended only 300 steps before, costs up to 35% in
  about one world in 100.
- It costs up to 300% if one step in ten includes a very long pause, or other slow work.

### Lists that don't grow by volume
Items that go straight come within 5% whether the list grows by length, area, volume or not at all,
even as they crowd together or thin out. They come within 15% if it only begins to grow at some
margin.
- A list that grows by stairs, as with the shells of a lattice, costs up to 25%.
- One that stops growing, beyond a margin that's too far from the advice to be tried, costs up to
  65%.
- One that doesn't grow by volume costs up to 110% if the density changes by more from one list to
  the next than the margin accounts for.

### A box that changes
If the sides swing by 1% every 20 to 2,000 steps, items that go straight or wander come within 5%,
and those that vibrate within 15%. Items come within 5% if they're only carried by a box that's
steadily stretched, or go straight within a flow.
- With swings of 1%, about one world in 200 costs up to 6.3% if items wander slowly, or 20% if they
  vibrate.
- Swings of 3%, or a random jitter of 1%, cost up to 20% in flight and 25% for vibration.
- Swings of 3% every 20 or 50 steps can cost more if items wander slowly. In 600 such runs, about
  one in 30 cost over 15%, with `may_rebuild_early` off or on, and the worst cost 33%.
- Swings of 10% cost up to 35% in flight and 75% for vibration, as much depends on when a list is
  built.
- If the list doesn't grow by volume, swings of 1% cost up to 20%, and swings of 3% up to 80%.
- If the box shrinks for good, and the items' swings shrink with it, that costs up to 65%, or 30%
  with `may_rebuild_early`.

### A cutoff that changes during the run
Items that go straight or wander come within 5% after one rise or fall, and those that vibrate come
within 15% after one rise. Items come within 5% if they rest, go straight or wander while it rises
steadily, or go straight while it swings by 1% every 20 to 2,000 steps.
- It may rise so slowly that a list lasts hundreds of steps, and dozens of builds pass before it has
  its room. That costs up to 50%, and cost 77% across a whole run of 4,000 steps.
- A fall to 0 with lists that last long, or one change with items that vibrate, costs up to 15% in
  flight and 20% for vibration. That's with a rebuild of your own after a fall.
- A steady fall from 5 to 1, with no rebuild of your own, costs up to 20% in flight, and ten times
  the best for vibration.
- Swings or a jitter of 5 to 10% cost up to 25%, and going back and forth between 2 and 3 up to 45%.
- Climbing from 1 to 4 and dropping back, again and again, costs up to 40% in flight and 165% for
  vibration.

## Working on the package
`stet prove --thorough` proves the claims, and `stet test --thorough --scripts` runs the tests and
the example above. NOTES.md has the rules that must always hold.

Those don't look at speed. After a change to `check` or what it calls, run `slow/speed.sh`. It
builds the programs in bench/ against earlier commits, and compares their instructions and times.

| To find | Read |
|-|-|
| The calls, and the rule for a rebuild | slack.stet, and then start.stet, movement.stet and region.stet |
| The accounts | ledger.stet |
| What the tuning learns | learner.stet, and then usage.stet, pace.stet, watch.stet and growth.stet |
| How it chooses a margin | forecast.stet, search.stet and choice.stet |
| Why a kept list misses no pair | proved.stet, and then pairs.stet and proofs/ |
