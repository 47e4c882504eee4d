# Reviews

## 2027-01-09, after the ticket on changing the cutoff
I found no wrong answer on when to rebuild, no wrong account and no panic. I found three bugs in the
tuning, which break rule 7 of NOTES.md and aren't among README.md's exceptions.

**What I tried,** from a separate program that imports the package:
- 450,000 steps in boxes that move, shrink and grow, with a cutoff that wanders and positions that
  have left the box. Against a search of all pairs, the lists missed none of 4.4 million nearby pairs.
- About 1,400 made-up runs against the best fixed margin. Items rested, flew, wandered, vibrated or
  hopped, with cutoffs that rise or fall, arrivals, rebuilds of my own, builds reported twice, coarse
  or noisy clocks, lists of a few pairs, and wide bounds.
- README.md's first example, cutoffs that flip between 0 and 1e150 with the widest bounds, and checks
  of 10 million items, with ties and with movements in rising order (0.07 to 0.26 s each).

### Bugs
The runs use the costs of `World` in tests/worlds.tests, and its films. Unless one says otherwise, the
cutoff is 2, the bounds are 0.02 and 4, `build_fixed` is 300,000, and steps 2,000 to 3,999 are
counted. `may_rebuild_early` changes none of the results.

1. **Checking only after a move gives a margin that costs up to 2.5 times the best, for good.**
   - Input: `in_hops(gliding(0.05), 10)`, so the items move at every tenth step. Record every step,
     but call `check` only at those where they've moved, as its comment says ("after each move").
   - Right: a margin near 0.02, at 46,424 µs a step, since no margin that's worth having outlasts a
     hop. README.md gives 20% for hops of 2 to 10 steps. With a check at every step, the tuner does
     find 0.02, and a check of items that haven't moved shouldn't matter.
   - Seen: it stays near 1, and still rebuilds at every hop, at **1.79 times** the cost. With hops of
     50 steps it's **2.49 times**. Both are the same in a run of 40,000 steps.
2. **With items that wander, regular arrivals hold the margin too narrow, for good.**
   - Input: `wandering(0.02)`, with `record_added_item()` before the check at every fifth step.
   - Right: a margin near 0.27, at 88,699 µs a step, which is the best fixed one with the same
     arrivals. README.md gives 3% for items that wander, and without arrivals this run is within 1%.
   - Seen: about 0.22, with 1,119 builds where the arrivals need 800, at **1.29 times** the cost. It's
     1.34 with an arrival at every second step, and 1.26 at every tenth, and no better in 40,000 steps.
     A crowd of 300 wandering items that really gains or loses one at those steps gives 1.22 to 1.30.
3. **A cutoff that rises steadily takes dozens of builds to be given its room.**
   - Input: items at rest, bounds of 0.001 and 50, and a cutoff of 100 + 0.003 s at step s. A list has
     10,000 × ((cutoff + margin) / 100)³ pairs, and `build_fixed` is 3,000,000.
   - Right: a margin of 5 to 6 within several builds. NOTES.md says that a rising cutoff "counts as
     movement does", and README.md gives 5% after "several builds" unless items vibrate. With a fixed
     cutoff and one item that moves 0.003 a step, the tuner has reached 4.6 by build 10.
   - Seen: 0.53 at build 10, 1.37 at build 20, and 3.5 at build 30, which is step 11,094. Steps 0 to
     3,999 cost **1.77 times** the best fixed margin's, against 1.31 for the moving item. With
     `build_fixed` at 30,000, it takes over 50 builds to reach the 0.75 that movement reaches in 6.
     (NOTES.md's rule on nudges allows this, so two of its lines pull against each other.)

### For the owner to decide
These look deliberate, or are the caller's to avoid, but could hurt a user.
- **A cutoff that's raised between a search and its `record_build` loses pairs without warning.**
  Search with cutoff 2 and margin 1, for two items that are 3.5 apart. Call `set_cutoff(4.0)`, and
  then `record_build`. `check` says `:keep`, though the pair is within the cutoff and isn't listed.
  The ticket allows the call "at any time", and a search in the background would meet this. Should
  `record_build` be told which cutoff the search used?
- **A higher cutoff can end a list,** against the ticket's "I go on with the list that I have". That's
  NOTES.md's open question. I agree with the choice, since keeping such a list would miss pairs.
- **A lower cutoff never brings advice to rebuild, even with `may_rebuild_early`.** With resting items,
  margin 0.02 and a fall from 5 to 1, there was none in 100,000 steps, though a new list would be
  about 120 times shorter, and would pay for its build at once.
- **By default, a first margin that's never used up is kept for good.** README.md says that this "can
  cost twice as much as the best, or more". With cutoff 2, bounds of 0.5 and 100, `wandering(0.02)`
  and `build_fixed` at 30,000, it cost 37 times the best. With `may_rebuild_early`, it cost 1.01 times.

## 2027-01-09, a second review, of what the one above didn't try
I found no panic, and four more bugs in the tuning. They break rule 7 of NOTES.md, and aren't among
README.md's exceptions. The three above are still open.

**What I tried,** from a caller that isn't committed:
- Runs against the best fixed margin, with several moves in a step, items that hop in turns, items
  that leave, rebuilds of my own, sorting at each build, and a machine whose speed changes. Items also
  sped up, cooled, warmed, moved in bursts or kept to a grid.
- These tuned well: 20% noise with 100 seeds in each of 16 worlds, a slow first step after each
  build, and crowds of 200. Units of length from 1e-100 to 1e100 gave the same builds.
- 12 million steps of random calls, with extreme times, sizes, boxes and cutoffs, skipped checks and
  ignored demands. None panicked. Early advice was always narrower, and while it was ignored,
  `may_rebuild_early` changed no other answer.

### Bugs
The runs use the costs, films and settings of `World` in tests/worlds.tests, with `build_fixed` at
30,000 unless one says otherwise. Steps 2,000 to 3,999 are counted. `may_rebuild_early` changes none
of the main results.

1. **Items that hop in turns can be rebuilt at every step, for good, at 2.7 times the best cost.**
   - Input: 100 items, each of which moves once in 10 steps, as with trackers that report in turn. At
     step s, coordinate k, of item i = k div 3, is at 0.2 × ((s + i) div 10) × sin(k²). Check and
     record every step.
   - Right: a margin near 0.65, at 36,619 µs a step, with 182 builds. README.md gives 20% for items
     that "only move once in 2 to 10 steps". If they all hop at the same step, it's within 1%.
   - Seen: the margin goes round between 0.06 and 0.48, with 2,000 builds, at **2.73 times** the cost.
     It's the same in a run of 40,000 steps. With 0.2 × ((s + i) div 5), it's 1.66 times for 8 items,
     and 1.82 to 1.90 for 20, 50 or 100. With hops of half that length, it's within 13%.
2. **Several moves in one recorded step can drive the margin to its lower bound, for good.**
   - Input: `swinging(0.15, 10.0)`, with ten of its frames to a step, as in a program that takes
     substeps. After each move, check, follow the advice and use the list. After every tenth, call
     `record_step` with the time of those ten uses. Costs here are for a frame.
   - Right: a margin near 0.89, which lasts, at 32,218 µs. The tuner comes within 2% of that if each
     frame is recorded as a step. slack.stet says to check "after each move" and to record "after each
     step", and nothing says that a step may have only one move.
   - Seen: 0.02, with a build at every move, at **2.59 times** the cost, and the same in 40,000 frames.
     `gliding(0.05)` costs 1.38 times the best with 4 moves to a step, and `wandering(0.02)` 1.47 with
     10. With 50, the first input and `build_fixed` at 300,000, it's **11 times**.
3. **A slow start sends a good margin far too wide, long after the timings are exact again.**
   - Input: `wandering(0.02)`, where each step and build before step 100 takes ten times as long, as
     on a machine that's busy or warming up.
   - Right: a margin that stays near 0.42, at 24,781 µs a step. Both costs were slowed alike, so the
     cheapest margin never changed, and the tuner had found it by step 73.
   - Seen: it widens from step 142 on, reaches 2.9 at step 2,939, and is only back at step 4,521. The
     counted steps cost **4.85 times** the best. I also tried 120 runs, with ten seeds, slow starts of
     25 to 200 steps, and `build_fixed` at 30,000 and 300,000. With a start that's 10 times as slow, 62
     cost over twice the best, and with 5 times, 12 did. With 3 times, the worst cost 1.49 times the
     best, and with 2 times, 1.06.
4. **With vibrating items, one that comes and goes holds the margin too narrow, for good.**
   - Input: `swinging(0.15, 10.0)`, with the last item left out whenever s div 20 is odd. The costs
     and list sizes are as usual.
   - Right: a margin near 0.93, at 41,296 µs a step, with just the 100 builds that this item demands.
     README.md gives 15% for vibration. With rebuilds of my own at those steps instead, it finds that.
   - Seen: about 0.85, with 365 builds, at **1.31 times** the cost, and the same in 40,000 steps. With
     100 such items it's 1.42. `swinging(0.1, 40.0)` costs 1.34 times the best, with a change at every
     100th step and `build_fixed` at 300,000.

### For the owner to decide
- **A list is kept for good after the crowd has thinned out, even with `may_rebuild_early`.** With
  `swinging(0.15, 10.0)`, and a new list a fifth as long from step 1,000 on, there was no advice in
  40,000 steps. That cost 4 times as much as with rebuilds of my own. The tuner can't see this until
  there's a build, but README.md only warns of it for a lower cutoff.
- **Items that move in bursts pay for a wide list through each rest.** With `gliding(0.05)` running
  for 30 steps in every 500, and `build_fixed` at 300,000, it cost 1.56 times the best, or 1.32 with
  `may_rebuild_early`, and about the same in 40,000 steps. README.md warns of a wide list that's left
  over, but only without that setting. Should this be one of its limits?
