# Notes

## Rules that must always hold
1. I'm told to rebuild whenever an item is added, and once the two largest movements together exceed
   the room, which is the margin less what a shrinking box and a higher cutoff have used up. So
   however my box and my cutoff change, a list that I'm told to keep never misses a pair that's
   within the cutoff in force.
2. I'm never told to rebuild without a reason, and nothing that the tuning learns changes those
   reasons. Items that are only carried along by a box that hasn't shrunk never cause a demand, but
   for rounding, unless the cutoff is above the list's.
3. My margin changes only when I rebuild. It's within my bounds, as is any that I'm advised to use.
4. Each step that I record is charged to exactly one build.
5. Setting the cutoff changes no margin and no account. Setting the one in force changes nothing.
6. The advised margin settles near the cheapest one for the cutoff in force, even if my timings are
   noisy, my machine has been slow for a while, my items vibrate, move in turns or keep arriving, my
   list doesn't grow by volume or my box changes. That holds with several moves to a step, and with
   several steps to a check. README.md gives the limits.
7. With 500 items or more, a check is no slower than at commit ebc4203, in a fixed box or a changing
   one, and the runs in bench/ take at most 2% more instructions. With 8 items, or in a program that
   checks from two places, it's no slower than at 27b9f3a. No test that always runs may pass or fail
   by a timing.

## Other rules
- Movements that add up to exactly the room keep the list, with no allowance for rounding. A lone
  item may move the whole room. A room below 0 demands a rebuild, even if there are no items.
- A demand stands, with its first reason, until a build is recorded, even if the items move back,
  the box grows again or the cutoff is lowered. If a check finds both that the number of items has
  changed and that the room is used up, the reason is the added or removed item.
- A refused build leaves no list: a rebuild is demanded, and steps are refused until there's one.
  Any other refused call changes nothing.
- A box with several faults is refused for the first of these: a corner that isn't finite, a side
  that isn't positive, and a change in which axes wrap.
- The advised margin is the one in use until a step has been recorded.
- Advice never widens a margin by more than a nudge of 2 to 10% unless movement and shrinking
  have been seen to use up more than the new margin, or the items can't be followed across rebuilds.
- Where my own rebuilds keep ending lists, the advice allows for the fastest of the recent lists, as
  it does for arrivals. In neither case does it allow for a rare jump.
- Until I take advice to rebuild early, `may_rebuild_early` changes no demand and no advised margin.
- A step that's recorded while a rebuild is overdue is charged to the old list, which it used.
- A step counts as paused if it takes over ten times as long as its list's build and a usual step
  together, unless it's the list's first, or one in eight of the list's steps already does. It's
  charged like any other, but isn't used to choose a margin.
- It takes two later lists that were faster, or the only later one, for a list's timings to be put
  down to a slow spell.
