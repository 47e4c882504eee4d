# Notes

## Open question
**Are the two tuning bugs that the ticket on five costly runs left out to be fixed, or are they
limits?** REVIEWS.md has both: a cutoff that rises slowly takes dozens of builds to be given its
room, and vibrating items get too narrow a margin if one comes and goes. For now README.md lists them
among the exceptions to rule 7.

## Rules that must always hold
1. I'm told to rebuild once the two largest movements together exceed the room, which is the margin
   less what a shrinking box and a higher cutoff have used up. So however my box and my cutoff
   change, a list that I'm told to keep never misses a pair that's within the cutoff in force.
2. I'm told to rebuild whenever an item is added.
3. I'm never told to rebuild without a reason. Items that are only carried along by a box that
   hasn't shrunk never cause a demand, but for rounding, unless the cutoff is above the list's.
4. My margin changes only when I rebuild.
5. My margin, and any margin that I'm advised to use, is within my bounds.
6. Each step that I record is charged to exactly one build.
7. The advised margin settles near the cheapest one for the cutoff in force, even if my timings are
   noisy, my machine has been slow for a while, my items vibrate, move in turns or keep arriving, my
   list doesn't grow by volume or my box changes. That holds with several moves to a step, and with
   several steps to a check. README.md gives the known exceptions.
8. Whatever the tuning learns, it doesn't change the reasons for which I'm told to rebuild.
9. Setting the cutoff changes no margin and no account. Setting the one in force changes nothing.

## Other rules
- A movement is an item's distance from where the box has carried it since the build, and not the
  path that it took. Only the box at the build and the box at the check matter.
- Movements that add up to exactly the room keep the list, with no allowance for rounding. A lone
  item may move the whole room. A room below 0 demands a rebuild, even if there are no items.
- Only the cutoff at the build and the cutoff at the check matter. A lower one adds nothing to the
  margin, though a shrinking box then uses up less of it.
- The reason is that items moved if their movements exceed the margin itself. It's that the box
  shrank if they exceed what it leaves of the whole margin, at the cutoff in force, and otherwise
  that the cutoff was raised. Any other demand comes before all three.
- A demand stands, with its first reason, until a build is recorded, even if the items move back or
  the box grows again, or the cutoff is lowered.
- A report of the box, by itself, raises no demand, clears none, and changes no margin or account.
  The same goes for setting the cutoff.
- A box with several faults is refused for the first of these: a corner that isn't finite, a side
  that isn't positive, and a change in which axes wrap.
- Removing an item demands a rebuild, as adding one does.
- A rebuild is only advised for a list's cost if `may_rebuild_early` is on, and it's off by default.
  A lower cutoff isn't a reason for that advice.
- The first margin that's advised is the geometric mean of the bounds. Later advice is the margin
  in use until a step has been recorded.
- Advice never widens a margin by more than a nudge of 2 to 10% unless movement and shrinking
  have been seen to use up more than the new margin, or the items can't be followed across rebuilds.
- Where arrivals or my own rebuilds keep ending lists, the advice allows for the fastest of the
  recent lists, and not just for a typical one. A rare jump isn't allowed for.
- A cutoff that keeps rising counts as movement does when a margin is chosen, so the advice leaves
  room for it.
- Until I take advice to rebuild early, `may_rebuild_early` changes no demand and no advised margin.
- A review for an early rebuild goes by recorded steps, however many moves they hold.
- A step that's recorded while a rebuild is overdue is charged to the old list, which it used.
- A step counts as paused if it takes over ten times as long as its list's build and a usual step
  together, unless it's the list's first, or one in eight of the list's steps already does. It's
  charged like any other, but isn't used to choose a margin.
- A list's timings are put down to a slow spell, and aren't used to choose a margin, once two later
  lists, or the only later one, have been faster by more than their sizes and the noise explain.
- A refused build leaves no list: a rebuild is demanded, and steps are refused until there's one.
  Any other refused call changes nothing.
- Advice to rebuild early isn't a demand, so the next check may say to keep the list.
