# Notes

## Open questions about the spec
- **Is a movement the path traveled, or the distance from where the item was at the last build?**
  It's taken as the distance, since that alone decides whether a list is still right.
- **Does a demand lapse if the items move back?** The spec says "once", so it stands until a build
  is recorded.
- **What about removing an item?** The spec only names adding one. A removal demands a rebuild too,
  since the list may name an item that's gone.
- **May a rebuild be advised just because the list costs too much?** The spec says "exactly when",
  so not by default. Items that come to rest then keep a wide list for good, which the setting
  `may_rebuild_early` mends.

## Rules that must always hold
1. I'm told to rebuild once the two largest movements together exceed the margin, so a list that
   I'm told to keep never misses a nearby pair.
2. I'm told to rebuild whenever an item is added.
3. I'm never told to rebuild without a reason.
4. My margin changes only when I rebuild.
5. My margin, and any margin that I'm advised to use, is within my bounds.
6. Each step that I record is charged to exactly one build.
7. The advised margin settles near the cheapest one, even if my timings are noisy.

## Other rules
- Movements that add up to exactly the margin keep the list. A lone item may move the whole margin.
- The first margin that's advised is the geometric mean of the bounds. Later advice is within a
  factor of 1.5 of the margin in use, and is that margin until a step has been recorded.
- A step that's recorded while a rebuild is overdue is charged to the old list, which it used.
- A refused build leaves no list: a rebuild is demanded, and steps are refused until there's one.
  Any other refused call changes nothing.
- Advice to rebuild early isn't a demand, and may be ignored. It can come when a list is 16 steps
  old, and again each time that its age doubles.
- Margins are from 1e-150 to 1e150, and the cutoff from 0 to 1e150, so that their squares fit an F64.
