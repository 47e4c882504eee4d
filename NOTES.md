# Notes

## Open questions about the spec
- **Should the tuning serve items that vibrate in place?** Rule 7 doesn't hold for them today
  (README.md has the figures). A list that's used up within one swing never shows that the movement
  levels off, so mending it takes trials of much wider margins, which would cost other users time.
  Until then, it's a known limit.
- **Should the tuning learn how a list grows with the margin?** Today it's taken to grow by volume,
  so rule 7 doesn't hold for a tight cluster, whose list doesn't grow at all. Learning it from the
  reported sizes would mend that, but could mistake a change of density for an effect of the margin.
- **Should a rebuild come a hair early, to allow for rounding?** The spec says "exceed", so it
  doesn't, and rule 1 holds only to within rounding. With a cutoff of 1 and a margin of 0.2, items at
  0.6 and 1.8 aren't listed in F64, and the list is kept when the second moves to 1.6. README.md says
  how much farther to search if that matters.
- **Is a movement the path traveled, or the distance from where the item was at the last build?**
  It's taken as the distance, since that alone decides whether a list is still right.
- **Does a demand lapse if the items move back?** The spec says "once", so it stands until a build
  is recorded.
- **What about removing an item?** The spec only names adding one. A removal demands a rebuild too,
  since the list may name an item that's gone.
- **May a rebuild be advised just because the list costs too much?** The spec says "exactly when",
  so not by default. Items that come to rest then keep a wide list for good, which the setting
  `may_rebuild_early` mends.

## Rules that must always hold
1. I'm told to rebuild once the two largest movements together exceed the margin, so a list that
   I'm told to keep never misses a nearby pair.
2. I'm told to rebuild whenever an item is added.
3. I'm never told to rebuild without a reason.
4. My margin changes only when I rebuild.
5. My margin, and any margin that I'm advised to use, is within my bounds.
6. Each step that I record is charged to exactly one build.
7. The advised margin settles near the cheapest one, even if my timings are noisy. README.md
   gives the known exceptions.

## Other rules
- Movements that add up to exactly the margin keep the list. A lone item may move the whole margin.
- The first margin that's advised is the geometric mean of the bounds. Later advice is the margin
  in use until a step has been recorded.
- A step that's recorded while a rebuild is overdue is charged to the old list, which it used.
- A step counts as paused if it takes over ten times as long as its list's build and a usual step
  together, unless it's the list's first, or one in eight of the list's steps already does. It's
  charged like any other, but isn't used to choose a margin.
- A refused build leaves no list: a rebuild is demanded, and steps are refused until there's one.
  Any other refused call changes nothing.
- Advice to rebuild early isn't a demand, so the next check may say to keep the list.
