const level = Roaming.new().restated(uses: 100.0, farthest: 1.0)

// Returns lists of 100 items with these margins, which each served this many uses.
fn lists(margins: [F64], uses: Size = 10) -> List<UsedList> {
  margins.map(margin => UsedList {
    reason: :moved,
    cutoff: 2.0,
    margin,
    items: 100,
    list_size: 0,
    build_time: 0s,
    uses,
  })
}

test "a nudge is larger for dearer builds, within its bounds" {
  expect nudge(each(0.0, 1.0, F64.nan())) == 1.02
  expect nudge(25.0) == 1.05
  expect nudge(each(400.0, F64.infinity())) == 1.1
}

test "a margin that's used up is nudged by how much its builds cost" {
  (uses, expected) = each((499, 1.05), (500, 1.0), (5000, 1.0), (5001, 1.0 / 1.05))
  expect next_margin(level, lists([1.0], uses), :moved, 25.0) == expected
}

test "a margin that's far too narrow goes straight to one that has a chance" {
  expect next_margin(level, lists([0.3]), :moved, 25.0) == 0.75
}

test "an unlucky list doesn't widen a margin that has just lasted" {
  expect next_margin(level, lists([0.9], 2000) + lists([0.9], 2), :moved, 25.0) == 0.9
}

test "a new item leaves a margin that was felt for, and narrows one that's too wide" {
  expect next_margin(level, lists([1.1, 1.15]), :item_added, 25.0) == 1.15
  expect next_margin(level, lists([0.8, 1.15]), :item_added, 25.0) == 1.1
  expect next_margin(level, lists([1.3, 1.3]), :item_added, 25.0) == 1.1
}

test "a lone item's level is trusted less than a crowd's" {
  crowd = lists([1.5])
  expect is_too_wide(level, crowd) and not is_too_wide(level, [UsedList { ..crowd[0], items: 1 }])
}

test "an early rebuild goes below the level, to feel its way up from there" {
  expect next_margin(level, lists([1.5]), none, 25.0) == 1.0 / 1.1
  expect builds_to_reach(level, 1.0 / 1.1) == 3.0 and builds_to_reach(level, 1.1) == 1.0
}

test "a list that's on its way down goes on to the level, even for a lone item" {
  expect is_too_wide(level, [UsedList { ..lists([1.05])[0], items: 1, reason: :too_wide }])
}
