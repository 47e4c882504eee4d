test "a rebuild that movement didn't cause is expected whatever the margin" {
  list = UsedList {
    reason: :moved,
    cutoff: 2.0,
    margin: 1.0,
    items: 1,
    list_size: 20,
    build_time: 0s,
    uses: 5,
  }

  reason = each(none, ledger.Reason.item_added, :item_removed, :no_list)
  stretches = Stretches.of([list, list, UsedList { ..list, reason }])
  expect stretches == Stretches { ended: [10.0], open: 5.0 }
  expect stretches.build_rate(F64.infinity(), F64.infinity()) == 1.0 / 15.0
  expect stretches.build_rate(4.0, 4.0) == (3.0 + 1.25) / 15.0
}

test "a stretch needs another build unless even an unlucky list would last it" {
  stretches = Stretches { ended: [10.0] }
  lifetime = each(12.0, F64.infinity())
  expect stretches.build_rate(lifetime, 10.0) == 0.1 and stretches.build_rate(lifetime, 9.0) == 0.2
}
