fn is_on_disk<K: store.SavedKey, V: store.Row + Copy + Owned + store.DiskRow>(
  _table: store.Table<K, V, store.OnDisk>,
) -> Bool {
  true
}

// A new table won't compile until it's listed here. `unshelved` is emptied after each show.
test "every table that a finished season has rows in is on disk, but for its calendar" {
  State { seasons: _, unshelved: _, shelf, orders, standing, diary, hefts, placings } = State {}
  expect is_on_disk(orders) and is_on_disk(standing) and is_on_disk(diary)
  expect is_on_disk(shelf) and is_on_disk(hefts) and is_on_disk(placings)
}
