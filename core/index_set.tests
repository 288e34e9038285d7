test "a set has what was added, until it's removed" {
  var set = IndexSet.of([200, 63, 0, 64, 63])
  set.remove(63)
  expect List.filled_by(1000, index => index).filter(index => set.has(index)) == [0, 64, 200]
}
