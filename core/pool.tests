test "an old key doesn't find the value that took its place" {
  var pool = Pool<Int>.new()
  first = pool.add(1)
  kept = pool.add(2)
  pool.remove(first)
  expect pool.get(first) is none and pool.at(first.index) is none and pool.count() == 1

  second = pool.add(3)
  expect second.index == first.index and pool.key_at(first.index) == second
  pool.each((edit value) => { value *= 10 })
  expect pool.get(first) is none and pool.get(second) == 30 and pool.get(kept) == 20
}
