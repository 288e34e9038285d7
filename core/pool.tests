test "an old key doesn't find the value that took its place" {
  var pool = Pool<Int>.new()
  first = pool.add(1)
  kept = pool.add(2)
  pool.remove(first)
  expect pool.get(first) is none and not pool.is_in_use(first.index) and pool.count() == 1

  second = pool.add(3)
  expect second.index == first.index and pool.key_at(first.index) == second
  expect pool.get(first) is none and pool.get(second) == 3 and pool.get(kept) == 2

  pool.remove(kept)
  var values = List<Int>()
  pool.each(value => values.push(value))
  expect values == [3]
}
