test "a set lists its members in order, until they're taken out" {
  var set = ListedSet.new()
  for index in [200, 63, 0, 64, 63] { set.add(index) }
  expect set.members() == [0, 63, 64, 200] and set.has(64) and not set.has(65) and not set.has(999)
  set.retain(index => index != 63)
  expect set.members() == [0, 64, 200] and not set.has(63)
  set.clear()
  expect set.members().is_empty() and not set.has(64)
}
