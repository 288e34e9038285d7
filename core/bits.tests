test "the groups of a range hold exactly its positions" (from: u8, extra: u8) {
  to = Int(from) + Int(extra) + 1
  var positions = List<Int>()
  each_group(from, to, (group, mask) => each_set(mask, bit => positions.push(64 * group + bit)))
  expect positions == List.filled_by(to - from, i => Int(from) + i)
}
