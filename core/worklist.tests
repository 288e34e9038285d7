test "each link comes out once, even one that's added on the way" {
  count = each(0, 1, lookahead, 3 * lookahead + 1)
  objects = Heap.new()
  var work = Worklist.of(List.filled_by(count, i => Pointer(u64(i)))), seen = List<Int>()
  while work.next(objects) is some(link) {
    seen.push(Int(u64(link)))
    if u64(link) < u64(count) { work.added.push(Pointer(u64(link) + u64(count))) }
  }

  expect seen.sorted() == List.filled_by(2 * count, i => i)
}
