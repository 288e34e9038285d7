test "records follow the slots, and each safepoint has its own live slots" {
  var layouts = Layouts.new()
  _ = layouts.add(Layout { safepoints: [[]] })
  index = layouts.add(Layout { slots: 64, records: [2, 5], safepoints: [[], [63, 0, 62, 0]] })
  shape = layouts.shapes[index]
  expect shape.records.map(record => record.header) == [65, 68] and shape.words == 74
  for slot in 0..64 {
    expect not layouts.sites[shape.first_site].is_live(1 + slot)
    expect layouts.sites[shape.first_site + 1].is_live(1 + slot) == (slot is 0 | 62 | 63)
  }
}

test "a layout that can't be used is refused, and leaves nothing behind" {
  var layouts = Layouts.new()
  slots = each(-1, max_words, Int.max_value())
  fields = each(-1, 0, max_words - 1, Int.max_value())
  expect layouts.add(Layout { slots, safepoints: [[]] }) fails :bad_size
  expect layouts.add(Layout { records: [fields], safepoints: [[]] }) fails :bad_size
  expect layouts.add(Layout { safepoints: [] }) fails :no_safepoints
  expect layouts.add(Layout { slots: 2, safepoints: [[1], [2]] }) fails :no_such_slot
  expect layouts.add(Layout { slots: 2, safepoints: [[-1]] }) fails :no_such_slot
  expect layouts.shapes.is_empty() and layouts.sites.is_empty()
}
