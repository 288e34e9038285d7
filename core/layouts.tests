test "records follow the slots, and each safepoint has its own live slots" {
  var layouts = Layouts.new()
  _ = layouts.add(Layout { safepoints: [[]] })
  first = layouts.add(Layout { slots: 65, records: [2, 5], safepoints: [[], [64, 0, 63, 0]] })
  site = layouts.sites[first]
  expect layouts.records_of(site).map(record => record.start) == [66, 69] and site.words == 75
  for slot in 0..65 {
    expect not layouts.is_live(first, slot)
    expect layouts.is_live(first + 1, slot) == (slot is 0 | 63 | 64)
  }
}

test "a layout that can't be used is refused, and leaves nothing behind" {
  var layouts = Layouts.new()
  slots = each(-1, max_words, Int.max_value())
  fields = each(-1, 0, max_words - 1, Int.max_value())
  expect layouts.add(Layout { slots, safepoints: [[]] }) fails :bad_size
  expect layouts.add(Layout { records: [fields], safepoints: [[]] }) fails :bad_size
  expect layouts.add(Layout { safepoints: [] }) fails :no_safepoints
  expect layouts.add(Layout { slots: 2, safepoints: [[1], [2]] }) fails :no_such_slot
  expect layouts.add(Layout { slots: 2, safepoints: [[-1]] }) fails :no_such_slot
  expect layouts == Layouts.new()
}
