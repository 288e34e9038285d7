import ./layouts { Layout }

test "a frame starts empty, and returning uncovers its caller" {
  var blocks = Blocks.new(), layouts = Layouts.new()
  outer = layouts.add(Layout { slots: 2, safepoints: [[], [1]] })
  inner = layouts.add(Layout { slots: 1, records: [3], safepoints: [[]] })
  var stack = Stack.empty_in(blocks.allocate(64))
  if each(true, false) { stack.move(edit blocks, 128) }
  edit span = blocks.spans[stack.block.span]
  stack.push(edit span, layouts.sites[outer])
  stack.site = outer + 1
  for _ in 0..2 {
    stack.push(edit span, layouts.sites[inner])
    expect stack.frame == 3 and stack.used() == 9 and stack.site == inner
    expect span.tags[7] == tags.unwritten
    span.tags[7] = tags.heap_link
    stack.pop(span)
    expect stack.frame == 0 and stack.used() == 3 and stack.site == outer + 1
  }
}

test "a new frame leaves the next block alone" {
  var blocks = Blocks.new(), layouts = Layouts.new(), stack = Stack.empty_in(blocks.allocate(64))
  site = layouts.sites[layouts.add(Layout { safepoints: [[]] })]
  edit span = blocks.spans[stack.block.span]
  span.tags.fill(tags.number)
  for _ in 0..64 { stack.push(edit span, site) }
  expect span.tags[stack.block.end..].all(tag => tag == tags.number)
}

test "each field leads to its own frame, even where another frame has been" {
  var blocks = Blocks.new(), layouts = Layouts.new(), stack = Stack.empty_in(blocks.allocate(64))
  stack.move(edit blocks, 2048)
  edit span = blocks.spans[stack.block.span]
  var fields = List<(Pointer, Int)>()
  for records in [[62, 1], [300], [1, 1, 1], [5]] {
    site = layouts.sites[layouts.add(Layout { slots: 1, records, safepoints: [[]] })]
    stack.push(edit span, site)
    for record in layouts.records_of(site) {
      for index in 0..record.fields { fields.push((stack.record(record).skip(index), stack.frame)) }
    }

    stack.push(edit span, layouts.sites[1])
    for (link, frame) in fields { expect stack.frame_of(edit span, layouts, link) == frame }
    stack.pop(span)
  }
}

test "a move corrects links into the stack, and no other word" {
  var blocks = Blocks.new(), layouts = Layouts.new()
  site = layouts.sites[layouts.add(Layout { slots: 3, records: [140], safepoints: [[]] })]
  _ = blocks.allocate(256)
  var stack = Stack.empty_in(blocks.allocate(64))
  stack.move(edit blocks, 1024)
  edit before = blocks.spans[stack.block.span]
  stack.push(edit before, site)
  first_field = stack.record(layouts.records[0])
  last_field = u64(first_field.skip(139))
  before.words[1..4].fill(last_field)
  before.tags[1..4].copy_from([tags.stack_link, tags.number, tags.heap_link])
  (before.words[143], before.tags[143]) = (u64(first_field), tags.stack_link)

  stack.move(edit blocks, 256)
  after = blocks.spans[stack.block.span]
  expect stack.block.start == 256 and stack.block.words() == 256
  expect after.words[257..260] == [u64(Pointer.new(256 + 143, 1)), last_field, last_field]
  expect after.tags[257..260] == [tags.stack_link, tags.number, tags.heap_link]
  expect after.words[256 + 143] == u64(Pointer.new(256 + 4, 140))
  expect after.tags[256 + 143] == tags.stack_link
}
