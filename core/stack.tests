import ./layouts { Layout }
import ./memory { Word }

test "a frame starts empty, and returning uncovers its caller" {
  var memory = Memory.new(), blocks = Blocks.new(), layouts = Layouts.new()
  outer = layouts.add(Layout { slots: 2, safepoints: [[], [1]] })
  inner = layouts.add(Layout { slots: 1, records: [3], safepoints: [[]] })
  var stack = Stack.new(edit memory, edit blocks)
  stack.push(edit memory, layouts.shapes[outer])
  stack.set_site(edit memory, 1)
  for _ in 0..2 {
    stack.push(edit memory, layouts.shapes[inner])
    expect stack.top_frame == 3 and stack.used == 9 and stack.top_shape(memory, layouts) == inner
    expect memory.spans[0].header(5) == Header { fields: 3, frame: 3 }
    expect memory.spans[0].load(8) == Word { bits: 0, is_link: false }
    memory.spans[0].store(8, Word { bits: 6, is_link: true })
    stack.pop(memory)
    expect stack.top_frame == 0 and stack.used == 3 and stack.top_header(memory).site == 1
  }
}

test "a move corrects links into the stack, and no other word" {
  var memory = Memory.new(), blocks = Blocks.new(), layouts = Layouts.new()
  shape = layouts.add(Layout { slots: 3, records: [140], safepoints: [[]] })
  _ = blocks.allocate(edit memory, 256)
  var stack = Stack.new(edit memory, edit blocks)
  _ = stack.move(edit memory, edit blocks, 1024)
  stack.push(edit memory, layouts.shapes[shape])
  last_field = u64(stack.base.plus(144))
  elsewhere = u64(Address.new(77, 1))
  edit before = memory.spans[stack.base.span()]
  before.store(1, Word { bits: last_field, is_link: true })
  before.store(2, Word { bits: last_field, is_link: false })
  before.store(3, Word { bits: elsewhere, is_link: true })
  before.store(144, Word { bits: last_field - 139, is_link: true })

  _ = stack.move(edit memory, edit blocks, 256)
  after = memory.spans[stack.base.span()]
  expect stack.base.offset() == 256 and blocks.words == 512
  expect after.load(256 + 1) == Word { bits: u64(stack.base.plus(144)), is_link: true }
  expect after.load(256 + 2) == Word { bits: last_field, is_link: false }
  expect after.load(256 + 3) == Word { bits: elsewhere, is_link: true }
  expect after.load(256 + 144) == Word { bits: u64(stack.base.plus(5)), is_link: true }
  expect after.header_before(256 + 144) == 256 + 4
}
