import ./core/blocks { Block }
import ./core/budget { spent_budget }
import ./tests/helpers { link_in, new_list }

// A function with two slots and two records of three fields, so its frame is 11 words. Both slots
// are live at safepoint 0, just the second at 1, and neither at 2.
fn Runtime.declare_usual(edit self) -> Function {
  @declare(Layout { slots: 2, records: [3, 3], safepoints: [[0, 1], [1], []] })
}

// Starts a task in that function.
fn Runtime.start(edit self) -> Task {
  function = @declare_usual()
  helpers.start(edit self, function)
}

test "a callee writes through its argument, even if the call moved the stack" {
  var runtime = Runtime.new()
  task = runtime.start()
  callee = runtime.declare(Layout { slots: each(1, 500), safepoints: [[0]] })
  runtime.call(task, callee, [:link(runtime.field(runtime.record(task, 1), 1))])
  runtime.write(link_in(runtime.slot(task, 0)), 1, :number(42))
  returned = runtime.leave(task, runtime.slot(task, 0))
  expect runtime.read(runtime.record(task, 1), 2) == :number(42)
  expect returned == :link(runtime.field(runtime.record(task, 1), 1))
}

test "a link reaches only its own record" {
  var runtime = Runtime.new()
  task = runtime.start()
  link = if each(true, false) { runtime.record(task, 0) } else { runtime.allocate(3) }
  middle = runtime.field(link, 1)
  expect runtime.read(middle, 1) == :number(0)
  index = each(-1, 2, Int.max_value(), Int.min_value())
  expect runtime.read(middle, index) fails :no_such_field
  expect runtime.write(middle, index, :number(1)) fails :no_such_field
}

test "a link to a stack can't be kept anywhere that could outlive its frame" {
  var runtime = Runtime.new()
  task = runtime.start()
  other = runtime.start()
  function = runtime.declare_usual()
  runtime.call(task, function, [:link(runtime.record(task, 0))])
  local = Value.link(runtime.record(task, 1))
  expect runtime.write(runtime.allocate(1), 0, local) fails :would_dangle
  expect runtime.write(link_in(runtime.slot(task, 0)), 0, local) fails :would_dangle
  expect runtime.write(runtime.record(other, 0), 0, local) fails :would_dangle
  expect runtime.set_slot(other, 0, local) fails :would_dangle
  expect runtime.call(other, function, [local]) fails :would_dangle
  expect runtime.leave(task, local) fails :would_dangle
  expect runtime.write(runtime.record(task, 0), 0, local) succeeds
}

test "a link to a stack goes stale when its task calls, returns or finishes" {
  var runtime = Runtime.new()
  task = runtime.start()
  other = runtime.start()
  link = runtime.record(task, 0)
  unaffected = [runtime.record(other, 0), runtime.allocate(1)]
  match each(0..3) {
    0 => runtime.call(task, runtime.declare_usual())
    1 => runtime.leave(task)
    else => {
      runtime.finish(task)
      _ = runtime.start()
    }
  }

  expect runtime.read(link, 0) fails :stale_link
  for good in unaffected { expect runtime.read(good, 0) succeeds }
}

test "a link to a finished task is refused while no task has its place" {
  var runtime = Runtime.new()
  (task, other) = (runtime.start(), runtime.start())
  link = runtime.record(task, 0)
  runtime.finish(task)
  expect runtime.read(link, 0) fails :stale_link
  expect runtime.set_slot(other, 0, :link(link)) fails :stale_link
}

// The loan stops the stack from really growing.
test "a stack of just 2^31 words isn't too large" {
  var runtime = Runtime.new()
  task = runtime.start()
  _ = runtime.lend(runtime.record(task, 0))
  fits = runtime.declare(Layout { records: [max_words - 13], safepoints: [[]] })
  too_large = runtime.declare(Layout { records: [max_words - 12], safepoints: [[]] })
  expect runtime.call(task, fits) fails :lent_out
  expect runtime.call(task, too_large) fails :bad_size
}

test "what doesn't exist is refused" {
  var runtime = Runtime.new()
  task = runtime.start()
  function = runtime.declare_usual()
  expect runtime.slot(task, each(-1, 2)) fails :no_such_slot
  expect runtime.record(task, each(-1, 2)) fails :no_such_record
  expect runtime.reach(task, each(-1, 3)) fails :no_such_safepoint
  expect runtime.allocate(each(0, max_words)) fails :bad_size
  expect runtime.call(task, function, [:number(1), :number(2), :number(3)]) fails :no_such_slot
  huge = runtime.declare(Layout { records: [max_words - 2], safepoints: [[]] })
  expect runtime.call(task, huge) fails :bad_size

  runtime.leave(task)
  expect runtime.leave(task) fails :no_frame
  runtime.finish(task)
  expect runtime.call(task, function) fails :no_such_task
}

// Makes a heap object with a number in its first field, and a spare second field.
fn Runtime.boxed(edit self, number: u64) -> Value {
  object = @allocate(2)
  @write(object, 0, :number(number))
  :link(object)
}

test "only the slots that are live at a frame's safepoint keep objects alive" {
  var runtime = Runtime.new()
  task = runtime.start()
  runtime.set_slot(task, 0, runtime.boxed(10))
  runtime.set_slot(task, 1, runtime.boxed(11))
  expect runtime.collect().freed_objects == 0

  runtime.reach(task, 1)
  runtime.call(task, runtime.declare_usual())
  expect runtime.collect().freed_objects == 1
  runtime.leave(task)
  expect runtime.slot(task, 0) fails :dead_link
  expect runtime.read(link_in(runtime.slot(task, 1)), 0) == :number(11)
}

test "a dead record keeps nothing alive, even if dead records point at each other" {
  var runtime = Runtime.new()
  task = runtime.start()
  (first, second) = (runtime.record(task, 0), runtime.record(task, 1))
  runtime.write(first, 0, :link(second))
  runtime.write(second, 0, :link(first))
  runtime.write(second, 1, runtime.boxed(7))
  runtime.set_slot(task, 0, :link(runtime.field(first, 2)))
  expect runtime.collect() is Report { freed_objects: 0, dead_records: 0, .. }

  runtime.reach(task, 1)
  expect runtime.collect() is Report { freed_objects: 1, dead_records: 2, .. }
  expect runtime.read(runtime.record(task, 1), 1) fails :dead_link
  runtime.write(runtime.record(task, 1), 1, :number(8))
  expect runtime.read(runtime.record(task, 1), 1) == :number(8)
}

test "a callee's link keeps its caller's record alive, until it returns" {
  var runtime = Runtime.new()
  task = runtime.start()
  runtime.write(runtime.record(task, 0), 0, runtime.boxed(7))
  runtime.call(task, runtime.declare_usual(), [:link(runtime.record(task, 0))])
  expect runtime.collect() is Report { freed_objects: 0, dead_records: 3, .. }
  runtime.leave(task)
  expect runtime.collect() is Report { freed_objects: 1, dead_records: 2, .. }
}

test "a number that equals an address keeps nothing alive" {
  var runtime = Runtime.new()
  task = runtime.start()
  object = runtime.allocate(1)
  runtime.set_slot(task, 0, :link(object))
  runtime.set_slot(task, 0, :number(object.bits))
  expect runtime.collect().freed_objects == 1
  expect runtime.slot(task, 0) == :number(object.bits)
  expect runtime.read(object, 0) fails :stale_link
}

test "a link to the end of a large object keeps all of it, and a finished task keeps nothing" {
  var runtime = Runtime.new()
  task = runtime.start()
  large = runtime.allocate(10_000)
  runtime.write(large, 0, runtime.boxed(1))
  runtime.write(large, 9_999, :link(large))
  runtime.set_slot(task, 0, :link(runtime.field(large, 9_999)))
  expect runtime.collect().freed_objects == 0

  runtime.finish(task)
  expect runtime.collect().freed_objects == 2
  expect runtime.usage() == Usage {
    tasks: 0,
    stack_words: 0,
    heap_objects: 0,
    heap_words: 0,
    reserved_words: 0,
    reserved_stack_words: 0,
    watches: 0,
  }
}

test "losing most of the heap at once keeps what untouched tasks, queues and loans hold" {
  var runtime = Runtime.new()
  (task, idle, queue) = (runtime.start(), runtime.start(), runtime.open_queue())
  runtime.set_slot(idle, 0, runtime.boxed(1))
  runtime.wait(idle, queue, runtime.boxed(2))
  loan = runtime.lend(link_in(runtime.boxed(3)))
  last = runtime.allocate(2)
  runtime.write(last, 0, runtime.slot(idle, 0))
  head = new_list(edit runtime, 1000, :link(last))
  if each(true, false) { runtime.write(last, 1, head) }
  runtime.set_slot(task, 0, head)
  expect runtime.collect().freed_objects == 0
  runtime.finish(task)
  expect runtime.collect().freed_objects == 1001

  // The counts are right again, so each of the others goes when its last link does.
  runtime.wake(idle)
  expect runtime.collect().freed_objects == 1
  runtime.give_back(loan)
  expect runtime.collect().freed_objects == 1
  expect runtime.read(link_in(runtime.slot(idle, 0)), 0) == :number(1)
  runtime.finish(idle)
  expect runtime.collect().freed_objects == 1
}

test "a new object in a dead ring doesn't keep it alive" {
  var runtime = Runtime.new()
  (task, last) = (runtime.start(), runtime.allocate(1))
  first = new_list(edit runtime, 999, :link(last))
  runtime.write(last, 0, first)
  runtime.set_slot(task, 0, first)
  watch = runtime.watch(last, 0)

  // Beside a long buffer that has a link in it, the ring isn't worth a trace of the whole heap.
  if each(true, false) {
    buffer = runtime.allocate(1_000_000)
    if each(true, false) { runtime.write(buffer, 0, :link(buffer)) }
    _ = runtime.lend(buffer)
  }

  expect runtime.collect().freed_objects == 0

  added = runtime.allocate(1)
  runtime.write(added, 0, runtime.slot(task, 0))
  runtime.write(runtime.watched_link(watch) else panic("it's alive"), 0, :link(added))
  runtime.set_slot(task, 0, :number(0))
  expect runtime.collect().freed_objects == 1001
}

test "an old object that had only numbers keeps alive what it's given, and can close a dead ring" {
  var runtime = Runtime.new()
  (task, fields, is_afresh) = (runtime.start(), each(1, 2047, 2048), each(true, false))
  runtime.set_slot(task, 0, :link(runtime.allocate(fields)))
  for step, freed in [0, 0, 0, 0, 2] {
    match step {
      2 => {
        node = runtime.allocate(1)
        runtime.write(node, 0, runtime.slot(task, 0))
        runtime.write(link_in(runtime.slot(task, 0)), fields - 1, :link(node))
      }
      4 => runtime.set_slot(task, 0, :number(0))
      else => runtime.wake(task)
    }

    report = if is_afresh { collect_afresh(edit runtime) } else { runtime.collect() }
    expect report.freed_objects == freed
  }
}

// Calls a function with a frame of this many words, and returns from it.
fn Runtime.go_deep(edit self, task: Task, words: Int) {
  @call(task, @declare(Layout { slots: words - 1, safepoints: [[]] }))
  @leave(task)
}

test "a stack shrinks once it's using less than a quarter of its size, and not before" {
  var runtime = Runtime.new()
  task = runtime.spawn()
  (used, size) = each((256, 1024), (255, 512), (128, 512), (127, 256), (1, 64))
  runtime.go_deep(task, 1000)
  runtime.call(task, runtime.declare(Layout { slots: used - 1, safepoints: [[]] }))
  expect runtime.collect().shrunk_stacks == Int(size < 1024)
  expect runtime.stack_usage(task) == StackUsage { block_words: size, used_words: used }
  expect runtime.collect().shrunk_stacks == 0
}

test "links between frames keep their frame and offset when the stack shrinks" {
  var runtime = Runtime.new()
  _ = runtime.spawn()
  task = runtime.start()
  function = runtime.declare_usual()
  for depth in 0..20 {
    runtime.write(runtime.record(task, 1), 2, :number(u64(depth)))
    runtime.write(runtime.record(task, 1), 1, runtime.slot(task, 0))
    runtime.call(task, function, [:link(runtime.field(runtime.record(task, 1), 1))])
  }

  runtime.go_deep(task, 20_000)
  expect runtime.collect().shrunk_stacks == 1
  var next = runtime.slot(task, 0)
  for frame in reverse 0..20 {
    expect runtime.locate(link_in(next)) == Position { task, frame, offset: 9 }
    expect runtime.read(link_in(next), 1) == :number(u64(frame))
    next = runtime.read(link_in(next), 0)
  }

  expect runtime.locate(runtime.allocate(1)) is none
}

test "idle tasks end up small, and their old blocks are given back" {
  var runtime = Runtime.new()
  for _ in 0..128 { runtime.go_deep(runtime.start(), 3000) }
  expect runtime.usage().stack_words == 128 * 4096
  runtime.collect()
  expect runtime.usage().stack_words == 128 * 64 and runtime.usage().reserved_words == 128 * 64
}

fn Runtime.first_task(self, queue: Queue) -> Task? { @first_waiter(queue)?.task }

test "a queue's links keep a sleeper's records alive, and follow them when its stack shrinks" {
  var runtime = Runtime.new()
  task = runtime.start()
  runtime.go_deep(task, 1000)
  inboxes = [runtime.open_queue(), runtime.open_queue()]
  for index, queue in inboxes {
    runtime.write(runtime.record(task, index), 0, runtime.boxed(1))
    runtime.wait(task, queue, :link(runtime.field(runtime.record(task, index), 2)))
  }

  expect runtime.collect() == Report { freed_objects: 0, dead_records: 0, shrunk_stacks: 1 }
  for index, queue in inboxes {
    waiter = runtime.first_waiter(queue) else panic("it's still waiting")
    expect runtime.locate(link_in(waiter.value))
      == Position { task, frame: 0, offset: 6 + 4 * index }
    runtime.write(link_in(waiter.value), 0, :number(42))
    expect runtime.read(runtime.record(task, index), 2) == :number(42)
  }

  runtime.wake(task)
  expect inboxes.all(queue => runtime.first_task(queue) is none)
  expect runtime.collect().freed_objects == 2
}

test "tasks that go deep and then sleep take turns with one block, and are packed" {
  var runtime = Runtime.new()
  for _ in 0..700 {
    task = runtime.start()
    runtime.go_deep(task, 3000)
    runtime.wait(task, runtime.open_queue())
    expect runtime.stack_usage(task) == StackUsage { block_words: 4096, used_words: 11 }
  }

  expect runtime.usage().reserved_stack_words == 2 * classes.page_words
  expect runtime.collect().shrunk_stacks == 700
  expect runtime.usage().reserved_stack_words == classes.page_words
}

test "a task that keeps waking without going deep isn't packed until a collection" {
  var runtime = Runtime.new()
  (task, queue) = (runtime.start(), runtime.open_queue())
  for block_words in [11, 64, 64] {
    runtime.go_deep(task, 10)
    runtime.wait(task, queue)
    expect runtime.stack_of(task).block.words() == block_words
    runtime.wake(task)
  }

  runtime.wait(task, queue)
  runtime.collect()
  expect runtime.stack_of(task).block.words() == 11
}

test "a held link stays good while its stack is packed, pinned or gives back what it borrowed" {
  var runtime = Runtime.new()
  task = runtime.start()
  (first, second) = (runtime.record(task, 0), runtime.record(task, 1))
  runtime.write(first, 0, :link(second))
  block = runtime.stack_of(task).block
  match each(0..3) {
    0 => runtime.wait(task, runtime.open_queue())
    1 => _ = runtime.lend(second)
    else => _ = runtime.start()
  }

  expect runtime.stack_of(task).block != block
  expect runtime.read(first, 0) == :link(second) and runtime.record(task, 0) == first
}

test "tasks keep their order when one of them leaves the queue" {
  var runtime = Runtime.new()
  queue = runtime.open_queue()
  var sleepers = List.filled_by(3, _ => runtime.spawn())
  for task in sleepers { runtime.wait(task, queue) }
  leaver = sleepers.remove(each(0..3))
  if each(true, false) { runtime.wake(leaver) } else { runtime.finish(leaver) }
  sleepers.push(runtime.spawn())
  runtime.wait(sleepers[2], queue)
  for task in sleepers {
    expect runtime.first_task(queue) == task
    runtime.wake(task)
  }

  expect runtime.first_task(queue) is none
}

test "a sleeper can't run, and its queue can't be closed" {
  var runtime = Runtime.new()
  (task, other) = (runtime.start(), runtime.start())
  function = runtime.declare_usual()
  queue = runtime.open_queue()
  expect runtime.wait(task, queue, :link(runtime.record(other, 0))) fails :would_dangle
  runtime.wait(task, queue)
  expect runtime.call(task, function) fails :asleep
  expect runtime.leave(task) fails :asleep
  expect runtime.close_queue(queue) fails :queue_in_use

  runtime.wake(task)
  runtime.close_queue(queue)
  expect runtime.wait(task, queue) fails :no_such_queue
  expect runtime.first_waiter(queue) fails :no_such_queue
  expect runtime.leave(task) succeeds
}

test "a stack stays where it is until its last loan is given back" {
  var runtime = Runtime.new()
  task = runtime.start()
  runtime.go_deep(task, 1000)
  buffer = runtime.field(runtime.record(task, 0), 1)
  loans = [runtime.lend(buffer), runtime.lend(buffer)]
  block = runtime.stack_of(task).block
  for loan in loans {
    runtime.go_deep(task, 1000)
    runtime.go_deep(runtime.start(), 20)
    runtime.wait(task, runtime.open_queue())
    expect runtime.collect().shrunk_stacks == 0
    runtime.wake(task)
    expect runtime.stack_of(task).block == block
    runtime.lent_words(loan).copy_from([5, 6])
    runtime.give_back(loan)
    expect runtime.give_back(loan) fails :no_such_loan
  }

  expect runtime.collect().shrunk_stacks == 1
  expect runtime.read(runtime.record(task, 0), 2) == :number(6)
}

test "a task with a loan can run, but can't move or free what it lent" {
  var runtime = Runtime.new()
  task = runtime.start()
  runtime.call(task, runtime.declare_usual())
  loan = runtime.lend(runtime.record(task, 0))
  expect runtime.go_deep(task, 42) succeeds
  expect runtime.go_deep(task, 43) fails :lent_out
  expect runtime.leave(task) fails :lent_out
  expect runtime.finish(task) fails :lent_out

  runtime.give_back(loan)
  expect runtime.go_deep(task, 43) succeeds
  expect runtime.leave(task) succeeds
}

test "a loan keeps its record alive, and raw words can't forge a link" {
  var runtime = Runtime.new()
  task = runtime.start()
  record = if each(true, false) { runtime.record(task, 0) } else { runtime.allocate(3) }
  runtime.write(record, 2, runtime.boxed(9))
  loan = runtime.lend(record)
  expect runtime.collect().freed_objects == 0
  expect runtime.read(link_in(runtime.read(runtime.lent_link(loan), 2)), 0) == :number(9)
  expect runtime.lent_words(loan) fails :holds_link

  runtime.give_back(loan)
  runtime.collect()
  expect runtime.usage().heap_objects == 0
}

test "a loan of some fields gives just their words, and keeps the whole record alive" {
  var runtime = Runtime.new()
  task = runtime.start()
  record = each(runtime.record(task, 0), runtime.allocate(3), runtime.allocate(3000))
  for index in [0, 2] { runtime.write(record, index, runtime.boxed(9)) }
  middle = runtime.field(record, 1)
  for fields in [-1, runtime.fields_from(middle) + 1, Int.max_value()] {
    expect runtime.lend(middle, fields) fails :no_such_field
  }

  loans = List.filled_by(3, fields => runtime.lend(middle, fields))
  runtime.collect()
  expect runtime.lent_words(loans[0]).is_empty() and runtime.lent_words(loans[1]) == [0]
  expect runtime.lent_words(loans[2]) fails :holds_link

  runtime.lent_words(loans[1]).fill(7)
  link = runtime.lent_link(loans[1])
  expect runtime.read(link, 0) == :number(7)
  expect runtime.read(link_in(runtime.read(link, 1)), 0) == :number(9)
}

// This runs out of time if each loan looks at the whole rest of the buffer.
test "a long buffer can be filled by many short reads" {
  (fields, piece) = (1 << 21, 64)
  var runtime = Runtime.new()
  task = runtime.spawn()
  runtime.call(task, runtime.declare(Layout { records: [fields], safepoints: [[]] }))
  buffer = if each(true, false) { runtime.record(task, 0) } else { runtime.allocate(fields) }
  for at in 0..fields by piece {
    loan = runtime.lend(runtime.field(buffer, at), piece)
    runtime.lent_words(loan).fill(u64(at))
    runtime.give_back(loan)
  }

  for at in 0..fields by piece {
    expect runtime.read(buffer, at + piece - 1) == :number(u64(at))
  }
}

// ---- Many tasks ----

// This spans three words of the touched bits.
const crowd = 150

test "a trace of the whole heap keeps what each of many idle tasks holds" {
  var runtime = Runtime.new()
  queue = runtime.open_queue()
  var idle = List.filled_by(crowd, _ => runtime.start())
  runtime.finish(idle.remove(each(0, 64, crowd - 1)))
  for index, task in idle {
    runtime.set_slot(task, 0, runtime.boxed(u64(index)))
    runtime.wait(task, queue, runtime.boxed(u64(crowd + index)))
  }

  // Losing this list costs more than the counts are allowed to.
  loan = runtime.lend(link_in(new_list(edit runtime, 10_000)))
  expect runtime.collect().freed_objects == 0
  runtime.give_back(loan)
  expect runtime.collect().freed_objects == 10_000

  for _ in 0..2 * crowd { _ = runtime.boxed(9999) }  // These would reuse any cell that was freed.
  for index, task in idle {
    waiter = runtime.first_waiter(queue) else panic("it's still waiting")
    expect runtime.read(link_in(waiter.value), 0) == :number(u64(crowd + index))
    expect runtime.read(link_in(runtime.slot(task, 0)), 0) == :number(u64(index))
    runtime.wake(task)
  }
}

test "after a collection, no link to any of many tasks is taken for a fresh one" {
  var runtime = Runtime.new()
  function = runtime.declare_usual()
  everyone = List.filled_by(crowd, _ => runtime.start())
  runtime.collect()
  links = everyone.map(task => runtime.record(task, 0))

  // A task that keeps calling gets stamp after stamp, and none may be another's or an old one.
  runner = everyone[each(0, 3, crowd - 1)]
  for _ in 0..crowd {
    runtime.call(runner, function)
    for index, link in links {
      if everyone[index] == runner {
        expect runtime.read(link, 0) fails :stale_link
      } else {
        expect runtime.set_slot(runner, 0, :link(link)) fails :would_dangle
      }
    }
  }

  runtime.collect()
  for link in links { expect runtime.read(link, 0) fails :stale_link }
}

test "a collection gives back the memory of each of many stacks, however much they still use" {
  var runtime = Runtime.new()
  (used, size) = each((200, 512), (257, 1024), (1000, 2048))
  is_asleep = each(true, false)
  function = runtime.declare(Layout { slots: used - 1, safepoints: [[]] })
  queue = runtime.open_queue()
  for _ in 0..crowd {
    task = runtime.spawn()
    runtime.call(task, function)
    runtime.go_deep(task, 5000)
    if is_asleep { runtime.wait(task, queue) }
  }

  expect runtime.collect().shrunk_stacks == crowd
  expect runtime.usage().stack_words == crowd * size
  expect runtime.usage().reserved_words < crowd * size + classes.page_words
}

// For the tests in tests/.
pub fn block_of(runtime: Runtime, task: Task) -> Block fails Refusal {
  runtime.stack_of(task).block
}

// Collects with no budget, so that any link that was dropped leads to a trace of the whole heap.
pub fn collect_afresh(edit runtime: Runtime) -> Report {
  traced = runtime.find_roots()
  var budget = spent_budget()
  runtime.collect_heap(traced, edit budget)
}

pub data Insides { tasks: Tasks, layouts: Layouts, objects: Heap }

pub fn insides(runtime: Runtime) -> Insides {
  Insides { tasks: runtime.tasks, layouts: runtime.layouts, objects: runtime.heap }
}

// The heap as a collection would find it, once the tasks have been traced.
pub data Uncounted {
  objects: Heap,
  counts: Counts,
  roots: List<heap.Pointer>,
  outside: List<heap.Pointer>,
}

pub fn uncounted(original: Runtime) -> Uncounted {
  var runtime = copy original
  traced = runtime.find_roots()
  outside = runtime.tasks.all_roots() + runtime.lent_objects
  Uncounted { objects: runtime.heap, counts: runtime.counts, roots: traced.roots, outside }
}
