// Examples of tail calls. The frames of the functions f, g and h are 6, 58 and 59 words.

import taskstacks { Function, Position, Runtime, StackUsage, Task }
import ./helpers { declare, link_in, report, setup, start }

fn declare_g(edit runtime: Runtime) -> Function { declare(edit runtime, 54) }
fn declare_h(edit runtime: Runtime) -> Function { declare(edit runtime, 55) }

fn using(used_words: Int, size: Int) -> StackUsage { StackUsage { block_words: size, used_words } }

// Expects a slot to link to this offset in the task's first frame, and to read this number there.
fn expect_linked(runtime: Runtime, task: Task, slot: Int, offset: Int, number: u64) {
  link = link_in(runtime.slot(task, slot))
  expect runtime.locate(link) == Position { task, frame: 0, offset }
  expect runtime.read(link, 0) == :number(number)
}

test "a million tail calls pass on two links, and the stack gets no deeper" {
  var (runtime, f) = setup()
  task = start(edit runtime, f)
  record = runtime.record(task, 0)
  runtime.write(record, 0, :number(10))
  runtime.write(record, 1, :number(20))
  runtime.call(task, f, [:link(record), :link(runtime.field(record, 1))])
  for _ in 0..1_000_001 {
    runtime.tail_call(task, f, [runtime.slot(task, 1), runtime.slot(task, 0)])
  }

  expect runtime.stack_usage(task) == using(12, 64)
  expect_linked(runtime, task, 0, 5, 20)
  expect_linked(runtime, task, 1, 4, 10)
  runtime.leave(task)
  expect runtime.stack_usage(task).used_words == 6
}

test "a task's first frame can be replaced, and nothing is left of it" {
  var (runtime, f) = setup()
  (a, b) = (runtime.allocate(1), runtime.allocate(1))
  runtime.write(a, 0, :number(77))
  task = start(edit runtime, f, [:number(1), :link(a)])
  runtime.write(runtime.record(task, 0), 0, :link(b))
  runtime.write(runtime.record(task, 0), 1, :number(9))
  runtime.reach(task, 1)
  runtime.tail_call(task, f, [:link(a)])
  expect runtime.slot(task, 0) == :link(a) and runtime.slot(task, 1) == :number(0)
  for field in 0..2 {
    expect runtime.read(runtime.record(task, 0), field) == :number(0)
  }

  expect runtime.stack_usage(task).used_words == 6

  expect runtime.collect() == report(1, 1, 0)
  expect runtime.read(link_in(runtime.slot(task, 0)), 0) == :number(77)
  runtime.leave(task)
  expect runtime.stack_usage(task).used_words == 0
}

test "a size only doubles if the new frame doesn't fit, and only a collection shrinks it" {
  var (runtime, f) = setup()
  (g, h) = (declare_g(edit runtime), declare_h(edit runtime))
  task = start(edit runtime, f)
  runtime.write(runtime.record(task, 0), 0, :number(55))
  runtime.call(task, f, [:link(runtime.record(task, 0))])
  for (function, usage) in [(g, using(64, 64)), (h, using(65, 128)), (f, using(12, 128))] {
    runtime.tail_call(task, function, [runtime.slot(task, 0)])
    expect runtime.stack_usage(task) == usage
    expect_linked(runtime, task, 0, 4, 55)
  }

  expect runtime.collect() == report(0, 1, 1) and runtime.stack_usage(task) == using(12, 64)
  expect_linked(runtime, task, 0, 4, 55)
}

test "the new frame returns to the old one's caller, which is still at its safepoint" {
  var (runtime, f) = setup()
  g = declare_g(edit runtime)
  object = runtime.allocate(1)
  task = start(edit runtime, f, [:link(object), :number(7)])
  runtime.reach(task, 1)
  runtime.call(task, f)
  runtime.tail_call(task, g)
  expect runtime.collect() == report(1, 2, 0)
  expect runtime.leave(task, :number(42)) == :number(42)
  expect runtime.slot(task, 0) fails :dead_link
  expect runtime.slot(task, 1) == :number(7) and runtime.stack_usage(task).used_words == 6
}

test "a tail call makes just the links into its task's stack stale" {
  var (runtime, f) = setup()
  (task, other) = (start(edit runtime, f), start(edit runtime, f))
  runtime.call(task, f, [:link(runtime.record(task, 0))])
  link = link_in(runtime.slot(task, 0))
  unaffected = [runtime.record(other, 0), runtime.allocate(1)]
  runtime.tail_call(task, f)
  expect runtime.read(link, 0) fails :stale_link
  expect runtime.tail_call(task, f, [:link(link)]) fails :stale_link
  for good in unaffected { expect runtime.read(good, 0) == :number(0) }
}

test "a refused tail call leaves the old frame there" {
  var (runtime, f) = setup()
  h = declare_h(edit runtime)
  (task, queue) = (start(edit runtime, f), runtime.open_queue())
  runtime.call(task, f, [:number(5)])
  link = runtime.record(task, 0)
  expect runtime.tail_call(task, h, [:number(1), :number(2), :number(3)]) fails :no_such_slot
  runtime.wait(task, queue)
  expect runtime.tail_call(task, h) fails :asleep
  expect runtime.stack_usage(task) == using(12, 64) and runtime.slot(task, 0) == :number(5)
  expect runtime.read(link, 0) == :number(0) and runtime.first_waiter(queue)?.task == task

  empty = runtime.spawn()
  expect runtime.tail_call(empty, f) fails :no_frame
  runtime.finish(empty)
  expect runtime.tail_call(empty, f) fails :no_such_task
}

// ---- Links, loans and watches that need the old frame ----

test "an argument can't link into the frame that's replaced, or into another task" {
  var (runtime, f) = setup()
  h = declare_h(edit runtime)
  (task, other) = (start(edit runtime, f), start(edit runtime, f))
  if each(true, false) { runtime.call(task, f) }
  (own, before) = (runtime.record(task, 0), runtime.stack_usage(task))
  runtime.write(own, 1, :number(8))
  bad = each(own, runtime.field(own, 1), runtime.record(other, 0))
  expect runtime.tail_call(task, each(f, h), [:number(1), :link(bad)]) fails :would_dangle
  expect runtime.read(own, 1) == :number(8) and runtime.stack_usage(task) == before
}

test "a frame can't be replaced while a loan from it is out" {
  var (runtime, f) = setup()
  task = start(edit runtime, f)
  if each(true, false) { runtime.call(task, f) }
  loan = runtime.lend(runtime.record(task, 0))
  runtime.lent_words(loan).copy_from([5, 6])
  expect runtime.tail_call(task, f) fails :lent_out
  expect runtime.lent_words(loan) == [5, 6]
  runtime.give_back(loan)
  expect runtime.tail_call(task, f) succeeds
}

test "with a loan from a lower frame, a tail call is only refused if the stack would grow" {
  var (runtime, f) = setup()
  (g, h) = (declare_g(edit runtime), declare_h(edit runtime))
  task = start(edit runtime, f)
  loan = runtime.lend(runtime.record(task, 0))
  runtime.lent_words(loan).copy_from([5, 6])
  runtime.call(task, f)
  runtime.tail_call(task, g, [:number(7)])
  watch = runtime.watch(runtime.record(task, 0), 1)
  expect runtime.tail_call(task, h) fails :lent_out
  expect runtime.stack_usage(task) == using(64, 64) and runtime.slot(task, 0) == :number(7)
  expect runtime.watched_link(watch) == runtime.record(task, 0) and runtime.take_notice() is none
  runtime.tail_call(task, g)
  expect runtime.lent_words(loan) == [5, 6]
}

// The loan stops the stack from really growing.
test "the old frame doesn't count toward the limit of 2^31 words" {
  var (runtime, f) = setup()
  task = start(edit runtime, f)
  _ = runtime.lend(runtime.record(task, 0))
  runtime.call(task, f)
  fits = declare(edit runtime, (1 << 31) - 10)
  too_large = declare(edit runtime, (1 << 31) - 9)
  expect runtime.tail_call(task, fits) fails :lent_out
  expect runtime.tail_call(task, too_large) fails :bad_size
}

test "a tail call ends the watches on the old frame's records, and no others" {
  var (runtime, f) = setup()
  h = declare_h(edit runtime)
  task = start(edit runtime, f)
  below = runtime.watch(runtime.record(task, 0), 0)
  runtime.call(task, f, [:link(runtime.record(task, 0))])
  for function in [f, h, f] {
    record = runtime.record(task, 0)
    watches = [runtime.watch(runtime.field(record, 1), 1), runtime.watch(record, 2)]
    runtime.tail_call(task, function, [runtime.slot(task, 0)])
    for watch in watches { expect runtime.watched_link(watch) is none }
    for watch in watches { expect runtime.take_notice()?.watch == watch }
    expect runtime.take_notice() is none
    expect runtime.watched_link(below) == link_in(runtime.slot(task, 0))
  }
}

// ---- Many tasks ----

test "100,000 servers each loop by a tail call, and drop just their last request" {
  count = 100_000
  var (runtime, f) = setup()
  queue = runtime.open_queue()
  tasks = List.filled_by(count, _ => start(edit runtime, f))
  for task in tasks {
    request = runtime.allocate(4)
    runtime.call(task, f, [:link(runtime.record(task, 0)), :link(request)])
    runtime.wait(task, queue)
  }

  for _ in 0..10 {
    for task in tasks {
      runtime.wake(task)
      request = runtime.allocate(4)
      runtime.tail_call(task, f, [runtime.slot(task, 0), :link(request)])
      runtime.wait(task, queue)
    }

    expect runtime.collect() == report(count, count, 0)
    expect runtime.usage().heap_objects == count and runtime.usage().stack_words == 6_400_000
  }
}
