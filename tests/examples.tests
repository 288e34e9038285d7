// Examples that give a rule's exact answers from start to end. The one function has two slots and a
// record of two fields, and each frame stays at the safepoint where both slots are live.

import taskstacks { Refusal, Runtime, Waiter }
import ./helpers { new_list, report, setup, start }

// Allocating into the gaps teaches each page which of its cells are kept. The list is then freed by
// a trace of the whole heap, after which the pages have to forget that.
test "the cells of a long list are reused, even those that allocating had seen to be kept" {
  var (runtime, function) = setup()
  entries = runtime.allocate(10_000)
  task = start(edit runtime, function, [:link(entries)])
  for number in 0..1_000_000 {
    match number % 100 {
      0 => runtime.write(entries, number / 100, :link(runtime.allocate(1)))
      1 => _ = runtime.allocate(1)
      else => runtime.set_slot(task, 1, new_list(edit runtime, 1, runtime.slot(task, 1)))
    }
  }

  expect runtime.collect().freed_objects == 10_000 and runtime.usage().reserved_words == 2_025_233
  for _ in 0..10_000 { _ = runtime.allocate(1) }
  expect runtime.collect().freed_objects == 10_000
  runtime.set_slot(task, 1, :number(0))
  expect runtime.collect().freed_objects == 980_000

  runtime.set_slot(task, 1, new_list(edit runtime, 980_000))
  expect runtime.collect().freed_objects == 0 and runtime.usage().reserved_words == 2_025_233
}

fn heap_usage(runtime: Runtime) -> (Int, Int, Int) {
  usage = runtime.usage()
  (usage.heap_objects, usage.heap_words, usage.reserved_words)
}

test "a small object is counted with its padding and its page, and a large one by itself" {
  var runtime = Runtime.new()
  for fields in [1, 15, 16, 2047, 2048] { _ = runtime.allocate(fields) }
  expect heap_usage(runtime) == (5, 4135, 34_817)
  expect runtime.collect().freed_objects == 5 and heap_usage(runtime) == (0, 0, 0)
}

test "a task that waits twice in one queue leaves both places when it's woken" {
  var (runtime, function) = setup()
  (a, b) = (start(edit runtime, function), start(edit runtime, function))
  queue = runtime.open_queue()
  for index, task in [a, b, a] { runtime.wait(task, queue, :number(u64(index + 1))) }
  expect runtime.first_waiter(queue) == Waiter { task: a, value: :number(1) }
  runtime.wake(a)
  expect runtime.first_waiter(queue) == Waiter { task: b, value: :number(2) }
  runtime.wake(b)
  expect runtime.first_waiter(queue) is none
  expect runtime.close_queue(queue) succeeds
}

test "a dead record can be lent, and gives its words once its dead link is overwritten" {
  var (runtime, function) = setup()
  task = start(edit runtime, function)
  runtime.write(runtime.record(task, 0), 0, :link(runtime.allocate(1)))
  runtime.write(runtime.record(task, 0), 1, :number(9))
  expect runtime.collect() == report(1, 1, 0)

  loan = runtime.lend(runtime.record(task, 0))
  expect runtime.lent_words(loan) fails :holds_link
  runtime.write(runtime.record(task, 0), 0, :number(5))
  expect runtime.lent_words(loan) == [5, 9]
  expect runtime.collect().dead_records == 0
}

test "each report counts the dead records of every stack, even one that's left alone" {
  var (runtime, function) = setup()
  queue = runtime.open_queue()
  sleepers = List.filled_by(3, _ => start(edit runtime, function))
  for task in sleepers { runtime.wait(task, queue) }
  for _ in 0..2 { expect runtime.collect().dead_records == 3 }
  runtime.finish(sleepers[0])
  expect runtime.collect().dead_records == 2
  runtime.set_slot(sleepers[1], 0, :link(runtime.record(sleepers[1], 0)))
  expect runtime.collect().dead_records == 1
}

test "a task with no frame is refused as asleep while it waits, and then as having no frame" {
  var (runtime, function) = setup()
  task = runtime.spawn()
  runtime.wait(task, runtime.open_queue())
  expect runtime.tail_call(task, function) fails :asleep
  expect runtime.leave(task) fails :asleep
  expect "{Refusal.asleep}" == "the task is waiting in a queue"

  runtime.wake(task)
  expect runtime.tail_call(task, function) fails :no_frame
  expect runtime.leave(task) fails :no_frame
  expect "{Refusal.no_frame}" == "the task isn't in any function"
}
