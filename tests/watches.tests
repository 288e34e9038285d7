// Examples of watches. Each frame is six words: a header, two slots and a record of two fields.

import taskstacks { Function, Link, Notice, Position, Runtime, Task, Watch, collect_afresh }
import ./helpers { link_in, report, setup, start }

// Adds a frame with a link to its caller's record in slot 0.
fn call_linked(edit runtime: Runtime, task: Task, function: Function) {
  runtime.call(task, function, [:link(runtime.record(task, 0))])
}

fn link_of(runtime: Runtime, watch: Watch) -> Link {
  runtime.watched_link(watch) else panic("the watch has ended")
}

// Takes all the notices, and returns their numbers.
fn notices(edit runtime: Runtime) -> List<u64> {
  var numbers = List<u64>()
  while runtime.take_notice() is some(notice) { numbers.push(notice.number) }
  numbers
}

test "watches on a cycle end when it's freed, and stay ended when its memory is reused" {
  var (runtime, function) = setup()
  task = start(edit runtime, function)
  (a, b) = (runtime.allocate(3), runtime.allocate(3))
  runtime.set_slot(task, 0, :link(a))
  runtime.write(a, 2, :number(77))
  runtime.write(a, 0, :link(b))
  runtime.write(b, 0, :link(a))
  (first, second) = (runtime.watch(b, 20), runtime.watch(runtime.field(a, 2), 10))
  expect runtime.collect() == report(0, 1, 0) and runtime.take_notice() is none
  expect runtime.read(link_of(runtime, second), 0) == :number(77)
  runtime.reach(task, 1)
  expect runtime.read(link_of(runtime, second), 0) == :number(77)
  expect runtime.collect() == report(2, 1, 0)

  for _ in 0..1000 { _ = runtime.allocate(3) }
  expect runtime.watched_link(first) is none and runtime.watched_link(second) is none
  expect runtime.usage().watches == 2
  expect runtime.take_notice() == Notice { watch: first, number: 20 }
  expect runtime.take_notice() == Notice { watch: second, number: 10 }
  expect runtime.take_notice() is none and runtime.usage().watches == 0
  for watch in [first, second] {
    expect runtime.watched_link(watch) fails :no_such_watch
    expect runtime.unwatch(watch) fails :no_such_watch
  }
}

test "a sleeper's dead record can be watched anew, and that doesn't wake it" {
  var (runtime, function) = setup()
  (task, queue) = (start(edit runtime, function), runtime.open_queue())
  (record, object) = (runtime.record(task, 0), runtime.allocate(1))
  runtime.set_slot(task, 0, :link(record))
  runtime.write(record, 0, :link(object))
  first = runtime.watch(record, 1)
  runtime.watch(object, 2)
  expect runtime.collect() == report(0, 0, 0)
  runtime.reach(task, 1)
  runtime.wait(task, queue, :number(5))
  expect runtime.collect() == report(1, 1, 0)

  third = runtime.watch(runtime.record(task, 0), 3)
  expect runtime.watched_link(first) is none
  expect runtime.locate(link_of(runtime, third)) == Position { task, frame: 0, offset: 4 }
  expect runtime.collect() == report(0, 1, 0)
  expect notices(edit runtime) == [1, 2, 3] and runtime.first_waiter(queue)?.task == task
}

test "a return and a finish end watches with no collection, and a refused return ends none" {
  var (runtime, function) = setup()
  task = runtime.spawn()
  watches = List.filled_by(3, frame => {
    runtime.call(task, function)
    runtime.watch(runtime.record(task, 0), u64(frame))
  })

  loan = runtime.lend(runtime.record(task, 0))
  expect runtime.leave(task) fails :lent_out
  expect runtime.finish(task) fails :lent_out
  expect runtime.take_notice() is none
  runtime.give_back(loan)
  runtime.leave(task)
  runtime.call(task, function)
  expect runtime.watched_link(watches[2]) is none
  expect runtime.locate(link_of(runtime, watches[1])) == Position { task, frame: 1, offset: 4 }
  runtime.finish(task)
  expect notices(edit runtime) == [2, 0, 1]
}

test "a watch follows its stack as it moves, and its link obeys the usual rules" {
  var (runtime, function) = setup()
  task = start(edit runtime, function)
  call_linked(edit runtime, task, function)
  field = runtime.field(runtime.record(task, 0), 1)
  runtime.write(field, 0, :number(55))
  watch = runtime.watch(field, 0)
  for _ in 2..200 { call_linked(edit runtime, task, function) }
  for _ in 3..200 { runtime.leave(task) }
  runtime.wait(task, runtime.open_queue(), :link(runtime.record(task, 0)))
  expect runtime.stack_usage(task).block_words == 2048
  expect runtime.collect() == report(0, 0, 1) and runtime.stack_usage(task).block_words == 64

  link = link_of(runtime, watch)
  expect runtime.locate(link) == Position { task, frame: 1, offset: 5 }
  expect runtime.read(link, 0) == :number(55)
  expect runtime.write(runtime.allocate(1), 0, :link(link)) fails :would_dangle
  runtime.collect()
  expect runtime.read(link, 0) fails :stale_link
  expect runtime.watch(link, 0) fails :stale_link
  expect runtime.read(link_of(runtime, watch), 0) == :number(55)
}

test "storing a watch's link keeps its object alive, and a cancelled watch gives no notice" {
  var (runtime, function) = setup()
  (first, second) = (start(edit runtime, function), start(edit runtime, function))
  object = runtime.allocate(1)
  runtime.set_slot(first, 0, :link(object))
  watches = List.filled_by(3, index => runtime.watch(object, u64(index + 1)))
  runtime.collect()
  runtime.set_slot(first, 0, :number(0))
  runtime.set_slot(second, 0, :link(link_of(runtime, watches[0])))
  expect runtime.collect() == report(0, 2, 0) and runtime.take_notice() is none
  runtime.set_slot(second, 0, :number(0))
  expect runtime.collect() == report(1, 2, 0)
  runtime.unwatch(watches[1])
  expect notices(edit runtime) == [1, 3]
  expect runtime.unwatch(watches[1]) fails :no_such_watch
}

test "a loan or a queue keeps a watch from ending" {
  var (runtime, function) = setup()
  task = start(edit runtime, function)
  (lent, awaited) = (runtime.allocate(1), runtime.allocate(1))
  loan = runtime.lend(lent)
  runtime.watch(lent, 1)
  runtime.wait(task, runtime.open_queue(), :link(awaited))
  runtime.watch(awaited, 2)
  for _ in 0..3 { runtime.collect() }
  runtime.wake(task)
  expect runtime.take_notice() is none
  expect runtime.collect() == report(1, 1, 0)
  runtime.give_back(loan)
  expect runtime.collect() == report(1, 1, 0)
  expect notices(edit runtime) == [2, 1]
}

test "watches on 100,000 sleepers pin nothing, and follow the stacks that are compacted" {
  var (runtime, function) = setup()
  queue = runtime.open_queue()
  var tasks = List<Task>(), watches = List<Watch>()
  for number in 0..100_000 {
    task = start(edit runtime, function)
    for _ in 1..=20 { call_linked(edit runtime, task, function) }
    field = runtime.field(runtime.record(task, 0), 1)
    runtime.write(field, 0, :number(u64(number)))
    watches.push(runtime.watch(field, u64(number)))
    for _ in 21..40 { call_linked(edit runtime, task, function) }
    runtime.wait(task, queue, :link(runtime.record(task, 0)))
    tasks.push(task)
  }

  runtime.collect()
  var finished = List<u64>()
  for number, task in tasks {
    if number % 50 == 0 { continue }
    runtime.finish(task)
    finished.push(u64(number))
  }

  expect runtime.collect() == report(0, 0, 0) and runtime.usage().reserved_stack_words <= 1_292_288
  expect finished.size == 98_000 and notices(edit runtime) == finished
  for number in 0..100_000 by 50 {
    link = link_of(runtime, watches[number])
    expect runtime.locate(link) == Position { task: tasks[number], frame: 20, offset: 5 }
    expect runtime.read(link, 0) == :number(u64(number))
  }
}

// test/full_size.stet times this.
test "each of 10,000 collections gives just its one notice, among 200,000 watches" {
  var (runtime, function) = setup()
  queue = runtime.open_queue()
  tasks = List.filled_by(100_000, number => {
    task = start(edit runtime, function)
    (object, record) = (runtime.allocate(4), runtime.record(task, 0))
    runtime.set_slot(task, 1, :link(object))
    runtime.wait(task, queue, :link(record))
    runtime.watch(object, u64(number))
    runtime.watch(record, u64(100_000 + number))
    task
  })

  runtime.collect()
  for number, task in tasks[..10_000] {
    runtime.set_slot(task, 1, :number(0))
    expect runtime.collect() == report(1, 0, 0) and notices(edit runtime) == [u64(number)]
  }

  expect runtime.usage().watches == 190_000
}

test "watches that end in one collection come in order, however their objects are freed" {
  var (runtime, function) = setup()
  (length, fields, is_old) = (each(2, 500), each(1, 2048), each(true, false))
  task = start(edit runtime, function)
  bystanders = List.filled_by(200, _ => runtime.allocate(1))
  for object in bystanders { _ = runtime.lend(object) }
  survivor = runtime.watch(bystanders[0], 0)
  runtime.set_slot(task, 1, :link(runtime.record(task, 0)))
  for number in 0..length {
    node = runtime.allocate(fields)
    runtime.write(node, 0, runtime.slot(task, 0))
    runtime.set_slot(task, 0, :link(node))
    runtime.watch(runtime.field(node, fields - 1), u64(2 * number))
    runtime.watch(runtime.record(task, 0), u64(2 * number + 1))
  }

  if is_old {
    expect runtime.collect() == report(0, 0, 0) and runtime.take_notice() is none
  }

  runtime.reach(task, 1)
  found = if each(true, false) { runtime.collect() } else { collect_afresh(edit runtime) }
  expect found == report(length, 1, 0)
  expect notices(edit runtime) == List.filled_by(2 * length, number => u64(number))
  expect runtime.watched_link(survivor) is not none
}

// The counts keep the new object when they see the link to it, and then free both.
test "a new object that only a dying one leads to gives one notice" {
  var (runtime, function) = setup()
  task = start(edit runtime, function)
  for _ in 0..100 { _ = runtime.lend(runtime.allocate(1)) }
  runtime.set_slot(task, 0, :link(runtime.allocate(1)))
  runtime.collect()
  holder = link_in(runtime.slot(task, 0))
  object = runtime.allocate(1)
  runtime.write(holder, 0, :link(object))
  runtime.watch(object, u64.max_value())
  runtime.reach(task, 1)
  expect runtime.collect() == report(2, 1, 0) and notices(edit runtime) == [u64.max_value()]
}

test "an older frame can be watched from a newer one, and a new task inherits no watch" {
  var (runtime, function) = setup()
  task = start(edit runtime, function)
  for _ in 0..2 { call_linked(edit runtime, task, function) }
  callers = link_in(runtime.slot(task, 0))
  runtime.watch(runtime.record(task, 0), 2)
  runtime.watch(callers, 1)
  for expected in [2, 1] {
    runtime.leave(task)
    expect notices(edit runtime) == [u64(expected)]
  }

  released = runtime.watch(runtime.record(task, 0), 0)
  runtime.finish(task)
  expect notices(edit runtime) == [0]
  successor = start(edit runtime, function)
  watch = runtime.watch(runtime.record(successor, 0), 3)
  expect watch != released
  expect runtime.unwatch(released) fails :no_such_watch
  runtime.leave(successor)
  expect notices(edit runtime) == [3]
}
