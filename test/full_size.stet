// Times the package at the size that it's meant for, and checks its answers there.

import random
import taskstacks { Layout, Link, Queue, Runtime }
import ../tests/helpers { check, link_in }

const sleepers = 100_000

fn timed(label: Str, work: fn() fails taskstacks.Refusal) {
  start = Clock.monotonic()
  work()
  Console.print("{label}: {(Clock.monotonic() - start).ms()} ms")
}

fn print_memory(runtime: Runtime) {
  usage = runtime.usage()
  (stacks, heap) = (usage.stack_words >> 17, usage.heap_words >> 17)
  Console.print("  stacks {stacks} MiB, heap {heap} MiB, reserved {usage.reserved_words >> 17} MiB")
}

// Each task goes 60 frames deep, comes back, and sleeps with one live object and one dead one.
fn sleeping_tasks() {
  var runtime = Runtime.new()
  serve = runtime.declare(Layout { slots: 1, records: [2, 2], safepoints: [[0], []] })
  helper = runtime.declare(Layout { slots: 3, records: [3], safepoints: [[0]] })
  inbox = runtime.open_queue()
  timed("{sleepers} tasks go 60 frames deep, and sleep", () => {
    for number in 0..sleepers {
      task = runtime.spawn()
      runtime.call(task, serve)
      runtime.write(runtime.record(task, 0), 0, :link(runtime.allocate(63)))
      session = runtime.allocate(3)
      runtime.write(session, 0, :number(u64(number)))
      runtime.write(runtime.record(task, 1), 0, :link(session))
      for _ in 0..60 { runtime.call(task, helper, [:link(runtime.record(task, 0))]) }
      for _ in 0..60 { runtime.leave(task) }
      runtime.reach(task, 1)
      runtime.call(task, helper, [:link(runtime.record(task, 1))])
      runtime.wait(task, inbox, :link(runtime.field(runtime.record(task, 0), 2)))
    }
  })

  print_memory(runtime)
  timed("the first collection", () => {
    report = runtime.collect()
    check(report.freed_objects == sleepers and report.shrunk_stacks == sleepers, "the report")
  })

  print_memory(runtime)
  check(runtime.usage().stack_words == 64 * sleepers, "idle tasks' sizes aren't small")
  check(runtime.usage().reserved_words < 70 * sleepers, "idle tasks aren't small")
  timed("another, with nothing to free", () => check(runtime.collect().freed_objects == 0, "freed"))
  timed("waking them all", () => wake_all(edit runtime, inbox))
  runtime.collect()
  check(runtime.usage().reserved_words == 0, "memory is left over")
}

fn wake_all(edit runtime: Runtime, inbox: Queue) {
  for number in 0..sleepers {
    waiter = runtime.first_waiter(inbox) else panic("wrong: a sleeper was lost")
    runtime.write(link_in(waiter.value), 0, :number(7))
    runtime.wake(waiter.task)
    check(runtime.read(runtime.record(waiter.task, 0), 2) == :number(7), "a queue's link")
    session = link_in(runtime.read(link_in(runtime.slot(waiter.task, 0)), 0))
    check(runtime.read(session, 0) == :number(u64(number)), "a link between frames")
    runtime.finish(waiter.task)
  }
}

// Each frame's record is alive only through the record in the frame above it.
fn deep_stack() {
  depth = 1_000_000
  var runtime = Runtime.new()
  function = runtime.declare(Layout { slots: 1, records: [2], safepoints: [[0], []] })
  task = runtime.spawn()
  runtime.call(task, function)
  timed("one task goes {depth} frames deep", () => {
    for _ in 0..depth {
      runtime.write(runtime.record(task, 0), 0, runtime.slot(task, 0))
      runtime.reach(task, 1)
      runtime.call(task, function, [:link(runtime.record(task, 0))])
    }
  })

  timed("collecting it", () => check(runtime.collect().dead_records == 1, "dead records"))
  for _ in 0..depth / 2 + depth / 4 { runtime.leave(task) }
  runtime.call(task, function, [:link(runtime.record(task, 0))])
  timed("shrinking it", () => check(runtime.collect().shrunk_stacks == 1, "shrinking"))
  var next = runtime.slot(task, 0), length = 0
  while next is :link(link) {
    next = runtime.read(link, 0)
    length += 1
  }

  check(length == depth / 4 + 1, "the chain of records")
}

// A binary tree whose nodes are scattered through the heap, so nearly every link is a cache miss.
fn scattered_heap() {
  count = 4_000_000
  var runtime = Runtime.new(), nodes = List<Link>(), rng = random.new(1)
  timed("allocating {count} objects", () => {
    for _ in 0..count { nodes.push(runtime.allocate(3)) }
  })

  rng.shuffle(edit nodes)
  for child in 2..count {
    runtime.write(nodes[child / 2], child % 2, :link(nodes[child]))
  }

  _ = runtime.lend(nodes[1])
  timed("collecting them", () => check(runtime.collect().freed_objects == 1, "freed objects"))
}

// Dropping a link into a ring puts all of it in doubt, so the whole heap is traced again.
fn changing_ring() {
  count = 2_000_000
  var runtime = Runtime.new(), rng = random.new(1)
  var nodes = List.filled_by(count, _ => runtime.allocate(2))
  rng.shuffle(edit nodes)
  for index, node in nodes {
    runtime.write(node, 0, :link(nodes[(index + 1) % count]))
    runtime.write(node, 1, :link(nodes[index / 2]))
  }

  holder = runtime.allocate(1)
  runtime.write(holder, 0, :link(nodes[0]))
  loan = runtime.lend(holder)
  runtime.collect()
  runtime.write(
    runtime.lent_link(loan),
    0,
    runtime.read(link_in(runtime.read(runtime.lent_link(loan), 0)), 0),
  )
  timed("collecting a ring of {count} objects that has lost a link", () => {
    check(runtime.collect().freed_objects == 0, "a live ring")
  })

  runtime.give_back(loan)
  timed("freeing it", () => check(runtime.collect().freed_objects == count + 1, "a dead ring"))
}

fn taking_turns() {
  turns = 5_000_000
  var runtime = Runtime.new()
  function = runtime.declare(Layout { slots: 2, records: [2], safepoints: [[0]] })
  tasks = List.filled_by(1000, _ => runtime.spawn())
  for task in tasks { runtime.call(task, function) }
  timed("{turns} turns of a call and a return", () => {
    for turn in 0..turns {
      runtime.call(tasks[turn % 1000], function, [:number(u64(turn))])
      check(runtime.slot(tasks[turn % 1000], 0) == :number(u64(turn)), "an argument")
      runtime.leave(tasks[turn % 1000])
    }
  })

  queue = runtime.open_queue()
  timed("{turns} turns that also sleep and wake", () => {
    for turn in 0..turns {
      task = tasks[turn % 1000]
      runtime.wake(task)
      runtime.call(task, function)
      runtime.leave(task)
      runtime.wait(task, queue, :link(runtime.record(task, 0)))
    }
  })
}

// A server's loop, which passes on a link to its caller's record and a count of its requests.
fn looping(depth: Int) {
  turns = 10_000_000
  var runtime = Runtime.new()
  function = runtime.declare(Layout { slots: 2, records: [2], safepoints: [[0, 1]] })
  task = runtime.spawn()
  for _ in 1..depth { runtime.call(task, function) }
  runtime.write(runtime.record(task, 0), 0, :number(7))
  runtime.call(task, function, [:link(runtime.record(task, 0))])
  before = runtime.stack_usage(task)
  timed("{turns} returns and calls, {depth} frames deep", () => {
    for turn in 0..turns {
      state = runtime.leave(task, runtime.slot(task, 0))
      runtime.call(task, function, [state, :number(u64(turn))])
    }
  })

  timed("{turns} tail calls there", () => {
    for turn in 0..turns {
      runtime.tail_call(task, function, [runtime.slot(task, 0), :number(u64(turns + turn))])
    }
  })

  check(runtime.stack_usage(task) == before, "a loop's stack has changed its size")
  check(runtime.read(link_in(runtime.slot(task, 0)), 0) == :number(7), "a loop's link")
  check(runtime.slot(task, 1) == :number(u64(2 * turns - 1)), "a loop's count")
}

fn old_objects() {
  count = 20_000_000
  var runtime = Runtime.new()
  loans = [runtime.lend(runtime.allocate(1024)), runtime.lend(runtime.allocate(4096))]
  runtime.collect()
  for index, size in ["small", "large"] {
    array = runtime.lent_link(loans[index])
    timed("{count} writes and reads in an old, {size} object", () => {
      for step in 0..count {
        runtime.write(array, step & 1023, :number(u64(step)))
        check(runtime.read(array, (step + 1) & 1023) is :number(_), "a field")
      }
    })
  }
}

fn tiny_programs() {
  timed("10000 runtimes with one task and one object", () => {
    for _ in 0..10_000 {
      var runtime = Runtime.new()
      task = runtime.spawn()
      runtime.call(task, runtime.declare(Layout { slots: 1, safepoints: [[0]] }))
      runtime.set_slot(task, 0, :link(runtime.allocate(1)))
      check(runtime.collect().freed_objects == 0, "a tiny heap")
    }
  })
}

// Each task watches an object and its record. Then one object dies in each collection.
fn watching_tasks() {
  var runtime = Runtime.new()
  function = runtime.declare(Layout { slots: 2, records: [2], safepoints: [[0, 1]] })
  queue = runtime.open_queue()
  tasks = List.filled_by(sleepers, _ => runtime.spawn())
  for number, task in tasks {
    runtime.call(task, function)
    (object, record) = (runtime.allocate(4), runtime.record(task, 0))
    runtime.set_slot(task, 1, :link(object))
    runtime.wait(task, queue, :link(record))
    runtime.watch(object, u64(number))
    runtime.watch(record, u64(sleepers + number))
  }

  runtime.collect()
  timed("10000 collections that each end one of {2 * sleepers} watches", () => {
    for number, task in tasks[..10_000] {
      runtime.set_slot(task, 1, :number(0))
      check(runtime.collect().freed_objects == 1, "a watched object")
      check(runtime.take_notice()?.number == u64(number), "its notice")
    }
  })
}

// The watches are on as many objects, or on the records of as many frames.
fn many_watches(is_in_heap: Bool) {
  count = 1_000_000
  var runtime = Runtime.new()
  function = runtime.declare(Layout { records: [1], safepoints: [[]] })
  task = runtime.spawn()
  timed("making and watching {count} {if is_in_heap { "objects" } else { "records" }}", () => {
    for number in 0..count {
      if not is_in_heap { runtime.call(task, function) }
      link = if is_in_heap { runtime.allocate(1) } else { runtime.record(task, 0) }
      runtime.watch(link, u64(number))
    }
  })

  timed("the collection that ends them", () => { runtime.collect() })
  timed("taking their notices", () => {
    for number in 0..count {
      check(runtime.take_notice()?.number == u64(number), "a notice")
    }
  })

  check(runtime.usage().watches == 0, "watches are left over")
}

fn main() {
  sleeping_tasks()
  deep_stack()
  scattered_heap()
  changing_ring()
  taking_turns()
  looping(2)
  looping(1_000_000)
  old_objects()
  tiny_programs()
  watching_tasks()
  many_watches(true)
  many_watches(false)
}
