// On average, a call's time depends on the words that it's asked to use, and not on how large
// anything around them is. Only `locate` is let off, and the two costs that README.md gives.
//
// Each job is small, and is done many times in a Runtime where everything is large. If a call in it
// walked a record, a stack, a queue or a table, the test would go past its limit of steps.

import taskstacks { Function, Layout, Link, Queue, Runtime, Task, Value }
import ./helpers { link_in, new_list, new_ring }

const buffer_fields = 1 << 21
const many = 1 << 18
const piece = 8

type Job = use_fields | store_link | borrow_words | call | tail_call | sleep | spawn | open_queue

// The task is `many` frames deep, and its first frame has a long buffer. There's another in the
// heap. The queue has `many` sleepers, and as many loans are out.
data Large { runtime: Runtime, task: Task, function: Function, queue: Queue }

fn Large.new() -> Large {
  var runtime = Runtime.new()
  function = runtime.declare(Layout { slots: 2, records: [1], safepoints: [[0, 1]] })
  (task, queue) = (runtime.spawn(), runtime.open_queue())
  runtime.call(task, runtime.declare(Layout { records: [buffer_fields], safepoints: [[]] }))
  buffers = [Value.link(runtime.record(task, 0)), Value.link(runtime.allocate(buffer_fields))]
  runtime.call(task, function, buffers)
  for _ in 0..many {
    runtime.call(task, function, [runtime.slot(task, 0), runtime.slot(task, 1)])
  }

  for _ in 0..many {
    runtime.wait(runtime.spawn(), queue)
    _ = runtime.lend(runtime.allocate(1))
  }

  runtime.collect()
  Large { runtime, task, function, queue }
}

fn Large.buffer(self, slot: Int) -> Link { link_in(@runtime.slot(@task, slot)) }

fn Large.work(edit self, job: Job, slot: Int, round: Int) {
  field = @runtime.field(@buffer(slot), round * piece)
  number = Value.number(u64(round))
  match job {
    :use_fields => {
      @runtime.write(field, 1, number)
      expect @runtime.read(field, 1) == number
    }
    :store_link => @runtime.write(field, 0, :link(@runtime.field(field, 1)))
    :borrow_words => {
      loan = @runtime.lend(field, piece)
      @runtime.lent_words(loan).fill(u64(round))
      expect @runtime.read(@runtime.lent_link(loan), piece - 1) == number
      @runtime.give_back(loan)
    }
    :call => {
      @runtime.call(@task, @function, [:link(field)])
      @runtime.reach(@task, 0)
      @runtime.set_slot(@task, 1, :link(@runtime.record(@task, 0)))
      expect @runtime.leave(@task, number) == number
    }
    :tail_call => {
      @runtime.tail_call(@task, @function, [:link(@buffer(0)), :link(@buffer(1))])
      expect @runtime.stack_usage(@task).used_words == buffer_fields + 2 + 5 * (many + 1)
    }
    :sleep => {
      @runtime.wait(@task, @queue, :link(field))
      waiter = @runtime.first_waiter(@queue) else panic("the queue has sleepers")
      @runtime.wake(waiter.task)
      @runtime.wake(@task)
    }
    :spawn => {
      task = @runtime.spawn()
      @runtime.call(task, @function, [:link(@runtime.allocate(1))])
      expect @runtime.stack_usage(task).used_words == 5 and @runtime.usage().tasks == many + 2
      @runtime.finish(task)
    }
    :open_queue => @runtime.close_queue(@runtime.open_queue())
  }
}

test "a small job stays quick, however large the Runtime is" {
  job = each(Job.all)
  var large = Large.new()
  for round in 0..many { large.work(job, round % 2, round) }
}

// Each lent stack keeps a span that's otherwise empty, and the table of tasks is large.
test "a collection with nothing to give back stays quick, even where loans hold the memory" {
  var runtime = Runtime.new()
  function = runtime.declare(Layout { records: [1000], safepoints: [[]] })
  tasks = List.filled_by(many, _ => runtime.spawn())
  for task in tasks[..1600] {
    runtime.call(task, function)
    runtime.wait(task, runtime.open_queue())
  }

  for index, task in tasks {
    if index < 1600 and index % 8 == 0 {
      _ = runtime.lend(runtime.record(task, 0))
    } else {
      runtime.finish(task)
    }
  }

  for _ in 0..30_000 { runtime.collect() }
  expect runtime.usage().reserved_stack_words == 200 * 8192
}

type WatchJob = watch | follow | cancel | take_notice | call | spawn | tail_call | collect

// An old object and a record have `many` watches each, and as many notices are waiting.
test "a small job stays quick, however many watches there are on one thing" {
  job = each(WatchJob.all)
  var runtime = Runtime.new(), watches = List<taskstacks.Watch>()
  function = runtime.declare(Layout { slots: 2, records: [1], safepoints: [[0, 1]] })
  task = runtime.spawn()
  runtime.call(task, function)
  (record, object, dying) = (runtime.record(task, 0), runtime.allocate(1), runtime.allocate(1))
  runtime.set_slot(task, 0, :link(record))
  runtime.set_slot(task, 1, :link(object))
  for round in 0..many {
    for link in [record, object, dying] { watches.push(runtime.watch(link, u64(round))) }
  }

  runtime.collect()
  for round in 0..many / 4 {
    match job {
      :watch => {
        link = runtime.watched_link(watches[round % 2]) else panic("it's alive")
        runtime.watch(link, 0)
      }
      :follow => expect (runtime.watched_link(watches[round]) is none) == (round % 3 == 2)
      :cancel => runtime.unwatch(watches[many + round])
      :take_notice => expect runtime.take_notice()?.number == u64(round)
      :call | :spawn => {
        caller = if job is :call { task } else { runtime.spawn() }
        runtime.call(caller, function)
        watch = runtime.watch(runtime.record(caller, 0), 0)
        if job is :call { runtime.leave(caller) } else { runtime.finish(caller) }
        expect runtime.watched_link(watch) is none
      }
      :tail_call => {
        if round == 0 { runtime.call(task, function) }
        watch = runtime.watch(runtime.record(task, 0), 0)
        runtime.tail_call(task, function)
        expect runtime.watched_link(watch) is none
      }
      // The task is traced each time.
      :collect => {
        runtime.reach(task, 0)
        expect runtime.collect().freed_objects == 0
      }
    }
  }
}

// Each sleeper's record and object are watched.
test "a collection that ends one watch stays quick, however many things are watched" {
  var runtime = Runtime.new()
  function = runtime.declare(Layout { slots: 1, records: [1], safepoints: [[0]] })
  queue = runtime.open_queue()
  tasks = List.filled_by(many, number => {
    (task, object) = (runtime.spawn(), runtime.allocate(1))
    runtime.call(task, function, [:link(object)])
    runtime.watch(object, u64(number))
    runtime.watch(runtime.record(task, 0), 0)
    runtime.wait(task, queue, :link(runtime.record(task, 0)))
    task
  })

  runtime.collect()
  for number, task in tasks[..many / 4] {
    runtime.set_slot(task, 0, :number(0))
    runtime.collect()
    expect runtime.take_notice()?.number == u64(number)
  }
}

// ---- Collections ----

// How much of a burst is still there.
type Left = everything | scattered | nothing

fn Left.has(self, number: Int) -> Bool {
  self is :everything or (self is :scattered and number % 30 == 0)
}

// There's a burst of everything that the Runtime keeps a table of: tasks, their blocks and spans,
// queues, loans, watches, pages and large objects. A collection may look at each loan that's out,
// so only a few of those are left.
test "a collection with nothing to do stays quick, whatever there is or has been many of" {
  left = each(Left.all)
  var runtime = Runtime.new(), loans = List<taskstacks.Loan>()
  shallow = runtime.declare(Layout { slots: 1, records: [1], safepoints: [[0]] })
  deep = runtime.declare(Layout { slots: 1, records: [4000], safepoints: [[0]] })
  tasks = List.filled_by(many, number => {
    task = runtime.spawn()
    object = runtime.allocate([2047, 2048].get(number % 32) else 1)
    runtime.call(task, if number % 64 == 0 { deep } else { shallow }, [:link(object)])
    for link in [object, runtime.record(task, 0)] {
      runtime.watch(link, 0)
      loans.push(runtime.lend(link, 1))
    }

    runtime.wait(task, runtime.open_queue())
    task
  })

  runtime.collect()
  for loan in loans[2..] { runtime.give_back(loan) }
  for number, task in tasks {
    if number > 0 and not left.has(number) { runtime.finish(task) }
  }

  runtime.collect()
  for _ in 0..4 * many { expect runtime.collect().freed_objects == 0 }
}

// What a trace of the whole heap could have to go through.
type Hoard =
  | nothing
  | numbers
  | links
  | buffers
  | objects
  | frames
  | stack_links
  | tasks
  | finished_tasks

// A task that takes turns with collections, among sleepers that hold a hoard.
data Neighbor { runtime: Runtime, function: Function, task: Task }

fn Neighbor.new(hoard: Hoard) -> Neighbor {
  var runtime = Runtime.new()
  function = runtime.declare(Layout { slots: 8, records: [54], safepoints: [[0, 1, 2, 3]] })
  (task, sleeper, queue) = (runtime.spawn(), runtime.spawn(), runtime.open_queue())
  (object, buffer) = (Value.link(runtime.allocate(1)), runtime.allocate(1))
  runtime.call(task, function)
  runtime.call(sleeper, function, [:link(buffer), object])
  match hoard {
    :nothing => {}
    :numbers => runtime.write(buffer, 0, :link(runtime.allocate(8 * buffer_fields)))
    :links => runtime.write(buffer, 0, runtime.filled(buffer_fields, _ => object))
    :buffers | :objects => {
      fields = if hoard is :buffers { 2047 } else { 1 }
      entries = List.filled_by(4 * buffer_fields / (fields + 7), _ => runtime.allocate(fields))
      runtime.write(buffer, 0, runtime.filled(entries.size, index => :link(entries[index])))
    }
    :frames => for _ in 0..many { runtime.call(sleeper, function) }
    :stack_links => for _ in 0..many / 4 { runtime.call(sleeper, function, [object; 4]) }
    :tasks => for _ in 0..many { runtime.wait(runtime.spawn(), queue) }
    :finished_tasks => for other in List.filled_by(many, _ => runtime.spawn()) {
      runtime.finish(other)
    }
  }

  runtime.wait(sleeper, queue)
  runtime.collect()
  Neighbor { runtime, function, task }
}

fn Runtime.filled(edit self, fields: Int, value_for: fn(Int) -> Value) -> Value {
  object = @allocate(fields)
  for index in 0..fields { @write(object, index, value_for(index)) }
  :link(object)
}

test "freeing a list or a ring stays quick, whatever the sleepers hold" {
  var Neighbor { runtime, task, .. } = Neighbor.new(each(Hoard.all))
  for (length, rounds) in [(4, 50_000), (1000, 2000)] {
    for round in 0..rounds {
      chain = if round % 2 == 0 {
        new_list(edit runtime, length)
      } else {
        new_ring(edit runtime, length)
      }

      runtime.set_slot(task, 0, chain)
      expect runtime.collect().freed_objects == length or round == 0
    }
  }
}

type Grip = slot | record | queue | loan | other_task

// Holds a value over a collection in one of the ways that a task can, and then lets go of it.
fn Neighbor.hold(edit self, grip: Grip, value: Value) -> Value {
  holder = if grip is :other_task { @runtime.spawn() } else { @task }
  @runtime.call(holder, @function)
  queue = @runtime.open_queue()
  var loan: taskstacks.Loan? = none
  match grip {
    :slot | :other_task => @runtime.set_slot(holder, 0, value)
    :record => {
      @runtime.write(@runtime.record(holder, 0), 0, value)
      @runtime.set_slot(holder, 0, :link(@runtime.record(holder, 0)))
    }
    :queue => @runtime.wait(holder, queue, value)
    :loan => loan = @runtime.lend(link_in(value))
  }

  expect @runtime.collect().freed_objects == 0
  held = match grip {
    :slot | :other_task => @runtime.slot(holder, 0)
    :record => @runtime.read(@runtime.record(holder, 0), 0)
    :queue => @runtime.first_waiter(queue)?.value else panic("it's waiting")
    :loan => Value.link(@runtime.lent_link(loan else panic("it's lent")))
  }

  if loan is some(out) { @runtime.give_back(out) }
  @runtime.wake(holder)
  if holder == @task { @runtime.leave(holder) } else { @runtime.finish(holder) }
  @runtime.close_queue(queue)
  held
}

// In each round, what was held loses that link, and is held again through some new objects. It may
// also link back to them, as in a doubly linked list.
test "still holding an old object costs nothing for what's behind it, however it's held" {
  (grip, new_objects) = (each(Grip.all), each(0, 1, 3))
  var neighbor = Neighbor.new(:nothing)
  behind = new_ring(edit neighbor.runtime, many)
  var front = neighbor.runtime.filled(2, _ => behind)
  for round in 0..30_000 {
    for _ in 0..new_objects {
      node = neighbor.runtime.filled(2, index => if index == 0 { front } else { :number(0) })
      if round % 2 == 0 { neighbor.runtime.write(link_in(front), 1, node) }
      front = node
    }

    front = neighbor.hold(grip, front)
  }
}

// The ways that a collection can come to look at a sleeper's old object.
type Brush = let_go | give_back | overwrite | free_holder | free_ring | trace_everything

// The sleeper has a table of buffers, and every round writes a number to one of them.
test "an object that has never held a link costs nothing for its length" {
  brush = each(Brush.all)
  (count, fields, rounds) = each((1, 8 * buffer_fields, 20_000), (100, 2047, 100_000))
  var Neighbor { runtime, function, task } = Neighbor.new(:nothing)
  buffers = List.filled_by(count, _ => Value.link(runtime.allocate(fields)))
  sleeper = runtime.spawn()
  runtime.call(sleeper, function, [runtime.filled(count, index => buffers[index])])
  runtime.wait(sleeper, runtime.open_queue())
  runtime.set_slot(task, 1, :link(runtime.allocate(1)))
  for round in 0..rounds {
    shared = runtime.slot(sleeper, 0)
    runtime.write(link_in(runtime.read(link_in(shared), 0)), round % fields, :number(7))
    value = if round % 2 == 0 { shared } else { Value.number(0) }
    match brush {
      :let_go => runtime.set_slot(task, 0, value)
      :give_back => {
        loan = runtime.lend(link_in(shared), 0)
        runtime.collect()
        runtime.give_back(loan)
      }
      :overwrite => runtime.write(link_in(runtime.slot(task, 1)), 0, value)
      :free_holder => runtime.set_slot(task, 0, new_list(edit runtime, 2, shared))
      :free_ring => {
        node = runtime.allocate(2)
        for index, held in [Value.link(node), shared] { runtime.write(node, index, held) }
        runtime.set_slot(task, 0, :link(node))
      }
      // Such a trace still goes through the tags in the pages, so it's only free of large objects.
      :trace_everything => if count == 1 {
        runtime.set_slot(task, 0, value)
        _ = taskstacks.collect_afresh(edit runtime)
      }
    }

    runtime.collect()
  }

  runtime.finish(task)
  runtime.collect()
  expect runtime.usage().heap_objects == count + 3
}

// ---- Allocating ----

// A table's entries are made in order, so its gaps are where the heap's free cells are.
data Table { runtime: Runtime, loan: taskstacks.Loan, gaps: List<Int> }

fn Table.new(count: Int, fields: Int, is_gap: fn(Int) -> Bool) -> Table {
  var runtime = Runtime.new()
  entries = runtime.allocate(count)
  for index in 0..count {
    runtime.write(entries, index, :link(runtime.allocate(fields)))
  }

  loan = runtime.lend(entries, 0)
  runtime.collect()
  Table { runtime, loan, gaps: List.filled_by(count, index => index).filter(is_gap) }
}

fn Table.drop_gaps(edit self) {
  for index in @gaps { @runtime.write(@runtime.lent_link(@loan), index, :number(0)) }
  expect @runtime.collect().freed_objects == @gaps.size
}

// One run of objects in every so many dies.
test "making an object stays quick in a large heap, wherever others have died" {
  fields = each(1, 6)
  (run, spacing) = each((1, 3), (1, 100), (1, 1000), (1, 4000), (40, 4000))
  var large = Table.new(4 * many, fields, index => index % spacing < run)
  large.drop_gaps()
  for _ in 0..32 * many / large.gaps.size {
    for _ in large.gaps { _ = large.runtime.allocate(fields) }
    expect large.runtime.collect().freed_objects == large.gaps.size
  }
}

test "replacing the objects that have died takes under 1% more memory, wherever they were" {
  fields = each(1, 6, 63, 700, 2048)
  spacing = each(1, 2, 10, 50, 127, 129, 1000)
  var large = Table.new(8 * many / (fields + 1), fields, index => index % spacing == 0)
  reserved = large.runtime.usage().reserved_words
  for _ in 0..3 {
    large.drop_gaps()
    for index in large.gaps {
      entry = large.runtime.allocate(fields)
      large.runtime.write(large.runtime.lent_link(large.loan), index, :link(entry))
    }

    expect large.runtime.collect().freed_objects == 0
    expect 100 * large.runtime.usage().reserved_words < 101 * reserved
  }
}
