// A burst of tasks goes to sleep, and then most of them come back up or finish.

import taskstacks { Function, Layout, Position, Queue, Report, Runtime, StackUsage, Task, block_of }
import ./helpers { link_in }

const task_count = 100_000

// A task's number is its place in `tasks`. They all sleep in the one queue.
data Burst { runtime: Runtime, function: Function, queue: Queue, tasks: List<Task> = [] }

// Puts all the tasks to sleep this many frames deep, and collects. A frame is ten words.
fn Burst.new(depth: Int) -> Burst {
  var runtime = Runtime.new()
  function = runtime.declare(Layout { slots: 2, records: [6], safepoints: [[0, 1]] })
  queue = runtime.open_queue()
  var burst = Burst { runtime, function, queue }
  for number in 0..task_count {
    task = burst.start(depth, frame => mark(number, frame))
    burst.sleep(task)
    burst.tasks.push(task)
  }

  burst.runtime.collect()
  burst
}

fn mark(number: Int, frame: Int) -> u64 { u64(100 * number + frame) }

// Each frame has a link to its caller's record in slot 0, and fills its own record with a number.
fn Burst.start(edit self, depth: Int, number_for: fn(Int) -> u64) -> Task {
  task = @runtime.spawn()
  @runtime.call(task, @function)
  for frame in 0..depth {
    if frame > 0 {
      @runtime.call(task, @function, [:link(@runtime.record(task, 0))])
    }

    record = @runtime.record(task, 0)
    for field in 0..6 { @runtime.write(record, field, :number(number_for(frame))) }
  }

  task
}

fn Burst.sleep(edit self, task: Task) {
  @runtime.wait(task, @queue, :link(@runtime.record(task, 0)))
}

fn Burst.finish_all_but_every(edit self, step: Int) {
  for number, task in @tasks {
    if number % step != 0 { @runtime.finish(task) }
  }
}

fn Burst.expect_memory(self, stack_words: Int, most_reserved: Int) {
  expect @runtime.usage().stack_words == stack_words
  expect @runtime.usage().reserved_stack_words <= most_reserved
}

// Wakes the task at the front of the queue, which has to be this one and be as it fell asleep.
fn Burst.wake_and_check(edit self, number: Int) {
  task = @tasks[number]
  waiter = @runtime.first_waiter(@queue) else panic("a sleeper was lost")
  expect waiter.task == task
  @runtime.wake(task)
  expect @runtime.stack_usage(task) == StackUsage { block_words: 512, used_words: 400 }
  var link = waiter.value
  for frame in reverse 0..40 {
    expect @runtime.locate(link_in(link)) == Position { task, frame, offset: 4 }
    for field in 0..6 {
      expect @runtime.read(link_in(link), field) == :number(mark(number, frame))
    }

    link = @runtime.leave(task, @runtime.slot(task, 0))
  }
}

test "one collection gives back what shrunk stacks leave between deep ones" {
  var burst = Burst.new(40)
  for number, task in copy burst.tasks {
    if number % 10 == 0 { continue }
    burst.runtime.wake(task)
    for _ in 1..40 { burst.runtime.leave(task) }
    burst.sleep(task)
  }

  expect burst.runtime.collect().shrunk_stacks == 90_000
  burst.expect_memory(10_880_000, 16_844_288)
  for number in 0..task_count by 10 { burst.wake_and_check(number) }
}

test "one collection gives back what finished stacks leave, and the sleepers don't notice" {
  var burst = Burst.new(40)
  burst.finish_all_but_every(50)
  nothing = Report { freed_objects: 0, dead_records: 0, shrunk_stacks: 0 }
  expect burst.runtime.collect() == nothing
  burst.expect_memory(1_024_000, 2_060_288)

  sleepers = List.filled_by(task_count / 50, index => burst.tasks[50 * index])
  (blocks, usage) = (sleepers.map(task => block_of(burst.runtime, task)), burst.runtime.usage())
  expect burst.runtime.collect() == nothing and burst.runtime.usage() == usage
  expect sleepers.map(task => block_of(burst.runtime, task)) == blocks

  for number in 0..task_count by 50 { burst.wake_and_check(number) }
  expect burst.runtime.first_waiter(burst.queue) is none
}

test "lent stacks stay where they are while the memory around them is given back and reused" {
  var burst = Burst.new(40)
  lenders = List.filled_by(100, index => burst.tasks[1000 * index])
  loans = lenders.map(task => burst.runtime.lend(burst.runtime.record(task, 0)))
  blocks = lenders.map(task => block_of(burst.runtime, task))
  burst.finish_all_but_every(50)
  burst.runtime.collect()
  burst.expect_memory(1_024_000, 2_879_488)
  expect lenders.map(task => block_of(burst.runtime, task)) == blocks
  expect burst.runtime.usage().reserved_stack_words == 1_024_000  // The lent spans are filled too.

  newcomers = List.filled_by(10_000, _ => burst.start(40, _ => 9))
  for index, loan in loans {
    expect burst.runtime.lent_words(loan) == [mark(1000 * index, 39); 6]
    burst.runtime.lent_words(loan).fill(7)
    record = burst.runtime.record(lenders[index], 0)
    for field in 0..6 { expect burst.runtime.read(record, field) == :number(7) }
  }

  for task in newcomers { burst.runtime.finish(task) }
  for loan in loans { burst.runtime.give_back(loan) }
  burst.runtime.collect()
  burst.expect_memory(1_024_000, 2_060_288)
}

test "one collection gives back what finished stacks leave between packed ones" {
  var burst = Burst.new(3)
  burst.finish_all_but_every(50)
  burst.runtime.collect()
  burst.expect_memory(128_000, 716_288)
}

test "packed stacks are counted at what they really hold" {
  var burst = Burst.new(1)
  usage = burst.runtime.usage()
  expect usage.stack_words == 6_400_000
  expect 1_000_000 <= usage.reserved_words <= 2_000_000
  expect usage.reserved_stack_words == usage.reserved_words

  for task in burst.tasks { burst.runtime.finish(task) }
  burst.runtime.collect()
  expect burst.runtime.usage().reserved_words == 0
    and burst.runtime.usage().reserved_stack_words == 0
}
