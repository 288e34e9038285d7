// A burst of tasks goes to sleep, and then most of them come back up or finish.

import taskstacks { Function, Layout, Queue, Runtime, Task }

const task_count = 100_000

// A task's number is its place in `tasks`. They all sleep in the one queue.
data Burst { runtime: Runtime, function: Function, queue: Queue, tasks: List<Task> = [] }

// Puts all the tasks to sleep this many frames deep, and collects. A frame is ten words.
fn Burst.new(depth: Int) -> Burst {
  var runtime = Runtime.new()
  function = runtime.declare(Layout { slots: 2, records: [6], safepoints: [[0, 1]] })
  queue = runtime.open_queue()
  var burst = Burst { runtime, function, queue }
  for number in 0..task_count {
    task = burst.start(depth, frame => mark(number, frame))
    burst.sleep(task)
    burst.tasks.push(task)
  }

  burst.runtime.collect()
  burst
}

fn mark(number: Int, frame: Int) -> u64 { u64(100 * number + frame) }

// Each frame has a link to its caller's record in slot 0, and fills its own record with a number.
fn Burst.start(edit self, depth: Int, number_for: fn(Int) -> u64) -> Task {
  task = @runtime.spawn()
  @runtime.call(task, @function)
  for frame in 0..depth {
    if frame > 0 {
      @runtime.call(task, @function, [:link(@runtime.record(task, 0))])
    }

    record = @runtime.record(task, 0)
    for field in 0..6 { @runtime.write(record, field, :number(number_for(frame))) }
  }

  task
}

fn Burst.sleep(edit self, task: Task) {
  @runtime.wait(task, @queue, :link(@runtime.record(task, 0)))
}

test "packed stacks are counted at what they really hold" {
  var burst = Burst.new(1)
  usage = burst.runtime.usage()
  expect usage.stack_words == 6_400_000
  expect 1_000_000 <= usage.reserved_words <= 2_000_000
  expect usage.reserved_stack_words == usage.reserved_words

  for task in burst.tasks { burst.runtime.finish(task) }
  burst.runtime.collect()
  expect burst.runtime.usage().reserved_words == 0
    and burst.runtime.usage().reserved_stack_words == 0
}
