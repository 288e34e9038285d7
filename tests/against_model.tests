// Runs each kind of random program on the package and on the plain model.

import random
import taskstacks { Function, Layout, Link, Loan, Queue, Refusal, Runtime, Task, Watch, block_of }
import ./world { Both, World, expect_same, succeeds_unless }

// Frames with no slots or nothing at all, and frames that fill a block exactly or outgrow a span.
const odd_layouts: List<Layout> = [
  Layout { safepoints: [[]] },
  Layout { records: [1, 1, 1, 1], safepoints: [[]] },
  Layout { slots: 2, records: [60], safepoints: [[1, 0, 1], []] },
  Layout { slots: 1, records: [253], safepoints: [[0]] },
  Layout { slots: 2, records: [8188, 1], safepoints: [[0, 1], [1]] },
]

test "the package agrees with the plain model" (seed: u32) {
  set_time_limit(120s)
  var world = World.new(seed, 3)
  for _ in 0..400 { world.step() }
  expect_same(world)
}

test "it agrees with the model for empty frames and very long ones" (seed: u32) {
  set_time_limit(120s)
  var world = World.new(seed, 3, odd_layouts)
  for _ in 0..120 { world.step() }
  expect_same(world)
}

// That's more than a word of the touched bits, and more than any lookahead.
test "it agrees with the model when most of 70 tasks are left alone" (seed: u32) {
  set_time_limit(120s)
  var world = World.new(seed, 70)
  for task in 0..world.tasks.size {
    world.call(task)
    world.set_slot(task, world.allocate(1))
    if task % 2 == 0 { world.wait(task, world.pick(task)) }
  }

  for _ in 0..150 { world.step() }
  expect_same(world)
}

// Fills the rest of a task's span with sleepers that the model doesn't know of, and returns them.
fn World.crowd_around(edit self, task: Int, queue: Queue) -> List<Task> {
  words = block_of(@runtime, @tasks[task]).words()
  if words == 0 { return [] }  // All its calls were refused.
  function = @runtime.declare(Layout { slots: words - 1, safepoints: [[]] })
  List.filled_by(8192 / words, _ => {
    other = @runtime.spawn()
    @runtime.call(other, function)
    @runtime.wait(other, queue)
    other
  })
}

// When the crowds leave, each task has a span to itself, which is far more than the limit allows.
test "it agrees with the model when the stacks have to be compacted" (seed: u32) {
  set_time_limit(120s)
  var world = World.new(seed, 120), crowds = List<Task>()
  queue = world.runtime.open_queue()
  for task in 0..world.tasks.size {
    world.busy = [task]
    for _ in 0..=world.rng.below(3) {
      world.call(task)
      world.set_slot(task, world.pick(task))
      world.write(world.pick(task), world.pick(task))
      world.watch(task)
    }

    for _ in 0..world.rng.below(4) { world.wait(task, world.pick(task)) }
    if world.rng.below(20) == 0 { world.lend(world.pick(task)) }

    // Even if the task before is awake, it has now given up its roomy block to this one.
    if task > 0 { crowds.extend(world.crowd_around(task - 1, queue)) }
  }

  // After this, most tasks are left alone, and the next collection doesn't trace them.
  if world.rng.below(3) > 0 {
    expect world.runtime.collect() == world.plain.collect()
    world.expect_stale(none)
    for _ in 0..20 {
      world.wait(world.rng.below(120), Both { value: :number(1), held: :number(1) })
    }
  }

  for task in crowds { world.runtime.finish(task) }
  blocks = world.tasks.map(task => block_of(world.runtime, task))
  world.collect()
  var moved = 0
  for index, task in world.tasks {
    block = block_of(world.runtime, task)
    moved += Int(block != blocks[index] and block.words() == blocks[index].words())
  }

  expect moved > 30
  world.busy = [0, 60, 119]
  for _ in 0..60 { world.step() }
  expect_same(world)
}

// ---- Refused calls ----

// What a caller needs in order to make every kind of mistake.
data Mistakes {
  finished: Task,
  closed: Queue,
  given_back: Loan,
  cancelled: Watch,
  huge: Function,
  stale: Link,
}

fn Mistakes.new(edit runtime: Runtime) -> Mistakes {
  (finished, closed, stale) = (runtime.spawn(), runtime.open_queue(), runtime.allocate(1))
  (given_back, cancelled) = (runtime.lend(stale), runtime.watch(stale, 1))
  runtime.unwatch(cancelled)
  runtime.finish(finished)
  runtime.close_queue(closed)
  runtime.give_back(given_back)
  runtime.collect()
  huge = runtime.declare(Layout { records: [(1 << 31) - 2], safepoints: [[]] })
  Mistakes { finished, closed, given_back, cancelled, huge, stale }
}

// Makes calls that have to be refused. Most of them make the task current first.
fn World.misuse(edit self, mistakes: Mistakes, index: Int) {
  (task, function, stale) = (@tasks[index], @functions[0], @stale.last() else mistakes.stale)
  has_frame = not @plain.tasks[index].frames.is_empty()
  is_asleep = @plain.is_asleep(index)
  edit runtime = @runtime
  refused(:no_frame, not has_frame, :no_such_slot, () => runtime.set_slot(task, 66, :number(1)))
  refused(:no_frame, not has_frame, :no_such_safepoint, () => runtime.reach(task, 3))
  refused(:no_frame, not has_frame, :stale_link, () => runtime.set_slot(task, 0, :link(stale)))
  refused(:asleep, is_asleep, :stale_link, () => runtime.call(task, function, [:link(stale)]))
  refused(:asleep, is_asleep, :no_such_slot, () => {
    runtime.call(task, function, [:number(1), :number(2), :number(3)])
  })

  expect runtime.wait(task, mistakes.closed) fails :no_such_queue
  expect runtime.wait(task, @queues[0], :link(stale)) fails :stale_link
  expect runtime.lend(stale) fails :stale_link
  expect runtime.watch(stale, 1) fails :stale_link
  expect runtime.unwatch(mistakes.cancelled) fails :no_such_watch
  expect runtime.give_back(mistakes.given_back) fails :no_such_loan
  expect runtime.finish(mistakes.finished) fails :no_such_task
  if @plain.has_lent(index) { expect runtime.finish(task) fails :lent_out }
  if has_frame {
    refused(:asleep, is_asleep, :bad_size, () => runtime.call(task, mistakes.huge))
    refused(:asleep, is_asleep, :stale_link, () => { runtime.leave(task, :link(stale)) })
    refused(:asleep, is_asleep, :stale_link, () => runtime.tail_call(task, function, [
      :link(stale),
    ]))
    refused(:asleep, is_asleep, :no_such_slot, () => {
      runtime.tail_call(task, function, [:number(1), :number(2), :number(3)])
    })
  } else {
    refused(:asleep, is_asleep, :no_frame, () => runtime.tail_call(task, function))
  }

  for both in @kept {
    if both.value is :link(link) {
      expect runtime.write(link, 0, :link(stale)) fails :stale_link
      expect runtime.write(link, 2048, :number(1)) fails :no_such_field
      expect runtime.lend(link, 2049) fails :no_such_field
    }
  }
}

// Expects a call to be refused for the first reason if that holds, and otherwise for the second.
fn refused(first: Refusal, holds: Bool, second: Refusal, call: fn() fails Refusal) {
  _ = succeeds_unless([(first, holds), (second, not holds)], call)
}

// The model has no addresses, stamps or spare memory, so this compares those with a second run.
test "a program runs just the same with refused calls among its own" (seed: u32) {
  set_time_limit(120s)
  var careful = World.new(seed, 8), careless = World.new(seed, 8), rng = random.new(seed)
  _ = Mistakes.new(edit careful.runtime)
  mistakes = Mistakes.new(edit careless.runtime)
  for _ in 0..200 {
    if rng.below(3) == 0 { careless.misuse(mistakes, rng.below(8)) }
    careful.step()
    careless.step()
    expect careless.runtime.usage() == careful.runtime.usage() and careless.kept == careful.kept
  }

  expect_same(careless)
}

// Both runs' reports, sizes, queues and refusals are compared with a model that ignores its
// watches.
test "a program gets the same links and memory with watches as without" (seed: u32) {
  set_time_limit(120s)
  var without = World.new(seed, 8), watchful = World.new(seed, 8)
  for _ in 0..200 {
    without.work()
    watchful.work()
    watchful.use_watches()
    expect taskstacks.Usage { ..watchful.runtime.usage(), watches: 0 } == without.runtime.usage()
    expect watchful.kept == without.kept
  }
}
