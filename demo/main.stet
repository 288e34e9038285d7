// One task does some deep work, and then sleeps until a message comes.

import taskstacks { Layout, Runtime, Task }

fn collect(edit runtime: Runtime, task: Task) -> Text {
  freed = runtime.collect().freed_objects.with_noun("object", "objects")
  "{freed} freed, and a stack of {runtime.stack_usage(task).block_words} words"
}

fn main() {
  var runtime = Runtime.new()

  // `serve` has one slot and two records. The slot is live at safepoint 0, and dead at 1.
  serve = runtime.declare(Layout { slots: 1, records: [2, 1], safepoints: [[0], []] })
  parse = runtime.declare(Layout { slots: 20, safepoints: [[0]] })
  task = runtime.spawn()
  runtime.call(task, serve)

  // The slot points at record 0, which points at a heap object.
  request = runtime.record(task, 0)
  runtime.write(request, 0, :link(runtime.allocate(1000)))
  runtime.set_slot(task, 0, :link(request))
  for _ in 0..100 { runtime.call(task, parse, [runtime.slot(task, 0)]) }
  Console.print("deep:   {collect(edit runtime, task)}")

  // The task has finished with the request, and waits for a message to be put in record 1.
  for _ in 0..100 { runtime.leave(task) }
  runtime.reach(task, 1)
  inbox = runtime.open_queue()
  runtime.wait(task, inbox, :link(runtime.record(task, 1)))
  Console.print("asleep: {collect(edit runtime, task)}")

  // The stack has moved, and the queue's link has followed it.
  if runtime.first_waiter(inbox) is some(waiter) and waiter.value is :link(message) {
    runtime.write(message, 0, :number(42))
    runtime.wake(waiter.task)
  }

  if runtime.read(runtime.record(task, 1), 0) is :number(n) { Console.print("woken:  {n}") }
}
