// Checks that the process really gets smaller after a burst, and prints its size.
// test/process_size.sh builds and runs it.

import io
import taskstacks { Layout, Runtime }

const task_count = 100_000
const depth = 40

fn process_mib() -> Int {
  status = io.read_text("/proc/self/status")
  line = status.lines().first_where(line => line.starts_with("VmRSS:")) else panic("no VmRSS")
  (line.words().get(1)?.to_int() else panic("VmRSS isn't a number")) >> 10
}

// All the tasks sleep deep, and then all but every tenth return to their first frame.
fn main() {
  var runtime = Runtime.new()
  function = runtime.declare(Layout { slots: 2, records: [6], safepoints: [[0, 1]] })
  queue = runtime.open_queue()
  tasks = List.filled_by(task_count, _ => runtime.spawn())
  for task in tasks {
    runtime.call(task, function)
    for _ in 1..depth {
      runtime.call(task, function, [:link(runtime.record(task, 0))])
    }

    runtime.wait(task, queue, :link(runtime.record(task, 0)))
  }

  runtime.collect()
  before = process_mib()
  for number, task in tasks {
    if number % 10 == 0 { continue }
    runtime.wake(task)
    for _ in 1..depth { runtime.leave(task) }
    runtime.wait(task, queue, :link(runtime.record(task, 0)))
  }

  start = Clock.monotonic()
  runtime.collect()
  took = Clock.monotonic() - start
  after = process_mib()
  reserved = runtime.usage().reserved_words >> 17
  Console.print("{before} MiB, then {after} MiB with {reserved} MiB reserved, in {took.ms()} ms")
  if after > before / 3 { panic("wrong: the process has kept its memory") }
}
