// Checks that small jobs stay quick beside large things that they never touch, and prints their
// times. test/small_jobs.sh builds and runs it.

import taskstacks { Function, Layout, Queue, Refusal, Runtime, Task, Value }

const round_count = 10_000

data Host { runtime: Runtime, function: Function, queue: Queue }

fn Host.new() -> Host {
  var runtime = Runtime.new()
  function = runtime.declare(Layout { slots: 2, records: [6], safepoints: [[0, 1]] })
  queue = runtime.open_queue()
  Host { runtime, function, queue }
}

fn check(holds: Bool, what: Str) {
  if holds { return }
  Console.print("wrong: {what}")  // An optimized build's panic wouldn't show it.
  panic("a check failed")
}

// Starts a task with a value in its first slot.
fn Host.start(edit self, value: Value = :number(0)) -> Task {
  task = @runtime.spawn()
  @runtime.call(task, @function, [value])
  task
}

fn Host.sleeper(edit self, value: Value = :number(0)) -> ignorable Task {
  task = @start(value)
  @runtime.wait(task, @queue)
  task
}

fn Host.collect(edit self, freed: Int) {
  check(@runtime.collect().freed_objects == freed, "how many objects were freed")
}

fn timed_rounds(label: Str, limit: Duration, work: fn(Int) fails Refusal) {
  start = Clock.monotonic()
  for round in 0..round_count {
    work(round)
    if Clock.monotonic() - start > limit { check(false, "{label}: round {round} is past {limit}") }
  }

  Console.print("{label}: {(Clock.monotonic() - start).ms()} ms")
}

fn Host.idle(edit self, label: Str) {
  @collect(freed: 0)
  timed_rounds("nothing to do, {label}", 1s, _ => @collect(freed: 0))
}

fn after_loans() {
  var host = Host.new()
  loans = List.filled_by(1_000_000, _ => host.runtime.lend(host.runtime.allocate(1)))
  host.collect(freed: 0)
  for loan in loans { host.runtime.give_back(loan) }
  host.collect(freed: loans.size)
  host.idle("after 1000000 loans")
}

fn after_sleepers() {
  var host = Host.new()
  tasks = List.filled_by(1_000_000, _ => host.sleeper())
  host.collect(freed: 0)
  for number, task in tasks {
    if number % 30 != 0 { host.runtime.finish(task) }
  }

  host.idle("after 29 in 30 sleepers have finished")
}

fn beside_buffers() {
  var host = Host.new()
  for _ in 0..100_000 { host.sleeper(:link(host.runtime.allocate(2048))) }
  host.idle("beside 100000 buffers")
}

fn main() {
  after_loans()
  after_sleepers()
  beside_buffers()
}
