// Checks that small jobs stay quick beside large things that they never touch, and prints their
// times. test/small_jobs.sh builds and runs it.

import taskstacks { Function, Layout, Link, Queue, Refusal, Runtime, Task, Value }
import ../tests/helpers { check, link_in, new_list, new_ring }

const round_count = 10_000

data Host { runtime: Runtime, function: Function, queue: Queue }

fn Host.new() -> Host {
  var runtime = Runtime.new()
  function = runtime.declare(Layout { slots: 2, records: [6], safepoints: [[0, 1]] })
  queue = runtime.open_queue()
  Host { runtime, function, queue }
}

// Starts a task with a value in its first slot.
fn Host.start(edit self, value: Value = :number(0)) -> Task {
  helpers.start(edit @runtime, @function, [value])
}

fn Host.sleeper(edit self, value: Value = :number(0)) -> ignorable Task {
  task = @start(value)
  @runtime.wait(task, @queue)
  task
}

fn Host.collect(edit self, freed: Int) {
  check(@runtime.collect().freed_objects == freed, "how many objects were freed")
}

fn Host.held_by(self, task: Task) -> Link { link_in(@runtime.slot(task, 0)) }

fn Host.chain(edit self, length: Int, is_ring: Bool) -> Value {
  if is_ring { new_ring(edit @runtime, length) } else { new_list(edit @runtime, length) }
}

// Makes an object whose fields each have a one-field object of their own.
fn Host.table(edit self, fields: Int) -> Value {
  entries = @runtime.allocate(fields)
  for index in 0..fields { @runtime.write(entries, index, :link(@runtime.allocate(1))) }
  :link(entries)
}

fn timed_rounds(label: Str, limit: Duration, work: fn(Int) fails Refusal) {
  start = Clock.monotonic()
  for round in 0..round_count {
    work(round)
    if Clock.monotonic() - start > limit { check(false, "{label}: round {round} is past {limit}") }
  }

  Console.print("{label}: {(Clock.monotonic() - start).ms()} ms")
}

fn Host.replace_chains(edit self, length: Int, is_ring: Bool, left: Int, beside: Str) {
  task = @start(@chain(length, is_ring))
  @collect(freed: 0)
  shape = if is_ring { "ring" } else { "list" }
  timed_rounds("replacing a {shape} of {length}, beside {beside}", 1s, _ => {
    @runtime.set_slot(task, 0, @chain(length, is_ring))
    @collect(freed: length)
    check(@runtime.usage().heap_objects == left, "how many objects are left")
  })
}

fn beside_long_buffer(is_ring: Bool) {
  var host = Host.new()
  buffer = host.runtime.allocate(30_000_000)
  if is_ring { host.runtime.write(buffer, 29_999_999, :link(buffer)) }
  host.sleeper(:link(buffer))
  host.replace_chains(4, is_ring, left: 5, beside: "a long buffer")
}

fn beside_deep_stacks(is_ring: Bool) {
  var host = Host.new()
  for _ in 0..1000 {
    task = host.start()
    for _ in 1..4000 { host.runtime.call(task, host.function) }
    host.runtime.wait(task, host.queue)
  }

  host.replace_chains(100, is_ring, left: 100, beside: "deep stacks")
}

fn after_scattered_deaths() {
  var host = Host.new()
  sleeper = host.sleeper(host.table(10_000_000))
  host.collect(freed: 0)
  for index in 0..10_000_000 by 4000 {
    host.runtime.write(host.held_by(sleeper), index, :number(0))
  }

  host.collect(freed: 2500)
  reserved = host.runtime.usage().reserved_words
  timed_rounds("2500 short-lived objects, after scattered deaths", 3s, _ => {
    for _ in 0..2500 { _ = host.runtime.allocate(1) }
    host.collect(freed: 2500)
    check(host.runtime.usage().heap_objects == 9_997_501, "how many objects are left")
  })

  check(100 * host.runtime.usage().reserved_words < 101 * reserved, "the heap has grown")
}

fn after_many_deaths() {
  var host = Host.new()
  task = host.start(host.table(1_000_000))
  host.collect(freed: 0)
  reserved = host.runtime.usage().reserved_words
  for index in 0..1_000_000 by 2 { host.runtime.write(host.held_by(task), index, :number(0)) }
  host.collect(freed: 500_000)
  for index in 0..1_000_000 by 2 {
    host.runtime.write(host.held_by(task), index, :link(host.runtime.allocate(1)))
  }

  host.collect(freed: 0)
  check(100 * host.runtime.usage().reserved_words < 101 * reserved, "memory wasn't reused")
}

fn growing_list() {
  var host = Host.new()
  task = host.start(host.chain(1_000_000, is_ring: false))
  host.collect(freed: 0)
  timed_rounds("adding to the front of a long list", 1s, _ => {
    node = host.runtime.allocate(1)
    host.runtime.write(node, 0, host.runtime.slot(task, 0))
    host.runtime.set_slot(task, 0, :link(node))
    host.collect(freed: 0)
  })

  host.runtime.set_slot(task, 0, :number(0))
  host.collect(freed: 1_010_000)
}

fn shared_buffer(is_direct: Bool) {
  var host = Host.new()
  (small, buffer) = (host.runtime.allocate(1), host.runtime.allocate(30_000_000))
  host.runtime.write(small, 0, :link(buffer))
  (sleeper, task) = (host.sleeper(:link(if is_direct { buffer } else { small })), host.start())
  host.collect(freed: Int(is_direct))
  timed_rounds(
    "sharing a buffer {if is_direct { "itself" } else { "through an object" }}",
    1s,
    round => {
      value = if round % 2 == 0 { host.runtime.slot(sleeper, 0) } else { Value.number(0) }
      host.runtime.set_slot(task, 0, value)
      host.collect(freed: 0)
    },
  )

  // The buffer's first link closes a ring.
  held = host.held_by(sleeper)
  last = if is_direct { held } else { link_in(host.runtime.read(held, 0)) }
  host.runtime.write(last, 29_999_999, :link(held))
  host.collect(freed: 0)
  host.runtime.finish(sleeper)
  host.collect(freed: if is_direct { 1 } else { 2 })
}

fn Host.idle(edit self, label: Str) {
  @collect(freed: 0)
  timed_rounds("nothing to do, {label}", 1s, _ => @collect(freed: 0))
}

fn after_loans() {
  var host = Host.new()
  loans = List.filled_by(1_000_000, _ => host.runtime.lend(host.runtime.allocate(1)))
  host.collect(freed: 0)
  for loan in loans { host.runtime.give_back(loan) }
  host.collect(freed: loans.size)
  host.idle("after 1000000 loans")
}

fn after_sleepers() {
  var host = Host.new()
  tasks = List.filled_by(1_000_000, _ => host.sleeper())
  host.collect(freed: 0)
  for number, task in tasks {
    if number % 30 != 0 { host.runtime.finish(task) }
  }

  host.idle("after 29 in 30 sleepers have finished")
}

fn beside_buffers() {
  var host = Host.new()
  for _ in 0..100_000 { host.sleeper(:link(host.runtime.allocate(2048))) }
  host.idle("beside 100000 buffers")
}

fn main() {
  for is_ring in [false, true] {
    beside_long_buffer(is_ring)
    beside_deep_stacks(is_ring)
  }

  after_scattered_deaths()
  after_many_deaths()
  growing_list()
  for is_direct in [false, true] { shared_buffer(is_direct) }
  after_loans()
  after_sleepers()
  beside_buffers()
}
