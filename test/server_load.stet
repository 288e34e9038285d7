// Runs a server's load on 100,000 tasks, checks its answers, and times its parts.
//
// Each task sleeps in a queue of its own, and has a session in the heap. In each round some of them
// are woken with a message, go deep, change their session and sleep again.

import random
import taskstacks { Function, Layout, Link, Loan, Queue, Runtime, Task, Value }
import ../tests/helpers { link_in }

const task_count = 100_000
const rounds = 50
const wakes_per_round = 10_000
const message_fields = 30

// A session's first fields are links to small objects, and the rest are numbers.
const session_fields = 12
const session_links = 3

// These came from the package as it was before it was tuned.
const expected_answers = "9598439615857779808 23280360 4949219 466482 7809088 400000 3101116"

data Helper { function: Function, slots: Int, records: Int }
data Client { task: Task, inbox: Queue, loan: Loan? = none }

data Server {
  runtime: Runtime,
  serve: Function,
  helpers: List<Helper>,
  rng: random.Rng,
  checksum: u64 = 0,
}

fn Server.new() -> Server {
  var runtime = Runtime.new(), rng = random.new(1), helpers = List<Helper>()

  // Slot 0 is the session and slot 1 the message. Record 0 is the mailbox and record 1 a buffer.
  serve = runtime.declare(Layout { slots: 3, records: [2, 4], safepoints: [[0], [0, 1]] })
  for _ in 0..16 {
    slots = 3 + rng.below(6)
    records = List.filled_by(1 + rng.below(2), _ => 2 + rng.below(15))
    function = runtime.declare(Layout { slots, records, safepoints: [[0], [0, 1], [1, 2]] })
    helpers.push(Helper { function, slots, records: records.size })
  }

  Server { runtime, serve, helpers, rng }
}

fn number_in(value: Value) -> u64 {
  :number(number) = value else panic("wrong: a number became a link")
  number
}

fn Server.small_object(edit self, number: u64) -> Link {
  object = @runtime.allocate(2 + @rng.below(7))
  @runtime.write(object, 0, :number(number))
  object
}

fn Server.start(edit self, inbox: Queue) -> Client {
  task = @runtime.spawn()
  @runtime.call(task, @serve)
  session = @runtime.allocate(session_fields)
  for i in 0..session_links { @runtime.write(session, i, :link(@small_object(u64(i)))) }
  for i in session_links..session_fields { @runtime.write(session, i, :number(u64(i))) }
  @runtime.set_slot(task, 0, :link(session))
  @sleep(task, inbox)
}

fn Server.sleep(edit self, task: Task, inbox: Queue) -> Client {
  @runtime.reach(task, 0)
  var client = Client { task, inbox }
  if @rng.below(100) == 0 { client.loan = @runtime.lend(@runtime.record(task, 1)) }
  @runtime.wait(task, inbox, :link(@runtime.record(task, 0)))
  client
}

fn Server.deliver(edit self, client: Client) {
  message = @runtime.allocate(message_fields)
  seed = @rng.next()
  for i in 0..message_fields { @runtime.write(message, i, :number(seed +% u64(i))) }
  waiter = @runtime.first_waiter(client.inbox) else panic("wrong: a sleeper was lost")
  @runtime.write(link_in(waiter.value), 0, :link(message))
  @runtime.write(link_in(waiter.value), 1, :number(seed))
  @runtime.wake(waiter.task)
  if client.loan is some(loan) {
    @runtime.lent_words(loan).fill(seed)
    @runtime.give_back(loan)
  }
}

// Goes this many frames deep and comes back. Each frame gets a link to a record of its caller's.
fn Server.work(edit self, task: Task, depth: Int) -> u64 {
  var passed = @runtime.record(task, 0)
  for level in 0..depth {
    helper = @helpers[@rng.below(16)]
    @runtime.call(task, helper.function, [:link(passed), :number(u64(level))])
    number = number_in(@runtime.read(link_in(@runtime.slot(task, 0)), 1))
      +% number_in(@runtime.slot(task, 1))
    object = @small_object(number)
    @runtime.write(object, 1, :number(u64(level)))
    @runtime.set_slot(task, 1, :link(object))
    @runtime.set_slot(task, helper.slots - 1, :number(number))
    passed = @runtime.record(task, helper.records - 1)
    @runtime.write(passed, 0, :link(object))
    @runtime.write(passed, 1, @runtime.read(object, 0))
    @runtime.reach(task, 1)
  }

  var total: u64 = 0
  for _ in 0..depth {
    total = total +% number_in(@runtime.read(link_in(@runtime.slot(task, 1)), 0))
    total = number_in(@runtime.leave(task, :number(total)))
  }

  total
}

fn Server.handle(edit self, client: Client) -> Client {
  @deliver(client)
  task = client.task
  mailbox = @runtime.record(task, 0)
  message = link_in(@runtime.read(mailbox, 0))
  @runtime.write(mailbox, 0, :number(0))
  @runtime.set_slot(task, 1, :link(message))
  @runtime.reach(task, 1)

  depth = if @rng.below(100) == 0 { 1000 } else { 10 + @rng.below(51) }
  answer = @work(task, depth) +% number_in(@runtime.read(message, message_fields - 1))

  session = link_in(@runtime.slot(task, 0))
  index = @rng.below(session_links)
  previous = number_in(@runtime.read(link_in(@runtime.read(session, index)), 0))
  @runtime.write(session, index, :link(@small_object(answer)))
  @checksum = (@checksum *% 31) +% previous +% answer

  if @rng.below(100) != 0 { return @sleep(task, client.inbox) }
  @runtime.finish(task)
  @start(client.inbox)
}

fn main() {
  began = Clock.monotonic()
  var server = Server.new(), running = 0ms, collecting = 0ms
  var clients = List.filled_by(task_count, _ => server.start(server.runtime.open_queue()))
  starting = Clock.monotonic() - began

  var freed_objects = 0, dead_records = 0, shrunk_stacks = 0
  for _ in 0..rounds {
    start = Clock.monotonic()
    for _ in 0..wakes_per_round {
      index = server.rng.below(task_count)
      clients[index] = server.handle(clients[index])
    }

    middle = Clock.monotonic()
    report = server.runtime.collect()
    running += middle - start
    collecting += Clock.monotonic() - middle
    freed_objects += report.freed_objects
    dead_records += report.dead_records
    shrunk_stacks += report.shrunk_stacks
  }

  usage = server.runtime.usage()
  Log.line("start {starting.ms()} ms, run {running.ms()} ms, collect {collecting.ms()} ms")
  answers = "{server.checksum} {freed_objects} {dead_records} {shrunk_stacks}"
    + " {usage.stack_words} {usage.heap_objects} {usage.heap_words}"
  Console.print(answers)
  if answers != expected_answers { panic("wrong: the answers have changed") }
}
