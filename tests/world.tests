// Generates a random program, runs each step on both the package and the plain model, and compares
// all that a caller can see. The tests that use it are in against_model.tests and
// assumptions.tests.

import random
import taskstacks {
  Function, Layout, Link, Loan, Notice, Position, Queue, Refusal, Runtime, Task, Value, Watch,
  collect_afresh,
}
import ./model { Held, Model, Sleeper, frame_words }

// Some frames and records are longer than the 64 words that a stack starts with.
const usual_layouts: List<Layout> = [
  Layout { slots: 2, records: [2, 3], safepoints: [[0, 1], [1], []] },
  Layout { slots: 3, records: [1], safepoints: [[0, 1, 2], [0, 2]] },
  Layout { slots: 2, safepoints: [[0, 1], [0]] },
  Layout { slots: 66, records: [2], safepoints: [[0, 1, 62, 63, 65], [0, 64]] },
  Layout { slots: 2, records: [150, 2], safepoints: [[0, 1], [1]] },
]

// The lists of handles are in the same order as the model's.
pub data World {
  runtime: Runtime = Runtime.new(),
  plain: Model = Model {},
  layouts: List<Layout>,
  functions: List<Function> = [],
  tasks: List<Task> = [],
  queues: List<Queue> = [],
  loans: List<Lent> = [],
  watches: List<Watch> = [],
  kept: List<Both> = [],        // Links that the caller has held on to, and that aren't stale yet.
  stale: List<Link> = [],       // The ones that are, and have to stay so.
  busy: List<Int> = [0, 1, 2],  // The tasks that take the next steps. The others are left alone.
  rng: random.Rng,
  watch_rng: random.Rng,  // This is apart, so that a program can run with and without its watches.
}

// The same value, in the package and in the model.
pub data Both { value: Value, held: Held }

// A loan, and how many words it has to give.
pub data Lent { loan: Loan, fields: Int }

pub fn World.new(seed: u32, task_count: Int, layouts: [Layout] = usual_layouts) -> World {
  var world = World { layouts, rng: random.new(seed), watch_rng: random.new(~seed) }
  for layout in layouts { world.functions.push(world.runtime.declare(layout)) }
  for _ in 0..3 {
    world.queues.push(world.runtime.open_queue())
    world.plain.queues.push([])
  }

  for _ in 0..task_count {
    world.tasks.push(world.runtime.spawn())
    world.plain.tasks.push(model.Task {})
  }

  world
}

fn World.busy_task(edit self) -> Int { @busy[@rng.below(@busy.size)] }

// Favors the two ends, so that writes and reads often meet.
fn World.index_below(edit self, size: Int) -> Int {
  near = @rng.below(min(size, 4))
  if @rng.below(2) == 0 { near } else { size - 1 - near }
}

// Gets a value in one of the ways that a running task could.
fn World.source(edit self, task: Int) -> Both {
  top = @plain.tasks[task].frames.last()
  way = @rng.below(10)
  if way < 3 and top is some(frame) and not frame.records.is_empty() {
    index = @rng.below(frame.records.size)
    return Both {
      value: :link(@runtime.record(@tasks[task], index)),
      held: :link(frame.records[index], 0),
    }
  }

  if way < 7 and top is some(frame) and not frame.slots.is_empty() {
    index = @index_below(frame.slots.size)
    held = frame.slots[index]
    if held != :dead {
      return Both { value: @runtime.slot(@tasks[task], index), held }
    }
  }

  if way == 7 {
    number = u64(@rng.below(4)) << 32 | u64(@rng.below(200))  // This looks like an address.
    return Both { value: :number(number), held: :number(number) }
  }

  if way == 8 and not @kept.is_empty() { return @kept[@rng.below(@kept.size)] }
  @allocate(if @rng.below(200) == 0 { 2048 } else { [1, 2, 2, 3, 3, 70][@rng.below(6)] })
}

pub fn World.allocate(edit self, fields: Int) -> Both {
  Both { value: :link(@runtime.allocate(fields)), held: :link(@plain.add_record(fields, none), 0) }
}

fn World.chain(edit self) -> Both {
  var head = @allocate(1)
  for _ in 0..60 {
    node = @allocate(1)
    @write(node, head)
    head = node
  }

  head
}

// Gets a value, now and then from the wrong task, and follows some links from it.
pub fn World.pick(edit self, task: Int) -> Both {
  var both = @source(if @rng.below(12) == 0 { @busy_task() } else { task })
  while both.value is :link(link) and both.held is :link(id, at) and @rng.below(2) == 0 {
    index = @index_below(@plain.record(id).fields.size - at)
    held = @plain.record(id).fields[at + index]
    both = if held is :link(_, _) {
      Both { value: @runtime.read(link, index), held }
    } else {
      Both { value: :link(@runtime.field(link, index)), held: :link(id, at + index) }
    }
  }

  if both.value is :link(_) and @rng.below(4) == 0 { @kept.push(both) }
  both
}

// Expects the kept links into this task's stack to be stale, or with no task, all of them.
pub fn World.expect_stale(edit self, task: Int?) {
  for both in @kept.take() {
    if task is some(index) and @plain.home(both.held)?.task != index {
      @kept.push(both)
    } else if both.value is :link(link) {
      expect @runtime.read(link, 0) fails :stale_link
      expect @runtime.write(link, 0, :number(1)) fails :stale_link
      @stale.push(link)
    }
  }
}

// Makes a call, and expects it to be refused exactly if one of these reasons holds.
pub fn succeeds_unless(reasons: [(Refusal, Bool)], call: fn() fails Refusal) -> Bool {
  call() catch refusal {
    expect reasons.has((refusal, true))
    return false
  }

  expect reasons.all(((_, holds)) => not holds)
  true
}

pub fn World.call(edit self, task: Int, is_tail: Bool = false) {
  index = @rng.below(@layouts.size)
  layout = @layouts[index]
  arguments = List.filled_by(min(@rng.below(3), layout.slots), _ => @pick(task))
  state = @plain.tasks[task]
  frame = state.frames.size - Int(is_tail)  // The new frame's number.
  words_below = state.frames.first_items(max(frame, 0)).sum(below => frame_words(below.layout))
  must_grow = words_below + frame_words(layout) > state.size
  reasons: List<(Refusal, Bool)> = [
    (:asleep, @plain.is_asleep(task)),
    (:no_frame, frame < 0),
    (:lent_out, @plain.has_lent(task, frame) or (must_grow and @plain.has_lent(task))),
    (:would_dangle, arguments.any(both => @plain.would_dangle(both.held, task, frame - 1))),
  ]

  (values, held) = (arguments.map(both => both.value), arguments.map(both => both.held))
  is_done = succeeds_unless(reasons, () => if is_tail {
    @runtime.tail_call(@tasks[task], @functions[index], values)
  } else {
    @runtime.call(@tasks[task], @functions[index], values)
  })

  if not is_done { return }
  @expect_stale(task)
  if is_tail { @plain.tail_call(task, layout, held) } else { @plain.call(task, layout, held) }
}

fn World.leave(edit self, task: Int, answer: Both) {
  top = @plain.tasks[task].frames.size - 1
  reasons: List<(Refusal, Bool)> = [
    (:asleep, @plain.is_asleep(task)),
    (:no_frame, top < 0),
    (:lent_out, @plain.has_lent(task, top)),
    (:would_dangle, @plain.would_dangle(answer.held, task, top - 1)),
  ]

  var value = answer.value
  if succeeds_unless(reasons, () => { value = @runtime.leave(@tasks[task], answer.value) }) {
    @expect_stale(task)
    @plain.leave(task)
    if top > 0 { @set_slot(task, Both { value, held: answer.held }) }
  }
}

pub fn World.set_slot(edit self, task: Int, both: Both) {
  top = @plain.tasks[task].frames.size - 1
  if top < 0 or @plain.tasks[task].frames[top].slots.is_empty() { return }
  index = @index_below(@plain.tasks[task].frames[top].slots.size)
  reasons = [(Refusal.would_dangle, @plain.would_dangle(both.held, task, top))]
  if succeeds_unless(reasons, () => @runtime.set_slot(@tasks[task], index, both.value)) {
    @plain.tasks[task].frames[top].slots[index] = both.held
  }
}

pub fn World.write(edit self, holder: Both, both: Both) {
  :link(link) = holder.value else return
  :link(id, at) = holder.held else return
  index = @index_below(@plain.record(id).fields.size - at)
  would_dangle = if @plain.home(holder.held) is some(home) {
    @plain.would_dangle(both.held, home.task, home.frame)
  } else {
    @plain.home(both.held) is not none
  }

  if succeeds_unless(
    [(:would_dangle, would_dangle)],
    () => @runtime.write(link, index, both.value),
  ) {
    @plain.record(id).fields[at + index] = both.held
  }
}

pub fn World.wait(edit self, task: Int, both: Both) {
  queue = @rng.below(@queues.size)
  depth = @plain.tasks[task].frames.size
  reasons = [(Refusal.would_dangle, @plain.would_dangle(both.held, task, depth))]
  if succeeds_unless(reasons, () => @runtime.wait(@tasks[task], @queues[queue], both.value)) {
    @plain.queues[queue].push(Sleeper { task, held: both.held })
  }
}

fn World.wake(edit self, task: Int) {
  @runtime.wake(@tasks[task])
  @plain.wake(task)
}

// Lends the rest of a record, or just some of its fields.
pub fn World.lend(edit self, both: Both) {
  :link(link) = both.value else return
  :link(id, at) = both.held else return
  rest = @plain.record(id).fields.size - at
  fields: Int? = if @rng.below(2) == 0 { none } else { @index_below(rest + 1) }
  @loans.push(Lent { loan: @runtime.lend(link, fields), fields: fields else rest })
  @plain.loans.push(both.held)
}

fn World.give_back(edit self, index: Int) {
  @runtime.give_back(@loans.remove(index).loan)
  @plain.loans.remove(index)
}

// Reads and then overwrites the words of a loan, as a device would.
fn World.use_loan(edit self, index: Int) {
  :link(id, at) = @plain.loans[index] else panic("only a link can be lent")
  edit fields = @plain.record(id).fields[at..at + @loans[index].fields]
  number = @rng.next()
  has_link = fields.any(held => held is not :number(_))
  _ = succeeds_unless([(:holds_link, has_link)], () => {
    edit words = @runtime.lent_words(@loans[index].loan)
    expect words.map(word => Held.number(word)) == fields
    words.fill(number)
    fields.fill(:number(number))
  })
}

fn World.restart(edit self, task: Int) {
  if succeeds_unless([(:lent_out, @plain.has_lent(task))], () => @runtime.finish(@tasks[task])) {
    @tasks[task] = @runtime.spawn()
    @expect_stale(task)
    @plain.finish(task)
  }
}

// These programs seldom lose enough for a collection to trace the whole heap by itself.
pub fn World.collect(edit self) {
  report = if @rng.below(3) == 0 { collect_afresh(edit @runtime) } else { @runtime.collect() }
  @expect_stale(none)
  expect report == @plain.collect()
  expect_same(self)
}

// Returns the links that are to hand for a task, without changing anything.
fn World.links_of(self, task: Int) -> List<Both> {
  var links = copy @kept
  frame = @plain.tasks[task].frames.last() else return links
  for index, id in frame.records {
    links.push(Both { value: :link(@runtime.record(@tasks[task], index)), held: :link(id, 0) })
  }

  for index, held in frame.slots {
    if held is :link(_, _) {
      links.push(Both { value: @runtime.slot(@tasks[task], index), held })
    }
  }

  links
}

// Watches something of any task's, even one that's being left alone.
pub fn World.watch(edit self, task: Int) {
  links = @links_of(task)
  both = @watch_rng.choice(links) else return
  :link(link) = both.value else panic("a link became a number")
  number = @watch_rng.next()
  @watches.push(@runtime.watch(link, number))
  @plain.watch(both.held, number)
}

fn World.take_notice(edit self) {
  watch = @plain.notices.first() else {
    expect @runtime.take_notice() is none
    return
  }

  expect @runtime.take_notice()
    == Notice { watch: @watches[watch], number: @plain.watches[watch].number }
  expect @plain.release(watch)
}

fn World.unwatch(edit self, watch: Int) {
  reasons = [(Refusal.no_such_watch, not @plain.release(watch))]
  _ = succeeds_unless(reasons, () => @runtime.unwatch(@watches[watch]))
}

// Returns what a watch leads to, and expects nothing if it has ended or been released.
fn World.watched(self, watch: Int) -> Both? {
  if @plain.watching.has(watch) {
    link = @runtime.watched_link(@watches[watch]) else panic("a watch ended too soon")
    return Both { value: :link(link), held: @plain.watches[watch].held }
  }

  if @plain.notices.has(watch) {
    expect @runtime.watched_link(@watches[watch]) is none
  } else {
    expect @runtime.watched_link(@watches[watch]) fails :no_such_watch
  }

  none
}

pub fn World.use_watches(edit self) {
  match @watch_rng.below(20) {
    0..=3 => @watch(@busy[@watch_rng.below(@busy.size)])
    4 => @watch(@watch_rng.below(@tasks.size))
    5..=7 => @take_notice()
    8..=9 => if not @watches.is_empty() {
      @unwatch(max(@watches.size - 1 - @watch_rng.below(12), 0))
    }
    else => {}
  }

  // A watch has to end in the very call that kills its target.
  for watch in @plain.watching + @plain.notices { _ = @watched(watch) }
  expect @runtime.usage().watches == @plain.watching.size + @plain.notices.size
}

// The program may go on to store, lend or watch the link, even if nothing else leads there.
fn World.keep_watched_link(edit self) {
  watch = @watch_rng.choice(@plain.watching) else return
  if @watched(watch) is some(both) { @kept.push(both) }
}

pub fn World.step(edit self) {
  @work()
  @use_watches()
  if @watch_rng.below(4) == 0 { @keep_watched_link() }
}

pub fn World.work(edit self) {
  for link in @stale.last_items(20) { expect @runtime.read(link, 0) fails :stale_link }
  if @rng.below(25) == 0 { @busy[@rng.below(@busy.size)] = @rng.below(@tasks.size) }
  task = @busy_task()
  match @rng.below(110) {
    0..=17 => @call(task)
    18..=26 => @leave(task, @pick(task))
    // Returning from several frames at once leaves a stack that has to shrink.
    27..=30 => for _ in 0..@rng.below(6) {
      @leave(task, Both { value: :number(1), held: :number(1) })
    }
    31..=44 => @set_slot(task, @pick(task))
    45 => @set_slot(task, @chain())
    46..=66 => @write(@pick(task), @pick(task))
    67 => if not @loans.is_empty() { @use_loan(@rng.below(@loans.size)) }
    68..=71 => if edit @plain.tasks[task].frames.last() is some(frame) {
      frame.safepoint = @rng.below(frame.layout.safepoints.size)
      @runtime.reach(@tasks[task], frame.safepoint)
    }
    72..=76 => @wait(task, @pick(task))
    77..=86 => @wake(task)
    87..=88 => @lend(@pick(task))
    89..=93 => if not @loans.is_empty() { @give_back(@rng.below(@loans.size)) }
    94 => @restart(task)
    95..=104 => @call(task, is_tail: true)
    else => @collect()
  }
}

// For each heap object that has been compared, a link to its last field, and the first field seen.
type Seen = Map<Int, (Link, Int)>

fn World.expect_same_value(self, held: Held, edit seen: Seen, fetch: fn() -> Value fails Refusal) {
  var pending = List<Both>()
  if succeeds_unless([(:dead_link, held == :dead)], () => pending.push(Both {
    value: fetch(),
    held,
  })) {
    while pending.pop() is some(both) { @compare(both, edit seen, edit pending) }
  }
}

fn World.compare(self, both: Both, edit seen: Seen, edit pending: List<Both>) {
  :link(id, at) = both.held else {
    expect both.held is :number(number) and both.value == :number(number)
    return
  }

  :link(link) = both.value else panic("a link became a number")
  record = @plain.record(id)
  expect @runtime.read(link, record.fields.size - at) fails :no_such_field
  if record.home is some(home) {
    position = Position { task: @tasks[home.task], frame: home.frame, offset: home.offset + at }
    expect @runtime.locate(link) == position
    return
  }

  last = @runtime.field(link, record.fields.size - at - 1)
  (same_last, first_seen) = seen.get(id) else (last, record.fields.size)
  expect @runtime.locate(link) is none and last == same_last
  seen[id] = (last, min(at, first_seen))
  for index in at..first_seen {
    pending.push(Both { value: @runtime.read(link, index - at), held: record.fields[index] })
  }
}

// Only a task's top frame can be read, so this takes a copy of the world apart.
pub fn expect_same(original: World) {
  var world = copy original, seen = Seen()
  usage = world.runtime.usage()
  expect usage.heap_objects == world.plain.heap_objects()
  expect usage.stack_words == world.plain.tasks.sum(task => task.size)
  for watch in 0..world.watches.size {
    if world.watched(watch) is some(both) {
      world.expect_same_value(both.held, edit seen, () => both.value)
    }
  }

  while not world.plain.notices.is_empty() { world.take_notice() }
  expect world.runtime.take_notice() is none
  while world.loans.first() is some(lent) {
    world.expect_same_value(
      world.plain.loans[0],
      edit seen,
      () => :link(world.runtime.lent_link(lent.loan)),
    )
    world.give_back(0)
  }

  for index, queue in original.queues {
    while world.plain.queues[index].first() is some(sleeper) {
      waiter = world.runtime.first_waiter(queue) else panic("a waiter was lost")
      expect waiter.task == world.tasks[sleeper.task]
      world.expect_same_value(sleeper.held, edit seen, () => waiter.value)
      world.wake(sleeper.task)
    }

    expect world.runtime.first_waiter(queue) is none
  }

  for index, task in original.tasks {
    state = original.plain.tasks[index]
    expect world.runtime.stack_usage(task)
      == taskstacks.StackUsage { block_words: state.size, used_words: state.used_words() }
    for frame in reverse state.frames {
      for slot, held in frame.slots {
        world.expect_same_value(held, edit seen, () => world.runtime.slot(task, slot))
      }

      for record, id in frame.records {
        link = world.runtime.record(task, record)
        for field, held in world.plain.record(id).fields {
          world.expect_same_value(held, edit seen, () => world.runtime.read(link, field))
        }
      }

      world.runtime.leave(task)
    }
  }
}
