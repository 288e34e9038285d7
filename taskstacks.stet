// A collector for a runtime with many tasks. It treats the records inside a stack as objects that
// can die, and moves oversized stacks into smaller blocks.

pub module

import ./core/blocks { Blocks }
import ./core/classes { max_words }
import ./core/heap
import ./core/layouts { Layouts, no_site }
import ./core/pool { Key, Pool }
import ./core/queues { Queues, no_place }
import ./core/refusal
import ./core/sizing
import ./core/stack { Stack }
import ./core/tags { Word }
import ./core/tracer { Tracer }

pub type Layout = layouts.Layout
pub type Refusal = refusal.Refusal

// These handles, and Links, are only for use with the Runtime that they came from.
pub type Function { site: u32 }
pub type Task { key: Key }
pub type Queue { key: Key }
pub type Loan { key: Key }

// The address of a field, in a heap object or in a record in a stack.
//
// A Link that you hold is like a pointer in a register, which the collector can't see. It goes
// stale at the next collection, and a link into a stack also goes stale when its task calls or
// returns. That's so whether or not anything moved, so a mistake shows up in the first test. To
// keep a link for longer, store it in a live slot or a field, and read it again.
pub type Link { bits: u64, owner: Int, stamp: Int }

// Any slot or field can hold either. They all start as the number 0.
pub type Value = number(u64) | link(Link)

Function is Equal
Task is Equal
Queue is Equal
Loan is Equal
Link is Equal

// A link's owner is the index of the task whose stack it points into, or else this.
const in_heap = -1

type TaskState {
  stack: Stack,
  stamp: Int,              // A Link into the stack is good while its stamp matches this one.
  places: Int = no_place,  // The head of the list of its places in queues.
}

// What's lent out stays where it is, so this link is never corrected.
type Lent { bits: u64, owner: Int }

pub type Runtime {
  heap: heap.Heap = heap.Heap.new(),
  blocks: Blocks = Blocks.new(),
  layouts: Layouts = Layouts.new(),
  tasks: Pool<TaskState> = Pool.new(),
  queues: Queues = Queues.new(),
  loans: Pool<Lent> = Pool.new(),
  // How many loans there are from each frame that has any, by its task and offset.
  lent_frames: Map<(Int, Int), Int> = Map(),
  last_stamp: Int = 0,
  heap_stamp: Int = 0,
}

pub fn Runtime.new() -> Runtime { Runtime {} }

// ---- Tasks and frames ----

pub fn Runtime.declare(edit self, layout: Layout) -> Function fails Refusal {
  Function { site: @layouts.add(layout) }
}

// Makes a task with no frames, and a stack of the smallest size.
pub fn Runtime.spawn(edit self) -> Task {
  state = TaskState { stack: Stack.new(edit @blocks), stamp: @new_stamp() }
  Task { key: @tasks.add(state) }
}

// Ends a task, even if it still has frames or is waiting, and frees its stack.
pub fn Runtime.finish(edit self, task: Task) fails Refusal {
  frames = @stack_of(task)
  if frames.loans > 0 { fail Refusal.lent_out }
  @wake(task)
  @blocks.release(frames.block)
  @tasks.remove(task.key)
}

// Pushes a frame, with the arguments in its first slots. If the frame doesn't fit, the stack moves
// to a larger block, which is refused while any of it is lent out.
pub fn Runtime.call(edit self, task: Task, function: Function, arguments: [Value] = [])
    fails Refusal {
  @check_awake(task)
  before = @stack_of(task)
  site = @layouts.sites[function.site]
  needed = before.used() + site.words
  if needed > max_words { fail Refusal.bad_size }
  if arguments.size > site.slots { fail Refusal.no_such_slot }
  for argument in arguments { @check_usable_by(task.key.index, argument) }

  edit state = state_of(edit @tasks, task)
  if needed > before.block.words() {
    if state.stack.loans > 0 { fail Refusal.lent_out }
    state.stack.move(edit @blocks, sizing.grown(before.block.words(), needed))
  }

  edit span = @blocks.spans[state.stack.block.span]
  state.stack.push(edit span, site)
  @last_stamp += 1
  state.stamp = @last_stamp
  for index, argument in arguments {
    var word = word_of(argument)
    correct(edit word, before, state.stack)
    at = state.stack.frame + 1 + index
    (span.words[at], span.tags[at]) = (word.bits, word.tag)
  }
}

fn correct(edit word: Word, before: Stack, after: Stack) {
  if word.tag != tags.stack_link { return }
  word.bits = u64(stack.Pointer(word.bits).correct(before.block.start, after.block.start))
}

// Pops the top frame. It hands the result back in a form that isn't stale, for the caller to store.
pub fn Runtime.leave(edit self, task: Task, value: Value = :number(0)) -> ignorable Value
    fails Refusal {
  @check_awake(task)
  frames = @framed_stack(task)
  @check_usable_by(task.key.index, value)
  if value is :link(link)
      and link.owner != in_heap
      and stack.Pointer(link.bits).at() > frames.frame {
    fail Refusal.would_dangle
  }

  if frames.loans > 0 and @lent_frames.has((task.key.index, frames.frame)) { fail Refusal.lent_out }

  stamp = @new_stamp()
  edit state = state_of(edit @tasks, task)
  state.stack.pop(@blocks.spans[frames.block.span])
  state.stamp = stamp
  if value is :link(link) and link.owner != in_heap { :link(Link { ..link, stamp }) } else { value }
}

// Says which of its function's safepoints the top frame is at, and so which slots are live.
pub fn Runtime.reach(edit self, task: Task, safepoint: Int) fails Refusal {
  site = @layouts.sites[@framed_stack(task).site]
  if not 0 <= safepoint < site.site_count { fail Refusal.no_such_safepoint }
  state_of(edit @tasks, task).stack.site = site.first_site + u32(safepoint)
}

pub fn Runtime.slot(self, task: Task, index: Int) -> Value fails Refusal {
  @load(task.key.index, @slot_offset(task, index))
}

pub fn Runtime.set_slot(edit self, task: Task, index: Int, value: Value) fails Refusal {
  at = @slot_offset(task, index)
  @check_usable_by(task.key.index, value)
  @store(task.key.index, at, value)
}

// Returns a link to the first field of one of the top frame's records.
pub fn Runtime.record(self, task: Task, index: Int) -> Link fails Refusal {
  frames = @framed_stack(task)
  records = @layouts.records_of(@layouts.sites[frames.site])
  record = records.get(index) else fail Refusal.no_such_record
  @link_to(u64(frames.record(record)), task.key.index)
}

// ---- Objects and links ----

// Makes a heap object, and returns a link to its first field. This never starts a collection.
pub fn Runtime.allocate(edit self, fields: Int) -> Link fails Refusal {
  if not 0 < fields < max_words { fail Refusal.bad_size }
  @link_to(u64(@heap.allocate(fields)), in_heap)
}

// Returns a link to a later field of the same record. It keeps the whole record alive.
pub fn Runtime.field(self, link: Link, index: Int) -> Link fails Refusal {
  @check_fresh(link)
  if link.owner == in_heap {
    if not 0 <= index < @heap.fields_from(heap.Pointer(link.bits)) { fail Refusal.no_such_field }
    return Link { ..link, bits: u64(heap.Pointer(link.bits).skip(index)) }
  }

  if not 0 <= index < stack.Pointer(link.bits).fields() { fail Refusal.no_such_field }
  Link { ..link, bits: u64(stack.Pointer(link.bits).skip(index)) }
}

// Reads the field that's `index` words after the one that the link points at.
pub fn Runtime.read(self, link: Link, index: Int) -> Value fails Refusal {
  bits = @field(link, index).bits
  if link.owner != in_heap { return @load(link.owner, stack.Pointer(bits).at()) }
  @value_of(@heap.load(heap.Pointer(bits)), in_heap)
}

// A link to a stack can only be stored in the frame that it points at, or in a newer one.
pub fn Runtime.write(edit self, link: Link, index: Int, value: Value) fails Refusal {
  bits = @field(link, index).bits
  @check_usable_by(link.owner, value)
  if link.owner == in_heap { return @heap.store(heap.Pointer(bits), word_of(value)) }
  at = stack.Pointer(bits).at()
  if value is :link(target)
      and target.owner != in_heap
      and stack.Pointer(target.bits).at() > at
      and @frame_of(target.owner, target.bits) > at {
    fail Refusal.would_dangle
  }

  @store(link.owner, at, value)
}

// ---- Waiting ----

pub fn Runtime.open_queue(edit self) -> Queue { Queue { key: @queues.open() } }

// The queue has to be empty.
pub fn Runtime.close_queue(edit self, queue: Queue) fails Refusal { @queues.close(queue.key) }

// Puts a task to sleep at the back of a queue. The value stays alive while it waits, and may be a
// link into its own stack. To wait for the first of several things, call this for each queue.
pub fn Runtime.wait(edit self, task: Task, queue: Queue, value: Value = :number(0)) fails Refusal {
  @check_usable_by(task.key.index, value)
  edit state = state_of(edit @tasks, task)
  state.places = @queues.join(queue.key, task.key.index, state.places, word_of(value))
}

pub data Waiter { task: Task, value: Value }

// Returns the task at the front of a queue, and what it left there. It stays until it's woken.
pub fn Runtime.first_waiter(self, queue: Queue) -> Waiter? fails Refusal {
  place = try @queues.first(queue.key)
  task = Task { key: @tasks.key_at(place.task) }
  Waiter { task, value: @value_of(place.word, place.task) }
}

// Takes a task out of every queue that it's in, if there are any, so that it can run again.
pub fn Runtime.wake(edit self, task: Task) fails Refusal {
  edit state = state_of(edit @tasks, task)
  @queues.leave_all(state.places)
  state.places = no_place
}

// ---- Lending ----

// Lends a record to something that the collector can't see, such as a pending read from a device.
// Until the loan is given back, the record stays alive and at the same address. If it's in a stack,
// that stack can't shrink or grow, and the record's frame can't return.
pub fn Runtime.lend(edit self, link: Link) -> Loan fails Refusal {
  @check_fresh(link)
  lent = Lent { bits: link.bits, owner: link.owner }
  if link.owner == in_heap {
    @heap.write_out(heap.Pointer(link.bits))
  } else {
    edit span = @blocks.spans[@stack_at(link.owner).block.span]
    (from, to) = (stack.Pointer(link.bits).at(), stack.Pointer(link.bits).end())
    tags.write_out(edit span.words[from..to], edit span.tags[from..to])
  }

  @count_loan(lent, 1)
  Loan { key: @loans.add(lent) }
}

pub fn Runtime.give_back(edit self, loan: Loan) fails Refusal {
  @count_loan(@lent(loan), -1)
  @loans.remove(loan.key)
}

// Returns the link that was lent, in a form that isn't stale.
pub fn Runtime.lent_link(self, loan: Loan) -> Link fails Refusal {
  lent = @lent(loan)
  @link_to(lent.bits, lent.owner)
}

// Returns the lent memory itself, from the field that was lent to the end of its record. It's
// refused while any of those holds a link, even a dead one, since writing there would forge a link.
pub fn Runtime.lent_words(self, loan: Loan) -> edit [u64] fails Refusal {
  lent = @lent(loan)
  if lent.owner != in_heap {
    edit span = @blocks.spans[@stack_at(lent.owner).block.span]
    (from, to) = (stack.Pointer(lent.bits).at(), stack.Pointer(lent.bits).end())
    if tags.has_link(span.tags[from..to]) { fail Refusal.holds_link }
    return span.words[from..to]
  }

  if tags.has_link(@heap.tags_from(heap.Pointer(lent.bits))) { fail Refusal.holds_link }
  @heap.words_from(heap.Pointer(lent.bits))
}

fn Runtime.lent(self, loan: Loan) -> Lent { @loans.get(loan.key) else fail Refusal.no_such_loan }

fn Runtime.count_loan(edit self, lent: Lent, change: Int) {
  if lent.owner == in_heap { return }
  edit state = @tasks.at(lent.owner) else panic("a task can't finish while its memory is lent out")
  state.stack.loans += change
  frame = (lent.owner, @frame_of(lent.owner, lent.bits))
  edit count = @lent_frames.get_or_insert(frame, 0)
  count += change
  if count == 0 { @lent_frames.swap_remove(frame) }
}

// ---- Collecting ----

// What one collection did.
pub data Report { freed_objects: Int, dead_records: Int, shrunk_stacks: Int }

// Frees each heap object that can't be reached from a live slot, a queue or a loan, and moves each
// stack that's using less than a quarter of its block to a smaller one, unless it's lent out. Every
// Link goes stale.
pub fn Runtime.collect(edit self) -> ignorable Report {
  stamp = @new_stamp()
  objects_before = @heap.total().objects
  var marker = Tracer.new(), roots = List<heap.Pointer>(), dead_records = 0, shrunk_stacks = 0
  @loans.each((edit lent) => {
    if lent.owner == in_heap {
      roots.push(heap.Pointer(lent.bits))
    } else {
      number = (@tasks.at(lent.owner) else panic("a lender hasn't finished")).stack.block.span
      tracer.mark(edit @blocks.spans[number], stack.Pointer(lent.bits))
    }
  })

  @tasks.each((edit state) => {
    before = state.stack
    edit span = @blocks.spans[before.block.span]
    @queues.each_word(state.places, (edit word) => {
      if word.tag == tags.stack_link { tracer.mark(edit span, stack.Pointer(word.bits)) }
      if word.tag == tags.heap_link { roots.push(heap.Pointer(word.bits)) }
    })

    dead_records += marker.trace(edit span, @layouts, before)
    before.each_heap_link(edit span, bits => roots.push(heap.Pointer(bits)))
    size = sizing.shrunk(before.block.words(), before.used(), state.stack.loans > 0)
    if size < before.block.words() {
      state.stack.move(edit @blocks, size)
      @queues.each_word(state.places, (edit word) => correct(edit word, before, state.stack))
      shrunk_stacks += 1
    }

    state.stamp = stamp
  })

  @heap.trace(edit roots)
  @heap.sweep()
  @heap_stamp = stamp
  @blocks.release_empty_spans()
  Report { freed_objects: objects_before - @heap.total().objects, dead_records, shrunk_stacks }
}

// A word is 8 bytes.
pub data Usage {
  tasks: Int,
  stack_words: Int,  // The total size of the tasks' blocks.
  heap_objects: Int,
  heap_words: Int,      // This includes each object's header and padding.
  reserved_words: Int,  // Both of those, and the free cells in the spans that hold them.
}

pub fn Runtime.usage(self) -> Usage {
  Usage {
    tasks: @tasks.count(),
    stack_words: @blocks.words,
    heap_objects: @heap.total().objects,
    heap_words: @heap.total().words,
    reserved_words: @heap.reserved_words + @blocks.reserved_words,
  }
}

pub data StackUsage { block_words: Int, used_words: Int }

pub fn Runtime.stack_usage(self, task: Task) -> StackUsage fails Refusal {
  frames = @stack_of(task)
  StackUsage { block_words: frames.block.words(), used_words: frames.used() }
}

// A task's first frame is number 0. The offset is in words from the start of the frame, which is a
// header, then the slots, and then each record after a header of its own.
pub data Position { task: Task, frame: Int, offset: Int }

// Says where a link points in a stack, or returns none if it points at the heap. This walks the
// whole stack, so it's for debuggers and tests.
pub fn Runtime.locate(self, link: Link) -> Position? fails Refusal {
  @check_fresh(link)
  if link.owner == in_heap { return none }
  task = Task { key: @tasks.key_at(link.owner) }
  frames = @stack_of(task)
  span = @blocks.spans[frames.block.span]
  at = stack.Pointer(link.bits).at()
  var frame = frames.top_frame()
  while frame.start > at { frame = frame.caller(span) }

  // A record's extra word is really after its fields, but a Position counts it before them.
  var position = Position { task, frame: 0, offset: at - frame.start + 1 }
  while frame.start > frames.block.start {
    frame = frame.caller(span)
    position.frame += 1
  }

  position
}

// ---- Helpers ----

fn Runtime.new_stamp(edit self) -> Int {
  @last_stamp += 1
  @last_stamp
}

fn state_of(tasks: Pool<TaskState>, task: Task) -> edit TaskState fails Refusal {
  tasks.get(task.key) else fail Refusal.no_such_task
}

fn Runtime.stack_of(self, task: Task) -> Stack { state_of(@tasks, task).stack }

// A sleeping task can't call or return. So its stack never grows, and the frames that its queues
// point at are still there when it wakes.
fn Runtime.check_awake(self, task: Task) {
  if state_of(@tasks, task).places != no_place { fail Refusal.asleep }
}

fn Runtime.stack_at(self, index: Int) -> Stack {
  (@tasks.at(index) else panic("a stack's task hasn't finished")).stack
}

fn Runtime.framed_stack(self, task: Task) -> Stack {
  frames = @stack_of(task)
  if frames.site == no_site { fail Refusal.no_frame }
  frames
}

fn Runtime.frame_of(edit self, owner: Int, link: u64) -> Int {
  frames = @stack_at(owner)
  frames.frame_of(edit @blocks.spans[frames.block.span], @layouts, stack.Pointer(link))
}

fn Runtime.slot_offset(self, task: Task, index: Int) -> Int {
  frames = @framed_stack(task)
  if not 0 <= index < @layouts.sites[frames.site].slots { fail Refusal.no_such_slot }
  frames.frame + 1 + index
}

fn Runtime.stamp_of(self, owner: Int) -> Int? {
  if owner == in_heap { @heap_stamp } else { @tasks.at(owner)?.stamp }
}

fn Runtime.link_to(self, bits: u64, owner: Int) -> Link {
  Link { bits, owner, stamp: @stamp_of(owner) else panic("a stack's task hasn't finished") }
}

fn Runtime.check_fresh(self, link: Link) {
  if @stamp_of(link.owner) != link.stamp { fail Refusal.stale_link }
}

// Checks that a value can be kept in this owner's memory.
fn Runtime.check_usable_by(self, owner: Int, value: Value) {
  :link(link) = value else return
  @check_fresh(link)
  if link.owner != in_heap and link.owner != owner { fail Refusal.would_dangle }
}

fn word_of(value: Value) -> Word {
  match value {
    :number(bits) => Word { bits, tag: tags.number }
    :link(link) => Word {
      bits: link.bits,
      tag: if link.owner == in_heap { tags.heap_link } else { tags.stack_link },
    }
  }
}

fn Runtime.load(self, owner: Int, at: Int) -> Value {
  span = @blocks.spans[@stack_at(owner).block.span]
  @value_of(Word { bits: span.words[at], tag: span.tags[at] }, owner)
}

fn Runtime.store(edit self, owner: Int, at: Int, value: Value) {
  word = word_of(value)
  edit span = @blocks.spans[@stack_at(owner).block.span]
  (span.words[at], span.tags[at]) = (word.bits, word.tag)
}

// A link to a stack is only kept by that stack's own task, which is `owner`.
fn Runtime.value_of(self, word: Word, owner: Int) -> Value {
  if word.tag == tags.unwritten { return :number(0) }
  if word.tag == tags.number { return :number(word.bits) }
  if word.tag == tags.dead_link { fail Refusal.dead_link }
  :link(@link_to(word.bits, if word.tag == tags.stack_link { owner } else { in_heap }))
}
