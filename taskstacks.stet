// A collector for a runtime with many tasks. It treats the records inside a stack as objects that
// can die, and moves oversized stacks into smaller blocks.

pub module

import ./core/blocks { Blocks }
import ./core/heap
import ./core/layouts { Layouts }
import ./core/memory { Address, Memory, Word, dead_link, max_words }
import ./core/pool { Key, Pool }
import ./core/queues { Queues, no_place }
import ./core/refusal
import ./core/sizing
import ./core/stack { Stack }
import ./core/tracer { Tracer }

pub type Layout = layouts.Layout
pub type Refusal = refusal.Refusal

// These handles, and Links, are only for use with the Runtime that they came from.
pub type Function { shape: Int }
pub type Task { key: Key }
pub type Queue { key: Key }
pub type Loan { key: Key }

// The address of a field, in a heap object or in a record in a stack.
//
// A Link that you hold is like a pointer in a register, which the collector can't see. It goes
// stale at the next collection, and a link into a stack also goes stale when its task calls or
// returns. That's so whether or not anything moved, so a mistake shows up in the first test. To
// keep a link for longer, store it in a live slot or a field, and read it again.
pub type Link { address: Address, owner: Int, stamp: Int }

// Any slot or field can hold either. They all start as the number 0.
pub type Value = number(u64) | link(Link)

Function is Equal
Task is Equal
Queue is Equal
Loan is Equal
Link is Equal

// A link's owner is the index of the task whose stack it points into, or else this.
const in_heap = -1

type TaskState {
  stack: Stack,
  stamp: Int,              // A Link into the stack is good while its stamp matches this one.
  places: Int = no_place,  // The head of the list of its places in queues.
}

// What's lent out stays where it is, so this address is never corrected.
type Lent { address: Address, owner: Int }

pub type Runtime {
  memory: Memory = Memory.new(),
  heap: heap.Heap = heap.Heap.new(),
  blocks: Blocks = Blocks.new(),
  layouts: Layouts = Layouts.new(),
  tasks: Pool<TaskState> = Pool.new(),
  queues: Queues = Queues.new(),
  loans: Pool<Lent> = Pool.new(),
  lent_frames: Map<Address, Int> = Map(),  // How many loans there are from each frame that has any.
  last_stamp: Int = 0,
  heap_stamp: Int = 0,
}

pub fn Runtime.new() -> Runtime { Runtime {} }

// ---- Tasks and frames ----

pub fn Runtime.declare(edit self, layout: Layout) -> Function fails Refusal {
  Function { shape: @layouts.add(layout) }
}

// Makes a task with no frames, and a stack of the smallest size.
pub fn Runtime.spawn(edit self) -> Task {
  state = TaskState { stack: Stack.new(edit @memory, edit @blocks), stamp: @new_stamp() }
  Task { key: @tasks.add(state) }
}

// Ends a task, even if it still has frames or is waiting, and frees its stack.
pub fn Runtime.finish(edit self, task: Task) fails Refusal {
  frames = @stack_of(task)
  if frames.loans > 0 { fail Refusal.lent_out }
  @wake(task)
  @blocks.release(edit @memory, frames.base)
  @tasks.remove(task.key)
}

// Pushes a frame, with the arguments in its first slots. If the frame doesn't fit, the stack moves
// to a larger block, which is refused while any of it is lent out.
pub fn Runtime.call(edit self, task: Task, function: Function, arguments: [Value] = [])
    fails Refusal {
  @check_awake(task)
  before = @stack_of(task)
  shape = @layouts.shapes[function.shape]
  needed = before.used + shape.words
  if needed > max_words { fail Refusal.bad_size }
  if arguments.size > shape.slots { fail Refusal.no_such_slot }
  for argument in arguments { @check_usable_by(task.key.index, argument) }

  edit state = state_of(edit @tasks, task)
  if needed > before.size {
    if state.stack.loans > 0 { fail Refusal.lent_out }
    _ = state.stack.move(edit @memory, edit @blocks, sizing.grown(before.size, needed))
  }

  state.stack.push(edit @memory, shape)
  @last_stamp += 1
  state.stamp = @last_stamp

  move = stack.Move { from: before.base, to: state.stack.base, used: before.used }
  edit span = @memory.spans[move.to.span()]
  for index, argument in arguments {
    var word = word_of(argument)
    if word.is_link { word.bits = move.correct(word.bits) }
    span.store(move.to.offset() + before.used + 1 + index, word)
  }
}

// Pops the top frame. It hands the result back in a form that isn't stale, for the caller to store.
pub fn Runtime.leave(edit self, task: Task, value: Value = :number(0)) -> ignorable Value
    fails Refusal {
  @check_awake(task)
  frame = @top_frame(task)
  @check_usable_by(task.key.index, value)
  if value is :link(link) and link.owner != in_heap and link.address > frame.start {
    fail Refusal.would_dangle
  }

  if @stack_of(task).loans > 0 and @lent_frames.has(frame.start) { fail Refusal.lent_out }

  stamp = @new_stamp()
  edit state = state_of(edit @tasks, task)
  state.stack.pop(@memory)
  state.stamp = stamp
  if value is :link(link) and link.owner != in_heap { :link(Link { ..link, stamp }) } else { value }
}

// Says which of its function's safepoints the top frame is at, and so which slots are live.
pub fn Runtime.reach(edit self, task: Task, safepoint: Int) fails Refusal {
  shape = @layouts.shapes[@top_frame(task).shape]
  if not 0 <= safepoint < shape.site_count { fail Refusal.no_such_safepoint }
  state = state_of(@tasks, task)
  state.stack.set_site(edit @memory, shape.first_site + safepoint)
}

pub fn Runtime.slot(self, task: Task, index: Int) -> Value fails Refusal {
  @load(@slot_address(task, index), task.key.index)
}

pub fn Runtime.set_slot(edit self, task: Task, index: Int, value: Value) fails Refusal {
  address = @slot_address(task, index)
  @check_usable_by(task.key.index, value)
  @memory.spans[address.span()].store(address.offset(), word_of(value))
}

// Returns a link to the first field of one of the top frame's records.
pub fn Runtime.record(self, task: Task, index: Int) -> Link fails Refusal {
  frame = @top_frame(task)
  record = @layouts.shapes[frame.shape].records.get(index) else fail Refusal.no_such_record
  @link_to(frame.start.plus(record.header + 1), task.key.index)
}

// ---- Objects and links ----

// Makes a heap object, and returns a link to its first field. This never starts a collection.
pub fn Runtime.allocate(edit self, fields: Int) -> Link fails Refusal {
  if not 0 < fields < max_words { fail Refusal.bad_size }
  @link_to(@heap.allocate(edit @memory, fields), in_heap)
}

// Returns a link to a later field of the same record. It keeps the whole record alive.
pub fn Runtime.field(self, link: Link, index: Int) -> Link fails Refusal {
  @check_fresh(link)
  fields = @memory.spans[link.address.span()].fields_from(link.address.offset())
  if not 0 <= index < fields { fail Refusal.no_such_field }
  Link { ..link, address: link.address.plus(index) }
}

// Reads the field that's `index` words after the one that the link points at.
pub fn Runtime.read(self, link: Link, index: Int) -> Value fails Refusal {
  @load(@field(link, index).address, link.owner)
}

// A link to a stack can only be stored in the frame that it points at, or in a newer one.
pub fn Runtime.write(edit self, link: Link, index: Int, value: Value) fails Refusal {
  address = @field(link, index).address
  @check_usable_by(link.owner, value)
  edit span = @memory.spans[address.span()]
  if value is :link(target)
      and target.owner != in_heap
      and target.address > address
      and span.frame_of(target.address.offset()) != span.frame_of(address.offset()) {
    fail Refusal.would_dangle
  }

  span.store(address.offset(), word_of(value))
}

// ---- Waiting ----

pub fn Runtime.open_queue(edit self) -> Queue { Queue { key: @queues.open() } }

// The queue has to be empty.
pub fn Runtime.close_queue(edit self, queue: Queue) fails Refusal { @queues.close(queue.key) }

// Puts a task to sleep at the back of a queue. The value stays alive while it waits, and may be a
// link into its own stack. To wait for the first of several things, call this for each queue.
pub fn Runtime.wait(edit self, task: Task, queue: Queue, value: Value = :number(0)) fails Refusal {
  @check_usable_by(task.key.index, value)
  edit state = state_of(edit @tasks, task)
  state.places = @queues.join(queue.key, task.key.index, state.places, word_of(value))
}

pub data Waiter { task: Task, value: Value }

// Returns the task at the front of a queue, and what it left there. It stays until it's woken.
pub fn Runtime.first_waiter(self, queue: Queue) -> Waiter? fails Refusal {
  place = try @queues.first(queue.key)
  task = Task { key: @tasks.key_at(place.task) }
  Waiter { task, value: @value_of(place.word, place.task, @stack_of(task).base.span()) }
}

// Takes a task out of every queue that it's in, if there are any, so that it can run again.
pub fn Runtime.wake(edit self, task: Task) fails Refusal {
  edit state = state_of(edit @tasks, task)
  @queues.leave_all(state.places)
  state.places = no_place
}

// ---- Lending ----

// Lends a record to something that the collector can't see, such as a pending read from a device.
// Until the loan is given back, the record stays alive and at the same address. If it's in a stack,
// that stack can't shrink or grow, and the record's frame can't return.
pub fn Runtime.lend(edit self, link: Link) -> Loan fails Refusal {
  @check_fresh(link)
  lent = Lent { address: link.address, owner: link.owner }
  @count_loan(lent, 1)
  Loan { key: @loans.add(lent) }
}

pub fn Runtime.give_back(edit self, loan: Loan) fails Refusal {
  @count_loan(@lent(loan), -1)
  @loans.remove(loan.key)
}

// Returns the link that was lent, in a form that isn't stale.
pub fn Runtime.lent_link(self, loan: Loan) -> Link fails Refusal {
  lent = @lent(loan)
  @link_to(lent.address, lent.owner)
}

// Returns the lent memory itself, from the field that was lent to the end of its record. It's
// refused while any of those holds a link, even a dead one, since writing there would forge a link.
pub fn Runtime.lent_words(self, loan: Loan) -> edit [u64] fails Refusal {
  address = @lent(loan).address
  edit span = @memory.spans[address.span()]
  end = address.offset() + span.fields_from(address.offset())
  if span.has_link(address.offset(), end) { fail Refusal.holds_link }
  span.words[address.offset()..end]
}

fn Runtime.lent(self, loan: Loan) -> Lent { @loans.get(loan.key) else fail Refusal.no_such_loan }

fn Runtime.count_loan(edit self, lent: Lent, change: Int) {
  if lent.owner == in_heap { return }
  edit state = @tasks.at(lent.owner) else panic("a task can't finish while its memory is lent out")
  state.stack.loans += change
  frame = state.stack.base.plus(@memory.spans[lent.address.span()].frame_of(lent.address.offset()))
  edit count = @lent_frames.get_or_insert(frame, 0)
  count += change
  if count == 0 { @lent_frames.swap_remove(frame) }
}

// ---- Collecting ----

// What one collection did.
pub data Report { freed_objects: Int, dead_records: Int, shrunk_stacks: Int }

// Frees each heap object that can't be reached from a live slot, a queue or a loan, and moves each
// stack that's using less than a quarter of its block to a smaller one, unless it's lent out. Every
// Link goes stale.
pub fn Runtime.collect(edit self) -> ignorable Report {
  stamp = @new_stamp()
  objects_before = @heap.objects
  var marker = Tracer.new(), dead_records = 0, shrunk_stacks = 0
  @loans.each((edit lent) => marker.found_loan(edit @memory, lent.address, lent.owner != in_heap))
  @tasks.each((edit state) => {
    home = state.stack.base.span()
    @queues.each_link(state.places, (edit link) => marker.found(Address(link), home))
    dead_records += marker.trace_stack(edit @memory, @layouts, state.stack)
    size = sizing.shrunk(state.stack.size, state.stack.used, state.stack.loans > 0)
    if size < state.stack.size {
      move = state.stack.move(edit @memory, edit @blocks, size)
      @queues.each_link(state.places, (edit link) => { link = move.correct(link) })
      shrunk_stacks += 1
    }

    state.stamp = stamp
  })

  marker.trace_heap(edit @memory)
  @heap.sweep(edit @memory)
  @heap_stamp = stamp
  @blocks.release_empty_spans(edit @memory)
  Report { freed_objects: objects_before - @heap.objects, dead_records, shrunk_stacks }
}

// A word is 8 bytes.
pub data Usage {
  tasks: Int,
  stack_words: Int,  // The total size of the tasks' blocks.
  heap_objects: Int,
  heap_words: Int,      // This includes each object's header and padding.
  reserved_words: Int,  // Both of those, and the free cells in the spans that hold them.
}

pub fn Runtime.usage(self) -> Usage {
  Usage {
    tasks: @tasks.count(),
    stack_words: @blocks.words,
    heap_objects: @heap.objects,
    heap_words: @heap.words,
    reserved_words: @memory.reserved_words,
  }
}

pub data StackUsage { block_words: Int, used_words: Int }

pub fn Runtime.stack_usage(self, task: Task) -> StackUsage fails Refusal {
  frames = @stack_of(task)
  StackUsage { block_words: frames.size, used_words: frames.used }
}

// A task's first frame is number 0. The offset is in words from the start of the frame, which is a
// header, then the slots, and then each record after a header of its own.
pub data Position { task: Task, frame: Int, offset: Int }

// Says where a link points in a stack, or returns none if it points at the heap. This walks the
// whole stack, so it's for debuggers and tests.
pub fn Runtime.locate(self, link: Link) -> Position? fails Refusal {
  @check_fresh(link)
  if link.owner == in_heap { return none }
  task = Task { key: @tasks.key_at(link.owner) }
  base = @stack_of(task).base.offset()
  span = @memory.spans[link.address.span()]
  start = span.frame_of(link.address.offset())
  var frame = 0, below = start
  while below > 0 {
    below = stack.frame_header(span, base + below).caller
    frame += 1
  }

  Position { task, frame, offset: link.address.offset() - base - start }
}

// ---- Helpers ----

fn Runtime.new_stamp(edit self) -> Int {
  @last_stamp += 1
  @last_stamp
}

fn state_of(tasks: Pool<TaskState>, task: Task) -> edit TaskState fails Refusal {
  tasks.get(task.key) else fail Refusal.no_such_task
}

fn Runtime.stack_of(self, task: Task) -> Stack { state_of(@tasks, task).stack }

// A sleeping task can't call or return. So its stack never grows, and the frames that its queues
// point at are still there when it wakes.
fn Runtime.check_awake(self, task: Task) {
  if state_of(@tasks, task).places != no_place { fail Refusal.asleep }
}

type Frame { start: Address, shape: Int }

fn Runtime.top_frame(self, task: Task) -> Frame {
  frames = @stack_of(task)
  if frames.used == 0 { fail Refusal.no_frame }
  Frame { start: frames.base.plus(frames.top_frame), shape: frames.top_shape(@memory, @layouts) }
}

fn Runtime.slot_address(self, task: Task, index: Int) -> Address {
  frame = @top_frame(task)
  if not 0 <= index < @layouts.shapes[frame.shape].slots { fail Refusal.no_such_slot }
  frame.start.plus(1 + index)
}

fn Runtime.stamp_of(self, owner: Int) -> Int? {
  if owner == in_heap { @heap_stamp } else { @tasks.at(owner)?.stamp }
}

fn Runtime.link_to(self, address: Address, owner: Int) -> Link {
  Link { address, owner, stamp: @stamp_of(owner) else panic("a stack's task hasn't finished") }
}

fn Runtime.check_fresh(self, link: Link) {
  if @stamp_of(link.owner) != link.stamp { fail Refusal.stale_link }
}

// Checks that a value can be kept in this owner's memory.
fn Runtime.check_usable_by(self, owner: Int, value: Value) {
  :link(link) = value else return
  @check_fresh(link)
  if link.owner != in_heap and link.owner != owner { fail Refusal.would_dangle }
}

fn word_of(value: Value) -> Word {
  match value {
    :number(bits) => Word { bits, is_link: false }
    :link(link) => Word { bits: u64(link.address), is_link: true }
  }
}

fn Runtime.load(self, address: Address, owner: Int) -> Value {
  @value_of(@memory.spans[address.span()].load(address.offset()), owner, address.span())
}

// `home` is the span of the memory that owns the word. A stack's links point only at the heap or at
// that same stack, so one that stays in its span has the same owner.
fn Runtime.value_of(self, word: Word, owner: Int, home: Int) -> Value {
  if not word.is_link { return :number(word.bits) }
  target = Address(word.bits)
  if target == dead_link { fail Refusal.dead_link }
  :link(@link_to(target, if target.span() == home { owner } else { in_heap }))
}
