// A collector for a runtime with many tasks. It treats the records inside a stack as objects that
// can die, and moves oversized stacks into smaller blocks.

pub module

import ./core/budget { Budget }
import ./core/classes { max_words }
import ./core/counts { Counts }
import ./core/heap { Heap }
import ./core/layouts { Layouts, no_site }
import ./core/loans { Lent, Loans, in_heap }
import ./core/pool { Key }
import ./core/refusal
import ./core/stack { Stack }
import ./core/tags { Word }
import ./core/task_state { TaskState }
import ./core/tasks { Tasks }
import ./core/watches { Record, Target, Watched, Watches }

pub type Layout = layouts.Layout
pub type Refusal = refusal.Refusal

// These handles, and Links, are only for use with the Runtime that they came from.
pub type Function { site: u32 }
pub type Task { key: Key } where key.serial >= 0
pub type Queue { key: Key }
pub type Loan { key: Key }
pub type Watch { key: Key }

// The address of a field, in a heap object or in a record in a stack.
//
// A Link that you hold is like a pointer in a register, which the collector can't see. It goes
// stale at the next collection, and a link into a stack also goes stale when its task calls, tail
// calls, returns or finishes. That's so whether or not anything moved, so a mistake shows up in the
// first test. To keep a link for longer, store it in a live slot or a field, and read it again.
pub type Link {
  bits: u64,  // A heap.Pointer, or a stack.Pointer whose offset is from the start of its block.
  stamp: Int,
  owner: Int,
}

// Any slot or field can hold either. They all start as the number 0.
pub type Value = number(u64) | link(Link)

Function is Equal
Task is Equal
Queue is Equal
Loan is Equal
Watch is Equal
Link is Equal

pub type Runtime {
  tasks: Tasks = Tasks.new(),
  heap: Heap = Heap.new(),
  layouts: Layouts = Layouts.new(),
  counts: Counts = Counts.new(),
  loans: Loans = Loans.new(),
  lent_objects: List<heap.Pointer> = [],  // The heap objects that were lent at the last collection.
  watches: Watches = Watches.new(),
}
  // Each stack's count of loans is the number that are out.
  claim every index: Int {
    index == in_heap or @tasks.loans_from(index) == @loans.count_from(index)
  }
  // While a loan is out, no call moves or frees its stack.
  claim every pub method except [lent_words] {
    every key: Key {
      if (old @loans).get(key) is some(lent) and lent.owner != in_heap {
        @tasks.block_of(lent.owner) is some(block) and (old @tasks).block_of(lent.owner) == block
      }
    }
  }
  // A loan is out until it's given back.
  claim every pub method except [give_back, lent_words] {
    every key: Key {
      if (old @loans).get(key) is some(lent) { @loans.get(key) == lent }
    }
  }
  // Only a collection shrinks a stack's size.
  claim every pub method except [collect, lent_words] {
    every index: Int {
      if (old @tasks).state(index) is some(was) and @tasks.state(index) is some(now) {
        now.size >= was.size
      }
    }
  }
  // A size only grows when the frames need it to, and no block is cut down while it's well used.
  claim every pub method except [lent_words] {
    every index: Int {
      if (old @tasks).state(index) is some(was) and @tasks.state(index) is some(now) {
        now.has_only_grown_to_fit(was) and now.has_kept_room_of(was)
      }
    }
  }
  // A link that has gone stale stays stale.
  claim every pub method except [lent_words] {
    every link: Link {
      if (old self).is_stale(link) { @is_stale(link) }
    }
  }
  // No other call makes, ends or releases a watch.
  claim every pub method except [
    watch,
    unwatch,
    take_notice,
    leave,
    tail_call,
    finish,
    collect,
    lent_words,
  ] { identical(@watches, old @watches) }
  // A return, a tail call, a finish or a collection may end a watch, but doesn't otherwise change
  // one.
  claim every pub method except [watch, unwatch, take_notice, lent_words] {
    @watches.has_at_most_ended(old @watches) and @watches.has_queued_in_order(old @watches)
  }
  // A watch that's released stays so, and gives no further notice.
  claim every pub method except [lent_words] {
    every key: Key {
      if (old @watches).has_released(key) { @watches.has_released(key) }
    }
  }
  // A refused call changes nothing. `write` has a claim of its own.
  claim every pub method except [write, lent_words] {
    if fails {
      @has_all_but_tasks_of(old self) and @tasks.is_unchanged_from(old @tasks)
    }
  }

spec fn Runtime.has_all_but_tasks_of(self, was: Runtime) -> Bool {
  identical(self, Runtime { ..was, tasks: @tasks })
}

spec fn Runtime.is_stale(self, link: Link) -> Bool { @tasks.has_retired(link.stamp) }
spec fn Runtime.holds_stale(self, value: Value) -> Bool { value is :link(link) and @is_stale(link) }

// Whether a link has the stamp that its heap or its stack has now.
spec fn Runtime.is_fresh(self, link: Link) -> Bool {
  if link.owner == in_heap { return link.stamp == @tasks.heap_stamp }
  @tasks.state(link.owner) is not none and link.stamp == @tasks.stamp(link.owner)
}

// Whether each link that was fresh, and that points into this task's stack, is now stale.
spec fn Runtime.has_retired_links_to(self, index: Int, was: Runtime) -> Bool {
  every link: Link {
    if link.owner == index and was.is_fresh(link) { @is_stale(link) }
  }
}

// Whether a loan is out from what was this task's top frame.
spec fn Runtime.has_lent_top_frame(self, index: Int, was: Runtime) -> Bool {
  any key: Key {
    @loans.get(key) is some(lent)
      and lent.owner == index
      and was.tasks.state(index)?.stack.frame == lent.frame
  }
}

// Whether just the watches in what was this task's top frame have ended.
spec fn Runtime.has_ended_top_watches(self, index: Int, was: Runtime) -> Bool {
  was.tasks.state(index) is some(state)
    and @watches.has_ended(
      was.watches,
      target => target.is_in_frame(index, state.stack.words_below()),
    )
}

pub fn Runtime.new() -> Runtime { Runtime {} }

// The calls that a task makes all the time are inlined, and handle just the current task and small
// heap objects. Each leaves the rest to a slower function.

// ---- Tasks and frames ----

pub fn Runtime.declare(edit self, layout: Layout) -> Function fails Refusal {
  Function { site: @layouts.add(layout) }
}

// Makes a task with no frames, and a stack of the smallest size.
pub fn Runtime.spawn(edit self) -> Task { Task { key: @tasks.add() } }

// Ends a task, even if it still has frames or is waiting, and frees its stack. That's refused while
// any of it is lent out.
pub fn Runtime.finish(edit self, task: Task) fails Refusal {
  claim if succeeds { @has_retired_links_to((old self).index_of(task), old self) }
  claim if fails :lent_out { @loans.count_from(@tasks.key.index) > 0 }
  claim if succeeds {
    @watches.has_ended(old @watches, target => target.is_in_task((old self).index_of(task)))
  }

  @select(task)
  if @tasks.current.stack.loans > 0 { fail Refusal.lent_out }
  @watches.end_task(@tasks.key.index)
  @tasks.wake()
  @tasks.remove()
}

// Pushes a frame, with the arguments in its first slots. If the frame doesn't fit, the stack
// grows, which is refused while any of it is lent out.
pub inline fn Runtime.call(edit self, task: Task, function: Function, arguments: [Value] = [])
    fails Refusal {
  claim if succeeds { @has_retired_links_to((old self).index_of(task), old self) }
  claim if any argument in arguments { (old self).holds_stale(argument) } { fails }
  claim if fails :lent_out { @loans.count_from(@tasks.key.index) > 0 }

  @select(task)
  @check_awake()
  site = @layouts.sites[function.site]
  is_too_long = @needs_room(site.words)
  if arguments.size > site.slots { fail Refusal.no_such_slot }
  for argument in arguments { @check_usable(argument) }
  if is_too_long { @tasks.grow(site.words) }

  @tasks.push(site)
  @store_arguments(arguments)
}

// Pops the top frame. It hands the result back in a form that isn't stale, for the caller to store.
pub inline fn Runtime.leave(edit self, task: Task, value: Value = :number(0)) -> ignorable Value
    fails Refusal {
  claim if succeeds { @has_retired_links_to((old self).index_of(task), old self) }
  claim if (old self).holds_stale(value) { fails }
  claim if fails :lent_out { @loans.count_from(@tasks.key.index) > 0 }

  // A frame doesn't return while a loan from it is out.
  claim if succeeds { not @has_lent_top_frame(@tasks.key.index, old self) }

  // It ends the watches in the top frame, and no others.
  claim if succeeds and (old @watches).has_true_limits() {
    @has_ended_top_watches(@tasks.key.index, old self)
  }

  @select(task)
  @check_awake()
  if @tasks.current.stack.site == no_site { fail Refusal.no_frame }
  @check_outlives_frame(value)
  @check_frame_not_lent()

  @end_frame_watches()
  @tasks.pop(@layouts)
  if value is :link(link) and not @is_in_heap(link) {
    return :link(Link { ..link, stamp: @tasks.current.stamp })
  }

  value
}

// Puts a new frame in the place of the top one, with the arguments in its first slots. The old
// frame goes as it does in a return, so it mustn't be lent out, and no argument may link into it.
pub inline fn Runtime.tail_call(edit self, task: Task, function: Function, arguments: [Value] = [])
    fails Refusal {
  spec index = (old self).index_of(task)

  claim if succeeds { @has_retired_links_to(index, old self) }
  claim if any argument in arguments { (old self).holds_stale(argument) } { fails }
  claim if fails :lent_out { @loans.count_from(index) > 0 }
  claim if succeeds { not @has_lent_top_frame(index, old self) }
  claim if succeeds and (old @watches).has_true_limits() { @has_ended_top_watches(index, old self) }

  // The new frame starts where the old one did, and the size only changes if it doesn't fit there.
  claim if succeeds {
    (old @tasks).state(index) is some(was)
      and @tasks.state(index) is some(now)
      and now.stack.words_below() == was.stack.words_below()
      and now.stack.used() == was.stack.words_below() + @layouts.sites[function.site].words
      and (now.size == was.size or now.stack.used() > was.size)
  }

  // Unless the stack had to move, each word below that frame is as it was, and so is its caller.
  claim if succeeds and @tasks.block_of(index) == (old @tasks).block_of(index) {
    @tasks.has_lower_frames_of(index, old @tasks)
  }

  // No argument links into the frame that has gone.
  claim every argument in arguments {
    if succeeds and argument is :link(link) and not (old self).is_in_heap(link) {
      (old @tasks).state(index) is some(was) and offset_in(was.stack, link) <= was.stack.frame
    }
  }

  @select(task)
  @check_awake()
  if @tasks.current.stack.site == no_site { fail Refusal.no_frame }
  site = @layouts.sites[function.site]
  extra_words = Int(site.words) - @tasks.current.stack.frame_words()
  is_too_long = @needs_room(extra_words)
  if arguments.size > site.slots { fail Refusal.no_such_slot }
  for argument in arguments { @check_outlives_frame(argument) }
  @check_frame_not_lent()
  spec selected = @tasks.current
  prove @tasks.key.index == index
    and (old @tasks).state(index) == TaskState { ..selected, stamp: 0 }

  // Growing may be refused too, so it comes while the old frame is still there.
  if is_too_long { @tasks.grow(extra_words) }

  @end_frame_watches()
  @tasks.replace_frame(site)
  @store_arguments(arguments)
}

// Returns whether the current stack has to grow for this many more words, and fails if no stack
// could hold them.
inline fn Runtime.needs_room(self, words: Int) -> Bool {
  is_too_long = Int(@tasks.current.stack.top) + words > @tasks.limit
  if is_too_long and @tasks.current.stack.used() + words > max_words { fail Refusal.bad_size }
  is_too_long
}

// Checks that the current task may keep a value once its top frame has gone.
inline fn Runtime.check_outlives_frame(self, value: Value) {
  @check_usable(value)
  frames = @tasks.current.stack
  if value is :link(link) and not @is_in_heap(link) and offset_in(frames, link) > frames.frame {
    fail Refusal.would_dangle
  }
}

inline fn Runtime.check_frame_not_lent(self) {
  frames = @tasks.current.stack
  if frames.loans > 0 {
    if @loans.has_any_from(@tasks.key.index, frames.frame) { fail Refusal.lent_out }
  }
}

// Fills a new frame's first slots. The values have to be ones that it may keep.
inline fn Runtime.store_arguments(edit self, arguments: [Value]) {
  claim @has_all_but_tasks_of(old self) and @tasks.has_only_changed_top_words(old @tasks)

  first_slot = Int(@tasks.current.stack.frame) + 1
  for index, argument in arguments { @store(first_slot + index, argument) }
}

// The top frame is about to go, and its records die with it.
inline fn Runtime.end_frame_watches(edit self) {
  frame = Int(@tasks.current.stack.frame) - @tasks.current.stack.block.start
  if @watches.may_have_any_in(@tasks.key.index, frame) {
    @watches.end_frame(@tasks.key.index, frame)
  }
}

// Says which of its function's safepoints the top frame is at, and so which slots are live.
pub inline fn Runtime.reach(edit self, task: Task, safepoint: Int) fails Refusal {
  @select(task)
  if not 0 <= safepoint < @tasks.top_site.site_count {
    fail missing(@tasks.current.stack, :no_such_safepoint)
  }

  @tasks.reach(safepoint)
}

pub inline fn Runtime.slot(self, task: Task, index: Int) -> Value fails Refusal {
  if task.key.serial == @tasks.key.serial and 0 <= index < @tasks.top_site.slots {
    return @load(Int(@tasks.current.stack.frame) + 1 + index)
  }

  @any_slot(task, index)
}

fn Runtime.any_slot(self, task: Task, index: Int) -> Value {
  frames = @stack_of(task)
  if not 0 <= index < @layouts.sites[frames.site].slots { fail missing(frames, :no_such_slot) }
  @value_in(task.key.index, @tasks.span_of(frames).load(Int(frames.frame) + 1 + index))
}

pub inline fn Runtime.set_slot(edit self, task: Task, index: Int, value: Value) fails Refusal {
  claim if (old self).holds_stale(value) { fails }

  @select(task)
  if not 0 <= index < @tasks.top_site.slots { fail missing(@tasks.current.stack, :no_such_slot) }
  @check_usable(value)
  @store(Int(@tasks.current.stack.frame) + 1 + index, value)
}

// Returns a link to the first field of one of the top frame's records.
pub inline fn Runtime.record(self, task: Task, index: Int) -> Link fails Refusal {
  if task.key.serial == @tasks.key.serial and 0 <= index < @tasks.top_site.record_count {
    record = @layouts.records[@tasks.top_site.first_record + index]
    bits = u64(@tasks.current.stack.record(record))
    return Link { bits, stamp: @tasks.current.stamp, owner: task.key.index }
  }

  @any_record(task, index)
}

fn Runtime.any_record(self, task: Task, index: Int) -> Link {
  frames = @stack_of(task)
  records = @layouts.records_of(@layouts.sites[frames.site])
  record = records.get(index) else fail missing(frames, :no_such_record)
  @link_to(u64(frames.record(record)), task.key.index)
}

// ---- Objects and links ----

// Makes a heap object, and returns a link to its first field. This never starts a collection.
pub inline fn Runtime.allocate(edit self, fields: Int) -> Link fails Refusal {
  if not 0 < fields < max_words { fail Refusal.bad_size }
  @heap_link(u64(@heap.allocate(fields)))
}

// Returns a link to a later field of the same record. It keeps the whole record alive.
pub inline fn Runtime.field(self, link: Link, index: Int) -> Link fails Refusal {
  claim if @is_stale(link) { fails :stale_link }

  @check_fresh(link)
  if not 0 <= index < @fields_from(link) { fail Refusal.no_such_field }
  if link.owner == in_heap {
    return Link { ..link, bits: u64(heap.Pointer(link.bits).skip(index)) }
  }

  Link { ..link, bits: u64(stack.Pointer(link.bits).skip(index)) }
}

// Returns how many fields a fresh link reaches.
inline fn Runtime.fields_from(self, link: Link) -> Int {
  if link.owner == in_heap { return @heap.fields_from(heap.Pointer(link.bits)) }
  stack.Pointer(link.bits).fields()
}

// Reads the field that's `index` words after the one that the link points at.
pub inline fn Runtime.read(self, link: Link, index: Int) -> Value fails Refusal {
  claim if @is_stale(link) { fails :stale_link }

  if @is_in_heap(link) {
    if @heap.try_load(heap.Pointer(link.bits), index) is some(word) { return @heap_value(word) }
  } else if @reaches_current_stack(link, index) {
    return @load(offset_in(@tasks.current.stack, link) + index)
  }

  @read_any(link, index)
}

fn Runtime.read_any(self, link: Link, index: Int) -> Value {
  field = @field(link, index)
  if link.owner == in_heap { return @heap_value(@heap.load(heap.Pointer(field.bits))) }
  frames = @tasks.stack_at(link.owner)
  @value_in(link.owner, @tasks.span_of(frames).load(offset_in(frames, field)))
}

// A link to a stack can only be stored in the frame that it points at, or in a newer one.
pub inline fn Runtime.write(edit self, link: Link, index: Int, value: Value) fails Refusal {
  claim if (old self).is_stale(link) { fails :stale_link }
  claim if (old self).holds_stale(value) { fails }

  // A refusal changes nothing, except that comparing two frames may fill in their trailers.
  spec compares_frames =
    value is :link(target) and link.owner != in_heap and target.stamp == link.stamp
  claim if fails {
    @has_all_but_tasks_of(old self) and @tasks.has_all_but_words_of(old @tasks)
  }

  claim if fails {
    @tasks.is_unchanged_from(old @tasks) or (compares_frames and fails :would_dangle)
  }

  if @is_in_heap(link) {
    holder = heap.Pointer(link.bits)
    match value {
      :number(bits) => if @heap.try_store(holder, index, Word { bits, tag: tags.number }) { return }
      :link(target) => {
        word = Word { bits: target.bits, tag: tags.heap_link }
        if @is_in_heap(target) and @heap.try_store(holder, index, word) { return }
      }
    }
  } else if @reaches_current_stack(link, index) {
    at = offset_in(@tasks.current.stack, link) + index
    @check_usable(value)
    if not @may_dangle(at, value) { return @store(at, value) }
  }

  @write_any(link, index, value)
}

// Whether a value is a link to a later word of the current stack, which may be in a newer frame.
inline fn Runtime.may_dangle(self, at: Int, value: Value) -> Bool {
  :link(target) = value else return false
  frames = @tasks.current.stack
  not @is_in_heap(target) and at < frames.frame and offset_in(frames, target) > at
}

fn Runtime.write_any(edit self, link: Link, index: Int, value: Value) {
  field = @field(link, index)
  if link.owner == in_heap {
    if value is :link(target) and not @is_in_heap(target) { fail @why_unusable(target) }
    return @counts.store(edit @heap, heap.Pointer(field.bits), @word_of(value))
  }

  @tasks.select_at(link.owner, @layouts, @heap)
  @check_usable(value)
  at = offset_in(@tasks.current.stack, field)
  if @may_dangle(at, value) and @frame_of(@word_of(value).bits) > at { fail Refusal.would_dangle }
  @store(at, value)
}

// ---- Waiting ----

pub fn Runtime.open_queue(edit self) -> Queue { Queue { key: @tasks.open_queue() } }

// The queue has to be empty.
pub fn Runtime.close_queue(edit self, queue: Queue) fails Refusal { @tasks.close_queue(queue.key) }

// Puts a task to sleep at the back of a queue. The value stays alive while it waits, and may be a
// link into its own stack. To wait for the first of several things, call this for each queue.
pub fn Runtime.wait(edit self, task: Task, queue: Queue, value: Value = :number(0)) fails Refusal {
  claim if (old self).holds_stale(value) { fails }

  if value is :link(link) {
    @check_fresh(link)
    if link.owner != in_heap and link.owner != task.key.index { fail Refusal.would_dangle }
  }

  @select(task)
  @tasks.wait(queue.key, @word_of(value))
}

pub data Waiter { task: Task, value: Value }

// Returns the task at the front of a queue, and what it left there. It stays until it's woken.
pub fn Runtime.first_waiter(self, queue: Queue) -> Waiter? fails Refusal {
  (index, word) = try @tasks.first_waiter(queue.key)
  Waiter { task: Task { key: @tasks.key_at(index) }, value: @value_in(index, word) }
}

// Takes a task out of every queue that it's in, if there are any, so that it can run again.
pub fn Runtime.wake(edit self, task: Task) fails Refusal {
  @select(task)
  @tasks.wake()
}

// ---- Lending ----

// Lends a record to something that the collector can't see, such as a pending read from a device.
// Until the loan is given back, the record stays alive and at the same address. If it's in a stack,
// that stack can't shrink or grow, and the record's frame can't return or be replaced.
//
// `fields` is how many words `lent_words` gives, from the link's field on. By default that's the
// rest of the record. `lent_words` looks at each of them, and so may this, so lend a long buffer a
// piece at a time.
pub fn Runtime.lend(edit self, link: Link, fields: Int? = none) -> Loan fails Refusal {
  claim if (old self).is_stale(link) { fails :stale_link }
  claim if succeeds {
    @loans.get(result.key) is some(lent)
      and lent.owner == link.owner
      and lent.bits == link.bits
      and 0 <= lent.fields <= (old self).fields_from(link)
      and lent.fields == (fields else (old self).fields_from(link))
  }

  @check_fresh(link)
  rest = @fields_from(link)
  var lent = Lent { bits: link.bits, fields: fields else rest, owner: link.owner }
  if not 0 <= lent.fields <= rest { fail Refusal.no_such_field }
  if link.owner == in_heap {
    @heap.write_out(heap.Pointer(link.bits))
  } else {
    @tasks.select_at(link.owner, @layouts, @heap)
    lent.frame = @tasks.lend(stack.Pointer(link.bits), lent.fields, @layouts)
  }

  Loan { key: @loans.add(lent) }
}

pub fn Runtime.give_back(edit self, loan: Loan) fails Refusal {
  claim fails == ((old @loans).get(loan.key) is none)
  claim every key: Key {
    @loans.get(key) == if key == loan.key { none } else { (old @loans).get(key) }
  }

  owner = @lent(loan).owner
  if owner != in_heap {
    @tasks.select_at(owner, @layouts, @heap)
    @tasks.give_back()
  }

  @loans.remove(loan.key)
}

// Returns the link that was lent, in a form that isn't stale.
pub fn Runtime.lent_link(self, loan: Loan) -> Link fails Refusal {
  lent = @lent(loan)
  @link_to(lent.bits, lent.owner)
}

// Returns the lent fields' memory itself. It's refused while any of them holds a link, even a dead
// one, since writing there would forge a link.
pub fn Runtime.lent_words(self, loan: Loan) -> edit [u64] fails Refusal {
  lent = @lent(loan)
  if lent.owner != in_heap {
    frames = @tasks.stack_at(lent.owner)
    from = in_span(frames, lent.bits).at()
    to = from + lent.fields
    edit span = @tasks.span_of(frames)
    if tags.has_link(span.tags[from..to]) { fail Refusal.holds_link }
    return span.words[from..to]
  }

  first = heap.Pointer(lent.bits)
  if tags.has_link(@heap.tags_from(first)[..lent.fields]) { fail Refusal.holds_link }
  @heap.words_from(first)[..lent.fields]
}

fn Runtime.lent(self, loan: Loan) -> Lent { @loans.get(loan.key) else fail Refusal.no_such_loan }

// ---- Watching ----

// Watches the heap object or the stack record that a link points into, without keeping it alive.
// The watch ends when a collection frees the object or finds the record dead, or when the record's
// frame returns or is replaced, or its task finishes. It then gives one notice, with this number.
pub fn Runtime.watch(edit self, link: Link, number: u64) -> ignorable Watch fails Refusal {
  claim if (old self).is_stale(link) { fails :stale_link }
  claim if (old self).is_fresh(link) { succeeds }
  claim if succeeds {
    @watches.get(result.key) is some(Watched { number: noted, bits, target: some(target) })
      and (noted, bits, owner_of(target)) == (number, link.bits, link.owner)
      and (old @watches).get(result.key) is none
      and @watches.has_only_changed(result.key, old @watches)
  }

  // It holds no object, and moves, resizes and wakes no task.
  claim identical(self, Runtime { ..old self, tasks: @tasks, watches: @watches })
  claim @tasks.has_all_but_words_of(old @tasks)

  @check_fresh(link)
  target = @target_of(link)
  Watch { key: @watches.add(number, link.bits, target, @heap) }
}

// Selecting a record's task also has the next collection trace it, as it may be dead already.
fn Runtime.target_of(edit self, link: Link) -> Target {
  if link.owner == in_heap { return :object(@heap.cell_of(heap.Pointer(link.bits))) }
  @tasks.select_at(link.owner, @layouts, @heap)
  frames = @tasks.current.stack
  frame = @frame_of(u64(in_span(frames, link.bits))) - frames.block.start
  :record(Record { task: link.owner, frame, end: stack.Pointer(link.bits).end() })
}

// Returns a fresh link to the field that was watched, or none if the watch has ended.
pub fn Runtime.watched_link(self, watch: Watch) -> Link? fails Refusal {
  claim fails == (@watches.get(watch.key) is none)
  claim if succeeds and @watches.get(watch.key) is some(watched) {
    match watched.target {
      some(target) =>
        result is some(link) and (link.bits, link.owner) == (watched.bits, owner_of(target))
      none => result is none
    }
  }

  watched = @watched(watch)
  @link_to(watched.bits, owner_of(try watched.target))
}

fn owner_of(target: Target) -> Int {
  match target {
    :object(_) => in_heap
    :record(record) => record.task
  }
}

pub data Notice { watch: Watch, number: u64 }

// Returns the oldest notice, and releases its watch. Watches that ended in one call come in the
// order that they were made.
pub fn Runtime.take_notice(edit self) -> Notice? {
  claim identical(self, Runtime { ..old self, watches: @watches })
  claim if result is some(notice) {
    (old @watches).has_notice(notice.watch.key)
      and (old @watches).get(notice.watch.key)?.number == notice.number
      and @watches.has_released(notice.watch.key)
      and @watches.has_only_changed(notice.watch.key, old @watches)
  } else {
    identical(self, old self)
  }

  claim every key: Key {
    if (old @watches).has_notice(key) {
      result is some(notice) and (old @watches).turn(notice.watch.key) <= (old @watches).turn(key)
    }
  }

  key = try @watches.oldest_ended()
  Notice { watch: Watch { key }, number: @watches.remove(key).number }
}

// Cancels a watch and releases it. It gives no notice, even if it has already ended.
pub fn Runtime.unwatch(edit self, watch: Watch) fails Refusal {
  claim identical(self, Runtime { ..old self, watches: @watches })
  claim fails == ((old @watches).get(watch.key) is none)
  claim if succeeds {
    @watches.has_released(watch.key) and @watches.has_only_changed(watch.key, old @watches)
  }

  _ = @watched(watch)
  @watches.remove(watch.key)
}

fn Runtime.watched(self, watch: Watch) -> Watched {
  @watches.get(watch.key) else fail Refusal.no_such_watch
}

// ---- Collecting ----

// What one collection did.
pub data Report { freed_objects: Int, dead_records: Int, shrunk_stacks: Int }

// Frees each heap object that can't be reached from a live slot, a queue or a loan, and shrinks
// each stack that's using less than a quarter of its size, unless it's lent out or is already the
// smallest. If the stacks then hold too much memory, it moves them together and gives back the
// rest. Every Link goes stale.
pub fn Runtime.collect(edit self) -> ignorable Report {
  claim every link: Link {
    if (old self).is_fresh(link) { @is_stale(link) }
  }

  claim every index: Int {
    if (old @tasks).state(index) is some(was) {
      @tasks.state(index) is some(now) and now.is_collected_from(was)
    }
  }

  // The limit is README.md's, and is written out so that the code's constants can't change it.
  claim @tasks.blocks.reserved_words
    <= @tasks.stack_words * 3 / 2 + 8192 * @tasks.count_lent() + 524_288

  traced = @find_roots()
  var budget = Budget.new(
    traced.roots.size,
    @counts.dropped.size,
    @heap,
    @tasks.stack_words,
    @tasks.entry_count(),
  )
  @collect_heap(traced, edit budget)
}

// Traces the touched tasks, and adds the lent objects to their roots. The counts are told to drop
// the roots that these replace. That's all of the last collection's lent objects, so a loan that's
// given back needs no note.
fn Runtime.find_roots(edit self) -> tasks.Traced {
  claim every link: Link {
    if (old self).is_fresh(link) { @is_stale(link) }
  }

  for link in @lent_objects.take() { @counts.drop(link) }
  @loans.each(lent => {
    if lent.owner == in_heap { return @lent_objects.push(heap.Pointer(lent.bits)) }
    @tasks.mark_loan(lent.owner, stack.Pointer(lent.bits))
  })

  prove every index: Int { @tasks.state(index) == (old @tasks).state(index) }
  var traced = @tasks.collect(@layouts, @watches)
  traced.roots.extend(@lent_objects)
  for link in traced.dropped { @counts.drop(link) }
  traced
}

// Frees the heap objects that have died, and ends the watches on them and on the dead records.
inline fn Runtime.collect_heap(edit self, traced: tasks.Traced, edit budget: Budget) -> Report {
  claim identical(@tasks, old @tasks)

  objects_before = @heap.total().objects
  is_recounted = @counts.collect(edit @heap, traced.roots, edit budget, () => {
    @tasks.all_roots() + @lent_objects
  })

  @watches.end_collected(traced.dead_ends, @heap, is_recounted)
  @heap.sweep()
  Report {
    freed_objects: objects_before - @heap.total().objects,
    dead_records: traced.dead_records,
    shrunk_stacks: traced.shrunk_stacks,
  }
}

// A word is 8 bytes.
pub data Usage {
  tasks: Int,
  stack_words: Int,  // The total of the stacks' sizes.
  heap_objects: Int,
  heap_words: Int,  // This includes each object's header and padding.
  // What's really held for stacks and heap, free cells included. Packed stacks can make it less
  // than `stack_words`.
  reserved_words: Int,
  reserved_stack_words: Int,  // The stacks' part of that.
  watches: Int,               // Those that haven't been released, even if they've ended.
}

pub fn Runtime.usage(self) -> Usage {
  Usage {
    tasks: @tasks.count(),
    stack_words: @tasks.stack_words,
    heap_objects: @heap.total().objects,
    heap_words: @heap.total().words,
    reserved_words: @heap.reserved_words() + @tasks.blocks.reserved_words,
    reserved_stack_words: @tasks.blocks.reserved_words,
    watches: @watches.count(),
  }
}

// Despite its name, `block_words` is the stack's size. The block that it's really in may be longer
// or shorter than that.
pub data StackUsage { block_words: Int, used_words: Int }

pub fn Runtime.stack_usage(self, task: Task) -> StackUsage fails Refusal {
  used_words = @stack_of(task).used()
  StackUsage { block_words: @tasks.size_at(task.key.index), used_words }
}

// A task's first frame is number 0. The offset is in words from the start of the frame, which is a
// header, then the slots, and then each record after a header of its own.
pub data Position { task: Task, frame: Int, offset: Int }

// Says where a link points in a stack, or returns none if it points at the heap. This walks the
// whole stack, so it's for debuggers and tests.
pub fn Runtime.locate(self, link: Link) -> Position? fails Refusal {
  claim if @is_stale(link) { fails :stale_link }

  @check_fresh(link)
  if link.owner == in_heap { return none }
  task = Task { key: @tasks.key_at(link.owner) }
  frames = @stack_of(task)
  span = @tasks.span_of(frames)
  at = offset_in(frames, link)
  var frame = frames.top_frame()
  while frame.start > at { frame = frame.caller(span) }

  // A record's extra word is really after its fields, but a Position counts it before them.
  var position = Position { task, frame: 0, offset: at - frame.start + 1 }
  while frame.start > frames.block.start {
    frame = frame.caller(span)
    position.frame += 1
  }

  position
}

// ---- Helpers ----

// A handle's serial number is what picks out the current task.
spec fn Runtime.index_of(self, task: Task) -> Int {
  if task.key.serial == @tasks.key.serial { @tasks.key.index } else { task.key.index }
}

inline fn Runtime.select(edit self, task: Task) { @tasks.select(task.key, @layouts, @heap) }

inline fn Runtime.stack_of(self, task: Task) -> Stack { @tasks.stack_at(@tasks.index_of(task.key)) }

// A sleeping task can't call, tail call or return. So its stack never grows, and the frames that
// its queues point at are still there when it wakes.
inline fn Runtime.check_awake(self) {
  if @tasks.current.is_asleep { fail Refusal.asleep }
}

// Says why something wasn't found in a stack's top frame.
inline fn missing(frames: Stack, reason: Refusal) -> Refusal {
  if frames.site == no_site { :no_frame } else { reason }
}

// Turns a Link's bits into what its stack would hold.
inline fn in_span(frames: Stack, bits: u64) -> stack.Pointer {
  stack.Pointer(bits).correct(0, frames.block.start)
}

inline fn offset_in(frames: Stack, link: Link) -> Int { in_span(frames, link.bits).at() }

// Returns the offset of the current stack's frame that a stored link points into.
fn Runtime.frame_of(edit self, bits: u64) -> Int { @tasks.frame_of(stack.Pointer(bits), @layouts) }

inline fn Runtime.stamp_of(self, owner: Int) -> Int {
  if owner == in_heap { @tasks.heap_stamp } else { @tasks.stamp_at(owner) }
}

fn Runtime.link_to(self, bits: u64, owner: Int) -> Link {
  Link { bits, stamp: @stamp_of(owner), owner }
}

inline fn Runtime.heap_link(self, bits: u64) -> Link {
  Link { bits, stamp: @tasks.heap_stamp, owner: in_heap }
}

inline fn Runtime.check_fresh(self, link: Link) {
  if @stamp_of(link.owner) != link.stamp { fail Refusal.stale_link }
}

// This is false for a stale link.
inline fn Runtime.is_in_heap(self, link: Link) -> Bool { link.stamp == @tasks.heap_stamp }

inline fn Runtime.reaches_current_stack(self, link: Link, index: Int) -> Bool {
  link.stamp == @tasks.current.stamp and 0 <= index < stack.Pointer(link.bits).fields()
}

// Checks that the current task may keep a value.
inline fn Runtime.check_usable(self, value: Value) {
  if value is :link(link) and not @is_in_heap(link) and link.stamp != @tasks.current.stamp {
    fail @why_unusable(link)
  }
}

// The link is either stale, or into a stack that it mustn't leave.
fn Runtime.why_unusable(self, link: Link) -> Refusal {
  if @stamp_of(link.owner) != link.stamp { :stale_link } else { :would_dangle }
}

// The value has to be one that the current task may keep.
inline fn Runtime.word_of(self, value: Value) -> Word {
  match value {
    :number(bits) => Word { bits, tag: tags.number }
    :link(link) if @is_in_heap(link) => Word { bits: link.bits, tag: tags.heap_link }
    :link(link) => Word {
      bits: u64(in_span(@tasks.current.stack, link.bits)),
      tag: tags.stack_link,
    }
  }
}

inline fn Runtime.store(edit self, at: Int, value: Value) { @tasks.store(at, @word_of(value)) }

inline fn Runtime.load(self, at: Int) -> Value {
  @stack_value(@tasks.span.load(at), @tasks.key.index, @tasks.current.stack, @tasks.current.stamp)
}

// A link to a stack is only kept by that stack's own task, which is `owner`.
inline fn Runtime.value_in(self, owner: Int, word: Word) -> Value {
  @stack_value(word, owner, @tasks.stack_at(owner), @tasks.stamp_at(owner))
}

inline fn Runtime.stack_value(self, word: Word, owner: Int, frames: Stack, stamp: Int) -> Value {
  if word.tag <= tags.heap_link { return @heap_value(word) }
  if word.tag != tags.stack_link { fail Refusal.dead_link }
  :link(Link { bits: u64(stack.Pointer(word.bits).correct(frames.block.start, 0)), stamp, owner })
}

// The word has to be one that a heap object could hold.
inline fn Runtime.heap_value(self, word: Word) -> Value {
  if word.tag == tags.heap_link { return :link(@heap_link(word.bits)) }
  :number(if word.tag == tags.unwritten { 0 } else { word.bits })
}
