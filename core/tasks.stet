// The tasks and their stacks.
//
// Most calls are for the same task as the one before. So the last task to be changed is *current*,
// and its state and its span are kept at a fixed place, where they need no lookup.

import hint
import ./blocks { Block, Blocks, Span }
import ./layouts { Layouts, Site }
import ./pool { Key, Pool }
import ./queues { Queues, no_place }
import ./refusal { Refusal }
import ./sizing { BlockWords }
import ./stack { Pointer, Stack }
import ./tags

pub data TaskState {
  stack: Stack,
  stamp: Int,              // A Link into the stack is good while it has the same stamp.
  places: Int = no_place,  // The head of the list of its places in queues.
}

// No task has this key, and no Link has this stamp.
const nobody = Key { index: -1, serial: -1 }
const no_stamp = -1

pub type Tasks {
  // These four are the current task's. Its entry in the pool is out of date, and its span has been
  // taken out of the blocks' table.
  pub readonly key: Key = nobody,
  pub current: TaskState = TaskState { stack: Stack.empty_in(Block {}), stamp: no_stamp },
  pub span: Span = Span {},
  pub readonly top_site: Site = Site {},  // This has the top frame's sizes, but not its safepoint.

  // The heap and each task have different stamps, so one comparison shows both where a Link points
  // and that it isn't stale.
  pub readonly heap_stamp: Int = 0,
  last_stamp: Int = 0,
  pool: Pool<TaskState> = Pool.new(),
  pub readonly blocks: Blocks = Blocks.new(),
}

pub fn Tasks.new() -> Tasks { Tasks {} }

pub fn Tasks.count(self) -> Int { @pool.count() }
pub fn Tasks.key_at(self, index: Int) -> Key { @pool.key_at(index) }

pub fn Tasks.add(edit self) -> Key {
  @suspend()
  stack = Stack.empty_in(@blocks.allocate(sizing.min_block_words))
  @pool.add(TaskState { stack, stamp: @new_stamp() })
}

// ---- Reading any task ----

pub fn Tasks.index_of(self, key: Key) -> Int {
  if @pool.get(key) is none { fail Refusal.no_such_task }
  key.index
}

pub inline fn Tasks.stack_at(self, index: Int) -> Stack {
  if index == @key.index { @current.stack } else { @pool.at(index).stack }
}

pub inline fn Tasks.span_of(self, frames: Stack) -> edit Span {
  is_taken = @key.index != nobody.index and frames.block.span == @current.stack.block.span
  if is_taken { @span } else { @blocks.spans[frames.block.span] }
}

// ---- Stamps ----

inline fn Tasks.new_stamp(edit self) -> Int {
  @last_stamp += 1
  @last_stamp
}

pub inline fn Tasks.stamp_at(self, index: Int) -> Int {
  if index == @key.index { return @current.stamp }
  if not @pool.is_in_use(index) { return no_stamp }
  max(@pool.at(index).stamp, @heap_stamp + 1 + index)
}

// Makes every Link stale without visiting the tasks, by setting aside a new stamp for each index.
pub fn Tasks.renew_stamps(edit self) {
  @suspend()
  @heap_stamp = @new_stamp()
  @last_stamp += @pool.index_count()
}

// ---- Switching ----

pub inline fn Tasks.select(edit self, key: Key, layouts: Layouts) {
  if key.serial != @key.serial {
    hint.cold_path()
    @select_at(@index_of(key), layouts)
  }
}

pub fn Tasks.select_at(edit self, index: Int, layouts: Layouts) {
  hint.no_inline()
  if index == @key.index { return }
  @suspend()
  @current = TaskState { ..@pool.at(index), stamp: @stamp_at(index) }
  @key = @pool.key_at(index)
  @top_site = layouts.sites[@current.stack.site]
  @swap_span()
}

// Leaves no task current.
inline fn Tasks.suspend(edit self) {
  if @key.index == nobody.index { return }
  @swap_span()
  @pool.at(@key.index) = @current
  @key = nobody
  @current.stamp = no_stamp
}

// Takes the current task's span out of the table, or puts it back.
inline fn Tasks.swap_span(edit self) {
  swap(edit @span, edit @blocks.spans[@current.stack.block.span])
}

// ---- Changing the current task ----

pub inline fn Tasks.push(edit self, site: Site) {
  @current.stack.push(edit @span, site)
  @top_site = site
  @current.stamp = @new_stamp()
}

pub inline fn Tasks.pop(edit self, layouts: Layouts) {
  @current.stack.pop(@span)
  @top_site = layouts.sites[@current.stack.site]
  @current.stamp = @new_stamp()
}

// Moves the stack to a block of another size, and corrects all the links into it.
pub fn Tasks.move(edit self, edit queues: Queues, size: BlockWords) {
  proved require @current.stack.loans == 0

  from = @current.stack.block.start
  @swap_span()
  @current.stack.move(edit @blocks, size)
  @swap_span()
  to = @current.stack.block.start
  queues.each_word(@current.places, (edit word) => {
    if word.tag == tags.stack_link { word.bits = u64(Pointer(word.bits).correct(from, to)) }
  })
}

pub fn Tasks.remove(edit self) {
  key = @key
  @suspend()
  @blocks.release(@pool.at(key.index).stack.block)
  @pool.remove(key)
}

// Calls visit with each task made current.
pub fn Tasks.each(edit self, layouts: Layouts, visit: fn(edit Tasks)) {
  for index in 0..@pool.index_count() {
    if not @pool.is_in_use(index) { continue }
    @select_at(index, layouts)
    visit(edit self)
  }
}

pub fn Tasks.release_empty_spans(edit self) {
  @suspend()
  @blocks.release_empty_spans()
}
