// The table of tasks, and the calls that change a task's frames.
//
// Most calls are for the same task as the one before. So the last task to be changed is *current*,
// and its state and its span are kept at a fixed place, where they need no lookup.

part tasks/stamps, tasks/waiting, tasks/moving, tasks/collecting, tasks/compacting

import ./blocks { Block, Blocks, Span }
import ./heap { Heap }
import ./index_set { IndexSet }
import ./layouts { Layouts, Site }
import ./listed_set { ListedSet }
import ./pool { Key, Pool }
import ./queues { Queues }
import ./refusal { Refusal }
import ./sizing { min_size }
import ./stack { Pointer, Stack }
import ./tags { Word }
import ./task_state { TaskState }
import ./tracer { Tracer }
import ./watches { Watches }

// No task has this key, and no Link has this stamp.
const nobody = Key { index: -1, serial: -1 }
const no_stamp = -1

pub type Tasks {
  // These five are the current task's. Its entry in the pool is out of date, and its span has been
  // taken out of the blocks' table.
  pub readonly key: Key = nobody,
  pub readonly current: TaskState = TaskState { stamp: no_stamp },
  pub readonly span: Span = Span {},
  pub readonly top_site: Site = Site {},  // This has the top frame's sizes, but not its safepoint.
  pub readonly limit: Int = 0,  // The offset past which the stack needs a larger size or block.

  // The heap and each task have different stamps, so one comparison shows both where a Link points
  // and that it isn't stale.
  pub readonly heap_stamp: Int = 0,
  last_stamp: Int = 0,
  pool: Pool<TaskState> = Pool.new(),
  queues: Queues = Queues.new(),
  pub readonly blocks: Blocks = Blocks.new(),
  borrower: Key = nobody,             // No other stack's block is larger than its size.
  pub readonly stack_words: Int = 0,  // The total of the sizes.
  lent_stacks: Int = 0,               // How many have a loan out.
  // Each index that has been current since the last collection.
  touched: ListedSet = ListedSet.new(),
  dropped: List<heap.Pointer> = [],  // The links to the heap that those tasks had then.
  dead_records: Int = 0,             // The total for the other tasks.
}
  claim @key == nobody or (@pool.item(@key.index) is not none and @touched.has(@key.index))
  // The tasks that a collection passes over have nothing to give back.
  claim every index: Int {
    if @pool.item(index) is some(state) and not @touched.has(index) { state.is_small() }
  }
  // Only a collection shrinks a size.
  claim every pub method except [collect, remove, span_of] {
    every index: Int {
      if (old self).state(index) is some(was) {
        @state(index) is some(now) and now.size >= was.size
      }
    }
  }
  // A stack that's lent out stays in its block, and no other call changes its count of loans.
  claim every pub method except [span_of] { @has_lent_blocks_of(old self) }
  claim every pub method except [lend, give_back, span_of] {
    every index: Int { @loans_from(index) == (old self).loans_from(index) }
  }
  claim @lent_stacks == @count_lent()
  // The heap and each task have different stamps, and a new stamp is none of those.
  claim 0 <= @heap_stamp and @heap_stamp + @pool.index_count() <= @last_stamp
  claim if @key == nobody {
    @current.stamp == no_stamp
  } else {
    @current.stamp > @heap_stamp + @key.index
  }
  claim every index: Int {
    if @pool.item(index) is not none { @heap_stamp < @stamp(index) <= @last_stamp }
  }
  claim every index: Int {
    every other: Int {
      if other != index and @pool.item(index) is not none { @stamp(other) != @stamp(index) }
    }
  }
  // A stamp is never used again.
  claim every pub method except [span_of] { @has_retired_all_that(old self) }

pub spec fn Tasks.loans_from(self, index: Int) -> Int { @state(index)?.stack.loans else 0 }
pub spec fn Tasks.block_of(self, index: Int) -> Block? { @state(index)?.stack.block }

// Counts the stacks that are lent out, with the current task in place of its entry in the pool.
pub spec fn Tasks.count_lent(self) -> Int {
  in_pool = @pool.count_where(state => state.stack.loans > 0)
  stored = @pool.item(@key.index) else return in_pool
  in_pool - Int(stored.stack.loans > 0) + Int(@current.stack.loans > 0)
}

spec fn Tasks.has_lent_blocks_of(self, was: Tasks) -> Bool {
  every index: Int {
    if was.loans_from(index) > 0 { @block_of(index) == was.block_of(index) }
  }
}

// The state of the task at an index, whether or not it's current. It leaves out the stamp.
pub spec fn Tasks.state(self, index: Int) -> TaskState? {
  stored = try @pool.item(index)
  TaskState { ..if index == @key.index { @current } else { stored }, stamp: 0 }
}

pub fn Tasks.new() -> Tasks { Tasks {} }

pub fn Tasks.count(self) -> Int { @pool.count() }
pub fn Tasks.entry_count(self) -> Int { @pool.index_count() }
pub fn Tasks.key_at(self, index: Int) -> Key { @pool.key_at(index) }

pub fn Tasks.add(edit self) -> Key {
  @stack_words += min_size
  @pool.add(TaskState { stamp: @new_stamp() })
}

// ---- Reading any task ----

pub inline fn Tasks.index_of(self, key: Key) -> Int {
  if @pool.get(key) is none { fail Refusal.no_such_task }
  key.index
}

pub inline fn Tasks.stack_at(self, index: Int) -> Stack {
  if index == @key.index { @current.stack } else { @pool.at(index).stack }
}

pub fn Tasks.size_at(self, index: Int) -> Int {
  if index == @key.index { @current.size } else { @pool.at(index).size }
}

pub inline fn Tasks.span_of(self, frames: Stack) -> edit Span {
  is_taken = @key.index != nobody.index and frames.block.span == @current.stack.block.span
  if is_taken { @span } else { @blocks.spans[frames.block.span] }
}

// ---- Switching ----

// The blocks, with the current task's span back in its place.
spec fn Tasks.all_blocks(self) -> Blocks {
  var blocks = @blocks
  if @key != nobody and @current.stack.block.span < blocks.spans.size {
    blocks.spans[@current.stack.block.span] = @span
  }

  blocks
}

// Whether every task, stack, queue and stamp is as it was. Another task may be current, and so be
// among those that the next collection traces.
pub spec fn Tasks.is_unchanged_from(self, was: Tasks) -> Bool {
  @has_all_but_words_of(was) and identical(@all_blocks(), was.all_blocks())
}

pub spec fn Tasks.has_all_but_words_of(self, was: Tasks) -> Bool {
  (every index: Int {
    @state(index) == was.state(index) and @stamp(index) == was.stamp(index)
  })
    and @pool.has_keys_of(was.pool)
    and identical(@queues, was.queues)
    and @borrower == was.borrower
    and @stack_words == was.stack_words
    and @heap_stamp == was.heap_stamp
    and @last_stamp == was.last_stamp
}

// Whether each word below a task's top frame is as it was, and so is the header that leads there.
pub spec fn Tasks.has_lower_frames_of(self, index: Int, was: Tasks) -> Bool {
  frames = was.state(index)?.stack else return false
  (after, before, span) = (@all_blocks(), was.all_blocks(), frames.block.span)
  after.word_at(span, frames.frame)?.bits == before.word_at(span, frames.frame)?.bits
    and every at in frames.block.start..frames.frame {
      after.word_at(span, at) == before.word_at(span, at)
    }
}

// Whether nothing has changed but words after the header of the current task's top frame.
pub spec fn Tasks.has_only_changed_top_words(self, was: Tasks) -> Bool {
  identical(self, Tasks { ..was, span: @span })
    and @span.has_words_before(@current.stack.frame + 1, was.span)
}

pub inline fn Tasks.select(edit self, key: Key, layouts: Layouts, objects: Heap) {
  if key.serial != @key.serial { @select_other(key, layouts, objects) }
}

fn Tasks.select_other(edit self, key: Key, layouts: Layouts, objects: Heap) {
  @prefetch(key.index)
  @select_at(@index_of(key), layouts, objects)
}

pub fn Tasks.select_at(edit self, index: Int, layouts: Layouts, objects: Heap) {
  claim @key.index == index and @is_unchanged_from(old self)

  if index == @key.index { return }
  @suspend()
  is_new = not @touched.has(index)
  if is_new { @touched.add(index) }
  @current = TaskState { ..@pool.at(index), stamp: @stamp_at(index) }
  @key = @pool.key_at(index)
  @top_site = layouts.sites[@current.stack.site]
  @update_limit()
  if is_new { @blocks.prefetch(@current.stack.location()) }
  @swap_span()
  if not is_new { return }

  if @current.is_asleep { @queues.prefetch_queue_of(index) }
  @dead_records -= @current.dead_records
  first = @dropped.size
  @current.add_heap_links(index, @span, @queues, edit @dropped)
  for link in @dropped[first..] { objects.prefetch_object(link) }  // It's likely to use them soon.
}

inline fn Tasks.prefetch(self, index: Int) {
  @pool.prefetch(index)
  @queues.prefetch_place(index)
}

// Leaves no task current.
inline fn Tasks.suspend(edit self) {
  if @key.index == nobody.index { return }
  @swap_span()
  @pool.at(@key.index) = @current
  @key = nobody
  @current.stamp = no_stamp
}

// Takes the current task's span out of the table, or puts it back.
inline fn Tasks.swap_span(edit self) {
  swap(edit @span, edit @blocks.spans[@current.stack.block.span])
}

// Runs a step that may move stacks. A move finds both of its spans in the blocks' table, so the
// current task's has to go back there first. Afterward its stack may be in another span, which is
// taken out instead, and in another block, which changes the limit.
inline fn Tasks.while_moving(edit self, step: fn(edit Tasks)) {
  @swap_span()
  step(edit self)
  @swap_span()
  @update_limit()
}

inline fn Tasks.update_limit(edit self) {
  block = @current.stack.block
  @limit = min(Int(block.start) + @current.size, block.end)
}

// ---- Changing the current task ----

pub inline fn Tasks.push(edit self, site: Site) {
  proved require @key != nobody
  claim @has_retired((old self).current.stamp)
  claim @current.stack.words_below() == (old self).current.stack.used()
  claim @current.stack.used() == (old self).current.stack.used() + site.words

  @current.stack.push(edit @span, site)
  @top_site = site
  @current.stamp = @new_stamp()
}

pub inline fn Tasks.pop(edit self, layouts: Layouts) {
  proved require @key != nobody
  claim @has_retired((old self).current.stamp)

  @current.stack.pop(@span)
  @top_site = layouts.sites[@current.stack.site]
  @current.stamp = @new_stamp()
}

pub inline fn Tasks.replace_frame(edit self, site: Site) {
  proved require @key != nobody
  claim @has_retired((old self).current.stamp)
  claim @has_lower_frames_of(@key.index, old self)

  @current.stack.replace_frame(edit @span, site)
  @top_site = site
  @current.stamp = @new_stamp()
}

pub inline fn Tasks.reach(edit self, safepoint: Int) {
  @current.stack.site = @top_site.first_site + u32(safepoint)
}

pub inline fn Tasks.store(edit self, at: Int, word: Word) { @span.store(at, word) }

// Returns the offset of the frame that a stored link points into.
pub fn Tasks.frame_of(edit self, link: Pointer, layouts: Layouts) -> Int {
  claim identical(self, Tasks { ..old self, span: @span })

  @current.stack.frame_of(edit @span, layouts, link)
}

pub fn Tasks.remove(edit self) {
  proved require @key != nobody and @current.stack.loans == 0
  claim @has_retired((old self).current.stamp)

  key = @key
  @suspend()
  @stack_words -= @pool.at(key.index).size
  @blocks.release(@pool.at(key.index).stack.block)
  @pool.remove(key)
}
