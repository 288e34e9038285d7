// The tasks and their stacks.
//
// Most calls are for the same task as the one before. So the last task to be changed is *current*,
// and its state and its span are kept at a fixed place, where they need no lookup.
//
// A stack that outgrows its block borrows a roomy one, and gives it back when it sleeps or when
// another stack needs it. So tasks that take turns to go deep all use the same, cached memory.
//
// A task that hasn't been current since the last collection would be traced with the same result,
// so the next one passes over it.

import ./blocks { Block, Blocks, Span }
import ./heap { Heap }
import ./index_set { IndexSet }
import ./layouts { Layouts, Site }
import ./listed_set { ListedSet }
import ./pool { Key, Pool }
import ./queues { Queues }
import ./refusal { Refusal }
import ./sizing { min_block_words }
import ./stack { Pointer, Stack }
import ./tags { Word }
import ./tracer { Tracer }
import ./watches { Watches }

pub data TaskState {
  stack: Stack = Stack.empty_in(Block {}),
  size: u32 = min_block_words,
  dead_records: u32 = 0,  // How many its last trace found.
  is_asleep: Bool = false,
  has_woken: Bool = false,  // Since the last collection.
  stamp: Int,               // A Link into the stack is good while it has the same stamp.
}

// Whether a stack's size is due to shrink. The limits here and in `is_small` are README.md's, and
// are written out so that changing the code's constants doesn't change the claims.
pub spec fn TaskState.is_oversized(self) -> Bool {
  4 * @stack.used() < @size and @size > 64 and @stack.loans == 0
}

// Whether a stack is as small as a collection has to leave it, in its size and in its real block.
pub spec fn TaskState.is_small(self) -> Bool {
  (used, held) = (@stack.used(), @stack.block.words())
  is_shallow_sleeper = @is_asleep and used <= 256
  @stack.loans > 0
    or (not @is_oversized() and held <= @size and (not is_shallow_sleeper or held <= 4 * used))
}

// Whether a size that has grown holds the frames, and is less than twice what they use.
pub spec fn TaskState.has_only_grown_to_fit(self, was: TaskState) -> Bool {
  @size <= was.size or @stack.used() <= @size < 2 * @stack.used()
}

// Apart from giving back what's beyond its size, a stack only moves to a smaller block if it was
// using less than a quarter of the old one.
pub spec fn TaskState.has_kept_room_of(self, was: TaskState) -> Bool {
  held = was.stack.block.words()
  @stack.block.words() >= min(@size, held) or 4 * was.stack.used() < held
}

// No task has this key, and no Link has this stamp.
const nobody = Key { index: -1, serial: -1 }
const no_stamp = -1

pub type Tasks {
  // These five are the current task's. Its entry in the pool is out of date, and its span has been
  // taken out of the blocks' table.
  pub readonly key: Key = nobody,
  pub readonly current: TaskState = TaskState { stamp: no_stamp },
  pub readonly span: Span = Span {},
  pub readonly top_site: Site = Site {},  // This has the top frame's sizes, but not its safepoint.
  pub readonly limit: Int = 0,  // The offset past which the stack needs a larger size or block.

  // The heap and each task have different stamps, so one comparison shows both where a Link points
  // and that it isn't stale.
  pub readonly heap_stamp: Int = 0,
  last_stamp: Int = 0,
  pool: Pool<TaskState> = Pool.new(),
  queues: Queues = Queues.new(),
  pub readonly blocks: Blocks = Blocks.new(),
  borrower: Key = nobody,             // No other stack's block is larger than its size.
  pub readonly stack_words: Int = 0,  // The total of the sizes.
  lent_stacks: Int = 0,               // How many have a loan out.
  // Each index that has been current since the last collection.
  touched: ListedSet = ListedSet.new(),
  dropped: List<heap.Pointer> = [],  // The links to the heap that those tasks had then.
  dead_records: Int = 0,             // The total for the other tasks.
}
  claim @key == nobody or (@pool.item(@key.index) is not none and @touched.has(@key.index))
  // The tasks that a collection passes over have nothing to give back.
  claim every index: Int {
    if @pool.item(index) is some(state) and not @touched.has(index) { state.is_small() }
  }
  // Only a collection shrinks a size.
  claim every pub method except [collect, remove, span_of] {
    every index: Int {
      if (old self).state(index) is some(was) {
        @state(index) is some(now) and now.size >= was.size
      }
    }
  }
  // A stack that's lent out stays in its block, and no other call changes its count of loans.
  claim every pub method except [span_of] { @has_lent_blocks_of(old self) }
  claim every pub method except [lend, give_back, span_of] {
    every index: Int { @loans_from(index) == (old self).loans_from(index) }
  }
  claim @lent_stacks == @count_lent()
  // The heap and each task have different stamps, and a new stamp is none of those.
  claim 0 <= @heap_stamp and @heap_stamp + @pool.index_count() <= @last_stamp
  claim if @key == nobody {
    @current.stamp == no_stamp
  } else {
    @current.stamp > @heap_stamp + @key.index
  }
  claim every index: Int {
    if @pool.item(index) is not none { @heap_stamp < @stamp(index) <= @last_stamp }
  }
  claim every index: Int {
    every other: Int {
      if other != index and @pool.item(index) is not none { @stamp(other) != @stamp(index) }
    }
  }
  // A stamp is never used again.
  claim every pub method except [span_of] { @has_retired_all_that(old self) }

pub spec fn Tasks.loans_from(self, index: Int) -> Int { @state(index)?.stack.loans else 0 }
pub spec fn Tasks.block_of(self, index: Int) -> Block? { @state(index)?.stack.block }

// Counts the stacks that are lent out, with the current task in place of its entry in the pool.
pub spec fn Tasks.count_lent(self) -> Int {
  in_pool = @pool.count_where(state => state.stack.loans > 0)
  stored = @pool.item(@key.index) else return in_pool
  in_pool - Int(stored.stack.loans > 0) + Int(@current.stack.loans > 0)
}

spec fn Tasks.has_lent_blocks_of(self, was: Tasks) -> Bool {
  every index: Int {
    if was.loans_from(index) > 0 { @block_of(index) == was.block_of(index) }
  }
}

// The state of the task at an index, whether or not it's current. It leaves out the stamp.
pub spec fn Tasks.state(self, index: Int) -> TaskState? {
  stored = try @pool.item(index)
  TaskState { ..if index == @key.index { @current } else { stored }, stamp: 0 }
}

pub fn Tasks.new() -> Tasks { Tasks {} }

pub fn Tasks.count(self) -> Int { @pool.count() }
pub fn Tasks.entry_count(self) -> Int { @pool.index_count() }
pub fn Tasks.key_at(self, index: Int) -> Key { @pool.key_at(index) }

pub fn Tasks.add(edit self) -> Key {
  @stack_words += min_block_words
  @pool.add(TaskState { stamp: @new_stamp() })
}

// ---- Reading any task ----

pub inline fn Tasks.index_of(self, key: Key) -> Int {
  if @pool.get(key) is none { fail Refusal.no_such_task }
  key.index
}

pub inline fn Tasks.stack_at(self, index: Int) -> Stack {
  if index == @key.index { @current.stack } else { @pool.at(index).stack }
}

pub fn Tasks.size_at(self, index: Int) -> Int {
  if index == @key.index { @current.size } else { @pool.at(index).size }
}

pub inline fn Tasks.span_of(self, frames: Stack) -> edit Span {
  is_taken = @key.index != nobody.index and frames.block.span == @current.stack.block.span
  if is_taken { @span } else { @blocks.spans[frames.block.span] }
}

// ---- Stamps ----

// A task that hasn't been current since the last collection has the stamp that was set aside for
// it.
pub spec fn Tasks.stamp(self, index: Int) -> Int {
  stored = @pool.item(index) else return no_stamp
  if index == @key.index { @current.stamp } else { max(stored.stamp, @heap_stamp + 1 + index) }
}

// Whether a stamp has been handed out, and now belongs to neither the heap nor any task.
pub spec fn Tasks.has_retired(self, stamp: Int) -> Bool {
  0 <= stamp <= @last_stamp and stamp != @heap_stamp and every index: Int { @stamp(index) != stamp }
}

spec fn Tasks.has_retired_all_that(self, was: Tasks) -> Bool {
  every stamp: Int {
    if was.has_retired(stamp) { @has_retired(stamp) }
  }
}

inline fn Tasks.new_stamp(edit self) -> Int {
  @last_stamp += 1
  @last_stamp
}

pub inline fn Tasks.stamp_at(self, index: Int) -> Int {
  claim result == @stamp(index)

  if index == @key.index { return @current.stamp }
  if not @pool.is_in_use(index) { return no_stamp }
  max(@pool.at(index).stamp, @heap_stamp + 1 + index)
}

// Makes every Link stale without visiting the tasks, by setting aside a new stamp for each index.
fn Tasks.renew_stamps(edit self) {
  proved require @key == nobody

  @heap_stamp = @new_stamp()
  @last_stamp += @pool.index_count()
}

// ---- Switching ----

// The blocks, with the current task's span back in its place.
spec fn Tasks.all_blocks(self) -> Blocks {
  var blocks = @blocks
  if @key != nobody and @current.stack.block.span < blocks.spans.size {
    blocks.spans[@current.stack.block.span] = @span
  }

  blocks
}

// Whether every task, stack, queue and stamp is as it was. Another task may be current, and so be
// among those that the next collection traces.
pub spec fn Tasks.is_unchanged_from(self, was: Tasks) -> Bool {
  @has_all_but_words_of(was) and identical(@all_blocks(), was.all_blocks())
}

pub spec fn Tasks.has_all_but_words_of(self, was: Tasks) -> Bool {
  (every index: Int {
    @state(index) == was.state(index) and @stamp(index) == was.stamp(index)
  })
    and @pool.has_keys_of(was.pool)
    and identical(@queues, was.queues)
    and @borrower == was.borrower
    and @stack_words == was.stack_words
    and @heap_stamp == was.heap_stamp
    and @last_stamp == was.last_stamp
}

// Whether each word below a task's top frame is as it was, and so is the header that leads there.
pub spec fn Tasks.has_lower_frames_of(self, index: Int, was: Tasks) -> Bool {
  frames = was.state(index)?.stack else return false
  (after, before, span) = (@all_blocks(), was.all_blocks(), frames.block.span)
  after.word_at(span, frames.frame)?.bits == before.word_at(span, frames.frame)?.bits
    and every at in frames.block.start..frames.frame {
      after.word_at(span, at) == before.word_at(span, at)
    }
}

// Whether nothing has changed but words after the header of the current task's top frame.
pub spec fn Tasks.has_only_changed_top_words(self, was: Tasks) -> Bool {
  identical(self, Tasks { ..was, span: @span })
    and @span.has_words_before(@current.stack.frame + 1, was.span)
}

pub inline fn Tasks.select(edit self, key: Key, layouts: Layouts, objects: Heap) {
  if key.serial != @key.serial { @select_other(key, layouts, objects) }
}

fn Tasks.select_other(edit self, key: Key, layouts: Layouts, objects: Heap) {
  @prefetch(key.index)
  @select_at(@index_of(key), layouts, objects)
}

pub fn Tasks.select_at(edit self, index: Int, layouts: Layouts, objects: Heap) {
  claim @key.index == index and @is_unchanged_from(old self)

  if index == @key.index { return }
  @suspend()
  is_new = not @touched.has(index)
  if is_new { @touched.add(index) }
  @current = TaskState { ..@pool.at(index), stamp: @stamp_at(index) }
  @key = @pool.key_at(index)
  @top_site = layouts.sites[@current.stack.site]
  @update_limit()
  if is_new { @blocks.prefetch(@current.stack.location()) }
  @swap_span()
  if not is_new { return }

  if @current.is_asleep { @queues.prefetch_queue_of(index) }
  @dead_records -= @current.dead_records
  first = @dropped.size
  @current.add_heap_links(index, @span, @queues, edit @dropped)
  for link in @dropped[first..] { objects.prefetch_object(link) }  // It's likely to use them soon.
}

inline fn Tasks.prefetch(self, index: Int) {
  @pool.prefetch(index)
  @queues.prefetch_place(index)
}

// Whether a task has this link to the heap, in its stack or in a queue.
spec fn TaskState.holds(self, index: Int, span: Span, queues: Queues, link: heap.Pointer) -> Bool {
  @stack.holds(span, @stack.top, link) or (@is_asleep and queues.holds(index, link))
}

inline fn TaskState.add_heap_links(
  self,
  index: Int,
  span: Span,
  queues: Queues,
  edit links: List<heap.Pointer>,
) {
  claim every link: heap.Pointer {
    links.has(link) == ((old links).has(link) or @holds(index, span, queues, link))
  }

  @stack.add_heap_links(span, edit links)
  if @is_asleep { queues.add_heap_links(index, edit links) }
}

// Leaves no task current.
inline fn Tasks.suspend(edit self) {
  if @key.index == nobody.index { return }
  @swap_span()
  @pool.at(@key.index) = @current
  @key = nobody
  @current.stamp = no_stamp
}

// Takes the current task's span out of the table, or puts it back.
inline fn Tasks.swap_span(edit self) {
  swap(edit @span, edit @blocks.spans[@current.stack.block.span])
}

// ---- Changing the current task ----

pub inline fn Tasks.push(edit self, site: Site) {
  proved require @key != nobody
  claim @has_retired((old self).current.stamp)
  claim @current.stack.words_below() == (old self).current.stack.used()
  claim @current.stack.used() == (old self).current.stack.used() + site.words

  @current.stack.push(edit @span, site)
  @top_site = site
  @current.stamp = @new_stamp()
}

pub inline fn Tasks.pop(edit self, layouts: Layouts) {
  proved require @key != nobody
  claim @has_retired((old self).current.stamp)

  @current.stack.pop(@span)
  @top_site = layouts.sites[@current.stack.site]
  @current.stamp = @new_stamp()
}

pub inline fn Tasks.replace_frame(edit self, site: Site) {
  proved require @key != nobody
  claim @has_retired((old self).current.stamp)
  claim @has_lower_frames_of(@key.index, old self)

  @current.stack.replace_frame(edit @span, site)
  @top_site = site
  @current.stamp = @new_stamp()
}

pub inline fn Tasks.reach(edit self, safepoint: Int) {
  @current.stack.site = @top_site.first_site + u32(safepoint)
}

pub inline fn Tasks.store(edit self, at: Int, word: Word) { @span.store(at, word) }

// Returns the offset of the frame that a stored link points into.
pub fn Tasks.frame_of(edit self, link: Pointer, layouts: Layouts) -> Int {
  claim identical(self, Tasks { ..old self, span: @span })

  @current.stack.frame_of(edit @span, layouts, link)
}

pub fn Tasks.remove(edit self) {
  proved require @key != nobody and @current.stack.loans == 0
  claim @has_retired((old self).current.stamp)

  key = @key
  @suspend()
  @stack_words -= @pool.at(key.index).size
  @blocks.release(@pool.at(key.index).stack.block)
  @pool.remove(key)
}

// ---- Waiting ----

pub fn Tasks.open_queue(edit self) -> Key { @queues.open() }
pub fn Tasks.close_queue(edit self, queue: Key) { @queues.close(queue) }

// Returns the index of the task at the front of a queue, and what it left there.
pub inline fn Tasks.first_waiter(self, queue: Key) -> (Int, Word)? {
  front = try @queues.first(queue)
  @prefetch(front.task)
  @blocks.prefetch(front.likely_stack)
  (front.task, @queues.word_at(front.place))
}

// Puts the current task to sleep, and gives back the memory that it won't need.
pub fn Tasks.wait(edit self, queue: Key, word: Word) {
  claim if fails { identical(self, old self) }

  if not @queues.is_open(queue) { fail Refusal.no_such_queue }
  @queues.join(queue.index, @key.index, @current.is_asleep, word)
  @current.is_asleep = true
  @swap_span()
  @current.rest(@key.index, edit @blocks, edit @queues)
  @swap_span()
  @update_limit()
  @queues.note_stack(queue.index, @key.index, @current.stack.location())
}

pub inline fn Tasks.wake(edit self) {
  if replace(edit @current.is_asleep, false) {
    @queues.leave_all(@key.index)
    @current.has_woken = true
  }
}

// ---- Sizing and moving the current task's stack ----

inline fn Tasks.update_limit(edit self) {
  block = @current.stack.block
  @limit = min(Int(block.start) + @current.size, block.end)
}

// Makes room for more words, which would go past the limit.
pub fn Tasks.grow(edit self, extra_words: Int) {
  claim if fails { identical(self, old self) }
  claim @key == old @key and @current.stamp == old @current.stamp
  claim @current.stack.used() == (old self).current.stack.used()
  claim @current.stack.words_below() == (old self).current.stack.words_below()
  claim @current.size == old @current.size
    or @current.stack.used() + extra_words > old @current.size
  claim if @current.stack.block == old @current.stack.block {
    @current.stack == old @current.stack and identical(@all_blocks(), (old self).all_blocks())
  }

  claim @current.size == old @current.size
    or @current.stack.used() + extra_words
      <= @current.size
      < 2 * (@current.stack.used() + extra_words)
  claim every index: Int {
    if (old self).state(index) is some(was) {
      @state(index) is some(now)
        and now.has_kept_room_of(was)
        and (index == @key.index or now.size == was.size)
    }
  }

  if @current.stack.loans > 0 { fail Refusal.lent_out }
  needed = @current.stack.used() + extra_words
  size = sizing.grown(@current.size, needed)
  @stack_words += size - @current.size
  @current.size = u32(size)
  if needed <= @current.stack.block.words() { return @update_limit() }

  @swap_span()
  if @borrower != @key and edit @pool.get(@borrower) is some(other) {
    other.rest(@borrower.index, edit @blocks, edit @queues)
  }

  @borrower = @key
  @current.resize(@key.index, edit @blocks, edit @queues, @blocks.roomy_size(@current.size))
  @swap_span()
  @update_limit()
}

// Lends out some fields from a link on, and returns the offset of their frame. The link's offset is
// from the start of the block.
pub fn Tasks.lend(edit self, link: Pointer, fields: Int, layouts: Layouts) -> Int {
  proved require @key.index != nobody.index
  claim every index: Int {
    @loans_from(index) == (old self).loans_from(index) + Int(index == old @key.index)
  }

  // The stack can't move after this, so it needs all of its size now.
  if @current.stack.loans == 0 {
    @swap_span()
    @current.resize(@key.index, edit @blocks, edit @queues, @current.size)
    @swap_span()
    @update_limit()
    @lent_stacks += 1
  }

  @current.stack.loans += 1
  first = link.correct(0, @current.stack.block.start)
  (from, to) = (first.at(), first.at() + fields)
  tags.write_out(edit @span.words[from..to], edit @span.tags[from..to])
  @frame_of(first, layouts)
}

pub fn Tasks.give_back(edit self) {
  proved require @key.index != nobody.index and @current.stack.loans > 0
  claim every index: Int {
    @loans_from(index) == (old self).loans_from(index) - Int(index == old @key.index)
  }

  @current.stack.loans -= 1
  if @current.stack.loans == 0 { @lent_stacks -= 1 }
}

// Gives back the memory that a stack doesn't need while it isn't running.
inline fn TaskState.rest(edit self, index: Int, edit blocks: Blocks, edit queues: Queues) {
  claim self == TaskState { ..old self, stack: @stack } and @stack.used() == (old self).stack.used()
  claim @stack.loans == old @stack.loans and (@stack.loans == 0 or self == old self)
  claim @has_kept_room_of(old self)
  claim if (old self).is_small() or not (@has_woken or @is_oversized()) { @is_small() }

  if @stack.loans > 0 { return }

  // A task that wakes without going deep may well do so again, and packing it would save little.
  is_idle = @is_asleep and not (@has_woken and @size == min_block_words)
  words = sizing.at_rest(@size, @stack.block.words(), @stack.used(), is_idle)
  @resize(index, edit blocks, edit queues, words)
}

// Puts the stack in a block of this size, unless it's in one already.
inline fn TaskState.resize(
  edit self,
  index: Int,
  edit blocks: Blocks,
  edit queues: Queues,
  words: Int,
) {
  proved require @stack.loans == 0
  claim if words == (old self).stack.block.words() {
    self == old self and identical(blocks, old blocks) and identical(queues, old queues)
  }

  if words != @stack.block.words() { @move(index, edit blocks, edit queues, words) }
}

// Puts the stack in a new block of this size, and corrects all the links into it.
inline fn TaskState.move(
  edit self,
  index: Int,
  edit blocks: Blocks,
  edit queues: Queues,
  words: Int,
) {
  proved require @stack.loans == 0
  claim @stack.block.words() == words and @stack.used() == (old self).stack.used()
  claim self == TaskState { ..old self, stack: @stack } and @stack.loans == 0

  // Every link into the stack keeps its frame and offset, in the frames and in the queues.
  claim @stack.is_moved_from(blocks, old @stack, old blocks)
  claim if @is_asleep {
    queues.are_moved_from(
      old queues,
      index,
      old @stack.block.start,
      @stack.block.start,
      @stack.used(),
    )
  } else {
    identical(queues, old queues)
  }

  from = @stack.block.start
  @stack.move(edit blocks, words)
  if @is_asleep {
    queues.correct(index, from, @stack.block.start, proof_only(@stack.used()))
  }
}

// ---- Collecting ----

// Keeps a lent record alive in the coming `collect`. Its offset is from the start of its block.
pub fn Tasks.mark_loan(edit self, index: Int, link: Pointer) {
  if not @touched.has(index) { return }
  frames = @stack_at(index)
  tracer.mark(edit @span_of(frames), link.correct(0, frames.block.start))
}

// `roots` are the links to the heap that the touched tasks have now, and `dropped` those they had.
pub data Traced {
  roots: List<heap.Pointer> = [],
  dropped: List<heap.Pointer>,
  dead_records: Int = 0,
  // The dead records in the stacks that may have watches: each one's task, and its end in the
  // block.
  dead_ends: List<(Int, Int)> = [],
  shrunk_stacks: Int = 0,
}

// Traces and shrinks each stack that has been touched, and makes every Link stale. Only if the
// stacks then hold too much memory does it visit the others.
pub fn Tasks.collect(edit self, layouts: Layouts, watches: Watches) -> Traced {
  claim @has_retired((old self).heap_stamp)
  claim every index: Int {
    if (old self).state(index) is not none { @has_retired((old self).stamp(index)) }
  }

  claim every index: Int {
    if (old self).state(index) is some(was) {
      @state(index) is some(now) and now.is_collected_from(was)
    } else {
      @state(index) is none
    }
  }

  claim not @holds_too_much()

  @suspend()
  var traced = Traced { dropped: @dropped.take() }, marker = Tracer.new()
  indexes = @touched_tasks()
  spec before = self
  for position, index in indexes {
    invariant @key == nobody and identical(@touched, before.touched)
    invariant every other: Int {
      if before.pool.item(other) is some(was) and indexes[..position].has(other) {
        @pool.item(other) is some(now) and now.is_collected_from(was)
      } else {
        @pool.item(other) == before.pool.item(other)
      }
    }

    if indexes.get(position + 2 * lookahead) is some(later) { @prefetch(later) }
    if indexes.get(position + lookahead) is some(later) {
      @blocks.prefetch(@pool.at(later).stack.location())
    }

    edit state = @pool.at(index)
    edit span = @blocks.spans[state.stack.block.span]
    if state.is_asleep {
      @queues.each_word(index, word => {
        if word.tag == tags.stack_link { tracer.mark(edit span, Pointer(word.bits)) }
      })
    }

    marker.trace(edit span, layouts, state.stack)
    state.dead_records = u32(marker.dead.size)
    @dead_records += state.dead_records
    if watches.may_have_any_in(index, 0) {
      for end in marker.dead {
        traced.dead_ends.push((index, end - state.stack.block.start))
      }
    }

    state.add_heap_links(index, span, @queues, edit traced.roots)

    size = state.size
    state.shrink(index, edit @blocks, edit @queues)
    traced.shrunk_stacks += Int(state.size < size)
    @stack_words -= size - state.size
  }

  @touched.clear()
  @renew_stamps()
  @blocks.release_empty_spans()
  if @holds_too_much() { @compact() }
  traced.dead_records = @dead_records
  traced
}

fn Tasks.holds_too_much(self) -> Bool {
  @blocks.reserved_words > sizing.most_reserved(@stack_words, @lent_stacks)
}

// Moves the stacks into as few spans as will hold them, and gives back the rest. A move changes
// nothing that a trace would find, so it doesn't touch the task.
fn Tasks.compact(edit self) {
  proved require @key == nobody
  claim not @holds_too_much()
  claim identical(self, Tasks { ..old self, pool: @pool, blocks: @blocks, queues: @queues })
  claim every index: Int { is_compacted(@pool.item(index), (old @pool).item(index)) }

  var pinned = IndexSet.new()
  @pool.each(state => {
    if state.stack.loans > 0 { pinned.add(state.stack.block.span) }
  })

  @blocks.close_surplus_spans(pinned)
  for index in 0..@pool.index_count() {
    if not @pool.is_in_use(index) { continue }
    edit state = @pool.at(index)
    if state.stack.loans == 0 and @blocks.is_closed(state.stack.block.span) {
      state.move(index, edit @blocks, edit @queues, state.stack.block.words())
    }
  }

  @blocks.release_empty_spans()
  if @holds_too_much() { panic("compacted stacks are within their limit") }
}

// Compacting only changes where a stack is, and not even that if it's lent out.
spec fn is_compacted(after: TaskState?, before: TaskState?) -> Bool {
  was = before else return after is none
  after is some(now)
    and now == TaskState { ..was, stack: now.stack }
    and now.stack.used() == was.stack.used()
    and now.stack.block.words() == was.stack.block.words()
    and if was.stack.loans > 0 { now == was } else { now.stack.loans == 0 }
}

// What a collection does to a stack. It ends up small, and its size only changes if it was due to.
pub spec fn TaskState.is_collected_from(self, was: TaskState) -> Bool {
  @is_small()
    and @has_kept_room_of(was)
    and @stack.used() == was.stack.used()
    and @is_asleep == was.is_asleep
    and @stack.loans == was.stack.loans
    and (@stack.loans == 0 or @stack.block == was.stack.block)
    and if was.is_oversized() { 2 * @stack.used() < @size < was.size } else { @size == was.size }
}

inline fn TaskState.shrink(edit self, index: Int, edit blocks: Blocks, edit queues: Queues) {
  claim @is_collected_from(old self) and @stamp == old @stamp

  @size = u32(sizing.shrunk(@size, @stack.used(), @stack.loans > 0))
  @has_woken = false
  @rest(index, edit blocks, edit queues)
}

// Returns every task's links to the heap. It's for just after `collect`, when they're all live.
pub fn Tasks.all_roots(self) -> List<heap.Pointer> {
  require @key == nobody
  claim every link: heap.Pointer { result.has(link) == @has_holder(@pool.index_count(), link) }

  var roots = List<heap.Pointer>()
  for index in 0..@pool.index_count() {
    if not @pool.is_in_use(index) { continue }
    state = @pool.at(index)
    span = @blocks.spans[state.stack.block.span]
    state.add_heap_links(index, span, @queues, edit roots)
  }

  roots
}

// Whether a task whose index is below `end` has this link, while none is current.
spec fn Tasks.has_holder(self, end: Int, link: heap.Pointer) -> Bool {
  any index in 0..end {
    @pool.item(index) is some(state)
      and @blocks.spans.get(state.stack.block.span) is some(span)
      and state.holds(index, span, @queues, link)
  }
}

// Stacks are fetched this many ahead, so that their cache misses overlap.
const lookahead = 8

// Returns the indexes of the touched tasks that haven't finished.
fn Tasks.touched_tasks(self) -> List<Int> {
  claim listed_set.is_rising(result)
  claim every index: Int {
    result.has(index) == (@touched.has(index) and @pool.item(index) is not none)
  }

  var indexes = @touched.members()
  indexes.retain(index => @pool.is_in_use(index))
  indexes
}
