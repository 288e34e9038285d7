// Traces and shrinks the stacks, and lists their links to the heap.
//
// A task that hasn't been current since the last collection would be traced with the same result,
// so the next one passes over it.

part of tasks

// Keeps a lent record alive in the coming `collect`. Its offset is from the start of its block.
pub fn Tasks.mark_loan(edit self, index: Int, link: Pointer) {
  if not @touched.has(index) { return }
  frames = @stack_at(index)
  tracer.mark(edit @span_of(frames), link.correct(0, frames.block.start))
}

// `roots` are the links to the heap that the touched tasks have now, and `dropped` those they had.
pub data Traced {
  roots: List<heap.Pointer> = [],
  dropped: List<heap.Pointer>,
  dead_records: Int = 0,
  // The dead records in the stacks that may have watches: each one's task, and its end in the
  // block.
  dead_ends: List<(Int, Int)> = [],
  shrunk_stacks: Int = 0,
}

// Traces and shrinks each stack that has been touched, and makes every Link stale. Only if the
// stacks then hold too much memory does it visit the others.
pub fn Tasks.collect(edit self, layouts: Layouts, watches: Watches) -> Traced {
  claim @has_retired((old self).heap_stamp)
  claim every index: Int {
    if (old self).state(index) is not none { @has_retired((old self).stamp(index)) }
  }

  claim every index: Int {
    if (old self).state(index) is some(was) {
      @state(index) is some(now) and now.is_collected_from(was)
    } else {
      @state(index) is none
    }
  }

  claim not @holds_too_much()

  @suspend()
  var traced = Traced { dropped: @dropped.take() }, marker = Tracer.new()
  indexes = @touched_tasks()
  spec before = self
  for position, index in indexes {
    invariant @key == nobody and identical(@touched, before.touched)
    invariant every other: Int {
      if before.pool.item(other) is some(was) and indexes[..position].has(other) {
        @pool.item(other) is some(now) and now.is_collected_from(was)
      } else {
        @pool.item(other) == before.pool.item(other)
      }
    }

    @prefetch_after(indexes, position)
    @trace_stack(index, layouts, edit marker, edit traced.roots)
    if watches.may_have_any_in(index, 0) { @list_dead_ends(index, marker, edit traced.dead_ends) }
    traced.shrunk_stacks += Int(@shrink_stack(index))
  }

  @touched.clear()
  @renew_stamps()
  @blocks.release_empty_spans()
  if @holds_too_much() { @compact() }
  traced.dead_records = @dead_records
  traced
}

// Returns the indexes of the touched tasks that haven't finished.
fn Tasks.touched_tasks(self) -> List<Int> {
  claim listed_set.is_rising(result)
  claim every index: Int {
    result.has(index) == (@touched.has(index) and @pool.item(index) is not none)
  }

  var indexes = @touched.members()
  indexes.retain(index => @pool.is_in_use(index))
  indexes
}

// Stacks are fetched this many ahead, so that their cache misses overlap.
const lookahead = 8

// A task's entry says where its stack is, so the entry is fetched earlier still.
inline fn Tasks.prefetch_after(self, indexes: [Int], position: Int) {
  if indexes.get(position + 2 * lookahead) is some(later) { @prefetch(later) }
  if indexes.get(position + lookahead) is some(later) {
    @blocks.prefetch(@pool.at(later).stack.location())
  }
}

// Kills a task's dead links, counts its dead records, and adds its links to the heap to `roots`.
inline fn Tasks.trace_stack(
  edit self,
  index: Int,
  layouts: Layouts,
  edit marker: Tracer,
  edit roots: List<heap.Pointer>,
) {
  edit state = @pool.at(index)
  edit span = @blocks.spans[state.stack.block.span]
  if state.is_asleep {
    @queues.each_word(index, word => {
      if word.tag == tags.stack_link { tracer.mark(edit span, Pointer(word.bits)) }
    })
  }

  marker.trace(edit span, layouts, state.stack)
  state.dead_records = u32(marker.dead.size)
  @dead_records += state.dead_records
  state.add_heap_links(index, span, @queues, edit roots)
}

// Adds the records that a task's trace has just found dead, while its stack is still in that block.
inline fn Tasks.list_dead_ends(self, index: Int, marker: Tracer, edit dead_ends: List<(Int, Int)>) {
  start = @pool.at(index).stack.block.start
  for end in marker.dead { dead_ends.push((index, end - start)) }
}

// Gives back the memory that a stack doesn't need, and returns whether its size has shrunk.
fn Tasks.shrink_stack(edit self, index: Int) -> Bool {
  proved require @key == nobody

  edit state = @pool.at(index)
  size = state.size
  state.shrink(index, edit @blocks, edit @queues)
  @stack_words -= size - state.size
  state.size < size
}

// Returns every task's links to the heap. It's for just after `collect`, when they're all live.
pub fn Tasks.all_roots(self) -> List<heap.Pointer> {
  require @key == nobody
  claim every link: heap.Pointer { result.has(link) == @has_holder(@pool.index_count(), link) }

  var roots = List<heap.Pointer>()
  for index in 0..@pool.index_count() {
    if not @pool.is_in_use(index) { continue }
    state = @pool.at(index)
    span = @blocks.spans[state.stack.block.span]
    state.add_heap_links(index, span, @queues, edit roots)
  }

  roots
}

// Whether a task whose index is below `end` has this link, while none is current.
spec fn Tasks.has_holder(self, end: Int, link: heap.Pointer) -> Bool {
  any index in 0..end {
    @pool.item(index) is some(state)
      and @blocks.spans.get(state.stack.block.span) is some(span)
      and state.holds(index, span, @queues, link)
  }
}
