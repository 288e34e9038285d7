// One task's stack and size, and the rules for which block it's in.

import ./blocks { Block, Blocks, Span }
import ./heap
import ./queues { Queues }
import ./sizing { min_size }
import ./stack { Stack }

pub data TaskState {
  stack: Stack = Stack.empty_in(Block {}),
  size: u32 = min_size,
  dead_records: u32 = 0,  // How many its last trace found.
  is_asleep: Bool = false,
  has_woken: Bool = false,  // Since the last collection.
  stamp: Int,               // A Link into the stack is good while it has the same stamp.
}

// Whether a stack's size is due to shrink. The limits here and in `is_small` are those in
// docs/PROOFS.md, and are written out so that changing the code's constants doesn't change the
// claims.
pub spec fn TaskState.is_oversized(self) -> Bool {
  4 * @stack.used() < @size and @size > 64 and @stack.loans == 0
}

// Whether a stack is as small as a collection has to leave it, in its size and in its real block.
pub spec fn TaskState.is_small(self) -> Bool {
  (used, block_words) = (@stack.used(), @stack.block.words())
  is_shallow_sleeper = @is_asleep and used <= 256
  @stack.loans > 0
    or (not @is_oversized()
      and block_words <= @size
      and (not is_shallow_sleeper or block_words <= 4 * used))
}

// Whether a size that has grown holds the frames, and is less than twice what they use.
pub spec fn TaskState.has_only_grown_to_fit(self, was: TaskState) -> Bool {
  @size <= was.size or @stack.used() <= @size < 2 * @stack.used()
}

// Apart from giving back what's beyond its size, a stack only moves to a smaller block if it was
// using less than a quarter of the old one.
pub spec fn TaskState.has_kept_room_of(self, was: TaskState) -> Bool {
  block_words = was.stack.block.words()
  @stack.block.words() >= min(@size, block_words) or 4 * was.stack.used() < block_words
}

// What a collection does to a stack. It ends up small, and its size only changes if it was due to.
pub spec fn TaskState.is_collected_from(self, was: TaskState) -> Bool {
  @is_small()
    and @has_kept_room_of(was)
    and @stack.used() == was.stack.used()
    and @is_asleep == was.is_asleep
    and @stack.loans == was.stack.loans
    and (@stack.loans == 0 or @stack.block == was.stack.block)
    and if was.is_oversized() { 2 * @stack.used() < @size < was.size } else { @size == was.size }
}

// ---- Roots ----

// Whether a task has this link to the heap, in its stack or in a queue.
pub spec fn TaskState.holds(
  self,
  index: Int,
  span: Span,
  queues: Queues,
  link: heap.Pointer,
) -> Bool {
  @stack.holds(span, @stack.top, link) or (@is_asleep and queues.holds(index, link))
}

pub inline fn TaskState.add_heap_links(
  self,
  index: Int,
  span: Span,
  queues: Queues,
  edit links: List<heap.Pointer>,
) {
  claim every link: heap.Pointer {
    links.has(link) == ((old links).has(link) or @holds(index, span, queues, link))
  }

  @stack.add_heap_links(span, edit links)
  if @is_asleep { queues.add_heap_links(index, edit links) }
}

// ---- Shrinking and moving ----

pub inline fn TaskState.shrink(edit self, index: Int, edit blocks: Blocks, edit queues: Queues) {
  claim @is_collected_from(old self) and @stamp == old @stamp

  @size = u32(sizing.shrunk(@size, @stack.used(), @stack.loans > 0))
  @has_woken = false
  @rest(index, edit blocks, edit queues)
}

// Gives back the memory that a stack doesn't need while it isn't running.
pub inline fn TaskState.rest(edit self, index: Int, edit blocks: Blocks, edit queues: Queues) {
  claim self == TaskState { ..old self, stack: @stack } and @stack.used() == (old self).stack.used()
  claim @stack.loans == old @stack.loans and (@stack.loans == 0 or self == old self)
  claim @has_kept_room_of(old self)
  claim if (old self).is_small() or not (@has_woken or @is_oversized()) { @is_small() }

  if @stack.loans > 0 { return }

  // A task that wakes without going deep may well do so again, and packing it would save little.
  is_idle = @is_asleep and not (@has_woken and @size == min_size)
  block_words = sizing.resting_block_words(@size, @stack.block.words(), @stack.used(), is_idle)
  @fit_block(index, edit blocks, edit queues, block_words)
}

// Puts the stack in a block of this length, unless it's in one already.
pub inline fn TaskState.fit_block(
  edit self,
  index: Int,
  edit blocks: Blocks,
  edit queues: Queues,
  block_words: Int,
) {
  proved require @stack.loans == 0
  claim if block_words == (old self).stack.block.words() {
    self == old self and identical(blocks, old blocks) and identical(queues, old queues)
  }

  if block_words != @stack.block.words() { @move(index, edit blocks, edit queues, block_words) }
}

// Puts the stack in a new block of this length, and corrects all the links into it.
pub inline fn TaskState.move(
  edit self,
  index: Int,
  edit blocks: Blocks,
  edit queues: Queues,
  block_words: Int,
) {
  proved require @stack.loans == 0
  claim @stack.block.words() == block_words and @stack.used() == (old self).stack.used()
  claim self == TaskState { ..old self, stack: @stack } and @stack.loans == 0

  // Every link into the stack keeps its frame and offset, in the frames and in the queues.
  claim @stack.is_moved_from(blocks, old @stack, old blocks)
  claim if @is_asleep {
    queues.are_moved_from(
      old queues,
      index,
      old @stack.block.start,
      @stack.block.start,
      @stack.used(),
    )
  } else {
    identical(queues, old queues)
  }

  from = @stack.block.start
  @stack.move(edit blocks, block_words)
  if @is_asleep {
    queues.correct(index, from, @stack.block.start, proof_only(@stack.used()))
  }
}
