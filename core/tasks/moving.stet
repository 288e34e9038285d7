// Grows the current task's stack, and pins it for a loan.
//
// A stack that outgrows its block borrows a roomy one, and gives it back when it sleeps or when
// another stack needs it. So tasks that take turns to go deep all use the same, cached memory.

part of tasks

// Makes room for more words, which would go past the limit.
pub fn Tasks.grow(edit self, extra_words: Int) {
  claim if fails { identical(self, old self) }
  claim @key == old @key and @current.stamp == old @current.stamp
  claim @current.stack.used() == (old self).current.stack.used()
  claim @current.stack.words_below() == (old self).current.stack.words_below()
  claim @current.size == old @current.size
    or @current.stack.used() + extra_words > old @current.size
  claim if @current.stack.block == old @current.stack.block {
    @current.stack == old @current.stack and identical(@all_blocks(), (old self).all_blocks())
  }

  claim @current.size == old @current.size
    or @current.stack.used() + extra_words
      <= @current.size
      < 2 * (@current.stack.used() + extra_words)
  claim every index: Int {
    if (old self).state(index) is some(was) {
      @state(index) is some(now)
        and now.has_kept_room_of(was)
        and (index == @key.index or now.size == was.size)
    }
  }

  if @current.stack.loans > 0 { fail Refusal.lent_out }
  needed = @current.stack.used() + extra_words
  size = sizing.grown(@current.size, needed)
  @stack_words += size - @current.size
  @current.size = u32(size)
  if needed <= @current.stack.block.words() { return @update_limit() }
  @while_moving((edit tasks) => tasks.borrow_roomy_block())
}

// Moves the current stack to a roomy block, once the last borrower has given back its own.
inline fn Tasks.borrow_roomy_block(edit self) {
  proved require @current.stack.loans == 0

  if @borrower != @key and edit @pool.get(@borrower) is some(other) {
    other.rest(@borrower.index, edit @blocks, edit @queues)
  }

  @borrower = @key
  @current.fit_block(
    @key.index,
    edit @blocks,
    edit @queues,
    @blocks.roomy_block_words(@current.size),
  )
}

// Lends out some fields from a link on, and returns the offset of their frame. The link's offset is
// from the start of the block.
pub fn Tasks.lend(edit self, link: Pointer, fields: Int, layouts: Layouts) -> Int {
  proved require @key.index != nobody.index
  claim every index: Int {
    @loans_from(index) == (old self).loans_from(index) + Int(index == old @key.index)
  }

  // The stack can't move after this, so its block has to hold all of its size now.
  if @current.stack.loans == 0 {
    @while_moving((edit tasks) => {
      tasks.current.fit_block(
        tasks.key.index,
        edit tasks.blocks,
        edit tasks.queues,
        tasks.current.size,
      )
    })

    @lent_stacks += 1
  }

  @current.stack.loans += 1
  first = link.correct(0, @current.stack.block.start)
  (from, to) = (first.at(), first.at() + fields)
  tags.write_out(edit @span.words[from..to], edit @span.tags[from..to])
  @frame_of(first, layouts)
}

pub fn Tasks.give_back(edit self) {
  proved require @key.index != nobody.index and @current.stack.loans > 0
  claim every index: Int {
    @loans_from(index) == (old self).loans_from(index) - Int(index == old @key.index)
  }

  @current.stack.loans -= 1
  if @current.stack.loans == 0 { @lent_stacks -= 1 }
}
