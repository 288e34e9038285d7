// Keeps the memory that's held for stacks within its limit, at the end of a collection.

part of tasks

fn Tasks.holds_too_much(self) -> Bool {
  @blocks.reserved_words > sizing.most_reserved(@stack_words, @lent_stacks)
}

// Moves the stacks into as few spans as will hold them, and gives back the rest. A move changes
// nothing that a trace would find, so it doesn't touch the task.
fn Tasks.compact(edit self) {
  proved require @key == nobody
  claim not @holds_too_much()
  claim identical(self, Tasks { ..old self, pool: @pool, blocks: @blocks, queues: @queues })
  claim every index: Int { is_compacted(@pool.item(index), (old @pool).item(index)) }

  var pinned = IndexSet.new()
  @pool.each(state => {
    if state.stack.loans > 0 { pinned.add(state.stack.block.span) }
  })

  @blocks.close_surplus_spans(pinned)
  for index in 0..@pool.index_count() {
    if not @pool.is_in_use(index) { continue }
    edit state = @pool.at(index)
    if state.stack.loans == 0 and @blocks.is_closed(state.stack.block.span) {
      state.move(index, edit @blocks, edit @queues, state.stack.block.words())
    }
  }

  @blocks.release_empty_spans()
  if @holds_too_much() { panic("compacted stacks are within their limit") }
}

// Compacting only changes where a stack is, and not even that if it's lent out.
spec fn is_compacted(after: TaskState?, before: TaskState?) -> Bool {
  was = before else return after is none
  after is some(now)
    and now == TaskState { ..was, stack: now.stack }
    and now.stack.used() == was.stack.used()
    and now.stack.block.words() == was.stack.block.words()
    and if was.stack.loans > 0 { now == was } else { now.stack.loans == 0 }
}
