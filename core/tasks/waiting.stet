// Puts tasks to sleep in queues, and wakes them.

part of tasks

pub fn Tasks.open_queue(edit self) -> Key { @queues.open() }
pub fn Tasks.close_queue(edit self, queue: Key) { @queues.close(queue) }

// Returns the index of the task at the front of a queue, and what it left there.
pub inline fn Tasks.first_waiter(self, queue: Key) -> (Int, Word)? {
  front = try @queues.first(queue)
  @prefetch(front.task)
  @blocks.prefetch(front.likely_stack)
  (front.task, @queues.word_at(front.place))
}

// Puts the current task to sleep, and gives back the memory that it won't need.
pub fn Tasks.wait(edit self, queue: Key, word: Word) {
  claim if fails { identical(self, old self) }

  if not @queues.is_open(queue) { fail Refusal.no_such_queue }
  @queues.join(queue.index, @key.index, @current.is_asleep, word)
  @current.is_asleep = true
  @while_moving((edit tasks) => {
    tasks.current.rest(tasks.key.index, edit tasks.blocks, edit tasks.queues)
  })

  @queues.note_stack(queue.index, @key.index, @current.stack.location())
}

pub inline fn Tasks.wake(edit self) {
  if replace(edit @current.is_asleep, false) {
    @queues.leave_all(@key.index)
    @current.has_woken = true
  }
}
