// Queues of sleeping tasks. Each place in a queue holds one word, which is often a link into the
// sleeper's stack, such as where to put the message that it's waiting for.

import ./pool { Key, Pool }
import ./refusal { Refusal }
import ./tags { Word }

// The end of a list. A place is an index into `Queues.places`.
pub const no_place = -1

// A place is in two lists: its queue's, and its task's. The second is how a move finds the links to
// correct without searching any queue.
pub data Place { task: Int, word: Word, queue: Key, ahead: Int, behind: Int, next_of_task: Int }

type Ends { first: Int = no_place, last: Int = no_place }

pub type Queues {
  queues: Pool<Ends> = Pool.new(),
  places: List<Place> = [],
  vacant: List<Int> = [],
}

pub fn Queues.new() -> Queues { Queues {} }

pub fn Queues.open(edit self) -> Key { @queues.add(Ends {}) }

pub fn Queues.close(edit self, queue: Key) {
  if @first(queue) is not none { fail Refusal.queue_in_use }
  @queues.remove(queue)
}

pub fn Queues.first(self, queue: Key) -> Place? {
  ends = @queues.get(queue) else fail Refusal.no_such_queue
  if ends.first == no_place { none } else { @places[ends.first] }
}

// Adds a place at the back of a queue, and at the head of the task's list. Returns the new head.
pub fn Queues.join(edit self, queue: Key, task: Int, head: Int, word: Word) -> Int {
  edit ends = @queues.get(queue) else fail Refusal.no_such_queue
  place = Place { task, word, queue, ahead: ends.last, behind: no_place, next_of_task: head }
  index = @vacant.pop() else @places.size
  if index == @places.size { @places.push(place) } else { @places[index] = place }
  if ends.last == no_place { ends.first = index } else { @places[ends.last].behind = index }
  ends.last = index
  index
}

// Takes every place in a task's list out of its queue.
pub fn Queues.leave_all(edit self, head: Int) {
  var index = head
  while index != no_place {
    Place { queue, ahead, behind, next_of_task, .. } = @places[index]
    edit ends = @queues.get(queue) else panic("a queue stays open while a task is in it")
    if ahead == no_place { ends.first = behind } else { @places[ahead].behind = behind }
    if behind == no_place { ends.last = ahead } else { @places[behind].ahead = ahead }
    @vacant.push(index)
    index = next_of_task
  }
}

pub fn Queues.prefetch(self, head: Int) { @places.prefetch(head) }

// Lets visit read or correct each word in a task's list.
pub fn Queues.each_word(edit self, head: Int, visit: fn(edit Word)) {
  var index = head
  while index != no_place {
    edit place = @places[index]
    visit(edit place.word)
    index = place.next_of_task
  }
}
