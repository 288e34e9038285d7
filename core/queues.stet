// Queues of sleeping tasks. Each place in a queue holds one word, which is often a link into the
// sleeper's stack, such as where to put the message that it's waiting for.
//
// Waking a task is mostly waiting for memory. So a task's first place is found from its index
// alone, and a queue remembers where a sleeper's stack is, which lets all three be fetched at once.

import ./blocks { Location }
import ./pool { Key, Pool }
import ./refusal { Refusal }
import ./tags { Word }

// A task's first place has the task's index as its number. Any others are numbered down from -2.
const no_place = -1

fn extra_index(number: Int) -> Int { -2 - number }

// A place is in its queue's ring, and in its task's list. The second is how a move finds the links
// to correct without searching any queue.
data Place {
  word: Word = Word { bits: 0, tag: tags.unwritten },
  queue: Int = 0,
  ahead: Int = no_place,
  behind: Int = no_place,
  next_of_task: Int = no_place,
}

type ExtraPlace { place: Place = Place {}, task: Int }

// `likely_stack` may be out of date, so it's only used to prefetch.
type Queue { first: Int = no_place, likely_stack: Location = Location {} }

pub type Queues {
  queues: Pool<Queue> = Pool.new(),
  first_places: List<Place> = [],
  extra_places: List<ExtraPlace> = [],
  vacant: List<Int> = [],
}

pub fn Queues.new() -> Queues { Queues {} }

inline fn Queues.place(self, number: Int) -> edit Place {
  if number >= 0 { @first_places[number] } else { @extra_places[extra_index(number)].place }
}

pub fn Queues.open(edit self) -> Key { @queues.add(Queue {}) }

pub fn Queues.close(edit self, queue: Key) {
  if @first(queue) is not none { fail Refusal.queue_in_use }
  @queues.remove(queue)
}

pub data Front { place: Int, task: Int, likely_stack: Location }

pub inline fn Queues.first(self, queue: Key) -> Front? {
  Queue { first, likely_stack } = @queues.get(queue) else fail Refusal.no_such_queue
  if first == no_place { return none }
  task = if first >= 0 { first } else { @extra_places[extra_index(first)].task }
  Front { place: first, task, likely_stack }
}

pub inline fn Queues.word_at(self, place: Int) -> Word { @place(place).word }

pub inline fn Queues.is_open(self, queue: Key) -> Bool { @queues.get(queue) is not none }

// Adds a place for a task at the back of a queue, which has to be open.
pub fn Queues.join(edit self, queue: Int, task: Int, is_asleep: Bool, word: Word) {
  if task >= @first_places.size { @first_places.grow_to(task + 1, Place {}) }
  number = if is_asleep { @add_extra(task) } else { task }
  next_of_task = if is_asleep {
    replace(edit @first_places[task].next_of_task, number)
  } else {
    no_place
  }

  first = @queues.at(queue).first
  if first == no_place {
    @queues.at(queue).first = number
    @place(number) = Place { word, queue, ahead: number, behind: number, next_of_task }
    return
  }

  last = replace(edit @place(first).ahead, number)
  @place(last).behind = number
  @place(number) = Place { word, queue, ahead: last, behind: first, next_of_task }
}

fn Queues.add_extra(edit self, task: Int) -> Int {
  index = @vacant.pop() else @extra_places.size
  @extra_places.grow_to(index + 1, ExtraPlace { task })
  @extra_places[index].task = task
  extra_index(index)
}

// Notes where a sleeper's stack is, if it's at the front of this queue.
pub inline fn Queues.note_stack(edit self, queue: Int, task: Int, stack: Location) {
  edit entry = @queues.at(queue)
  if entry.first == task { entry.likely_stack = stack }
}

// Takes a sleeping task out of all its queues.
pub fn Queues.leave_all(edit self, task: Int) {
  var number = task
  while number != no_place {
    Place { queue, ahead, behind, next_of_task, .. } = @place(number)
    edit first = @queues.at(queue).first
    if first == number {
      first = if behind == number { no_place } else { behind }
    }

    @place(ahead).behind = behind
    @place(behind).ahead = ahead
    if number < 0 { @vacant.push(extra_index(number)) }
    number = next_of_task
  }
}

// Lets visit read or correct the word in each of a sleeping task's places.
pub inline fn Queues.each_word(edit self, task: Int, visit: fn(edit Word)) {
  var number = task
  while number != no_place {
    edit place = @place(number)
    visit(edit place.word)
    number = place.next_of_task
  }
}

pub inline fn Queues.prefetch_place(self, task: Int) {
  @first_places.prefetch(task)
  @first_places.prefetch(task + 1)  // The place may run on into the next cache line.
}

pub inline fn Queues.prefetch_queue_of(self, task: Int) {
  @queues.prefetch(@first_places[task].queue)
}
