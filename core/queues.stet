// Queues of sleeping tasks. Each place in a queue holds one word, which is often a link into the
// sleeper's stack, such as where to put the message that it's waiting for.
//
// Waking a task is mostly waiting for memory. So a task's first place is found from its index
// alone, and a queue remembers where a sleeper's stack is, which lets all three be fetched at once.

import ./blocks { Location }
import ./heap
import ./pool { Key, Pool }
import ./refusal { Refusal }
import ./stack { Pointer, is_moved }
import ./tags { Word }

// A task's first place has the task's index as its number. Any others are numbered down from -2.
const no_place = -1

// The task of an extra place that's vacant.
const no_task = -1

fn extra_index(number: Int) -> Int { -2 - number }

// A place is in its queue's ring, and in its task's list. The second is how a move finds the links
// to correct without searching any queue.
data Place {
  word: Word = Word { bits: 0, tag: tags.unwritten },
  queue: Int = 0,
  ahead: Int = no_place,
  behind: Int = no_place,
  next_of_task: Int = no_place,
}

type ExtraPlace { place: Place = Place {}, task: Int = no_task }

// `likely_stack` may be out of date, so it's only used to prefetch.
type Queue { first: Int = no_place, likely_stack: Location = Location {} }

pub type Queues {
  queues: Pool<Queue> = Pool.new(),
  first_places: List<Place> = [],
  extra_places: List<ExtraPlace> = [],
  vacant: List<Int> = [],
  // Each task's extra places, by their indexes.
  lists: ProofOnly<List<List<Int>>> = proof_only([]),
}
  // A task's list leads through each of its places once, and through no others.
  claim @lists.size == @first_places.size
  claim every task, list in @lists {
    @first_places[task].next_of_task == number_at(list, 0) and every position, index in list {
      0 <= index < @extra_places.size
        and @extra_places[index].task == task
        and @extra_places[index].place.next_of_task == number_at(list, position + 1)
        and every earlier in 0..position { list[earlier] != index }
    }
  }
  claim every index, extra in @extra_places {
    extra.task == no_task or (0 <= extra.task < @lists.size and @lists[extra.task].has(index))
  }
  claim every position, index in @vacant {
    0 <= index < @extra_places.size
      and @extra_places[index].task == no_task
      and every earlier in 0..position { @vacant[earlier] != index }
  }

spec fn number_at(list: [Int], position: Int) -> Int {
  if 0 <= position < list.size { -2 - list[position] } else { no_place }
}

// Whose place a number is, and what's in it. A first place is only in a queue while its task
// sleeps.
pub spec fn Queues.holding(self, number: Int) -> (Int, Word)? {
  if 0 <= number < @first_places.size { return (number, @first_places[number].word) }
  if not 0 <= -2 - number < @extra_places.size { return none }
  (@extra_places[-2 - number].task, @extra_places[-2 - number].place.word)
}

pub fn Queues.new() -> Queues { Queues {} }

inline fn Queues.place(self, number: Int) -> edit Place {
  if number >= 0 { @first_places[number] } else { @extra_places[extra_index(number)].place }
}

pub fn Queues.open(edit self) -> Key { @queues.add(Queue {}) }

pub fn Queues.close(edit self, queue: Key) {
  if @first(queue) is not none { fail Refusal.queue_in_use }
  @queues.remove(queue)
}

pub data Front { place: Int, task: Int, likely_stack: Location }

pub inline fn Queues.first(self, queue: Key) -> Front? {
  Queue { first, likely_stack } = @queues.get(queue) else fail Refusal.no_such_queue
  if first == no_place { return none }
  task = if first >= 0 { first } else { @extra_places[extra_index(first)].task }
  Front { place: first, task, likely_stack }
}

pub inline fn Queues.word_at(self, place: Int) -> Word { @place(place).word }

pub inline fn Queues.is_open(self, queue: Key) -> Bool { @queues.get(queue) is not none }

// Adds a place for a task at the back of a queue, which has to be open.
pub fn Queues.join(edit self, queue: Int, task: Int, is_asleep: Bool, word: Word) {
  if task >= @first_places.size {
    @lists = proof_only(@lists + range_list(@lists.size, task + 1).map(_ => List<Int>()))
    @first_places.grow_to(task + 1, Place {})
  }

  number = if is_asleep { @add_extra(task) } else { task }
  next_of_task = @place(number).next_of_task
  first = @queues.at(queue).first
  if first == no_place {
    @queues.at(queue).first = number
    @place(number) = Place { word, queue, ahead: number, behind: number, next_of_task }
    return
  }

  last = replace(edit @place(first).ahead, number)
  @place(last).behind = number
  @place(number) = Place { word, queue, ahead: last, behind: first, next_of_task }
}

// Puts a new place in a task's list, just after its first.
fn Queues.add_extra(edit self, task: Int) -> Int {
  index = @vacant.pop() else @extra_places.size
  @extra_places.grow_to(index + 1, ExtraPlace {})
  next_of_task = replace(edit @first_places[task].next_of_task, extra_index(index))
  @extra_places[index] = ExtraPlace { place: Place { next_of_task }, task }
  @lists = proof_only(@lists.with_item_at(task, [index] + @lists[task]))
  extra_index(index)
}

// Notes where a sleeper's stack is, if it's at the front of this queue.
pub inline fn Queues.note_stack(edit self, queue: Int, task: Int, stack: Location) {
  edit entry = @queues.at(queue)
  if entry.first == task { entry.likely_stack = stack }
}

// Takes a sleeping task out of all its queues.
pub fn Queues.leave_all(edit self, task: Int) {
  @leave_ring(task)
  while @first_places[task].next_of_task != no_place {
    @leave_ring(@first_places[task].next_of_task)
    @remove_extra(task)
  }
}

inline fn Queues.leave_ring(edit self, number: Int) {
  claim every task, place in (old self).first_places {
    task < @first_places.size and @first_places[task].next_of_task == place.next_of_task
  }

  Place { queue, ahead, behind, .. } = @place(number)
  edit first = @queues.at(queue).first
  if first == number {
    first = if behind == number { no_place } else { behind }
  }

  @place(ahead).behind = behind
  @place(behind).ahead = ahead
}

// Takes the place that's just after a task's first out of its list.
fn Queues.remove_extra(edit self, task: Int) {
  index = extra_index(@first_places[task].next_of_task)
  @first_places[task].next_of_task = @extra_places[index].place.next_of_task
  @extra_places[index].task = no_task
  @vacant.push(index)
  @lists = proof_only(@lists.with_item_at(task, @lists[task][1..]))
}

// Calls visit with the word in each of a sleeping task's places.
pub inline fn Queues.each_word(self, task: Int, visit: fn(Word)) {
  var number = task
  while number != no_place {
    place = @place(number)
    visit(place.word)
    number = place.next_of_task
  }
}

// Whether one of a task's places has this link to the heap.
pub spec fn Queues.holds(self, task: Int, link: heap.Pointer) -> Bool {
  word = Word { bits: u64(link), tag: tags.heap_link }
  @first_places.get(task)?.word == word
    or any extra in @extra_places { extra.task == task and extra.place.word == word }
}

pub inline fn Queues.add_heap_links(self, task: Size, edit links: List<heap.Pointer>) {
  claim every link: heap.Pointer {
    links.has(link) == ((old links).has(link) or @holds(task, link))
  }

  first = @first_places[task]
  if first.word.tag == tags.heap_link { links.push(heap.Pointer(first.word.bits)) }
  var number = first.next_of_task
  spec (list, before) = (@lists[task], links)
  spec var done = 0
  while number != no_place {
    invariant 0 <= done <= list.size and number == number_at(list, done)
    invariant every link: heap.Pointer {
      links.has(link)
        == (before.has(link) or any index in list[..done] {
          @extra_places[index].place.word == Word { bits: u64(link), tag: tags.heap_link }
        })
    }

    place = @extra_places[extra_index(number)].place
    if place.word.tag == tags.heap_link { links.push(heap.Pointer(place.word.bits)) }
    number = place.next_of_task
    spec done += 1
  }
}

// Whether each of a task's places has been corrected for a move of its stack, and no other has
// changed.
pub spec fn Queues.are_moved_from(
  self,
  was: Queues,
  task: Int,
  from: Int,
  to: Int,
  used: Int,
) -> Bool {
  every number: Int {
    if was.holding(number) is some((holder, before)) {
      @holding(number) is some((same_holder, after))
        and same_holder == holder
        and if holder == task { is_moved(before, after, from, to, used) } else { after == before }
    }
  }
}

// Corrects a sleeping task's places, after its stack has moved from one offset to another.
pub inline fn Queues.correct(edit self, task: Int, from: u32, to: u32, used: ProofOnly<Int>) {
  proved require to + used <= 1 << 32
  claim @are_moved_from(old self, task, from, to, used)

  edit first = @first_places[task]
  first.word = moved(first.word, from, to, used)
  var number = first.next_of_task
  spec list = @lists[task]
  spec before = self
  spec var done = 0
  while number != no_place {
    invariant 0 <= done <= list.size and number == number_at(list, done)
    invariant every index, extra in before.extra_places {
      @extra_places[index].task == extra.task
        and @extra_places[index].place.next_of_task == extra.place.next_of_task
        and if list[..done].has(index) {
          is_moved(extra.place.word, @extra_places[index].place.word, from, to, used)
        } else {
          @extra_places[index].place.word == extra.place.word
        }
    }

    edit place = @extra_places[extra_index(number)].place
    place.word = moved(place.word, from, to, used)
    number = place.next_of_task
    spec done += 1
  }
}

inline fn moved(word: Word, from: u32, to: u32, used: ProofOnly<Int>) -> Word {
  proved require to + used <= 1 << 32
  claim is_moved(word, result, from, to, used)

  if not tags.is_one_of(word.tag, tags.stack_link) { return word }
  Word { ..word, bits: u64(Pointer(word.bits).correct(from, to)) }
}

pub inline fn Queues.prefetch_place(self, task: Int) {
  @first_places.prefetch(task)
  @first_places.prefetch(task + 1)  // The place may run on into the next cache line.
}

pub inline fn Queues.prefetch_queue_of(self, task: Int) {
  @queues.prefetch(@first_places[task].queue)
}
