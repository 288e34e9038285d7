// The watches on objects and records, and the notices of those that have ended.
//
// A watch is listed under each thing whose death would end it, so nothing ever searches for one.
// No trace starts from these lists, which is why a watch keeps nothing alive.

import ./chains { Chains }
import ./heap { Cell, Heap }
import ./pool { Key, Pool }

// Where a record's frame starts, and where its fields end. Those offsets are from the start of its
// task's block, so a move doesn't change them.
pub data Record { task: Size, frame: Int, end: Int }

pub type Target = object(Cell) | record(Record)

// `bits` are those of the Link that was watched. There's no target once the watch has ended.
pub data Watched { number: u64, bits: u64, target: Target? }

// All the notices are in one list.
const only_list = 0

pub type Watches {
  pool: Pool<Watched> = Pool.new(),
  by_object: Chains<Cell> = Chains.new(),
  by_record: Chains<(Int, Int)> = Chains.new(),  // By its task and its end.
  by_frame: Chains<(Int, Int)> = Chains.new(),
  by_task: Chains<Int> = Chains.new(),
  notices: Chains<Int> = Chains.new(),
  // The watched objects that haven't survived a collection. The heap doesn't list those as it frees
  // them.
  new_objects: Set<Cell> = Set(),
  // For each task, an offset that all its watched frames start before. It spares most returns and
  // tail calls a lookup.
  frame_limits: List<Int> = [],
}
  // A watch that hasn't ended is in just its target's lists, and one that has is just a notice.
  claim every index: Int { @is_listed(index) }
  claim every pub method {
    every key: Key {
      if (old self).has_released(key) { @has_released(key) }
    }
  }
  claim every pub method except [end_frame] {
    if (old self).has_true_limits() { @has_true_limits() }
  }

spec fn Watches.is_listed(self, index: Int) -> Bool {
  object = if @target_at(index) is some(:object(cell)) { some(cell) } else { none }
  record = if @target_at(index) is some(:record(found)) { some(found) } else { none }
  has_ended = @pool.item(index) is some(watched) and watched.target is none
  @by_object.key_of(index) == object
    and @by_record.key_of(index) == record.map(found => (Int(found.task), found.end))
    and @by_frame.key_of(index) == record.map(found => (Int(found.task), found.frame))
    and @by_task.key_of(index) == record.map(found => Int(found.task))
    and @notices.key_of(index) == if has_ended { some(only_list) } else { none }
}

spec fn Watches.target_at(self, index: Int) -> Target? { (try @pool.item(index)).target }

pub spec fn Watches.has_true_limits(self) -> Bool {
  every index: Int {
    if @target_at(index) is some(:record(record)) { @may_have_any_in(record.task, record.frame) }
  }
}

pub spec fn Watches.has_notice(self, key: Key) -> Bool {
  @get(key) is some(watched) and watched.target is none
}

// Notices are taken in the order of their turns.
pub spec fn Watches.turn(self, key: Key) -> Int { @notices.turn(key.index) }

pub spec fn Watches.has_released(self, key: Key) -> Bool {
  key.serial < @pool.serial_limit() and @get(key) is none
}

// Whether every other watch is as it was, and each notice has kept its turn.
pub spec fn Watches.has_only_changed(self, key: Key, was: Watches) -> Bool {
  every other: Key {
    other == key
      or (@get(other) == was.get(other)
        and (if @has_notice(other) { @turn(other) == was.turn(other) }))
  }
}

// Whether just the watches on the targets that died have ended.
pub spec fn Watches.has_ended(self, was: Watches, has_died: fn(Target) -> Bool) -> Bool {
  every key: Key {
    if was.get(key) is some(watched) and watched.target is some(target) and has_died(target) {
      @get(key) == Watched { ..watched, target: none }
    } else {
      @get(key) == was.get(key)
    }
  }
}

pub spec fn Watches.has_at_most_ended(self, was: Watches) -> Bool {
  every key: Key {
    @get(key) == was.get(key)
      or (was.get(key) is some(watched) and @get(key) == Watched { ..watched, target: none })
  }
}

// Whether the new notices come after the old ones, in the order that their watches were made.
pub spec fn Watches.has_queued_in_order(self, was: Watches) -> Bool {
  (every key: Key {
    if was.has_notice(key) { @turn(key) == was.turn(key) }
  })
    and every key: Key {
      every later: Key {
        is_new = @has_notice(later) and not was.has_notice(later)
        if is_new and @has_notice(key) and (was.has_notice(key) or key.serial < later.serial) {
          @turn(key) < @turn(later)
        }
      }
    }
}

pub fn Watches.new() -> Watches {
  claim result.has_true_limits()

  Watches {}
}

pub fn Watches.count(self) -> Int { @pool.count() }
pub fn Watches.get(self, key: Key) -> Watched? { @pool.get(key) }

pub fn Watches.add(edit self, number: u64, bits: u64, target: Target, objects: Heap) -> Key {
  claim @get(result) == Watched { number, bits, target } and @has_only_changed(result, old self)
  claim (old self).get(result) is none
  claim every key: Key {
    if (old self).get(key) is not none { key.serial < result.serial }
  }

  key = @pool.add(Watched { number, bits, target })
  match target {
    :object(cell) => {
      @by_object.add(cell, key.index)
      if not objects.is_kept(cell) { @new_objects.add(cell) }
    }
    :record(Record { task, frame, end }) => {
      @by_record.add((task, end), key.index)
      @by_frame.add((task, frame), key.index)
      @by_task.add(task, key.index)
      @frame_limits.grow_to(task + 1, 0)
      @frame_limits[task] = max(@frame_limits[task], frame + 1)
    }
  }

  key
}

// Releases a watch, and drops its notice.
pub fn Watches.remove(edit self, key: Key) -> ignorable Watched {
  claim (old self).get(key) == result and @has_released(key) and @has_only_changed(key, old self)

  watched = @get(key) else panic("the watch hasn't been released")
  @end(key.index)
  @notices.remove(only_list, key.index)
  @pool.remove(key)
  watched
}

// Returns the watch whose notice has waited longest.
pub fn Watches.oldest_ended(self) -> Key? {
  claim if result is some(oldest) { @has_notice(oldest) }
  claim every key: Key {
    if @has_notice(key) { result is some(oldest) and @turn(oldest) <= @turn(key) }
  }

  @pool.key_at(try @notices.first(only_list))
}

// ---- Ending ----

pub inline fn Watches.may_have_any_in(self, task: Int, frame: Int) -> Bool {
  @frame_limits.get(task) is some(limit) and frame < limit
}

pub spec fn Target.is_in_task(self, task: Int) -> Bool {
  self is :record(record) and record.task == task
}

pub spec fn Target.is_in_frame(self, task: Int, frame: Int) -> Bool {
  self is :record(record) and record.task == task and record.frame == frame
}

// Ends the watches in a task's top frame, as it returns or is replaced.
pub fn Watches.end_frame(edit self, task: Int, frame: Int) {
  spec is_top = every index: Int {
    if (old self).target_at(index) is some(:record(record)) and record.task == task {
      record.frame <= frame
    }
  }

  claim @has_ended(old self, target => target.is_in_frame(task, frame))
  claim @has_queued_in_order(old self)
  claim if is_top and (old self).has_true_limits() { @has_true_limits() }

  var dead = List<Int>()
  @by_frame.list_into((task, frame), edit dead)
  @end_all(dead)
  @frame_limits[task] = frame
}

pub fn Watches.end_task(edit self, task: Int) {
  claim @has_ended(old self, target => target.is_in_task(task)) and @has_queued_in_order(old self)

  var dead = List<Int>()
  @by_task.list_into(task, edit dead)
  @end_all(dead)
  if edit @frame_limits.get(task) is some(limit) { limit = 0 }
}

// Ends the watches on these records, and on the objects that the coming sweep will free. Only a
// recount frees old objects without listing them, and it has visited the whole heap anyway.
pub fn Watches.end_collected(edit self, records: [(Int, Int)], objects: Heap, is_recounted: Bool) {
  claim @has_ended(old self, target => match target {
    :record(record) => records.has((record.task, record.end))
    :object(cell) => not objects.contents(cell).is_kept
      and (is_recounted or (old @new_objects).has(cell) or objects.freed.has(cell))
  })

  claim @has_queued_in_order(old self)

  var dead = List<Int>()
  for done, record in records {
    invariant every index: Int {
      dead.has(index) == (@by_record.key_of(index) is some(key) and records[..done].has(key))
    }

    @by_record.list_into(record, edit dead)
  }

  spec on_records = dead
  new_objects = replace(edit @new_objects, Set())
  suspects = if is_recounted { @by_object.keys() } else { new_objects.keys() + objects.freed }
  for done, cell in suspects {
    invariant every index: Int {
      is_freed = @by_object.key_of(index) is some(key)
        and suspects[..done].has(key)
        and not objects.contents(key).is_kept
      dead.has(index) == (on_records.has(index) or is_freed)
    }

    if not objects.is_kept(cell) { @by_object.list_into(cell, edit dead) }
  }

  @end_all(dead)
}

// Ends these watches in the order that they were made. One may be listed twice, if its object was
// new and was kept for a moment.
fn Watches.end_all(edit self, take indexes: List<Int>) {
  claim @has_ended_at(old indexes, old self) and @has_queued_in_order(old self)

  indexes.sort_by_int(index => @pool.key_at(index).serial)
  for done, index in indexes {
    invariant @has_ended_at(indexes[..done], old self) and @has_queued_in_order(old self)

    @end(index)
  }
}

spec fn Watches.has_ended_at(self, indexes: [Int], was: Watches) -> Bool {
  @pool.has_keys_of(was.pool) and @frame_limits == was.frame_limits and every index: Int {
    @pool.item(index)
      == if indexes.has(index) and was.pool.item(index) is some(watched) {
        some(Watched { ..watched, target: none })
      } else {
        was.pool.item(index)
      }
  }
}

// Puts a watch's notice at the back, unless it has already ended.
fn Watches.end(edit self, index: Size) {
  claim @has_ended_at([index], old self) and @pool.item(index) is not none
  claim @notices.has_only_changed(index, old @notices)
  claim if (old self).target_at(index) is none {
    @notices.turn(index) == (old @notices).turn(index)
  } else {
    every other: Int {
      if (old @notices).key_of(other) is not none { @notices.turn(other) < @notices.turn(index) }
    }
  }

  target = @pool.at(index).target.take() else return
  match target {
    :object(cell) => {
      @by_object.remove(cell, index)
      if not @by_object.has(cell) { @new_objects.swap_remove(cell) }
    }
    :record(Record { task, frame, end }) => {
      @by_record.remove((task, end), index)
      @by_frame.remove((task, frame), index)
      @by_task.remove(task, index)
    }
  }

  @notices.add(only_list, index)
}
