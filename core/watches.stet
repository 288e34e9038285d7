// The watches on objects and records, and the notices of those that have ended.
//
// A watch is listed under each thing whose death would end it, so nothing ever searches for one.
// No trace starts from these lists, which is why a watch keeps nothing alive.

import ./chains { Chains }
import ./heap { Cell, Heap }
import ./pool { Key, Pool }

// Where a record's frame starts, and where its fields end. Those offsets are from the start of its
// task's block, so a move doesn't change them.
pub data Record { task: Size, frame: Int, end: Int }

pub type Target = object(Cell) | record(Record)

// `bits` are those of the Link that was watched. There's no target once the watch has ended.
pub data Watched { number: u64, bits: u64, target: Target? }

// All the notices are in one list.
const only_list = 0

pub type Watches {
  pool: Pool<Watched> = Pool.new(),
  by_object: Chains<Cell> = Chains.new(),
  by_record: Chains<(Int, Int)> = Chains.new(),  // By its task and its end.
  by_frame: Chains<(Int, Int)> = Chains.new(),
  by_task: Chains<Int> = Chains.new(),
  notices: Chains<Int> = Chains.new(),
  // The watched objects that haven't survived a collection. The heap doesn't list those as it frees
  // them.
  new_objects: Set<Cell> = Set(),
  // For each task, an offset that all its watched frames start before. It spares most returns a
  // lookup.
  frame_limits: List<Int> = [],
}

pub fn Watches.new() -> Watches { Watches {} }

pub fn Watches.count(self) -> Int { @pool.count() }
pub fn Watches.get(self, key: Key) -> Watched? { @pool.get(key) }

pub fn Watches.add(edit self, number: u64, bits: u64, target: Target, objects: Heap) -> Key {
  key = @pool.add(Watched { number, bits, target })
  match target {
    :object(cell) => {
      @by_object.add(cell, key.index)
      if not objects.is_kept(cell) { @new_objects.add(cell) }
    }
    :record(Record { task, frame, end }) => {
      @by_record.add((task, end), key.index)
      @by_frame.add((task, frame), key.index)
      @by_task.add(task, key.index)
      @frame_limits.grow_to(task + 1, 0)
      @frame_limits[task] = max(@frame_limits[task], frame + 1)
    }
  }

  key
}

// Releases a watch, and its notice if it has ended.
pub fn Watches.remove(edit self, key: Key) -> ignorable Watched {
  watched = @get(key) else panic("the watch hasn't been released")
  if watched.target is some(target) {
    @unlist(key.index, target)
  } else {
    @notices.remove(only_list, key.index)
  }

  @pool.remove(key)
  watched
}

fn Watches.unlist(edit self, index: Int, target: Target) {
  match target {
    :object(cell) => {
      @by_object.remove(cell, index)
      if not @by_object.has(cell) { @new_objects.swap_remove(cell) }
    }
    :record(Record { task, frame, end }) => {
      @by_record.remove((task, end), index)
      @by_frame.remove((task, frame), index)
      @by_task.remove(task, index)
    }
  }
}

// Returns the watch whose notice has waited longest.
pub fn Watches.oldest_ended(self) -> Key? { @pool.key_at(try @notices.first(only_list)) }

// ---- Ending ----

pub inline fn Watches.may_have_any_in(self, task: Int, frame: Int) -> Bool {
  @frame_limits.get(task) is some(limit) and frame < limit
}

// Ends the watches in a task's top frame, as it returns.
pub fn Watches.end_frame(edit self, task: Int, frame: Int) {
  var dead = List<Int>()
  @by_frame.list_into((task, frame), edit dead)
  @end(dead)
  @frame_limits[task] = frame
}

pub fn Watches.end_task(edit self, task: Int) {
  var dead = List<Int>()
  @by_task.list_into(task, edit dead)
  @end(dead)
  if edit @frame_limits.get(task) is some(limit) { limit = 0 }
}

// Ends the watches on these records, and on the objects that the coming sweep will free. Only a
// recount frees old objects without listing them, and it has visited the whole heap anyway.
pub fn Watches.end_collected(edit self, records: [(Int, Int)], objects: Heap, is_recounted: Bool) {
  var dead = List<Int>()
  for record in records { @by_record.list_into(record, edit dead) }
  new_objects = replace(edit @new_objects, Set())
  suspects = if is_recounted { @by_object.keys() } else { new_objects.keys() + objects.freed }
  for cell in suspects {
    if not objects.is_kept(cell) { @by_object.list_into(cell, edit dead) }
  }

  @end(dead)
}

// Ends these watches in the order that they were made. One may be listed twice, if its object was
// new and was kept for a moment.
fn Watches.end(edit self, take indexes: List<Int>) {
  indexes.sort_by_int(index => @pool.key_at(index).serial)
  for index in indexes {
    target = @pool.at(index).target.take() else continue
    @unlist(index, target)
    @notices.add(only_list, index)
  }
}
