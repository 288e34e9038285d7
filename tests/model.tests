// A plain version of the package, written from SPEC.md and README.md. It has no addresses, so
// nothing in it ever moves: a link is a record's number and a field's.

import taskstacks { Layout }

pub type Held = number(u64) | link(Int, Int) | dead

// Where a record in a stack is. `offset` is that of its first field.
pub data Home { task: Int, frame: Int, offset: Int }

pub data Record { fields: List<Held>, home: Home? }
pub data Frame { layout: Layout, safepoint: Int = 0, slots: List<Held>, records: List<Int> }
pub data Task { frames: List<Frame> = [], size: Int = 64 }
pub data Sleeper { task: Int, held: Held }
pub data Watched { held: Held, number: u64 }

pub data Model {
  records: Map<Int, Record> = Map(),
  next_record: Int = 0,
  tasks: List<Task> = [],
  queues: List<List<Sleeper>> = [],
  loans: List<Held> = [],
  watches: List<Watched> = [],  // All that were ever made. The next two hold positions in it.
  watching: List<Int> = [],
  notices: List<Int> = [],
}

pub fn frame_words(layout: Layout) -> Int { 1 + layout.slots + layout.records.sum(n => n + 1) }
pub fn Task.used_words(self) -> Int { @frames.sum(frame => frame_words(frame.layout)) }

pub fn Model.add_record(edit self, fields: Int, home: Home?) -> Int {
  @records[@next_record] = Record { fields: List.filled(fields, Held.number(0)), home }
  @next_record += 1
  @next_record - 1
}

pub fn Model.record(self, id: Int) -> edit Record { @records.get(id) else panic("a dangling link") }

pub fn Model.home(self, held: Held) -> Home? {
  if held is :link(id, _) { @record(id).home } else { none }
}

pub fn Model.heap_objects(self) -> Int { @records.count((_, record) => record.home is none) }

// Whether a value would outlive its target if it were kept in this frame of this task.
pub fn Model.would_dangle(self, held: Held, task: Int, frame: Int) -> Bool {
  @home(held) is some(home) and (home.task != task or home.frame > frame)
}

// Whether a task has lent out anything from this frame or a newer one.
pub fn Model.has_lent(self, task: Int, frame: Int = 0) -> Bool {
  @loans.any(held => @home(held) is some(home) and home.task == task and home.frame >= frame)
}

pub fn Model.is_asleep(self, task: Int) -> Bool {
  @queues.any(queue => queue.any(sleeper => sleeper.task == task))
}

pub fn Model.wake(edit self, task: Int) {
  for edit queue in @queues { queue.retain(sleeper => sleeper.task != task) }
}

pub fn Model.call(edit self, task: Int, layout: Layout, arguments: [Held]) {
  var slots = copy arguments, records = List<Int>(), offset = layout.slots + 2
  slots.grow_to(layout.slots, :number(0))
  for fields in layout.records {
    records.push(@add_record(fields, Home { task, frame: @tasks[task].frames.size, offset }))
    offset += fields + 1
  }

  edit state = @tasks[task]
  state.frames.push(Frame { layout, slots, records })
  while state.size < state.used_words() { state.size *= 2 }
}

pub fn Model.leave(edit self, task: Int) {
  frame = @tasks[task].frames.pop() else panic("no frame")
  for id in frame.records { @records.swap_remove(id) }
  @end_watches(frame.records)
}

pub fn Model.tail_call(edit self, task: Int, layout: Layout, arguments: [Held]) {
  @leave(task)
  @call(task, layout, arguments)
}

pub fn Model.finish(edit self, task: Int) {
  @wake(task)
  records = @tasks[task].frames.flat_map(frame => frame.records)
  for id in records { @records.swap_remove(id) }
  @end_watches(records)
  @tasks[task] = Task {}
}

pub fn Model.watch(edit self, held: Held, number: u64) {
  @watching.push(@watches.size)
  @watches.push(Watched { held, number })
}

// Returns false if the watch was already released.
pub fn Model.release(edit self, watch: Int) -> Bool {
  was_there = @watching.has(watch) or @notices.has(watch)
  @watching.retain(other => other != watch)
  @notices.retain(other => other != watch)
  was_there
}

fn Model.end_watches(edit self, dead: [Int]) {
  ended = @watching.filter(watch => @watches[watch].held is :link(id, _) and dead.has(id))
  @watching.retain(watch => not ended.has(watch))
  @notices.extend(ended)
}

fn killed(held: Held) -> Held {
  if held is :link(_, _) { :dead } else { held }
}

pub fn Model.collect(edit self) -> taskstacks.Report {
  var found = copy @loans
  for queue in @queues { found.extend(queue.map(sleeper => sleeper.held)) }
  for edit task in @tasks {
    for edit frame in task.frames {
      for index in 0..frame.slots.size {
        if frame.layout.safepoints[frame.safepoint].has(index) {
          found.push(frame.slots[index])
        } else {
          frame.slots[index] = killed(frame.slots[index])
        }
      }
    }
  }

  var reached = Set<Int>()
  while found.pop() is some(held) {
    if held is :link(id, _) and reached.add(id) { found.extend(@record(id).fields) }
  }

  var freed_objects = 0, dead_records = 0, shrunk_stacks = 0
  dead = @records.keys().filter(id => not reached.has(id))
  @end_watches(dead)
  for id in dead {
    if @record(id).home is none {
      @records.swap_remove(id)
      freed_objects += 1
    } else {
      for edit held in @record(id).fields { held = killed(held) }
      dead_records += 1
    }
  }

  for index in 0..@tasks.size {
    if @has_lent(index) { continue }
    edit task = @tasks[index]
    before = task.size
    while task.size > 64 and task.used_words() < task.size / 4 { task.size /= 2 }

    if task.size != before { shrunk_stacks += 1 }
  }

  taskstacks.Report { freed_objects, dead_records, shrunk_stacks }
}
