// What the tests share. This isn't a .tests file, so that the programs in test/ and bench/ can
// import it too.

import taskstacks { Function, Layout, Link, Report, Runtime, Task, Value }

// Declares a function with two slots and one record, so its frame is four words more than the
// record's fields. Both slots are live at safepoint 0, and neither at safepoint 1.
pub fn declare(edit runtime: Runtime, fields: Int) -> Function {
  runtime.declare(Layout { slots: 2, records: [fields], safepoints: [[0, 1], []] })
}

// Returns a new Runtime, and such a function whose record has two fields.
pub fn setup() -> (Runtime, Function) {
  var runtime = Runtime.new()
  function = declare(edit runtime, 2)
  (runtime, function)
}

// Makes a task that's one frame deep.
pub fn start(edit runtime: Runtime, function: Function, arguments: [Value] = []) -> Task {
  task = runtime.spawn()
  runtime.call(task, function, arguments)
  task
}

pub fn report(freed_objects: Int, dead_records: Int, shrunk_stacks: Int) -> Report {
  Report { freed_objects, dead_records, shrunk_stacks }
}

pub fn link_in(value: Value) -> Link {
  :link(link) = value else panic("expected a link")
  link
}

// Returns the first of some new one-field objects that lead one to the next, and then to `rest`.
pub fn new_list(edit runtime: Runtime, length: Int, rest: Value = :number(0)) -> Value {
  var first = rest
  for _ in 0..length {
    node = runtime.allocate(1)
    runtime.write(node, 0, first)
    first = :link(node)
  }

  first
}

// Returns the first of such a list whose last object leads back to it.
pub fn new_ring(edit runtime: Runtime, length: Int) -> Value {
  last = runtime.allocate(1)
  first = new_list(edit runtime, length - 1, :link(last))
  runtime.write(last, 0, first)
  first
}

// This is `expect`, for a program.
pub fn check(holds: Bool, what: Str) {
  if holds { return }
  Console.print("wrong: {what}")  // An optimized build's panic wouldn't show it.
  panic("a check failed")
}
