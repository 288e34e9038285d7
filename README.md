# taskstacks
This package is a garbage collector for a runtime with very many tasks, such as an interpreter with
green threads. A hundred thousand sleeping tasks can waste a lot of memory on stacks that were once
deep, and on variables that nobody will read again. The package gets that memory back.

It holds the tasks' stacks and a heap for you. A function's frame has *slots*, which are one-word
variables, and *records*, which are variables that links can point into. You say which slots are
live at each *safepoint*, which is a place where the function can be paused.

A collection starts from the live slots, and only looks inside a record if something reachable
points at it. It frees the dead heap objects and moves underused stacks into less memory, correcting
the links into them. Most of its work is for what has changed since the last one, so tasks that
stayed asleep usually cost it nothing.

## Running it
Add the package to your project with `stet add PATH_TO_THIS_FOLDER local/taskstacks`. In this
program, a task goes deep, sleeps, has its stack shrunk and wakes to a message.

```stet
import local/taskstacks { Layout, Runtime, Task }

fn collect(edit runtime: Runtime, task: Task) -> Text {
  freed = runtime.collect().freed_objects.with_noun("object", "objects")
  "{freed} freed, and a stack of {runtime.stack_usage(task).block_words} words"
}

fn main() {
  var runtime = Runtime.new()

  // `serve` has one slot and two records. The slot is live at safepoint 0, and dead at 1.
  serve = runtime.declare(Layout { slots: 1, records: [2, 1], safepoints: [[0], []] })
  parse = runtime.declare(Layout { slots: 20, safepoints: [[0]] })
  task = runtime.spawn()
  runtime.call(task, serve)

  // The slot points at record 0, which points at a heap object.
  request = runtime.record(task, 0)
  runtime.write(request, 0, :link(runtime.allocate(1000)))
  runtime.set_slot(task, 0, :link(request))
  for _ in 0..100 { runtime.call(task, parse, [runtime.slot(task, 0)]) }
  Console.print("deep:   {collect(edit runtime, task)}")

  // The task has finished with the request, and waits for a message to be put in record 1.
  for _ in 0..100 { runtime.leave(task) }
  runtime.reach(task, 1)
  inbox = runtime.open_queue()
  runtime.wait(task, inbox, :link(runtime.record(task, 1)))
  Console.print("asleep: {collect(edit runtime, task)}")

  // The stack has moved, and the queue's link has followed it.
  if runtime.first_waiter(inbox) is some(waiter) and waiter.value is :link(message) {
    runtime.write(message, 0, :number(42))
    runtime.wake(waiter.task)
  }

  if runtime.read(runtime.record(task, 1), 0) is :number(n) { Console.print("woken:  {n}") }
}
```

Save it as main.stet, and `stet run main.stet` prints the lines below. They give the stack's *size*,
which starts at 64 words of 8 bytes, and doubles as needed.

```text
deep:   0 objects freed, and a stack of 4096 words
asleep: 1 object freed, and a stack of 64 words
woken:  42
```

The same program is in this folder, where `stet run demo/main.stet` runs it.

## What's proved, and what's only tested
The compiler proves some rules for every input, and the rest are tested. These are SPEC.md's rules.

- **A dead record in a stack keeps nothing alive.** It's proved that tracing a stack kills just the
  links in its dead slots and records. That a collection traces each stack that needs it, and finds
  it well formed, is only tested.
- **A collection frees the dead heap objects, and no others.** It's proved to keep just the
  reachable ones, if the heap is in order and has been told of every link that has come or gone.
  Those two conditions are only tested, and so is reusing the rest of the memory.
- **Every link into a moved stack keeps its frame and offset.** This is proved of each move, for the
  links in the stack's frames and in its task's queues. That such links are kept nowhere else, and
  that the new block of memory overlaps no other stack, is only tested.
- **A stack only shrinks when it's using less than a quarter of its size.** This is proved, whatever
  calls came before.
- **A stack never shrinks or moves while it's lent out.** This is proved too. That the lent record
  stays alive, and that its memory isn't reused, is only tested.
- **Idle tasks end up small.** It's proved that after a collection, each stack that isn't lent out
  has a size of 64 words, or of at most four times what it uses.

The limit on the stacks' memory, which is given below, is checked at every collection. The rules on
stale links, tail calls, watches and refused calls are partly proved. The allocators, reading and
writing, the order of a queue, the reported numbers and speed are only tested. The main tests run
random programs on both the package and a plain model of it.

[docs/PROOFS.md](docs/PROOFS.md) says just what each proof covers, and where it stops.

## The rules for calling it
A call that breaks one of these rules fails with a `Refusal`, and changes nothing.
- **A `Link` that you hold goes stale** at the next collection. If it points into a stack, it also
  goes stale when that task calls, tail calls, returns or finishes. Keep it in a live slot or a
  field, and read it again. To keep a global, lend a heap object and use `lent_link`.
- **A record is alive only while something reachable points at it,** even in the top frame. So a
  function that will use one again has to keep a link to it in a live slot. Reading a link from a
  slot or a record that a collection found dead fails with `:dead_link`.
- **A link to a stack stays with its task:** in the frame that it points at, in a newer frame, or in
  a queue where that task waits. Anything that has to live longer goes in the heap.
- **A sleeping task can't call, tail call or return.**
- **A stack that's lent out can't move,** as when a pending read has the address of one of its
  records. Its task may run, but a call or a tail call that would grow the stack is refused. The
  lent record's frame can't return or be replaced, and its task can't finish.
- **A tail call replaces the top frame,** so there has to be one, and no argument may link into it.
  To pass on one of that frame's records, use `call`.

Use a handle or a link only with the Runtime that it came from. That isn't checked, so another
Runtime's may change the wrong object or task without a refusal, or may panic.

## What it costs
After any collection, the memory that's held for stacks is at most one and a half times the total of
their sizes, plus 8,192 words for each stack that's lent out, plus 524,288 words.

Some memory can't be given back.
- **A stack that's lent out holds its full size.** So if a task spends its idle time waiting for a
  read, lend a heap object for that, and not a record in its stack.
- **Heap objects don't move,** and a page of 8,192 words is kept while any object in it is alive. So
  a few survivors can hold on to much of the heap's memory.
- **The process needn't get smaller.** What a collection gives back goes to Stet's allocator, which
  reuses it, and decides when the system gets it.

A collection looks at each loan that's out, and at the whole stack of each task that has run or has
just had a record watched. Two things can be slow though little has changed.
- **Looking for dead cycles can cost as much as a long trace.** When an old object loses a link but
  has others, a collection may go through all that it leads to, a few times over. Adding to the
  front of a long list does that if the list is held by an old object's field.
- **Lending a stack again can be slow.** A stack that's lent out at every collection keeps its size.
  That costs 2 ms a round for one that was once 1,000,000 frames deep.

## Where to read more
- [docs/USING.md](docs/USING.md) lists the calls, and covers tail calls, sizes, memory and watches.
- [docs/SPEED.md](docs/SPEED.md) gives times, and says which jobs stay quick.
- [docs/INTERNALS.md](docs/INTERNALS.md) says how the package works, and where its tests belong.
- [NOTES.md](NOTES.md) has the rules that must always hold, and the finer ones that these pages
  leave out.
