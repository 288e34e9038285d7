# taskstacks
A garbage collector for a runtime with very many tasks, such as an interpreter with green threads.
It holds the tasks' stacks and a heap. A collection traces from each frame's declared live slots, and
scans a record in a stack only if something reachable points at it. It then frees the dead heap
objects, and moves underused stacks into smaller blocks, correcting the links between frames and
from waiting queues. Most of a collection's work is for what has changed since the last one, so tasks
that stayed asleep usually cost it nothing.

Add it to your project with `stet add PATH_TO_THIS_FOLDER local/taskstacks`.

```stet
import local/taskstacks { Layout, Runtime }

fn main() {
  var runtime = Runtime.new()
  // One slot, and one record of two fields. The slot is live at safepoint 0, and dead at 1.
  serve = runtime.declare(Layout { slots: 1, records: [2], safepoints: [[0], []] })
  task = runtime.spawn()
  runtime.call(task, serve)

  request = runtime.record(task, 0)
  runtime.write(request, 0, :link(runtime.allocate(1000)))
  runtime.set_slot(task, 0, :link(request))
  Console.print("{runtime.collect().freed_objects}")  // 0, as the slot leads to the object.

  runtime.reach(task, 1)
  Console.print("{runtime.collect().freed_objects}")  // 1, as the record is dead.
}
```

demo/main.stet goes on to a stack that shrinks while its task waits. Build and run it with
`stet build demo/main.stet -o tmp/demo && tmp/demo`.

## What's proved, and what's only tested
The compiler proves some rules for every input, and the rest are tested. These are SPEC.md's rules.

- **A dead record in a stack keeps nothing alive.** It's proved that tracing a stack kills just the
  links in its dead slots and records. That a collection traces each stack that needs it, and finds
  it well formed, is only tested.
- **A collection frees the dead heap objects, and no others.** This is proved, if the heap is in
  order and has been told of every link that has come or gone. That it always is and has been is
  only tested.
- **Every link into a moved stack keeps its frame and offset.** This is proved of each move, for the
  links in the stack's frames and in its task's queues. That there are no others, and that the new
  block overlaps no other stack, is only tested.
- **A stack only shrinks when it's using less than a quarter of its size.** This is proved, whatever
  calls came before.
- **A stack never shrinks or moves while it's lent out.** This is proved too. That the lent record
  stays alive, and that its memory isn't reused, is only tested.
- **Idle tasks end up small.** It's proved that after a collection, each stack that isn't lent out
  has a size of 64 words, or of at most four times what it uses.

The limit on the stacks' memory, which is given below, is checked at every collection. The rules on
stale links, tail calls, watches and refused calls are partly proved. The allocators, reading and
writing, the order of a queue, the reported numbers and speed are only tested. The main tests run
random programs on both the package and a plain model of it.

[docs/PROOFS.md](docs/PROOFS.md) says just what each proof covers, and where it stops.

## Using it
A frame has *slots*, which are one-word variables, and *records*, which are variables that links can
point into. Each slot, and each field of a record or a heap object, holds a `Value`: a 64-bit number
or a link. Sizes are in words of 8 bytes.

| To | Call |
|-|-|
| Describe a function's frame | `declare(layout)` |
| Run tasks | `spawn()`, `call(task, function, arguments)`, `tail_call(task, function, arguments)`, `leave(task, value)`, `finish(task)` |
| Use the top frame | `slot(task, i)`, `set_slot(task, i, value)`, `record(task, i)` |
| Say which slots are live | `reach(task, safepoint)` |
| Use records and objects | `allocate(fields)`, `read(link, i)`, `write(link, i, value)`, `field(link, i)` |
| Sleep and wake | `open_queue()`, `wait(task, queue, value)`, `first_waiter(queue)`, `wake(task)`, `close_queue(queue)` |
| Lend memory out, as to a pending read | `lend(link)` or `lend(link, fields)`, `lent_words(loan)`, `lent_link(loan)`, `give_back(loan)` |
| Be told when an object or a record dies | `watch(link, number)`, `watched_link(watch)`, `take_notice()`, `unwatch(watch)` |
| Collect, which only happens when you ask | `collect()` |
| Look inside | `usage()`, `stack_usage(task)`, `locate(link)` |

A call that breaks one of these rules fails with a `Refusal`, and changes nothing.
- **A `Link` that you hold goes stale** at the next collection. If it points into a stack, it also
  goes stale when that task calls, tail calls or returns. Keep it in a live slot or a field, and
  read it again. To keep a global, lend a heap object and use `lent_link`.
- **A record is alive only while something reachable points at it,** even in the top frame. Reading
  a link from a slot or a record that a collection found dead fails with `:dead_link`.
- **A link to a stack stays with its task:** in the frame that it points at, in a newer frame, or in
  a queue where that task waits. Anything that has to live longer goes in the heap.
- **A sleeping task can't call, tail call or return.**
- **A stack that's lent out can't move,** so a call that would grow it is refused. The lent
  record's frame can't return or be replaced, and its task can't finish.
- **A tail call replaces the top frame,** so there has to be one, and no argument may link into it.
  To pass on one of that frame's records, use `call`.

Use a handle or a link only with the Runtime that it came from. That isn't checked, so another
Runtime's may change the wrong object or task without a refusal, or may panic.

After a `tail_call`, the new frame has the old one's number and returns to the old one's caller, so
a task can loop that way forever. It starts like any other frame, and the stack only grows if it
doesn't fit in the old one's place.

A stack's *size* starts at 64 words, and doubles as needed. A collection shrinks it if it's using
less than a quarter of that, in one step, to a size that it fills at least a quarter of, or else to
64 words. The size is what `usage` and `stack_usage` report, and how deep a stack can go while it's
lent out.

The block that holds a stack is often smaller than its size. A stack that outgrows its block borrows
a roomy one, which the tasks take turns with, and a shallow stack is packed when its task sleeps.
Those moves correct links as a collection's do, and no `Link` goes stale because of them.

A stack that's lent out holds its full size, and can't shrink. So if a task spends its idle time
waiting for a read, lend a heap object for that, and not a record in its stack.

## Watches
A *watch* tells you when a heap object or a stack record dies, so that you can release whatever you
tied to it. This closes a file that a script has forgotten:

```stet
import io
import local/taskstacks { Layout, Runtime }

fn main() {
  var runtime = Runtime.new(), files = Map<u64, io.File>()
  task = runtime.spawn()
  runtime.call(task, runtime.declare(Layout { slots: 1, safepoints: [[0]] }))

  // The script opens a file, and gets an object that stands for it.
  files[7] = io.open("README.md")
  object = runtime.allocate(1)
  runtime.set_slot(task, 0, :link(object))
  runtime.watch(object, 7)

  // It drops the object. Had it closed the file, you'd have called `unwatch`.
  runtime.set_slot(task, 0, :number(0))
  runtime.collect()
  while runtime.take_notice() is some(notice) {
    file = files.swap_remove(notice.number) else panic("each watch has a file")
    file.close()
    Console.print("closed file {notice.number}")
  }
}
```

- **A watch on an object ends** in the collection that frees it. **One on a record ends** in the
  first later collection that finds it dead, or when its frame returns, a tail call replaces that
  frame or its task finishes. It then stays ended, even if the frame uses the record again.
- **It keeps nothing alive and pins nothing.** Until it ends, `watched_link` gives a fresh link to
  the field that was watched, which you can store like any other. After that, it gives none.
- **Each watch that ends gives one notice,** which waits until you take it. Notices come in the order
  that their watches ended, and those that ended in one call in the order that they were made.
- **Taking its notice or calling `unwatch` releases a watch,** which is then refused as
  `:no_such_watch`. A cancelled watch gives no notice, even if one was waiting. `usage().watches`
  counts those that aren't released.

A watch takes about 200 bytes, which are reused once it's released, and aren't in `reserved_words`.

## Memory
In `usage()`, `reserved_words` is the words that are really held for stacks and heap, free cells
included, and `reserved_stack_words` is the stacks' part of it. Packing can make those less than
`stack_words`, which is the total of the sizes. Each word also has a byte that says what it holds.

**After any collection, `reserved_stack_words` is at most** one and a half times `stack_words`, plus
8,192 for each stack that's lent out, plus 524,288. If it would be more, the collection *compacts*
the stacks: it moves them together, and gives back the rest. It may move any stack that isn't lent
out, even if its task stayed asleep. That changes no size, no order in a queue and no `Report`.

In bench/process_size.stet, 100,000 tasks sleep 40 frames deep, and nine in ten then return to their
first frame. One collection, of about 10 ms, takes **the process from 459 MiB to 109 MiB**, and the
reserved words to 45 MiB.

**The process needn't get smaller.** What a collection gives back goes to Stet's allocator, which
reuses it, and decides when the system gets it. On Linux, the process got smaller after a burst that
took it to a new peak, if over half of its memory was then freed. It didn't after a second burst of
the same size, and a development build never does.

**Heap objects don't move,** and a page of 8,192 words is kept while any object in it is alive. So a
few survivors can hold on to much of the heap's memory.

## Speed
The package is tuned for test/server_load.stet. It has 100,000 sleeping tasks, and in each of 50
rounds it wakes 10,000 of them to go tens of frames deep, and then collects. It takes about 2 s and
104 MiB, of which each collection is about 3 ms. Before tuning, it took about 9 s and 268 MiB.

test/full_size.stet checks and times other work. All the times are medians from one core of a shared
x86-64 machine, whose speed varies by up to half.

| Work | Time | Before tuning |
|-|-|-|
| 100,000 tasks each go 60 frames deep and then sleep | 124 ms | 890 ms |
| A collection, which takes their sizes from 390 MiB to 48 MiB | 11 ms | 107 ms |
| Another, with nothing to free or move | Under 1 ms | 15 ms |
| Collecting a stack of 1,000,000 linked frames | 15 ms | 35 ms |
| Collecting a new tree of 4,000,000 scattered objects | 164 ms | 137 ms |
| Collecting a ring of 2,000,000 objects that has lost a link | 500 ms | 454 ms |
| Freeing that ring | 11 ms | 3 ms |
| A call and a return, for a different task each time | 46 ns | 40 ns |
| The same, with a wake and a sleep | 69 ns | 44 ns |
| A tail call in one task, which is 2 or 1,000,000 frames deep | 13 ns | |
| A return and a call there | 14 ns | |
| A write and a read in an object of 2,048 fields or more | 19 ns | 12 ns |
| A whole Runtime, with one task and one object | 7 us | 5 us |
| A collection that ends one of 200,000 watches | Under 1 us | |
| Making and watching 1,000,000 objects | 250 ms | |
| The collection that ends those watches | 180 ms | |

It's fastest when you make many calls for one task before you turn to another. To fill a long
buffer a piece at a time, lend just that piece, since `lent_words` looks at every lent field.

**Small jobs stay quick beside large things.** bench/small_jobs.stet checks and times these, with a
collection in each round.

| A round | Beside | Time |
|-|-|-|
| Replacing a list or a ring of 4 objects | A sleeper's buffer of 30,000,000 fields | 1 us |
| Replacing one of 100 | 1,000 sleepers that are 4,000 frames deep | 6 us |
| Making 2,500 short-lived objects | 10,000,000 objects, of which one in 4,000 has died | 8 us |
| Adding to the front of a list that a slot holds | The 1,000,000 objects behind it | Under 1 us |
| Taking a link to a buffer of numbers, or letting go | Its 30,000,000 fields | Under 1 us |
| Nothing | What's left of 1,000,000 loans or sleepers, or 100,000 buffers | Under 1 us |

- Freeing objects costs about the same whatever other tasks hold, and less if little else is alive.
- On average, `allocate` takes no longer in a large heap. Reusing free cells that are far apart does
  miss the cache, which can take it from 5 ns to about 100 ns.
- If a task has run since the last collection and still holds an old object, directly or through
  new objects alone, that costs nothing for what lies behind the old one.
- An object that has never held a link isn't searched for links after its first collection, however
  long it is.

**Two things can be slow though little has changed.**
- **Looking for dead cycles.** Apart from the last two points above, when an old object loses a link
  but has others, a collection may cost as much as tracing all that it leads to, a few times over.
  Adding to the front of a long list does that if the list is held by an old object's field.
- **Lending a stack again.** A stack that's lent out at every collection keeps its size, so lending
  it again can be slow. That's 2 ms a round for one that was once 1,000,000 frames deep.

A collection also looks at each loan that's out, which is about 3 ms for 100,000 lent objects, and
at the whole stack of each task that has run or has just had a record watched. One that compacts
visits every task, and may copy most of the stacks. That took 180 ms when a third of 1,000,000 tasks
were left, 40 frames deep. It leaves the stacks well under their limit, so it's rare.

## How it works
- **Stacks** (core/tasks.stet, core/tracer.stet). A collection only traces the tasks that have been
  touched since the last one, since the others would give the same result. Stacks of one length
  share a span of 8,192 words (core/blocks.stet). Compacting keeps the spans that have a lent stack,
  and just enough others, and moves the stacks out of the rest.
- **The heap** (core/heap.stet, core/counts.stet). Each object that survives a collection counts the
  links to it. The next one traces the new objects, takes away the links that have gone, and looks
  for dead cycles where they led. Once that has cost a good part of what tracing the whole heap
  would, it does that instead (core/budget.stet). Either way, it frees every object that can't be
  reached. It then sweeps just the pages where something was made or may have died.
- **Watches** (core/watches.stet). Each is listed under its object, or under its record, frame and
  task. A collection looks up just the new objects, the freed ones and the dead records of the
  stacks that it traced, unless it traced the whole heap.
