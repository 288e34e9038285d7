# taskstacks
A garbage collector for a runtime with very many tasks, such as an interpreter with green threads.
It holds the tasks' stacks and a heap. A collection traces from each frame's declared live slots, and
scans a record in a stack only if something reachable points at it. It then frees the dead heap
objects, and moves underused stacks into smaller blocks, correcting the links between frames and
from waiting queues.

Add it to your project with `stet add PATH_TO_THIS_FOLDER local/taskstacks`.

```stet
import local/taskstacks { Layout, Runtime }

fn main() {
  var runtime = Runtime.new()
  // One slot, and one record of two fields. The slot is live at safepoint 0, and dead at 1.
  serve = runtime.declare(Layout { slots: 1, records: [2], safepoints: [[0], []] })
  task = runtime.spawn()
  runtime.call(task, serve)

  request = runtime.record(task, 0)
  runtime.write(request, 0, :link(runtime.allocate(1000)))
  runtime.set_slot(task, 0, :link(request))
  Console.print("{runtime.collect().freed_objects}")  // 0, as the slot leads to the object.

  runtime.reach(task, 1)
  Console.print("{runtime.collect().freed_objects}")  // 1, as the record is dead.
}
```

demo/main.stet goes on to a stack that shrinks while its task waits. Build and run it with
`stet build demo/main.stet -o tmp/demo && tmp/demo`.

## Using it
A frame has *slots*, which are one-word variables, and *records*, which are variables that links can
point into. Each slot, and each field of a record or a heap object, holds a `Value`: a 64-bit number
or a link. Sizes are in words of 8 bytes.

| To | Call |
|-|-|
| Describe a function's frame | `declare(layout)` |
| Run tasks | `spawn()`, `call(task, function, arguments)`, `leave(task, value)`, `finish(task)` |
| Use the top frame | `slot(task, i)`, `set_slot(task, i, value)`, `record(task, i)` |
| Say which slots are live | `reach(task, safepoint)` |
| Use records and objects | `allocate(fields)`, `read(link, i)`, `write(link, i, value)`, `field(link, i)` |
| Sleep and wake | `open_queue()`, `wait(task, queue, value)`, `first_waiter(queue)`, `wake(task)`, `close_queue(queue)` |
| Lend memory out, as to a pending read | `lend(link)`, `lent_words(loan)`, `lent_link(loan)`, `give_back(loan)` |
| Collect, which only happens when you ask | `collect()` |
| Look inside | `usage()`, `stack_usage(task)`, `locate(link)` |

A call that breaks one of these rules fails with a `Refusal`, and changes nothing.
- **A `Link` that you hold goes stale** at the next collection. If it points into a stack, it also
  goes stale when that task calls or returns. Keep it in a live slot or a field, and read it again.
  To keep a global, lend a heap object and use `lent_link`.
- **A record is alive only while something reachable points at it,** even in the top frame. Reading
  a link from a slot or a record that a collection found dead fails with `:dead_link`.
- **A link to a stack stays with its task:** in the frame that it points at, in a newer frame, or in
  a queue where that task waits. Anything that has to live longer goes in the heap.
- **A sleeping task can't call or return.**
- **A stack that's lent out can't move,** so a call that needs a larger block is refused. The lent
  record's frame can't return, and its task can't finish.

Use a handle or a link only with the Runtime that it came from, since that isn't checked.

A stack starts at 64 words, and doubles as needed. A collection shrinks it if it's using less than a
quarter of its block, in one move, to a block that it fills at least a quarter of, or else to 64
words.

## Speed
test/full_size.stet checks and times these. The times are from one core of a shared x86-64 machine.

| Work | Time |
|-|-|
| 100,000 tasks each go 60 frames deep and then sleep | 200 to 500 ms |
| A collection, which takes their stacks from 390 MiB to 48 MiB | 75 ms |
| Another, with nothing to free or move | 16 ms |
| Collecting a stack of 1,000,000 linked frames | 21 ms |
| Collecting a tree of 4,000,000 scattered objects | 85 ms |

## What's proved, and what's tested
Proved, for all inputs:
- The size that's chosen for a stack in a collection is smaller exactly when the stack is using less
  than a quarter of its block, isn't lent out, and is over 64 words. A smaller block has room for the
  frames to double. Unless the stack is lent out, the chosen size is 64 words or at most four times
  its use.
- The size that's chosen for a growing stack fits it, and wouldn't be shrunk at that same depth.
- Correcting one link keeps its distance from the stack's base, and leaves alone a link to anywhere
  else, given that neither block runs past the end of the address space.
- The function that moves a stack is never called while that stack's count of loans is above zero.

The rest is only tested: that tracing keeps all that's reachable and nothing else, that a collection
uses the chosen size, that a move finds every link, that loans are counted correctly, and the
refusals. Beside the examples, random programs run on both the package and a plain model with no
addresses (tests/), and every slot, record, reachable object and queue is compared after each
collection. The package's own indexes and sums are checked at run time where they aren't proved.
