# Using the package
[README.md](../README.md) has an example, and the rules that a call can be refused for breaking.

## The calls
Each slot, and each field of a record or a heap object, holds a `Value`, which is a 64-bit number or
a link. Sizes are in words of 8 bytes.

| To | Call |
|-|-|
| Describe a function's frame | `declare(layout)` |
| Run tasks | `spawn()`, `call(task, function, arguments)`, `tail_call(task, function, arguments)`, `leave(task, value)`, `finish(task)` |
| Use the top frame | `slot(task, i)`, `set_slot(task, i, value)`, `record(task, i)` |
| Say which slots are live | `reach(task, safepoint)` |
| Use records and objects | `allocate(fields)`, `read(link, i)`, `write(link, i, value)`, `field(link, i)` |
| Sleep and wake | `open_queue()`, `wait(task, queue, value)`, `first_waiter(queue)`, `wake(task)`, `close_queue(queue)` |
| Lend memory out, as to a pending read | `lend(link)` or `lend(link, fields)`, `lent_words(loan)`, `lent_link(loan)`, `give_back(loan)` |
| Be told when an object or a record dies | `watch(link, number)`, `watched_link(watch)`, `take_notice()`, `unwatch(watch)` |
| Collect, which only happens when you ask | `collect()` |
| Look inside | `usage()`, `stack_usage(task)`, `locate(link)` |

## Tail calls
After a `tail_call`, the new frame has the old one's number and returns to the old one's caller, so
a task can loop that way forever. It starts like any other frame, and the stack only grows if it
doesn't fit in the old one's place.

## Sizes and blocks
A stack's *size* starts at 64 words, and doubles as needed. A collection shrinks it if it's using
less than a quarter of that, in one step, to a size that it fills at least a quarter of, or else to
64 words. The size is what `usage` and `stack_usage` report, and how deep a stack can go while it's
lent out.

The *block* is the memory that a stack is really in, and is often smaller than its size. A stack
that outgrows its block borrows a roomy one, which the tasks take turns with, and a shallow stack is
packed when its task sleeps. Those moves correct links as a collection's do, and no `Link` goes
stale because of them. A stack that's lent out holds its full size, even while it sleeps, and can't
shrink.

## Memory
In `usage()`, `reserved_words` is the words that are really held for stacks and heap, free cells
included, and `reserved_stack_words` is the stacks' part of it. Packing can make those less than
`stack_words`, which is the total of the sizes. Each word also has a byte that says what it holds.

If a collection would leave `reserved_stack_words` over README.md's limit, it *compacts* the stacks:
it moves them together, and gives back the rest. It may move any stack that isn't lent out, even if
it's well used and its task stayed asleep. That changes no size, no order in a queue and no
`Report`.

In bench/process_size.stet, 100,000 tasks sleep 40 frames deep, and nine in ten then return to their
first frame. One collection, of about 10 ms, takes **the process from 459 MiB to 109 MiB**, and the
reserved words to 45 MiB.

The process needn't get smaller, though. On Linux, it did after a burst that took it to a new peak,
if over half of its memory was then freed. It didn't after a second burst of the same size, and a
development build never does.

## Watches
A *watch* tells you when a heap object or a stack record dies, so that you can release whatever you
tied to it. This closes a file that a script has forgotten:

```stet
import io
import local/taskstacks { Layout, Runtime }

fn main() {
  var runtime = Runtime.new(), files = Map<u64, io.File>()
  task = runtime.spawn()
  runtime.call(task, runtime.declare(Layout { slots: 1, safepoints: [[0]] }))

  // The script opens a file, and gets an object that stands for it.
  files[7] = io.open("README.md")
  object = runtime.allocate(1)
  runtime.set_slot(task, 0, :link(object))
  runtime.watch(object, 7)

  // It drops the object. Had it closed the file, you'd have called `unwatch`.
  runtime.set_slot(task, 0, :number(0))
  runtime.collect()
  while runtime.take_notice() is some(notice) {
    file = files.swap_remove(notice.number) else panic("each watch has a file")
    file.close()
    Console.print("closed file {notice.number}")
  }
}
```

- **A watch on an object ends** in the collection that frees it. **One on a record ends** in the
  first later collection that finds it dead, or when its frame returns, a tail call replaces that
  frame or its task finishes. It then stays ended, even if the frame uses the record again, or the
  new frame is of the same function.
- **It keeps nothing alive and pins nothing.** Until it ends, `watched_link` gives a fresh link to
  the field that was watched, which you can store like any other. After that, it gives none.
- **Each watch that ends gives one notice,** which waits until you take it. Notices come in the
  order that their watches ended, and those that ended in one call in the order that they were made.
- **Taking its notice or calling `unwatch` releases a watch,** which is then refused as
  `:no_such_watch`. A cancelled watch gives no notice, even if one was waiting. `usage().watches`
  counts those that aren't released.

A watch takes about 200 bytes, which are reused once it's released, and aren't in `reserved_words`.
