# Reviews

## 2027-01-09, of 742162b
I found one bug, in speed, and no wrong answer. Times are from optimized builds.

### Bug: freeing a few objects can cost as much as tracing all that the sleepers hold
One task sleeps with a long buffer of numbers. Another replaces a list of four objects, and there's
a collection, 10,000 times over.

```stet
var runtime = Runtime.new()
function = runtime.declare(Layout { slots: 1, safepoints: [[0]] })
(sleeper, task) = (runtime.spawn(), runtime.spawn())
runtime.call(sleeper, function, [:link(runtime.allocate(30_000_000))])
runtime.wait(sleeper, runtime.open_queue())
runtime.call(task, function)
runtime.collect()
for _ in 0..10_000 {
  var head = Value.number(0)
  for _ in 0..4 {
    node = runtime.allocate(1)
    runtime.write(node, 0, head)
    head = :link(node)
  }

  runtime.set_slot(task, 0, head)
  runtime.collect()
}
```

**It should take well under a second.** README.md says that most of a collection's work is for what
has changed, and that tasks that stayed asleep usually cost it nothing. This isn't among the
exceptions under "Speed": the sleeper never runs, and the buffer isn't lent and never loses a link.
"How it works" allows a trace of the whole heap if the work is getting long, but four objects
aren't that.

**It took over four minutes,** though the reports' total was right. Sleepers with deep stacks and no
objects do it too. There each frame has two slots and a record of six fields.

| What's asleep | Objects in the list | 10,000 rounds |
|-|-|-|
| One task, with an object of 30,000,000 fields | 4 | **252 s** |
| The same | 3 | 0.06 s |
| One task, with an object of one field | 4 | 0.06 s |
| 1,000 tasks, each 4,000 frames deep | 100 | **113 s** |
| The same | 50 | 0.06 s |

### For the owner to decide
README.md or NOTES.md names each of these gaps. I tried them, and each could hurt a user.
1. **Another Runtime's link isn't refused.** With one new object in each of two Runtimes, writing
   through the first's link in the second changed the second's object, with no warning.
2. **A record that's only named by its frame dies.** After `write(record(task, 0), 0, object)` and
   a collection, reading that field is refused as `dead_link`, though the frame is still running.
3. **A sleeper with a loan from its stack never gets small.** 100,000 that were once 40 frames deep,
   and are now one, hold 390 MiB. With loans from the heap they hold 13 MiB.
4. **A few objects can hold on to the whole heap.** Of 4,096,000 objects of seven fields, every
   1,024th survived. Those 250 KiB kept 250 MiB reserved.
5. **The process stays large after a second burst.** It was 140 MiB after the first and 469 MiB
   after the second, with 45 MiB reserved each time. NOTES.md already accepts this.
6. **A tail call can't pass on its own frame's record,** which is refused as `would_dangle`. A loop
   that does so has to use `call`, and gets deeper. This is NOTES.md's open question.

### Tried, with nothing wrong
- 21 million random steps against a new model of my own, with generated layouts and 1 to 80 tasks,
  half of the time among 40,000 idle ones. They mixed tail calls, links to inner fields, sleeping in
  several queues, raw writes through loans and refused calls, with a watch on every object and
  record. Values, positions, sizes, reports, which notices came and which calls were refused agreed.
- A tail call into a frame that makes the stack exactly 2^31 words, with a link and a watch at its
  last field, and then back to 64 words. One word more is refused.
- Negative and huge sizes and indexes in every call that takes one. All were refused.
- Both of README.md's examples from another project, and the demo.

### What's called proved
These five slips, made together in a scratch copy, left all 341 claims proved. README.md didn't
plainly leave them to tests, so the next commit has it say so.
- `reach` notes the wrong safepoint.
- A collection leaves out one task's roots.
- `record` gives a link that doesn't go stale when its task calls or returns.
- `stack_usage` reports twice the size.
- `wake` is refused as `lent_out` with no loan out.

## 2027-01-09, a second review, of 6332f15
The code is the same as above, so that bug is still there. I found one more, also in speed, and no
wrong answer. Times are from optimized builds, and vary by up to half.

### Bug: a few scattered deaths in a large heap make `allocate` hundreds of times slower
A sleeper holds a table of 10,000,000 small objects, and one in 4,000 of them is dropped, once.
Then there are 10,000 rounds of making 2,500 short-lived objects and collecting.

```stet
var runtime = Runtime.new()
function = runtime.declare(Layout { slots: 1, safepoints: [[0]] })
(sleeper, entries) = (runtime.spawn(), runtime.allocate(10_000_000))
runtime.call(sleeper, function, [:link(entries)])
runtime.wait(sleeper, runtime.open_queue())
for i in 0..10_000_000 { runtime.write(entries, i, :link(runtime.allocate(1))) }
for i in 0..10_000_000 by 4000 { runtime.write(entries, i, :number(0)) }
runtime.collect()
for _ in 0..10_000 {
  for _ in 0..2500 { _ = runtime.allocate(1) }
  runtime.collect()
}
```

**The rounds should take about a second at most,** as they do if nothing was dropped. They never
use the table. tests/costs.tests gives the rule: on average, a call's time depends on the words that
it's asked to use, and not on how large anything around them is. Neither README.md nor NOTES.md
makes an exception for `allocate`, and a long-lived table that loses a few entries is ordinary.

**The program took 79 s** on a quiet machine, and longer in the runs below, which shared it. The
reports' total was right. Nearly all the time was in `allocate`, at 4 us a call in place of 11 ns,
and that didn't wear off as the rounds went on.

| Entries dropped | In `allocate` | In `collect` |
|-|-|-|
| None | 0.3 s | 0.2 s |
| One in 100 | 3 s | 0.4 s |
| One in 1,000 | **36 s** | 0.7 s |
| One in 4,000 | **108 s** | 0.8 s |

### For the owner to decide
README.md or NOTES.md touches on each of these, but doesn't say what it can cost.
1. **Looking for dead cycles can cost a whole trace, though nothing has died.** "How it works"
   allows that, but a reader of "most of a collection's work is for what has changed" wouldn't
   expect these two.
   - A list of 1,000,000 objects is held by a slot. Putting one more at its front and collecting,
     10,000 times, took **183 s**.
   - A sleeper holds a one-field object, which links to a buffer of 30,000,000 numbers. Another task
     takes a link to the small object and lets go of it, by turns. 10,000 collections took
     **121 s**, and 0.05 s with a buffer of one field. "Speed" only warns of the object that lost
     the link.
2. **A collection with nothing to do can stay slower after a burst.** It took 2.4 ms after 1,000,000
   loans had all been given back, and 1.3 ms after 29 in 30 of 1,000,000 sleepers had finished. With
   all of them still asleep it took 14 us. 100,000 sleepers with 16 KiB buffers cost it 1 ms.
3. **A stack that's lent out at every collection costs time too,** as it keeps its size. One that
   was once 1,000,000 frames deep is now one. In each round it sleeps, a new task calls and
   finishes, and it lends its record over a collection. 10,000 rounds took 18 s, and under 0.1 s if
   it was never deep.

### Tried, with nothing wrong
- 329 million random steps and 26,000 collections against a new model of my own, built to reach
  compacting, which the first review only read. Bursts of 4,000 or 12,000 tasks mostly finished or
  unwound, among loans, raw writes, tail calls and sleepers in several queues. Objects had 1 to
  135,000 fields, with links to inner ones, and every object and record was watched. Values,
  positions, sizes, reports, queues, the order of notices and the limit on memory all agreed. A copy
  that counted them showed 253 compactions and 820 whole traces in a third of those runs.
- A few of those runs in a development build, and in a release of another project that adds this
  one.
- The largest heap object, of 2^31 - 1 fields, with a link, a watch and a loan at its last field.
- A copy of a Runtime with a loan out, which shared nothing with the original.
- One task waiting in 100,000 queues, and a `Task` as a map's key.
