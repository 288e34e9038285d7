# Notes

## Rules that must always hold
1. Nothing that a task can still reach is freed or changed by a collection.
2. A dead slot or a dead record in a stack keeps nothing alive, so a collection frees every heap
   object that can't be reached.
3. Every link into a moved stack keeps its frame and offset, whether it's in a frame or in a waiting
   queue, and whether or not its task has run since the last collection. A number is never mistaken
   for a link.
4. A stack shrinks only when it's using less than a quarter of its size, and after a collection no
   stack is left like that, unless it's lent out or already the smallest size.
5. A stack that's lent out stays where it is, and its memory is neither given back nor reused.
6. No link ever leads to memory that has been freed or reused. A call that would need one is
   refused, and a refused call changes nothing.
7. After a collection, the memory held for stacks, free cells included, is at most one and a half
   times `stack_words`, plus 8,192 words for each stack that's lent out, plus 524,288 words.
8. A watch ends exactly when its object or record dies, and gives exactly one notice, unless it's
   cancelled first.
9. A watch keeps nothing alive.
10. A watch only ever leads to the field that was watched, and never to memory that was freed or
    reused.
11. A task can make any number of tail calls without its stack getting deeper.
12. A tail call changes nothing in the frames below the one that it replaces.
13. A collection that frees a few objects, or has nothing to do, stays quick however much the
    sleepers hold, and whatever there once was many of. It may look at each loan that's out.
14. On average, making an object takes no longer in a large heap than in a small one.

## Other rules
- A record that nothing points at is dead, even if its frame could still name it. A function that
  will use a record again has to keep a link to it in a live slot.
- SPEC.md's "well below its size" is less than a quarter.
- A task with a loan may run, but a call or a tail call that would have to move its stack is
  refused. It keeps its size while it sleeps, and `lend` doesn't shrink it.
- A tail call ends the watches on the old frame's records, as a return does, even if the new frame
  is of the same function.
- A sleeper with no frame has its tail call refused as `asleep`, as its return is.
- A stack that isn't lent out may move outside a collection.
- To give memory back, a collection may move any stack that isn't lent out, even a well-used one
  whose task stayed asleep. That changes no size, no order in a queue and no number in a `Report`.
- Using a handle or a link only with its own Runtime is the caller's job.
- A stack or a heap object can be up to 2^31 words, including headers. A record or an object has at
  least one field.
- A collection only kills the links in a dead slot or record. Its numbers stay, and writing to it
  makes it usable again.
- A Report's `dead_records` counts every dead record in every stack, even those found before.
- A link to any field keeps the whole record alive, but only reaches that field and the later ones.
- A queue is first in, first out. A task may wait in several, and waking or finishing it takes it
  out of all of them.
- A loan of just some fields, even none, keeps its whole record alive and pins its whole stack.
- `lent_words` is refused while the lent fields hold a link, even a dead one.
- Memory is given back by a collection, a span at a time. A span is 64 KiB or one larger cell, and
  is kept while anything in it is alive. Heap objects are never moved to empty one. If a program
  keeps refilling the heap's empty spans, a collection keeps as many as were just reused, and never
  more than the heap has in use.
- A heap page's free cells are only reused while they're more than one in 128 of its cells.
- `reserved_words` is the words really held for stacks and heap, free cells included, even when
  that's less than `stack_words`. `reserved_stack_words` is the stacks' part of it.
- The process needn't get smaller after every burst. The promise is the limit on
  `reserved_stack_words`, and the allocator decides what the system gets back. The package uses no
  foreign code.
- The tables of tasks, queues, loans and watches stay at their largest size, and reuse their
  entries. They aren't counted in `reserved_words`.
- A record that a collection has found dead can be watched anew.
- A watch pins nothing, wakes no task, and changes no `Report`, size, order in a queue or refusal.
- A collection with little to do stays quick however many watches there are. On average, a return, a
  tail call or a finish only pays for the watches that it ends, and the calls on watches take
  constant time.
