# Notes

## Rules that must always hold
1. Nothing that a task can still reach is freed or changed by a collection.
2. A dead slot or a dead record in a stack keeps nothing alive, so a collection frees every heap
   object that can't be reached.
3. Every link into a moved stack keeps its frame and offset, whether it's in a frame or in a waiting
   queue, and whether or not its task has run since the last collection. A number is never mistaken
   for a link.
4. A stack shrinks only when it's using less than a quarter of its size, and after a collection no
   stack is left like that, unless it's lent out or already the smallest size.
5. A stack that's lent out stays where it is, and its memory is neither given back nor reused.
6. No link or watch ever leads to memory that has been freed or reused, and a watch only leads to
   the field that was watched. A call that would break this is refused, and a refused call changes
   nothing.
7. After a collection, the memory held for stacks, free cells included, is at most one and a half
   times `stack_words`, plus 8,192 words for each stack that's lent out, plus 524,288 words.
8. A watch ends exactly when its object or record dies, and gives exactly one notice, unless it's
   cancelled first.
9. A watch keeps nothing alive, pins nothing and wakes no task. It changes no `Report`, size, order
   in a queue or refusal.
10. A task can make any number of tail calls without its stack getting deeper, and they change
    nothing in the frames below the one that they replace.
11. A collection that frees a few objects, or has little to do, stays quick however much the
    sleepers hold, however many watches there are, and whatever there once was many of. It may look
    at each loan that's out.
12. On average, making an object takes no longer in a large heap than in a small one.

## Other rules
README.md and its pages in docs/ give the rest.
- A stack or a heap object can be up to 2^31 words, including headers. A record or an object has at
  least one field.
- A link to any field keeps the whole record alive, but only reaches that field and the later ones.
- A collection only kills the links in a dead slot or record. Its numbers stay, writing to it makes
  it usable again, and a dead record can be watched anew.
- A Report's `dead_records` counts every dead record in every stack, even those found before.
- A queue is first in, first out. A task may wait in several, and waking or finishing it takes it
  out of all of them.
- A sleeper with no frame has its return or its tail call refused as `asleep`, and not `no_frame`.
- A loan of just some fields, even none, keeps its whole record alive and pins its whole stack.
- `lent_words` is refused while the lent fields hold a link, even a dead one.
- Memory is given back by a collection, a span or a page at a time. Each is 64 KiB, or holds one
  large stack or object, and is kept while anything in it is alive. If a program keeps refilling the
  heap's empty pages, a collection keeps as many as were just reused, and never more than the heap
  has in use.
- A heap page's free cells are only reused while they're more than one in 128 of its cells.
- The tables of tasks, queues, loans and watches stay at their largest size, and reuse their
  entries. They aren't counted in `reserved_words`.
- On average, a return, a tail call or a finish only pays for the watches that it ends, and the
  calls on watches take constant time.
- The package uses no foreign code, even to give memory back to the system.
