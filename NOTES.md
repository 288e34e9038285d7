# Notes

## Open questions
- **Is a record alive if its frame could still name it, but nothing points at it?** SPEC.md says
  that a record is scanned "only if something reachable points at it", so here it isn't. A function
  that will use a record again has to keep a link to it in a live slot.
- **How far is "well below its size"?** Here it's less than a quarter.
- **May a task run while its memory is lent out?** Here it may, but a call that would have to move
  its stack is refused, and so is returning from the frame that holds the lent record.
- **May a stack move outside a collection?** Here it may, unless it's lent out: it borrows a roomy
  block to run in, and is packed when it sleeps. Its size, which is all that a caller sees, still
  only shrinks in a collection.
- **Should a collection move well-used stacks too, to give memory back?** Here it doesn't, so one
  stack keeps its whole span. If 100,000 tasks sleep deep at once and a random 90% then come back,
  those end up small. The sizes fall from 390 MiB to 83 MiB, but 322 MiB is still reserved,
  and the process is no smaller. Compacting would mend that, but would move tasks that stayed asleep.
- **Should a task that sleeps with a loan from its stack end up small?** Here it doesn't, as SPEC.md
  rules out shrinking during a loan. 100,000 such tasks that once went 400 words deep hold 464 MiB,
  against 30 MiB with their buffers in the heap. `lend` could shrink the stack first, but more calls
  would then be refused as `:lent_out`.
- **Should a handle or a link from another Runtime be refused?** Here it's the caller's job, and a
  mistake can silently write to another object or finish another task. Checking needs each Runtime
  to have an identity, which `Runtime.new` would take from its caller or from a port.

## Rules that must always hold
1. Nothing that a task can still reach is freed or changed by a collection.
2. A dead slot or a dead record in a stack keeps nothing alive, so a collection frees every heap
   object that can't be reached.
3. Every link into a moved stack keeps its frame and offset, whether it's in a frame or in a waiting
   queue. A number is never mistaken for a link.
4. A stack shrinks only when it's using less than a quarter of its size, and after a collection no
   stack is left like that, unless it's lent out or already the smallest size.
5. A stack never moves while any of its memory is lent out.
6. No link ever leads to memory that has been freed or reused. A call that would need one is
   refused, and a refused call changes nothing.

## Other rules
- A stack or a heap object can be up to 2^31 words, including headers. A record or an object has at
  least one field.
- A collection only kills the links in a dead slot or record. Its numbers stay, and writing to it
  makes it usable again.
- A Report's `dead_records` counts every dead record in every stack, even those found before.
- A link to any field keeps the whole record alive, but only reaches that field and the later ones.
- A queue is first in, first out. A task may wait in several, and waking or finishing it takes it
  out of all of them.
- A loan of just some fields, even none, keeps its whole record alive and pins its whole stack.
- `lent_words` is refused while the lent fields hold a link, even a dead one.
- Memory is given back by a collection, a span at a time. A span is 64 KiB or one larger cell, and
  is kept while anything in it is alive. Nothing is moved just to empty one. If a program keeps
  refilling the heap's empty spans, a collection keeps as many as were just reused, and never more
  than the heap has in use.
- `reserved_words` counts the stacks at their full sizes, even where they're packed into less.
- The tables of tasks, queues and loans stay at their largest size, and reuse their entries.
