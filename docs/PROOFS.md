# What's proved, in detail
[README.md](../README.md) has the short version. This page says just what each proof covers, and
where it stops.

Each proof is for all inputs, and for the calls that return or are refused. The package's own
indexes and sums are checked at run time where they aren't proved.

## Proved of the Runtime, whatever calls came before

### Sizes
- Only a collection shrinks a stack's size. It does so exactly if the stack is using less than a
  quarter of it, isn't lent out, and is over 64 words. It leaves room for the frames to double.
- A size that grows holds the frames, and is less than twice what they use.
- A stack only moves to a smaller block if it's using less than a quarter of the old one, or to give
  back room that's beyond its size.

### Idle tasks
- After a collection, each stack that isn't lent out has a size of 64 words or at most four times
  its use, and is in a block no larger than its size.
- If it's also asleep and uses up to 256 words, its block is at most four times its use.

### The limit on the stacks' memory
- The limit is checked at every collection, which would panic rather than return over it. What's
  proved is that the check is README.md's limit, with the true number of lent stacks.

*Only tested:* that compacting always gets under the limit.

### Loans
- While a loan from a stack is out, no call moves that stack or finishes its task.
- The frame that the loan was noted in can't return or be replaced.
- `call`, `tail_call`, `leave` and `finish` are only refused as `:lent_out` while their task has a
  loan out.

*Only tested:* that the right frame is noted, that the lent record is kept alive, and that the
stack's block isn't freed or reused.

### Tail calls
- The new frame starts where the old one did, so tail calls don't pile up frames.
- The size only changes if the new frame doesn't fit, and no argument links into the old one.
- If the stack stays in its block, the frames below are unchanged, and so is the caller to return
  to. A stack may also move, even with no change of size, and then only the move is proved (see
  below).

*Only tested:* what the new frame holds, and that a good tail call is accepted.

### Stale links
- A collection makes every fresh link stale. A call, a tail call, a return or a finish does that to
  the links into its own task's stack.
- A stale link stays stale, and every call refuses it.

*Only tested:* that each link you're given starts out fresh, is accepted until it should go stale,
and reaches the right word.

### Watches
- Only a return, a tail call, a finish or a collection ends a watch, and a finish ends just those on
  its task's records.
- A watch that has ended has one notice, with its number, until that's taken or cancelled. It's then
  released for good, and no other watch changes.
- A call puts its notices after the waiting ones, in the order that their watches were made, and
  `take_notice` gives the first.
- Until a watch ends, `watched_link` gives the object or the task, and the offset, that was watched.
- The calls on watches change no object, loan or queue, and move, resize and wake no task.

*Only tested:* that the watched memory hasn't been reused, that `watch` changes no slot or record,
and that watches change nothing that a later collection frees or reports.

### Refusals
- A refused call changes no task, stack, queue, loan, watch, object or link, apart from the last
  case below.

*Only tested:* that it changes nothing that a later collection frees or reports, and that a `write`
that's refused as `:would_dangle` within one stack changes no slot or record.

## Proved one step at a time
Each of these proofs supposes that the rest of the package has kept its data in order. What it
supposes is only tested. So is that `collect` takes each step for every task that needs it, and
passes the results on.

That's why three rules aren't proved from end to end: that a dead record keeps nothing alive, that
nothing reachable is freed, and that a watch ends exactly when its object or record dies.

### Moving a stack, to resize or to compact it
- Each link into it keeps its frame and offset, in the frames and in its task's places in the
  queues. Every other word of the stack is copied unchanged.
- No word outside the new block changes, and nor does another task's place.

*It supposes* that the new block overlaps no other stack, that a task only holds links to its own
stack, and that nothing else holds any.

### Tracing a stack (core/reachable.stet)
- It kills each link in a dead slot or an unreachable record, and changes no other slot or field.
- It lists just the unreachable records as dead. Cycles of records count as unreachable.
- A safepoint's live slots are the ones that were declared.

*It supposes* that the frames are well formed, and that each is at the safepoint that it last
reached. Each link has to lead to a record in its own frame or an older one. The records that queues
and loans point at have to have been marked first, and no others.

### Listing the roots
- A task's roots are just the links to the heap that are left in its stack and its queues.
- A trace of the whole heap gets those of every task.

*It supposes* that each link is listed as often as it's held, that a task that hasn't been used
since the last collection needn't be traced again, and that the lent objects are added.

### Collecting the heap (core/graph.stet)
- It keeps just the reachable objects, so dead cycles go too. Their fields are unchanged, and their
  counts are exact. That holds for updating the counts, and for tracing the whole heap.
- An update that gives up has freed nothing reachable.

*It supposes* that objects don't overlap, that each link leads to one, and that the counts have been
told of each link that has come or gone. An old object that was given a link must no longer be
flagged as having none. Afterward, only the cells that weren't kept may be reused.

### Ending watches in a return or a tail call
- It ends just those in the top frame.

*It supposes* that each watch was noted in its record's frame, and that the task's note of how high
its watches go is right.

### Ending watches in a collection
- It ends just those on the records that it's told are dead, and on the objects that weren't kept.

*It supposes* that it's told of each dead record that's watched. Each freed object that's watched
has to be listed as new or as freed, unless the whole heap was traced.

## Not proved at all
These are only tested:
- the allocators
- reading and writing
- the order of a queue
- the numbers that `collect`, `usage` and `stack_usage` report
- when the other refusals happen
- all that's said of speed

## How the rest is tested
- **Against a model.** Random programs run on both the package and a plain model with no addresses
  (tests/against_model.tests). They have 3 busy tasks, 70 that are mostly idle, 120 that get
  compacted, or frames of 1 to 8,194 words. Every slot, record, reachable object, queue, watch and
  notice is compared after each collection, and which watches have ended after each step.
- **Against itself.** Other random programs run with and without refused calls, or watches, and have
  to give the same links and use the same memory.
- **What the proofs suppose.** tests/assumptions.tests checks that random programs keep their stacks
  well formed and apart, and their counts informed, by the definitions that the proofs use.
- **The heap.** Its counts are compared with a full trace of random graphs.
- **Many tasks.** Examples with 150 tasks check roots, stale links and the memory that's given back.
- **Memory.** tests/memory_limit.tests checks the limit after random bursts, tests/bursts.tests does
  so for 100,000 tasks, and test/process_size.sh checks the process's real size.
- **Speed.** tests/costs.tests checks that a small job stays quick in a Runtime where everything is
  large. It does the same for collections with little to do, whatever the sleepers hold, and for
  allocating, wherever objects have died. test/small_jobs.sh puts limits on the real times.
