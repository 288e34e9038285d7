# Speed
The package is tuned for test/server_load.stet. It has 100,000 sleeping tasks, and in each of 50
rounds it wakes 10,000 of them to go tens of frames deep, and then collects. It takes about 2 s and
104 MiB, of which each collection is about 3 ms.

test/full_size.stet checks and times other work. All the times are medians from one core of a shared
x86-64 machine, whose speed varies by up to half.

| Work | Time |
|-|-|
| 100,000 tasks each go 60 frames deep and then sleep | 124 ms |
| A collection, which takes their sizes from 390 MiB to 48 MiB | 11 ms |
| Another, with nothing to free or move | Under 1 ms |
| Collecting a stack of 1,000,000 linked frames | 15 ms |
| Collecting a new tree of 4,000,000 scattered objects | 164 ms |
| Collecting a ring of 2,000,000 objects that has lost a link | 500 ms |
| Freeing that ring | 11 ms |
| A call and a return, for a different task each time | 46 ns |
| The same, with a wake and a sleep | 69 ns |
| A tail call in one task, which is 2 or 1,000,000 frames deep | 13 ns |
| A return and a call there | 14 ns |
| A write and a read in an object of 2,048 fields or more | 19 ns |
| A whole Runtime, with one task and one object | 7 us |
| A collection that ends one of 200,000 watches | Under 1 us |
| Making and watching 1,000,000 objects | 250 ms |
| The collection that ends those watches | 180 ms |

It's fastest when you make many calls for one task before you turn to another. To fill a long
buffer a piece at a time, lend just that piece, since `lent_words` looks at every lent field.

## Small jobs stay quick beside large things
bench/small_jobs.stet checks and times these, with a collection in each round.

| A round | Beside | Time |
|-|-|-|
| Replacing a list or a ring of 4 objects | A sleeper's buffer of 30,000,000 fields | 1 us |
| Replacing one of 100 | 1,000 sleepers that are 4,000 frames deep | 6 us |
| Making 2,500 short-lived objects | 10,000,000 objects, of which one in 4,000 has died | 8 us |
| Adding to the front of a list that a slot holds | The 1,000,000 objects behind it | Under 1 us |
| Taking a link to a buffer of numbers, or letting go | Its 30,000,000 fields | Under 1 us |
| Nothing | What's left of 1,000,000 loans or sleepers, or 100,000 buffers | Under 1 us |

- Freeing objects costs about the same whatever other tasks hold, and less if little else is alive.
- On average, `allocate` takes no longer in a large heap. Reusing free cells that are far apart does
  miss the cache, which can take it from 5 ns to about 100 ns.
- If a task has run since the last collection and still holds an old object, directly or through
  new objects alone, that costs nothing for what lies behind the old one.
- An object that has never held a link isn't searched for links after its first collection, however
  long it is.

## What can be slow
[README.md](../README.md) gives the two things that can be slow though little has changed: looking
for dead cycles, and lending a stack again. The last two points above are the exceptions to the
first of those.

Looking at each loan that's out takes a collection about 3 ms for 100,000 lent objects.

A collection that compacts visits every task, and may copy most of the stacks. That took 180 ms when
a third of 1,000,000 tasks were left, 40 frames deep. It leaves the stacks well under their limit,
so it's rare.
