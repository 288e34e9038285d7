# Inside the package
taskstacks.stet has every public name, and core/ has the code behind it. `stet doc FILE --code`
prints a file without its proofs.

## How it works
**Stacks** are in core/tasks.stet, whose parts are in core/tasks/. A collection only traces the
tasks that have been touched since the last one, since the others would give the same result
(core/tracer.stet). Blocks of one length share a span of 8,192 words (core/blocks.stet). Compacting
keeps the spans that have a lent stack, and just enough others, and moves the stacks out of the
rest.

**The heap** is in core/heap.stet, and core/heap/ has its pages and its large objects. Each object
that survives a collection counts the links to it (core/counts.stet). The next one traces the new
objects, takes away the links that have gone, and looks for dead cycles where they led. Once that
has cost a good part of what tracing the whole heap would, it does that instead (core/budget.stet).
Either way, it frees every object that can't be reached. It then sweeps just the pages where
something was made or may have died.

**Watches** are in core/watches.stet. Each is listed under its object, or under its record, frame
and task. A collection looks up just the new objects, the freed ones and the dead records of the
stacks that it traced, unless it traced the whole heap.

**The proofs** have plain descriptions to compare the code with, in core/reachable.stet,
core/graph.stet and core/heap/contents.stet, and their lemmas are in core/proofs/. Keep those
descriptions and tests/model.tests apart from the code that they check, however alike they look.
`stet prove` saves its long searches in proofs/, which is committed.

## Where a test belongs
| Place | What goes there | What runs it |
|-|-|-|
| core/NAME.tests | Tests of the one module beside it | `stet test` |
| taskstacks.tests | Short examples of the public calls. It can see inside the Runtime, so it also has the functions that let other tests do so | `stet test` |
| tests/ | Tests of the whole package, with a file for each subject | `stet test` |
| test/ | Scripts, for what takes a built program, such as a full-size load. Stet fixes this folder's name | `stet test --scripts` |
| bench/ | Programs whose limits on time or memory only hold in an optimized build | A script in test/ of the same name |

Three files in tests/ have no tests of their own. helpers.stet has what the tests and programs
share, model.tests is the plain model, and world.tests generates the random programs that run on
both the model and the package.

A change has to pass `stet prove --thorough`, and then `stet test --thorough --scripts`.
