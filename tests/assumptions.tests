// The claims on a move and a trace are for stacks that are well formed, and those on the heap are
// for counts that have been told of every change. No proof says that the Runtime keeps them so, and
// this checks it as random programs run.

import ../core/blocks { Span, are_apart }
import ../core/graph { Graph, Object }
import ../core/heap { Cell }
import ../core/layouts { Layouts }
import ../core/reachable { Snapshot }
import ../core/stack { Pointer, Stack }
import ../core/tags
import ../taskstacks { Uncounted, insides, uncounted }
import ./world { World }

fn expect_well_formed(span: Span, known: Layouts, frames: Stack) {
  tested claim Snapshot.of(span, known, frames).is_well_formed(known, frames)

  expect frames.block.start <= frames.top <= frames.block.end <= span.words.size
  for at in frames.block.start..frames.top {
    link = Pointer(span.words[at])
    if span.tags[at] == tags.stack_link {
      expect frames.block.start < link.at() < link.end() < frames.top
    }
  }
}

test "random programs keep each stack well formed, in a block of its own" (seed: u32) {
  set_time_limit(120s)
  var world = World.new(seed, 4)
  for _ in 0..20 {
    for _ in 0..10 { world.step() }
    inside = insides(world.runtime)

    // A task that finishes is replaced at once, so it leaves no index vacant.
    stacks = List.filled_by(world.tasks.size, index => inside.tasks.stack_at(index))
    for index, frames in stacks {
      expect stacks[..index].all(other => are_apart(other.block, frames.block))
      expect_well_formed(inside.tasks.span_of(frames), inside.layouts, frames)
    }
  }
}

test "the words that random programs are said to hold are those that are there" (seed: u32) {
  set_time_limit(120s)
  var world = World.new(seed, 4)
  for _ in 0..20 {
    for _ in 0..10 { world.step() }
    inside = insides(world.runtime)
    in_spans = inside.tasks.span.words.size + inside.tasks.blocks.spans.sum(span => span.words.size)
    expect world.runtime.usage().reserved_stack_words == in_spans
    expect world.runtime.usage().reserved_words == in_spans + heap.words_in(inside.objects)
  }
}

spec fn graph_of(found: Uncounted, cells: [Cell], indexes: Map<heap.Pointer, Int>) -> Graph {
  Graph {
    objects: cells.map(cell => Object { cell, fields: found.objects.contents(cell).fields }),
    indexes: SpecMap.of(indexes),
    outside: found.outside,
    roots: found.roots,
  }
}

// This is `Counts.is_ready`, but for the part that a test can't work out. That says that each
// object can be reached, and it's how these were found.
fn expect_ready(found: Uncounted, cells: [Cell], indexes: Map<heap.Pointer, Int>) {
  spec described = graph_of(found, cells, indexes)
  spec added = found.counts.gained(found.objects) + found.roots
  tested claim described.has_roots_outside()
  tested claim described.is_counting(found.objects, added, found.counts.dropped)
  tested claim every node in described.nodes(found.objects) {
    not node.is_on_trial and not node.is_confirmed
  }

  expect cells.size <= found.objects.total().objects
}

test "random programs tell the counts of every change" {
  set_max_claim_steps(500_000_000)
  set_time_limit(120s)
  var world = World.new(u32(each(0..40)), 4)
  for _ in 0..3 {
    for _ in 0..50 { world.step() }
    found = uncounted(world.runtime)
    var pending = found.outside + found.counts.dropped
    var cells = List<Cell>(), indexes = Map<heap.Pointer, Int>()
    while pending.pop() is some(link) {
      cell = found.objects.cell_of(link)
      indexes[link] = cells.find(cell) else cells.size
      if not cells.has(cell) {
        cells.push(cell)
        found.objects.push_links(cell, edit pending)
      }
    }

    expect_ready(found, cells, indexes)
  }
}
