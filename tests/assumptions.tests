// The claims on a move and a trace are for stacks that are well formed. No proof says that the
// Runtime keeps them so, and this checks it as random programs run.

import ../core/blocks { Block, Span }
import ../core/layouts { Layouts }
import ../core/reachable { Snapshot }
import ../core/stack { Pointer, Stack }
import ../core/tags
import ../taskstacks { insides }
import ./against_model { World }

fn expect_well_formed(span: Span, known: Layouts, frames: Stack) {
  tested claim Snapshot.of(span, known, frames).is_well_formed(known, frames)

  expect frames.block.start <= frames.top <= frames.block.end <= span.words.size
  for at in frames.block.start..frames.top {
    link = Pointer(span.words[at])
    if span.tags[at] == tags.stack_link {
      expect frames.block.start < link.at() < link.end() < frames.top
    }
  }
}

fn are_apart(a: Block, b: Block) -> Bool {
  a.span != b.span or a.end <= b.start or b.end <= a.start
}

test "random programs keep each stack well formed, in a block of its own" (seed: u32) {
  set_time_limit(120s)
  var world = World.new(seed, 4)
  for _ in 0..20 {
    for _ in 0..10 { world.step() }
    inside = insides(world.runtime)

    // A task that finishes is replaced at once, so it leaves no index vacant.
    stacks = List.filled_by(world.tasks.size, index => inside.tasks.stack_at(index))
    for index, frames in stacks {
      expect stacks[..index].all(other => are_apart(other.block, frames.block))
      expect_well_formed(inside.tasks.span_of(frames), inside.layouts, frames)
    }
  }
}
