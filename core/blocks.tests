type Step = allocate(u8) | release(u8) | release_empty_spans

test "the roomiest block that's free is offered again, until the spans are given back" {
  var blocks = Blocks.new()
  expect blocks.roomy_block_words(64) == page_words
  (large, larger) = (blocks.allocate(2 * page_words), blocks.allocate(4 * page_words))
  for block in each([large, larger], [larger, large]) { blocks.release(block) }
  expect blocks.roomy_block_words(8 * page_words) == 8 * page_words
  expect blocks.allocate(blocks.roomy_block_words(64)) == larger

  blocks.release(larger)
  blocks.release_empty_spans()
  expect blocks.roomy_block_words(64) == page_words and blocks.reserved_words == 0
}

test "a block that's released is used again, and so is the number of a span that's given back" {
  var blocks = Blocks.new()
  (first, second) = (blocks.allocate(64), blocks.allocate(64))
  blocks.release(first)
  expect blocks.allocate(64) == first

  for block in [first, second] { blocks.release(block) }
  blocks.release_empty_spans()
  expect blocks.allocate(128).span == first.span
}

test "a span that's given back among many free blocks hands out no more of its own" {
  var blocks = Blocks.new()
  block_words = page_words / 4
  quarters = List.filled_by(40, _ => blocks.allocate(block_words))
  var held = List<Block>()
  for index, block in quarters {
    if index % 4 == 0 and index != 36 { held.push(block) } else { blocks.release(block) }
  }

  blocks.release_empty_spans()
  expect blocks.reserved_words == 9 * page_words
    and blocks.classes[class_of(block_words)].retired == [10]

  // A new span of another length mustn't take its number, and so its blocks.
  held.push(blocks.allocate(page_words))
  for _ in 0..27 {
    block = blocks.allocate(block_words)
    expect block.span < 10 and held.all(other => are_apart(block, other))
    held.push(block)
  }

  expect blocks.reserved_words == 10 * page_words
}

test "pinned spans stay open, and so do just enough of the first others to hold every block" {
  (pinned, closed): (List<Int>, List<Int>) =
    each(([], [3, 4, 5]), ([5], [2, 3, 4]), ([2, 4, 5], [1, 3]))
  var blocks = Blocks.new()
  block_words = page_words / 4
  quarters = List.filled_by(20, _ => blocks.allocate(block_words))
  for index, block in quarters {
    if index % 4 != 0 { blocks.release(block) }
  }

  blocks.close_surplus_spans(IndexSet.of(pinned))
  expect blocks.closed.members() == closed
  for number in closed {
    blocks.release(quarters[4 * (number - 1)])
    expect not closed.has(blocks.allocate(block_words).span)
  }

  blocks.release_empty_spans()
  expect blocks.reserved_words == (5 - closed.size) * page_words
    and blocks.closed.members().is_empty()
}

pub fn are_apart(a: Block, b: Block) -> Bool {
  a.span != b.span or a.end <= b.start or b.end <= a.start
}

test "blocks never overlap, and all their memory is given back in the end" (steps: List<Step>) {
  var blocks = Blocks.new(), held = List<Block>()
  for step in steps {
    match step {
      :allocate(pick) => {
        block_words = classes.words_of(Int(pick) % 60)
        block = blocks.allocate(block_words)
        expect block.words() == block_words and held.all(other => are_apart(block, other))
        held.push(block)
      }
      :release(pick) => if not held.is_empty() {
        blocks.release(held.swap_remove(Int(pick) % held.size))
      }
      :release_empty_spans => blocks.release_empty_spans()
    }

    expect blocks.reserved_words >= held.sum(block => block.words())
    for block in held { expect block.end <= blocks.spans[block.span].words.size }
  }

  for block in held { blocks.release(block) }
  blocks.release_empty_spans()
  expect blocks.reserved_words == 0 and blocks.spans.all(span => span.words.is_empty())
}
