type Step = allocate(u8) | release(u8) | release_empty_spans

test "blocks never overlap, and all their memory is given back in the end" (steps: List<Step>) {
  var memory = Memory.new(), blocks = Blocks.new(), held = List<(Address, Int)>()
  for step in steps {
    match step {
      :allocate(pick) => {
        size = 64 << (Int(pick) % 9)
        block = blocks.allocate(edit memory, size)
        expect held.all(((other, words)) => block.plus(size) <= other or other.plus(words) <= block)
        held.push((block, size))
      }
      :release(pick) => if not held.is_empty() {
        blocks.release(edit memory, held.swap_remove(Int(pick) % held.size).0)
      }
      :release_empty_spans => blocks.release_empty_spans(edit memory)
    }

    expect blocks.words == held.sum(((_, words)) => words)
    for (block, words) in held {
      expect block.offset() + words <= memory.spans[block.span()].words.size
    }
  }

  for (block, _) in held { blocks.release(edit memory, block) }
  blocks.release_empty_spans(edit memory)
  expect memory.reserved_words == 0
}
