// Allocates the blocks that stacks live in. Their sizes are powers of two, and small ones share a
// span.

import ./memory { Address, Memory, span_words }
import ./sizing { BlockWords }

pub type Blocks {
  free: List<List<Address>> = List.filled(32, []),  // The index is the size's logarithm.
  pub readonly words: Int = 0,                      // The total size of the blocks in use.
}

pub fn Blocks.new() -> Blocks { Blocks {} }

// The block may still hold its last owner's words and flags.
pub fn Blocks.allocate(edit self, edit memory: Memory, size: BlockWords) -> Address {
  require size.is_power_of_two()

  edit free = @free[u64(size).trailing_zeros()]
  block = free.pop() else {
    number = memory.add_span(max(size, span_words), size)
    for cell in reverse 1..span_words / size { free.push(Address.new(number, cell * size)) }
    Address.new(number, 0)
  }

  memory.spans[block.span()].cells_in_use += 1
  @words += size
  block
}

// An empty span is kept until `release_empty_spans`, since the next deep call often needs it.
pub fn Blocks.release(edit self, edit memory: Memory, block: Address) {
  edit span = memory.spans[block.span()]
  span.cells_in_use -= 1
  @words -= span.cell_words
  @free[u64(span.cell_words).trailing_zeros()].push(block)
}

pub fn Blocks.release_empty_spans(edit self, edit memory: Memory) {
  for edit free in @free {
    free.retain(block => {
      is_empty = memory.spans[block.span()].cells_in_use == 0

      // All of an empty span's blocks are in the list, so this releases it exactly once.
      if is_empty and block.offset() == 0 { memory.release_span(block.span()) }
      not is_empty
    })
  }
}
