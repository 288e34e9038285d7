// Allocates the blocks that stacks live in. Their sizes are powers of two. Small ones share a span,
// and each span can be given back separately.

import ./classes { page_words }
import ./sizing { BlockWords }
import ./tags { Tag, Word }

pub data Span { words: List<u64> = [], tags: List<Tag> = [], blocks_in_use: Int = 0 }
  where tags.size == words.size

pub inline fn Span.load(self, at: Int) -> Word { Word { bits: @words[at], tag: @tags[at] } }

pub inline fn Span.store(edit self, at: Int, word: Word) {
  @words[at] = word.bits
  @tags[at] = word.tag
}

// `start` and `end` are offsets in the span with that number.
pub data Block { span: u32 = 0, start: u32 = 0, end: u32 = 0 }

pub fn Block.words(self) -> Int { Int(@end) - @start }

pub type Blocks {
  pub spans: List<Span> = [],
  released: List<Int> = [],                       // The numbers of spans that have been given back.
  free: List<List<Block>> = List.filled(32, []),  // The index is the size's logarithm.
  pub readonly words: Int = 0,                    // The total size of the blocks in use.
  pub readonly reserved_words: Int = 0,
}

pub fn Blocks.new() -> Blocks { Blocks {} }

// The block may still hold its last owner's words and tags.
pub fn Blocks.allocate(edit self, size: BlockWords) -> Block {
  require size.is_power_of_two()

  block = @free[u64(size).trailing_zeros()].pop() else @add_span(size)
  @spans[block.span].blocks_in_use += 1
  @words += size
  block
}

// Cuts a new span into blocks of this size, and returns the first. The rest are free.
fn Blocks.add_span(edit self, size: BlockWords) -> Block {
  words = max(size, page_words)
  number = @released.pop() else @spans.size
  @spans.grow_to(number + 1, Span {})
  @spans[number] = Span { words: List.filled(words, 0), tags: List.filled(words, 0) }
  @reserved_words += words
  for index in reverse 1..words / size {
    block = Block { span: u32(number), start: u32(index * size), end: u32((index + 1) * size) }
    @free[u64(size).trailing_zeros()].push(block)
  }

  Block { span: u32(number), start: 0, end: u32(size) }
}

// An empty span is kept until `release_empty_spans`, since the next deep call often needs it.
pub fn Blocks.release(edit self, block: Block) {
  @spans[block.span].blocks_in_use -= 1
  @words -= block.words()
  @free[u64(block.words()).trailing_zeros()].push(block)
}

pub fn Blocks.release_empty_spans(edit self) {
  for edit free in @free { free.retain(block => @spans[block.span].blocks_in_use > 0) }
  for number, edit span in @spans {
    if span.blocks_in_use == 0 and not span.words.is_empty() {
      @reserved_words -= span.words.size
      span = Span {}
      @released.push(number)
    }
  }
}
