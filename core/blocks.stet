// Allocates the blocks that stacks live in. Small ones share a span, and each span can be given
// back separately.

import ./classes { class_of, max_words, page_words }
import ./index_set { IndexSet }
import ./listed_set { ListedSet }
import ./tags { Tag, Word }

// A span's blocks are all one length.
pub data Span {
  words: List<u64> = [],
  tags: List<Tag> = [],
  block_words: u32 = 0,
  blocks_in_use: u32 = 0,
} where tags.size == words.size

fn Span.capacity(self) -> Int { @words.size / @block_words }

pub inline fn Span.load(self, at: Int) -> Word { Word { bits: @words[at], tag: @tags[at] } }

pub inline fn Span.store(edit self, at: Int, word: Word) {
  @words[at] = word.bits
  @tags[at] = word.tag
}

pub spec fn Span.has_words_before(self, end: Int, was: Span) -> Bool {
  @words.size == was.words.size
    and every at in 0..min(end, @words.size) { @load(at) == was.load(at) }
}

// `start` and `end` are offsets in the span with that number. Span 0 has no words, so the default
// block is an empty one.
pub data Block { span: u32 = 0, start: u32 = 0, end: u32 = 0 }

pub fn Block.words(self) -> Int { Int(@end) - @start }

pub spec fn Block.has(self, span: Int, at: Int) -> Bool { span == @span and @start <= at < @end }

pub data Location { span: u32 = 0, start: u32 = 0 }

// The free blocks of one length. Taking a span's blocks out of the list means walking all of it, so
// they stay for a while after it's given back. The span is *retired* until then, and its number
// isn't reused.
type Class { free: List<Location> = [], retired: List<Int> = [] }

pub type Blocks {
  pub spans: List<Span> = [Span {}],
  released: List<Int> = [],  // The numbers of spans that have been given back, and aren't retired.
  classes: List<Class> = List.filled(class_of(max_words) + 1, Class {}),
  spare: Block = Block {},  // The largest whole span that's free. It still counts as in use.
  closed: ListedSet = ListedSet.new(),  // The spans being emptied, whose blocks aren't handed out.
  emptied: ListedSet = ListedSet.new(),  // Those that have been empty since any were given back.
  pub readonly reserved_words: Int = 0,
}

pub fn Blocks.new() -> Blocks { Blocks {} }

pub spec fn Blocks.word_at(self, span: Int, at: Int) -> Word? {
  if 0 <= span < @spans.size and 0 <= at < @spans[span].words.size {
    @spans[span].load(at)
  } else {
    none
  }
}

// Whether each span that had any words still has the same ones.
pub spec fn Blocks.has_words_of(self, was: Blocks) -> Bool {
  @spans.size >= was.spans.size and every number, span in was.spans {
    span.words.size == 0
      or (@spans[number].words == span.words and @spans[number].tags == span.tags)
  }
}

// The length has to be that of a class. The block may still hold its last owner's words and tags.
pub fn Blocks.allocate(edit self, block_words: Int) -> Block {
  claim result.words() == block_words and @has_words_of(old self)

  if block_words == 0 { return Block {} }
  if block_words == @spare.words() { return replace(edit @spare, Block {}) }
  free = @take_free(block_words) else @add_span(block_words)
  @spans[free.span].blocks_in_use += 1
  Block { span: free.span, start: free.start, end: u32(free.start + block_words) }
}

inline fn Blocks.take_free(edit self, block_words: Int) -> Location? {
  edit free = @classes[class_of(block_words)].free
  while free.pop() is some(block) {
    if not @spans[block.span].words.is_empty() { return block }
  }

  none
}

// Fetches the first few words at a location, which needn't exist.
pub inline fn Blocks.prefetch(self, at: Location) {
  span = @spans.get(at.span) else return
  span.tags.prefetch(at.start)
  span.tags.prefetch(Int(at.start) + 15)
  for line in 0..3 { span.words.prefetch(at.start + 8 * line) }
}

// Returns the length of the roomiest block that's to hand, for a stack that needs at least this.
pub fn Blocks.roomy_block_words(self, block_words: Int) -> Int {
  max(max(block_words, page_words), @spare.words())
}

// Cuts a new span into blocks of this length, and returns the first. The rest are free.
fn Blocks.add_span(edit self, block_words: Int) -> Location {
  require block_words == classes.words_of(class_of(block_words))
  claim @has_words_of(old self)

  words = max(block_words, page_words)
  number = @released.pop() else @spans.size
  @spans.grow_to(number + 1, Span {})
  if not @spans[number].words.is_empty() { panic("a span is only reused once it's given back") }
  @spans[number] = Span {
    words: List.filled(words, 0),
    tags: List.filled(words, 0),
    block_words: u32(block_words),
  }

  @reserved_words += words
  edit free = @classes[class_of(block_words)].free
  for index in reverse 1..words / block_words {
    free.push(Location { span: u32(number), start: u32(index * block_words) })
  }

  Location { span: u32(number), start: 0 }
}

// An empty span is kept until `release_empty_spans`, since the next deep call often needs it.
pub fn Blocks.release(edit self, block: Block) {
  claim @has_words_of(old self)

  is_roomier = block.words() >= page_words and block.words() > @spare.words()
  @add_free(if is_roomier { replace(edit @spare, block) } else { block })
}

fn Blocks.add_free(edit self, block: Block) {
  if block.words() == 0 { return }
  @spans[block.span].blocks_in_use -= 1
  if @spans[block.span].blocks_in_use == 0 { @emptied.add(block.span) }
  if @closed.has(block.span) { return }
  @classes[class_of(block.words())].free.push(Location { span: block.span, start: block.start })
}

// Of the spans for each length of block, this keeps the pinned ones, and then just enough of the
// first others to hold all the blocks in use. It closes the rest, and the caller has to move every
// block out of those before the next `release_empty_spans`.
//
// Keeping the fullest spans would move less. But the first ones tend to lie together, and the
// process gets smaller when what's given back is in long runs.
pub fn Blocks.close_surplus_spans(edit self, pinned: IndexSet) {
  var room_needed = List.filled(@classes.size, 0)
  for number, span in @spans {
    room = if pinned.has(number) { span.capacity() } else { 0 }
    room_needed[class_of(span.block_words)] += span.blocks_in_use - room
  }

  for number, span in @spans {
    if span.words.is_empty() or pinned.has(number) { continue }
    edit needed = room_needed[class_of(span.block_words)]
    if needed > 0 { needed -= span.capacity() } else { @closed.add(number) }
  }

  for edit class in @classes { class.free.retain(block => not @closed.has(block.span)) }
}

pub fn Blocks.is_closed(self, span: Int) -> Bool { @closed.has(span) }

pub fn Blocks.release_empty_spans(edit self) {
  @closed.clear()
  @add_free(replace(edit @spare, Block {}))
  for number in @emptied.members() {
    if @spans[number].blocks_in_use == 0 { @retire(number) }
  }

  @emptied.clear()
}

// Gives back an empty span. Its list is only walked once retired spans could be half of it.
fn Blocks.retire(edit self, number: Int) {
  span = replace(edit @spans[number], Span {})
  @reserved_words -= span.words.size
  edit class = @classes[class_of(span.block_words)]
  class.retired.push(number)
  if 2 * class.retired.size * span.capacity() >= class.free.size {
    class.free.retain(block => not @spans[block.span].words.is_empty())
    @released.append(class.retired.take())
  }
}
