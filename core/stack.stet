// One task's frames, and moving them to another block. A stack grows upward from its base.

import ./bits
import ./blocks { Blocks }
import ./layouts { Layouts, Shape }
import ./memory { Address, Header, Memory, Span }
import ./sizing { BlockWords, min_block_words }

// Positions are kept as offsets from the base, so only links have to be corrected after a move.
pub type Stack {
  pub readonly base: Address,
  pub readonly size: BlockWords = min_block_words,
  pub readonly used: Int = 0,
  pub readonly top_frame: Int = 0,
  pub loans: Size = 0,
}

// A frame's first word. `caller` is the offset of the frame below, and 0 in the lowest frame.
pub data FrameHeader { site: Int, caller: Int }

pub fn frame_header(span: Span, at: Int) -> FrameHeader {
  FrameHeader { site: Int(span.words[at] & 0xffff_ffff), caller: Int(span.words[at] >> 32) }
}

fn FrameHeader.word(self) -> u64 { (u64(u32(@caller)) << 32) | u64(u32(@site)) }

pub fn Stack.new(edit memory: Memory, edit blocks: Blocks) -> Stack {
  Stack { base: blocks.allocate(edit memory, min_block_words) }
}

// Adds a frame whose slots and fields are all 0.
pub fn Stack.push(edit self, edit memory: Memory, shape: Shape) {
  require @used + shape.words <= @size

  edit span = memory.spans[@base.span()]
  start = @base.offset() + @used
  span.clear(start, start + shape.words)
  span.words[start] = FrameHeader { site: shape.first_site, caller: @top_frame }.word()
  for record in shape.records {
    span.put_header(start + record.header, Header { fields: record.fields, frame: @used })
  }

  @top_frame = @used
  @used += shape.words
}

pub fn Stack.pop(edit self, memory: Memory) {
  require @used > 0

  @used = @top_frame
  @top_frame = @top_header(memory).caller
}

fn Stack.top_header(self, memory: Memory) -> FrameHeader {
  frame_header(memory.spans[@base.span()], @base.offset() + @top_frame)
}

pub fn Stack.top_shape(self, memory: Memory, layouts: Layouts) -> Int {
  require @used > 0

  layouts.sites[@top_header(memory).site].shape
}

pub fn Stack.set_site(self, edit memory: Memory, site: Int) {
  require @used > 0

  header = FrameHeader { ..@top_header(memory), site }
  memory.spans[@base.span()].words[@base.offset() + @top_frame] = header.word()
}

// Where a stack was, and where it is now.
pub data Move { from: Address, to: Address, used: Int }

// Returns what a link has to be after the move.
pub fn Move.correct(self, link: u64) -> u64 {
  spec distance = link - u64(@from)

  // A link into the stack is as far from the base as it was, and any other link is left alone.
  claim if 0 <= distance < @used and u64(@to) + @used <= u64.max_value() {
    result - u64(@to) == distance
  }

  claim if u64(@from) + @used <= u64.max_value() and not 0 <= distance < @used { result == link }

  // Below the base, the subtraction wraps to a large number, so one test covers both ends.
  offset = link -% u64(@from)
  if offset < u64(@used) { u64(@to) +% offset } else { link }
}

// Moves the frames to a block of another size, and corrects the links in them. The caller has to
// correct any links into the stack that are kept elsewhere.
pub fn Stack.move(edit self, edit memory: Memory, edit blocks: Blocks, size: BlockWords) -> Move {
  require size != @size, size >= @used
  proved require @loans == 0
  claim result == Move { from: old @base, to: @base, used: old @used }
  claim @size == size and @used == old @used and @top_frame == old @top_frame

  move = Move { from: @base, to: blocks.allocate(edit memory, size), used: @used }
  if @used > 0 {
    // Blocks of different sizes are never in the same span.
    memory.spans.edit_two(move.from.span(), move.to.span(), (edit from, edit to) => {
      copy_frames(from, edit to, move)
    })
  }

  blocks.release(edit memory, move.from)
  @base = move.to
  @size = size
  move
}

// Every block starts at a multiple of 64 words, so the flags are copied in whole groups.
fn copy_frames(from: Span, edit to: Span, move: Move) {
  source = move.from.offset()
  target = move.to.offset()
  edit words = to.words[target..target + move.used]
  words.copy_from(from.words[source..source + move.used])
  bits.each_group(0, move.used, (group, mask) => {
    flags = from.flags[(source >> 6) + group]
    to.flags[(target >> 6) + group] = flags
    bits.each_set(flags.links & mask, bit => {
      words[64 * group + bit] = move.correct(words[64 * group + bit])
    })
  })
}
