// One task's frames, and moving them to another block. A stack grows upward from its block's start.

import ./blocks { Block, Blocks, Location, Span }
import ./heap
import ./layouts { Layouts, PlacedRecord, Site, no_site }
import ./tags { Word }

// What a link into a stack holds. Its low half is the field's offset in the stack's span, and its
// high half is how many fields the record has from that one on. So a link is checked without
// reading its record, and leads straight to the record's trailer.
pub type Pointer = distinct u64

pub fn Pointer.new(at: u32, fields: u32) -> Pointer { Pointer((u64(fields) << 32) | u64(at)) }
pub fn Pointer.at(self) -> Int { Int(u64(self) & 0xffff_ffff) }
pub fn Pointer.fields(self) -> Int { Int(u64(self) >> 32) }
pub fn Pointer.end(self) -> Int { @at() + @fields() }

pub fn Pointer.skip(self, fields: Int) -> Pointer {
  Pointer.new(u32(@at() + fields), u32(@fields() - fields))
}

// Returns what a link has to be after its stack has moved from one offset to another.
pub inline fn Pointer.correct(self, from: u32, to: u32) -> Pointer {
  spec distance = @at() - from

  // It's as far from the base as it was, and reaches the same fields.
  claim if 0 <= distance and to + distance < 1 << 32 {
    result.at() - to == distance and result.fields() == @fields()
  }

  Pointer(u64(self) -% u64(from) +% u64(to))
}

// `frame` and `top` are offsets in the block's span: where the top frame starts, and where it ends.
pub type Stack {
  pub readonly block: Block,
  pub readonly frame: u32,
  pub readonly top: u32,
  pub site: u32 = no_site,  // The top frame's.
  pub loans: u32 = 0,       // How many loans of its records are out.
}

pub fn Stack.empty_in(block: Block) -> Stack {
  Stack { block, frame: block.start, top: block.start }
}

pub fn Stack.location(self) -> Location { Location { span: @block.span, start: @block.start } }
pub fn Stack.used(self) -> Int { Int(@top) - @block.start }
pub fn Stack.frame_words(self) -> Int { Int(@top) - @frame }
pub spec fn Stack.words_below(self) -> Int { @frame - @block.start }

// A frame's first word is like a return address. It holds its caller's site and length, and no
// offset, so only links have to be corrected after a move.
pub data Frame { start: u32, site: u32 }

pub fn Stack.top_frame(self) -> Frame { Frame { start: @frame, site: @site } }

// Below the lowest frame, the site is `no_site`.
pub inline fn Frame.caller(self, span: Span) -> Frame {
  header = span.words[@start]
  Frame { start: @start - u32(header >> 32), site: u32(header & 0xffff_ffff) }
}

// Clearing this many tags takes four stores and no loop, however small the frame is.
const usual_frame_words = 64

// Adds a frame whose slots and fields are all 0.
pub inline fn Stack.push(edit self, edit span: Span, site: Site) {
  claim span.has_words_before(old @top, old span)

  start = Int(@top)
  if site.words <= usual_frame_words and start + usual_frame_words <= @block.end {
    edit cleared = span.tags[start..start + usual_frame_words]
    for at in 0..usual_frame_words { cleared[at] = tags.unwritten }
  } else {
    span.tags[start..start + site.words].fill(tags.unwritten)
  }

  span.words[start] = (u64(@top - @frame) << 32) | u64(@site)
  @frame = @top
  @top += site.words
  @site = site.first_site
}

pub inline fn Stack.pop(edit self, span: Span) {
  caller = @top_frame().caller(span)
  @top = @frame
  @frame = caller.start
  @site = caller.site
}

// Puts a frame whose slots and fields are all 0 in the place of the top one.
pub inline fn Stack.replace_frame(edit self, edit span: Span, site: Site) {
  claim @frame == old @frame and @frame_words() == site.words
  claim span.has_words_before(@frame, old span) and span.words[@frame] == (old span).words[@frame]

  @pop(span)
  @push(edit span, site)
}

// Returns a link to the first field of one of the top frame's records, as if the block began at 0.
pub inline fn Stack.record(self, record: PlacedRecord) -> Pointer {
  Pointer.new(@frame - @block.start + record.start, record.fields)
}

// The tag of a frame's header, once its records' trailers have been written.
const has_trailers = tags.number

// Returns the offset of the frame that a link points into.
//
// A record's trailer says how far back its frame starts. That's seldom needed, so a call leaves the
// trailers out, and this writes them for all the frames that have been added since it last ran.
pub fn Stack.frame_of(self, edit span: Span, layouts: Layouts, link: Pointer) -> Int {
  if link.at() > @frame { return @frame }
  var frame = @top_frame()
  while frame.site != no_site and span.tags[frame.start] != has_trailers {
    for record in layouts.records_of(layouts.sites[frame.site]) {
      span.words[frame.start + record.end()] = u64(record.end())
    }

    span.tags[frame.start] = has_trailers
    frame = frame.caller(span)
  }

  link.end() - Int(span.words[link.end()])
}

// Whether one of the words before `end` is this link to the heap, and isn't dead.
pub spec fn Stack.holds(self, span: Span, end: Int, link: heap.Pointer) -> Bool {
  any at in @block.start..min(end, span.words.size) {
    tags.is_one_of(span.tags[at], tags.heap_link) and span.words[at] == u64(link)
  }
}

pub inline fn Stack.add_heap_links(self, span: Span, edit links: List<heap.Pointer>) {
  claim every link: heap.Pointer {
    links.has(link) == ((old links).has(link) or @holds(span, @top, link))
  }

  var at = tags.next_of(span.tags, @block.start, @top, tags.heap_link)
  while at < @top {
    invariant @block.start <= at <= @top
      and (at == @top or tags.is_one_of(span.tags[at], tags.heap_link))
    invariant every link: heap.Pointer {
      links.has(link) == ((old links).has(link) or @holds(span, at, link))
    }

    links.push(heap.Pointer(span.words[at]))
    at = tags.next_of(span.tags, at + 1, @top, tags.heap_link)
  }
}

// Whether `now` is what a word has to be once its stack of `used` words has moved from one offset
// to another. A link into the stack is as far from the base as it was, and reaches the same fields.
// Any other word is unchanged.
pub spec fn is_moved(was: Word, now: Word, from: Int, to: Int, used: Int) -> Bool {
  (link, moved) = (Pointer(was.bits), Pointer(now.bits))
  if not tags.is_one_of(was.tag, tags.stack_link) { return now == was }
  if now.tag != was.tag { return false }
  if not from <= link.at() < from + used { return true }
  moved.at() - to == link.at() - from and moved.fields() == link.fields()
}

// Whether a stack has the same frames as it had, with each word moved as it has to be.
pub spec fn Stack.is_moved_from(self, blocks: Blocks, was: Stack, old_blocks: Blocks) -> Bool {
  (from, to) = (was.block.start, @block.start)
  @top - to == was.top - from
    and @frame - to == was.frame - from
    and @site == was.site
    and every offset in 0..was.used() {
      old_blocks.word_at(was.block.span, from + offset) is some(before)
        and blocks.word_at(@block.span, to + offset) is some(after)
        and is_moved(before, after, from, to, was.used())
    }
}

// Moves the frames to a new block, and corrects the links in them. The caller has to correct any
// links into the stack that are kept elsewhere.
pub fn Stack.move(edit self, edit blocks: Blocks, block_words: Int) {
  require block_words != @block.words() or blocks.is_closed(@block.span), block_words >= @used()
  require @block.span < blocks.spans.size, @top <= blocks.spans[@block.span].words.size
  proved require @loans == 0
  claim @block.words() == block_words and @loans == 0
  claim @is_moved_from(blocks, old self, old blocks)

  // No word outside the new block is changed.
  claim every span in 0..(old blocks).spans.size {
    every at in 0..(old blocks).spans[span].words.size {
      @block.has(span, at) or blocks.word_at(span, at) == (old blocks).word_at(span, at)
    }
  }

  (from, to) = (@block, blocks.allocate(block_words))

  // Blocks of different lengths are never in the same span, and a closed span hands out none.
  blocks.spans.edit_two(from.span, to.span, (edit source, edit target) => {
    copy_frames(source, from.start, edit target, to.start, @used())
  })

  blocks.release(from)
  @block = to
  @frame = @frame - from.start + to.start
  @top = @top - from.start + to.start
}

inline fn copy_frames(source: Span, from: u32, edit target: Span, to: u32, used: Int) {
  require 0 <= used, from + used <= source.words.size, to + used <= min(target.words.size, 1 << 32)
  claim target.words.size == old target.words.size
  claim every at in 0..target.words.size {
    if to <= at < to + used {
      is_moved(source.load(at - to + from), target.load(at), from, to, used)
    } else {
      target.load(at) == (old target).load(at)
    }
  }

  end = from + used
  target.words[to..to + used].copy_from(source.words[from..end])
  target.tags[to..to + used].copy_from(source.tags[from..end])
  var link = tags.next_of(source.tags, from, end, tags.stack_link)
  while link < end {
    invariant from <= link <= end
      and (link == end or tags.is_one_of(source.tags[link], tags.stack_link))

    target.words[link - from + to] = u64(Pointer(source.words[link]).correct(from, to))
    link = tags.next_of(source.tags, link + 1, end, tags.stack_link)
  }
}
