// The memory that heap objects live in. It's a table of spans, each of which is cut into cells of
// one size, and can be given back separately.

import ./bits

// The size of a span, unless it's for a single large cell.
pub const span_words = 8192

// The largest stack or heap object. An address has 32 bits for an offset, and a block's size is a
// power of two.
pub const max_words = 1 << 31

// A span's number in the high half, and a word's offset in the low half. This is what a link holds.
pub type Address = distinct u64

pub fn Address.new(span: Int, offset: Int) -> Address {
  require 0 <= span < 1 << 32, 0 <= offset < 1 << 32
  claim result.span() == span and result.offset() == offset

  Address((u64(span) << 32) | u64(offset))
}

pub fn Address.span(self) -> Int { Int(u64(self) >> 32) }
pub fn Address.offset(self) -> Int { Int(u64(self) & 0xffff_ffff) }
pub fn Address.plus(self, words: Int) -> Address { Address(u64(self) + u64(words)) }

// What's known about 64 words, with a bit for each. The bitmaps are side by side because they're
// used together.
pub data Flags {
  links: u64 = 0,    // The word is a link, and not a number.
  headers: u64 = 0,  // The word is a record's header.
  marks: u64 = 0,    // The word is the header of a record that this collection has reached.
  // If the first word is a record's field, this is how far back its header is. So a link into the
  // middle of a long record leads to the header without a search.
  distance_to_header: Int = 0,
}

pub data Span {
  words: List<u64> = [],
  flags: List<Flags> = [],
  cell_words: Int = 0,
  cells_in_use: Int = 0,
}

pub type Memory {
  pub spans: List<Span> = [],
  released: List<Int> = [],  // The numbers of spans that have been given back.
  pub readonly reserved_words: Int = 0,
}

pub fn Memory.new() -> Memory { Memory {} }

// Adds a span with room for at least one cell, and returns its number.
pub fn Memory.add_span(edit self, size: Int, cell_words: Int) -> Int {
  require 0 < cell_words <= size

  span = Span {
    words: List.filled(size, u64(0)),
    flags: List.filled(size.ceil_div(64), Flags {}),
    cell_words,
  }

  @reserved_words += size
  number = @released.pop() else {
    @spans.push(span)
    return @spans.size - 1
  }

  @spans[number] = span
  number
}

pub fn Memory.release_span(edit self, number: Int) {
  require @spans[number].cells_in_use == 0

  @reserved_words -= @spans[number].words.size
  @spans[number] = Span {}
  @released.push(number)
}

// A word together with its flag.
pub data Word { bits: u64, is_link: Bool }

pub fn Span.load(self, at: Int) -> Word {
  Word { bits: @words[at], is_link: (@flags[at >> 6].links & bits.only(at & 63)) != 0 }
}

pub fn Span.store(edit self, at: Int, word: Word) {
  @words[at] = word.bits
  edit flags = @flags[at >> 6]
  flags.links = (flags.links & ~bits.only(at & 63)) | (u64(word.is_link) << (at & 63))
}

pub fn Span.has_link(self, from: Int, to: Int) -> Bool {
  var found: u64 = 0
  bits.each_group(from, to, (group, mask) => { found |= @flags[group].links & mask })
  found != 0
}

// Fills a range with the number 0, and forgets any records that were there.
pub fn Span.clear(edit self, from: Int, to: Int) {
  @words[from..to].fill(0)
  bits.each_group(from, to, (group, mask) => {
    edit flags = @flags[group]
    flags.links &= ~mask
    flags.headers &= ~mask
  })
}

// A record's first word. For a record in a stack, `frame` is its frame's offset from the stack's
// base, which stays the same when the stack moves.
pub data Header { fields: Int, frame: Int = 0 }

pub fn Span.put_header(edit self, at: Int, header: Header) {
  @words[at] = (u64(u32(header.frame)) << 32) | u64(u32(header.fields))
  @flags[at >> 6].headers |= bits.only(at & 63)
  for group in (at >> 6) + 1..=(at + header.fields) >> 6 {
    @flags[group].distance_to_header = 64 * group - at
  }
}

pub fn Span.header(self, at: Int) -> Header {
  Header { fields: Int(@words[at] & 0xffff_ffff), frame: Int(@words[at] >> 32) }
}

pub fn Span.is_header(self, at: Int) -> Bool { (@flags[at >> 6].headers & bits.only(at & 63)) != 0 }

// Returns the offset of the header of the record that has a field at this offset.
pub fn Span.header_before(self, field: Int) -> Int {
  flags = @flags[field >> 6]
  headers = flags.headers & bits.between(0, field & 63)
  first = field & ~63
  if headers == 0 { first - flags.distance_to_header } else { first + 63 - headers.leading_zeros() }
}

pub fn Span.is_marked(self, at: Int) -> Bool { (@flags[at >> 6].marks & bits.only(at & 63)) != 0 }

// Marks the record whose header is at this offset, and returns false if it was already marked.
pub fn Span.mark(edit self, at: Int) -> Bool {
  edit flags = @flags[at >> 6]
  is_new = (flags.marks & bits.only(at & 63)) == 0
  flags.marks |= bits.only(at & 63)
  is_new
}

// Returns how many fields a record has from this one on.
pub fn Span.fields_from(self, field: Int) -> Int {
  header = @header_before(field)
  header + 1 + @header(header).fields - field
}

// Returns the offset from its stack's base of the frame that has a field at this offset.
pub fn Span.frame_of(self, field: Int) -> Int { @header(@header_before(field)).frame }
