// Each word has a byte beside it that says what it holds.

pub type Tag = u8

// The word counts as the number 0, whatever its bits are. So only the tags of a new frame or object
// have to be cleared. A large heap object is the exception, since its words start as zeros.
pub const unwritten: Tag = 0
pub const number: Tag = 1

// Each kind of link has a bit of its own, so that a search can ask for several.
pub const heap_link: Tag = 2
pub const stack_link: Tag = 4

// A collection puts this on each link in a dead slot or record, since its target may be freed or
// moved.
pub const dead_link: Tag = 8

pub const live_links: Tag = heap_link | stack_link
const any_link: Tag = live_links | dead_link
pub const kinds: Tag = number | any_link

// A flag on each word of a heap object that has survived a collection. It's the top bit, so one
// comparison tests it.
pub const kept: Tag = 0x80

// A flag on a kept field that has lost or gained a link since the last collection.
pub const changed: Tag = 0x40

// A flag on the header of an object that had no link when it was first kept, and has been given
// none since. No collection has to look at its fields.
pub const linkless: Tag = 0x20

// The tag of a stack record's trailer, from when a trace reaches the record until its frame is
// finished.
pub const reached: Tag = number

pub data Word { bits: u64, tag: Tag }

pub inline fn is_one_of(tag: Tag, wanted: Tag) -> Bool { (tag & wanted) != 0 }

// Returns the position of the first word in `from..to` that's of a wanted kind, or else `to`. It
// looks at eight tags at a time.
pub inline fn next_of(tags: [Tag], from: Int, to: Int, wanted: Tag) -> Int {
  require 0 <= from <= to <= tags.size
  claim from <= result <= to and (result == to or is_one_of(tags[result], wanted))
  claim every at in from..result { not is_one_of(tags[at], wanted) }

  var at = from
  while at < to {
    skipped = unwanted_bytes(eight_from(tags, at), wanted)
    if skipped < 8 { return min(at + skipped, to) }
    at += 8
  }

  to
}

inline fn eight_from(tags: [Tag], at: Int) -> u64 {
  require 0 <= at <= tags.size
  claim every k in at..min(at + 8, tags.size) { byte_of(result, k - at) == tags[k] }

  if at <= tags.size - 8 { tags.load_le64(at) } else { tags[at..].load_le64_padded() }
}

// Counts the low bytes that come before the first wanted one.
inline fn unwanted_bytes(eight: u64, wanted: Tag) -> Int {
  claim 0 <= result <= 8
  claim every k in 0..8 {
    if k <= result { is_one_of(byte_of(eight, k), wanted) == (k == result) }
  }

  (eight & (u64(wanted) * 0x0101_0101_0101_0101)).trailing_zeros() >> 3
}

// Gives each unwritten word its real bits, so that it can be used without its tag.
pub fn write_out(edit words: [u64], edit tags: [Tag]) {
  require words.size == tags.size

  for at, edit tag in tags {
    if (tag & kinds) == unwritten { (words[at], tag) = (0, tag | number) }
  }
}

pub fn has_link(tags: [Tag]) -> Bool { tags.any(tag => (tag & any_link) != 0) }

pub inline fn set_kept(edit tags: [Tag]) {
  claim every at, tag in tags { tag == ((old tags)[at] | kept) }

  for edit tag in tags { tag |= kept }
}

pub inline fn clear_kept(edit tags: [Tag]) {
  claim every at, tag in tags { tag == ((old tags)[at] & ~kept) }

  for edit tag in tags { tag &= ~kept }
}
