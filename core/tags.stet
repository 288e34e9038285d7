// Each word has a byte beside it that says what it holds.

pub type Tag = u8

// The word counts as the number 0, whatever its bits are. So only the tags of a new frame or object
// have to be cleared.
pub const unwritten: Tag = 0
pub const number: Tag = 1

// Each kind of link has a bit of its own, so that a search can ask for several.
pub const heap_link: Tag = 2
pub const stack_link: Tag = 4

// A collection puts this on each link in a dead slot or record, since its target may be freed or
// moved.
pub const dead_link: Tag = 8

pub const live_links: Tag = heap_link | stack_link
pub const any_link: Tag = live_links | dead_link
pub const kinds: Tag = number | any_link

// A flag on each word of a heap object that has survived a collection. It's the top bit, so one
// comparison tests it.
pub const kept: Tag = 0x80

// A flag on a kept field that has lost or gained a link since the last collection.
pub const changed: Tag = 0x40

pub data Word { bits: u64, tag: Tag }

// Calls visit with the position and the tag of each word in `from..to` that's of a wanted kind.
// It looks at eight tags at a time.
pub inline fn each_of(edit tags: [Tag], from: Int, to: Int, wanted: Tag, visit: fn(Int, edit Tag)) {
  for at in from..to by 8 {
    eight = if at <= tags.size - 8 { tags.load_le64(at) } else { tags[at..].load_le64_padded() }
    var found = eight & (u64(wanted) * 0x0101_0101_0101_0101)
    found &= u64.max_value() >> (8 * max(8 - (to - at), 0))
    while found != 0 {
      decreases found

      position = at + (found.trailing_zeros() >> 3)
      visit(position, edit tags[position])
      found &= found - 1
    }
  }
}

// Gives each unwritten word its real bits, so that it can be used without its tag.
pub fn write_out(edit words: [u64], edit tags: [Tag]) {
  require words.size == tags.size

  for at, edit tag in tags {
    if (tag & kinds) == unwritten { (words[at], tag) = (0, tag | number) }
  }
}

pub fn has_link(tags: [Tag]) -> Bool { tags.any(tag => (tag & any_link) != 0) }
