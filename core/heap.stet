// The heap's objects, which never move. An object is a header word and then its fields. A small one
// is in a cell of a page, and a large one has memory of its own. This module hides which.
//
// A collection flags the tags of the objects that survive it. Every other cell is then free, so
// short-lived objects cost it nothing. Their tags are cleared just before their cells are reused.
// A sweep only looks at the pages and the large objects where something was made or may have died.

part heap/cells, heap/contents

import ./classes { page_words }
import ./heap/large { LargeObjects }
import ./heap/pages { Pages, Total, max_cell_words }
import ./heap/pointer { first_large }
import ./tags { Tag, Word }

pub type Pointer = pointer.Pointer

pub type Heap {
  pages: Pages = Pages.new(),
  large: LargeObjects = LargeObjects.new(),
  pub readonly freed: List<Cell> = [],  // The objects that `free` was given since the last sweep.
}

pub fn Heap.new() -> Heap { Heap {} }

// Counts the objects, and the words that they take up.
pub fn Heap.total(self) -> Total {
  small = @pages.total()
  Total { objects: small.objects + @large.count(), words: small.words + @large.words }
}

pub fn Heap.reserved_words(self) -> Int { @pages.count() * page_words + @large.words }

// Counts the places for pages and for large objects, in use or not.
pub fn Heap.entry_count(self) -> Int { @pages.entries.size + @large.entries.size }

// Returns a link to the first field of a new object, whose fields are all 0.
pub inline fn Heap.allocate(edit self, fields: Int) -> Pointer {
  require fields > 0

  if fields < max_cell_words { return @pages.allocate(fields) }
  Pointer.new(first_large + @large.add(fields + 1), 1)
}

// ---- Fields ----

// These two give all of a page or of a large object, so most code needn't ask which it has.
inline fn Heap.words_in(self, page: Int) -> edit [u64] {
  if page >= first_large {
    @large.entries[page - first_large].words[..]
  } else {
    @pages.at(page).words[..]
  }
}

inline fn Heap.tags_in(self, page: Int) -> edit [Tag] {
  if page >= first_large {
    @large.entries[page - first_large].tags[..]
  } else {
    @pages.at(page).tags[..]
  }
}

// Returns how many fields an object has from this one on.
pub inline fn Heap.fields_from(self, link: Pointer) -> Int {
  if not link.is_large() { return link.fields() }
  @large.entries[link.page() - first_large].words.size - link.large_at()
}

// Returns the words from this field to the end of its object.
pub fn Heap.words_from(self, link: Pointer) -> edit [u64] {
  @words_in(link.page())[link.offset()..link.offset() + @fields_from(link)]
}

pub fn Heap.tags_from(self, link: Pointer) -> edit [Tag] {
  @tags_in(link.page())[link.offset()..link.offset() + @fields_from(link)]
}

// Reads a field of a small object. For anything else it returns none, and `load` has to be used.
pub inline fn Heap.try_load(self, link: Pointer, index: Int) -> Word? {
  if not 0 <= index < link.fields() { return none }
  some(some(page)) = @pages.entries.get(link.page()) else return none
  at = link.at() + index
  Word { bits: page.words[at], tag: page.tags[at] & tags.kinds }
}

// Writes a field of a small, new object. For anything else it returns false, since the write may
// have to be noted for the next collection.
pub inline fn Heap.try_store(edit self, link: Pointer, index: Int, word: Word) -> Bool {
  if not 0 <= index < link.fields() or link.page() >= @pages.entries.size { return false }
  edit page = @pages.at(link.page())
  at = link.at() + index
  if page.tags[at] >= tags.kept { return false }
  page.words[at] = word.bits
  page.tags[at] = word.tag
  true
}

pub inline fn Heap.load(self, link: Pointer) -> Word {
  if link.is_large() {
    return @large.entries[link.page() - first_large].load(link.large_at())
  }

  @try_load(link, 0) else panic("a link leads to a field")
}

pub inline fn Heap.open_field(edit self, link: Pointer, visit: fn(edit u64, edit Tag)) {
  if link.is_large() {
    edit large = @large.entries[link.page() - first_large]
    return visit(edit large.words[link.large_at()], edit large.tags[link.large_at()])
  }

  edit page = @pages.at(link.page())
  visit(edit page.words[link.at()], edit page.tags[link.at()])
}

// Makes the words from this field on usable without their tags, as a large object's already are.
pub fn Heap.write_out(edit self, link: Pointer) {
  if link.is_large() { return }
  edit page = @pages.at(link.page())
  end = link.at() + link.fields()
  tags.write_out(edit page.words[link.at()..end], edit page.tags[link.at()..end])
}

// ---- Prefetching ----

// Fetches a whole object, if it's only a few cache lines.
pub inline fn Heap.prefetch_object(self, link: Pointer) {
  if @pages.entries.get(link.page()) is some(some(page)) {
    last = link.at() + min(link.fields(), 16) - 1
    page.tags.prefetch(link.at())
    page.tags.prefetch(last)
    page.words.prefetch(link.at())
    page.words.prefetch((link.at() + last) / 2)
    page.words.prefetch(last)
  }
}

pub inline fn Heap.prefetch(self, link: Pointer) {
  if @pages.entries.get(link.page()) is some(some(page)) {
    page.tags.prefetch(link.at())
    page.words.prefetch(link.at())
  }
}
