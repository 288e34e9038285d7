// Allocates heap objects, which never move. An object is a header word and then its fields.
//
// A collection flags the tags of the objects that survive it. Every other cell is then free, so
// short-lived objects cost it nothing. Their tags are cleared just before their cells are reused.
// A sweep only looks at the pages and the large objects where something was made or may have died.

part heap/cells, heap/contents

import sorted { SortedSet }
import ./classes { class_of, page_words }
import ./heap/large { LargeObjects }
import ./heap/page { Page, new_page }
import ./heap/pointer { first_large }
import ./listed_set { ListedSet }
import ./tags { Tag, Word }

// An object that needs a larger cell than this is *large*, and gets memory of its own.
const max_cell_words = 2048
const class_count = 45

expect class_count == class_of(max_cell_words) + 1

pub type Pointer = pointer.Pointer

// Up to 64 cells in a row, with a bit for each that's free. `first` is a link to the first of them,
// without its count of fields.
type Batch { free: u64 = 0, first: u64 = 0, cell_words: u64 = 0 }

// The pages for one length of cell. The *open* ones have room, and are used lowest first, which
// lets the others empty.
type Class { open: SortedSet<Int> = SortedSet.new(), current: Int? = none }

pub data Total { objects: Int = 0, words: Int = 0 }

fn Total.add(edit self, objects: Int, cell_words: Int) {
  @objects += objects
  @words += objects * cell_words
}

pub type Heap {
  pages: List<Box<Page>?> = [],
  batches: [Batch; class_count] = [Batch {}; class_count],
  classes: List<Class> = List.filled(class_count, Class {}),
  large: LargeObjects = LargeObjects.new(),
  spare_pages: List<Int> = [],  // These are empty, and belong to no class.
  pages_taken: Int = 0,         // How many the classes have taken since the last sweep.
  pages_emptied: Int = 0,       // How many that sweep found empty.
  released_pages: List<Int> = [],
  unswept_pages: ListedSet = ListedSet.new(),  // What the next sweep has to look at.
  handed_out: Total = Total {},  // This includes the free cells in the batches.
  pub readonly freed: List<Cell> = [],  // The objects that `free` was given since the last sweep.
}

pub fn Heap.new() -> Heap { Heap {} }

// Counts the objects, and the words in their cells.
pub fn Heap.total(self) -> Total {
  var total = Total {
    objects: @handed_out.objects + @large.count(),
    words: @handed_out.words + @large.words,
  }

  for batch in @batches { total.add(-batch.free.count_ones(), Int(batch.cell_words)) }
  total
}

fn Heap.page_count(self) -> Int { @pages.size - @released_pages.size }

pub fn Heap.reserved_words(self) -> Int { @page_count() * page_words + @large.words }

// Counts the places for pages and for large objects, in use or not.
pub fn Heap.entry_count(self) -> Int { @pages.size + @large.entries.size }

fn page_at(pages: [Box<Page>?], number: Int) -> edit Page {
  (pages[number] else panic("a page is kept while anything in it is alive")).value
}

// ---- Allocating ----

// Returns a link to the first field of a new object, whose fields are all 0.
pub inline fn Heap.allocate(edit self, fields: Int) -> Pointer {
  require fields > 0

  if fields >= max_cell_words { return Pointer.new(first_large + @large.add(fields + 1), 1) }

  class = class_of(fields + 1)
  if @batches[class].free == 0 { @refill(class) }

  edit batch = @batches[class]
  cell = u64(batch.free.trailing_zeros())
  batch.free &= batch.free - 1
  link = Pointer(batch.first + cell * batch.cell_words).with_fields(fields)
  page_at(@pages, link.page()).words.prefetch(link.at() + 48)
  link
}

// Gives a class the next batch of its current page, or of the next page that has room.
fn Heap.refill(edit self, class: Int) {
  cell_words = classes.words_of(class)
  loop {
    number = @classes[class].current else @start_page(class)
    if page_at(edit @pages, number).take_batch() is some(free) {
      first = u64(Pointer.new(number, free.start + 1))
      @batches[class] = Batch { free: free.bits, first, cell_words: u64(cell_words) }
      return @handed_out.add(free.bits.count_ones(), cell_words)
    }

    @classes[class].current = none
  }
}

// Makes a page that has room the current one of its class.
fn Heap.start_page(edit self, class: Int) -> Int {
  number = @classes[class].open.pop_first() else @take_page(classes.words_of(class))
  @classes[class].current = number
  @unswept_pages.add(number)
  number
}

fn Heap.take_page(edit self, cell_words: Int) -> Int {
  number = @spare_pages.pop() else @add_page()
  page_at(edit @pages, number).cell_words = u32(cell_words)
  @pages_taken += 1
  number
}

fn Heap.add_page(edit self) -> Int {
  number = @released_pages.pop() else @pages.size
  if number == first_large { panic("the pages would fill the address space") }
  @pages.grow_to(number + 1, none)
  @pages[number] = new_page()
  number
}

// ---- Fields ----

// These two give all of a page or of a large object, so most code needn't ask which it has.
inline fn Heap.words_in(self, page: Int) -> edit [u64] {
  if page >= first_large {
    @large.entries[page - first_large].words[..]
  } else {
    page_at(edit @pages, page).words[..]
  }
}

inline fn Heap.tags_in(self, page: Int) -> edit [Tag] {
  if page >= first_large {
    @large.entries[page - first_large].tags[..]
  } else {
    page_at(edit @pages, page).tags[..]
  }
}

// Returns how many fields an object has from this one on.
pub inline fn Heap.fields_from(self, link: Pointer) -> Int {
  if not link.is_large() { return link.fields() }
  @large.entries[link.page() - first_large].words.size - link.large_at()
}

// Returns the words from this field to the end of its object.
pub fn Heap.words_from(self, link: Pointer) -> edit [u64] {
  @words_in(link.page())[link.offset()..link.offset() + @fields_from(link)]
}

pub fn Heap.tags_from(self, link: Pointer) -> edit [Tag] {
  @tags_in(link.page())[link.offset()..link.offset() + @fields_from(link)]
}

// Reads a field of a small object. For anything else it returns none, and `load` has to be used.
pub inline fn Heap.try_load(self, link: Pointer, index: Int) -> Word? {
  if not 0 <= index < link.fields() { return none }
  some(some(page)) = @pages.get(link.page()) else return none
  at = link.at() + index
  Word { bits: page.words[at], tag: page.tags[at] & tags.kinds }
}

// Writes a field of a small, new object. For anything else it returns false, since the write may
// have to be noted for the next collection.
pub inline fn Heap.try_store(edit self, link: Pointer, index: Int, word: Word) -> Bool {
  if not 0 <= index < link.fields() or link.page() >= @pages.size { return false }
  edit page = page_at(edit @pages, link.page())
  at = link.at() + index
  if page.tags[at] >= tags.kept { return false }
  page.words[at] = word.bits
  page.tags[at] = word.tag
  true
}

pub inline fn Heap.load(self, link: Pointer) -> Word {
  if link.is_large() {
    return @large.entries[link.page() - first_large].load(link.large_at())
  }

  @try_load(link, 0) else panic("a link leads to a field")
}

pub inline fn Heap.open_field(edit self, link: Pointer, visit: fn(edit u64, edit Tag)) {
  if link.is_large() {
    edit large = @large.entries[link.page() - first_large]
    return visit(edit large.words[link.large_at()], edit large.tags[link.large_at()])
  }

  edit page = page_at(edit @pages, link.page())
  visit(edit page.words[link.at()], edit page.tags[link.at()])
}

// Makes the words from this field on usable without their tags.
pub fn Heap.write_out(edit self, link: Pointer) {
  if link.is_large() { return }
  edit page = page_at(edit @pages, link.page())
  end = link.at() + link.fields()
  tags.write_out(edit page.words[link.at()..end], edit page.tags[link.at()..end])
}

// ---- Collecting ----

// Fetches a whole object, if it's only a few cache lines.
pub inline fn Heap.prefetch_object(self, link: Pointer) {
  if @pages.get(link.page()) is some(some(page)) {
    last = link.at() + min(link.fields(), 16) - 1
    page.tags.prefetch(link.at())
    page.tags.prefetch(last)
    page.words.prefetch(link.at())
    page.words.prefetch((link.at() + last) / 2)
    page.words.prefetch(last)
  }
}

pub inline fn Heap.prefetch(self, link: Pointer) {
  if @pages.get(link.page()) is some(some(page)) {
    page.tags.prefetch(link.at())
    page.words.prefetch(link.at())
  }
}

// Frees each object that isn't kept, and gives back the memory that's left empty.
pub fn Heap.sweep(edit self) {
  @freed = []
  @batches.fill(Batch {})
  for edit class in @classes { class.current = none }
  for number in @unswept_pages.members() { @sweep_page(number) }
  @unswept_pages.clear()
  @release_spare_pages()
  @large.sweep()
}

fn Heap.sweep_page(edit self, number: Int) {
  edit page = page_at(edit @pages, number)
  freed_cells = page.sweep()
  @handed_out.add(-freed_cells, page.cell_words)
  edit open = @classes[class_of(page.cell_words)].open
  if not page.has_kept() {
    _ = open.remove(number)
    @spare_pages.push(number)
  } else if page.is_worth_reusing() {
    _ = open.add(number)
  }
}

// A new page has to be zeroed, so a program that fills pages as fast as they're emptied keeps them.
// It only keeps as many as it has just reused, and never more than it has in use.
fn Heap.release_spare_pages(edit self) {
  pages_in_use = @page_count() - @spare_pages.size
  allowed = min(min(@pages_taken, @pages_emptied), pages_in_use)
  @pages_emptied = @spare_pages.size
  @pages_taken = 0
  while @spare_pages.size > allowed and @spare_pages.pop() is some(number) {
    @pages[number] = none
    @released_pages.push(number)
  }
}
