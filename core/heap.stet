// Allocates heap objects, which never move. An object is a header word and then its fields.
//
// A collection flags the tags of the objects that survive it. Every other cell is then free, so
// short-lived objects cost it nothing. Their tags are cleared just before their cells are reused.

import ./classes { class_of, page_words }
import ./tags { Tag, Word }

// An object that needs a larger cell than this is *large*, and gets memory of its own.
const max_cell_words = 2048
const class_count = 45

expect class_count == class_of(max_cell_words) + 1

// What a link to the heap holds. Its high half is the number of a page. Its low half is 16 bits for
// how many fields the object has from this one on, and 16 for the field's offset in the page.
//
// For a large object, the high half is `first_large` plus its index, and the low half is the
// offset.
pub type Pointer = distinct u64

const first_large = 1 << 31

fn Pointer.page(self) -> Int { Int(u64(self) >> 32) }
fn Pointer.at(self) -> Int { Int(u64(self) & 0xffff) }
fn Pointer.fields(self) -> Int { Int((u64(self) & 0xffff_ffff) >> 16) }
fn Pointer.is_large(self) -> Bool { @page() >= first_large }
fn Pointer.large_at(self) -> Int { Int(u64(self) & 0xffff_ffff) }

// A page's cells are all one size. Its arrays are inline, so that one lookup leads to both.
data Page {
  tags: [Tag; page_words] = [0; page_words],
  words: [u64; page_words] = [0; page_words],
  cell_words: u32 = 0,
  kept_cells: Int = 0,
}

// Its words start as zeros, so even an unwritten one has its real bits.
type Large { words: List<u64> = [], tags: List<Tag> = [] }

// Up to 64 cells in a row, with a bit for each that's free. `first` is a link to the first of them,
// without its count of fields.
type Batch { free: u64 = 0, first: u64 = 0, cell_words: u64 = 0 }

// The pages for one size of cell. The cells before the cursor have been put in a batch.
type Class { pages: List<Int> = [], cursor_page: Int = 0, cursor_at: Int = 0 }

pub data Total { objects: Int = 0, words: Int = 0 }

fn Total.add(edit self, objects: Int, cell_words: Int) {
  @objects += objects
  @words += objects * cell_words
}

pub type Heap {
  pages: List<Box<Page>?> = [],
  batches: [Batch; class_count] = [Batch {}; class_count],
  classes: List<Class> = List.filled(class_count, Class {}),
  large: List<Large> = [],
  spare_pages: List<Int> = [],  // These are empty, and belong to no class.
  pages_taken: Int = 0,         // How many the classes have taken since the last sweep.
  pages_emptied: Int = 0,       // How many that sweep found empty.
  released_pages: List<Int> = [],
  released_large: List<Int> = [],
  handed_out: Total = Total {},  // This includes the free cells in the batches.
  pub readonly reserved_words: Int = 0,
}

pub fn Heap.new() -> Heap { Heap {} }

// Counts the objects, and the words in their cells.
pub fn Heap.total(self) -> Total {
  var total = @handed_out
  for batch in @batches { total.add(-batch.free.count_ones(), Int(batch.cell_words)) }
  total
}

fn page_at(pages: [Box<Page>?], number: Int) -> edit Page {
  (pages[number] else panic("a page is kept while anything in it is alive")).value
}

// ---- Allocating ----

// Returns a link to the first field of a new object, whose fields are all 0.
pub inline fn Heap.allocate(edit self, fields: Int) -> Pointer {
  require fields > 0

  if fields >= max_cell_words { return @allocate_large(fields) }

  class = class_of(fields + 1)
  if @batches[class].free == 0 { @refill(class) }

  edit batch = @batches[class]
  cell = u64(batch.free.trailing_zeros())
  batch.free &= batch.free - 1
  link = Pointer(batch.first + cell * batch.cell_words + (u64(fields) << 16))
  page_at(@pages, link.page()).words.prefetch(link.at() + 48)
  link
}

fn Heap.allocate_large(edit self, fields: Int) -> Pointer {
  index = @released_large.pop() else @large.size
  @large.grow_to(index + 1, Large {})
  @large[index] = Large { words: List.filled(fields + 1, 0), tags: List.filled(fields + 1, 0) }
  @handed_out.add(1, fields + 1)
  @reserved_words += fields + 1
  Pointer((u64(first_large + index) << 32) | 1)
}

// Finds the next batch that has a free cell.
fn Heap.refill(edit self, class: Int) {
  cell_words = classes.words_of(class)
  while @batches[class].free == 0 {
    if @classes[class].cursor_page == @classes[class].pages.size {
      @classes[class].pages.push(@take_page(cell_words))
    }

    edit cursor = @classes[class]
    number = cursor.pages[cursor.cursor_page]
    edit page = page_at(edit @pages, number)
    start = cursor.cursor_at
    count = min(64, (page_words - start) / cell_words)
    if count == 0 or page.kept_cells == page_words / cell_words {
      cursor.cursor_page += 1
      cursor.cursor_at = 0
      continue
    }

    cursor.cursor_at += count * cell_words
    for at in cursor.cursor_at..cursor.cursor_at + count * cell_words by 64 {
      page.tags.prefetch(at)
    }

    free = clear_free_cells(edit page.tags[start..cursor.cursor_at], count, cell_words)
    first = (u64(number) << 32) | u64(start + 1)
    @batches[class] = Batch { free, first, cell_words: u64(cell_words) }
    @handed_out.add(free.count_ones(), cell_words)
  }
}

// Returns a bit for each cell that's free.
fn clear_free_cells(edit cells: [Tag], count: Int, cell_words: Int) -> u64 {
  for edit tag in cells {
    tag = if tag >= tags.kept { tag } else { tags.unwritten }
  }

  var free: u64 = 0
  for cell in reverse 0..count {
    free = (free << 1) | u64(cells[cell * cell_words] == tags.unwritten)
  }

  free
}

fn Heap.take_page(edit self, cell_words: Int) -> Int {
  number = @spare_pages.pop() else @add_page()
  page_at(edit @pages, number).cell_words = u32(cell_words)
  @pages_taken += 1
  number
}

fn Heap.add_page(edit self) -> Int {
  number = @released_pages.pop() else @pages.size
  if number == first_large { panic("the pages would fill the address space") }
  @pages.grow_to(number + 1, none)
  @pages[number] = Box.of(Page {})
  @reserved_words += page_words
  number
}

// ---- Fields ----

// Returns how many fields an object has from this one on.
pub inline fn Heap.fields_from(self, link: Pointer) -> Int {
  if not link.is_large() { return link.fields() }
  @large[link.page() - first_large].words.size - link.large_at()
}

pub fn Pointer.skip(self, fields: Int) -> Pointer {
  moved = u64(self) + u64(fields)
  Pointer(if @is_large() { moved } else { moved - (u64(fields) << 16) })
}

// Returns the words from this field to the end of its object.
pub fn Heap.words_from(self, link: Pointer) -> edit [u64] {
  if link.is_large() {
    return @large[link.page() - first_large].words[link.large_at()..]
  }

  page_at(edit @pages, link.page()).words[link.at()..link.at() + link.fields()]
}

pub fn Heap.tags_from(self, link: Pointer) -> edit [Tag] {
  if link.is_large() {
    return @large[link.page() - first_large].tags[link.large_at()..]
  }

  page_at(edit @pages, link.page()).tags[link.at()..link.at() + link.fields()]
}

// Reads a field of a small object. For anything else it returns none, and `load` has to be used.
pub inline fn Heap.try_load(self, link: Pointer, index: Int) -> Word? {
  if not 0 <= index < link.fields() { return none }
  some(some(page)) = @pages.get(link.page()) else return none
  at = link.at() + index
  Word { bits: page.words[at], tag: page.tags[at] & tags.kinds }
}

// Writes a field of a small, new object. For anything else it returns false, since the write may
// have to be noted for the next collection.
pub inline fn Heap.try_store(edit self, link: Pointer, index: Int, word: Word) -> Bool {
  if not 0 <= index < link.fields() or link.page() >= @pages.size { return false }
  edit page = page_at(edit @pages, link.page())
  at = link.at() + index
  if page.tags[at] >= tags.kept { return false }
  page.words[at] = word.bits
  page.tags[at] = word.tag
  true
}

pub inline fn Heap.load(self, link: Pointer) -> Word {
  if not link.is_large() {
    return @try_load(link, 0) else panic("a link leads to a field")
  }

  large = @large[link.page() - first_large]
  tag = large.tags[link.large_at()] & tags.kinds
  Word { bits: large.words[link.large_at()], tag: max(tag, tags.number) }
}

pub inline fn Heap.open_field(edit self, link: Pointer, visit: fn(edit u64, edit Tag)) {
  if link.is_large() {
    edit large = @large[link.page() - first_large]
    return visit(edit large.words[link.large_at()], edit large.tags[link.large_at()])
  }

  edit page = page_at(edit @pages, link.page())
  visit(edit page.words[link.at()], edit page.tags[link.at()])
}

// Makes the words from this field on usable without their tags.
pub fn Heap.write_out(edit self, link: Pointer) {
  if link.is_large() { return }
  edit page = page_at(edit @pages, link.page())
  end = link.at() + link.fields()
  tags.write_out(edit page.words[link.at()..end], edit page.tags[link.at()..end])
}

// ---- Collecting ----

// Where an object is: from its header to the end of its fields, in a page or in a large object.
pub data Cell { page: Int, start: Int, end: Int }

pub spec fn Cell.is_apart_from(self, other: Cell) -> Bool {
  @page != other.page or @end <= other.start or other.end <= @start
}

// What a collection sees of an object. Its fields' tags have no flags.
pub spec data Contents { header: u64, is_kept: Bool, fields: [Word] }

pub spec fn Heap.contents(self, cell: Cell) -> Contents {
  header = @word_at(cell.page, cell.start)
  fields =
    range_list(cell.start + 1, max(cell.end, cell.start + 1)).map(at => @field_at(cell.page, at))
  Contents { header: header.bits, is_kept: header.tag >= tags.kept, fields }
}

spec fn Heap.word_at(self, page: Int, at: Int) -> Word {
  if page >= first_large and @large.get(page - first_large) is some(large) {
    return Word { bits: large.words.get(at) else 0, tag: large.tags.get(at) else 0 }
  }

  if page < first_large and @pages.get(page) is some(some(small)) and 0 <= at < page_words {
    return Word { bits: small.words[at], tag: small.tags[at] }
  }

  Word { bits: 0, tag: 0 }
}

spec fn Heap.field_at(self, page: Int, at: Int) -> Word {
  Word { bits: @word_at(page, at).bits, tag: @word_at(page, at).tag & tags.kinds }
}

pub spec fn links_in(fields: [Word]) -> [Pointer] {
  fields.filter(word => tags.is_one_of(word.tag, tags.heap_link)).map(word => Pointer(word.bits))
}

// The size of a page's cells, or of a large object.
spec fn Heap.cell_words(self, page: Int) -> Int {
  if page >= first_large { return @large.get(page - first_large)?.words.size else 0 }
  if @pages.get(page) is some(some(small)) { small.cell_words } else { 0 }
}

// Whether a link points into the object in this cell.
pub spec fn Heap.leads_into(self, link: Pointer, cell: Cell) -> Bool {
  words = @cell_words(link.page())
  cell.page == link.page()
    and if link.is_large() {
      cell.start == 0 and cell.end == words
    } else {
      words > 0
        and cell.start == link.at() - link.at() % words
        and cell.end == link.at() + link.fields()
    }
}

pub spec fn Heap.has_cells_of(self, was: Heap) -> Bool {
  every page: Int { @cell_words(page) == was.cell_words(page) }
}

// Whether every object that's outside this cell is as it was.
pub spec fn Heap.has_only_changed(self, cell: Cell, was: Heap) -> Bool {
  @has_cells_of(was) and every other: Cell {
    if other.start < other.end and other.is_apart_from(cell) {
      @contents(other) == was.contents(other)
    }
  }
}

// Whether every object is as it was, and only flags that a collection doesn't see have changed.
pub spec fn Heap.has_contents_of(self, was: Heap) -> Bool {
  @has_cells_of(was) and every page: Int {
    every at: Int {
      @field_at(page, at) == was.field_at(page, at)
        and (@word_at(page, at).tag >= tags.kept) == (was.word_at(page, at).tag >= tags.kept)
    }
  }
}

pub spec fn Heap.field(self, link: Pointer) -> Word {
  @field_at(link.page(), if link.is_large() { link.large_at() } else { link.at() })
}

// Reads a field that has changed since the last collection, and lets it be noted again.
pub inline fn Heap.take_change(edit self, link: Pointer) -> Word {
  claim result == (old self).field(link) and @has_contents_of(old self)

  at = if link.is_large() { link.large_at() } else { link.at() }
  edit tag = @tags_in(link.page())[at]
  tag &= ~tags.changed
  kind = tag & tags.kinds
  Word { bits: @words_in(link.page())[at], tag: kind }
}

// Finds the whole object that a link points into.
pub inline fn Heap.cell_of(self, link: Pointer) -> Cell {
  claim @leads_into(link, result)

  page = link.page()
  if link.is_large() {
    return Cell { page, start: 0, end: @large[page - first_large].words.size }
  }

  start = link.at() - link.at() % page_at(@pages, page).cell_words
  Cell { page, start, end: link.at() + link.fields() }
}

inline fn Heap.words_in(self, page: Int) -> edit [u64] {
  if page >= first_large {
    @large[page - first_large].words[..]
  } else {
    page_at(edit @pages, page).words[..]
  }
}

inline fn Heap.tags_in(self, page: Int) -> edit [Tag] {
  if page >= first_large {
    @large[page - first_large].tags[..]
  } else {
    page_at(edit @pages, page).tags[..]
  }
}

pub inline fn Heap.header(self, cell: Cell) -> u64 {
  claim result == @contents(cell).header

  @words_in(cell.page)[cell.start]
}

pub inline fn Heap.is_kept(self, cell: Cell) -> Bool {
  claim result == @contents(cell).is_kept

  @tags_in(cell.page)[cell.start] >= tags.kept
}

pub inline fn Heap.push_links(self, cell: Cell, edit links: List<Pointer>) {
  require cell.start < cell.end
  claim links == old links + links_in(@contents(cell).fields)

  words = @words_in(cell.page)[cell.start + 1..cell.end]
  flags = @tags_in(cell.page)[cell.start + 1..cell.end]
  spec fields = @contents(cell).fields
  for at, tag in flags {
    invariant links == old links + links_in(fields[..at])

    if tags.is_one_of(tag, tags.heap_link) { links.push(Pointer(words[at])) }
  }
}

pub inline fn Heap.set_header(edit self, cell: Cell, header: u64) {
  require cell.start < cell.end
  claim @contents(cell) == Contents { ..(old self).contents(cell), header }
  claim @has_only_changed(cell, old self)

  @words_in(cell.page)[cell.start] = header
}

// Flags a new object, so that it survives the sweep.
pub inline fn Heap.keep(edit self, cell: Cell) {
  require cell.start < cell.end
  claim @contents(cell) == Contents { ..(old self).contents(cell), is_kept: true }
  claim @has_only_changed(cell, old self)

  add_flag(edit @tags_in(cell.page)[cell.start..cell.end])
  if cell.page < first_large { page_at(edit @pages, cell.page).kept_cells += 1 }
}

inline fn add_flag(edit all: [Tag]) {
  claim every at, tag in all {
    tag >= tags.kept and (tag & tags.kinds) == ((old all)[at] & tags.kinds)
  }

  for edit tag in all { tag |= tags.kept }
}

// Frees an object that was kept.
pub inline fn Heap.free(edit self, cell: Cell) {
  require cell.start < cell.end
  claim not @contents(cell).is_kept and @has_only_changed(cell, old self)

  @tags_in(cell.page)[cell.start..cell.end].fill(tags.unwritten)
  if cell.page < first_large { page_at(edit @pages, cell.page).kept_cells -= 1 }
}

// Fetches a whole object, if it's only a few cache lines.
pub inline fn Heap.prefetch_object(self, link: Pointer) {
  if @pages.get(link.page()) is some(some(page)) {
    last = link.at() + min(link.fields(), 16) - 1
    page.tags.prefetch(link.at())
    page.tags.prefetch(last)
    page.words.prefetch(link.at())
    page.words.prefetch((link.at() + last) / 2)
    page.words.prefetch(last)
  }
}

pub inline fn Heap.prefetch(self, link: Pointer) {
  if @pages.get(link.page()) is some(some(page)) {
    page.tags.prefetch(link.at())
    page.words.prefetch(link.at())
  }
}

// Takes the flags off every object, so that the heap can be traced as if it were all new.
pub fn Heap.keep_nothing(edit self) {
  claim @has_cells_of(old self)
  claim every cell: Cell {
    @contents(cell) == Contents { ..(old self).contents(cell), is_kept: false }
  }

  for index in 0..@large.size {
    invariant @has_cells_of(old self) and @has_cleared(first_large, first_large + index, old self)

    clear_flags(edit @large[index].tags)
  }

  spec halfway = self
  for number in 0..@pages.size {
    invariant @has_cells_of(old self) and @has_cleared(0, min(number, first_large), halfway)

    if edit @pages[number] is some(page) {
      clear_flags(edit page.tags)
      page.kept_cells = 0
    }
  }
}

spec fn Heap.has_cleared(self, from: Int, to: Int, was: Heap) -> Bool {
  every page: Int {
    every at: Int {
      @word_at(page, at)
        == if from <= page < to { was.field_at(page, at) } else { was.word_at(page, at) }
    }
  }
}

inline fn clear_flags(edit all: [Tag]) {
  claim every at, tag in all { tag == ((old all)[at] & tags.kinds) }

  for edit tag in all { tag &= tags.kinds }
}

// Frees each object that isn't kept, and gives back the memory that's left empty.
pub fn Heap.sweep(edit self) {
  @batches.fill(Batch {})
  @handed_out = Total {}
  for edit class in @classes {
    class.pages.retain(number => {
      page = page_at(@pages, number)
      @handed_out.add(page.kept_cells, page.cell_words)
      if page.kept_cells == 0 { @spare_pages.push(number) }
      page.kept_cells > 0
    })

    class.cursor_page = 0
    class.cursor_at = 0
  }

  @release_spare_pages()
  for index, edit large in @large {
    if large.words.is_empty() { continue }
    if large.tags[0] >= tags.kept {
      @handed_out.add(1, large.words.size)
    } else {
      @reserved_words -= large.words.size
      large = Large {}
      @released_large.push(index)
    }
  }
}

// A new page has to be zeroed, so a program that fills pages as fast as they're emptied keeps them.
// It only keeps as many as it has just reused, and never more than it has in use.
fn Heap.release_spare_pages(edit self) {
  pages_in_use = @classes.sum(class => class.pages.size)
  allowed = min(min(@pages_taken, @pages_emptied), pages_in_use)
  @pages_emptied = @spare_pages.size
  @pages_taken = 0
  while @spare_pages.size > allowed and @spare_pages.pop() is some(number) {
    @pages[number] = none
    @released_pages.push(number)
    @reserved_words -= page_words
  }
}
