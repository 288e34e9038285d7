// Allocates the small objects from pages, and gives back the pages that are left empty.

import sorted { SortedSet }
import ../classes { class_of, page_words }
import ../listed_set { ListedSet }
import ../tags
import ./page { Page, new_page }
import ./pointer { Pointer, first_large }

// An object that needs a longer cell than this is *large*, and isn't in a page.
pub const max_cell_words = 2048
const class_count = 45

expect class_count == class_of(max_cell_words) + 1

// Up to 64 cells in a row, with a bit for each that's free. `first` is a link to the first of them,
// without its count of fields.
type Batch { free: u64 = 0, first: u64 = 0, cell_words: u64 = 0 }

// The pages for one length of cell. The *open* ones have room, and are used lowest first, which
// lets the others empty.
type Class { open: SortedSet<Int> = SortedSet.new(), current: Int? = none }

pub data Total { objects: Int = 0, words: Int = 0 }

fn Total.add_cells(edit self, count: Int, cell_words: Int) {
  @objects += count
  @words += count * cell_words
}

pub type Pages {
  pub entries: List<Box<Page>?> = [],
  batches: [Batch; class_count] = [Batch {}; class_count],
  classes: List<Class> = List.filled(class_count, Class {}),
  spare: List<Int> = [],  // These are empty, and belong to no class.
  taken: Int = 0,         // How many the classes have taken since the last sweep.
  emptied: Int = 0,       // How many that sweep found empty.
  released: List<Int> = [],
  unswept: ListedSet = ListedSet.new(),  // Those where something was made or may have died.
  handed_out: Total = Total {},          // This includes the free cells in the batches.
}

pub fn Pages.new() -> Pages { Pages {} }

pub fn Pages.count(self) -> Int { @entries.size - @released.size }

pub fn Pages.at(self, number: Int) -> edit Page {
  (@entries[number] else panic("a page is kept while anything in it is alive")).value
}

// Counts the objects, and the words in their cells.
pub fn Pages.total(self) -> Total {
  var total = @handed_out
  for batch in @batches {
    total.add_cells(-batch.free.count_ones(), Int(batch.cell_words))
  }

  total
}

// ---- Allocating ----

pub inline fn Pages.allocate(edit self, fields: Int) -> Pointer {
  class = class_of(fields + 1)
  if @batches[class].free == 0 { @refill(class) }

  edit batch = @batches[class]
  cell = u64(batch.free.trailing_zeros())
  batch.free &= batch.free - 1
  link = Pointer(batch.first + cell * batch.cell_words).with_fields(fields)
  @at(link.page()).words.prefetch(link.at() + 48)
  link
}

// Gives a class the next batch of its current page, or of the next page that has room.
fn Pages.refill(edit self, class: Int) {
  cell_words = classes.words_of(class)
  loop {
    number = @classes[class].current else @start_page(class)
    if @at(number).take_batch() is some(free) {
      first = u64(Pointer.new(number, free.start + 1))
      @batches[class] = Batch { free: free.bits, first, cell_words: u64(cell_words) }
      return @handed_out.add_cells(free.bits.count_ones(), cell_words)
    }

    @classes[class].current = none
  }
}

// Makes a page that has room the current one of its class.
fn Pages.start_page(edit self, class: Int) -> Int {
  number = @classes[class].open.pop_first() else @take_empty(classes.words_of(class))
  @classes[class].current = number
  @unswept.add(number)
  number
}

fn Pages.take_empty(edit self, cell_words: Int) -> Int {
  number = @spare.pop() else @add_page()
  @at(number).cell_words = u32(cell_words)
  @taken += 1
  number
}

fn Pages.add_page(edit self) -> Int {
  number = @released.pop() else @entries.size
  if number == first_large { panic("the pages would fill the address space") }
  @entries.grow_to(number + 1, none)
  @entries[number] = new_page()
  number
}

// ---- Collecting ----

// Frees an object that was kept.
pub inline fn Pages.free(edit self, number: Int, start: Int, end: Int) {
  @at(number).free(start, end)
  @unswept.add(number)
}

pub fn Pages.keep_nothing(edit self) {
  claim @has_cleared(old self)

  for number in 0..@entries.size {
    if edit @entries[number] is some(page) {
      if page.has_kept() { @unswept.add(number) }
      page.keep_nothing()
    }
  }
}

// Whether every tag has lost its `kept` flag, and nothing else in a page has changed.
spec fn Pages.has_cleared(self, was: Pages) -> Bool {
  @entries.size == was.entries.size and every number, entry in @entries {
    if was.entries[number] is some(before) {
      entry is some(page)
        and page.cell_words == before.cell_words
        and page.words == before.words
        and every at in 0..page_words { page.tags[at] == (before.tags[at] & ~tags.kept) }
    } else {
      entry is none
    }
  }
}

// Takes back each cell that isn't kept, and gives back the pages that are left empty.
pub fn Pages.sweep(edit self) {
  @batches.fill(Batch {})
  for edit class in @classes { class.current = none }
  for number in @unswept.members() { @sweep_page(number) }
  @unswept.clear()
  @release_spare()
}

fn Pages.sweep_page(edit self, number: Int) {
  freed_cells = @at(number).sweep()
  cell_words = @at(number).cell_words
  @handed_out.add_cells(-freed_cells, cell_words)
  if not @at(number).has_kept() {
    _ = @classes[class_of(cell_words)].open.remove(number)
    @spare.push(number)
  } else if @at(number).is_worth_reusing() {
    _ = @classes[class_of(cell_words)].open.add(number)
  }
}

// A new page has to be zeroed, so a program that fills pages as fast as they're emptied keeps them.
// It only keeps as many as it has just reused, and never more than it has in use.
fn Pages.release_spare(edit self) {
  in_use = @count() - @spare.size
  allowed = min(min(@taken, @emptied), in_use)
  @emptied = @spare.size
  @taken = 0
  while @spare.size > allowed and @spare.pop() is some(number) {
    @entries[number] = none
    @released.push(number)
  }
}
