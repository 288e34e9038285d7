// Reads and changes whole objects, for a collection.

part of heap

// Where an object is: from its header to the end of its fields, in a page or in a large object.
pub data Cell { page: Int, start: Int, end: Int }

// An object has a header, and a large one starts at 0.
pub spec fn Cell.could_be_object(self) -> Bool {
  @start < @end and (@page < first_large or @start == 0)
}

pub spec fn Cell.is_apart_from(self, other: Cell) -> Bool {
  @page != other.page or @end <= other.start or other.end <= @start
}

// What a collection sees of an object. Its fields' tags have no flags.
pub spec data Contents { header: u64, is_kept: Bool, is_linkless: Bool, fields: [Word] }

// The links that a collection finds in an object.
pub spec fn Contents.links(self) -> [Pointer] {
  if @is_linkless { [] } else { links_in(@fields) }
}

pub spec fn Heap.contents(self, cell: Cell) -> Contents {
  header = @word_at(cell.page, cell.start)
  fields =
    range_list(cell.start + 1, max(cell.end, cell.start + 1)).map(at => @field_at(cell.page, at))
  Contents {
    header: header.bits,
    is_kept: header.tag >= tags.kept,
    is_linkless: tags.is_one_of(header.tag, tags.linkless),
    fields,
  }
}

spec fn Heap.word_at(self, page: Int, at: Int) -> Word {
  if page >= first_large and @large.get(page - first_large) is some(large) {
    return Word { bits: large.words.get(at) else 0, tag: large.tags.get(at) else 0 }
  }

  if page < first_large and @pages.get(page) is some(some(small)) and 0 <= at < page_words {
    return Word { bits: small.words[at], tag: small.tags[at] }
  }

  Word { bits: 0, tag: 0 }
}

spec fn Heap.field_at(self, page: Int, at: Int) -> Word {
  Word { bits: @word_at(page, at).bits, tag: @word_at(page, at).tag & tags.kinds }
}

pub spec fn links_in(fields: [Word]) -> [Pointer] {
  fields.filter(word => tags.is_one_of(word.tag, tags.heap_link)).map(word => Pointer(word.bits))
}

// The size of a page's cells, or of a large object.
spec fn Heap.cell_words(self, page: Int) -> Int {
  if page >= first_large { return @large.get(page - first_large)?.words.size else 0 }
  if @pages.get(page) is some(some(small)) { small.cell_words } else { 0 }
}

// Whether a link points into the object in this cell.
pub spec fn Heap.leads_into(self, link: Pointer, cell: Cell) -> Bool {
  words = @cell_words(link.page())
  cell.page == link.page()
    and if link.is_large() {
      cell.start == 0 and cell.end == words
    } else {
      words > 0
        and cell.start == link.at() - link.at() % words
        and cell.end == link.at() + link.fields()
    }
}

pub spec fn Heap.has_cells_of(self, was: Heap) -> Bool {
  every page: Int { @cell_words(page) == was.cell_words(page) }
}

// Whether every object that's outside this cell is as it was.
pub spec fn Heap.has_only_changed(self, cell: Cell, was: Heap) -> Bool {
  @has_cells_of(was) and every other: Cell {
    if other.start < other.end and other.is_apart_from(cell) {
      @contents(other) == was.contents(other)
    }
  }
}

// Whether every object is as it was, and only flags that a collection doesn't see have changed.
pub spec fn Heap.has_contents_of(self, was: Heap) -> Bool {
  @has_cells_of(was) and every page: Int {
    every at: Int {
      @field_at(page, at) == was.field_at(page, at)
        and (@word_at(page, at).tag >= tags.kept) == (was.word_at(page, at).tag >= tags.kept)
        and (@word_at(page, at).tag & tags.linkless) == (was.word_at(page, at).tag & tags.linkless)
    }
  }
}

pub spec fn Heap.field(self, link: Pointer) -> Word {
  @field_at(link.page(), if link.is_large() { link.large_at() } else { link.at() })
}

// Reads a field that has changed since the last collection, and lets it be noted again.
pub inline fn Heap.take_change(edit self, link: Pointer) -> Word {
  claim result == (old self).field(link) and @has_contents_of(old self)

  at = if link.is_large() { link.large_at() } else { link.at() }
  edit tag = @tags_in(link.page())[at]
  spec was = tag
  tag &= ~tags.changed
  prove (tag & tags.kinds) == (was & tags.kinds) and (tag & tags.linkless) == (was & tags.linkless)
  prove (tag >= tags.kept) == (was >= tags.kept)
  kind = tag & tags.kinds
  Word { bits: @words_in(link.page())[at], tag: kind }
}

// Finds the whole object that a link points into.
pub inline fn Heap.cell_of(self, link: Pointer) -> Cell {
  claim @leads_into(link, result)

  page = link.page()
  if link.is_large() {
    return Cell { page, start: 0, end: @large[page - first_large].words.size }
  }

  start = link.at() - link.at() % page_at(@pages, page).cell_words
  Cell { page, start, end: link.at() + link.fields() }
}

inline fn Heap.words_in(self, page: Int) -> edit [u64] {
  if page >= first_large {
    @large[page - first_large].words[..]
  } else {
    page_at(edit @pages, page).words[..]
  }
}

inline fn Heap.tags_in(self, page: Int) -> edit [Tag] {
  if page >= first_large {
    @large[page - first_large].tags[..]
  } else {
    page_at(edit @pages, page).tags[..]
  }
}

pub inline fn Heap.header(self, cell: Cell) -> u64 {
  claim result == @contents(cell).header

  @words_in(cell.page)[cell.start]
}

pub inline fn Heap.is_kept(self, cell: Cell) -> Bool {
  claim result == @contents(cell).is_kept

  @tags_in(cell.page)[cell.start] >= tags.kept
}

pub inline fn Heap.is_linkless(self, cell: Cell) -> Bool {
  claim result == @contents(cell).is_linkless

  tags.is_one_of(@tags_in(cell.page)[cell.start], tags.linkless)
}

// This has to be called when an old object is given a link.
pub fn Heap.note_link(edit self, field: Pointer) {
  cell = @cell_of(field)
  @tags_in(cell.page)[cell.start] &= ~tags.linkless
}

pub inline fn Heap.push_links(self, cell: Cell, edit links: List<Pointer>) {
  require cell.start < cell.end
  claim links == old links + @contents(cell).links()

  if @is_linkless(cell) { return }
  words = @words_in(cell.page)[cell.start + 1..cell.end]
  flags = @tags_in(cell.page)[cell.start + 1..cell.end]
  spec fields = @contents(cell).fields
  for at, tag in flags {
    invariant links == old links + links_in(fields[..at])

    if tags.is_one_of(tag, tags.heap_link) { links.push(Pointer(words[at])) }
  }
}

pub inline fn Heap.set_header(edit self, cell: Cell, header: u64) {
  require cell.start < cell.end
  claim @contents(cell) == Contents { ..(old self).contents(cell), header }
  claim @has_only_changed(cell, old self)

  @words_in(cell.page)[cell.start] = header
}

// Flags a new object, so that it survives the sweep.
pub inline fn Heap.keep(edit self, cell: Cell, has_links: Bool) {
  require cell.start < cell.end
  spec was = (old self).contents(cell)
  claim @contents(cell)
    == Contents { ..was, is_kept: true, is_linkless: was.is_linkless or not has_links }
  claim @has_only_changed(cell, old self)

  edit all = @tags_in(cell.page)[cell.start..cell.end]
  add_flag(edit all[..if cell.page >= first_large { flags_to_renew(all) } else { all.size }])
  if not has_links { all[0] |= tags.linkless }
  if cell.page < first_large { page_at(edit @pages, cell.page).kept_cells += 1 }
}

// How many of a large object's tags a trace of the whole heap has to clear and flag again. If it's
// linkless, its fields are already flagged, and can stay so. They won't be reused if it's dead.
fn flags_to_renew(all: [Tag]) -> Int {
  if all.first() is some(header) and tags.is_one_of(header, tags.linkless) { 1 } else { all.size }
}

// Counts the words whose tags a trace of the whole heap goes through. It looks at each large
// object.
pub fn Heap.words_to_trace(self) -> Int {
  @reserved_words - @large.sum(large => large.tags.size - flags_to_renew(large.tags))
}

inline fn add_flag(edit all: [Tag]) {
  claim every at, tag in all { tag == ((old all)[at] | tags.kept) }

  for edit tag in all { tag |= tags.kept }
}

// Frees an object that was kept.
pub inline fn Heap.free(edit self, cell: Cell) {
  require cell.start < cell.end
  claim not @contents(cell).is_kept and @has_only_changed(cell, old self)

  @tags_in(cell.page)[cell.start..cell.end].fill(tags.unwritten)
  if cell.page < first_large { page_at(edit @pages, cell.page).forget(cell.start) }
  @freed.push(cell)
}

// Leaves no object kept, so that the heap can be traced as if it were all new.
pub fn Heap.keep_nothing(edit self) {
  claim @has_cells_of(old self)
  claim every cell: Cell {
    if cell.could_be_object() {
      @contents(cell) == Contents { ..(old self).contents(cell), is_kept: false }
    }
  }

  for index in 0..@large.size {
    invariant @has_cells_of(old self) and @has_cleared(first_large, first_large + index, old self)

    edit all = @large[index].tags
    if all.is_empty() { continue }
    clear_flags(edit all[..flags_to_renew(all)])
    @unswept_large.add(index)
  }

  spec halfway = self
  for number in 0..@pages.size {
    invariant @has_cells_of(old self) and @has_cleared(0, min(number, first_large), halfway)

    if edit @pages[number] is some(page) {
      if page.kept_cells > 0 { @unswept_pages.add(number) }
      clear_flags(edit page.tags)
      page.kept_cells = 0
      page.seen_kept.fill(0)
    }
  }
}

spec fn Heap.has_cleared(self, from: Int, to: Int, was: Heap) -> Bool {
  every page: Int {
    every at: Int {
      (before, after) = (was.word_at(page, at), @word_at(page, at))
      is_cleared = after == Word { ..before, tag: before.tag & ~tags.kept }
      may_stay = page >= first_large and at != 0
      if from <= page < to { is_cleared or (may_stay and after == before) } else { after == before }
    }
  }
}

inline fn clear_flags(edit all: [Tag]) {
  claim every at, tag in all { tag == ((old all)[at] & ~tags.kept) }

  for edit tag in all { tag &= ~tags.kept }
}
