// Reads and changes whole objects, for a collection.

part of heap

// Where an object is: from its header to the end of its fields, in a page or in a large object.
pub data Cell { page: Int, start: Int, end: Int }

// Reads a field that has changed since the last collection, and lets it be noted again.
pub inline fn Heap.take_change(edit self, link: Pointer) -> Word {
  claim result == (old self).field(link) and @has_contents_of(old self)

  at = link.offset()
  edit tag = @tags_in(link.page())[at]
  spec was = tag
  tag &= ~tags.changed
  prove (tag & tags.kinds) == (was & tags.kinds) and (tag & tags.linkless) == (was & tags.linkless)
  prove (tag >= tags.kept) == (was >= tags.kept)
  kind = tag & tags.kinds
  Word { bits: @words_in(link.page())[at], tag: kind }
}

// Finds the whole object that a link points into.
pub inline fn Heap.cell_of(self, link: Pointer) -> Cell {
  claim @leads_into(link, result)

  page = link.page()
  if link.is_large() {
    return Cell { page, start: 0, end: @large.entries[page - first_large].words.size }
  }

  start = link.at() - link.at() % @pages.at(page).cell_words
  Cell { page, start, end: link.at() + link.fields() }
}

pub inline fn Heap.header(self, cell: Cell) -> u64 {
  claim result == @contents(cell).header

  @words_in(cell.page)[cell.start]
}

pub inline fn Heap.is_kept(self, cell: Cell) -> Bool {
  claim result == @contents(cell).is_kept

  @tags_in(cell.page)[cell.start] >= tags.kept
}

pub inline fn Heap.is_linkless(self, cell: Cell) -> Bool {
  claim result == @contents(cell).is_linkless

  tags.is_one_of(@tags_in(cell.page)[cell.start], tags.linkless)
}

// This has to be called when an old object is given a link.
pub fn Heap.note_link(edit self, field: Pointer) {
  cell = @cell_of(field)
  @tags_in(cell.page)[cell.start] &= ~tags.linkless
}

pub inline fn Heap.push_links(self, cell: Cell, edit links: List<Pointer>) {
  require cell.start < cell.end
  claim links == old links + @contents(cell).links()

  if @is_linkless(cell) { return }
  words = @words_in(cell.page)[cell.start + 1..cell.end]
  flags = @tags_in(cell.page)[cell.start + 1..cell.end]
  spec fields = @contents(cell).fields
  for at, tag in flags {
    invariant links == old links + links_in(fields[..at])

    if tags.is_one_of(tag, tags.heap_link) { links.push(Pointer(words[at])) }
  }
}

pub inline fn Heap.set_header(edit self, cell: Cell, header: u64) {
  require cell.start < cell.end
  claim @contents(cell) == Contents { ..(old self).contents(cell), header }
  claim @has_only_changed(cell, old self)

  @words_in(cell.page)[cell.start] = header
}

// Flags a new object, so that it survives the sweep.
pub inline fn Heap.keep(edit self, cell: Cell, has_links: Bool) {
  require cell.start < cell.end
  spec was = (old self).contents(cell)
  claim @contents(cell)
    == Contents { ..was, is_kept: true, is_linkless: was.is_linkless or not has_links }
  claim @has_only_changed(cell, old self)

  if cell.page < first_large {
    @pages.at(cell.page).keep(cell.start, cell.end)
  } else {
    @large.keep(cell.page - first_large, cell.start, cell.end)
  }

  if not has_links { @tags_in(cell.page)[cell.start] |= tags.linkless }
}

// Counts the words whose tags a trace of the whole heap goes through. It looks at each large
// object.
pub fn Heap.words_to_trace(self) -> Int { @pages.count() * page_words + @large.words_to_trace() }

// Frees an object that was kept.
pub inline fn Heap.free(edit self, cell: Cell) {
  require cell.start < cell.end
  claim not @contents(cell).is_kept and @has_only_changed(cell, old self)

  if cell.page < first_large {
    @pages.free(cell.page, cell.start, cell.end)
  } else {
    @large.free(cell.page - first_large, cell.start, cell.end)
  }

  @freed.push(cell)
}

// Leaves no object kept, so that the heap can be traced as if it were all new.
pub fn Heap.keep_nothing(edit self) {
  claim @has_cells_of(old self)
  claim every cell: Cell {
    if cell.could_be_object() {
      @contents(cell) == Contents { ..(old self).contents(cell), is_kept: false }
    }
  }

  @large.keep_nothing()
  @pages.keep_nothing()
}

// Frees each object that isn't kept, and gives back the memory that's left empty.
pub fn Heap.sweep(edit self) {
  @freed = []
  @pages.sweep()
  @large.sweep()
}
