// Says what the heap's objects hold. Only claims use this, so none of it is built.

part of heap

// An object has a header, and a large one starts at 0.
pub spec fn Cell.could_be_object(self) -> Bool {
  @start < @end and (@page < first_large or @start == 0)
}

pub spec fn Cell.is_apart_from(self, other: Cell) -> Bool {
  @page != other.page or @end <= other.start or other.end <= @start
}

// What a collection sees of an object. Its fields' tags have no flags.
pub spec data Contents { header: u64, is_kept: Bool, is_linkless: Bool, fields: [Word] }

// The links that a collection finds in an object.
pub spec fn Contents.links(self) -> [Pointer] {
  if @is_linkless { [] } else { links_in(@fields) }
}

pub spec fn Heap.contents(self, cell: Cell) -> Contents {
  header = @word_at(cell.page, cell.start)
  fields =
    range_list(cell.start + 1, max(cell.end, cell.start + 1)).map(at => @field_at(cell.page, at))
  Contents {
    header: header.bits,
    is_kept: header.tag >= tags.kept,
    is_linkless: tags.is_one_of(header.tag, tags.linkless),
    fields,
  }
}

spec fn Heap.word_at(self, page: Int, at: Int) -> Word {
  if page >= first_large and @large.entries.get(page - first_large) is some(large) {
    return Word { bits: large.words.get(at) else 0, tag: large.tags.get(at) else 0 }
  }

  if page < first_large and @pages.entries.get(page) is some(some(small)) and 0 <= at < page_words {
    return Word { bits: small.words[at], tag: small.tags[at] }
  }

  Word { bits: 0, tag: 0 }
}

spec fn Heap.field_at(self, page: Int, at: Int) -> Word {
  Word { bits: @word_at(page, at).bits, tag: @word_at(page, at).tag & tags.kinds }
}

pub spec fn links_in(fields: [Word]) -> [Pointer] {
  fields.filter(word => tags.is_one_of(word.tag, tags.heap_link)).map(word => Pointer(word.bits))
}

// The length of a page's cells, or of a large object.
spec fn Heap.cell_words(self, page: Int) -> Int {
  if page >= first_large {
    return @large.entries.get(page - first_large)?.words.size else 0
  }

  if @pages.entries.get(page) is some(some(small)) { small.cell_words } else { 0 }
}

// Whether a link points into the object in this cell.
pub spec fn Heap.leads_into(self, link: Pointer, cell: Cell) -> Bool {
  words = @cell_words(link.page())
  cell.page == link.page()
    and if link.is_large() {
      cell.start == 0 and cell.end == words
    } else {
      words > 0
        and cell.start == link.at() - link.at() % words
        and cell.end == link.at() + link.fields()
    }
}

pub spec fn Heap.has_cells_of(self, was: Heap) -> Bool {
  every page: Int { @cell_words(page) == was.cell_words(page) }
}

// Whether every object that's outside this cell is as it was.
pub spec fn Heap.has_only_changed(self, cell: Cell, was: Heap) -> Bool {
  @has_cells_of(was) and every other: Cell {
    if other.start < other.end and other.is_apart_from(cell) {
      @contents(other) == was.contents(other)
    }
  }
}

// Whether every object is as it was, and only flags that a collection doesn't see have changed.
pub spec fn Heap.has_contents_of(self, was: Heap) -> Bool {
  @has_cells_of(was) and every page: Int {
    every at: Int {
      @field_at(page, at) == was.field_at(page, at)
        and (@word_at(page, at).tag >= tags.kept) == (was.word_at(page, at).tag >= tags.kept)
        and (@word_at(page, at).tag & tags.linkless) == (was.word_at(page, at).tag & tags.linkless)
    }
  }
}

pub spec fn Heap.field(self, link: Pointer) -> Word {
  @field_at(link.page(), if link.is_large() { link.large_at() } else { link.at() })
}
