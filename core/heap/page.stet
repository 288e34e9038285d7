// One page of small objects, and which of its cells are free.

import ../classes { page_words }
import ../tags { Tag }

// A batch has a bit for each of its cells.
const batch_cells = 64
const max_batches = page_words / 2 / batch_cells  // The smallest cell is two words.

// A page's cells are all one length. Its arrays are inline, so that one lookup leads to both.
pub type Page {
  pub tags: [Tag; page_words] = [0; page_words],
  pub words: [u64; page_words] = [0; page_words],
  pub cell_words: u32 = 0,  // This may only be changed while the page is empty.
  kept_cells: Int = 0,
  // A bit for each cell that allocating has found to be kept, so that it's only looked at once.
  // Setting these as the objects are kept would slow a trace. Whatever stops a cell from being kept
  // has to clear its bit, or it's never reused.
  seen_kept: [u64; max_batches] = [0; max_batches],
  next_batch: Int = 0,  // The batches before this one have been handed out since the last sweep.
  used_cells: Int = 0,  // Those that survived the last sweep, and those handed out since.
}

pub inline fn new_page() -> Box<Page> { Box.of(Page {}) }

fn Page.capacity(self) -> Int { page_words / @cell_words }

pub fn Page.has_kept(self) -> Bool { @kept_cells > 0 }

// Cells that are further apart than this would each cost a cache miss or a visit to another page,
// every time they're reused. Waiting for more to die leaves under 1% of the page unused.
pub fn Page.is_worth_reusing(self) -> Bool { 128 * (@capacity() - @kept_cells) > @capacity() }

// ---- Allocating ----

// Some cells in a row from the offset `start`, with a bit for each that's free.
pub data FreeCells { start: Int, bits: u64 }

// Hands out the free cells of the next batch that has any, with their tags cleared.
pub inline fn Page.take_batch(edit self) -> FreeCells? {
  loop {
    while @seen_kept.get(@next_batch) == ~u64(0) { @next_batch += 1 }
    start = batch_cells * @next_batch * @cell_words
    count = min(batch_cells, (page_words - start) / @cell_words)
    if count <= 0 { return none }

    free = FreeCells { start, bits: @find_free(start, count) }
    @next_batch += 1
    if free.bits == 0 { continue }
    @clear_tags(free, count)
    @used_cells += free.bits.count_ones()
    return free
  }
}

// Returns a bit for each free cell of the next batch, and remembers which of them are kept.
inline fn Page.find_free(edit self, start: Int, count: Int) -> u64 {
  in_batch = ~u64(0) >> (batch_cells - count)
  edit seen = @seen_kept[@next_batch]
  if @kept_cells > 0 {
    seen |= kept_among(@tags[start..], in_batch & ~seen, @cell_words)
  }

  in_batch & ~seen
}

// Returns those of the bits whose cells are kept.
fn kept_among(cells: [Tag], bits: u64, cell_words: Int) -> u64 {
  var kept: u64 = 0
  each_bit(bits, cell => { kept |= u64(cells[cell * cell_words] >= tags.kept) << cell })
  kept
}

// Where free cells are close together, it's quickest to go straight through all the batch's tags.
inline fn Page.clear_tags(edit self, free: FreeCells, count: Int) {
  cell_words = Int(@cell_words)
  end = free.start + count * cell_words
  edit cells = @tags[free.start..end]
  if 4 * free.bits.count_ones() < count {
    return each_bit(
      free.bits,
      cell => cells[cell * cell_words..][..cell_words].fill(tags.unwritten),
    )
  }

  for edit tag in cells {
    tag = if tag >= tags.kept { tag } else { tags.unwritten }
  }

  for at in end..2 * end - free.start by 64 { @tags.prefetch(at) }  // The next batch's.
}

inline fn each_bit(bits: u64, visit: fn(Int)) {
  var left = bits
  while left != 0 {
    visit(left.trailing_zeros())
    left &= left - 1
  }
}

// ---- Collecting ----

// Flags the object that runs from `start` to `end`, so that it survives the sweep.
pub inline fn Page.keep(edit self, start: Int, end: Int) {
  tags.set_kept(edit @tags[start..end])
  @kept_cells += 1
}

// Frees an object that was kept.
pub inline fn Page.free(edit self, start: Int, end: Int) {
  @tags[start..end].fill(tags.unwritten)
  cell = u32(start) / @cell_words
  @seen_kept[cell / batch_cells] &= ~(u64(1) << (cell % batch_cells))
  @kept_cells -= 1
}

pub inline fn Page.keep_nothing(edit self) {
  tags.clear_kept(edit @tags)
  @seen_kept.fill(0)
  @kept_cells = 0
}

// Takes back each cell that was in use and isn't kept, and returns how many there were.
pub fn Page.sweep(edit self) -> Int {
  @next_batch = 0
  replace(edit @used_cells, @kept_cells) - @kept_cells
}
