// Allocates and sweeps heap objects, which never move.
//
// A cell is in use exactly when its first word is flagged as a header. So there are no free lists,
// and a sweep works on the flags alone, without touching any object.

import ./bits
import ./memory { Address, Header, Memory, Span, span_words }

// An object that needs a larger cell than this gets a span of its own.
const max_cell_words = 2048
const class_count = class_of(max_cell_words) + 1

// The spans for one size of cell. The cells before the cursor are all in use.
type Class { spans: List<Int> = [], cursor_span: Int = 0, cursor_offset: Int = 0 }

pub type Heap {
  classes: List<Class> = List.filled(class_count, Class {}),
  large: List<Int> = [],
  pub readonly objects: Int = 0,
  pub readonly words: Int = 0,  // This counts whole cells.
}

pub fn Heap.new() -> Heap { Heap {} }

// Every size up to 16 words has a class, and after that there are four for each doubling.
fn class_of(words: Int) -> Int {
  if words <= 16 { return words }
  shift = u64(words - 1).bit_width() - 3
  4 * shift + 5 + ((words - 1) >> shift)
}

fn cell_words_of(class: Int) -> Int {
  if class <= 16 { class } else { (5 + (class - 17) % 4) << (2 + (class - 17) / 4) }
}

// Returns the address of the first field of a new object, whose fields are all 0.
pub fn Heap.allocate(edit self, edit memory: Memory, fields: Int) -> Address {
  require fields > 0

  words = fields + 1
  cell = if words <= max_cell_words {
    class = class_of(words)
    @classes[class].free_cell(edit memory, cell_words_of(class))
  } else {
    number = memory.add_span(words, words)
    @large.push(number)
    Address.new(number, 0)
  }

  edit span = memory.spans[cell.span()]

  // A large object's span is new, and clearing it would touch pages that may never be used.
  if words <= max_cell_words { span.clear(cell.offset(), cell.offset() + words) }
  span.put_header(cell.offset(), Header { fields })
  span.cells_in_use += 1
  @objects += 1
  @words += span.cell_words
  cell.plus(1)
}

fn Class.free_cell(edit self, edit memory: Memory, cell_words: Int) -> Address {
  loop {
    if @cursor_span == @spans.size { @spans.push(memory.add_span(span_words, cell_words)) }
    number = @spans[@cursor_span]
    span = memory.spans[number]
    if (span.cells_in_use + 1) * cell_words <= span_words {
      var at = @cursor_offset
      while span.is_header(at) { at += cell_words }
      @cursor_offset = at + cell_words
      return Address.new(number, at)
    }

    @cursor_span += 1
    @cursor_offset = 0
  }
}

const batch_size = 16

// Marks every object that these links lead to.
pub fn trace(edit memory: Memory, edit links: List<Address>) {
  // Links are taken in batches, so that their cache misses overlap.
  var batch = [Address(0); batch_size]
  while not links.is_empty() {
    var count = 0
    while count < batch_size and links.pop() is some(link) {
      span = memory.spans[link.span()]
      span.flags.prefetch(link.offset() >> 6)
      span.words.prefetch(link.offset())
      batch[count] = link
      count += 1
    }

    for link in batch[..count] {
      scan_once(edit memory.spans[link.span()], link, next => links.push(next))
    }
  }
}

// Marks the record that a link points into. If it wasn't marked yet, this visits each link in it.
inline fn scan_once(edit span: Span, link: Address, visit: fn(Address)) {
  header = span.header_before(link.offset())
  if not span.mark(header) { return }
  bits.each_group(header + 1, header + 1 + span.header(header).fields, (group, mask) => {
    bits.each_set(span.flags[group].links & mask, bit => {
      visit(Address(span.words[64 * group + bit]))
    })
  })
}

// Frees each object that isn't marked, unmarks the rest, and gives back the spans that are empty.
pub fn Heap.sweep(edit self, edit memory: Memory) {
  var total = Survivors {}
  for edit class in @classes {
    class.spans.retain(number => sweep_span(edit memory, number, edit total))
    class.cursor_span = 0
    class.cursor_offset = 0
  }

  @large.retain(number => sweep_span(edit memory, number, edit total))
  @objects = total.objects
  @words = total.words
}

type Survivors { objects: Int = 0, words: Int = 0 }

// Returns whether the span is still in use.
fn sweep_span(edit memory: Memory, number: Int, edit total: Survivors) -> Bool {
  edit span = memory.spans[number]
  var survivors = 0
  for edit flags in span.flags {
    survivors += flags.marks.count_ones()
    flags.headers = flags.marks
    flags.marks = 0
  }

  span.cells_in_use = survivors
  total.objects += survivors
  total.words += survivors * span.cell_words
  if survivors == 0 { memory.release_span(number) }
  survivors > 0
}
