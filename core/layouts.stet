// What a compiler declares about each function's frame, in the form that the collector reads.
//
// A frame is a header word, then its slots, and then its records.

import ./bits
import ./memory { max_words }
import ./refusal { Refusal }

pub data Layout {
  // How many variables the frame has whose address is never taken. Each is one word.
  slots: Int = 0,
  // The number of fields in each variable whose address may be taken.
  records: List<Int> = [],
  // For each place where the function can be paused, the slots that it may read afterward. A call
  // starts at the first.
  safepoints: List<List<Int>>,
}

// `header` is an offset from the start of the frame.
pub data PlacedRecord { header: Int, fields: Int }

pub data Shape {
  slots: Int,
  records: List<PlacedRecord>,
  words: Int,
  first_site: Int,
  site_count: Int,
}

// A safepoint of some function. One number names both, so a frame's header fits in a word.
pub data Site { shape: Int, live: List<u64> }

// A word's offset in the frame is its position in the bitmap.
pub fn Site.is_live(self, offset: Int) -> Bool {
  (@live[offset >> 6] & bits.only(offset & 63)) != 0
}

pub type Layouts { pub readonly shapes: List<Shape> = [], pub readonly sites: List<Site> = [] }

pub fn Layouts.new() -> Layouts { Layouts {} }

// Returns the index of the new shape.
pub fn Layouts.add(edit self, layout: Layout) -> Int {
  if not 0 <= layout.slots < max_words { fail Refusal.bad_size }
  var words = 1 + layout.slots, records = List<PlacedRecord>()
  for fields in layout.records {
    // A link to an empty record would point at whatever came after it.
    if not 0 < fields < max_words - words { fail Refusal.bad_size }
    records.push(PlacedRecord { header: words, fields })
    words += 1 + fields
  }

  if layout.safepoints.is_empty() { fail Refusal.no_safepoints }
  if layout.safepoints.any(live => live.any(slot => not 0 <= slot < layout.slots)) {
    fail Refusal.no_such_slot
  }

  shape = @shapes.size
  @shapes.push(Shape {
    slots: layout.slots,
    records,
    words,
    first_site: @sites.size,
    site_count: layout.safepoints.size,
  })

  for slots in layout.safepoints {
    var live = List.filled(layout.slots / 64 + 1, u64(0))
    for slot in slots { live[(1 + slot) >> 6] |= bits.only((1 + slot) & 63) }
    @sites.push(Site { shape, live })
  }

  shape
}
